// People's names. Those of architects and projects are in twins.tests.
import calls { Edit }
import tasks
import test_tabs
import server/members
import server/saved_state
import server/scenarios { TestClient, checkpoint, start, wait }
import ../support/accounts {
  consultant, disable, id_of, invited, partner, signed_in, withdraw_invitation,
}
import ../support/scenes { play }
import ../support/spellings { Spelling, blank_refusal }
import ./account
import ./people
import ./state { database }

with scenarios

const refusal = "Someone in the firm already has that name."

fn rename(client: TestClient, name: Str) {
  was = client.send(Server.account.me()).name
  _ = client.send(Server.account.rename(Edit.of(was, name)))
}

test "nobody takes a colleague's name, however it's typed, even once they're disabled" {
  play(() => {
    (pat, (ann, ann_id), bo) = (partner(), invited("ann"), consultant("bo"))
    rename(ann, "Ann Lee")
    for name in ["Ann Lee", "ann lee", "Ann  Lee", "AnnLee", "Ann Lee\u{200B}"] {
      expect rename(bo, name) fails e and e.message == refusal
    }

    rename(bo, "Ann Leeson")
    rename(ann, "ANN LEE")
    disable(pat, ann_id)
    since = checkpoint()
    expect pat.send(Server.people.invite("Ann Lee", "lee@example.com", :consultant)) fails e
      and e.message == refusal
    wait(1m)
    expect since.outgoing_calls("MAIL").is_empty()
    expect pat.send(Server.people.list()).map(it => it.name) == ["Partner", "ANN LEE", "Ann Leeson"]
  })
}

test "nobody is given a name with nothing visible in it" {
  play(() => {
    (pat, ann) = (partner(), consultant("ann"))
    expect rename(ann, "\u{200B}") fails e and e.message == blank_refusal
    expect pat.send(Server.people.invite("\u{200B}", "bo@example.com", :consultant)) fails e
      and e.message == blank_refusal
    expect pat.send(Server.people.list()).map(it => it.name) == ["Partner", "ann"]
  })
}

test "an invitation holds its name until it's withdrawn" {
  play(() => {
    pat = partner()
    pat.send(Server.people.invite("Cy", "typo@example.com", :consultant))
    expect pat.send(Server.people.invite("Cy", "cy@example.com", :consultant)) fails e
      and e.message == refusal
    withdraw_invitation(pat, id_of(pat, "typo"))
    pat.send(Server.people.invite("Cy", "cy@example.com", :consultant))
    expect pat.send(Server.people.list()).map(it => it.name) == ["Partner", "Cy"]
  })
}

test "a partner whom the settings add gets the first name that's free" {
  play(() => {
    start(["ADMIN_EMAIL=quin@example.com"])
    expect signed_in("quin").send(Server.account.me()).name == "Partner 2"
    rename(partner(), "partner3")
    start(["ADMIN_EMAIL=rae@example.com"])
    start(["ADMIN_EMAIL=sam@example.com"])
    expect partner().send(Server.people.list()).map(it => it.name)
      == ["partner3", "Partner 2", "Partner", "Partner 4"]
  })
}

test "people who already share a name keep it until they change it" {
  var tx = saved_state.fake_tx("", Moment.epoch()), db = State {}
  for email in ["ann@example.com", "bo@example.com"] {
    member = members.add_account(edit tx, email, members.no_password(), database).to_member()
    db.names.insert(member.id, "Ann Lee")
  }

  id = db.names.all().keys()[0]
  expect account.give_name(edit db, tx, id, "Ann Lee") succeeds
  expect account.give_name(edit db, tx, id, "ANN LEE") fails e and e.message == refusal
  account.give_name(edit db, tx, id, "Bo")
  expect account.give_name(edit db, tx, id, "Ann Lee") fails e and e.message == refusal
}

test "someone whose name is already blank keeps it until they change it" {
  var db = State {}
  tx = saved_state.fake_tx("", Moment.epoch())
  db.names.insert("ann", "\u{200B}")
  expect account.give_name(edit db, tx, "ann", "\u{200B}") succeeds
  expect account.give_name(edit db, tx, "ann", "\u{AD}") fails e and e.message == blank_refusal
}

test "of several people who want a name at the same moment, one gets it" {
  play(() => {
    simulate(only: [], () => {
      (pat, ann, bo) = (partner(), consultant("ann"), consultant("bo"))
      replies = tasks.map_index(3, i => match i {
        0 => ann.post_call(Server.account.rename(Edit.of("ann", "Lee")))
        1 => bo.post_call(Server.account.rename(Edit.of("bo", "LEE")))
        else => pat.post_call(Server.people.invite("lee", "lee@example.com", :consultant))
      })

      listed = pat.send(Server.people.list()).map(it => it.name)
      expect replies.count(reply => reply.contains(refusal)) == 2
      expect replies.map(reply => reply.status() == 200)
        == ["Lee", "LEE", "lee"].map(name => listed.has(name))
    })
  })
}

test "both forms say when a name is taken" with test_tabs {
  play(() => {
    tab = consultant("bo").open_tab("/account")
    tab.type("Name", "partner")
    tab.click("Change name")
    expect tab.is_visible(refusal) and tab.has_text("Account menu", "bo")

    office = partner().open_tab("/people")
    office.click("Invite someone")
    office.type("Their name", "Bo")
    office.type("Their email", "cy@example.com")
    office.click("Invite")
    expect office.is_visible(refusal)
  })
}

type Holder = ann | bo | cy | di  // Ann and Bo have joined, and the others never accept.

type NameStep = name(Holder, Spelling) | leave(Holder)

test "a name is given just if nobody else in the firm holds it" (steps: [NameStep; 12]) {
  set_time_limit(2m)
  play(() => {
    pat = partner()
    clients = [consultant("ann"), consultant("bo")]
    var held = Map<Holder, Spelling>(), disabled = Set<Holder>()
    for step in steps {
      match step {
        :name(holder, spelling) if not disabled.has(holder) => {
          is_unheld =
            held.all((other, theirs) => other == holder or theirs.wanted != spelling.wanted)
          if is_unheld {
            name_holder(pat, clients, holder, spelling.text())
            held[holder] = spelling
          } else {
            expect name_holder(pat, clients, holder, spelling.text()) fails e
              and e.message == refusal
          }
        }
        :leave(holder) if holder is :ann => {
          disable(pat, id_of(pat, holder.name))
          disabled.add(holder)
        }
        :leave(holder) if holder is :cy | :di and held.has(holder) => {
          withdraw_invitation(pat, id_of(pat, holder.name))
          _ = held.swap_remove(holder)
        }
        else => continue
      }

      listed = pat.send(Server.people.list()).map(it => it.name)
      expect listed.filter(it => not ["Partner", "ann", "bo"].has(it)).sorted()
        == held.map((_, spelling) => spelling.text()).sorted()
    }
  })
}

fn name_holder(pat: TestClient, clients: [TestClient], holder: Holder, name: Str) {
  if clients.get(Int(holder)) is some(client) { return rename(client, name) }
  pat.send(Server.people.invite(name, "{holder.name}@example.com", :consultant))
}
