import tasks
import test_tabs { css }
import server/scenarios { TestClient, anonymous, checkpoint, wait }
import ../support/accounts {
  accept, change_role, disable, enable, id_of, invited, mailed_code, partner, seen_rights,
  send_invitation, signed_in,
}
import ../support/scenes { play }
import ../support/steps { add_architect, add_project, assign_lead, summary_of }
import ./history
import ./people
import ./reset
import ./roles { Role }

test "a partner invites another, demotes them, and disables them" with scenarios, test_tabs {
  play(() => {
    (office, since) = (partner().open_tab("/account"), checkpoint())
    office.click("People")
    office.click("Invite someone")
    office.type("Their name", "ann")
    office.type("Their email", "ann@example.com")
    office.type("Their role", "partner")
    office.click("Invite")
    anonymous().send(Server.reset.set_password(mailed_code("ann", since), "a-password"))

    ann = signed_in("ann")
    expect ann.send(Server.people.list()).size == 2
    office.click("Change ann")
    office.click("Make consultant")
    expect ann.send(Server.people.list()) fails e and e.kind is :forbidden
    office.click("Change ann")
    office.click("Disable")
    expect not office.has_text(css("dialog"), "invitations")
    office.click("Disable their account")
    expect ann.send(Server.people.list()) fails e and e.kind is :signed_out
  })
}

test "a consultant can't invite anyone, promote themselves or disable a partner" with scenarios {
  play(() => {
    ((ann, ann_id), pat_id) = (invited("ann"), id_of(partner(), "pat"))
    inviting = Server.people.invite("cy", "cy@example.com", :consultant)
    expect ann.send(inviting) fails e and e.kind is :forbidden
    promoting = Server.people.set_role(ann_id, seen_rights(partner(), ann_id), :partner)
    expect ann.send(promoting) fails e and e.kind is :forbidden
    disabling = Server.people.set_disabled(pat_id, seen_rights(partner(), pat_id), true)
    expect ann.send(disabling) fails e and e.kind is :forbidden
  })
}

test "a partner can disable another, even the first, but not themselves" with scenarios {
  play(() => {
    ((ann, ann_id), first) = (invited("ann", :partner), partner())
    disable(ann, id_of(ann, "pat"))
    expect first.send(Server.people.list()) fails e and e.kind is :signed_out
    expect disable(ann, ann_id) fails e and e.kind is :forbidden
  })
}

test "an Enable that arrives late doesn't let in someone who has since been made a partner"
    with scenarios, test_tabs {
  play(() => {
    (pat, (_, ann_id), (bo, _)) = (partner(), invited("ann"), invited("bo", :partner))
    disable(pat, ann_id)
    office = pat.open_tab("/people")
    office.click("Change ann")
    office.set_network(:late_request(2s))
    office.click("Enable")
    change_role(bo, ann_id, :partner)
    wait(10s)
    expect bo.send(Server.people.list()).any(it => it.id == ann_id and it.is_disabled)
  })
}

test "an Enable that arrives late doesn't undo a newer Disable" with scenarios, test_tabs {
  play(() => {
    (pat, (_, ann_id), (bo, _)) = (partner(), invited("ann"), invited("bo", :partner))
    disable(pat, ann_id)
    office = pat.open_tab("/people")
    office.click("Change ann")
    office.set_network(:late_request(2s))
    office.click("Enable")
    enable(bo, ann_id)
    disable(bo, ann_id)
    wait(10s)
    expect bo.send(Server.people.list()).any(it => it.id == ann_id and it.is_disabled)
  })
}

test "a Withdraw that arrives late doesn't end a newer invitation" with scenarios, test_tabs {
  play(() => {
    (pat, (bo, _)) = (partner(), invited("bo", :partner))
    pat.send(Server.people.invite("cy", "cy@example.com", :consultant))
    office = pat.open_tab("/people")
    office.click("Change cy")
    office.set_network(:late_request(2s))
    office.click("Withdraw invitation")
    bo.send(Server.people.invite("Cy Young", "cy@example.com", :partner))
    wait(10s)
    expect bo.send(Server.people.list()).any(it => it.name == "Cy Young")
  })
}

test "a role isn't given from a screen that's out of date" with scenarios {
  play(() => {
    (pat, (_, ann_id)) = (partner(), invited("ann"))
    promoting = Server.people.set_role(ann_id, seen_rights(pat, ann_id), :partner)
    disable(pat, ann_id)
    expect pat.send(promoting) fails e and e.code == "changed_elsewhere"
  })
}

type AccountChange = other_role | other_access | withdrawal | new_invitation

// Sends a change to Cy's account that was decided on when it looked like `seen`.
fn change_cy(staff: TestClient, id: Str, seen: Seen<Rights>, change: AccountChange) {
  Rights { role, is_disabled, .. } = seen.value
  other: Role = if role is :partner { :consultant } else { :partner }
  match change {
    :other_role => staff.send(Server.people.set_role(id, seen, other))
    :other_access => staff.send(Server.people.set_disabled(id, seen, not is_disabled))
    :withdrawal => staff.send(Server.people.withdraw(id, seen))
    :new_invitation => staff.send(Server.people.invite("cy", "cy@example.com", role))
  }
}

test "a decision about an account is saved just if nothing has been done to it meanwhile" (
  meanwhile: [AccountChange?; 3],
) with scenarios {
  set_time_limit(2m)
  play(() => {
    pat = partner()
    pat.send(Server.people.invite("cy", "cy@example.com", :consultant))
    id = id_of(pat, "cy")
    seen = seen_rights(pat, id)
    var is_stale = false
    for drawn in meanwhile {
      (some(change), latest) = (drawn, seen_rights(pat, id)) else continue

      // A withdrawal would leave no account, and someone who is disabled can't be invited.
      if change is :withdrawal or (change is :new_invitation and latest.value.is_disabled) {
        continue
      }

      change_cy(pat, id, latest, change)
      is_stale = true
    }

    decision = each(AccountChange.other_role, AccountChange.other_access, AccountChange.withdrawal)
    before = pat.send(Server.people.list())
    if is_stale {
      expect change_cy(pat, id, seen, decision) fails e and e.code == "changed_elsewhere"
    } else {
      change_cy(pat, id, seen, decision)
    }

    expect (pat.send(Server.people.list()) == before) == is_stale
  })
}

test "two partners who remove each other at the same moment leave one partner" with scenarios {
  play(() => {
    simulate(only: [], () => {
      (partners, is_demotion) = ([partner(), invited("bo", :partner).0], each(true, false))
      rivals = [id_of(partners[0], "bo"), id_of(partners[0], "pat")]
      seen = rivals.map(id => seen_rights(partners[0], id))
      replies = tasks.map_index(2, i => if is_demotion {
        partners[i].post_call(Server.people.set_role(rivals[i], seen[i], :consultant))
      } else {
        partners[i].post_call(Server.people.set_disabled(rivals[i], seen[i], true))
      })

      is_partner = partners.map(it => it.post_call(Server.people.list()).status() == 200)
      expect is_partner.count(it => it) == 1
      expect replies.map(reply => reply.status() == 200) == is_partner
    })
  })
}

// ## A former partner's invitations

fn names_in(staff: TestClient) -> List<Text> {
  staff.send(Server.people.list()).map(it => it.name).sorted()
}

test "a partner's waiting invitations end for good when they're disabled or made a consultant"
    with scenarios {
  play(() => {
    (pat, (quin, quin_id), is_demotion) = (partner(), invited("quin", :partner), each(false, true))
    cy_link = send_invitation(quin, "cy", :partner)
    accept(send_invitation(quin, "di"))
    ed_link = send_invitation(pat, "ed")
    hall = add_project(pat, add_architect(pat, "Holt"), "Hall")
    assign_lead(pat, hall, id_of(pat, "cy"))

    if is_demotion { change_role(pat, quin_id, :consultant) } else { disable(pat, quin_id) }
    expect accept(cy_link) fails e and e.code == "bad-link"
    expect names_in(pat) == ["Partner", "di", "ed", "quin"]
    expect summary_of(pat, hall).consultant is none
    newest = pat.send(Server.history.list(hall))[0]
    expect newest.author == "Partner" and newest.happening is :taken_back
    expect signed_in("di").send(Server.account.me()).name == "di"
    accept(ed_link)

    if is_demotion { change_role(pat, quin_id, :partner) } else { enable(pat, quin_id) }
    expect accept(cy_link) fails e and e.code == "bad-link"
    expect names_in(pat) == ["Partner", "di", "ed", "quin"]
  })
}

test "People shows who sent each invitation last, and warns before it's withdrawn with them"
    with scenarios, test_tabs {
  play(() => {
    (pat, (quin, _)) = (partner(), invited("quin", :partner))
    _ = (send_invitation(quin, "cy"), send_invitation(quin, "di"))
    cy_link = send_invitation(pat, "cy")
    office = pat.open_tab("/people")
    expect office.texts(css("tbody .subline"))
      == ["Invitation from Partner", "Invitation from quin"]

    (choice, confirmation) =
      each(("Disable", "Disable their account"), ("Make consultant", "Change their role"))
    office.click("Change quin")
    office.click(choice)
    expect office.has_text(css("dialog"), "Their waiting invitations will be withdrawn: di.")
    office.click("Cancel")
    expect names_in(pat) == ["Partner", "cy", "di", "quin"]

    office.click("Change quin")
    office.click(choice)
    _ = send_invitation(quin, "ed")
    wait(5s)
    office.click(confirmation)
    expect quin.send(Server.people.list()) fails e and e.kind is :signed_out | :forbidden
    expect names_in(pat) == ["Partner", "cy", "quin"]
    accept(cy_link)
    wait(5s)
    expect office.count(css("tbody .subline")) == 0
  })
}

test "a partner's invitation ends with them even if the person they invited is disabled"
    with scenarios {
  play(() => {
    (pat, (quin, quin_id)) = (partner(), invited("quin", :partner))
    _ = send_invitation(quin, "cy", :partner)
    disable(pat, id_of(pat, "cy"))
    disable(pat, quin_id)
    expect names_in(pat) == ["Partner", "quin"]
  })
}

type Sender = quin | rae
type Guest = cy | di

// With no Sender, it's Pat who invites.
type InvitationStep =
  | invite(Sender?, Guest)
  | accept(Guest)
  | other_role(Sender)
  | other_access(Sender)

data Colleague { client: TestClient, id: Text, is_partner: Bool = true, is_disabled: Bool = false }
data Link { code: Text, sender: Sender?, is_live: Bool = true }

test "an invitation lasts just until whoever sent it last stops being a partner" (
  steps: [InvitationStep; 12],
) with scenarios {
  set_time_limit(2m)
  play(() => {
    pat = partner()
    var colleagues = Sender.all.map(sender => {
      (client, id) = invited(sender.name, :partner)
      Colleague { client, id }
    })

    var links = Map<Guest, Link>(), joined = Set<Guest>()
    for step in steps {
      match step {
        :invite(sender, guest) => {
          if joined.has(guest) { continue }
          colleague = sender.map(it => copy colleagues[Int(it)])
          if colleague is some(it) and (it.is_disabled or not it.is_partner) { continue }
          code = send_invitation(colleague?.client else pat, guest.name, :partner)
          links[guest] = Link { code, sender }
        }
        :accept(guest) => {
          link = links.swap_remove(guest) else continue
          if link.is_live {
            accept(link.code)
            joined.add(guest)
          } else {
            expect accept(link.code) fails e and e.code == "bad-link"
          }
        }
        :other_role(sender) => {
          edit colleague = colleagues[Int(sender)]
          colleague.is_partner = not colleague.is_partner
          change_role(pat, colleague.id, if colleague.is_partner { :partner } else { :consultant })
        }
        :other_access(sender) => {
          edit colleague = colleagues[Int(sender)]
          colleague.is_disabled = not colleague.is_disabled
          if colleague.is_disabled {
            disable(pat, colleague.id)
          } else {
            enable(pat, colleague.id)
            colleague.client = signed_in(sender.name)
          }
        }
      }

      for _, edit link in links {
        colleague = colleagues[Int(link.sender else continue)]
        if colleague.is_disabled or not colleague.is_partner { link.is_live = false }
      }

      guests = Guest.all.filter(it => joined.has(it) or links.get(it)?.is_live == true)
      expect names_in(pat) == ["Partner"] + guests.map(it => Text(it.name)) + ["quin", "rae"]
    }
  })
}

test "an invitation that's sent or accepted as its sender is removed is never left waiting"
    with scenarios {
  set_time_limit(2m)
  play(() => {
    simulate(only: [], () => {
      (pat, (quin, quin_id), is_demotion) =
        (partner(), invited("quin", :partner), each(false, true))
      (cy_link, seen) = (send_invitation(quin, "cy"), seen_rights(pat, quin_id))
      replies = tasks.map_index(3, i => match i {
        0 if is_demotion => pat.post_call(Server.people.set_role(quin_id, seen, :consultant))
        0 => pat.post_call(Server.people.set_disabled(quin_id, seen, true))
        1 => anonymous().post_call(Server.reset.set_password(cy_link, "a-password"))
        else => quin.post_call(Server.people.invite("di", "di@example.com", :partner))
      })

      expect replies[0].status() == 200
      expect pat.send(Server.people.list()).all(it => not it.is_invited)
      expect names_in(pat).has("cy") == (replies[1].status() == 200)
    })
  })
}
