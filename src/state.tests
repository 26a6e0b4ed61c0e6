// These tests break each rule on purpose. The mutations never do, so nothing else would notice if a
// rule were weakened or removed.
import ../share/lead { Closing }
import ../share/timing { Word }
import ../support/dates { day, milestone }
import ./call_log

const hall = Project {
  architect_id: "holt",
  name: "Hall",
  place: "",
  building: :performance,
  schedule: Schedule { funding: milestone("2027-02-01"), layout: milestone("2027-06-01") },
  lead: Lead { assignee_id: "ann" },
}

fn won_by(closer_id: Str) -> Closing {
  Closing { outcome: :won, closer_id, day: day("2027-03-01") }
}

fn word_from(author_id: Str) -> Word {
  Word { day: day("2027-03-01"), revised: day("2027-07-01"), author_id }
}

fn debrief_for(owner: Str) -> Private<Debrief> { Private(owner, Debrief { text: "Well done." }) }

// Ann has the lead on the hall, and has won the inn. Nobody has the barn, or Zed's namesake
// of the hall.
fn sample_state() -> State {
  var sample = State {}
  sample.account_revisions.insert("ann", 2)
  sample.architects.insert("holt", Architect { practice: Practice { name: "Holt" } })
  sample.architects.insert("vega", Architect { practice: Practice { name: "Vega" } })
  sample.projects.insert("hall", hall)
  won = Lead { assignee_id: "ann", closing: won_by("ann") }
  sample.projects.insert("inn", Project { ..hall, name: "Inn", lead: won })
  sample.debriefs.insert("inn", debrief_for("ann"))
  sample.projects.insert("barn", Project { ..hall, name: "Barn", lead: Lead {} })
  sample.architects.insert("zed", architect("Zed"))
  sample.projects.insert("namesake", Project {
    ..hall,
    architect_id: "zed",
    name: "Ha ll",
    lead: Lead {},
  })

  sample.history.insert(("hall", "1"), entry("ann", :recorded))
  sample
}

fn entry(author_id: Str, event: Event) -> Entry { Entry { author_id, at: Moment.epoch(), event } }

// Returns the first rule that stops this user from making the edit on March 1, 2027. A test looks
// at which it is, or another rule could hide that one has gone. Pat is the only partner.
fn rule_against(user_id: Str, make_edit: fn(edit State)) -> Text? {
  role = if user_id == "pat" { Role.partner } else { Role.consultant }
  before = sample_state()
  var after = copy before
  var tx = saved_state.fake_tx(user_id, day("2027-03-01").start_of_day(), role.rank())
  make_edit(edit after)
  saved_state.run_rules(before, after, edit tx)
  tx.broken_rule.map(rule => "{rule.text()}")
}

// The same for an edit to accounts. It starts just after Quin has invited Cy, and Pat makes it.
fn rule_against_account_edit(make_edit: fn(edit State, edit saved_state.Tx, Accounts)) -> Text? {
  var tx = saved_state.fake_tx("pat", day("2027-03-01").start_of_day(), Role.partner.rank())
  accounts = Accounts { quin: add_account(edit tx, "quin"), cy: add_account(edit tx, "cy") }
  members.set_role(edit tx, accounts.quin, Role.partner.rank(), members.allowed_by_app(), database)
  var before = State {}
  before.names.insert(accounts.quin, "Quin")
  before.names.insert(accounts.cy, "Cy")
  before.names.insert("withdrawn", "Di")
  before.invitations.insert(accounts.cy, accounts.quin)
  var after = copy before
  make_edit(edit after, edit tx, accounts)
  saved_state.run_rules(before, after, edit tx)
  tx.broken_rule.map(rule => "{rule.text()}")
}

data Accounts { quin: Text, cy: Text }

fn add_account(edit tx: saved_state.Tx, name: Str) -> Text {
  members.add_account(edit tx, "{name}@example.com", members.no_password(), database).to_member().id
}

fn revise(edit current: State, id: Str, change: fn(edit Project)) {
  expect current.projects.update(id, project => {
    was = copy project.lead
    change(edit project)
    if project.lead != was { project.lead.revision += 1 }
  })
}

fn rule_against_change(user_id: Str, id: Str, change: fn(edit Project)) -> Text? {
  rule_against(user_id, it => revise(edit it, id, change))
}

// Adds an entry about a call, and gives the lead the first and latest call that follow from it.
fn add_to_calls(edit current: State, id: Str, author_id: Str, event: Event) {
  current.history.put((id, "{current.history.size() + 1}"), entry(author_id, event))
  outreach = call_log.outreach(current, id)
  revise(edit current, id, it => { it.outreach = outreach })
}

fn reopen_inn(edit current: State) {
  revise(edit current, "inn", it => { it.lead.closing = none })
  current.debriefs.remove("inn")
}

test "only a partner can set someone else's name" {
  rule = "only a partner can set someone else's name"
  expect rule_against(each("ann", "pat"), it => it.names.put("ann", "Ann")) is none
  expect rule_against("bo", it => it.names.put("ann", "Ann")) == rule
}

test "no change gives two people the same name" {
  rule = "no change gives two people the same name"
  expect rule_against_account_edit((it, _, ids) => it.names.put(ids.cy, each("CY", "Di"))) is none
  expect rule_against_account_edit((it, _, ids) => it.names.put(ids.cy, "q uin")) == rule
  expect rule_against_account_edit((it, _, ids) => it.names.put(ids.quin, "Cy")) == rule
}

fn architect(name: Name) -> Architect { Architect { practice: Practice { name } } }

test "no change makes a second architect of the same name" {
  rule = "no change makes a second architect of the same name"
  expect rule_against("bo", it => it.architects.put("holt", architect("H OLT"))) is none
  expect rule_against("bo", it => it.architects.put(each("vega", "new"), architect("H OLT")))
    == rule
}

test "no change gives an architect a second project of the same name" {
  rule = "no change gives an architect a second project of the same name"
  twin = Project { ..hall, name: "H ALL", lead: Lead {} }
  expect rule_against_change("bo", "hall", it => { it.name = twin.name }) is none
  expect rule_against("bo", it => it.projects.put(each("barn", "new"), twin)) == rule
  expect rule_against("bo", it => it.projects.put("new", Project { ..twin, architect_id: "vega" }))
    is none
  expect rule_against_change("bo", "namesake", it => { it.architect_id = "holt" }) == rule
}

test "a new name has something visible in it" {
  (rule, name) = ("a new name has something visible in it", "\u{200B} \u{AD}")
  expect rule_against("bo", it => it.names.put("bo", name)) == rule
  expect rule_against("bo", it => it.architects.put(each("vega", "new"), architect(name))) == rule
  expect rule_against_change("bo", "barn", it => { it.name = name }) == rule
}

test "an account's revision only goes up" {
  rule = "an account's revision only goes up"
  expect rule_against("pat", it => it.account_revisions.put("ann", 3)) is none
  expect rule_against("pat", it => it.account_revisions.put("ann", 1)) == rule
  expect rule_against("pat", it => it.account_revisions.remove("ann")) == rule
}

test "an invitation is its last sender's for as long as it's waiting" {
  rule = "an invitation is its last sender's for as long as it's waiting"
  expect rule_against_account_edit((it, _, ids) => it.invitations.remove(ids.cy)) == rule
  expect rule_against_account_edit((it, _, _) => it.invitations.put("nobody", "pat")) == rule
  expect rule_against_account_edit((it, tx, ids) => {
    it.invitations.put(add_account(edit tx, "di"), ids.quin)
  }) == rule
}

test "an invitation only waits while its sender is a partner in the firm" {
  (is_demotion, is_withdrawn) = (each(false, true), each(false, true))
  broken = rule_against_account_edit((it, tx, ids) => {
    if is_demotion {
      members.set_role(
        edit tx,
        ids.quin,
        Role.consultant.rank(),
        members.allowed_by_app(),
        database,
      )
    } else {
      members.disable(edit tx, ids.quin, members.allowed_by_app(), database)
    }

    if is_withdrawn {
      members.withdraw_invitation(edit tx, ids.cy, members.allowed_by_app(), database)
      it.invitations.remove(ids.cy)
    }
  })

  rule = "an invitation only waits while its sender is a partner in the firm"
  expect if is_withdrawn { broken is none } else { broken == rule }
}

test "nothing happens on a day that hasn't come" {
  (today, date) = (day("2027-03-01"), each(day("2027-03-01"), day("2027-03-03")))
  rule = if date == today { none } else { some("nothing happens on a day that hasn't come") }
  user = each("ann", "pat")
  expect rule_against_change(user, "hall", it => { it.schedule.funding.actual = date }) == rule
  expect rule_against_change(user, "hall", it => { it.schedule.layout.actual = date }) == rule

  word = Word { ..word_from(user), day: date }
  expect rule_against_change(user, "hall", it => { it.word.funding = word }) == rule
  expect rule_against_change(user, "hall", it => { it.word.layout = word }) == rule

  closing = Closing { ..won_by(user), day: date }
  expect rule_against_change(user, "hall", it => { it.lead.closing = closing }) == rule

  // The history has no call on a later day, so a lead can't have one either.
  for (first, last) in [(date, today), (today, date)] {
    outreach = Outreach { first, last, again: day("2027-04-01") }
    expect rule_against(user, it => {
      add_to_calls(edit it, "hall", user, :called(today, "", day("2027-04-01")))
      revise(edit it, "hall", project => { project.outreach = outreach })
    }) == rule.map(_ => "a lead's first call, latest call and call-back agree with its history")
  }

  expect rule_against(user, it => {
    add_to_calls(edit it, "hall", user, :called(today, "", none))
    add_to_calls(edit it, "hall", user, :call_corrected("2", today, date))
  }) == rule

  call: Event = :called(date, "", day("2027-04-01"))
  note = Entry { ..entry(user, :noted("Hello")), at: date.start_of_day() }
  expect rule_against(user, it => add_to_calls(edit it, "hall", user, call)) == rule
  expect rule_against(user, it => it.history.put(("hall", "2"), note)) == rule
}

test "every project has an architect" {
  expect rule_against_change("pat", "hall", it => { it.architect_id = "nobody" })
    == "every project has an architect"
  expect rule_against("pat", it => it.architects.remove("holt"))
    == "an architect who has projects stays"
}

test "only a partner assigns a lead" {
  (rule, consultant) = ("only a partner assigns a lead", each("ann", "bo"))
  expect rule_against_change("pat", "hall", it => { it.lead.assignee_id = "bo" }) is none
  expect rule_against_change(consultant, "hall", it => { it.lead.assignee_id = "bo" }) == rule
  expect rule_against_change("ann", "hall", it => { it.lead.assignee_id = none }) == rule
  expect rule_against("ann", it => it.projects.put("new", Project { ..hall, name: "New" })) == rule
}

test "only the assigned consultant or a partner closes a lead, and in their own name" {
  rule = "only the assigned consultant or a partner closes a lead, and in their own name"
  closer = each("ann", "pat")
  expect rule_against_change(closer, "hall", it => { it.lead.closing = won_by(closer) }) is none
  expect rule_against_change(closer, "hall", it => { it.lead.closing = won_by("bo") }) == rule
  expect rule_against_change("bo", "hall", it => { it.lead.closing = won_by("bo") }) == rule
  expect rule_against_change("bo", "barn", it => { it.lead.closing = won_by("bo") }) == rule
}

test "a closed lead stays as it is until a partner reopens it" {
  rule = "a closed lead stays as it is until a partner reopens it"
  expect rule_against("pat", reopen_inn) is none
  expect rule_against_change("bo", "inn", it => { it.place = "Leeds" }) is none
  expect rule_against("ann", reopen_inn) == rule
  expect rule_against_change("pat", "inn", it => { it.lead.closing = won_by("pat") }) == rule
  expect rule_against_change("pat", "inn", it => { it.lead.assignee_id = "bo" }) == rule
  expect rule_against("pat", it => it.projects.remove("inn")) == rule
}

test "a debrief comes and goes with its lead's outcome, and is its consultant's" {
  rule = "a debrief comes and goes with its lead's outcome, and is its consultant's"
  expect rule_against("ann", it => it.debriefs.put("hall", debrief_for("ann"))) == rule
  expect rule_against("pat", it => it.debriefs.remove("inn")) == rule
  expect rule_against("pat", it => it.debriefs.put("inn", debrief_for("bo"))) == rule
  expect rule_against_change("pat", "inn", it => { it.lead.closing = none }) == rule

  owner = each("ann", "bo")
  broken = rule_against("pat", it => {
    revise(edit it, "hall", project => { project.lead.closing = won_by("pat") })
    it.debriefs.put("hall", debrief_for(owner))
  })

  expect if owner == "ann" { broken is none } else { broken == rule }
}

test "each change to a lead raises its revision" {
  revision = each(-1, 0)
  broken = rule_against("pat", it => {
    it.projects.put("hall", Project { ..hall, lead: Lead { assignee_id: "bo", revision } })
  })

  expect broken == "each change to a lead raises its revision"
}

test "only the assigned consultant or a partner logs a call" {
  rule = "only the assigned consultant or a partner logs a call"
  (caller, monday) = (each("ann", "pat"), day("2027-03-01"))
  call: Event = :called(monday, "", none)
  expect rule_against(caller, it => add_to_calls(edit it, "hall", caller, call)) is none
  expect rule_against("bo", it => it.history.put(("hall", "2"), entry("bo", call))) == rule
  outreach = Outreach { first: monday, last: monday, again: none }
  expect rule_against_change("bo", "hall", it => { it.outreach = outreach }) == rule
}

test "only a partner or an open lead's consultant corrects a call" {
  rule = "only a partner or an open lead's consultant corrects a call"
  correction: Event = :call_corrected("1", day("2027-02-01"), day("2027-02-02"))
  (user, id) = (each("ann", "bo", "pat"), each("hall", "inn"))
  broken = rule_against(user, it => add_to_calls(edit it, id, user, correction))
  expect if user == "pat" or (user, id) == ("ann", "hall") {
    broken is none
  } else {
    broken == rule
  }
}

test "a lead's first call, latest call and call-back agree with its history" {
  rule = "a lead's first call, latest call and call-back agree with its history"
  (sunday, monday) = (day("2027-02-28"), day("2027-03-01"))
  call: Event = :called(monday, "", none)
  expect rule_against("pat", it => it.history.put(("hall", "2"), entry("pat", call))) == rule
  outreach = Outreach { first: monday, last: monday, again: none }
  expect rule_against_change("pat", "hall", it => { it.outreach = outreach }) == rule

  is_followed = each(false, true)
  broken = rule_against("pat", it => {
    add_to_calls(edit it, "hall", "pat", call)
    it.history.put(("hall", "3"), entry("pat", :call_corrected("2", monday, sunday)))
    corrected = Outreach { first: sunday, last: sunday, again: none }
    if is_followed {
      revise(edit it, "hall", project => { project.outreach = corrected })
    }
  })

  expect if is_followed { broken is none } else { broken == rule }
}

test "word is recorded in one's own name, on a milestone that hasn't happened" {
  rule = "word is recorded in one's own name, on a milestone that hasn't happened"
  (user, word) = (each("bo", "pat"), word_from("bo"))
  broken = if user == "bo" { none } else { some(rule) }
  expect rule_against_change(user, "hall", it => { it.word.funding = word }) == broken
  expect rule_against_change(user, "hall", it => { it.word.layout = word }) == broken

  var late = Project { ..hall, name: "New", lead: Lead {}, word: LatestWord { layout: word } }
  late.schedule.layout.actual = day("2027-02-01")
  expect rule_against("bo", it => it.projects.put("new", late)) == rule
}

test "a project's word never changes along with its dates or its architect" {
  is_moved = each(false, true)
  broken = rule_against_change("bo", "hall", it => {
    it.word.layout = word_from("bo")
    if is_moved {
      it.architect_id = "vega"
    } else {
      it.schedule.layout.announced = day("2027-07-01")
    }
  })

  expect broken == "a project's word never changes along with its dates or its architect"
}

test "history is written in one's own name, and never rewritten" {
  rule = "history is written in one's own name, and never rewritten"
  note = entry("bo", :noted("Hello"))
  expect rule_against("bo", it => it.history.put(("hall", "2"), note)) is none
  expect rule_against("pat", it => it.history.put(("hall", "2"), note)) == rule
  expect rule_against("ann", it => it.history.put(("hall", "1"), entry("ann", :corrected))) == rule
  expect rule_against("pat", it => it.history.remove(("hall", "1"))) == rule
}

test "only a partner deletes a project or an architect" {
  user = each("ann", "pat")
  rule = if user == "pat" { none } else { some("only a partner deletes a project or an architect") }
  expect rule_against(user, it => it.projects.remove("barn")) == rule
  expect rule_against(user, it => it.architects.remove("vega")) == rule
}

test "a deleted project leaves no history" {
  expect rule_against("pat", it => it.projects.remove("hall"))
    == "a deleted project leaves no history"
  expect rule_against("pat", it => {
    it.projects.remove("hall")
    it.history.remove(("hall", "1"))
  }) is none
}
