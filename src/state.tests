// These tests break each rule on purpose. The mutations never do, so nothing else would notice if a
// rule were weakened or removed.
import ../share/lead { Closing }
import ../share/timing { day, milestone }

const hall = Project {
  architect_id: "holt",
  name: "Hall",
  place: "",
  building: :performance,
  schedule: Schedule { funding: milestone("2027-02-01"), layout: milestone("2027-06-01") },
  lead: Lead { assignee_id: "ann" },
}

fn won_by(closer_id: Str) -> Closing {
  Closing { outcome: :won, closer_id, day: day("2027-03-01") }
}

fn debrief_for(owner: Str) -> Private<Debrief> { Private(owner, Debrief { text: "Well done." }) }

// Ann has the lead on the hall, and has won the inn. Nobody has the barn.
fn sample_state() -> State {
  var sample = State {}
  sample.architects.insert("holt", Architect { practice: Practice { name: "Holt" } })
  sample.architects.insert("vega", Architect { practice: Practice { name: "Vega" } })
  sample.projects.insert("hall", hall)
  won = Lead { assignee_id: "ann", closing: won_by("ann") }
  sample.projects.insert("inn", Project { ..hall, name: "Inn", lead: won })
  sample.debriefs.insert("inn", debrief_for("ann"))
  sample.projects.insert("barn", Project { ..hall, name: "Barn", lead: Lead {} })
  sample.history.insert(("hall", "1"), entry("ann", :recorded))
  sample
}

fn entry(author_id: Str, event: Event) -> Entry { Entry { author_id, at: Moment.epoch(), event } }

// Returns whether the rules let this user make the edit on March 1, 2027. Pat is the only partner.
fn is_allowed(user_id: Str, make_edit: fn(edit State)) -> Bool {
  role = if user_id == "pat" { Role.partner } else { Role.consultant }
  before = sample_state()
  var after = copy before
  var tx = saved_state.fake_tx(user_id, day("2027-03-01").start_of_day(), role.rank())
  make_edit(edit after)
  saved_state.run_rules(before, after, edit tx)
  tx.broken_rule is none
}

fn may_change(user_id: Str, id: Str, change: fn(edit Project)) -> Bool {
  is_allowed(user_id, current => { expect current.projects.update(id, change) })
}

test "only a partner can set someone else's name" {
  expect is_allowed(each("ann", "pat"), current => current.names.put("ann", "Ann"))
  expect not is_allowed("bo", current => current.names.put("ann", "Ann"))
}

test "nothing happens on a day that hasn't come" {
  expect may_change("ann", "hall", it => { it.schedule.funding.actual = day("2027-03-01") })
  expect not may_change("pat", "hall", it => { it.schedule.funding.actual = day("2027-03-03") })
  expect not may_change("pat", "hall", it => { it.schedule.layout.actual = day("2027-03-03") })
}

test "every project has an architect" {
  expect not may_change("pat", "hall", it => { it.architect_id = "nobody" })
  expect not is_allowed("pat", it => it.architects.remove("holt"))
}

test "only a partner assigns a lead" {
  expect may_change("pat", "hall", it => { it.lead.assignee_id = "bo" })
  expect not may_change(each("ann", "bo"), "hall", it => { it.lead.assignee_id = "bo" })
  expect not may_change("ann", "hall", it => { it.lead.assignee_id = none })
  expect not is_allowed("ann", it => it.projects.put("new", Project { ..hall, name: "New" }))
}

test "only the assigned consultant or a partner closes a lead, and in their own name" {
  closer = each("ann", "pat")
  expect may_change(closer, "hall", it => { it.lead.closing = won_by(closer) })
  expect not may_change(closer, "hall", it => { it.lead.closing = won_by("bo") })
  expect not may_change("bo", "hall", it => { it.lead.closing = won_by("bo") })
}

test "a closed lead stays as it is until a partner reopens it" {
  expect may_change("pat", "inn", it => { it.lead.closing = none })
  expect may_change("bo", "inn", it => { it.place = "Leeds" })
  expect not may_change("ann", "inn", it => { it.lead.closing = none })
  expect not may_change("pat", "inn", it => { it.lead.closing = won_by("pat") })
  expect not may_change("pat", "inn", it => { it.lead.assignee_id = "bo" })
  expect not is_allowed("pat", it => it.projects.remove("inn"))
}

test "a debrief comes and goes with its lead's outcome, and is its consultant's" {
  expect not is_allowed("ann", it => it.debriefs.put("hall", debrief_for("ann")))
  expect not is_allowed("pat", it => it.debriefs.remove("inn"))

  owner = each("ann", "bo")
  is_saved = is_allowed("pat", it => {
    _ = it.projects.update("hall", project => { project.lead.closing = won_by("pat") })
    it.debriefs.put("hall", debrief_for(owner))
  })

  expect is_saved == (owner == "ann")
}

test "only the assigned consultant or a partner logs a call" {
  (caller, monday) = (each("ann", "bo", "pat"), day("2027-03-01"))
  call = entry(caller, :called(monday, "", none))
  expect is_allowed(caller, it => it.history.put(("hall", "2"), call)) == (caller != "bo")
  outreach = Outreach { first: monday, last: monday, again: none }
  expect may_change(caller, "hall", it => { it.outreach = outreach }) == (caller != "bo")
}

test "history is written in one's own name, and never rewritten" {
  expect is_allowed("bo", it => it.history.put(("hall", "2"), entry("bo", :noted("Hello"))))
  expect not is_allowed("pat", it => it.history.put(("hall", "2"), entry("bo", :noted("Hello"))))
  expect not is_allowed("ann", it => it.history.put(("hall", "1"), entry("ann", :corrected)))
  expect not is_allowed("pat", it => it.history.remove(("hall", "1")))
}

test "only a partner deletes a project or an architect" {
  user = each("ann", "pat")
  expect is_allowed(user, it => it.projects.remove("barn")) == (user == "pat")
  expect is_allowed(user, it => it.architects.remove("vega")) == (user == "pat")
}

test "a deleted project leaves no history" {
  expect not is_allowed("pat", it => it.projects.remove("hall"))
  expect is_allowed("pat", it => {
    it.projects.remove("hall")
    it.history.remove(("hall", "1"))
  })
}
