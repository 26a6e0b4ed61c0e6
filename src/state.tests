// These tests break each rule on purpose. The mutations never do, so nothing else would notice if a
// rule were weakened or removed.
import ../share/timing { day, milestone }

const hall = Project {
  architect_id: "holt",
  name: "Hall",
  place: "",
  building: :performance,
  schedule: Schedule { funding: milestone("2027-02-01"), layout: milestone("2027-06-01") },
}

fn sample_state() -> State {
  var sample = State {}
  sample.architects.insert("holt", Architect { practice: Practice { name: "Holt" } })
  sample.projects.insert("hall", hall)
  sample
}

// Returns whether the rules let this user make the edit on March 1, 2027. Pat is the only partner.
fn is_allowed(user_id: Str, make_edit: fn(edit State)) -> Bool {
  role = if user_id == "pat" { Role.partner } else { Role.consultant }
  before = sample_state()
  var after = copy before
  var tx = saved_state.fake_tx(user_id, day("2027-03-01").start_of_day(), role.rank())
  make_edit(edit after)
  saved_state.run_rules(before, after, edit tx)
  tx.broken_rule is none
}

fn may_change(user_id: Str, id: Str, change: fn(edit Project)) -> Bool {
  is_allowed(user_id, current => { expect current.projects.update(id, change) })
}

test "only a partner can set someone else's name" {
  expect is_allowed(each("ann", "pat"), current => current.names.put("ann", "Ann"))
  expect not is_allowed("bo", current => current.names.put("ann", "Ann"))
}

test "nothing happens on a day that hasn't come" {
  expect may_change("ann", "hall", it => { it.schedule.funding.actual = day("2027-03-01") })
  expect not may_change("pat", "hall", it => { it.schedule.funding.actual = day("2027-03-03") })
  expect not may_change("pat", "hall", it => { it.schedule.layout.actual = day("2027-03-03") })
}

test "every project has an architect" {
  expect not may_change("pat", "hall", it => { it.architect_id = "nobody" })
}
