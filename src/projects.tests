import server/scenarios { TestClient }
import ../share/practice { Practice }
import ../share/timing { day, milestone }
import ./architects
import ./main { play, play_with }
import ./people { consultant }

with scenarios

// Scenes start on March 1, 2027.

pub fn add_architect(client: TestClient, name: Name) -> Text {
  client.send(Server.architects.add(Practice { name }))
}

pub fn add_project(
  client: TestClient,
  architect_id: Str,
  name: Name,
  funding: Milestone = milestone("2027-02-01"),
  layout: Milestone = milestone("2027-06-01"),
) -> Text {
  details = Details { architect_id, name, schedule: Schedule { funding, layout } }
  client.send(Server.projects.add(details))
}

pub fn summary_of(client: TestClient, id: Str) -> Summary {
  client.send(Server.projects.one(id)).summary
}

pub fn record_actual(client: TestClient, id: Str, kind: MilestoneKind, date: Str) {
  seen = Seen.of(summary_of(client, id).schedule.milestone(kind))
  client.send(Server.projects.complete(id, kind, seen, day(date)))
}

test "an actual date moves that architect's estimates, and nobody else's" {
  play(() => {
    ann = consultant("ann")
    (holt, vega) = (add_architect(ann, "Holt"), add_architect(ann, "Vega"))
    (hall, school) = (add_project(ann, holt, "Hall"), add_project(ann, holt, "School"))
    clinic = add_project(ann, vega, "Clinic")
    expect summary_of(ann, school).forecast.closes.day == day("2027-06-01")

    record_actual(ann, hall, :funding, "2027-02-21")
    expect summary_of(ann, school).forecast.closes.day == day("2027-06-21")
    expect summary_of(ann, hall).forecast.closes.day == day("2027-06-21")
    expect summary_of(ann, clinic).forecast.closes.day == day("2027-06-01")

    record_actual(ann, school, :funding, "2027-02-11")
    expect summary_of(ann, school).forecast.opens.day == day("2027-02-11")
    expect summary_of(ann, school).forecast.closes.day == day("2027-06-16")
  })
}

test "a project that's moved to another architect takes its delays along" {
  play(() => {
    ann = consultant("ann")
    (holt, vega) = (add_architect(ann, "Holt"), add_architect(ann, "Vega"))
    hall = add_project(ann, holt, "Hall", funding: milestone("2027-01-01", "2027-01-31"))
    (school, clinic) = (add_project(ann, holt, "School"), add_project(ann, vega, "Clinic"))
    was = ann.send(Server.projects.one(hall)).details
    _ = ann.send(Server.projects.update(hall, Edit.of(was, Details { ..was, architect_id: vega })))
    expect summary_of(ann, school).record.typical_delay is none
    expect summary_of(ann, clinic).record.typical_delay == 30
  })
}

test "a project needs an architect, a name of its own and dates that make sense" {
  play(() => {
    ann = consultant("ann")
    (holt, vega) = (add_architect(ann, "Holt"), add_architect(ann, "Vega"))
    (hall, _) = (add_project(ann, holt, "Hall"), add_project(ann, vega, "Hall"))
    expect add_project(ann, "nobody", "Inn") fails e and e.message.contains("Choose an architect")
    expect add_project(ann, holt, "HALL ") fails e and e.message.contains("already in the book")
    expect add_project(ann, holt, "Inn", layout: milestone("2027-02-01")) fails e
      and e.message == "Enter a date after the funding."
    expect add_project(ann, holt, "Inn", layout: milestone("", "2027-03-02")) fails e
      and e.message == "That day hasn't come yet."
    expect record_actual(ann, hall, :funding, "2027-03-02") fails e
      and e.message == "That day hasn't come yet."
    record_actual(ann, hall, :funding, "2027-03-01")
  })
}

test "today is the firm's today" {
  // Ten hours behind UTC, it's still February.
  play_with(["TZ=HST10"], () => {
    ann = consultant("ann")
    hall = add_project(ann, add_architect(ann, "Holt"), "Hall", funding: milestone("2027-03-01"))
    expect summary_of(ann, hall).forecast.stage is :opening
    expect record_actual(ann, hall, :funding, "2027-03-01") fails e and e.kind is :invalid
  })
}

test "a date isn't overwritten from a screen that's out of date" {
  play(() => {
    (ann, bo) = (consultant("ann"), consultant("bo"))
    hall = add_project(ann, add_architect(ann, "Holt"), "Hall")
    was = bo.send(Server.projects.one(hall)).details
    record_actual(ann, hall, :funding, "2027-02-10")

    late =
      Server.projects.complete(hall, :funding, Seen.of(was.schedule.funding), day("2027-02-20"))
    expect bo.send(late) fails e and e.code == "changed_elsewhere"
    expect bo.send(Server.projects.update(hall, Edit.of(was, Details {
      ..was,
      name: "Inn",
    }))) fails _

    expect summary_of(bo, hall).forecast.opens.day == day("2027-02-10")
  })
}
