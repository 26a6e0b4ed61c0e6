// What people do to the book in a scene, sent straight to the server. A step that changes or
// decides something looks at it first, as the page would.
import calls { Edit, Seen }
import server/scenarios { TestClient }
import ../share/lead { Lead, Outcome }
import ../share/practice { Practice }
import ../share/texts { Name, Note, Paragraph }
import ../share/timing { Milestone, MilestoneKind, Progress, Schedule }
import ../src/architects
import ../src/book { Summary }
import ../src/history
import ../src/latest_word { Report }
import ../src/leads
import ../src/projects { Contents, Details, ProjectPage }
import ./dates { day, day_or_none, milestone }

// ## Architects

pub fn add_architect(client: TestClient, name: Name) -> Text {
  client.send(Server.architects.add(Practice { name }))
}

pub fn edit_practice(client: TestClient, id: Str, change: fn(edit Practice)) {
  was = client.send(Server.architects.one(id)).practice
  var typed = copy was
  change(edit typed)
  _ = client.send(Server.architects.update(id, Edit.of(was, typed)))
}

pub fn rename_architect(client: TestClient, id: Str, name: Str) {
  edit_practice(client, id, it => { it.name = name })
}

// ## Projects

pub fn add_project(
  client: TestClient,
  architect_id: Str,
  name: Name,
  funding: Milestone = milestone("2027-02-01"),
  layout: Milestone = milestone("2027-06-01"),
) -> Text {
  details = Details { architect_id, name, schedule: Schedule { funding, layout } }
  client.send(Server.projects.add(details))
}

pub fn summary_of(client: TestClient, id: Str) -> Summary {
  client.send(Server.projects.one(id)).summary
}

pub fn edit_details(client: TestClient, id: Str, change: fn(edit Details)) {
  was = client.send(Server.projects.one(id)).details
  var typed = copy was
  change(edit typed)
  _ = client.send(Server.projects.update(id, Edit.of(was, typed)))
}

pub fn move_project(client: TestClient, id: Str, architect_id: Str) {
  edit_details(client, id, it => { it.architect_id = architect_id })
}

pub fn record_actual(client: TestClient, id: Str, kind: MilestoneKind, date: Str) {
  seen = Seen.of(summary_of(client, id).schedule.milestone(kind))
  client.send(Server.projects.complete(id, kind, seen, day(date)))
}

pub fn seen_contents(client: TestClient, id: Str) -> Seen<Contents> {
  ProjectPage { details, summary, history_size, .. } = client.send(Server.projects.one(id))
  Seen.of(Contents { details, lead: summary.lead, history_size })
}

pub fn delete_project(client: TestClient, id: Str) {
  client.send(Server.projects.delete(id, seen_contents(client, id)))
}

// ## Leads

pub fn seen_lead(client: TestClient, id: Str) -> Seen<Lead> { Seen.of(summary_of(client, id).lead) }

pub fn assign_lead(client: TestClient, id: Str, assignee_id: Text?) {
  client.send(Server.leads.assign(id, seen_lead(client, id), assignee_id))
}

pub fn close_lead(client: TestClient, id: Str, outcome: Outcome, debrief: Paragraph = "") {
  client.send(Server.leads.close(id, seen_lead(client, id), outcome, debrief))
}

pub fn reopen_lead(client: TestClient, id: Str) {
  client.send(Server.leads.reopen(id, seen_lead(client, id)))
}

// ## Word

pub fn seen_progress(client: TestClient, id: Str, kind: MilestoneKind) -> Seen<Progress> {
  project = summary_of(client, id)
  Seen.of(Progress.of(project.schedule, project.word, kind))
}

// A blank date stands for "not yet" alone.
pub fn not_yet(revised: Str = "") -> Report { Report { revised: day_or_none(revised) } }

pub fn record_word(client: TestClient, id: Str, kind: MilestoneKind, revised: Str = "") {
  client.send(
    Server.latest_word.record(id, kind, seen_progress(client, id, kind), not_yet(revised))
  )
}

pub fn withdraw_word(client: TestClient, id: Str, kind: MilestoneKind) {
  client.send(Server.latest_word.withdraw(id, kind, seen_progress(client, id, kind)))
}

// ## Notes and calls

pub fn add_note(client: TestClient, id: Str, text: Note) {
  client.send(Server.history.add_note(id, text))
}

// `again` is the call-back, and `funding` and `layout` are any word that's given with the call.
pub fn log_call(
  client: TestClient,
  id: Str,
  date: Str,
  text: Paragraph = "",
  again: Str = "",
  funding: Report? = none,
  layout: Report? = none,
) {
  (on, next) = (day(date), day_or_none(again))
  if funding is none and layout is none {
    return client.send(Server.history.log_call(id, on, text, next))
  }

  seen = MilestoneKind.all.map(kind => Seen.of(some(seen_progress(client, id, kind).value)))
  client.send(Server.history.log_call(id, on, text, next, funding, seen[0], layout, seen[1]))
}

// These are in the order that they were logged.
pub fn call_ids(client: TestClient, id: Str) -> List<Text> {
  entries = client.send(Server.history.list(id))
  entries.filter(it => it.happening is :called(..)).map(it => copy it.id).reversed()
}

pub fn correct_call(client: TestClient, id: Str, position: Int, from: Str, to: Str) {
  call_id = call_ids(client, id)[position]
  client.send(Server.history.correct_call(id, call_id, Seen.of(day(from)), day(to)))
}
