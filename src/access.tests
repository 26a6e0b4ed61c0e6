import calls { Seen }
import server/access_test { Customer }
import server/request_search
import server/scenarios { TestClient, anonymous }
import server/two_worlds
import ../share/lead { Outcome }
import ../share/practice { Practice }
import ../support/accounts {
  change_role, consultant, disable, id_of, invited, partner, withdraw_invitation,
}
import ../support/dates { milestone }
import ../support/firms { Firm, firm_with_a_lead }
import ../support/scenes { play }
import ../support/steps {
  add_architect, add_project, assign_lead, close_lead, correct_call, delete_project, edit_details,
  log_call, not_yet, record_actual, record_word, reopen_lead, seen_lead, withdraw_word,
}
import ./account
import ./architects
import ./leads
import ./people

// This finds each export by itself, and fails if a visitor or someone who has left can use one, or
// if a consultant can use one that isn't listed below. The firm shares one book, so nothing keeps
// one consultant's rows from another.
test "each route is only for those who may use it" with scenarios {
  set_time_limit(5m)
  access_test.run(play, set_up_users, [:shared("/*")])
}

test "no request breaks a rule or panics" (seed: request_search.Seed) with scenarios {
  set_time_limit(5m)

  // A password is only set with a mailed code, which the search can't read. reset.tests covers it.
  request_search.run(play, seed, set_up_users, except: ["POST /_calls/reset/set_password"])
}

// This plays a scene twice, changing only a secret, and fails if any route then sends an outsider
// something different.
test "only a partner can tell what someone's email address is" with scenarios {
  set_time_limit(5m)
  two_worlds.run(play, worlds => {
    (pat, bo) = (partner(), consultant("bo"))
    _ = worlds.secretly_either(
      owner: pat,
      outsiders: [copy bo, anonymous()],
      () => pat.post_call(Server.people.invite("Ann", "ann@example.com", :consultant)),
      () => pat.post_call(Server.people.invite("Ann", "amy@example.com", :consultant)),
    )

    record_a_project(bo)
  })
}

test "nothing that a colleague reads or does tells them what a debrief says" with scenarios {
  set_time_limit(5m)
  two_worlds.run(play, worlds => {
    Firm { ann, hall, .. } = firm_with_a_lead()
    (bo, seen) = (consultant("bo"), seen_lead(ann, hall))
    _ = worlds.secretly_either(
      owner: ann,
      outsiders: [copy bo, anonymous()],
      () => ann.post_call(Server.leads.close(hall, seen, :lost, "I missed the meeting.")),
      () => ann.post_call(Server.leads.close(hall, seen, :lost, "")),
    )

    record_a_project(bo)
  })
}

// two_worlds can't make up arguments that these calls accept.
fn record_a_project(outsider: TestClient) {
  school = add_project(outsider, add_architect(outsider, "Vega"), "School")
  assign_lead(partner(), school, outsider.send(Server.account.me()).id)
  log_call(outsider, school, "2027-02-25", funding: not_yet(), layout: not_yet("2027-08-01"))
  record_actual(outsider, school, :funding, "2027-02-10")
  record_word(outsider, school, :layout, "2027-07-01")
  withdraw_word(outsider, school, :layout)
  expect delete_project(outsider, school) fails e and e.kind is :forbidden
}

// These list what's allowed, so that a route that's added later is refused too.
const closed_to_visitors = """
  /_calls/* except /_calls/account/sign_in /_calls/reset/* /_calls/session /_calls/sign_out
  """

const closed_to_consultants = """
  /_calls/* except /_calls/account/* /_calls/reset/* /_calls/session /_calls/sign_out
  /_calls/architects/list /_calls/architects/one /_calls/architects/add /_calls/architects/update
  /_calls/projects/list /_calls/projects/one /_calls/projects/add /_calls/projects/update
  /_calls/projects/complete /_calls/call_list/get /_calls/leads/close
  /_calls/latest_word/record /_calls/latest_word/withdraw /_calls/search/find
  /_calls/history/list /_calls/history/add_note /_calls/history/log_call /_calls/history/correct_call
  """

// This is called for each of two users, on one server.
fn set_up_users(name: Str) -> Customer {
  ((user, user_id), pat) = (invited(name), partner())
  work_on_leads(name, user, user_id, pat)
  undo_mistakes(name, user, pat)

  (leaver, leaver_id) = invited("left-{name}", :partner)
  disable(pat, leaver_id)
  signed_out = consultant("old-{name}")
  expect signed_out.post("/_calls/sign_out", "").status() == 204
  Customer {
    people: [copy user],
    staff: [pat],
    staff_only: ["/_calls/people/*", "/_calls/results/*"],
    refused: [
      (signed_out, closed_to_visitors),
      (leaver, closed_to_visitors),
      (user, closed_to_consultants),
    ],
  }
}

// The searches copy these calls, which they couldn't make up.
fn work_on_leads(name: Str, user: TestClient, user_id: Text, pat: TestClient) {
  studio = add_architect(user, "{name} studio")
  hall = add_project(user, studio, "{name} hall", funding: milestone("2027-01-01", "2027-02-01"))
  inn = add_project(user, studio, "{name} inn", layout: milestone("2027-02-10", "2027-02-20"))
  record_actual(user, inn, :funding, "2027-02-05")
  record_word(user, hall, :layout, "2027-07-01")
  withdraw_word(user, hall, :layout)
  school = add_project(user, studio, "{name} school")
  assign_lead(pat, school, user_id)
  log_call(user, school, "2027-02-25", funding: not_yet(), layout: not_yet("2027-08-01"))
  for id in [hall, copy inn] { assign_lead(pat, id, user_id) }
  log_call(user, inn, "2027-02-01", again: "2027-03-08")
  correct_call(user, inn, 0, from: "2027-02-01", to: "2027-02-02")
  for outcome in [Outcome.lost, Outcome.too_late] {
    close_lead(user, inn, outcome)
    reopen_lead(pat, inn)
  }

  close_lead(user, inn, :won)
}

fn undo_mistakes(name: Str, user: TestClient, pat: TestClient) {
  mistake = Practice { name: "{name} mistake" }
  studio = add_architect(user, mistake.name)
  barn = add_project(user, studio, "{name} barn")
  record_actual(user, barn, :funding, "2027-02-05")
  record_actual(user, barn, :layout, "2027-02-25")
  edit_details(user, barn, it => { it.place = "Leeds" })
  delete_project(pat, barn)
  pat.send(Server.architects.delete(studio, Seen.of(mistake)))

  // Each change is the first to its account, so that the search can replay it without the others.
  for i, guest in ["typo-{name}", "wrong-{name}", "gone-{name}"] {
    pat.send(Server.people.invite("Nobody", "{guest}@example.com", :consultant))
    id = id_of(pat, guest)
    if i == 1 { change_role(pat, id, :partner) }
    if i == 2 { disable(pat, id) }
    withdraw_invitation(pat, id)
  }

  // This leaves an invitation for a replay to withdraw.
  pat.send(Server.people.invite("Guest of {name}", "waiting-{name}@example.com", :consultant))
}
