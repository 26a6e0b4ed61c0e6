import server/access_test { Customer }
import server/scenarios { anonymous }
import server/two_worlds
import ./main { play }
import ./people { consultant, invited, partner }
import ./projects { add_architect, add_project }

// This finds each export by itself, and fails if a visitor or someone who has left can use one, or
// if a consultant can use one that isn't listed below. The firm shares one book, so nothing keeps
// one consultant's rows from another.
test "each route is only for those who may use it" with scenarios {
  set_time_limit(5m)
  access_test.run(play, set_up_users, [:shared("/*")])
}

// This plays a scene twice, changing only a secret, and fails if any route then sends an outsider
// something different.
test "only a partner can tell what someone's email address is" with scenarios {
  set_time_limit(5m)
  two_worlds.run(play, worlds => {
    (pat, bo) = (partner(), consultant("bo"))
    _ = worlds.secretly_either(
      owner: pat,
      outsiders: [bo, anonymous()],
      () => pat.post_call(Server.people.invite("Ann", "ann@example.com", :consultant)),
      () => pat.post_call(Server.people.invite("Ann", "amy@example.com", :consultant)),
    )
  })
}

// These list what's allowed, so that a route that's added later is refused too.
const closed_to_visitors = """
  /_calls/* except /_calls/account/sign_in /_calls/reset/* /_calls/session /_calls/sign_out
  """

const closed_to_consultants = """
  /_calls/* except /_calls/account/* /_calls/reset/* /_calls/session /_calls/sign_out
  /_calls/architects/list /_calls/architects/add
  /_calls/projects/one /_calls/projects/add /_calls/projects/update /_calls/projects/complete
  """

// This is called for each of two users, on one server.
fn set_up_users(name: Str) -> Customer {
  (user, pat) = (consultant(name), partner())
  _ = add_project(user, add_architect(user, "{name} studio"), "{name} hall")
  (leaver, leaver_id) = invited("left-{name}", :partner)
  pat.send(Server.people.set_disabled(leaver_id, true))
  signed_out = consultant("old-{name}")
  expect signed_out.post("/_calls/sign_out", "").status() == 204
  Customer {
    people: [copy user],
    staff: [pat],
    staff_only: ["/_calls/people/*"],
    refused: [
      (signed_out, closed_to_visitors),
      (leaver, closed_to_visitors),
      (user, closed_to_consultants),
    ],
  }
}
