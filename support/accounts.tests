// The people in a scene, and what a partner does to their accounts.
import calls { Seen }
import test_tabs { BrowserTab }
import server/scenarios {
  Checkpoint, TestClient, anonymous, as_user, becomes_true, checkpoint, last_as_reply,
}
import ../src/account
import ../src/people { Rights }
import ../src/reset
import ../src/roles { Role }

// The settings in `play` add a partner, who is `signed_in("pat")`.
pub fn signed_in(name: Str) -> TestClient {
  signing_in = Server.account.sign_in("{name}@example.com", "a-password")
  as_user(name).with_login(anonymous().post_call(signing_in))
}

pub fn sign_in_by_form(tab: BrowserTab, name: Str, password: Str) {
  tab.type("Email", "{name}@example.com")
  tab.type("Password", password)
  tab.click("Sign in")
}

pub fn partner() -> TestClient { signed_in("pat") }

pub fn consultant(name: Str) -> TestClient { invited(name).0 }

// Returns someone whom the partner has invited, and their account's id.
pub fn invited(name: Str, role: Role = :consultant) -> (TestClient, Text) {
  pat = partner()
  accept(send_invitation(pat, name, role))
  (signed_in(name), id_of(pat, name))
}

// Returns the code in the link that they're mailed.
pub fn send_invitation(staff: TestClient, name: Str, role: Role = :consultant) -> Text {
  since = checkpoint()
  staff.send(Server.people.invite(name, "{name}@example.com", role))
  mailed_code(name, since)
}

// Returns the code in the newest mail to them, which starts with a link that ends in it.
pub fn mailed_code(name: Str, since: Checkpoint) -> Text {
  to_them: Text = "MAIL {name.lower_ascii()}@example.com"
  expect becomes_true(20s, () => not since.outgoing_calls(to_them).is_empty())
  line = copy last_as_reply(since.outgoing_calls(to_them)).body.lines()[0]
  Text(line.cut('#').1 else line)
}

pub fn accept(code: Str) {
  anonymous().send(Server.reset.set_password(code, "a-password"))
}

pub fn id_of(staff: TestClient, name: Str) -> Text {
  everyone = staff.send(Server.people.list())
  copy (everyone.first_where(it => it.email == "{name}@example.com") else panic("not listed")).id
}

pub fn seen_rights(staff: TestClient, id: Str) -> Seen<Rights> {
  everyone = staff.send(Server.people.list())
  person = everyone.first_where(it => it.id == id) else panic("not listed")
  Seen.of(Rights { role: person.role, is_disabled: person.is_disabled, revision: person.revision })
}

pub fn change_role(staff: TestClient, id: Str, role: Role) {
  staff.send(Server.people.set_role(id, seen_rights(staff, id), role))
}

pub fn disable(staff: TestClient, id: Str) {
  staff.send(Server.people.set_disabled(id, seen_rights(staff, id), true))
}

pub fn enable(staff: TestClient, id: Str) {
  staff.send(Server.people.set_disabled(id, seen_rights(staff, id), false))
}

pub fn withdraw_invitation(staff: TestClient, id: Str) {
  staff.send(Server.people.withdraw(id, seen_rights(staff, id)))
}
