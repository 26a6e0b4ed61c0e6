import test_tabs { open_tab }
import server/scenarios { TestClient, anonymous, checkpoint }
import ./account { mailed_code, signed_in }
import ./main { play }
import ./people
import ./reset
import ./roles { Role }

pub fn partner() -> TestClient { signed_in("pat") }
pub fn consultant(name: Str) -> TestClient { invited(name).0 }

// Returns someone whom the partner has invited, and their account's id.
pub fn invited(name: Str, role: Role = :consultant) -> (TestClient, Text) {
  (pat, since) = (partner(), checkpoint())
  pat.send(Server.people.invite(name, "{name}@example.com", role))
  anonymous().send(Server.reset.set_password(mailed_code(name, since), "a-password"))
  (signed_in(name), id_of(pat, name))
}

pub fn id_of(staff: TestClient, name: Str) -> Text {
  everyone = staff.send(Server.people.list())
  copy (everyone.first_where(it => it.email == "{name}@example.com") else panic("not listed")).id
}

test "a partner invites another, demotes them, and disables them" with scenarios, test_tabs {
  play(() => {
    (office, since) = (partner().open_tab("/account"), checkpoint())
    office.click("People")
    office.click("Invite someone")
    office.type("Their name", "ann")
    office.type("Their email", "ann@example.com")
    office.type("Their role", "partner")
    office.click("Invite")
    anonymous().send(Server.reset.set_password(mailed_code("ann", since), "a-password"))

    ann = signed_in("ann")
    expect ann.send(Server.people.list()).size == 2
    office.click("Change ann")
    office.click("Make consultant")
    expect ann.send(Server.people.list()) fails e and e.kind is :forbidden
    office.click("Change ann")
    office.click("Disable")
    office.click("Disable their account")
    expect ann.send(Server.people.list()) fails e and e.kind is :signed_out
  })
}

test "a consultant can't invite anyone, promote themselves or disable a partner" with scenarios {
  play(() => {
    ((ann, ann_id), pat_id) = (invited("ann"), id_of(partner(), "pat"))
    inviting = Server.people.invite("cy", "cy@example.com", :consultant)
    expect ann.send(inviting) fails e and e.kind is :forbidden
    expect ann.send(Server.people.set_role(ann_id, :partner)) fails e and e.kind is :forbidden
    expect ann.send(Server.people.set_disabled(pat_id, true)) fails e and e.kind is :forbidden
  })
}

test "a partner can disable another, even the first, but not themselves" with scenarios {
  play(() => {
    ((ann, ann_id), first) = (invited("ann", :partner), partner())
    ann.send(Server.people.set_disabled(id_of(ann, "pat"), true))
    expect first.send(Server.people.list()) fails e and e.kind is :signed_out
    expect ann.send(Server.people.set_disabled(ann_id, true)) fails e and e.kind is :forbidden
  })
}
