import calls { Edit }
import server/scenarios { TestClient, checkpoint, wait }
import ./main { play }
import ./people { consultant, disable, invited, partner }
import ./account

with scenarios

const refusal = "Someone in the firm already has that name."

fn rename(client: TestClient, name: Str) {
  was = client.send(Server.account.me()).name
  _ = client.send(Server.account.rename(Edit.of(was, name)))
}

test "nobody takes a colleague's name, however it's typed, even once they're disabled" {
  play(() => {
    (pat, (ann, ann_id), bo) = (partner(), invited("ann"), consultant("bo"))
    rename(ann, "Ann Lee")
    for name in ["Ann Lee", "ann lee", "Ann  Lee", "AnnLee", "Ann Lee\u{200B}"] {
      expect rename(bo, name) fails e and e.message == refusal
    }

    rename(bo, "Ann Leeson")
    rename(ann, "ANN LEE")
    disable(pat, ann_id)
    since = checkpoint()
    expect pat.send(Server.people.invite("Ann Lee", "lee@example.com", :consultant)) fails e
      and e.message == refusal
    wait(1m)
    expect since.outgoing_calls("MAIL").is_empty()
    expect pat.send(Server.people.list()).map(it => it.name) == ["Partner", "ANN LEE", "Ann Leeson"]
  })
}
