import server/scenarios { TestClient }
import ../share/timing { day }
import ./leads { Firm, close_lead, firm_with_a_lead }
import ./main { play }
import ./people { consultant }
import ./projects { summary_of }

with scenarios

pub fn call_on(client: TestClient, id: Str, date: Str, again: Str = "") {
  next = if again == "" { none } else { some(day(again)) }
  client.send(Server.history.log_call(id, day(date), "", next))
}

test "anyone adds a note, but only the assigned consultant or a partner logs a call" {
  play(() => {
    (Firm { pat, ann, hall, .. }, bo) = (firm_with_a_lead(), consultant("bo"))
    bo.send(Server.history.add_note(hall, "I hear the budget has grown."))
    expect call_on(bo, hall, "2027-03-01") fails e and e.kind is :forbidden
    call_on(each(copy ann, copy pat), hall, "2027-03-01")
    close_lead(ann, hall, :won)
    expect call_on(ann, hall, "2027-03-01") fails e and e.message == "This lead has been closed."
  })
}

test "a call can't be in the future, or its follow-up before it" {
  play(() => {
    Firm { ann, hall, .. } = firm_with_a_lead()
    expect call_on(ann, hall, "2027-03-02") fails e and e.message == "That day hasn't come yet."
    expect call_on(ann, hall, "2027-03-01", again: "2027-03-01") fails e
      and e.message == "Choose a day after this call."
    expect summary_of(ann, hall).outreach is none
  })
}

test "the latest call sets the follow-up, whichever is logged last" {
  play(() => {
    Firm { ann, hall, .. } = firm_with_a_lead()
    call_on(ann, hall, "2027-02-20", again: "2027-03-10")
    call_on(ann, hall, "2027-02-05", again: "2027-02-19")
    expect summary_of(ann, hall).outreach
      == Outreach { first: day("2027-02-05"), last: day("2027-02-20"), again: day("2027-03-10") }
    call_on(ann, hall, "2027-03-01")
    expect summary_of(ann, hall).outreach
      == Outreach { first: day("2027-02-05"), last: day("2027-03-01"), again: none }
  })
}
