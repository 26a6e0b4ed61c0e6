import test_tabs { css }
import server/scenarios { TestClient }
import ../share/timing { day, milestone }
import ./leads { Firm, assign_lead, close_lead, firm_with_a_lead }
import ./main { play }
import ./people { consultant, invited, partner }
import ./projects { add_architect, add_project, summary_of }
import ./results

with scenarios

pub fn call_on(client: TestClient, id: Str, date: Str, again: Str = "") {
  next = if again == "" { none } else { some(day(again)) }
  client.send(Server.history.log_call(id, day(date), "", next))
}

test "anyone adds a note, but only the assigned consultant or a partner logs a call" {
  play(() => {
    (Firm { pat, ann, hall, .. }, bo) = (firm_with_a_lead(), consultant("bo"))
    bo.send(Server.history.add_note(hall, "I hear the budget has grown."))
    expect call_on(bo, hall, "2027-03-01") fails e and e.kind is :forbidden
    call_on(each(copy ann, copy pat), hall, "2027-03-01")
    close_lead(ann, hall, :won)
    expect call_on(ann, hall, "2027-03-01") fails e and e.message == "This lead has been closed."
  })
}

test "a call can't be in the future, or its follow-up before it" {
  play(() => {
    Firm { ann, hall, .. } = firm_with_a_lead()
    expect call_on(ann, hall, "2027-03-02") fails e and e.message == "That day hasn't come yet."
    expect call_on(ann, hall, "2027-03-01", again: "2027-03-01") fails e
      and e.message == "Choose a day after this call."
    expect summary_of(ann, hall).outreach is none
  })
}

test "the latest call sets the follow-up, whichever is logged last" {
  play(() => {
    Firm { ann, hall, .. } = firm_with_a_lead()
    call_on(ann, hall, "2027-02-20", again: "2027-03-10")
    call_on(ann, hall, "2027-02-05", again: "2027-02-19")
    expect summary_of(ann, hall).outreach
      == Outreach { first: day("2027-02-05"), last: day("2027-02-20"), again: day("2027-03-10") }
    call_on(ann, hall, "2027-03-01")
    expect summary_of(ann, hall).outreach
      == Outreach { first: day("2027-02-05"), last: day("2027-03-01"), again: none }
  })
}

// ## Through the page

test "the history says who did what to a project, newest first" with test_tabs {
  play(() => {
    Firm { ann, hall, .. } = firm_with_a_lead()
    tab = ann.open_tab("/projects/{hall}")
    expect tab.is_visible("Not called yet")
    tab.click("Log a call")
    tab.type("What did they say?", "Send our brochure.")
    tab.type("Call again on", "2027-03-08")
    tab.click("Save call")
    expect tab.is_visible("Call back in 7 days")

    tab.click("Edit")
    tab.type("Town", "Leeds")
    tab.type("Funded on", "2027-02-10")
    tab.type("Layout announced for", "2027-07-01")
    tab.click("Save project")
    tab.type("Note", "They want a bigger stage.")
    tab.click("Add note")
    expect tab.texts(css(".typed")) == ["They want a bigger stage.", "Send our brochure."]
    expect tab.texts(css(".happening")) == [
      "ann added a note.",
      "ann changed the announced layout date from Jun 1, 2027 to Jul 1, 2027.",
      "ann set the actual funding date to Feb 10, 2027.",
      "ann corrected the project's details.",
      "ann called on Mar 1, 2027, and will call again on Mar 8, 2027.",
      "Partner assigned the lead to ann.",
      "ann recorded the project.",
    ]
  })
}

test "a partner corrects a call's day on a closed lead, and the results follow" with test_tabs {
  play(() => {
    (pat, (ann, ann_id)) = (partner(), invited("ann"))
    hall =
      add_project(ann, add_architect(ann, "Holt"), "Hall", milestone("2027-01-20", "2027-01-20"))
    assign_lead(pat, hall, ann_id)
    call_on(ann, hall, "2026-02-10")
    close_lead(ann, hall, :lost, "Too dear.")
    expect pat.send(Server.results.get(none)).leads.map(it => it.approach) == [:before_window]

    office = pat.open_tab("/projects/{hall}")
    office.click("Correct the day of the call on Feb 10, 2026")
    office.type("Called on", "2027-02-10")
    office.click("Save day")
    expect pat.send(Server.results.get(none)).leads.map(it => it.approach) == [:in_window]
    expect office.texts(css(".happening"))[..3] == [
      "Partner changed the day of a call from Feb 10, 2026 to Feb 10, 2027.",
      "ann closed the lead as lost.",
      "ann called on Feb 10, 2026 (corrected to Feb 10, 2027).",
    ]
  })
}
