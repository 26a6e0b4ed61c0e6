import tasks
import test_tabs { css }
import server/scenarios { TestClient, wait }
import ../share/lead { Outreach }
import ../support/accounts { consultant, invited, partner }
import ../support/dates { day, day_at, milestone, text_or_blank }
import ../support/firms { Firm, SmallFirm, firm_with_a_finished_project, firm_with_a_lead }
import ../support/scenes { play }
import ../support/steps {
  add_architect, add_note, add_project, assign_lead, call_ids, close_lead, correct_call, log_call,
  summary_of,
}
import ./projects
import ./results

with scenarios

test "anyone adds a note, but only the assigned consultant or a partner logs a call" {
  play(() => {
    (Firm { pat, ann, hall, .. }, bo) = (firm_with_a_lead(), consultant("bo"))
    add_note(bo, hall, "I hear the budget has grown.")
    expect log_call(bo, hall, "2027-03-01") fails e and e.kind is :forbidden
    log_call(each(copy ann, copy pat), hall, "2027-03-01")
    close_lead(ann, hall, :won)
    expect log_call(ann, hall, "2027-03-01") fails e and e.message == "This lead has been closed."
  })
}

test "a call can't be in the future, or its follow-up before it" {
  play(() => {
    Firm { ann, hall, .. } = firm_with_a_lead()
    expect log_call(ann, hall, "2027-03-02") fails e and e.message == "That day hasn't come yet."
    expect log_call(ann, hall, "2027-03-01", again: "2027-03-01") fails e
      and e.message == "Choose a day after this call."
    expect summary_of(ann, hall).outreach is none
  })
}

test "the latest call sets the follow-up, whichever is logged last" {
  play(() => {
    Firm { ann, hall, .. } = firm_with_a_lead()
    log_call(ann, hall, "2027-02-20", again: "2027-03-10")
    log_call(ann, hall, "2027-02-05", again: "2027-02-19")
    expect summary_of(ann, hall).outreach
      == Outreach { first: day("2027-02-05"), last: day("2027-02-20"), again: day("2027-03-10") }

    log_call(ann, hall, "2027-03-01")
    expect summary_of(ann, hall).outreach
      == Outreach { first: day("2027-02-05"), last: day("2027-03-01"), again: none }
  })
}

// ## Corrections

fn firm_with_two_calls() -> Firm {
  firm = firm_with_a_lead()
  log_call(firm.ann, firm.hall, "2027-02-10", again: "2027-02-26")
  log_call(firm.ann, firm.hall, "2027-02-20", again: "2027-03-15")
  firm
}

test "a lead goes by the corrected days, and of two calls on one day by the later one" {
  play(() => {
    Firm { ann, hall, .. } = firm_with_two_calls()
    correct_call(ann, hall, 1, from: "2027-02-20", to: "2027-02-05")
    expect summary_of(ann, hall).outreach
      == Outreach { first: day("2027-02-05"), last: day("2027-02-10"), again: day("2027-02-26") }

    correct_call(ann, hall, 1, from: "2027-02-05", to: "2027-02-10")
    expect summary_of(ann, hall).outreach
      == Outreach { first: day("2027-02-10"), last: day("2027-02-10"), again: day("2027-03-15") }

    // A new call doesn't bring back the days as they were logged.
    log_call(ann, hall, "2027-02-15")
    expect summary_of(ann, hall).outreach
      == Outreach { first: day("2027-02-10"), last: day("2027-02-15"), again: none }
  })
}

test "a correction that's refused, or that changes nothing, saves nothing" {
  play(() => {
    (Firm { ann, hall, .. }, bo) = (firm_with_two_calls(), consultant("bo"))
    before = (summary_of(ann, hall), ann.send(Server.history.list(hall)))
    expect correct_call(ann, hall, 1, from: "2027-02-20", to: "2027-03-02") fails e
      and e.message == "That day hasn't come yet."
    expect correct_call(ann, hall, 0, from: "2027-02-10", to: "2027-02-26") fails e
      and e.message == "Choose a day before this call's call-back."
    for position, from in ["2027-02-10", "2027-02-20"] {
      expect correct_call(bo, hall, position, from, to: "2027-02-01") fails e
        and e.kind is :forbidden
    }

    expect correct_call(ann, hall, 1, from: "2027-02-19", to: "2027-02-18") fails e
      and e.code == "changed_elsewhere"
    correct_call(ann, hall, 1, from: "2027-02-20", to: "2027-02-20")
    expect (summary_of(ann, hall), ann.send(Server.history.list(hall))) == before
  })
}

test "only a call is corrected, and only through its own project" {
  play(() => {
    Firm { pat, hall, .. } = firm_with_two_calls()
    inn = add_project(pat, summary_of(pat, hall).architect_id, "Inn")
    oldest = pat.send(Server.history.list(hall)).reversed()[0].id
    (id, call_id) = each((copy hall, copy oldest), (copy inn, copy call_ids(pat, hall)[0]))
    correction =
      Server.history.correct_call(id, call_id, Seen.of(day("2027-02-10")), day("2027-02-01"))
    expect pat.send(correction) fails e and e.kind is :not_found
  })
}

test "of two corrections to a call at the same moment, exactly one stands" {
  play(() => {
    simulate(only: [], () => {
      Firm { pat, ann, hall, .. } = firm_with_two_calls()
      (call_id, seen) = (copy call_ids(pat, hall)[1], Seen.of(day("2027-02-20")))
      days = [day("2027-02-18"), day("2027-02-19")]
      replies = tasks.map_index(3, i => match i {
        0 => pat.post_call(Server.history.correct_call(hall, call_id, seen, days[0]))
        1 => ann.post_call(Server.history.correct_call(hall, call_id, seen, days[1]))
        else => ann.post_call(Server.history.log_call(hall, day("2027-02-01"), "", none))
      })

      outreach = summary_of(pat, hall).outreach else panic("not called")
      expect outreach.first == day("2027-02-01") and days.has(outreach.last)
      expect replies.map(reply => reply.status() == 200)
        == [outreach.last == days[0], outreach.last == days[1], true]
    })
  })
}

// ## Through the page

test "the history says who did what to a project, newest first" with test_tabs {
  play(() => {
    Firm { ann, hall, .. } = firm_with_a_lead()
    tab = ann.open_tab("/projects/{hall}")
    expect tab.is_visible("Not called yet")
    tab.click("Log a call")
    tab.type("What did they say?", "Send our brochure.")
    tab.type("Call again on", "2027-03-08")
    tab.click("Save call")
    expect tab.is_visible("Call back in 7 days")

    tab.click("Edit")
    tab.type("Town", "Leeds")
    tab.type("Funded on", "2027-02-10")
    tab.type("Layout announced for", "2027-07-01")
    tab.click("Save project")
    tab.type("Note", "They want a bigger stage.")
    tab.click("Add note")
    expect tab.texts(css(".typed")) == ["They want a bigger stage.", "Send our brochure."]
    expect tab.texts(css(".happening")) == [
      "ann added a note.",
      "ann changed the announced layout date from Jun 1, 2027 to Jul 1, 2027.",
      "ann set the actual funding date to Feb 10, 2027.",
      "ann corrected the project's details.",
      "ann called on Mar 1, 2027, and will call again on Mar 8, 2027.",
      "Partner assigned the lead to ann.",
      "ann recorded the project.",
    ]
  })
}

test "an edit to both of a milestone's dates leaves one entry" with test_tabs {
  play(() => {
    SmallFirm { ann, hall, mill, .. } = firm_with_a_finished_project()
    tab = ann.open_tab("/projects/{mill}/edit")
    tab.type("Layout announced for", "2026-06-11")
    tab.type("Layout fixed on", "")
    tab.click("Save project")
    expect tab.texts(css(".happening")) == [
      "ann changed the announced layout date from Jun 1, 2026 to Jun 11, 2026, and removed the actual layout date of Jul 1, 2026.",
      "ann recorded the project.",
    ]
    tab.visit("/projects/{hall}")
    expect tab.texts(css(".milestone .date")) == ["Feb 11, 2027", "Jun 11, 2027"]
  })
}

test "a partner corrects a call's day on a closed lead, and the results follow" with test_tabs {
  play(() => {
    (pat, (ann, ann_id)) = (partner(), invited("ann"))
    hall =
      add_project(ann, add_architect(ann, "Holt"), "Hall", milestone("2027-01-20", "2027-01-20"))
    assign_lead(pat, hall, ann_id)
    log_call(ann, hall, "2026-02-10")
    close_lead(ann, hall, :lost, "Too dear.")
    expect pat.send(Server.results.get(none)).leads.map(it => it.approach) == [:before_window]
    expect not ann.open_tab("/projects/{hall}")
      .is_visible("Correct the day of the call on Feb 10, 2026")
    expect correct_call(ann, hall, 0, from: "2026-02-10", to: "2027-02-10") fails e
      and e.message == "This lead has been closed."
    lead = summary_of(ann, hall).lead

    office = pat.open_tab("/projects/{hall}")
    office.click("Correct the day of the call on Feb 10, 2026")
    office.type("Called on", "2027-02-10")
    office.click("Save day")
    expect pat.send(Server.results.get(none)).leads.map(it => it.approach) == [:in_window]
    expect summary_of(ann, hall).lead == lead and lead.closing?.day == day("2027-03-01")
    expect ann.send(Server.projects.one(hall)).debrief == "Too dear."
    expect office.texts(css(".happening"))[..3] == [
      "Partner changed the day of a call from Feb 10, 2026 to Feb 10, 2027.",
      "ann closed the lead as lost.",
      "ann called on Feb 10, 2026 (corrected to Feb 10, 2027).",
    ]
  })
}

test "a consultant corrects a call twice, and the call-back follows" with test_tabs {
  play(() => {
    Firm { ann, hall, .. } = firm_with_two_calls()
    tab = ann.open_tab("/projects/{hall}")
    tab.click("Correct the day of the call on Feb 20, 2027")
    tab.type("Called on", "2027-03-02")
    tab.click("Save day")
    expect tab.is_visible("That day hasn't come yet.")
    tab.type("Called on", "2027-02-05")
    tab.click("Save day")
    expect tab.is_visible("Call back: 3 days overdue")

    tab.click("Correct the day of the call on Feb 5, 2027")
    expect tab.value("Called on") == "2027-02-05"
    tab.type("Called on", "2027-02-10")
    tab.click("Save day")
    expect tab.is_visible("Call back in 14 days")
    expect tab.texts(css(".happening"))[..4] == [
      "ann changed the day of a call from Feb 5, 2027 to Feb 10, 2027.",
      "ann changed the day of a call from Feb 20, 2027 to Feb 5, 2027.",
      "ann called on Feb 20, 2027 (corrected to Feb 10, 2027), and will call again on Mar 15, 2027.",
      "ann called on Feb 10, 2027, and will call again on Feb 26, 2027.",
    ]
    expect consultant("bo").open_tab("/projects/{hall}").count(css("ol button")) == 0
  })
}

test "someone who corrects a call that a colleague has just corrected is stopped" with test_tabs {
  play(() => {
    Firm { pat, ann, hall, .. } = firm_with_two_calls()
    office = pat.open_tab("/projects/{hall}")
    office.click("Correct the day of the call on Feb 20, 2027")
    office.type("Called on", "2027-02-18")
    correct_call(ann, hall, 1, from: "2027-02-20", to: "2027-02-19")
    wait(each(0s, 5s))
    office.click("Save day")
    expect office.has_text(css("dialog"), "has changed since")
    expect summary_of(ann, hall).outreach?.last == day("2027-02-19")
  })
}

// ## The call-back that's already agreed

test "a call keeps the agreed call-back, unless the caller changes or clears it" with test_tabs {
  play(() => {
    Firm { ann, hall, .. } = firm_with_a_lead()
    log_call(ann, hall, "2027-02-25", again: "2027-03-24")
    tab = ann.open_tab("/projects/{hall}")
    tab.click("Log a call")
    tab.type("What did they say?", "No answer.")
    tab.click("Save call")
    expect tab.texts(css(".call-status, .typed")) == ["Call back in 23 days", "No answer."]

    for (again, status) in [("2027-03-10", "Call back in 9 days"), ("", "Called today")] {
      tab.click("Log a call")
      tab.type("Call again on", again)
      tab.click("Save call")
      expect tab.texts(css(".call-status")) == [status]
    }
  })
}

test "a call-back that's due isn't offered again" with test_tabs {
  play(() => {
    Firm { ann, hall, .. } = firm_with_a_lead()
    log_call(ann, hall, "2027-02-25", again: each("2027-03-01", "2027-02-27"))
    tab = ann.open_tab("/projects/{hall}")
    tab.click("Log a call")
    expect tab.value("Call again on") == "" and tab.texts(css("dialog small")) == ["Optional."]
    tab.click("Save call")
    expect tab.texts(css(".call-status")) == ["Called today"]
  })
}

test "the form names the agreed call-back, which an earlier call doesn't clear" with test_tabs {
  play(() => {
    Firm { ann, hall, .. } = firm_with_a_lead()
    log_call(ann, hall, "2027-02-25", again: "2027-03-24")
    tab = ann.open_tab("/projects/{hall}")
    tab.click("Log a call")
    expect tab.value("Call again on") == "2027-03-24"
    expect tab.is_visible("Mar 24, 2027 is already agreed. Keep, change or clear it.")
    tab.type("Called on", "2027-02-10")
    tab.type("Call again on", "")
    tab.click("Save call")
    expect tab.texts(css(".happening"))[0] == "ann called on Feb 10, 2027."
    expect tab.texts(css(".call-status")) == ["Call back in 23 days"]
  })
}

type DaysAgo = Int where 0 <= it <= 4
type DaysLater = Int where 1 <= it <= 8

data PastCall { ago: DaysAgo, again: DaysLater? }

fn log_past(client: TestClient, id: Str, call: PastCall) {
  again = call.again.map(later => day_at(later - call.ago))
  log_call(client, id, "{day_at(-call.ago)}", again: text_or_blank(again))
}

fn call_back_to_come(client: TestClient, id: Str) -> Day? {
  again = try summary_of(client, id).outreach?.again
  if again > day("2027-03-01") { again } else { none }
}

// A partner may log a call too, while the form is open.
test "a caller who leaves the call-back alone neither loses, moves nor makes one that's to come" (
  earlier: [PastCall?; 2],
  meanwhile: PastCall?,
  ago: DaysAgo,
  has_word: Bool,
) with test_tabs {
  set_time_limit(5m)
  play(() => {
    Firm { pat, ann, hall, .. } = firm_with_a_lead()
    for call in earlier.filter_map(it => it) { log_past(ann, hall, call) }
    tab = ann.open_tab("/projects/{hall}")
    tab.click("Log a call")
    tab.type("What did they say?", "No answer.")
    tab.type("Called on", "{day_at(-ago)}")
    if has_word { tab.click("Word on the layout: not yet") }
    if meanwhile is some(call) {
      log_past(pat, hall, call)
      wait(5s)
    }

    agreed = call_back_to_come(ann, hall)
    expect tab.value("Call again on") == text_or_blank(agreed)
    expect tab.has_text(css("dialog"), "already agreed") == (agreed is not none)
    tab.click("Save call")
    expect tab.texts(css(".typed")) == ["No answer."] and call_back_to_come(ann, hall) == agreed
  })
}
