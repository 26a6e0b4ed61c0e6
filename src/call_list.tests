import test_tabs { css }
import server/scenarios { becomes_true, wait }
import ../support/accounts { disable, invited, partner }
import ../support/dates { milestone }
import ../support/firms { Firm, add_library, busy_firm, firm_with_a_lapsed_lead, firm_with_a_lead }
import ../support/scenes { placement, play }
import ../support/steps {
  add_architect, add_project, close_lead, correct_call, log_call, record_actual, summary_of,
}
import ./results

with scenarios

test "a partner sees every open lead, the most urgent first, allowing for each architect's delay"
    with test_tabs {
  play(() => {
    _ = busy_firm()
    tab = partner().open_tab("/")
    expect tab.texts(css("[role=tab]")) == ["Mine (0)", "Unassigned (4)", "Everyone's (7)"]
    expect tab.texts(css(".stats dd")) == ["2", "0", "1", "1", "1"]
    expect tab.texts(css(".group h2")) == [
      "Closing soon", "In the window", "Opening soon", "Probably fixed", "Too early",
      "Layout fixed",
    ]
    expect tab.texts(css(".what a"))
      == ["Chapel", "Barn", "Court", "Depot", "Embassy", "Factory", "Gallery"]
    expect tab.texts(css(".countdown")) == [
      "About 4 days left",
      "About 12 days left",
      "About 40 days left",
      "Opens in about 12 days",
      "May have closed 5 days ago",
      "Opens in about 92 days",
      "Fixed on Feb 2, 2027",
    ]

    // The axis has 365 days from December 1. The depot's window is from day 102 to day 314.
    expect placement(tab, ".group.stage-opening .expected") == [27.9, 14.0]
  })
}

test "a consultant starts with their own leads and call-backs, and can't assign any"
    with test_tabs {
  play(() => {
    tab = busy_firm().open_tab("/")
    expect tab.texts(css(".what a")) == ["Barn", "Court", "Gallery"]
    expect tab.texts(css(".stats dd")) == ["1", "0", "1", "0", "1"]
    expect tab.texts(css(".call-status"))
      == ["Call back: 3 days overdue", "Called 10 days ago", "Not called yet"]
    expect tab.texts(css(".what small"))
      == ["Holt · Usually 40 days late", "Holt · Usually 40 days late", "Vega · No history yet"]

    tab.click("Unassigned (4)")
    expect tab.texts(css(".what a")) == ["Chapel", "Depot", "Embassy", "Factory"]
    expect not tab.is_visible("Assign Chapel")
  })
}

test "a lead that a partner assigns from the list reaches its consultant's screen" with test_tabs {
  play(() => {
    Firm { pat, hall, .. } = firm_with_a_lead()
    (tab, office) = (invited("bo").0.open_tab("/"), pat.open_tab("/"))
    expect tab.is_visible("You have no open leads. A partner assigns them.")
    office.click("Assign Hall")
    office.click("bo")
    expect becomes_true(10s, () => tab.is_visible("About 92 days left"))
    record_actual(pat, hall, :funding, "2027-02-11")
    expect becomes_true(10s, () => tab.is_visible("About 102 days left"))
  })
}

test "a lead that was called stays on the list when its consultant leaves after the layout is fixed"
    with test_tabs {
  play(() => {
    Firm { pat, ann, ann_id, hall } = firm_with_a_lead()
    log_call(ann, hall, "2027-02-20", again: "2027-03-03")
    record_actual(ann, hall, :layout, "2027-02-25")
    disable(pat, ann_id)
    tab = pat.open_tab("/?whose=unassigned")
    expect tab.texts(css(".what a, .call-status")) == ["Hall", "Call back in 2 days"]
    tab.click("Projects")
    expect tab.texts(css("tbody td:nth-child(5)")) == ["Unassigned"]
  })
}

test "a list that's left open overnight moves on to the next day" with test_tabs {
  play(() => {
    tab = firm_with_a_lead().ann.open_tab("/")
    tab.hide()
    wait(24h)
    tab.show()
    expect becomes_true(10s, () => tab.is_visible("About 91 days left"))
    expect tab.is_visible("Tuesday, March 2, 2027")
  })
}

test "on the last day of a window, a call-back that was agreed for today is due" with test_tabs {
  play(() => {
    pat = partner()
    hall = add_project(pat, add_architect(pat, "Holt"), "Hall", layout: milestone("2027-03-01"))
    log_call(pat, hall, "2027-02-20", again: "2027-03-01")
    tab = pat.open_tab("/")
    expect tab.texts(css(".countdown, .due")) == ["May close today", "Call back today"]
    expect tab.texts(css(".stats dd")) == ["1", "0", "0", "0", "1"]
  })
}

test "windows that haven't opened are in the order that they open" {
  play(() => {
    pat = partner()
    holt = add_architect(pat, "Holt")
    _ = add_project(pat, holt, "Second", milestone("2027-03-20"), milestone("2027-05-01"))
    _ = add_project(pat, holt, "First", milestone("2027-03-10"), milestone("2027-09-01"))
    expect pat.send(Server.call_list.get()).leads.map(lead => lead.name) == ["First", "Second"]
  })
}

test "of the windows that have probably closed, the one that only just has comes first" {
  play(() => {
    pat = partner()
    holt = add_architect(pat, "Holt")
    _ = add_project(pat, holt, "Years ago", milestone("2024-01-01"), milestone("2024-06-01"))
    _ = add_project(pat, holt, "Yesterday", milestone("2026-01-01"), milestone("2027-02-28"))
    expect pat.send(Server.call_list.get()).leads.map(it => it.name) == ["Yesterday", "Years ago"]
  })
}

// ## A layout date that's out of date

test "projects that need a new date have their own group, with the latest funding first"
    with test_tabs {
  play(() => {
    pat = partner()
    holt = add_architect(pat, "Holt")
    _ = add_project(pat, holt, "Open")
    _ = add_project(pat, holt, "Older", milestone("", "2027-02-20"), milestone("2027-02-19"))
    _ = add_project(pat, holt, "Newer", milestone("", "2027-03-01"), milestone("2026-01-01"))
    _ = add_project(pat, holt, "Closing", layout: milestone("2027-03-05"))
    tab = pat.open_tab("/")
    expect tab.texts(css(".group h2")) == ["Closing soon", "Needs a new date", "In the window"]
    expect tab.texts(css(".what a")) == ["Closing", "Newer", "Older", "Open"]
    expect tab.texts(css(".stats dt"))[1] == "Needs a new date"
    expect tab.texts(css(".stats dd")) == ["1", "2", "1", "0", "0"]
    expect tab.is_visible("The layout was expected before the funding. Ask when it's due now.")
    expect tab.texts(css(".stage-needs_date .countdown")) == ["Funded today", "Funded 9 days ago"]

    // The axis has 365 days from December 1, and February 20 is day 81.
    expect placement(tab, ".stage-needs_date li:last-child .funding-only.for-certain") == [22.2]
  })
}

test "no screen says that a project which was funded late has closed" with test_tabs {
  play(() => {
    firm = firm_with_a_lapsed_lead()
    tab = firm.pat.open_tab("/projects/{add_library(firm)}")
    expect tab.texts(css(".verdict > *")) == ["Needs a new date", "Funded 9 days ago"]
    expect tab.texts(css(".milestone .date")) == ["Feb 20, 2027", "Nov 10, 2026"]
    expect tab.texts(css(".milestone .badge")) == ["Actual", "Out of date"]
    expect tab.name_of(css(".track")) == "Funding on Feb 20, 2027, layout needs a new date"

    // The axis has 396 days from March 1, 2026, and the funding came on day 356.
    expect placement(tab, ".track .funding-only.for-certain") == [89.9]
    expect tab.count(css(".track .expected")) == 0

    tab.click("Edit")
    expect tab.count(css(".out-of-date")) == 1
    tab.type("Layout announced for", "2027-01-11")
    expect tab.texts(css(".estimate, .out-of-date")) == ["Expect it around Feb 20, 2027."]

    tab.visit("/projects")
    tab.click(css("button", text: "Window"))
    tab.click("Needs a new date")
    expect tab.texts(css("tbody a")) == ["Library"]
    expect tab.texts(css("tbody td:nth-child(4) > *")) == ["about Nov 10, 2026", "Out of date"]
  })
}

test "a layout's estimate on the very day of the funding is still trusted" {
  play(() => {
    firm = firm_with_a_lapsed_lead()
    forecast = summary_of(firm.pat, add_library(firm, layout: "2027-01-11")).forecast
    expect "{forecast.closes.day}" == "2027-02-20" and forecast.stage is :lapsed
  })
}

test "while its layout needs a new date, a first call is in the window from the funding on" {
  play(() => {
    firm = firm_with_a_lapsed_lead()
    (pat, library) = (firm.pat, add_library(firm))
    log_call(pat, library, "2027-02-25")
    close_lead(pat, library, :won)
    expect pat.send(Server.results.get(none)).leads.map(it => it.approach) == [:in_window]
    correct_call(pat, library, 0, from: "2027-02-25", to: "2027-02-19")
    expect pat.send(Server.results.get(none)).leads.map(it => it.approach) == [:before_window]
    correct_call(pat, library, 0, from: "2027-02-19", to: "2027-02-20")
    expect pat.send(Server.results.get(none)).leads.map(it => it.approach) == [:in_window]

    // A layout that was really fixed before the funding left no window.
    record_actual(pat, library, :layout, "2026-11-10")
    expect pat.send(Server.results.get(none)).leads.map(it => it.approach) == [:after_window]
  })
}
