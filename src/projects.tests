import test_tabs { BrowserTab, css }
import server/scenarios { becomes_true, wait }
import ../share/practice { Practice }
import ../support/accounts { consultant, partner }
import ../support/dates { day, day_at, milestone, text_or_blank }
import ../support/firms {
  Firm, SmallFirm, busy_firm, firm_with_a_finished_project, firm_with_a_lead,
}
import ../support/scenes { placement, play, play_with }
import ../support/steps {
  add_architect, add_note, add_project, close_lead, delete_project, log_call, move_project,
  record_actual, seen_contents, summary_of,
}
import ./architects

with scenarios

test "an actual date moves that architect's estimates, and nobody else's" {
  play(() => {
    ann = consultant("ann")
    (holt, vega) = (add_architect(ann, "Holt"), add_architect(ann, "Vega"))
    (hall, school) = (add_project(ann, holt, "Hall"), add_project(ann, holt, "School"))
    clinic = add_project(ann, vega, "Clinic")
    expect summary_of(ann, school).forecast.closes.day == day("2027-06-01")

    record_actual(ann, hall, :funding, "2027-02-21")
    expect summary_of(ann, school).forecast.closes.day == day("2027-06-21")
    expect summary_of(ann, hall).forecast.closes.day == day("2027-06-21")
    expect summary_of(ann, clinic).forecast.closes.day == day("2027-06-01")

    record_actual(ann, school, :funding, "2027-02-11")
    expect summary_of(ann, school).forecast.opens.day == day("2027-02-11")
    expect summary_of(ann, school).forecast.closes.day == day("2027-06-16")
  })
}

test "a project that's moved to another architect takes its delays along" {
  play(() => {
    ann = consultant("ann")
    (holt, vega) = (add_architect(ann, "Holt"), add_architect(ann, "Vega"))
    hall = add_project(ann, holt, "Hall", funding: milestone("2027-01-01", "2027-01-31"))
    (school, clinic) = (add_project(ann, holt, "School"), add_project(ann, vega, "Clinic"))
    move_project(ann, hall, vega)
    expect summary_of(ann, school).record.typical_delay is none
    expect summary_of(ann, clinic).record.typical_delay == 30
  })
}

test "a project needs an architect, a name of its own and dates that make sense" {
  play(() => {
    ann = consultant("ann")
    (holt, vega) = (add_architect(ann, "Holt"), add_architect(ann, "Vega"))
    (hall, _) = (add_project(ann, holt, "Hall"), add_project(ann, vega, "Hall"))
    expect add_project(ann, "nobody", "Inn") fails e and e.message.contains("Choose an architect")
    expect add_project(ann, holt, "HALL ") fails e and e.message.contains("already in the book")
    expect add_project(ann, holt, "Inn", layout: milestone("2027-02-01")) fails e
      and e.message == "Enter a date after the funding."
    expect add_project(ann, holt, "Inn", layout: milestone("", "2027-03-02")) fails e
      and e.message == "That day hasn't come yet."
    expect record_actual(ann, hall, :funding, "2027-03-02") fails e
      and e.message == "That day hasn't come yet."
    record_actual(ann, hall, :funding, "2027-03-01")
  })
}

test "today is the firm's today" {
  // Ten hours behind UTC, it's still February.
  play_with(["TZ=HST10"], () => {
    ann = consultant("ann")
    hall = add_project(ann, add_architect(ann, "Holt"), "Hall", funding: milestone("2027-03-01"))
    expect summary_of(ann, hall).forecast.stage is :opening
    expect record_actual(ann, hall, :funding, "2027-03-01") fails e and e.kind is :invalid
  })
}

test "a date isn't overwritten from a screen that's out of date" {
  play(() => {
    (ann, bo) = (consultant("ann"), consultant("bo"))
    hall = add_project(ann, add_architect(ann, "Holt"), "Hall")
    was = bo.send(Server.projects.one(hall)).details
    record_actual(ann, hall, :funding, "2027-02-10")

    late =
      Server.projects.complete(hall, :funding, Seen.of(was.schedule.funding), day("2027-02-20"))
    expect bo.send(late) fails e and e.code == "changed_elsewhere"
    expect bo.send(Server.projects.update(hall, Edit.of(was, Details {
      ..was,
      name: "Inn",
    }))) fails _

    expect summary_of(bo, hall).forecast.opens.day == day("2027-02-10")
  })
}

test "a consultant deletes nothing, and nobody deletes a result or an architect with projects" {
  play(() => {
    Firm { pat, ann, hall, .. } = firm_with_a_lead()
    holt = summary_of(ann, hall).architect_id
    deleting_holt = Server.architects.delete(holt, Seen.of(Practice { name: "Holt" }))
    expect delete_project(ann, hall) fails e and e.kind is :forbidden
    expect ann.send(deleting_holt) fails e and e.kind is :forbidden
    expect pat.send(deleting_holt) fails e and e.message.contains("This architect has projects.")
    close_lead(ann, hall, :lost)
    expect delete_project(pat, hall) fails e and e.message == "This lead has been closed."
  })
}

test "a project that has changed since the partner saw it isn't deleted" {
  play(() => {
    Firm { pat, ann, hall, .. } = firm_with_a_lead()
    deleting = Server.projects.delete(hall, seen_contents(pat, hall))
    record_actual(ann, hall, :funding, "2027-02-10")
    expect pat.send(deleting) fails e and e.code == "changed_elsewhere"
  })
}

// ## Through the page

test "a consultant records a project for a new architect, and then its funding" with test_tabs {
  play(() => {
    tab = consultant("ann").open_tab("/projects/new")
    tab.type("Project", "Corn Exchange")
    tab.type("Architect", "Hol")
    tab.click("New architect")
    tab.type("Practice", "Holt")
    tab.click("Add to the book")
    expect tab.value("Architect") == "Holt"
    tab.type("Town", "Leeds")
    tab.type("Kind of building", "performance")
    tab.type("Funding announced for", "2027-02-01")
    tab.type("Layout announced for", "2027-03-21")
    tab.click("Save project")
    expect tab.is_visible("Concert hall or theater in Leeds, by Holt")
    expect tab.texts(css(".verdict > *")) == ["Closing soon", "About 20 days left"]
    expect tab.is_visible("Announced for Mar 21, 2027. There's no history to adjust that by.")

    tab.click("Mark as funded")
    tab.type("Date", "2027-02-15")
    tab.click("Record date")
    expect tab.texts(css(".milestone .date")) == ["Feb 15, 2027", "Apr 4, 2027"]
    expect tab.texts(css(".milestone .badge")) == ["Actual", "Estimate"]
    expect tab.texts(css(".verdict > *")) == ["In the window", "About 34 days left"]
    expect tab.is_visible("Announced for Feb 1, 2027, so it was 14 days late.")
    expect tab.is_visible("Announced for Mar 21, 2027, and they're usually 14 days late.")
    expect tab.is_visible("Usually 14 days late, over 1 milestone")
  })
}

test "the form previews the estimate, explains each mistake and keeps what was typed"
    with test_tabs {
  play(() => {
    ann = consultant("ann")
    holt = add_architect(ann, "Holt")
    _ = add_project(ann, holt, "Hall", funding: milestone("2027-01-01", "2027-01-31"))
    tab = ann.open_tab("/projects/new?architect={holt}")
    tab.type("Project", "Inn")
    tab.type("Funding announced for", "2027-05-01")
    expect tab.is_visible("Usually 30 days late")
    expect tab.is_visible("Expect it around May 31, 2027.")

    tab.click("Save project")
    expect tab.has_text(css("form"), "Enter the announced date, or the date that it happened.")
    tab.type("Layout announced for", "0027-09-01")
    tab.click("Save project")
    expect tab.is_visible("Enter the year in full.")
    tab.type("Layout announced for", "1027-09-01")
    tab.click("Save project")
    expect tab.is_visible("Enter a date between 1950 and 2100.")
    tab.type("Layout announced for", "2027-04-01")
    tab.click("Save project")
    expect tab.is_visible("Enter a date after the funding.") and tab.value("Project") == "Inn"
  })
}

test "the form's estimate allows for a delay that has just been typed" with test_tabs {
  play(() => {
    ann = consultant("ann")
    tab = ann.open_tab("/projects/{add_project(ann, add_architect(ann, "Holt"), "Hall")}/edit")
    tab.type("Funded on", "2027-02-21")
    expect tab.texts(css(".estimate")) == ["Expect it around Jun 21, 2027."]
    expect tab.is_visible("Usually 20 days late")
    tab.click("Save project")
    expect tab.texts(css(".milestone .date")) == ["Feb 21, 2027", "Jun 21, 2027"]
  })
}

// How late a milestone that was announced for January 1 was, if it has happened.
type Lateness = Int where -30 <= it <= 50

fn new_year_milestone(lateness: Lateness?) -> Milestone {
  new_year = "2027-01-01"
  Milestone { announced: day(new_year), actual: lateness.map(days => day_at(days, from: new_year)) }
}

test "whatever is typed, the form previews the estimates that the saved project has" (
  holts: Lateness?,
  vegas: Lateness?,
  saved: Lateness?,
  typed: Lateness?,
  is_layout: Bool,
) with test_tabs {
  set_time_limit(5m)
  play(() => {
    ann = consultant("ann")
    (holt, vega) = (add_architect(ann, "Holt"), add_architect(ann, "Vega"))
    _ = add_project(ann, holt, "Inn", funding: new_year_milestone(holts))
    _ = add_project(ann, vega, "Inn", milestone("2026-06-01"), new_year_milestone(vegas))
    hall = add_project(ann, holt, "Hall", funding: new_year_milestone(saved))

    tab = ann.open_tab(each("/projects/new?architect={holt}", "/projects/{hall}/edit"))
    if each(false, true) {
      tab.type("Architect", "veg")
      tab.click("Vega")
    }

    tab.type("Project", "Theater")
    tab.type("Funding announced for", "2027-01-01")
    tab.type("Layout announced for", "2027-02-01")
    actual = text_or_blank(new_year_milestone(typed).actual)
    tab.type("Funded on", if is_layout { "" } else { actual })
    tab.type("Layout fixed on", if is_layout { actual } else { "" })
    previews = tab.texts(css(".estimate"))
    tab.click("Save project")

    estimates = tab.texts(css(".milestone:has(button) .date"))
    expect not previews.is_empty() and previews == estimates.map(it => "Expect it around {it}.")
  })
}

test "a project is moved to an architect who is found by part of their name" with test_tabs {
  play(() => {
    ann = consultant("ann")
    (holt, _) = (add_architect(ann, "Holt"), add_architect(ann, "Studio Vega"))
    tab = ann.open_tab("/projects/{add_project(ann, holt, "Hall")}/edit")
    expect tab.value("Architect") == "Holt"
    tab.type("Architect", "veg")
    tab.click("Studio Vega")
    tab.click("Save project")
    expect tab.is_visible("Other building, by Studio Vega")
  })
}

test "clearing a mistaken actual date brings the estimate back" with test_tabs {
  play(() => {
    ann = consultant("ann")
    mistaken = milestone("2027-06-01", "2027-02-20")
    hall = add_project(ann, add_architect(ann, "Holt"), "Hall", layout: mistaken)
    tab = ann.open_tab("/projects/{hall}")
    expect tab.texts(css(".verdict > *")) == ["Layout fixed", "Fixed on Feb 20, 2027"]
    tab.click("Edit")
    tab.type("Layout fixed on", "")
    tab.click("Save project")
    expect tab.texts(css(".milestone .date")) == ["Feb 1, 2027", "Jun 1, 2027"]
  })
}

test "the chart draws the likely window, the announced one and today" with test_tabs {
  play(() => {
    ann = consultant("ann")
    (funding, layout) = (milestone("2027-01-13", "2027-01-31"), milestone("2027-04-01"))
    hall = add_project(ann, add_architect(ann, "Holt"), "Hall", funding: funding, layout: layout)
    tab = ann.open_tab("/projects/{hall}")

    // The axis has 120 days. The window is from day 30 to day 108, and was announced for 12 to 90.
    expect tab.texts(css(".months span")) == ["Jan ’27", "Feb", "Mar", "Apr"]
    expect placement(tab, ".track .expected") == [25.0, 10.0]
    expect placement(tab, ".track .announced") == [10.0, 25.0]
    expect placement(tab, ".track .today") == [49.2]
    expect tab.count(css(".expected.marks-funding")) == 1
      and tab.count(css(".expected.marks-layout")) == 0
    expect tab.name_of(css(".track")) == "Funding on Jan 31, 2027, layout around Apr 19, 2027"
  })
}

test "the table has every project, and tells estimates from actual dates" with test_tabs {
  play(() => {
    tab = busy_firm().open_tab("/projects")
    expect tab.texts(css("tbody a"))
      == ["Barn", "Chapel", "Arena", "Court", "Depot", "Embassy", "Factory", "Gallery", "Old Mill"]
    expect tab.texts(css("tbody td:nth-child(5)")) == [
      "Assigned", "Unassigned", "Won", "Assigned", "Unassigned", "Unassigned", "Unassigned",
      "Assigned", "Not pursued",
    ]

    tab.type("Search", "gallery")
    expect tab.texts(css("tbody td:not(:first-child)"))
      == ["Layout fixed", "about Jun 1, 2026", "Feb 2, 2027", "Assigned", "ann"]
    tab.type("Search", "holt")
    tab.click("Depot")
    tab.back()
    expect tab.texts(css("tbody a")) == ["Barn", "Court", "Depot", "Old Mill"]
  })
}

test "a partner deletes a mistaken project, and then its architect" with test_tabs {
  play(() => {
    Firm { pat, ann, hall, .. } = firm_with_a_lead()
    holt = summary_of(ann, hall).architect_id
    (tab, office) = (ann.open_tab("/projects/{hall}"), pat.open_tab("/projects/{hall}"))
    expect not tab.is_visible("Delete project")
    office.click("Delete project")
    office.click("Delete")
    expect office.is_visible("No projects have been recorded yet.")
    expect becomes_true(10s, () => tab.is_visible("That project isn't in the book."))

    office.visit("/architects/{holt}")
    office.click("Delete architect")
    office.click("Delete")
    expect office.is_visible("No architects have been recorded yet.")
  })
}

test "a call or a note that the partner hasn't seen isn't deleted with its project" with test_tabs {
  play(() => {
    Firm { pat, ann, hall, .. } = firm_with_a_lead()
    office = pat.open_tab("/projects/{hall}")
    office.click("Delete project")
    if each(true, false) {
      log_call(ann, hall, "2027-03-01")
    } else {
      add_note(ann, hall, "This one is real.")
    }

    wait(5s)
    office.click("Delete")
    expect office.has_text(css("body"), "has changed since")
    expect summary_of(ann, hall).name == "Hall"
  })
}

// ## A new architect, from the project's form

fn add_from_form(tab: BrowserTab, name: Str) {
  tab.click("New architect")
  tab.type("Practice", name)
  tab.click("Add to the book")
}

fn notices(tab: BrowserTab) -> List<Text> { tab.texts(css("#notices > *")) }

test "adding an architect chooses them, with no warning and the rest of the form as it was"
    with test_tabs {
  play(() => {
    tab = consultant("ann").open_tab("/projects/new")
    typed = [
      ("Project", "Barn"),
      ("Town", "Leeds"),
      ("Funding announced for", "2027-04-01"),
      ("Layout announced for", "2027-10-01"),
    ]
    for (field, text) in typed { tab.type(field, text) }
    tab.type("Architect", "Ze")
    expect tab.is_visible("No architect has that name.")
    add_from_form(tab, "Zed")
    expect tab.value("Architect") == "Zed" and notices(tab) == []
    for (field, text) in typed { expect tab.value(field) == text }

    tab.click("Save project")
    expect tab.is_visible("Other building in Leeds, by Zed") and tab.texts(css("h1")) == ["Barn"]
    expect tab.texts(css(".milestone .date")) == ["Apr 1, 2027", "Oct 1, 2027"]
    wait(5s)
    expect notices(tab) == []
  })
}

fn press_each(tab: BrowserTab, keys: Str) {
  for key in keys.words() { tab.press(key) }
}

test "a date with no year yet is still there once an architect has been added" with test_tabs {
  play(() => {
    tab = consultant("ann").open_tab("/projects/new")
    tab.resize(each(390, 1280), 750)
    tab.focus("Funded on")
    press_each(tab, "0 2 1 1")
    add_from_form(tab, "Zed")
    tab.focus("Funded on")
    press_each(tab, "tab tab 2 0 2 7")
    expect tab.value("Funded on") == "2027-02-11" and notices(tab) == []
  })
}

test "the warning is still given for typing that a reload has lost" with test_tabs {
  play(() => {
    tab = consultant("ann").open_tab("/projects/new")
    tab.type("Project", "Barn")
    add_from_form(tab, "Zed")
    tab.reload()
    expect tab.value("Project") == "" and notices(tab).any(it => it.contains("“Barn”"))
  })
}

const every_field = [
  ("Project", "Barn"),
  ("Kind of building", "studio"),
  ("Town", "Leeds"),
  ("Funding announced for", "2027-01-10"),
  ("Funded on", "2027-02-11"),
  ("Layout announced for", "2027-02-01"),
  ("Layout fixed on", "2027-02-20"),
]

type Detour = seek_nobody | seek_holt | pick_holt | add_yew | cancel_yew | colleague_adds

fn take_detour(tab: BrowserTab, detour: Detour, number: Int) {
  match detour {
    :seek_nobody => tab.type("Architect", "Qu")
    :seek_holt => tab.type("Architect", "Ho")
    :pick_holt => {
      tab.type("Architect", "Ho")
      tab.click("Holt")
    }
    :add_yew => add_from_form(tab, "Yew {number}")
    :cancel_yew => {
      tab.click("New architect")
      tab.type("Practice", "Yew")
      tab.click(css("dialog button", text: "Cancel"))
    }
    :colleague_adds => {
      _ = add_architect(partner(), "Vega {number}")
      wait(2s)
    }
  }
}

test "however an architect is sought or added, the form keeps all that's in it, with no warning"
    with test_tabs {
  set_time_limit(5m)
  detours = [each(Detour.all), each(Detour.all)]
  play(() => {
    ann = consultant("ann")
    _ = add_architect(ann, "Holt")
    tab = ann.open_tab("/projects/new")
    for (field, text) in every_field { tab.type(field, text) }
    for number, detour in detours { take_detour(tab, detour, number) }
    add_from_form(tab, "Zed")
    expect tab.value("Architect") == "Zed" and notices(tab) == []
    for (field, text) in every_field { expect tab.value(field) == text }

    tab.click("Save project")
    expect tab.is_visible("Studio in Leeds, by Zed") and notices(tab) == []
  })
}

// The form itself refuses "Qu", and the server refuses Holt, who already has a barn.
test "an architect who is added after a refused save brings no warning either" with test_tabs {
  play(() => {
    ann = consultant("ann")
    _ = add_project(ann, add_architect(ann, "Holt"), "Barn")
    tab = ann.open_tab("/projects/new")
    for (field, text) in every_field { tab.type(field, text) }
    tab.type("Architect", each("Qu", "Holt"))
    tab.click("Save project")
    expect tab.count(css(".field-error")) == 1
    add_from_form(tab, "Zed ")
    tab.click("Save project")
    expect tab.is_visible("Studio in Leeds, by Zed") and notices(tab) == []
  })
}

test "the preview counts a funding before the layout is typed, and follows a new architect"
    with test_tabs {
  play(() => {
    SmallFirm { ann, holt, .. } = firm_with_a_finished_project()
    tab = ann.open_tab("/architects/{holt}")
    tab.click("Record a project")
    expect tab.is_visible("Usually 20 days late")
    tab.type("Funding announced for", "2027-01-01")
    tab.type("Funded on", "2027-02-20")
    expect tab.is_visible("Usually 30 days late") and tab.count(css(".estimate")) == 0
    tab.type("Layout announced for", "2027-06-01")
    expect tab.texts(css(".estimate")) == ["Expect it around Jul 1, 2027."]

    add_from_form(tab, "Zed")
    expect tab.value("Architect") == "Zed" and notices(tab) == []
    expect tab.is_visible("Usually 50 days late")
    expect tab.texts(css(".estimate")) == ["Expect it around Jul 21, 2027."]
  })
}
