import calls { Edit }
import tasks
import test_tabs { css }
import server/scenarios { TestClient, wait }
import ../share/timing { Stage, TrackRecord }
import ../support/accounts { consultant, signed_in }
import ../support/dates { day, milestone }
import ../support/firms {
  Firm, SmallFirm, add_library, firm_with_a_finished_project, firm_with_a_lapsed_lead,
  firm_with_a_lead,
}
import ../support/scenes { days_later, placement, play, play_with, refusals }
import ../support/steps {
  add_architect, add_project, close_lead, edit_details, log_call, not_yet, record_actual,
  record_word, reopen_lead, seen_progress, summary_of, withdraw_word,
}
import ./history
import ./projects

with scenarios

// The project's stage, and its layout's best date.
fn outlook(client: TestClient, id: Str) -> (Stage, Text) {
  forecast = summary_of(client, id).forecast
  (forecast.stage, "{forecast.closes.day}")
}

test "word moves just its own estimate, until it's withdrawn" {
  play(() => {
    (firm, bo) = (firm_with_a_lapsed_lead(), consultant("bo"))
    (ann, hall, library) = (firm.ann, firm.hall, add_library(firm))
    before = (summary_of(ann, hall), summary_of(ann, library))
    record_word(bo, hall, :layout, "2027-06-01")
    expect outlook(ann, hall) == (:open, "2027-06-01")
    expect summary_of(ann, hall).schedule == before.0.schedule
    expect summary_of(ann, hall).record == TrackRecord { completed: 8, typical_delay: 40 }
    expect summary_of(ann, library) == before.1

    withdraw_word(ann, hall, :layout)
    expect summary_of(ann, hall) == before.0
    expect withdraw_word(ann, hall, :layout) fails e and e.message == "There's no word to withdraw."
  })
}

test "each revised date replaces the last, which a bare \"not yet\" keeps" {
  play(() => {
    Firm { ann, hall, .. } = firm_with_a_lapsed_lead()
    holt = summary_of(ann, hall).architect_id
    court = add_project(ann, holt, "Court", milestone("", "2027-01-15"), milestone("2027-04-01"))
    for (revised, estimate) in [
      ("2027-04-20", "2027-05-11"),
      ("2027-05-12", "2027-05-12"),
      ("2027-04-01", "2027-05-11"),
      ("2027-03-10", "2027-04-19"),
      ("", "2027-04-19"),
    ] {
      record_word(ann, court, :layout, revised)
      expect outlook(ann, court).1 == estimate
    }

    // Withdrawing it clears the revised date too.
    withdraw_word(ann, court, :layout)
    record_word(ann, court, :layout)
    expect outlook(ann, court).1 == "2027-05-11"
  })
}

test "a bare \"not yet\" lasts 30 days, and an actual date overrides it until that's removed" {
  play(() => {
    Firm { ann, hall, .. } = firm_with_a_lapsed_lead()
    record_word(ann, hall, :layout)
    expect outlook(ann, hall) == (:closing, "2027-03-31")
    days_later(30)
    expect outlook(signed_in("ann"), hall) == (:closing, "2027-03-31")

    days_later(1)
    in_april = signed_in("ann")
    expect outlook(in_april, hall) == (:lapsed, "2027-03-31")
    record_word(in_april, hall, :layout)
    expect outlook(in_april, hall) == (:closing, "2027-05-01")
    record_actual(in_april, hall, :layout, "2027-03-20")
    expect outlook(in_april, hall) == (:fixed, "2027-03-20")
    expect summary_of(in_april, hall).schedule.layout.delay() == 78
    edit_details(in_april, hall, it => { it.schedule.layout.actual = none })
    expect outlook(in_april, hall) == (:closing, "2027-05-01")
  })
}

test "word gives a new date to a project that needs one, whether or not its lead is open" {
  play(() => {
    firm = firm_with_a_lapsed_lead()
    (pat, library) = (firm.pat, add_library(firm))
    log_call(pat, library, "2027-02-19")
    close_lead(pat, library, :lost)
    if each(true, false) { reopen_lead(pat, library) }
    expect outlook(pat, library) == (:needs_date, "2026-11-10")
    record_word(pat, library, :layout, "2027-09-01")
    expect outlook(pat, library) == (:open, "2027-09-01")
  })
}

test "word on the funding leaves the layout's estimate where it is, but out of date" {
  play(() => {
    Firm { ann, hall, .. } = firm_with_a_lapsed_lead()
    holt = summary_of(ann, hall).architect_id
    theatre = add_project(ann, holt, "Theatre", milestone("2026-06-01"), milestone("2027-01-01"))
    expect outlook(ann, theatre) == (:lapsed, "2027-02-10")
    record_word(ann, theatre, :funding)
    expect summary_of(ann, theatre).forecast.opens.day == day("2027-03-31")
    expect outlook(ann, theatre) == (:opening, "2027-02-10")
    record_word(ann, theatre, :funding, "2027-08-01")
    expect outlook(ann, theatre) == (:early, "2027-02-10")

    // These are July 1, July 2, July 31 and August 1.
    for (days, stage) in [(122, Stage.early), (1, :opening), (29, :opening), (1, :needs_date)] {
      days_later(days)
      expect outlook(signed_in("ann"), theatre) == (stage, "2027-02-10")
    }
  })
}

test "word needs a milestone that hasn't happened, and a revised date after the firm's today" {
  // Ten hours behind UTC, it's still February.
  play_with(["TZ=HST10"], () => {
    Firm { ann, hall, .. } = firm_with_a_lapsed_lead()
    expect record_word(ann, hall, :funding, each("", "2027-06-01")) fails e
      and e.message == "The funding already has an actual date."
    expect record_word(ann, hall, :layout, "2027-02-28") fails e
      and e.message == "Choose a day after today."
    record_word(ann, hall, :layout, each("2027-03-01", "2100-12-31"))
    expect summary_of(ann, hall).word.layout?.day == day("2027-02-28")
  })
}

test "word isn't recorded or withdrawn once its milestone's dates or word have changed" {
  play(() => {
    (Firm { ann, hall, .. }, bo) = (firm_with_a_lapsed_lead(), consultant("bo"))
    record_word(ann, hall, :layout, "2027-05-01")
    seen = seen_progress(ann, hall, :layout)
    match each(0..5) {
      0 => record_word(bo, hall, :layout, "2027-06-01")
      1 => record_word(bo, hall, :layout)
      2 => withdraw_word(bo, hall, :layout)
      3 => record_actual(bo, hall, :layout, "2027-02-20")
      else => edit_details(bo, hall, it => { it.schedule.layout.announced = day("2027-01-02") })
    }

    before = ann.send(Server.projects.one(hall))
    expect ann.send(Server.latest_word.record(hall, :layout, seen, not_yet())) fails e
      and e.code == "changed_elsewhere"
    expect ann.send(Server.latest_word.withdraw(hall, :layout, seen)) fails e
      and e.code == "changed_elsewhere"
    expect ann.send(Server.projects.one(hall)) == before
  })
}

test "an edit keeps the word, and a change to the other milestone doesn't stop it" {
  play(() => {
    (Firm { pat, hall, .. }, bo) = (firm_with_a_lapsed_lead(), consultant("bo"))
    seen = seen_progress(bo, hall, :layout)
    record_actual(pat, hall, :funding, "2026-11-11")
    bo.send(Server.latest_word.record(hall, :layout, seen, not_yet("2027-06-01")))
    word = summary_of(pat, hall).word
    edit_details(pat, hall, it => {
      it.name = "Great Hall"
      it.schedule.layout.announced = day("2027-05-01")
    })

    expect summary_of(pat, hall).word == word and outlook(pat, hall) == (:open, "2027-06-10")
  })
}

test "of two people's word on a milestone at the same moment, exactly one stands" {
  set_time_limit(5m)
  play(() => {
    Firm { pat, ann, hall, .. } = firm_with_a_lapsed_lead()
    dates = ["2027-06-01", "2027-07-01"]
    seen = seen_progress(ann, hall, :layout)
    replies = simulate(only: [], () => {
      tasks.map_index(2, i => match i {
        0 => pat.post_call(Server.latest_word.record(hall, :layout, seen, not_yet(dates[0])))
        else => ann.post_call(Server.latest_word.record(hall, :layout, seen, not_yet(dates[1])))
      })
    })

    expect replies.count(reply => reply.status() == 200) == 1
    expect replies.map(reply => reply.status() == 200)
      == dates.map(it => it == outlook(ann, hall).1)
    expect ann.send(Server.history.list(hall)).count(it => it.happening is :word_recorded(..)) == 1
  })
}

// ## With a call

test "a call and its word are saved together, or not at all" {
  play(() => {
    (Firm { ann, ann_id, hall, .. }, bo) = (firm_with_a_lapsed_lead(), consultant("bo"))
    (before, june) = (ann.send(Server.projects.one(hall)), not_yet("2027-06-01"))
    expect log_call(ann, hall, "2027-02-25", layout: not_yet("2027-03-01")) fails e
      and e.message == "Choose a day after today."
    expect log_call(ann, hall, "2027-02-25", funding: not_yet(), layout: june) fails e
      and e.message == "The funding already has an actual date."
    expect log_call(bo, hall, "2027-02-25", layout: june) fails e and e.kind is :forbidden
    expect ann.send(
      Server.history.log_call(hall, day("2027-02-25"), "", none, layout: june)
    ) fails e and e.code == "changed_elsewhere"
    expect ann.send(Server.projects.one(hall)) == before

    log_call(ann, hall, "2027-02-25", layout: june)
    expect summary_of(ann, hall).outreach?.last == day("2027-02-25")
    expect summary_of(ann, hall).word.layout
      == Word { day: day("2027-03-01"), revised: day("2027-06-01"), author_id: ann_id }
  })
}

test "word on the funding isn't saved if the same call's word on the layout is refused" {
  play(() => {
    Firm { ann, hall, .. } = firm_with_a_lead()
    before = ann.send(Server.projects.one(hall))
    expect log_call(
      ann,
      hall,
      "2027-02-25",
      funding: not_yet("2027-04-01"),
      layout: not_yet("2027-02-27"),
    ) fails e and e.field == "revised_layout"
    expect ann.send(Server.projects.one(hall)) == before
  })
}

// ## Through the page

test "one person records word from a project's page, and another withdraws it" with test_tabs {
  play(() => {
    Firm { ann, hall, .. } = firm_with_a_lapsed_lead()
    tab = consultant("bo").open_tab("/projects/{hall}")
    expect not tab.is_visible("Record word on the funding")
    tab.click("Record word on the layout")
    tab.type("Revised layout date", "2027-03-01")
    tab.click("Save word")
    expect tab.texts(css(".field .field-error")) == ["Choose a day after today."]
    tab.type("Revised layout date", "2101-01-01")
    tab.click("Save word")
    expect tab.texts(css(".field .field-error")) == ["Enter a date between 1950 and 2100."]
    tab.type("Revised layout date", "2027-06-01")
    tab.click("Save word")
    expect tab.texts(css(".verdict > *")) == ["In the window", "About 92 days left"]
    expect tab.texts(css(".layout p, .layout small")) == [
      "Jun 1, 2027",
      "Announced for Jan 1, 2027. This is their revised date, with no delay added.",
      "Latest word: not yet, revised to Jun 1, 2027.",
      "Recorded by bo on Mar 1, 2027.",
    ]
    expect tab.is_visible("Usually 40 days late, over 7 milestones")

    // The axis has 273 days from October 1, and the window is from day 40 to day 243.
    expect placement(tab, ".track .expected") == [14.7, 11.0]

    desk = ann.open_tab("/projects/{hall}")
    desk.click("Withdraw word on the layout")
    desk.click("Withdraw")
    expect desk.texts(css(".verdict > *")) == ["Probably fixed", "May have closed 19 days ago"]
    expect desk.texts(css(".layout p, .layout small"))
      == ["Feb 10, 2027", "Announced for Jan 1, 2027, and they're usually 40 days late."]
    expect desk.texts(css(".happening"))[..2] == [
      "ann withdrew the word on the layout.",
      "bo recorded word on the layout: not yet, now due on Jun 1, 2027.",
    ]
  })
}

test "the page says how each estimate was reached, and the form previews the same one"
    with test_tabs {
  play(() => {
    Firm { ann, hall, .. } = firm_with_a_lapsed_lead()
    (holt, vega) = (summary_of(ann, hall).architect_id, add_architect(ann, "Vega"))
    (architect, revised, estimate, reason) = each(
      (copy holt, "", "May 11, 2027", ", and they're usually 40 days late."),
      (
        copy holt,
        "2027-04-20",
        "May 11, 2027",
        ", and they're usually 40 days late, which is later than their revised date.",
      ),
      (
        copy holt,
        "2027-03-10",
        "Apr 19, 2027",
        ". This goes by their revised date, and they're usually 40 days late.",
      ),
      (
        copy vega,
        "2027-03-10",
        "Mar 10, 2027",
        ". This goes by their revised date. There's no history to adjust that by.",
      ),
    )

    court = add_project(ann, architect, "Court", milestone("2027-04-01"), milestone("2027-12-01"))
    tab = ann.open_tab("/projects/{court}")
    tab.click("Record word on the funding")
    tab.type("Revised funding date", revised)
    tab.click("Save word")
    expect tab.texts(css(".funding > p")) == [copy estimate, "Announced for Apr 1, 2027{reason}"]
    tab.click("Edit")
    expect tab.texts(css(".estimate"))[0] == "Expect it around {estimate}."
  })
}

test "a guess is called one, and overridden word is still shown" with test_tabs {
  play(() => {
    Firm { ann, hall, .. } = firm_with_a_lapsed_lead()
    tab = ann.open_tab("/projects/{hall}")
    tab.click("Record word on the layout")
    tab.click("Save word")
    expect tab.texts(css(".layout .badge, .layout p")) == [
      "Guess",
      "Mar 31, 2027",
      "Announced for Jan 1, 2027. The latest word ruled out the estimate, so this is 30 days after it was heard. That's only a guess at when to ask again.",
      "Latest word: not yet.",
    ]
    expect tab.is_visible(css(".happening", text: "ann recorded word on the layout: not yet."))

    tab.click("Mark as fixed")
    tab.type("Date", "2027-02-20")
    tab.click("Record date")
    expect tab.is_visible("Recorded by ann on Mar 1, 2027. The actual date overrides it.")
    expect tab.texts(css(".layout button")) == ["Withdraw word"]

    tab.click("Edit")
    tab.type("Layout fixed on", "")
    expect tab.texts(css("form .card p"))
      == ["Expect it around Mar 31, 2027.", "That's only a guess at when to ask again."]
  })
}

test "someone who records word that a colleague has just recorded is stopped" with test_tabs {
  play(() => {
    (Firm { ann, hall, .. }, bo) = (firm_with_a_lapsed_lead(), consultant("bo"))
    (tab, is_asking_first) = (ann.open_tab("/projects/{hall}"), each(true, false))
    if is_asking_first { tab.click("Record word on the layout") }
    record_word(bo, hall, :layout, "2027-06-01")
    before = ann.send(Server.projects.one(hall))
    wait(each(0s, 5s))
    if not is_asking_first { tab.click("Record word on the layout") }
    tab.click("Save word")
    expect tab.has_text(css("dialog"), "has changed since")
    expect ann.send(Server.projects.one(hall)) == before
  })
}

test "word that a colleague has just replaced isn't withdrawn" with test_tabs {
  play(() => {
    (Firm { ann, hall, .. }, bo) = (firm_with_a_lapsed_lead(), consultant("bo"))
    record_word(ann, hall, :layout)
    tab = ann.open_tab("/projects/{hall}")
    tab.click("Withdraw word on the layout")
    record_word(bo, hall, :layout, "2027-06-01")
    wait(each(0s, 5s))
    tab.click("Withdraw")
    expect tab.has_text(css("body"), "has changed since")
    expect outlook(ann, hall) == (:open, "2027-06-01")
  })
}

test "a call gives word on both milestones, once, whatever the network does" with test_tabs {
  play(() => {
    Firm { ann, hall, .. } = firm_with_a_lead()
    tab = ann.open_tab("/projects/{hall}")
    tab.click("Log a call")
    tab.type("Called on", "2027-02-25")
    tab.click("Word on the funding: not yet")
    tab.click("Word on the layout: not yet")
    tab.type("Revised layout date", "2027-03-01")
    tab.click("Save call")
    expect tab.texts(css(".field .field-error")) == ["Choose a day after today."]
    tab.type("Revised layout date", "2027-09-01")
    tab.set_network(each(:ok, :lost_reply(1), :repeat(5s)))
    tab.click("Save call")
    wait(45s)
    expect tab.texts(css(".milestone .date")) == ["Mar 31, 2027", "Sep 1, 2027"]
    expect tab.texts(css(".happening"))[..4] == [
      "ann called on Feb 25, 2027.",
      "ann recorded word on the layout: not yet, now due on Sep 1, 2027.",
      "ann recorded word on the funding: not yet.",
      "Partner assigned the lead to ann.",
    ]

    // Her own word doesn't stop her next.
    tab.click("Record word on the layout")
    expect tab.is_visible("Optional. Leave it blank to keep Sep 1, 2027.")
    tab.click("Save word")
    tab.click("Log a call")
    tab.click("Word on the layout: not yet")
    tab.click("Save call")
    expect tab.count(css("dialog")) == 0 and tab.count(css(".happening")) == 8
  })
}

test "a call gives no word on a milestone whose box was unticked again" with test_tabs {
  play(() => {
    SmallFirm { ann, hall, .. } = firm_with_a_finished_project()
    tab = ann.open_tab("/projects/{hall}")
    before = tab.texts(css(".happening"))
    tab.click("Log a call")
    tab.click("Word on the layout: not yet")
    tab.type("Revised layout date", "2027-09-01")
    tab.click("Word on the layout: not yet")
    tab.click("Word on the funding: not yet")
    tab.type("Revised funding date", "2027-03-20")
    tab.click("Save call")
    added: List<Text> = [
      "ann called on Mar 1, 2027.",
      "ann recorded word on the funding: not yet, now due on Mar 20, 2027.",
    ]
    expect tab.texts(css(".happening")) == added + before
    expect tab.texts(css(".milestone .date")) == ["Mar 20, 2027", "Jun 21, 2027"]
    expect tab.texts(css(".verdict .badge")) == ["Opening soon"]
  })
}

test "a call is refused for its day first, and then for its word on the funding" with test_tabs {
  play(() => {
    SmallFirm { ann, hall, .. } = firm_with_a_finished_project()
    tab = ann.open_tab("/projects/{hall}")
    tab.click("Log a call")
    tab.type("Called on", "2027-03-02")
    for kind in MilestoneKind.all {
      tab.click("Word on the {kind.name}: not yet")
      tab.type("Revised {kind.name} date", "2027-02-01")
    }

    tab.click("Save call")
    expect refusals(tab) == ["Called on", "That day hasn't come yet."]
    tab.type("Called on", "2027-03-01")
    tab.click("Save call")
    expect refusals(tab) == ["Revised funding date", "Choose a day after today."]
  })
}

test "a colleague's change to a milestone stops just a call that gives word on it" with test_tabs {
  play(() => {
    (Firm { ann, hall, .. }, bo) = (firm_with_a_lead(), consultant("bo"))
    (tab, kind) = (ann.open_tab("/projects/{hall}"), each(MilestoneKind.funding, :layout))
    tab.click("Log a call")
    tab.click("Word on the {kind.name}: not yet")
    if each(true, false) {
      record_word(bo, hall, :layout, "2027-06-01")
    } else {
      record_actual(bo, hall, :layout, "2027-02-20")
    }

    before = ann.send(Server.projects.one(hall))
    wait(each(0s, 5s))
    tab.click("Save call")
    if kind is :layout {
      expect tab.has_text(css("dialog"), "has changed since")
      expect tab.is_checked("Word on the layout: not yet")
      expect ann.send(Server.projects.one(hall)) == before
    } else {
      expect tab.is_visible("Called today") and summary_of(ann, hall).word.funding is not none
    }
  })
}

test "a call with word is stopped by a change since the page was opened" with test_tabs {
  play(() => {
    (Firm { ann, hall, .. }, bo) = (firm_with_a_lapsed_lead(), consultant("bo"))
    tab = ann.open_tab("/projects/{hall}")
    record_word(bo, hall, :layout, "2027-06-01")
    wait(5s)
    tab.click("Log a call")
    expect not tab.is_visible("Word on the funding: not yet")
    tab.click("Word on the layout: not yet")
    tab.click("Save call")
    expect tab.has_text(css("dialog"), "has changed since")
      and summary_of(ann, hall).outreach is none

    // She has now been told, so she may go ahead.
    tab.click("Save call")
    expect tab.is_visible("Recorded by ann on Mar 1, 2027.")
    expect outlook(ann, hall) == (:open, "2027-06-01")
  })
}

test "the call list goes by word, and says when it was last heard" with test_tabs {
  play(() => {
    firm = firm_with_a_lapsed_lead()
    (hall, library) = (firm.hall, add_library(firm))
    holt = summary_of(firm.ann, hall).architect_id
    inn = add_project(firm.ann, holt, "Inn", milestone("2026-06-01"), milestone("2027-01-01"))
    barn = add_project(firm.ann, holt, "Barn", milestone("2026-06-01"), milestone("2027-01-01"))
    _ = add_project(firm.ann, holt, "Depot", milestone("2026-06-01"), milestone("2027-01-01"))
    record_word(firm.ann, hall, :layout)
    record_word(firm.ann, library, :layout, "2027-03-20")
    record_word(firm.ann, inn, :layout, "2027-12-01")
    record_word(firm.ann, barn, :funding, "2027-03-03")
    days_later(3)
    ann = signed_in("ann")
    record_word(ann, inn, :funding)

    tab = ann.open_tab("/?whose=everyone")
    expect tab.texts(css(".group h2, .what a, .countdown, .guess, .heard")) == [
      "Closing soon", "Library", "About 16 days left", "Word heard 3 days ago",
      "Hall", "About 27 days left", "A guess at when to ask again", "Word heard 3 days ago",
      "Needs a new date", "Barn", "Probably funded 1 day ago", "Word heard 3 days ago",
      "Opening soon", "Inn", "Opens in about 30 days", "A guess at when to ask again",
      "Word heard today",
      "Probably fixed", "Depot", "May have closed 22 days ago",
    ]
  })
}
