// What closes a dialog that has fields, and what doesn't.
import test_tabs { BrowserTab, css, role }
import server/scenarios { becomes_true }
import ../support/accounts { disable }
import ../support/firms { Firm, SmallFirm, firm_with_a_finished_project, firm_with_a_lead }
import ../support/scenes { play }
import ../support/steps { log_call, summary_of }

with scenarios, test_tabs

fn click_beside(tab: BrowserTab) {
  tab.point_at(css("dialog"), -10.0, 20.0)
  tab.pointer_down()
  tab.pointer_up()
}

fn tap_above(tab: BrowserTab) {
  tab.finger_down(css("dialog"), 20.0, -10.0)
  tab.finger_up()
}

test "what was said on a call outlasts a click beside its dialog, and is logged once" {
  play(() => {
    Firm { ann, hall, .. } = firm_with_a_lead()
    tab = ann.open_tab("/projects/{hall}")
    tab.click("Log a call")
    tab.type("What did they say?", "They want a fee by Friday.")
    click_beside(tab)
    expect tab.count(css("dialog")) == 1
    expect tab.value("What did they say?") == "They want a fee by Friday."
    tab.click("Save call")
    expect tab.texts(css(".typed")) == ["They want a fee by Friday."]
  })
}

test "on a phone, an outcome and a debrief outlast a tap above their dialog" {
  play(() => {
    Firm { ann, hall, .. } = firm_with_a_lead()
    (tab, lost) = (ann.open_tab("/projects/{hall}"), "Lost: they chose someone else, or nobody")
    tab.resize(390, 750)
    tab.tap("Close lead")
    tab.tap(lost)
    tab.type("Debrief", "Too dear.")
    tap_above(tab)
    expect tab.count(css("dialog")) == 1
    expect tab.is_checked(lost) and tab.value("Debrief") == "Too dear."
    tab.tap("Cancel")
    expect tab.count(css("dialog")) == 0 and summary_of(ann, hall).lead.closing is none
  })
}

// Every dialog that a button opens, with one of its fields and something to enter there.
table Asking      | button: Str                                   | field: Str            | entry: Str {
  call            | "Log a call"                                  | "Call again on"       | "2027-03-08"
  correction      | "Correct the day of the call on Feb 20, 2027" | "Called on"           | "2027-02-19"
  closing         | "Close lead"                                  | "Debrief"             | "Too dear."
  actual_date     | "Mark as funded"                              | "Date"                | "2027-02-11"
  word            | "Record word on the layout"                   | "Revised layout date" | "2027-07-01"
  new_architect   | "Add architect"                               | "Practice"            | "Zed"
  inner_architect | "New architect"                               | "Practice"            | "Zed"
  edit_architect  | "Edit"                                        | "Notes"               | "Ask for Jo."
  invitation      | "Invite someone"                              | "Their name"          | "Bo"
}

fn open_screen(asking: Asking) -> BrowserTab {
  Firm { pat, hall, .. } = firm_with_a_lead()
  log_call(pat, hall, "2027-02-20")
  pat.open_tab(match asking {
    :call | :correction | :closing | :actual_date | :word => "/projects/{hall}"
    :new_architect => "/architects"
    :inner_architect => "/projects/new"
    :edit_architect => "/architects/{summary_of(pat, hall).architect_id}"
    :invitation => "/people"
  })
}

test "no click or tap beside a dialog changes anything, and Escape or Cancel closes it" {
  set_time_limit(5m)
  asking = each(Asking.all)
  play(() => {
    tab = open_screen(asking)
    for is_escape in [true, false] {
      tab.click(asking.button)
      tab.type(asking.field, asking.entry)
      before = tab.screen()
      click_beside(tab)
      expect tab.screen() == before
      tap_above(tab)
      expect tab.screen() == before and tab.value(asking.field) == asking.entry
      expect tab.count(role(:dialog)) == 1

      if is_escape { tab.press("escape") } else { tab.click("Cancel") }
      expect tab.count(css("dialog")) == 0
    }
  })
}

test "a click beside the dialog for signing in again keeps what was typed there too" {
  play(() => {
    Firm { pat, ann, ann_id, hall } = firm_with_a_lead()
    tab = ann.open_tab("/projects/{hall}")
    disable(pat, ann_id)
    expect becomes_true(1m, () => tab.is_visible("Your session has ended."))
    tab.type("Email", "pat@example.com")
    click_beside(tab)
    tap_above(tab)
    expect tab.value("Email") == "pat@example.com"
  })
}

test "Escape drops what was entered in a dialog, and Enter saves it" {
  play(() => {
    SmallFirm { ann, hall, .. } = firm_with_a_finished_project()
    (tab, word) = (ann.open_tab("/projects/{hall}"), "Word on the layout: not yet")
    tab.click("Log a call")
    tab.type("What did they say?", "No answer.")
    tab.click(word)
    tab.press("escape")
    tab.click("Log a call")
    expect tab.value("What did they say?") == "" and not tab.is_checked(word)
    tab.click("Cancel")

    tab.click("Mark as funded")
    tab.type("Date", "2027-02-11")
    tab.press("enter")
    expect tab.count(css("dialog")) == 0
    expect tab.texts(css(".milestone .date")) == ["Feb 11, 2027", "Jun 11, 2027"]
  })
}
