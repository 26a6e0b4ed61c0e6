// What closes a dialog that has fields, and what doesn't.
import test_tabs { BrowserTab, css }
import server/scenarios
import ./leads { Firm, firm_with_a_lead }
import ./main { play }
import ./projects { summary_of }

with scenarios, test_tabs

fn click_beside(tab: BrowserTab) {
  tab.point_at(css("dialog"), -10.0, 20.0)
  tab.pointer_down()
  tab.pointer_up()
}

fn tap_above(tab: BrowserTab) {
  tab.finger_down(css("dialog"), 20.0, -10.0)
  tab.finger_up()
}

test "what was said on a call outlasts a click beside its dialog, and is logged once" {
  play(() => {
    Firm { ann, hall, .. } = firm_with_a_lead()
    tab = ann.open_tab("/projects/{hall}")
    tab.click("Log a call")
    tab.type("What did they say?", "They want a fee by Friday.")
    click_beside(tab)
    expect tab.count(css("dialog")) == 1
    expect tab.value("What did they say?") == "They want a fee by Friday."
    tab.click("Save call")
    expect tab.texts(css(".typed")) == ["They want a fee by Friday."]
  })
}

test "on a phone, an outcome and a debrief outlast a tap above their dialog" {
  play(() => {
    Firm { ann, hall, .. } = firm_with_a_lead()
    (tab, lost) = (ann.open_tab("/projects/{hall}"), "Lost: they chose someone else, or nobody")
    tab.resize(390, 750)
    tab.tap("Close lead")
    tab.tap(lost)
    tab.type("Debrief", "Too dear.")
    tap_above(tab)
    expect tab.count(css("dialog")) == 1
    expect tab.is_checked(lost) and tab.value("Debrief") == "Too dear."
    tab.tap("Cancel")
    expect tab.count(css("dialog")) == 0 and summary_of(ann, hall).lead.closing is none
  })
}
