import test_tabs { css }
import server/scenarios
import ../share/timing { milestone }
import ./main { play }
import ./people { consultant }
import ./projects { add_architect, add_project }

with scenarios

test "an architect is recorded once, however the name is typed" with test_tabs {
  play(() => {
    tab = consultant("ann").open_tab("/architects")
    expect tab.is_visible("No architects have been recorded yet.")
    for name in ["Holt Studio", " holt STUDIO "] {
      tab.click("Add architect")
      tab.type("Practice", name)
      tab.click("Add to the book")
    }

    expect tab.is_visible("Holt Studio is already in the book.")
    expect tab.texts(css("tbody a")) == ["Holt Studio"]
  })
}

test "the list shows each architect's median delay, and what it rests on" with test_tabs {
  play(() => {
    ann = consultant("ann")
    (vega, holt) = (add_architect(ann, "Vega"), add_architect(ann, "Holt"))
    (late_by_10, late_by_20) =
      (milestone("2026-01-01", "2026-01-11"), milestone("2026-05-01", "2026-05-21"))
    _ = add_project(ann, holt, "Hall", funding: late_by_10, layout: late_by_20)
    _ = add_project(ann, holt, "Inn", funding: milestone("2026-01-01", "2026-12-31"))
    _ = add_project(ann, vega, "Clinic")

    tab = ann.open_tab("/architects")
    expect tab.texts(css("tbody a")) == ["Holt", "Vega"]
    expect tab.texts(css("tbody td:not(:first-child)"))
      == ["20 days late", "3", "2", "No history yet", "0", "1"]
  })
}
