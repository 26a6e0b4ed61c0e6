import test_tabs { css }
import server/scenarios
import ./main { play }
import ./people { consultant }

with scenarios

test "an architect is recorded once, however the name is typed" with test_tabs {
  play(() => {
    tab = consultant("ann").open_tab("/")
    for name in ["Holt Studio", " holt STUDIO "] {
      tab.type("Practice", name)
      tab.click("Add architect")
    }

    expect tab.is_visible("Holt Studio is already in the book.")
    expect tab.texts(css("li")) == ["Holt Studio"]
  })
}
