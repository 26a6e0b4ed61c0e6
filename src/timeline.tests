// The marks for actual dates, on a project's chart and in the call list. Scenes start on March 1,
// 2027, so the call list's calendar has 365 days from December 1.
import test_tabs { BrowserTab, css }
import server/scenarios
import ../share/timing { milestone }
import ./leads { assign_lead }
import ./main { play }
import ./people { invited, partner }
import ./projects { add_architect, add_project, placement }

with scenarios, test_tabs

// Where the funding's and the layout's actual dates are marked, in percent from the left.
fn marks(tab: BrowserTab) -> (F64?, F64?) {
  (
    first_of(tab, ".track .opened, .track .funded.for-certain:not(.off-axis)").map(it => it[0]),
    first_of(tab, ".track .closed").map(it => (100.0 - it[1]).round_to(1)),
  )
}

fn first_of(tab: BrowserTab, selector: Str) -> List<F64>? {
  if tab.count(css(selector)) == 0 { none } else { placement(tab, selector) }
}

test "a funding on the chart's first day is marked, and one before that day isn't" {
  (funded, in_list) = each(("2026-11-01", none), ("2026-12-01", some(0.0)))
  play(() => {
    pat = partner()
    funding = milestone(each(funded, ""), funded)
    court = add_project(pat, add_architect(pat, "Vega"), "Court", funding)
    tab = pat.open_tab("/projects/{court}")
    expect marks(tab) == (some(0.0), none) and tab.count(css(".track .expected.opened")) == 1
    tab.click("Call list")
    expect marks(tab) == (in_list, none)
  })
}

test "a layout that was fixed before its funding has both days marked, and no window" {
  play(() => {
    (pat, (ann, ann_id)) = (partner(), invited("ann"))
    (funding, layout) = (milestone("", "2027-02-20"), milestone("", "2027-01-10"))
    pool = add_project(ann, add_architect(ann, "Vega"), "Pool", funding, layout)
    assign_lead(pat, pool, ann_id)

    // The project's own axis has 90 days from January 1, and these are days 50 and 9.
    tab = ann.open_tab("/projects/{pool}")
    expect marks(tab) == (some(55.6), some(10.0)) and tab.count(css(".track .expected")) == 0
    tab.click("Call list")
    expect marks(tab) == (some(22.2), some(11.0)) and tab.count(css(".track .expected")) == 0
  })
}
