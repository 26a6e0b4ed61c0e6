// The marks for actual dates, on a project's chart and in the call list. Scenes start on March 1,
// 2027, so the call list's calendar has 365 days from December 1.
import test_tabs { BrowserTab, css }
import time { Date }
import server/scenarios
import ../share/timing { Milestone, days_between }
import ../support/accounts { id_of, invited, partner }
import ../support/dates { day, milestone }
import ../support/firms { SmallFirm, firm_with_a_finished_project }
import ../support/scenes { placement, play }
import ../support/steps { add_architect, add_project, assign_lead }

with scenarios, test_tabs

// Where the funding's and the layout's actual dates are marked, in percent from the left.
fn marks(tab: BrowserTab) -> (F64?, F64?) {
  if tab.count(css(".track .no-window")) > 0 {
    return (right_end(tab, ".track .marks-funding"), left_end(tab, ".track .marks-layout"))
  }

  funding = ".track .marks-funding, .track .funding-only.for-certain:not(.off-axis)"
  (left_end(tab, funding), right_end(tab, ".track .marks-layout"))
}

fn left_end(tab: BrowserTab, selector: Str) -> F64? {
  if tab.count(css(selector)) == 0 { none } else { placement(tab, selector)[0] }
}

fn right_end(tab: BrowserTab, selector: Str) -> F64? {
  if tab.count(css(selector)) == 0 {
    none
  } else {
    (100.0 - placement(tab, selector)[1]).round_to(1)
  }
}

test "a funding on the chart's first day is marked, and one before that day isn't" {
  (funded, in_list) = each(("2026-11-01", none), ("2026-12-01", some(0.0)))
  play(() => {
    pat = partner()
    funding = milestone(each(funded, ""), funded)
    court = add_project(pat, add_architect(pat, "Vega"), "Court", funding)
    tab = pat.open_tab("/projects/{court}")
    expect marks(tab) == (some(0.0), none) and tab.count(css(".track .expected.marks-funding")) == 1
    tab.click("Call list")
    expect marks(tab) == (in_list, none)
  })
}

test "a layout that was fixed before its funding has both days marked, and no window" {
  play(() => {
    (pat, (ann, ann_id)) = (partner(), invited("ann"))
    (funding, layout) = (milestone("", "2027-02-20"), milestone("", "2027-01-10"))
    pool = add_project(ann, add_architect(ann, "Vega"), "Pool", funding, layout)
    assign_lead(pat, pool, ann_id)

    // The project's own axis has 90 days from January 1, and these are days 50 and 9.
    tab = ann.open_tab("/projects/{pool}")
    expect marks(tab) == (some(55.6), some(10.0)) and tab.count(css(".track .expected")) == 0
    tab.click("Call list")
    expect marks(tab) == (some(22.2), some(11.0)) and tab.count(css(".track .expected")) == 0
  })
}

test "a funding's diamond is faded at the edge of a calendar that starts after it" {
  play(() => {
    SmallFirm { pat, vega, hall, .. } = firm_with_a_finished_project()
    court = add_project(pat, vega, "Court", milestone("", "2026-11-10"), milestone("2026-10-01"))
    tab = pat.open_tab("/")
    expect tab.texts(css(".stage-needs_date .countdown")) == ["Funded 111 days ago"]
    expect placement(tab, ".track .funding-only.for-certain.off-axis") == [0.0]
    expect tab.is_visible("Funding only")

    tab.visit("/projects/{court}")
    expect tab.count(css(".track .funding-only.for-certain")) == 1
      and tab.count(css(".off-axis")) == 0
    expect tab.is_visible("Funding only")
    tab.visit("/projects/{hall}")
    expect tab.is_visible("Likely window") and not tab.is_visible("Funding only")
  })
}

// These are on, just before and well inside the first days of both kinds of chart.
const past_days = ["2026-11-01", "2026-11-30", "2026-12-01", "2027-01-10", "2027-03-01"]

fn either_kind(estimated: [Str]) -> List<Milestone> {
  past_days.map(it => milestone("", it)) + estimated.map(it => milestone(it))
}

fn percent(dates: Milestone, first: Date, last: Date) -> F64? {
  actual = try dates.actual
  if actual < first { return none }
  (100.0 * F64(days_between(first, actual)) / F64(days_between(first, last))).round_to(1)
}

// Vega has no history, so an estimate is the announced date.
test "a chart marks each actual date within its span, where it falls, and nothing else" {
  set_time_limit(5m)
  funding = each(either_kind(["2026-10-15", "2027-01-20"]))
  layout = each(either_kind(["2027-01-25", "2027-06-01"]))
  play(() => {
    pat = partner()
    hall = add_project(pat, add_architect(pat, "Vega"), "Hall", funding, layout)
    assign_lead(pat, hall, id_of(pat, "pat"))
    (opens, closes) = (best_day(funding), best_day(layout))
    own_first = min(opens, closes).with_day(1)
    own_last = max(closes, day("2027-03-01")).with_day(1).plus_months(1) else never
    for (address, first, last) in [
      ("/projects/{hall}", own_first, own_last),
      ("/", day("2026-12-01"), day("2027-12-01")),
    ] {
      tab = pat.open_tab(address)
      expect marks(tab) == (percent(funding, first, last), percent(layout, first, last))
      expect tab.count(css(".track .expected")) == if opens <= closes { 1 } else { 0 }
    }
  })
}

fn best_day(dates: Milestone) -> Date { dates.actual else dates.announced else never }
