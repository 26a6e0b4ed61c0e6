// Firms for a scene to start with.
import server/scenarios { TestClient }
import ./accounts { invited, partner }
import ./dates { milestone }
import ./steps { add_architect, add_project, assign_lead, close_lead, log_call, summary_of }

pub data Firm { pat: TestClient, ann: TestClient, ann_id: Text, hall: Text }

// Pat is the partner, and has given the lead on the hall to Ann.
pub fn firm_with_a_lead() -> Firm {
  (pat, (ann, ann_id)) = (partner(), invited("ann"))
  hall = add_project(ann, add_architect(ann, "Holt"), "Hall")
  assign_lead(pat, hall, ann_id)
  Firm { pat, ann, ann_id, hall }
}

// Holt's three finished projects were 40 days late at each milestone, and so was the funding of the
// hall, which is Ann's lead. Its layout was announced for January 1, so its estimate is
// February 10.
pub fn firm_with_a_lapsed_lead() -> Firm {
  (pat, (ann, ann_id)) = (partner(), invited("ann"))
  holt = add_architect(ann, "Holt")
  for name in ["Old Bank", "Old Dock", "Old Mill"] {
    _ = add_project(
      ann,
      holt,
      name,
      milestone("2026-01-01", "2026-02-10"),
      milestone("2026-06-01", "2026-07-11"),
    )
  }

  hall =
    add_project(ann, holt, "Hall", milestone("2026-10-01", "2026-11-10"), milestone("2027-01-01"))
  assign_lead(pat, hall, ann_id)
  Firm { pat, ann, ann_id, hall }
}

// It was funded nine days ago, almost a year late.
pub fn add_library(firm: Firm, layout: Str = "2026-10-01") -> Text {
  holt = summary_of(firm.pat, firm.hall).architect_id
  add_project(firm.pat, holt, "Library", milestone("2026-03-01", "2027-02-20"), milestone(layout))
}

// Holt is usually 40 days late, and Vega has no history. Ann has the barn, the court and the
// gallery, and has won the arena. This returns her client.
pub fn busy_firm() -> TestClient {
  (pat, (ann, ann_id)) = (partner(), invited("ann"))
  (holt, vega) = (add_architect(ann, "Holt"), add_architect(ann, "Vega"))
  _ = add_project(
    ann,
    holt,
    "Old Mill",
    milestone("2026-01-01", "2026-02-10"),
    milestone("2026-06-01", "2026-07-11"),
  )
  _ = add_project(ann, holt, "Depot", milestone("2027-02-01"), milestone("2027-09-01"))
  _ = add_project(ann, vega, "Factory", milestone("2027-06-01"), milestone("2027-09-01"))
  _ = add_project(ann, vega, "Embassy", milestone("2026-06-01"), milestone("2027-02-24"))
  _ = add_project(ann, vega, "Chapel", milestone("2027-01-01"), milestone("2027-03-05"))
  barn = add_project(ann, holt, "Barn", milestone("2026-10-01"), milestone("2027-02-01"))
  court = add_project(ann, holt, "Court", milestone("2026-10-01"), milestone("2027-03-01"))
  gallery = add_project(ann, vega, "Gallery", milestone("2026-06-01"), milestone("", "2027-02-02"))
  arena = add_project(ann, vega, "Arena")
  for id in [copy barn, copy court, gallery, copy arena] { assign_lead(pat, id, ann_id) }
  close_lead(ann, arena, :won)
  log_call(ann, barn, "2027-02-10", again: "2027-02-26")
  log_call(ann, court, "2027-02-19")
  ann
}

pub data SmallFirm {
  pat: TestClient,
  ann: TestClient,
  holt: Text,
  vega: Text,
  hall: Text,
  mill: Text,
}

// The same as `firm_with_a_lead`, but Holt also has the mill, whose funding was 10 days late and
// whose layout was 30. So Holt is usually 20 days late. Vega has no projects.
pub fn firm_with_a_finished_project() -> SmallFirm {
  Firm { pat, ann, hall, .. } = firm_with_a_lead()
  (holt, vega) = (summary_of(ann, hall).architect_id, add_architect(ann, "Vega"))
  (funding, layout) = (milestone("2026-01-01", "2026-01-11"), milestone("2026-06-01", "2026-07-01"))
  mill = add_project(ann, holt, "Mill", funding, layout)
  SmallFirm { pat, ann, holt, vega, hall, mill }
}
