import test_tabs { css }
import server/scenarios { TestClient }
import ../support/accounts { id_of, invited, partner, withdraw_invitation }
import ../support/dates { milestone }
import ../support/firms { Firm, SmallFirm, firm_with_a_finished_project, firm_with_a_lead }
import ../support/scenes { days_later, placement, play }
import ../support/steps {
  add_architect, add_project, assign_lead, close_lead, log_call, reopen_lead,
}
import ./people

with scenarios

// Adds a project whose window really ran from January 10 to February 10.
fn finished(client: TestClient, architect_id: Str, name: Text) -> Text {
  add_project(client, architect_id, name, milestone("", "2027-01-10"), milestone("", "2027-02-10"))
}

test "the partner sees how the closed leads ended, by timing, consultant and architect"
    with test_tabs {
  play(() => {
    (pat, (ann, ann_id), (_, bo_id)) = (partner(), invited("ann"), invited("bo"))
    (holt, vega) = (add_architect(ann, "Holt"), add_architect(ann, "Vega"))
    for (name, architect_id, assignee_id, first_call, outcome) in [
      ("Arena", copy holt, copy ann_id, "2027-01-09", Outcome.lost),
      ("Barn", copy vega, copy bo_id, "2027-01-10", Outcome.won),
      ("Court", copy vega, copy bo_id, "2027-02-10", Outcome.won),
      ("Depot", copy holt, copy bo_id, "2027-02-11", Outcome.too_late),
      ("Embassy", copy holt, copy ann_id, "2027-01-20", Outcome.won),
      ("Factory", copy holt, copy ann_id, "2027-01-20", Outcome.lost),
    ] {
      id = finished(ann, architect_id, name)
      assign_lead(pat, id, assignee_id)
      log_call(pat, id, first_call)
      log_call(pat, id, "2027-02-25")
      close_lead(pat, id, outcome)
    }

    close_lead(pat, finished(ann, vega, "Gallery"), :won)
    assign_lead(pat, finished(ann, vega, "Still open"), ann_id)

    tab = pat.open_tab("/results")
    expect tab.texts(css(".stats dd")) == ["4", "2", "1", "57%"]
    expect tab.texts(css(".by-approach small"))
      == ["1 lost", "3 won, 1 lost", "1 too late", "1 won"]
    expect tab.texts(css(".by-consultant .name")) == ["bo", "ann", "Unassigned"]
    expect tab.texts(css(".by-consultant small")) == ["2 won, 1 too late", "1 won, 2 lost", "1 won"]
    expect tab.texts(css(".by-architect .name")) == ["Vega", "Holt"]
    expect tab.texts(css(".by-architect small")) == ["3 won", "1 won, 2 lost, 1 too late"]
    expect placement(tab, ".by-architect li:first-child i") == [75.0]
    expect tab.count(css("tbody a")) == 7

    tab.type("Search", "depot")
    expect tab.texts(css("tbody td:not(:first-child)"))
      == ["Too late", "After the window", "bo", "Mar 1, 2027"]
  })
}

test "a reopened lead leaves the results, which a consultant can't open" with test_tabs {
  play(() => {
    Firm { pat, ann, hall, .. } = firm_with_a_lead()
    close_lead(ann, hall, :won)
    reopen_lead(pat, hall)
    expect pat.open_tab("/results").is_visible("No leads have been closed yet.")
    expect not ann.open_tab("/").is_visible("Results")
    expect ann.send(Server.results.get(none)) fails e and e.kind is :forbidden
  })
}

test "each year has the leads that were closed in it" with test_tabs {
  play(() => {
    Firm { ann, hall, .. } = firm_with_a_lead()
    close_lead(ann, hall, :won)
    days_later(310)
    pat = partner()
    close_lead(pat, finished(pat, add_architect(pat, "Vega"), "Inn"), :lost)

    tab = pat.open_tab("/results")
    expect tab.texts(css("[role=tab]")) == ["All time", "2028", "2027"]
    expect tab.texts(css(".stats dd")) == ["1", "1", "0", "50%"]
    tab.click("2028")
    expect tab.texts(css("[role=tab]")) == ["All time", "2028", "2027"]
    expect tab.texts(css(".stats dd")) == ["0", "1", "0", "0%"]
    expect tab.texts(css("tbody a")) == ["Inn"]
  })
}

test "a period with no results says so, and says nothing of other periods" with test_tabs {
  play(() => {
    Firm { pat, ann, hall, .. } = firm_with_a_lead()
    close_lead(ann, hall, :won)
    (address, notice) = each(
      ("/results", ""),
      ("/results?year=2026", "No leads were closed in 2026."),
      ("/results?year=2027", ""),
      ("/results?year=2028", "No leads were closed in 2028."),
    )

    expect pat.open_tab(address).texts(css(".empty")).join("") == notice
  })
}

test "someone whose invitation was withdrawn keeps their own row beside a namesake" with test_tabs {
  play(() => {
    SmallFirm { pat, hall, mill, .. } = firm_with_a_finished_project()
    pat.send(Server.people.invite("Cy", "cy@example.com", :consultant))
    assign_lead(pat, hall, id_of(pat, "cy"))
    close_lead(pat, hall, :won)
    withdraw_invitation(pat, id_of(pat, "cy"))
    pat.send(Server.people.invite("Cy", "other-cy@example.com", :consultant))
    assign_lead(pat, mill, id_of(pat, "other-cy"))
    close_lead(pat, mill, :lost)

    tab = pat.open_tab("/results")
    expect tab.texts(css(".by-consultant .name")) == ["Cy", "Cy"]
    expect tab.texts(css(".by-consultant small")) == ["1 won", "1 lost"]
  })
}
