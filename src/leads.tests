import tasks
import test_tabs { css }
import server/scenarios { becomes_true, wait }
import ../support/accounts { consultant, disable, id_of, invited, withdraw_invitation }
import ../support/firms { Firm, firm_with_a_lead }
import ../support/scenes { play }
import ../support/steps { add_project, assign_lead, close_lead, reopen_lead, seen_lead, summary_of }
import ./people
import ./projects

with scenarios

test "only the assigned consultant or a partner closes a lead" {
  play(() => {
    Firm { pat, ann, hall, .. } = firm_with_a_lead()
    expect close_lead(consultant("bo"), hall, :won) fails e
      and e.message == "Only the assigned consultant or a partner can do that."
    close_lead(each(copy ann, copy pat), hall, :too_late)
    expect summary_of(ann, hall).lead.closing?.outcome == :too_late
  })
}

test "a consultant can't take a lead, or close one that's been taken from them" {
  play(() => {
    Firm { pat, ann, ann_id, hall } = firm_with_a_lead()
    closing = Server.leads.close(hall, seen_lead(ann, hall), :won, "")
    assign_lead(pat, hall, none)
    expect ann.send(closing) fails e and e.kind is :forbidden
    expect assign_lead(ann, hall, ann_id) fails e and e.kind is :forbidden
  })
}

test "a closed lead stays closed until a partner reopens it, and a late Close doesn't undo that" {
  play(() => {
    Firm { pat, ann, hall, .. } = firm_with_a_lead()
    late_close = Server.leads.close(hall, seen_lead(ann, hall), :lost, "")
    close_lead(ann, hall, :lost, "Our fee was too high.")
    expect close_lead(ann, hall, :won) fails e and e.message == "This lead has been closed."
    expect assign_lead(pat, hall, none) fails e and e.message == "This lead has been closed."
    expect reopen_lead(ann, hall) fails e and e.kind is :forbidden

    reopen_lead(pat, hall)
    expect ann.send(late_close) fails e and e.code == "changed_elsewhere"
    expect summary_of(ann, hall).consultant == "ann"
    expect pat.send(Server.projects.one(hall)).debrief is none
  })
}

test "a debrief is for the lead's consultant and the partners" {
  play(() => {
    Firm { pat, ann, hall, .. } = firm_with_a_lead()
    close_lead(each(copy ann, copy pat), hall, :lost, "Too dear.")
    expect ann.send(Server.projects.one(hall)).debrief == "Too dear."
    expect pat.send(Server.projects.one(hall)).debrief == "Too dear."
    expect consultant("bo").send(Server.projects.one(hall)).debrief is none
  })
}

test "someone who leaves keeps their results, and gives up their open leads" {
  play(() => {
    Firm { pat, ann, ann_id, hall } = firm_with_a_lead()
    inn = add_project(ann, summary_of(ann, hall).architect_id, "Inn")
    assign_lead(pat, inn, ann_id)
    close_lead(ann, inn, :won)

    disable(pat, ann_id)
    expect summary_of(pat, hall).consultant is none and summary_of(pat, inn).consultant == "ann"
    expect assign_lead(pat, hall, each(copy ann_id, "nobody")) fails e
      and e.message == "That person is no longer with the firm."
    reopen_lead(pat, inn)
    expect summary_of(pat, inn).consultant is none
  })
}

test "withdrawing an invitation takes back the leads that were waiting for that person" {
  play(() => {
    Firm { pat, hall, .. } = firm_with_a_lead()
    pat.send(Server.people.invite("cy", "cy@example.com", :consultant))
    cy_id = id_of(pat, "cy")
    assign_lead(pat, hall, cy_id)
    withdraw_invitation(pat, cy_id)
    expect summary_of(pat, hall).lead.assignee_id is none
  })
}

test "of several decisions on a lead at the same moment, exactly one stands" {
  play(() => {
    simulate(only: [], () => {
      Firm { pat, ann, hall, .. } = firm_with_a_lead()
      seen = seen_lead(pat, hall)
      replies = tasks.map_index(3, i => match i {
        0 => ann.post_call(Server.leads.close(hall, seen, :won, ""))
        1 => pat.post_call(Server.leads.close(hall, seen, :lost, ""))
        else => pat.post_call(Server.leads.assign(hall, seen, none))
      })

      saved = replies.map(reply => reply.status() == 200)
      outcome = summary_of(pat, hall).lead.closing?.outcome
      expect saved == [outcome == :won, outcome == :lost, outcome is none]
    })
  })
}

// ## Through the page

test "a partner hands a lead on, its consultant closes it, and the partner reopens it"
    with test_tabs {
  play(() => {
    Firm { pat, hall, .. } = firm_with_a_lead()
    bo = consultant("bo").open_tab("/projects/{hall}")
    expect not bo.is_visible("Close lead") and not bo.is_visible("Assign Hall")
    expect not bo.is_visible("Log a call")

    office = pat.open_tab("/projects/{hall}")
    office.click("Assign Hall")
    office.click("bo")
    expect becomes_true(10s, () => bo.is_visible("Close lead"))
    wait(1s)
    bo.click("Close lead")
    bo.click("Too late: the layout was already settled")
    bo.type("Debrief", "I rang a month late.")
    bo.click("Save outcome")
    expect bo.texts(css(".ending > *")) == ["Too late", "Closed on Mar 1, 2027"]
    expect not bo.is_visible("Close lead") and not bo.is_visible("Reopen lead")

    expect becomes_true(10s, () => office.is_visible("I rang a month late."))
    wait(1s)
    office.click("Reopen lead")
    office.click("Reopen")
    expect office.is_visible("Close lead") and not office.is_visible("I rang a month late.")
  })
}

test "a consultant whose lead is taken back while they're closing it is told why" with test_tabs {
  play(() => {
    Firm { pat, ann, hall, .. } = firm_with_a_lead()
    tab = ann.open_tab("/projects/{hall}")
    tab.click("Close lead")
    tab.click("Won: we were appointed")
    tab.set_network(:late_request(2s))
    tab.click("Save outcome")
    assign_lead(pat, hall, none)
    refusal = "Only the assigned consultant or a partner can do that."
    expect becomes_true(10s, () => tab.is_visible(refusal))
    expect summary_of(pat, hall).lead.closing is none
  })
}

test "the menu offers everyone who is still with the firm, by name" with test_tabs {
  play(() => {
    Firm { pat, hall, .. } = firm_with_a_lead()
    disable(pat, invited("bo").1)
    office = pat.open_tab("/projects/{hall}")
    office.click("Assign Hall")
    expect office.texts(css("[role=menuitemradio]")) == ["ann", "Partner"]
    office.click("Take it back")
    expect summary_of(pat, hall).consultant is none
  })
}
