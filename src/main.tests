import test_tabs { css, open_tab }
import server/scenarios { kill, start, wait }
import ../support/accounts { consultant, sign_in_by_form }
import ../support/dates { day }
import ../support/firms { Firm, firm_with_a_lead }
import ../support/scenes { play, set_today }
import ../support/steps { close_lead, record_actual, seen_lead, summary_of }
import ./history
import ./leads
import ./projects

test "README.md's example gives its estimates, whatever day it is" with scenarios, test_tabs {
  play(() => {
    set_today(each("2027-03-01", "2035-03-01", "2040-01-01"))
    tab = open_tab("/")
    sign_in_by_form(tab, "pat", "a-password")
    tab.click("Record a project")
    tab.click("New architect")
    tab.type("Practice", "Holt")
    tab.click("Add to the book")
    tab.type("Project", "Mill")
    tab.type("Funding announced for", "2024-01-01")
    tab.type("Funded on", "2024-01-11")
    tab.type("Layout announced for", "2024-06-01")
    tab.type("Layout fixed on", "2024-07-01")
    tab.click("Save project")

    tab.click("Call list")
    tab.click("Record a project")
    tab.type("Architect", "Holt")
    tab.click(css("[role=option]", text: "Holt"))
    tab.type("Project", "Hall")
    tab.type("Funding announced for", "2035-01-01")
    tab.type("Layout announced for", "2035-06-01")
    tab.click("Save project")
    expect tab.is_visible("Usually 20 days late, over 2 milestones")
    expect tab.texts(css(".milestone .date")) == ["Jan 21, 2035", "Jun 21, 2035"]
    tab.click("Call list")
    expect tab.texts(css(".what a")) == ["Hall"]
  })
}

test "dates, leads, debriefs and history all last through a restart" with scenarios {
  play(() => {
    Firm { ann, hall, .. } = firm_with_a_lead()
    record_actual(ann, hall, :funding, "2027-02-11")
    close_lead(ann, hall, :lost, "Too dear.")
    before = (ann.send(Server.projects.one(hall)), ann.send(Server.history.list(hall)))
    kill()
    start([])
    expect (ann.send(Server.projects.one(hall)), ann.send(Server.history.list(hall))) == before
  })
}

test "a lead is closed once and in full, even if the server crashes or its disk fails"
    with scenarios {
  play(() => {
    Firm { ann, hall, .. } = firm_with_a_lead()
    closing = Server.leads.close(hall, seen_lead(ann, hall), :won, "Good timing.")
    same_call = ann.with_header("idempotency-key", "closing")
    _ = simulate(() => same_call.post_call(closing))
    same_call.send(closing)

    found = ann.send(Server.projects.one(hall))
    expect found.summary.lead.closing?.outcome == :won and found.debrief == "Good timing."
    expect ann.send(Server.history.list(hall)).count(entry => entry.happening is :closed(_)) == 1
  })
}

test "a call is logged once, whatever the network does" with scenarios, test_tabs {
  play(() => {
    Firm { ann, hall, .. } = firm_with_a_lead()
    tab = ann.open_tab("/projects/{hall}")
    tab.click("Log a call")
    tab.type("What did they say?", "Come and see us.")
    tab.set_network(each(:lost_request(1), :lost_reply(1), :repeat(5s)))
    tab.click("Save call")
    wait(45s)
    expect tab.texts(css(".typed")) == ["Come and see us."] and tab.is_visible("Called today")
  })
}

test "someone who records a date that a colleague has just recorded is stopped"
    with scenarios, test_tabs {
  play(() => {
    Firm { ann, hall, .. } = firm_with_a_lead()
    tab = consultant("bo").open_tab("/projects/{hall}")
    tab.click("Mark as funded")
    record_actual(ann, hall, :funding, "2027-02-11")
    wait(5s)
    tab.click("Record date")
    expect tab.has_text(css("body"), "has changed since")
    expect summary_of(ann, hall).forecast.opens.day == day("2027-02-11")
  })
}
