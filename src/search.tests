import test_tabs { BrowserTab, css }
import server/scenarios { TestClient, becomes_true, wait }
import ../share/practice { Practice }
import ../share/texts { Note }
import ../support/accounts { consultant, partner }
import ../support/firms { Firm, firm_with_a_lead }
import ../support/scenes { play, play_with, set_today }
import ../support/steps {
  add_architect, add_note, add_project, assign_lead, close_lead, correct_call, delete_project,
  log_call, reopen_lead, summary_of,
}
import ./architects
import ./history

with scenarios

fn found(client: TestClient, phrase: Phrase) -> List<Text> {
  client.send(Server.search.find(phrase)).hits.map(hit => {
    Writing { source, day: date, text, .. } = hit.newest
    "{hit.architect}'s {hit.name} has {hit.count}, {source.name} of {date}: {text}"
  })
}

fn names_found(client: TestClient, phrase: Phrase) -> List<Text> {
  client.send(Server.search.find(phrase)).hits.map(hit => copy hit.name)
}

const hall_note = "The plant room is over the stage."
const hall_call = "They may move the Plant Room, or split the plant room in two."
const court_note = "Plant rooms on the roof, 50% glazed."

data Book { pat: TestClient, ann: TestClient, bo: TestClient, hall: Text, court: Text, mill: Text }

// It's written during February, and is handed over on March 1, 2027.
fn written_book() -> Book {
  set_today("2027-02-10")
  (Firm { pat, ann, ann_id, hall }, bo) = (firm_with_a_lead(), consultant("bo"))
  court = add_project(bo, add_architect(bo, "Vega"), "Court")
  mill = add_project(ann, summary_of(ann, hall).architect_id, "Mill")
  assign_lead(pat, mill, ann_id)
  add_note(ann, hall, hall_note)
  set_today("2027-02-20")
  add_note(bo, court, court_note)
  set_today("2027-02-27")
  log_call(ann, hall, "2027-02-25", hall_call)
  log_call(ann, mill, "2027-02-15", "Asked about our fee.")
  close_lead(ann, mill, :lost, "Our fee was too high.")
  set_today("2027-03-01")
  Book { pat, ann, bo, hall, court, mill }
}

// Each of 25 projects gets a note, on the day in February that it's named after.
fn note_atriums() -> List<Text> {
  set_today("2027-02-01")
  pat = partner()
  studio = add_architect(pat, "Ito")
  var ids = List<Text>()
  for number in 1..=25 {
    set_today("2027-02-{number.zero_pad(2)}")
    id = add_project(pat, studio, "Tower {number}")
    add_note(pat, id, "An atrium.")
    ids.push(id)
  }

  ids
}

fn towers(newest: Int, oldest: Int) -> List<Text> {
  List.filled_by(newest - oldest + 1, i => "Tower {newest - i}")
}

test "each project is found once, with its count and its newest matching text" {
  play(() => {
    expect found(written_book().bo, " PLANT room ") == [
      "Holt's Hall has 2, call of 2027-02-25: {hall_call}",
      "Vega's Court has 1, note of 2027-02-20: {court_note}",
    ]
  })
}

test "a debrief is found by its consultant and the partners, until its lead is reopened" {
  play(() => {
    Book { pat, ann, bo, mill, .. } = written_book()
    for reader in [copy ann, copy pat] {
      expect found(reader, "fee")
        == ["Holt's Mill has 2, debrief of 2027-02-27: Our fee was too high."]
    }

    just_the_call = "Holt's Mill has 1, call of 2027-02-15: Asked about our fee."
    expect found(bo, "fee") == [copy just_the_call]
    expect bo.send(Server.search.find("too high")) == Found { total: 0, hits: [] }
    reopen_lead(pat, mill)
    for reader in [ann, pat] { expect found(reader, "fee") == [copy just_the_call] }
  })
}

test "a call goes by its corrected day" {
  play(() => {
    Book { ann, hall, .. } = written_book()
    correct_call(ann, hall, 0, from: "2027-02-25", to: "2027-02-05")
    expect found(ann, "plant room") == [
      "Vega's Court has 1, note of 2027-02-20: {court_note}",
      "Holt's Hall has 2, note of 2027-02-10: {hall_note}",
    ]
  })
}

test "on one day, projects go by name, and a project's texts by when they were saved" {
  play(() => {
    Book { ann, bo, hall, court, .. } = written_book()
    for id in [court, copy hall] { add_note(bo, id, "Plant room again.") }
    expect found(bo, "plant room") == [
      "Vega's Court has 2, note of 2027-03-01: Plant room again.",
      "Holt's Hall has 3, note of 2027-03-01: Plant room again.",
    ]

    log_call(ann, hall, "2027-03-01", "The plant room stays.")
    after_the_call = found(bo, "plant room")
    expect after_the_call == [
      "Vega's Court has 2, note of 2027-03-01: Plant room again.",
      "Holt's Hall has 4, call of 2027-03-01: The plant room stays.",
    ]

    // A correction doesn't count as saving that call again.
    correct_call(ann, hall, 0, from: "2027-02-25", to: "2027-03-01")
    expect found(bo, "plant room") == after_the_call
  })
}

test "a debrief is newer than what was saved before its lead last closed, and no more" {
  play(() => {
    Firm { pat, ann, hall, .. } = firm_with_a_lead()
    close_lead(ann, hall, :won, "A fair fee.")
    reopen_lead(pat, hall)
    add_note(ann, hall, "The fee is in doubt.")
    close_lead(ann, hall, :lost, "A high fee.")
    expect found(ann, "fee") == ["Holt's Hall has 2, debrief of 2027-03-01: A high fee."]
    add_note(ann, hall, "No fee after all.")
    expect found(ann, "fee") == ["Holt's Hall has 3, note of 2027-03-01: No fee after all."]
  })
}

test "ties go by the project's name and then the architect's, ignoring case" {
  play(() => {
    pat = partner()
    (vega, holt) = (add_architect(pat, "Vega"), add_architect(pat, "holt"))
    for (studio, name) in [
      (copy vega, "Mill"),
      (copy holt, "mill"),
      (vega, "barn"),
      (holt, "Court"),
    ] {
      add_note(pat, add_project(pat, studio, name), "An atrium.")
    }

    expect pat.send(Server.search.find("atrium")).hits.map(it => "{it.name}, {it.architect}")
      == ["barn, Vega", "Court, holt", "mill, holt", "Mill, Vega"]
  })
}

test "only the whole phrase matches, only in what people wrote, and nothing is saved" {
  play(() => {
    Book { pat, hall, court, mill, .. } = written_book()
    _ = pat.send(Server.architects.add(Practice { name: "Ito", notes: "They like an atrium." }))
    ids = [hall, court, mill]
    before = ids.map(id => pat.send(Server.history.list(id)))
    expect names_found(pat, "50%") == ["Court"] and names_found(pat, "ag") == ["Hall"]
    missing: List<Phrase> = [
      "room plant",
      "p.ant",
      "plant%",
      "Holt",
      "Court",
      "recorded the project",
      "lost",
      "atrium",
    ]
    for phrase in missing {
      expect pat.send(Server.search.find(phrase)) == Found { total: 0, hits: [] }
    }

    expect ids.map(id => pat.send(Server.history.list(id))) == before
  })
}

test "case is ignored in any alphabet, but accents aren't" {
  play(() => {
    Firm { ann, hall, .. } = firm_with_a_lead()
    add_note(ann, hall, "The cafe\u{301} on Lange Straße, and ΟΔΟΣ.")
    matching: List<Phrase> = ["CAFÉ", "STRASSE", "οδος", "\u{a0}lange\t"]
    for phrase in matching { expect names_found(ann, phrase) == ["Hall"] }
    expect names_found(ann, "cafe").is_empty()
  })
}

test "the server refuses a phrase that isn't 2 to 100 characters without its spaces" {
  play(() => {
    ann = consultant("ann")
    longest = "é".repeat(100)
    phrases = ["", "   ", " a ", "é", "{longest}a", "ab", "  {longest}  "]
    expect phrases.map(it => ann.post("/_calls/search/find", "\{\"phrase\":\"{it}\"}").status())
      == [400, 400, 400, 400, 400, 200, 200]
  })
}

test "a note's day is the firm's" {
  // Ten hours behind UTC, it's still February.
  play_with(["TZ=HST10"], () => {
    Firm { ann, hall, .. } = firm_with_a_lead()
    add_note(ann, hall, "An atrium.")
    expect found(ann, "atrium") == ["Holt's Hall has 1, note of 2027-02-28: An atrium."]
  })
}

test "the first 20 projects are sent, with the number found in all" {
  play(() => {
    ids = note_atriums()
    pat = written_book().pat
    expect pat.send(Server.search.find("atrium")).total == 25
    expect names_found(pat, "atrium") == towers(25, 6)
    delete_project(pat, ids[24])
    expect pat.send(Server.search.find("atrium")).total == 24
    expect names_found(pat, "atrium") == towers(24, 5)
  })
}

// ## Through the page

const box = "Search what was written"

fn search_in(tab: BrowserTab, phrase: Str) {
  tab.type(box, phrase)
  tab.click("Find")
}

fn how_many(tab: BrowserTab) -> List<Text> { tab.texts(css(".written [role=status]")) }

test "the page shows what was found, and still does after a look at a project" with test_tabs {
  play(() => {
    Book { bo, court, .. } = written_book()
    tab = bo.open_tab("/projects")
    expect how_many(tab).is_empty()
    search_in(tab, " PLANT room ")
    shown = tab.texts(css(".written li > *"))
    expect how_many(tab) == ["Found 2 projects for “PLANT room”."]
      and shown == [
        "Hall", "Holt · 2 matching texts", hall_call, "Call on Feb 25, 2027",
        "Court", "Vega · 1 matching text", court_note, "Note on Feb 20, 2027",
      ]

    tab.click(css(".written a", text: "Court"))
    expect tab.address() == "/projects/{court}"
    if each(true, false) { tab.back() } else { tab.click("Projects") }
    expect tab.value(box) == " PLANT room " and tab.texts(css(".written li > *")) == shown

    if each(true, false) { tab.click("Clear") } else { tab.type(box, "") }
    expect tab.value(box) == "" and how_many(tab).is_empty()
  })
}

test "the page shows a debrief only to those who may read it, and only while it stands"
    with test_tabs {
  play(() => {
    Book { pat, ann, bo, mill, .. } = written_book()
    (tab, colleague) = (ann.open_tab("/projects"), bo.open_tab("/projects"))
    search_in(tab, "fee")
    search_in(colleague, "fee")
    expect how_many(tab) == ["Found 1 project for “fee”."]
    expect tab.texts(css(".written li > *"))
      == ["Mill", "Holt · 2 matching texts", "Our fee was too high.", "Debrief on Feb 27, 2027"]
    just_the_call = colleague.texts(css(".written li > *"))
    expect just_the_call
      == ["Mill", "Holt · 1 matching text", "Asked about our fee.", "Call on Feb 15, 2027"]
    reopen_lead(pat, mill)
    expect becomes_true(5s, () => tab.texts(css(".written li > *")) == just_the_call)
  })
}

test "a phrase that's too short or too long is refused beside the box" with test_tabs {
  play(() => {
    tab = written_book().bo.open_tab("/projects")
    search_in(tab, "fee")
    search_in(tab, each("", "  ", " a ", "a".repeat(101)))
    expect tab.texts(css(".written .field .field-error"))
      == ["Enter a phrase of 2 to 100 characters."]
    expect how_many(tab).is_empty()

    longest = "a".repeat(100)
    search_in(tab, " {longest} ")
    expect how_many(tab) == ["Nothing was found for “{longest}”."]
    expect tab.count(css(".field-error")) == 0
  })
}

test "the two searches don't narrow each other" with test_tabs {
  play(() => {
    tab = written_book().bo.open_tab("/projects")
    search_in(tab, "plant room")
    expect tab.texts(css("tbody a")).sorted() == ["Court", "Hall", "Mill"]
    tab.type("Search", "mill")
    tab.click(css("button:not(th *)", text: "Lead"))
    tab.click("Lost")
    expect tab.texts(css("tbody a")) == ["Mill"]
    expect tab.texts(css(".written a")) == ["Hall", "Court"]
  })
}

test "the page says how many were found beyond the first 20" with test_tabs {
  play(() => {
    _ = note_atriums()
    tab = written_book().pat.open_tab("/projects")
    search_in(tab, "atrium")
    expect how_many(tab) == ["Found 25 projects for “atrium”. These are the first 20."]
    expect tab.texts(css(".written a")) == towers(25, 6)
    tab.click(css(".written a", text: "Tower 25"))
    tab.click("Delete project")
    tab.click("Delete")
    expect how_many(tab) == ["Found 24 projects for “atrium”. These are the first 20."]
    expect tab.texts(css(".written a")) == towers(24, 5)
  })
}

test "a search that can't reach the server says so, and can be tried again" with test_tabs {
  play(() => {
    tab = written_book().bo.open_tab("/projects")
    search_in(tab, "plant room")
    tab.set_network(:offline)
    search_in(tab, "fee")
    expect how_many(tab) == ["Searching…"] and tab.count(css(".written li")) == 0
    wait(1m)
    expect how_many(tab) == ["The server can't be reached. Please try again."]
    tab.set_network(:ok)
    tab.click("Find")
    expect becomes_true(10s, () => how_many(tab) == ["Found 1 project for “fee”."])
  })
}
