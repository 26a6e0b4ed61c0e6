// Architects, and projects of one architect, whose names only differ in ways that don't show.
import calls { CallError, Edit, Seen }
import tasks
import test_tabs { css }
import server/scenarios { TestClient }
import ../share/practice { Practice }
import ../share/texts { Name }
import ../support/accounts { consultant, partner }
import ../support/dates { day }
import ../support/firms { SmallFirm, firm_with_a_finished_project }
import ../support/scenes { play, play_book_with_twins, refusals }
import ../support/spellings { Spelling, Wanted, blank_refusal }
import ../support/steps {
  add_architect, add_project, edit_details, move_project, rename_architect, summary_of,
}
import ./architects
import ./people
import ./projects { Details }

with scenarios

const blank = "\u{200B}"

fn architect_names(client: TestClient) -> List<Text> {
  client.send(Server.architects.list()).map(it => it.name)
}

test "an architect isn't added again, or given another's name, with other spaces or hidden marks" {
  play(() => {
    ann = consultant("ann")
    (holt, vega) = (add_architect(ann, "Holt & Co"), add_architect(ann, "Vega"))
    refusal = "Holt & Co is already in the book."
    for name in [
      "Holt&Co",
      "Holt  & Co",
      "Holt\u{A0}& Co",
      "Ho\u{AD}lt & Co",
      "Holt\u{200B} & Co",
    ] {
      expect add_architect(ann, name) fails e and e.message == refusal
      expect rename_architect(ann, vega, name) fails e and e.message == refusal
    }

    _ = add_architect(ann, "Holt and Co")
    rename_architect(ann, holt, "HOLT & CO")
    expect architect_names(ann) == ["HOLT & CO", "Holt and Co", "Vega"]
  })
}

test "an architect doesn't get a project again with other spaces, even by a move" {
  play(() => {
    ann = consultant("ann")
    (holt, vega) = (add_architect(ann, "Holt & Co"), add_architect(ann, "Vega"))
    _ = add_project(ann, holt, "Town Hall")
    refusal = "This architect's Town Hall is already in the book."
    expect add_project(ann, holt, "Town  Hall") fails e and e.message == refusal
    vegas = add_project(ann, vega, "Town  Hall")
    expect move_project(ann, vegas, holt) fails e and e.message == refusal
  })
}

test "no architect or project is given a name with nothing visible in it" with test_tabs {
  play(() => {
    ann = consultant("ann")
    tab = ann.open_tab("/architects")
    tab.click("Add architect")
    tab.type("Practice", blank)
    tab.click("Add to the book")
    expect tab.texts(css(".field .field-error")) == [blank_refusal]

    tab.visit("/projects/{add_project(ann, add_architect(ann, "Vega"), "Court")}/edit")
    tab.type("Project", blank)
    tab.click("Save project")
    expect tab.texts(css(".field .field-error")) == [blank_refusal]
    expect add_project(ann, add_architect(ann, "Holt"), blank) fails e
      and e.message == blank_refusal
  })
}

test "a project is refused for its name before its dates" with test_tabs {
  play(() => {
    SmallFirm { ann, holt, .. } = firm_with_a_finished_project()
    tab = ann.open_tab("/projects/new?architect={holt}")
    tab.type("Project", "H all")
    tab.type("Funding announced for", "2027-06-01")
    tab.type("Layout announced for", "2027-05-01")
    tab.click("Save project")
    expect refusals(tab) == ["Project", "This architect's Hall is already in the book."]
    tab.type("Project", "Inn")
    tab.click("Save project")
    expect refusals(tab) == ["Layout announced for", "Enter a date after the funding."]
  })
}

test "architects are listed word by word, though spaces don't count in comparing them" {
  play(() => {
    ann = consultant("ann")
    for name in ["Dean", "de Vries", "Cole"] { _ = add_architect(ann, name) }
    expect architect_names(ann) == ["Cole", "de Vries", "Dean"]
  })
}

test "of several changes that would make twins at the same moment, one stands" {
  play(() => {
    simulate(only: [], () => {
      (pat, ann) = (partner(), consultant("ann"))
      (holt, vega) = (add_architect(ann, "Holt"), add_architect(ann, "Vega"))
      was = ann.send(Server.projects.one(add_project(ann, vega, "Town Hall")))
      moved = Details { ..was.details, architect_id: holt }
      renaming = Edit.of(Practice { name: "Vega" }, Practice { name: "ZedLee" })
      replies = tasks.map_index(4, i => match i {
        0 => ann.post_call(Server.architects.add(Practice { name: "Zed Lee" }))
        1 => pat.post_call(Server.architects.update(vega, renaming))
        2 => ann.post_call(Server.projects.add(Details { ..moved, name: "TownHall" }))
        else => pat.post_call(Server.projects.update(was.summary.id, Edit.of(was.details, moved)))
      })

      holts = ann.send(Server.architects.one(holt)).projects.map(it => it.name)
      stands = ["Zed Lee", "ZedLee", "TownHall", "Town Hall"].map(
        name => architect_names(ann).has(name) or holts.has(name)
      )
      expect stands[0] != stands[1] and stands[2] != stands[3]
      expect replies.map(reply => reply.status() == 200) == stands
    })
  })
}

type Slot = Int where 0 <= it <= 2

// A spelling of none has nothing visible in it. A slot that's past the end adds a row.
type NameStep = architect(Slot, Spelling?) | project(Slot, architect: Slot, Spelling?)

// `owner` is a project's architect's id, and is "" for an architect.
data Named { id: Text, owner: Text, wanted: Wanted, name: Text }

// Saves the name, and expects that to work just if no other row of that owner has it.
fn try_name(
  edit rows: List<Named>,
  slot: Slot,
  owner: Str,
  spelling: Spelling?,
  save: fn(Text?, Name) -> Text fails CallError,
) {
  id = rows.get(slot).map(it => copy it.id)
  typed = spelling else {
    expect save(id, "\u{2060} \u{AD}") fails e and e.message == blank_refusal
    return
  }

  if rows.any(it => id != it.id and it.owner == owner and it.wanted == typed.wanted) {
    expect save(id, typed.text()) fails e and e.message.ends_with("is already in the book.")
    return
  }

  row = Named { id: save(id, typed.text()), owner, wanted: typed.wanted, name: typed.text() }
  if id is none { rows.push(row) } else { rows[slot] = row }
}

test "a name is accepted just if it can be seen and makes no twin" (steps: [NameStep; 24]) {
  set_time_limit(2m)
  play(() => {
    pat = partner()
    var studios = List<Named>(), jobs = List<Named>()
    for step in steps {
      match step {
        :architect(slot, spelling) => try_name(edit studios, slot, "", spelling, (known, name) => {
          id = known else return add_architect(pat, name)
          rename_architect(pat, id, name)
          id
        })
        :project(slot, architect, spelling) if not studios.is_empty() => {
          owner = studios[architect % studios.size].id
          try_name(edit jobs, slot, owner, spelling, (known, name) => {
            id = known else return add_project(pat, owner, name)
            edit_details(pat, id, it => { (it.architect_id, it.name) = (owner, name) })
            id
          })
        }
        else => continue
      }

      expect architect_names(pat).sorted() == studios.map(it => it.name).sorted()
      expect pat.send(Server.projects.list()).map(it => (it.architect_id, it.name)).sorted()
        == jobs.map(it => (it.owner, it.name)).sorted()
    }
  })
}

// ## A book that already has such names

fn architect_id(client: TestClient, name: Str) -> Text {
  copy (client.send(Server.architects.list()).first_where(it => it.name == name) else never).id
}

fn project_id(client: TestClient, name: Str) -> Text {
  copy (client.send(Server.projects.list()).first_where(it => it.name == name) else never).id
}

test "a book with twins and blank names opens with the estimates that it had" {
  play_book_with_twins(() => {
    shown = partner().send(Server.projects.list())
    expect shown.map(it => "{it.name}: {it.forecast.opens.day} to {it.forecast.closes.day}") == [
      "Town Hall: 2026-08-30 to 2027-06-30",
      "Town\u{A0}Hall: 2027-07-30 to 2027-10-30",
      "Mill: 2027-04-01 to 2027-09-01",
      "{blank}: 2027-06-01 to 2027-12-01",
    ]
    expect partner().send(Server.people.list()).map(it => it.name) == [blank, "Partner"]
  })
}

test "such a name stops no other edit, and its form changes nothing else" with test_tabs {
  play_book_with_twins(() => {
    ann = consultant("ann")
    for name in ["Holt & Co", "Holt  & Co", blank] {
      id = architect_id(ann, name)
      tab = ann.open_tab("/architects/{id}")
      tab.click("Edit")
      tab.type("Phone", "0113 496 0102")
      tab.click("Save")
      expect ann.send(Server.architects.one(id)).practice
        == Practice { name, phone: "0113 496 0102" }
    }

    for name in ["Town Hall", "Town\u{A0}Hall", "Mill", blank] {
      id = project_id(ann, name)
      var wanted = ann.send(Server.projects.one(id)).details
      wanted.schedule.layout.announced = day("2028-01-10")
      tab = ann.open_tab("/projects/{id}/edit")
      tab.type("Layout announced for", "2028-01-10")
      tab.click("Save project")
      expect ann.send(Server.projects.one(id)).details == wanted
    }

    move_project(ann, project_id(ann, blank), architect_id(ann, "Vega"))
  })
}

test "twins get no third, and aren't respelled or moved into being twins again" {
  play_book_with_twins(() => {
    ann = consultant("ann")
    (second, vega) = (architect_id(ann, "Holt  & Co"), architect_id(ann, "Vega"))
    expect add_architect(ann, "Holt&Co") fails e and e.message.contains("already in the book")
    expect rename_architect(ann, second, "HOLT  & CO") fails e
      and e.message == "Holt & Co is already in the book."

    move_project(ann, project_id(ann, "Town Hall"), vega)
    expect move_project(ann, project_id(ann, "Town\u{A0}Hall"), vega) fails e
      and e.message == "This architect's Town Hall is already in the book."
  })
}

test "a twin's project is moved to the first, and a partner then deletes the twin" with test_tabs {
  play_book_with_twins(() => {
    (pat, ann) = (partner(), consultant("ann"))
    (second, mill) = (architect_id(ann, "Holt  & Co"), project_id(ann, "Mill"))
    tab = ann.open_tab("/projects/{mill}/edit")
    tab.type("Architect", "Holt")
    expect tab.texts(css("[role=option]")) == ["Holt & Co", "Holt & Co"]
    tab.click(css("[role=option]:last-child"))
    expect tab.is_visible("Usually 90 days late")
    tab.click("Save project")
    expect summary_of(ann, mill).architect_id == architect_id(ann, "Holt & Co")
    expect tab.texts(css(".milestone .date")) == ["Jun 30, 2027", "Nov 30, 2027"]

    pat.send(Server.architects.delete(second, Seen.of(Practice { name: "Holt  & Co" })))
    expect architect_names(ann) == ["Holt & Co", "Vega", blank]
  })
}
