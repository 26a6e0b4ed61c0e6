import test_tabs { css }
import server/scenarios { wait }
import ../support/accounts { consultant, partner }
import ../support/dates { milestone }
import ../support/scenes { placement, play }
import ../support/steps { add_architect, add_project }

with scenarios

test "an architect is recorded once, however the name is typed" with test_tabs {
  play(() => {
    tab = consultant("ann").open_tab("/architects")
    expect tab.is_visible("No architects have been recorded yet.")
    for name in ["Holt Studio", " holt STUDIO "] {
      tab.click("Add architect")
      tab.type("Practice", name)
      tab.click("Add to the book")
    }

    expect tab.is_visible("Holt Studio is already in the book.")
    expect tab.texts(css("tbody a")) == ["Holt Studio"]
  })
}

test "the list shows each architect's median delay, and what it rests on" with test_tabs {
  play(() => {
    ann = consultant("ann")
    (vega, holt) = (add_architect(ann, "Vega"), add_architect(ann, "Holt"))
    (late_by_10, late_by_20) =
      (milestone("2026-01-01", "2026-01-11"), milestone("2026-05-01", "2026-05-21"))
    _ = add_project(ann, holt, "Hall", funding: late_by_10, layout: late_by_20)
    _ = add_project(ann, holt, "Inn", funding: milestone("2026-01-01", "2026-12-31"))
    _ = add_project(ann, vega, "Clinic")

    tab = ann.open_tab("/architects")
    expect tab.texts(css("tbody a")) == ["Holt", "Vega"]
    expect tab.texts(css("tbody td:not(:first-child)"))
      == ["20 days late", "3", "2", "No history yet", "0", "1"]
  })
}

test "an architect's screen draws each completed milestone against the median" with test_tabs {
  play(() => {
    ann = consultant("ann")
    holt = add_architect(ann, "Holt")
    tab = ann.open_tab("/architects/{holt}")
    expect tab.is_visible("No history yet") and tab.count(css(".slip")) == 0

    (early_by_20, late_by_80) =
      (milestone("2026-01-21", "2026-01-01"), milestone("2026-03-01", "2026-05-20"))
    _ = add_project(ann, holt, "Hall", funding: early_by_20, layout: late_by_80)
    _ = add_project(ann, holt, "Inn", funding: milestone("2026-02-01", "2026-02-11"))
    _ = add_project(ann, add_architect(ann, "Vega"), "Clinic", funding: late_by_80)
    tab.reload()
    expect tab.is_visible("Usually 10 days late, over 3 milestones")
    expect tab.texts(css(".slip a")) == ["Hall", "Inn", "Hall"]
    expect tab.texts(css(".slip .delay")) == ["80 days late", "10 days late", "20 days early"]
    expect tab.texts(css("tbody a")) == ["Inn", "Hall"]

    // The scale runs from 20 days early to 80 days late.
    expect placement(tab, ".slip:nth-child(2) .bar") == [20.0, 70.0]
    expect placement(tab, ".slip:nth-child(3) .bar") == [0.0, 80.0]
    expect placement(tab, ".slip:nth-child(1) .median") == [30.0]
  })
}

test "two people edit an architect at once, and both changes are kept" with test_tabs {
  play(() => {
    (ann, bo) = (consultant("ann"), consultant("bo"))
    (holt, _) = (add_architect(ann, "Holt"), add_architect(ann, "Vega"))
    (first, second) = (ann.open_tab("/architects/{holt}"), bo.open_tab("/architects/{holt}"))
    first.click("Edit")
    second.click("Edit")
    first.type("Phone", "+44 113 496 0102")
    second.type("Email", "studio@holt.example")
    second.type("Practice", "vega")
    first.click("Save")
    wait(5s)

    // The first press is stopped, to show what Ann has changed.
    second.click("Save")
    second.click("Save")
    expect second.is_visible("Vega is already in the book.")
    second.type("Practice", "Holt")
    second.click("Save")
    expect second.texts(css(".contact li")) == ["+44 113 496 0102", "studio@holt.example"]
    expect second.attribute("+44 113 496 0102", "href") == "tel:+441134960102"
  })
}

// ## Phone links

// Returns where the number leads on a project's screen, which has to show it as it was typed.
fn phone_link(phone: Str) -> Text? {
  pat = partner()
  holt = pat.send(Server.architects.add(Practice { name: "Holt", phone }))
  tab = pat.open_tab("/projects/{add_project(pat, holt, "Hall")}")
  expect tab.texts(css(".contact li")).join("") == phone
  if tab.count(css(".contact a")) == 0 { none } else { tab.attribute(css(".contact a"), "href") }
}

test "a phone number is shown as it was typed, and its link dials just the number" with test_tabs {
  (phone, link) = each(
    ("+44 (0)113 496 0102", some("tel:+441134960102")),
    ("(0113) 496-0102", some("tel:01134960102")),
    ("0113 496 0102 ext. 23", some("tel:01134960102")),
    ("0113 496 0102 / 0113 496 0103", some("tel:01134960102")),
    ("(+44) (0)113 496 0102", some("tel:+441134960102")),
    ("０１１３ 496 0102", some("tel:01134960102")),
    ("Ask at reception", none),
  )

  play(() => { expect phone_link(phone) == link.map(it => Text(it)) })
}

type Digit = Int where 0 <= it <= 9

table Spacing | text: Str {
  together    | ""
  space       | " "
  hyphen      | "-"
  dot         | "."
  bracket     | ") "
  plus        | "+"
  hidden      | "\u{202C}"
}

table Ending | text: Str {
  nothing    | ""
  extension  | "x23"
  russian    | "доб. 23"
  pause      | ",23"
  second     | "/ +44 496"
  hash       | "#23"
}

// `(0)` is written before the digit at `trunk_at`, if there's one there.
test "however a number is written out, its link has the digits that it was made from" (
  is_international: Bool,
  digits: [(Digit?, Spacing); 6],
  trunk_at: Digit,
  ending: Ending,
) with test_tabs {
  var phone = if is_international { "+" } else { "" }, wanted = ""
  for i, (drawn, spacing) in digits {
    digit = drawn else continue
    if i == trunk_at {
      phone += "(0)"
      if not is_international { wanted += "0" }
    }

    phone += "{digit}{spacing.text}"
    wanted += "{digit}"
  }

  link = if wanted == "" {
    none
  } else {
    some("tel:{if is_international { "+" } else { "" }}{wanted}")
  }

  play(() => { expect phone_link("{phone}{ending.text}".trim()) == link })
}
