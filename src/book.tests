// Runs generated steps on the real server and on a plain model of NOTES.md, and compares them after
// each one. The model shares no code with the server, and counts days from March 1, 2027.
import calls
import server/scenarios { TestClient }
import ../share/lead { Outcome, Outreach }
import ../share/tally { Approach, Tally }
import ../share/timing { Milestone, MilestoneKind, Stage, days_between }
import ../support/accounts { disable, enable, id_of, invited, partner, signed_in }
import ../support/dates { day_at, text_or_blank }
import ../support/scenes { days_later, play }
import ../support/steps {
  add_architect, add_note, add_project, assign_lead, close_lead, correct_call, delete_project,
  edit_details, log_call, move_project, record_actual, record_word, reopen_lead, withdraw_word,
}
import ./call_list
import ./latest_word { Report }
import ./projects
import ./results { Group }
import ./search { Source }

type Who = pat | ann | bo
type Studio = holt | vega
type Offset = Int where -60 <= it <= 40
type Length = Int where 1 <= it <= 60
type Slot = Int where 0 <= it <= 2

// "Not yet", with or without a revised date.
data Said { revised: Offset? }

data Plan {
  studio: Studio,
  funding: Offset,
  length: Length,
  assignee: Who?,
  calls: [(Offset, Length?); 3],
  word: (MilestoneKind, Said)?,
}

type Deed =
  | complete(MilestoneKind, Offset)
  | uncomplete(MilestoneKind)
  | hear(MilestoneKind, Said)
  | withdraw(MilestoneKind)
  | call_and_hear(funding: Said?, layout: Said?)
  | move(Studio)
  | assign(Who?)
  | call(Offset, gap: Length?)
  | correct(call: Slot, Offset)
  | note
  | close(Outcome)
  | reopen
  | delete

type Step = work(Who, Slot, Deed) | oversee(Slot, Deed) | bo_leaves_or_returns | restart_next_day

// ## The model

data Dates { announced: Int, actual: Int? = none, heard_on: Int? = none, revised: Int? = none }

// Returns whether the word is allowed.
fn Dates.hear(edit self, said: Said, today: Int) -> Bool {
  if @actual is not none { return false }
  if said.revised is some(revised) {
    if revised <= today { return false }
    @revised = revised
  }

  @heard_on = today
  true
}

fn Dates.best(self, delay: Int) -> Int {
  if @actual is some(actual) { return actual }
  var estimate = @announced + delay
  if @revised is some(revised) {
    estimate = if revised > @announced { max(revised, estimate) } else { revised + delay }
  }

  if @heard_on is some(heard_on) and estimate <= heard_on { heard_on + 30 } else { estimate }
}

// `position` is how long the history was when it was saved.
data Written { source: Source, on: Int, position: Int, text: Text }

data Rung { on: Int, again: Int?, position: Int, text: Text = "" }

data Row {
  id: Text,
  name: Text,
  studio: Studio,
  funding: Dates,
  layout: Dates,
  assignee: Who? = none,
  outcome: Outcome? = none,
  calls: List<Rung> = [],
  notes: List<Written> = [],
  debrief: Written? = none,
  history_size: Int = 1,
}

fn Row.dates(self, kind: MilestoneKind) -> edit Dates {
  if kind is :funding { @funding } else { @layout }
}

// What the next note or call says. Every third one is on another subject.
fn Row.next_text(self) -> Text {
  if @history_size % 3 == 0 { "Roof {@history_size}" } else { "And WHY {@history_size}?" }
}

data Model { rows: List<Row> = [], today: Int = 0, has_bo_left: Bool = false }

// Returns whether the deed is allowed.
fn Model.apply(edit self, who: Who, at: Int, deed: Deed) -> Bool {
  var row = @rows[at]
  (is_partner, is_open) = (who is :pat, row.outcome is none)
  may_work = is_open and (is_partner or row.assignee == who)
  (position, text) = (row.history_size, row.next_text())
  var entries: Int? = none  // Word leaves an entry even if it changes nothing.
  match deed {
    :complete(:funding, on) if on <= @today => row.funding.actual = on
    :complete(:layout, on) if on <= @today => row.layout.actual = on
    :uncomplete(kind) => row.dates(kind).actual = none
    :hear(kind, said) => {
      if not row.dates(kind).hear(said, @today) { return false }
      entries = 1
    }
    :withdraw(kind) if row.dates(kind).heard_on is not none => {
      row.dates(kind).heard_on = none
      row.dates(kind).revised = none
    }
    :call_and_hear(funding, layout) if may_work => {
      if funding is some(said) and not row.funding.hear(said, @today) { return false }
      if layout is some(said) and not row.layout.hear(said, @today) { return false }
      row.calls.push(Rung { on: -4, again: none, position })
      entries = 1 + [funding, layout].count(it => it is not none)
    }
    :move(studio) => row.studio = studio
    :assign(to) if is_partner and is_open and not (to == :bo and @has_bo_left) => row.assignee = to
    :call(on, gap) if may_work and on <= @today =>
      row.calls.push(Rung { on, again: gap.map(days => on + days), position, text })
    :correct(call, on) if (may_work or is_partner) and on <= @today => {
      if row.calls[call].again is some(again) and again <= on { return false }
      row.calls[call].on = on
    }
    :note => row.notes.push(Written { source: :note, on: @today, position, text })
    :close(outcome) if may_work => {
      row.outcome = outcome
      row.debrief = Written {
        source: :debrief,
        on: @today,
        position,
        text: "Why it was {outcome.name}",
      }
    }
    :reopen if is_partner and not is_open => (row.outcome, row.debrief) = (none, none)
    :delete if is_partner and is_open => {
      _ = @rows.remove(at)
      return true
    }
    else => return false
  }

  row.history_size += entries else if row != @rows[at] { 1 } else { 0 }
  @rows[at] = row
  true
}

fn Model.take_back_leads(edit self) {
  for edit row in @rows {
    if @has_bo_left and row.assignee == :bo and row.outcome is none {
      row.assignee = none
      row.history_size += 1
    }
  }
}

fn Model.typical_delay(self, studio: Studio) -> Int? {
  var delays = List<Int>()
  for row in @rows.filter(it => it.studio == studio) {
    for dates in [row.funding, row.layout] {
      if dates.actual is some(actual) { delays.push(actual - dates.announced) }
    }
  }

  delays.sort()
  while delays.size > 2 { delays = delays[1..delays.size - 1].map(it => it) }
  if delays.is_empty() { none } else { delays.sum().floor_div(delays.size) }
}

fn Model.window(self, row: Row) -> (Int, Int) {
  delay = @typical_delay(row.studio) else 0
  (row.funding.best(delay), row.layout.best(delay))
}

fn Model.stage(self, row: Row) -> Stage {
  (opens, closes) = @window(row)
  if row.layout.actual is not none { return :fixed }
  if opens <= closes < @today { return :lapsed }
  if opens > @today {
    return if opens > @today + 30 { :early } else { :opening }
  }

  if closes < opens { return :needs_date }
  if closes > @today + 30 { :open } else { :closing }
}

fn Model.approach(self, row: Row) -> Approach {
  (opens, closes) = @window(row)
  first = row.calls.map(it => it.on).min() else return :not_called
  if row.layout.actual is none and closes < opens {
    return if first >= opens { :in_window } else { :before_window }
  }

  if first > closes { :after_window } else if first >= opens { :in_window } else { :before_window }
}

// The sort is stable, so of two calls on one day, the one that was logged later comes last.
fn Row.outreach(self) -> Outreach? {
  in_order = @calls.sorted_by(it => it.on)
  (first, latest) = (try in_order.first(), try in_order.last())
  Outreach {
    first: day_at(first.on),
    last: day_at(latest.on),
    again: latest.again.map(on => day_at(on)),
  }
}

// The texts that `who` finds by searching for "why", with the newest last.
fn Row.whys(self, who: Who) -> List<Written> {
  var all = @notes
    + @calls.map(it => Written { source: :call, on: it.on, position: it.position, text: it.text })
  if @debrief is some(debrief) and (who is :pat or @assignee == who) { all.push(debrief) }
  all.filter(it => it.text.lower_ascii().contains("why")).sorted_by(it => (it.on, it.position))
}

// The closed leads of each group that has any.
fn Model.tallies(self, label_of: fn(Row) -> Text) -> Map<Text, Tally> {
  var found = Map<Text, Tally>()
  for row in @rows {
    outcome = row.outcome else continue
    edit tally = found.get_or_insert(label_of(row), Tally { won: 0, lost: 0, too_late: 0 })
    match outcome {
      :won => tally.won += 1
      :lost => tally.lost += 1
      :too_late => tally.too_late += 1
    }
  }

  found
}

// ## The server

// These lists are in the order of Who and of Studio.
data Office { clients: List<TestClient>, people: List<Text>, studios: List<Text> }

fn report_of(said: Said) -> Report { Report { revised: said.revised.map(it => day_at(it)) } }

fn name_of(who: Who) -> Text {
  if who is :pat { "Partner" } else { who.name }
}

fn Office.send(self, who: Who, row: Row, deed: Deed) {
  (client, id) = (@clients[Int(who)], row.id)
  match deed {
    :complete(kind, on) => record_actual(client, id, kind, "{day_at(on)}")
    :uncomplete(:funding) => edit_details(client, id, it => { it.schedule.funding.actual = none })
    :uncomplete(:layout) => edit_details(client, id, it => { it.schedule.layout.actual = none })
    :hear(kind, said) =>
      record_word(client, id, kind, text_or_blank(said.revised.map(on => day_at(on))))
    :withdraw(kind) => withdraw_word(client, id, kind)
    :call_and_hear(funding, layout) => log_call(
      client,
      id,
      "{day_at(-4)}",
      funding: funding.map(report_of),
      layout: layout.map(report_of),
    )
    :move(studio) => move_project(client, id, @studios[Int(studio)])
    :assign(to) => assign_lead(client, id, to.map(it => @people[Int(it)]))
    :call(on, gap) => {
      again = text_or_blank(gap.map(days => day_at(on + days)))
      log_call(client, id, "{day_at(on)}", row.next_text(), again)
    }
    :correct(call, on) =>
      correct_call(client, id, call, "{day_at(row.calls[call].on)}", "{day_at(on)}")
    :note => add_note(client, id, row.next_text())
    :close(outcome) => close_lead(client, id, outcome, "Why it was {outcome.name}")
    :reopen => reopen_lead(client, id)
    :delete => delete_project(client, id)
  }
}

fn try_in_both(office: Office, edit model: Model, who: Who, slot: Slot, deed: Deed) {
  row = copy (model.rows.get(slot) else return)
  if deed is :correct(call, _) and call >= row.calls.size { return }
  if who is :bo and model.has_bo_left {
    expect office.send(who, row, deed) fails e and e.kind is :signed_out
  } else if model.apply(who, slot, deed) {
    office.send(who, row, deed)
  } else {
    expect office.send(who, row, deed) fails e and e.kind is :forbidden | :invalid
  }
}

fn compare_projects(office: Office, model: Model) {
  for row in model.rows {
    found = office.clients[Int(Who.ann)].send(Server.projects.one(row.id))
    Forecast { opens, closes, stage } = found.summary.forecast
    expect found.summary.record.typical_delay == model.typical_delay(row.studio)
    expect (opens.day, closes.day) == (day_at(model.window(row).0), day_at(model.window(row).1))
    expect stage == model.stage(row)
    expect found.summary.architect == row.studio.name
    expect found.summary.consultant == row.assignee.map(name_of)
    expect found.summary.outreach == row.outreach()
    for kind in MilestoneKind.all {
      (word, dates) = (found.summary.word.about(kind), row.dates(kind))
      expect word?.day == dates.heard_on.map(on => day_at(on))
        and word?.revised == dates.revised.map(on => day_at(on))
    }

    expect found.history_size == row.history_size

    debrief = row.outcome.map(outcome => "Why it was {outcome.name}")
    expect found.debrief == if row.assignee == :ann { debrief } else { none }
  }
}

fn compare_lists(pat: TestClient, model: Model) {
  live = model.rows.filter(
    it => it.outcome is none
      and (it.assignee is not none or it.layout.actual is none or not it.calls.is_empty())
  )
  expect pat.send(Server.call_list.get()).leads.map(it => it.id).sorted()
    == live.map(it => it.id).sorted()

  report = pat.send(Server.results.get(none))
  expect tallies(report.by_approach) == model.tallies(it => model.approach(it).label)
  expect tallies(report.by_architect) == model.tallies(it => it.studio.name)
  expect tallies(report.by_consultant)
    == model.tallies(it => it.assignee.map(name_of) else "Unassigned")
}

fn compare_search(office: Office, model: Model, who: Who) {
  var expected = model.rows.filter_map(row => {
    whys = row.whys(who)
    newest = try whys.last()
    (copy row.name, whys.size, newest.source, newest.on, copy newest.text)
  })

  expected.sort_by(((name, _, _, on, _)) => (-on, name[..]))
  found = office.clients[Int(who)].send(Server.search.find("why"))
  expect found.total == expected.size
  expect found.hits.map(
    it => (
      it.name,
      it.count,
      it.newest.source,
      days_between(day_at(0), it.newest.day),
      it.newest.text,
    )
  ) == expected
}

fn tallies(groups: [Group]) -> Map<Text, Tally> {
  Map.of(groups.filter(it => it.tally.total() > 0), it => (it.label, it.tally))
}

// A step can take a day, and nobody's session lasts for 30.
test "the server agrees with a plain model of the book" (plans: [Plan; 3], steps: [Step; 29])
    with scenarios {
  set_time_limit(5m)
  play(() => {
    (pat, (ann, ann_id), (bo, bo_id)) = (partner(), invited("ann"), invited("bo"))
    var office = Office {
      clients: [copy pat, ann, bo],
      people: [id_of(pat, "pat"), ann_id, copy bo_id],
      studios: Studio.all.map(studio => add_architect(pat, studio.name)),
    }

    var model = Model {}
    for slot, plan in plans {
      (funding, layout) =
        (Dates { announced: plan.funding }, Dates { announced: plan.funding + plan.length })
      id = add_project(
        pat,
        office.studios[Int(plan.studio)],
        "Project {slot}",
        Milestone { announced: day_at(funding.announced) },
        Milestone { announced: day_at(layout.announced) },
      )
      model.rows.push(Row { id, name: "Project {slot}", studio: plan.studio, funding, layout })
      try_in_both(office, edit model, :pat, slot, :assign(plan.assignee))
      for (on, gap) in plan.calls { try_in_both(office, edit model, :pat, slot, :call(on, gap)) }
      if plan.word is some((kind, said)) {
        try_in_both(office, edit model, :ann, slot, :hear(kind, said))
      }
    }

    for step in steps {
      match step {
        :work(who, slot, deed) => try_in_both(office, edit model, who, slot, deed)
        :oversee(slot, deed) => try_in_both(office, edit model, :pat, slot, deed)
        :bo_leaves_or_returns => {
          model.has_bo_left = not model.has_bo_left
          if model.has_bo_left {
            disable(pat, bo_id)
          } else {
            enable(pat, bo_id)
            office.clients[Int(Who.bo)] = signed_in("bo")
          }
        }
        :restart_next_day => {
          days_later(1)
          model.today += 1
        }
      }

      model.take_back_leads()
      compare_projects(office, model)
      compare_lists(pat, model)
      for who in [Who.pat, Who.ann] { compare_search(office, model, who) }
    }
  })
}
