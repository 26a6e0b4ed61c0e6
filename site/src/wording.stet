// How delays and windows are put into words.
import locale
import time { Date }
import ../../share/lead { Outreach }
import ../../share/timing { Forecast, LatestWord, Stage, TrackRecord, Word, days_between }

pub fn days(count: Int) -> Text { count.with_noun("day", "days") }

pub fn lateness(delay: Int) -> Text {
  if delay == 0 { return "on time" }
  if delay > 0 { "{days(delay)} late" } else { "{days(-delay)} early" }
}

pub fn habit(record: TrackRecord) -> Text {
  delay = record.typical_delay else return "No history yet"
  "Usually {lateness(delay)}"
}

pub fn habit_and_basis(record: TrackRecord) -> Text {
  if record.completed == 0 { return habit(record) }
  "{habit(record)}, over {record.completed.with_noun("milestone", "milestones")}"
}

expect habit(TrackRecord {}) == "No history yet"
expect habit(TrackRecord { completed: 1, typical_delay: 0 }) == "Usually on time"
expect habit(TrackRecord { completed: 1, typical_delay: -1 }) == "Usually 1 day early"

pub table stage_label(stage: Stage) -> Str {
  :closing    => "Closing soon"
  :needs_date => "Needs a new date"
  :open       => "In the window"
  :opening    => "Opening soon"
  :lapsed     => "Probably fixed"
  :early      => "Too early"
  :fixed      => "Layout fixed"
}

pub fn said(word: Word) -> Text {
  revised = word.revised else return "not yet"
  "not yet, revised to {locale.date(revised)}"
}

pub const only_a_guess = "That's only a guess at when to ask again."
pub const out_of_date = "That's before the funding, so it can't be trusted. Ask for a new date."

// Says what happens next to the window, and never words an estimate as a fact.
pub fn countdown(forecast: Forecast, today: Date) -> Text {
  (to_open, to_close) =
    (days_between(today, forecast.opens.day), days_between(today, forecast.closes.day))
  match forecast.stage {
    :early | :opening => "Opens in about {days(to_open)}"
    :open | :closing if to_close == 0 => "May close today"
    :open | :closing => "About {days(to_close)} left"
    :needs_date if forecast.opens.is_actual => "Funded {ago(forecast.opens.day, today)}"
    :needs_date => "Probably funded {ago(forecast.opens.day, today)}"
    :lapsed => "May have closed {days(-to_close)} ago"
    :fixed => "Fixed on {locale.date(forecast.closes.day)}"
  }
}

pub fn call_status(outreach: Outreach?, today: Date) -> Text {
  so_far = outreach else return "Not called yet"
  if so_far.again is some(again) {
    overdue = days_between(again, today)
    if overdue == 0 { return "Call back today" }
    return if overdue > 0 {
      "Call back: {days(overdue)} overdue"
    } else {
      "Call back in {days(-overdue)}"
    }
  }

  "Called {ago(so_far.last, today)}"
}

pub fn last_heard(word: LatestWord, today: Date) -> Text? {
  latest = try [word.funding, word.layout].filter_map(it => it?.day).max()
  "Word heard {ago(latest, today)}"
}

fn ago(day: Date, today: Date) -> Text {
  since = days_between(day, today)
  if since <= 0 { "today" } else { "{days(since)} ago" }
}
