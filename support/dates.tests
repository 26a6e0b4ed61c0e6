// Dates for tests, which write them as text, such as "2027-03-01".
import time { Date }
import ../share/timing { Day, Milestone }

pub fn day(text: Str) -> Day {
  Day.of(Date.parse(text) else panic("not a date")) else panic("out of range")
}

// A blank means no date, as it does in a form.
pub fn day_or_none(text: Str) -> Day? {
  if text == "" { none } else { day(text) }
}

pub fn text_or_blank(date: Day?) -> Text { date.map(it => "{it}") else "" }

pub fn milestone(announced: Str, actual: Str = "") -> Milestone {
  Milestone { announced: day_or_none(announced), actual: day_or_none(actual) }
}

// The day that's this many days after `from`. Every scene starts on the default.
pub fn day_at(offset: Int, from: Str = "2027-03-01") -> Day {
  Day.of(day(from).plus_days(offset) else never) else panic("out of range")
}
