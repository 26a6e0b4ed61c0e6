// A stretch of the calendar, on which days are placed as percentages.
import time { Date }
import ../../share/timing { days_between }

// Both ends are the first of a month, and `last` is later.
pub type Axis { first: Date, last: Date }

// A year that starts three months back, so that most of it is still to come.
pub fn year_around(today: Date) -> Axis {
  Axis { first: month_start(today, -3), last: month_start(today, 9) }
}

// The whole months that have `today` and all of `days` in them.
pub fn covering(today: Date, days: [Date]) -> Axis {
  (earliest, latest) = (min(today, days.min() else today), max(today, days.max() else today))
  Axis { first: month_start(earliest, 0), last: month_start(latest, 1) }
}

fn month_start(day: Date, months_later: Int) -> Date {
  day.with_day(1).plus_months(months_later) else panic("the book's dates are far from the limits")
}

pub fn Axis.has(self, day: Date) -> Bool { @first <= day <= @last }

// A day that's off the axis goes at the nearer end.
pub fn Axis.percent(self, day: Date) -> F64 {
  length = days_between(@first, @last)
  100.0 * F64(days_between(@first, day).clamp(0, length)) / F64(length)
}

// At most six months to label, evenly spaced.
pub fn Axis.ticks(self) -> List<Date> {
  months = @first.months_until(@last)
  step = months.ceil_div(6)
  List.filled_by(months.ceil_div(step), i => month_start(@first, i * step))
}

test "an axis covers its days, however few or far apart they are" {
  (today, far) = (Date.of(2027, 4, 16) else never, Date.of(2100, 12, 31) else never)
  expect covering(today, []).percent(today) == 50.0
  expect covering(today, []).ticks().map(tick => "{tick}") == ["2027-04-01"]
  expect covering(today, [far]).ticks().size == 6 and covering(today, [far]).percent(far) < 100.0
  expect year_around(today).percent(far) == 100.0
  expect covering(today, [far]).has(far) and not year_around(today).has(far)
}
