// Counting how leads ended, and judging when they were first called.
import time { Date }
import ./lead { Outcome }
import ./timing { Forecast, is_out_of_date }

pub data Tally { won: Size, lost: Size, too_late: Size }

pub fn Tally.of(outcomes: [Outcome]) -> Tally {
  Tally {
    won: outcomes.count(it => it is :won),
    lost: outcomes.count(it => it is :lost),
    too_late: outcomes.count(it => it is :too_late),
  }
}

pub fn Tally.total(self) -> Int { Int(@won) + @lost + @too_late }

pub fn Tally.count(self, outcome: Outcome) -> Int {
  match outcome {
    :won => @won
    :lost => @lost
    :too_late => @too_late
  }
}

// The share of these leads that were won, to the nearest percent.
pub fn Tally.win_rate(self) -> Int? {
  spec closed = Int(@won) + @lost + @too_late
  claim (result is none) == (closed == 0)
  claim if result is some(rate) {
    (2 * rate - 1) * closed <= 200 * @won < (2 * rate + 1) * closed
  }

  if @total() == 0 { none } else { (200 * @won + @total()) / (2 * @total()) }
}

expect Tally.of([]).win_rate() is none
expect Tally.of([:won, :too_late, :won]).win_rate() == 67

pub table Approach | label: Str {
  before_window    | "Before the window"
  in_window        | "In the window"
  after_window     | "After the window"
  not_called       | "No call logged"
}

// This goes by the best dates that are known now, and not by those that were known at the call.
pub fn approach(first_call: Date?, forecast: Forecast) -> Approach {
  // A window whose layout's estimate is out of date has no known end.
  spec has_end = forecast.closes.is_actual or forecast.opens.day <= forecast.closes.day
  spec is_late = has_end and first_call is some(called) and forecast.closes.day < called
  claim match result {
    :not_called => first_call is none
    :before_window => first_call is some(day) and day < forecast.opens.day and not is_late
    :in_window => first_call is some(day) and forecast.opens.day <= day and not is_late
    :after_window => is_late
  }

  day = first_call else return :not_called
  if day > forecast.closes.day and not is_out_of_date(forecast.opens, forecast.closes) {
    return :after_window
  }

  if day < forecast.opens.day { :before_window } else { :in_window }
}
