// Counting how leads ended, and judging when they were first called.
import time { Date }
import ./lead { Outcome }
import ./timing { Forecast }

pub data Tally { won: Size, lost: Size, too_late: Size }

pub fn Tally.of(outcomes: [Outcome]) -> Tally {
  Tally {
    won: outcomes.count(it => it is :won),
    lost: outcomes.count(it => it is :lost),
    too_late: outcomes.count(it => it is :too_late),
  }
}

pub fn Tally.total(self) -> Int { Int(@won) + @lost + @too_late }

pub fn Tally.count(self, outcome: Outcome) -> Int {
  match outcome {
    :won => @won
    :lost => @lost
    :too_late => @too_late
  }
}

// The share of these leads that were won, to the nearest percent.
pub fn Tally.win_rate(self) -> Int? {
  spec closed = Int(@won) + @lost + @too_late
  claim (result is none) == (closed == 0)
  claim if result is some(rate) {
    (2 * rate - 1) * closed <= 200 * @won < (2 * rate + 1) * closed
  }

  if @total() == 0 { none } else { (200 * @won + @total()) / (2 * @total()) }
}

expect Tally.of([]).win_rate() is none
expect Tally.of([:won, :too_late, :won]).win_rate() == 67

pub table Approach | label: Str {
  before_window    | "Before the window"
  in_window        | "In the window"
  after_window     | "After the window"
  not_called       | "No call logged"
}

// This goes by the best dates that are known now, and not by those that were known at the call.
pub fn approach(first_call: Date?, forecast: Forecast) -> Approach {
  claim match result {
    :not_called => first_call is none
    :before_window =>
      first_call is some(day) and day < forecast.opens.day and day <= forecast.closes.day
    :in_window => first_call is some(day) and forecast.opens.day <= day <= forecast.closes.day
    :after_window => first_call is some(day) and forecast.closes.day < day
  }

  day = first_call else return :not_called
  if day > forecast.closes.day { return :after_window }
  if day < forecast.opens.day { :before_window } else { :in_window }
}
