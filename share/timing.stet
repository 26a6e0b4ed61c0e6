// How late an architect usually is, and so when a building's window probably opens and closes. The
// window is the time between its funding and the fixing of its layout.
import time { Date }

// A slip of the keyboard, such as the year 1027, would otherwise count as a delay of centuries.
pub type Day = Date where 1950 <= it.year <= 2100, "Enter a date between 1950 and 2100."

// `announced` is the first date that the architect gave. It's none if the firm only heard of the
// milestone after it had happened.
pub data Milestone { announced: Day? = none, actual: Day? = none }
  where announced is not none or actual is not none,
    "Enter the announced date, or the date that it happened."

pub data Schedule { funding: Milestone, layout: Milestone }

pub table MilestoneKind | label: Str {
  funding               | "Funding"
  layout                | "Layout"
}

pub fn Schedule.milestone(self, kind: MilestoneKind) -> Milestone {
  claim result == if kind is :funding { @funding } else { @layout }

  match kind {
    :funding => @funding
    :layout => @layout
  }
}

pub fn days_between(from: Date, to: Date) -> Int { to.day_number() - from.day_number() }

// ## Delays

// How many days late a completed milestone was, which is negative if it was early.
pub fn Milestone.delay(self) -> Int? {
  claim if @announced is some(announced) and @actual is some(actual) {
    result == time.epoch_day(actual) - time.epoch_day(announced)
  } else {
    result is none
  }

  days_between(try @announced, try @actual)
}

// The delays of the milestones that have both an announced date and an actual one.
spec fn completed_delays(schedules: [Schedule]) -> [Int] {
  schedules.filter_map(it => it.funding.delay()) + schedules.filter_map(it => it.layout.delay())
}

// With an even number of delays, the median is halfway between the middle two. Half a day is
// rounded down, since it's better to call early than late.
spec fn is_median(delays: [Int], found: Int?) -> Bool {
  middle = found else return delays.is_empty()
  any lower in delays {
    any upper in delays {
      has_rank(delays, lower, (delays.size - 1) / 2)
        and has_rank(delays, upper, delays.size / 2)
        and 2 * middle <= lower + upper <= 2 * middle + 1
    }
  }
}

// Whether `delay` would be at this position if the delays were in order.
spec fn has_rank(delays: [Int], delay: Int, rank: Int) -> Bool {
  delays.count(it => it < delay) <= rank < delays.count(it => it <= delay)
}

pub fn median(delays: [Int]) -> Int? {
  claim (result is none) == delays.is_empty()
  claim is_median(delays, result)

  // At least half of the delays are on each side, so one disaster can't drag an estimate with it.
  claim if result is some(middle) {
    2 * delays.count(delay => delay <= middle) >= delays.size
      and 2 * delays.count(delay => delay >= middle) >= delays.size
  }

  if delays.is_empty() { return none }
  in_order = delays.sorted()
  (lower, upper) = (in_order[(delays.size - 1) / 2], in_order[delays.size / 2])
  prove has_rank(delays, lower, (delays.size - 1) / 2) and has_rank(delays, upper, delays.size / 2)
  (lower + upper).floor_div(2)
}

// What an architect's past says about their dates. `typical_delay` is none without a history.
pub data TrackRecord { completed: Int = 0, typical_delay: Int? = none }

pub spec fn TrackRecord.rests_on(self, schedules: [Schedule]) -> Bool {
  delays = completed_delays(schedules)
  @completed == delays.size and is_median(delays, @typical_delay)
}

// Takes all of one architect's schedules. Both kinds of milestone count alike.
pub fn track_record(schedules: [Schedule]) -> TrackRecord {
  claim result.rests_on(schedules)
  claim (result.typical_delay is none) == every schedule in schedules {
    schedule.funding.delay() is none and schedule.layout.delay() is none
  }

  TrackRecord.of(delays_in(schedules))
}

pub fn delays_in(schedules: [Schedule]) -> List<Int> {
  funding_delays = schedules.filter_map(schedule => schedule.funding.delay())
  layout_delays = schedules.filter_map(schedule => schedule.layout.delay())
  funding_delays + layout_delays
}

pub fn TrackRecord.of(delays: [Int]) -> TrackRecord {
  TrackRecord { completed: delays.size, typical_delay: median(delays) }
}

// ## Word

// The architect last said "not yet" on `day`, and `author_id` recorded it. `revised` is the last
// new date that they gave, which may have been on an earlier day.
pub data Word { day: Date, revised: Day?, author_id: Text }

// This is kept apart from the Schedule, so that it has no part in any delay.
pub data LatestWord { funding: Word? = none, layout: Word? = none }

pub fn LatestWord.about(self, kind: MilestoneKind) -> Word? {
  claim result == if kind is :funding { @funding } else { @layout }

  match kind {
    :funding => @funding
    :layout => @layout
  }
}

// All that's known of one milestone. Its word is only changed by someone who has seen this.
pub data Progress { dates: Milestone, word: Word? }

pub fn Progress.of(schedule: Schedule, word: LatestWord, kind: MilestoneKind) -> Progress {
  Progress { dates: schedule.milestone(kind), word: word.about(kind) }
}

// ## Estimates

// When word rules out an estimate, the book guesses that it's worth asking again this much later.
pub const days_until_asking_again = 30

// The best date that's known for a milestone. If `is_guess`, it only says when to ask again.
pub data Expected { day: Date, is_actual: Bool, is_guess: Bool = false }

// The day that the architect's own dates point to, allowing for their typical delay.
spec fn adjusted_day(announced: Day, revised: Day?, delay: Int) -> Int {
  usual = time.epoch_day(announced) + delay
  date = revised else return usual
  promised = time.epoch_day(date)
  if promised > time.epoch_day(announced) { max(promised, usual) } else { promised + delay }
}

pub fn Milestone.expected(self, word: Word?, typical_delay: Int?) -> Expected {
  claim result.is_actual == (@actual is not none)
  claim if @actual is some(actual) { result.day == actual and not result.is_guess }
  claim if @actual is none and @announced is some(announced) {
    adjusted = adjusted_day(announced, word?.revised, typical_delay else 0)
    if word is some(heard) and adjusted <= time.epoch_day(heard.day) {
      result.is_guess and time.epoch_day(result.day) == time.epoch_day(heard.day) + 30
    } else {
      not result.is_guess and time.epoch_day(result.day) == adjusted
    }
  }

  // Nothing is expected by a day on which the architect said that it hadn't happened.
  claim if not result.is_actual and word is some(heard) { heard.day < result.day }

  // Nor is anything expected before the date that the architect has put it off until.
  claim if not result.is_actual
      and @announced is some(announced)
      and word?.revised is some(revised)
      and announced < revised {
    revised <= result.day
  }

  if @actual is some(actual) { return Expected { day: actual, is_actual: true } }
  announced = @announced else panic("a milestone has at least one date")
  delay = typical_delay else 0
  usual = days_after(announced, delay)
  day = match word?.revised {
    none => usual
    // A later date already has some of the slip in it, which mustn't be counted twice.
    some(revised) if revised > announced => if revised > usual { revised } else { usual }
    some(revised) => days_after(revised, delay)
  }

  if word is some(heard) and day <= heard.day {
    guess = days_after(heard.day, days_until_asking_again)
    return Expected { day: guess, is_actual: false, is_guess: true }
  }

  Expected { day, is_actual: false }
}

fn days_after(day: Date, days: Int) -> Date {
  day.plus_days(days) else panic("a delay is at most 151 years")
}

// ## Stages

// A window counts as opening or closing for this many days beforehand.
pub const notice_days = 30

// These are in the order of the call list. `lapsed` means that the layout's estimate has passed,
// and nobody has said whether it was fixed. `needs_date` means that the funding has come, or
// probably has, and the layout's estimate is out of date.
pub type Stage = closing | needs_date | open | opening | lapsed | early | fixed

pub data Forecast { opens: Expected, closes: Expected, stage: Stage }

// The date that a stage turns on. It's the funding's if the window has yet to open or has no known
// end, and otherwise the layout's.
pub fn Forecast.turning_point(self) -> Expected {
  if @stage is :early | :opening | :needs_date { @opens } else { @closes }
}

// A layout's estimate that's before the funding says nothing of when the window closes.
pub fn is_out_of_date(opens: Expected, closes: Expected) -> Bool {
  claim result == (not closes.is_actual and time.epoch_day(closes.day) < time.epoch_day(opens.day))

  not closes.is_actual and closes.day < opens.day
}

pub fn Schedule.forecast(self, word: LatestWord, typical_delay: Int?, today: Date) -> Forecast {
  claim result.opens == @funding.expected(word.funding, typical_delay)
  claim result.closes == @layout.expected(word.layout, typical_delay)
  claim result.stage == stage_on(today, result.opens, result.closes)

  // A layout is shown as fixed if it's known to be, and never on an estimate.
  claim (result.stage is :fixed) == (@layout.actual is not none)

  // Nobody is told to wait for funding that has already come.
  claim if @funding.actual is not none { result.stage is not (:early | :opening) }

  // A late funding doesn't make a lead look as if it had been missed.
  claim if result.stage is :lapsed { result.opens.day <= result.closes.day }

  opens = @funding.expected(word.funding, typical_delay)
  closes = @layout.expected(word.layout, typical_delay)
  Forecast { opens, closes, stage: stage_on(today, opens, closes) }
}

pub fn stage_on(today: Date, opens: Expected, closes: Expected) -> Stage {
  spec now = time.epoch_day(today)
  spec is_funded = opens.is_actual or time.epoch_day(opens.day) <= now
  spec is_stale = not closes.is_actual and time.epoch_day(closes.day) < time.epoch_day(opens.day)
  spec is_unsettled = not closes.is_actual and now <= time.epoch_day(closes.day)
  claim (result is :open | :closing) == (is_funded and is_unsettled and not is_stale)
  claim (result is :needs_date) == (is_funded and is_stale)
  claim (result is :early | :opening) == (not is_funded and (is_unsettled or is_stale))
  claim if result is :open | :closing {
    (result is :closing) == (time.epoch_day(closes.day) <= now + 30)
  }

  claim if result is :early | :opening {
    (result is :opening) == (time.epoch_day(opens.day) <= now + 30)
  }

  (days_to_open, days_to_close) = (days_between(today, opens.day), days_between(today, closes.day))
  if closes.is_actual { return :fixed }
  if not opens.is_actual and days_to_open > 0 {
    return if days_to_open <= notice_days { :opening } else { :early }
  }

  if is_out_of_date(opens, closes) { return :needs_date }
  if days_to_close < 0 { return :lapsed }
  if days_to_close <= notice_days { :closing } else { :open }
}
