import ../support/dates { day, day_or_none, milestone }

expect median([]) is none
expect median([400, -3, 10]) == 10
expect median([40, 10, 400, 20]) == 30
expect median([7, 7, 7, 90]) == 7
expect median([1, 2]) == 1 and median([-2, -1]) == -2

test "the median is what's left once the extremes are struck out in pairs" (drawn: List<i16>) {
  var left = drawn.map(delay => Int(delay))
  found = median(left)
  while left.size > 2 {
    _ = left.remove(left.find(left.min() else never) else never)
    _ = left.remove(left.find(left.max() else never) else never)
  }

  expect found == if left.is_empty() { none } else { some(left.sum().floor_div(left.size)) }
}

test "a track record has both kinds of milestone, but only those with both dates" {
  record = track_record([
    Schedule {
      funding: milestone("2024-02-20", "2024-03-01"),  // 10 days late, over a leap day
      layout: milestone("2024-06-01", "2024-07-31"),   // 60 days late
    },
    Schedule { funding: milestone("2025-01-10", "2025-01-05"), layout: milestone("2025-06-01") },
    Schedule { funding: milestone("", "2025-03-01"), layout: milestone("2025-09-01") },
  ])

  expect record == TrackRecord { completed: 3, typical_delay: 10 }
  expect track_record([]) == TrackRecord { completed: 0, typical_delay: none }
}

test "an estimate allows for the delay, until there's an actual date" {
  expect milestone("2027-01-20").expected(none, none).day == day("2027-01-20")
  expect milestone("2027-01-20").expected(none, 45).day == day("2027-03-06")
  expect milestone("2027-01-20").expected(none, -20).day == day("2026-12-31")
  expect milestone("2027-01-20", "2027-01-02").expected(none, 45).day == day("2027-01-02")
}

test "the longest delays that can be recorded still give an estimate" {
  latest = milestone("1950-01-01", "2100-12-31").delay()
  earliest = milestone("2100-12-31", "1950-01-01").delay()
  expect milestone("2100-12-31").expected(none, latest).day.year == 2251
  expect milestone("1950-01-01").expected(none, earliest).day.year == 1799
  last_word = word_on("2100-12-30", "2100-12-31")
  expect milestone("2100-12-31").expected(last_word, latest).day.year == 2251
  expect milestone("2100-12-31").expected(last_word, earliest).day.year == 2101
}

fn word_on(date: Str, revised: Str = "") -> Word {
  Word { day: day(date), revised: day_or_none(revised), author_id: "bo" }
}

// The layout was announced for April 1, and the word is from March 1.
fn estimate_for_court(revised: Str, typical_delay: Int?) -> Text {
  found = milestone("2027-04-01").expected(word_on("2027-03-01", revised), typical_delay)
  if found.is_guess { "{found.day}, a guess" } else { "{found.day}" }
}

test estimate_for_court {
  "", 40             => "2027-05-11"
  "2027-04-20", 40   => "2027-05-11"
  "2027-05-12", 40   => "2027-05-12"
  "2027-04-01", 40   => "2027-05-11"
  "2027-03-10", 40   => "2027-04-19"
  "2027-03-10", none => "2027-03-10"
  "2027-03-10", -20  => "2027-03-31, a guess"
  "2027-04-20", -20  => "2027-04-20"
  "2027-04-01", -20  => "2027-03-12"
  "2027-04-02", -20  => "2027-04-02"
  "", -30            => "2027-03-02"
  "", -31            => "2027-03-31, a guess"
}

test "an actual date overrides word, even if it's before the word's day" {
  fixed = milestone("2027-01-01", "2027-02-20")
  expect fixed.expected(word_on("2027-03-01", each("", "2027-06-01")), 40)
    == Expected { day: day("2027-02-20"), is_actual: true }
}

test "a project moves through the stages on the right days" {
  // Ten days late, this window runs from April 11 to August 11.
  schedule = Schedule { funding: milestone("2027-04-01"), layout: milestone("2027-08-01") }
  (today, stage) = each(
    ("2027-03-11", Stage.early),
    ("2027-03-12", Stage.opening),
    ("2027-04-10", Stage.opening),
    ("2027-04-11", Stage.open),
    ("2027-07-11", Stage.open),
    ("2027-07-12", Stage.closing),
    ("2027-08-11", Stage.closing),
    ("2027-08-12", Stage.lapsed),
  )

  expect schedule.forecast(LatestWord {}, 10, day(today)).stage == stage
}

test "a layout that was fixed before any funding leaves no window" {
  schedule = Schedule { funding: milestone("2027-04-01"), layout: milestone("", "2027-02-01") }
  expect schedule.forecast(LatestWord {}, none, day(each("2027-03-01", "2027-04-02"))).stage
    is :fixed
}

test "a layout's estimate that's before the funding isn't trusted, whether or not it has passed" {
  schedule = Schedule { funding: milestone("2027-08-01"), layout: milestone("2027-07-15") }
  (today, stage) = each(
    ("2027-07-01", Stage.early),
    ("2027-07-02", Stage.opening),
    ("2027-07-31", Stage.opening),
    ("2027-08-01", Stage.needs_date),
    ("2030-01-01", Stage.needs_date),
  )

  expect schedule.forecast(LatestWord {}, none, day(today)).stage == stage
}
