// How delays and windows are put into words.
import ../../share/timing { TrackRecord }

pub fn days(count: Int) -> Text { count.with_noun("day", "days") }

pub fn lateness(delay: Int) -> Text {
  if delay == 0 { return "on time" }
  if delay > 0 { "{days(delay)} late" } else { "{days(-delay)} early" }
}

pub fn habit(record: TrackRecord) -> Text {
  delay = record.typical_delay else return "No history yet"
  "Usually {lateness(delay)}"
}

expect habit(TrackRecord {}) == "No history yet"
expect habit(TrackRecord { completed: 1, typical_delay: 0 }) == "Usually on time"
expect habit(TrackRecord { completed: 1, typical_delay: -1 }) == "Usually 1 day early"
