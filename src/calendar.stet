// The firm's own calendar, which follows the server's time zone and not each browser's.
import calls
import time { Date }
import server/backend { ServerZone }

pub fn today(zone: ServerZone, now: Moment) -> Date { zone.to_local(now).date }

// `field` is where the form shows the refusal.
pub fn check_has_come(day: Date, today: Date, field: Str) {
  if day > today {
    fail calls.invalid("That day hasn't come yet.", field: field)
  }
}
