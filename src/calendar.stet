// The firm's own calendar, which follows the server's time zone and not each browser's.
import calls
import time { Date }
import server/backend { ServerZone }

pub fn today(zone: ServerZone, now: Moment) -> Date {
  local = zone.to_local(now).date

  // `State.rules` relies on this. Only a TZ that was made up could break it.
  if local > time.date(now + 24h) { panic("no time zone is over a day ahead of UTC") }
  local
}

// `field` is where the form shows the refusal.
pub fn check_has_come(day: Date, today: Date, field: Str) {
  if day > today {
    fail calls.invalid("That day hasn't come yet.", field: field)
  }
}
