// Scenes run the real main on a simulated network, disk and clock. They start on March 1, 2027.
import test_tabs { BrowserTab, css }
import time
import server/scenarios { checkpoint, kill, move_clock, start, wait }
import ../share/timing { days_between }
import ../src/main
import ./dates { day }

// Starts the server and runs a scene.
pub fn play(scene: fn()) { play_with([], scene) }

pub fn play_with(more_settings: [Str], files: [(Str, [u8])] = [], scene: fn()) {
  settings: [Str] = [
    "ADMIN_EMAIL=pat@example.com",
    "ADMIN_PASSWORD=a-password",
    "SMTP={scenarios.mail_relay_address("smtp")}",
    "MAIL_FROM=app@example.com",
    "SITE_URL=https://app.example",
  ]

  scenarios.run(main.main, settings: settings + more_settings, files: files, scene)
}

const book_with_twins = embed "older_books/with_twins/data/"

// Starts with a book that an earlier release saved. older_books/with_twins/save.py says what's in
// it.
pub fn play_book_with_twins(scene: fn()) {
  paths = book_with_twins.map(((name, _)) => "data/{name}")
  files = List.filled_by(paths.size, i => (paths[i][..], book_with_twins[i].1))
  play_with([], files: files, scene)
}

// Stops the server, and starts it again after this long. Nobody's session lasts for 30 days.
pub fn days_later(days: Int) {
  kill()
  wait(24h * days)
  start([])
}

// Sets the clock, forward or back, while the server keeps running.
pub fn set_today(date: Str) {
  today = time.date(Moment.checked_from_ms(checkpoint().at) else never)
  move_clock(24h * days_between(today, day(date)))
}

// Gives the percentages in the style of something that's drawn on an axis.
pub fn placement(tab: BrowserTab, selector: Str) -> List<F64> {
  style = tab.attribute(css(selector), "style") else ""
  style.split(';')
    .list()
    .filter_map(rule => (try rule.cut(':').1).replace("%", "").trim().to_float())
}

// Every refusal on the screen. One that's under a field comes after that field's label.
pub fn refusals(tab: BrowserTab) -> List<Text> {
  tab.texts(css(".field:has(.field-error) > label, .field-error, .form-error, #notices > *"))
}
