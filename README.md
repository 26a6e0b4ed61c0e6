# Before the Walls Are Fixed

An acoustics firm's lead book. The time to call an architect is after a building is funded and before its layout is settled. Consultants record when those two milestones were announced for and when they really happened, and the book works out how late each architect usually is. Its call list then shows which windows are probably opening or closing. Partners assign the leads, and see which were won, lost or approached too late.

    ADMIN_EMAIL=you@example.com ADMIN_PASSWORD=a-long-password stet run --watch

Open http://127.0.0.1:8081 and sign in with those, as the first partner. Give your name under Your account, and invite the others under People. `stet run` prints each invitation in place of mailing it. The server also starts with no settings, but then nobody can sign in. `--watch` and the tests need Node 22.15 or later, and test/large_book.py needs Python 3.

NOTES.md has the rules, and the questions that the brief left open.

## What's proved
`stet prove` shows these for every input, in each call that returns.

- **Estimates.** A milestone's delay is the days from its announced date to its actual one. At least half of the delays that the median is given lie on each side of it, and a set of projects has no typical delay only if none has a completed milestone. An estimate is the announced date plus the typical delay, if there is one, and an actual date always replaces it.
- **Stages.** A project is in its window just when its best dates say so, and is opening or closing for the 30 days beforehand. Its layout counts as fixed only on an actual date, and a funded project is never too early.
- **Leads,** for every mutation. Only a partner assigns one. Only its consultant or a partner closes it or logs a call on it. Once it's closed, it keeps its outcome and its consultant until a partner reopens it.
- **The book,** for every mutation. Only a partner deletes a project or an architect, and every project has an architect. History is written in one's own name, is never rewritten, and goes only with its project.
- **Debriefs.** Each is saved as its lead's consultant's. One function can look inside a saved debrief, and it shows that only to its owner or a partner.

## What's only tested
- That each estimate is given the right architect's milestones and the firm's today, and how the middle two of an even number of delays are averaged.
- Everything on the screens: the lists and their order, the results and the drawings. Page tests compare them with answers that were worked out by hand.
- That visitors and people who have left get nothing, that only partners open Results and People, and that no reply gives away a debrief or a colleague's email address.
- That an allowed change is saved, and only once, through races, stale screens, lost replies and crashes.
- That a book of 3,000 projects can be filled and read back.

Names are checked for duplicates, and actual dates for being in the past, on every save. Those two aren't proved.

## Where things are
- share/timing.stet has the delays, estimates and stages. Start reading there.
- src/state.stet has the saved data and names its rules, which src/rules.stet spells out. src/access.stet says who may do what. Most of the rest of src/ is queries and mutations.
- site/ is the page, which starts in site/src/app.stet.
- `stet test` runs the .tests files, and `--scripts` adds those in test/. After changing a saved type, run `stet accept`.

The page uses Stet's look, data tables, dialogs, menus, tabs, toasts, tooltips, combobox and icons. The timelines and bars are drawn by hand, since Stet has no part for charts. The call list isn't a data table, because its rows share a calendar and their order is the advice. Projects has the same leads in a table to sort and filter.

## Putting it online
Stet's pages are experimental, and `stet doc KNOWN.pages` lists their known bugs.

For a hosting service, run `stet release --verify --target x86_64-linux-gnu` and then `stet deploy docker`, which adds a Dockerfile and out/backup. Ship everything in out/, and give it these settings. `stet doc DEPLOY BACKUPS` has the rest.
- HOST=0.0.0.0 serves other machines, and PORT is 8080 by default. HOSTS lists the names that people call it by, separated by commas, such as notes.example.com or a router's nas.lan or nas.fritz.box. The server refuses any other, apart from an address or a local name such as localhost.
- STET_BEHIND_PROXY=https says that a proxy in front of it handles TLS. With no proxy, as on a local network, set it to `none`. Passwords and cookies then travel unencrypted.
- DATA is the folder that it saves in, which has to be on a disk that lasts. After the first start, set DATA_THERE=1, so that it won't start empty if that disk is missing. Back it up with `out/backup --from FOLDER --to NEW_FOLDER`, and never with cp.
- ADMIN_EMAIL and ADMIN_PASSWORD add a partner. Use an address that's yours, since its mail can reset the password. If no partner can sign in, a new address adds another. Partners can demote or disable each other.
- TZ is the firm's time zone, such as Europe/London, which decides what day it is. Without it, that's the machine's.
- SMTP is the mail relay's HOST:PORT, and SMTP_LOGIN is user:password@HOST if it needs a login. MAIL_FROM is the sender's address, and SITE_URL is where a mail's links lead.
