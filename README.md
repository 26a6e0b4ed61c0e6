# Before the Walls Are Fixed

This is an acoustics firm's lead book, a web app that tells the firm when to call an architect. The best time is after a building is funded and before its layout is settled, which the book calls the project's *window*. Architects announce dates for those two milestones, and the dates slip. So consultants record both the announced dates and the real ones, and the book works out how late each architect usually is. Its call list then shows which windows are probably opening or closing.

Each project is also a *lead*, which a partner assigns to a consultant. The consultant logs calls on it, and closes it as won, lost or too late, with a private *debrief* on why. Partners see those outcomes under Results. When an architect says "not yet", or names a new date, anyone can record that as *word*, which moves the estimate and leaves the architect's record alone. "Search what was written", on Projects, finds a project by a phrase in its notes, calls or debrief.

## Try it
Start the server from this folder. `--watch` needs Node 22.15 or later.

    ADMIN_EMAIL=you@example.com ADMIN_PASSWORD=a-long-password stet run --watch

1. Open http://127.0.0.1:8081, and sign in with that address and password. You're the firm's first partner.
2. Press "Record a project" and then "New architect". Type Holt under "Practice", and press "Add to the book".
3. Fill in Holt's finished project from the first column below, and press "Save project".
4. Go to "Call list", and press "Record a project" again. Type Holt under "Architect" and pick them, fill in the second column, and press "Save project".

| Field | The finished project | The new project |
|-|-|-|
| Project | Mill | Hall |
| Funding announced for | Jan 1, 2024 | Jan 1, 2035 |
| Funded on | Jan 11, 2024 | Leave it blank. |
| Layout announced for | Jun 1, 2024 | Jun 1, 2035 |
| Layout fixed on | Jul 1, 2024 | Leave it blank. |

The mill's milestones were 10 and 30 days late, and the median of those is 20. So the hall's page says "Usually 20 days late, over 2 milestones", and estimates its funding for **Jan 21, 2035** and its layout for **Jun 21, 2035**. Your browser may write dates another way. The hall is now on the call list too, which moves it up as its window gets near.

To go on, give your name under "Your account", and invite your colleagues under "People". `stet run` prints each invitation in place of mailing it. The book is saved in the folder data/, so delete that before you try the example again. The server also starts without those two settings, but then nobody can sign in to a new book.

NOTES.md has the detailed rules.

## Limits
- **A date that's 30 days after the latest word is only a guess at when to ask again.** The book uses it when the estimate would otherwise be on or before the day that the architect said "not yet". It then counts like any other estimate, so the lead can be "Closing soon" on no better evidence. The project's page, its form and the call list call it a guess.
- **A search only covers the debriefs that the person may read,** so a consultant can find fewer projects than a partner does.
- **A search tells ’ from ', and one kind of space from another.** Its ties put "École" after "Zoo".
- **A search reads every note and call,** and does so again after each save for as long as its results are on a screen. That took about 0.15 s for 10 MB of text.
- **A call can't be corrected to its call-back's day or later.**
- **Reopening a lead and closing it again moves its result** to the new day, and away from a consultant who has left.
- **Once an architect is picked, a reload empties the project form,** and only quotes its text.
- **A release from before word was recorded won't open data that this one has saved.** Back up before you deploy.
- **Someone who has accepted an invitation stays** when its sender is disabled or made a consultant. So when a partner leaves, look through People for an account that you don't know.
- **Invitations from before senders were recorded stay too.** People shows them as Invited, with no sender. Withdraw them, or send them again.
- **People shows "Invited" even if the mail failed or the link no longer works,** as after a disabling. Inviting them again sends a new link, though someone who is disabled has to be enabled first.
- **The history shows each author's current name,** which they can change.
- **Names that merely look alike count as different,** such as one with a Cyrillic А for an A, or one that's typed backward after a mark that reverses text.
- **A book from an earlier release may have blank names, or *twins*, and they stay until they're changed.** Twins are two people, two architects or two of one architect's projects with the same name. Each twin architect has their own typical delay. To join two architects, move one's projects to the other, and have a partner delete the one that's left empty.
- **A phone link only has the digits before the first letter, comma, slash or #.** So it dials no extension or second number, and "Tel. 0113 496 0102" has no link. An extension or a second number that follows any other mark, such as a hyphen, is run into the first. Only "(0)" itself is dropped after a +, and nothing checks that the number is real.

## What's proved
`stet prove` shows that these hold for every input, in each call that returns. A *query* is a request that reads the book, and a *mutation* is one that changes it.

### What the server sends
- **Estimates.** An architect's typical delay is the median of all their completed milestones' delays and of nobody else's. With an even number, that's halfway between the middle two, rounded down. Without word, an estimate is the announced date plus that delay, or the announced date without a history. An actual date always replaces an estimate. This holds for the call list, the projects and the architects.
- **Estimates with word.** They follow the rules in NOTES.md, and fall after the day of the word. If the revised date is later than the announced one, the estimate is never before it. Word changes no delay, and no other milestone's estimate.
- **Stages.** A window is open from the funding's actual or estimated date through the layout's estimate. It's "Opening soon" for the 30 days before it opens, and "Closing soon" once it has 30 days or fewer left. A layout counts as fixed only on an actual date, and a funded project is never too early. If the layout's estimate is before the funding, the project is never "Probably fixed", and "Needs a new date" from the funding's date on.
- **Lists.** The list of projects has each one once, and an architect's has just theirs. The call list has each open lead once, unless its layout is fixed, nobody has it and nobody has called about it. It's grouped by stage, and in each the date that's nearest to today comes first. For those that need a new date, that's the funding's.
- **Results.** They have each lead that was closed in the chosen year once, with its outcome, its consultant, and where its first call fell. The totals count those leads, and a win rate is right to the nearest percent.
- **Searches.** A search counts just the projects that have the phrase in a note, a call or a debrief that the person may read. It lists the first 20 in the order that NOTES.md gives, and none twice. Each has its name, its architect's, the number of its matching texts, and the newest of those with its day and its kind. Each text that's shown has the phrase in it. Which spellings count as the same phrase, and the limits on its length, are only tested. A search is a query, which the compiler doesn't let change the book.
- **Debriefs.** None of the eight queries in src/privacy.stet, which are all that a consultant may call today, depends on a colleague's debrief or on whether there is one. Its consultant and the partners are shown it. Only one function can look inside a saved debrief.

### Every change to the book, even by code that's added later
- **Leads.** Only a partner assigns one. Only its consultant or a partner closes it or logs a call on it. Once it's closed, it keeps its outcome and its consultant until a partner reopens it. A debrief is only saved as its lead closes, belongs to that lead's consultant, and goes when it's reopened.
- **Calls.** Only a partner, or the consultant of an open lead, corrects one. A lead's first call, latest call and call-back stay in agreement with its history, corrections included.
- **Word.** It's recorded under its author's own account, and only on a milestone with no actual date. No change to a project alters both its word and its dates or its architect.
- **Names.** No person is given a name that another account has. No architect is added with another's name or renamed to it, and no project is added, renamed or moved so that its architect has another of that name. Which spellings count as one name is only tested.
- **The book.** Only a partner deletes a project or an architect, and every project has an architect. A history entry is saved under its author's own account, is never rewritten, and goes only with its project.
- **Days.** No actual date, call, closing or word is dated later than tomorrow in UTC. The extra day allows for any time zone.

### The changes that people can make today
- Assigning, closing and reopening a lead, logging or correcting a call, adding a note, recording an actual date, recording or withdrawing word, and adding, editing or deleting a project or an architect are each accepted just when the rules here and in NOTES.md allow it. Each saves what was asked for, such as the outcome that was chosen.
- Logging or correcting a call changes nothing about a project but its calls, and any word that's given with one. Correcting a call to the day that it already has saves nothing at all.
- Those changes refuse a future day for something that has happened, a revised date that isn't after the firm's today, a second architect or project of the same name, and a new name for either with nothing visible in it. A name that's left as it was stops no edit, unless it's a project's and its new architect has that name already. Which characters count as visible is only tested.
- They also refuse an edit or a decision if its subject has changed since the person saw it. For a closing, that's the lead's consultant and outcome, and not its calls or dates. That the page tells the server what they saw is only tested.
- Word is dated the firm's today, keeps the last revised date unless it has a new one, leaves its entry in the history, and changes no other part of any project. A call that's accepted saves all of its word. Editing a project keeps its word.
- Changing someone's role or access, or withdrawing their invitation, is refused if their role or access has changed since the partner saw it, even if it has been changed back.
- Disabling someone or withdrawing their invitation takes back their open leads. Disabling a partner or making them a consultant takes just their invitations off the list of those waiting, and takes back those invitees' open leads. None of these changes any other project.

### Where the proofs stop
The proofs begin at a query's or a mutation's arguments and end at its result, so they don't cover signing in, the network or the page. They take the word of Stet's libraries for the store and time zones. They don't rule out a panic, which fails its request and saves nothing.

They also take a history's order and times as they find them. That its entries are in the order that they were saved, each with the time of saving, is only tested. A note's day rests on that, and so does which of two calls or texts on one day is the later, and which correction of a call is the latest.

## What's checked as it runs
These aren't proved, but the server checks them on every save, and saves nothing if one is broken.
- Only a partner sets someone else's name, and the count of an account's changes only goes up.
- Every waiting invitation's recorded sender is still a partner and isn't disabled, and that record stays for as long as the invitation waits.
- No architect, project or person is given a name with nothing visible in it.

Whenever it works out the firm's today, the server also checks that the firm's time zone isn't over a day ahead of UTC. The proof about days rests on that.

## What's only tested
Everything on the screens is only tested, against answers that were worked out by hand. That includes the example above, the order of the stages, the drawings, the sentences on how an estimate was reached, when word was last heard, the phone links, the warning about a partner's invitations, and the estimates that the form previews.

Tests, and no proof, also show the following.
- Each dialog with fields outlasts a click or a tap beside it, "Log a call" starts with the agreed call-back, and "New architect" leaves the rest of the project form alone. package.stet also keeps the page from using the two kinds of Stet's dialog that close at such a click.
- The replies have the right names, which is only proved of a search. The list of architects is right, though only its delays are proved, and so are the results' years and their breakdowns by timing, consultant and architect.
- The server agrees with a plain model of the book, in src/book.tests, on generated steps.
- A mutation changes nothing beyond what was asked for, and leaves its entry in the history. The proofs above cover only some of that.
- The history is shown as it was saved, with each entry's author and a call's corrected day.
- A person may take any name that's free, and a partner whom ADMIN_EMAIL adds gets the one that NOTES.md gives.
- An invitation or a change of role or access takes effect, an invitation's sender is recorded, a withdrawn link stops working, and inviting someone again stops an earlier decision about them.
- Visitors and people who have left get nothing, only partners open Results and People, and a partner is always left.
- No mutation's reply gives away a debrief, and no reply gives a consultant a colleague's email address.
- A call that's refused for its word saves nothing, which rests on the store's transactions.
- An allowed change is saved, and only once, through races, lost replies and crashes.
- A book of 3,000 projects, and a project with 1,000 calls, can be filled, read back and searched.
- A book from before word was recorded opens as it was, and so does one with twins and blank names.

## Where things are
- share/timing.stet works out the delays, estimates and stages. Start reading there.
- src/state.stet has the saved data and names its rules, which src/rules.stet spells out. src/access.stet says who may do what, src/names.stet which names are the same, src/name_checks.stet who may have one, and src/call_log.stet what a history says about its calls. Most of the rest of src/ is queries and mutations.
- The book's queries and mutations begin with their claims, in words that src/truth.stet defines. The lists, the search and People also have a few words of their own, beside their claims. proofs/ has the proofs that took a long search.
- site/ is the page, which starts in site/src/app.stet.
- `stet test` runs the .tests files, and `--scripts` adds the scripts in test/. The tests need Node 22.15 or later, some need Chromium, and the scripts need Python 3.
- support/ has all that the tests share, and two small books that earlier releases saved. AGENTS.md says what's where.

The page uses Stet's look, data tables, dialogs, menus, tabs, toasts, tooltips, combobox and icons. A dialog with fields is Stet's AlertDialog, since its plain Dialog closes at a click beside it. The timelines and bars are drawn by hand, since Stet has no part for charts. The call list isn't a data table, because its rows share a calendar and their order is the advice. Projects has the same leads in a table to sort and filter. A search's results aren't a data table either, since each is a passage to read and their order is fixed.

## Putting it online
Stet's pages are experimental, and `stet doc KNOWN.pages` lists their known bugs.

For a hosting service, run `stet release --verify --target x86_64-linux-gnu` and then `stet deploy docker`, which adds a Dockerfile and out/backup. Ship everything in out/, and give it these settings. `stet doc DEPLOY BACKUPS` has the rest.
- HOST=0.0.0.0 serves other machines, and PORT is 8080 by default. HOSTS lists the names that people call it by, separated by commas, such as notes.example.com or a router's nas.lan or nas.fritz.box. The server refuses any other, apart from an address or a local name such as localhost.
- STET_BEHIND_PROXY=https says that a proxy in front of it handles TLS. With no proxy, as on a local network, set it to `none`. Passwords and cookies then travel unencrypted.
- DATA is the folder that it saves in, which has to be on a disk that lasts. After the first start, set DATA_THERE=1, so that it won't start empty if that disk is missing. Back it up with `out/backup --from FOLDER --to NEW_FOLDER`, and never with cp.
- ADMIN_EMAIL and ADMIN_PASSWORD add a partner. Use an address that's yours, since its mail can reset the password. If no partner can sign in, a new address adds another. Partners can demote or disable each other.
- TZ is the firm's time zone, such as Europe/London, which decides what day it is. Without it, that's the machine's.
- SMTP is the mail relay's HOST:PORT, and SMTP_LOGIN is user:password@HOST if it needs a login. MAIL_FROM is the sender's address, and SITE_URL is where a mail's links lead.
