# Notes

## Open questions
None.

## Rules that must always hold

### Who may see and do what
- Only people whom a partner has invited get in. A visitor, or someone who has left, sees nothing.
- No invitation is accepted after its recorded sender was disabled or made a consultant.
- Everyone in the firm sees every architect, project, lead and history, and how each lead ended. Anyone may record and correct architects, projects and their dates, record or withdraw an architect's word, add a note, and search what was written.
- A firm may have several partners. Only a partner assigns a lead, opens the report of the firm's results, deletes anything, or manages people.
- Only the assigned consultant or a partner closes a lead, or logs a call on it.
- A call's day is only corrected by the assigned consultant while the lead is open, or by a partner, even once it's closed.
- A closed lead keeps its outcome and its consultant until a partner reopens it, so until then it isn't reassigned and its project isn't deleted.
- A lead's debrief is read only by the partners, and by the consultant who had the lead when it was closed. It makes no difference to anyone else's search.

### Estimates
- An architect's typical delay is the median delay of their completed milestones, and of nobody else's.
- A delay runs from the first date that was announced, and not from a later promise. That date can be corrected, and the project's history shows who did it.
- The usual estimate is the announced date plus that delay, which counts as 0 without a history. Only the milestone's own word moves it from there, so a late funding affects the layout's estimate only through the median.
- Word never changes an announced date, an architect's typical delay or another project's estimates.
- No estimate falls on or before the day of its milestone's word.
- An actual date always replaces an estimate.
- No project is "Probably fixed" while its layout's estimate is before its funding's best date.
- No window is shown as open once its layout is known to be fixed, and no funded project is shown as too early.

### The book
- Nothing is recorded as having happened on a day that hasn't come.
- No change gives two people, two architects or two of one architect's projects the same name, or gives any of them a name with nothing visible in it. Names are the same if they differ only in case, spaces or invisible characters. Invited and disabled people hold their names, and a withdrawn invitation frees its name. A shared or blank name in an older book stops no other edit, but even respelling it counts as a change. A project can be moved with a blank name, but never to an architect who has one of the same name.
- Every project has an architect, so an architect can only be deleted once they have no projects.
- A lead that has been called stays on the call list until it's closed.
- Nobody writes history in someone else's name, and nobody rewrites it. It only goes when its project is deleted.
- A lead's first call, latest call and call-back always agree with its history, corrections included.
- A call and the word that's given with it are saved together, or not at all.
- Nobody overwrites or decides on something that has changed since they saw it.
- A dialog that has fields stays open at a click or a tap beside it, with all that was entered. Cancel and Escape close it, and drop that.
- A search changes nothing in the book. Each text that it shows has the phrase in it, and no project is listed twice.

## Other rules that a user would notice

### Dates and delays
- A milestone needs an announced date, an actual date or both. Dates are from 1950 to 2100. The announced layout date has to be after the announced funding date, but actual dates may come in either order.
- Funding and layout delays go into one median, including those of the project that's being estimated. An early milestone is a negative delay, and one that was never announced doesn't count.
- An architect who is added from the project form is chosen there, with no warning. Every other field keeps what's in it, even a half-typed date.

### Word
- Word is "not yet", with or without a revised date, on a milestone that has no actual date. It can be recorded on a closed lead too. It's dated the day that it's saved, even with a call on an earlier day, and a revised date has to be after that day.
- A new revised date replaces the last. "Not yet" alone keeps the last, even if that has passed, and the word takes the new day and the new author.
- A revised date that's after the announced one gives the later of itself and the usual estimate. Any other has the typical delay added to it. Then an estimate that's on or before its word's day becomes 30 days after that day.
- An actual date overrides word, even if it's before the word's day, and the word counts again if that date is removed. Until then it's still shown, and can be withdrawn.
- Withdrawing word clears its day and its revised date, and brings no earlier word back. It's refused if there's none. Each recording and each withdrawal leaves an entry in the history, even if it repeats the last.
- The call list shows when word was last heard on either milestone, even one that has since happened.

### Windows
- Once its layout's estimate has passed, a project is "Probably fixed", and stays on the call list until someone records the date or closes the lead.
- But a layout's estimate that's before the funding's best date is out of date. The project is "Too early" or "Opening soon" until that date, and from then on "Needs a new date". The estimate is still shown, marked as out of date, but no screen says that the window has closed or counts the days left.
- A chart marks each actual date that's within its span, and puts no "Actual date" mark at its edge for one that isn't. A layout that was fixed before its funding has no window. While the layout's estimate is out of date, the chart marks just the funding, with a diamond that's solid once the funding has come, and faded at the edge if it's outside the span.

### Calls
- A call can be logged for an earlier day. The latest call decides when to call back, which has to be after that call. Of two calls on one day, the one that was logged later is the latest.
- If a lead's call-back is after today, "Call again on" starts with that day and says that it's already agreed, so a call only cancels it if the caller clears the field. Otherwise the field starts blank. Until it's touched, it follows a colleague's call.
- A corrected call's entry shows the day that it has now beside the one that was logged, and a new entry says who changed it, from what and to what. Results go by the corrected days.

### Leads and results
- A lead can be given to a partner, or to someone who hasn't accepted their invitation yet. When someone is disabled or their invitation is withdrawn, their open leads become unassigned, and so does any of theirs that's reopened.
- A project is "Not pursued" if its layout is fixed, nobody has its lead and no call has been logged on it. It isn't a result, so past projects can be recorded just for their dates.
- Whoever closes a lead chooses its outcome. Closing it as too late doesn't record a layout date. A canceled project is closed as lost.
- A result belongs to the lead's consultant, whoever closed it, and to the year in which it was closed. The win rate is out of all closed leads.
- Results place the first call before, in or after the window by the best dates known now, so that can change as word and actual dates come in. While the layout's estimate is out of date, a call is in the window from the funding's best date on, and before it otherwise.

### What counts as changed since it was seen
- A date or a detail that has been changed and then changed back counts as unchanged. That includes a call's day, and word that was recorded and then withdrawn.
- Recording or withdrawing word is stopped by a change to that milestone's dates or word, and a call only by a change to a milestone that it gives word on. New word doesn't stop an edit, or the recording of an actual date.
- Correcting a call is stopped by a change to that call's day, and deleting a project by anything that has been added to its history.
- Changing someone's role or access, or withdrawing their invitation, is stopped by a change to their role or access, even one that has been changed back, or by a new invitation to them.

### People
- A partner whom ADMIN_EMAIL adds is never refused, and gets the first free name of "Partner", "Partner 2" and so on.
- Inviting someone again before they've accepted replaces the name and the role that they were given. An invitation belongs to whoever sent it last, and People shows who that was.
- Disabling a partner or making them a consultant withdraws each invitation of theirs that hasn't been accepted, even if it has expired or its invitee is disabled. Enabling or promoting them brings none back. The partner who does it is warned first, and an invitation that's sent after the warning goes too, without stopping the change.
- A phone number is shown as it was typed. Its link keeps only the digits and a leading +, which is one that comes before any digit, as in "(+44) 113". With no digits, there's no link.

### Searching what was written
- A search covers open and closed leads. It leaves out names, notes on an architect, and the entries that the book writes itself. The table's search and filters don't narrow it.
- A phrase is 2 to 100 characters once the spaces around it are dropped, and has no wildcards. A text matches if the whole phrase is anywhere in it, ignoring case, so "STRASSE" finds "Straße". Accents count, however they were typed, and so do the spaces and line breaks inside a phrase or a text.
- A note's day is the firm's day when it was saved, a call's is the day that it has now, and a debrief's is the day that its lead was closed. Of two texts on one day, the one that was saved later is newer. A debrief is saved as its lead closes, and correcting a call doesn't count as saving it again.
- Found projects go by the day of their newest matching text, most recent first, and then by their name and their architect's, ignoring case.
- A search stays on Projects, and follows changes to the book, until it's cleared, another phrase is tried or the page is reloaded.
