# Notes

## Open questions
None.

## Rules that must always hold

### Who may see and do what
- Only people whom a partner has invited get in. A visitor, or someone who has left, sees nothing.
- No invitation is accepted after its recorded sender was disabled or made a consultant.
- No change gives two people the same name.
- Everyone in the firm sees every architect, project, lead and history. Anyone may record and correct architects, projects and their dates, record or withdraw an architect's word, and add a note.
- Everyone sees how each lead ended.
- A firm may have several partners, and each can do all that the brief gives the partner.
- Only a partner assigns a lead.
- Only the assigned consultant or a partner closes a lead, or logs a call on it.
- A call's day is only corrected by the assigned consultant while the lead is open, or by a partner, even once it's closed.
- A closed lead keeps its outcome and its consultant until a partner reopens it.
- Only a partner opens the report of the firm's results, deletes anything, or manages people.
- A lead's debrief is read only by the partners, and by the consultant who had the lead when it was closed. It makes no difference to anyone else's search.

### Estimates
- An architect's typical delay is the median delay of their completed milestones, and of nobody else's.
- A delay runs from the first date that was announced, and not from a later promise. That date can be corrected, and the project's history shows who did it.
- The usual estimate is the announced date plus that delay, which counts as 0 without a history. Only the milestone's own word moves it from there.
- Word never changes an announced date, an architect's typical delay or another project's estimates.
- No estimate falls on or before the day of its milestone's word.
- A late funding affects the layout's estimate only through the median.
- An actual date always replaces an estimate.
- No project is "Probably fixed" while its layout's estimate is before its funding's best date.
- No window is shown as open once its layout is known to be fixed, and no funded project is shown as too early.

### The book
- Nothing is recorded as having happened on a day that hasn't come.
- No change makes a second architect of the same name, or gives one architect a second project of the same name.
- No change gives an architect, a project or a person a name with nothing visible in it.
- Every project has an architect.
- A lead that has been called stays on the call list until it's closed.
- Nobody writes history in someone else's name, and nobody rewrites it. It only goes when its project is deleted.
- A lead's first call, latest call and call-back always agree with its history, corrections included.
- A call and the word that's given with it are saved together, or not at all.
- Nobody overwrites or decides on something that has changed since they saw it.
- A click or a tap beside a dialog never loses what was entered in it.

### Searching what was written
- A search changes nothing in the book.
- Each text that's shown has the phrase in it, and no project is listed twice.

## Other rules that a user would notice
- Funding and layout delays go into one median, including those of the project that's being estimated. An early milestone is a negative delay.
- With an even number of delays, the median is halfway between the middle two, rounded down to a day.
- A milestone needs an announced date, an actual date or both. One that was never announced doesn't count toward the delay.
- Dates are from 1950 to 2100. The announced layout date has to be after the announced funding date, but actual dates may come in either order.
- Word is "not yet", with or without a revised date, on a milestone that has no actual date. It can be recorded on a closed lead too. It's dated the day that it's saved, even with a call on an earlier day, and a revised date has to be after that day.
- A new revised date replaces the last. "Not yet" alone keeps the last, even if that has passed, and the word takes the new day and the new author.
- Withdrawing word clears its day and its revised date, and brings no earlier word back. It's refused if there's none. Each recording and each withdrawal leaves an entry in the history, even if it repeats the last.
- Recording or withdrawing word is refused if that milestone's dates or word have changed since they were seen. A call is only refused for a milestone that it gives word on. New word doesn't stop an edit, or the recording of an actual date.
- Editing a project keeps its word. An actual date overrides word, even if it's before the word's day, and the word counts again if that date is removed. Until then it's still shown, and can be withdrawn.
- A revised date that's after the announced one gives the later of itself and the usual estimate. Any other has the typical delay added to it. Then an estimate that's on or before its word's day becomes 30 days after that day, which the screens call a guess at when to ask again.
- The call list shows when word was last heard on either milestone, even one that has since happened.
- A window is open from the day of its funding through the day of its layout's estimate. After that it's "Probably fixed", and stays on the call list until someone records the date or closes the lead.
- But a layout's estimate that's before the funding's best date is out of date. The project is "Too early" or "Opening soon" until that date, and from then on "Needs a new date", where the most recent funding comes first. The estimate is still shown, marked as out of date, but no screen says that the window has closed or counts the days left, and the drawing marks just the funding.
- A chart marks each actual date that's within its span, and puts no "Actual date" mark at its edge for one that isn't. While the layout's estimate is out of date, the funding's mark is its solid diamond. A layout that was fixed before its funding has no window.
- A project is "Not pursued" if its layout is fixed, nobody has its lead and no call has been logged on it. It's off the call list and isn't a result, so past projects can be recorded just for their dates.
- Whoever closes a lead chooses its outcome. Closing it as too late doesn't record a layout date. A canceled project is closed as lost.
- A result belongs to the lead's consultant, whoever closed it, and to the year in which it was closed. The win rate is out of all closed leads.
- Results place the first call before, in or after the window by the best dates known now, so that can change as word and actual dates come in. While the layout's estimate is out of date, a call is in the window from the funding's best date on, and before it otherwise.
- A dialog that has fields stays open at a click or a tap beside it. Cancel and Escape close it, and drop what was entered.
- An architect who is added from the project form is chosen there, with no warning. Every other field keeps what's in it, even a half-typed date.
- A call can be logged for an earlier day. The latest call decides when to call back, which has to be after that call. Of two calls on one day, the one that was logged later is the latest.
- If a lead's call-back is after today, "Call again on" starts with that day and says that it's already agreed, so a call only cancels it if the caller clears the field. Otherwise the field starts blank. Until it's touched, it follows a colleague's call.
- A call's corrected day can't be after today, and has to be before that call's call-back day. The correction is refused if that call's day has changed since it was seen. It leaves the outcome, the closing day and the debrief alone, and Results go by the corrected days.
- A corrected call's entry stays as it was saved, with the day that it has now beside it, and a new entry says who changed it, from what and to what. A correction to the same day saves nothing.
- A date or a detail that has been changed and then changed back counts as unchanged, so it doesn't stop a colleague's edit. That includes a call's day, and word that was recorded and then withdrawn.
- A project isn't deleted if anything has been added to its history since the partner saw it. Changing someone's role or access, or withdrawing their invitation, is stopped if their role or access has changed since, even if it has been changed back, or if they've been invited again.
- Inviting someone again before they've accepted replaces the name and the role that they were given. An invitation belongs to whoever sent it last, and People shows who that was.
- Disabling a partner or making them a consultant withdraws each invitation of theirs that hasn't been accepted, even if it has expired or its invitee is disabled. Enabling or promoting them brings none back. The partner who does it is warned first, and an invitation that's sent after the warning goes too, without stopping the change.
- Reopening a lead erases its debrief. A closed lead has to be reopened before it's reassigned or its project is deleted, and an architect can only be deleted once they have no projects.
- A lead can be given to a partner, or to someone who hasn't accepted their invitation yet. When someone is disabled or their invitation is withdrawn, their open leads become unassigned, and so does any of theirs that's reopened.
- People's names count as the same if they differ only in case, spaces or invisible characters. A change of name or an invitation that would repeat one is refused. Invited and disabled people hold their names, and a withdrawn invitation frees its name.
- People who already share a name keep it until they change it. Respelling it, even just in case, is a change, and is refused while someone else has it.
- A partner whom ADMIN_EMAIL adds is never refused, and gets the first free name of "Partner", "Partner 2" and so on.
- Names of architects, and of one architect's projects, are compared as people's are, whenever one is added or renamed, or a project changes architect.
- Twins and blank names that a book already has stay until they're changed, and stop no other edit. Respelling a twin is refused while the other has the name. A project with a blank name can be moved, unless its new architect has one too.
- A phone number is shown as it was typed. Its link stops at the first letter, comma, slash or #, and keeps only the digits and a leading +, which is one that comes before any digit, as in "(+44) 113". In such a number, "(0)" is dropped. With no digits left, there's no link.
- "Search what was written" is for anyone in the firm. It looks through projects' notes, what was said on calls, and the debriefs that the person may read, on open and closed leads. It leaves out names, notes on an architect, and the entries that the book writes itself. The table's search and filters don't narrow it.
- A phrase is 2 to 100 characters once the spaces around it are dropped, and has no wildcards. A text matches if the whole phrase is anywhere in it, ignoring case, so "STRASSE" finds "Straße". Accents count, however they were typed, and so do the spaces and line breaks inside a phrase or a text.
- A project that's found shows how many of its texts match, and the newest of those. A note's day is the firm's day when it was saved, a call's is the day that it has now, and a debrief's is the day that its lead was closed. Of two on one day, the one that was saved later is newer. A debrief is saved as its lead closes, and correcting a call doesn't count as saving it again.
- Found projects go by the day of the text that's shown, most recent first, and then by their name and their architect's, ignoring case. The first 20 are shown, with the number found in all.
- A search stays on Projects, and follows changes to the book, until it's cleared, another phrase is tried or the page is reloaded.
