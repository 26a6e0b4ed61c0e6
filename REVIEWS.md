# Reviews

## 2027-01-09, at d00e201

**No bug was found.** The cases under "For the owner" were all seen, and could hurt a user, but each either follows a written rule or could fairly have been wanted.

### What was tried
All of the server's and the page's code was read. The built server was then tried by HTTP and in Chromium, and the page in scenes.
- **Searches:** odd text, ties, the shortest phrases and one padded with 50,000 spaces. Debriefs as their consultant, a colleague and a partner, and results left open through a reopening, a demotion and a disabling. Back, reload and a phone's width.
- **Callers:** a stranger, a repeated request, eight closings at once, a lost reply with a crash, and restarts with ADMIN_EMAIL set to an invited, an existing and a new address. Invitations whose sender or invitee was disabled.
- **Forms:** a colleague's change during a call, an edit, a closing, a deletion and the recording of a date. Half-typed dates, 1950 and 2100 in one milestone, the longest names and notes, and a tab left overnight.
- **Size:** with 3,000 open leads, a partner's call list opened in about 6 s, and assigning or searching took under a second.

### For the owner
1. **Should a click beside a dialog throw away what was typed in it?** Type 900 characters under "Log a call" or as a debrief, and click outside the dialog. It closes with no question or notice, and is empty when it's opened again. A tap above it on a phone does the same. This is how Stet's dialogs close, but a half-typed note survives leaving its page, and a call's text is quoted after a reload.
2. **Should a search overlook differences that a reader hardly sees?** Each of these gives "Nothing was found". Phones often type ’ where a desktop types ', and pasted text brings the others.

   | The note has | The phrase |
   |-|-|
   | architect’s | architect's |
   | "plant room", with a line break between the words | plant room |
   | "50 dB", with a no-break space | 50 dB |
   | "soundproof", with a soft hyphen | soundproof |
   | İstanbul | istanbul |

3. **Should architects' names be compared as people's are?** With "Holt & Co" in the book, it's accepted again with two spaces or a no-break space before the &. So is "Holt" followed by a zero-width space, beside "Holt". The copies look the same on the screens, and each has its own typical delay.
4. **Should a call-back be correctable?** Log a call for 2026-01-05 with a call-back on 2026-01-20, meaning 2027 for both. Correcting the call to 2027-01-05 is refused, even for a partner, since it has to stay before its call-back. So Results has the lead as first called "Before the window" for good. With only the call's year wrong, the correction is allowed.
5. **Should a name have to have something visible in it?** A consultant can change theirs to one zero-width space, which leaves their entries with no name to read. An architect can be given that name too.
6. **Should enabling an invited person bring their link back, or say that it won't?** Disable someone who hasn't accepted, and enable them. People has them as Invited again, but their link is refused as used or expired.
7. **Should ties in a search go by the alphabet?** On one day, "École" comes after "Zoo". With over 20 projects found, that can decide which are shown.

A town or an architect whose name is 100 letters with no space makes the project's page wider than a phone, which is unlikely to matter.

These limits in README.md were tried, and are as it says. The owner's tickets asked for each.
- A partner's second account, once accepted, is still a partner after the first is disabled.
- A bare "not yet" moves a lead from "Probably fixed" to "Closing soon" on a guess.
- "аnn", with a Cyrillic а, is accepted beside "ann".
- "0113 496 0102 - 12" links to tel:0113496010212.

## 2027-01-09, a second review, at 495aa4c

**Two small bugs were found, both on the page.** Neither changes what's in the book. No wrong estimate, leak or lost save was found.

### Bugs
1. **Adding an architect while recording a project says that the project's text may not have been saved.**
   - **Input:** Open "Record a project", and type "Barn" as the project. Click "New architect", type "Zed", and click "Add to the book". Enter the two announced dates, and click "Save project".
   - **Right answer:** No warning. Nobody else changed anything, "Barn" stays in its field, and the project is saved. This is the usual way to record a new architect's first project.
   - **What it did:** As soon as Zed was added, it said "This page has changed, and your text may not have been saved. You had typed: “Barn”". That was still there on Barn's own page after the save, and stays until it's dismissed. On a phone, 390 by 750, it covers the navigation bar, so a press on "Call list" did nothing. The same words are the only warning when typing really has been lost.
   - At the same step, a half-typed date is cleared. With 03/04 and no year under "Funded on", the project was then saved as not yet funded.
2. **A project's chart leaves out the mark for an actual funding that came on the first of a month.**
   - **Input:** Record a project whose funding was announced for 2026-11-01 and came that day, with its layout announced for 2027-06-01. Open its page.
   - **Right answer:** The window starts with the solid mark that the legend calls "Actual date", as it does with 2026-11-02 for both dates.
   - **What it did:** There's no mark, so the funding is drawn like an estimate. The same goes for that actual date with no announced one. The words under the chart are right, and the call list does draw the mark.

### What was tried
The server's and the page's code was read again, apart from src/truth.stet. The built server was then tried by HTTP and in Chromium, and the clock and the disk in scenes.
- **Mail:** a relay that refuses, defers, stalls or is down, with good invitations among the bad, and a kill while mail was waiting. Odd addresses, a leaver's reset link, an invitation that's 400 days old, and withdrawing one that had been accepted.
- **Data:** a kill during eight callers' notes, after which all 715 that had been answered were there and in order. A full disk, two servers on one folder, and a journal that was cut short, altered or removed, with which the server won't start.
- **Clocks and settings:** a clock set back a day across a restart, a call typed over midnight, far and misspelled time zones, and browsers in other zones and languages. SITE_URL with a path, and ADMIN_EMAIL naming someone who was disabled.
- **Sessions:** one that ended under an open call, and under a debrief before a colleague signed in. Nine tabs over plain http, by a local network's name.
- **Screens:** the architect picker while a colleague moves the project or renames the architect, the tables' searches, filters and sorting, made-up addresses, each signed-in screen at 360 pixels, and up to 150 random steps from each of six screens.
- **Size:** with 1,000 architects, 3,000 projects and 2,500 closed leads, Projects, Architects, Results, the edit form and a project with 1,000 long calls each opened in under 2 s.

### For the owner
These were all seen, and each follows a written rule or could fairly have been wanted. The first review's questions are still open.
1. **Should a call with no call-back cancel the one that was agreed?** Log a call on 2027-01-05 with a call-back on 2027-02-01, and then "No answer." on 2027-01-09. "Call back in 23 days" becomes "Called today", so that call-back never comes due. The form doesn't show that there is one, and calls its field optional.
2. **Should a wrong outcome be correctable without moving the result?** The only way is to reopen the lead and close it again. One that was closed as lost in 2027, and put right in January 2028, leaves 2027's results and is a win of 2028. If its consultant has been disabled, the result goes to "Unassigned", and the lead can't be given back to them. The question before reopening mentions neither.
3. **Should People show that an invitation failed or has expired?** When the relay refuses the address, the invitation is accepted all the same, and only the server's log says that no mail went. People has that person as Invited, as it does someone whose link expired a year ago.
4. **Should the project form survive a reload once an architect is picked?** Before that, the name and the dates come back. After it, a reload, or a look at another screen and Back, empties the form and only quotes what was typed.
5. **Should the chart mark a layout that was fixed before its funding?** With the layout fixed on 2026-09-10 and the funding on 2026-11-20, neither actual date is drawn, on the project's page or in the call list.
