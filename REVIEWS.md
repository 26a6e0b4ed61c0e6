# Reviews

## 2027-01-09, at d00e201

**No bug was found.** The cases under "For the owner" were all seen, and could hurt a user, but each either follows a written rule or could fairly have been wanted.

### What was tried
All of the server's and the page's code was read. The built server was then tried by HTTP and in Chromium, and the page in scenes.
- **Searches:** odd text, ties, the shortest phrases and one padded with 50,000 spaces. Debriefs as their consultant, a colleague and a partner, and results left open through a reopening, a demotion and a disabling. Back, reload and a phone's width.
- **Callers:** a stranger, a repeated request, eight closings at once, a lost reply with a crash, and restarts with ADMIN_EMAIL set to an invited, an existing and a new address. Invitations whose sender or invitee was disabled.
- **Forms:** a colleague's change during a call, an edit, a closing, a deletion and the recording of a date. Half-typed dates, 1950 and 2100 in one milestone, the longest names and notes, and a tab left overnight.
- **Size:** with 3,000 open leads, a partner's call list opened in about 6 s, and assigning or searching took under a second.

### For the owner
1. **Should a click beside a dialog throw away what was typed in it?** Type 900 characters under "Log a call" or as a debrief, and click outside the dialog. It closes with no question or notice, and is empty when it's opened again. A tap above it on a phone does the same. This is how Stet's dialogs close, but a half-typed note survives leaving its page, and a call's text is quoted after a reload.
2. **Should a search overlook differences that a reader hardly sees?** Each of these gives "Nothing was found". Phones often type ’ where a desktop types ', and pasted text brings the others.

   | The note has | The phrase |
   |-|-|
   | architect’s | architect's |
   | "plant room", with a line break between the words | plant room |
   | "50 dB", with a no-break space | 50 dB |
   | "soundproof", with a soft hyphen | soundproof |
   | İstanbul | istanbul |

3. **Should architects' names be compared as people's are?** With "Holt & Co" in the book, it's accepted again with two spaces or a no-break space before the &. So is "Holt" followed by a zero-width space, beside "Holt". The copies look the same on the screens, and each has its own typical delay.
4. **Should a call-back be correctable?** Log a call for 2026-01-05 with a call-back on 2026-01-20, meaning 2027 for both. Correcting the call to 2027-01-05 is refused, even for a partner, since it has to stay before its call-back. So Results has the lead as first called "Before the window" for good. With only the call's year wrong, the correction is allowed.
5. **Should a name have to have something visible in it?** A consultant can change theirs to one zero-width space, which leaves their entries with no name to read. An architect can be given that name too.
6. **Should enabling an invited person bring their link back, or say that it won't?** Disable someone who hasn't accepted, and enable them. People has them as Invited again, but their link is refused as used or expired.
7. **Should ties in a search go by the alphabet?** On one day, "École" comes after "Zoo". With over 20 projects found, that can decide which are shown.

A town or an architect whose name is 100 letters with no space makes the project's page wider than a phone, which is unlikely to matter.

These limits in README.md were tried, and are as it says. The owner's tickets asked for each.
- A partner's second account, once accepted, is still a partner after the first is disabled.
- A bare "not yet" moves a lead from "Probably fixed" to "Closing soon" on a guess.
- "аnn", with a Cyrillic а, is accepted beside "ann".
- "0113 496 0102 - 12" links to tel:0113496010212.
