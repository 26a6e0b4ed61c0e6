# Notes

## Open questions
- **"Or none without a history."** We read this as no *delay*: an architect with no completed milestones is taken at their word, and the screen says so. It could also mean no estimate at all, which would keep their projects off the call list.
- **When an architect announces a new date,** the book keeps the first one. A delay that was measured from the latest promise would make every architect look punctual. An announced date can be corrected, and the project's history shows who did that.
- **"The partner."** A firm can have several, so that someone is left when one leaves. Each can do all that the brief gives the partner.

## Rules that must always hold

### Who may see and do what
- Only people whom a partner has invited get in. A visitor, or someone who has left, sees nothing.
- Everyone in the firm sees every architect, project, lead and history. Anyone may record and correct architects, projects and their dates, and add a note.
- Only a partner assigns a lead.
- Only the assigned consultant or a partner closes a lead, or logs a call on it.
- A closed lead keeps its outcome and its consultant until a partner reopens it.
- Only a partner sees the firm's results, deletes anything, or manages people.
- A lead's debrief is read only by the partners, and by the consultant who had the lead when it was closed.

### Estimates
- An architect's typical delay is the median delay of their completed milestones, and of nobody else's.
- An estimate is the announced date plus that delay. Without a history, it's the announced date.
- An actual date always replaces an estimate.
- Nobody is told to call about a layout that's known to be fixed, or that a funded project is too early.

### The book
- Nothing is recorded as having happened on a day that hasn't come.
- No architect is in the book twice, and nor is any of their projects.
- Every project has an architect.
- Nobody writes history in someone else's name, and nobody rewrites it. It only goes when its project is deleted.
- Nobody overwrites or decides on something that has changed since they saw it.
