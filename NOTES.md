# Notes

## Open questions
SPEC.md leaves these open. Each says what the service does until the owner decides.

- **Is there a shortest loan?** No. A book is due at the borrower's first meeting with the bus on a later day, even if that's tomorrow.
- **May anything bring a due date forward?** No. The spec only says that a cancellation can't, but a replacement visit or a change of stops would surprise a reader just as much. So a copy can stay out longer than it needs to.
- **Does a reader who misses a pickup lose their place?** No. The request moves to their next meeting, until they or a librarian withdraw it.
- **Is there more than one bus?** No. Two trips can't share a day.

## Rules that must always hold
1. My book is never overdue before I've had a scheduled chance to return it.
2. A cancellation never brings my due date forward.
3. A copy that's promised or lent to me is nobody else's for that time.
4. I'm only promised the book that I asked for, in exactly the language that I asked for.
5. I'm only asked to collect a book at a visit that's going ahead, at the stop that I use that day.
6. No other reader can see or change where I stay, or what I ask for and borrow.
