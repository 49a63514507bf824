# Notes

## Rules that must always hold
1. My book is never overdue before I've had a scheduled chance to return it.
2. Nothing brings my open loan's due date forward: no cancellation, replacement visit, moved visit or change of stays. Only its hour on that day may become earlier.
3. A copy that's promised or lent to me is nobody else's for that time.
4. I'm only promised the book that I asked for, in exactly the language that I asked for.
5. I'm only asked to collect a book at a visit that's going ahead, at the stop that I use that day.
6. No other reader can see or change where I stay, or what I ask for and borrow. They may learn what README.md lists under "What one reader can learn of another", and no more.
7. A trip's list never tells me to take from the library a copy that comes back on that trip before it's handed out.
8. A trip's list never tells me to pass on a copy that I have to take from the library.
9. A trip that has ended never gets another visit.
10. Once I replace ADMIN_TOKEN, nothing but the new one signs in the first account.
11. My book is never due sooner than the shortest loan that applied when I borrowed it. For a loan from before there was a policy, that's 1 day.
12. Another reader's renewal never makes my pickup later, or takes it away.
13. Moving a visit to another hour of the same day never changes the day that a book I have is due.
14. A refused move changes nothing.
15. Other books' lapsed promises, however many, never stop me from lending, returning, renewing or requesting this one, withdrawing a request for it, or adding or retiring a copy of it.
16. No promise stops me from recording a loan that's been handed over.
17. The service never starts in another zone than its database's while visits are to come.

## Other rules that a user would notice
README.md gives the rest, and explains the words.

### Loans
- A librarian may lend a copy on any day, with or without a request.
- No loan or promise is shortened to fit before another reader's.
- A renewal may move another reader to another copy, if the usual plan gets it to them as early. A request with no pickup doesn't stand in its way.
- A change of stays may keep a book longer than a renewal could. It uses no renewal, and may make another reader's pickup later.
- Changing stays afterward doesn't excuse an overdue book. Canceling its due visit afterward does.
- A returned loan keeps its visit, wherever that's moved.
- Retiring a copy can't be undone, and leaves a loan of it open.

### Requests and promises
- A reader has one open request for each book and language. A withdrawn request is deleted.
- A request may be for a language that the library has no copy in. It waits for one.
- An older request doesn't change copies to let a newer one in. It gets the copy that it had, or else the first that suits, even if that keeps a newer one waiting.
- A copy can be promised at the very visit where it's due back, but it can't be lent until its return is recorded.
- A copy that's overdue, or has no due date, is promised to nobody. Nor does anyone follow a reader who has no visit to return it at.
- Nothing new is promised at a visit whose time has come. What was promised there doesn't lapse until the day ends, since the bus may be late, but an older request can still take its copy. The visit also stays the reader's next one until then.
- A promise that has lapsed is planned again within about 15 minutes of midnight, and before any change that touches its book.
- A change of policy isn't a delay, and nor is a renewal that postpones the borrower's own request. A request that had no promise is never delayed.
- A change is refused if planning it outlasts the database's 3 s limit on an idle transaction, or 5 s of CPU time. That includes planning the lapsed promises of the books that it touches: all of a reader's for a change of stays, and every book for a change of the timetable or the policy.

### Trips and the bus
- A trip's days run from its first visit that isn't canceled to its last.
- A visit can't be published in the past. A canceled one can't be restored, so publish another.
- When a database takes another zone, its past and canceled visits keep their `date`, `time` and `arrives_at`.
- A trip's packing closes at the start of its first day. After that it's only promised copies that were on its list then, or that come back on it. So a trip that's published on its own first day has nothing to pack, and one that's moved to begin today has what was on its list.
- A bus that leaves a day late can't be packed that morning. Whenever its earlier days are canceled, it has only the list from the start of its new first day, once the lapsed promises had been planned again. A pickup on a canceled day puts nothing on that list. A reader who has since been promised another copy from the shelf loses that pickup, and is reported as delayed.
- A returned copy is only passed on if the day of its return was a day of the trip then, and still is one. Otherwise it's packed.
