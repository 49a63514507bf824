# Notes

## Open questions
Each says what the service does until the owner decides.

- **Can a bus that leaves a day late still be packed that morning?** It can't, since packing closes at the start of a trip's first day. Say that a reader is promised a copy at 06:00 only because yesterday's pickup seems to have put it on the bus. If that visit is canceled at 07:00, they get it on a later trip, as they would have if it had been canceled before midnight. Keeping the promise would be wrong if the bus had already gone, and nobody records when it does.

## Rules that must always hold
1. My book is never overdue before I've had a scheduled chance to return it.
2. A cancellation never brings my loan's due date forward.
3. A copy that's promised or lent to me is nobody else's for that time.
4. I'm only promised the book that I asked for, in exactly the language that I asked for.
5. I'm only asked to collect a book at a visit that's going ahead, at the stop that I use that day.
6. No other reader can see or change where I stay, or what I ask for and borrow. They may learn what README.md lists under "What one reader can learn of another", and no more.
7. A trip's list never tells me to take from the library a copy that comes back on that trip before it's handed out.
8. A trip's list never tells me to pass on a copy that I have to take from the library.
9. A trip that has ended never gets another visit.
10. Once I replace ADMIN_TOKEN, nothing but the new one signs in the first account.
11. My book is never due sooner than the shortest loan that applied when I borrowed it.
12. Another reader's renewal never makes my pickup later, or takes it away.
13. Moving a visit to another hour of the same day never changes the day that a book I have is due.
14. A refused move changes nothing.
15. Missed pickups of other books never stop me from lending or returning this one.
16. No promise stops me from recording a loan that's been handed over.
17. The service never starts in another zone than its database's while visits are to come.

## Other rules that a user would notice
- A loan keeps the shortest loan that it was lent under, even while it's unscheduled. For a loan from before there was a policy, that's 1 day. A renewal, and a request's `due`, go by the present policy.
- No loan or promise is shortened to fit before another reader's.
- Changing the policy plans every request again, and isn't a delay.
- A renewal may move another reader to another copy, if the usual plan gets it to them as early. A request with no pickup doesn't stand in its way. The borrower's own may move later, and that isn't a delay.
- Only a librarian may renew an overdue loan. Every other refusal binds librarians too.
- Cancellations and changes of stays treat a renewed due date like any other, and leave the count of renewals alone.
- A change of stays may keep a book longer than a renewal could. It uses no renewal, and may make another reader's pickup later.
- An overdue loan is on the packing list at its borrower's next visit, as well as at the one that they missed.
- Nothing brings a loan's due date forward, not even a replacement visit, a moved one or a change of stops. A visit that's moved, or replaces a canceled one, may be at an earlier hour of the same day. If a mistyped visit has pushed a due date far off, return the copy and lend it again with `handed_over` true.
- A loan doesn't go with its visit to an earlier day. It's rescheduled as if the visit were canceled, so moving a visit from day 28 to day 27 can make a book due on day 49. So can moving it to day 29 and back.
- A request's `due` is a forecast, and may move either way with its pickup, also after a cancellation.
- An older request doesn't change copies to let a newer one in. It gets the copy that it had, or else the first that suits, even if that keeps a newer one waiting.
- A reader who misses a pickup keeps their place. The request moves to their next meeting, until they or a librarian withdraw it.
- There's one bus, so two trips can't share a day.
- A trip whose visits are all canceled afterward no longer counts as ended, so it takes visits again. What was returned on it is packed.
- A trip's packing closes at the start of its first day. After that it's only promised copies that were packed for it, or that come back on it. So a trip that's published on its own first day has nothing to pack. One that's moved to begin today has what was on its list.
- If all of a trip's visits so far are canceled or moved to later days, the bus is taken not to have left, and its packing opens again. When it leaves on a later day, it has only what's on its list then. A pickup on an earlier day that's canceled doesn't count, whenever it's canceled.
- If a trip's first days are canceled afterward, the bus left with the list from the start of its new first day, once the lapsed promises had been planned again. A reader who has since been promised another copy from the shelf loses that pickup, and is reported as delayed.
- A copy that's returned on a day of a trip is taken to be on the bus. It's only passed on if its return was on a day of the trip then, and that still is one. A trip's days run from its first visit that isn't canceled to its last.
- Nothing new is promised at a visit whose time has come. What was promised there doesn't lapse until the day ends, since the bus may be late, but an older request can still take its copy. The visit also stays the reader's next one until then.
- A copy can be promised at the very visit where it's due back, but it can't be lent until its return is recorded.
- A copy that's overdue, or has no due date, is promised to nobody. Nor does anyone follow a reader who has no visit to return it at.
- A missed pickup, or a promise of a copy that has become overdue, is planned again within about 15 minutes of midnight, and before any change that touches its book. Other books' lapsed promises, however many, never fail a loan, return, renewal, request or withdrawal, or adding or retiring a copy.
- A librarian may lend a copy on any day, with or without a request, unless it wouldn't be due back in time for another reader's promise. With `handed_over` true, that promise gives way.
- Changing stays afterward doesn't excuse an overdue book. Canceling its due visit afterward does.
- A visit can't be published in the past, or moved there. A canceled one can't be moved or restored, so publish another.
- When a database takes another zone, its past and canceled visits keep their `date`, `time` and `arrives_at`.
- A librarian may move a visit until its day ends, even if its hour has passed. It keeps its id, trip and stop.
- A loan is still due at a moved visit, unless that's now on an earlier day, or on one when the borrower doesn't use that stop. Then it's due at their first meeting after today that's no earlier than its old date. A returned loan keeps its visit, wherever that's moved.
- A move plans every request again, uses no renewal and isn't a delay. An earlier delay keeps the `promised_for` that it had.
- A request may be for a language that the library has no copy in. It waits for one.
- A reader has one open request for each book and language. A withdrawn request is deleted.
- A reader may have 100 stays and 100 open requests, and send each server 1,000 writes in 24 hours.
- A change is refused if planning it outlasts the database's 3 s limit on an idle transaction, or 5 s of CPU time. That includes planning the lapsed promises of the books that it touches: all of a reader's for a change of stays, and every book for a change of the timetable or the policy. Planning gets no more time, even for a cancellation.
- A reader sees which visit delayed them only if it was their own pickup.
- A request stops counting as delayed once it's fulfilled, or promised as early as before. One that had no promise isn't delayed.
- Retiring a copy can't be undone, and leaves a loan of it open.
