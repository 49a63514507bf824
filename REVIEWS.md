# Reviews

## 2027-01-08, at 5b4f346
Each case starts on day 0, with a policy of 7 days and 2 renewals. Trips A, B and C are on days 7, 28 and 49, and each calls at Máze at 16:00 and Guovdageaidnu at 18:00. Elle stays at Máze and has B-001, due on day 7. Niila stays at Guovdageaidnu, and is promised it on day 7.

### Bugs
1. **The remedy for a mistyped visit can lose the loan.**
   - Input: move A's Máze visit to 16:00 on day 18 by mistake, and then to 16:00 on day 8. Elle's book is now due on day 28. Do as NOTES.md says for this, "return the copy and lend it again": `POST /loans/1/return`, and then `POST /loans` for Elle and B-001.
   - Right answer: she ends up with an open loan, due on day 8. That's what the remedy is for, and she still has the book.
   - What it did: the return got 200, and the new loan 409 `promised_to_another`. A return can't be undone, so Elle has no open loan and is on no list. Niila is promised B-001 on day 7, and A's list says to `pack` it from the library. The refusal follows another line of NOTES.md, so the fault may be in the advice.
2. **A cancellation is blamed for a wait that only a move caused.** This one is small.
   - Input: cancel A's Máze visit, which delays Niila to day 28. Move A's Guovdageaidnu visit to 18:30 on day 7. Record Elle's return.
   - Right answer: Niila's `delayed_by` is empty. He's back at the very visit that he was first promised, and a move "isn't a delay". It is empty if the return is recorded before the move.
   - What it did: his pickup is that visit, but `delayed_by` still has the canceled one, and he's listed in `GET /requests?delayed=true`. NOTES.md says that a delay keeps its `promised_for`, but not that a move can keep it from ending.

### For the owner to decide
README.md or NOTES.md allows each of these, but each was seen, and could hurt someone.
1. **Moving a whole trip by three hours can cost a reader three weeks, depending on the order of the moves.** Give each trip a third stop at 14:00, where Sunna stays. Add a second copy, B-002, and have her request the book. She's promised B-002 on day 7. Move A's visits to 17:00, 19:00 and 21:00, first to last. Niila is switched to B-002 on the way and keeps it, so Sunna waits until day 28 while B-001 goes back to the shelf. She isn't reported as delayed, and the replies show only the trip. If the same visits are moved last to first, both readers keep day 7.
2. **A bus that's held up on its first day is told to pack books that it left without.** At noon on day 7, Niila requests a copy that's on the shelf, and is rightly promised it on day 28. Move both of A's visits to day 8, as README.md advises for a crew that's held up. He's now promised it on day 8, and A's list says `pack`. A copy that was already returned on the bus changes from `pass_on` to `pack` too. NOTES.md says that the bus is then taken not to have left, but README.md says that a moved visit means it stays out.
3. **A loan doesn't go with its visit to an earlier day,** which is the open question in NOTES.md. Move A's Máze visit to day 6, and straight back. The timetable is as it was, but Elle's book is due on day 28, Niila's pickup is on day 28, and A's list is empty. If a visit is moved to the wrong year and back, its loan is left `unscheduled`, and its copy is promised to nobody.
4. **A move can make a book overdue on a minute's notice.** At noon on day 7, move A's Máze visit from 16:00 to 12:01. Elle is `overdue` on day 8, though the bus had gone when she came at the hour she'd been told. Rule 13 asks for this, whereas a cancellation always gives her until another day.
5. **One reader can hold a copy with no due date while others wait.** Sunna's only stay ends on day 8, and she requests a book with one copy. She's promised it on day 7 with no `due`, and Niila's later request is `waiting`. Likewise, Elle is refused a renewal for Niila's sake, but can empty her stays and still not be overdue on day 60. You've accepted that a change of stays may keep a book longer, but nothing limits how long.
6. **A large enough library can't move or cancel a visit.** With 400 readers at the limits of 100 stays and 100 requests, and a year's timetable, both got 503 after 4 s. With 200, both took about 2 s.

### What else was tried, with no bug found
- On two copies of the built server: 3,000 random changes, 40% of them moves, checking rules 2 and 12 to 14, that a move adds no delay, and that a cancellation reports each request that it postpones. Then 2,400 more from eight callers at once, with no 500 and no request shown half changed.
- No token, another reader's ids and `Idempotency-Key`, and a renewal that was repeated on the other server after both had been killed.
- Fractions of a second, 24:00, both changes of the clocks, the years 0 and 9999, odd names and barcodes, and paging.
- On the simulated clock: a late bus, an overdue borrower's next visit moved to today, and a moved visit canceled afterward.
- Eight writes straight to the database that break its rules, which it refused.
- 3,000 loans due at one visit, with 3,000 requests for one book. Each move, and canceling a trip, took about a second or less.
