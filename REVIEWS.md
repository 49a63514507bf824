# Reviews

## 2027-01-08, at 5b4f346
Each case starts on day 0, with a policy of 7 days and 2 renewals. Trips A, B and C are on days 7, 28 and 49, and each calls at Máze at 16:00 and Guovdageaidnu at 18:00. Elle stays at Máze and has B-001, due on day 7. Niila stays at Guovdageaidnu, and is promised it on day 7.

### Bugs
1. **The remedy for a mistyped visit can lose the loan.**
   - Input: move A's Máze visit to 16:00 on day 18 by mistake, and then to 16:00 on day 8. Elle's book is now due on day 28. Do as NOTES.md says for this, "return the copy and lend it again": `POST /loans/1/return`, and then `POST /loans` for Elle and B-001.
   - Right answer: she ends up with an open loan, due on day 8. That's what the remedy is for, and she still has the book.
   - What it did: the return got 200, and the new loan 409 `promised_to_another`. A return can't be undone, so Elle has no open loan and is on no list. Niila is promised B-001 on day 7, and A's list says to `pack` it from the library. The refusal follows another line of NOTES.md, so the fault may be in the advice.
2. **A cancellation is blamed for a wait that only a move caused.** This one is small.
   - Input: cancel A's Máze visit, which delays Niila to day 28. Move A's Guovdageaidnu visit to 18:30 on day 7. Record Elle's return.
   - Right answer: Niila's `delayed_by` is empty. He's back at the very visit that he was first promised, and a move "isn't a delay". It is empty if the return is recorded before the move.
   - What it did: his pickup is that visit, but `delayed_by` still has the canceled one, and he's listed in `GET /requests?delayed=true`. NOTES.md says that a delay keeps its `promised_for`, but not that a move can keep it from ending.

### For the owner to decide
README.md or NOTES.md allows each of these, but each was seen, and could hurt someone.
1. **Moving a whole trip by three hours can cost a reader three weeks, depending on the order of the moves.** Give each trip a third stop at 14:00, where Sunna stays. Add a second copy, B-002, and have her request the book. She's promised B-002 on day 7. Move A's visits to 17:00, 19:00 and 21:00, first to last. Niila is switched to B-002 on the way and keeps it, so Sunna waits until day 28 while B-001 goes back to the shelf. She isn't reported as delayed, and the replies show only the trip. If the same visits are moved last to first, both readers keep day 7.
2. **A bus that's held up on its first day is told to pack books that it left without.** At noon on day 7, Niila requests a copy that's on the shelf, and is rightly promised it on day 28. Move both of A's visits to day 8, as README.md advises for a crew that's held up. He's now promised it on day 8, and A's list says `pack`. A copy that was already returned on the bus changes from `pass_on` to `pack` too. NOTES.md says that the bus is then taken not to have left, but README.md says that a moved visit means it stays out.
3. **A loan doesn't go with its visit to an earlier day,** which is the open question in NOTES.md. Move A's Máze visit to day 6, and straight back. The timetable is as it was, but Elle's book is due on day 28, Niila's pickup is on day 28, and A's list is empty. If a visit is moved to the wrong year and back, its loan is left `unscheduled`, and its copy is promised to nobody.
4. **A move can make a book overdue on a minute's notice.** At noon on day 7, move A's Máze visit from 16:00 to 12:01. Elle is `overdue` on day 8, though the bus had gone when she came at the hour she'd been told. Rule 13 asks for this, whereas a cancellation always gives her until another day.
5. **One reader can hold a copy with no due date while others wait.** Sunna's only stay ends on day 8, and she requests a book with one copy. She's promised it on day 7 with no `due`, and Niila's later request is `waiting`. Likewise, Elle is refused a renewal for Niila's sake, but can empty her stays and still not be overdue on day 60. You've accepted that a change of stays may keep a book longer, but nothing limits how long.
6. **A large enough library can't move or cancel a visit.** With 400 readers at the limits of 100 stays and 100 requests, and a year's timetable, both got 503 after 4 s. With 200, both took about 2 s.

### What else was tried, with no bug found
- On two copies of the built server: 3,000 random changes, 40% of them moves, checking rules 2 and 12 to 14, that a move adds no delay, and that a cancellation reports each request that it postpones. Then 2,400 more from eight callers at once, with no 500 and no request shown half changed.
- No token, another reader's ids and `Idempotency-Key`, and a renewal that was repeated on the other server after both had been killed.
- Fractions of a second, 24:00, both changes of the clocks, the years 0 and 9999, odd names and barcodes, and paging.
- On the simulated clock: a late bus, an overdue borrower's next visit moved to today, and a moved visit canceled afterward.
- Eight writes straight to the database that break its rules, which it refused.
- 3,000 loans due at one visit, with 3,000 requests for one book. Each move, and canceling a trip, took about a second or less.

## 2027-01-08, a second review, at 15532e4
The code is as it was for the review above. This one looked at what happens overnight, at things that are recorded late, and at running the service for years. Unless a case says otherwise, it has the policy, readers and trips given above, but B-001 starts on the shelf, with no requests.

### Bugs
1. **In a large library, missed pickups can stop all lending and returning, and it doesn't recover.**
   - Input: publish the year's timetable of test/large_library.py. Add 100 books with one copy each, and 100 readers who each request all of them. Each reader has 100 stays of four days, and reader n's stay i is at stop `1 + (n + 7 * i) % 40`. Every request is accepted, in about 0.1 s at most. Lend another book, which nobody has requested. The first reader misses the visit where they're promised the 100 books. After midnight, record the other book's return.
   - Right answer: 200, and the missed pickups are "planned again within about 15 minutes of midnight", as NOTES.md says. It lets a change be refused if planning *it* takes too long, but this return has nothing to plan. README.md warns only of changes to the timetable or the policy.
   - What it did: 503 after 3 s. So did lending, retiring a copy, canceling the missed visit and withdrawing a request, so the librarian can't make the library smaller either. A restart didn't help. The requests still showed yesterday's pickup, the log kept saying that the job "update the plan" was stuck, and `/healthz` gave 200.
   - That library was built through the routes alone, and ran over a real midnight. With 400 readers, loaded and aged by SQL, such calls got 500, and a return still did 14 minutes later.
2. **If a trip's first day is canceled the next morning, the bus is told to hand out a book that it left without.**
   - Input: trip A calls at Máze at 16:00 on day 7, and at Guovdageaidnu at 10:00 on day 8 and 18:00 on day 9. Trips on days 28, 49 and 70 call at Guovdageaidnu at 14:00 and Máze at 16:00. Elle requests B-001, and is promised it on day 7. A storm keeps the bus home. At 07:00 on day 8, cancel the Máze visit. A's list is now empty, so the bus leaves without B-001. At noon, Niila requests it.
   - Right answer: he isn't promised it on A. NOTES.md says that when the bus "leaves on a later day, it has only what's on its list then". If the same visit is canceled at 23:50 on day 7, he's promised day 70, and A's list stays empty.
   - What it did: he's promised B-001 on day 9, and the list of the trip that has left says to `pack` it. He'd come for a book that's at the library.
3. **Correcting TIME_ZONE puts visits out of order, with no warning.**
   - Input: publish the trips in the default zone. Lend B-001 to Elle, and have Niila request it. Restart with `TIME_ZONE=Europe/Helsinki`, and move A's Guovdageaidnu visit to 16:30 on day 7.
   - Right answer: Máze at 16:00 still comes first, and Niila keeps day 7, since README.md says that TIME_ZONE is "the zone of every `date` and `time`". Refusing to start would do too.
   - What it did: the trip lists 16:30 before 16:00, and Niila waits until day 28. A move to 17:00 gets 409 `bus_busy`, and one to 16:00, when the bus is at Máze, gets 200.
4. **A large cancellation that's repeated with its `Idempotency-Key` doesn't get the first reply.** This one is small, and the fault may be in README.md.
   - Input: cancel a visit that has 2,400 pickups, twice with one key. The first reply is 1.2 MB.
   - Right answer: the same reply, with its `delayed_requests`, as README.md promises. It is the same with 600 pickups.
   - What it did: 409 `already_done`. Sending it again without the key did give the report.

### For the owner to decide
README.md or NOTES.md allows each of these, but each was seen, and could hurt someone.
1. **A handover that's recorded the next day can be refused, and the book promised to someone else.** A calls at Máze on day 7 and Guovdageaidnu at 18:00 on day 8, and the later trips are as in bug 2. Elle requests B-001, and then Niila does. She's handed it on day 7, but the crew has no signal until noon on day 8. Her loan then gets 409 `promised_to_another`. Niila is promised the book that evening, and the list says to `pack` it, though she has it.
2. **A reader who never comes keeps a copy from everyone behind them.** Elle requests B-001 before Niila, and misses every pickup. With a fourth trip on day 70, his pickup slips from day 28 to 49 and 70, and then he's `waiting`, while nobody reads the book. Lending it to him at 18:00 on day 7, with the copy on the bus, gets 409 `promised_to_another`. A librarian has to notice, and withdraw her request.
3. **A renewal can move a reader to a copy whose return has just been missed.** Elle has B-001, which is promised to Niila. Sunna has B-002, due at a third stop at 10:00 on day 7, and doesn't come. At 15:00 Elle's renewal is granted, since Niila can have B-002. He gets nothing that day, and waits until day 28. Rule 12 holds only on paper.
4. **A reader is promised a copy that's on loan while another stays on the shelf.** Elle has B-001, and B-002 is free. Niila is promised B-001, so A packs nothing. If she's late, he waits until day 28.
5. **A change of stays excuses a missed return until midnight.** Elle has B-001, and misses the bus at 16:00 on day 7. At 23:00 she replaces her stays with one at Guovdageaidnu from day 8. On day 8 her loan is `due` on day 28, where it would have been `overdue`, and she can renew it herself.
6. **The order of publishing decides an unscheduled loan's date.** Lend Elle a book before there are any trips, and then publish C, B and A in that order. It's due on day 49, though she meets the bus on days 7 and 28.
7. **One reader can hold up the librarians.** 3,000 readers each wait for 3 of 100 books. Another requests all 100, and sends their unchanged stays 16 times at once. Adding a copy meanwhile took 6 s, in place of 0.03 s. With 10 requests each it took 15 s. A reader may send 1,000 such writes a day.

### What else was tried, with no bug found
- Ten years of history, with 20,800 past visits and 200,000 returned loans and fulfilled requests, beside 3,000 readers with 9,000 open requests. Lists took under 0.3 s, and lending and returning under 0.1 s. Six trips canceled in a row took about 5 s each.
- `pg_dump` and a restore, after which the replies were the same, and the database still refused a write that breaks a rule. Cutting the server's database connections.
- A storm whose two visits were canceled three days afterward, and a copy that was retired on the road.
- A reader's limit on writes from six callers at once, which let exactly 1,000 through. One `Idempotency-Key` with another body, and on another path.
- Missing, null and misspelled fields when canceling a trip or replacing stays, bad filters and cursors, and README.md's example as it's written.
