# Due When the Bus Returns

This is an HTTP service for a mobile library that serves Sámi communities, where some readers use different stops as the herding seasons change. A book can only be returned when the bus comes, so the service makes each loan due on a day when its borrower will meet the bus. It also plans how scarce copies pass between the readers who request them, tells the crew what to pack, and reports whom a cancellation delays. It keeps its data in Postgres.

## The words that it uses
- A **trip** is one journey of the bus, from the library and back. There is one bus, so two trips can't share a day.
- A **visit** is one call of a trip at a stop, on a date and at a time. Librarians publish, move and cancel visits. One that isn't canceled is *going ahead*.
- A **stay** says that a reader uses a certain stop from one day until another, or with no last day.
- A **meeting** is a visit that's going ahead at the stop which a reader uses that day. It's their chance to collect or return a book.
- A **book** is a title, and a **copy** is one volume of it in one Sámi language. A reader **requests** a book in a language, and **borrows** a copy.
- A **promise** sets a copy aside for a request. It runs from one meeting, the **pickup**, until the meeting at which the copy will be due. It *lapses* if the pickup is missed or the copy becomes overdue. All the promises together are the **plan**.

## Lending a book
Run `stet build`, which writes the program to tmp/main. Then paste all of this into bash, in the project's folder. It needs curl, openssl, GNU `date` and an installed Postgres, and port 8080 has to be free. It starts the service on a throwaway database, and stops it at the end.

```bash
(
  unset DATABASE_URL
  export DATA=$(mktemp -d) ADMIN_TOKEN=$(openssl rand -hex 16)
  kit/bin/with-database tmp/main > "$DATA/log" 2>&1 &
  trap "kill $!" EXIT
  url=http://127.0.0.1:${PORT:-8080}
  curl -fs --retry 60 --retry-delay 1 --retry-connrefused -o /dev/null "$url/healthz" ||
    { cat "$DATA/log"; exit 1; }

  api() {
    echo "> $1 $2"
    curl -sS -X "$1" "$url$2" -H "Authorization: Bearer $ADMIN_TOKEN" \
      -H "Content-Type: application/json" ${3:+-d "$3"}
    echo
  }

  # The bus calls at Máze in 7 days, and again in 21.
  api POST /stops '{"name": "Máze"}'
  for days in 7 21; do
    day=$(date -I -d "+$days days")
    api POST /trips '{"name": "Inland", "visits": [{"stop_id": 1, "date": "'$day'", "time": "10:30"}]}'
  done

  # Elle and Niila get the ids 2 and 3, and both stay at Máze.
  api POST /accounts '{"name": "Elle", "role": "reader"}'
  api POST /accounts '{"name": "Niila", "role": "reader"}'
  for id in 2 3; do
    api PUT /readers/$id/stays '{"stays": [{"stop_id": 1, "first_day": "'$(date -I)'"}]}'
  done

  # Elle borrows the only copy of a book. The loan's "due" is the visit in 7 days.
  api POST /books '{"title": "Beaivi, áhčážan", "author": "Nils-Aslak Valkeapää"}'
  api POST /books/1/copies '{"barcode": "B-001", "language": "sme"}'
  api POST /loans '{"reader_id": 2, "copy_id": 1}'

  # Niila requests it. The crew is to collect it from her at that visit, and pass it on to him.
  api POST /readers/3/requests '{"book_id": 1, "language": "sme"}'
  api GET /trips/1/packing-list

  # That visit is canceled. His request is reported as delayed, and her book is due in 21 days.
  api POST /visits/1/cancel
  api GET /loans/1
)
```

The last reply is Elle's loan. Its due date is the `date` in `due`, which is 21 days from the day that you run this.

```json
{"id":1,"reader_id":2,"copy_id":1,"book_id":1,"language":"sme","status":"due","lent_on":"2027-01-08",
 "due":{"id":2,"trip_id":2,"stop_id":1,"date":"2027-01-29","time":"10:30:00", …},"renewals":0,"returned_on":null}
```

## Routes
Bodies are JSON, of up to 64 KiB. Every route but `GET /healthz` needs a bearer token. An error is `{"error", "code"}`, though not all have a code. A list has up to 100 `items`, and if there are more, a `next` to send back as `?after=`. A write that's repeated with the same `Idempotency-Key` header gets the first reply. If that was over 1 MiB, as a large cancellation's can be, it wasn't kept, and the repeat gets 409 `already_done`. Sending the cancellation again without the key does get its report. In the table, `?` marks what may be left out.

| Route | Who | Takes | Notes |
|-|-|-|-|
| `GET /me` | anyone | | The caller's id, name and role |
| `GET`, `POST /accounts` | librarian | `name`, `role` | The role is `reader` or `librarian` |
| `POST /accounts/:id/token` | librarian | | Returns a new `token` each time, and ends the last one that it gave. 409 `first_account` for account 1 |
| `GET /stops`, `/trips`, `/trips/:id` | anyone | | |
| `GET /visits` | anyone | `stop_id?` | From today on, with those that are canceled |
| `POST /stops` | librarian | `name` | |
| `POST /trips` | librarian | `name`, `visits` | Each visit has `stop_id`, `date` and `time` |
| `POST /trips/:id/visits` | librarian | One visit | 409 `trip_ended` if the trip has ended. That comes after any 400 or 404, and before `bus_busy` |
| `POST /visits/:id/move` | librarian | `date`, `time` | Returns the visit's trip, or a refusal that's listed under Moves |
| `POST /visits/:id/cancel` | librarian | | Returns the `delayed_requests`. The visit may be in the past |
| `POST /trips/:id/cancel` | librarian | `from?` | The same for its visits from that date on. `{}` cancels them all |
| `GET /trips/:id/packing-list` | librarian | | |
| `GET /policy` | anyone | | |
| `PUT /policy` | librarian | `shortest_loan_days`, `most_renewals` | Whole numbers, from 1 to 365 and from 0 to 20. At first they're 1 and 2 |
| `GET /books`, `/books/:id` | anyone | `language?` | |
| `GET /copies` | anyone | `book_id?`, `barcode?` | |
| `POST /books` | librarian | `title`, `author?` | |
| `POST /books/:id/copies` | librarian | `barcode`, `language` | |
| `POST /copies/:id/retire` | librarian | | For a copy that's lost or worn out |
| `GET`, `PUT /readers/:id/stays` | that reader | `stays` | Up to 100, each with `stop_id`, `first_day` and `last_day?`. They can't share a day |
| `GET /readers/:id/next-visit` | that reader | | |
| `POST /readers/:id/requests` | that reader | `book_id`, `language` | Up to 100 open at once |
| `DELETE /readers/:id/requests/:id` | that reader | | |
| `GET /requests`, `/requests/:id` | their reader | `reader_id?`, `book_id?`, `status?`, `delayed?` | `waiting`, `promised` or `fulfilled` |
| `GET /loans`, `/loans/:id` | their reader | `reader_id?`, `copy_id?`, `status?` | `due`, `unscheduled`, `overdue` or `returned`. Each loan counts its `renewals` |
| `POST /loans` | librarian | `reader_id`, `copy_id`, `handed_over?` | Fulfills the reader's request, if they have one. See Loans |
| `POST /loans/:id/renew` | their reader | | Returns the loan, or a 409 that's listed under Renewals |
| `POST /loans/:id/return` | librarian | | |

A reader may send 1,000 writes in 24 hours to each copy of the server, and then gets 429. A librarian may do all that a reader may, for any reader, and has no such limit. A language is one of the ISO 639-3 codes `sma`, `sju`, `sje`, `smj`, `sme`, `sjk`, `smn`, `sms`, `sia`, `sjd` and `sjt`.

## How it decides
- **Loans.** A loan gets 409 `retired` for a retired copy, or else `promised_to_another` if the copy wouldn't be due back in time for another reader's pickup, or else `on_loan`. If the reader already has the copy, as when the crew had no signal, send `"handed_over": true`. The loan is then never refused with `promised_to_another`. It's an ordinary loan, made on the day that it's recorded. The book's requests are planned again around it, which adds nothing to `delayed_by`. **To correct a due date that a mistyped visit has pushed far off, record the copy's return, and lend it again with `handed_over` true.** Don't do that with a retired copy, which can't be lent again.
- **Due dates.** A loan's `due` is its reader's first meeting that's at least `shortest_loan_days` after the day it's lent. A later change of policy doesn't affect the loan. It's overdue once its due day has ended. With no such visit it's `unscheduled`, and can't be overdue. If the visit is canceled, or the reader moves away before it, the book is due at their first meeting after today that's no earlier than the old date.
- **Renewals.** A renewed loan is due at the first meeting that's at least the present `shortest_loan_days` after its due date, or after today if it's overdue. A refusal changes nothing, and has the first of these codes that applies:
  1. `returned`.
  2. `retired`: the copy is retired.
  3. `overdue`: only a librarian may renew an overdue loan.
  4. `renewal_limit`: it has had `most_renewals` or more.
  5. `no_later_visit`: it's unscheduled, or has no such meeting.
  6. `promised_to_another`: planning again with the new date would make another reader's pickup later, or take it away.
- **Moves.** A moved visit keeps its id, trip and stop. Its loans are still due there, and every request is planned again. That uses no renewal, and adds nothing to `delayed_by`. **A loan can't go with its visit to an earlier day,** since nothing brings a due date forward, or to a day when its borrower doesn't use that stop. It's then due at their first meeting after today that's no earlier than the old date, and moving the visit back doesn't bring that forward. Today's visit can be moved even if its hour has passed. A malformed body gets 400, and an unknown visit 404. A refusal changes nothing, and any other has the first of these codes that applies:
  1. 400 `no_such_time` or `in_the_past`: the clocks skip the new time, or it has passed.
  2. 409 `canceled`.
  3. 409 `visit_passed`: the visit's day is before today.
  4. 409 `bus_busy`: another visit is going ahead at that time, or the trip would share a day with another.
- **Promises.** Requests are served oldest first. Each gets the earliest `pickup` at which a copy is free of loans and of older requests' promises until its `due`, which counts from the pickup as a new loan's would. The plan is made again at each change, so a request's `pickup` and `due` can move either way.
- **Packing lists.** The lines are in the order of the visits. `pack` means take the copy from the library, `collect` that a reader is due to return it, and `pass_on` that it goes to the next reader after being collected on that trip, whether that return is still to come or has been recorded. A return that's recorded on a day of a trip counts as collected on it, also if it's early or overdue. A copy that was collected on an earlier trip is packed. `overdue` means collect or renew a book whose return was missed. Each overdue loan has one such line, among the `collect` lines of its borrower's next visit if they have one, and keeps its `collect` line at the missed visit.
- **The end of a trip.** A trip has ended when at least one of its visits isn't canceled, and all of them, canceled or not, are on days before today. It then takes no more visits, so publish a new trip. The service can't know when the bus really gets home, so until a trip has ended, an added or moved visit means that the bus stays out until then. **If your crew is held up, move the visit before its day is over. To replace it instead, add the new visit before canceling the old one, and before your last day is over.**
- **A trip that hasn't left.** If all of a trip's visits so far are canceled or moved to later days, the bus is taken not to have left, and not to be staying out. Its packing opens again, and a copy that was returned on it is listed as `pack`. **So if the bus has left, keep at least one visit on its first day.**
- **Delays.** A request's `delayed_by` lists the canceled visits that postponed it, and when it had been `promised_for`. That includes another reader's visit, if the copy was to come from them. If nothing was lost on the copy's own way, it lists the other canceled handovers of that book and language, or else the visits that were just canceled. A reader sees less: one entry for each pickup that they lost, whose `visit_id` is null unless that pickup itself was canceled. A delay ends when the request is fulfilled, or is promised for its `promised_for` or earlier. No move changes that time. So a reader who gets their first pickup back is still shown as delayed, if that visit has since been moved later.

## Known limits
- **The order in which visits are moved can cost someone a pickup,** since the plan is made again after each move. To make a whole trip later, move its last visit first.
- **A move at short notice can leave a book overdue,** since its loan is still due at that visit. Canceling the visit, even afterward, gives the borrower a later day.
- **A reader's stays can keep a copy without a due date indefinitely,** if they lead to no meeting. `GET /loans?status=unscheduled` finds those loans, and you can correct the stays or publish a visit.
- **A change of stays can excuse a missed return until midnight.** The book is then due at a later meeting, and isn't overdue.
- **A reader who never comes keeps others waiting,** since a missed pickup moves to their next meeting and they keep their place. You can withdraw their request.
- **A promise may rest on a lent copy while another is on the shelf, or on a return that has just been missed.** You can take a spare copy along, and lending it fulfills the request.
- **An unscheduled loan takes the first suitable trip that's published,** and an earlier one doesn't bring it forward. So publish trips in order of date.
- **One reader's many writes can slow the librarians,** since changes take turns. Replacing that reader's token stops them.

## Running it for a library
The service needs an empty database on Postgres 14 or later, and creates its own tables. Several copies of the server can share one database. Run tmp/main with these in its environment:
- DATABASE_URL names the database, as in `postgres://library:secret@localhost/library`.
- ADMIN_TOKEN is a secret of at least 16 bytes. It signs in the first account, which is a librarian, and nothing else does.
- HOST and PORT are where the server listens, by default 127.0.0.1 and 8080. HOSTS lists the names that it answers to.
- TIME_ZONE, by default Europe/Oslo, is the zone of every `date` and `time`.

### Changing the time zone
A database remembers its zone by name, so Europe/Oslo and Europe/Stockholm count as different. With another TIME_ZONE, the server refuses to start if any visit that isn't canceled is today or later, by the remembered zone. Its error names both zones. With no such visit, the database takes the new zone.

**Stop every copy of the server before changing zones.** The zone is only checked at startup, so a copy that's running would go on using the old one.

**A database from a build that didn't remember its zone takes the one that it's next started with.** Nothing can check that, so upgrade with the TIME_ZONE in which its visits were published.

### Ending a librarian's access
An account can't be removed or demoted, so end its token.
1. If they know ADMIN_TOKEN, replace it, and restart every copy of the server.
2. If they have an account of their own, send `POST /accounts/:id/token` for it, and give the new token to nobody.
3. A librarian can add accounts, and get a token for any but the first. If they may have done so, go through `GET /accounts`, and replace those tokens too, librarians' first.

### How large a library it can serve
A change to the timetable or the policy plans every request again, and is refused if that takes too long. These were tried on a development build with four cores, and a year's timetable of 2,080 visits to 40 stops.

| Readers | Each had | A cancellation |
|-|-|-|
| 3,000, with 3,000 books | 8 stays, a loan and up to 3 requests | Of a whole trip, took about 3 s in some runs and 5 to 6 s in others |
| 150 | 100 stays and 100 waiting requests, which are the limits | Took 2 to 3 s |
| 200 | The same | Took 3 s at best, and was mostly refused with 503 |
| 500 | The same | Was refused with 500, at the limit of 5 s of CPU time |

test/large_library.py builds the first of these with `SCALE=20`. There a change of policy took up to about 3 s, and so did each of eight renewals at once of the book that everybody wanted. Moving the visit with the most loans took about half a second. A shortest loan of 180 or 365 days added about half a second to planning every request. A packing list with 3,000 overdue loans took under a second.

The other sizes depend on the stays. With readers at both limits who changed stops every four days, 50 took about 2 s and 150 were refused.

After midnight, lapsed promises are planned again a book at a time, and other changes come in between. In the first library, 2,300 books took about a minute, and a return meanwhile took under 0.1 s. With 200 readers at both limits, 100 books took under 20 s. slow/missed_pickups.sh runs that case.

## What one reader can learn of another
No reply to a reader has another's name, id, stays, requests or loans, and asking for one of those gets the same 404 as if it didn't exist. This much does show, though never whom it's about:
- **When a copy is taken.** A request's `status`, `copy_id`, `pickup` and `due` depend on the loans and older requests of that book in that language, and on which of its copies are on the bus. So they move when someone ahead borrows, renews, returns, moves, withdraws or is late. Anyone may request any book and try out stays, and so find the very visits at which a copy is to be collected or is due back. That's a stop and a day of someone who reads that book, which in a small place may be enough to guess who.
- **That someone is waiting for a book that they have.** A renewal that passes the other checks gets `promised_to_another` if it would postpone another reader's pickup of that book in that language, even one for a newer request than their own. The refusal names no reader, request, stop or date. But a borrower knows the date that they'd have got, and by trying again on other days or with other stays, they can narrow down when the request was made and when the copy is needed.
- **That a cancellation was to blame.** `delayed_by` doesn't name another reader's visit, or say how many there were. But cancellations are public, so a reader who watches both can match their delay to the visit.
- **How busy the library is.** Accounts, requests and loans are each numbered in order, so a reader's own ids say how many others were made in between.
- **That someone is making a change.** Changes take turns, so one can slow another's reply. And a change just after midnight moves the lapsed promises of the books that it touches then, a little sooner than usual.

## What's proved, and what isn't
The decisions about dates and promises are proved, which means that `stet prove` has checked them for every input. The database also refuses a change that would break the main rules. Everything else is only tested, by `stet test --scripts`, on examples and on random inputs. The numbers in brackets are those of the rules in NOTES.md.

### Proved
These hold of the functions in src/rules/, whenever they return. They take the visits to be in order of time, the requests to be oldest first, and each copy to be listed once. The proofs stop there, and say nothing of SQL, routes or replies.

**Visits and stays**
- A reader's next visit is their first meeting from today on.
- The test for overlapping stays passes just when no two share a day, provided that none ends before it begins. So stays that pass give a reader at most one stop a day. (5)
- A trip doesn't count as ended while it has a visit today or later, even a canceled one. After that it does, unless all its visits are canceled. That the server then refuses a visit is only tested. (9)

**Due dates**
- A loan's due date is only ever set to a visit that's still to come and going ahead, at the stop that the borrower uses that day. That a visit can't be moved into the past is only tested. (1)
- A book is only overdue after the day of that visit, and never if it was canceled. Finding the overdue loans for `?status=overdue` and for packing lists is only tested. (1)
- A new loan is due at its borrower's first meeting once the shortest loan has passed. If there's none yet, it remembers the first day on which it may be due. (11)
- No cancellation, move, change of stays or renewal brings a due date forward, even if the loan is unscheduled in between. None of them makes a book overdue at once. (1, 2, 11)
- A loan that loses its visit gets the borrower's first meeting after today that's no earlier than its old date. If it's unscheduled for a while, that this doesn't push its next date further off is only tested.
- A loan goes with its moved visit if that's on the same day or a later one, and the borrower uses its stop then. Otherwise it loses that visit.
- Moving a visit within its day leaves a loan due on that day, if its borrower could attend the visit before. That the other visits' loans are left alone is only tested. (13)

**Renewals**
- Of refusals 1 to 5 under "How it decides", a renewal gets the first that applies. Otherwise it's due at the first meeting that's at least the shortest loan after its old date, or after today if it's overdue.
- Given the promises before and after a renewal, it's refused just when one of their pickups is later or gone. That those are all of the other readers' promises, and that a refusal undoes the renewal, is only tested. (12)

**Promises and delays**
- A plan never promises a copy to two readers for the same moment, or to one before its present borrower is due to return it. (3)
- Each promise is for the book and language requested, at a visit that's going ahead at the reader's stop. (4, 5)
- A request has at most one promise, which lasts until its reader's first meeting once the shortest loan has passed. With no such meeting, it has no end.
- No promise is of a copy that's overdue, or that the trip has left on the shelf. None is newly made at a visit whose time has come. Working out which copies are aboard is only tested.
- A request gets the earliest pickup at which a copy could reach it without overlapping an older request's promise, and only waits if there's none. Which copy it gets, if several would do, is only tested, and that choice can keep a newer request waiting.
- Comparing two plans finds exactly the requests that were postponed. Each is blamed on every canceled visit where its copy was to change hands on the way to the reader. Any other visit that's blamed was just canceled, or had a handover that didn't happen. Which of those are blamed, and when a delay ends, is only tested.

### Checked at run time
The database refuses a commit that would break one of these, whichever route or job makes it.
- An open loan's due visit isn't canceled, and is on its due date. When it's set or moved, it's on a later day than the loan. When it's set, or moved to another day, it's at the stop that the borrower uses that day. Until the visit's time, no change of stays can leave it at another stop. (1)
- No loan's due date comes forward. (2)
- A new loan is no shorter than the policy's shortest. (11)
- A copy has one open loan. Its promises don't overlap, and none begins before that loan is due. (3)
- A promise is of a copy that isn't retired, of the book and language requested. It's for an open request, which has no other. (4)
- A promise's pickup, and its return if it has one, are going ahead at the stop that its reader uses that day. (5)
- The first account has no stored token. The upgrade that added this ended any that it had. (10)

### Only tested
- **The server gives the proved functions the right rows, in order, and saves and shows their answers.** Random histories of the whole server, at the library and on the road, check rules 1 to 5, 11 to 14 and 16 after each step. They also check that each request has its earliest pickup, that a loan or a move is refused just when it should be, that a refused renewal changes nothing, that a move or a loan adds no delay, and that delays are reported until they end.
- **A reader learns no more of another than is listed above.** Every route is tried with another reader's ids. Some scenes are played twice, with one reader's stop, request or loan changed, and another has to be sent the same bytes. In the random histories, a step for one reader may only affect those who wait behind them, and a reader's delays may name no visit but their own pickup. How long a reply takes isn't tested. (6)
- **Packing lists say where each copy is, and which are overdue.** That's tested by examples and on random days on the road. Those also check that a trip which has left is never told to pack anything more, however late its first days are canceled, and that no list passes on a copy which came home at the end of its trip. (7, 8)
- **A trip that has ended gets no visit, and no other is refused for that.** That's tested by examples, on random trips and in the random histories. (9)
- **Only the latest ADMIN_TOKEN signs in the first account.** That's also tested on a database in which that account had a token. (10)
- **One book's lapsed promises hold up no other book.** Each kind of change is tried at midnight while another book can't be planned, and on the built server after 100 missed pickups. A change at midnight has to get the same reply as if the lapsed promises had been planned first. (15)
- **The server refuses another zone just while visits are to come.** That's tested by examples and by random restarts in five zones. (17)
- Examples test callers who race, retries, local times, a reader's limit on writes, and that the route refuses stays which overlap. test/readme_example.py runs the example under "Lending a book".
