# Due When the Bus Returns

An HTTP service, on Postgres, for a mobile library that serves Sámi communities. Readers say which stop they use in which season, and request books in a particular Sámi language. Librarians publish trips and cancel visits. The service sets each due date to the borrower's next meeting with the bus, plans how scarce copies pass between readers, makes a packing list for each trip, and reports the requests that a cancellation delays.

## Running it
`stet build` writes the program to tmp/main. It needs an empty database on Postgres 14 or later, and creates its own tables. Several copies can share one database.

    export DATABASE_URL=postgres://library:secret@localhost/library
    export ADMIN_TOKEN=$(openssl rand -hex 16)
    tmp/main &

ADMIN_TOKEN signs in the first librarian. HOST and PORT default to 127.0.0.1 and 8080, and HOSTS lists the names that the server answers to. TIME_ZONE, by default Europe/Oslo, is the zone of every `date` and `time`.

This publishes two trips, has a reader request a book, and cancels the first visit. It uses GNU `date`.

    api() { curl -sS -X "$1" "127.0.0.1:8080$2" -H "Authorization: Bearer $ADMIN_TOKEN" ${3:+--json "$3"}; echo; }
    api POST /stops '{"name": "Máze"}'
    for days in 7 21; do
      api POST /trips '{"name": "Inland", "visits": [{"stop_id": 1, "date": "'$(date -I -d "+$days days")'", "time": "10:30"}]}'
    done
    api POST /books '{"title": "Beaivi, áhčážan", "author": "Nils-Aslak Valkeapää"}'
    api POST /books/1/copies '{"barcode": "B-001", "language": "sme"}'
    api POST /accounts '{"name": "Elle", "role": "reader"}'
    api PUT /readers/2/stays '{"stays": [{"stop_id": 1, "first_day": "2026-10-01"}]}'
    api POST /readers/2/requests '{"book_id": 1, "language": "sme"}'   # promised in 7 days
    api GET /trips/1/packing-list                                      # pack B-001 for Elle
    api POST /visits/1/cancel                                          # now promised in 21 days

## Routes
Bodies are JSON, of up to 64 KiB. Every route but `GET /healthz` needs a bearer token. An error is `{"error", "code"}`, though not all have a code. A list has up to 100 `items`, and if there are more, a `next` to send back as `?after=`. A write that's repeated with the same `Idempotency-Key` header gets the first reply. In the table, `?` marks what may be left out.

| Route | Who | Takes | Notes |
|-|-|-|-|
| `GET /me` | anyone | | The caller's id, name and role |
| `GET`, `POST /accounts` | librarian | `name`, `role` | The role is `reader` or `librarian` |
| `POST /accounts/:id/token` | librarian | | Returns a new `token` each time, and ends the old one |
| `GET /stops`, `/trips`, `/trips/:id` | anyone | | |
| `GET /visits` | anyone | `stop_id?` | From today on, with those that are canceled |
| `POST /stops` | librarian | `name` | |
| `POST /trips` | librarian | `name`, `visits` | Each visit has `stop_id`, `date` and `time` |
| `POST /trips/:id/visits` | librarian | One visit | |
| `POST /visits/:id/cancel` | librarian | | Returns the `delayed_requests`. The visit may be in the past |
| `POST /trips/:id/cancel` | librarian | `from?` | The same for its visits from that date on. `{}` cancels them all |
| `GET /trips/:id/packing-list` | librarian | | |
| `GET /books`, `/books/:id` | anyone | `language?` | |
| `GET /copies` | anyone | `book_id?`, `barcode?` | |
| `POST /books` | librarian | `title`, `author?` | |
| `POST /books/:id/copies` | librarian | `barcode`, `language` | |
| `POST /copies/:id/retire` | librarian | | For a copy that's lost or worn out |
| `GET`, `PUT /readers/:id/stays` | that reader | `stays` | Up to 100, each with `stop_id`, `first_day` and `last_day?`. They can't share a day |
| `GET /readers/:id/next-visit` | that reader | | |
| `POST /readers/:id/requests` | that reader | `book_id`, `language` | Up to 100 open at once |
| `DELETE /readers/:id/requests/:id` | that reader | | |
| `GET /requests`, `/requests/:id` | their reader | `reader_id?`, `book_id?`, `status?`, `delayed?` | `waiting`, `promised` or `fulfilled` |
| `GET /loans`, `/loans/:id` | their reader | `reader_id?`, `copy_id?`, `status?` | `due`, `unscheduled`, `overdue` or `returned` |
| `POST /loans` | librarian | `reader_id`, `copy_id` | Fulfills the reader's request, if they have one |
| `POST /loans/:id/return` | librarian | | |

A librarian may do all that a reader may, for any reader. A language is one of the ISO 639-3 codes `sma`, `sju`, `sje`, `smj`, `sme`, `sjk`, `smn`, `sms`, `sia`, `sjd` and `sjt`.

## How it decides
- **Due dates.** A loan's `due` is the first visit, on a later day, to the stop that its reader uses that day. It's overdue once that day has ended. With no such visit it's `unscheduled`, and can't be overdue. If the visit is canceled, or the reader moves away before it, the book is due at their first meeting after today that's no earlier than the old date.
- **Promises.** Requests are served oldest first. Each gets the earliest `pickup` at which a copy is free until the reader can return it, without delaying an older request. The plan is made again at each change, so a promise can move either way.
- **Packing lists.** The lines are in the order of the visits. `pack` means take the copy from the library, `collect` that a reader is due to return it, and `pass_on` that it goes to the next reader after being collected on that trip, whether that return is still to come or has been recorded. A return that's recorded on a day of a trip counts as collected on it, also if it's early or overdue. A copy that was collected on an earlier trip is packed.
- **Delays.** A request's `delayed_by` lists the canceled visits that postponed it, and when it had been `promised_for`. That includes another reader's visit, if the copy was to come from them.

## What's proved, and what isn't
Proved of the functions in src/rules/, for every input on which they return:
- A reader's next visit, and a new loan's due date, are the first that suit in a timetable that's in order.
- A due date is only ever set to a visit that's still to come and going ahead, at the stop that the borrower uses that day. A book is only overdue after the day of that visit, and never if it was canceled.
- Revising a due date never brings it forward, even by way of having none for a while, and never makes a book overdue.
- A plan never promises a copy to two readers for the same moment, or to one before its present borrower is due to return it.
- Each promise is for the book and language requested, at a visit that's going ahead at the reader's stop.

Checked by the database at each write: a copy has one open loan, its promises don't overlap and are in the language requested, an open loan's due visit isn't canceled, and no due date comes forward.

Only tested: that the server gives those functions the right rows and saves and shows their answers, also when callers race; that each request gets the earliest pickup it can; that a loan is refused if it would break a promise; packing lists and delays; time zones; and that readers can't see each other's data.
