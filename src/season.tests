// A season for the scenes about the shortest loan, renewals and overdue books. Its days count from
// day 0, when a scene starts. Trips A, B, C and D begin on days 7, 28, 49 and 70. Each calls at
// Máze at 16:00 and Guovdageaidnu at 18:00, and at Máze again at 16:00 the next day. Elle stays at
// Máze and Niila at Guovdageaidnu. There's one book, whose only copy is B-001.
import json { Json }
import time { Date }
import server/scenarios { Reply, kill, start, wait }
import ./rules/meetings { Stay, Visit }
import ./rules/samples { march }
import ./scenes { Reader, librarian }

fn date_of(day: Int) -> Date { march(1).plus_days(day) else panic("no such day") }

fn day_of(date: Date) -> Int { time.days_between(march(1), date) }

// The stops' ids.
pub const maze = 1
pub const guovdageaidnu = 2

pub type Trip = a | b | c | d

data SentVisit is Json { stop_id: Int, date: Date, time: Text }

// Each call is a stop, a day and an hour.
pub fn publish(calls: [(Int, Int, Int)]) {
  visits = calls.map(((stop_id, day, hour)) => SentVisit {
    stop_id,
    date: date_of(day),
    time: "{hour}:00",
  })

  body = json.object().put("name", "Round").put("visits", visits).finish()
  expect librarian().post("/trips", body).status() == 201
}

pub fn stay_from(reader: Reader, stop_id: Int, day: Int) {
  stays: List<Stay> = [Stay { stop_id, first_day: date_of(day) }]
  body = json.object().put("stays", stays).finish()
  expect reader.client.put("/readers/{reader.id}/stays", body).status() == 200
}

pub data Season { elle: Reader, niila: Reader, book_id: Int, copy_id: Int }

pub fn begin() -> Season {
  begin_with(
    () => for day in [7, 28, 49, 70] {
      publish([(maze, day, 16), (guovdageaidnu, day, 18), (maze, day + 1, 16)])
    }
  )
}

// Trip A takes three days instead, and its first visits have these ids. B, C and D take one day
// each.
pub const a_maze = 1
pub const a_karasjohka = 2

pub fn begin_with_a_long_trip() -> Season {
  scenes.set_policy(7, 2)
  begin_with(() => {
    publish([(maze, 7, 16), (scenes.add_stop("Kárášjohka"), 8, 10), (guovdageaidnu, 9, 18)])
    for day in [28, 49, 70] { publish([(guovdageaidnu, day, 14), (maze, day, 16)]) }
  })
}

// Trips A, B and C take one day each, and there's no D.
pub fn begin_with_day_trips() -> Season {
  scenes.set_policy(7, 2)
  begin_with(() => for day in [7, 28, 49] { publish([(maze, day, 16), (guovdageaidnu, day, 18)]) })
}

// The same stops, readers and book, with other trips.
fn begin_with(publish_trips: fn()) -> Season {
  _ = (scenes.add_stop("Máze"), scenes.add_stop("Guovdageaidnu"))
  publish_trips()

  (elle, niila) = (scenes.add_reader("elle"), scenes.add_reader("niila"))
  stay_from(elle, maze, 0)
  stay_from(niila, guovdageaidnu, 0)
  book_id = scenes.add_book("Poems")
  Season { elle, niila, book_id, copy_id: scenes.add_copy(book_id, "sme", "B-001") }
}

// Sets a policy of 7 days and 2 renewals, and returns Elle's loan of B-001.
pub fn Season.lend_to_elle(self) -> Int {
  scenes.set_policy(7, 2)
  id = @elle.borrow(@copy_id)
  expect loan(id) == "due on 7"
  id
}

data VisitPage is Json { items: List<Visit> }

pub fn cancel_maze_on(day: Int) {
  visits = json.decode<VisitPage>(librarian().get("/visits?stop_id={maze}").body).items
  visit = visits.first_where(visit => day_of(visit.date) == day) else panic("no such visit")
  _ = scenes.cancel(visit.id)
}

pub fn try_move(visit_id: Int, day: Int, at: Str) -> Reply {
  scenes.try_move(visit_id, date_of(day), at)
}

// The clocks change on day 27. Time passes quickest while the server is off.
pub fn go_to_noon(day: Int) {
  kill()
  wait(date_of(day).start_of_day() + (if day < 27 { 11h } else { 10h }) - Clock.now())
  start([])
}

// ## What the server shows

data Dated is Json { status: Text, pickup: Visit? = none, due: Visit? }

// Sums up a loan, as in "due on 7".
pub fn loan(id: Int) -> Text {
  Dated { status, due, .. } = json.decode<Dated>(librarian().get("/loans/{id}").body)
  "{status} on {day_of((due else return status).date)}"
}

// Sums up a request, as in "promised from 7 to 28".
pub fn request(id: Int) -> Text {
  Dated { status, pickup, due } = json.decode<Dated>(librarian().get("/requests/{id}").body)
  promised = "{status} from {day_of((pickup else return status).date)}"
  "{promised} to {day_of((due else return promised).date)}"
}

data ShownLine { action: Text, barcode: Text, reader: Text, date: Date }
data ShownList is Json { lines: List<ShownLine> }

// Sums up a packing list, as in "collect B-001 elle 7, pass_on B-001 niila 7".
pub fn list(trip: Trip) -> Text {
  json.decode<ShownList>(librarian().get("/trips/{Int(trip) + 1}/packing-list").body).lines
    .map(line => "{line.action} {line.barcode} {line.reader} {day_of(line.date)}")
    .join(", ")
}
