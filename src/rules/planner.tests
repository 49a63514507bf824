import ../calendar { date_of, day_of }
import ./editions { Language }
import ./samples { coast, inland, stay, visit }
import ./schedules { Whereabouts }

fn book_copy(id: Int, whereabouts: Whereabouts = :on_shelf, language: Language = :sme) -> BookCopy {
  BookCopy { id, edition: Edition { book_id: 1, language }, whereabouts }
}

fn asks(id: Int, where_to: Stay, language: Language = :sme, promised: Promise? = none) -> Request {
  Request {
    id,
    edition: Edition { book_id: 1, language },
    stays: [where_to],
    shortest_loan: 1,
    promised,
  }
}

// Weekly trips, each inland on one day and at the coast on the next.
fn weekly(today: Int = 1, hour: Int = 0, trip_under_way: Int? = none) -> Timetable {
  var visits = List<Visit>()
  for day in [2, 9, 16, 23] {
    visits.extend([visit(day, inland, day), visit(day + 1, coast, day)])
  }

  Timetable {
    visits,
    now: date_of(today).start_of_day() + 1h * hour,
    today: date_of(today),
    trip_under_way,
  }
}

// Returns the request, the copy and the day of each pickup.
fn pickups(copies: [BookCopy], requests: [Request], timetable: Timetable) -> List<(Int, Int, Int)> {
  plan(copies, requests, timetable)
    .flat_map(schedule => copy schedule.promises)
    .map(promise => (promise.request_id, promise.copy_id, day_of(promise.pickup.date)))
    .sorted()
}

test "one copy passes from reader to reader, until the timetable ends" {
  requests = [
    asks(1, stay(inland)),
    asks(2, stay(coast)),
    asks(3, stay(coast)),
    asks(4, stay(coast)),
    asks(5, stay(coast)),
  ]
  expect pickups([book_copy(7)], requests, weekly())
    == [(1, 7, 2), (2, 7, 10), (3, 7, 17), (4, 7, 24)]
}

test "a copy in another language is no substitute" {
  requests = [asks(1, stay(inland), :smj), asks(2, stay(inland), :sma)]
  expect pickups([book_copy(7), book_copy(8, language: :sma)], requests, weekly()) == [(2, 8, 2)]
}

test "a newer request goes first only if the copy will be back in time" {
  away = asks(1, stay(inland, 16))
  expect pickups([book_copy(7)], [away, asks(2, stay(coast))], weekly()) == [(1, 7, 16), (2, 7, 3)]
  expect pickups([book_copy(7)], [away, asks(2, stay(coast, 1, 5))], weekly()) == [(1, 7, 16)]
}

test "a copy on loan is only promised if it's known when it will be back" {
  (requests, lent) = ([asks(1, stay(inland))], book_copy(7, :lent(:at(visit(10, coast, 9)))))
  expect pickups([lent], requests, weekly()) == [(1, 7, 16)]
  expect pickups([lent], requests, weekly(today: 11)).is_empty()
  expect pickups([book_copy(7, :lent(:unscheduled(date_of(1))))], requests, weekly()).is_empty()
}

test "a trip that has left only hands out what's aboard" {
  (requests, timetable) = ([asks(1, stay(coast))], weekly(today: 2, trip_under_way: 2))
  expect pickups([book_copy(7)], requests, timetable) == [(1, 7, 10)]
  expect pickups([book_copy(7), book_copy(8, :aboard)], requests, timetable) == [(1, 8, 3)]
}

test "a promise keeps its copy, and its visit until the day ends" {
  (copies, evening) = ([book_copy(7, :aboard), book_copy(8, :aboard)], weekly(2, 20, 2))
  promised = Promise { request_id: 1, copy_id: 8, pickup: visit(2, inland), due: visit(9, inland) }
  requests = [asks(1, stay(inland), promised: promised), asks(2, stay(inland))]
  expect pickups(copies, requests, evening) == [(1, 8, 2), (2, 7, 9)]
}

test "an older request doesn't change copies to let a newer one in" {
  // If the first took copy 8 as it comes back, the second could have copy 7 on day 2.
  copies = [book_copy(7), book_copy(8, :lent(:at(visit(3, coast, 2))))]
  requests = [asks(1, stay(coast)), asks(2, stay(inland))]
  expect pickups(copies, requests, weekly()) == [(1, 7, 3), (2, 8, 9)]
}
