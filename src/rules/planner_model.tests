// Compares the planner with a slow model that's written from README.md, on small random libraries.
// The model numbers the visits, and marks each gap between two of them in which a copy is out.
import ../calendar { date_of }
import ./editions { Edition }
import ./meetings { Visit }
import ./planner { Request, Timetable }
import ./samples { stay, visit }
import ./schedules { BookCopy, Whereabouts }

// Slot 0 is on day 2 at stop 1, slot 1 is that day at stop 2, and slot 2 is the next day's first.
const slots = 16
type Slot = Int where 0 <= it < slots
type Day = Int where 2 <= it <= 9
type ShortestLoan = Int where 1 <= it <= 8

fn day_of(slot: Int) -> Int { 2 + slot / 2 }
fn stop_of(slot: Int) -> Int { 1 + slot % 2 }

data Volume { is_south_sami: Bool, due_back: Slot? }
data Herder { wants_south_sami: Bool, starts_inland: Bool, moves_on: Day }

fn Herder.stop_on(self, day: Int) -> Int {
  if (day < @moves_on) == @starts_inland { 1 } else { 2 }
}

// Returns the herder, the volume and the slot of each pickup.
fn model(
  is_canceled: [Bool; slots],
  volumes: [Volume],
  herders: [Herder],
  shortest_loan: ShortestLoan,
) -> List<(Int, Int, Int)> {
  var out = Set<(Int, Int)>(), pickups = List<(Int, Int, Int)>()
  for id, volume in volumes {
    for slot in 0..(volume.due_back else 0) { out.add((id, slot)) }
  }

  for place, herder in herders {
    met = List
      .filled_by(slots, slot => Int(slot))
      .filter(slot => not is_canceled[slot] and herder.stop_on(day_of(slot)) == stop_of(slot))
    var options = List<(Int, Int, Int)>()
    for id, volume in volumes {
      for from in met {
        until = met.filter(slot => day_of(slot) - day_of(from) >= shortest_loan).min() else slots
        is_free = not out.any(((other, slot)) => other == id and from <= slot < until)
        if is_free and volume.is_south_sami == herder.wants_south_sami {
          options.push((from, id, until))
        }
      }
    }

    (from, id, until) = options.min() else continue
    for slot in from..until { out.add((id, slot)) }
    pickups.push((place, id, from))
  }

  pickups
}

fn edition(is_south_sami: Bool) -> Edition {
  Edition { book_id: 1, language: if is_south_sami { :sma } else { :sme } }
}

fn Volume.as_copy(self, id: Int) -> BookCopy {
  whereabouts: Whereabouts = if @due_back is some(slot) {
    :lent(:at(visit(day_of(slot), stop_of(slot))))
  } else {
    :on_shelf
  }

  BookCopy { id, edition: edition(@is_south_sami), whereabouts }
}

fn Herder.as_request(self, id: Int, shortest_loan: ShortestLoan) -> Request {
  stays = [stay(@stop_on(1), 1, @moves_on - 1), stay(@stop_on(31), @moves_on)]
  Request {
    id,
    edition: edition(@wants_south_sami),
    stays: copy stays[..],
    shortest_loan,
    promised: none,
  }
}

test "the planner agrees with the model, and planning again changes nothing" (
  is_canceled: [Bool; slots],
  volumes: List<Volume>,
  herders: List<Herder>,
  shortest_loan: ShortestLoan,
) {
  visits = List.filled_by(slots, slot => Visit {
    ..visit(day_of(slot), stop_of(slot)),
    is_canceled: is_canceled[slot],
  })

  timetable = Timetable {
    visits,
    now: date_of(1).start_of_day(),
    today: date_of(1),
    trip_under_way: none,
  }

  copies = List.filled_by(volumes.size, id => volumes[id].as_copy(id))
  var requests = List.filled_by(herders.size, id => herders[id].as_request(id, shortest_loan))

  promises = planner.plan(copies, requests, timetable).flat_map(schedule => copy schedule.promises)
  expected = model(is_canceled, volumes, herders, shortest_loan)
    .map(((place, id, slot)) => (place, id, visits[slot].id))
  expect promises.map(promise => (promise.request_id, promise.copy_id, promise.pickup.id)).sorted()
    == expected

  for promise in promises { requests[promise.request_id].promised = promise }
  expect planner.plan(copies, requests, timetable).flat_map(schedule => copy schedule.promises)
    == promises
}
