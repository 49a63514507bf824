// A library with trips three weeks apart. Elle stays at Máze and Niila at Guovdageaidnu, and
// there's one book, whose only copy is B-001. A scene begins with one of three timetables, in each
// of which trips A, B and C begin on days 7, 28 and 49.
import ./calendar { day_of }
import ./rules/meetings { Visit }
import ./scenes { Reader, librarian, publish_at }
import ./shown

// The stops' ids.
pub const maze = 1
pub const guovdageaidnu = 2

// The trips' ids.
pub const trip_a = 1
pub const trip_b = 2
pub const trip_c = 3
pub const trip_d = 4

// The id of A's first visit, which is at Máze at 16:00 in each timetable.
pub const a_maze = 1

pub data Season { elle: Reader, niila: Reader, book_id: Int, copy_id: Int }

// Each trip calls at Máze at 16:00 and Guovdageaidnu at 18:00. The policy is 7 days and 2 renewals.
pub fn begin_with_day_trips() -> Season {
  scenes.set_policy(7, 2)
  begin_with(
    () => for day in [7, 28, 49] {
      _ = publish_at([(maze, day, "16:00"), (guovdageaidnu, day, "18:00")])
    }
  )
}

// Each trip calls at Máze again the next day, and trip D begins on day 70. No policy has been set.
pub fn begin_with_two_day_trips() -> Season {
  begin_with(
    () => for day in [7, 28, 49, 70] {
      _ = publish_at([
        (maze, day, "16:00"),
        (guovdageaidnu, day, "18:00"),
        (maze, day + 1, "16:00"),
      ])
    }
  )
}

// The id of A's second visit in the next timetable.
pub const a_karasjohka = 2

// Trip A takes three days, and B, C and D one each. The policy is 7 days and 2 renewals.
pub fn begin_with_a_long_trip() -> Season {
  scenes.set_policy(7, 2)
  begin_with(() => {
    karasjohka = scenes.add_stop("Kárášjohka")
    _ = publish_at([(maze, 7, "16:00"), (karasjohka, 8, "10:00"), (guovdageaidnu, 9, "18:00")])
    for day in [28, 49, 70] {
      _ = publish_at([(guovdageaidnu, day, "14:00"), (maze, day, "16:00")])
    }
  })
}

fn begin_with(publish_trips: fn()) -> Season {
  _ = (scenes.add_stop("Máze"), scenes.add_stop("Guovdageaidnu"))
  publish_trips()

  (elle, niila) = (scenes.add_reader("elle"), scenes.add_reader("niila"))
  elle.stay_from(maze, 0)
  niila.stay_from(guovdageaidnu, 0)
  book_id = scenes.add_book("Poems")
  Season { elle, niila, book_id, copy_id: scenes.add_copy(book_id, "sme", "B-001") }
}

// Sets a policy of 7 days and 2 renewals, and returns Elle's loan of B-001.
pub fn Season.lend_to_elle(self) -> Int {
  scenes.set_policy(7, 2)
  id = @elle.borrow(@copy_id)
  expect shown.loan(id) == "due on 7"
  id
}

pub fn cancel_maze_on(day: Int) {
  visits = shown.items<Visit>("/visits?stop_id={maze}")
  visit = visits.first_where(visit => day_of(visit.date) == day) else panic("no such visit")
  _ = scenes.cancel(visit.id)
}
