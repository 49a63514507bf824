// Plans how scarce copies pass between readers. Requests are served oldest first, and each gets the
// earliest pickup that delays no older one. So a copy needn't sit idle all summer for a reader who
// is back in the autumn.
part plan_claims

import time { Date, days_between }
import ./due_dates
import ./editions { Edition }
import ./meetings { Stay, Visit, are_in_order, can_attend }
import ./policies { LoanDays }
import ./schedules { BookCopy, Promise, Schedule }

// `visits` is in order of arrival. A trip is under way from the start of its first day.
pub data Timetable { visits: List<Visit>, now: Moment, today: Date, trip_under_way: Int? }

// `promised` is what the last plan gave this request.
pub data Request {
  id: Int,
  edition: Edition,
  stays: List<Stay>,
  shortest_loan: LoanDays,
  promised: Promise?,
}

// Returns a schedule for each copy. `requests` has the oldest first.
pub fn plan(copies: [BookCopy], requests: [Request], timetable: Timetable) -> List<Schedule> {
  claim result.size == copies.size
    and every at, schedule in result { schedule.book_copy == copies[at] }
  claim every schedule in result {
    every promise in schedule.promises {
      any request in requests { suits(promise, schedule.book_copy, request, timetable) }
    }
  }

  claim if are_oldest_first(requests) { serves_nobody_twice(result) }

  // Only an older request can keep a reader waiting for a copy that could reach them.
  claim if are_oldest_first(requests) and are_in_order(timetable.visits) {
    every request in requests { waits_no_longer_than_needed(request, result, timetable) }
  }

  var planned = copies.map(book_copy => Schedule(book_copy))
  for place, request in requests {
    invariant every schedule in planned {
      every promise in schedule.promises {
        any i in 0..place { requests[i].id == promise.request_id }
      }
    }

    invariant if are_oldest_first(requests) and are_in_order(timetable.visits) {
      every i in 0..place { waits_no_longer_than_needed(requests[i], planned, timetable) }
    }

    (at, promise) = earliest_promise(planned, request, timetable) else continue
    planned[at].add(promise)
  }

  planned
}

// Returns the promise, and the position of the schedule that has room for it.
fn earliest_promise(
  planned: [Schedule],
  request: Request,
  timetable: Timetable,
) -> (Size, Promise)? {
  claim if result is some((at, promise)) {
    at < planned.size
      and planned[at].has_room_for(promise)
      and suits(promise, planned[at].book_copy, request, timetable)
  }

  claim if has_only_older(planned, request) and are_in_order(timetable.visits) {
    every schedule in planned {
      every pickup in timetable.visits {
        if could_have(request, schedule, pickup, timetable) {
          result is some((_, promise)) and promise.pickup.arrives_at <= pickup.arrives_at
        }
      }
    }
  }

  for index, pickup in timetable.visits {
    invariant if has_only_older(planned, request) and are_in_order(timetable.visits) {
      every schedule in planned {
        every i in 0..index {
          not could_have(request, schedule, timetable.visits[i], timetable)
        }
      }
    }

    if not request.can_collect_at(pickup, timetable) { continue }

    later = timetable.visits[index..]
    due = due_dates.meeting_after(request.stays, later, pickup.date, request.shortest_loan)
    at = choose_copy(planned, request, pickup, due, timetable) else continue
    return (at, Promise { request_id: request.id, copy_id: planned[at].book_copy.id, pickup, due })
  }

  none
}

// Nothing new is promised at a visit whose time has come. But the bus may be late, so what was
// promised there stands for the rest of the day.
fn Request.can_collect_at(self, visit: Visit, timetable: Timetable) -> Bool {
  meetings.is_meeting(@stays, visit)
    and visit.date >= timetable.today
    and (visit.arrives_at > timetable.now or @promised?.pickup.id == visit.id)
}

// Prefers the copy that was promised before, so that packing lists change as little as they can.
fn choose_copy(
  planned: [Schedule],
  request: Request,
  pickup: Visit,
  due: Visit?,
  timetable: Timetable,
) -> Size? {
  claim if result is some(at) {
    at < planned.size
      and planned[at].book_copy.edition == request.edition
      and planned[at].has_room_for(Promise {
        request_id: request.id,
        copy_id: planned[at].book_copy.id,
        pickup,
        due,
      })
  }

  kept = planned.find_where(schedule => {
    request.promised?.copy_id == schedule.book_copy.id
      and can_serve(schedule, request, pickup, due, timetable)
  })

  kept else planned.find_where(schedule => can_serve(schedule, request, pickup, due, timetable))
}

fn can_serve(
  schedule: Schedule,
  request: Request,
  pickup: Visit,
  due: Visit?,
  timetable: Timetable,
) -> Bool {
  schedule.book_copy.edition == request.edition
    and can_reach(schedule.book_copy, pickup, timetable)
    and schedule.has_room_for(Promise {
      request_id: request.id,
      copy_id: schedule.book_copy.id,
      pickup,
      due,
    })
}

// A copy can't join a trip that has left without it, and nobody knows when an overdue one is back.
fn can_reach(book_copy: BookCopy, visit: Visit, timetable: Timetable) -> Bool {
  match book_copy.whereabouts {
    :on_shelf => timetable.trip_under_way != visit.trip_id
    :aboard => true
    :lent(due) => not due.is_overdue(timetable.today)
  }
}
