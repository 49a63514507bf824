// The terms that the planner's claims use. They call none of its code, so that a slip there can't
// change a claim along with it.
part of planner

spec fn is_in_time(request: Request, pickup: Visit, timetable: Timetable) -> Bool {
  pickup.arrives_at > timetable.now
    or (request.promised is some(was) and was.pickup.id == pickup.id)
}

spec fn can_be_at(book_copy: BookCopy, pickup: Visit, timetable: Timetable) -> Bool {
  match book_copy.whereabouts {
    :on_shelf => timetable.trip_under_way != pickup.trip_id
    :aboard => true
    :lent(due) => due is :at(back)
      and back.arrives_at <= pickup.arrives_at
      and not due.is_overdue(timetable.today)
  }
}

spec fn can_return_at(request: Request, pickup: Visit, back: Visit) -> Bool {
  can_attend(request.stays, back)
    and days_between(pickup.date, back.date) >= request.shortest_loan
    and back.arrives_at > pickup.arrives_at
}

spec fn ends_at_first_chance(promise: Promise, request: Request, timetable: Timetable) -> Bool {
  every back in timetable.visits {
    if can_return_at(request, promise.pickup, back) {
      promise.due is some(due) and due.arrives_at <= back.arrives_at
    }
  }
}

// The promise is for what was asked for, and the reader can both collect and return it.
spec fn suits(
  promise: Promise,
  book_copy: BookCopy,
  request: Request,
  timetable: Timetable,
) -> Bool {
  promise.request_id == request.id
    and book_copy.edition.book_id == request.edition.book_id
    and book_copy.edition.language == request.edition.language
    and timetable.visits.has(promise.pickup)
    and promise.pickup.date >= timetable.today
    and can_attend(request.stays, promise.pickup)
    and is_in_time(request, promise.pickup, timetable)
    and can_be_at(book_copy, promise.pickup, timetable)
    and (not are_in_order(timetable.visits) or ends_at_first_chance(promise, request, timetable))
    and if promise.due is some(due) {
      timetable.visits.has(due)
        and can_attend(request.stays, due)
        and days_between(promise.pickup.date, due.date) >= request.shortest_loan
    } else {
      true
    }
}

// An older request has a lower id.
spec fn are_oldest_first(requests: [Request]) -> Bool {
  every j in 0..requests.size {
    every i in 0..j { requests[i].id < requests[j].id }
  }
}

spec fn serves_nobody_twice(planned: [Schedule]) -> Bool {
  every a, one in planned {
    every b, other in planned {
      every i, first in one.promises {
        every j, second in other.promises {
          if first.request_id == second.request_id { a == b and i == j }
        }
      }
    }
  }
}

// The other reader has returned the copy by the pickup, or this one can return it before theirs.
spec fn stays_clear_of(
  other: Promise,
  request: Request,
  pickup: Visit,
  timetable: Timetable,
) -> Bool {
  (other.due is some(due) and due.arrives_at <= pickup.arrives_at) or any back in timetable.visits {
    can_return_at(request, pickup, back) and back.arrives_at <= other.pickup.arrives_at
  }
}

// The reader could collect this copy at this visit, without getting in an older request's way.
spec fn could_have(
  request: Request,
  schedule: Schedule,
  pickup: Visit,
  timetable: Timetable,
) -> Bool {
  schedule.book_copy.edition == request.edition
    and can_attend(request.stays, pickup)
    and pickup.date >= timetable.today
    and is_in_time(request, pickup, timetable)
    and can_be_at(schedule.book_copy, pickup, timetable)
    and every other in schedule.promises {
      if other.request_id < request.id { stays_clear_of(other, request, pickup, timetable) }
    }
}

spec fn is_promised_by(request: Request, planned: [Schedule], pickup: Visit) -> Bool {
  any schedule in planned {
    any promise in schedule.promises {
      promise.request_id == request.id and promise.pickup.arrives_at <= pickup.arrives_at
    }
  }
}

spec fn waits_no_longer_than_needed(
  request: Request,
  planned: [Schedule],
  timetable: Timetable,
) -> Bool {
  every schedule in planned {
    every pickup in timetable.visits {
      if could_have(request, schedule, pickup, timetable) {
        is_promised_by(request, planned, pickup)
      }
    }
  }
}

spec fn has_only_older(planned: [Schedule], request: Request) -> Bool {
  every schedule in planned {
    every promise in schedule.promises { promise.request_id < request.id }
  }
}
