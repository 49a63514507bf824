import ../calendar { date_of }
import ./samples { coast, inland, stay, visit }

const a_week_twice = Policy { shortest_loan_days: 7, most_renewals: 2 }

fn due_on_day_nine() -> Renewal {
  Renewal {
    due: :at(visit(9, coast)),
    stays: [stay(coast)],
    earlier_renewals: 0,
    is_returned: false,
    is_retired: false,
    is_by_librarian: true,
  }
}

fn Renewal.on(self, today: Int) -> Visit {
  @new_due(a_week_twice, [9, 15, 16, 17].map(day => visit(day, coast)), date_of(today))
}

test "a renewal counts from the due date, or from today once that has passed" {
  expect due_on_day_nine().on(1) == visit(16, coast)
  expect due_on_day_nine().on(9) == visit(16, coast)
  expect due_on_day_nine().on(10) == visit(17, coast)
}

test "a refusal gives the first reason that applies" {
  var renewal = Renewal {
    ..due_on_day_nine(),
    earlier_renewals: 3,
    is_returned: true,
    is_retired: true,
    is_by_librarian: false,
  }

  expect renewal.on(11) fails :returned
  renewal.is_returned = false
  expect renewal.on(11) fails :retired
  renewal.is_retired = false
  expect renewal.on(11) fails :overdue
  renewal.is_by_librarian = true
  expect renewal.on(11) fails :renewal_limit
  renewal.earlier_renewals = 1
  expect renewal.on(11) fails :no_later_visit
}

test "an unscheduled loan can't be renewed" {
  renewal = Renewal { ..due_on_day_nine(), due: :unscheduled(date_of(2)) }
  expect renewal.on(1) fails :no_later_visit
}

test "another reader may get another copy or an earlier pickup, but not one an hour later" {
  was = Promise { request_id: 1, copy_id: 7, pickup: visit(9, inland), due: none }
  check_pickups([was], Map.of_pairs([(1, Promise { ..was, copy_id: 8 })]))
  check_pickups([was], Map.of_pairs([(1, Promise { ..was, pickup: visit(2, inland) })]))

  later = Promise { ..was, pickup: visit(9, coast) }
  expect check_pickups([was], Map.of_pairs([(1, later)])) fails :promised_to_another
  expect check_pickups([was], Map()) fails :promised_to_another
}
