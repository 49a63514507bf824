import ../calendar { date_of }
import ./samples { canceled, coast, inland, stay, visit }

test "a book is due at the borrower's next meeting, wherever they are by then" {
  stays = [stay(inland, 1, 10), stay(coast, 11)]
  visits = [visit(2, inland), visit(3, coast), visit(16, inland), visit(17, coast)]
  expect for_new_loan(stays, visits, date_of(2), 1) == :at(visit(17, coast))
  expect for_new_loan(stays, visits, date_of(17), 1) == :unscheduled(date_of(18))
}

test "a meeting on the very day that the shortest loan ends is late enough" {
  (stays, visits) = ([stay(coast)], [visit(3, coast), visit(9, coast), visit(10, coast)])
  expect for_new_loan(stays, visits, date_of(2), 7) == :at(visit(9, coast))
  expect for_new_loan(stays, visits, date_of(2), 8) == :at(visit(10, coast))
  expect for_new_loan(stays, visits, date_of(2), 9) == :unscheduled(date_of(11))
}

test "a book is overdue from the day after its visit, and never without one" {
  expect not Due.at(visit(9, coast)).is_overdue(date_of(9))
  expect Due.at(visit(9, coast)).is_overdue(date_of(10))
  expect not Due.unscheduled(date_of(9)).is_overdue(date_of(31))
}

test "a cancellation skips earlier visits, even one that's published afterward" {
  stays = [stay(coast)]
  stranded = Due.at(canceled(visit(20, coast))).revised(stays, [], date_of(2))
  expect stranded.revised(stays, [visit(9, coast)], date_of(3)) == :unscheduled(date_of(20))
  expect stranded.revised(stays, [visit(9, coast), visit(20, coast)], date_of(3))
    == :at(visit(20, coast))
}

test "a visit that's canceled afterward gives a new chance that's still to come" {
  due = Due.at(canceled(visit(9, coast)))
  visits = [visit(12, coast), visit(15, coast), visit(20, coast)]
  expect due.revised([stay(coast)], visits, date_of(15)) == :at(visit(20, coast))
}

test "moving away postpones a due date, but doesn't excuse one that has passed" {
  due = Due.at(visit(9, coast))
  expect due.revised([stay(inland)], [visit(20, inland)], date_of(9)) == :at(visit(20, inland))
  expect due.revised([stay(inland)], [visit(20, inland)], date_of(10)) == due
}

test "a loan goes with its visit within the day or to a later one, even past another meeting" {
  (stays, visits) = ([stay(coast)], [visit(9, coast), visit(12, coast), visit(20, coast)])
  expect after_move(visits[0], date_of(9), stays, visits, date_of(9)) == :at(visits[0])
  expect after_move(visits[2], date_of(9), stays, visits, date_of(2)) == :at(visits[2])
}

test "a loan doesn't go with its visit to an earlier day" {
  (stays, visits) = ([stay(coast)], [visit(8, coast), visit(20, coast)])
  expect after_move(visits[0], date_of(9), stays, visits, date_of(2)) == :at(visits[1])
  expect after_move(visits[0], date_of(9), stays, visits[..1], date_of(2))
    == :unscheduled(date_of(9))
}

test "a loan whose borrower has left by the new day is rescheduled from the old one" {
  stays = [stay(coast, 1, 9), stay(inland, 10)]
  visits = [visit(10, inland), visit(12, coast), visit(20, inland)]
  expect after_move(visits[1], date_of(9), stays, visits, date_of(2)) == :at(visits[0])
}

test "a visit has been moved if its day isn't the one that was saved for the loan" {
  (stays, visits) = ([stay(coast)], [visit(8, coast), visit(20, coast)])
  expect Due.at(visits[0]).after_change(date_of(8), stays, visits, date_of(2)) == :at(visits[0])
  expect Due.at(visits[0]).after_change(date_of(9), stays, visits, date_of(2)) == :at(visits[1])
}
