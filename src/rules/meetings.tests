import ../calendar { date_of }
import ./samples { canceled, coast, inland, stay, visit }

test "a reader meets the bus at the stop that they use that day" {
  stays = [stay(inland, 1, 10), stay(coast, 11)]
  visits = [visit(5, coast), visit(10, inland), visit(11, inland), visit(11, coast)]
  expect next(stays, visits, date_of(1)) == visit(10, inland)
  expect next(stays, visits, date_of(10)) == visit(10, inland)
  expect next(stays, visits, date_of(11)) == visit(11, coast)
  expect next(stays, visits, date_of(12)) is none
}

test "a canceled visit is no meeting, and a reader with no stays has none" {
  visits = [canceled(visit(5, coast)), visit(9, coast)]
  expect next([stay(coast)], visits, date_of(1)) == visit(9, coast)
  expect next([], visits, date_of(1)) is none
}

test "stays overlap if they share a day, in whichever order they're given" {
  expect not has_overlap([stay(coast, 11), stay(inland, 1, 10)])
  expect has_overlap([stay(coast, 10), stay(inland, 1, 10)])
  expect has_overlap([stay(inland), stay(coast, 5, 6)])
}
