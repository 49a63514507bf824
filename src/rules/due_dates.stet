// When a book is due. A due date is always the day of a visit, so there's none without a chance to
// return the book.
import time { Date, days_between }
import ./meetings { Stay, Visit, are_in_order, can_attend }
import ./policies { LoanDays }

// While no visit suits, `unscheduled` remembers the last due date, or else the end of the shortest
// loan. Without that, an earlier trip that's published afterward would bring the date forward.
pub type Due = at(Visit) | unscheduled(not_before: Date)

pub fn Due.visit(self) -> Visit? {
  if self is :at(visit) { visit } else { none }
}

// The borrower may keep the book until this day at least.
pub fn Due.earliest(self) -> Date {
  claim if self is :at(visit) { result == visit.date }

  match self {
    :at(visit) => visit.date
    :unscheduled(not_before) => not_before
  }
}

pub fn Due.is_overdue(self, today: Date) -> Bool {
  claim result == (self is :at(visit) and not visit.is_canceled and visit.date < today)

  visit = @visit() else return false
  not visit.is_canceled and today > visit.date
}

// Today's visits are no fair chance, since the bus may have gone before the reader hears of it.
spec fn is_chance(stays: [Stay], visit: Visit, today: Date, not_before: Date) -> Bool {
  can_attend(stays, visit) and visit.date > today and visit.date >= not_before
}

spec fn skips_no_chance(
  due: Due,
  stays: [Stay],
  visits: [Visit],
  today: Date,
  not_before: Date,
) -> Bool {
  every visit in visits {
    if is_chance(stays, visit, today, not_before) {
      due is :at(found) and found.arrives_at <= visit.arrives_at
    }
  }
}

fn first_chance(stays: [Stay], visits: [Visit], today: Date, not_before: Date) -> Due {
  claim (result is :at(_)) == any visit in visits { is_chance(stays, visit, today, not_before) }
  claim if result is :at(found) {
    visits.has(found) and is_chance(stays, found, today, not_before)
  }

  claim if are_in_order(visits) { skips_no_chance(result, stays, visits, today, not_before) }
  claim if result is :unscheduled(day) { day == not_before }

  found = visits.first_where(visit => {
    visit.date > today and visit.date >= not_before and meetings.is_meeting(stays, visit)
  })

  :at(found else return :unscheduled(not_before))
}

// Nothing on the timetable comes sooner that's a meeting at least that many days after `since`.
pub spec fn is_first_after(
  found: Visit?,
  stays: [Stay],
  visits: [Visit],
  since: Date,
  days: Int,
) -> Bool {
  every visit in visits {
    if can_attend(stays, visit) and days_between(since, visit.date) >= days {
      found is some(first) and first.arrives_at <= visit.arrives_at
    }
  }
}

// Returns the reader's first meeting that's at least that many days after `since`. `visits` is in
// order of arrival.
pub fn meeting_after(stays: [Stay], visits: [Visit], since: Date, days: LoanDays) -> Visit? {
  claim (result is not none) == any visit in visits {
    can_attend(stays, visit) and days_between(since, visit.date) >= days
  }

  claim if result is some(visit) {
    visits.has(visit) and can_attend(stays, visit) and days_between(since, visit.date) >= days
  }

  claim if are_in_order(visits) { is_first_after(result, stays, visits, since, days) }

  first_chance(stays, visits, since, try since.plus_days(days)).visit()
}

// Returns when a book that's lent on that day is due. `visits` is in order of arrival.
pub fn for_new_loan(stays: [Stay], visits: [Visit], lent_on: Date, shortest: LoanDays) -> Due {
  // Since nothing brings `earliest` forward, the book will never be due sooner.
  claim days_between(lent_on, result.earliest()) >= shortest

  claim (result is :at(_)) == any visit in visits {
    can_attend(stays, visit) and days_between(lent_on, visit.date) >= shortest
  }

  claim if result is :at(visit) {
    visits.has(visit) and can_attend(stays, visit) and visit.date > lent_on
  }

  claim if are_in_order(visits) {
    is_first_after(result.visit(), stays, visits, lent_on, shortest)
  }

  claim if result is :unscheduled(day) { days_between(lent_on, day) == shortest }

  not_before = lent_on.plus_days(shortest) else panic("no book is lent as late as the year 9999")
  first_chance(stays, visits, lent_on, not_before)
}

// Returns when the book is due now that the timetable or the borrower's stays have changed. The
// visit in `self` has to say whether it's canceled now.
pub fn Due.revised(self, stays: [Stay], visits: [Visit], today: Date) -> Due {
  // Nothing brings a due date forward.
  claim result.earliest() >= @earliest()
  claim if self is :at(was) and result is :at(now) { now.date >= was.date }

  // No change makes a book overdue, and a visit that was canceled never counts against a reader.
  claim result.is_overdue(today) == @is_overdue(today)
  claim if self is :at(was) and was.is_canceled { not result.is_overdue(today) }

  // A due date that's still to come is a chance to return the book, and a new one gives notice.
  claim if result is :at(visit) and not @is_overdue(today) { can_attend(stays, visit) }
  claim if result is :at(visit) and result != self { visits.has(visit) and visit.date > today }

  // A date only moves when it has to, and a book has one whenever a visit suits.
  claim if self is :at(visit) and can_attend(stays, visit) { result == self }
  claim if any visit in visits { is_chance(stays, visit, today, @earliest()) } { result is :at(_) }
  claim if result != self and are_in_order(visits) {
    skips_no_chance(result, stays, visits, today, @earliest())
  }

  // Having no due date for a while doesn't push the next one further off.
  claim if result is :unscheduled(day) { day == @earliest() }

  if @is_overdue(today) { return self }
  if self is :at(visit) and meetings.is_meeting(stays, visit) { return self }
  first_chance(stays, visits, today, @earliest())
}

// Returns when a book is due now that its visit has been moved from the day `was_on`. `moved` and
// `visits` have the new time.
pub fn after_move(moved: Visit, was_on: Date, stays: [Stay], visits: [Visit], today: Date) -> Due {
  // The loan goes with its visit if it can, and is otherwise rescheduled from its old date.
  claim if moved.date >= was_on and can_attend(stays, moved) {
    result == :at(moved)
  } else {
    not are_in_order(visits) or skips_no_chance(result, stays, visits, today, was_on)
  }

  claim if result is :unscheduled(day) { day == was_on }

  // Whoever could return a book at one hour of a day is still to return it on that day.
  claim every was: Visit {
    if was.date == was_on
        and moved == Visit { ..was, time: moved.time, arrives_at: moved.arrives_at }
        and can_attend(stays, was) {
      result is :at(visit) and visit.date == was.date
    }
  }

  // No move brings a due date forward or makes a book overdue, and each leaves a chance to return
  // it.
  claim result.earliest() >= was_on
  claim if was_on >= today { not result.is_overdue(today) }
  claim if result is :at(visit) {
    can_attend(stays, visit) and (visit == moved or (visits.has(visit) and visit.date > today))
  }

  if moved.date >= was_on and meetings.is_meeting(stays, moved) { return :at(moved) }
  first_chance(stays, visits, today, was_on)
}

// Returns when the book is due after any change. `self` has its visit as that is now, and `was_on`
// is the date that was saved for the loan. The two only differ if the visit has been moved.
pub fn Due.after_change(self, was_on: Date, stays: [Stay], visits: [Visit], today: Date) -> Due {
  // Both rules hold of a visit that's moved within its day, so nobody has to say that it was.
  claim if @earliest() == was_on { result == @revised(stays, visits, today) }
  claim if self is :at(visit) and visit.date >= today {
    result == after_move(visit, was_on, stays, visits, today)
  }

  if self is :at(visit) and visit.date != was_on {
    after_move(visit, was_on, stays, visits, today)
  } else {
    @revised(stays, visits, today)
  }
}
