// Whether a loan may be renewed, and until when.
import time { Date, days_between }
import ./delays { is_as_early }
import ./due_dates { Due, is_first_after }
import ./meetings { Stay, Visit, are_in_order, can_attend }
import ./policies { Policy }
import ./schedules { Promise }

// A loan that someone wants to renew. `stays` are the borrower's.
pub data Renewal {
  due: Due,
  stays: List<Stay>,
  earlier_renewals: Int,
  is_returned: Bool,
  is_retired: Bool,
  is_by_librarian: Bool,
}

// The first of these that applies is the one that's given.
pub type Refusal =
  | returned
  | retired
  | overdue
  | renewal_limit
  | no_later_visit
  | promised_to_another

spec fn Renewal.counts_from(self, today: Date) -> Date {
  if @due.is_overdue(today) { today } else { @due.earliest() }
}

spec fn Renewal.has_later_visit(self, policy: Policy, visits: [Visit], today: Date) -> Bool {
  @due is :at(_) and any visit in visits {
    can_attend(@stays, visit)
      and days_between(@counts_from(today), visit.date) >= policy.shortest_loan_days
  }
}

// Returns when the loan would be due. `visits` is in order of arrival. The renewal still has to
// pass `check_pickups`.
pub fn Renewal.new_due(self, policy: Policy, visits: [Visit], today: Date) -> Visit {
  claim if @is_returned {
    fails Refusal.returned
  } else if @is_retired {
    fails Refusal.retired
  } else if @due.is_overdue(today) and not @is_by_librarian {
    fails Refusal.overdue
  } else if @earlier_renewals >= policy.most_renewals {
    fails Refusal.renewal_limit
  } else if not @has_later_visit(policy, visits, today) {
    fails Refusal.no_later_visit
  } else {
    succeeds and days_between(@counts_from(today), result.date) >= policy.shortest_loan_days
  }

  claim if succeeds and are_in_order(visits) {
    is_first_after(result, @stays, visits, @counts_from(today), policy.shortest_loan_days)
  }

  // No renewal is used up for nothing. It gives more time, and a chance to return the book.
  claim if succeeds {
    result.date > @due.earliest() and visits.has(result) and can_attend(@stays, result)
  }

  // Nor does it leave a book overdue. The database keeps a due visit from being a canceled one.
  claim if succeeds and @due is :at(was) and not was.is_canceled { result.date > today }

  is_overdue = @due.is_overdue(today)
  if @is_returned { fail Refusal.returned }
  if @is_retired { fail Refusal.retired }
  if is_overdue and not @is_by_librarian { fail Refusal.overdue }
  if @earlier_renewals >= policy.most_renewals { fail Refusal.renewal_limit }

  was = @due.visit() else fail Refusal.no_later_visit
  since = if is_overdue { today } else { was.date }
  due_dates.meeting_after(@stays, visits, since, policy.shortest_loan_days)
    else fail Refusal.no_later_visit
}

// Compares the other readers' promises in the plans with the old due date and the new one. `after`
// has them by their requests' ids.
pub fn check_pickups(before: [Promise], after: Map<Int, Promise>) {
  claim if every was in before { is_as_early(was, after) } {
    succeeds
  } else {
    fails Refusal.promised_to_another
  }

  if before.any(was => delays.is_postponed(was, after.get(was.request_id))) {
    fail Refusal.promised_to_another
  }
}
