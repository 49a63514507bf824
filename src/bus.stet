// What's on the bus. Nobody records what's loaded, so it's worked out from the packing lists and
// the returns. A copy is aboard if it was on the trip's list at the start of its first day, or has
// been returned on the trip since.
//
// A late cancellation or a move can give a trip another first day. So everything is stored with its
// day, and only compared with the first day when it's read. No other module uses these:
// - `packed` has a trip's list at the start of each day on which it had a visit, and a copy's
//   `packing_noted_until` is the last day that has been noted for it.
// - A copy's `aboard_trip_id` and `aboard_on` are the trip and the day of its latest return. Before
//   there was `packed` they were set for a packed copy too, so they only say that it's aboard.
// - A loan's `returned_on_trip_id` has only ever been set by its return. So that's what tells a
//   copy that's passed on from one that was packed.
import sql { Row }
import time { Date }
import server/db { Tx }
import server/http { Staff }
import ./access
import ./rules/editions { Edition }
import ./turns { Turn }

// ## When the bus is out

// A trip takes the bus from the day of its first visit that's going ahead to that of its last.
pub data TripDays is Row { trip_id: Int, first_day: Date, last_day: Date }

pub fn trip_days() -> sql.Rows<TripDays> {
  """
    select trip_id, min(date) as first_day, max(date) as last_day
    from {access.visits()} where not is_canceled group by trip_id
    """
}

// Trips share no days, so there's at most one.
pub fn trip_on(edit tx: Tx, day: Date) -> TripDays? {
  tx.one<TripDays>("select * from {trip_days()} where first_day <= {day} and last_day >= {day}")
}

// ## What it has

pub data StockedCopy is Row { id: Int, edition: Edition, is_aboard: Bool }

// Returns those books' copies that aren't retired, in order of id. `trip` is the one under way.
pub fn copies(edit tx: Tx, book_ids: [Int], trip: TripDays?) -> List<StockedCopy> {
  (trip_id, first_day) = (trip?.trip_id, trip?.first_day)
  tx.all<StockedCopy>("""
    select id, book_id, language,
      coalesce(aboard_trip_id = {trip_id} and aboard_on >= {first_day}, false) or exists (
        select 1 from {access.packed_for_bus()}
        where packed.copy_id = book_copy.id and packed.trip_id = {trip_id}
          and packed.day = {first_day}) as is_aboard
    from {access.copies_for_bus()} where book_id = any({book_ids}) and not is_retired order by id
    """)
}

// Returns those of the copies that were returned on the trip, and haven't been lent since. One that
// came back before what's now its first day is at the library, since the bus hadn't left.
pub fn collected_on(staff: Staff<Text>, edit tx: Tx, trip_id: Int, copy_ids: [Int]) -> Set<Int> {
  loans = access.loans_for_staff(staff)
  Set.of(tx.all<Int>("""
    select copy_id from {loans}
    where id in (select max(id) from {loans} where copy_id = any({copy_ids}) group by copy_id)
      and returned_on_trip_id = {trip_id}
      and returned_on >= (select first_day from {trip_days()} where trip_id = {trip_id})
    """))
}

// ## Returns

// Ends the loan. Its copy is now on the trip that's under way, or else on the shelf, whatever it
// was packed for.
pub fn take_back(staff: Staff<Text>, edit tx: Tx, turn: Turn, loan_id: Int, copy_id: Int) {
  trip_id = trip_on(edit tx, turn.today)?.trip_id
  tx.execute("""
    update {access.loans_for_staff(staff)}
    set returned_on = {turn.today}, returned_on_trip_id = {trip_id} where id = {loan_id}
    """)
  tx.execute("delete from {access.packed_for_bus()} where copy_id = {copy_id}")
  tx.must_change("""
    update {access.copies_for_bus()}
    set aboard_trip_id = {trip_id}, aboard_on = {turn.today} where id = {copy_id}
    """)
}

// ## Packing
// A list is made from the promises, which don't remember what they were. So these have to be called
// before a book's promises change. Each notes only the days that haven't been noted yet.

// Notes the lists of the days that began before last night's promises lapsed. Today is one of them
// if a trip begins today, since its packing closed as they lapsed.
pub fn note_packing_before_lapses(edit tx: Tx, book_ids: [Int], today: Date) {
  yesterday = today.plus_days(-1) else panic("today isn't the first day of the calendar")
  is_same_trip = trip_on(edit tx, yesterday) == trip_on(edit tx, today)
  note_packing(edit tx, book_ids, if is_same_trip { yesterday } else { today })
}

// Notes the present list for each day with a visit, up to `until`.
//
// A copy is listed until its first pickup on the trip. One that was to come back from a reader on
// an earlier trip isn't, even if they never took it.
pub fn note_packing(edit tx: Tx, book_ids: [Int], until: Date) {
  (visits, promises) = (access.visits(), access.everyones_promises())
  begun = visits.where("not is_canceled and date <= {until}")
  last_day = tx.one<Date>("select date from {begun} order by date desc limit 1")
  copies = access.copies_for_bus()
    .where("book_id = any({book_ids}) and packing_noted_until is distinct from {last_day}")
  tx.execute("""
    insert into {access.packed_for_bus()} (copy_id, trip_id, day)
    select distinct listed.copy_id, listed.trip_id, visit.date
    from (
      select promise.copy_id, visit.trip_id, min(visit.date) as first_pickup_on,
        coalesce(min(book_copy.packing_noted_until), '-infinity') as noted_until
      from {copies}
      join {promises} on promise.copy_id = book_copy.id
      join {visits} on visit.id = promise.pickup_visit_id
      group by promise.copy_id, visit.trip_id) as listed
    join {begun} on visit.trip_id = listed.trip_id
    where visit.date > listed.noted_until and visit.date <= listed.first_pickup_on and not exists (
      select 1 from {promises}
      where promise.copy_id = listed.copy_id
        and listed.trip_id <> (select visit.trip_id from {visits} where visit.id = promise.pickup_visit_id)
        and listed.trip_id = (select visit.trip_id from {visits} where visit.id = promise.due_visit_id))
    on conflict do nothing
    """)

  // This goes back if today has lost its visits, so the list is noted again if it gets another.
  tx.execute("update {copies} set packing_noted_until = {last_day}")
}
