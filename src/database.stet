// The tables, and the rules that the database itself keeps.
import server/db
import server/db_rules
import server/idempotency_sql
import server/jobs_sql

pub type Migrations {}

// This is part of two steps, so it mustn't be edited either.
const coming_dues_are_meetings: Literal = """
  not exists (
    select 1 from loan, visit
    where loan.reader_id = old.reader_id and loan.returned_on is null
      and visit.id = loan.due_visit_id and visit.arrives_at > now() and not exists (
        select 1 from stay
        where stay.reader_id = loan.reader_id and stay.stop_id = visit.stop_id
          and visit.date between stay.first_day and coalesce(stay.last_day, visit.date)))
  """

// At startup the server runs any of these that it hasn't run before. To change a table, add a step
// at the end, and never edit one that has run.
pub Migrations is db.Schema {
  steps = [
    // Another app has another id, so neither starts on the other's database.
    db.app_id("1e2bc23f56c3c1f1"),
    idempotency_sql.create_table,
    db.step(
      "create_account",
      """
        create table account (
          id bigserial primary key,
          name text not null,
          role text not null,
          token_hash bytea unique);
        insert into account (name, role) values ('admin', 'librarian')
        """,
    ),
    db.step(
      "create_stop",
      "create table stop (id bigserial primary key, name text not null unique)",
    ),
    db.step(
      "create_turn_lock",
      """
        create table turn_lock (id bigint primary key);
        insert into turn_lock values (1)
        """,
    ),
    db.step(
      "create_trip",
      """
        create table trip (id bigserial primary key, name text not null);
        create table visit (
          id bigserial primary key,
          trip_id bigint not null references trip,
          stop_id bigint not null references stop,
          date date not null,
          time time not null,
          arrives_at timestamptz not null,
          is_canceled boolean not null default false,
          unique (id, date));
        create unique index one_place_at_a_time on visit (arrives_at) where not is_canceled;
        create index visit_by_trip on visit (trip_id);
        create index visit_by_date on visit (date)
        """,
    ),
    db.step(
      "create_stay",
      """
        create table stay (
          reader_id bigint not null references account,
          stop_id bigint not null references stop,
          first_day date not null,
          last_day date check (last_day >= first_day),
          primary key (reader_id, first_day))
        """,
    ),
    db.step(
      "create_book",
      """
        create table book (id bigserial primary key, title text not null, author text);
        create table book_copy (
          id bigserial primary key,
          book_id bigint not null references book,
          language text not null,
          barcode text not null unique,
          is_retired boolean not null default false,
          unique (book_id, language, id))
        """,
    ),
    // earliest_due is the due date. While there is no due visit, it keeps the last one, or else the
    // end of the shortest loan.
    db.step(
      "create_loan",
      """
        create table loan (
          id bigserial primary key,
          reader_id bigint not null references account,
          copy_id bigint not null references book_copy,
          lent_on date not null,
          due_visit_id bigint,
          earliest_due date not null,
          returned_on date,
          constraint due_at_a_visit foreign key (due_visit_id, earliest_due)
            references visit (id, date));
        create unique index lent_to_one_reader on loan (copy_id) where returned_on is null;
        create unique index loan_by_reader on loan (reader_id, id);
        create index loan_by_copy on loan (copy_id, id);
        create index loan_by_visit on loan (due_visit_id)
        """,
    ),
    db_rules.on_update("due_date_never_advances", "loan", "new.earliest_due >= old.earliest_due"),
    db_rules.always(
      "due_visit_goes_ahead",
      "loan",
      """
        returned_on is not null
        or not exists (select 1 from visit where visit.id = loan.due_visit_id and is_canceled)
        """,
    ),
    // A request is open until a loan fulfills it.
    db.step(
      "create_request",
      """
        create table request (
          id bigserial primary key,
          reader_id bigint not null references account,
          book_id bigint not null references book,
          language text not null,
          requested_on date not null,
          loan_id bigint,
          unique (book_id, language, id),
          foreign key (reader_id, loan_id) references loan (reader_id, id));
        create unique index requested_once on request (reader_id, book_id, language)
          where loan_id is null;
        create index request_by_reader on request (reader_id, id)
        """,
    ),
    // The exclusion makes a range of the copy's id, so that it needs no extension.
    db.step(
      "create_promise",
      """
        alter table book_copy add column aboard_trip_id bigint references trip;
        create table promise (
          request_id bigint primary key,
          copy_id bigint not null,
          book_id bigint not null,
          language text not null,
          pickup_visit_id bigint not null references visit,
          due_visit_id bigint references visit,
          starts_at timestamptz not null,
          ends_at timestamptz check (ends_at > starts_at),
          constraint edition_requested foreign key (book_id, language, request_id)
            references request (book_id, language, id) on delete cascade,
          constraint edition_of_copy foreign key (book_id, language, copy_id)
            references book_copy (book_id, language, id),
          constraint promised_to_one_reader exclude using gist (
            int8range(copy_id, copy_id, '[]') with &&, tstzrange(starts_at, ends_at) with &&));
        create index promise_by_copy on promise (copy_id);
        create index promise_by_pickup on promise (pickup_visit_id)
        """,
    ),
    jobs_sql.create_calls_table,
    // A request that was postponed since a visit was canceled, or passed without its handover.
    db.step(
      "create_delay",
      """
        create table delay (
          request_id bigint not null references request on delete cascade,
          visit_id bigint not null references visit,
          promised_for timestamptz not null,
          primary key (request_id, visit_id));
        create index delay_by_visit on delay (visit_id)
        """,
    ),
    // The trip that was under way when the return was recorded. The date alone can't tell, since a
    // trip can be given that day afterward.
    db.step(
      "add_returned_on_trip",
      "alter table loan add column returned_on_trip_id bigint references trip",
    ).ignorable(),
    db.step(
      "fill_returned_on_trip",
      """
        update loan set returned_on_trip_id = days.trip_id
        from (
          select trip_id, min(date) as first_day, max(date) as last_day
          from visit where not is_canceled group by trip_id) as days
        where returned_on between first_day and last_day
        """,
    ).ignorable(),
    db.step("index_promise_by_due", "create index promise_by_due on promise (due_visit_id)"),
    // This rule and the next also tie a promise's times to its visits. Without that,
    // promised_to_one_reader could compare other times than those that readers are shown.
    db_rules.always(
      "pickup_is_a_meeting",
      "promise",
      """
        exists (
          select 1 from visit, request, stay
          where visit.id = promise.pickup_visit_id
            and request.id = promise.request_id and stay.reader_id = request.reader_id
            and not visit.is_canceled and visit.arrives_at = promise.starts_at
            and stay.stop_id = visit.stop_id
            and visit.date between stay.first_day and coalesce(stay.last_day, visit.date))
        """,
    ).ignorable(),
    db_rules.always(
      "promised_return_is_a_meeting",
      "promise",
      """
        (due_visit_id is null and ends_at is null) or exists (
          select 1 from visit, request, stay
          where visit.id = promise.due_visit_id
            and request.id = promise.request_id and stay.reader_id = request.reader_id
            and not visit.is_canceled and visit.arrives_at = promise.ends_at
            and stay.stop_id = visit.stop_id
            and visit.date between stay.first_day and coalesce(stay.last_day, visit.date))
        """,
    ).ignorable(),
    db_rules.always(
      "promise_follows_loan",
      "promise",
      """
        not exists (
          select 1 from loan
          where loan.copy_id = promise.copy_id and loan.returned_on is null and not exists (
            select 1 from visit
            where visit.id = loan.due_visit_id and visit.arrives_at <= promise.starts_at))
        """,
    ).ignorable(),
    db_rules.always(
      "promise_is_wanted_and_in_stock",
      "promise",
      """
        exists (select 1 from request where request.id = promise.request_id and loan_id is null)
        and exists (select 1 from book_copy where book_copy.id = promise.copy_id and not is_retired)
        """,
    ).ignorable(),
    // A due visit isn't always a meeting, since a reader may change their stays once it has passed.
    // So it's checked when it's set, and whenever a stay changes before the bus arrives.
    db_rules.on_insert(
      "first_due_is_a_meeting",
      "loan",
      """
        new.due_visit_id is null or exists (
          select 1 from visit, stay
          where visit.id = new.due_visit_id and stay.reader_id = new.reader_id
            and visit.date > new.lent_on and stay.stop_id = visit.stop_id
            and visit.date between stay.first_day and coalesce(stay.last_day, visit.date))
        """,
    ).ignorable(),
    db_rules.on_update(
      "revised_due_is_a_meeting",
      "loan",
      """
        new.due_visit_id is null or new.due_visit_id = old.due_visit_id or exists (
          select 1 from visit, stay
          where visit.id = new.due_visit_id and stay.reader_id = new.reader_id
            and visit.date > new.lent_on and stay.stop_id = visit.stop_id
            and visit.date between stay.first_day and coalesce(stay.last_day, visit.date))
        """,
    ).ignorable(),
    db_rules.on_update("due_follows_changed_stay", "stay", coming_dues_are_meetings).ignorable(),
    db_rules.on_delete("due_follows_deleted_stay", "stay", coming_dues_are_meetings).ignorable(),
    // The day that goes with aboard_trip_id. bus.stet says what the two mean.
    db.step("add_aboard_on", "alter table book_copy add column aboard_on date").ignorable(),
    db.step(
      "fill_aboard_on",
      "update book_copy set aboard_on = now()::date where aboard_trip_id is not null",
    ).ignorable(),
    // A stored token would outlast ADMIN_TOKEN. The constraint also binds an older build.
    db.step(
      "end_first_account_token",
      """
        update account set token_hash = null where id = 1;
        alter table account
          add constraint first_account_has_no_token check (id <> 1 or token_hash is null)
        """,
    ).ignorable(),
    db.step(
      "create_policy",
      """
        create table policy (
          id bigint primary key check (id = 1),
          shortest_loan_days integer not null check (shortest_loan_days between 1 and 365),
          most_renewals integer not null check (most_renewals between 0 and 20));
        insert into policy values (1, 1, 2)
        """,
    ),
    // due_date_never_advances then keeps the loan that long. An older build gives an unscheduled
    // loan its own day, which comes to the same as a shortest loan of 1.
    db_rules.on_insert(
      "loan_is_long_enough",
      "loan",
      "greatest(new.earliest_due - new.lent_on, 1) >= (select shortest_loan_days from policy)",
    ),
    db.step("add_renewals", "alter table loan add column renewals integer not null default 0")
      .ignorable(),
    // A visit's date can change. So the rule after this step ties it to earliest_due in place of
    // the foreign key: at the commit, and only while the loan is open.
    db.step(
      "let_due_visits_move",
      """
        alter table loan drop constraint due_at_a_visit,
          add foreign key (due_visit_id) references visit
        """,
    ).ignorable(),
    db_rules.always(
      "due_at_a_visit",
      "loan",
      """
        returned_on is not null or due_visit_id is null or exists (
          select 1 from visit where visit.id = loan.due_visit_id and visit.date = loan.earliest_due)
        """,
    ).ignorable(),
    // revised_due_is_a_meeting only looks at a loan that gets another visit.
    db_rules.on_update(
      "moved_due_is_a_meeting",
      "loan",
      """
        new.due_visit_id is distinct from old.due_visit_id or new.earliest_due = old.earliest_due
        or exists (
          select 1 from visit, stay
          where visit.id = new.due_visit_id and stay.reader_id = new.reader_id
            and stay.stop_id = visit.stop_id
            and visit.date between stay.first_day and coalesce(stay.last_day, visit.date))
        """,
    ).ignorable(),
    // The copies that were on a trip's list at the start of each day that it had a visit.
    db.step(
      "create_packed",
      """
        alter table book_copy add column packing_noted_until date;
        create table packed (
          copy_id bigint not null references book_copy,
          trip_id bigint not null references trip,
          day date not null,
          primary key (copy_id, trip_id, day))
        """,
    ),
    // The name is null until the server that ran this step gives it its own zone's.
    db.step(
      "create_time_zone",
      """
        create table time_zone (id bigint primary key check (id = 1), name text);
        insert into time_zone values (1, null)
        """,
    ),
  ]
}
