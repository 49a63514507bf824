// Readers' requests for a book in one language.
import error
import json { Json }
import sql { Row }
import time { Date }
import server/db { Page, Tx }
import server/http { Created, MaybeStaff, Staff }
import server/row
import server/verbs { Verbs }
import ./access { Book, Delay, DelayRow, Reader, Requests }
import ./facts
import ./inputs { Paging }
import ./planning
import ./rules/editions { Edition, Language }
import ./rules/meetings { Visit }

pub fn add_routes(edit router: http.Router<Text>) {
  router.query("GET /requests", list_requests)
  router.query("GET /requests/:id", show_request)
  router.change("POST /readers/:reader_id/requests", create_request)
  router.change("DELETE /readers/:reader_id/requests/:id", withdraw_request)
}

const max_open_requests = 100

pub type Status = waiting | promised | fulfilled
Status is Row

data RequestRow is Row {
  id: Int,
  reader_id: Int,
  book_id: Int,
  language: Language,
  requested_on: Date,
  status: Status,
  loan_id: Int?,
}

fn with_status(requests: sql.Rows<Requests>) -> sql.Rows<RequestRow> {
  """
    select request.*,
      case when loan_id is not null then 'fulfilled'
        when promise.request_id is not null then 'promised'
        else 'waiting' end as status
    from {requests} left join {access.promises_for(requests)} on promise.request_id = request.id
    """
}

pub data Request {
  id: Int,
  reader_id: Int,
  book_id: Int,
  language: Language,
  requested_on: Date,
  status: Status,
  copy_id: Int?,
  pickup: Visit?,
  due: Visit?,
  delayed_by: List<Delay>,
  loan_id: Int?,
}

pub Request is Json { writes_null = true }

fn show_all(
  edit tx: Tx,
  requests: sql.Rows<Requests>,
  delays: sql.Rows<DelayRow>,
  rows: [RequestRow],
) -> List<Request> {
  ids = rows.map(found => found.id)
  promises = facts.promises(edit tx, access.promises_for(requests).where("request_id = any({ids})"))
  delays_by_request = tx.all<DelayRow>("""
    select * from {delays}
    where request_id = any({ids}) order by promised_for, visit_id
    """)
    .group_by(found => found.request_id)

  rows.map(found => Request {
    id: found.id,
    reader_id: found.reader_id,
    book_id: found.book_id,
    language: found.language,
    requested_on: found.requested_on,
    status: found.status,
    copy_id: promises.get(found.id)?.copy_id,
    pickup: promises.get(found.id)?.pickup,
    due: promises.get(found.id)?.due,
    delayed_by: (delays_by_request.get(found.id) else []).map(stored => stored.delay),
    loan_id: found.loan_id,
  })
}

fn find(edit tx: Tx, requests: sql.Rows<Requests>, delays: sql.Rows<DelayRow>, id: Int) -> Request {
  found = error.found(tx.find<RequestRow>(with_status(requests), id))
  show_all(edit tx, requests, delays, [found])[0]
}

fn find_own(edit tx: Tx, reader: Reader, id: Int) -> Request {
  requests = reader.requests().read_only()
  find(edit tx, requests, access.delays_for_reader(requests), id)
}

pub fn delayed_by(staff: Staff<Text>, edit tx: Tx, visit_ids: [Int]) -> List<Request> {
  requests = access.requests_for_staff(staff)
  delays = access.delays_for_staff(staff)
  delayed = with_status(requests).where(
    "id in (select delay.request_id from {delays} delay where delay.visit_id = any({visit_ids}))"
  )
  rows = tx.all<RequestRow>("select * from {delayed} order by id")
  show_all(edit tx, requests, delays, rows)
}

data Filter is http.Query {
  reader_id: Int? = none,
  book_id: Int? = none,
  status: Status? = none,
  delayed: Bool? = none,
}

fn list_requests(
  user: MaybeStaff<Text>,
  edit tx: Tx,
  filter: Filter,
  paging: Paging,
) -> Page<Request> {
  (requests, delays) = (access.visible_requests(user), access.visible_delays(user))
  var rows = with_status(requests)
  if filter.reader_id is some(reader_id) { rows = rows.where("reader_id = {reader_id}") }
  if filter.book_id is some(book_id) { rows = rows.where("book_id = {book_id}") }
  if filter.status is some(status) { rows = rows.where("status = {status}") }
  if filter.delayed is some(is_delayed) {
    rows = rows.where("(id in (select delay.request_id from {delays} delay)) = {is_delayed}")
  }

  page = tx.page<RequestRow>(rows, "id desc", paging.page())
  Page { items: show_all(edit tx, requests, delays, page.items), next: page.next }
}

fn show_request(user: MaybeStaff<Text>, edit tx: Tx, id: Int) -> Request {
  find(edit tx, access.visible_requests(user), access.visible_delays(user), id)
}

// The library needn't have a copy in that language yet. The request waits for one.
fn create_request(reader: Reader, edit tx: Tx, wanted: Edition) -> Created<Request> {
  turn = planning.take_turn(edit tx, :book(wanted.book_id))
  _ = tx.find<Book>(access.books(), wanted.book_id)
    else fail error.bad_request("There is no such book.", code: "unknown_book")

  open = row.required(tx.one<Int>("select count(*) from {reader.requests()} where loan_id is null"))
  if open >= max_open_requests {
    fail error.conflict("The reader has too many open requests.", code: "too_many_requests")
  }

  id = tx.execute_one<Int>("""
    insert into {reader.requests()} (book_id, language, requested_on)
    values ({wanted.book_id}, {wanted.language}, {turn.today})
    on conflict (reader_id, book_id, language) where loan_id is null do nothing returning id
    """)
    else fail error.conflict("The reader has already asked for that.", code: "already_requested")
  planning.update(edit tx, turn)
  Created(find_own(edit tx, reader, id))
}

fn withdraw_request(reader: Reader, edit tx: Tx, id: Int) {
  turn = planning.take_turn(edit tx, :book_of_request(reader.id, id))
  if find_own(edit tx, reader, id).status is :fulfilled {
    fail error.conflict("The book has already been lent.", code: "fulfilled")
  }

  tx.must_change("delete from {reader.requests()} where id = {id}")
  planning.update(edit tx, turn)
}
