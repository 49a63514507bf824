// The books that a change may touch. Books don't affect each other, so no others are planned.
import server/db { Tx }
import ../access

pub type Scope =
  | all_books
  | books_of_reader(Int)
  | book(Int)
  | book_of_copy(Int)
  | book_of_loan(Int)
  | book_of_request(reader_id: Int, id: Int)

pub fn books_in(edit tx: Tx, scope: Scope) -> List<Int> {
  (copies, loans) = (access.copies(), access.everyones_loans())
  requests = access.everyones_requests().where("loan_id is null")
  match scope {
    :all_books => tx.all<Int>("""
      select book_id from {copies}
      where id in (select loan.copy_id from {loans} where loan.returned_on is null)
      union select book_id from {requests}
      """)
    :books_of_reader(id) => tx.all<Int>("""
      select book_id from {copies} where id in (
        select loan.copy_id from {loans} where loan.returned_on is null and loan.reader_id = {id})
      union select book_id from {requests} where reader_id = {id}
      """)
    :book(id) => [id]
    :book_of_copy(id) => tx.all<Int>("select book_id from {copies} where id = {id}")
    :book_of_loan(id) => tx.all<Int>("""
      select book_id from {copies} where id = (select loan.copy_id from {loans} where loan.id = {id})
      """)
    :book_of_request(reader_id, id) =>
      tx.all<Int>("select book_id from {requests} where reader_id = {reader_id} and id = {id}")
  }
}
