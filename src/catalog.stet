// The books, and the library's copies of them.
import error
import json { Json }
import server/db { Page, Tx }
import server/http { Created, SignedIn, Staff }
import server/row
import server/verbs { Verbs }
import ./access { Book, CatalogCopy }
import ./inputs { Name, Paging }
import ./planning
import ./rules/editions { Language }

pub fn add_routes(edit router: http.Router<Text>) {
  router.read("GET /books", list_books)
  router.query("GET /books/:id", show_book)
  router.change("POST /books", create_book)
  router.read("GET /copies", list_copies)
  router.change("POST /books/:id/copies", create_copy)
  router.change("POST /copies/:id/retire", retire_copy)
}

data BookFilter is http.Query { language: Language? = none }

fn list_books(_: SignedIn<Text>, filter: BookFilter, paging: Paging) -> Page<Book> {
  var rows = access.books()
  if filter.language is some(language) {
    rows = rows.where(
      "id in (select book_id from {access.copies()} where language = {language} and not is_retired)"
    )
  }

  db.page<Book>(rows, "id", paging.page())
}

fn show_book(_: SignedIn<Text>, edit tx: Tx, id: Int) -> Book {
  error.found(tx.find<Book>(access.books(), id))
}

data NewBook is Json { title: Name, author: Name? = none }

fn create_book(staff: Staff<Text>, edit tx: Tx, new: NewBook) -> Created<Book> {
  Created(row.required(tx.execute_one<Book>("""
    insert into {access.books_for_staff(staff)} (title, author) values ({new.title}, {new.author})
    returning *
    """)))
}

data CopyFilter is http.Query { book_id: Int? = none, barcode: Text? = none }

fn list_copies(_: SignedIn<Text>, filter: CopyFilter, paging: Paging) -> Page<CatalogCopy> {
  var rows = access.copies()
  if filter.book_id is some(book_id) { rows = rows.where("book_id = {book_id}") }
  if filter.barcode is some(barcode) { rows = rows.where("barcode = {barcode}") }
  db.page<CatalogCopy>(rows, "id", paging.page())
}

data NewCopy is Json { barcode: Name, language: Language }

fn create_copy(staff: Staff<Text>, edit tx: Tx, id: Int, new: NewCopy) -> Created<CatalogCopy> {
  turn = planning.take_turn(edit tx, :book(id))
  _ = error.found(tx.find<Book>(access.books(), id))
  added = tx.execute_one<CatalogCopy>("""
    insert into {access.copies_for_staff(staff)} (book_id, language, barcode)
    values ({id}, {new.language}, {new.barcode})
    on conflict (barcode) do nothing returning *
    """)
    else fail error.conflict("Another copy has that barcode.", code: "barcode_taken")
  planning.update(edit tx, turn)
  Created(added)
}

// For a copy that's lost or worn out, so that it's promised to nobody. A loan of it stays open.
fn retire_copy(staff: Staff<Text>, edit tx: Tx, id: Int) -> CatalogCopy {
  turn = planning.take_turn(edit tx, :book_of_copy(id))
  retired = error.found(
    tx.execute_one<CatalogCopy>(
      "update {access.copies_for_staff(staff)} set is_retired = true where id = {id} returning *"
    )
  )
  planning.update(edit tx, turn)
  retired
}
