import keys { KeyChecks }
import server/scenarios
import ./scenes { add_book, add_copy, add_reader, librarian, test_keys, with_server }
import ./season { Season }

with scenarios
with Keys, KeyChecks = test_keys()

test "readers find the books that the library has in their language" {
  with_server(() => {
    (elle, poems, tales) = (add_reader("elle"), add_book("Poems"), add_book("Tales"))
    _ = (add_copy(poems, "sme", "P1"), add_copy(tales, "sme", "T1"), add_copy(tales, "sma", "T2"))
    expect elle.client.get("/books?language=sme").int_at("items.size") == 2
    expect elle.client.get("/books?language=sma").text_at("items.0.title") == "Tales"
    expect elle.client.get("/books?language=smj").int_at("items.size") == 0
    expect elle.client.get("/books/{poems}").text_at("title") == "Poems"
    expect elle.client.get("/copies?book_id={tales}").int_at("items.size") == 2
    expect elle.client.get("/copies?barcode=T2").text_at("items.0.language") == "sma"
  })
}

test "a copy has its own barcode, and one particular language" {
  with_server(() => {
    path = "/books/{add_book("Poems")}/copies"
    expect librarian().post(path, `{"barcode":"P1","language":"smi"}`).status() == 400
    expect librarian().post(path, `{"barcode":"P1","language":"sms"}`).status() == 201
    expect librarian().post(path, `{"barcode":"P1","language":"sme"}`).status() == 409
  })
}

test "a retired copy is neither promised nor lent" {
  with_server(() => {
    library = scenes.small_library()
    (elle, _) = (library.elle, library.publish_weekly())
    (id, spare) = (elle.ask_for(library.book_id), add_copy(library.book_id, "sme", "P2"))
    expect librarian().post("/copies/{library.copy_id}/retire", "").status() == 200
    expect elle.client.get("/requests/{id}").int_at("copy_id") == spare
    expect elle.try_borrow(library.copy_id).text_at("code") == "retired"
  })
}

test "a copy can be retired twice, and keeps its barcode but doesn't count for its language" {
  with_server(() => {
    Season { book_id, copy_id, .. } = season.begin_with_day_trips()
    for _ in 0..2 {
      expect librarian().post("/copies/{copy_id}/retire", "").status() == 200
    }

    expect librarian().get("/books").int_at("items.0.id") == book_id
    expect librarian().get("/books?language=sme").json_at("items") == "[]"
    expect librarian().get("/copies?barcode=B-001").json_at("items.0.is_retired") == "true"

    again = librarian().post("/books/{book_id}/copies", `{"barcode":"B-001","language":"sme"}`)
    expect again.status() == 409 and again.text_at("code") == "barcode_taken"
  })
}

test "a title may have 500 characters, however many bytes they take" {
  with_server(() => {
    statuses = [500, 501].map(size => {
      librarian().post("/books", json.object().put("title", "č".repeat(size)).finish()).status()
    })

    expect statuses == [201, 400]
  })
}
