// Changes that are made at midnight, before the job has planned the lapsed promises again. Each
// scene is compared with one in which the job came first.
import keys { KeyChecks }
import sql
import server/db
import server/scenarios { Reply, wait }
import server/test_db
import ./calendar { day_of }
import ./diary { Action, Diary, Pick, Stop, Who, busy_library, look }
import ./scenes { librarian, test_keys, with_server }

with scenarios
with Keys, KeyChecks = test_keys()

type BookId = Int where 1 <= it <= 2

type BookChange =
  | lend
  | record_handover
  | take_back
  | renew
  | ask
  | withdraw
  | add_copy
  | retire
  | nothing

type WideChange = stays | policy | publish | move | cancel

type Night = first | after_returns | after_a_cancellation | between_trips

// Both books have a loan, and pickups on day 1 that nobody comes for.
fn until_midnight(night: Night) -> Diary {
  var diary = busy_library()
  opening: List<Action> = [:add_copy(2), :borrow(0, 3), :ask(1, 2), :ask(2, 2), :ask(3, 2)]
  earlier: List<Action> = match night {
    :first => []
    :after_returns => [:drive_on(false), :give_back(0), :give_back(1), :withdraw(0)]
    :after_a_cancellation => [:set_policy(2, 3), :cancel(0)]
    :between_trips => [:pass(2), :give_back(1)]
  }

  for action in opening + earlier { diary.act(action) }
  diary.today = max(diary.today + 1, 2)
  scenes.go_to_midnight(diary.today)
  diary
}

// Returns none if there's nothing to change.
fn Diary.change_book(self, book_id: BookId, change: BookChange, who: Who, pick: Pick) -> Reply? {
  copies =
    @copies.filter(book_copy => book_copy.edition.book_id == book_id).map(book_copy => book_copy.id)
  loans = @loans.filter(loan => copies.has(loan.copy_id)).map(loan => loan.id)
  requests = @requests.filter(request => request.edition.book_id == book_id)
  match change {
    :lend => @readers[who].try_borrow(try diary.choose(copies, pick))
    :record_handover =>
      @readers[who].try_record_loan(try diary.choose(copies, pick), handed_over: true)
    :take_back => librarian().post("/loans/{try diary.choose(loans, pick)}/return", "")
    :renew => librarian().post("/loans/{try diary.choose(loans, pick)}/renew", "")
    :ask => @readers[who].try_ask_for(book_id)
    :withdraw => {
      request = try diary.choose(requests, pick)
      librarian().delete("/readers/{request.reader_id}/requests/{request.id}")
    }
    :add_copy => librarian().post("/books/{book_id}/copies", `{"language":"sme","barcode":"N"}`)
    :retire => librarian().post("/copies/{try diary.choose(copies, pick)}/retire", "")
    :nothing => none
  }
}

fn Diary.change_many(self, change: WideChange, who: Who, stop: Stop, pick: Pick) -> Reply? {
  visit = try diary.choose(@visits, pick)
  match change {
    :stays => @readers[who].try_stay_at([(stop, @today, 30)])
    :policy => scenes.try_set_policy(1 + pick, 2)
    :publish => scenes.try_publish([(stop, @today + 1)])
    :move => scenes.try_move(visit.id, day_of(visit.date) + 1, "12:00")
    :cancel => scenes.cancel(visit.id)
  }
}

fn requests_for(book_id: BookId) -> Text { librarian().get("/requests?book_id={book_id}").body }

fn execute(statement: sql.Statement) {
  with db.Pool = db.new_pool(), db.Db = test_db.of_scene() {
    db.transaction(tx => tx.execute(statement))
  }
}

// A book can't be planned while it has a request that can't be read. That stands in for any number
// of books that would take too long, which a scene's clock can't show.
fn while_unplannable(book_id: Int, scene: fn()) {
  execute("""
    insert into request (id, reader_id, book_id, language, requested_on)
    values (0, 1, {book_id}, 'unknown', '2027-03-01')
    """)
  scene()
  execute("delete from request where id = 0")
}

test "a book's change and its lapsed promises never wait for another book's" {
  set_time_limit(5m)
  (night, change) = (each(Night.all), each(BookChange.all))
  (book_id, who, pick) = (each(1, 2), Int(night), 1 + Int(night))
  var reply: Text? = none, own = "", everything = diary.Shown {}
  with_server(() => {
    diary = until_midnight(night)
    wait(1m)
    reply = diary.change_book(book_id, change, who, pick)?.body
    own = requests_for(book_id)
    everything = look()
    pickups = everything.requests.filter_map(request => request.pickup)
    expect pickups.all(pickup => day_of(pickup.date) >= diary.today)
  })

  with_server(() => {
    diary = until_midnight(night)
    while_unplannable(3 - book_id, () => {
      expect diary.change_book(book_id, change, who, pick)?.body == reply
      wait(30s)
      expect requests_for(book_id) == own
    })

    expect scenarios.becomes_true(16m, () => look() == everything)
  })
}

test "a change to many books comes after their lapsed promises" {
  set_time_limit(5m)
  (night, change) = (each(Night.all), each(WideChange.all))
  (who, stop, pick) = (Int(night), 2 - Int(night) % 2, Int(night))
  var outcomes = List<(Text?, diary.Shown)>()
  for pause in [1m, 0m] {
    with_server(() => {
      diary = until_midnight(night)
      wait(pause)
      reply = diary.change_many(change, who, stop, pick)
      wait(1m - pause)
      outcomes.push((reply?.body, look()))
    })
  }

  expect outcomes[1] == outcomes[0]
}
