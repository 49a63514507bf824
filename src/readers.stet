// Which stop a reader uses when, and when they'll next meet the bus.
import error
import json { Json }
import server/db { Tx }
import server/http
import server/row
import server/verbs { Verbs }
import ./access { Reader }
import ./facts
import ./local_time
import ./planning
import ./rules/meetings { Stay, Visit }
import ./stops

pub fn add_routes(edit router: http.Router<Text>) {
  router.query("GET /readers/:reader_id/stays", show_stays)
  router.change("PUT /readers/:reader_id/stays", replace_stays)
  router.query("GET /readers/:reader_id/next-visit", show_next_visit)
}

const max_stays = 100

type StayList = List<Stay> where it.size <= max_stays
data Preferences is Json { stays: StayList }

fn show_stays(reader: Reader, edit tx: Tx) -> Preferences {
  Preferences { stays: facts.stays_of(edit tx, reader) }
}

fn replace_stays(reader: Reader, edit tx: Tx, new: Preferences) -> Preferences {
  if not new.stays.all(stay => stay.includes(stay.first_day)) {
    fail error.bad_request("A stay ends before it begins.", code: "ends_too_early")
  }

  if meetings.has_overlap(new.stays) {
    fail error.bad_request("Two stays share a day.", code: "stays_overlap")
  }

  turn = planning.take_turn(edit tx, :books_of_reader(reader.id))
  stops.check_exist(edit tx, new.stays.map(stay => stay.stop_id))
  tx.execute("delete from {reader.stays()}")
  _ = tx.insert_all(reader.stays(), new.stays)
  planning.update(edit tx, turn)
  show_stays(reader, edit tx)
}

data NextVisit { visit: Visit? }
NextVisit is Json { writes_null = true }

fn show_next_visit(reader: Reader, edit tx: Tx) -> NextVisit {
  today = local_time.today()
  stays = facts.stays_of(edit tx, reader)
  next = meetings.next(stays, facts.visits_from(edit tx, today), today)
    else return NextVisit { visit: none }
  NextVisit { visit: row.required(tx.find<Visit>(access.visits(), next.id)) }
}
