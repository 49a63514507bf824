// The places where the bus stops.
import error
import json { Json }
import server/db { Page, Tx }
import server/http { Created, SignedIn, Staff }
import server/verbs { Verbs }
import ./access { Stop }
import ./inputs { Name, Paging }

pub fn add_routes(edit router: http.Router<Text>) {
  router.read("GET /stops", list_stops)
  router.change("POST /stops", add_stop)
}

fn list_stops(_: SignedIn<Text>, paging: Paging) -> Page<Stop> {
  db.page<Stop>(access.stops(), "id", paging.page())
}

data NewStop is Json { name: Name }

fn add_stop(staff: Staff<Text>, edit tx: Tx, new: NewStop) -> Created<Stop> {
  added = tx.execute_one<Stop>("""
    insert into {access.stops_for_staff(staff)} (name) values ({new.name})
    on conflict (name) do nothing returning *
    """)
  Created(added else fail error.conflict("Another stop has that name.", code: "name_taken"))
}

pub fn check_exist(edit tx: Tx, ids: [Int]) {
  known = tx.all<Int>("select id from {access.stops()} where id = any({ids})")
  error.check(ids.all(id => known.has(id)), "There is no such stop.", code: "unknown_stop")
}
