import ../calendar { date_of }
import ./samples { canceled, coast, inland, visit }

fn promise(request_id: Int, copy_id: Int, pickup: Visit) -> Promise {
  Promise { request_id, copy_id, pickup, due: none }
}

// Returns each delayed request with each visit that's a reason.
fn blamed(
  before: [Promise],
  after: [Promise],
  returns: [Step] = [],
  today: Int = 1,
) -> List<(Int, Int)> {
  find(before, returns, Map.of(after, each => (each.request_id, each)), date_of(today), [])
    .flat_map(delay => delay.visit_ids.map(id => (delay.was.request_id, id)))
}

test "a request is delayed when an older one that lost its visit takes its copy" {
  storm = canceled(visit(2, inland))
  before = [promise(1, 7, storm), promise(2, 8, visit(10, coast)), promise(3, 9, visit(3, coast))]
  after = [promise(1, 8, visit(9, inland)), before[2]]
  expect blamed(before, after) == [(1, storm.id), (2, storm.id)]
}

test "of two canceled visits, each delays the request that needed it" {
  (first, second) = (canceled(visit(2, inland)), canceled(visit(3, coast)))
  expect blamed([promise(1, 7, first), promise(2, 8, second)], [])
    == [(1, first.id), (2, second.id)]
}

test "a return that didn't happen is a reason, and a change of stop has none" {
  (before, returns) =
    ([promise(1, 7, visit(10, coast))], [Step { copy_id: 7, visit: visit(2, inland) }])
  expect blamed(before, [], returns, today: 3) == [(1, visit(2, inland).id)]
  expect blamed(before, [], returns, today: 2).is_empty()
}
