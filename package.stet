stet 55 sha384:26ddffcae810c9e652173bd82c143449b901fbec22662ef3d37be99e9c436ea6b13803723d2f2c6d0cbd96cded67af8a

// All that this program may access. If its code needs more, stet check says what to add.
limits src/main.stet
  may listen on ($HOST or 127.0.0.1):($PORT or 8080)
  may connect to $DATABASE_URL

  // One file says which rows a statement can reach. Plain SQL can reach any (stet doc POSTGRES).
  only src/access may use server/tables
  only src/facts may use src/access.everyones_stays
  only src/facts, src/planning/ may use src/access.everyones_loans
  only src/facts, src/planning, src/planning/ may use src/access.everyones_requests
  only src/bus, src/facts, src/planning/ may use src/access.everyones_promises
  only src/planning/ may use src/access.everyones_delays
  only src/bus may use src/access.copies_for_bus, src/access.packed_for_bus
  only src/planning may use src/bus.note_packing, src/bus.note_packing_before_lapses
  only src/planning, src/planning/ may use src/facts.situation, src/facts.books_with_lapsed_promises
  only src/planning, src/planning/ may use src/planning/ except src/planning/night_jobs.stet
  only src/local_time may use src/access.time_zone
  nobody may use db.unchecked

  // No change may start from yesterday's plan, so each has to get its turn from planning.
  only src/planning, src/planning/night_jobs may use src/turns.wait
