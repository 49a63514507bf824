#!/usr/bin/env python3
"""Runs the built server on the day after a reader missed 100 pickups, in a large library.

There are 200 readers with 100 stays and 100 requests each. They're loaded by psql, since no route
can publish yesterday's visit. With --wait, this also waits up to 17 minutes for the server's job.
"""
import datetime
import os
import shutil
import subprocess
import sys
import time

import servers

YESTERDAY = str(datetime.datetime.now(datetime.timezone.utc).date() - datetime.timedelta(days=1))

# Reader n has the id n + 2. Reader 0 made requests 1 to 100, and was to get them at visit 1.
LIBRARY = """
insert into stop (name) select 'Stop ' || i from generate_series(1, 40) i;
insert into trip (name) select 'Week ' || week from generate_series(0, 51) week;
insert into visit (trip_id, stop_id, date, time, arrives_at)
  select 1 + week, 1 + i, date, time, (date + time) at time zone 'UTC'
  from generate_series(0, 51) week, generate_series(0, 39) i, lateral (
    select :'yesterday'::date + 7 * week + i / 8 as date, make_time(10 + i % 8, 0, 0) as time) call
  order by week, i;
insert into account (name, role) select 'Reader ' || n, 'reader' from generate_series(0, 199) n;
insert into stay (reader_id, stop_id, first_day, last_day)
  select n + 2, 1 + (n + 7 * i) % 40, :'yesterday'::date + 4 * i, :'yesterday'::date + 4 * i + 3
  from generate_series(0, 199) n, generate_series(0, 99) i;
insert into book (title) select 'Book ' || id from generate_series(1, 102) id;
insert into book_copy (book_id, language, barcode) select id, 'sme', title from book order by id;
insert into request (reader_id, book_id, language, requested_on)
  select n + 2, book_id, 'sme', :'yesterday'::date - 3
  from generate_series(0, 199) n, generate_series(1, 100) book_id order by n, book_id;
insert into promise (request_id, copy_id, book_id, language, pickup_visit_id, starts_at)
  select request.id, book_id, book_id, language, visit.id, arrives_at
  from request, visit where reader_id = 2 and visit.id = 1;
insert into loan (reader_id, copy_id, lent_on, earliest_due)
  values (1, 101, :'yesterday'::date - 3, :'yesterday'::date - 2);
analyze visit, stay, request, promise;
"""


def change(expected, method, path, body=None):
    began = time.monotonic()
    status, reply = servers.send(method, path, body)
    print(f"{time.monotonic() - began:6.2f} s  {status}  {method} {path}")
    assert status == expected, reply


def lapsed_books():
    _, page = servers.send("GET", "/requests?reader_id=2&status=promised&limit=100")
    return {request["book_id"] for request in page["items"] if request["pickup"]["date"] == YESTERDAY}


def work_at_the_desk():
    change(200, "POST", "/loans/1/return")
    change(201, "POST", "/loans", {"reader_id": 2, "copy_id": 102})
    change(200, "POST", "/loans/2/renew")
    change(204, "DELETE", "/readers/2/requests/1")
    change(201, "POST", "/readers/1/requests", {"book_id": 2, "language": "sme"})
    change(200, "POST", "/copies/3/retire")
    change(201, "POST", "/books/4/copies", {"barcode": "Another", "language": "sme"})
    assert not lapsed_books() & {1, 2, 3, 4}


def wait_for_the_job():
    deadline = time.monotonic() + 17 * 60
    while left := len(lapsed_books()):
        assert time.monotonic() < deadline, f"{left} books still have yesterday's pickup"
        if left < 96:  # The job has begun, and mustn't hold up the desk.
            change(200, "POST", "/copies/101/retire")
        time.sleep(1)


def main():
    if not shutil.which("psql"):
        with open(os.environ["SKIP_FILE"], "w") as skip:
            skip.write("psql isn't on the PATH")
        return

    with servers.running(1, TIME_ZONE="UTC"):
        psql = ["psql", "-q1", "-v", "ON_ERROR_STOP=1", "-v", f"yesterday={YESTERDAY}", "-f", "-"]
        subprocess.run([*psql, os.environ["DATABASE_URL"]], input=LIBRARY, text=True, check=True)
        work_at_the_desk()
        if "--wait" in sys.argv:
            wait_for_the_job()


main()
