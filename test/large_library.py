#!/usr/bin/env python3
"""Runs two copies of the built server on one database, with a year's timetable and long queues.

SCALE multiplies the number of readers and books.
"""
import datetime
import os
import statistics
import time
from concurrent.futures import ThreadPoolExecutor

import servers

READERS = BOOKS = 150 * int(os.environ.get("SCALE", "1"))
STOPS = 40
START = datetime.date.today() + datetime.timedelta(days=3)
slowest = {}


def day(n):
    return str(START + datetime.timedelta(days=n))


def call(method, path, body=None, server=0, refusal=None):
    """Returns the reply, or None if it's a 409 whose code is `refusal`."""
    began = time.monotonic()
    status, reply = servers.send(method, path, body, server % 2)
    route = method + " " + "".join(c for c in path.split("?")[0] if not c.isdigit())
    slowest[route] = max(slowest.get(route, 0), time.monotonic() - began)
    if status < 300:
        return reply
    assert status == 409 and reply["code"] == refusal, f"{method} {path}: {status} {reply}"
    return None


def every(path):
    page = call("GET", path)
    yield from page["items"]
    while page.get("next"):
        page = call("GET", f"{path}&after={page['next']}")
        yield from page["items"]


def publish_a_year():
    for stop in range(STOPS):
        call("POST", "/stops", {"name": f"Stop {stop}"})
    for week in range(52):
        visits = [
            {"stop_id": 1 + i, "date": day(7 * week + i // 8), "time": f"{10 + i % 8}:00"}
            for i in range(STOPS)
        ]
        call("POST", "/trips", {"name": f"Week {week}", "visits": visits})


def stock_the_shelves():
    for n in range(BOOKS):
        book = call("POST", "/books", {"title": f"Book {n}"})["id"]
        for copy in range(5 if n == 0 else 1):
            call("POST", f"/books/{book}/copies", {"barcode": f"{n}-{copy}", "language": "sme"})


def add_borrower(n):
    reader = call("POST", "/accounts", {"name": f"Reader {n}", "role": "reader"}, n)["id"]
    seasons = [
        {"stop_id": 1 + (n + 7 * i) % STOPS, "first_day": day(46 * i), "last_day": day(46 * i + 45)}
        for i in range(8)
    ]
    call("PUT", f"/readers/{reader}/stays", {"stays": seasons}, n)
    call("POST", "/loans", {"reader_id": reader, "copy_id": 1 + n}, n)
    return reader


def ask_for_books(reader):
    # Everybody wants the first book.
    for book in {1, 1 + reader % BOOKS, 1 + reader * 7 % BOOKS}:
        call("POST", f"/readers/{reader}/requests", {"book_id": book, "language": "sme"}, reader)


def promises():
    """Returns each request's pickup time, after checking that no copy has two readers at once."""
    def back_at(holder):
        return holder["due"]["arrives_at"] if holder["due"] else "never"

    free_from = {loan["copy_id"]: back_at(loan) for loan in every("/loans?limit=100")}
    found = sorted(every("/requests?status=promised"), key=lambda r: r["pickup"]["arrives_at"])
    for request in found:
        assert free_from.get(request["copy_id"], "") <= request["pickup"]["arrives_at"], request
        free_from[request["copy_id"]] = back_at(request)
    return {request["id"]: request["pickup"]["arrives_at"] for request in found}


def cancel_the_first_trip():
    before = promises()
    assert len(before) > 2 * READERS - 10
    reported = {request["id"] for request in call("POST", "/trips/1/cancel", {})["delayed_requests"]}
    after = promises()
    assert reported and reported == {id for id in before if after.get(id, "never") > before[id]}
    assert all(loan["due"]["trip_id"] == 2 for loan in every("/loans?limit=100"))
    assert call("GET", "/trips/1/packing-list")["lines"] == []
    assert len(call("GET", "/trips/2/packing-list")["lines"]) > READERS


def move_the_busiest_visit():
    def dues():
        return {loan["id"]: loan["due"] for loan in every("/loans?limit=100")}

    def delays():
        return {
            (request["id"], delay["visit_id"], delay["promised_for"])
            for request in every("/requests?delayed=true")
            for delay in request["delayed_by"]
        }

    before, delayed = dues(), delays()
    visit = statistics.mode(due["id"] for due in before.values())
    date = next(due["date"] for due in before.values() if due["id"] == visit)
    # To either end of its day, and then to the day after its trip's last.
    for server, (to, at) in enumerate([(date, "06:00"), (date, "23:00"), (day(12), "10:00")]):
        trip = call("POST", f"/visits/{visit}/move", {"date": to, "time": at}, server)
        moved = next(other for other in trip["visits"] if other["id"] == visit)
        assert (moved["date"], moved["time"]) == (to, f"{at}:00")
        assert dues() == {id: moved if due["id"] == visit else due for id, due in before.items()}
        # It adds no delay, and only ends those that it makes up for.
        pickups = promises()
        delayed = {(id, by, was) for id, by, was in delayed if pickups.get(id, "never") > was}
        assert delayed and delays() == delayed


def renew_at_once():
    # The first five copies are of the book that everybody wants.
    loans = sorted(every("/loans?limit=100"), key=lambda loan: loan["copy_id"])[:40]
    unwanted = {loan["book_id"] for loan in loans[20:]}
    for request in every("/requests?limit=100"):
        if request["book_id"] in unwanted:
            call("DELETE", f"/readers/{request['reader_id']}/requests/{request['id']}")

    def renew(n):
        return call("POST", f"/loans/{loans[n // 2]['id']}/renew", None, n, "promised_to_another")

    before = promises()
    with ThreadPoolExecutor(8) as pool:
        granted = [loan for loan in pool.map(renew, range(2 * len(loans))) if loan]
    after = promises()
    assert 40 <= len(granted) < 80
    assert sum(loan["renewals"] for loan in every("/loans?limit=100")) == len(granted)
    renewed = {(loan["reader_id"], loan["book_id"]) for loan in granted}
    for request in every("/requests?limit=100"):
        if (request["reader_id"], request["book_id"]) not in renewed:
            assert after.get(request["id"], "never") <= before.get(request["id"], "never"), request


def change_the_policy():
    loans = list(every("/loans?limit=100"))
    for days in [21, 180, 365]:
        call("PUT", "/policy", {"shortest_loan_days": days, "most_renewals": 20}, days)
        assert promises()
        for request in every("/requests?status=promised"):
            pickup = datetime.date.fromisoformat(request["pickup"]["date"])
            earliest = str(pickup + datetime.timedelta(days=days))
            assert request["due"] is None or request["due"]["date"] >= earliest, request
    assert list(every("/loans?limit=100")) == loans


def send_the_largest_bodies(reader):
    visits = [
        {"stop_id": 1, "date": day(400 + i // 12), "time": f"{10 + i % 12}:00"} for i in range(1300)
    ]
    trip = call("POST", "/trips", {"name": "Nearly 64 KiB", "visits": visits})["id"]
    visits.append({"stop_id": 1, "date": day(600), "time": "10:00"})
    assert len(call("POST", f"/trips/{trip}/visits", visits[-1])["visits"]) == len(visits)
    stays = [{"stop_id": 1, "first_day": day(400 + i), "last_day": day(400 + i)} for i in range(100)]
    call("PUT", f"/readers/{reader}/stays", {"stays": stays})
    assert call("GET", f"/readers/{reader}/next-visit")["visit"]["date"] == day(400)
    first = call("GET", f"/trips/{trip}")["visits"][0]["id"]
    moved = call("POST", f"/visits/{first}/move", {"date": day(601), "time": "10:00"})
    assert moved["visits"][-1]["id"] == first
    assert len(call("POST", f"/trips/{trip}/cancel", {})["visits"]) == len(visits)


def main():
    try:
        with servers.running(2):
            publish_a_year()
            stock_the_shelves()
            with ThreadPoolExecutor(8) as pool:
                readers = list(pool.map(add_borrower, range(READERS)))
                list(pool.map(ask_for_books, readers))
            cancel_the_first_trip()
            move_the_busiest_visit()
            renew_at_once()
            send_the_largest_bodies(readers[0])
            change_the_policy()
    finally:
        for route, seconds in sorted(slowest.items()):
            print(f"{seconds:6.2f} s  {route}")


main()
