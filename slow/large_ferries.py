#!/usr/bin/env python3
"""Holds the times in README.md and NOTES.md to ferries of 500 cars, while agents book elsewhere.

It takes over a minute. Run it in an empty folder, with PROGRAM, PORT and an empty DATABASE_URL, on
four cores that have nothing else to do.
"""
import pathlib
import sys
import time
from concurrent.futures import ThreadPoolExecutor, wait

sys.path.insert(0, str(pathlib.Path(__file__).resolve().parent.parent / "test"))
from harness import car, running, timed

with running() as server, ThreadPoolExecutor(100) as pool:
    agent = server.add_agent("Blue")
    routes = []
    for number in range(20):
        vessel = server.add_vessel(f"Vessel {number}", 2000, decks=4, lane_cm=62_500)
        routes.append([server.add_sailing(vessel, hour, f"PORT{number}") for hour in range(100)])
    other = server.add_sailing(server.add_vessel("Other", 2000, decks=4, lane_cm=62_500), 0, "IONA")

    def book_elsewhere(vehicles, on_foot):
        started = time.monotonic()
        return server.try_booking(agent, other, vehicles, on_foot), time.monotonic() - started

    def beside_bookings(what, action, every_seconds):
        """Returns the action's reply, its time, and the longest that a booking elsewhere took."""
        started, bookings = time.monotonic(), []
        done = pool.submit(lambda: (action(), time.monotonic() - started))
        while not done.done():
            bookings += [pool.submit(book_elsewhere, [car()], 0), pool.submit(book_elsewhere, [], 1)]
            wait([done], every_seconds)

        (reply, seconds), answers = done.result(), [booking.result() for booking in bookings]
        longest = max(waited for _, waited in answers)
        print(f"{seconds:6.2f} s  {what}, and up to {longest:.2f} s for a booking elsewhere", flush=True)
        assert {status for status, _ in answers} == {201}, answers
        return reply, seconds, longest

    def declare(cancel):
        return server.ok("POST", "/disruptions", {"reason": "Gale", "cancel": cancel})

    def counts(disruption):
        return [(sailing["rebooked"], sailing["waiting"]) for sailing in disruption["canceled"]]

    full = [sailing for route in routes for sailing in route[:2]]
    with ThreadPoolExecutor(4) as agents:
        timed("20,000 bookings", lambda: list(agents.map(lambda sailing: server.book_cars(agent, sailing, 500), full)))

    gale = {"reason": "Gale", "cancel": full}
    tried = timed("the preview", lambda: server.ok("POST", "/disruptions/preview", gale))
    done, seconds, _ = beside_bookings("20,000 cars", lambda: declare(full), 1)
    assert done["canceled"] == tried["canceled"] and counts(done) == [(500, 0)] * 40
    assert seconds < 80

    # Each route's cars are now on its third and fourth sailings.
    canceled, _, longest = beside_bookings("500 cars", lambda: server.cancel(routes[0][2]), 0.1)
    assert canceled == {"rebooked": 500, "waiting": 0} and longest < 1

    done, seconds, _ = beside_bookings("2,000 cars", lambda: declare(routes[1][2:4] + routes[2][2:4]), 0.1)
    assert counts(done) == [(500, 0)] * 4 and seconds < 3
