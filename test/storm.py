#!/usr/bin/env python3
"""Two disruptions of the same four routes are sent at once, to two copies of the server."""
from collections import Counter
from concurrent.futures import ThreadPoolExecutor

from harness import car, running, timed

with running(0) as first, running(1) as second, ThreadPoolExecutor(4) as pool:
    agent = first.add_agent("Blue")
    routes = []
    for number in range(4):
        vessel = first.add_vessel(f"Vessel {number}", 1000, decks=1, lane_cm=100 * 500)
        routes.append([first.add_sailing(vessel, hour, f"PORT{number}") for hour in range(10)])

    def fill(route):
        for sailing in route[:5] * 100:
            first.book(agent, sailing, [car()])

    def declare(server, cancel):
        status, reply = server.call("POST", "/disruptions", {"reason": "Gale", "cancel": cancel})
        assert status == 201, reply

    timed("2,000 bookings", lambda: list(pool.map(fill, routes)))
    early = [sailing for route in routes for sailing in route[:3]]
    late = [sailing for route in reversed(routes) for sailing in route[3:5]]
    timed("both disruptions", lambda: list(pool.map(declare, [first, second], [early, late])))

    aboard = Counter(party["sailing_id"] for party in first.every_item("/bookings?status=booked"))
    assert aboard == {sailing: 100 for route in routes for sailing in route[5:]}, aboard
