#!/usr/bin/env python3
"""Previews and declares the largest disruption: 200 full sailings, with 20 relief sailings.

It takes over a minute. Run it in an empty folder, with PROGRAM, PORT and an empty DATABASE_URL.
"""
import pathlib
import sys
from concurrent.futures import ThreadPoolExecutor

sys.path.insert(0, str(pathlib.Path(__file__).resolve().parent.parent / "test"))
from harness import new_sailing, running, timed

CANCELED, SPARE = 10, 8  # sailings on each route

with running() as server, ThreadPoolExecutor(4) as pool:
    agent = server.add_agent("Blue")

    # Each of 20 routes loses ten full sailings. Its eight spare ones and its relief take nine of those
    # loads, so that the relief fills up and one load is left waiting.
    cancel, relief = [], []
    for number in range(20):
        vessel, origin = server.add_vessel(f"Vessel {number}", 1000, decks=2, lane_cm=50 * 500), f"PORT{number}"
        cancel += [server.add_sailing(vessel, hour, origin) for hour in range(CANCELED)]
        for hour in range(CANCELED, CANCELED + SPARE):
            server.add_sailing(vessel, hour, origin)
        relief.append(new_sailing(vessel, 20, origin))

    timed("20,000 bookings", lambda: list(pool.map(lambda sailing: server.book_cars(agent, sailing, 100), cancel)))
    gale = {"reason": "🌊" * 100, "cancel": cancel, "relief": relief}
    tried = timed("the preview", lambda: server.ok("POST", "/disruptions/preview", gale))
    done = timed("the disruption", lambda: server.ok("POST", "/disruptions", gale))
    assert done["canceled"] == tried["canceled"]
    assert sum(sailing["rebooked"] for sailing in done["canceled"]) == 18_000
    assert sum(sailing["waiting"] for sailing in done["canceled"]) == 2_000
    assert [sailing["parties"] for sailing in done["relief"] + tried["relief"]] == [100] * 40

    assert timed("the list", lambda: server.ok("GET", "/disruptions", token=agent))["items"] == [done]
    waiting = f"/bookings?disruption_id={done['id']}&status=waiting"
    assert len(timed("whom to ring", lambda: server.every_item(waiting))) == 2_000
