#!/usr/bin/env python3
"""Hundreds of parties that the search gives up on mustn't block a cancellation.

It takes over a minute. Run it in an empty folder, with PROGRAM, PORT and an empty DATABASE_URL.
"""
import pathlib
import sys

sys.path.insert(0, str(pathlib.Path(__file__).resolve().parent.parent / "test"))
from harness import car, running, timed

with running() as server:
    # The party's lengths are even and the small vessel's lanes odd, so each deck wastes a
    # centimeter that can't be spared. Every search runs out of tries before it finds that out.
    agent = server.add_agent("Blue")
    large = server.add_vessel("Large", 100_000, decks=2, lane_cm=10_000_000)
    small = server.add_vessel("Small", 100, decks=3, lane_cm=4871)
    lost = server.add_sailing(large, 0)

    # A party skips sailings with the same decks as the first that's in doubt, so the rest differ.
    twin = server.add_vessel("Twin", 100, decks=3, lane_cm=4871)
    later = [server.add_sailing(twin if n else small, 2 + n / 4) for n in range(60)]

    lengths = [352] + [350 + 6 * number for number in range(1, 30)]
    convoy = [car(length_cm=length) for length in lengths]
    assert server.try_booking(agent, later[0], convoy) == "no_plan_found"
    walker = server.book(agent, later[0], on_foot=1)
    parties = timed("800 bookings", lambda: [server.book(agent, lost, convoy)["id"] for _ in range(800)])

    counts = timed("the cancellation", lambda: server.cancel(lost))
    assert counts == {"rebooked": 0, "waiting": 800}

    holders = [server.every_item(f"/bookings?holding={sailing}") for sailing in later]
    assert [[booking["id"] for booking in held] for held in holders] == [[first] for first in parties[:60]]
    timed("a booking beside a holder", lambda: server.book(agent, later[0], on_foot=69))
    timed("a withdrawal", lambda: server.ok("POST", f"/bookings/{walker['id']}/withdraw"))
    timed("a delay past every held sailing", lambda: server.delay(later[0], 20))
    assert [booking["id"] for booking in server.every_item(f"/bookings?holding={later[1]}")] == parties[:1]
    timed("a sailing that takes none of them", lambda: server.add_sailing(small, 1))
    relief = timed("a sailing that takes them all", lambda: server.add_sailing(large, 1))
    assert server.every_item("/stranded") == []
    assert not any(sailing["is_held"] for sailing in server.every_item("/sailings"))

    # Nothing is held for a party that a later sailing takes, so each is tried on all 60 first.
    server.add_sailing(large, 100)
    counts = timed("the costliest cancellation", lambda: server.cancel(relief))
    assert counts == {"rebooked": 800, "waiting": 0}
