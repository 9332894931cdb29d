#!/usr/bin/env python3
"""Hundreds of parties that the search gives up on mustn't block a cancellation.

It takes over a minute. Run it in an empty folder, with PROGRAM, PORT and an empty DATABASE_URL.
"""
import pathlib
import sys

sys.path.insert(0, str(pathlib.Path(__file__).resolve().parent.parent / "test"))
from harness import car, new_sailing, running, timed

with running() as server:
    # The party's lengths are even and the small vessel's lanes odd, so each deck wastes a
    # centimeter that can't be spared. Every search runs out of tries before it finds that out.
    agent = server.add_agent("Blue")
    large = server.add_vessel("Large", 100_000, decks=2, lane_cm=10_000_000)
    small = server.add_vessel("Small", 100, decks=3, lane_cm=4871)
    lost = server.add_sailing(large, 0)

    # A party skips sailings with the same decks as the first that's in doubt, so the rest differ.
    twin = server.add_vessel("Twin", 100, decks=3, lane_cm=4871)
    later = [server.add_sailing(twin if n else small, 2 + n / 4) for n in range(60)]

    lengths = [352] + [350 + 6 * number for number in range(1, 30)]
    party = {"sailing_id": lost, "vehicles": [{**car(), "length_cm": length} for length in lengths]}
    status, refusal = server.call("POST", "/bookings", {**party, "sailing_id": later[0]}, agent)
    assert (status, refusal["code"]) == (409, "no_plan_found")
    walker = server.ok("POST", "/bookings", {"sailing_id": later[0], "foot_passengers": ["A"]}, agent)
    parties = timed("800 bookings", lambda: [server.ok("POST", "/bookings", party, agent)["id"] for _ in range(800)])

    outcome = timed("the cancellation", lambda: server.ok("POST", f"/sailings/{lost}/cancel"))
    assert outcome == {"rebooked": 0, "waiting": 800}

    holders = [server.every_item(f"/bookings?holding={sailing}") for sailing in later]
    assert [[booking["id"] for booking in held] for held in holders] == [[first] for first in parties[:60]]
    on_foot = {"sailing_id": later[0], "foot_passengers": ["B"] * 69}
    timed("a booking beside a holder", lambda: server.ok("POST", "/bookings", on_foot, agent))
    timed("a withdrawal", lambda: server.ok("POST", f"/bookings/{walker['id']}/withdraw"))
    last = {"departs_at": new_sailing(small, 20, "OBAN")["departs_at"]}
    timed("a delay past every held sailing", lambda: server.ok("POST", f"/sailings/{later[0]}/delay", last))
    assert [booking["id"] for booking in server.every_item(f"/bookings?holding={later[1]}")] == parties[:1]
    timed("a sailing that takes none of them", lambda: server.add_sailing(small, 1))
    relief = timed("a sailing that takes them all", lambda: server.add_sailing(large, 1))
    assert server.every_item("/stranded") == []
    assert not any(sailing["is_held"] for sailing in server.every_item("/sailings"))

    # Nothing is held for a party that a later sailing takes, so each is tried on all 60 first.
    server.add_sailing(large, 100)
    outcome = timed("the costliest cancellation", lambda: server.ok("POST", f"/sailings/{relief}/cancel"))
    assert outcome == {"rebooked": 800, "waiting": 0}
