#!/usr/bin/env python3
"""Books, lists, delays and rebooks the largest parties that the limits allow, on the largest vessel."""
from harness import car, new_sailing, running, timed

with running() as server:
    agent = server.add_agent("Blue")
    vessel = server.add_vessel("Leviathan", 100_000, decks=20, lane_cm=10_000_000)
    lost = server.add_sailing(vessel, 0)
    for hour in range(500):
        server.add_sailing(vessel, 1 + hour)

    party = {"sailing_id": lost, "vehicles": [car(["🚢" * 100] * 20)] * 50}
    timed("50 bookings", lambda: [server.ok("POST", "/bookings", party, agent) for _ in range(50)])
    page = timed("a full page of them", lambda: server.ok("GET", "/bookings", token=agent))
    assert [booking["passenger_count"] for booking in page["items"]] == [1000] * 50

    later = {"departs_at": new_sailing(vessel, 0.5, "OBAN")["departs_at"]}
    timed("delaying them", lambda: server.ok("POST", f"/sailings/{lost}/delay", later))
    assert server.ok("GET", "/bookings", token=agent) == page

    outcome = timed("rebooking them", lambda: server.ok("POST", f"/sailings/{lost}/cancel"))
    assert outcome == {"rebooked": 50, "waiting": 0}
    assert len(timed("the timetable", lambda: server.every_item("/sailings"))) == 501

    # This truck is too tall for the rest of the timetable, so every sailing is tried.
    tall = server.add_vessel("Tall", 10, decks=1, lane_cm=2000, max_height_cm=500)
    lost = server.add_sailing(tall, 0)
    truck = {**car(), "height_cm": 451}
    server.ok("POST", "/bookings", {"sailing_id": lost, "vehicles": [truck]}, agent)
    outcome = timed("a party that fits nowhere", lambda: server.ok("POST", f"/sailings/{lost}/cancel"))
    assert outcome == {"rebooked": 0, "waiting": 1}
    assert [line["sailing_id"] for line in server.every_item("/stranded")] == [lost]
