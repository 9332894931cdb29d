#!/usr/bin/env python3
"""Books, lists, delays and rebooks the largest parties that the limits allow, on the largest vessel."""
from harness import car, running, timed

with running() as server:
    agent = server.add_agent("Blue")
    vessel = server.add_vessel("Leviathan", 100_000, decks=20, lane_cm=10_000_000)
    lost = server.add_sailing(vessel, 0)
    for hour in range(500):
        server.add_sailing(vessel, 1 + hour)

    vehicles = [car(passengers=["🚢" * 100] * 20)] * 50
    timed("50 bookings", lambda: [server.book(agent, lost, vehicles) for _ in range(50)])
    page = timed("a full page of them", lambda: server.ok("GET", "/bookings", token=agent))
    assert [booking["passenger_count"] for booking in page["items"]] == [1000] * 50

    timed("delaying them", lambda: server.delay(lost, 0.5))
    assert server.ok("GET", "/bookings", token=agent) == page

    counts = timed("rebooking them", lambda: server.cancel(lost))
    assert counts == {"rebooked": 50, "waiting": 0}
    assert len(timed("the timetable", lambda: server.every_item("/sailings"))) == 501

    # This truck is too tall for the rest of the timetable, so every sailing is tried.
    tall = server.add_vessel("Tall", 10, decks=1, lane_cm=2000, max_height_cm=500)
    lost = server.add_sailing(tall, 0)
    server.book(agent, lost, [car(height_cm=451)])
    counts = timed("a party that fits nowhere", lambda: server.cancel(lost))
    assert counts == {"rebooked": 0, "waiting": 1}
    assert [line["sailing_id"] for line in server.every_item("/stranded")] == [lost]
