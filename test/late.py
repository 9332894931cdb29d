#!/usr/bin/env python3
"""Two copies of the server delay one sailing at once, past hundreds of others and a waiting list."""
import random
from concurrent.futures import ThreadPoolExecutor
from datetime import datetime

from harness import car, new_sailing, running, timed

with running(0) as first, running(1) as second, ThreadPoolExecutor(8) as pool:
    servers, agent = [first, second], first.add_agent("Blue")
    ferry = first.add_vessel("Ferry", 1000, decks=2, lane_cm=200 * 500)
    launch = first.add_vessel("Launch", 10, decks=0, lane_cm=0)
    late, lost = first.add_sailing(ferry, 0), first.add_sailing(ferry, 1)
    timed("the timetable", lambda: [first.add_sailing(launch, 1 + n / 16) for n in range(1, 366)])

    def book(sailing):
        return first.ok("POST", "/bookings", {"sailing_id": sailing, "vehicles": [car()]}, agent)

    def time_at(hour):
        return new_sailing(ferry, hour, "OBAN")["departs_at"]

    def delay(half_hours):
        body = {"departs_at": time_at(half_hours / 2)}
        status, reply = servers[half_hours % 2].call("POST", f"/sailings/{late}/delay", body)
        return reply.get("code", status)

    # The late sailing has room for 100 more cars, and no other takes any.
    aboard, stranded = [book(late) for _ in range(300)], [book(lost) for _ in range(300)]
    assert first.ok("POST", f"/sailings/{lost}/cancel") == {"rebooked": 0, "waiting": 300}
    assert delay(49) == "too_late"
    assert timed("the longest delay", lambda: delay(48)) == 200

    times = random.Random(0).sample(range(49, 89), 40)
    answers = timed("40 delays at once", lambda: dict(zip(times, pool.map(delay, times))))
    assert answers[88] == 200 and set(answers.values()) == {200, "not_later"}, answers

    shown = second.ok("GET", f"/sailings/{late}")
    for field, hour in [("departs_at", 44), ("first_departs_at", 0)]:
        assert datetime.fromisoformat(shown[field]) == datetime.fromisoformat(time_at(hour)), shown

    booked = first.every_item(f"/bookings?sailing_id={late}&status=booked")
    assert booked[:300] == aboard
    assert [party["id"] for party in booked[300:]] == [party["id"] for party in stranded[:100]]
