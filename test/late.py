#!/usr/bin/env python3
"""Two copies of the server delay one sailing at once, past hundreds of others and a waiting list."""
import random
from concurrent.futures import ThreadPoolExecutor
from datetime import datetime

from harness import running, time_at, timed

LONGEST_DELAY = 24  # Every time here is in hours.

with running(0) as first, running(1) as second, ThreadPoolExecutor(8) as pool:
    servers, agent = [first, second], first.add_agent("Blue")
    ferry = first.add_vessel("Ferry", 1000, decks=2, lane_cm=200 * 500)
    launch = first.add_vessel("Launch", 10, decks=0, lane_cm=0)
    late, lost = first.add_sailing(ferry, 0), first.add_sailing(ferry, 1)

    # These leave between the lost sailing and the end of the longest delay.
    timed("the timetable", lambda: [first.add_sailing(launch, 1 + n / 16) for n in range(1, 366)])

    # The late sailing has room for 100 more cars, and no other takes any.
    aboard, stranded = first.book_cars(agent, late, 300), first.book_cars(agent, lost, 300)
    assert first.cancel(lost) == {"rebooked": 0, "waiting": 300}
    assert second.try_delay(late, LONGEST_DELAY + 0.5) == "too_late"
    assert timed("the longest delay", lambda: first.try_delay(late, LONGEST_DELAY)) == 200

    # The next 40 half hours are asked for in any order, from each server alternately.
    delays = [(servers[n % 2], LONGEST_DELAY + n / 2) for n in range(1, 41)]
    latest = max(hour for _, hour in delays)
    random.Random(0).shuffle(delays)

    def send_delays():
        sent = {hour: pool.submit(server.try_delay, late, hour) for server, hour in delays}
        return {hour: answer.result() for hour, answer in sent.items()}

    answers = timed("40 delays at once", send_delays)
    assert answers[latest] == 200 and set(answers.values()) == {200, "not_later"}, answers

    shown = second.ok("GET", f"/sailings/{late}")
    for field, hour in [("departs_at", latest), ("first_departs_at", 0)]:
        assert datetime.fromisoformat(shown[field]) == datetime.fromisoformat(time_at(hour)), shown

    booked = first.every_item(f"/bookings?sailing_id={late}&status=booked")
    assert booked[:300] == aboard
    assert [party["id"] for party in booked[300:]] == [party["id"] for party in stranded[:100]]
