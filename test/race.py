#!/usr/bin/env python3
"""Agents race through two copies of the server, which share one database."""
from collections import Counter
from concurrent.futures import ThreadPoolExecutor

from harness import car, running, timed

with running(0) as first, running(1) as second, ThreadPoolExecutor(40) as pool:
    servers = [first, second]
    agents = [first.add_agent(f"Agency {number}") for number in range(4)]
    vessel = first.add_vessel("Fifty cars", 1000, decks=2, lane_cm=25 * 500)
    early, late = first.add_sailing(vessel, 1), first.add_sailing(vessel, 2)

    def book(number, sailing):
        return servers[number % 2].try_booking(agents[number % 4], sailing, [car()])

    # 200 cars try for 50 places.
    answers = timed("the rush", lambda: Counter(pool.map(book, range(200), [early] * 200)))
    assert answers == {201: 50, "no_room": 150}, answers

    # That sailing is canceled while 60 more cars try for the next one.
    bookings = [pool.submit(book, number, late) for number in range(30)]
    cancellation = pool.submit(second.cancel, early)
    bookings += [pool.submit(book, number, late) for number in range(30)]
    answers, counts = Counter(booking.result() for booking in bookings), cancellation.result()
    print(answers, counts)
    assert answers[201] + answers["no_room"] == 60, answers
    assert answers[201] + counts["rebooked"] == 50
    assert counts["rebooked"] + counts["waiting"] == 50

    aboard = first.every_item(f"/bookings?sailing_id={late}&status=booked")
    assert list(Counter(party["vehicles"][0]["deck_id"] for party in aboard).values()) == [25, 25]
    assert sum(line["parties"] for line in first.every_item("/stranded")) == counts["waiting"]
