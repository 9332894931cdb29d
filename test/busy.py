#!/usr/bin/env python3
"""A dispatcher cancels sailings in a storm, while agents go on booking the next ones."""
import random
import threading
from collections import Counter
from concurrent.futures import ThreadPoolExecutor

from harness import car, running, timed

with running() as server, ThreadPoolExecutor(6) as pool:
    agent = server.add_agent("Blue")
    tall = server.add_vessel("Tall", 1000, decks=1, lane_cm=200_000, max_height_cm=500)
    usual = server.add_vessel("Usual", 10_000, decks=2, lane_cm=50_000)
    lost = [server.add_sailing(tall, hour) for hour in range(3)]
    year = timed("the timetable", lambda: [server.add_sailing(usual, 3 * n) for n in range(1, 3000)])

    # Each has a truck that fits on none of the year's sailings, so all of those are tried.
    for sailing in lost:
        for vehicle in [car()] * 300 + [{**car(), "height_cm": 451}]:
            server.ok("POST", "/bookings", {"sailing_id": sailing, "vehicles": [vehicle]}, agent)

    is_over = threading.Event()

    def keep_booking(seed):
        rng, statuses = random.Random(seed), Counter()
        while not is_over.wait(0.1):
            body = {"sailing_id": rng.choice(year[:5]), "foot_passengers": ["Cy"]}
            statuses[server.call("POST", "/bookings", body, agent)[0]] += 1
        return statuses

    agents = [pool.submit(keep_booking, seed) for seed in range(6)]
    try:
        for sailing in reversed(lost):
            outcome = timed("a cancellation", lambda: server.ok("POST", f"/sailings/{sailing}/cancel"))
            assert outcome == {"rebooked": 300, "waiting": 1}, outcome
    finally:
        is_over.set()

    statuses = sum((booked.result() for booked in agents), Counter())
    assert list(statuses) == [201], statuses
