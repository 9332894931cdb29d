#!/usr/bin/env python3
"""A dispatcher cancels sailings in a storm, while agents go on booking the next ones."""
import random
import threading
from collections import Counter
from concurrent.futures import ThreadPoolExecutor

from harness import car, running, timed

with running() as server, ThreadPoolExecutor(6) as pool:
    agent = server.add_agent("Blue")
    tall = server.add_vessel("Tall", 1000, decks=1, lane_cm=200_000, max_height_cm=500)
    usual = server.add_vessel("Usual", 10_000, decks=2, lane_cm=50_000)
    lost = [server.add_sailing(tall, hour) for hour in range(3)]
    year = timed("the timetable", lambda: [server.add_sailing(usual, 3 * n) for n in range(1, 3000)])

    # Each has a truck that fits on none of the year's sailings, so all of those are tried.
    for sailing in lost:
        server.book_cars(agent, sailing, 300)
        server.book(agent, sailing, [car(height_cm=451)])

    is_over = threading.Event()

    def keep_booking(seed):
        rng, statuses = random.Random(seed), Counter()
        while not is_over.wait(0.1):
            statuses[server.try_booking(agent, rng.choice(year[:5]), on_foot=1)] += 1
        return statuses

    agents = [pool.submit(keep_booking, seed) for seed in range(6)]
    try:
        for sailing in reversed(lost):
            counts = timed("a cancellation", lambda: server.cancel(sailing))
            assert counts == {"rebooked": 300, "waiting": 1}, counts
    finally:
        is_over.set()

    statuses = sum((booked.result() for booked in agents), Counter())
    assert list(statuses) == [201], statuses
