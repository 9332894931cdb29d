#!/usr/bin/env python3
"""No change makes the database read more than 100 rows for each car that it concerns.

Commits run one at a time while their rules are checked, so work that grows any faster comes to stop
bookings between other ports. This counts rows and not seconds, so a busy machine can't sway it.
"""
import os
import subprocess
import time

from harness import car, new_sailing, running, time_at

CARS, ROWS_PER_CAR = 1000, 100


def ask(query):
    return int(subprocess.check_output(["psql", "-XAtc", query, os.environ["DATABASE_URL"]]))


def rows_read():
    # A connection has only reported all of its reads once it has closed.
    others = """select count(*) from pg_stat_activity
        where datname = current_database() and usename = current_user and pid <> pg_backend_pid()"""
    while ask(others):
        time.sleep(0.05)
    return ask("""select sum(seq_tup_read + idx_tup_fetch) from pg_stat_user_tables
        where relname in ('booking', 'vehicle')""")


with running() as server:
    agent = server.add_agent("Blue")
    ferry = server.add_vessel("Ferry", 2000, decks=4, lane_cm=CARS // 4 * 500)
    early, first, second = [server.add_sailing(ferry, hour) for hour in range(3)]
    party = server.book_cars(agent, first, CARS)[0]["id"]

excessive = []


def measure(what, cars, change):
    before = rows_read()
    with running() as server:
        reply = change(server)
    rows = rows_read() - before
    print(f"{rows:9,} rows  {what}", flush=True)
    if rows > ROWS_PER_CAR * max(cars, 1):
        excessive.append(what)
    return reply


def post(what, path, body=None):
    return measure(what, CARS, lambda server: server.ok("POST", path, body))


assert post("moving a full ferry", f"/sailings/{first}/cancel")["rebooked"] == CARS

gale = {"reason": "Gale", "cancel": [second], "relief": [new_sailing(ferry, 3)]}
post("a preview", "/disruptions/preview", gale)
[relief] = post("a disruption", "/disruptions", gale)["relief"]
assert relief["parties"] == CARS

assert post("stranding them", f"/sailings/{relief['sailing_id']}/cancel")["waiting"] == CARS
rescue = post("a new sailing that takes them", "/sailings", new_sailing(ferry, 4))
assert rescue["room"]["passengers"] == 2000 - CARS

post("stranding them again", f"/sailings/{rescue['id']}/cancel")
later = {"departs_at": time_at(5)}
assert post("a delay that takes them", f"/sailings/{early}/delay", later)["room"] == rescue["room"]

measure("a priority", CARS, lambda server: server.ok("PUT", f"/bookings/{party}/priority", {"priority": 1}))
post("a withdrawal", f"/bookings/{party}/withdraw")
measure("the last place", CARS, lambda server: server.book(agent, early, [car()]))
measure("a new vessel", 0, lambda server: server.add_vessel("Launch", 10, decks=20, lane_cm=500))
assert not excessive, excessive
