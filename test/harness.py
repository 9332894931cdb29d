"""Starts the built program for the scripts in this folder, and calls it."""
import contextlib
import datetime
import json
import os
import subprocess
import time
import urllib.error
import urllib.request

ADMIN = "the-admin-token-for-scripts"
TOMORROW = datetime.datetime.now(datetime.timezone.utc) + datetime.timedelta(days=1)
opener = urllib.request.build_opener(urllib.request.ProxyHandler({}))


class Server:
    def __init__(self, port):
        self.url = f"http://127.0.0.1:{port}"

    def call(self, method, path, body=None, token=ADMIN):
        """Returns the status and the JSON of the reply."""
        data = None if body is None else json.dumps(body, ensure_ascii=False).encode()
        headers = {"authorization": f"Bearer {token}", "content-type": "application/json"}
        request = urllib.request.Request(self.url + path, data, headers, method=method)
        try:
            with opener.open(request, timeout=120) as reply:
                return reply.status, json.load(reply)
        except urllib.error.HTTPError as refusal:
            return refusal.code, json.load(refusal)

    def ok(self, method, path, body=None, token=ADMIN):
        status, reply = self.call(method, path, body, token)
        assert status in (200, 201), (method, path, status, reply)
        return reply

    def every_item(self, path):
        page = self.ok("GET", path)
        items = page["items"]
        while page.get("next"):
            page = self.ok("GET", f"{path}{'&' if '?' in path else '?'}after={page['next']}")
            items += page["items"]
        return items

    def add_agent(self, name):
        """Returns the token of an agent at a new agency."""
        agency = self.ok("POST", "/agencies", {"name": name})["id"]
        account = self.ok("POST", "/accounts", {"name": name, "role": "agent", "agency_id": agency})
        return self.ok("POST", f"/accounts/{account['id']}/token")["token"]

    def add_vessel(self, name, max_passengers, decks, lane_cm, max_height_cm=450):
        deck = {"max_height_cm": max_height_cm, "max_weight_kg": 10**9, "lane_cm": lane_cm}
        decks = [{"name": f"Deck {number}", **deck} for number in range(decks)]
        body = {"name": name, "max_passengers": max_passengers, "decks": decks}
        return self.ok("POST", "/vessels", body)["id"]

    def add_sailing(self, vessel, hour, origin="OBAN"):
        return self.ok("POST", "/sailings", new_sailing(vessel, hour, origin))["id"]

    def try_booking(self, agent, sailing, vehicles=(), on_foot=0):
        """Returns 201, or what `code_of` makes of the refusal."""
        return code_of(*self.call("POST", "/bookings", new_booking(sailing, vehicles, on_foot), agent))

    def book(self, agent, sailing, vehicles=(), on_foot=0):
        return self.ok("POST", "/bookings", new_booking(sailing, vehicles, on_foot), agent)

    def book_cars(self, agent, sailing, count):
        """Each car is a party of its own."""
        return [self.book(agent, sailing, [car()]) for _ in range(count)]

    def cancel(self, sailing):
        return self.ok("POST", f"/sailings/{sailing}/cancel")

    def try_delay(self, sailing, hour):
        """Returns 200, or what `code_of` makes of the refusal."""
        return code_of(*self.call("POST", f"/sailings/{sailing}/delay", {"departs_at": time_at(hour)}))

    def delay(self, sailing, hour):
        return self.ok("POST", f"/sailings/{sailing}/delay", {"departs_at": time_at(hour)})


def code_of(status, reply):
    """A conflict is known by its code, and any other reply by its status."""
    return reply["code"] if status == 409 else status


def time_at(hour):
    """Hour 0 is a day after the script began. An hour may have a fraction."""
    return (TOMORROW + datetime.timedelta(hours=hour)).isoformat()


def new_sailing(vessel, hour, origin="OBAN"):
    return {"vessel_id": vessel, "origin": origin, "destination": "MULL", "departs_at": time_at(hour)}


def new_booking(sailing, vehicles, on_foot):
    return {"sailing_id": sailing, "vehicles": list(vehicles), "foot_passengers": ["Cy"] * on_foot}


def car(**differences):
    """With its gap, the usual one takes five lane meters."""
    return {"length_cm": 450, "height_cm": 150, "weight_kg": 1500, "passengers": ["Driver"], **differences}


def timed(what, action):
    started = time.monotonic()
    result = action()
    print(f"{time.monotonic() - started:6.2f} s  {what}", flush=True)
    return result


@contextlib.contextmanager
def running(copy=0):
    port = int(os.environ["PORT"]) + copy
    env = {**os.environ, "PORT": str(port), "ADMIN_TOKEN": ADMIN}
    with open(f"server-{copy}.log", "w+") as log:
        process = subprocess.Popen([os.environ["PROGRAM"]], env=env, stderr=log)
        try:
            server = Server(port)
            deadline = time.monotonic() + 60
            while True:
                try:
                    server.ok("GET", "/me")
                    break
                except OSError:
                    assert process.poll() is None and time.monotonic() < deadline, "it didn't start"
                    time.sleep(0.1)
            yield server
        except BaseException:
            log.seek(0)
            print("".join([line for line in log if "audit:" not in line][-20:]))
            raise
        finally:
            process.terminate()
            process.wait()
