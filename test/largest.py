#!/usr/bin/env python3
"""Runs the built server on real sockets, with the largest plan and wildly wrong sensors."""
import hmac
import json
import os
import random
import socket
import subprocess
import threading
import time
from collections import Counter

ROOMS, DOORWAYS, AREAS, MAX_TOTAL = 200, 400, 50, 2**32 - 1
KEY, TOKEN = "the-key-of-the-sensors", "token-for-guide-ann"
PORT = int(os.environ["PORT"])
rng = random.Random(1)

# A long corridor makes long repairs, and the other doorways make loops.
rooms = [f"room-{n}" for n in range(ROOMS)]
places = ["outside"] + rooms
ends = list(zip(places, rooms))
while len(ends) < DOORWAYS:
    start = rng.randrange(ROOMS - 3)
    ends.append((places[start], places[start + rng.randint(1, 3)]))
areas = [rooms[n:] for n in range(AREAS)]
LIMIT = 1000  # of every room and area
totals = [[0, 0, 0] for _ in ends]  # each sensor's sequence, forward and backward
sensors = socket.socket(socket.AF_INET, socket.SOCK_DGRAM)


class Guide:
    def __init__(self):
        self.socket = socket.create_connection(("127.0.0.1", PORT), timeout=60)
        self.replies = self.socket.makefile()
        assert self.ask(f"LOGIN {TOKEN}") == "OK ann"

    def send(self, request):
        self.socket.sendall(f"{request}\n".encode())

    def ask(self, request):
        self.send(request)
        return self.replies.readline().strip()

    def read_listing(self):
        status, count = self.replies.readline().split()
        assert status == "OK", count
        lines = [self.replies.readline().split() for _ in range(int(count))]
        return [dict(word.split("=") for word in line if "=" in word) for line in lines]

    def listing(self, request):
        self.send(request)
        return self.read_listing()


class Watcher(Guide):
    """Keeps the last status that it was sent for each place."""

    def __init__(self):
        super().__init__()
        assert self.ask("WATCH") == f"OK {ROOMS + AREAS}"
        self.statuses = {}
        for _ in range(ROOMS + AREAS):
            self.note(self.replies.readline())
        threading.Thread(target=self.follow, daemon=True).start()

    def note(self, line):
        words = line.split()
        self.statuses[words[1]] = words[4].removeprefix("status=")

    def follow(self):
        for line in self.replies:
            if line != "ALIVE\n":
                self.note(line.removeprefix("ALERT "))


def report(doorway, forward=0, backward=0):
    totals[doorway] = [a + b for a, b in zip(totals[doorway], [1, forward, backward])]
    message = "TOTALS door-{} 1 {} {} {}".format(doorway, *totals[doorway])
    signature = hmac.new(KEY.encode(), message.encode(), "sha256").hexdigest()
    sensors.sendto(f"{message} {signature}".encode(), ("127.0.0.1", PORT))


def report_all():
    for doorway in range(DOORWAYS):
        report(doorway)
        time.sleep(0.001)


def adds_up(guide):
    """Whether each room shows what the sensors' totals and the listed repairs come to."""
    repairs = []
    while page := guide.listing(f"REPAIRS {len(repairs)}"):
        repairs += page
    expected = Counter()
    moves = [(*pair, forward - backward) for pair, (_, forward, backward) in zip(ends, totals)]
    moves += [(r["from"], r["to"], int(r["people"])) for r in repairs + guide.listing("PENDING")]
    for source, target, people in moves:
        expected[source] -= people
        expected[target] += people
    house, *shown = [int(line["people"]) for line in guide.listing("ROOMS")]
    shown, in_areas = shown[:ROOMS], shown[ROOMS:]
    assert in_areas == [sum(shown[n:]) for n in range(AREAS)]
    assert min(shown) >= 0 and sum(shown) == house
    return shown == [expected[room] for room in rooms]


def are_told(guide, watchers):
    """Whether the watchers and the open spells agree with ROOMS."""
    statuses = [line["status"] for line in guide.listing("ROOMS")[1:]]
    if any(list(watcher.statuses.values()) != statuses for watcher in watchers):
        return False
    spells = []
    while page := guide.listing(f"OVERS {len(spells)}"):
        spells += page
    over = [place for place, status in watchers[0].statuses.items() if status == "over"]
    return sorted(spell["place"] for spell in spells if "ended" not in spell) == sorted(over)


def wait_until_told(guide, watchers):
    deadline = time.monotonic() + 20
    while not are_told(guide, watchers):
        assert time.monotonic() < deadline, "the watchers or the spells never caught up"
        time.sleep(0.02)


def report_until(is_done, send=report_all):
    """Keeps the sensors reporting, since any datagram may be dropped."""
    deadline = time.monotonic() + 90
    while not is_done():
        assert time.monotonic() < deadline, "the server never caught up"
        send()


def timed(name, work):
    began = time.monotonic()
    result = work()
    print(f"{name}: {time.monotonic() - began:.2f} s")
    return result


def confirm_lenders(guides):
    """Has the guides all confirm at once the rooms that pending repairs have taken people from."""
    ann = guides[0]
    report_until(lambda: adds_up(ann))
    time.sleep(0.5)
    report(0, forward=1)  # Once this shows, no earlier report is still on its way.
    report_until(lambda: adds_up(ann), lambda: report(0))
    shown, given = ann.listing("ROOMS"), Counter()
    for repair in ann.listing("PENDING"):
        given[repair["from"]] += int(repair["people"])
        given[repair["to"]] -= int(repair["people"])
    counts = [f"COUNT {r} {line['people']}" for r, line in zip(rooms, shown[1:]) if given[r] > 0]
    for guide, count in zip(guides, counts):
        guide.send(count)
    assert all(guide.replies.readline().startswith("OK was=") for guide in guides[: len(counts)])
    assert ann.listing("ROOMS") == shown and adds_up(ann)
    print(f"{len(counts)} lenders")


def exercise():
    guides = [Guide() for _ in range(100)]
    ann = guides[0]
    watchers = [Watcher() for _ in range(100)]
    never_reads = Guide()
    never_reads.send("WATCH" + "\nROOMS" * 1000)

    for doorway in range(DOORWAYS):
        report(doorway, rng.randrange(MAX_TOTAL // 2), rng.randrange(MAX_TOTAL // 2))
    time.sleep(0.5)
    timed("ROOMS with half of them short", lambda: ann.listing("ROOMS"))
    timed("alerts and spells", lambda: wait_until_told(ann, watchers))
    timed("settling", lambda: report_until(lambda: not ann.listing("PENDING") and adds_up(ann)))

    for _ in range(50_000):
        report(rng.randrange(DOORWAYS), rng.randrange(3), rng.randrange(3))
    timed("after a flood", lambda: report_until(lambda: not ann.listing("PENDING") and adds_up(ann)))

    for n, guide in enumerate(guides):
        guide.send(f"COUNT room-{2 * n} {n % 2 * 100000} room-{2 * n + 1}")
    assert all(guide.replies.readline().startswith("OK was=") for guide in guides)
    timed("alerts and spells after 100 counts with neighbors", lambda: wait_until_told(ann, watchers))
    assert [line["people"] for line in ann.listing("ROOMS")[1:ROOMS:2]] == ["0", "100000"] * 50
    assert adds_up(ann)

    for n, guide in enumerate(guides):
        guide.send(f"COUNT room-{n} 100000")
    assert all(guide.replies.readline().startswith("OK was=") for guide in guides)
    timed("alerts and spells after 100 counts", lambda: wait_until_told(ann, watchers))
    assert adds_up(ann)

    report_all()  # Lost totals from the flood mustn't come during a closing, and refuse it.
    time.sleep(0.5)
    guides[1].send("CLOSE")
    time.sleep(0.5)
    report(0, forward=1)
    assert guides[1].replies.readline() == "ERR entered\n"

    guides[1].send("CLOSE")
    timed("closing", lambda: report_until(lambda: ann.listing("ROOMS")[0]["people"] == "0"))
    assert sum("verdict" in line for line in guides[1].read_listing()) == DOORWAYS
    timed("alerts and spells after closing", lambda: wait_until_told(ann, watchers))
    assert adds_up(ann)

    for doorway in range(ROOMS):  # These leave 500 people in each room along the corridor.
        report(doorway, forward=500 * (ROOMS - doorway))
        time.sleep(0.001)
    for doorway in range(DOORWAYS):
        report(doorway, rng.randrange(1000), rng.randrange(1000))
        time.sleep(0.001)
    time.sleep(0.5)
    timed("confirming every lender", lambda: confirm_lenders(guides))
    for sensor in totals:  # Each loses a datagram.
        sensor[:] = [sensor[0] + 1, sensor[1] + rng.randrange(50), sensor[2] + rng.randrange(50)]
    timed("lost totals", lambda: report_until(lambda: not ann.listing("PENDING") and adds_up(ann)))


with open("plan.json", "w") as file:
    doorways = [{"name": f"door-{n}", "from": a, "to": b} for n, (a, b) in enumerate(ends)]
    plan = {
        "rooms": [{"name": room, "limit": LIMIT} for room in rooms],
        "doorways": doorways,
        "areas": [{"name": f"area-{n}", "rooms": a, "limit": LIMIT} for n, a in enumerate(areas)],
    }
    json.dump(plan, file)
address = f"127.0.0.1:{PORT}"
server = subprocess.Popen(
    [os.environ["PROGRAM"], "--plan", "plan.json", "--sensors", address, "--guides", address],
    env={**os.environ, "SENSOR_KEY": KEY, "GUIDE_TOKENS": f"ann:{TOKEN}"},
    stdout=subprocess.PIPE,
)
try:
    assert server.stdout.readline().startswith(b"listening")
    exercise()
    server.terminate()
    assert server.wait(10) == 0
finally:
    server.kill()
