#!/usr/bin/env python3
"""Runs a large survey through the built server, and checks the report against its own sums.

It has the longest line with the largest figures, and TRIPS ordinary trips on a line of 30 stops.
Last come enough trips on the longest line to make a download too large for one request's memory.
"""
import csv
import datetime
import http.cookiejar
import itertools
import json
import os
import random
import re
import subprocess
import time
import urllib.error
import urllib.request
import uuid
from concurrent.futures import ThreadPoolExecutor

TRIPS = int(os.environ.get("TRIPS", 1000))
WIDE_TRIPS = 1500
PASSWORD = "a-password"


class Person:
    def __init__(self):
        cookies = urllib.request.HTTPCookieProcessor(http.cookiejar.CookieJar())
        self.opener = urllib.request.build_opener(cookies, urllib.request.ProxyHandler({}))

    def get(self, path):
        return self.opener.open(os.environ["URL"] + path, timeout=60).read().decode()

    def call(self, export, /, **arguments):
        request = urllib.request.Request(
            f"{os.environ['URL']}/_calls/{export}",
            json.dumps(arguments).encode(),
            {"content-type": "application/json", "idempotency-key": str(uuid.uuid4())},
        )
        try:
            return json.loads(self.opener.open(request, timeout=60).read() or "null")
        except urllib.error.HTTPError as refusal:
            raise AssertionError(f"{export}: {refusal.read().decode()}") from None


def eventually(attempt):
    for _ in range(100):
        try:
            return attempt()
        except (OSError, IndexError):
            time.sleep(0.1)
    return attempt()


def invite(planner, name):
    """Returns a new counter, who has used the link that a server with no mail relay prints."""
    person, email = Person(), f"{name.lower()}@example.com"
    planner.call("people/invite", name=name, email=email, role="counter")
    link = rf'to "{email}".*?/reset#(\w+)'
    code = eventually(lambda: re.findall(link, open("server.log").read(), re.DOTALL)[0])
    person.call("reset/set_password", code=code, password=PASSWORD)
    person.call("account/sign_in", email=email, password=PASSWORD)
    return person


def repaired_loads(counts):
    loads = list(itertools.accumulate(count["ons"] - count["offs"] for count in counts))
    first_failure = next((i for i, load in enumerate(loads) if load < 0), len(loads))
    return [load - min(loads) if i >= first_failure else load for i, load in enumerate(loads[:-1])]


def survey(planner, counter, name, trips, filler="x"):
    """Has the trips handed in and accepted on a new line, and returns each stretch's total."""
    stops = "\n".join(f"Stop {i}".ljust(60, filler) for i in range(len(trips[0])))
    details = dict(name=name, color="red", capacity=2000, stops=stops, is_retired=False)
    route = dict(line_id=planner.call("lines/add", details=details), direction="outbound")

    def hand_in_and_accept(number):
        date = datetime.date(2020, 1, 1) + datetime.timedelta(number // 24)
        when = dict(date=str(date), departure=f"{number % 24:02}:00:00")
        figures = dict(**when, counts=trips[number], note="")
        sheet_id = counter.call("sheets/hand_in", route=route, figures=figures)
        planner.call("reviews/accept", seen=dict(id=sheet_id, version=1, status="waiting"))

    with ThreadPoolExecutor(8) as pool:
        list(pool.map(hand_in_and_accept, range(len(trips))))
    return [sum(loads) for loads in zip(*map(repaired_loads, trips))]


def timed(what, work):
    start = time.monotonic()
    result = work()
    print(f"{what}: {time.monotonic() - start:.2f} s")
    return result


def check():
    planner = Person()
    eventually(lambda: planner.get("/healthz"))
    planner.call("account/sign_in", email="admin@example.com", password=PASSWORD)
    counter = invite(planner, "Ann")

    draw = random.Random(1).randrange
    ordinary = [[dict(ons=draw(20), offs=draw(20)) for _ in range(30)] for _ in range(TRIPS)]
    largest = [[dict(ons=2000, offs=0)] * 200, [dict(ons=0, offs=2000)] * 200]
    expected = [survey(planner, counter, "Long", largest), survey(planner, counter, "Busy", ordinary)]

    report = timed("report", lambda: planner.call("report/routes", covering={}))
    totals = [[it["total"] for it in route["crowding"]["stretches"]] for route in report]
    assert totals == expected
    listed = timed("list", lambda: planner.call("sheet_list/list", asked="accepted", query={}))
    assert listed["page"]["total"] == TRIPS + 2
    rows = timed("download", lambda: planner.get("/accepted-trips.csv")).splitlines()
    assert len(rows) == 1 + 2 * 200 + TRIPS * 30

    wide = [[dict(ons=draw(20), offs=draw(20)) for _ in range(200)] for _ in range(WIDE_TRIPS)]
    wide_totals = survey(planner, counter, "Wide", wide, filler="🚋")
    longer = timed("large download", lambda: planner.get("/accepted-trips.csv")).splitlines()
    assert longer[: len(rows)] == rows and len(longer) == len(rows) + WIDE_TRIPS * 200
    downloaded = [0] * 200
    for row in csv.reader(longer[len(rows) :]):
        downloaded[int(row[4]) - 1] += int(row[10])
    assert downloaded == wide_totals + [0]


settings = dict(os.environ, SMTP="log", ADMIN_EMAIL="admin@example.com", ADMIN_PASSWORD=PASSWORD)
with open("server.log", "w") as log:
    server = subprocess.Popen([os.environ["PROGRAM"]], env=settings, stdout=log, stderr=log)
    try:
        check()
    finally:
        server.terminate()
        server.wait()
