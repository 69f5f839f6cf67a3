#!/usr/bin/env python3
"""Runs a large survey through the built server, and checks the report against its own sums.

It has the longest line with the largest figures, and TRIPS ordinary trips on a line of 30 stops.
Next come enough trips on the longest line to make a download too large for one request's memory,
then the largest crew with the largest figures, and last the largest page of routine trips.
"""
import csv
import datetime
import itertools
import os
import random
from concurrent.futures import ThreadPoolExecutor

from built_server import invite, run, timed

TRIPS = int(os.environ.get("TRIPS", 1000))
WIDE_TRIPS = 1500


def repaired_loads(counts):
    loads = list(itertools.accumulate(count["ons"] - count["offs"] for count in counts))
    first_failure = next((i for i, load in enumerate(loads) if load < 0), len(loads))
    return [load - min(loads) if i >= first_failure else load for i, load in enumerate(loads[:-1])]


def survey(planner, counter, name, trips, filler="x"):
    """Has the trips handed in and accepted on a new line, and returns each stretch's total."""
    stops = "\n".join(f"Stop {i}".ljust(60, filler) for i in range(len(trips[0])))
    details = dict(name=name, color="red", capacity=2000, stops=stops, is_retired=False)
    route = dict(line_id=planner.call("lines/add", details=details), direction="outbound")

    def hand_in_and_accept(number):
        date = datetime.date(2020, 1, 1) + datetime.timedelta(number // 24)
        when = dict(date=str(date), departure=f"{number % 24:02}:00:00")
        figures = dict(**when, counts=trips[number], note="")
        sheet_id = counter.call("sheets/hand_in", route=route, figures=figures)
        planner.call("reviews/accept", seen=dict(id=sheet_id, version=1, status="waiting"))

    with ThreadPoolExecutor(8) as pool:
        list(pool.map(hand_in_and_accept, range(len(trips))))
    return [sum(loads) for loads in zip(*map(repaired_loads, trips))]


def as_correction(figures):
    return dict(figures, counts=[dict(stop=i, count=count) for i, count in enumerate(figures["counts"])])


def download_during_a_change(planner, counter):
    """Has the newest sheet returned and corrected once the download has begun."""
    with planner.opener.open(os.environ["URL"] + "/accepted-trips.csv", timeout=60) as file:
        begun = file.read(1000)
        query = dict(search="Wide")
        sheet_id = planner.call("sheet_list/list", asked="accepted", query=query)["page"]["rows"][0]["id"]
        page = planner.call("sheet_page/get", id=sheet_id)
        planner.call("reviews/send_back", seen=page["standing"], reason="Why?")
        was = page["versions"][0]["figures"]
        now = dict(was, counts=[dict(ons=1, offs=0)] * 200)
        change = dict(was=as_correction(was), now=as_correction(now))
        counter.call("sheets/correct", id=sheet_id, setbacks_shown=1, change=change)
        return (begun + file.read()).decode()


def check_largest_crew(planner, counter):
    stops = "\n".join(f"Stop {i}" for i in range(200))
    details = dict(name="Crowded", color="red", capacity=2000, stops=stops, is_retired=False)
    route = dict(line_id=planner.call("lines/add", details=details), direction="outbound")
    figures = dict(date="2020-01-01", departure="08:00:00", counts=[dict(ons=2000, offs=0)] * 200)
    for number in range(1, 9):
        part = dict(number=number, crew_size=8)
        sheet_id = counter.call("sheets/hand_in", route=route, figures=dict(figures, part=part))

    crew = timed("largest crew", lambda: planner.call("sheet_page/get", id=sheet_id))["crew"]
    assert crew["trip"]["repair"]["missed_offs"] == 3_200_000
    planner.call("reviews/accept_crew", seen=[part["standing"] for part in crew["parts"]])
    busiest = planner.call("report/routes", covering={})[0]["crowding"]
    assert [it["total"] for it in busiest["stretches"]] == list(range(16_000, 3_200_000, 16_000))


def check_largest_page(planner, counter):
    """Each of the page's 1,000 rows brings in a crew of 8, on the longest line."""
    stops = "\n".join(f"Stop {i}".ljust(60, "🚋") for i in range(200))
    details = dict(name="Routine", color="red", capacity=2000, stops=stops, is_retired=False)
    route = dict(line_id=planner.call("lines/add", details=details), direction="outbound")
    counts = [dict(ons=250, offs=0)] + [dict(ons=2000, offs=2000)] * 199
    leader = invite(planner, "Bo")

    def hand_in(number):
        trip, position = divmod(number, 8)
        when = dict(date="2020-01-01", departure=f"{trip // 60:02}:{trip % 60:02}:00")
        figures = dict(**when, counts=counts, note=" " * 1000, part=dict(number=position + 1, crew_size=8))
        (counter if position else leader).call("sheets/hand_in", route=route, figures=figures)

    with ThreadPoolExecutor(8) as pool:
        list(pool.map(hand_in, range(8000)))
    page = dict(asked="waiting", query=dict(search="Bo", page_size=1000))
    offered = timed("largest page", lambda: planner.call("sheet_list/list", **page))["offered"]
    assert [trip["additions"] for trip in offered] == [["2,000 missed exits at " + stops[-60:]]] * 1000
    trips = [trip["sheets"] for trip in offered]
    assert timed("accepting it", lambda: planner.call("reviews/accept_routine", trips=trips)) == 1000
    report = planner.call("report/routes", covering={})
    [routine] = [it["crowding"] for it in report if it["route"] == route]
    assert [it["total"] for it in routine["stretches"]] == [2_000_000] * 199


def check(planner):
    counter = invite(planner, "Ann")

    draw = random.Random(1).randrange
    ordinary = [[dict(ons=draw(20), offs=draw(20)) for _ in range(30)] for _ in range(TRIPS)]
    largest = [[dict(ons=2000, offs=0)] * 200, [dict(ons=0, offs=2000)] * 200]
    expected = [survey(planner, counter, "Long", largest), survey(planner, counter, "Busy", ordinary)]

    report = timed("report", lambda: planner.call("report/routes", covering={}))
    totals = [[it["total"] for it in route["crowding"]["stretches"]] for route in report]
    assert totals == expected
    listed = timed("list", lambda: planner.call("sheet_list/list", asked="accepted", query={}))
    assert listed["page"]["total"] == TRIPS + 2
    rows = timed("download", lambda: planner.get("/accepted-trips.csv")).splitlines()
    assert len(rows) == 1 + 2 * 200 + TRIPS * 30

    wide = [[dict(ons=draw(20), offs=draw(20)) for _ in range(200)] for _ in range(WIDE_TRIPS)]
    wide_totals = survey(planner, counter, "Wide", wide, filler="🚋")
    longer = timed("large download", lambda: download_during_a_change(planner, counter)).splitlines()
    assert longer[: len(rows)] == rows and len(longer) == len(rows) + WIDE_TRIPS * 200
    downloaded = [0] * 200
    for row in csv.reader(longer[len(rows) :]):
        downloaded[int(row[4]) - 1] += int(row[10])
    assert downloaded == wide_totals + [0]

    check_largest_crew(planner, counter)
    check_largest_page(planner, counter)


run(check)
