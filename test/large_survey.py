#!/usr/bin/env python3
"""Runs the largest inputs through the built server, in four trials that each add their own lines."""
import csv
import datetime
import itertools
import os
import random
from concurrent.futures import ThreadPoolExecutor

from built_server import add_line, invite, run, stop_names, timed

TRIPS = int(os.environ.get("TRIPS", 1000))
WIDE_TRIPS = 1500


def random_trips(count, stop_count):
    draw = random.Random(1).randrange
    return [[dict(ons=draw(20), offs=draw(20)) for _ in range(stop_count)] for _ in range(count)]


def repaired_loads(counts):
    loads = list(itertools.accumulate(count["ons"] - count["offs"] for count in counts))
    first_failure = next((i for i, load in enumerate(loads) if load < 0), len(loads))
    return [load - min(loads) if i >= first_failure else load for i, load in enumerate(loads[:-1])]


def survey(planner, counter, name, trips, filler="x"):
    """Has the trips handed in and accepted on a new line, and returns each stretch's total."""
    route = add_line(planner, name, stop_names(len(trips[0]), filler))

    def hand_in_and_accept(number):
        date = datetime.date(2020, 1, 1) + datetime.timedelta(number // 24)
        when = dict(date=str(date), departure=f"{number % 24:02}:00:00")
        figures = dict(**when, counts=trips[number], note="")
        sheet_id = counter.call("sheets/hand_in", route=route, figures=figures)
        planner.call("reviews/accept", seen=dict(id=sheet_id, version=1, status="waiting"))

    with ThreadPoolExecutor(8) as pool:
        list(pool.map(hand_in_and_accept, range(len(trips))))
    return [sum(loads) for loads in zip(*map(repaired_loads, trips))]


def try_long_survey(planner):
    """The longest line has the largest figures, and a line of 30 stops has TRIPS ordinary trips."""
    counter = invite(planner, "Ann")
    largest = [[dict(ons=2000, offs=0)] * 200, [dict(ons=0, offs=2000)] * 200]
    ordinary = random_trips(TRIPS, stop_count=30)
    expected = [survey(planner, counter, "Long", largest), survey(planner, counter, "Busy", ordinary)]

    report = timed("report", lambda: planner.call("report/routes", covering={}))
    totals = [[it["total"] for it in route["crowding"]["stretches"]] for route in report]
    assert totals == expected
    listed = timed("list", lambda: planner.call("sheet_list/list", asked="accepted", query={}))
    assert listed["page"]["total"] == TRIPS + 2
    rows = timed("download", lambda: planner.get("/accepted-trips.csv")).splitlines()
    assert len(rows) == 1 + 2 * 200 + TRIPS * 30


def as_correction(figures):
    return dict(figures, counts=[dict(stop=i, count=count) for i, count in enumerate(figures["counts"])])


def download_during_a_change(planner, counter):
    """Has the newest sheet returned and corrected once the download has begun."""
    with planner.opener.open(os.environ["URL"] + "/accepted-trips.csv", timeout=60) as file:
        begun = file.read(1000)
        query = dict(search="Wide")
        sheet_id = planner.call("sheet_list/list", asked="accepted", query=query)["page"]["rows"][0]["id"]
        page = planner.call("sheet_page/get", id=sheet_id)
        planner.call("reviews/send_back", seen=page["standing"], reason="Why?")
        was = page["versions"][0]["figures"]
        now = dict(was, counts=[dict(ons=1, offs=0)] * 200)
        change = dict(was=as_correction(was), now=as_correction(now))
        counter.call("sheets/correct", id=sheet_id, setbacks_shown=1, change=change)
        return (begun + file.read()).decode()


def try_large_download(planner):
    """The download is too large for one request's memory, and a trip changes while it's read."""
    counter = invite(planner, "Cy")
    rows = planner.get("/accepted-trips.csv").splitlines()
    totals = survey(planner, counter, "Wide", random_trips(WIDE_TRIPS, stop_count=200), filler="🚋")
    longer = timed("large download", lambda: download_during_a_change(planner, counter)).splitlines()
    assert longer[: len(rows)] == rows and len(longer) == len(rows) + WIDE_TRIPS * 200
    downloaded = [0] * 200
    for row in csv.reader(longer[len(rows) :]):
        downloaded[int(row[4]) - 1] += int(row[10])
    assert downloaded == totals + [0]


def try_largest_crew(planner):
    """A crew of 8 has the largest figures, on the longest line."""
    counter, route = invite(planner, "Di"), add_line(planner, "Crowded", stop_names(200))
    figures = dict(date="2020-01-01", departure="08:00:00", counts=[dict(ons=2000, offs=0)] * 200)
    for number in range(1, 9):
        part = dict(number=number, crew_size=8)
        sheet_id = counter.call("sheets/hand_in", route=route, figures=dict(figures, part=part))

    crew = timed("largest crew", lambda: planner.call("sheet_page/get", id=sheet_id))["crew"]
    assert crew["trip"]["repair"]["missed_offs"] == 3_200_000
    planner.call("reviews/accept_crew", seen=[part["standing"] for part in crew["parts"]])
    busiest = planner.call("report/routes", covering={})[0]["crowding"]
    assert [it["total"] for it in busiest["stretches"]] == list(range(16_000, 3_200_000, 16_000))


def try_largest_page(planner):
    """Each of the page's 1,000 rows brings in a crew of 8, on the longest line."""
    leader, counter = invite(planner, "Bo"), invite(planner, "Eve")
    stops = stop_names(200)
    route = add_line(planner, "Routine", stops)
    counts = [dict(ons=250, offs=0)] + [dict(ons=2000, offs=2000)] * 199

    def hand_in(number):
        trip, position = divmod(number, 8)
        when = dict(date="2020-01-01", departure=f"{trip // 60:02}:{trip % 60:02}:00")
        figures = dict(**when, counts=counts, note=" " * 1000, part=dict(number=position + 1, crew_size=8))
        (counter if position else leader).call("sheets/hand_in", route=route, figures=figures)

    with ThreadPoolExecutor(8) as pool:
        list(pool.map(hand_in, range(8000)))
    page = dict(asked="waiting", query=dict(search="Bo", page_size=1000))
    offered = timed("largest page", lambda: planner.call("sheet_list/list", **page))["offered"]
    assert [trip["additions"] for trip in offered] == [["2,000 missed exits at " + stops[-1]]] * 1000
    trips = [trip["sheets"] for trip in offered]
    assert timed("accepting it", lambda: planner.call("reviews/accept_routine", trips=trips)) == 1000
    report = planner.call("report/routes", covering={})
    [routine] = [it["crowding"] for it in report if it["route"] == route]
    assert [it["total"] for it in routine["stretches"]] == [2_000_000] * 199


run(try_long_survey, try_large_download, try_largest_crew, try_largest_page)
