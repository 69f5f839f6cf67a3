#!/usr/bin/env python3
"""Has two counters hand in SHEETS sheets of 200 stops, and checks their lists against its own.
Then it has them all accepted, and opens the report and the download.

With CREW=2 to 8, the sheets are the parts of crews of that size.

It takes minutes, so the gate leaves it out. Run `stet build`, and then this from the project's top.
The names are as long as they can be, since a list that kept them for each sheet wouldn't fit.
"""
import datetime
import itertools
import os
import random
import sys
import tempfile
from concurrent.futures import ThreadPoolExecutor

sys.path.append(os.path.abspath("test"))
from built_server import add_line, invite, run, stop_names, timed

SHEETS = int(os.environ.get("SHEETS", 160_000))
CREW = int(os.environ.get("CREW", 1))
TRIPS = SHEETS // CREW
SHEETS = TRIPS * CREW
PILES = ["everything", "waiting", "returned", "accepted", "withdrawn"]
SORT_KEYS = {
    "date": lambda sheet: 0,
    "line": lambda sheet: sheet["direction"] == "outbound",
    "counter": lambda sheet: sheet["counter"],
    "repair": lambda sheet: sheet["repair"],
}


def repair_size(parts):
    changes = (sum(count["ons"] - count["offs"] for count in stop) for stop in zip(*parts))
    loads = list(itertools.accumulate(changes))
    return loads[-1] + 2 * max(0, -min(loads))


def hand_in(planner, counters):
    outbound = add_line(planner, "Long".ljust(30, "🚋"), stop_names(200), capacity=200)
    draw = random.Random(1).randrange
    trips = [[dict(ons=draw(20), offs=draw(20)) for _ in range(200)] for _ in range(101)]
    repairs = [repair_size([trips[(first + i) % 101] for i in range(CREW)]) for first in range(101)]

    def one(number):
        trip, position = divmod(number, CREW)
        counter, direction = ["Ann", "Bo"][number % 2], ["outbound", "inbound"][trip // 2 % 2]
        day, minute = divmod(trip * 7919 % TRIPS, 1440)
        date = datetime.date(2020, 1, 1) + datetime.timedelta(day)
        when = dict(date=str(date), departure=f"{minute // 60:02}:{minute % 60:02}:00")
        part = dict(number=position + 1, crew_size=CREW)
        figures = dict(**when, counts=trips[number % 101], note="", part=part)
        route = dict(outbound, direction=direction)
        id = counters[counter].call("sheets/hand_in", route=route, figures=figures)
        repair = repairs[trip * CREW % 101]
        return dict(id=id, counter=counter, direction=direction, repair=repair, **when)

    with ThreadPoolExecutor(8) as pool:
        return list(pool.map(one, range(SHEETS)))


def check_list(person, pile, sheets, search=""):
    """Checks the first, a middle and the last page in each order."""
    by_trip = sorted(sheets, key=lambda sheet: (sheet["date"], sheet["departure"], sheet["id"]))
    last = max(1, -(-len(sheets) // 1000))
    for field, key in SORT_KEYS.items():
        ids = [sheet["id"] for sheet in sorted(by_trip, key=key)]
        for sort, expected in [(field, ids), ("-" + field, ids[::-1])]:
            for page in {1, (last + 1) // 2, last}:
                query = dict(search=search, sort=sort, page=page, page_size=1000)
                found = person.call("sheet_list/list", asked=pile, query=query)["page"]
                assert found["total"] == len(sheets)
                assert [row["id"] for row in found["rows"]] == expected[(page - 1) * 1000 :][:1000]


def pile_sizes(person):
    return dict(zip(PILES, person.call("sheet_list/list", asked=None, query={})["pile_sizes"]))


def accept(planners, sheets):
    """The store takes 100,000 changes a day from one account, so the planners share the work."""

    def one(number):
        parts = sheets[number * CREW : (number + 1) * CREW]
        seen = [dict(id=part["id"], version=1, status="waiting") for part in parts]
        planner = planners[number % len(planners)]
        if CREW == 1:
            planner.call("reviews/accept", seen=seen[0])
        else:
            planner.call("reviews/accept_crew", seen=seen)

    with ThreadPoolExecutor(8) as pool:
        list(pool.map(one, range(len(sheets) // CREW)))


def downloaded_rows(planner):
    with planner.opener.open(os.environ["URL"] + "/accepted-trips.csv") as file:
        return sum(part.count(b"\n") for part in iter(lambda: file.read(1 << 20), b""))


def check(planner):
    counters = {name: invite(planner, name, shown=name.ljust(100, "🚋")) for name in ["Ann", "Bo"]}
    sheets = timed("handing in", lambda: hand_in(planner, counters))
    anns = [sheet for sheet in sheets if sheet["counter"] == "Ann"]
    as_ann_sees_them = anns if CREW == 1 else [dict(sheet, repair=0) for sheet in anns]

    assert timed("the planner's list", lambda: pile_sizes(planner))["waiting"] == SHEETS
    by_repair = dict(asked=None, query=dict(sort="repair"))
    timed("by repair", lambda: planner.call("sheet_list/list", **by_repair))
    timed("a sheet", lambda: planner.call("sheet_page/get", id=sheets[0]["id"]))
    for pile in PILES:
        is_full = pile in ["everything", "waiting"]
        timed(f"{pile}, every order", lambda: check_list(planner, pile, sheets if is_full else []))
        check_list(counters["Ann"], pile, as_ann_sees_them if is_full else [])
    timed("search for Ann", lambda: check_list(planner, "waiting", anns, search="ann"))
    many_words = " ".join("🚋" * size for size in range(1, 98))
    timed("search for many words", lambda: check_list(planner, "waiting", sheets, search=many_words))

    accept([planner], sheets[:CREW])
    assert list(pile_sizes(planner).values()) == [SHEETS, SHEETS - CREW, 0, CREW, 0]

    planners = [planner, invite(planner, "Pat", role="planner")]
    timed("accepting", lambda: accept(planners, sheets[CREW:]))
    check_list(planner, "accepted", sheets)
    report = timed("report", lambda: planner.call("report/routes", covering={}))
    assert sum(route["crowding"]["trip_count"] for route in report) == TRIPS
    assert timed("download", lambda: downloaded_rows(planner)) == 1 + TRIPS * 200


os.environ.update(PROGRAM=os.path.abspath("tmp/main"), PORT="8097", URL="http://127.0.0.1:8097")
with tempfile.TemporaryDirectory() as folder:
    os.chdir(folder)
    run(check)
