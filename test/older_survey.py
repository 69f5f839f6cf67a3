#!/usr/bin/env python3
"""Starts the built server on a survey that was saved before there were crews.

before_crews/ has that release's data folder, and what it answered. The survey has a sheet with each
status, and one that was accepted, returned, corrected and accepted again.
"""
import json
import pathlib
import tarfile

from built_server import run

FOLDER = pathlib.Path(__file__).parent / "before_crews"


def without_new_fields(now, was):
    if isinstance(was, dict):
        return {name: without_new_fields(now[name], value) for name, value in was.items()}
    if isinstance(was, list):
        return [without_new_fields(*pair) for pair in zip(now, was, strict=True)]
    return now


def check(admin):
    listed = admin.call("sheet_list/list", asked="everything", query={})
    now = dict(
        list=listed,
        pages=[admin.call("sheet_page/get", id=row["id"]) for row in listed["page"]["rows"]],
        report=admin.call("report/routes", covering={}),
        download=admin.get("/accepted-trips.csv"),
    )
    was = json.loads((FOLDER / "shown.json").read_text())
    assert without_new_fields(now, was) == was


tarfile.open(FOLDER / "data.tar.gz").extractall()
run(check)
