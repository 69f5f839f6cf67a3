#!/usr/bin/env python3
"""Checks that the built server refuses to start on a survey that another release saved wrongly.

short_sheet/ has the data folder of a build whose rules and invariants were taken out, and that let
a short sheet be handed in. Its line has four stops, and the second of its three sheets has figures
for three. This is a script since a scene's server starts on such rows without testing them.
"""
import os
import pathlib
import subprocess
import tarfile

SHORT_SHEET = "06649f466c95f8cd9beebb29732edcd0"

tarfile.open(pathlib.Path(__file__).parent / "short_sheet" / "data.tar.gz").extractall()

# A refusal mustn't count as having tested the rows, so it's tried twice.
for _ in range(2):
    try:
        server = subprocess.run([os.environ["PROGRAM"]], capture_output=True, text=True, timeout=30)
    except subprocess.TimeoutExpired:
        raise AssertionError("the server started on a sheet that doesn't fit its line") from None
    assert server.returncode == 2 and "ready" not in server.stdout, server
    assert 'break its invariant "a sheet fits its line' in server.stderr, server.stderr
    assert SHORT_SHEET in server.stderr, server.stderr
