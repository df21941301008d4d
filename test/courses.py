#!/usr/bin/env python3
"""Runs the built program on the owner's month and year, in which a field course of 12 stays
throughout. Each has to finish within a minute, and house as many as its nights did one at a time.

The fewest moves that those beds take isn't known. The limits are a little above what the search finds.
"""
import os
import pathlib
import re
import subprocess

HERE = pathlib.Path(__file__).parent
SHEETS = ["cabins", "reservations", "closures", "promises"]
MAX_SECONDS = 60


def call_list(folder):
    run = subprocess.run(
        [os.environ["PROGRAM"], "--out", "import.csv"]
        + [f"--{name}={folder / name}.csv" for name in SHEETS],
        capture_output=True,
        text=True,
        timeout=MAX_SECONDS,
    )
    assert run.returncode in (0, 1), run.stderr
    return run.stdout


def check_season(name, max_unplaced, max_moves):
    printed = call_list(HERE / name)
    unplaced, moves = map(int, re.search(r"(\d+) unplaced. Moves: (\d+)", printed.replace(",", "")).groups())
    assert unplaced <= max_unplaced and moves <= max_moves, (name, unplaced, moves)


check_season("month", 26, 14)
check_season("year", 379, 380)
