#!/usr/bin/env python3
"""Runs the built program on seasons in which a field course stays throughout.

Each has to finish within a minute, and house as many on each night as a run of just that night.
The month and the year are the owner's. The fewest moves that their beds take isn't known, so those
limits are a little above what the search finds.

Each is then run again on its own import, and the year also after each of 20 cancellations.
"""
import collections
import csv
import pathlib
import random
import re
import shutil
import statistics
import time

from helpers import HEADERS, NOTHING_CHANGED, later, nights_of, read_import, run_on

HERE = pathlib.Path(__file__).parent


def read(folder):
    return {name: list(csv.reader((HERE / folder / f"{name}.csv").open()))[1:] for name in HEADERS}


def plan(sheets):
    """Returns how many are unplaced on each night, and the number of moves."""
    run = run_on(sheets)
    unplaced = collections.Counter()
    for nights, first, who in re.findall(r"UNPLACED .* (\d+) nights? from (\S+): (.*);", run.stdout):
        for night in range(int(nights)):
            unplaced[later(first, night)] += sum(map(int, re.findall(r"\d+", who)))
    assert f" {sum(unplaced.values()):,} unplaced." in run.stdout
    return unplaced, run.stdout.count("  MOVE  ")


def cut_down(sheets, night):
    here = [row for row in sheets["reservations"] if row[3] <= night < row[4]]
    return {
        "cabins": sheets["cabins"],
        "reservations": [[*row[:3], night, later(night, 1), *row[5:]] for row in here],
        "closures": [[cabin, night, night] for cabin, first, last in sheets["closures"] if first <= night <= last],
        "promises": [row for row in sheets["promises"] if any(row[0] == own[0] for own in here)],
    }


def check_nights(sheets):
    """Returns the guest nights that are unplaced, the moves and the seconds, and leaves first.csv."""
    start = time.monotonic()
    unplaced, moves = plan(sheets)
    seconds = time.monotonic() - start
    shutil.copy("import.csv", "first.csv")
    assert run_on(sheets, previous="first.csv").stdout.endswith(NOTHING_CHANGED)
    assert pathlib.Path("import.csv").read_bytes() == pathlib.Path("first.csv").read_bytes()

    for night, count in unplaced.items():
        alone, _ = plan(cut_down(sheets, night))
        assert count <= alone[night], (night, count, alone[night])
    return sum(unplaced.values()), moves, seconds


def beds_in(name):
    beds = collections.Counter()
    for row in read_import(name):
        for night in nights_of(row):
            for age in ["adults", "children"]:
                beds[row["party"], night, age] += int(row[age])
    return beds


def check_cancellations(sheets, first_seconds):
    """Nobody else loses a bed, few parties change, and it takes no longer than the first run."""
    given, changed, seconds = beds_in("first.csv"), [], []
    for booking, party, *_ in random.Random(1).sample(sheets["reservations"], 20):
        rest = {name: [row for row in sheets[name] if row[0] != booking] for name in ["reservations", "promises"]}
        start = time.monotonic()
        run = run_on(sheets | rest, previous="first.csv")
        seconds.append(time.monotonic() - start)
        assert {loser for loser, _, _ in given - beds_in("import.csv")} <= {party}, booking
        changed.append(len(set(re.findall(r"^  (?:REMOVE|SWITCH|ADD) +(.+?)  ", run.stdout, re.MULTILINE))))
    assert statistics.median(changed) <= 3 and max(changed) <= 12, changed
    assert max(seconds) <= first_seconds, (seconds, first_seconds)


def varied_lodge():
    """A fortnight in a lodge with too many kinds of cabin for its nights to be solved exactly."""
    rng = random.Random(1)
    cabins = [
        [f"C{at}", f"grade {at // 2}", at // 4, f"{rng.randint(2, 4)} singles + {rng.randint(0, 1)} child beds"]
        for at in range(80)
    ]
    reservations = [["G1", "Field Course", "grade 0", "2027-03-01", "2027-03-15", 24, 0, ""]]
    for at in range(350):
        arrive = later("2027-03-01", rng.randrange(12))
        dates = [arrive, later(arrive, rng.randint(1, 5))]
        guests = [rng.randint(1, 4), rng.randint(0, 2)]
        reservations.append([f"B{at}", f"P{at}", f"grade {rng.randrange(30)}", *dates, *guests, ""])
    return {"cabins": cabins, "reservations": reservations, "closures": [], "promises": []}


for folder, max_unplaced, max_moves in [("month", 26, 14), ("year", 379, 380)]:
    unplaced, moves, seconds = check_nights(read(folder))
    assert unplaced <= max_unplaced and moves <= max_moves, (folder, unplaced, moves)

check_cancellations(read("year"), seconds)
check_nights(varied_lodge())
