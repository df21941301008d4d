#!/usr/bin/env python3
"""Runs the built program on a wedding of 80 rooms, whose children were all booked apart.

It is too large for the search to refit whole. Each child has to be with their own family, and a
second run has to change no more than the one row that something has happened to.
"""
import csv
import os
import random
import re
import subprocess

MAX_SECONDS = 60
HEADERS = {
    "cabins": "cabin,category,rank,beds",
    "reservations": "booking,party,category,arrive,depart,adults,children,contact",
    "closures": "cabin,first_night,last_night",
}


def run_on(sheets, *options):
    """Returns the first word of each change."""
    for name, header in HEADERS.items():
        with open(f"{name}.csv", "w", newline="") as file:
            csv.writer(file).writerows([header.split(","), *sheets[name]])
    run = subprocess.run(
        [os.environ["PROGRAM"], *options] + [f"--{name}={name}.csv" for name in HEADERS],
        capture_output=True,
        text=True,
        timeout=MAX_SECONDS,
    )
    assert run.returncode == 0, run.stdout + run.stderr
    return re.findall(r"^  (REMOVE|SWITCH|ADD) ", run.stdout, re.MULTILINE)


def family(number, children):
    dates = [f"2027-03-0{rng.randint(1, 3)}", f"2027-03-0{rng.randint(5, 8)}"]
    parts = [(f"A{number}", 2, 0), (f"K{number}", 0, 1)][: 1 + children]
    return [[name, "Wedding", "river", *dates, *guests, f"{number}@example.org"] for name, *guests in parts]


rng = random.Random(1)
reservations = [row for number in range(80) for row in family(number, number % 2)]
rng.shuffle(reservations)
cabins = [[f"C{at}", "river", 1, "double" if at < 30 else "double + child bed"] for at in range(84)]
sheets = {"cabins": cabins, "reservations": reservations, "closures": []}

run_on(sheets, "--out=first.csv")
with open("first.csv", newline="") as file:
    rows = list(csv.DictReader(file))
assert len(rows) == 80, len(rows)
for row in rows:
    assert len({name[1:] for name in row["bookings"].split(" + ")}) == 1, row

again = ["--previous=first.csv", "--out=again.csv"]
assert run_on(sheets | {"reservations": sorted(reservations)}, *again) == []
spare = cabins + [["Spare", "river", 1, "double + child bed"]]
for children in [0, 1]:
    changes = run_on(sheets | {"cabins": spare, "reservations": reservations + family(80, children)}, *again)
    assert changes == ["ADD"], changes
for row in rng.sample(rows, 4):
    changes = run_on(sheets | {"cabins": spare, "closures": [[row["cabin"], "2027-03-04", "2027-03-04"]]}, *again)
    assert changes == ["SWITCH"], (row, changes)
