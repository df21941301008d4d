#!/usr/bin/env python3
"""Runs the built program on a wedding of 80 rooms, whose children were all booked apart.

It is too large for the search to refit whole. Each child has to be with their own family, and a
second run has to change no more than the one row that something has happened to.
"""
import csv
import os
import random
import re
import subprocess

MAX_SECONDS = 60
HEADERS = {
    "cabins": "cabin,category,rank,beds",
    "reservations": "booking,party,category,arrive,depart,adults,children,contact",
    "closures": "cabin,first_night,last_night",
}


def run_on(sheets, *options):
    """Returns the first word of each change."""
    for name, header in HEADERS.items():
        with open(f"{name}.csv", "w", newline="") as file:
            csv.writer(file).writerows([header.split(","), *sheets[name]])
    run = subprocess.run(
        [os.environ["PROGRAM"], *options] + [f"--{name}={name}.csv" for name in HEADERS],
        capture_output=True,
        text=True,
        timeout=MAX_SECONDS,
    )
    assert run.returncode == 0, run.stdout + run.stderr
    return re.findall(r"^  (REMOVE|SWITCH|ADD) ", run.stdout, re.MULTILINE)


def family(number, children):
    dates = [f"2027-03-0{rng.randint(1, 3)}", f"2027-03-0{rng.randint(5, 8)}"]
    parts = [(f"A{number}", 2, 0), (f"K{number}", 0, 1)][: 1 + children]
    return [[name, "Wedding", "river", *dates, *guests, f"{number}@example.org"] for name, *guests in parts]


def rows_of_families(name):
    """Reads an import, each of whose rows has to be one family's."""
    with open(name, newline="") as file:
        rows = list(csv.DictReader(file))
    for row in rows:
        assert len({booking[1:] for booking in row["bookings"].split(" + ")}) == 1, row
    return rows


rng = random.Random(1)
reservations = [row for number in range(80) for row in family(number, number % 2)]
rng.shuffle(reservations)
cabins = [[f"C{at}", "river", 1, "double" if at < 30 else "double + child bed"] for at in range(84)]
sheets = {"cabins": cabins, "reservations": reservations, "closures": []}

run_on(sheets, "--out=first.csv")
rows = rows_of_families("first.csv")
assert len(rows) == 80, len(rows)

again = ["--previous=first.csv", "--out=again.csv"]
assert run_on(sheets | {"reservations": sorted(reservations)}, *again) == []
spare = cabins + [["Spare", "river", 1, "double + child bed"]]
for children in [0, 1]:
    changes = run_on(sheets | {"cabins": spare, "reservations": reservations + family(80, children)}, *again)
    assert changes == ["ADD"], changes
for row in rng.sample(rows, 4):
    changes = run_on(sheets | {"cabins": spare, "closures": [[row["cabin"], "2027-03-04", "2027-03-04"]]}, *again)
    assert changes == ["SWITCH"], (row, changes)

# Five couples in doubles book a child, as friends book a room. The cabins that would sleep a family
# are then free, or else others of the party have them.
doubles = {cabin[0] for cabin in cabins[:30]}
children = [
    ["K" + row["bookings"][1:], "Wedding", "river", row["arrive"], row["depart"], 0, 1, row["bookings"][1:] + "@example.org"]
    for row in [row for row in rows if row["cabin"] in doubles][:5]
]
in_use = [cabin for cabin in cabins if any(row["cabin"] == cabin[0] for row in rows)]
for beds, count, most_changes in [("double + child bed", 6, 11), ("double", 1, 16)]:
    free = [[f"Spare{at}", "river", 1, beds] for at in range(count)]
    changes = run_on(sheets | {"cabins": in_use + free, "reservations": reservations + children + family(80, 0)}, *again)
    assert len(rows_of_families("again.csv")) == 81 and len(changes) <= most_changes, changes
