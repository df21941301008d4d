#!/usr/bin/env python3
"""Runs the built program on a wedding of 80 rooms, whose children were all booked apart.

It is too large for the search to refit whole. Each child has to be with their own family, and a
second run has to change no more than the one row that something has happened to.
"""
import random
import re

from helpers import read_import, run_on


def changes_on(sheets):
    """Runs again on first.csv, which has to need no call. Returns the first word of each change."""
    run = run_on(sheets, "again.csv", previous="first.csv")
    assert run.returncode == 0, run.stdout + run.stderr
    return re.findall(r"^  (REMOVE|SWITCH|ADD) ", run.stdout, re.MULTILINE)


def family(number, children):
    dates = [f"2027-03-0{rng.randint(1, 3)}", f"2027-03-0{rng.randint(5, 8)}"]
    parts = [(f"A{number}", 2, 0), (f"K{number}", 0, 1)][: 1 + children]
    return [[name, "Wedding", "river", *dates, *guests, f"{number}@example.org"] for name, *guests in parts]


def rows_of_families(name):
    """Reads an import, each of whose rows has to be one family's."""
    rows = read_import(name)
    for row in rows:
        assert len({booking[1:] for booking in row["bookings"].split(" + ")}) == 1, row
    return rows


rng = random.Random(1)
reservations = [row for number in range(80) for row in family(number, number % 2)]
rng.shuffle(reservations)
cabins = [[f"C{at}", "river", 1, "double" if at < 30 else "double + child bed"] for at in range(84)]
sheets = {"cabins": cabins, "reservations": reservations, "closures": []}

first = run_on(sheets, "first.csv")
assert first.returncode == 0, first.stdout
rows = rows_of_families("first.csv")
assert len(rows) == 80, len(rows)

assert changes_on(sheets | {"reservations": sorted(reservations)}) == []
spare = cabins + [["Spare", "river", 1, "double + child bed"]]
for children in [0, 1]:
    changes = changes_on(sheets | {"cabins": spare, "reservations": reservations + family(80, children)})
    assert changes == ["ADD"], changes
for row in rng.sample(rows, 4):
    changes = changes_on(sheets | {"cabins": spare, "closures": [[row["cabin"], "2027-03-04", "2027-03-04"]]})
    assert changes == ["SWITCH"], (row, changes)

# Five couples in doubles book a child, as friends book a room. The cabins that would sleep a family
# are then free, or else others of the party have them.
doubles = {cabin[0] for cabin in cabins[:30]}
children = [
    ["K" + row["bookings"][1:], "Wedding", "river", row["arrive"], row["depart"], 0, 1, row["bookings"][1:] + "@example.org"]
    for row in [row for row in rows if row["cabin"] in doubles][:5]
]
in_use = [cabin for cabin in cabins if any(row["cabin"] == cabin[0] for row in rows)]
for beds, count, most_changes in [("double + child bed", 6, 11), ("double", 1, 16)]:
    free = [[f"Spare{at}", "river", 1, beds] for at in range(count)]
    changes = changes_on(sheets | {"cabins": in_use + free, "reservations": reservations + children + family(80, 0)})
    assert len(rows_of_families("again.csv")) == 81 and len(changes) <= most_changes, changes
