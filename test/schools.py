#!/usr/bin/env python3
"""Runs the built program on school trips whose pupils were booked apart from their teachers.

Whatever its size, and however it was booked, each has to take seconds, and house as many as the
lodge could.
"""
import random

from helpers import NOTHING_CHANGED, run_on

# Each kind of cabin's category, rank and beds, and how many it sleeps.
KINDS = [
    ("garden", 1, "2 singles", 2),
    ("garden", 1, "double + child bed", 3),
    ("river", 2, "double", 2),
    ("river", 2, "double + single", 3),
    ("suite", 3, "king + bunk", 4),
]


def check_trip(cabin_count, teachers, pupils):
    """`teachers` and `pupils` have the headcount of each of their bookings."""
    kinds = [KINDS[number % len(KINDS)] for number in range(cabin_count)]
    booked = [(count, 0) for count in teachers] + [(0, count) for count in pupils]
    reservations = [
        [f"B{number}", "School", "garden", "2027-03-01", "2027-03-06", *guests, ""]
        for number, guests in enumerate(booked)
    ]
    sheets = {"cabins": [[f"C{at}", *kind[:3]] for at, kind in enumerate(kinds)], "reservations": reservations}
    run = run_on(sheets)

    # Each teacher takes one of the largest cabins, unless one has to stay with pupils left over.
    places = sorted((kind[3] for kind in kinds), reverse=True)[: sum(teachers)]
    everyone = sum(teachers) + sum(pupils)
    housed = everyone if everyone <= sum(places) else sum(places[:-1])
    assert run.returncode == (0 if housed == everyone else 1), run.stderr
    assert f" booked, {5 * housed:,} placed" in run.stdout, (housed, run.stdout[:200])

    again = run_on(sheets, "again.csv", previous="import.csv")
    assert again.stdout == run.stdout + "\n" + NOTHING_CHANGED, again.stderr


def split(total, count):
    return [(total + at) // count for at in range(count)]


check_trip(40, [20], [50])

rng = random.Random(1)
for least in [4, 8, 16, 24, 32, 48]:
    teachers = rng.randint(least, least + 8)
    pupils = rng.randint(2 * teachers, 4 * teachers)
    check_trip(
        rng.randint(2 * teachers, 3 * teachers),
        split(teachers, rng.choice([1, 2, 4])),
        split(pupils, rng.choice([1, 3, teachers])),
    )
