#!/usr/bin/env python3
"""Runs the built program on an overbooked season of large parties, with about 1,000 bookings.

Their bookings merge and split, some are for children alone, and one party is too large for the
search to refit. The import and the call list have to add up to what was booked on every night, and
no cabin may stand free while two adults who could use it are left out.
"""
import collections
import random
import re

from helpers import NOTHING_CHANGED, date, day_of, read_import, run_on

# Each category's name, beds, places for adults and places in all. The rank is its position.
KINDS = [("garden", "double + child bed", 2, 3), ("river", "double", 2, 2), ("suite", "2 bunks", 4, 4)]


def count(book, party, first, end, adults, children):
    for night in range(first, end):
        book[party, night, "adults"] += adults
        book[party, night, "children"] += children


rng = random.Random(1)
ranks = {f"C{number}": number % len(KINDS) for number in range(40)}
reservations, booked, sold_rank = [], collections.Counter(), {}


def reserve(party, rank, first, end, adults, children):
    name = f"B{len(reservations)}"
    reservations.append([name, party, KINDS[rank][0], date(first), date(end), adults, children, ""])
    sold_rank[name] = (rank, adults)
    count(booked, party, first, end, adults, children)


for rank in [*ranks.values(), 0, 1]:  # Two more cabins are sold than the lodge has.
    end = 0
    while end < 90:
        first = end + rng.choice([0, 0, 1])
        end = first + rng.randint(2, 7)
        party = "Club" if rng.random() < 0.4 else f"Tour{first // 7}-{rng.randrange(4)}"
        adults = rng.randint(1, KINDS[rank][2])
        children = rng.randint(0, KINDS[rank][3] - adults)
        if children and rng.random() < 0.4:
            reserve(party, rank, first, end, 0, children)
            children = 0
        reserve(party, rank, first, end, adults, children)

cabins = [[name, KINDS[rank][0], rank, KINDS[rank][1]] for name, rank in ranks.items()]
sheets = {"cabins": cabins, "reservations": reservations}
run = run_on(sheets, timeout=None)
assert run.returncode == 1, run.stderr

found, taken = collections.Counter(), set()
for row in read_import("import.csv"):
    first, end = day_of(row["arrive"]), day_of(row["depart"])
    count(found, row["party"], first, end, int(row["adults"]), int(row["children"]))
    taken.update((row["cabin"], night) for night in range(first, end))

refusals = 0
for line in run.stdout.splitlines():
    if ", arriving " in line:
        party = line.split(",")[0]
    elif refusal := re.match(r"  UNPLACED +(.+?)  +(\d+) nights? from (\S+): (.+);", line):
        names, nights, first, who = refusal.groups()
        adults, children = (sum(map(int, re.findall(rf"(\d+) {age}", who))) for age in ["adult", "child"])
        nights = range(day_of(first), day_of(first) + int(nights))
        count(found, party, nights.start, nights.stop, adults, children)
        refusals += 1
        if adults > 1:
            wanted = max(rank for rank, own in map(sold_rank.get, names.split(" + ")) if own)
            suitable = [cabin for cabin, rank in ranks.items() if rank >= wanted]
            assert all((cabin, night) in taken for cabin in suitable for night in nights), line

assert refusals > 0, "the lodge is meant to be overbooked"
assert +found == +booked

again = run_on(sheets, "again.csv", previous="import.csv", timeout=None)
assert again.stdout.endswith(NOTHING_CHANGED), again.stderr
