#!/usr/bin/env python3
"""Runs the built program on three years of a 100-cabin lodge, which is about 20,000 bookings.

The bookings are made by filling real cabins and then forgetting which, so everyone can be placed
with no moves. The import is checked here a night at a time. Then every booking is promised
the cabin that it was made in, which changes nearly every row, and the list of changes is worked down.
"""
import collections
import random
import re

from helpers import NOTHING_CHANGED, date, day_of, nights_of, read_import, run_on

Kind = collections.namedtuple("Kind", "category rank beds adult_places places")
KINDS = [
    Kind("garden", 1, "2 singles", 2, 2),
    Kind("garden", 1, "double + child bed", 2, 3),
    Kind("river", 2, "double", 2, 2),
    Kind("river", 2, "double + single", 3, 3),
    Kind("suite", 3, "king + bunk", 4, 4),
]

rng = random.Random(1)
cabins = {f"C{number}": KINDS[number % len(KINDS)] for number in range(100)}
reservations, closures, promises = [], [], {}
booked, closed, made_in = {}, set(), {}
for cabin, kind in cabins.items():
    end = 0
    while end < 3 * 365:
        first = end + rng.choice([0, 0, 1, 2])
        end = first + rng.randint(2, 7)
        if rng.random() < 0.03:
            closures.append([cabin, date(first), date(end - 1)])
            closed.update((cabin, night) for night in range(first, end))
            continue
        name = f"B{len(reservations)}"
        adults = rng.randint(1, kind.adult_places)
        children = rng.randint(0, kind.places - adults)
        reservations.append([name, name, kind.category, date(first), date(end), adults, children, ""])
        booked.update({(name, night): [adults, children] for night in range(first, end)})
        made_in[name] = cabin
        if rng.random() < 0.1:
            promises[name] = cabin
rng.shuffle(reservations)

sheets = {
    "cabins": [[name, *kind[:3]] for name, kind in cabins.items()],
    "reservations": reservations,
    "closures": closures,
    "promises": promises.items(),
}
run = run_on(sheets, timeout=None)
assert run.returncode == 0 and "Nobody needs a call." in run.stdout, run.stdout[:2000] + run.stderr

taken, placed = set(closed), collections.defaultdict(lambda: [0, 0])
kept = set()
for row in read_import("import.csv"):
    cabin, party = row["cabin"], row["party"]
    adults, children = int(row["adults"]), int(row["children"])
    assert 1 <= adults <= cabins[cabin].adult_places, row
    assert adults + children <= cabins[cabin].places, row
    for night in nights_of(row):
        assert (cabin, night) not in taken, row
        taken.add((cabin, night))
        placed[party, night][0] += adults
        placed[party, night][1] += children
        if promises.get(party) == cabin:
            kept.add((party, night))

assert placed == booked
assert kept == {(party, night) for party, night in booked if party in promises}

again = run_on(sheets, "again.csv", previous="import.csv", timeout=None)
assert again.stdout.endswith(NOTHING_CHANGED), again.stderr


def guests_by_night(name):
    return {(row["cabin"], night): row["bookings"] for row in read_import(name) for night in nights_of(row)}


dealt = run_on(sheets | {"promises": made_in.items()}, "again.csv", previous="import.csv", timeout=None)
assert dealt.returncode == 0, dealt.stderr
system, counts = guests_by_night("import.csv"), collections.Counter()
for line in dealt.stdout.split("changes to the previous import:\n")[1].splitlines():
    action, booking, count, first = re.match(r"  (\w+) +\w+ +(\w+) +(\d+) nights from (\S+):", line).groups()
    named = re.findall(r"C\d+", line)
    counts[action] += 1
    for night in range(day_of(first), day_of(first) + int(count)):
        if action != "ADD":
            assert system.pop((named[0], night)) == booking, line
        if action != "REMOVE":
            assert (named[-1], night) not in system, line
            system[named[-1], night] = booking
assert system == guests_by_night("again.csv")
assert counts["SWITCH"] > counts["REMOVE"] == counts["ADD"] > 0, counts
