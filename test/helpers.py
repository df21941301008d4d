"""What the scripts in this folder share. A sheet is a file's rows, without its header."""
import csv
import datetime
import os
import subprocess

HEADERS = {
    "cabins": "cabin,category,rank,beds",
    "reservations": "booking,party,category,arrive,depart,adults,children,contact",
    "closures": "cabin,first_night,last_night",
    "promises": "booking,cabin",
}
NOTHING_CHANGED = "Nothing has changed since the previous import.\n"
MAX_SECONDS = 60
START = datetime.date(2027, 1, 1)


def date(day):
    return str(START + datetime.timedelta(day))


def day_of(text):
    return (datetime.date.fromisoformat(text) - START).days


def later(text, days):
    return date(day_of(text) + days)


def nights_of(row):
    """The days on which the nights of an import's row begin."""
    return range(day_of(row["arrive"]), day_of(row["depart"]))


def read_import(name):
    with open(name, newline="") as file:
        return list(csv.DictReader(file))


def run_on(sheets, out="import.csv", previous=None, timeout=MAX_SECONDS):
    """Writes a file for each sheet, and runs the built program on them. It has to write an import."""
    command = [os.environ["PROGRAM"], "--out", out] + (["--previous", previous] if previous else [])
    for name, rows in sheets.items():
        with open(f"{name}.csv", "w", newline="") as file:
            csv.writer(file).writerows([HEADERS[name].split(","), *rows])
        command += [f"--{name}", f"{name}.csv"]
    run = subprocess.run(command, capture_output=True, text=True, timeout=timeout)
    assert run.returncode in (0, 1), run.stderr
    return run
