#!/usr/bin/env python3
"""Runs the built program on 200,000 quiet parcels, with logs of 100,000 rows in awkward shapes,
and with 10,000 sweeps."""
import os
import re
import resource
import subprocess

LATER = "2027-01-07T09:00:00Z"


def write(name, header, rows):
    with open(name, "w") as file:
        file.write("\n".join([header, *rows]))


def run(*options):
    """Returns the count on each sheet, and the processor time, which other scripts don't affect."""
    before = sum(resource.getrusage(resource.RUSAGE_CHILDREN)[:2])
    command = [os.environ["PROGRAM"], "scans.csv", "--only", "sheets", "--now", LATER, *options]
    report = subprocess.check_output(command, text=True, timeout=120)
    took = sum(resource.getrusage(resource.RUSAGE_CHILDREN)[:2]) - before
    headings = re.findall(r"^(\w.*): ([\d,]+) parcels?$", report, re.MULTILINE)
    counts = {title: int(count.replace(",", "")) for title, count in headings}
    assert sum(counts.values()) == report.count("\n  ") == 200_000
    return counts, took


def check(title, rows, expected):
    write("log.csv", "parcel,time,place,result", rows)
    counts, took = run("--searches", "log.csv")
    print(f"{title}: {took:.1f}s, against {plain:.1f}s with no log")
    assert {title: counts.get(title) for title in expected} == expected, title
    assert took < 2 * plain + 1, title


# One parcel's companions scatter to 20,000 shops, and each of those is a place to look for it.
scans = [f"P{n},2027-01-04T08:00:00Z,Depot{n % 50},seen" for n in range(199_999)]
for name in ["lost", *(f"C{n}" for n in range(20_000))]:
    scans += [f"{name},2027-01-04T08:00:00Z,A,departed", f"{name},2027-01-04T10:00:00Z,B,arrived"]
scans += [f"C{n},2027-01-07T08:00:00Z,Shop{n},seen" for n in range(20_000)]
write("scans.csv", "parcel,time,place,event", scans)
_, plain = run()

rows = [f"P{n},{LATER},DEPOT{n % 50},{'missing' if n % 4 else 'found'}" for n in range(100_000)]
check("a row for each parcel", rows, {"Nowhere left to look": 75_000, "Found": 25_000})

rows = [f"lost,{LATER},{f'shop{n % 20_000}' if n else 'b'},missing" for n in range(100_000)]
check("one parcel missed everywhere", rows, {"Nowhere left to look": 1, "Found": None})

rows = [f"lost,{LATER},Shelf{n},{'missing' if n % 2 else 'found'}" for n in range(100_000)]
check("one parcel found in many places at once", rows, {"Nowhere left to look": None, "Found": 1})

# Only the depots with even numbers are swept after their parcels' scans.
rows = [f",{'2027-01-03T08:00:00Z' if n % 2 else LATER},depot{n % 50},swept" for n in range(10_000)]
expected = {"Nowhere left to look": 100_000, "Look at Depot0": None, "Look at Depot1": 4_000}
check("each depot swept many times", rows, expected)

# The shops are searched in order of their names, so Shop10000 is the first that's left.
rows = [f",{LATER},{place},swept" for place in ["b", *(f"shop{n}" for n in range(9_999))]]
check("many places swept once", rows, {"Look at B": None, "Look at Shop10000": 1})
