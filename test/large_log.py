#!/usr/bin/env python3
"""Runs the built program on 200,000 quiet parcels, with logs of 100,000 rows in awkward shapes,
and with 10,000 sweeps."""
import re

from harness import DAY, HOUR, log_csv, rows_of, run, scans_csv, stamp, trip, write

SCANNED = 8 * HOUR
LATER = 3 * DAY + 9 * HOUR


def count_sheets(*options):
    """Returns the count on each sheet, and the time that it took."""
    report, took = run("scans.csv", "--only", "sheets", "--now", stamp(LATER), *options)
    headings = re.findall(r"^(\w.*): ([\d,]+) parcels?$", report, re.MULTILINE)
    counts = {title: int(count.replace(",", "")) for title, count in headings}
    assert sum(counts.values()) == report.count("\n  ") == 200_000
    return counts, took


def check(title, rows, expected):
    write("log.csv", log_csv(rows))
    counts, took = count_sheets("--searches", "log.csv")
    print(f"{title}: {took:.1f}s, against {plain:.1f}s with no log")
    assert {title: counts.get(title) for title in expected} == expected, title
    assert took < 2 * plain + 1, title


# One parcel's companions scatter to 20,000 shops, and each of those is a place to look for it.
rows = [(f"P{n}", SCANNED, f"Depot{n % 50}", "seen") for n in range(199_999)]
for name in ["lost", *(f"C{n}" for n in range(20_000))]:
    rows += rows_of(name, trip("A", SCANNED, "B", SCANNED + 2 * HOUR))
rows += [(f"C{n}", SCANNED + 3 * DAY, f"Shop{n}", "seen") for n in range(20_000)]
write("scans.csv", scans_csv(rows))
_, plain = count_sheets()

rows = [(f"P{n}", LATER, f"DEPOT{n % 50}", "missing" if n % 4 else "found") for n in range(100_000)]
check("a row for each parcel", rows, {"Nowhere left to look": 75_000, "Found": 25_000})

rows = [("lost", LATER, f"shop{n % 20_000}" if n else "b", "missing") for n in range(100_000)]
check("one parcel missed everywhere", rows, {"Nowhere left to look": 1, "Found": None})

rows = [("lost", LATER, f"Shelf{n}", "missing" if n % 2 else "found") for n in range(100_000)]
check("one parcel found in many places at once", rows, {"Nowhere left to look": None, "Found": 1})

# Only the depots with even numbers are swept after their parcels' scans.
rows = [("", SCANNED - DAY if n % 2 else LATER, f"depot{n % 50}", "swept") for n in range(10_000)]
expected = {"Nowhere left to look": 100_000, "Look at Depot0": None, "Look at Depot1": 4_000}
check("each depot swept many times", rows, expected)

# The shops are searched in order of their names, so Shop10000 is the first that's left.
rows = [("", LATER, place, "swept") for place in ["b", *(f"shop{n}" for n in range(9_999))]]
check("many places swept once", rows, {"Look at B": None, "Look at Shop10000": 1})
