#!/usr/bin/env python3
"""Runs the built program on large inputs of awkward shapes, which a slow design would hang on."""
import datetime
import os
import subprocess
import time

START = datetime.datetime(2027, 1, 4)


def check(title, scans, *expected):
    """Each scan is a parcel, a time in seconds, a place and an event."""
    rows = [
        f"{parcel},{(START + datetime.timedelta(seconds=at)).isoformat()}Z,{place},{event}"
        for parcel, at, place, event in scans
    ]
    began = time.monotonic()
    report = subprocess.check_output(
        [os.environ["PROGRAM"], "-"],
        input="\n".join(["parcel,time,place,event", *rows]),
        text=True,
        timeout=120,
    )
    print(f"{title}: {time.monotonic() - began:.1f}s")
    for text, count in expected:
        assert report.count(text) == count, (title, text, report.count(text))


def hop(parcel, origin, left, destination, arrived):
    return [(parcel, left, origin, "departed"), (parcel, arrived, destination, "arrived")]


scans = [scan for n in range(10_000) for scan in hop(n, "A", n % 600, "B", 9000 + n % 700)]
scans += [(n, 200_000, "C", "delivered") for n in range(6000)]
check("one huge load", scans, (" 1 shared load.", 1), ("overdue, left behind", 4000))

scans = [scan for n in range(50_000) for scan in hop(n, "A", 7 * n, "B", 7 * n + 9000)]
check("a lane that never pauses", scans, (" rode ", 50_000))

scans = [scan for n in range(30_000) for scan in hop(n, "A", 0, "B", 9000 + 1900 * n)]
check("all leave together, and each arrives alone", scans, (" 0 shared loads.", 1))

scans = [
    scan
    for tote in range(2)
    for n in range(20_000)
    for scan in hop(tote, "AB"[n % 2], 7200 * n, "BA"[n % 2], 7200 * n + 3600)
]
check("two totes that shuttle for years", scans, (" 20,000 shared loads.", 1), (" rode ", 40_000))

scans = hop("a", "A", 0, "B", 9000) + hop("b", "A", 0, "B", 9000)
for n in range(50_000):
    scans += [(f"lost{n}", n, "A", "departed"), (n, n, "A", "departed"), (n, 200_000, "A", "delivered")]
check("vans that never stop leaving", scans, ("on the way out of A", 50_000), ("it left on L1", 1801))

# Loads run all month among ten hubs. One also runs between two islands, which no hub leads to.
scans = [
    scan
    for n in range(5000)
    for twin in "ab"
    for scan in hop(f"{n}{twin}", n % 10, 500 * n, (n + 1 + n // 10 % 9) % 10, 500 * n + 9000)
]
scans += hop("ferry1", "Skye", 10_000, "Mull", 20_000) + hop("ferry2", "Skye", 10_000, "Mull", 20_000)
for n in range(1000):
    scans += [(f"stray{n}", 0, n % 10, "seen"), (f"stray{n}", 2_600_000, "Mull", "delivered")]
check("month-long gaps that nothing explains", scans, ("which no load explains", 1000))
