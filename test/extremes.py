#!/usr/bin/env python3
"""Runs the built program on large inputs of awkward shapes, which a slow design would hang on."""
from harness import expect_counts, rows_of, run, scans_csv, trip


def check(title, rows, *expected):
    report, took = run("-", input=scans_csv(rows))
    print(f"{title}: {took:.1f}s")
    expect_counts(title, report, expected)


rows = [row for n in range(10_000) for row in rows_of(n, trip("A", n % 600, "B", 9000 + n % 700))]
rows += [(n, 200_000, "C", "delivered") for n in range(6000)]
check("one huge load", rows, (" 1 shared load.", 1), ("overdue, left behind", 4000))

rows = [row for n in range(50_000) for row in rows_of(n, trip("A", 7 * n, "B", 7 * n + 9000))]
check("a lane that never pauses", rows, (" rode ", 50_000))

rows = [row for n in range(30_000) for row in rows_of(n, trip("A", 0, "B", 9000 + 1900 * n))]
check("all leave together, and each arrives alone", rows, (" 0 shared loads.", 1))

rows = [
    row
    for tote in range(2)
    for n in range(20_000)
    for row in rows_of(tote, trip("AB"[n % 2], 7200 * n, "BA"[n % 2], 7200 * n + 3600))
]
check("two totes that shuttle for years", rows, (" 20,000 shared loads.", 1), (" rode ", 40_000))

truck = trip("A", 0, "B", 9000)
rows = rows_of("a", truck) + rows_of("b", truck)
for n in range(50_000):
    rows += [(f"lost{n}", n, "A", "departed"), (n, n, "A", "departed"), (n, 200_000, "A", "delivered")]
check("vans that never stop leaving", rows, ("on the way out of A", 50_000), ("it left on L1", 1801))

# Loads run all month among ten hubs. One also runs between two islands, which no hub leads to.
rows = [
    row
    for n in range(5000)
    for twin in "ab"
    for row in rows_of(f"{n}{twin}", trip(n % 10, 500 * n, (n + 1 + n // 10 % 9) % 10, 500 * n + 9000))
]
ferry = trip("Skye", 10_000, "Mull", 20_000)
rows += rows_of("ferry1", ferry) + rows_of("ferry2", ferry)
for n in range(1000):
    rows += [(f"stray{n}", 0, n % 10, "seen"), (f"stray{n}", 2_600_000, "Mull", "delivered")]
check("month-long gaps that nothing explains", rows, ("which no load explains", 1000))
