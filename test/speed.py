#!/usr/bin/env python3
"""Times whole reports for big loads and for many depots, against one for 200,000 parcels that have
nothing to explain."""
import bisect
import functools
import random

from harness import DAY, HOUR, expect_counts, rows_of, run, scans_csv, stamp, trip, write

rng = random.Random(1)


def report_on(parcels, *options):
    """Each parcel is a list of scans. Returns the report, and the time that it took."""
    rows = (row for n, scans in enumerate(parcels) for row in rows_of(f"P{n}", scans))
    write("scans.csv", scans_csv(rows))
    return run("scans.csv", *options)


def check(title, parcels, *expected, options=()):
    report, took = report_on(parcels, *options)
    print(f"{title}: {took:.1f}s, against {plain:.1f}s", flush=True)
    expect_counts(title, report, expected)
    assert took < 4 * plain + 1, title


def patchy(scans, missed, spread):
    """Some of the scans are missed, and the others are up to `spread` late."""
    kept = [scan for scan in scans if rng.random() >= missed] or scans[:1]
    return [(at + int(spread * rng.random()), place, event) for at, place, event in kept]


ROAD = trip("Shenzhen", 2 * HOUR, "Hong Kong", 5 * HOUR)
FLIGHT = trip("Hong Kong", 8 * HOUR, "Stansted", 20 * HOUR)
_, plain = report_on([ROAD + FLIGHT] * 200_000)

check(
    "a big load that has gone quiet",
    [FLIGHT] * 50_000,
    ("0h 1m overdue, quiet", 50_000),
    ("0 of 49999 scanned farther along", 50_000),
    options=["--now", stamp(DAY + 20 * HOUR + 60)],
)

check(
    "every fifth parcel on a big load misses a scan",
    [ROAD + (FLIGHT if n % 5 else FLIGHT[1:]) for n in range(200_000)],
    ("INFERRED   L2 Hong Kong -> Stansted, 2027-01-04 08:00 to 20:00\n", 40_000),
)

# Whatever becomes of a big load's parcels, most of them are quiet by the next week.
ENDINGS = [
    [],
    [(21 * HOUR, "Stansted", "departed")],
    [(22 * HOUR, "Customs", "seen")],
    trip("Stansted", 23 * HOUR, "Leeds", 28 * HOUR),
    [(40 * HOUR, "York", "delivered")],
]
for title, spread in [("in one window", 1500), ("over several windows", 5400)]:
    check(
        f"big loads with missed scans, filled {title}",
        [patchy(ROAD + FLIGHT + rng.choice(ENDINGS), 0.15, spread) for _ in range(150_000)],
        ("150,000 parcels", 1),
        options=["--now", stamp(7 * DAY)],
    )

through_hub = [
    trip(f"D{n}", day + 8 * HOUR, "Hub", day + 11 * HOUR)
    + trip("Hub", day + 14 * HOUR, f"D{(n + 1) % 1000}", day + 17 * HOUR)
    for n in range(1000)
    for day in range(0, 3 * DAY, DAY)
]
ends_only = [
    [(7 * HOUR, f"D{n % 1000}", "seen"), (2 * DAY + 19 * HOUR, f"D{(n + 7) % 1000}", "delivered")]
    for n in range(194_000)
]
check("1,000 depots and a hub", 2 * through_hub + ends_only, ("(other loads fit too)", 2 * 194_000))


def carrier(tiers, scanned):
    """Each of 1,000 depots is under a hub in each tier, and the top hubs are all joined. Each lane
    has a truck a day, at its own hour, with two fully scanned parcels. The other parcels get this
    share of their scans on the way, and one in five goes faster than any truck could take it."""

    def stops(origin, destination):
        up = [f"D{origin}"] + [f"H{size}-{origin % size}" for size in tiers]
        down = [f"D{destination}"] + [f"H{size}-{destination % size}" for size in tiers]
        top = next((at for at in range(len(up)) if up[at] == down[at]), len(up))
        return up[: top + 1] + down[:top][::-1]

    @functools.cache
    def trucks(lane):
        hour, length = rng.randrange(DAY), rng.randrange(HOUR, 4 * HOUR)
        starts = [day * DAY + hour + rng.randrange(HOUR) for day in range(8)]
        trips = [trip(lane[0], at, lane[1], at + length) for at in starts]
        parcels.extend(2 * trips)
        return starts, trips

    parcels = []
    while len(parcels) < 150_000:
        route = stops(*rng.sample(range(1000), 2))
        dropped = now = rng.randrange(2 * DAY)
        doors = []
        for lane in zip(route, route[1:]):
            starts, trips = trucks(lane)
            doors += trips[bisect.bisect(starts, now)]
            now = doors[-1][0]
        if rng.random() < 0.2:
            doors, now = [], rng.randrange(dropped, now)
        ends = [(dropped, route[0], "seen"), (now + rng.randrange(HOUR, DAY), route[-1], "delivered")]
        parcels.append(ends + [scan for scan in doors if rng.random() < scanned])
    return parcels


for tiers, scanned in [([1], 0.4), ([2], 0), ([20], 0.3), ([50, 1], 0.1)]:
    title = f"1,000 depots under {tiers} hubs, with {scanned:.0%} of the scans on the way"
    check(title, carrier(tiers, scanned))

# A parcel that left the hub on a truck that nothing revealed fits a round trip to any other depot.
revealed = [scans[at : at + 2] for scans in through_hub for at in (0, 2) if rng.random() < 0.9]
via_hub = [[*ends, (rng.randrange(3) * DAY + 14 * HOUR, "Hub", "departed")] for ends in ends_only]
check("trucks that nothing revealed", 2 * revealed + via_hub[:50_000] + ends_only[50_000:])
