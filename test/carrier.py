#!/usr/bin/env python3
"""Simulates a carrier whose manifests are known, hides 15% of its scans, and holds the built
program's printed report against what really happened. Pass a number for more parcels."""
import collections
import datetime
import random
import re
import sys

from harness import START, log_csv, run, scans_csv, write

PARCELS = int(sys.argv[1]) if len(sys.argv) > 1 else 20_000
DAY = 24 * 60  # All times here are in minutes, until they're written as rows.
END = 14 * DAY
HUBS = [f"Hub{n}" for n in range(4)]
HUB_OF = {f"Depot{n}": HUBS[n % 4] for n in range(24)}
rng = random.Random(1)

Truck = collections.namedtuple("Truck", "origin destination left arrived")
Scan = collections.namedtuple("Scan", "time event place")


def timetable():
    """Three trucks a day on each lane. They leave on the hour, so some leave side by side."""
    lanes = [(a, b) for a in HUBS for b in HUBS if a != b]
    lanes += [lane for depot, hub in HUB_OF.items() for lane in [(depot, hub), (hub, depot)]]
    trucks = {}
    for lane in lanes:
        first, length = rng.randrange(8) * 60, rng.randrange(60, 400)
        starts = [at + rng.randrange(10) for at in range(first, END + 5 * DAY, 8 * 60)]
        trucks[lane] = [Truck(*lane, at, at + length + rng.randrange(30)) for at in starts]
    return trucks


def ship(trucks):
    """Returns one parcel's scans, the trucks that it rode, and where it was lost, if it was."""
    origin, destination = rng.sample(sorted(HUB_OF), 2)
    stops = list(dict.fromkeys([origin, HUB_OF[origin], HUB_OF[destination], destination]))
    lost_at = rng.choice(stops[1:]) if rng.random() < 0.02 else None
    now = rng.randrange(END - DAY)
    scans, rode = [Scan(now, "seen", origin)], []
    for lane in zip(stops, stops[1:]):
        truck = next(truck for truck in trucks[lane] if truck.left > now + 60)
        rode.append(truck)
        now = truck.arrived + rng.randrange(20)
        doors = [Scan(truck.left - rng.randrange(20), "departed", lane[0]), Scan(now, "arrived", lane[1])]
        scans += [scan for scan in doors if rng.random() >= 0.15]
        if lane[1] == lost_at:
            break
    else:
        scans.append(Scan(now + rng.randrange(60, 600), "delivered", destination))
    return [scan for scan in scans if scan.time <= END], rode, lost_at


def fail_to_deliver(trucks):
    """Like ship, for a parcel that goes out on the van three times and then stays at its depot."""
    while True:
        (*scans, last), rode, _ = ship(trucks)
        if last.event == "delivered" and last.time + 3 * DAY <= END:
            break
    for out in range(last.time, last.time + 3 * DAY, DAY):
        scans += [Scan(out, "departed", last.place), Scan(out + 9 * 60, "seen", last.place)]
    return scans, rode, None


def van_round(trucks, is_lost):
    """Like ship, for a parcel that goes out on the next day's van, and may be lost on it. The
    vans' hour changes from day to day, so some leave beside a truck."""
    while True:
        (*scans, last), rode, _ = ship(trucks)
        if last.event == "delivered" and last.time + 3 * DAY <= END:
            break
    day = last.time // DAY + 1
    out = day * DAY + (6 + day % 8) * 60 - rng.randrange(20)
    scans.append(Scan(out, "departed", last.place))
    if not is_lost:
        scans.append(Scan(out + rng.randrange(60, 500), "delivered", last.place))
    return scans, rode, None


def minutes(stamp):
    return int((datetime.datetime.fromisoformat(stamp) - START).total_seconds()) // 60


def report_on(parcels):
    rows = [
        (name, 60 * scan.time, scan.place, scan.event)
        for name, (scans, _, _) in parcels.items()
        for scan in scans
    ]
    rng.shuffle(rows)
    write("scans.csv", scans_csv(rows))
    report, _ = run("scans.csv")
    journeys, leads = re.split(r"\nSEARCH LIST.*\n", report.split("\nJOURNEYS\n")[1])
    return [[block.splitlines() for block in part.split("\n\n")] for part in (journeys, leads)]


def read_step(line):
    """A scan, an inferred leg as a Truck, or for any other line its label."""
    if found := re.match(r" +INFERRED +L\d+ (\w+) -> (\w+), (\S+) (\S+) to (\S+ )?(\d\d:\d\d)", line):
        origin, destination, day, left, later_day, arrived = found.groups()
        times = minutes(f"{day} {left}"), minutes(f"{(later_day or day).strip()} {arrived}")
        return Truck(origin, destination, *times)
    if found := re.fullmatch(r"  (\S+ \S+)  (\w+) +(\w+)", line):
        return Scan(minutes(found[1]), found[2], found[3])
    return line.split()[0]


def check_journeys(journeys, parcels):
    assert [name for name, *_ in journeys] == sorted(parcels)
    counts = collections.Counter()
    for name, *lines in journeys:
        scans, rode, _ = parcels[name]
        steps = [read_step(line) for line in lines]
        assert [step for step in steps if isinstance(step, Scan)] == scans, name
        time, place = scans[0].time, scans[0].place
        for i, (line, step) in enumerate(zip(lines, steps)):
            if isinstance(step, Scan):
                assert time <= step.time and place in (step.place, None), name
                time, place = step.time, step.place
            elif isinstance(step, Truck):
                assert time <= step.left < step.arrived and place == step.origin, name
                time, place = step.arrived, step.destination
                is_true = any(truck[:2] == step[:2] and abs(truck.left - step.left) < 20 for truck in rode)
                kind = "doubted" if "other loads fit" in line else "inferred"
                counts[kind] += 1
                counts[f"{kind} rightly"] += is_true
            else:
                # Only a leg that's scanned at both ends goes without the label.
                if step == "rode":
                    assert (steps[i - 1].event, steps[i + 1].event) == ("departed", "arrived"), name
                counts[step] += 1
                place = None
    return counts


def check_search_list(leads, parcels):
    now = max(scans[-1].time for scans, _, _ in parcels.values())
    quiet = {
        name
        for name, (scans, _, _) in parcels.items()
        if scans[-1].event != "delivered" and now - scans[-1].time > DAY
    }
    assert sorted(lines[0].split(":")[0] for lines in leads) == sorted(quiet)
    counts, overdue = collections.Counter(), []
    for title, look, *rest in leads:
        name, amount, unit, status = re.fullmatch(r"(\w+): (\d+)(\w) \w+ overdue, (.*)", title).groups()
        overdue.append(int(amount) * (24 if unit == "d" else 1))
        lost_at = parcels[name][2]
        assert status == "quiet" or not name.startswith("Undelivered"), title
        has_rivals = any(line.endswith(" (other loads fit too)") for line in rest)
        assert status != "left behind" or not has_rivals, title
        counts[status] += 1
        counts[f"{status} and lost"] += lost_at is not None
        if lost_at:
            named = " ".join([look] + [line for line in rest if line.startswith("  Or ")])
            counts["lost"] += 1
            counts["lost with no rival"] += not has_rivals
            counts["lost and placed"] += lost_at in re.findall(r"\w+", named)
    assert overdue == sorted(overdue, reverse=True)
    return counts


def check_van_losses(leads, parcels):
    """A parcel that's lost on a van is looked for there, if that van delivered any other."""
    vans = {
        (scans[-2].place, scans[-2].time // DAY)
        for name, (scans, _, _) in parcels.items()
        if name.startswith("ByVan")
    }
    count = 0
    for title, look, *_ in leads:
        out = parcels[title.split(":")[0]][0][-1]
        if title.startswith("LostOnVan") and (out.place, out.time // DAY) in vans:
            assert title.endswith(", quiet") and look.endswith(f"on the way out of {out.place}"), title
            count += 1
    return count


def search_in_rounds(leads, parcels):
    """A team follows the sheets and logs what it finds, until no sheet is left. Returns how many
    lost parcels it found."""
    listed = sorted(lines[0].split(":")[0] for lines in leads)
    log, visited, found = [], set(), set()
    while True:
        report, _ = run("scans.csv", "--only", "sheets", "--searches", "-", input=log_csv(log))
        groups = {
            title.split(":")[0]: [line.split(":")[0].strip() for line in lines]
            for title, *lines in map(str.splitlines, re.split(r"SEARCH SHEETS.*\n", report)[1].split("\n\n"))
        }
        assert sorted(name for names in groups.values() for name in names) == listed
        assert set(groups.pop("Found", [])) == found
        groups.pop("Nowhere left to look", None)
        if not groups:
            return len(found)
        for title, names in groups.items():
            place = title.removeprefix("Look at ")
            for name in names:
                assert (name, place) not in visited, (name, place)
                visited.add((name, place))
                if parcels[name][2] == place:
                    found.add(name)
                log.append((name, 60 * (END + DAY), place, "found" if name in found else "missing"))


trucks = timetable()
parcels = {f"P{n}": ship(trucks) for n in range(PARCELS)}
parcels |= {f"Undelivered{n}": fail_to_deliver(trucks) for n in range(PARCELS // 100)}
parcels |= {f"ByVan{n}": van_round(trucks, is_lost=False) for n in range(PARCELS // 20)}
parcels |= {f"LostOnVan{n}": van_round(trucks, is_lost=True) for n in range(PARCELS // 200)}
journeys, leads = report_on(parcels)
legs, found = check_journeys(journeys, parcels), check_search_list(leads, parcels)
print(dict(legs), dict(found), sep="\n")
assert check_van_losses(leads, parcels) > 0

# Nearly every gap is explained, and a leg with no rival is nearly always the real truck.
assert legs["gap"] + legs["moved"] <= 0.01 * legs["inferred"]
assert legs["inferred rightly"] >= 0.999 * legs["inferred"]
assert legs["doubted rightly"] >= 0.8 * legs["doubted"]
assert found["left behind and lost"] >= 0.99 * found["left behind"]
assert found["left behind"] >= 0.95 * found["lost with no rival"] > 0

# About 2% of lost parcels missed both scans of their last truck, and so seem to be a stop back.
assert found["lost and placed"] >= 0.95 * found["lost"]

# The sheets lead to every lost parcel that the search list places, and perhaps to more.
recovered = search_in_rounds(leads, parcels)
print(f"{recovered} of {found['lost']} lost parcels were found by following the sheets")
assert recovered >= found["lost and placed"]
