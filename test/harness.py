"""What the scripts share: writing CSV, and running and timing the built program.

A time is in seconds from START. A scan is a time, a place and an event. A row is a parcel, a time,
a place, and an event or a result."""
import datetime
import functools
import os
import resource
import subprocess

HOUR = 3600
DAY = 24 * HOUR
START = datetime.datetime(2027, 1, 4)


@functools.cache
def stamp(at):
    return f"{(START + datetime.timedelta(seconds=at)).isoformat()}Z"


def trip(origin, left, destination, arrived):
    return [(left, origin, "departed"), (arrived, destination, "arrived")]


def rows_of(parcel, scans):
    return [(parcel, *scan) for scan in scans]


def csv_text(last_column, rows):
    lines = [f"{parcel},{stamp(at)},{place},{word}" for parcel, at, place, word in rows]
    return "\n".join([f"parcel,time,place,{last_column}", *lines])


def scans_csv(rows):
    return csv_text("event", rows)


def log_csv(rows):
    return csv_text("result", rows)


def write(name, text):
    with open(name, "w") as file:
        file.write(text)


def run(*arguments, input=None):
    """Returns the report, and the processor time, which other scripts don't affect."""
    before = sum(resource.getrusage(resource.RUSAGE_CHILDREN)[:2])
    command = [os.environ["PROGRAM"], *arguments]
    report = subprocess.check_output(command, input=input, text=True, timeout=120)
    return report, sum(resource.getrusage(resource.RUSAGE_CHILDREN)[:2]) - before


def expect_counts(title, report, expected):
    """Each of `expected` is some text, and how many times the report should have it."""
    for text, count in expected:
        assert report.count(text) == count, (title, text, report.count(text))
