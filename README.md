# Parcels That Traveled Together

Rebuilds parcel journeys from patchy carrier scans, with no truck manifests. Parcels that left
together and arrived together reveal a shared load. Those loads then explain other parcels' missed
scans, and show where a parcel that has gone quiet dropped out.

## Running it

    stet release -o out/parcels
    out/parcels examples/scans.csv
    out/parcels examples/scans.csv --only search --now 2027-01-08T09:00:00Z
    out/parcels examples/scans.csv --parcel P3

It prints the loads, each parcel's journey, and a search list with the most overdue parcel first.
These are parts of the first report, which is in [examples/report.txt](examples/report.txt):

    P3
      2027-01-04 07:10  seen       Leeds
                        INFERRED   L1 Leeds -> Derby, 2027-01-04 08:07 to 10:30
                        INFERRED   L2 Derby -> Bristol, 2027-01-04 14:05 to 17:21
      2027-01-04 17:21  arrived    Bristol
      2027-01-06 09:15  delivered  Bristol

    P4: 1d 15h overdue, left behind
      Look        at Derby
      Last scan   arrived Derby, 2027-01-04 10:36
      Last load   L1 Leeds -> Derby, which arrived 2027-01-04 10:30
      Companions  3 of 4 scanned farther along
                  3 next appeared at Bristol, from 2027-01-04 17:15

| Option | Default | Meaning |
|-|-|-|
| `--window TIME` | `30m` | How far apart the scans at one end of a load may be |
| `--quiet-after TIME` | `24h` | How long an undelivered parcel may go unscanned before it's listed |
| `--now WHEN` | the latest scan | The present time, which can't be before the latest scan |
| `--only PART` | | Print just `loads`, `journeys` or `search` |
| `--parcel ID` | | Print just what concerns this parcel. It can be repeated |

It exits with 1 for bad scans, 2 for a bad option or a file that it can't read, and 3 for lost output.

## The scans
A CSV file, or `-` for standard input, with these columns and its rows in any order:

    parcel,time,place,event
    P1,2027-01-04T08:00:00Z,Leeds,departed

A time is in RFC 3339, with its zone. An event is `departed` (onto a vehicle), `arrived` (off one),
`delivered`, or `seen` for any other scan, such as a drop-off or a sort.

## Reading the report
| Between two scans | Meaning |
|-|-|
| `rode` | It was scanned onto and off a shared load |
| `INFERRED` | A shared load fits its scans. The line says so if other loads fit too |
| `moved` | It was scanned out of one place and into another, in no shared load |
| `gap` | It turned up somewhere else, and no chain of loads leads there |

| On the search list | Meaning | Overdue since |
|-|-|-|
| `left behind` | It hasn't moved on, and more than half of its companions have been scanned farther along | The scan that made them more than half, or the load's arrival if it was never scanned off |
| `not scanned off its load` | It left with a load, which has arrived but is mostly no farther along | The load's arrival |
| `quiet` | It has moved on, its companions don't tell, or it has none | Its last scan, plus `--quiet-after` |

A parcel has moved on if any scan after its last leg, scanned or inferred, is a departure, a
delivery, or at a place other than that leg's destination. That holds even if it's back there now,
as after a failed delivery. Just arriving or being seen there again isn't moving on.

## What's proved, and what's only tested
These are proved of the journeys and the search list, for any scans that have been read:
- A journey has each of its parcel's scans, in order of time, and no others.
- No two legs of a journey overlap, so no parcel rides in two loads at once.
- No scan of a parcel falls in the middle of one of its legs. A leg starts where the scan or leg
  before it puts the parcel, and ends where the next one does.
- A leg is marked as inferred unless the parcel's own departure and arrival scans are its two ends.
- A parcel is called left behind only if another parcel, which was scanned or inferred on its last
  load, has a real scan from farther along.
- A listed parcel that has moved on since its last leg is called `quiet`, never left behind, and is
  due at its last scan plus `--quiet-after`.
- Each quiet parcel is on the search list once, no other is, and the earliest due comes first.

The rest is only tested: reading the CSV, discovering loads, finding a chain that fits and choosing
the likeliest, that a leg's places and times are its load's, picking a journey's legs out of its
steps, deciding that a parcel is quiet, the due time of one that hasn't moved on, that such a parcel
is left behind once more than half are farther along, and the printing, labels included. That each
load and leg arrives after it leaves is checked at run time.

One test simulates a carrier with 20,000 parcels, hides 15% of the scans, and holds the printed
report against the real manifests. There, over 99.9% of the inferred legs with no rival are the real
truck, over 80% of those with rivals are, and the search list names the right place for over 95% of
the lost parcels on it. Another 200 parcels there go out on the van three times and come back, and
none is called left behind. That run takes under a second. Real scans may be messier.
