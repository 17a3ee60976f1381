# Parcels That Traveled Together

This command is for a shipping team that has a carrier's scans of its parcels, but no truck
manifests. It rebuilds each parcel's journey, and says where to look for those that have gone quiet.

Parcels that left together and arrived together reveal a shared load. Those loads then explain other
parcels' missed scans, and show where a quiet parcel dropped out.

## Running it
Build the command once, from this folder:

    stet release -o out/parcels

Then give it a CSV file of scans. [examples/scans.csv](examples/scans.csv) starts like this:

    parcel,time,place,event
    P1,2027-01-04T08:00:00Z,Leeds,departed
    P2,2027-01-04T08:04:00Z,Leeds,departed
    P3,2027-01-04T07:10:00Z,Leeds,seen

It prints the loads, each parcel's journey, and a search list with the most overdue parcel first.
This run asks about two of the six parcels. The whole report is in
[examples/report.txt](examples/report.txt).

    $ out/parcels examples/scans.csv --parcel P3 --parcel P4
    6 parcels, 17 scans, 2 shared loads. Times are in UTC.

    LOADS
    Load  From   Left              To       Arrived           Scanned
    L1    Leeds  2027-01-04 08:07  Derby    2027-01-04 10:30        3
    L2    Derby  2027-01-04 14:05  Bristol  2027-01-04 17:15        2

    JOURNEYS
    P3
      2027-01-04 07:10  seen       Leeds
                        INFERRED   L1 Leeds -> Derby, 2027-01-04 08:07 to 10:30
                        INFERRED   L2 Derby -> Bristol, 2027-01-04 14:05 to 17:21
      2027-01-04 17:21  arrived    Bristol
      2027-01-06 09:15  delivered  Bristol

    P4
      2027-01-04 08:07  departed   Leeds
                        rode       L1 Leeds -> Derby
      2027-01-04 10:36  arrived    Derby

    SEARCH LIST as of 2027-01-06 09:15, most overdue first
    P4: 1d 15h overdue, left behind
      Look        at Derby
      Last scan   arrived Derby, 2027-01-04 10:36
      Last load   L1 Leeds -> Derby, which arrived 2027-01-04 10:30
      Companions  3 of 4 scanned farther along
                  3 next appeared at Bristol, from 2027-01-04 17:15

P3 missed three scans on its way to Bristol, and the two loads fill that gap. P4 came off its truck
at Derby, and most of its companions went on without it, so Derby is the place to look.

### The scans
The file needs the columns `parcel`, `time`, `place` and `event`, and its rows may be in any order.
Give `-` in place of its name to read standard input. Columns are found by name in any case, and
others are ignored. One bad row stops the run, and its line is named.

A time is in RFC 3339, with its zone. An event is `departed` (onto a vehicle), `arrived` (off one),
`delivered`, or `seen` for any other scan, such as a drop-off or a sort. A carrier's own codes have
to be mapped to those four first.

### Options
| Option | Default | Meaning |
|-|-|-|
| `--window TIME` | `30m` | How far apart the scans at one end of a load may be, and a gate scan from its departure or arrival |
| `--quiet-after TIME` | `24h` | How long an undelivered parcel may go unscanned before it's listed |
| `--now WHEN` | the latest scan | The present time, which can't be before the latest scan |
| `--searches FILE` | | A log of searches, or `-` for standard input. The report then ends with the search sheets. It may be given only once |
| `--only PART` | | Print just `loads`, `journeys`, `search` or `sheets` |
| `--parcel ID` | | Print just what concerns this parcel. It can be repeated |

Set `--window` to the time that a truck takes to load, or it will show as several loads that rival
each other.

The command exits with 1 for bad scans or a bad log. It exits with 2 for a bad option, a file that
it can't read or `-` for both files, and with 3 if its output was lost.

## Reading the report

### Loads
A load takes two or more parcels that were scanned out of one place and next into another. Their
scans are within `--window` at each end, and all left before any arrived. The load left with the
last of them, and arrived with the first. The `Scanned` column counts those parcels.

### Journeys
A journey shows each of its parcel's scans, and how the parcel got from one place to the next. A
ride in a load is called a leg.

| Between two scans | Meaning |
|-|-|
| `rode` | It was scanned onto and off a shared load |
| `INFERRED` | A shared load fits its scans. The line says so if other loads fit too |
| `moved` | It was scanned out of one place and into another, in no shared load |
| `gap` | It turned up somewhere else, and no chain of loads leads there |

### The search list
A parcel is listed when its last scan is older than `--quiet-after`, and isn't a delivery.

| On the search list | Meaning | Overdue since |
|-|-|-|
| `left behind` | It hasn't moved on, no other load fits its last leg, and more than half of its companions have been scanned farther along | The scan that made them more than half, or the load's arrival if it was never scanned off |
| `not scanned off its load` | It left with a load, which has arrived. That load is mostly no farther along, or other loads fit too | The load's arrival |
| `quiet` | It has moved on, it came off one of several loads that fit, its companions don't tell, or it has none | Its last scan, plus `--quiet-after` |

A parcel has moved on if any scan after its last leg, scanned or inferred, is a departure, a
delivery, or at a place other than that leg's destination. That holds even if it's back there now,
as after a failed delivery. Just arriving or being seen there again isn't moving on.

If a parcel's last leg says `(other loads fit too)`, so does its `Last load` line.

A parcel's companions are the others on its last load, scanned or inferred, apart from those whose
own leg in that load says `(other loads fit too)`. Those count in neither number on the `Companions`
line, nor in where companions next appeared, nor toward a due time.

A companion is farther along once it has come off that load, and is delivered anywhere or scanned
anywhere but the load's two ends. So one that's sent back and delivered where it started counts too.

### Vans
A van left with a departure scan if some other parcel departed from that place within `--window` of
it, before or after, inclusive, and that parcel's next scan is a delivery, anywhere, with no leg
between the two. A last scan that a van left with is put on no load. The journey ends there, and the
parcel is `quiet`, with its earlier last load, if any. Its entry ends with an `Or` line for each
load that it could have left on.

### Gate scans
A `seen` scan counts as a departure if it follows a `departed` scan at the same place by at most
`--window`, inclusive. It counts as an arrival if it precedes an `arrived` scan at the same place by
at most that. Only that parcel's `seen` scans at that place may lie between the two, and the time is
measured from the real `departed` or `arrived` scan.

Loads, legs, vans, the search list and the sheets are as if such a gate scan had that event, and
"departure" and "arrival" include it everywhere else on this page. So a leg runs from the last such
departure to the first such arrival. A gate scan keeps its position in the journey, and is printed
as `seen` everywhere.

## Searching for the parcels

### A day's round
Print the sheets, which sort the search list by where to look:

    $ out/parcels examples/scans.csv --only sheets
    6 parcels, 17 scans, 2 shared loads. Times are in UTC.

    SEARCH SHEETS as of 2027-01-06 09:15
    Look at Derby: 2 parcels
      P5: 1d 22h overdue, left behind; departed Leeds, 2027-01-04 08:10
      P4: 1d 15h overdue, left behind; arrived Derby, 2027-01-04 10:36

    Look at Exeter: 1 parcel
      P6: 3h 15m overdue, quiet; seen Exeter, 2027-01-05 06:00

Log each search, as in [examples/searches.csv](examples/searches.csv):

    parcel,time,place,result
    P5,2027-01-06T10:00:00Z,Derby,missing
    P4,2027-01-06T10:05:00Z,Derby,found
    P6,2027-01-06T11:30:00Z,Exeter,missing

Then print the sheets again. Keep adding to the same log from day to day.

    $ out/parcels examples/scans.csv --only sheets --searches examples/searches.csv
    6 parcels, 17 scans, 2 shared loads. Times are in UTC.

    SEARCH SHEETS as of 2027-01-06 09:15
    Look at Leeds: 1 parcel
      P5: 1d 22h overdue, left behind; departed Leeds, 2027-01-04 08:10; not at Derby

    Nowhere left to look: 1 parcel
      P6: 3h 15m overdue, quiet; seen Exeter, 2027-01-05 06:00; not at Exeter

    Found: 1 parcel
      P4: at Derby, 2027-01-06 10:05

If a depot searches its whole building, log one `swept` row with no parcel, and a `found` row for
whatever turned up, as in [examples/sweep.csv](examples/sweep.csv):

    parcel,time,place,result
    ,2027-01-06T14:00:00Z,Derby,swept
    P4,2027-01-06T14:00:00Z,Derby,found

The sweep also counts for parcels that join the search list later, if they were last scanned before
it.

    $ out/parcels examples/scans.csv --only sheets --searches examples/sweep.csv
    6 parcels, 17 scans, 2 shared loads. Times are in UTC.

    SEARCH SHEETS as of 2027-01-06 09:15
    Look at Leeds: 1 parcel
      P5: 1d 22h overdue, left behind; departed Leeds, 2027-01-04 08:10; not at Derby

    Look at Exeter: 1 parcel
      P6: 3h 15m overdue, quiet; seen Exeter, 2027-01-05 06:00

    Found: 1 parcel
      P4: at Derby, 2027-01-06 14:00

### Which sheet a parcel is on
Each parcel on the search list has these places, in this order:

| Place | Earliest time |
|-|-|
| The destination of the load that its journey ends on, if any | That load's arrival |
| The place of its last scan | |
| The destination of each `Or` load | That load's arrival |
| Unless it has moved on, the place on each `next appeared` line | That line's time |

A place that comes up twice keeps its first position and its latest time. A found parcel goes under
`Found`. Any other goes on the sheet of its first place that isn't ruled out, or else under
`Nowhere left to look`. Each group keeps the search list's order, and the places come in the order
of their first parcels.

### The search log
The log is read like the scans, with the columns `parcel`, `time`, `place` and `result`. A result is
`missing` (looked for there in vain), `found` or `swept` (all of the place was searched), in any
case. A `swept` row's parcel has to be blank, and no other row's may be.
- A row counts only if it's later than its parcel's last scan, so a new scan starts the search
  afresh. Rows for parcels that aren't listed are ignored. Rows after the present count, and don't
  move it.
- A `missing` row rules out its place, unless it's before that place's earliest time.
- A `swept` row rules out its place for each parcel that has that place and was last scanned before
  the sweep. It too doesn't count if it's before the place's earliest time, as when the parcel's
  truck was still on its way there. It adds no place, and takes no parcel out of `Found`.
- A parcel is found if its latest `found` row, at any place, has no `missing` row at that place at
  the same time or later. Of equally late `found` rows, the place that's first by name is taken.
  Otherwise `found` rows have no effect.
- Places match in any case. They're printed as the scans spell them, or as the row does if no scan
  names them.

## Limits
Some mistakes in the input pass with no warning.
- A mistyped year is taken as it's written. With no `--now`, a scan that's dated far ahead becomes
  the present, so it makes every other undelivered parcel quiet until its row is mended. The search
  list's heading shows the time that was used. In the log, such a row can keep a lost parcel off its
  sheet.
- A mistyped id or place in the log is accepted, so the search that was meant isn't counted.
- Two ditto marks (a lone `"`) in an ignored column can swallow a row, since CSV takes all that's
  between them as quoted text.
- Turkish capitals make two places of one, so `İZMİR` doesn't match `İzmir`.

The scans don't show all that happened, so the report can be wrong in these ways.
- A truck isn't known until it arrives. So a quiet parcel on a truck that's still on the road can be
  put on another load. It then counts as a companion there, and can hide one that's left behind.
- The scans can't always tell a van from a truck. A parcel that really left on a truck is only
  `quiet` if a van left beside it, so follow its `Or` lines too. And if no other parcel on a van was
  scanned out and then delivered, that van goes unseen. A parcel that's lost on it can still be put
  on a truck, and called `left behind`.
- The scans can't always tell a gate from a parcel left on the dock. One that's scanned out, stays
  behind and is seen there within `--window` is taken to have left. If it goes quiet, it can be put
  on a truck, and looked for first where that truck went.
- A `next appeared` place can be ruled out from the time that the companions got there, even if the
  parcel couldn't have got there by then.

Customers' addresses as places flood the search list, since each address that a companion was
delivered at gets a line of its own.

## What's proved
The compiler proves these for any scans that have been read, in any run that prints a report. They
say that the loads and legs that were found fit the scans. They don't say that any are found, or
that an inferred leg is the truck that the parcel was really on.

**Gate scans**
- A scan counts as a departure or an arrival just when it was recorded as one, or the rule above
  makes it one. One that fits both halves of the rule counts as a departure. Each keeps its time,
  its place and its recorded event.

**Loads**
- A load has two or more different parcels that were scanned out of one place and next into the
  other. Their scans are within `--window` at each end, and all left before any arrived.
- It left with the last of them, and arrived with the first.

**Journeys**
- A journey has each of its parcel's scans, in order of time, and no others.
- No two legs of a journey overlap, so no parcel rides in two loads at once.
- No scan of a parcel falls in the middle of one of its legs. A leg starts where the scan or leg
  before it puts the parcel, and ends where the next one does.
- A leg runs between its load's two places. Its times are the load's, or else those of the parcel's
  own departure or arrival scan, which is then within `--window` of the load's scans.
- A leg is marked as inferred unless the parcel's own departure and arrival scans are its two ends,
  and the parcel is one of those that revealed its load.
- A journey ends at its last scan if a van left with that scan.

The search for a chain of loads isn't proved. What's said here of its legs holds because each chain
that it finds is checked, on every call. That each load and leg arrives after it leaves is also
checked at run time.

**The search list**
- A parcel is listed just when its last scan is older than `--quiet-after`, and isn't a delivery.
  Each is listed once, with the most overdue first. That holds too of those that `--parcel` keeps.
- A listed parcel is left behind just when it hasn't moved on, its last leg isn't marked as fitting
  other loads too, and more than half of its companions have a real scan from farther along. That
  the right legs get that mark is only tested.
- A listed parcel whose last scan a van left with is always called `quiet`.
- Each parcel's status, and the time that it's overdue since, are as in the table above. That time
  is never in the future.
- A listed parcel's last load is that of its journey's last leg. The counts of its companions, and
  of those that are farther along, are right.

**The sheets**, for any log that has been read
- Each parcel on the search list is in the sheets exactly once, and no other is.
- A parcel is under `Found` just when the rule above says so, with the row that the rule takes. Any
  other is on the sheet of one of its places that isn't ruled out, or under `Nowhere left to look`
  if all are.
- For a parcel that isn't found, one of its places is ruled out just when it was searched after
  the parcel's last scan, and not before that place's earliest time. A search is a sweep, or a
  `missing` row for that parcel. No other place is ruled out.
- Sweeps take no parcel out of `Found`, and put none in.
- The log changes no load, journey or search list entry. It only adds to the end of the report.

These take a parcel's places and earliest times from what the search list found for it: its `Or`
loads, its `next appeared` lines, and whether it has moved on. That the sheets are given the right
ones is only tested.

**What's printed**
- Each leg of a printed journey has a line that starts with `INFERRED` if it's inferred, or with
  `rode` if it isn't, and then its load's number. On the search list, a last load that's inferred is
  labeled too. No name of a place can remove a label or break its line.
- A parcel's line in the sheets has no line feed or other ASCII control character inside it.

## What's only tested
- Reading the scans, the log and the options is only tested. So are matching places in any case,
  taking the present from `--now` or the latest scan, and which parts and parcels `--only` and
  `--parcel` choose.
- Ignored columns make no difference, whatever they hold, and a second log is refused.
- Gate scans are judged by the `--window` that was given, and are printed as `seen`.
- Of two parcels that left and arrived together, at least one is in a load. The other may be left
  out, if it doesn't fit the rest of that load.
- Tests cover how a lane is split into loads, and which loads are dropped as missed scans at a hub.
  Each parcel that revealed a load is shown as riding it, or has inferred legs if it was dropped.
- A chain of loads is found whenever one fits, and it's the likeliest. That, how ties fall, and when
  other loads fit too are held against a model that tries every chain.
- A quiet parcel's last departure is put on a load that fits it whenever no van left with it.
- Tests cover where to look, the places where companions next appeared, and the other loads that a
  parcel may have left on.
- A parcel's sheet is the first of its places that's left. That, and the order of the sheets, of
  their parcels and of the places that are ruled out, are held against a slow model.
- The rest of the printing is only tested. That includes the table of loads, the scans' lines, the
  sheets, places, times, counts, the words for the statuses, `(other loads fit too)`, and that lines
  and entries come out in the order that was proved.
- It isn't proved that the program never panics. Tests give it damaged files, extreme times and very
  large inputs.

## How well it does
One test simulates a carrier with 20,000 parcels, hides 15% of the scans, and holds the printed
report against the real manifests. That run takes under a second.
- Over 99.9% of the inferred legs with no rival are the real truck, and over 80% of those with
  rivals are.
- The search list names the right place for over 95% of the lost parcels on it. A team that follows
  the sheets, and logs its searches until no sheet is left, finds over 95% of them.
- Another 200 parcels go out on the van three times and come back, and none is called left behind.
- A further 100 are lost on vans. Each is looked for on the way out of its depot, if its van
  delivered any other parcel.

Real scans may be messier, and thinner traffic does worse. With 3,000 parcels on the same trucks,
99% of the legs with no rival are right, and about two thirds of those with rivals.

A report on 200,000 parcels takes one to three seconds, even if they're all on one load or among
1,000 depots. It can take about ten if tens of thousands of them each fit a thousand chains, as when
they left a hub on trucks that nothing revealed. A log of 100,000 rows, or of 10,000 sweeps, adds
little to that.

## Changing it
[NOTES.md](NOTES.md) has the rules that must always hold, and the finer ones that this page leaves
out. Check a change with `stet prove --thorough`, and then `stet test --thorough --scripts`.

| In src/ | What it does |
|-|-|
| main, options | They read the command line and the files, and choose the exit code |
| evidence | It runs the steps below in order, and puts the report together |
| rows, scans, search_log | They read the CSV, and mark the gate scans |
| loads, real_loads | They discover the loads, and drop the false ones |
| network, timetable | They index the loads by place and time |
| chains, choice, routes | They find the chains that fit a gap, choose one, and make its legs |
| timeline, journeys, vans | They rebuild each parcel's journey |
| search, companions | They judge each quiet parcel, and tally where its load's parcels went |
| search_rules | It states the search list's rules for the proofs, apart from that code |
| sheets | It sorts the search list by where to look |
| report | It words each part of the report |

A module's tests are beside it. Those in src/main.tests and src/end_to_end/ run the whole command on
a simulated machine. The scripts in test/ run the built program: carrier.py simulates the carrier,
and speed.py, extremes.py and large_log.py time large inputs.
