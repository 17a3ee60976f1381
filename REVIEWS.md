# Reviews

## 2027-01-07, of c60ed00

### What was tried
- The 23 examples and the 8 ticket cases, which all match.
- 4,000 random networks with missed scans and random logs. None panicked, shuffling and doubling the
  rows changed nothing, and rule 9 held. The sheets matched a separate model of README.md's rules.
- Years 1 to 9999, extreme options, control characters, 3,000 random CSV layouts, a file that's cut
  short, doubled or linked, and the program piped into itself.
- 213,000 simulated parcels with windows of 5m, 30m and 4h (7 to 16 s), and single huge loads.
- The gaps that README.md and NOTES.md name. Those that could hurt are under "For the owner".

### Bugs
**1. The search list takes minutes when one big load goes quiet.** The input is one flight of small
parcels that's held at customs for a day:

    python3 -c "
    print('parcel,time,place,event')
    for n in range(50_000):
        print(f'P{n},2027-01-04T08:00:00Z,Hong Kong,departed')
        print(f'P{n},2027-01-04T20:00:00Z,Stansted,arrived')" > held.csv
    tmp/main held.csv --now 2027-01-05T20:01:00Z --parcel P1

It should take seconds at most. The same file takes 0.2 s with `--now` a minute earlier, before the
parcels are quiet, and the ticket plans for 200,000 parcels. It took 122 s, though only one parcel
was asked for, and the whole search list took 146 s. A load of 5,000 took 0.5 s, 10,000 took 3 s,
and 20,000 took 11 s. The answer for P1 was right.

**2. A good file is refused because of commas in a column that should be ignored.** This is minor,
since it's rare and the run stops with a message.

    parcel;time;place;event;to (name, street, town, county, postcode, country)
    P1;2027-01-04T08:00:00Z;Leeds;seen;J Smith, 1 High St, York, Yorks, YO1 1AA, UK

It should report 1 parcel and 1 scan, since NOTES.md allows semicolons and says that other columns
are ignored. It exited with 1 and `line 1: the header has no column called parcel`, which is untrue.
Without the country, the file is read. A file separated by bars was refused in the same way.

### For the owner
Each of these was seen. None is counted as a bug, since it follows a written rule or an owner could
want it, but each could hurt a user. The P parcels are those of examples/scans.csv.

1. **A sweep can rule out a place that the parcel couldn't have reached.** Add a scan of P4 as
   `seen` at Derby on 01-05 at 09:00, and sweep Bristol at 09:01. P4 is `not at Bristol`, a
   three-hour trip away, since its companions got there the day before. With a miss at Derby too, it
   has `Nowhere left to look`. This follows README.md's earliest times, but not the plain words of
   rule 12.
2. **The open question in NOTES.md is still open.** A sweep of Derby on 01-04 at 09:00 leaves P5,
   which left Leeds at 08:10, on Derby's sheet. The ticket's words would rule Derby out. What the
   program does is the safer choice.
3. **One mistyped year takes a lost parcel off its sheet, with no warning.**
   - A sweep of Exeter in 2072 puts P6 under `Nowhere left to look`. Its line shows no date.
   - A `found` row in 2072 keeps P4 under `Found`, despite a miss there in 2027.
   - A scan of P4 in 2072 takes P4 off the search list, and lists every other undelivered parcel.
     The real present is then refused as `--now`.
4. **A parcel can be called left behind by a truck that it was never on, with no doubt shown.** Say
   that x is last scanned leaving Leeds with parcels that reach Derby and go on. It's `left behind`,
   and looked for at Derby first, in each of these cases:
   - It really left on a van that delivered nothing else.
   - One other parcel left with it and arrived alone at York. York isn't among x's places.
   - Two others left with it on a direct truck to Bristol, and arrived with three that went through
     Derby. The direct load is dropped, and those two are shown as going through Derby as well.
5. **Going back counts as farther along.** Three parcels ride from Leeds to Derby, and two are
   returned and delivered at Leeds. The third is `left behind`, with `2 of 2 scanned farther along`.
6. **A mistyped log row is ignored without a word.** A `found` row for `p4` and a sweep of `Derbi`
   change nothing, so Derby is searched again.
7. **A find can be lost in a tie.** P4 is `found` at Derby and at Bristol at 10:00, and `missing` at
   Bristol at 11:00. It's no longer under `Found`, though nothing contradicts the find at Derby.
8. **Turkish capitals make two places of one.** A parcel leaving `İZMİR` and one leaving `İzmir`
   reveal no load, though places are said to match in any case.

## 2027-01-07, of 9780c1e
This is a second review of the same code, so the bugs and cases above still stand.

### What was tried
- 12,000 random networks, against a separate model that takes the printed loads and tries every
  chain. The inferred legs, their rivals, the vans, the `Or` lines and where companions next
  appeared all matched, and no run panicked.
- 200,000 parcels in other shapes: 12 to 1,000 depots, big loads with missed scans, parcels that are
  scanned only at their two ends, and a delivery address for each. Also 10,000 `--parcel` options.
- Repeated and oddly written options, a pipe that stalls at either end, and logs with a byte-order
  mark, tabs, CR line ends, blank lines, stray quotes and notes of several lines.
- Extra scans beside a departure or an arrival, tight connections, and trucks still on the road.

### Bugs
No parcel is quiet in the inputs of the first two, so they aren't the slow search list above.

**1. Explaining gaps takes minutes in a network with many depots.** Here 1,000 depots each send and
get one truck a day through a hub, and most parcels are scanned only at drop-off and delivery.

    python3 -c "
    print('parcel,time,place,event')
    for d in range(1000):
        for day in 4, 5, 6:
            for p in 'AB':
                for s in (f'08:00:00Z,D{d},departed', '11:00:00Z,Hub,arrived',
                          '14:00:00Z,Hub,departed', f'17:00:00Z,D{(d + 1) % 1000},arrived'):
                    print(f'{p}{d}-{day},2027-01-0{day}T{s}')
    for n in range(194_000):
        print(f'P{n},2027-01-04T07:00:00Z,D{n % 1000},seen')
        print(f'P{n},2027-01-06T19:00:00Z,D{(n + 7) % 1000},delivered')" > hub.csv
    tmp/main hub.csv --only journeys --parcel P0

It should take seconds. The ticket plans for 200,000 parcels, each gap takes only two legs, and as
many parcels among 24 depots took 6 s. It took 232 s, and P0's journey was right. A simulated
carrier with 1,000 depots, 20 hubs and 200,000 parcels took 159 s. There, 30% of the parcels were
scanned only at their two ends, and the rest missed 30% of their scans on the way.

**2. Missed scans on a big load take minutes.** Here one parcel in five misses one departure scan.

    python3 -c "
    print('parcel,time,place,event')
    S = ['02:00:00Z,Shenzhen,departed', '05:00:00Z,Hong Kong,arrived',
         '08:00:00Z,Hong Kong,departed', '20:00:00Z,Stansted,arrived']
    for n in range(200_000):
        for i, s in enumerate(S):
            if (i, n % 5) != (2, 0): print(f'P{n},2027-01-04T{s}')" > flight.csv
    tmp/main flight.csv --parcel P0

It should take seconds, since there are only two loads, and with no scan missed it takes 1 s. It
took 87 s, and P0's journey was right. 50,000 parcels took 4 s, and 100,000 took 18 s. With a third
leg, and 15% of all scans missed at random, 50,000 took 19 s and 200,000 took 505 s.

**3. A good comma-separated log is refused because of semicolons in a note.** This is minor. It's
like bug 2 above, but the file has the usual separator and a plain header, and the note is quoted.

    parcel,time,place,result,notes
    P4,2027-01-06T10:00:00Z,Derby,found,"cage 1; no
    cage 2; no
    cage 3; yes"

As `--searches` for examples/scans.csv, it should put P4 under `Found`, since NOTES.md says that
other columns are ignored. It exited with 1 and
`search log: line 1: the header has no column called parcel`. Such a note with colons is read.

**4. The wrong spelling of a found place is printed.** This is trivial. Log P4 as `found` at both
`Annex` and `aNNEX`, at 2027-01-06T10:00:00Z. NOTES.md says that the spelling with the most lower
case is printed, which is `Annex`. It printed `P4: at aNNEX`.

### For the owner
As above, each was seen, none is counted as a bug, and the P parcels are those of
examples/scans.csv. All times are on 01-04.

1. **A `seen` scan just before an arrival hides a load.** Three parcels depart Leeds at 08:00, are
   `seen` at Derby at 10:29, as by a gate scanner, and arrive there at 10:30. The report has
   `0 shared loads`, and a `gap` for each. This follows the word "next" in README.md's rule for
   loads, but not the plain words of rule 9. Given to P4 alone, that scan takes it off L1, and it
   goes from `left behind` to `quiet`.
2. **A `seen` scan just after a departure ends the search early.** Add P5 as `seen` at Leeds at
   08:10:05, five seconds after it departed. It has no load and no `Or` line, so Derby isn't among
   its places, and one miss at Leeds puts it under `Nowhere left to look`.
3. **A second `--searches` drops the first without a word.** With examples/searches.csv and then
   another depot's log, P4 is back on Derby's sheet, though the first log says that it was found.
4. **Ditto marks lose a row of the log.** If two rows in a row end with a lone `"` in an ignored
   column, CSV takes the second row as quoted text. P4's `found` row was lost so, with no warning.
5. **Parcels on a truck that's still on the road can hide one that's left behind.** Add two parcels
   that depart Leeds at 08:05 on a three-day haul. Both are put on L1 with no doubt shown, and sent
   to Derby's sheet. They count as companions too, so neither P4 nor P5 is `left behind` any more,
   and P4 falls below them on the list.
6. **A parcel can be put on a load that's shown as leaving before the parcel got there.** Add x,
   which arrives at Derby at 14:20 and departs at 14:28. It's put on L2, which the table of loads
   says left at 14:05, and it's `left behind` and looked for at Bristol first. Its own leg starts at
   14:28, so rule 3 holds for the journey, but the two parts of the report disagree.
7. **Delivery addresses flood the search list.** If a delivery's place is the customer's address,
   each companion gets its own `1 delivered at` line. With 200,000 parcels in a day among 12 depots,
   1,508 entries took 5.4 million lines (358 MB), and the longest had over 4,800.
