# Reviews

## 2027-01-07, of c60ed00

### What was tried
- The 23 examples and the 8 ticket cases, which all match.
- 4,000 random networks with missed scans and random logs. None panicked, shuffling and doubling the
  rows changed nothing, and rule 9 held. The sheets matched a separate model of README.md's rules.
- Years 1 to 9999, extreme options, control characters, 3,000 random CSV layouts, a file that's cut
  short, doubled or linked, and the program piped into itself.
- 213,000 simulated parcels with windows of 5m, 30m and 4h (7 to 16 s), and single huge loads.
- The gaps that README.md and NOTES.md name. Those that could hurt are under "For the owner".

### Bugs
**1. The search list takes minutes when one big load goes quiet.** The input is one flight of small
parcels that's held at customs for a day:

    python3 -c "
    print('parcel,time,place,event')
    for n in range(50_000):
        print(f'P{n},2027-01-04T08:00:00Z,Hong Kong,departed')
        print(f'P{n},2027-01-04T20:00:00Z,Stansted,arrived')" > held.csv
    tmp/main held.csv --now 2027-01-05T20:01:00Z --parcel P1

It should take seconds at most. The same file takes 0.2 s with `--now` a minute earlier, before the
parcels are quiet, and the ticket plans for 200,000 parcels. It took 122 s, though only one parcel
was asked for, and the whole search list took 146 s. A load of 5,000 took 0.5 s, 10,000 took 3 s,
and 20,000 took 11 s. The answer for P1 was right.

**2. A good file is refused because of commas in a column that should be ignored.** This is minor,
since it's rare and the run stops with a message.

    parcel;time;place;event;to (name, street, town, county, postcode, country)
    P1;2027-01-04T08:00:00Z;Leeds;seen;J Smith, 1 High St, York, Yorks, YO1 1AA, UK

It should report 1 parcel and 1 scan, since NOTES.md allows semicolons and says that other columns
are ignored. It exited with 1 and `line 1: the header has no column called parcel`, which is untrue.
Without the country, the file is read. A file separated by bars was refused in the same way.

### For the owner
Each of these was seen. None is counted as a bug, since it follows a written rule or an owner could
want it, but each could hurt a user. The P parcels are those of examples/scans.csv.

1. **A sweep can rule out a place that the parcel couldn't have reached.** Add a scan of P4 as
   `seen` at Derby on 01-05 at 09:00, and sweep Bristol at 09:01. P4 is `not at Bristol`, a
   three-hour trip away, since its companions got there the day before. With a miss at Derby too, it
   has `Nowhere left to look`. This follows README.md's earliest times, but not the plain words of
   rule 12.
2. **The open question in NOTES.md is still open.** A sweep of Derby on 01-04 at 09:00 leaves P5,
   which left Leeds at 08:10, on Derby's sheet. The ticket's words would rule Derby out. What the
   program does is the safer choice.
3. **One mistyped year takes a lost parcel off its sheet, with no warning.**
   - A sweep of Exeter in 2072 puts P6 under `Nowhere left to look`. Its line shows no date.
   - A `found` row in 2072 keeps P4 under `Found`, despite a miss there in 2027.
   - A scan of P4 in 2072 takes P4 off the search list, and lists every other undelivered parcel.
     The real present is then refused as `--now`.
4. **A parcel can be called left behind by a truck that it was never on, with no doubt shown.** Say
   that x is last scanned leaving Leeds with parcels that reach Derby and go on. It's `left behind`,
   and looked for at Derby first, in each of these cases:
   - It really left on a van that delivered nothing else.
   - One other parcel left with it and arrived alone at York. York isn't among x's places.
   - Two others left with it on a direct truck to Bristol, and arrived with three that went through
     Derby. The direct load is dropped, and those two are shown as going through Derby as well.
5. **Going back counts as farther along.** Three parcels ride from Leeds to Derby, and two are
   returned and delivered at Leeds. The third is `left behind`, with `2 of 2 scanned farther along`.
6. **A mistyped log row is ignored without a word.** A `found` row for `p4` and a sweep of `Derbi`
   change nothing, so Derby is searched again.
7. **A find can be lost in a tie.** P4 is `found` at Derby and at Bristol at 10:00, and `missing` at
   Bristol at 11:00. It's no longer under `Found`, though nothing contradicts the find at Derby.
8. **Turkish capitals make two places of one.** A parcel leaving `İZMİR` and one leaving `İzmir`
   reveal no load, though places are said to match in any case.
