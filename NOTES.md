# Notes

## Open questions about the spec
None.

## Rules that must always hold
1. A journey shows every real scan of its parcel, in order.
2. An inferred leg is always labeled as inferred.
3. An inferred leg never contradicts a real scan.
4. No parcel rides in two loads at once.
5. A parcel is called left behind only after more than half of its companions have been scanned
   farther along.
6. The parcels that reveal a load really did leave together and arrive together.
7. Every parcel that has gone quiet is on the search list, with the most overdue first.
8. A parcel that has moved on since its last load is never called left behind.
9. Two parcels that left together and arrived together are never both shown in no load.
10. A parcel that may have left on a van, or whose last leg fits other loads too, is never called
    left behind.
11. Every parcel on the search list is in the sheets exactly once, and no other is.
12. A search made before the parcel could have been there never rules a place out. A sweep is a
    search too. "Could have been there" means the earliest times that README.md gives.
13. The search log changes no load, journey or search list entry.
14. A sweep never takes a parcel out of `Found`.
15. A log with no sweeps gives the report that its `missing` and `found` rows always gave.
16. What an ignored column holds never changes the report, so long as the file is valid CSV.
17. No scan falls in the middle of a leg, and every scan is shown as it was recorded.
18. Scans with no gate scan among them give the report that they always gave, down to ties and
    "other loads fit too".

## Other rules that a user would notice
- Scans are read from CSV, with four events. A carrier's own codes have to be mapped to those first.
- By default, "together" is within 30 minutes, and "quiet" is after 24 hours.
- Columns are found by name in any case, and others are ignored. One bad row stops the run, and its
  line is named. So does a header that has one of the four columns twice.
- The separator is the first of comma, semicolon, tab and bar that gives the header each of its four
  columns once. If none does, the refusal is worded by the one that gives it the most.
- Places that differ only in case are one place. Parcel ids are compared exactly, after trimming.
- An exact repeat of a scan counts once. A parcel's scans at one instant are taken in the order
  arrived, seen, departed, delivered. If they name different places, all are shown, and a leg agrees
  with the one beside it. So a `seen` scan at the very instant of a departure comes before it, and
  isn't its gate scan. Nor is one at the instant of an arrival.
- A load takes two parcels that were scanned at both ends, and the last of them left before the
  first arrived. It left at its last departure scan, and arrived at its first arrival scan.
- Trips on one lane that don't all fit in the window are split at their longest pause. Those that
  this leaves alone are then taken in the order that they left, and each joins the first group of
  the others that it fits.
- A load that leaves with a bigger one, and arrives with a bigger one that connects to it, is taken
  to be parcels that missed their scans at a hub. It's dropped, and their legs are inferred. So
  is one that leaves and arrives with a single bigger load on its own lane. That holds even if it
  was a real direct load, and it isn't shown as a rival. But it stands if any of its parcels doesn't
  fit the bigger loads that are kept.
- A gap is explained all the way from one scan to the next, or not at all. The chain with the fewest
  legs wins, then the one with the most parcels from this parcel's loads before and after, and then
  the earliest. "Other loads fit too" counts only chains that are as short, and is said of every leg
  of the chain. No round trip is inferred between two scans at one place.
- "Earliest" is judged from the end: the last load that left first, and then the load before it that
  arrived first, and so on. Of two that arrived at once, it's the one that a search outward from the
  gap's start comes to first.
- A first scan that's an arrival is put on a load that arrived with it. A last scan that's a
  departure is put on a load that left with it, but only once the parcel is quiet, and only if no
  van left with it. The search list names each load that it could have left on and wasn't put on, in
  order of their numbers.
- On the search list, a parcel's companions are all the others on its last load, scanned or inferred,
  whose leg in it doesn't say "other loads fit too". One that's shown in that load twice counts by
  its first leg that doesn't.
- A companion is farther along once it has come off that load, and is delivered or scanned anywhere
  but the load's two ends. That includes a delivery at the load's origin, and a scan at an earlier
  stop.
- A parcel that comes back in a shared load has a new last load, and is judged by that alone.
- A parcel that's scanned again after its delivery can go quiet again.
- The present is the latest scan unless `--now` is given. A scan that's dated far ahead isn't
  refused, so it makes every other undelivered parcel quiet until its row is mended. The search
  list's heading shows the time that was used.
- Journeys, and equally overdue parcels, are in order of their ids. Loads are numbered in the order
  that they left, so their numbers can change when the file does.
- A file with a header and no scans gets just the line of counts, whichever part is asked for.
- The search log is read by the same rules as the scans. A bad row stops the run even if its parcel
  is unknown, or the sheets aren't printed. A log that isn't UTF-8 has a bad row.
- If an option other than `--searches` or `--parcel` is repeated, its last value is used.
- Times in the log are compared exactly, though the report shows only minutes.
- "First by name" ignores case, so of equally late `found` rows, `annex` comes before `Derby`.
- Of equally late `found` rows, only the one that's taken is judged. If a `missing` row undoes it,
  the parcel isn't found. A `missing` row does that even if it's too early to rule its place out.
- If equally late `found` rows spell one place in several ways, and no scan names it, the spelling
  with the most lower case is printed.
- A `swept` row's parcel is blank if it's only spaces. The header still needs the `parcel` column.
- A sweep of a place that no scan names does nothing, but its row has to be a good one.
- Once a `missing` row has undone a find, sweeps count for that parcel as for any other, even those
  made while it was found.
