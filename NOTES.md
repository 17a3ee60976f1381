# Notes

## Open questions about the spec
None.

## Rules that must always hold
1. A journey shows every real scan of its parcel, in order and as it was recorded. No leg
   contradicts a scan, and no scan falls in the middle of one.
2. An inferred leg is always labeled as inferred.
3. No parcel rides in two loads at once.
4. The parcels that reveal a load really did leave together and arrive together. Two parcels that
   did so are never both shown in no load.
5. A parcel is called left behind only after more than half of its companions have been scanned
   farther along. It's never called that if it has moved on since its last load, if it may have left
   on a van, or if its last leg fits other loads too.
6. Every parcel that has gone quiet is on the search list, with the most overdue first. Each parcel
   on that list is in the sheets exactly once, and no other is.
7. A search made before the parcel could have been there never rules a place out. A sweep is a
   search too. "Could have been there" means the earliest times that README.md gives.
8. The search log changes no load, journey or search list entry.
9. A sweep never takes a parcel out of `Found`.
10. What an ignored column holds never changes the report, so long as the file is valid CSV.

## Other rules that a user would notice

### Options and files
- If an option other than `--searches` or `--parcel` is repeated, its last value is used.
- A header that has one of the four columns twice stops the run.
- The separator is the first of comma, semicolon, tab and bar that gives the header each of its four
  columns once. If none does, the refusal is worded by the one that gives it the most.
- Parcel ids are compared exactly, after trimming.
- Places that differ only in case are one place. Of its spellings in the scans, the last in byte
  order is printed. So `Derby` beats `DERBY`, and `aNNEX` beats `Annex`.
- An exact repeat of a scan counts once. A parcel's scans at one instant are taken in the order
  arrived, seen, departed, delivered. If they name different places, all are shown, and a leg agrees
  with the one beside it. So a `seen` scan at the very instant of a departure comes before it, and
  isn't its gate scan. Nor is one at the instant of an arrival.
- A file with a header and no scans gets just the line of counts, whichever part is asked for.

### Loads
- Trips on one lane that don't all fit in the window are split at their longest pause. Those that
  this leaves alone are then taken in the order that they left, and each joins the first group of
  the others that it fits.
- A load that leaves with a bigger one, and arrives with a bigger one that connects to it, is taken
  to be parcels that missed their scans at a hub. It's dropped, and their legs are inferred. So
  is one that leaves and arrives with a single bigger load on its own lane. That holds even if it
  was a real direct load, and it isn't shown as a rival. But it stands if any of its parcels doesn't
  fit the bigger loads that are kept.
- Loads are numbered in the order that they left, so their numbers can change when the file does.

### Journeys
- Journeys are in order of their parcels' ids.
- A gap is explained all the way from one scan to the next, or not at all. The chain with the fewest
  legs wins, then the one with the most parcels from this parcel's loads before and after, and then
  the earliest. "Other loads fit too" counts only chains that are as short, and is said of every leg
  of the chain. No round trip is inferred between two scans at one place.
- "Earliest" is judged from the end: the last load that left first, and then the load before it that
  arrived first, and so on. Of two that arrived at once, it's the one that a search outward from the
  gap's start comes to first.
- A first scan that's an arrival is put on a load that arrived with it. A last scan that's a
  departure is put on a load that left with it, but only once the parcel is quiet.

### The search list
- Equally overdue parcels are in order of their ids.
- A parcel that's scanned again after its delivery can go quiet again.
- A parcel that comes back in a shared load has a new last load, and is judged by that alone.
- A companion that's shown in one load twice counts by its first leg there that doesn't say "other
  loads fit too". A scan back at an earlier stop of its journey counts as farther along.
- The lines under `Companions` are in order of their counts, with the largest first, then of their
  times, and then of their places. If a `delivered` line and a `next appeared` line tie in all
  three, the one that counts the companion with the first id comes first.
- There's an `Or` line for each load that a parcel could have left on and wasn't put on, in order of
  their numbers.

### The search log
- A bad row stops the run even if its parcel is unknown, or the sheets aren't printed. A log that
  isn't UTF-8 has a bad row.
- Times in the log are compared exactly, though the report shows only minutes.
- "First by name" ignores case, so of equally late `found` rows, `annex` comes before `Derby`.
- Of equally late `found` rows, only the one that's taken is judged. If a `missing` row undoes it,
  the parcel isn't found. A `missing` row does that even if it's too early to rule its place out.
- If equally late `found` rows spell one place in several ways, and no scan names it, the spelling
  that's last in byte order is printed, as for the scans.
- A `swept` row's parcel is blank if it's only spaces. The header still needs the `parcel` column.
- A sweep of a place that no scan names does nothing, but its row has to be a good one.
- Once a `missing` row has undone a find, sweeps count for that parcel as for any other, even those
  made while it was found.
