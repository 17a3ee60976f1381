# Notes

## Open questions about the spec
- The spec gives no format for the scans. The program reads CSV with a parcel, a time, a place and
  an event. A carrier's own event codes have to be mapped to the four events first.
- How close in time is "together", and how long is "quiet"? The defaults are 30 minutes and 24
  hours, and both are options.
- How many companions have to be farther along before a parcel is left behind? A load splits up at
  a hub, so one isn't enough. The program asks for more than half.

## Rules that must always hold
1. A journey shows every real scan of its parcel, in order.
2. An inferred leg is always labeled as inferred.
3. An inferred leg never contradicts a real scan.
4. No parcel rides in two loads at once.
5. A parcel is called left behind only after its companions have been scanned farther along.
6. The parcels that reveal a load really did leave together and arrive together.
7. Every parcel that has gone quiet is on the search list, with the most overdue first.
