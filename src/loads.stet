// Discovers shared loads, from parcels that left together and arrived together.
import ./scans { Parcel, Scan }

// How far apart the scans at one end of a load may be.
pub type Window = Duration where it >= 0s, "can't be negative"

// The first and last of the scans at one end of a load.
pub data Span { first: Moment, last: Moment }

pub fn Span.has(self, time: Moment) -> Bool { @first <= time <= @last }

// Whether one more scan would leave the span within the window.
pub fn Span.admits(self, time: Moment, window: Window) -> Bool {
  max(@last, time) - min(@first, time) <= window
}

pub data Load {
  from: Text,
  to: Text,
  departure: Span,
  arrival: Span,
  witnesses: Set<Int>,  // the positions of the parcels that were scanned at both ends
} where @departure.last < @arrival.first

// The vehicle was still there for the last scan on, and had come by the first scan off.
pub fn Load.left(self) -> Moment { @departure.last }
pub fn Load.arrived(self) -> Moment { @arrival.first }

// Whether two scans in a row are the two ends of a trip.
pub fn is_hop(start: Scan, end: Scan) -> Bool {
  start.event is :departed
    and end.event is :arrived
    and start.place != end.place
    and start.time < end.time
}

// One parcel's trip between the two places of a lane.
data Hop { parcel: Int, left: Moment, arrived: Moment }

// Returns the loads in the order that they left.
pub fn discover(parcels: [Parcel], window: Window) -> List<Load> {
  var loads = List<Load>()
  for (from, to), hops in hops_by_lane(parcels) {
    for group in groups_in(hops, window) {
      loads.push(Load {
        from,
        to,
        departure: span_of(group, hop => hop.left),
        arrival: span_of(group, hop => hop.arrived),
        witnesses: Set.of(group.map(hop => hop.parcel)),
      })
    }
  }

  loads.sort_by(load => (load.left(), load.arrived(), load.from[..], load.to[..]))
  loads
}

fn hops_by_lane(parcels: [Parcel]) -> Map<(Text, Text), List<Hop>> {
  var lanes = Map<(Text, Text), List<Hop>>()
  for position, parcel in parcels {
    for i in 1..parcel.scans.size {
      start = parcel.scans[i - 1]
      end = parcel.scans[i]
      if is_hop(start, end) {
        hop = Hop { parcel: position, left: start.time, arrived: end.time }
        lanes.get_or_insert((start.place, end.place), []).push(hop)
      }
    }
  }

  lanes
}

// Cuts a lane's hops at their longest pauses, until each part could be one vehicle. Fixed time
// slots would cut through the middle of a load, and chaining near scans would make a busy lane's
// whole day into one.
fn groups_in(hops: [Hop], window: Window) -> List<List<Hop>> {
  var groups = List<List<Hop>>(), pending: List<List<Hop>> = [copy hops]
  while pending.pop() is some(group) {
    if group.size < 2 { continue }
    if traveled_together(group, window) {
      groups.push(group)
    } else {
      pending.append(cut_at_longest_pause(group))
    }
  }

  groups
}

fn traveled_together(hops: [Hop], window: Window) -> Bool {
  departure = span_of(hops, hop => hop.left)
  arrival = span_of(hops, hop => hop.arrived)
  departure.last - departure.first <= window
    and arrival.last - arrival.first <= window
    and departure.last < arrival.first
}

fn span_of(hops: [Hop], time_of: fn(Hop) -> Moment) -> Span {
  require hops.size > 0

  var first = time_of(hops[0]), last = first
  for hop in hops {
    first = min(first, time_of(hop))
    last = max(last, time_of(hop))
  }

  Span { first, last }
}

// The pause may be among the departures or among the arrivals.
fn cut_at_longest_pause(hops: [Hop]) -> List<List<Hop>> {
  by_departure = hops.sorted_by(hop => hop.left)
  by_arrival = hops.sorted_by(hop => hop.arrived)
  departure = longest_pause(by_departure.map(hop => hop.left))
  arrival = longest_pause(by_arrival.map(hop => hop.arrived))
  if departure.length >= arrival.length {
    [copy by_departure[..departure.before], copy by_departure[departure.before..]]
  } else {
    [copy by_arrival[..arrival.before], copy by_arrival[arrival.before..]]
  }
}

data Pause { length: Duration, before: Int }

// Of equal pauses this takes the one nearest the middle, so a regular timetable is cut in halves.
fn longest_pause(times: [Moment]) -> Pause {
  pauses =
    List.filled_by(times.size - 1, i => Pause { length: times[i + 1] - times[i], before: i + 1 })
  pauses.max_by(pause => (pause.length, -(2 * pause.before - times.size).abs()))
    else panic("a group that's cut has two hops")
}
