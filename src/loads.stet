// Discovers shared loads, from parcels that left together and arrived together.
import ./scans { Parcel, Scan }

// How far apart the scans at one end of a load may be.
pub type Window = Duration where it >= 0s, "can't be negative"

// The first and last of the scans at one end of a load.
pub data Span { first: Moment, last: Moment }

pub fn Span.has(self, time: Moment) -> Bool { @first <= time <= @last }

// Whether one more scan would leave the span within the window.
pub fn Span.admits(self, time: Moment, window: Window) -> Bool {
  max(@last, time) - min(@first, time) <= window
}

pub data Load {
  from: Text,
  to: Text,
  departure: Span,
  arrival: Span,
  witnesses: Set<Int>,  // the positions of the parcels that were scanned at both ends
} where @departure.last < @arrival.first

// The vehicle was still there for the last scan on, and had come by the first scan off.
pub fn Load.left(self) -> Moment { @departure.last }
pub fn Load.arrived(self) -> Moment { @arrival.first }

// Whether two scans in a row are the two ends of a trip.
pub fn is_hop(start: Scan, end: Scan) -> Bool {
  start.event is :departed
    and end.event is :arrived
    and start.place != end.place
    and start.time < end.time
}

// One parcel's trip between the two places of a lane.
data Hop { parcel: Int, left: Moment, arrived: Moment }

// Two scans in a row show the parcel leaving one place in the first span, and arriving at the other
// in the second.
spec fn made_trip(parcel: Parcel, from: Text, to: Text, departure: Span, arrival: Span) -> Bool {
  any i in 1..parcel.scans.size {
    start = parcel.scans[i - 1]
    end = parcel.scans[i]
    start.event is :departed
      and start.place == from
      and departure.first <= start.time <= departure.last
      and end.event is :arrived
      and end.place == to
      and arrival.first <= end.time <= arrival.last
  }
}

spec fn instant(time: Moment) -> Span { Span { first: time, last: time } }

// Two or more parcels left together and arrived together. The load left with the last of them and
// arrived with the first, so its times are those of real scans.
pub spec fn Load.is_revealed_by(self, parcels: [Parcel], window: Window) -> Bool {
  @witnesses.size >= 2
    and @from != @to
    and @departure.last - @departure.first <= window
    and @arrival.last - @arrival.first <= window
    and @departure.last < @arrival.first
    and (every witness in @witnesses {
      0 <= witness < parcels.size and made_trip(parcels[witness], @from, @to, @departure, @arrival)
    })
    and (any witness in @witnesses {
      made_trip(parcels[witness], @from, @to, instant(@departure.last), @arrival)
    })
    and any witness in @witnesses {
      made_trip(parcels[witness], @from, @to, @departure, instant(@arrival.first))
    }
}

spec fn Hop.was_scanned(self, parcels: [Parcel], from: Text, to: Text) -> Bool {
  from != to
    and 0 <= @parcel < parcels.size
    and made_trip(parcels[@parcel], from, to, instant(@left), instant(@arrived))
}

// No parcel has two hops at once, so none can be its own companion.
spec fn are_separate(hops: [Hop]) -> Bool {
  every j in 0..hops.size {
    every i in 0..j {
      hops[i].parcel != hops[j].parcel
        or hops[i].arrived <= hops[j].left
        or hops[j].arrived <= hops[i].left
    }
  }
}

spec fn is_part_of(part: [Hop], hops: [Hop]) -> Bool {
  are_separate(part) and every hop in part { hops.has(hop) }
}

spec fn are_together(hops: [Hop], window: Window) -> Bool {
  every a in hops {
    every b in hops {
      a.left - b.left <= window and a.arrived - b.arrived <= window and a.left < b.arrived
    }
  }
}

// Returns the loads in the order that they left.
pub fn discover(parcels: [Parcel], window: Window) -> List<Load> {
  claim every load in result { load.is_revealed_by(parcels, window) }

  var loads = List<Load>()
  for (from, to), hops in hops_by_lane(parcels) {
    for group in groups_in(hops, window) {
      load = Load {
        from,
        to,
        departure: span_of(group, hop => hop.left),
        arrival: span_of(group, hop => hop.arrived),
        witnesses: Set.of(group.map(hop => hop.parcel)),
      }

      prove every hop in group { hop.was_scanned(parcels, from, to) }
      prove group[0].parcel != group[1].parcel
      prove load.is_revealed_by(parcels, window)
      loads.push(load)
    }
  }

  loads.sort_by(load => (load.left(), load.arrived(), load.from[..], load.to[..]))
  loads
}

fn hops_by_lane(parcels: [Parcel]) -> Map<(Text, Text), List<Hop>> {
  claim every lane, hops in result {
    are_separate(hops) and every hop in hops { hop.was_scanned(parcels, lane.0, lane.1) }
  }

  var lanes = Map<(Text, Text), List<Hop>>()
  for position, parcel in parcels {
    for i in 1..parcel.scans.size {
      invariant every _, hops in lanes {
        every hop in hops {
          hop.parcel < position
            or (hop.parcel == position and hop.arrived <= parcel.scans[i - 1].time)
        }
      }

      start = parcel.scans[i - 1]
      end = parcel.scans[i]
      if is_hop(start, end) {
        hop = Hop { parcel: position, left: start.time, arrived: end.time }
        lanes.get_or_insert((start.place, end.place), []).push(hop)
      }
    }
  }

  lanes
}

// Cuts a lane's hops at their longest pauses, until each part could be one vehicle. Fixed time
// slots would cut through the middle of a load, and chaining near scans would make a busy lane's
// whole day into one.
fn groups_in(hops: [Hop], window: Window) -> List<List<Hop>> {
  proved require are_separate(hops)
  claim every group in result {
    group.size >= 2 and is_part_of(group, hops) and are_together(group, window)
  }

  var groups = List<List<Hop>>(), pending: List<List<Hop>> = [copy hops]
  while pending.pop() is some(group) {
    invariant every part in pending { is_part_of(part, hops) }

    if group.size < 2 { continue }
    if traveled_together(group, window) {
      groups.push(group)
    } else {
      pending.append(cut_at_longest_pause(group))
    }
  }

  grouped = Set.of(groups.flat_map(group => copy group))
  groups + gather(hops.filter(hop => not grouped.has(hop)), window)
}

// A cut can part two hops that were together, and leave both alone. So each such hop, in the order
// that they left, joins the first group of the others that it fits.
fn gather(alone: [Hop], window: Window) -> List<List<Hop>> {
  proved require are_separate(alone)
  claim every group in result {
    group.size >= 2 and is_part_of(group, alone) and are_together(group, window)
  }

  hops = alone.sorted_by(hop => hop.left)
  var groups = List<List<Hop>>()
  for at, hop in hops {
    invariant every group in groups { is_part_of(group, hops[..at]) }
    invariant every group in groups { group.size == 1 or are_together(group, window) }

    recent = groups.partition_point(group => hop.left - group[0].left > window)
    fitting = groups[recent..].find_where(group => {
      // The first test only saves copying most of the groups.
      -window <= hop.arrived - group[0].arrived <= window
        and traveled_together(group + [hop], window)
    })

    if fitting is some(i) { groups[recent + i].push(hop) } else { groups.push([hop]) }
  }

  groups.filter(group => group.size >= 2)
}

fn traveled_together(hops: [Hop], window: Window) -> Bool {
  claim result == are_together(hops, window)

  departure = span_of(hops, hop => hop.left)
  arrival = span_of(hops, hop => hop.arrived)
  departure.last - departure.first <= window
    and arrival.last - arrival.first <= window
    and departure.last < arrival.first
}

fn span_of(hops: [Hop], time_of: fn(Hop) -> Moment) -> Span {
  require hops.size > 0
  claim every hop in hops { result.first <= time_of(hop) <= result.last }
  claim any hop in hops { time_of(hop) == result.first }
  claim any hop in hops { time_of(hop) == result.last }

  var first = time_of(hops[0]), last = first
  for hop in hops {
    first = min(first, time_of(hop))
    last = max(last, time_of(hop))
  }

  Span { first, last }
}

// The pause may be among the departures or among the arrivals.
fn cut_at_longest_pause(hops: [Hop]) -> List<List<Hop>> {
  proved require are_separate(hops)
  claim every part in result { is_part_of(part, hops) }

  by_departure = hops.sorted_by(hop => hop.left)
  by_arrival = hops.sorted_by(hop => hop.arrived)
  departure = longest_pause(by_departure.map(hop => hop.left))
  arrival = longest_pause(by_arrival.map(hop => hop.arrived))
  if departure.length >= arrival.length {
    [copy by_departure[..departure.before], copy by_departure[departure.before..]]
  } else {
    [copy by_arrival[..arrival.before], copy by_arrival[arrival.before..]]
  }
}

data Pause { length: Duration, before: Int }

// Of equal pauses this takes the one nearest the middle, so a regular timetable is cut in halves.
fn longest_pause(times: [Moment]) -> Pause {
  pauses =
    List.filled_by(times.size - 1, i => Pause { length: times[i + 1] - times[i], before: i + 1 })
  pauses.max_by(pause => (pause.length, -(2 * pause.before - times.size).abs()))
    else panic("a group that's cut has two hops")
}
