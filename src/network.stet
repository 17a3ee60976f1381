// The discovered loads, indexed like a timetable. A load's id is its position in `loads`.
import ./loads { Load, Window, is_hop }
import ./scans { Scan }
import ./timeline { Leg }

pub type Network {
  pub readonly loads: List<Load>,
  pub readonly window: Window,
  departures: Map<Text, List<Int>>,  // by place, in the order that they left
  arrivals: Map<Text, List<Int>>,    // by place, in the order that they arrived
}

pub fn Network.new(take loads: List<Load>, window: Window) -> Network {
  ids = List.filled_by(loads.size, id => id)
  departures = ids.sorted_by(id => loads[id].left()).group_by(id => copy loads[id].from)
  arrivals = ids.sorted_by(id => loads[id].arrived()).group_by(id => copy loads[id].to)
  Network { loads, window, departures, arrivals }
}

// The loads that left a place between two times, inclusive.
pub fn Network.leaving(self, place: Str, earliest: Moment, latest: Moment) -> List<Int> {
  ids = @departures.get(place) else return []
  in_period(ids, earliest, latest, id => @loads[id].left())
}

// The loads that arrived at a place between two times, inclusive.
pub fn Network.arriving(self, place: Str, earliest: Moment, latest: Moment) -> List<Int> {
  ids = @arrivals.get(place) else return []
  in_period(ids, earliest, latest, id => @loads[id].arrived())
}

fn in_period(
  ids: [Int],
  earliest: Moment,
  latest: Moment,
  time_of: fn(Int) -> Moment,
) -> List<Int> {
  later = ids[ids.partition_point(id => time_of(id) < earliest)..]
  copy later[..later.partition_point(id => time_of(id) <= latest)]
}

// A ride in a load, at the load's own times.
pub fn Network.leg(self, id: Int) -> Leg {
  load = @loads[id]
  Leg {
    load: id,
    from: load.from,
    to: load.to,
    left: load.left(),
    arrived: load.arrived(),
    basis: :inferred(has_rivals: false),
  }
}

pub fn Network.shared_witnesses(self, a: Int, b: Int) -> Int {
  (fewer, more) = if @loads[a].witnesses.size < @loads[b].witnesses.size { (a, b) } else { (b, a) }
  @loads[fewer].witnesses.count(parcel => @loads[more].witnesses.has(parcel))
}

// The load, if any, that these two scans of a parcel helped to reveal.
pub fn Network.witnessed(self, parcel: Int, start: Scan, end: Scan) -> Int? {
  claim if result is not none { is_hop(start, end) }

  if not is_hop(start, end) { return none }
  for id in @leaving(start.place, start.time, start.time + @window) {
    load = @loads[id]
    at_both_ends =
      load.departure.has(start.time) and load.to == end.place and load.arrival.has(end.time)
    if at_both_ends and load.witnesses.has(parcel) { return id }
  }

  none
}
