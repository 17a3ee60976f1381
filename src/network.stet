// The discovered loads, indexed like a timetable. A load's id is its position in `loads`.
import ./loads { Load, Window, is_hop }
import ./scans { Scan }

pub type Network {
  pub readonly loads: List<Load>,
  pub readonly window: Window,
  departures: Map<Text, List<Int>>,  // by place, in the order that they left
}

pub fn Network.new(take loads: List<Load>, window: Window) -> Network {
  ids = List.filled_by(loads.size, id => id)
  departures = ids.sorted_by(id => loads[id].left()).group_by(id => copy loads[id].from)
  Network { loads, window, departures }
}

// The loads that left a place between two times, inclusive.
pub fn Network.leaving(self, place: Str, earliest: Moment, latest: Moment) -> List<Int> {
  ids = @departures.get(place) else return []
  later = ids[ids.partition_point(id => @loads[id].left() < earliest)..]
  copy later[..later.partition_point(id => @loads[id].left() <= latest)]
}

// The load, if any, that these two scans of a parcel helped to reveal.
pub fn Network.witnessed(self, parcel: Int, start: Scan, end: Scan) -> Int? {
  if not is_hop(start, end) { return none }
  for id in @leaving(start.place, start.time, start.time + @window) {
    load = @loads[id]
    if load.witnesses.has(parcel) and load.departure.first <= start.time { return id }
  }

  none
}
