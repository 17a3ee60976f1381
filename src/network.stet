// The discovered loads, indexed like a timetable. A load's id is its position in `loads`.
import ./loads { Load, Span, Window, is_hop }
import ./scans { Event, Scan }
import ./timeline { Leg }
import ./timetable { Link, Timetable, mirror }

pub type Network {
  pub readonly loads: List<Load>,
  pub readonly window: Window,
  pub readonly places: Map<Text, Int>,  // their numbers in the timetables
  pub readonly onward: Timetable,
  pub readonly backward: Timetable,  // the same links, mirrored
  overlaps: List<Overlaps?>,         // by load
}
  claim every load in @loads {
    load.departure.last - load.departure.first <= @window
      and load.arrival.last - load.arrival.first <= @window
  }

// The leg runs between its load's two places. At each end it has the load's time, or else the time
// of one of these scans, which is within the window of all the load's own scans there.
pub spec fn Network.runs(self, leg: Leg, scans: [Scan]) -> Bool {
  load = @loads.get(leg.load) else return false
  leg.from == load.from
    and leg.to == load.to
    and leg.left < load.arrival.first
    and load.departure.last < leg.arrived
    and (leg.left == load.departure.last
      or (has_scan(scans, :departed, load.from, leg.left)
        and is_near(leg.left, load.departure, @window)))
    and (leg.arrived == load.arrival.first
      or (has_scan(scans, :arrived, load.to, leg.arrived)
        and is_near(leg.arrived, load.arrival, @window)))
}

spec fn has_scan(scans: [Scan], event: Event, place: Text, time: Moment) -> Bool {
  any scan in scans {
    scan.event == event and scan.place == place and scan.time == time
  }
}

spec fn is_near(time: Moment, span: Span, window: Window) -> Bool {
  time - span.first <= window and span.last - time <= window
}

pub fn Network.new(take loads: List<Load>, window: Window) -> Network {
  proved require every load in loads {
    load.departure.last - load.departure.first <= window
      and load.arrival.last - load.arrival.first <= window
  }

  names = Set.of(loads.flat_map(load => [copy load.from, copy load.to])).keys()
  places = Map.of_pairs(List.filled_by(names.size, number => (copy names[number], number)))
  links = List.filled_by(loads.size, id => {
    load = loads[id]
    Link {
      load: id,
      from: places[load.from],
      to: places[load.to],
      left: load.left(),
      arrived: load.arrived(),
    }
  })

  onward = Timetable(links)
  backward = Timetable(links.map(link => link.mirrored()))
  overlaps = overlaps_of(loads)
  Network { loads, window, places, onward, backward, overlaps }
}

// How many of one load's witnesses are in each load that has any of them.
type Overlaps = Map<Int, Int>

// Counting a big load's witnesses again for each gap would take minutes. A load is left out if its
// witnesses average more loads than there are of them, as with two totes that shuttle for years.
// Those are quicker to count when they're asked for.
fn overlaps_of(loads: [Load]) -> List<Overlaps?> {
  var loads_by_parcel = Map<Int, List<Int>>()
  for id, load in loads {
    for parcel in load.witnesses { loads_by_parcel.get_or_insert(parcel, []).push(id) }
  }

  loads.map(load => {
    size = load.witnesses.size
    if load.witnesses.keys().sum(parcel => loads_by_parcel[parcel].size) > size * size {
      return none
    }

    var overlaps: Overlaps = Map()
    for parcel in load.witnesses {
      for id in loads_by_parcel[parcel] { overlaps.increment(id) }
    }

    overlaps
  })
}

// The loads that left a place between two times, inclusive.
pub fn Network.leaving(self, place: Str, earliest: Moment, latest: Moment) -> List<Int> {
  from = @places.get(place) else return []
  @onward.leaving(from, Span { first: earliest, last: latest }).map(link => link.load)
}

// The loads that arrived at a place between two times, inclusive.
pub fn Network.arriving(self, place: Str, earliest: Moment, latest: Moment) -> List<Int> {
  to = @places.get(place) else return []
  @backward.leaving(to, Span { first: mirror(latest), last: mirror(earliest) })
    .map(link => link.load)
}

// Whether a load could be a parcel's next after this scan. One that was scanned onto a vehicle left
// right then, and any other may have waited.
pub fn Network.fits_after(self, id: Int, start: Scan) -> Bool {
  load = @loads[id]
  load.from == start.place
    and if start.event is :departed {
      load.departure.admits(start.time, @window) and start.time < load.arrived()
    } else {
      start.time <= load.left()
    }
}

// Whether a load could be a parcel's last before this scan, likewise.
pub fn Network.fits_before(self, id: Int, end: Scan) -> Bool {
  load = @loads[id]
  load.to == end.place
    and if end.event is :arrived {
      load.arrival.admits(end.time, @window) and load.left() < end.time
    } else {
      load.arrived() <= end.time
    }
}

// An inferred ride in a load, at the load's own times.
pub fn Network.inferred_leg(self, id: Int, has_rivals: Bool) -> Leg {
  load = @loads[id]
  Leg {
    load: id,
    from: load.from,
    to: load.to,
    left: load.left(),
    arrived: load.arrived(),
    basis: :inferred(has_rivals: has_rivals),
  }
}

pub fn Network.shared_witnesses(self, a: Int, b: Int) -> Int {
  if @overlaps[a] is some(overlaps) { return overlaps.get(b) else 0 }
  (fewer, more) = if @loads[a].witnesses.size < @loads[b].witnesses.size { (a, b) } else { (b, a) }
  @loads[fewer].witnesses.count(parcel => @loads[more].witnesses.has(parcel))
}

// The load, if any, that these two scans of a parcel helped to reveal.
pub fn Network.witnessed(self, parcel: Int, start: Scan, end: Scan) -> Int? {
  claim if result is not none { is_hop(start, end) }
  claim if result is some(id) {
    @loads.get(id) is some(load)
      and load.witnesses.has(parcel)
      and load.from == start.place
      and load.departure.first <= start.time <= load.departure.last
      and load.to == end.place
      and load.arrival.first <= end.time <= load.arrival.last
  }

  if not is_hop(start, end) { return none }
  period = Span { first: start.time, last: start.time + @window }
  for link in @onward.on_lane(try @places.get(start.place), try @places.get(end.place), period) {
    load = @loads[link.load]
    left_with = load.from == start.place and load.departure.has(start.time)
    arrived_with = load.to == end.place and load.arrival.has(end.time)
    if left_with and arrived_with and load.witnesses.has(parcel) { return link.load }
  }

  none
}
