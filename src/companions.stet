// Tallies where the parcels in a load went next, and so what became of each one's companions.
import ./journeys { Journey }
import ./scans { Scan }
import ./search_rules {
  Ride, companions_of, count_beyond, got_beyond, is_guess, riders_of, rode_in, was_off,
}

// How many companions next appeared at one place, and when the first did.
pub data Sighting { place: Text, is_delivery: Bool, count: Int, first: Moment }

pub spec fn lists_riders(riders: Map<Int, Set<Int>>, journeys: [Journey]) -> Bool {
  every load, aboard in riders { aboard.keys() == riders_of(load, journeys, journeys.size) }
}

spec fn listed(riders: Map<Int, Set<Int>>, load: Int) -> [Int] {
  if riders.get(load) is some(aboard) { aboard.keys() } else { [] }
}

// A parcel that fits other loads too may not have been aboard, so it tells nothing about this one.
pub fn riders_by_load(journeys: [Journey]) -> Map<Int, Set<Int>> {
  claim lists_riders(result, journeys)

  var riders = Map<Int, Set<Int>>()
  for position, journey in journeys {
    invariant every load: Int { listed(riders, load) == riders_of(load, journeys, position) }

    legs = journey.timeline.legs()
    for at, leg in legs {
      invariant every load: Int {
        listed(riders, load)
          == riders_of(load, journeys, position)
            + if legs[..at].any(done => done.load == load and not is_guess(done)) {
              [position]
            } else {
              []
            }
      }

      prove not riders_of(leg.load, journeys, position).has(position)
      if not leg.has_rivals() { riders.get_or_insert(leg.load, Set()).add(position) }
    }
  }

  riders
}

// When and where the parcels in one load were first scanned farther along.
pub data Headway {
  riders: Set<Int>,
  times: List<Moment>,  // in order
  groups: Map<Stop, Group>,
}

pub data Stop { place: Text, is_delivery: Bool }

fn stop_of(scan: Scan) -> Stop {
  Stop { place: scan.place, is_delivery: scan.event is :delivered }
}

// Some of a load's parcels, and the times of their scans. Each list is in its own order.
pub data Group { riders: List<Int> = [], times: List<Moment> = [] }

// Each is worked out only once, since all of a big load's parcels can go quiet together.
pub type Headways = Map<Ride, Headway>

pub spec fn are_right(headways: Headways, journeys: [Journey]) -> Bool {
  every ride, headway in headways { headway.is_right(journeys, ride) }
}

spec fn Headway.is_right(self, journeys: [Journey], ride: Ride) -> Bool {
  @riders.keys() == riders_of(ride.load, journeys, journeys.size)
    and is_sorted(@times)
    and @counts(@riders.keys(), journeys, ride)
}

// It has one time for each of these riders that's farther along, and that's in one group too.
spec fn Headway.counts(self, riders: [Int], journeys: [Journey], ride: Ride) -> Bool {
  @times.size == count_beyond(riders, journeys, ride, deadline: none)
    and @groups.values().sum(group => group.times.size) == @times.size
    and (every time: Moment {
      @times.count(each => each <= time) == count_beyond(riders, journeys, ride, time)
    })
    and (every time in @times {
      any journey in journeys { journey.parcel.scans.any(scan => scan.time == time) }
    })
    and every rider in riders {
      if journeys.get(rider) is some(journey) and next_appearance(journey, ride) is some(scan) {
        @times.has(scan.time) and @groups.has(stop_of(scan))
      }
    }
}

pub fn headway_of(aboard: Set<Int>, journeys: [Journey], ride: Ride) -> Headway {
  proved require aboard.keys() == riders_of(ride.load, journeys, journeys.size)
  claim result.is_right(journeys, ride)

  riders = aboard.keys()
  var times = List<Moment>(), groups = Map<Stop, Group>()
  for at, rider in riders {
    invariant Headway { riders: aboard, times, groups }.counts(riders[..at], journeys, ride)

    scan = next_appearance(journeys[rider], ride) else continue
    edit group = groups.get_or_insert(stop_of(scan), Group {})
    group.riders.push(rider)
    group.times.push(scan.time)
    times.push(scan.time)
  }

  times.sort()
  for _, edit group in groups { group.times.sort() }
  Headway { riders: aboard, times, groups }
}

pub data Companions {
  count: Int,
  passed_at: Moment?,  // when more than half of them were farther along, if they are
  sightings: List<Sighting>,
}

// The headway is that of the whole load, and a parcel isn't its own companion.
pub fn Headway.without(self, parcel: Int, journeys: [Journey], ride: Ride) -> Companions {
  proved require @is_right(journeys, ride), 0 <= parcel < journeys.size
  spec others = companions_of(parcel, ride.load, journeys)
  spec farther = count_beyond(others, journeys, ride, deadline: none)
  claim result.count == others.size
  claim result.sightings.sum(sighting => sighting.count) == farther
  claim (result.passed_at is not none) == (2 * farther > others.size)
  claim if result.passed_at is some(passed_at) {
    @times.has(passed_at) and every time: Moment {
      (2 * count_beyond(others, journeys, ride, time) > others.size) == (passed_at <= time)
    }
  }

  count = @riders.size - Int(@riders.has(parcel))
  own = next_appearance(journeys[parcel], ride)
  proof one_rider_less(parcel, ride, journeys, journeys.size, none)
  prove if own is not none { @riders.keys().has(parcel) }
  prove every time: Moment {
    count_beyond(others, journeys, ride, time)
      == @times.count(each => each <= time) - Int(own is some(scan) and scan.time <= time)
  } by {
    one_rider_less(parcel, ride, journeys, journeys.size, time)
  }

  is_passed = @times.size - Int(own is not none) > count / 2
  Companions {
    count,
    passed_at: if is_passed { nth_without(@times, count / 2, own?.time) } else { none },
    sightings: @tally_without(parcel, own),
  }
}

// A parcel's first scan that's farther along, if it rode in the load and has one.
fn next_appearance(journey: Journey, ride: Ride) -> read Scan? {
  claim if result is some(scan) {
    journey.parcel.scans.has(scan) and rode_in(journey, ride.load)
  }

  claim every deadline: Moment? {
    got_beyond(journey, ride, deadline)
      == (result is some(scan) and scan.time <= (deadline else scan.time))
  }

  off = try time_off(journey, ride.load)
  journey.parcel.scans.first_where(scan => scan.time >= off and is_farther_along(scan, ride))
}

// When a parcel came off a load, if it rode in it. That may be before any of its witnesses did.
fn time_off(journey: Journey, load: Int) -> Moment? {
  claim every time: Moment {
    was_off(journey, load, time) == (result is some(off) and off <= time)
  }

  for step in journey.timeline.steps {
    if step is :leg(leg) and leg.load == load and not leg.has_rivals() { return leg.arrived }
  }

  none
}

// Being scanned out of the load's destination isn't farther along yet, and nor is being sent back.
fn is_farther_along(scan: Scan, ride: Ride) -> Bool {
  scan.event is :delivered or (scan.place != ride.to and scan.place != ride.from)
}

// Where the others were next scanned, given this parcel's own first scan that's farther along.
fn Headway.tally_without(self, parcel: Int, own: read Scan?) -> List<Sighting> {
  claim result.sum(sighting => sighting.count)
    == @groups.values().sum(group => group.times.size)
      - Int(own is some(scan) and @groups.has(stop_of(scan)))

  own_stop = own.map(scan => stop_of(scan))
  var found = List<(Sighting, Int)>()
  for stop, group in @groups {
    invariant found.sum(((seen, _)) => seen.count)
        + _rest.entry_list().sum(each => each.value.times.size)
      == @groups.values().sum(each => each.times.size)
        - Int(own_stop is some(at) and @groups.has(at) and not _rest.has(at))

    count = group.times.size - Int(own_stop == stop)
    if count == 0 { continue }
    first = nth_without(group.times, 0, if own_stop == stop { own?.time } else { none })
    first_rider = group.riders.first_where(rider => rider != parcel) else panic("one was counted")
    found.push(
      (Sighting { place: stop.place, is_delivery: stop.is_delivery, count, first }, first_rider)
    )
  }

  found.sort_by(((seen, first_rider)) => (-seen.count, seen.first, seen.place[..], first_rider))
  found.map(((seen, _)) => copy seen)
}

spec fn is_sorted(times: [Moment]) -> Bool {
  every j in 0..times.size {
    every i in 0..j { times[i] <= times[j] }
  }
}

// The time at this rank, counting from 0, once a parcel's own time is taken out of a sorted list.
fn nth_without(times: [Moment], rank: Size, own: Moment?) -> Moment {
  claim times.has(result)
  claim every time: Moment {
    if is_sorted(times) and (if own is some(at) { times.has(at) }) {
      (times.count(each => each <= time) - Int(own is some(at) and at <= time) > rank)
        == (result <= time)
    }
  }

  if own is some(time) and time <= times[rank] { times[rank + 1] } else { times[rank] }
}

proof fn one_rider_less(parcel: Int, ride: Ride, journeys: [Journey], end: Int, deadline: Moment?) {
  require 0 <= parcel < journeys.size, end >= 0

  spec riders = riders_of(ride.load, journeys, end)
  spec others = riders.filter(rider => rider != parcel)
  claim riders.has(parcel) == (parcel < end and rode_in(journeys[parcel], ride.load))
  claim others.size == riders.size - Int(riders.has(parcel))
  claim count_beyond(others, journeys, ride, deadline)
    == count_beyond(riders, journeys, ride, deadline)
      - Int(riders.has(parcel) and got_beyond(journeys[parcel], ride, deadline))

  if end > 0 { one_rider_less(parcel, ride, journeys, end - 1, deadline) }
}
