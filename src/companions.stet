// Says what became of a parcel's companions. All of a big load's parcels can go quiet together, so
// each load is tallied once, and a parcel then takes itself out of its load's tally.
import ./journeys { Journey }
import ./scans { Scan }
import ./search_rules {
  companions_of, count_beyond, got_beyond, is_guess, leg_in, riders_of, rode_in,
}
import ./timeline { Leg }

// The other parcels in one parcel's load.
pub data Companions {
  count: Int,
  passed_at: Moment?,         // when more than half of them were farther along, if they are
  sightings: List<Sighting>,  // the commonest first
}

// How many companions next appeared at one place, or were delivered there, and when the first was.
pub data Sighting { place: Text, is_delivery: Bool, count: Int, first: Moment }

// Both maps are by load.
pub type Tallies {
  riders: Map<Int, Set<Int>>,  // positions in the list of journeys
  made: Map<Int, LoadTally>,   // just those that have been asked for
}

pub spec fn Tallies.are_right(self, journeys: [Journey]) -> Bool {
  lists_riders(@riders, journeys) and every load, tally in @made { tally.is_right(load, journeys) }
}

pub fn Tallies.new(journeys: [Journey]) -> Tallies {
  claim result.are_right(journeys)

  Tallies { riders: riders_by_load(journeys), made: Map() }
}

// A parcel isn't its own companion, so it's taken out of each figure.
pub fn Tallies.companions(edit self, parcel: Int, load: Int, journeys: [Journey]) -> Companions {
  proved require @are_right(journeys), 0 <= parcel < journeys.size
  spec others = companions_of(parcel, load, journeys)
  spec farther = count_beyond(others, journeys, load, deadline: none)
  claim @are_right(journeys)
  claim result.count == others.size
  claim result.sightings.sum(sighting => sighting.count) == farther
  claim (result.passed_at is not none) == (2 * farther > others.size)
  claim if result.passed_at is some(passed_at) {
    is_a_scan_time(passed_at, journeys) and every time: Moment {
      (2 * count_beyond(others, journeys, load, time) > others.size) == (passed_at <= time)
    }
  }

  riders = @riders.get(load) else panic("a load's witnesses rode in it")
  tally = @made.get_or_insert_by(load, () => LoadTally(load, riders.keys(), journeys))
  count = riders.size - Int(riders.has(parcel))
  own = next_appearance(journeys[parcel], load)
  proof one_rider_less(parcel, load, journeys, journeys.size, none)
  prove if own is not none { riders.keys().has(parcel) }
  prove every time: Moment {
    count_beyond(others, journeys, load, time)
      == tally.times.count(each => each <= time) - Int(own is some(scan) and scan.time <= time)
  } by {
    one_rider_less(parcel, load, journeys, journeys.size, time)
  }

  is_passed = tally.times.size - Int(own is not none) > count / 2
  Companions {
    count,
    passed_at: if is_passed { nth_without(tally.times, count / 2, own?.time) } else { none },
    sightings: tally.sightings_without(parcel, own),
  }
}

spec fn is_a_scan_time(time: Moment, journeys: [Journey]) -> Bool {
  any journey in journeys { journey.parcel.scans.any(scan => scan.time == time) }
}

proof fn one_rider_less(parcel: Int, load: Int, journeys: [Journey], end: Int, deadline: Moment?) {
  require 0 <= parcel < journeys.size, end >= 0

  spec riders = riders_of(load, journeys, end)
  spec others = riders.filter(rider => rider != parcel)
  claim riders.has(parcel) == (parcel < end and rode_in(journeys[parcel], load))
  claim others.size == riders.size - Int(riders.has(parcel))
  claim count_beyond(others, journeys, load, deadline)
    == count_beyond(riders, journeys, load, deadline)
      - Int(riders.has(parcel) and got_beyond(journeys[parcel], load, deadline))

  if end > 0 { one_rider_less(parcel, load, journeys, end - 1, deadline) }
}

spec fn lists_riders(riders: Map<Int, Set<Int>>, journeys: [Journey]) -> Bool {
  every load, aboard in riders { aboard.keys() == riders_of(load, journeys, journeys.size) }
}

spec fn listed(riders: Map<Int, Set<Int>>, load: Int) -> [Int] {
  if riders.get(load) is some(aboard) { aboard.keys() } else { [] }
}

// A parcel that fits other loads too may not have been aboard, so it tells nothing about this one.
fn riders_by_load(journeys: [Journey]) -> Map<Int, Set<Int>> {
  claim lists_riders(result, journeys)

  var riders = Map<Int, Set<Int>>()
  for position, journey in journeys {
    invariant every load: Int { listed(riders, load) == riders_of(load, journeys, position) }

    legs = journey.timeline.legs()
    for at, leg in legs {
      invariant every load: Int {
        listed(riders, load)
          == riders_of(load, journeys, position)
            + if legs[..at].any(done => done.load == load and not is_guess(done)) {
              [position]
            } else {
              []
            }
      }

      prove not riders_of(leg.load, journeys, position).has(position)
      if not leg.has_rivals() { riders.get_or_insert(leg.load, Set()).add(position) }
    }
  }

  riders
}

// When and where the parcels in one load were first scanned farther along.
data LoadTally {
  times: List<Moment>,  // in order
  by_sighting: Map<(Text, Bool), SightingTally>,
}

// Those of a load's parcels that make one `Sighting`.
data SightingTally {
  times: List<Moment> = [],  // in order
  // The first two by id, which only break a tie. The second stands in when the first is the parcel
  // that's being judged.
  first_riders: List<Int> = [],
}

// Scans are in one sighting if they're at one place, and all or none of them are deliveries.
fn sighting_key(scan: Scan) -> (Text, Bool) { (scan.place, scan.event is :delivered) }

spec fn LoadTally.is_right(self, load: Int, journeys: [Journey]) -> Bool {
  is_sorted(@times) and @counts(riders_of(load, journeys, journeys.size), load, journeys)
}

// It has one time for each of these riders that's farther along, and that's in one sighting too.
spec fn LoadTally.counts(self, riders: [Int], load: Int, journeys: [Journey]) -> Bool {
  @times.size == count_beyond(riders, journeys, load, deadline: none)
    and @by_sighting.values().sum(part => part.times.size) == @times.size
    and (every time: Moment {
      @times.count(each => each <= time) == count_beyond(riders, journeys, load, time)
    })
    and (every time in @times { is_a_scan_time(time, journeys) })
    and every rider in riders {
      if journeys.get(rider) is some(journey) and next_appearance(journey, load) is some(scan) {
        @times.has(scan.time) and @by_sighting.has(sighting_key(scan))
      }
    }
}

fn LoadTally.new(load: Int, riders: [Int], journeys: [Journey]) -> LoadTally {
  proved require riders == riders_of(load, journeys, journeys.size)
  claim result.is_right(load, journeys)

  var times = List<Moment>(), by_sighting = Map<(Text, Bool), SightingTally>()
  for at, rider in riders {
    invariant LoadTally { times, by_sighting }.counts(riders[..at], load, journeys)

    scan = next_appearance(journeys[rider], load) else continue
    edit part = by_sighting.get_or_insert(sighting_key(scan), SightingTally {})
    if part.first_riders.size < 2 { part.first_riders.push(rider) }
    part.times.push(scan.time)
    times.push(scan.time)
  }

  times.sort()
  for _, edit part in by_sighting { part.times.sort() }
  LoadTally { times, by_sighting }
}

// Where the others were next scanned, given this parcel's own first scan that's farther along. A
// delivery and another scan can tie in count, time and place, and then the first rider decides.
fn LoadTally.sightings_without(self, parcel: Int, own: read Scan?) -> List<Sighting> {
  claim result.sum(sighting => sighting.count)
    == @by_sighting.values().sum(part => part.times.size)
      - Int(own is some(scan) and @by_sighting.has(sighting_key(scan)))

  own_key = own.map(scan => sighting_key(scan))
  var found = List<(Sighting, Int)>()
  for key, part in @by_sighting {
    invariant found.sum(((seen, _)) => seen.count)
        + _rest.entry_list().sum(each => each.value.times.size)
      == @by_sighting.values().sum(each => each.times.size)
        - Int(own_key is some(at) and @by_sighting.has(at) and not _rest.has(at))

    count = part.times.size - Int(own_key == key)
    if count == 0 { continue }
    first = nth_without(part.times, 0, if own_key == key { own?.time } else { none })
    first_rider =
      part.first_riders.first_where(rider => rider != parcel) else panic("one was counted")
    (place, is_delivery) = key
    found.push((Sighting { place, is_delivery, count, first }, first_rider))
  }

  found.sort_by(((seen, first_rider)) => (-seen.count, seen.first, seen.place[..], first_rider))
  found.map(((seen, _)) => copy seen)
}

spec fn is_sorted(times: [Moment]) -> Bool {
  every j in 0..times.size {
    every i in 0..j { times[i] <= times[j] }
  }
}

// The time at this rank, counting from 0, once a parcel's own time is taken out of a sorted list.
fn nth_without(times: [Moment], rank: Size, own: Moment?) -> Moment {
  claim times.has(result)
  claim every time: Moment {
    if is_sorted(times) and (if own is some(at) { times.has(at) }) {
      (times.count(each => each <= time) - Int(own is some(at) and at <= time) > rank)
        == (result <= time)
    }
  }

  if own is some(time) and time <= times[rank] { times[rank + 1] } else { times[rank] }
}

// A parcel's first scan that's farther along, if it rode in the load and has one. It goes by the
// parcel's own leg, since it may have come off before any of the load's witnesses did.
fn next_appearance(journey: Journey, load: Int) -> read Scan? {
  claim if result is some(scan) { journey.parcel.scans.has(scan) and rode_in(journey, load) }
  claim every deadline: Moment? {
    got_beyond(journey, load, deadline)
      == (result is some(scan) and scan.time <= (deadline else scan.time))
  }

  leg = try own_leg(journey, load)
  journey.parcel.scans.first_where(scan => scan.time >= leg.arrived and is_farther_along(scan, leg))
}

fn own_leg(journey: Journey, load: Int) -> read Leg? {
  claim result == leg_in(journey, load)

  for step in journey.timeline.steps {
    if step is :leg(leg) and leg.load == load and not leg.has_rivals() { return leg }
  }

  none
}

// Being scanned out of the load's destination isn't farther along yet, and nor is being sent back.
fn is_farther_along(scan: Scan, leg: Leg) -> Bool {
  scan.event is :delivered or (scan.place != leg.to and scan.place != leg.from)
}
