// Works out where to look for each parcel that has gone quiet, and how overdue it is.
import ./journeys { Journey }
import ./network { Network }
import ./routes
import ./scans { Scan, Watch }
import ./search_rules {
  Ride, companions_of, count_beyond, ends_in_guess, got_beyond, has_moved_on, has_right_due,
  has_right_load, has_right_status, is_aboard, is_all_past, is_guess, is_in_order, is_right,
  ride_of, riders_of, rode_in, was_off,
}
import ./timeline { Leg, Timeline }

pub type Status =
  | left_behind      // most of its companions have been scanned farther along
  | not_scanned_off  // its load arrived, with no scan of it
  | quiet            // it has moved on, its load is a guess, or its companions don't tell

// What a parcel's scans since its last load show.
pub type Position =
  | aboard    // there are none
  | unloaded  // it has only arrived or been seen at that load's destination
  | moved_on  // it has departed, been delivered or been elsewhere, even if it came back

// How many companions next appeared at one place, and when the first did.
pub data Sighting { place: Text, is_delivery: Bool, count: Int, first: Moment }

pub data LastLoad {
  leg: Leg,
  position: Position,
  companions: Int,
  sightings: List<Sighting>,  // the commonest place first
}

pub data Lead {
  journey: Int,  // a position in the list of journeys
  status: Status,
  due: Moment,  // when the parcel should have been scanned again
  last_load: LastLoad?,
  rivals: List<Int>,  // the loads that it may have left on, but wasn't put on
}

spec fn lists_riders(riders: Map<Int, Set<Int>>, journeys: [Journey]) -> Bool {
  every load, aboard in riders { aboard.keys() == riders_of(load, journeys, journeys.size) }
}

// Returns a lead for each quiet parcel, with the most overdue first.
pub fn search_list(journeys: [Journey], network: Network, watch: Watch) -> List<Lead> {
  claim every i, journey in journeys {
    result.count(lead => lead.journey == i) == if journey.parcel.is_quiet(watch) { 1 } else { 0 }
  }

  claim is_in_order(result)
  claim every lead in result { is_right(lead, journeys, network.loads, watch) }

  // Nobody is told that a parcel was left behind by a load that it may never have been in.
  claim every lead in result {
    if ends_in_guess(journeys[lead.journey]) { lead.status is not :left_behind }
  }

  // No parcel is called overdue before it was due.
  claim if is_all_past(journeys, network.loads, watch.now) {
    every lead in result { lead.due <= watch.now }
  }

  riders = riders_by_load(journeys)
  var leads = List<Lead>(), headways: Headways = Map()
  for position, journey in journeys {
    invariant every i, each in journeys {
      leads.count(lead => lead.journey == i)
        == if i < position and each.parcel.is_quiet(watch) { 1 } else { 0 }
    }

    invariant are_right(headways, journeys)

    if journey.parcel.is_quiet(watch) {
      leads.push(lead_for(position, journeys, riders, edit headways, network, watch))
    }
  }

  leads.sort_by(lead => lead.due)
  leads
}

spec fn listed(riders: Map<Int, Set<Int>>, load: Int) -> [Int] {
  if riders.get(load) is some(aboard) { aboard.keys() } else { [] }
}

// A parcel that fits other loads too may not have been aboard, so it tells nothing about this one.
fn riders_by_load(journeys: [Journey]) -> Map<Int, Set<Int>> {
  claim lists_riders(result, journeys)

  var riders = Map<Int, Set<Int>>()
  for position, journey in journeys {
    invariant every load: Int { listed(riders, load) == riders_of(load, journeys, position) }

    legs = journey.timeline.legs()
    for at, leg in legs {
      invariant every load: Int {
        listed(riders, load)
          == riders_of(load, journeys, position)
            + if legs[..at].any(done => done.load == load and not is_guess(done)) {
              [position]
            } else {
              []
            }
      }

      prove not riders_of(leg.load, journeys, position).has(position)
      if not leg.has_rivals() { riders.get_or_insert(leg.load, Set()).add(position) }
    }
  }

  riders
}

fn lead_for(
  parcel: Int,
  journeys: [Journey],
  riders: Map<Int, Set<Int>>,
  edit headways: Headways,
  network: Network,
  watch: Watch,
) -> Lead {
  proved require lists_riders(riders, journeys), are_right(headways, journeys)
  claim are_right(headways, journeys)
  claim result.journey == parcel
  claim has_right_status(result, journeys)
  claim has_right_due(result, journeys, network.loads, watch)
  claim has_right_load(result, journeys, network.loads)
  claim if journeys[parcel].parcel.is_quiet(watch)
      and is_all_past(journeys, network.loads, watch.now) {
    result.due <= watch.now
  }

  journey = journeys[parcel]
  last_scan = journey.parcel.last_scan()
  quiet_since = last_scan.time + watch.quiet_after
  rivals = rivals_of(journey, network)
  legs = journey.timeline.legs()
  leg = legs.last()
    else return Lead { journey: parcel, status: :quiet, due: quiet_since, last_load: none, rivals }

  load = network.loads[leg.load]
  aboard = riders.get(leg.load) else panic("a load's witnesses rode in it")
  ride = ride_of(leg)
  headway = headways.get_or_insert_by(ride, () => headway_of(aboard, journeys, ride))

  companions = headway.without(parcel, journeys, ride)
  position = position_after(leg, journey.timeline)
  status = status_of(leg, position, companions.passed_at is not none)
  due = match (status, position) {
    (:quiet, _) => quiet_since
    (_, :aboard) => load.arrived()
    _ => companions.passed_at else panic("it's left behind")
  }

  last_load = LastLoad {
    leg,
    position,
    companions: companions.count,
    sightings: take companions.sightings,
  }

  Lead { journey: parcel, status, due, last_load, rivals }
}

proof fn one_rider_less(parcel: Int, ride: Ride, journeys: [Journey], end: Int, deadline: Moment?) {
  require 0 <= parcel < journeys.size, end >= 0

  spec riders = riders_of(ride.load, journeys, end)
  spec others = riders.filter(rider => rider != parcel)
  claim riders.has(parcel) == (parcel < end and rode_in(journeys[parcel], ride.load))
  claim others.size == riders.size - Int(riders.has(parcel))
  claim count_beyond(others, journeys, ride, deadline)
    == count_beyond(riders, journeys, ride, deadline)
      - Int(riders.has(parcel) and got_beyond(journeys[parcel], ride, deadline))

  if end > 0 { one_rider_less(parcel, ride, journeys, end - 1, deadline) }
}

// The loads that left with the parcel's last scan, apart from one that its journey ends on.
fn rivals_of(journey: Journey, network: Network) -> List<Int> {
  last_scan = journey.parcel.last_scan()
  if last_scan.event is not :departed { return [] }
  ids = routes.loads_leaving_with(network, last_scan)
  if journey.timeline.steps.last() is some(:leg(leg)) {
    ids.filter(id => id != leg.load)
  } else {
    ids
  }
}

spec fn is_sorted(times: [Moment]) -> Bool {
  every j in 0..times.size {
    every i in 0..j { times[i] <= times[j] }
  }
}

// The time at this rank, counting from 0, once a parcel's own time is taken out of a sorted list.
fn nth_without(times: [Moment], rank: Size, own: Moment?) -> Moment {
  claim times.has(result)
  claim every time: Moment {
    if is_sorted(times) and (if own is some(at) { times.has(at) }) {
      (times.count(each => each <= time) - Int(own is some(at) and at <= time) > rank)
        == (result <= time)
    }
  }

  if own is some(time) and time <= times[rank] { times[rank + 1] } else { times[rank] }
}

// A load splits up at a hub, so a few companions that got away early don't show that this parcel
// missed its own truck. Once it has moved on, that load says nothing about where it is. Nor does a
// load that it may never have been in.
fn status_of(last_leg: Leg, position: Position, is_passed: Bool) -> Status {
  match position {
    :moved_on => :quiet
    _ if is_passed and not last_leg.has_rivals() => :left_behind
    :aboard => :not_scanned_off
    :unloaded => :quiet
  }
}

// Every scan since the leg counts, because a parcel that has moved on may be back there now.
fn position_after(last_leg: Leg, timeline: Timeline) -> Position {
  proved require timeline.legs().last() == last_leg
  claim (result is :aboard) == is_aboard(timeline.steps)
  claim (result is :moved_on) == has_moved_on(timeline.steps)

  var position = Position.aboard
  for step in reverse timeline.steps {
    :scan(scan) = step else break
    is_still_there = scan.place == last_leg.to and scan.event is :arrived | :seen
    if not is_still_there { return :moved_on }
    position = :unloaded
  }

  position
}

// When and where the parcels in one load were first scanned farther along.
data Headway {
  riders: Set<Int>,
  times: List<Moment>,  // in order
  groups: Map<Stop, Group>,
}

data Stop { place: Text, is_delivery: Bool }

fn stop_of(scan: Scan) -> Stop {
  Stop { place: scan.place, is_delivery: scan.event is :delivered }
}

// Some of a load's parcels, and the times of their scans. Each list is in its own order.
data Group { riders: List<Int> = [], times: List<Moment> = [] }

// Each is worked out only once, since all of a big load's parcels can go quiet together.
type Headways = Map<Ride, Headway>

spec fn are_right(headways: Headways, journeys: [Journey]) -> Bool {
  every ride, headway in headways { headway.is_right(journeys, ride) }
}

spec fn Headway.is_right(self, journeys: [Journey], ride: Ride) -> Bool {
  @riders.keys() == riders_of(ride.load, journeys, journeys.size)
    and is_sorted(@times)
    and @counts(@riders.keys(), journeys, ride)
}

// It has one time for each of these riders that's farther along, and that's in one group too.
spec fn Headway.counts(self, riders: [Int], journeys: [Journey], ride: Ride) -> Bool {
  @times.size == count_beyond(riders, journeys, ride, deadline: none)
    and @groups.values().sum(group => group.times.size) == @times.size
    and (every time: Moment {
      @times.count(each => each <= time) == count_beyond(riders, journeys, ride, time)
    })
    and (every time in @times {
      any journey in journeys { journey.parcel.scans.any(scan => scan.time == time) }
    })
    and every rider in riders {
      if journeys.get(rider) is some(journey) and next_appearance(journey, ride) is some(scan) {
        @times.has(scan.time) and @groups.has(stop_of(scan))
      }
    }
}

fn headway_of(aboard: Set<Int>, journeys: [Journey], ride: Ride) -> Headway {
  proved require aboard.keys() == riders_of(ride.load, journeys, journeys.size)
  claim result.is_right(journeys, ride)

  riders = aboard.keys()
  var times = List<Moment>(), groups = Map<Stop, Group>()
  for at, rider in riders {
    invariant Headway { riders: aboard, times, groups }.counts(riders[..at], journeys, ride)

    scan = next_appearance(journeys[rider], ride) else continue
    edit group = groups.get_or_insert(stop_of(scan), Group {})
    group.riders.push(rider)
    group.times.push(scan.time)
    times.push(scan.time)
  }

  times.sort()
  for _, edit group in groups { group.times.sort() }
  Headway { riders: aboard, times, groups }
}

data Companions {
  count: Int,
  passed_at: Moment?,  // when more than half of them were farther along, if they are
  sightings: List<Sighting>,
}

// The headway is that of the whole load, and a parcel isn't its own companion.
fn Headway.without(self, parcel: Int, journeys: [Journey], ride: Ride) -> Companions {
  proved require @is_right(journeys, ride), 0 <= parcel < journeys.size
  spec others = companions_of(parcel, ride.load, journeys)
  spec farther = count_beyond(others, journeys, ride, deadline: none)
  claim result.count == others.size
  claim result.sightings.sum(sighting => sighting.count) == farther
  claim (result.passed_at is not none) == (2 * farther > others.size)
  claim if result.passed_at is some(passed_at) {
    @times.has(passed_at) and every time: Moment {
      (2 * count_beyond(others, journeys, ride, time) > others.size) == (passed_at <= time)
    }
  }

  count = @riders.size - Int(@riders.has(parcel))
  own = next_appearance(journeys[parcel], ride)
  proof one_rider_less(parcel, ride, journeys, journeys.size, none)
  prove if own is not none { @riders.keys().has(parcel) }
  prove every time: Moment {
    count_beyond(others, journeys, ride, time)
      == @times.count(each => each <= time) - Int(own is some(scan) and scan.time <= time)
  } by {
    one_rider_less(parcel, ride, journeys, journeys.size, time)
  }

  is_passed = @times.size - Int(own is not none) > count / 2
  Companions {
    count,
    passed_at: if is_passed { nth_without(@times, count / 2, own?.time) } else { none },
    sightings: @tally_without(parcel, own),
  }
}

// A parcel's first scan that's farther along, if it rode in the load and has one.
fn next_appearance(journey: Journey, ride: Ride) -> read Scan? {
  claim if result is some(scan) {
    journey.parcel.scans.has(scan) and rode_in(journey, ride.load)
  }

  claim every deadline: Moment? {
    got_beyond(journey, ride, deadline)
      == (result is some(scan) and scan.time <= (deadline else scan.time))
  }

  off = try time_off(journey, ride.load)
  journey.parcel.scans.first_where(scan => scan.time >= off and is_farther_along(scan, ride))
}

// When a parcel came off a load, if it rode in it. That may be before any of its witnesses did.
fn time_off(journey: Journey, load: Int) -> Moment? {
  claim every time: Moment {
    was_off(journey, load, time) == (result is some(off) and off <= time)
  }

  for step in journey.timeline.steps {
    if step is :leg(leg) and leg.load == load and not leg.has_rivals() { return leg.arrived }
  }

  none
}

// Being scanned out of the load's destination isn't farther along yet, and nor is being sent back.
fn is_farther_along(scan: Scan, ride: Ride) -> Bool {
  scan.event is :delivered or (scan.place != ride.to and scan.place != ride.from)
}

// Where the others were next scanned, given this parcel's own first scan that's farther along.
fn Headway.tally_without(self, parcel: Int, own: read Scan?) -> List<Sighting> {
  claim result.sum(sighting => sighting.count)
    == @groups.values().sum(group => group.times.size)
      - Int(own is some(scan) and @groups.has(stop_of(scan)))

  own_stop = own.map(scan => stop_of(scan))
  var found = List<(Sighting, Int)>()
  for stop, group in @groups {
    invariant found.sum(((seen, _)) => seen.count)
        + _rest.entry_list().sum(each => each.value.times.size)
      == @groups.values().sum(each => each.times.size)
        - Int(own_stop is some(at) and @groups.has(at) and not _rest.has(at))

    count = group.times.size - Int(own_stop == stop)
    if count == 0 { continue }
    first = nth_without(group.times, 0, if own_stop == stop { own?.time } else { none })
    first_rider = group.riders.first_where(rider => rider != parcel) else panic("one was counted")
    found.push(
      (Sighting { place: stop.place, is_delivery: stop.is_delivery, count, first }, first_rider)
    )
  }

  found.sort_by(((seen, first_rider)) => (-seen.count, seen.first, seen.place[..], first_rider))
  found.map(((seen, _)) => copy seen)
}
