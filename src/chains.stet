// Finds the loads that are on the shortest chains between two scans.
//
// It searches from both ends of the gap, a leg at a time, on whichever side has fewer loads to try.
// So a chain through a hub is found without trying the trucks to all of the hub's other depots.
import ./loads { Span }
import ./network { Network }
import ./scans { Scan }
import ./timetable { Link, Timetable, mirror }

type Direction = onward | backward

// The search from one end of a gap. Going backward, its times and links are mirrored.
type Side {
  network: read Network,
  scan: read Scan,
  direction: Direction,
  stages: List<List<Link>> = [],  // the links that it takes one leg to reach, two legs, and so on
  frontier: Map<Int, Span>,  // by place, when the links of the next stage leave
  soonest: Map<Int, Moment> = Map(),  // by place, the earliest arrival in any stage
}

// Returns the links that are first on some shortest chain, then those that are second, and so on.
// It's empty if there's no chain of loads that aren't `ignored`. A stage is in no particular order.
pub fn stages_between(
  network: Network,
  start: Scan,
  end: Scan,
  ignored: fn(Int) -> Bool,
) -> List<List<Link>> {
  var onward = side_at(network, start, end, :onward) else return []
  var backward = side_at(network, end, start, :backward) else return []
  while onward.earliest() is some(onward_start) and backward.earliest() is some(backward_start) {
    // A link that leaves after one side's deadline is too late to meet the other side.
    (onward_deadline, backward_deadline) = (mirror(backward_start), mirror(onward_start))
    middle = bridges(onward, backward, onward_deadline).filter(link => not ignored(link.load))
    if not middle.is_empty() {
      before = onward.stages_leading_to(middle)
      after = backward.stages_leading_to(middle.map(link => link.mirrored()))
      return before.reversed() + [middle] + after.map(stage => stage.map(link => link.mirrored()))
    }

    if onward.choices(onward_deadline) <= backward.choices(backward_deadline) {
      onward.advance(onward_deadline, ignored)
    } else {
      backward.advance(backward_deadline, ignored)
    }
  }

  []
}

// The first stages of a search from the start alone, with the links that lead nowhere useful too.
pub fn stages_from(
  network: Network,
  start: Scan,
  end: Scan,
  count: Int,
  ignored: fn(Int) -> Bool,
) -> List<List<Link>> {
  var onward = side_at(network, start, end, :onward) else return []
  for _ in 0..count { onward.advance(end.time, ignored) }
  take onward.stages
}

// This is none if no load has been to the scan's place.
fn side_at(network: Network, scan: Scan, other: Scan, direction: Direction) -> Side? {
  (time, deadline, is_at_door) = match direction {
    :onward => (scan.time, other.time, scan.event is :departed)
    :backward => (mirror(scan.time), mirror(other.time), scan.event is :arrived)
  }

  period = if is_at_door {
    Span { first: time - network.window, last: time + network.window }
  } else {
    Span { first: time, last: deadline }
  }

  Side {
    network,
    scan,
    direction,
    frontier: Map.of_pairs([(try network.places.get(scan.place), period)]),
  }
}

fn Side.timetable(self) -> read Timetable {
  if @direction is :onward { @network.onward } else { @network.backward }
}

// The earliest that a link of the next stage can leave, or none if this side has nowhere to go on
// from.
fn Side.earliest(self) -> Moment? { @frontier.map((_, period) => period.first).min() }

fn Side.leaving(self, place: Int, period: Span, deadline: Moment) -> [Link] {
  @timetable().leaving(place, Span { first: period.first, last: min(period.last, deadline) })
}

fn Side.choices(self, deadline: Moment) -> Int {
  @frontier.map((place, period) => @leaving(place, period, deadline).size).sum()
}

// Whether a link belongs in the next stage.
fn Side.reaches(self, link: Link) -> Bool {
  @frontier.get(link.from) is some(period) and period.has(link.left) and @can_take(link)
}

// The first stage takes only links that fit the scan. A later one that has come back to the scan's
// place doesn't take those again.
fn Side.can_take(self, link: Link) -> Bool {
  fits_scan = match @direction {
    :onward => @network.fits_after(link.load, @scan)
    :backward => @network.fits_before(link.load, @scan)
  }

  if @stages.is_empty() { fits_scan } else { not fits_scan }
}

// Adds the next stage, leaving out any link that leaves after the deadline.
fn Side.advance(edit self, deadline: Moment, ignored: fn(Int) -> Bool) {
  var stage = List<Link>(), frontier = Map<Int, Span>()
  for place, period in @frontier {
    for link in @leaving(place, period, deadline) {
      if ignored(link.load) or not @can_take(link) { continue }
      stage.push(link)
      edit next = frontier.get_or_insert(link.to, Span { first: link.arrived, last: deadline })
      next.first = min(next.first, link.arrived)
    }
  }

  // Whatever left a place after an earlier stage got there has been reached already.
  for place, edit period in frontier {
    if @soonest.get(place) is some(time) { period.last = min(period.last, time - 1us) }
  }

  frontier.retain((_, period) => period.first <= period.last)
  for place, period in frontier { @soonest[place] = period.first }
  @frontier = frontier
  @stages.push(stage)
}

// The links that both sides would reach next. Each makes a whole chain.
fn bridges(onward: Side, backward: Side, deadline: Moment) -> List<Link> {
  var found = List<Link>()
  for from, period in onward.frontier {
    leaving = onward.leaving(from, period, deadline)
    if leaving.size <= backward.frontier.size {
      found.extend(leaving)
    } else {
      for to, _ in backward.frontier { found.extend(onward.timetable().on_lane(from, to, period)) }
    }
  }

  found.retain(link => backward.reaches(link.mirrored()) and onward.reaches(link))
  found
}

// What's left of each stage if it has to lead on to one of these links. The last stage comes first.
fn Side.stages_leading_to(self, goals: [Link]) -> List<List<Link>> {
  var kept = List<List<Link>>()
  for stage in reverse @stages {
    var last_call = Map<Int, Moment>()
    for link in if kept.last() is some(next) { next[..] } else { goals } {
      edit latest = last_call.get_or_insert(link.from, link.left)
      latest = max(latest, link.left)
    }

    kept.push(
      stage.filter(link => last_call.get(link.to) is some(latest) and link.arrived <= latest)
    )
  }

  kept
}
