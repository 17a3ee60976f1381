// Finds the loads that could have carried a parcel while nobody scanned it.
import ./network { Network }
import ./scans { Scan }
import ./timeline { Leg }

// The loads that a parcel is known to have been in just before and after a gap. Their witnesses
// are its companions, and a load that carried more of them is likelier to have carried it too.
pub data Company { before: Int? = none, after: Int? = none }

fn Company.aboard(self, network: Network, load: Int) -> Int {
  var count = 0
  for known in [@before, @after] {
    if known is some(id) { count += network.shared_witnesses(id, load) }
  }

  count
}

pub spec fn is_chain(legs: [Leg]) -> Bool {
  legs.size > 0 and every i in 1..legs.size { legs[i - 1].connects_to(legs[i]) }
}

// A chain of loads from the scan at the start of a gap.
type Route { legs: List<Leg>, companions: Int, has_rivals: Bool = false }
  claim is_chain(@legs)

spec fn Route.leads_from(self, start: Scan, network: Network) -> Bool {
  @legs[0].follows(start) and every leg in @legs { network.runs(leg, [start]) }
}

fn Route.last(self) -> read Leg { @legs[@legs.size - 1] }

// Returns the legs that lead from one scan to the next, or nothing if no chain of loads fits. The
// chain with the fewest legs wins, since it takes the fewest missed scans, then the one with the
// most companions, and then the earliest. It uses no load that's `ignored`.
pub fn between(
  network: Network,
  start: Scan,
  end: Scan,
  company: Company,
  ignored: fn(Int) -> Bool,
) -> List<Leg> {
  claim if result.size > 0 {
    is_chain(result) and result[0].follows(start) and result[result.size - 1].precedes(end)
  }

  claim every leg in result { leg.basis is :inferred(_) }
  claim every leg in result { network.runs(leg, [start, end]) }

  if start.place == end.place { return [] }

  // Without this, a gap that ends off the network would search every load that ran during it.
  if last_legs(network, end, start.time).is_empty() { return [] }

  var routes = first_legs(network, start, end.time)
    .filter(leg => not ignored(leg.load))
    .map(leg => {
      Route { legs: [leg], companions: company.aboard(network, leg.load) }
    })

  var tried = Set<Int>()
  while not routes.is_empty() {
    invariant every route in routes { route.leads_from(start, network) }

    finished = routes.filter_map(route => finish(network, route, end))
    prove every route in finished {
      every leg in route.legs { network.runs(leg, [start, end]) }
    }

    if finished.max_by(route => (route.companions, -route.last().load)) is some(best) {
      return labeled(best.legs, best.has_rivals or finished.size > 1)
    }

    for route in routes { tried.add(route.last().load) }
    routes = extend(network, routes, start, end.time, company, id => tried.has(id) or ignored(id))
  }

  []
}

// Returns the leg that brought a parcel to its first scan, if that's an arrival with some load.
pub fn leading_to(network: Network, end: Scan, company: Company) -> Leg? {
  claim if result is some(leg) { leg.precedes(end) and leg.basis is :inferred(_) }
  claim if result is some(leg) { network.runs(leg, [end]) }

  if end.event is not :arrived { return none }
  likeliest(network, last_legs(network, end, end.time), company)
}

// Returns the leg that a parcel set out on from its last scan, if that's a departure with some
// load.
pub fn leading_from(network: Network, start: Scan, company: Company) -> Leg? {
  claim if result is some(leg) { leg.follows(start) and leg.basis is :inferred(_) }
  claim if result is some(leg) { network.runs(leg, [start]) }

  if start.event is not :departed { return none }
  likeliest(network, first_legs(network, start, start.time), company)
}

pub fn loads_leaving_with(network: Network, departure: Scan) -> List<Int> {
  first_legs(network, departure, departure.time).map(leg => leg.load)
}

fn likeliest(network: Network, legs: [Leg], company: Company) -> Leg? {
  best = try legs.max_by(leg => (company.aboard(network, leg.load), -leg.load))
  Leg { ..best, basis: :inferred(has_rivals: legs.size > 1) }
}

fn labeled(legs: [Leg], has_rivals: Bool) -> List<Leg> {
  legs.map(leg => Leg { ..leg, basis: :inferred(has_rivals: has_rivals) })
}

// The legs that could come right after a scan, for a parcel that left by the deadline.
fn first_legs(network: Network, start: Scan, deadline: Moment) -> List<Leg> {
  claim every leg in result { leg.follows(start) and network.runs(leg, [start]) }

  ids = if start.event is :departed {
    network.leaving(start.place, start.time - network.window, start.time + network.window)
  } else {
    network.leaving(start.place, start.time, deadline)
  }

  ids.filter_map(id => starting_at(network, network.leg(id), start))
}

// The legs that could come right before a scan, for a parcel that arrived no sooner than
// `earliest`.
fn last_legs(network: Network, end: Scan, earliest: Moment) -> List<Leg> {
  claim every leg in result { leg.precedes(end) and network.runs(leg, [end]) }

  ids = if end.event is :arrived {
    network.arriving(end.place, end.time - network.window, end.time + network.window)
  } else {
    network.arriving(end.place, earliest, end.time)
  }

  ids.filter_map(id => ending_at(network, network.leg(id), end))
}

// Fits a leg to the scan before it. A parcel that was scanned onto a vehicle left right then, and
// any other may have waited.
fn starting_at(network: Network, leg: Leg, start: Scan) -> Leg? {
  if leg.from != start.place { return none }
  if start.event is not :departed {
    return if start.time <= leg.left { leg } else { none }
  }

  together = network.loads[leg.load].departure.admits(start.time, network.window)
  if together and start.time < leg.arrived { Leg { ..leg, left: start.time } } else { none }
}

// Fits a leg to the scan after it, likewise.
fn ending_at(network: Network, leg: Leg, end: Scan) -> Leg? {
  if leg.to != end.place { return none }
  if end.event is not :arrived {
    return if leg.arrived <= end.time { leg } else { none }
  }

  load = network.loads[leg.load]
  together = load.arrival.admits(end.time, network.window) and load.left() < end.time
  if together and leg.left < end.time { Leg { ..leg, arrived: end.time } } else { none }
}

fn finish(network: Network, route: Route, end: Scan) -> Route? {
  last = try ending_at(network, route.last(), end)
  var finished = route
  finished.legs[route.legs.size - 1] = last
  finished
}

// Adds one more leg, giving the best route onto each load that isn't skipped.
fn extend(
  network: Network,
  routes: [Route],
  start: Scan,
  deadline: Moment,
  company: Company,
  skipped: fn(Int) -> Bool,
) -> List<Route> {
  proved require every route in routes { route.leads_from(start, network) }
  claim every route in result { route.leads_from(start, network) }

  var longer = List<Route>()
  for place, arrivals in routes.group_by(route => copy route.last().to) {
    invariant every route in longer { route.leads_from(start, network) }

    prove every route in arrivals { route.leads_from(start, network) }
    waiting = contenders(arrivals)
    prove every route in waiting { route.leads_from(start, network) }
    for id in network.leaving(place, waiting[0].last().arrived, deadline) {
      if skipped(id) { continue }
      leg = network.leg(id)
      feeders = waiting.filter(route => route.last().connects_to(leg))
      best = feeders.max_by(route => route.companions) else panic("the first to arrive connects")
      prove best.leads_from(start, network)
      longer.push(Route {
        legs: best.legs + [leg],
        companions: best.companions + company.aboard(network, id),
        has_rivals: best.has_rivals or feeders.size > 1,
      })
    }
  }

  longer
}

// Of the routes to one place, a later one matters only if it has more companions than all before
// it. The second is kept anyway, to show that the first has a rival.
fn contenders(routes: [Route]) -> List<Route> {
  claim every route in result { routes.has(route) }

  var kept = List<Route>(), most = 0
  for route in routes.sorted_by(each => each.last().arrived) {
    if kept.size < 2 or route.companions > most { kept.push(route) }
    most = max(most, route.companions)
  }

  kept
}
