// Finds the loads that could have carried a parcel while nobody scanned it.
import ./chains
import ./network { Network }
import ./scans { Scan }
import ./timeline { Leg }

// The loads that a parcel is known to have been in just before and after a gap. Their witnesses
// are its companions, and a load that carried more of them is likelier to have carried it too.
pub data Company { before: Int? = none, after: Int? = none }

fn Company.aboard(self, network: Network, load: Int) -> Int {
  var count = 0
  for known in [@before, @after] {
    if known is some(id) { count += network.shared_witnesses(id, load) }
  }

  count
}

fn Company.likeliest(self, network: Network, loads: [Int]) -> Int? {
  loads.max_by(load => (@aboard(network, load), -load))
}

pub spec fn is_chain(legs: [Leg]) -> Bool {
  legs.size > 0 and every i in 1..legs.size { legs[i - 1].connects_to(legs[i]) }
}

// A chain of loads from the scan at the start of a gap.
type Route { legs: List<Leg>, companions: Int, has_rivals: Bool = false }
  claim is_chain(@legs)

spec fn Route.leads_from(self, start: Scan, network: Network) -> Bool {
  @legs[0].follows(start) and every leg in @legs { network.runs(leg, [start]) }
}

fn Route.last(self) -> read Leg { @legs[@legs.size - 1] }

// Returns the legs that lead from one scan to the next, or nothing if no chain of loads fits. The
// chain with the fewest legs wins, since it takes the fewest missed scans, then the one with the
// most companions, and then the earliest. It uses no load that's `ignored`.
pub fn between(
  network: Network,
  start: Scan,
  end: Scan,
  company: Company,
  ignored: fn(Int) -> Bool,
) -> List<Leg> {
  claim if result.size > 0 {
    is_chain(result) and result[0].follows(start) and result[result.size - 1].precedes(end)
  }

  claim every leg in result { leg.basis is :inferred(_) }
  claim every leg in result { network.runs(leg, [start, end]) }

  if start.place == end.place { return [] }
  stages = chains.stages_between(network, start, end, ignored)
  firsts = stages.first() else return []
  var routes = firsts
    .filter_map(id => starting_at(network, id, start))
    .map(leg => Route { legs: [leg], companions: company.aboard(network, leg.load) })

  for stage in stages[1..] {
    invariant every route in routes { route.leads_from(start, network) }

    routes = extend(network, routes, stage, start, company)
  }

  finished = routes.filter_map(route => finish(network, route, end))
  prove every route in finished {
    every leg in route.legs { network.runs(leg, [start, end]) }
  }

  best = finished.max_by(route => (route.companions, -route.last().load)) else return []
  labeled(best.legs, best.has_rivals or finished.size > 1)
}

// Returns the leg that brought a parcel to its first scan, if that's an arrival with some load.
pub fn leading_to(network: Network, end: Scan, company: Company) -> Leg? {
  claim if result is some(leg) { leg.precedes(end) and leg.basis is :inferred(_) }
  claim if result is some(leg) { network.runs(leg, [end]) }

  if end.event is not :arrived { return none }
  ids = loads_arriving_with(network, end)
  leg = try ending_at(network, network.leg(try company.likeliest(network, ids)), end)
  Leg { ..leg, basis: :inferred(has_rivals: ids.size > 1) }
}

// Returns the leg that a parcel set out on from its last scan, if that's a departure with some
// load.
pub fn leading_from(network: Network, start: Scan, company: Company) -> Leg? {
  claim if result is some(leg) { leg.follows(start) and leg.basis is :inferred(_) }
  claim if result is some(leg) { network.runs(leg, [start]) }

  if start.event is not :departed { return none }
  ids = loads_leaving_with(network, start)
  leg = try starting_at(network, try company.likeliest(network, ids), start)
  Leg { ..leg, basis: :inferred(has_rivals: ids.size > 1) }
}

pub fn loads_leaving_with(network: Network, departure: Scan) -> List<Int> {
  network.leaving(departure.place, departure.time - network.window, departure.time + network.window)
    .filter(id => network.can_follow(id, departure))
}

fn loads_arriving_with(network: Network, arrival: Scan) -> List<Int> {
  network.arriving(arrival.place, arrival.time - network.window, arrival.time + network.window)
    .filter(id => network.can_precede(id, arrival))
}

fn labeled(legs: [Leg], has_rivals: Bool) -> List<Leg> {
  legs.map(leg => Leg { ..leg, basis: :inferred(has_rivals: has_rivals) })
}

// A ride in a load, fitted to the scan before it.
fn starting_at(network: Network, id: Int, start: Scan) -> Leg? {
  claim if result is some(leg) { leg.follows(start) and network.runs(leg, [start]) }

  if not network.can_follow(id, start) { return none }
  leg = network.leg(id)
  if start.event is :departed { Leg { ..leg, left: start.time } } else { leg }
}

// Fits a leg to the scan after it.
fn ending_at(network: Network, leg: Leg, end: Scan) -> Leg? {
  if not network.can_precede(leg.load, end) { return none }
  if end.event is not :arrived { return leg }
  if leg.left < end.time { Leg { ..leg, arrived: end.time } } else { none }
}

fn finish(network: Network, route: Route, end: Scan) -> Route? {
  last = try ending_at(network, route.last(), end)
  var finished = route
  finished.legs[route.legs.size - 1] = last
  finished
}

// Adds one more leg, giving the best route onto each load of the next stage.
fn extend(
  network: Network,
  routes: [Route],
  stage: [Int],
  start: Scan,
  company: Company,
) -> List<Route> {
  proved require every route in routes { route.leads_from(start, network) }
  claim every route in result { route.leads_from(start, network) }

  var longer = List<Route>()
  by_place = routes.group_by(route => copy route.last().to)
  for place, ids in stage.group_by(id => copy network.loads[id].from) {
    invariant every route in longer { route.leads_from(start, network) }

    arrivals = by_place[place]
    prove every route in arrivals { route.leads_from(start, network) }
    waiting = contenders(arrivals)
    prove every route in waiting { route.leads_from(start, network) }
    for id in ids {
      leg = network.leg(id)
      feeders = waiting.filter(route => route.last().connects_to(leg))
      best = feeders.max_by(route => route.companions) else panic("each stage connects to the last")
      prove best.leads_from(start, network)
      longer.push(Route {
        legs: best.legs + [leg],
        companions: best.companions + company.aboard(network, id),
        has_rivals: best.has_rivals or feeders.size > 1,
      })
    }
  }

  longer
}

// Of the routes to one place, a later one matters only if it has more companions than all before
// it. The second is kept anyway, to show that the first has a rival.
fn contenders(routes: [Route]) -> List<Route> {
  claim every route in result { routes.has(route) }

  var kept = List<Route>(), most = 0
  for route in routes.sorted_by(each => each.last().arrived) {
    if kept.size < 2 or route.companions > most { kept.push(route) }
    most = max(most, route.companions)
  }

  kept
}
