// Finds the loads that could have carried a parcel while nobody scanned it.
import ./chains
import ./network { Network }
import ./scans { Scan }
import ./timeline { Leg }
import ./timetable { Link }

// The loads that a parcel is known to have been in just before and after a gap. Their witnesses
// are its companions, and a load that carried more of them is likelier to have carried it too.
pub data Company { before: Int? = none, after: Int? = none }

fn Company.aboard(self, network: Network, load: Int) -> Int {
  var count = 0
  for known in [@before, @after] {
    if known is some(id) { count += network.shared_witnesses(id, load) }
  }

  count
}

fn Company.likeliest(self, network: Network, loads: [Int]) -> Int? {
  loads.max_by(load => (@aboard(network, load), -load))
}

pub spec fn is_chain(legs: [Leg]) -> Bool {
  legs.size > 0 and every i in 1..legs.size { legs[i - 1].connects_to(legs[i]) }
}

// The likeliest chain from the start of a gap that ends with one link.
data Route {
  last: Link,
  previous: Int? = none,  // a position among the routes that are one leg shorter
  companions: Int,
  has_rivals: Bool = false,  // whether any other of those connects to it
}

// Returns the legs that lead from one scan to the next, or nothing if no chain of loads fits. The
// chain with the fewest legs wins, since it takes the fewest missed scans, then the one with the
// most companions, and then the earliest. It uses no load that's `ignored`.
pub fn between(
  network: Network,
  start: Scan,
  end: Scan,
  company: Company,
  ignored: fn(Int) -> Bool,
) -> List<Leg> {
  claim if result.size > 0 {
    is_chain(result) and result[0].follows(start) and result[result.size - 1].precedes(end)
  }

  claim every leg in result { leg.basis is :inferred(_) }
  claim every leg in result { network.runs(leg, [start, end]) }

  if start.place == end.place { return [] }
  stages = chains.stages_between(network, start, end, ignored)
  if stages.is_empty() { return [] }
  (ids, has_rivals) = likeliest_chain(network, stages, company)
  var legs: List<Leg> = [starting_at(network, ids[0], start) else panic("the first stage fits")]
  for id in ids[1..] {
    invariant is_chain(legs) and legs[0].follows(start)
    invariant every leg in legs {
      network.runs(leg, [start]) and leg.arrived == network.loads[leg.load].arrived()
    }

    leg = network.leg(id)
    if not legs[legs.size - 1].connects_to(leg) { panic("each stage connects to the last") }
    legs.push(leg)
  }

  // One load can fit each of two scans at the same instant, but it can't run between them.
  last = ending_at(network, legs[legs.size - 1], end) else return []
  legs[legs.size - 1] = last
  labeled(legs, has_rivals)
}

// Returns the leg that brought a parcel to its first scan, if that's an arrival with some load.
pub fn leading_to(network: Network, end: Scan, company: Company) -> Leg? {
  claim if result is some(leg) { leg.precedes(end) and leg.basis is :inferred(_) }
  claim if result is some(leg) { network.runs(leg, [end]) }

  if end.event is not :arrived { return none }
  ids = loads_arriving_with(network, end)
  leg = try ending_at(network, network.leg(try company.likeliest(network, ids)), end)
  Leg { ..leg, basis: :inferred(has_rivals: ids.size > 1) }
}

// Returns the leg that a parcel set out on from its last scan, if that's a departure with some
// load.
pub fn leading_from(network: Network, start: Scan, company: Company) -> Leg? {
  claim if result is some(leg) { leg.follows(start) and leg.basis is :inferred(_) }
  claim if result is some(leg) { network.runs(leg, [start]) }

  if start.event is not :departed { return none }
  ids = loads_leaving_with(network, start)
  leg = try starting_at(network, try company.likeliest(network, ids), start)
  Leg { ..leg, basis: :inferred(has_rivals: ids.size > 1) }
}

pub fn loads_leaving_with(network: Network, departure: Scan) -> List<Int> {
  network.leaving(departure.place, departure.time - network.window, departure.time + network.window)
    .filter(id => network.fits_after(id, departure))
}

fn loads_arriving_with(network: Network, arrival: Scan) -> List<Int> {
  network.arriving(arrival.place, arrival.time - network.window, arrival.time + network.window)
    .filter(id => network.fits_before(id, arrival))
}

fn labeled(legs: [Leg], has_rivals: Bool) -> List<Leg> {
  legs.map(leg => Leg { ..leg, basis: :inferred(has_rivals: has_rivals) })
}

// A ride in a load, fitted to the scan before it.
fn starting_at(network: Network, id: Int, start: Scan) -> Leg? {
  claim if result is some(leg) { leg.follows(start) and network.runs(leg, [start]) }
  claim if result is some(leg) { leg.arrived == network.loads[leg.load].arrived() }

  if not network.fits_after(id, start) { return none }
  leg = network.leg(id)
  if start.event is :departed { Leg { ..leg, left: start.time } } else { leg }
}

// Fits a leg to the scan after it.
fn ending_at(network: Network, leg: Leg, end: Scan) -> Leg? {
  if not network.fits_before(leg.load, end) { return none }
  if end.event is not :arrived { return leg }
  if leg.left < end.time { Leg { ..leg, arrived: end.time } } else { none }
}

// Returns a load from each stage, and whether any other chain runs through them all.
fn likeliest_chain(network: Network, stages: [List<Link>], company: Company) -> (List<Int>, Bool) {
  firsts =
    stages[0].map(link => Route { last: link, companions: company.aboard(network, link.load) })
  var by_length: List<List<Route>> = [firsts]
  for stage in stages[1..] {
    by_length.push(extend(network, by_length[by_length.size - 1], stage, company))
  }

  whole = by_length[by_length.size - 1]
  var position = whole.find_max_by(route => (route.companions, -route.last.load))
  var ids = List<Int>(), has_rivals = whole.size > 1
  for routes in reverse by_length {
    route = routes[position else panic("a route goes back to the first stage")]
    ids.push(route.last.load)
    has_rivals = has_rivals or route.has_rivals
    position = route.previous
  }

  (ids.reversed(), has_rivals)
}

// Adds one more leg, giving the best route onto each link of the next stage.
fn extend(network: Network, routes: [Route], stage: [Link], company: Company) -> List<Route> {
  waiting = contenders(routes)
  stage.map(link => {
    here = waiting[link.from]
    feeders = here[..here.partition_point(at => routes[at].last.arrived <= link.left)]
    best = feeders.max_by(at => routes[at].companions) else panic("the first to arrive connects")
    Route {
      last: link,
      previous: best,
      companions: routes[best].companions + company.aboard(network, link.load),
      has_rivals: feeders.size > 1,
    }
  })
}

// The positions of the routes to each place, in the order that they arrive. A later one matters
// only if it has more companions than all before it. The second is kept anyway, to show that the
// first has a rival.
fn contenders(routes: [Route]) -> Map<Int, List<Int>> {
  var by_place = Map<Int, List<Int>>()
  for at in List.filled_by(routes.size, at => at).sorted_by(at => routes[at].last.arrived) {
    // The most companions so far are those of one of the last two that were kept.
    edit kept = by_place.get_or_insert(routes[at].last.to, [])
    if kept.size < 2
        or kept.last_items(2).all(other => routes[other].companions < routes[at].companions) {
      kept.push(at)
    }
  }

  by_place
}
