// Finds the loads that could have carried a parcel while nobody scanned it.
import ./choice { Company }
import ./network { Network }
import ./scans { Scan }
import ./timeline { Leg }

pub spec fn is_chain(legs: [Leg]) -> Bool {
  legs.size > 0 and every i in 1..legs.size { legs[i - 1].connects_to(legs[i]) }
}

// Returns the legs of the likeliest chain of loads from one scan to the next, or nothing if none
// fits. It uses no load that's `ignored`. The search isn't proved, so its answer is checked here.
pub fn between(
  network: Network,
  start: Scan,
  end: Scan,
  company: Company,
  ignored: fn(Int) -> Bool,
) -> List<Leg> {
  claim if result.size > 0 {
    is_chain(result) and result[0].follows(start) and result[result.size - 1].precedes(end)
  }

  claim every leg in result { leg.basis is :inferred(_) }
  claim every leg in result { network.runs(leg, [start, end]) }

  if start.place == end.place { return [] }
  chain = choice.likeliest_chain(network, start, end, company, ignored) else return []
  var legs: List<Leg> = [
    starting_at(network, chain.loads[0], start) else panic("the first stage fits"),
  ]
  for id in chain.loads[1..] {
    invariant is_chain(legs) and legs[0].follows(start)
    invariant every leg in legs {
      network.runs(leg, [start]) and leg.arrived == network.loads[leg.load].arrived()
    }

    leg = network.leg(id)
    if not legs[legs.size - 1].connects_to(leg) { panic("each stage connects to the last") }
    legs.push(leg)
  }

  // One load can fit each of two scans at the same instant, but it can't run between them.
  last = ending_at(network, legs[legs.size - 1], end) else return []
  legs[legs.size - 1] = last
  labeled(legs, chain.has_rivals)
}

// Returns the leg that brought a parcel to its first scan, if that's an arrival with some load.
pub fn leading_to(network: Network, end: Scan, company: Company) -> Leg? {
  claim if result is some(leg) { leg.precedes(end) and leg.basis is :inferred(_) }
  claim if result is some(leg) { network.runs(leg, [end]) }

  if end.event is not :arrived { return none }
  ids = loads_arriving_with(network, end)
  leg = try ending_at(network, network.leg(try choice.likeliest_load(network, ids, company)), end)
  Leg { ..leg, basis: :inferred(has_rivals: ids.size > 1) }
}

// Returns the leg that a parcel set out on from its last scan, if that's a departure with some
// load.
pub fn leading_from(network: Network, start: Scan, company: Company) -> Leg? {
  claim if result is some(leg) { leg.follows(start) and leg.basis is :inferred(_) }
  claim if result is some(leg) { network.runs(leg, [start]) }

  if start.event is not :departed { return none }
  ids = loads_leaving_with(network, start)
  leg = try starting_at(network, try choice.likeliest_load(network, ids, company), start)
  Leg { ..leg, basis: :inferred(has_rivals: ids.size > 1) }
}

pub fn loads_leaving_with(network: Network, departure: Scan) -> List<Int> {
  network.leaving(departure.place, departure.time - network.window, departure.time + network.window)
    .filter(id => network.fits_after(id, departure))
}

fn loads_arriving_with(network: Network, arrival: Scan) -> List<Int> {
  network.arriving(arrival.place, arrival.time - network.window, arrival.time + network.window)
    .filter(id => network.fits_before(id, arrival))
}

fn labeled(legs: [Leg], has_rivals: Bool) -> List<Leg> {
  legs.map(leg => Leg { ..leg, basis: :inferred(has_rivals: has_rivals) })
}

// A ride in a load, fitted to the scan before it.
fn starting_at(network: Network, id: Int, start: Scan) -> Leg? {
  claim if result is some(leg) { leg.follows(start) and network.runs(leg, [start]) }
  claim if result is some(leg) { leg.arrived == network.loads[leg.load].arrived() }

  if not network.fits_after(id, start) { return none }
  leg = network.leg(id)
  if start.event is :departed { Leg { ..leg, left: start.time } } else { leg }
}

// Fits a leg to the scan after it.
fn ending_at(network: Network, leg: Leg, end: Scan) -> Leg? {
  if not network.fits_before(leg.load, end) { return none }
  if end.event is not :arrived { return leg }
  if leg.left < end.time { Leg { ..leg, arrived: end.time } } else { none }
}
