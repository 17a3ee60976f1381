// Finds the loads that could have carried a parcel while nobody scanned it.
import ./choice { Company }
import ./network { Network }
import ./scans { Scan }
import ./timeline { Leg }

pub spec fn is_chain(legs: [Leg]) -> Bool {
  legs.size > 0 and every i in 1..legs.size { legs[i - 1].connects_to(legs[i]) }
}

// Returns the legs of the likeliest chain of loads from one scan to the next, or nothing if none
// fits. It uses no load that's `ignored`. The search isn't proved, so its answer is checked here.
pub fn between(
  network: Network,
  start: Scan,
  end: Scan,
  company: Company,
  ignored: fn(Int) -> Bool,
) -> List<Leg> {
  claim if result.size > 0 {
    is_chain(result) and result[0].follows(start) and result[result.size - 1].precedes(end)
  }

  claim every leg in result { leg.basis is :inferred(_) }
  claim every leg in result { network.runs(leg, [start, end]) }

  if start.place == end.place { return [] }
  chain = choice.likeliest_chain(network, start, end, company, ignored) else return []
  first = starting_at(network, network.inferred_leg(chain.loads[0], chain.has_rivals), start)
    else panic("the first stage fits")
  var legs: List<Leg> = [first]
  for id in chain.loads[1..] {
    invariant is_chain(legs) and legs[0].follows(start)
    invariant every leg in legs {
      network.runs(leg, [start]) and leg.arrived == network.loads[leg.load].arrived()
    }

    leg = network.inferred_leg(id, chain.has_rivals)
    if not legs[legs.size - 1].connects_to(leg) { panic("each stage connects to the last") }
    legs.push(leg)
  }

  // One load can fit each of two scans at the same instant, but it can't run between them.
  last = ending_at(network, legs[legs.size - 1], end) else return []
  legs[legs.size - 1] = last
  legs
}

// Returns the leg that brought a parcel to its first scan, if that's an arrival with some load.
pub fn leading_to(network: Network, end: Scan, company: Company) -> Leg? {
  claim if result is some(leg) { leg.precedes(end) and leg.basis is :inferred(_) }
  claim if result is some(leg) { network.runs(leg, [end]) }

  if end.event is not :arrived { return none }
  ids = loads_arriving_with(network, end)
  id = try choice.likeliest_load(network, ids, company)
  ending_at(network, network.inferred_leg(id, has_rivals: ids.size > 1), end)
}

// Returns the leg that a parcel set out on from its last scan, if that's a departure with some
// load.
pub fn leading_from(network: Network, start: Scan, company: Company) -> Leg? {
  claim if result is some(leg) { leg.follows(start) and leg.basis is :inferred(_) }
  claim if result is some(leg) { network.runs(leg, [start]) }

  if start.event is not :departed { return none }
  ids = loads_leaving_with(network, start)
  id = try choice.likeliest_load(network, ids, company)
  starting_at(network, network.inferred_leg(id, has_rivals: ids.size > 1), start)
}

pub fn loads_leaving_with(network: Network, departure: Scan) -> List<Int> {
  network.leaving(departure.place, departure.time - network.window, departure.time + network.window)
    .filter(id => network.fits_after(id, departure))
}

fn loads_arriving_with(network: Network, arrival: Scan) -> List<Int> {
  network.arriving(arrival.place, arrival.time - network.window, arrival.time + network.window)
    .filter(id => network.fits_before(id, arrival))
}

// Fits a leg that has its load's own times to the scan before it.
fn starting_at(network: Network, leg: Leg, start: Scan) -> Leg? {
  proved require network.runs(leg, [])
  claim if result is some(fitted) { fitted.follows(start) and network.runs(fitted, [start]) }
  claim if result is some(fitted) { fitted.arrived == network.loads[fitted.load].arrived() }

  if not network.fits_after(leg.load, start) { return none }
  if start.event is :departed { Leg { ..leg, left: start.time } } else { leg }
}

// Fits a leg to the scan after it.
fn ending_at(network: Network, leg: Leg, end: Scan) -> Leg? {
  if not network.fits_before(leg.load, end) { return none }
  if end.event is not :arrived { return leg }
  if leg.left < end.time { Leg { ..leg, arrived: end.time } } else { none }
}
