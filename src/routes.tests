// Holds the search for a chain of loads against a model that tries every chain.
import random { Rng }
import ./loads { Load, Span }
import ./samples { minute }
import ./scans { Event }

const window = 20m

// Loads mostly run from one place to the next, so many gaps take several, and many have rivals.
fn random_loads(edit rng: Rng) -> List<Load> {
  var loads = List<Load>()
  for _ in 0..4 + rng.below(20) {
    from = rng.below(4)
    to = (from + if rng.below(8) == 0 { 2 } else { 1 }) % 4
    left = 50 * from + 10 * rng.below(8)
    arrived = left + 10 + 10 * rng.below(4)
    loads.push(Load {
      from: "{from}",
      to: "{to}",
      departure: Span { first: minute(left - 10 * rng.below(3)), last: minute(left) },
      arrival: Span { first: minute(arrived), last: minute(arrived + 10 * rng.below(3)) },
      witnesses: Set.of([0, 1, 2, 3, 4, 5].filter(_ => rng.below(2) == 0)),
    })
  }

  loads.sorted_by(load => load.departure.last)
}

fn random_scan(edit rng: Rng, place: Int, earliest: Int) -> Scan {
  time = minute(earliest + 50 * place + 10 * rng.below(10))
  Scan { time, place: "{place}", event: Event.all[rng.below(4)] }
}

fn random_company(edit rng: Rng, loads: Int) -> Company {
  before = rng.below(loads + 2)
  after = rng.below(loads + 2)
  Company {
    before: if before < loads { before } else { none },
    after: if after < loads { after } else { none },
  }
}

fn is_with(scan: Scan, span: Span) -> Bool {
  span.last - window <= scan.time <= span.first + window
}

fn could_board(load: Load, start: Scan) -> Bool {
  load.from == start.place
    and if start.event is :departed {
      is_with(start, load.departure) and start.time < load.arrival.first
    } else {
      start.time <= load.departure.last
    }
}

fn could_alight(load: Load, end: Scan) -> Bool {
  load.to == end.place
    and if end.event is :arrived {
      is_with(end, load.arrival) and load.departure.last < end.time
    } else {
      load.arrival.first <= end.time
    }
}

fn ids_where(loads: [Load], fits: fn(Load) -> Bool) -> List<Int> {
  List.filled_by(loads.size, id => id).filter(id => fits(loads[id]))
}

fn shortest_chains(loads: [Load], start: Scan, end: Scan, ignored: Int) -> List<List<Int>> {
  if start.place == end.place or start.time >= end.time { return [] }
  var chains = ids_where(loads, load => could_board(load, start)).map(id => List.filled(1, id))
  while not chains.is_empty() {
    chains.retain(chain => not chain.has(ignored))
    whole = chains.filter(chain => could_alight(loads[chain[chain.size - 1]], end))
    if not whole.is_empty() { return whole }
    chains = chains.flat_map(chain => {
      last = loads[chain[chain.size - 1]]
      ids_where(loads, next => next.from == last.to and last.arrival.first <= next.departure.last)
        .map(id => chain + [id])
    })
  }

  []
}

// The most companions win, then the last load that left first, and then the earliest before that.
fn rank(chain: [Int], loads: [Load], company: Company) -> (Int, Int, List<Moment>) {
  known = [company.before, company.after].filter_map(id => id)
  companions = chain.sum(id => {
    known.sum(other => loads[id].witnesses.intersection(loads[other].witnesses).size)
  })

  (-companions, chain[chain.size - 1], chain.reversed().map(id => loads[id].arrival.first))
}

fn expect_likeliest(legs: [Leg], chains: [List<Int>], loads: [Load], company: Company) {
  chosen = legs.map(leg => leg.load)
  expect chosen.is_empty() == chains.is_empty()
  if chosen.is_empty() { return }
  expect chains.has(chosen)
  expect chains.all(chain => rank(chosen, loads, company) <= rank(chain, loads, company))
  expect legs.all(leg => leg.basis == :inferred(has_rivals: chains.size > 1))
}

test "a gap is explained by the likeliest of the shortest chains that fit" (seed: u32) {
  var rng = random.new(seed)
  loads = random_loads(edit rng)
  network = Network(loads, window)
  for _ in 0..20 {
    start = random_scan(edit rng, rng.below(2), earliest: -30)
    end = random_scan(edit rng, 1 + rng.below(3), earliest: -20)
    company = random_company(edit rng, loads.size)
    ignored = rng.below(2 * loads.size)  // Half of the time, this is no load's id.
    legs = between(network, start, end, company, id => id == ignored)
    expect_likeliest(legs, shortest_chains(loads, start, end, ignored), loads, company)
  }
}

// Many places, a coarse clock and few companions, so that long chains tie in every way. Some loads
// lead nowhere useful, or back, or arrive too late.
fn tangled_loads(edit rng: Rng) -> List<Load> {
  var loads = List<Load>()
  for _ in 0..20 + rng.below(50) {
    from = rng.below(11)
    to = if rng.below(6) == 0 {
      (from + 10 - rng.below(10)) % 11
    } else {
      min(from + 1 + rng.below(3), 11)
    }

    left = 10 * (from + rng.below(4))
    arrived = left + 10 * if rng.below(4) == 0 { 1 + rng.below(12) } else { 1 }
    loads.push(Load {
      from: "{from}",
      to: "{to}",
      departure: Span { first: minute(left - 10 * rng.below(2)), last: minute(left) },
      arrival: Span { first: minute(arrived), last: minute(arrived + 10 * rng.below(2)) },
      witnesses: Set.of([0, 1].filter(_ => rng.below(4) == 0)),
    })
  }

  loads.sorted_by(load => load.departure.last)
}

// The order in which a search of every load comes to them. It goes out a leg at a time, and takes
// the places in the order that the last round's loads name them.
fn search_order(loads: [Load], start: Scan, end: Scan, ignored: Int) -> List<Int> {
  var order = List<Int>(), round = ids_where(loads, load => could_board(load, start))
  while not round.is_empty() {
    round.retain(id => id != ignored)
    order.extend(round)
    var next = List<Int>()
    for place, arrivals in round.group_by(id => copy loads[id].to) {
      next += ids_where(loads, load => {
        load.from == place
          and arrivals.any(id => loads[id].arrival.first <= load.departure.last <= end.time)
      })
    }

    round = next.filter(id => not order.has(id))
  }

  order
}

fn expect_ties_as_modeled(seed: u32) {
  var rng = random.new(seed)
  loads = tangled_loads(edit rng)
  network = Network(loads, window)
  for _ in 0..20 {
    from = rng.below(4)
    to = rng.below(12)
    start = Scan {
      time: minute(10 * (from + rng.below(3))),
      place: "{from}",
      event: Event.all[rng.below(4)],
    }

    end = Scan {
      time: minute(10 * (to + rng.below(8))),
      place: "{to}",
      event: Event.all[rng.below(4)],
    }

    company = random_company(edit rng, loads.size)
    ignored = rng.below(2 * loads.size)
    legs = between(network, start, end, company, id => id == ignored)
    chains = shortest_chains(loads, start, end, ignored)
    expect legs.all(leg => leg.basis == :inferred(has_rivals: chains.size > 1))

    order = search_order(loads, start, end, ignored)
    first = chains.min_by(chain => {
      (companions, last, _) = rank(chain, loads, company)
      (
        companions,
        last,
        chain.reversed()
          .map(id => (loads[id].arrival.first, order.find(id) else panic("it's reached"))),
      )
    })

    expect legs.map(leg => leg.load) == (first else [])
  }
}

test "of chains that are equally likely, it's the one that a search of every load finds" (
  seed: u32,
) {
  expect_ties_as_modeled(seed)
}

test "the legs before two loads that arrive at once don't settle their tie" {
  expect_ties_as_modeled(212315057)
}

test "a first arrival or a last departure is put on the likeliest load that fits" (seed: u32) {
  var rng = random.new(seed)
  loads = random_loads(edit rng)
  network = Network(loads, window)
  for _ in 0..20 {
    scan = random_scan(edit rng, rng.below(4), earliest: -20)
    company = random_company(edit rng, loads.size)
    arriving = ids_where(loads, load => scan.event is :arrived and could_alight(load, scan))
    leaving = ids_where(loads, load => scan.event is :departed and could_board(load, scan))
    if scan.event is :departed { expect loads_leaving_with(network, scan) == leaving }
    for (found, ids) in [
      (leading_to(network, scan, company), arriving),
      (leading_from(network, scan, company), leaving),
    ] {
      legs: List<Leg> = if found is some(leg) { [leg] } else { [] }
      expect_likeliest(legs, ids.map(id => List.filled(1, id)), loads, company)
    }
  }
}
