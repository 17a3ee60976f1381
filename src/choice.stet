// Chooses among the loads, or the chains of loads, that fit a parcel's scans. The whole rule is
// here, with its ties.
import ./chains
import ./network { Network }
import ./scans { Scan }
import ./timetable { Link }

// The loads that a parcel is known to have been in just before and after a gap. Their witnesses
// are its companions, and a load that carried more of them is likelier to have carried it too.
pub data Company { before: Int? = none, after: Int? = none }

fn Company.aboard(self, network: Network, load: Int) -> Int {
  var count = 0
  for known in [@before, @after] {
    if known is some(id) { count += network.shared_witnesses(id, load) }
  }

  count
}

// The load with the most companions, and then the one that left first.
pub fn likeliest_load(network: Network, loads: [Int], company: Company) -> Int? {
  loads.min_by(load => (-company.aboard(network, load), load))
}

pub data Chain { loads: List<Int>, has_rivals: Bool }

// A link, and the most companions on any chain from the start of the gap that ends with it.
data Candidate { link: Link, companions: Int }

// Returns the likeliest chain between two scans that uses no `ignored` load, if there's any.
//
// The fewest legs win, since they take the fewest missed scans, and then the most companions. Ties
// are settled from the end. The last load is the one that left first. Each load before it is the
// one that arrived first, and of two that arrived at once, the first by `search_rank`.
pub fn likeliest_chain(
  network: Network,
  start: Scan,
  end: Scan,
  company: Company,
  ignored: fn(Int) -> Bool,
) -> Chain? {
  stages = candidates_in(chains.stages_between(network, start, end, ignored), network, company)
  lasts = try stages.last()
  last = lasts.min_by(each => (-each.companions, each.link.load)) else panic("no stage is empty")
  var chosen = last.link, loads: List<Int> = [chosen.load], has_rivals = lasts.size > 1
  var order = List<Turns>()
  for at in reverse 0..stages.size - 1 {
    feeders = stages[at].filter(each => each.link.connects_to(chosen))
    tied = best_of(feeders)

    // The order is slow to work out, so that's done only when links from two places first tie.
    if order.is_empty() and tied.any(link => link.from != tied[0].from) {
      order = search_order(chains.stages_from(network, start, end, at, ignored), tied)
    }

    chosen = tied.min_by(link => search_rank(link, order.get(at - 1))) else panic("one is best")
    loads.push(chosen.load)
    has_rivals = has_rivals or feeders.size > 1
  }

  Chain { loads: loads.reversed(), has_rivals }
}

// Those with the most companions, and of those the ones that arrived first.
fn best_of(feeders: [Candidate]) -> List<Link> {
  best = feeders.min_by(each => (-each.companions, each.link.arrived)) else return []
  feeders.filter_map(each => {
    if each.companions == best.companions and each.link.arrived == best.link.arrived {
      each.link
    } else {
      none
    }
  })
}

// The places that one stage leads to, each with its position in the search's order.
type Turns = Map<Int, Int>

// A search outward from the gap's start takes a stage's links by the turns of the places that they
// leave, and then in the order that they left. With no turns, they all leave one place.
fn search_rank(link: Link, turns: read Turns?) -> (Int, Int) {
  (if turns is some(known) { known[link.from] } else { 0 }, link.load)
}

// The order in which that search comes to each stage's places, on the way to the tied links.
fn search_order(take stages: List<List<Link>>, tied: [Link]) -> List<Turns> {
  var wanted = Set.of(tied.map(link => link.from))
  for edit stage in reverse stages {
    stage.retain(link => wanted.has(link.to))
    wanted = Set.of(stage.map(link => link.from))
  }

  var order = List<Turns>()
  for edit stage in stages {
    stage.sort_by(link => search_rank(link, order.last()))
    var turns: Turns = Map()
    for link in stage { _ = turns.get_or_insert(link.to, turns.size) }
    order.push(turns)
  }

  order
}

// Counts the companions along the chains, a stage at a time.
fn candidates_in(
  stages: [List<Link>],
  network: Network,
  company: Company,
) -> List<List<Candidate>> {
  var counted = List<List<Candidate>>()
  for stage in stages {
    leaders = counted.last().map(earlier => leaders_by_place(earlier))
    counted.push(stage.map(link => {
      so_far = if leaders is some(by_place) {
        most_companions(by_place[link.from], link.left)
      } else {
        0
      }

      Candidate { link, companions: so_far + company.aboard(network, link.load) }
    }))
  }

  counted
}

// The candidates that bring more companions to a place than all that arrive before them, in order.
fn leaders_by_place(stage: [Candidate]) -> Map<Int, List<Candidate>> {
  var by_place = Map<Int, List<Candidate>>()
  for candidate in stage.sorted_by(each => each.link.arrived) {
    edit leaders = by_place.get_or_insert(candidate.link.to, [])
    if leaders.last() is some(last) and last.companions >= candidate.companions { continue }
    leaders.push(candidate)
  }

  by_place
}

// The most that have been brought to a place by this time.
fn most_companions(leaders: [Candidate], time: Moment) -> Int {
  leaders[leaders.partition_point(leader => leader.link.arrived <= time) - 1].companions
}
