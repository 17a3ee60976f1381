import ./loads
import ./samples {
  Rebuilt, Sketch, Trip, minute, parcels_from, parcels_of, rebuilt_from, slow_docks,
}

// A parcel that was last scanned before minute 200 is quiet.
fn rebuilt(parcels: [Parcel]) -> Rebuilt { rebuilt_from(parcels, now: 1000, quiet_after: 800) }

// The legs of the parcel called p, with their times in minutes.
fn legs_of_p(text: Str) -> List<Text> {
  journeys = rebuilt(parcels_from(text)).journeys
  journey = journeys.first_where(journey => journey.parcel.id == "p") else panic("there's a p")
  journey.timeline.legs().map(leg => {
    basis = match leg.basis {
      :scanned => "scanned"
      :inferred(has_rivals) => if has_rivals { "one of several" } else { "inferred" }
    }

    "{leg.from} {(leg.left - minute(0)) / 1m} {leg.to} {(leg.arrived - minute(0)) / 1m} {basis}"
  })
}

test "a leg that's scanned at both ends has the parcel's own times" {
  text = """
    a: departed X 0, arrived Y 100
    p: departed X 5, arrived Y 110, departed Y 200, arrived Z 300
    """
  expect legs_of_p(text) == ["X 5 Y 110 scanned"]
}

test "a parcel that was loaded a whole window early is still scanned on its load" {
  expect legs_of_p("a: departed X 30, arrived Y 100\np: departed X 0, arrived Y 130")
    == ["X 0 Y 130 scanned"]
}

test "a parcel's lone trip isn't mistaken for its next one on the same lane" {
  text = """
    a: departed X 20, arrived Y 25
    p: departed X 0, arrived Y 5, departed X 20, arrived Y 25
    """
  expect legs_of_p(text) == ["X 20 Y 25 scanned"]
}

test "a trip made while a load was being filled isn't mistaken for that load" {
  text = """
    a: departed X 20, arrived Y 60
    p: departed X 20, arrived W 30, departed X 40, arrived Y 60
    """
  expect legs_of_p(text) == ["X 40 Y 60 scanned"]
}

const two_loads = "a b: departed X 100, arrived Y 200, departed Y 300, arrived Z 400\n"

test "a load explains a missed departure, a missed arrival or both" {
  expect legs_of_p(two_loads + "p: seen X 0, arrived Y 210") == ["X 100 Y 210 inferred"]
  expect legs_of_p(two_loads + "p: departed X 90, seen Y 250") == ["X 90 Y 200 inferred"]
  expect legs_of_p(two_loads + "p: seen X 0, delivered Y 900") == ["X 100 Y 200 inferred"]
  expect legs_of_p(two_loads + "p: arrived Y 210") == ["X 100 Y 210 inferred"]
}

test "a last departure is put on a load only once the parcel is quiet" {
  expect legs_of_p(two_loads + "p: departed X 90") == ["X 90 Y 200 inferred"]
  expect legs_of_p(two_loads + "p: departed Y 300").is_empty()
}

// These minutes, in tens, run from beyond one end of the window around minute 90 to beyond the
// other.
type Tens = Int where 5 <= it <= 13
data Outing { left: Tens, is_elsewhere: Bool, sequel: Sequel }

table Sequel     | scans: Str                      | shows_van: Bool {
  delivered_here | ", delivered X 500"             | true
  delivered_away | ", delivered V 500"             | true
  came_back      | ", delivered V 500, seen X 600" | true
  seen_first     | ", seen X 400, delivered X 500" | false
  lost           | ""                              | false
}

test "a last departure is put on a load just if no van left with it" (outings: List<Outing>) {
  // A load explains c's delivery, and p's own earlier delivery shows no van that it could be on.
  earlier = each("", "departed X 70, delivered X 80, ")
  var text = "{two_loads}c: departed X 90, delivered Y 500\np: {earlier}departed X 90"
  for n, outing in outings {
    place = if outing.is_elsewhere { "W" } else { "X" }
    text += "\nv{n}: departed {place} {10 * outing.left}{outing.sequel.scans}"
  }

  has_van = outings.any(outing => {
    outing.sequel.shows_van and not outing.is_elsewhere and 6 <= outing.left <= 12
  })

  expect legs_of_p(text).join("") == if has_van { "" } else { "X 90 Y 200 inferred" }
}

test "a van makes no difference to a departure that isn't the last scan" {
  text = "{two_loads}v: departed X 90, delivered X 150\np: departed X 90, seen Y 250"
  expect legs_of_p(text) == ["X 90 Y 200 inferred"]
}

test "a chain of loads explains a whole stop that was missed" {
  expect legs_of_p(two_loads + "p: departed X 95, arrived Z 405")
    == ["X 95 Y 200 inferred", "Y 300 Z 405 inferred"]
}

test "two parcels that both missed a hub aren't a direct load" {
  text = """
    a b c: departed X 100, arrived Y 200, departed Y 300, arrived Z 400
    p q: departed X 100, arrived Z 400
    """
  expect legs_of_p(text) == ["X 100 Y 200 inferred", "Y 300 Z 400 inferred"]
}

const bigger = "a b c: departed X 100, arrived Y 200\n"

test "a load whose parcels all fit a bigger one on its own lane is dropped" {
  // The lane is cut after p and q, and then before them.
  text = """
    first: departed X 30, arrived Y 200
    second: departed X 52, arrived Y 200
    p q: departed X 75, arrived Y 200
    """
  expect legs_of_p(bigger + text) == ["X 75 Y 200 inferred"]
}

test "a load stands if a bigger one on its own lane can't take all of its parcels" {
  expect legs_of_p(bigger + "q: departed X 65, arrived Y 200\np: departed X 75, arrived Y 200")
    == ["X 75 Y 200 scanned"]
  expect legs_of_p(bigger + "p: departed X 65, arrived Y 200\nq: departed X 75, arrived Y 200")
    == ["X 65 Y 200 scanned"]
}

test "a direct load stands if the loads through a hub can't take all of its parcels" {
  text = """
    a b c: departed X 100, arrived Y 200, departed Y 300, arrived Z 390
    p: departed X 65, arrived Z 400
    q: departed X 75, arrived Z 425
    """
  expect legs_of_p(text) == ["X 65 Z 400 scanned"]
}

test "a load stands if the bigger one that it fits is dropped" {
  text = """
    a b c d: departed X 100, arrived Y 200, departed Y 300, arrived Z 400
    first: departed X 10, arrived Z 400
    second: departed X 32, arrived Z 400
    p q: departed X 55, arrived Z 400
    e f g: departed X 80, arrived Z 400
    """
  expect legs_of_p(text) == ["X 55 Z 400 scanned"]
}

test "a direct load stands if it's as big as the others, or keeps its own times" {
  expect legs_of_p(two_loads + "p q: departed X 100, arrived Z 400") == ["X 100 Z 400 scanned"]
  text = """
    a b c: departed X 100, arrived Y 200, departed Y 300, arrived Z 400
    p q: departed X 100, arrived Z 500
    """
  expect legs_of_p(text) == ["X 100 Z 500 scanned"]
}

test "a load that any scan rules out isn't inferred" {
  scans = each(
    "seen X 101, arrived Y 200",
    "departed X 100, seen Y 199",
    "departed X 69, seen Y 250",
    "seen X 0, arrived Y 231",
    "seen X 0, seen W 150, seen Y 250",
    "seen Y 210",
  )
  expect legs_of_p("{two_loads}p: {scans}").is_empty()
}

test "a connection that left before the first load arrived isn't made" {
  text = """
    a b: departed X 100, arrived Y 200
    c d: departed Y 199, arrived Z 400
    p: seen X 0, seen Z 500
    """
  expect legs_of_p(text).is_empty()
}

test "of two loads that fit, the one with the parcel's earlier companions is chosen" {
  text = """
    a b c: departed Y 250, arrived Z 350
    d e: departed X 100, arrived Y 200, departed Y 400, arrived Z 500
    p: departed X 100, arrived Y 200, delivered Z 900
    """
  expect legs_of_p(text) == ["X 100 Y 200 scanned", "Y 400 Z 500 one of several"]
}

test "later companions count too, even for the first leg of a chain" {
  text = """
    a b: departed W 10, arrived X 20
    c d: departed W 100, arrived X 110
    e f: departed W 200, arrived X 210, departed Y 500, arrived Z 600
    g h: departed X 300, arrived Y 400
    p: seen W 0, departed Y 500, arrived Z 600
    """
  expect legs_of_p(text)
    == ["W 200 X 210 one of several", "X 300 Y 400 one of several", "Y 500 Z 600 scanned"]
}

test "earlier companions count after a first arrival, and for a last departure" {
  text = """
    a b: departed Y 150, arrived W 180
    c d: departed X 0, arrived Y 100, departed Y 160, arrived Z 190
    """
  last = each("departed Y 160", "departed Y 160, seen Z 900")
  expect legs_of_p("{text}\np: arrived Y 100, {last}")[1].starts_with("Y 160 Z 190")
}

test "later companions count for a first arrival, even across other scans" {
  text = """
    a b: departed W 0, arrived Y 100
    c d: departed X 10, arrived Y 100, departed Y 300, arrived Z 400
    p: arrived Y 100, seen Y 200, departed Y 300, arrived Z 400
    """
  expect legs_of_p(text) == ["X 10 Y 100 one of several", "Y 300 Z 400 scanned"]
}

test "each of a load's witnesses is shown as scanned on it" (
  trips: List<Trip>,
  sketches: List<Sketch>,
) {
  Rebuilt { network, journeys, .. } = rebuilt(parcels_of(trips, sketches))
  for position, journey in journeys {
    legs = journey.timeline.legs()
    for id, load in network.loads {
      scanned = legs.count(leg => leg.load == id and leg.basis is :scanned)
      expect scanned == if load.witnesses.has(position) { 1 } else { 0 }
    }
  }
}

test "a parcel that revealed a load has a leg, whichever loads are dropped" (seed: u32) {
  parcels = slow_docks(seed)
  journeys = rebuilt(parcels).journeys
  for load in loads.discover(parcels, 30m) {
    for witness in load.witnesses { expect not journeys[witness].timeline.legs().is_empty() }
  }
}

test "no leg overlaps another or contradicts a scan" (trips: List<Trip>, sketches: List<Sketch>) {
  parcels = parcels_of(trips, sketches)
  Rebuilt { network, journeys, .. } = rebuilt(parcels)
  for position, journey in journeys {
    legs = journey.timeline.legs()
    for i, leg in legs {
      load = network.loads[leg.load]
      expect leg.from == load.from and leg.to == load.to and leg.left < leg.arrived
      expect load.departure.admits(leg.left, 30m) and load.arrival.admits(leg.arrived, 30m)
      expect legs[..i].all(earlier => earlier.arrived <= leg.left)
      expect not parcels[position].scans.any(scan => leg.left < scan.time < leg.arrived)
      if leg.basis is :scanned { expect load.witnesses.has(position) }
    }
  }
}
