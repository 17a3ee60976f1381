import random
import ./companions { Sighting }
import ./samples { Sketch, Trip, minute, parcels_from, parcels_of, rebuilt_from }
import ./scans { Event, Parcel, Scan }

// The search list at minute 2000, when a parcel that was last scanned before 1000 is quiet.
fn leads_in(text: Str) -> List<(Text, Lead)> {
  parcels = parcels_from(text)
  rebuilt_from(parcels, now: 2000, quiet_after: 1000)
    .leads()
    .map(lead => (copy parcels[lead.journey].id, copy lead))
}

fn outline(text: Str) -> List<Text> {
  leads_in(text).map(((id, lead)) => "{id} {lead.status.name} {(lead.due - minute(0)) / 1m}")
}

fn lead_of_p(text: Str) -> Lead {
  (_, lead) = leads_in(text).first_where(((id, _)) => id == "p") else panic("p is listed")
  lead
}

fn last_load_of_p(text: Str) -> LastLoad { lead_of_p(text).last_load else panic("p has a load") }

fn companions_of_p(text: Str) -> Companions { last_load_of_p(text).companions }

const ride = "departed X 0, arrived Y 100"

test "a parcel is left behind from when most of its companions were farther along" {
  text = """
    a: {ride}, seen W 200, delivered W 900
    b: {ride}, departed Y 150, arrived Z 300, delivered Z 900
    c: {ride}, seen Z 400, delivered Z 900
    p: {ride}
    """
  expect outline(text) == ["p left_behind 300"]
  expect companions_of_p(text).sightings == [
    Sighting { place: "Z", is_delivery: false, count: 2, first: minute(300) },
    Sighting { place: "W", is_delivery: false, count: 1, first: minute(200) },
  ]
}

test "it's due at the scan that made a majority, whatever the order of its companions" {
  text = """
    a: {ride}, delivered Z 700
    b: {ride}, delivered Z 200
    c: {ride}, seen Y 1500
    d: {ride}, delivered Z 400
    e f: {ride}, delivered Z 300
    p: {ride}
    """
  expect outline(text) == ["p left_behind 400"]
}

test "companions that are still there, just leaving or sent back don't leave it behind" {
  later = each("seen Y 1500", "departed Y 1500", "arrived X 1500")
  expect outline("a b: {ride}, {later}\np: {ride}") == ["p quiet 1100"]
}

test "half of its companions aren't enough" {
  expect outline("a: {ride}, seen Z 1500\nb: {ride}, seen Y 1500\np: {ride}") == ["p quiet 1100"]
}

test "delivery from the same depot is farther along" {
  text = "a: {ride}, delivered Y 500\np: {ride}"
  expect outline(text) == ["p left_behind 500"]
  expect companions_of_p(text).sightings
    == [Sighting { place: "Y", is_delivery: true, count: 1, first: minute(500) }]
}

test "where its companions were before the load doesn't count" {
  expect outline("a: seen W -50, {ride}, seen Y 1500\np: {ride}") == ["p quiet 1100"]
}

test "a companion that was scanned off early is farther along from then on" {
  text = """
    a: {ride}, delivered Y 400
    b c: seen X -10, arrived Y 75, delivered Y 90
    p: {ride}
    """
  expect outline(text) == ["p left_behind 90"]
  expect companions_of_p(text).sightings
    == [Sighting { place: "Y", is_delivery: true, count: 3, first: minute(90) }]
}

test "where a companion was before it was loaded late doesn't count" {
  text = "a: {ride}, seen Y 1500\nb c: seen W 10, departed X 20, seen Y 1500\np: {ride}"
  expect outline(text) == ["p quiet 1100"] and companions_of_p(text).count == 3
}

test "a parcel that left with a load was due when the load arrived" {
  expect outline("a b: {ride}, seen Y 1500\np: departed X 5") == ["p not_scanned_off 100"]
  expect outline("a b: {ride}, seen Z 1500\np: departed X 5") == ["p left_behind 100"]
}

test "other loads that left at the same time are named" {
  text = "a b: {ride}\nc d: departed X 10, arrived Z 200\np: departed X 5"
  expect last_load_of_p(text).leg.load == 0 and lead_of_p(text).rivals == [1]
}

test "a parcel that may be on a van has each load that it could have left on named, in order" {
  text = """
    a b: departed X 10, arrived Z 200
    c d: {ride}
    e f: departed X 36, arrived W 200
    p: departed X 5
    v: departed X 5, delivered X 300
    """
  expect lead_of_p(text)
    == Lead { journey: 6, status: :quiet, due: minute(1005), last_load: none, rivals: [0, 1] }
}

test "a parcel that may be on a van isn't a companion in the load that left beside it" {
  text = "a: {ride}, delivered Y 500\np: {ride}\nq: departed X 5\nv: departed X 5, delivered X 300"
  expect outline(text) == ["p left_behind 500", "q quiet 1005"]
}

test "a parcel that was last seen in a building has no other load that it may have left on" {
  text = "a: {ride}\nb c: departed Z 200, arrived W 300\np: {ride}, seen Z 200"
  expect lead_of_p(text).rivals.is_empty()
}

test "places where as many companions appeared are in order of time" {
  text = "a: {ride}, seen W 1600\nb: {ride}, seen Z 1500\np: {ride}"
  expect companions_of_p(text).sightings.map(sighting => sighting.place) == ["Z", "W"]
}

test "a delivery and another scan that tie at one place are in order of their first companions" {
  text = """
    p: {ride}, seen Z 200
    a: {ride}, delivered Z 400
    b c: {ride}, seen Z 300
    d: {ride}, delivered Z 300
    """
  expect companions_of_p(text).sightings.map(sighting => sighting.is_delivery) == [true, false]
}

test "a parcel that has moved on by itself isn't left behind" {
  later = each("departed Y 200", "seen W 200")
  expect outline("a b: {ride}, delivered Z 500\np: {ride}, {later}") == ["p quiet 1200"]
}

test "a scan elsewhere counts even at the instant that its load arrived" {
  expect outline("a b: {ride}, delivered Z 500\np: {ride}, arrived Z 100, seen Y 900")
    == ["p quiet 1900"]
}

// With so few minutes, some scans tie with each other or with the load's arrival.
type Soon = Int where 100 <= it <= 103
data Later { at: Soon, event: Event, is_elsewhere: Bool }

test "a parcel is left behind just if it has stayed where its load took it" (later: List<Later>) {
  var scans = ""
  for scan in later {
    scans += ", {scan.event.name} {if scan.is_elsewhere { "Z" } else { "Y" }} {scan.at}"
  }

  // Wherever it has been, it ends up back at Y, where a scanned or an inferred leg took it.
  start = each(ride, "seen X -10, arrived Y 100", "departed X 0, seen Y 100")
  has_stayed = later.all(scan => not scan.is_elsewhere and scan.event is :arrived | :seen)
  expect outline("a b: {ride}, delivered Z 500\np: {start}{scans}, seen Y 900")
    == [if has_stayed { "p left_behind 500" } else { "p quiet 1900" }]
}

test "rivals to an earlier leg don't stop a parcel from being left behind" {
  text = """
    a: {ride}, delivered Y 500
    b c: departed W -300, arrived X -200, delivered X 500
    d e: departed W -200, arrived X -100, delivered X 500
    p: seen W -400, {ride}
    """
  expect outline(text) == ["p left_behind 500"]
}

test "guessed companions change neither the due time nor the sightings" {
  text = """
    a: {ride}, delivered Z 700
    b c: departed X 200, arrived Y 300, delivered Y 900
    p: {ride}
    x y: seen X -10, delivered Y 400
    """
  expect outline(text) == ["p left_behind 700"]
  expect companions_of_p(text).sightings
    == [Sighting { place: "Z", is_delivery: true, count: 1, first: minute(700) }]
}

test "a companion counts even if its leg in another load is a guess" {
  text = """
    a: {ride}, delivered Z 700
    b c: departed Y 200, arrived Z 300, delivered Z 900
    d e: departed Y 400, arrived Z 500, delivered Z 900
    p: {ride}
    """
  expect outline(text) == ["p left_behind 700"]
}

test "a lost truck's parcels aren't left behind by a smaller load that left beside it" {
  leads = leads_in("a b: {ride}, delivered Z 500\np q r: departed X 5")
  expect leads.size == 3 and leads.all(((_, lead)) => lead.status != :left_behind)
}

test "only quiet parcels are listed, the most overdue first" {
  text = """
    b a: seen X 500
    oldest: seen X 0
    delivered: delivered X 0
    returned: delivered X 0, seen Y 700
    recent: seen X 1000
    """
  expect outline(text)
    == ["oldest quiet 1000", "b quiet 1500", "a quiet 1500", "returned quiet 1700"]
}

test "on any scans, a parcel that's left behind has a companion farther along" (
  trips: List<Trip>,
  sketches: List<Sketch>,
) {
  parcels = parcels_of(trips, sketches)
  rebuilt = rebuilt_from(parcels, now: 300, quiet_after: 100)
  for lead in rebuilt.leads() {
    expect lead.due <= minute(300)
    if lead.status is not :left_behind { continue }
    leg = rebuilt.journeys[lead.journey].timeline.legs().last() else panic("it has a load")
    expect rebuilt.journeys.any(other => {
      other.parcel.id != parcels[lead.journey].id
        and other.timeline.legs().any(ridden => ridden.load == leg.load)
        and other.parcel.scans.any(scan => {
          scan.time > rebuilt.network.loads[leg.load].left()
            and (scan.event == :delivered or not [leg.from, leg.to].has(scan.place))
        })
    })
  }
}

// A slow model, which looks through every other journey for each parcel that's listed.
fn model_next_scans(parcel: Int, last: Leg, all: [Journey]) -> List<Scan?> {
  var next = List<Scan?>()
  for other, journey in all {
    legs = journey.timeline.legs()
    own = legs.first_where(leg => leg.load == last.load and not leg.has_rivals()) else continue
    if other == parcel { continue }
    farther = journey.parcel.scans.filter(scan => {
      scan.time >= own.arrived
        and (scan.event == :delivered or not [last.from, last.to].has(scan.place))
    })

    next.push(farther.first())
  }

  next
}

fn expect_as_modeled(parcels: [Parcel]) {
  rebuilt = rebuilt_from(parcels, now: 400, quiet_after: 100)
  for lead in rebuilt.leads() {
    known = lead.last_load else continue
    next = model_next_scans(lead.journey, known.leg, rebuilt.journeys)
    farther = next.filter_map(scan => scan)
    sightings = farther
      .group_by(scan => (copy scan.place, scan.event == :delivered))
      .map((key, scans) => {
        first = scans.map(scan => scan.time).sorted()[0]
        Sighting { place: key.0, is_delivery: key.1, count: scans.size, first }
      })

    expect known.companions.count == next.size
    expect known.companions.sightings
      == sightings.sorted_by(each => (-each.count, each.first, each.place[..]))
    if lead.status == :left_behind and known.position == :unloaded {
      expect lead.due == farther.map(scan => scan.time).sorted()[next.size / 2]
    }
  }
}

test "on any scans, what's said of a parcel's companions agrees with the model" (
  trips: List<Trip>,
  sketches: List<Sketch>,
) {
  expect_as_modeled(parcels_of(trips, sketches))
}

test "a parcel isn't its own companion, even if it's farther along itself" (seed: u32) {
  var rng = random.new(seed), text = ""
  for n in 0..2 + rng.below(8) {
    text += "p{n}: {["departed X 0", "seen X -10"][rng.below(2)]}, arrived Y 100"
    for _ in 0..rng.below(3) {
      text += ", {["seen", "delivered"][rng.below(2)]} {["Y", "Z", "W"][rng.below(3)]} {200 + rng.below(4)}"
    }

    text += "\n"
  }

  expect_as_modeled(parcels_from(text))
}

test "a parcel that rode a load twice isn't made due by its own scan between the rides" {
  text = """
    a: departed X 20, arrived Y 25, delivered Z 200
    b: departed X 20, arrived Y 25, delivered Z 300
    p: seen X 0, arrived Y 22, seen W 22, departed X 23, seen Y 26
    """
  expect outline(text) == ["p left_behind 300"]
}
