import random
import ./samples { Sketch, Trip, minute, parcels_from, parcels_of, rebuilt_from }
import ./search_log { Outcome }

const ride = "departed X 0, arrived Y 100"

// Where to look for the parcel p at minute 2000, each place with its earliest minute.
fn places_of_p(text: Str) -> List<Text> {
  parcels = parcels_from(text)
  rebuilt = rebuilt_from(parcels, now: 2000, quiet_after: 1000)
  leads = rebuilt.leads()
  lead = leads.first_where(each => parcels[each.journey].id == "p") else panic("p is listed")
  places_to_look(lead, parcels[lead.journey].last_scan(), rebuilt.network.loads)
    .map((place, earliest) => "{place} {(earliest - minute(0)) / 1m}")
}

test "a parcel with no load is looked for where it was last scanned" {
  expect places_of_p("p: seen W 0, departed X 5") == ["X 5"]
}

test "its load's destination comes first, then its last scan, other loads and its companions" {
  text = """
    a b: {ride}, seen V 400
    c: {ride}, seen W 300
    d e: departed X 10, arrived Z 200
    p: departed X 5
    """
  expect places_of_p(text) == ["Y 100", "X 5", "Z 200", "V 400", "W 300"]
}

test "a companion's delivery gives no place" {
  expect places_of_p("a: {ride}, delivered Z 300\nb: {ride}, seen W 400\np: {ride}")
    == ["Y 100", "W 400"]
}

test "a parcel that has moved on isn't looked for where its companions went" {
  expect places_of_p("a b: {ride}, seen Z 300\np: {ride}, seen W 200, seen Y 500") == ["Y 500"]
}

test "a place that comes up twice keeps its first position and its latest time" {
  seen = each(150, 250)
  text = """
    a b: {ride}, seen W 400
    c: {ride}, seen Z {seen}
    d e: departed X 10, arrived Z 200
    f g: departed X 20, arrived Y 180
    p: departed X 5
    """
  expect places_of_p(text) == ["Y 180", "X 5", "Z {max(seen, 200)}", "W 400"]
}

fn search_at(place: Str, at: Int, outcome: Outcome) -> Search {
  Search { time: minute(at), place, outcome }
}

test "of equally late finds, the first by name is taken, in any case and any order" (seed: u16) {
  var finds = ["Derby", "ANNEX", "annex", "Annex"].map(place => search_at(place, 10, :found))
  finds.push(search_at("Aisle", 9, :found))
  var rng = random.new(seed)
  rng.shuffle(edit finds)
  expect standing_find(finds) == search_at("annex", 10, :found)
}

test "only a miss at the place that's taken, then or later, undoes a find" {
  finds: List<Search> = [search_at("B", 10, :found), search_at("A", 10, :found)]
  expect standing_find(finds + [search_at("a", each(10, 11), :missing)]) is none
  expect standing_find(finds + [search_at("A", 9, :missing), search_at("B", 11, :missing)])
    == search_at("A", 10, :found)
}

data Sweep { place: Text, time: Moment }

// A slow model of README.md's rules for the sheets. It says where one parcel goes, and what its
// line there says.
fn model_entry(
  lead: Lead,
  journey: Journey,
  loads: [Load],
  rows: [Search],
  sweeps: [Sweep],
) -> (Text, Text) {
  last = journey.parcel.last_scan()
  counted = rows.filter(row => row.time > last.time)
  misses = counted.filter(row => row.outcome == :missing)
  finds = counted.filter(row => row.outcome == :found)
  for find in finds {
    is_taken = finds.all(other => {
      other.time < find.time or (other.time == find.time and find.place <= other.place)
    })

    if is_taken and not misses.any(miss => miss.place == find.place and miss.time >= find.time) {
      return ("found", "{find.place} {find.time}")
    }
  }

  var mentions = List<(Text, Moment?)>()
  if journey.timeline.steps.last() is some(:leg(leg)) {
    mentions.push((loads[leg.load].to, loads[leg.load].arrival.first))
  }

  mentions.push((last.place, none))
  for id in lead.rivals { mentions.push((loads[id].to, loads[id].arrival.first)) }
  if lead.last_load is some(known) and known.position != :moved_on {
    for seen in known.companions.sightings.filter(each => not each.is_delivery) {
      mentions.push((seen.place, seen.first))
    }
  }

  var open = List<Text>(), closed = List<Text>()
  for (place, _) in mentions {
    missed = misses.filter(miss => miss.place == place).map(miss => miss.time)
    swept = sweeps.filter(sweep => sweep.place == place and last.time < sweep.time)
    is_out = (missed + swept.map(sweep => sweep.time)).any(time => {
      not mentions.any(((name, from)) => name == place and time < (from else time))
    })

    if is_out { closed.push_unique(place) } else { open.push_unique(place) }
  }

  (open.first() else "nowhere", closed.join(" "))
}

fn model_sheets(
  leads: [Lead],
  all: [Journey],
  loads: [Load],
  searches: Map<Text, List<Search>>,
  sweeps: [Sweep],
) -> List<Text> {
  entries = leads.map(lead => {
    journey = all[lead.journey]
    model_entry(lead, journey, loads, searches.get(journey.parcel.id) else [], sweeps)
  })

  var titles = List<Text>(), lines = List<Text>()
  for (title, _) in entries {
    if title != "nowhere" and title != "found" { titles.push_unique(title) }
  }

  for wanted in titles + ["nowhere", "found"] {
    for position, (title, detail) in entries {
      if title == wanted { lines.push("{title}: {position} {detail}") }
    }
  }

  lines
}

fn outline(sheet: Sheet) -> List<Text> {
  title: Text = match sheet.heading {
    :look_at(place) => place
    :nowhere_left => "nowhere"
    :found => "found"
  }

  sheet.entries.map(entry => match entry.progress {
    :not_at(places) => "{title}: {entry.lead} {places.join(" ")}"
    :found_by(find) => "{title}: {entry.lead} {find.place} {find.time}"
  })
}

// The searches are at the same few places and times as the scans, so there are many ties.
// The log is judged with no sweeps, and again after each one that's added.
fn expect_as_modeled(parcels: [Parcel], edit rng: random.Rng) {
  var log = SearchLog {}
  for parcel in parcels {
    log.searches[parcel.id] = List.filled_by(rng.below(9), _ => {
      outcome: Outcome = if rng.below(6) == 0 { :found } else { :missing }
      search_at(["x", "y", "z", "w"][rng.below(4)], 20 * rng.below(15), outcome)
    })
  }

  rebuilt = rebuilt_from(parcels, now: 400, quiet_after: 100)
  leads = rebuilt.leads()
  var sweeps = List<Sweep>()
  for _ in 0..6 {
    sheets = sheets_for(leads, rebuilt.journeys, rebuilt.network.loads, log)
    expect sheets.all(sheet => not sheet.entries.is_empty())
    expect sheets.flat_map(sheet => outline(sheet))
      == model_sheets(leads, rebuilt.journeys, rebuilt.network.loads, log.searches, sweeps)

    sweep = Sweep { place: ["x", "y", "z", "w"][rng.below(4)], time: minute(20 * rng.below(15)) }
    log.add_sweep(sweep.place, sweep.time)
    sweeps.push(sweep)
  }
}

test "on any scans and log, the sheets agree with the model" (
  trips: List<Trip>,
  sketches: List<Sketch>,
  seed: u32,
) {
  var rng = random.new(seed)
  expect_as_modeled(parcels_of(trips, sketches), edit rng)
}

test "the sheets agree with the model where parcels have many places" (seed: u32) {
  var rng = random.new(seed), text = "p q r s: departed x 0\n"
  for n in 0..3 {
    trip = "departed x {10 * n}, arrived {["y", "z"][rng.below(2)]} {40 + 40 * n}"
    text += "stayed{n}: {trip}\n"
    for twin in ["a", "b"] {
      event = ["seen", "seen", "delivered"][rng.below(3)]
      place = ["y", "z", "w"][rng.below(3)]
      text += "{twin}{n}: {trip}, {event} {place} {140 + 20 * rng.below(5)}\n"
    }
  }

  expect_as_modeled(parcels_from(text), edit rng)
}
