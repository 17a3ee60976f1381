import random
import ./journeys
import ./samples { minute, parcels_from }
import ./scans { Watch }
import ./search
import ./search_log { Outcome }

const ride = "departed X 0, arrived Y 100"

// Where to look for the parcel p at minute 2000, each place with its earliest minute.
fn places_of_p(text: Str) -> List<Text> {
  parcels = parcels_from(text)
  watch = Watch { now: minute(2000), quiet_after: 1000m }
  network = journeys.build_network(parcels, 30m)
  leads = search.search_list(journeys.rebuild_all(parcels, network, watch), network, watch)
  lead = leads.first_where(each => parcels[each.journey].id == "p") else panic("p is listed")
  places_to_look(lead, parcels[lead.journey].last_scan(), network.loads)
    .map((place, earliest) => "{place} {(earliest - minute(0)) / 1m}")
}

test "a parcel with no load is looked for where it was last scanned" {
  expect places_of_p("p: seen W 0, departed X 5") == ["X 5"]
}

test "its load's destination comes first, then its last scan, other loads and its companions" {
  text = """
    a b: {ride}, seen V 400
    c: {ride}, seen W 300
    d e: departed X 10, arrived Z 200
    p: departed X 5
    """
  expect places_of_p(text) == ["Y 100", "X 5", "Z 200", "V 400", "W 300"]
}

test "a companion's delivery gives no place" {
  expect places_of_p("a: {ride}, delivered Z 300\nb: {ride}, seen W 400\np: {ride}")
    == ["Y 100", "W 400"]
}

test "a parcel that has moved on isn't looked for where its companions went" {
  expect places_of_p("a b: {ride}, seen Z 300\np: {ride}, seen W 200, seen Y 500") == ["Y 500"]
}

test "a place that comes up twice keeps its first position and its latest time" {
  seen = each(150, 250)
  text = """
    a b: {ride}, seen W 400
    c: {ride}, seen Z {seen}
    d e: departed X 10, arrived Z 200
    f g: departed X 20, arrived Y 180
    p: departed X 5
    """
  expect places_of_p(text) == ["Y 180", "X 5", "Z {max(seen, 200)}", "W 400"]
}

fn search_at(place: Str, at: Int, outcome: Outcome) -> Search {
  Search { time: minute(at), place, outcome }
}

test "of equally late finds, the first by name is taken, in any case and any order" (seed: u16) {
  var finds = ["Derby", "ANNEX", "annex", "Annex"].map(place => search_at(place, 10, :found))
  finds.push(search_at("Aisle", 9, :found))
  var rng = random.new(seed)
  rng.shuffle(edit finds)
  expect standing_find(finds) == search_at("annex", 10, :found)
}

test "only a miss at the place that's taken, then or later, undoes a find" {
  finds: List<Search> = [search_at("B", 10, :found), search_at("A", 10, :found)]
  expect standing_find(finds + [search_at("a", each(10, 11), :missing)]) is none
  expect standing_find(finds + [search_at("A", 9, :missing), search_at("B", 11, :missing)])
    == search_at("A", 10, :found)
}
