// Sorts the search list into a sheet for each place, given the searches that have been made.
import unicode
import ./journeys { Journey }
import ./loads { Load }
import ./scans { Parcel, Scan }
import ./search { Lead }
import ./search_log { Search, SearchLog }

pub type Heading = look_at(Text) | nowhere_left | found

// What the search for one parcel has come to.
pub type Progress =
  | not_at(List<Text>)  // those of its places that are ruled out, in their order
  | found_by(Search)

pub data Entry {
  lead: Int,  // a position in the search list
  progress: Progress,
}

pub data Sheet { heading: Heading, entries: List<Entry> }

// The places come in the order of their first parcels. Each sheet keeps the search list's order.
pub fn sheets_for(
  leads: [Lead],
  journeys: [Journey],
  loads: [Load],
  log: SearchLog,
) -> List<Sheet> {
  var by_heading = Map<Heading, List<Entry>>()
  for position, lead in leads {
    (heading, progress) = judge(lead, journeys[lead.journey].parcel, loads, log)
    by_heading.get_or_insert(heading, []).push(Entry { lead: position, progress })
  }

  by_heading
    .map((heading, entries) => Sheet { heading, entries })
    .sorted_by(sheet => rank(sheet.heading))
}

table rank(heading: Heading) -> Int {
  :look_at(_)   => 0
  :nowhere_left => 1
  :found        => 2
}

fn judge(lead: Lead, parcel: Parcel, loads: [Load], log: SearchLog) -> (Heading, Progress) {
  searches = searches_since_last_scan(parcel, log)
  if standing_find(searches) is some(find) { return (:found, :found_by(find)) }
  places = places_to_look(lead, parcel.last_scan(), loads)
  ruled_out = ruled_out_by(searches, places)
  next = places.keys().first_where(place => not ruled_out.has(place))
  heading: Heading = if next is some(place) { :look_at(place) } else { :nowhere_left }
  (heading, :not_at(places.keys().filter(place => ruled_out.has(place))))
}

// A new scan starts the search afresh.
fn searches_since_last_scan(parcel: Parcel, log: SearchLog) -> List<Search> {
  searches = log.get(parcel.id) else return []
  searches.filter(search => search.time > parcel.last_scan().time)
}

// The latest search that found the parcel, unless it has been missed there since.
fn standing_find(searches: [Search]) -> Search? {
  finds = searches.filter(search => search.outcome is :found)
  latest = try finds.map(find => find.time).max()
  tied = finds.filter(find => find.time == latest)
  key = try tied.map(find => unicode.name_key(find.place)).min()
  is_undone = searches.any(search => {
    search.outcome is :missing and search.time >= latest and unicode.name_key(search.place) == key
  })

  if is_undone { return none }

  // Of one place's spellings, this takes the one with the most lower case, as the scans do.
  tied.filter(find => unicode.name_key(find.place) == key).max_by(find => find.place[..])
}

fn ruled_out_by(searches: [Search], places: Places) -> Set<Text> {
  var ruled_out = Set<Text>()
  for search in searches {
    earliest = places.get(search.place) else continue
    if search.outcome is :missing and search.time >= earliest { ruled_out.add(search.place) }
  }

  ruled_out
}

// In the order to search them, each with the earliest time at which a search there tells anything.
type Places = Map<Text, Moment>

fn places_to_look(lead: Lead, last_scan: Scan, loads: [Load]) -> Places {
  var places: Places = Map()
  if lead.last_load is some(known) and known.position is :aboard {
    add_place(edit places, known.leg.to, loads[known.leg.load].arrived())
  }

  add_place(edit places, last_scan.place, last_scan.time)
  for rival in lead.rivals {
    add_place(edit places, loads[rival].to, loads[rival].arrived())
  }

  if lead.last_load is some(known) and known.position is not :moved_on {
    for sighting in known.sightings {
      if not sighting.is_delivery { add_place(edit places, sighting.place, sighting.first) }
    }
  }

  places
}

// A place that comes up twice keeps its first position and its latest time.
fn add_place(edit places: Places, place: Str, from: Moment) {
  edit earliest = places.get_or_insert(place, from)
  earliest = max(earliest, from)
}
