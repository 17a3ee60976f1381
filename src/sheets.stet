// Sorts the search list into a sheet for each place, given the searches that have been made.
import ./journeys { Journey }
import ./loads { Load }
import ./scans { Parcel, Scan }
import ./search { Lead }
import ./search_log { Search, SearchLog }

pub type Heading = look_at(Text) | nowhere_left

pub data Entry {
  lead: Int,  // a position in the search list
  ruled_out: List<Text>,
}

pub data Sheet { heading: Heading, entries: List<Entry> }

// The places come in the order of their first parcels. Each sheet keeps the search list's order.
pub fn sheets_for(
  leads: [Lead],
  journeys: [Journey],
  loads: [Load],
  log: SearchLog,
) -> List<Sheet> {
  var by_heading = Map<Heading, List<Entry>>()
  for position, lead in leads {
    parcel = journeys[lead.journey].parcel
    places = places_to_look(lead, parcel.last_scan(), loads)
    ruled_out = ruled_out_by(searches_since_last_scan(parcel, log), places)
    next = places.keys().first_where(place => not ruled_out.has(place))
    heading: Heading = if next is some(place) { :look_at(place) } else { :nowhere_left }
    entry = Entry { lead: position, ruled_out: places.keys().filter(place => ruled_out.has(place)) }
    by_heading.get_or_insert(heading, []).push(entry)
  }

  by_heading
    .map((heading, entries) => Sheet { heading, entries })
    .sorted_by(sheet => rank(sheet.heading))
}

table rank(heading: Heading) -> Int {
  :look_at(_)   => 0
  :nowhere_left => 1
}

// A new scan starts the search afresh.
fn searches_since_last_scan(parcel: Parcel, log: SearchLog) -> List<Search> {
  searches = log.get(parcel.id) else return []
  searches.filter(search => search.time > parcel.last_scan().time)
}

fn ruled_out_by(searches: [Search], places: Places) -> Set<Text> {
  var ruled_out = Set<Text>()
  for search in searches {
    earliest = places.get(search.place) else continue
    if search.outcome is :missing and search.time >= earliest { ruled_out.add(search.place) }
  }

  ruled_out
}

// In the order to search them, each with the earliest time at which a search there tells anything.
type Places = Map<Text, Moment>

fn places_to_look(lead: Lead, last_scan: Scan, loads: [Load]) -> Places {
  var places: Places = Map()
  if lead.last_load is some(known) and known.position is :aboard {
    add_place(edit places, known.leg.to, loads[known.leg.load].arrived())
  }

  add_place(edit places, last_scan.place, last_scan.time)
  for rival in lead.rivals {
    add_place(edit places, loads[rival].to, loads[rival].arrived())
  }

  if lead.last_load is some(known) and known.position is not :moved_on {
    for sighting in known.sightings {
      if not sighting.is_delivery { add_place(edit places, sighting.place, sighting.first) }
    }
  }

  places
}

// A place that comes up twice keeps its first position and its latest time.
fn add_place(edit places: Places, place: Str, from: Moment) {
  edit earliest = places.get_or_insert(place, from)
  earliest = max(earliest, from)
}
