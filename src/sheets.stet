// Sorts the search list into a sheet for each place.
import ./journeys { Journey }
import ./loads { Load }
import ./scans { Scan }
import ./search { Lead }

pub data Entry {
  lead: Int,  // a position in the search list
}

pub data Sheet { place: Text, entries: List<Entry> }

// The sheets are in the order of their first parcels, and each keeps the search list's order.
pub fn sheets_for(leads: [Lead], journeys: [Journey], loads: [Load]) -> List<Sheet> {
  var by_place = Map<Text, List<Entry>>()
  for position, lead in leads {
    places = places_to_look(lead, journeys[lead.journey].parcel.last_scan(), loads)
    by_place.get_or_insert(places.keys()[0], []).push(Entry { lead: position })
  }

  by_place.map((place, entries) => Sheet { place, entries })
}

// In the order to search them, each with the earliest time at which a search there tells anything.
type Places = Map<Text, Moment>

fn places_to_look(lead: Lead, last_scan: Scan, loads: [Load]) -> Places {
  var places: Places = Map()
  if lead.last_load is some(known) and known.position is :aboard {
    add_place(edit places, known.leg.to, loads[known.leg.load].arrived())
  }

  add_place(edit places, last_scan.place, last_scan.time)
  for rival in lead.rivals {
    add_place(edit places, loads[rival].to, loads[rival].arrived())
  }

  if lead.last_load is some(known) and known.position is not :moved_on {
    for sighting in known.sightings {
      if not sighting.is_delivery { add_place(edit places, sighting.place, sighting.first) }
    }
  }

  places
}

// A place that comes up twice keeps its first position and its latest time.
fn add_place(edit places: Places, place: Str, from: Moment) {
  edit earliest = places.get_or_insert(place, from)
  earliest = max(earliest, from)
}
