// Sorts the search list into a sheet for each place, given the searches that have been made.
import unicode
import ./journeys { Journey }
import ./loads { Load }
import ./scans { Parcel, Scan }
import ./search { Lead }
import ./search_log { Search, SearchLog }

pub type Heading = look_at(Text) | nowhere_left | found

// What the search for one parcel has come to.
pub type Progress =
  | not_at(List<Text>)  // those of its places that are ruled out, in their order
  | found_by(Search)

pub data Entry {
  lead: Int,  // a position in the search list
  progress: Progress,
}

pub data Sheet { heading: Heading, entries: List<Entry> }

spec fn is_place_of(place: Text, lead: Lead, last_scan: Scan, loads: [Load]) -> Bool {
  place == last_scan.place
    or (any rival in lead.rivals { loads.get(rival) is some(load) and load.to == place })
    or (lead.last_load is some(known) and known.position is :aboard and known.leg.to == place)
    or (lead.last_load is some(known)
      and known.position is not :moved_on
      and any seen in known.companions.sightings { not seen.is_delivery and seen.place == place })
}

// A load that may have brought the parcel here hadn't arrived, or its companions hadn't appeared.
spec fn is_too_early(time: Moment, place: Text, lead: Lead, loads: [Load]) -> Bool {
  (any rival in lead.rivals {
    loads.get(rival) is some(load) and load.to == place and time < load.arrival.first
  })
    or (lead.last_load is some(known)
      and known.position is :aboard
      and known.leg.to == place
      and loads.get(known.leg.load) is some(load)
      and time < load.arrival.first)
    or (lead.last_load is some(known)
      and known.position is not :moved_on
      and any seen in known.companions.sightings {
        not seen.is_delivery and seen.place == place and time < seen.first
      })
}

spec fn rows_of(parcel: Parcel, log: SearchLog) -> [Search] {
  if log.searches.get(parcel.id) is some(rows) { rows } else { [] }
}

spec fn counts(row: Search, parcel: Parcel) -> Bool {
  every scan in parcel.scans { scan.time < row.time }
}

spec fn was_missed(place: Text, lead: Lead, parcel: Parcel, loads: [Load], log: SearchLog) -> Bool {
  any row in rows_of(parcel, log) {
    row.outcome is :missing
      and row.place == place
      and counts(row, parcel)
      and not is_too_early(row.time, place, lead, loads)
  }
}

spec fn was_swept(place: Text, lead: Lead, parcel: Parcel, loads: [Load], log: SearchLog) -> Bool {
  log.sweeps.get(place) is some(time)
    and (every scan in parcel.scans { scan.time < time })
    and not is_too_early(time, place, lead, loads)
}

spec fn is_ruled_out(
  place: Text,
  lead: Lead,
  parcel: Parcel,
  loads: [Load],
  log: SearchLog,
) -> Bool {
  was_missed(place, lead, parcel, loads, log) or was_swept(place, lead, parcel, loads, log)
}

// It's the latest find, or the first by name of several, and there's no miss at its place since.
spec fn stands(find: Search, rows: [Search]) -> Bool {
  key = unicode.name_key(find.place)
  rows.has(find) and find.outcome is :found and every row in rows {
    if row.time >= find.time {
      match row.outcome {
        :found => row.time == find.time and key <= unicode.name_key(row.place)
        :missing => key != unicode.name_key(row.place)
      }
    }
  }
}

spec fn is_found(parcel: Parcel, log: SearchLog) -> Bool {
  any row in rows_of(parcel, log) { counts(row, parcel) and stands(row, rows_of(parcel, log)) }
}

spec fn is_right(
  heading: Heading,
  progress: Progress,
  lead: Lead,
  parcel: Parcel,
  loads: [Load],
  log: SearchLog,
) -> Bool {
  opaque
  match progress {
    :found_by(find) =>
      heading is :found and counts(find, parcel) and stands(find, rows_of(parcel, log))
    :not_at(ruled_out) => not is_found(parcel, log)
      and (every place: Text {
        ruled_out.has(place)
          == (is_place_of(place, lead, parcel.last_scan(), loads)
            and is_ruled_out(place, lead, parcel, loads, log))
      })
      and match heading {
        :look_at(place) =>
          is_place_of(place, lead, parcel.last_scan(), loads) and not ruled_out.has(place)
        :nowhere_left => every place: Text {
          if is_place_of(place, lead, parcel.last_scan(), loads) { ruled_out.has(place) }
        }
        :found => false
      }
  }
}

pub spec fn are_right(
  sheets: [Sheet],
  leads: [Lead],
  journeys: [Journey],
  loads: [Load],
  log: SearchLog,
) -> Bool {
  every sheet in sheets {
    every entry in sheet.entries {
      leads.get(entry.lead) is some(lead)
        and journeys.get(lead.journey) is some(journey)
        and is_right(sheet.heading, entry.progress, lead, journey.parcel, loads, log)
    }
  }
}

pub spec fn list_each_once(sheets: [Sheet], leads: [Lead]) -> Bool {
  every i: Int {
    sheets.sum(sheet => sheet.entries.count(entry => entry.lead == i))
      == if 0 <= i < leads.size { 1 } else { 0 }
  }
}

// The places come in the order of their first parcels. Each sheet keeps the search list's order.
pub fn sheets_for(
  leads: [Lead],
  journeys: [Journey],
  loads: [Load],
  log: SearchLog,
) -> List<Sheet> {
  claim list_each_once(result, leads)
  claim are_right(result, leads, journeys, loads, log)

  var by_heading = Map<Heading, List<Entry>>()
  for position, lead in leads {
    invariant every i: Int {
      by_heading.values().sum(entries => entries.count(entry => entry.lead == i))
        == if 0 <= i < position { 1 } else { 0 }
    }

    invariant every heading, entries in by_heading {
      every entry in entries {
        leads.get(entry.lead) is some(listed)
          and journeys.get(listed.journey) is some(journey)
          and is_right(heading, entry.progress, listed, journey.parcel, loads, log)
      }
    }

    (heading, progress) = judge(lead, journeys[lead.journey].parcel, loads, log)
    by_heading.get_or_insert(heading, []).push(Entry { lead: position, progress })
  }

  by_heading
    .map((heading, entries) => Sheet { heading, entries })
    .sorted_by(sheet => rank(sheet.heading))
}

table rank(heading: Heading) -> Int {
  :look_at(_)   => 0
  :nowhere_left => 1
  :found        => 2
}

fn judge(lead: Lead, parcel: Parcel, loads: [Load], log: SearchLog) -> (Heading, Progress) {
  claim is_right(result.0, result.1, lead, parcel, loads, log)
  claim (result.0 is :found) == is_found(parcel, log)

  // Nobody stops looking for a parcel that hasn't been looked for since it was last scanned.
  claim if rows_of(parcel, log).all(row => row.time <= parcel.last_scan().time)
      and (every place, swept in log.sweeps {
        if is_place_of(place, lead, parcel.last_scan(), loads) { swept <= parcel.last_scan().time }
      }) {
    result.0 is :look_at(_) and result.1 is :not_at(places) and places.is_empty()
  }

  // Nobody is told that a parcel isn't at a depot that was only searched while it was on the road.
  claim if lead.last_load is some(known)
      and known.position is :aboard
      and loads.get(known.leg.load) is some(load)
      and result.1 is :not_at(places)
      and places.has(known.leg.to) {
    rows_of(parcel, log).any(row => row.place == known.leg.to and row.time >= load.arrival.first)
      or (log.sweeps.get(known.leg.to) is some(swept) and swept >= load.arrival.first)
  }

  searches = searches_since_last_scan(parcel, log)
  if standing_find(searches) is some(find) { return (:found, :found_by(find)) }
  places = places_to_look(lead, parcel.last_scan(), loads)
  ruled_out = places_ruled_out(places, parcel.last_scan(), searches, log.sweeps)
  prove every place: Text {
    ruled_out.has(place) == (places.has(place) and is_ruled_out(place, lead, parcel, loads, log))
  }

  next = places.keys().first_where(place => not ruled_out.has(place))
  heading: Heading = if next is some(place) { :look_at(place) } else { :nowhere_left }
  (heading, :not_at(ruled_out.keys()))
}

// Sweeps take no parcel out of Found, and put none in.
pub proof fn sweeps_leave_finds_alone(lead: Lead, parcel: Parcel, loads: [Load], log: SearchLog) {
  claim if judge(lead, parcel, loads, log) returns swept
      and judge(lead, parcel, loads, SearchLog { searches: log.searches }) returns unswept {
    (swept.0 is :found) == (unswept.0 is :found)
  }
}

// A new scan starts the search afresh.
fn searches_since_last_scan(parcel: Parcel, log: SearchLog) -> List<Search> {
  searches = log.searches.get(parcel.id) else return []
  searches.filter(search => search.time > parcel.last_scan().time)
}

// The latest search that found the parcel, unless it has been missed there since.
fn standing_find(searches: [Search]) -> Search? {
  claim if result is some(find) { stands(find, searches) }
  claim if result is none {
    every search in searches { not stands(search, searches) }
  }

  finds = searches.filter(search => search.outcome is :found)
  latest = try finds.map(find => find.time).max()
  tied = finds.filter(find => find.time == latest)
  key = try tied.map(find => unicode.name_key(find.place)).min()
  is_undone = searches.any(search => {
    search.outcome is :missing and search.time >= latest and unicode.name_key(search.place) == key
  })

  if is_undone { return none }

  // Of one place's spellings, this takes the last in byte order, as the scans do.
  tied.filter(find => unicode.name_key(find.place) == key).max_by(find => find.place[..])
}

// The places that have been searched in vain, in their order. A sweep and a `missing` row count
// alike: if they're after the parcel's last scan, and not before it could have been there.
fn places_ruled_out(
  places: Places,
  last_scan: Scan,
  searches: [Search],
  sweeps: Map<Text, Moment>,
) -> Set<Text> {
  claim every place: Text {
    result.has(place)
      == (places.get(place) is some(earliest)
        and ((sweeps.get(place) is some(time) and last_scan.time < time and earliest <= time)
          or any search in searches {
            search.outcome is :missing
              and search.place == place
              and last_scan.time < search.time
              and earliest <= search.time
          }))
  }

  misses = latest_misses(searches)
  var ruled_out = Set<Text>()
  for place, earliest in places {
    for searched in [sweeps.get(place), misses.get(place)] {
      if searched is some(time) and time > last_scan.time and time >= earliest {
        ruled_out.add(place)
      }
    }
  }

  ruled_out
}

// Like its latest sweep, a place's latest miss rules out all that its earlier ones do.
fn latest_misses(searches: [Search]) -> Map<Text, Moment> {
  claim every place: Text {
    every time: Moment {
      (result.get(place) is some(latest) and time <= latest) == any search in searches {
        search.outcome is :missing and search.place == place and time <= search.time
      }
    }
  }

  var misses = Map<Text, Moment>()
  for search in searches {
    if search.outcome is not :missing { continue }
    edit latest = misses.get_or_insert(search.place, search.time)
    latest = max(latest, search.time)
  }

  misses
}

// In the order to search them, each with the earliest time at which a search there tells anything.
type Places = Map<Text, Moment>

fn places_to_look(lead: Lead, last_scan: Scan, loads: [Load]) -> Places {
  claim every place: Text {
    result.has(place) == is_place_of(place, lead, last_scan, loads)
  }

  claim every place, earliest in result {
    every time: Moment {
      if time > last_scan.time { (time < earliest) == is_too_early(time, place, lead, loads) }
    }
  }

  var mentions = List<Mention>()
  if lead.last_load is some(known) and known.position is :aboard {
    mentions.push(Mention { place: known.leg.to, from: loads[known.leg.load].arrived() })
  }

  mentions.push(Mention { place: last_scan.place, from: last_scan.time })
  mentions += lead.rivals.map(id => Mention { place: loads[id].to, from: loads[id].arrived() })
  if lead.last_load is some(known) and known.position is not :moved_on {
    mentions += known.companions.sightings
      .filter(seen => not seen.is_delivery)
      .map(seen => Mention { place: seen.place, from: seen.first })
  }

  merged(mentions)
}

data Mention { place: Text, from: Moment }

spec fn has_latest_times(places: Places, mentions: [Mention]) -> Bool {
  (every mention in mentions {
    places.get(mention.place) is some(earliest) and mention.from <= earliest
  })
    and every place, earliest in places {
      any mention in mentions { mention.place == place and mention.from == earliest }
    }
}

// A place that comes up twice keeps its first position and its latest time.
fn merged(mentions: [Mention]) -> Places {
  claim has_latest_times(result, mentions)

  var places: Places = Map()
  for at, mention in mentions {
    invariant has_latest_times(places, mentions[..at])

    edit earliest = places.get_or_insert(mention.place, mention.from)
    earliest = max(earliest, mention.from)
  }

  places
}
