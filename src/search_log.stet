// The log of where parcels have been looked for, and reading it from CSV.
import unicode
import ./rows { BadInput, Row }
import ./scans { Parcel }

pub type Outcome =
  | missing  // it was looked for there in vain
  | found

// The place is spelled as the scans spell it, or as the row does if no scan names it.
pub data Search { time: Moment, place: Text, outcome: Outcome }

// By parcel id, in no particular order of time.
pub type SearchLog = Map<Text, List<Search>>

const columns = ["parcel", "time", "place", "result"]

pub fn read_log(input: [u8], parcels: [Parcel]) -> SearchLog {
  text = input.utf8()
    else fail BadInput { line: first_damaged_line(input), problem: "it isn't UTF-8 text" }

  spellings = spellings_by_key(parcels)
  var log: SearchLog = Map()
  rows.for_each(text, columns, row => {
    log.get_or_insert(row.cell("parcel"), []).push(read_search(row, spellings))
  })

  log
}

fn first_damaged_line(input: [u8]) -> Int {
  at = input.split('\n').list().find_where(line => line.utf8() is none)
  1 + (at else panic("a line feed is never inside a character"))
}

fn spellings_by_key(parcels: [Parcel]) -> Map<Text, Text> {
  var places = Set<Text>()
  for parcel in parcels {
    for scan in parcel.scans { places.add(scan.place) }
  }

  Map.of(places.keys(), place => (unicode.name_key(place), copy place))
}

fn read_search(row: Row, spellings: Map<Text, Text>) -> Search {
  time = row.moment("time")
  word = row.cell("result")
  outcome = Outcome.from_name(word.lower_ascii())
    else fail row.error("expected missing or found, but got \"{word}\"")

  place = row.cell("place")
  Search { time, place: spellings.get(unicode.name_key(place)) else place, outcome }
}
