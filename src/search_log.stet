// The log of where parcels have been looked for, and reading it from CSV.
import unicode
import ./rows { BadInput, Row }
import ./scans { Parcel }

pub type Outcome =
  | missing  // it was looked for there in vain
  | found

// The place is spelled as the scans spell it, or as the row does if no scan names it.
pub data Search { time: Moment, place: Text, outcome: Outcome }

pub data SearchLog {
  searches: Map<Text, List<Search>> = Map(),  // by parcel id, in no particular order of time
  sweeps: Map<Text, Moment> = Map(),          // when all of each place was last searched
}

// A place's latest sweep rules out all that its earlier ones do, so only that one is kept.
pub fn SearchLog.add_sweep(edit self, place: Str, time: Moment) {
  claim @sweeps.get(place) == max(time, (old @sweeps).get(place) else time)
  claim every other: Text {
    if other != place { @sweeps.get(other) == (old @sweeps).get(other) }
  }

  claim identical(@searches, old @searches)

  edit latest = @sweeps.get_or_insert(place, time)
  latest = max(latest, time)
}

const columns = ["parcel", "time", "place", "result"]

pub fn read_log(input: [u8], parcels: [Parcel]) -> SearchLog {
  text = input.utf8()
    else fail BadInput { line: first_damaged_line(input), problem: "it isn't UTF-8 text" }

  spellings = spellings_by_key(parcels)
  var log = SearchLog {}
  rows.for_each(text, columns, row => log.add_row(row, spellings))
  log
}

fn first_damaged_line(input: [u8]) -> Int {
  at = input.split('\n').list().find_where(line => line.utf8() is none)
  1 + (at else panic("a line feed is never inside a character"))
}

fn spellings_by_key(parcels: [Parcel]) -> Map<Text, Text> {
  var places = Set<Text>()
  for parcel in parcels {
    for scan in parcel.scans { places.add(scan.place) }
  }

  Map.of(places.keys(), place => (unicode.name_key(place), copy place))
}

fn SearchLog.add_row(edit self, row: Row, spellings: Map<Text, Text>) {
  time = row.moment("time")
  word = row.cell("result")
  if word.lower_ascii() == "swept" {
    if not row.is_blank("parcel") { fail row.error("a swept row can't name a parcel") }
    @add_sweep(read_place(row, spellings), time)
    return
  }

  outcome = Outcome.from_name(word.lower_ascii())
    else fail row.error("expected missing, found or swept, but got \"{word}\"")

  parcel = row.cell("parcel")
  search = Search { time, place: read_place(row, spellings), outcome }
  @searches.get_or_insert(parcel, []).push(search)
}

fn read_place(row: Row, spellings: Map<Text, Text>) -> Text {
  place = row.cell("place")
  spellings.get(unicode.name_key(place)) else place
}
