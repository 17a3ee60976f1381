// Carrier scans, and reading them from CSV.
import csv
import system
import time
import unicode

// The cases are in the order that they happen at one place, which settles ties between scans.
pub type Event =
  | arrived   // came off a vehicle
  | seen      // any other scan in a building, such as a drop-off or a sort
  | departed  // went onto a vehicle
  | delivered

pub data Scan { time: Moment, place: Text, event: Event }

pub type Parcel { pub readonly id: Text, pub readonly scans: List<Scan> }
  claim @scans.size > 0
  claim every i in 1..@scans.size { @scans[i - 1].time <= @scans[i].time }
  claim every j in 0..@scans.size {
    every i in 0..j { is_in_order(@scans[i], @scans[j]) }
  }

spec fn is_in_order(earlier: Scan, later: Scan) -> Bool {
  earlier.time < later.time
    or (earlier.time == later.time and Int(earlier.event) <= Int(later.event))
}

// Puts the scans in order, and drops exact repeats.
pub fn Parcel.new(id: Str, take scans: List<Scan>) -> Parcel {
  require scans.size > 0
  claim every scan in old scans { result.scans.has(scan) }
  claim every scan in result.scans { (old scans).has(scan) }

  scans.sort_by(scan => (scan.time, Int(scan.event), scan.place[..]))
  scans.dedup()
  Parcel { id, scans }
}

pub fn Parcel.last_scan(self) -> read Scan {
  claim @scans.has(result) and every scan in @scans { is_in_order(scan, result) }

  @scans[@scans.size - 1]
}

// The present time, and how long a parcel may go unscanned before anyone looks for it.
pub data Watch { now: Moment, quiet_after: Duration }

pub fn Parcel.is_quiet(self, watch: Watch) -> Bool {
  // No scan is recent, and if it was ever delivered, it has been scanned since.
  claim result == every scan in @scans {
    watch.now - scan.time > watch.quiet_after
      and if scan.event is :delivered {
        any later in @scans { scan.time < later.time }
      }
  }

  last = @last_scan()
  last.event is not :delivered and watch.now - last.time > watch.quiet_after
}

pub data BadInput { line: Int, problem: Text }

pub BadInput is Shown {
  fn text(self) -> LogLine { "line {@line}: {system.unquoted_line(@problem)}" }
}

const columns = ["parcel", "time", "place", "event"]

// Returns the parcels in order of their ids. The order of the rows makes no difference.
pub fn read_parcels(text: Str) -> List<Parcel> {
  var scans_by_id = read_rows(text) catch csv.ParseError(e) {
    fail BadInput { line: e.line, problem: "{e.kind.message()}" }
  }

  unify_place_names(edit scans_by_id)
  var parcels = scans_by_id.map((id, scans) => Parcel(id, scans))
  parcels.sort_by(parcel => parcel.id[..])
  parcels
}

// csv.named_reader would refuse a name that's repeated, even among the columns that are ignored.
fn read_rows(text: Str) -> Map<Text, List<Scan>> {
  var reader = csv.reader(text, csv.guess_separator(text))
  names: List<Text> = if reader.next() {
    reader.row.map(name => unicode.name_key(name))
  } else {
    []
  }

  for column in columns {
    count = names.count(name => name == column)
    if count != 1 {
      amount = if count == 0 { "no" } else { "more than one" }
      fail BadInput { line: reader.line, problem: "the header has {amount} column called {column}" }
    }
  }

  var scans_by_id = Map<Text, List<Scan>>()
  while reader.next() {
    if reader.row.size != names.size {
      fail csv.ParseError { line: reader.line, kind: :wrong_cell_count }
    }

    scans_by_id.get_or_insert(cell(reader, names, "parcel"), []).push(read_scan(reader, names))
  }

  scans_by_id
}

fn read_scan(reader: csv.Reader, names: [Text]) -> Scan {
  stamp = cell(reader, names, "time")
  moment = time.parse(stamp) else fail BadInput {
    line: reader.line,
    problem: "expected a time with its zone, such as 2027-01-04T08:30:00Z, but got \"{stamp}\"",
  }

  word = cell(reader, names, "event")
  event = Event.from_name(word.lower_ascii()) else fail BadInput {
    line: reader.line,
    problem: "expected departed, arrived, seen or delivered, but got \"{word}\"",
  }

  Scan { time: moment, place: cell(reader, names, "place"), event }
}

fn cell(reader: csv.Reader, names: [Text], column: Str) -> Text {
  at = names.find_where(name => name == column) else panic("the header has every column")
  value = unicode.trim(reader.row[at])
  if value.is_empty() {
    fail BadInput { line: reader.line, problem: "the {column} is blank" }
  }

  value
}

// "LEEDS" and "Leeds" are one place, or a parcel would seem to move from one to the other. Of a
// place's spellings, this keeps the last in byte order, which has the most lower case.
fn unify_place_names(edit scans_by_id: Map<Text, List<Scan>>) {
  var spellings = Set<Text>()
  for _, scans in scans_by_id {
    for scan in scans { spellings.add(scan.place) }
  }

  var kept = Map<Text, Text>()
  for _, alike in spellings.keys().sorted().group_by(name => unicode.name_key(name)) {
    for name in alike { kept[name] = alike[alike.size - 1] }
  }

  for _, edit scans in scans_by_id {
    for edit scan in scans {
      scan.place = kept.get(scan.place) else panic("all were collected")
    }
  }
}
