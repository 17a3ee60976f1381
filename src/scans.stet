// Carrier scans, and reading them from CSV.
import unicode
import ./rows { Row }

// The cases are in the order that they happen at one place, which settles ties between scans.
pub type Event =
  | arrived   // came off a vehicle
  | seen      // any other scan in a building, such as a drop-off or a sort
  | departed  // went onto a vehicle
  | delivered

pub data Scan { time: Moment, place: Text, event: Event }

pub type Parcel { pub readonly id: Text, pub readonly scans: List<Scan> }
  claim @scans.size > 0
  claim every i in 1..@scans.size { @scans[i - 1].time <= @scans[i].time }
  claim every j in 0..@scans.size {
    every i in 0..j { is_in_order(@scans[i], @scans[j]) }
  }

spec fn is_in_order(earlier: Scan, later: Scan) -> Bool {
  earlier.time < later.time
    or (earlier.time == later.time and Int(earlier.event) <= Int(later.event))
}

// Puts the scans in order, and drops exact repeats.
pub fn Parcel.new(id: Str, take scans: List<Scan>) -> Parcel {
  require scans.size > 0
  claim every scan in old scans { result.scans.has(scan) }
  claim every scan in result.scans { (old scans).has(scan) }

  scans.sort_by(scan => (scan.time, Int(scan.event), scan.place[..]))
  scans.dedup()
  Parcel { id, scans }
}

pub fn Parcel.last_scan(self) -> read Scan {
  claim @scans.has(result) and every scan in @scans { is_in_order(scan, result) }

  @scans[@scans.size - 1]
}

// The present time, and how long a parcel may go unscanned before anyone looks for it.
pub data Watch { now: Moment, quiet_after: Duration }

pub fn Parcel.is_quiet(self, watch: Watch) -> Bool {
  // No scan is recent, and if it was ever delivered, it has been scanned since.
  claim result == every scan in @scans {
    watch.now - scan.time > watch.quiet_after
      and if scan.event is :delivered {
        any later in @scans { scan.time < later.time }
      }
  }

  last = @last_scan()
  last.event is not :delivered and watch.now - last.time > watch.quiet_after
}

const columns = ["parcel", "time", "place", "event"]

// Returns the parcels in order of their ids. The order of the rows makes no difference.
pub fn read_parcels(text: Str) -> List<Parcel> {
  var scans_by_id = Map<Text, List<Scan>>()
  rows.for_each(text, columns, row => {
    scans_by_id.get_or_insert(row.cell("parcel"), []).push(read_scan(row))
  })

  unify_place_names(edit scans_by_id)
  var parcels = scans_by_id.map((id, scans) => Parcel(id, scans))
  parcels.sort_by(parcel => parcel.id[..])
  parcels
}

fn read_scan(row: Row) -> Scan {
  time = row.moment("time")
  word = row.cell("event")
  event = Event.from_name(word.lower_ascii())
    else fail row.error("expected departed, arrived, seen or delivered, but got \"{word}\"")

  Scan { time, place: row.cell("place"), event }
}

// "LEEDS" and "Leeds" are one place, or a parcel would seem to move from one to the other. Of a
// place's spellings, this keeps the last in byte order, which has the most lower case.
fn unify_place_names(edit scans_by_id: Map<Text, List<Scan>>) {
  var spellings = Set<Text>()
  for _, scans in scans_by_id {
    for scan in scans { spellings.add(scan.place) }
  }

  var kept = Map<Text, Text>()
  for _, alike in spellings.keys().sorted().group_by(name => unicode.name_key(name)) {
    for name in alike { kept[name] = alike[alike.size - 1] }
  }

  for _, edit scans in scans_by_id {
    for edit scan in scans {
      scan.place = kept.get(scan.place) else panic("all were collected")
    }
  }
}
