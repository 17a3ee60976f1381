// Carrier scans, and reading them from CSV.
import unicode
import ./rows { Row }

// The cases are in the order that they happen at one place, which settles ties between scans.
pub type Event =
  | arrived   // came off a vehicle
  | seen      // any other scan in a building, such as a drop-off or a sort
  | departed  // went onto a vehicle
  | delivered

// A gate scan was recorded as `seen`, just after a departure or just before an arrival. Its `event`
// is the one that it counts as, so only the order of scans and the printing need to tell it apart.
pub data Scan { time: Moment, place: Text, event: Event, is_gate: Bool = false }
  where not @is_gate or @event is :departed | :arrived

pub fn Scan.recorded_event(self) -> Event {
  if @is_gate { :seen } else { @event }
}

spec fn Scan.as_recorded(self) -> Scan {
  Scan { time: @time, place: @place, event: @recorded_event() }
}

pub type Parcel { pub readonly id: Text, pub readonly scans: List<Scan> }
  claim @scans.size > 0
  claim every i in 1..@scans.size { @scans[i - 1].time <= @scans[i].time }
  claim every j in 0..@scans.size {
    every i in 0..j { is_in_order(@scans[i], @scans[j]) }
  }

spec fn is_in_order(earlier: Scan, later: Scan) -> Bool {
  earlier.time < later.time
    or (earlier.time == later.time and Int(earlier.recorded_event()) <= Int(later.recorded_event()))
}

// The scan at `at` is `seen`, within the window of the one at `door`, and at its place. Any scan
// between them is `seen` there too.
spec fn is_beside(scans: [Scan], at: Int, door: Int, window: Duration) -> Bool {
  0 <= at < scans.size
    and 0 <= door < scans.size
    and -window <= scans[at].time - scans[door].time <= window
    and every i in min(at, door + 1)..max(at + 1, door) {
      scans[i].event is :seen and scans[i].place == scans[door].place
    }
}

spec fn follows(event: Event, scans: [Scan], at: Int, window: Duration) -> Bool {
  any door in 0..min(at, scans.size) {
    scans[door].event == event and is_beside(scans, at, door, window)
  }
}

spec fn precedes(event: Event, scans: [Scan], at: Int, window: Duration) -> Bool {
  any door in max(at + 1, 0)..scans.size {
    scans[door].event == event and is_beside(scans, at, door, window)
  }
}

spec fn counts_as(scans: [Scan], at: Int, window: Duration) -> Event? {
  if follows(:departed, scans, at, window) {
    :departed
  } else if precedes(:arrived, scans, at, window) {
    :arrived
  } else {
    scans.get(at)?.event
  }
}

// Puts the scans in order, drops exact repeats, and marks the gate scans.
pub fn Parcel.new(id: Str, take scans: List<Scan>, window: Duration) -> Parcel {
  require scans.size > 0, not scans.any(scan => scan.is_gate)
  claim every scan in old scans {
    any kept in result.scans { kept.as_recorded() == scan }
  }

  claim every kept in result.scans { (old scans).has(kept.as_recorded()) }
  claim every at, kept in result.scans {
    kept.event == counts_as(result.scans.map(scan => scan.as_recorded()), at, window)
  }

  scans.sort_by(scan => (scan.time, Int(scan.event), scan.place[..]))
  scans.dedup()
  marked = with_gates_marked(scans, window)
  prove marked.map(scan => scan.as_recorded()) == scans
  Parcel { id, scans: marked }
}

fn with_gates_marked(scans: [Scan], window: Duration) -> List<Scan> {
  proved require every scan in scans { not scan.is_gate }
  claim result.size == scans.size
  claim every at, scan in result { scan.as_recorded() == scans[at] }
  claim every at, scan in result { scan.event == counts_as(scans, at, window) }

  departures = gate_scans(scans, :departed, window)
  arrivals = gate_scans(scans.reversed(), :arrived, window).reversed()
  List.filled_by(scans.size, at => {
    // One that's both is between two scans at its own place, so it's at the end of no leg.
    event: Event = if departures[at] {
      :departed
    } else if arrivals[at] {
      :arrived
    } else {
      scans[at].event
    }

    Scan { ..scans[at], event, is_gate: departures[at] or arrivals[at] }
  })
}

// Whether each scan is in a run of `seen` scans that follows one of this event, at the same place,
// and is within the window of that one.
fn gate_scans(scans: [Scan], event: Event, window: Duration) -> List<Bool> {
  proved require event is not :seen
  claim result.size == scans.size
  claim every at, is_gate in result { is_gate == follows(event, scans, at, window) }

  var are_gates = List<Bool>(), start = 0
  for at, scan in scans {
    invariant every i in start + 1..at {
      scans[i].event is :seen and scans[i].place == scans[start].place
    }

    invariant start == 0
      or scans[start].event is not :seen
      or scans[start].place != scans[start - 1].place

    if scan.event is not :seen or scan.place != scans[start].place { start = at }
    door = scans[start]
    are_gates.push(start < at and door.event == event and (scan.time - door.time).abs() <= window)
  }

  are_gates
}

pub fn Parcel.last_scan(self) -> read Scan {
  claim @scans.has(result) and every scan in @scans { is_in_order(scan, result) }

  @scans[@scans.size - 1]
}

// The present time, and how long a parcel may go unscanned before anyone looks for it.
pub data Watch { now: Moment, quiet_after: Duration }

pub fn Parcel.is_quiet(self, watch: Watch) -> Bool {
  // No scan is recent, and if it was ever delivered, it has been scanned since.
  claim result == every scan in @scans {
    watch.now - scan.time > watch.quiet_after
      and if scan.event is :delivered {
        any later in @scans { scan.time < later.time }
      }
  }

  last = @last_scan()
  last.event is not :delivered and watch.now - last.time > watch.quiet_after
}

const columns = ["parcel", "time", "place", "event"]

// Returns the parcels in order of their ids. The order of the rows makes no difference.
pub fn read_parcels(text: Str, window: Duration) -> List<Parcel> {
  var scans_by_id = Map<Text, List<Scan>>()
  rows.for_each(text, columns, row => {
    scans_by_id.get_or_insert(row.cell("parcel"), []).push(read_scan(row))
  })

  unify_place_names(edit scans_by_id)
  var parcels = scans_by_id.map((id, scans) => Parcel(id, scans, window))
  parcels.sort_by(parcel => parcel.id[..])
  parcels
}

fn read_scan(row: Row) -> Scan {
  time = row.moment("time")
  word = row.cell("event")
  event = Event.from_name(word.lower_ascii())
    else fail row.error("expected departed, arrived, seen or delivered, but got \"{word}\"")

  Scan { time, place: row.cell("place"), event }
}

// "LEEDS" and "Leeds" are one place, or a parcel would seem to move from one to the other. Of a
// place's spellings, this keeps the last in byte order, so "aNNEX" beats "Annex".
fn unify_place_names(edit scans_by_id: Map<Text, List<Scan>>) {
  var spellings = Set<Text>()
  for _, scans in scans_by_id {
    for scan in scans { spellings.add(scan.place) }
  }

  var kept = Map<Text, Text>()
  for _, alike in spellings.keys().sorted().group_by(name => unicode.name_key(name)) {
    for name in alike { kept[name] = alike[alike.size - 1] }
  }

  for _, edit scans in scans_by_id {
    for edit scan in scans {
      scan.place = kept.get(scan.place) else panic("all were collected")
    }
  }
}
