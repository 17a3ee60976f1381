// Helpers for writing scans briefly in tests, and for rebuilding journeys from them.
import random
import ./journeys { Journey }
import ./network { Network }
import ./real_loads
import ./scans { Event, Parcel, Scan, Watch }
import ./search { Lead }

pub fn minute(n: Int) -> Moment { Moment.epoch() + 1m * n }

// Reads a line such as "a b: departed X 0, arrived Y 60", which gives each of the parcels a and b
// those two scans. Times are in minutes, and the window is 30 of them.
pub fn parcels_from(text: Str) -> List<Parcel> {
  var parcels = List<Parcel>()
  for line in text.lines() {
    (ids, some(rest)) = line.cut(':') else panic("a line has a colon")
    parsed = rest.split(',').map(scan => scan_from(scan))
    for id in ids.words() { parcels.push(Parcel(id, parsed, 30m)) }
  }

  parcels
}

fn scan_from(text: Str) -> Scan {
  [event, place, minutes] = text.words().list() else panic("a scan has three words")
  Scan {
    time: minute(minutes.to_int() else panic("a time is a number")),
    place,
    event: Event.from_name(event) else panic("an event is one of the four"),
  }
}

pub data Rebuilt { network: Network, journeys: List<Journey>, watch: Watch }

// The times are in minutes, and the window is 30 of them.
pub fn rebuilt_from(parcels: [Parcel], now: Int, quiet_after: Int) -> Rebuilt {
  watch = Watch { now: minute(now), quiet_after: 1m * quiet_after }
  network = real_loads.build_network(parcels, 30m)
  Rebuilt { network, journeys: journeys.rebuild_all(parcels, network, watch), watch }
}

pub fn Rebuilt.leads(self) -> List<Lead> { search.search_list(@journeys, @network, @watch) }

pub type Place = x | y | z | w
pub type Tick = Int where 0 <= it <= 12
pub data Trip { from: Place, left: Tick, to: Place, arrived: Tick }
pub data Stray { place: Place, at: Tick, event: Event }
pub type Choice = Int where 0 <= it <= 5

// A generated parcel is scanned on some of the shared trips, at one end or both, and at random too.
// Nothing makes that physically possible, so there are ties and scans that contradict each other.
pub data Sketch { rides: List<(Choice, Ends)>, strays: List<Stray> }
pub type Ends = both | both_late | departure | arrival

pub fn parcels_of(trips: [Trip], sketches: [Sketch]) -> List<Parcel> {
  var parcels = List<Parcel>()
  for sketch in sketches {
    var all = sketch.strays.map(stray => tick_scan(stray.place, stray.at, stray.event))
    for (choice, ends) in sketch.rides {
      if trips.is_empty() { break }
      trip = trips[choice % trips.size]
      delay = if ends is :both_late { 1 } else { 0 }
      if ends is not :arrival { all.push(tick_scan(trip.from, trip.left + delay, :departed)) }
      if ends is not :departure { all.push(tick_scan(trip.to, trip.arrived + delay, :arrived)) }
    }

    if all.size > 0 { parcels.push(Parcel("p{parcels.size}", all, 30m)) }
  }

  parcels
}

fn tick_scan(place: Place, tick: Int, event: Event) -> Scan {
  Scan { time: minute(20 * tick), place: place.name, event }
}

// Parcels on X-Y, on Y-Z, and on X-Z as if they had missed Y. The scans at each dock are spread
// over more than a 30-minute window, so there are many ways to group them.
pub fn slow_docks(seed: u32) -> List<Parcel> {
  lanes = [("X", 0, "Y", 100), ("Y", 200, "Z", 300), ("X", 0, "Z", 300)]
  var rng = random.new(seed), text = ""
  for (from, left, to, arrived) in lanes {
    for n in 0..1 + rng.below(12) {
      text += "{from}{to}{n}: departed {from} {left + rng.below(60)}, "
      text += "arrived {to} {arrived + rng.below(60)}\n"
    }
  }

  parcels_from(text)
}
