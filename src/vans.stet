// Finds the vans. A van's parcels don't arrive together, so they aren't a load. All that shows it
// is a departure that leads straight to a delivery.
import ./journeys { Journey }
import ./loads { Window }
import ./scans { Scan }
import ./timeline { Step }

// The step at this position, if it's a departure and the very next step is a delivery.
pub spec fn van_scan_at(steps: [Step], at: Int) -> Scan? {
  some(:scan(out)) = steps.get(at) else return none
  some(:scan(next)) = steps.get(at + 1) else return none
  if out.event is :departed and next.event is :delivered { out } else { none }
}

spec fn shows_van_beside(steps: [Step], scan: Scan, window: Window) -> Bool {
  any at in 0..steps.size {
    van_scan_at(steps, at) is some(out)
      and out.place == scan.place
      and -window <= out.time - scan.time <= window
  }
}

// The parcel's last scan is a departure, and another parcel shows that a van left with it.
pub spec fn may_be_on_van(parcel: Int, journeys: [Journey], window: Window) -> Bool {
  journey = journeys.get(parcel) else return false
  last = journey.parcel.last_scan()
  last.event is :departed and any other in 0..journeys.size {
    other != parcel and shows_van_beside(journeys[other].timeline.steps, last, window)
  }
}

pub data VanDeparture { parcel: Int, time: Moment }

// By the place that they left.
pub type Vans = Map<Text, List<VanDeparture>>

// Each of a parcel's van departures below the position `end` is listed.
spec fn lists_vans(vans: Vans, parcel: Int, steps: [Step], end: Int) -> Bool {
  every at in 0..end {
    if van_scan_at(steps, at) is some(out) {
      vans.get(out.place) is some(here)
        and here.any(van => van.parcel == parcel and van.time == out.time)
    }
  }
}

spec fn lists_all_vans(vans: Vans, journeys: [Journey]) -> Bool {
  every parcel, journey in journeys {
    lists_vans(vans, parcel, journey.timeline.steps, journey.timeline.steps.size)
  }
}

spec fn is_in_order(vans: [VanDeparture]) -> Bool {
  every j in 0..vans.size {
    every i in 0..j { vans[i].time <= vans[j].time }
  }
}

pub fn van_departures(journeys: [Journey]) -> Vans {
  claim lists_all_vans(result, journeys)
  claim every _, here in result { is_in_order(here) }

  var vans: Vans = Map()
  for parcel, journey in journeys {
    // Those of the earlier parcels stay listed.
    invariant lists_all_vans(vans, journeys[..parcel])

    steps = journey.timeline.steps
    for at in 1..steps.size {
      // So do this parcel's, as far as the last pair of steps.
      invariant lists_vans(vans, parcel, steps, at - 1)

      if steps[at - 1] is :scan(out)
          and out.event is :departed
          and steps[at] is :scan(next)
          and next.event is :delivered {
        vans.get_or_insert(out.place, []).push(VanDeparture { parcel, time: out.time })
      }
    }
  }

  for _, edit departures in vans { departures.sort_by(van => van.time) }

  vans
}

// Whether another parcel left this scan's place on a van, within the window of it.
pub fn has_van_beside(vans: Vans, parcel: Int, scan: Scan, window: Window) -> Bool {
  proved require every _, here in vans { is_in_order(here) }
  claim result
    == (vans.get(scan.place) is some(all) and any van in all {
      van.parcel != parcel and -window <= van.time - scan.time <= window
    })

  here = vans.get(scan.place) else return false
  later = here[here.partition_point(van => scan.time - van.time > window)..]
  later.first_where(van => van.parcel != parcel) is some(first) and first.time - scan.time <= window
}
