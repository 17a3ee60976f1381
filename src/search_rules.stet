// The rules of the search list, for claims. They're worded apart from the code that they check.
import ./journeys { Journey }
import ./loads { Load }
import ./scans { Scan, Watch }
import ./search { Lead }
import ./timeline { Leg, Step }

pub spec fn is_guess(leg: Leg) -> Bool { leg.basis == :inferred(has_rivals: true) }

pub spec fn rode_in(journey: Journey, load: Int) -> Bool {
  journey.timeline.legs().any(leg => leg.load == load and not is_guess(leg))
}

// A companion that's shown in a load twice counts by its first leg there that isn't a guess.
pub spec fn leg_in(journey: Journey, load: Int) -> Leg? {
  step = journey.timeline.steps.first_where(
    each => each is :leg(leg) and leg.load == load and not is_guess(leg)
  )
  if step is some(:leg(leg)) { leg } else { none }
}

// This is worded apart from `is_farther_along`, so that a slip there can't change the rule too.
spec fn is_beyond(scan: Scan, leg: Leg) -> Bool {
  not (scan.event is not :delivered and (scan.place == leg.from or scan.place == leg.to))
}

// Whether a companion has come off this load, and has a scan from farther along. With no deadline,
// a scan at any later time counts.
pub spec fn got_beyond(journey: Journey, load: Int, deadline: Moment?) -> Bool {
  leg_in(journey, load) is some(leg) and any scan in journey.parcel.scans {
    leg.arrived <= scan.time and is_beyond(scan, leg) and scan.time <= (deadline else scan.time)
  }
}

// The positions below `end` of the parcels that rode in a load, leaving out guesses.
pub spec fn riders_of(load: Int, journeys: [Journey], end: Int) -> [Int] {
  range_list(0, end)
    .filter(rider => journeys.get(rider) is some(journey) and rode_in(journey, load))
}

pub spec fn companions_of(parcel: Int, load: Int, journeys: [Journey]) -> [Int] {
  riders_of(load, journeys, journeys.size).filter(rider => rider != parcel)
}

pub spec fn count_beyond(
  companions: [Int],
  journeys: [Journey],
  load: Int,
  deadline: Moment?,
) -> Int {
  companions.count(
    other => journeys.get(other) is some(journey) and got_beyond(journey, load, deadline)
  )
}

// More than half of the other parcels in this one's last load have a real scan from farther along.
spec fn was_passed(parcel: Int, journeys: [Journey], deadline: Moment?) -> Bool {
  journey = journeys.get(parcel) else return false
  leg = journey.timeline.legs().last() else return false
  companions = companions_of(parcel, leg.load, journeys)
  2 * count_beyond(companions, journeys, leg.load, deadline) > companions.size
}

// The journey shows a departure, a delivery or another place, at any point after its last leg.
pub spec fn has_moved_on(steps: [Step]) -> Bool {
  any at in 0..steps.size {
    steps[at] is :leg(leg)
      and (every later in at + 1..steps.size { steps[later] is :scan(_) })
      and any later in at + 1..steps.size {
        steps[later] is :scan(scan)
          and (scan.event is :departed | :delivered or scan.place != leg.to)
      }
  }
}

pub spec fn is_aboard(steps: [Step]) -> Bool { steps.last() is some(:leg(_)) }

pub spec fn ends_in_guess(journey: Journey) -> Bool {
  journey.timeline.legs().last() is some(leg) and is_guess(leg)
}

pub spec fn has_right_status(lead: Lead, journeys: [Journey]) -> Bool {
  journey = journeys.get(lead.journey) else return false
  steps = journey.timeline.steps
  is_passed = was_passed(lead.journey, journeys, deadline: none) and not ends_in_guess(journey)
  (lead.status is :left_behind) == (is_passed and not has_moved_on(steps))
    and (lead.status is :not_scanned_off) == (is_aboard(steps) and not is_passed)
}

pub spec fn has_right_due(lead: Lead, journeys: [Journey], loads: [Load], watch: Watch) -> Bool {
  journey = journeys.get(lead.journey) else return false
  if lead.status is :quiet {
    lead.due == journey.parcel.last_scan().time + watch.quiet_after
  } else if journey.timeline.steps.last() is some(:leg(leg)) {
    loads.get(leg.load) is some(load) and lead.due == load.arrival.first
  } else {
    // It's the first moment at which most of its companions were farther along.
    every time: Moment {
      was_passed(lead.journey, journeys, time) == (lead.due <= time)
    }
  }
}

// It names the journey's last leg, and counts that load's companions and those farther along.
pub spec fn has_right_load(lead: Lead, journeys: [Journey], loads: [Load]) -> Bool {
  journey = journeys.get(lead.journey) else return false
  last_leg = journey.timeline.legs().last()
  known = lead.last_load else return last_leg is none
  companions = companions_of(lead.journey, known.leg.load, journeys)
  last_leg == known.leg
    and 0 <= known.leg.load < loads.size
    and (known.position is :aboard) == is_aboard(journey.timeline.steps)
    and known.companions.count == companions.size
    and known.companions.sightings.sum(sighting => sighting.count)
      == count_beyond(companions, journeys, known.leg.load, deadline: none)
}

pub spec fn is_right(lead: Lead, journeys: [Journey], loads: [Load], watch: Watch) -> Bool {
  has_right_status(lead, journeys)
    and has_right_due(lead, journeys, loads, watch)
    and has_right_load(lead, journeys, loads)
}

// The most overdue comes first.
pub spec fn is_in_order(leads: [Lead]) -> Bool {
  every j in 0..leads.size {
    every i in 0..j { leads[i].due <= leads[j].due }
  }
}

pub spec fn is_all_past(journeys: [Journey], loads: [Load], now: Moment) -> Bool {
  (every journey in journeys {
    every scan in journey.parcel.scans { scan.time <= now }
  }) and every load in loads { load.arrival.first <= now }
}
