// Rebuilds each parcel's journey from its scans and the loads.
import ./choice { Company }
import ./network { Network }
import ./routes
import ./scans { Parcel, Scan, Watch }
import ./timeline { Leg, Step, Timeline }
import ./vans { has_van_beside, may_be_on_van, van_departures, van_scan_at }

pub data Journey { parcel: Parcel, timeline: Timeline }

// Each leg has its load's places and times, and one that isn't inferred helped to reveal that load.
spec fn rides_real_loads(steps: [Step], scans: [Scan], position: Int, network: Network) -> Bool {
  every step in steps {
    if step is :leg(leg) { is_real(leg, scans, position, network) }
  }
}

spec fn is_real(leg: Leg, scans: [Scan], position: Int, network: Network) -> Bool {
  network.runs(leg, scans)
    and if leg.basis is :scanned {
      load = network.loads[leg.load]
      load.witnesses.has(position)
        and load.departure.first <= leg.left <= load.departure.last
        and load.arrival.first <= leg.arrived <= load.arrival.last
    }
}

spec fn adds_a_leg(steps: [Step], draft: [Step]) -> Bool {
  steps.last() is some(:leg(_)) and steps[..steps.size - 1] == draft
}

pub fn rebuild_all(parcels: [Parcel], network: Network, watch: Watch) -> List<Journey> {
  // Each parcel has a journey, which has all of its real scans and no others.
  claim result.size == parcels.size
  claim every i, journey in result {
    journey.parcel == parcels[i] and journey.timeline.scans() == parcels[i].scans
  }

  claim every journey in result { journey.timeline.has_no_loose_ends() }
  claim every i, journey in result {
    rides_real_loads(journey.timeline.steps, parcels[i].scans, i, network)
  }

  claim every i, journey in result {
    if may_be_on_van(i, result, network.window) {
      journey.timeline.steps.last() == Step.scan(parcels[i].last_scan())
    }
  }

  var journeys = List.filled_by(parcels.size, position => {
    Journey { parcel: parcels[position], timeline: rebuild(parcels[position], position, network) }
  })

  // The vans are known only now, since a delivery that a load explains doesn't show one.
  vans = van_departures(journeys)
  spec drafts = journeys
  for position, edit journey in journeys {
    invariant every i in position..journeys.size { journeys[i] == drafts[i] }
    invariant every i in 0..position {
      steps = journeys[i].timeline.steps
      steps == drafts[i].timeline.steps
        or (adds_a_leg(steps, drafts[i].timeline.steps)
          and not may_be_on_van(i, drafts, network.window))
    }

    // Until it's quiet, it may be on a truck that hasn't arrived, and so isn't a known load yet.
    if journey.parcel.is_quiet(watch)
        and not has_van_beside(vans, position, journey.parcel.last_scan(), network.window) {
      journey.add_last_leg(network)
    }
  }

  // A leg at the end of a journey shows no new van.
  prove every i, journey in journeys {
    every at in 0..journey.timeline.steps.size {
      van_scan_at(journey.timeline.steps, at) == van_scan_at(drafts[i].timeline.steps, at)
    }
  }

  prove every i in 0..journeys.size {
    if may_be_on_van(i, journeys, network.window) { may_be_on_van(i, drafts, network.window) }
  }

  journeys
}

// A parcel's journey as far as its last scan.
fn rebuild(parcel: Parcel, position: Int, network: Network) -> Timeline {
  claim result.scans() == parcel.scans and result.has_no_loose_ends()
  claim result.steps.last() == Step.scan(parcel.last_scan())
  claim rides_real_loads(result.steps, parcel.scans, position, network)

  scans = parcel.scans
  upcoming = upcoming_loads(scans, position, network)
  var timeline = Timeline()
  if routes.leading_to(network, scans[0], Company { after: upcoming[0] }) is some(leg) {
    timeline.add(:leg(leg))
  }

  timeline.add(:scan(scans[0]))
  var latest_load = timeline.legs().last().map(leg => leg.load)
  for i in 1..scans.size {
    invariant timeline.scans() == scans[..i] and timeline.steps[0].can_stand_alone()
    invariant timeline.steps.last() == Step.scan(scans[i - 1])
    invariant rides_real_loads(timeline.steps, scans, position, network)

    legs = if network.witnessed(position, scans[i - 1], scans[i]) is some(load) {
      [scanned_leg(load, scans[i - 1], scans[i])]
    } else {
      company = Company { before: latest_load, after: upcoming[i] }
      routes.between(network, scans[i - 1], scans[i], company, _ => false)
    }

    prove every leg in legs { is_real(leg, scans, position, network) }
    for at, leg in legs {
      invariant rides_real_loads(timeline.steps, scans, position, network)
      invariant timeline.scans() == scans[..i] and timeline.steps[0].can_stand_alone()
      invariant timeline.steps.last()
        == if at == 0 { Step.scan(scans[i - 1]) } else { Step.leg(legs[at - 1]) }

      timeline.add(:leg(leg))
      latest_load = leg.load
    }

    timeline.add(:scan(scans[i]))
  }

  timeline
}

// Puts the parcel on a load that left with its last scan, if any did.
fn Journey.add_last_leg(edit self, network: Network) {
  proved require @timeline.steps.last() == Step.scan(@parcel.last_scan())

  company = Company { before: @timeline.legs().last().map(leg => leg.load) }
  if routes.leading_from(network, @parcel.last_scan(), company) is some(leg) {
    @timeline.add(:leg(leg))
  }
}

// For each scan, the next load from there on that the parcel is a witness of.
fn upcoming_loads(scans: [Scan], position: Int, network: Network) -> List<Int?> {
  var upcoming = List<Int?>.filled(scans.size, none)
  for i in reverse 1..scans.size {
    upcoming[i - 1] = network.witnessed(position, scans[i - 1], scans[i]) else upcoming[i]
  }

  upcoming
}

fn scanned_leg(load: Int, start: Scan, end: Scan) -> Leg {
  Leg {
    load,
    from: start.place,
    to: end.place,
    left: start.time,
    arrived: end.time,
    basis: :scanned,
  }
}
