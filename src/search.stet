// Works out where to look for each parcel that has gone quiet, and how overdue it is.
import ./companions { Companions, Tallies }
import ./journeys { Journey }
import ./network { Network }
import ./routes
import ./scans { Watch }
import ./search_rules {
  ends_in_guess, has_moved_on, has_right_due, has_right_load, has_right_status, is_aboard,
  is_all_past, is_in_order, is_right,
}
import ./timeline { Leg, Timeline }

pub type Status =
  | left_behind      // most of its companions have been scanned farther along
  | not_scanned_off  // its load arrived, with no scan of it
  | quiet            // it has moved on, its load is a guess, or its companions don't tell

// What a parcel's scans since its last load show.
pub type Position =
  | aboard    // there are none
  | unloaded  // it has only arrived or been seen at that load's destination
  | moved_on  // it has departed, been delivered or been elsewhere, even if it came back

pub data LastLoad { leg: Leg, position: Position, companions: Companions }

pub data Lead {
  journey: Int,  // a position in the list of journeys
  status: Status,
  due: Moment,  // when the parcel should have been scanned again
  last_load: LastLoad?,
  rivals: List<Int>,  // the loads that it may have left on, but wasn't put on
}

// Returns a lead for each quiet parcel, with the most overdue first.
pub fn search_list(journeys: [Journey], network: Network, watch: Watch) -> List<Lead> {
  claim every i, journey in journeys {
    result.count(lead => lead.journey == i) == if journey.parcel.is_quiet(watch) { 1 } else { 0 }
  }

  claim is_in_order(result)
  claim every lead in result { is_right(lead, journeys, network.loads, watch) }

  // Nobody is told that a parcel was left behind by a load that it may never have been in.
  claim every lead in result {
    if ends_in_guess(journeys[lead.journey]) { lead.status is not :left_behind }
  }

  // No parcel is called overdue before it was due.
  claim if is_all_past(journeys, network.loads, watch.now) {
    every lead in result { lead.due <= watch.now }
  }

  var leads = List<Lead>(), tallies = Tallies(journeys)
  for position, journey in journeys {
    invariant every i, each in journeys {
      leads.count(lead => lead.journey == i)
        == if i < position and each.parcel.is_quiet(watch) { 1 } else { 0 }
    }

    if journey.parcel.is_quiet(watch) {
      leads.push(lead_for(position, journeys, edit tallies, network, watch))
    }
  }

  leads.sort_by(lead => lead.due)
  leads
}

fn lead_for(
  parcel: Int,
  journeys: [Journey],
  edit tallies: Tallies,
  network: Network,
  watch: Watch,
) -> Lead {
  proved require tallies.are_right(journeys)
  claim tallies.are_right(journeys)
  claim result.journey == parcel
  claim has_right_status(result, journeys)
  claim has_right_due(result, journeys, network.loads, watch)
  claim has_right_load(result, journeys, network.loads)
  claim if journeys[parcel].parcel.is_quiet(watch)
      and is_all_past(journeys, network.loads, watch.now) {
    result.due <= watch.now
  }

  journey = journeys[parcel]
  last_scan = journey.parcel.last_scan()
  quiet_since = last_scan.time + watch.quiet_after
  rivals = rivals_of(journey, network)
  legs = journey.timeline.legs()
  leg = legs.last()
    else return Lead { journey: parcel, status: :quiet, due: quiet_since, last_load: none, rivals }

  load = network.loads[leg.load]
  companions = tallies.companions(parcel, leg.load, journeys)
  position = position_after(leg, journey.timeline)
  status = status_of(leg, position, companions.passed_at is not none)
  due = match (status, position) {
    (:quiet, _) => quiet_since
    (_, :aboard) => load.arrived()
    _ => companions.passed_at else panic("it's left behind")
  }

  last_load = LastLoad { leg, position, companions }
  Lead { journey: parcel, status, due, last_load, rivals }
}

// The loads that left with the parcel's last scan, apart from one that its journey ends on.
fn rivals_of(journey: Journey, network: Network) -> List<Int> {
  last_scan = journey.parcel.last_scan()
  if last_scan.event is not :departed { return [] }
  ids = routes.loads_leaving_with(network, last_scan)
  if journey.timeline.steps.last() is some(:leg(leg)) {
    ids.filter(id => id != leg.load)
  } else {
    ids
  }
}

// A load splits up at a hub, so a few companions that got away early don't show that this parcel
// missed its own truck. Once it has moved on, that load says nothing about where it is. Nor does a
// load that it may never have been in.
fn status_of(last_leg: Leg, position: Position, is_passed: Bool) -> Status {
  match position {
    :moved_on => :quiet
    _ if is_passed and not last_leg.has_rivals() => :left_behind
    :aboard => :not_scanned_off
    :unloaded => :quiet
  }
}

// Every scan since the leg counts, because a parcel that has moved on may be back there now.
fn position_after(last_leg: Leg, timeline: Timeline) -> Position {
  proved require timeline.legs().last() == last_leg
  claim (result is :aboard) == is_aboard(timeline.steps)
  claim (result is :moved_on) == has_moved_on(timeline.steps)

  var position = Position.aboard
  for step in reverse timeline.steps {
    :scan(scan) = step else break
    is_still_there = scan.place == last_leg.to and scan.event is :arrived | :seen
    if not is_still_there { return :moved_on }
    position = :unloaded
  }

  position
}
