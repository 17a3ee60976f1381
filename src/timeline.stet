// A parcel's scans and legs, in an order that could really have happened.
import ./scans { Scan }

// Why a parcel is said to have ridden in a load.
pub type Basis =
  | scanned                     // at both ends
  | inferred(has_rivals: Bool)  // true if other loads fit the scans in as few legs

pub data Leg { load: Int, from: Text, to: Text, left: Moment, arrived: Moment, basis: Basis }
  where @left < @arrived

pub fn Leg.has_rivals(self) -> Bool { @basis is :inferred(true) }

pub fn Leg.connects_to(self, next: Leg) -> Bool { @to == next.from and @arrived <= next.left }

// A parcel that was scanned onto a vehicle left right then, and any other may have waited.
pub spec fn Leg.follows(self, scan: Scan) -> Bool {
  scan.place == @from
    and if scan.event is :departed { scan.time == @left } else { scan.time <= @left }
}

pub spec fn Leg.precedes(self, scan: Scan) -> Bool {
  @to == scan.place
    and if scan.event is :arrived { @arrived == scan.time } else { @arrived <= scan.time }
}

pub type Step = scan(Scan) | leg(Leg)

pub spec fn Step.starts(self) -> Moment {
  match self {
    :scan(scan) => scan.time
    :leg(leg) => leg.left
  }
}

pub spec fn Step.ends(self) -> Moment {
  match self {
    :scan(scan) => scan.time
    :leg(leg) => leg.arrived
  }
}

// A leg starts where the parcel last was, and ends where it next is. One that isn't marked as
// inferred has the parcel's own departure and arrival scans at its two ends.
pub spec fn can_follow(earlier: Step, later: Step) -> Bool {
  match (earlier, later) {
    (:scan(a), :scan(b)) => a.time <= b.time
    (:scan(scan), :leg(leg)) => leg.follows(scan)
      and (leg.basis is :inferred(_) or (scan.event is :departed and scan.time == leg.left))
    (:leg(leg), :scan(scan)) => leg.precedes(scan)
      and (leg.basis is :inferred(_) or (scan.event is :arrived and scan.time == leg.arrived))
    (:leg(a), :leg(b)) =>
      a.to == b.from and a.arrived <= b.left and a.basis is :inferred(_) and b.basis is :inferred(_)
  }
}

pub spec fn Step.can_stand_alone(self) -> Bool {
  match self {
    :scan(_) => true
    :leg(leg) => leg.basis is :inferred(_)
  }
}

pub type Timeline { pub readonly steps: List<Step> }
  claim every i in 1..@steps.size { can_follow(@steps[i - 1], @steps[i]) }
  // No parcel rides in two loads at once, or is scanned in the middle of a ride.
  claim every j in 0..@steps.size {
    every i in 0..j { @steps[i].ends() <= @steps[j].starts() }
  }

pub fn Timeline.new() -> Timeline { Timeline { steps: [] } }

pub fn Timeline.add(edit self, take step: Step) {
  proved require @steps.is_empty() or can_follow(@steps[@steps.size - 1], step)
  claim @steps == old @steps + [old step]

  @steps.push(step)
}

// A leg with no scan before it, or none after it, is marked as inferred.
pub spec fn Timeline.has_no_loose_ends(self) -> Bool {
  @steps.size > 0 and @steps[0].can_stand_alone() and @steps[@steps.size - 1].can_stand_alone()
}

pub spec fn Timeline.scans(self) -> [Scan] {
  @steps.filter_map(step => if step is :scan(scan) { scan } else { none })
}

// The step at this position is a leg, and only scans come after it.
pub spec fn Timeline.has_last_leg_at(self, at: Int) -> Bool {
  0 <= at < @steps.size
    and @steps[at] is :leg(_)
    and every later in at + 1..@steps.size { @steps[later] is :scan(_) }
}

pub fn Timeline.legs(self) -> List<Leg> {
  // It has each leg of the journey once, in the order that they were ridden, and no others.
  claim every step in @steps {
    if step is :leg(leg) { result.has(leg) }
  }

  claim every leg in result { @steps.has(:leg(leg)) }
  claim every i in 1..result.size { result[i - 1].arrived <= result[i].left }
  claim if result.last() is some(leg) {
    any at in 0..@steps.size { @has_last_leg_at(at) and @steps[at] == :leg(leg) }
  }

  @steps.filter_map(step => if step is :leg(leg) { leg } else { none })
}
