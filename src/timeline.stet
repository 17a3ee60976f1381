// A parcel's scans and legs, in an order that could really have happened.
import ./scans { Scan }

// Why a parcel is said to have ridden in a load.
pub type Basis =
  | scanned                     // at both ends
  | inferred(has_rivals: Bool)  // true if other loads fit the scans in as few legs

pub data Leg { load: Int, from: Text, to: Text, left: Moment, arrived: Moment, basis: Basis }

pub fn Leg.connects_to(self, next: Leg) -> Bool { @to == next.from and @arrived <= next.left }

pub type Step = scan(Scan) | leg(Leg)

pub type Timeline { pub readonly steps: List<Step> }

pub fn Timeline.new() -> Timeline { Timeline { steps: [] } }

pub fn Timeline.add(edit self, take step: Step) { @steps.push(step) }

pub fn Timeline.legs(self) -> List<Leg> {
  @steps.filter_map(step => if step is :leg(leg) { leg } else { none })
}
