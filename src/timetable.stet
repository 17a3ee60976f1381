// The loads by where and when they left, with each place as a number.
import ./loads { Span }

// A load's trip, which is small enough to copy by the thousand.
pub data Link { load: Int, from: Int, to: Int, left: Moment, arrived: Moment }

pub fn Link.connects_to(self, next: Link) -> Bool { @to == next.from and @arrived <= next.left }

// A search back from the end of a gap is a search onward with time running the other way.
pub fn mirror(time: Moment) -> Moment { Moment.epoch() - (time - Moment.epoch()) }

pub fn Link.mirrored(self) -> Link {
  Link { load: @load, from: @to, to: @from, left: mirror(@arrived), arrived: mirror(@left) }
}

// Each list is in the order that its links left.
pub type Timetable { by_place: Map<Int, List<Link>>, by_lane: Map<(Int, Int), List<Link>> }

pub fn Timetable.new(links: [Link]) -> Timetable {
  sorted = links.sorted_by(link => link.left)
  Timetable {
    by_place: sorted.group_by(link => link.from),
    by_lane: sorted.group_by(link => (link.from, link.to)),
  }
}

pub fn Timetable.leaving(self, place: Int, period: Span) -> [Link] {
  links = @by_place.get(place) else return []
  in_period(links, period)
}

pub fn Timetable.on_lane(self, from: Int, to: Int, period: Span) -> [Link] {
  links = @by_lane.get((from, to)) else return []
  in_period(links, period)
}

fn in_period(links: [Link], period: Span) -> [Link] {
  later = links[links.partition_point(link => link.left < period.first)..]
  later[..later.partition_point(link => link.left <= period.last)]
}
