// The strokes on one side of the center line, as segments that meet at their ends.
import math { pi }
import ./center_line { CenterLine }
import ./geometry { Arrow, arrow, max_gap }
import ./marks { Mark }
import ./plot { Coordinate, Point }

pub table Side | sign: Int {
  right        | 1
  left         | -1
}

pub data Segment {
  from: Point,
  to: Point,
  line: Size?,  // This is none for a gap in a dashed line.
  is_dashed: Bool,
  is_ruled: Bool,  // It's on a level stroke from the center line, such as the rim line.
}

pub fn Segment.span(self) -> Arrow { arrow(@from, @to) }

pub fn Segment.reversed(self) -> Segment { Segment { ..self, from: @to, to: @from } }

// How sharply a step turns away from the clay. Doubling back is the last resort.
pub fn Segment.turn(self, heading: Arrow, side: Side) -> F64 {
  (across, along) = (F64(side.sign) * heading.cross(@span()), heading.dot(@span()))
  if across == 0.0 and along < 0.0 { -pi } else { across.atan2(along) }
}

pub fn length(path: [Segment]) -> F64 {
  var total = 0.0
  for step in path { total += step.span().length() }
  total
}

pub fn is_ruled(mark: Mark, center: CenterLine) -> Bool {
  mark.box.is_level() and mark.box.left - max_gap <= center.x <= mark.box.right + max_gap
}

pub fn segments_of(mark: Mark, center: CenterLine) -> List<Segment> {
  List.filled_by(mark.points.size - 1, at => {
    (from, to) = (mark.points[at], mark.points[at + 1])
    Segment {
      from,
      to,
      line: mark.line,
      is_dashed: mark.is_dashed,
      is_ruled: is_ruled(mark, center),
    }
  })
}

// Returns the part of a segment that's on one side of the center line.
fn Segment.clipped(self, center_x: Coordinate, side: Side) -> Segment? {
  (start, end) = (side.sign * (@from.x - center_x), side.sign * (@to.x - center_x))
  if start <= 0 and end <= 0 { return none }
  if start >= 0 and end >= 0 { return self }
  crossing = Point { x: center_x, y: @from.y + (@to.y - @from.y) * start / (start - end) }
  if start < 0 { Segment { ..self, from: crossing } } else { Segment { ..self, to: crossing } }
}

pub type Network { exits: Map<Point, List<Segment>> }

pub fn Network.new(segments: [Segment], center_x: Coordinate, side: Side) -> Network {
  var exits = Map<Point, List<Segment>>()
  for whole in segments {
    segment = whole.clipped(center_x, side) else continue
    exits.get_or_insert(segment.from, []).push(segment)
    exits.get_or_insert(segment.to, []).push(segment.reversed())
  }

  Network { exits }
}

// Returns the segments that meet at a point of the network, each turned to start there.
pub fn Network.leaving(self, point: Point) -> [Segment] {
  @exits.get(point) else panic("the point is the end of a segment")
}

// Returns the points where strokes meet the center line.
pub fn Network.feet(self, center: CenterLine) -> List<Point> {
  reach = center.box.grown(0, max_gap)
  @exits.keys().filter(point => point.x == center.x and reach.holds(point)).sorted()
}
