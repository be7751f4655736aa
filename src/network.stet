// The strokes on one side of the center line, as segments that meet at their ends.
import math { pi }
import ./center_line { CenterLine }
import ./geometry { Arrow, arrow, max_gap, partway, touch }
import ./marks { Mark }
import ./plot { Coordinate, Point }

pub table Side | sign: Int {
  right        | 1
  left         | -1
}

pub fn Side.opposite(self) -> Side {
  if self == :right { :left } else { :right }
}

pub data Segment {
  from: Point,
  to: Point,
  line: Size?,  // This is none for a gap in a dashed line.
  is_dashed: Bool,
  is_level_at_center: Bool,  // It's on a level stroke from the center line, such as the rim line.
}

// Whether a step is dashed, or else is on one of these solid strokes. A gap is on no stroke.
pub spec fn Segment.keeps_dashes_of(self, all: [Mark]) -> Bool {
  @is_dashed or (@line is some(line) and marks.has_solid(all, line))
}

// Whether a step is on the same stroke as one of these segments, and is dashed if that is.
pub spec fn Segment.is_from(self, segments: [Segment]) -> Bool {
  any whole in segments { whole.line == @line and whole.is_dashed == @is_dashed }
}

pub fn Segment.span(self) -> Arrow { arrow(@from, @to) }

pub fn Segment.middle(self) -> Point { partway(@from, @to, 0.5) }

pub fn Segment.reversed(self) -> Segment { Segment { ..self, from: @to, to: @from } }

// Above the floor, a level line from the center line is the rim line or a ridge line.
pub fn Segment.is_level_line_above(self, floor: Point) -> Bool {
  @is_level_at_center and @from.y > floor.y + touch
}

// This is 1 for steps that go the same way, and -1 for opposite ones.
pub fn Segment.cosine(self, other: Segment) -> F64 { @span().unit().dot(other.span().unit()) }

// How sharply a step turns away from the clay. Doubling back is the last resort.
pub fn Segment.turn(self, heading: Arrow, side: Side) -> F64 {
  (across, along) = (F64(side.sign) * heading.cross(@span()), heading.dot(@span()))
  if across == 0.0 and along < 0.0 { -pi } else { across.atan2(along) }
}

// Whether each step starts where the one before it ended.
pub spec fn is_unbroken(path: [Segment]) -> Bool {
  every at in 1..path.size { path[at].from == path[at - 1].to }
}

// Whether a path runs without a break from one point to another.
pub spec fn runs_between(path: [Segment], from: Point, to: Point) -> Bool {
  path.size > 0 and is_unbroken(path) and path[0].from == from and path[path.size - 1].to == to
}

pub fn points_of(path: [Segment]) -> List<Point> { [path[0].from] + path.map(step => step.to) }

// For each point that a path leads to, how many steps it takes to get there.
pub fn places_on(path: [Segment]) -> Map<Point, Size> {
  claim every point, place in result { 0 < place <= path.size and path[place - 1].to == point }

  var places = Map<Point, Size>()
  for at, step in path { places[step.to] = at + 1 }
  places
}

pub fn backward(path: [Segment]) -> List<Segment> { path.reversed().map(step => step.reversed()) }

pub fn length(path: [Segment]) -> F64 {
  var total = 0.0
  for step in path { total += step.span().length() }
  total
}

// Whether a mark is level, and gets to within a gap of the center line.
pub fn is_level_at_center(mark: Mark, center: CenterLine) -> Bool {
  mark.box.is_level() and mark.box.left - max_gap <= center.x <= mark.box.right + max_gap
}

pub fn segments_of(mark: Mark, center: CenterLine) -> List<Segment> {
  claim every step in result { step.line == mark.line and step.is_dashed == mark.is_dashed }

  List.filled_by(mark.points.size - 1, at => {
    (from, to) = (mark.points[at], mark.points[at + 1])
    Segment {
      from,
      to,
      line: mark.line,
      is_dashed: mark.is_dashed,
      is_level_at_center: is_level_at_center(mark, center),
    }
  })
}

// Returns the part of a segment that's on one side of the center line.
fn Segment.clipped(self, center_x: Coordinate, side: Side) -> Segment? {
  claim if result is some(part) { part.line == @line and part.is_dashed == @is_dashed }

  (start, end) = (side.sign * (@from.x - center_x), side.sign * (@to.x - center_x))
  if start <= 0 and end <= 0 { return none }
  if start >= 0 and end >= 0 { return self }
  crossing = Point { x: center_x, y: @from.y + (@to.y - @from.y) * start / (start - end) }
  if start < 0 { Segment { ..self, from: crossing } } else { Segment { ..self, to: crossing } }
}

pub type Network { exits: Map<Point, List<Segment>>, pub readonly source: ProofOnly<List<Segment>> }
  claim are_exits_of(@exits, @source)

spec fn are_exits_of(exits: Map<Point, List<Segment>>, segments: [Segment]) -> Bool {
  every point, steps in exits {
    every step in steps { step.from == point and step.is_from(segments) }
  }
}

fn add_exit(
  edit exits: Map<Point, List<Segment>>,
  step: Segment,
  source: ProofOnly<List<Segment>>,
) {
  proved require are_exits_of(exits, source) and step.is_from(source)
  claim are_exits_of(exits, source)

  exits.get_or_insert(step.from, []).push(step)
}

pub fn Network.new(segments: [Segment], center_x: Coordinate, side: Side) -> Network {
  claim result.source == segments

  var exits = Map<Point, List<Segment>>()
  for whole in segments {
    segment = whole.clipped(center_x, side) else continue
    add_exit(edit exits, segment, proof_only(segments))
    add_exit(edit exits, segment.reversed(), proof_only(segments))
  }

  Network { exits, source: proof_only(segments) }
}

// Returns the segments that meet at a point, each turned to start there. A dot that only hidden
// gaps lead to has none.
pub fn Network.leaving(self, point: Point) -> [Segment] {
  claim every step in result { step.from == point and step.is_from(@source) }

  @exits.get(point) else []
}

pub fn Network.forks_at(self, point: Point) -> Bool { @leaving(point).size > 2 }

// Returns the points where strokes meet the center line.
pub fn Network.feet(self, center: CenterLine) -> List<Point> {
  claim every foot in result { foot.x == center.x }

  reach = center.box.grown(0, max_gap)
  @exits.keys().filter(point => point.x == center.x and reach.holds(point)).sorted()
}

// Searches depth first for a path from a foot on the center line to a goal. Given the steps that
// leave a point and the heading there, `choose` returns those to try, with the first at the end.
pub fn Network.search(
  self,
  start: Point,
  side: Side,
  choose: fn([Segment], Arrow) -> List<Segment>,
  is_goal: fn(Point) -> Bool,
) -> List<Segment>? {
  claim if result is some(found) {
    found.size > 0
      and is_unbroken(found)
      and found[0].from == start
      and is_goal(found[found.size - 1].to)
  }

  claim if result is some(found) {
    every step in found { step.is_from(@source) }
  }

  outward = Arrow { x: F64(side.sign), y: 0.0 }
  var path = List<Segment>(), seen = Set<Point>()
  var untried: List<List<Segment>> = [choose(@leaving(start), outward)]
  while not untried.is_empty() {
    invariant untried.is_empty() or untried.size == path.size + 1
    invariant is_unbroken(path) and (path.is_empty() or path[0].from == start)
    invariant every at, steps in untried {
      every step in steps {
        step.from == if at == 0 { start } else { path[at - 1].to }
      }
    }

    // All that has been tried, or is left to try, is on the drawing.
    invariant every step in path { step.is_from(@source) }
    invariant every steps in untried {
      every step in steps { step.is_from(@source) }
    }

    step = untried[untried.size - 1].pop() else {
      _ = untried.pop()
      _ = path.pop()
      continue
    }

    if is_goal(step.to) { return path + [step] }
    if step.to.x != start.x and not seen.has(step.to) {
      seen.add(step.to)
      path.push(step)
      untried.push(choose(@leaving(step.to), step.span()))
    }
  }

  none
}
