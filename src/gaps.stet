// Bridges the gaps in lines that were dashed by lifting the pen.
import ./center_line { CenterLine }
import ./dashes { max_dash }
import ./geometry { Arrow, Box, PointIndex, arrow, max_gap }
import ./joints
import ./marks { Mark }
import ./network { Segment }
import ./plot { Point }

// Two ends face each other if the cosines of their angles to the gap add up to this. So both may be
// about 75 degrees off, as they are where a dashed line turns a tight corner.
const min_facing_sum = 0.5

// The cosine of about 102 degrees. An end that's further off than that points away from the gap.
const min_facing_cosine = -0.2

// The cosine of about 37 degrees. A dot or a corner has no heading of its own, so an end has to
// point at one more closely than at another end.
const points_at_cosine = 0.8

// The cosine of about 20 degrees. A stroke that turns off by more isn't the same line going on.
const carries_on_cosine = 0.94

// The end of a stroke that touches nothing. `heading` points on past it.
type LooseEnd { point: Point, heading: Arrow, line: Size?, may_be_ridge: Bool = false }

type Bridge { to: Point, cost: F64, is_last_resort: Bool = false }

fn is_gap(span: Arrow) -> Bool { 0.0 < span.length() <= F64(max_gap) }

// A line may curve across a gap, but a sidestep probably leads to the wall's other face.
fn between_ends(a: LooseEnd, b: LooseEnd) -> Bridge? {
  span = arrow(a.point, b.point)
  if a.line == b.line or not is_gap(span) { return none }
  (a_facing, b_facing) = (a.heading.dot(span.unit()), -b.heading.dot(span.unit()))
  if a_facing + b_facing < min_facing_sum or min(a_facing, b_facing) < min_facing_cosine {
    return none
  }

  (a_miss, b_miss) = (a.heading.cross(span), b.heading.cross(span))
  (curve, sidestep) = ((a_miss + b_miss).abs(), (a_miss - b_miss).abs())
  Bridge {
    to: b.point,
    cost: 3.0 * span.length() + 3.0 * curve + 5.0 * sidestep,
    is_last_resort: b.may_be_ridge,
  }
}

// A dashed line may also stop short of a dot, a corner or the center line, if it points there.
fn to_anchor(end: LooseEnd, anchor: Point) -> Bridge? {
  span = arrow(end.point, anchor)
  if not is_gap(span) or end.heading.dot(span.unit()) < points_at_cosine { return none }
  Bridge { to: anchor, cost: 3.0 * span.length() + 10.0 * end.heading.cross(span).abs() }
}

// All that a gap can lead to. `tied` has the ends where a stroke stops, but another turns off it.
type Targets {
  ends: List<LooseEnd>,
  end_index: PointIndex,
  tied: List<LooseEnd>,
  neighbors: Map<Point, Set<Point>>,
  anchors: List<Point>,
  anchor_index: PointIndex,
}

// A level line from the center line may be a ridge line if it's too long for a dash of the floor.
fn may_be_ridge(mark: Mark, center: CenterLine) -> Bool {
  network.is_level_at_center(mark, center) and mark.box.width() > max_dash
}

// Whether a line comes to a point where there's no fork, and no stroke carries it on ahead.
fn stops_at(end: LooseEnd, neighbors: Map<Point, Set<Point>>, center: CenterLine) -> Bool {
  around = neighbors.get(end.point) else return false
  end.point.x != center.x
    and around.size <= 2
    and around.all(next => end.heading.dot(arrow(end.point, next).unit()) < carries_on_cosine)
}

fn Targets.new(welded: [Mark], center: CenterLine) -> Targets {
  // A ridge line that happens to touch a dash neither ties up its end nor makes a corner of it.
  with_ridges = joints.neighbors_in(welded)
  without_ridges = joints.neighbors_in(welded.filter(mark => not may_be_ridge(mark, center)))
  var ends = List<LooseEnd>(), tied = List<LooseEnd>(), anchors = joints.corners(without_ridges)
  for mark in welded {
    is_loose = [mark.first(), mark.last()].map(point => {
      neighbors = if may_be_ridge(mark, center) {
        with_ridges.get(point)
      } else {
        without_ridges.get(point)
      }

      point.x != center.x and neighbors?.size == 1
    })

    if mark.is_speck() { anchors.extend([mark.first(), mark.last()]) }
    if mark.is_dot() or (mark.is_speck() and is_loose == [true, true]) { continue }
    for end in 0..2 {
      (point, heading) = mark.tip(is_last: end == 1)
      if is_loose[end] {
        ends.push(LooseEnd {
          point,
          heading,
          line: mark.line,
          may_be_ridge: may_be_ridge(mark, center),
        })
      } else if not may_be_ridge(mark, center) {
        anchors.push(point)
      }

      joint = LooseEnd { point, heading, line: mark.line }
      if not is_loose[end] and stops_at(joint, with_ridges, center) { tied.push(joint) }
    }
  }

  end_index = PointIndex(ends.map(end => end.point))
  anchor_index = PointIndex(anchors)
  Targets { ends, end_index, tied, neighbors: with_ridges, anchors, anchor_index }
}

fn Targets.best_from(self, end: LooseEnd, center: CenterLine) -> Point? {
  reach = Box.at(end.point).grown(max_gap, max_gap)
  anchors =
    @anchor_index.inside(reach).map(at => @anchors[at]) + [Point { x: center.x, y: end.point.y }]
  options = @end_index.inside(reach).filter_map(at => between_ends(end, @ends[at]))
    + anchors.filter_map(anchor => to_anchor(end, anchor))
  options.min_by(bridge => (bridge.is_last_resort, bridge.cost))?.to
}

// Returns a segment across the gap at each of these ends. They choose independently, so that a
// ridge line that stops beside a dash can't take the place of the next dash.
fn Targets.cross_from(
  self,
  ends: [LooseEnd],
  beyond_speck: Map<Point, (Point, Size)>,
  center: CenterLine,
) -> List<Segment> {
  claim every bridge in result { bridge.is_dashed }

  var waiting = copy ends, found = List<Segment>(), crossed = Set<(Point, Point)>()
  while waiting.pop() is some(end) {
    invariant every bridge in found { bridge.is_dashed }

    to = @best_from(end, center) else continue
    if crossed.has((end.point, to)) { continue }
    crossed.add((end.point, to))
    found.push(Segment {
      from: end.point,
      to,
      line: none,
      is_dashed: true,
      is_level_at_center: false,
    })

    // A line that arrives at a speck carries on the same way.
    if beyond_speck.get(to) is some((other_end, line)) {
      heading = arrow(end.point, to).unit()
      point = if heading.dot(arrow(to, other_end)) > 0.0 { other_end } else { to }
      waiting.push(LooseEnd { point, heading, line })
    }
  }

  found
}

// Returns the ends of these bridges from which no stroke carries on the same way.
fn Targets.stranded(self, crossed: [Segment], center: CenterLine) -> List<LooseEnd> {
  (crossed + network.backward(crossed))
    .map(bridge => LooseEnd { point: bridge.to, heading: bridge.span().unit(), line: none })
    .filter(end => stops_at(end, @neighbors, center))
}

// A paddle mark that ends on the tip of a dash, or in the gap beside one, hides that gap. The
// `hidden` bridges go where such a line would have gone on, and only serve to find the paddle
// marks.
pub data Bridges { plain: List<Segment>, hidden: List<Segment> }

pub fn bridges(welded: [Mark], center: CenterLine) -> Bridges {
  claim every bridge in result.plain + result.hidden { bridge.is_dashed }

  var beyond_speck = Map<Point, (Point, Size)>()
  for mark in welded.filter(mark => mark.is_speck()) {
    beyond_speck[mark.first()] = (mark.last(), mark.line)
    beyond_speck[mark.last()] = (mark.first(), mark.line)
  }

  targets = Targets(welded, center)
  plain = targets.cross_from(targets.ends, beyond_speck, center)
  hidden = targets.cross_from(targets.tied + targets.stranded(plain, center), beyond_speck, center)
  further = targets.cross_from(targets.stranded(hidden, center), beyond_speck, center)
  Bridges { plain, hidden: hidden + further }
}
