// Bridges the gaps in lines that were dashed by lifting the pen.
import ./center_line { CenterLine }
import ./geometry { Arrow, Box, PointIndex, arrow, distance, max_gap, touch, units_per_mm }
import ./joints
import ./marks { Mark }
import ./network { Segment }
import ./plot { Point }

const max_dash = 8 * units_per_mm

// The end of a stroke that touches nothing. `heading` points on past it.
type LooseEnd { point: Point, heading: Arrow, line: Size }

type Bridge { from: Point, to: Point, cost: F64 }

// The heading is taken over a pen's width, since a shorter step is mostly rounding.
fn loose_end(points: [Point], line: Size) -> LooseEnd {
  point = points[0]
  behind = points.first_where(other => distance(other, point) > F64(touch)) else points[1]
  LooseEnd { point, heading: arrow(behind, point).unit(), line }
}

fn is_gap(span: Arrow) -> Bool { 0.0 < span.length() <= F64(max_gap) }

// A line may curve across a gap, but a sidestep probably leads to the wall's other face.
fn between_ends(a: LooseEnd, b: LooseEnd) -> Bridge? {
  span = arrow(a.point, b.point)
  if a.line == b.line or not is_gap(span) { return none }
  (a_facing, b_facing) = (a.heading.dot(span.unit()), -b.heading.dot(span.unit()))
  if a_facing + b_facing < 0.5 or min(a_facing, b_facing) < -0.2 { return none }
  (a_miss, b_miss) = (a.heading.cross(span), b.heading.cross(span))
  (curve, sidestep) = ((a_miss + b_miss).abs(), (a_miss - b_miss).abs())
  Bridge { from: a.point, to: b.point, cost: span.length() + curve + 5.0 * sidestep }
}

// A dashed line may also stop short of a sherd's corner or the center line, if it points there.
fn to_anchor(end: LooseEnd, anchor: Point) -> Bridge? {
  span = arrow(end.point, anchor)
  if not is_gap(span) or end.heading.dot(span.unit()) < 0.8 { return none }
  Bridge { from: end.point, to: anchor, cost: span.length() + 10.0 * end.heading.cross(span).abs() }
}

fn candidates(ends: [LooseEnd], anchors: [Point], center_x: plot.Coordinate) -> List<Bridge> {
  end_index = PointIndex(ends.map(end => end.point))
  anchor_index = PointIndex(anchors)
  var found = List<Bridge>()
  for end in ends {
    reach = Box.at(end.point).grown(max_gap, max_gap)
    found.append(end_index.inside(reach).filter_map(at => between_ends(end, ends[at])))
    found.append(anchor_index.inside(reach).filter_map(at => to_anchor(end, anchors[at])))
    if to_anchor(end, Point { x: center_x, y: end.point.y }) is some(bridge) { found.push(bridge) }
  }

  found
}

// Returns a segment for each gap. A loose end gets one at most, and the smoothest are chosen first.
pub fn bridges(welded: [Mark], center: CenterLine) -> List<Segment> {
  neighbors = joints.neighbors_in(welded)
  var ends = List<LooseEnd>(), anchors = joints.corners(neighbors)
  for mark in welded {
    for end in [loose_end(mark.points, mark.line), loose_end(mark.points.reversed(), mark.line)] {
      is_loose = end.point.x != center.x and neighbors.get(end.point)?.size == 1
      if is_loose { ends.push(end) } else { anchors.push(end.point) }
    }
  }

  loose = Set.of(ends.map(end => end.point))
  var bridged = Set<Point>(), chosen = List<Segment>()
  for bridge in candidates(ends, anchors, center.x).sorted_by(bridge => bridge.cost) {
    if bridged.has(bridge.from) or bridged.has(bridge.to) { continue }
    bridged.extend([bridge.from, bridge.to].filter(point => loose.has(point)))
    chosen.push(Segment {
      from: bridge.from,
      to: bridge.to,
      line: none,
      is_dashed: true,
      is_ruled: false,
    })
  }

  chosen
}

// Marks as dashed each short run of steps with the same key, if there's a gap next to it.
fn mark_short_runs<K: Equal>(path: [Segment], key: fn(Segment) -> K) -> List<Segment> {
  runs = path.chunks_by(key)
  var marked = List<Segment>()
  for at, run in runs {
    is_by_gap =
      [at - 1, at + 1].any(other => runs.get(other) is some(steps) and steps[0].line is none)
    is_dash = is_by_gap and network.length(run) <= F64(max_dash)
    marked.append(run.map(step => Segment { ..step, is_dashed: step.is_dashed or is_dash }))
  }

  marked
}

// A dash is a short stroke beside a gap, or several that together are short.
pub fn with_dashes_marked(path: [Segment]) -> List<Segment> {
  mark_short_runs(mark_short_runs(path, step => step.line), step => step.line is none)
}
