// Finds the outer wall of a section whose inner wall forks, and tells which strokes meet it. The
// first trace can't be trusted for that, since paddle marks that cross may lead it back down the
// inside and out along a broken edge. Coming the other way, it has passed the outer wall before it
// gets to them.
import ./geometry { Arrow, Box, closest_on, distance, max_gap, touch }
import ./network { Network, Segment }
import ./plot { Point }
import ./section { Section }

// The cosine of about 169 degrees. A step that turns further goes back over the same ink.
const doubling_back_cosine = -0.98

// The cosine of 60 degrees. At a junction, a sharper turn is onto another line, such as a handle.
const sharp_turn_cosine = 0.5

// The cosine of about 26 degrees. A broken edge may be that jagged, and still count as straight.
const straight_edge_cosine = 0.9

// The box around the steps `from..to` of a path, and around each half of them if they're many.
type Stretch { box: Box, from: Size, to: Size, halves: List<Stretch> = [] }

fn Stretch.new(path: [Segment], from: Size, to: Size) -> Stretch {
  if to - from <= 8 {
    return Stretch { box: Box.around(network.points_of(path[from..to])), from, to }
  }

  (first, second) = (Stretch(path, from, (from + to) / 2), Stretch(path, (from + to) / 2, to))
  Stretch { box: first.box.joined(second.box), from, to, halves: [first, second] }
}

// Returns the numbers of the steps that may be in a box.
fn Stretch.near(self, box: Box) -> List<Size> {
  if not @box.overlaps(box) { return [] }
  if @halves.is_empty() { return List.filled_by(@to - @from, at => @from + at) }
  @halves.flat_map(half => half.near(box))
}

// `inner` leads up to the wall's `steps` by the edge of the ink, paddle marks and all.
pub type OuterWall {
  pub readonly inner: List<Segment>,
  pub readonly steps: List<Segment>,
  points: Set<Point>,  // These include the wall under a handle, and the insides of broken edges.
  boxes: Stretch,
}

// Orders steps for a search that keeps to the other hand than the first trace did. From the base,
// that follows the same edge of the ink, and from the floor it goes as deep into the clay as it
// can.
pub fn choices(steps: [Segment], heading: Arrow, cut: Section) -> List<Segment> {
  claim every step in result { steps.has(step) }

  steps.filter(step => not step.is_level_line_above(cut.floor())).sorted_by(step => {
    doubles_back = heading.unit().dot(step.span().unit()) < doubling_back_cosine
    (not doubles_back, step.turn(heading, cut.side.opposite()), not step.is_dashed)
  })
}

// A line that carries on ahead where a path turns off it, until the path comes back to it. The
// path's own steps between those places are `from..to`.
type Bypassed { from: Size, to: Size, course: List<Point> }

// Returns the way on from a step, which is its own stroke or else the straightest. At a junction, a
// sharp turn is no way on.
fn ahead_of(step: Segment, paths: Network) -> Segment? {
  onward = paths.leaving(step.to).filter(next => next.to != step.from)
  next = try onward.max_by(
    next => (next.line == step.line and step.cosine(next) > sharp_turn_cosine, step.cosine(next))
  )
  if onward.size == 1 or step.cosine(next) > sharp_turn_cosine { next } else { none }
}

fn bypassed_by(path: [Segment], paths: Network) -> List<Bypassed> {
  places = network.places_on(path)
  var found = List<Bypassed>(), seen = Set<(Point, Point)>()
  for from in 1..path.size {
    if not paths.forks_at(path[from].from) { continue }
    var course = List<Point>(), last = path[from - 1]
    while ahead_of(last, paths) is some(next) and not seen.has((next.from, next.to)) {
      seen.add((next.from, next.to))
      course.push(next.to)
      last = next
      to = places.get(next.to) else continue
      if to > from + 1 { found.push(Bypassed { from, to, course }) }
      break
    }
  }

  found
}

// Returns how many steps lead up to the rim if the top of `rough` is on a paddle mark. The wall
// carries on under that, and then up to a crest of its own.
fn steps_past_paddle_marks(path: [Segment], rough: Section, bypassed: [Bypassed]) -> Size? {
  var size = rough.inner.size
  for line in bypassed {
    if not (line.from < size < line.to) { continue }
    var crest = line.to
    for at in line.to..path.size {
      if path[at].to.y < path[crest - 1].to.y - touch { break }
      if path[at].to.y > path[crest - 1].to.y { crest = at + 1 }
    }

    height = path[crest - 1].to.y
    climbs_on = height > Box.around(line.course).top + touch and height > path[line.from].from.y
    if climbs_on or height >= rough.rim().y - touch { size = crest }
  }

  if size > rough.inner.size { size } else { none }
}

// Returns how many steps lead up to the rim if a handle rises from beyond it, to the top of
// `rough`. The lines that were bypassed on the way `back` from the base include the wall under the
// handle.
fn steps_before_handle(path: [Segment], rough: Section, back: [Bypassed]) -> Size? {
  under = try back.first_where(line => line.from < rough.outer.size < line.to)
  before = path[..path.size - under.to]

  // A broken edge from the floor's corner looks the same, but a handle is high on the wall.
  if 2 * (try before.last()).to.y <= rough.floor().y + rough.rim().y { return none }
  pot = try section.split_at_rim(before, rough.center_x, rough.side)
  if pot.outer.is_empty() { none } else { pot.inner.size }
}

// Returns the points along the straight strokes that leave the outer wall, short of their far ends.
fn inside_broken_edges(outer: [Segment], paths: Network) -> List<Point> {
  on_wall = Set.of(network.points_of(outer))
  var found = List<Point>()
  for first in outer.flat_map(step => paths.leaving(step.to)) {
    if first.line is none or first.is_level_at_center or on_wall.has(first.to) { continue }
    var edge = copy first
    loop {
      onward = paths.leaving(edge.to)
      next = onward.first_where(
        next => next.line == edge.line and edge.cosine(next) > straight_edge_cosine
      ) else break
      found.push(edge.to)
      edge.to = next.to
    }
  }

  found
}

// `mended` is `paths` with the gaps bridged that paddle marks may have hidden.
pub fn find(cut: Section, paths: Network, mended: Network) -> OuterWall? {
  claim if result is some(wall) {
    wall.inner.size > 0
      and wall.steps.size > 0
      and network.runs_between(wall.inner + wall.steps, cut.floor(), cut.base())
      and every step in wall.inner + wall.steps { step.is_from(mended.source) }
  }

  floor = cut.floor()
  from_base = try mended.search(
    cut.base(),
    cut.side,
    (steps, heading) => choices(steps, heading, cut),
    point => point == floor,
  )

  path = network.backward(from_base)
  rough = try section.split_at_rim(path, floor.x, cut.side)
  (ahead, back) = (bypassed_by(path, paths), bypassed_by(from_base, paths))
  size = steps_past_paddle_marks(path, rough, ahead)
    else steps_before_handle(path, rough, back)
    else rough.inner.size
  if size == path.size { return none }
  steps = path[size..]

  // The path goes around a handle, and turns off the wall at one end of it or both.
  under_handles =
    ahead.filter(line => line.from >= size) + back.filter(line => line.to <= steps.size)
  points = steps.map(step => step.to)
    + under_handles.flat_map(line => line.course)
    + inside_broken_edges(steps, paths)
  boxes = Stretch(steps, 0, steps.size)
  OuterWall { inner: path[..size], steps, points: Set.of(points), boxes }
}

pub fn OuterWall.rim(self) -> Point { @steps[0].from }

pub fn OuterWall.has(self, point: Point) -> Bool { point != @rim() and @points.has(point) }

// Whether a step ends on another. The two faces of the wall come together at the rim anyway.
fn OuterWall.ends_on(self, step: Segment, other: Segment) -> Bool {
  distance(step.to, closest_on(other.from, other.to, step.to)) <= F64(touch)
    and distance(step.to, @rim()) > F64(max_gap)
}

// A step may touch or cross the outer wall without having been joined to it.
pub fn OuterWall.is_met_by(self, step: Segment) -> Bool {
  if @has(step.to) { return true }
  @boxes.near(Box.around([step.from, step.to]).grown(touch, touch)).any(at => {
    wall = @steps[at]
    @ends_on(step, wall)
      or @ends_on(wall, step)
      or geometry.segments_cross(step.from, step.to, wall.from, wall.to)
  })
}
