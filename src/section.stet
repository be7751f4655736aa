// Traces the pot's cut section: out from the center line along the floor, up the inner wall, over
// the rim, and down the outer wall to the center line again. The side that shows the pot's surface
// has no such path, since it has only one outline.
import ./center_line { CenterLine }
import ./dashes
import ./forks
import ./geometry { Arrow, Box, max_gap, touch }
import ./joints
import ./lip
import ./marks { Mark }
import ./network { Network, Segment, Side }
import ./plot { Coordinate, Point, Stroke }
import ./ridges
import ./gaps

// `inner` runs from the center of the floor to the rim, and `outer` goes on from there.
// `paddle_marks` has the lines that fork off the inner wall, if the trace had to be taken off any.
pub data Section {
  center_x: Coordinate,
  side: Side,
  inner: List<Segment>,
  outer: List<Segment>,
  paddle_marks: Set<Size> = Set(),
} where inner.size > 0

pub fn Section.floor(self) -> Point { @inner[0].from }
pub fn Section.rim(self) -> Point { @inner[@inner.size - 1].to }
pub fn Section.base(self) -> Point { @outer.last()?.to else panic("a path ends below its rim") }

pub fn Section.radius(self, point: Point) -> Int { (point.x - @center_x).abs() }

// Whether a path runs without a break from the center line to a lower point on it.
spec fn goes_around(path: [Segment], center_x: Int) -> Bool {
  path.size > 0
    and network.is_unbroken(path)
    and path[0].from.x == center_x
    and path[path.size - 1].to.x == center_x
    and path[path.size - 1].to.y < path[0].from.y
}

// Whether the walls are joined from the floor, over a rim that's above it, to the base.
pub spec fn Section.is_joined(self) -> Bool {
  opaque
  goes_around(@inner + @outer, @center_x)
    and @inner[@inner.size - 1].to.y > @inner[0].from.y + touch
}

// Whether all of the inner wall that counts as surviving is on solid strokes.
pub spec fn Section.keeps_dashes_of(self, all: [Mark]) -> Bool {
  every step in @inner { step.keeps_dashes_of(all) }
}

// The joined inner wall, from the floor to the rim, with a stroke for each solid or dashed run.
pub fn Section.inner_strokes(self) -> List<Stroke> {
  @inner.chunks_by(step => step.is_dashed).map(run => {
    Stroke { points: network.points_of(run), is_dashed: run[0].is_dashed }
  })
}

// The box around the whole pot, on both sides of the center line.
pub fn Section.box(self) -> Box {
  claim result.bottom <= @floor().y and @rim().y <= result.top

  half = Box.around(network.points_of(@inner + @outer))
  Box { ..half, left: @center_x - half.width(), right: @center_x + half.width() }
}

// How far the drawing of the pot rises above this rim.
pub fn Section.headroom(self, all: [Mark], center: CenterLine) -> Int {
  column = Box { ..@box().grown(max_gap, 0), top: center.box.top + touch }
  var top: Int = @rim().y
  for mark in all {
    // An unjoined sherd of a flaring wall is further out, but no higher than the center line. The
    // center line of the next pot on the sheet may be there too.
    rise = mark.box.top - @rim().y
    may_be_sherd = rise > 0 and mark.box.top <= column.top and not mark.box.is_upright()
    flare = if may_be_sherd { 10 * rise } else { 0 }
    if mark.box.overlaps(column.grown(flare, 0)) { top = max(top, mark.box.top) }
  }

  top - @rim().y
}

// A path that turns back at a break in the wall looks like a lower pot, but has strokes above it.
pub fn Section.stops_short(self, headroom: Int) -> Bool {
  claim if @rim().y >= @floor().y and headroom <= touch + (@rim().y - @floor().y) / 10 {
    not result
  }

  headroom > touch + @box().height() / 10
}

// The area between the center line and a path. It's negative for one that goes down.
pub fn Section.area_inside(self, path: [Segment]) -> F64 {
  var area = 0.0
  for step in path {
    area += F64(@radius(step.from) + @radius(step.to)) * step.span().y / 2.0
  }

  area
}

// This is negative if the path went up the outside and down the inside.
fn Section.area(self) -> F64 { -@area_inside(@inner + @outer) }

// Returns the steps that leave a point, with the one to try first at the end. Keeping to the edge
// of the clay passes by hatching and the broken edges of sherds.
fn choices(steps: [Segment], heading: Arrow, floor: Point, side: Side) -> List<Segment> {
  claim every step in result { steps.has(step) }

  // A level line below the floor may be the base, but it's only the ground if there's a foot ring
  // to follow.
  steps.filter(step => not step.is_level_line_above(floor)).sorted_by(step => {
    may_be_ground = step.is_level_at_center and step.from.y < floor.y - touch
    (not may_be_ground, step.turn(heading, side), not step.is_dashed)
  })
}

// Returns a path from one foot on the center line to a lower one.
fn trace(paths: Network, floor: Point, feet: [Point], side: Side) -> List<Segment>? {
  claim if result is some(found) { goes_around(found, floor.x) }
  claim if result is some(found) {
    every step in found { step.is_from(paths.source) }
  }

  paths.search(
    floor,
    side,
    (steps, heading) => choices(steps, heading, floor, side),
    point => { point.x == floor.x and point.y < floor.y and feet.has(point) },
  )
}

// The rim is where the path first reaches its highest, or the inner edge of a flat lip.
pub fn split_at_rim(path: [Segment], center_x: Coordinate, side: Side) -> Section? {
  claim result is not none or every step in path { step.to.y <= path[0].from.y + touch }
  claim if result is some(cut) {
    cut.inner + cut.outer == path
      and cut.center_x == center_x
      and cut.rim().y > cut.floor().y + touch
  }

  top = try path.map(step => step.to.y).max()
  if top <= path[0].from.y + touch { return none }
  end = 1 + lip.step_to_rim(path, try path.find_where(step => step.to.y == top), side)
  Section { center_x, side, inner: path[..end], outer: path[end..] }
}

// Whether `dashed` is the same path, with all of its dashes and perhaps some more.
spec fn only_adds_dashes(dashed: [Segment], path: [Segment]) -> Bool {
  dashed.size == path.size and every at in 0..path.size {
    dashed[at].from == path[at].from
      and dashed[at].to == path[at].to
      and dashed[at].line == path[at].line
      and dashed[at].is_level_at_center == path[at].is_level_at_center
      and (dashed[at].is_dashed or not path[at].is_dashed)
  }
}

// The steps are numbered along the inner wall and then the outer one.
fn Section.add_dashes(edit self, steps: [Size]) {
  claim only_adds_dashes(@inner, old @inner) and only_adds_dashes(@outer, old @outer)

  for at in steps {
    if at < @inner.size {
      @inner[at].is_dashed = true
    } else {
      @outer[at - @inner.size].is_dashed = true
    }
  }
}

fn section_from(
  all: [Mark],
  paths: Network,
  mended: Network,
  floor: Point,
  feet: [Point],
  side: Side,
) -> Section? {
  claim if result is some(cut) { not ridges.is_built_on_one(cut, paths, feet) }
  claim if result is some(cut) { cut.is_joined() }
  claim if result is some(cut) {
    every step in cut.inner {
      step.is_dashed or step.is_from(paths.source) or step.is_from(mended.source)
    }
  }

  // There's no other reason to turn a path down, such as its proportions.
  claim result is not none
    or trace returned none
    or split_at_rim returned none
    or (any Section.area(_) returned area { not area > 0.0 })
    or ridges.is_built_on_one returned true

  path = try trace(paths, floor, feet, side)
  var cut = try split_at_rim(path, floor.x, side)
  if forks.look_under_paddle_marks(cut, paths, mended) is some(found) {
    // The wall under the paddle marks is another path, which may have another rim.
    under = try split_at_rim(found.path, floor.x, side)

    // A branch that dips below a ridge line would use up the wall that gives that line away.
    dips = found.path != path and under.inner.any(step => step.to.y < floor.y - touch)
    if dips and ridges.is_built_on_one(cut, paths, feet) { return none }
    cut = Section { ..under, paddle_marks: found.paddle_marks }
  }

  cut.add_dashes(dashes.find(cut, paths, all))
  if cut.area() > 0.0 and not ridges.is_built_on_one(cut, paths, feet) { cut } else { none }
}

// Returns the segments to trace, and the same with the gaps bridged that paddle marks may have
// hidden.
fn joined_segments(all: [Mark], center: CenterLine) -> (List<Segment>, List<Segment>?) {
  claim every step in result.0 { step.keeps_dashes_of(all) }
  claim if result.1 is some(mended) {
    every step in mended { step.keeps_dashes_of(all) }
  }

  welded = joints.weld(all, center.x)
  bridges = gaps.bridges(welded, center)
  segments = welded.flat_map(mark => network.segments_of(mark, center)) + bridges.plain
  mended = if bridges.hidden.is_empty() { none } else { some(segments + bridges.hidden) }
  (segments, mended)
}

// Whether this path runs along an uneven rim line of the other section, and down its far side. It
// rises a little higher, but the real floor would be buried deep in its base.
fn Section.is_across_mouth_of(self, other: Section) -> Bool {
  rise = @rim().y - other.rim().y
  @base().y < other.floor().y
    and 2 * @floor().y > other.floor().y + other.rim().y
    and rise > touch
    and not other.stops_short(rise)
}

// A path along a ridge line that went unnoticed encloses air as well as clay.
fn best_of(found: [Section]) -> Section? {
  claim if result is some(cut) { found.has(cut) } else { found.is_empty() }

  top = try found.map(section => section.rim().y).max()
  highest = found.filter(section => section.rim().y >= top - touch)
  best = try highest.min_by(section => section.area())
  found.filter(other => best.is_across_mouth_of(other)).min_by(section => section.area()) else best
}

pub fn find(all: [Mark], center: CenterLine) -> Section? {
  claim if section_from returned some(_) { result is not none }
  claim if result is some(cut) { cut.is_joined() and cut.keeps_dashes_of(all) }

  (segments, with_hidden) = joined_segments(all, center)
  var found = List<Section>()
  for side in Side.all {
    invariant if section_from returned some(_) { not found.is_empty() }
    invariant every cut in found { cut.is_joined() and cut.keeps_dashes_of(all) }

    paths = Network(segments, center.x, side)
    mended = with_hidden.map(more => Network(more, center.x, side))
    feet = paths.feet(center)
    for floor in feet {
      invariant if section_from returned some(_) { not found.is_empty() }
      invariant every cut in found { cut.is_joined() and cut.keeps_dashes_of(all) }

      found.push(section_from(all, paths, mended else paths, floor, feet, side) else continue)
    }
  }

  best_of(found)
}
