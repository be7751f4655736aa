// Tells a ridge line from the floor and the base. All run level from the center line, but the inner
// wall carries on below a ridge line. All that goes down from the floor is a sherd's broken edge.
import ./geometry { arrow, closest_on, distance, max_gap, partway, touch, units_per_mm }
import ./network { Network, Segment }
import ./plot { Point }
import ./section { Section }

// The cosine of about 6 degrees. A stroke that bends no more at a joint is running straight past
// it.
const straight_cosine = 0.995

// The cosine of about 11 degrees. Lines that are within that of each other look parallel.
const parallel_cosine = 0.98

// The cosine of about 26 degrees, which allows for a wall that curves or tapers.
const roughly_parallel_cosine = 0.9

// The sine of about 17 degrees. A wall that leans in by more can't be the inside of a foot ring.
const inward_sine = 0.3

// Whether a step is ink that leads away from a height. Its joints may have tilted a level line.
fn leaves_level(step: Segment, height: Int) -> Bool {
  step.line is not none and (step.to.y - height).abs() > 2 * touch
}

fn is_long(step: Segment) -> Bool { step.span().length() >= F64(units_per_mm) }

// Returns a path's first step, carried on along its stroke for a millimeter, since a shorter step
// is mostly the shake of the hand.
fn lead(path: [Segment]) -> Segment {
  claim result.from == path[0].from
  claim if is_long(path[0]) { result == path[0] }

  var step = path[0]
  for next in path[1..] {
    if next.line != step.line or is_long(step) { break }
    step.to = next.to
  }

  step
}

// Whether a path is level for one step, and then climbs steeply on another stroke.
spec fn turns_up_at_once(path: [Segment]) -> Bool {
  path.size >= 2
    and path[0].line != path[1].line
    and path[1].line is not none
    and (path[0].to.y - path[0].from.y).abs() <= touch
    and path[1].to.y > path[0].from.y + 2 * touch
}

// Returns the steps that follow a stroke's end on the level line that a path starts with. A shallow
// wall touches such a line some way before its end, so the steps near there count too. From a line
// that's just below the rim, the path ends before it has left that level.
fn joints_on_level(path: [Segment], paths: Network) -> List<Segment> {
  claim every up in result {
    any step in path[1..] { step.from == up.from }
  }

  claim if turns_up_at_once(path) and is_long(path[1]) { result.has(path[1]) }

  end = path.find_where(step => leaves_level(step, path[0].from.y)) else (path.size - 1)
  var found = List<Segment>(), joint: Point? = none
  prove if turns_up_at_once(path) { end == 1 }
  for at in reverse 1..end + 1 {
    (before, after) = (path[at - 1], path[at])
    meets_ledge = paths.leaving(after.from).count(step => step.to == after.to) > 1
    is_joint = before.line is none or before.line != after.line or meets_ledge
    if is_joint { joint = after.from }
    if is_joint or (joint is some(next) and distance(after.from, next) <= F64(max_gap)) {
      found.push(lead(path[at..]))
    }
  }

  found
}

// Whether one stroke runs straight through the point that both steps leave.
fn runs_through(a: Segment, b: Segment) -> Bool {
  a.line is not none and a.line == b.line and a.cosine(b) < -straight_cosine
}

fn closest_to(path: [Segment], point: Point) -> Point {
  path.map(step => closest_on(step.from, step.to, point)).min_by(place => distance(point, place))
    else panic("a path has steps")
}

fn distance_to(path: [Segment], point: Point) -> F64 { distance(point, closest_to(path, point)) }

// Returns the step by which the outer wall first gets down to a height.
fn passing(outer: [Segment], height: Int) -> Segment {
  outer.first_where(step => step.to.y <= height) else panic("the outer wall gets that low")
}

// Ink that goes down from the end of a supposed floor, where the wall leads `up`. It's either a
// broken edge, or more of the inner wall. Its sizes are judged by the wall's `thickness` there.
type Descent {
  steps: [Segment],
  up: Segment,
  outer: [Segment],
  chord: Segment,
  thickness: F64,
  cosine: F64,  // of the angle between the chord and the outer wall beside its middle
}

fn Descent.new(steps: [Segment], up: Segment, outer: [Segment]) -> Descent {
  chord = Segment { ..steps[0], to: steps[steps.size - 1].to }
  beside = passing(outer, max(chord.middle().y, outer[outer.size - 1].to.y))
  thickness = distance_to(outer, chord.from)
  Descent { steps, up, outer, chord, thickness, cosine: chord.cosine(beside) }
}

// The inner wall runs along beside the outer one, but a broken edge goes fairly straight to the
// outside of the clay.
fn Descent.is_broken_edge(self) -> Bool {
  @is_fairly_straight()
    and @reaches_outside()
    and (@sets_off_at_an_angle() or (@is_well_across_by_halfway() and not @is_wall_of_stand()))
}

fn Descent.is_fairly_straight(self) -> Bool {
  max_jag = F64(touch) + @thickness / 6.0
  @steps.all(step => distance_to([@chord], step.to) <= max_jag)
}

fn Descent.reaches_outside(self) -> Bool {
  max_shortfall = @thickness / 3.0
  distance_to(@outer, @chord.to) <= max_shortfall
}

// Whether it's a stroke of its own, which isn't parallel to the outer wall.
fn Descent.sets_off_at_an_angle(self) -> Bool {
  @steps.all(step => step.line == @chord.line and step.line != @up.line)
    and @cosine < parallel_cosine
}

fn Descent.is_well_across_by_halfway(self) -> Bool {
  max_clay_left = 0.75 * @thickness
  distance_to(@outer, @chord.middle()) <= max_clay_left
}

// A stand's wall gets to the outside too, at its foot, and may be thinner than at its waist. Even
// if it tapers to a point, it's no crack if it's one stroke with the wall above.
fn Descent.is_wall_of_stand(self) -> Bool {
  min_length = 2.5 * @thickness
  base = @outer[@outer.size - 1].to.y
  is_drawn_to_foot = @chord.line == @up.line and @chord.to.y <= base + touch
  @cosine > roughly_parallel_cosine
    and @chord.span().length() > min_length
    and (is_drawn_to_foot or not @closes_in())
}

// Whether it halves its distance from the outer wall over the middle half of its course.
fn Descent.closes_in(self) -> Bool {
  gaps = [0.25, 0.75].map(share => {
    distance_to(@outer, closest_to(@steps, partway(@chord.from, @chord.to, share)))
  })

  2.0 * gaps[1] <= gaps[0]
}

// A section that's in doubt, and the strokes that it was traced among. `from_base` has the steps
// toward the rim from the joints of a level base. Those that are `hanging` go down the inside of a
// foot ring, or down the inner wall if the base is a ridge line.
type Traced {
  cut: read Section,
  paths: read Network,
  inner: Set<Point>,
  outer: Set<Point>,
  from_base: List<Segment>,
  hanging: List<Segment>,
  beside_floor: Segment,  // where the outer wall passes the floor
}

fn Traced.new(cut: Section, paths: Network) -> Traced {
  claim result.cut == cut

  from_base = joints_on_level(network.backward(cut.outer), paths)
  is_hollow = cut.outer.any(step => step.to.y < cut.base().y - touch)
  hanging = from_base.filter(step => is_hollow and step.to.y < step.from.y)
  inner = Set.of(cut.inner.map(step => step.to))
  outer = Set.of(cut.outer.map(step => step.to))
  beside_floor = passing(cut.outer, cut.floor().y)
  Traced { cut, paths, inner, outer, from_base, hanging, beside_floor }
}

// Follows the strokes that lead on from a step, keeping toward the center line, until they end or
// reach it or the section. A second level line at the floor's height is the last resort.
fn Traced.follow(self, first: Segment) -> List<Segment> {
  claim result.size > 0 and result[0] == first
  claim if first.to.x == @cut.center_x or @inner.has(first.to) { result.size == 1 }

  var steps: List<Segment> = [first], seen = Set.of([first.from])
  loop {
    last = steps[steps.size - 1]
    if last.to.x == @cut.center_x or @inner.has(last.to) or @outer.has(last.to) { return steps }
    seen.add(last.to)
    onward = @paths.leaving(last.to).filter(step => not seen.has(step.to))
    next = onward.min_by(step => {
      leads_to_center = step.is_level_at_center or step.to.x == @cut.center_x
      (leads_to_center and step.to.y >= @cut.floor().y - touch, step.turn(last.span(), @cut.side))
    })

    steps.push(next else return steps)
  }
}

// Whether the stroke that leads `up` from the end of a section's floor also runs straight on down.
spec fn goes_on_down(down: Segment, up: Segment, cut: Section) -> Bool {
  is_long(down)
    and is_long(up)
    and runs_through(down, up)
    and down.to.y < cut.inner[0].from.y - touch
}

// Whether a step leads to a point of the inner wall, or back to the middle of the floor.
spec fn Traced.stays_inside(self, step: Segment) -> Bool {
  @inner.has(step.to) or (step.to.x == @cut.center_x and step.to.y == @cut.inner[0].from.y)
}

// Whether a branch goes below the floor, and comes back up past it on the side toward the center
// line. A paddle mark on the wall below a ridge line leads that way, but a crack stays in the clay.
fn Traced.returns_by_hollow(self, branch: [Segment]) -> Bool {
  floor = @cut.floor().y
  below = branch.map(step => Segment {
    ..step,
    from: Point { x: step.from.x, y: min(step.from.y, floor) },
    to: Point { x: step.to.x, y: min(step.to.y, floor) },
  })

  branch.any(step => step.to.y < floor - touch)
    and branch[branch.size - 1].to.y > floor + touch
    and @cut.area_inside(below) < 0.0
}

// Whether a branch off the supposed floor is more of the wall that goes on from there by `up`.
fn Traced.is_wall(self, branch: [Segment], up: Segment) -> Bool {
  claim if @hanging.is_empty() and branch.size == 1 and @stays_inside(branch[0]) { not result }
  claim if branch.size > 0
      and goes_on_down(branch[0], up, @cut)
      and not @inner.has(branch[branch.size - 1].to) {
    result
  }

  end = branch[branch.size - 1].to
  last = branch.find_last_where(step => step.line is not none) else return false

  // The wall goes on past a lower ridge line.
  if @hanging.any(step => distance(step.from, end) <= F64(touch)) { return true }

  if @inner.has(end) { return @returns_by_hollow(branch) }
  if branch.all(step => step.to.y >= @cut.floor().y - touch) { return false }
  reaches_floor = end.x == @cut.center_x and not @outer.has(end)
  reaches_floor
    or runs_through(lead(branch), up)
    or not Descent(branch[..last + 1], up, @cut.outer).is_broken_edge()
}

// Two ridge lines may end on either side of a gap, which the wall below them points across. So may
// the inside of a foot ring, but that neither slopes inward nor lines up with a row of dashes.
fn Traced.spans_gap(self, up: Segment) -> Bool {
  claim if @hanging.is_empty() { not result }

  reach = F64(2 * max_gap)
  @hanging.filter(step => distance(step.from, up.from) <= reach).any(step => {
    across = arrow(up.from, step.from)
    is_among_dashes = step.is_dashed
      or @cut.inner.any(other => other.line is none and distance(other.from, up.from) <= reach)
    @paths.leaving(step.from).any(down => {
      heading = down.span().unit()
      points_across =
        heading.y < 0.0 and heading.dot(across) > roughly_parallel_cosine * across.length()
      slopes_inward = F64(@cut.side.sign) * heading.x < -inward_sine
      points_across and (slopes_inward or (is_among_dashes and up.cosine(down) < -parallel_cosine))
    })
  })
}

fn Traced.has_wall_below(self, up: Segment) -> Bool {
  claim if result and @hanging.is_empty() {
    any exit in @paths.leaving(up.from) { not @stays_inside(exit) }
  }

  claim every down in @paths.leaving(up.from) {
    if goes_on_down(down, up, @cut) and @follow(down) returns below {
      result or @inner.has(below[below.size - 1].to)
    }
  }

  exits = @paths.leaving(up.from)
  for first in exits {
    if @is_wall(@follow(first), up) { return true }
  }

  false
}

// Whether there's no foot ring, and the inner wall rises from the floor with nothing branching off
// it, clear of where the outer wall passes the floor. How far down the base is plays no part.
spec fn Traced.has_plain_inner_wall(self) -> Bool {
  floor = @cut.inner[0].from.y
  @hanging.is_empty()
    and (any step in @cut.inner { step.line is not none and step.to.y > floor + touch })
    and every step in @cut.inner[1..] {
      not @touches_outer_wall(step.from)
        and every exit in @paths.leaving(step.from) { @stays_inside(exit) }
    }
}

// If the outer wall touches the floor's line, the path went up the outside and came down the
// inside.
fn Traced.touches_outer_wall(self, joint: Point) -> Bool {
  distance_to([@beside_floor], joint) <= F64(touch)
}

fn Traced.starts_on_ridge(self) -> Bool {
  claim if @has_plain_inner_wall() { not result }

  // A line that ends partway along a stroke of the wall is never the floor, unless what's below it
  // only loops back to the wall above.
  claim if turns_up_at_once(@cut.inner) {
    every down in @paths.leaving(@cut.inner[1].from) {
      if goes_on_down(down, @cut.inner[1], @cut) and @follow(down) returns below {
        result or @inner.has(below[below.size - 1].to)
      }
    }
  }

  floor = @cut.floor().y

  // The path turned back in the gap where a ridge line ends.
  if @cut.inner.all(step => step.line is none or step.to.y <= floor + touch) { return true }

  joints = joints_on_level(@cut.inner, @paths)
  for at, up in joints {
    invariant every done in joints[..at] { not @has_wall_below(done) }

    if @touches_outer_wall(up.from) or @spans_gap(up) or @has_wall_below(up) { return true }
  }

  false
}

// Whether the outer wall, or a stroke that it leads to, gets lower than a point and further out.
fn Traced.reaches_below(self, place: Point) -> Bool {
  var waiting = @outer.keys().filter(point => @cut.radius(point) > @cut.radius(place) + touch)
  var seen = @inner.union(@outer)
  while waiting.pop() is some(point) {
    if point.y < place.y - touch { return true }
    for step in @paths.leaving(point) {
      if seen.has(step.to) or step.to.x == @cut.center_x { continue }
      seen.add(step.to)
      waiting.push(step.to)
    }
  }

  false
}

// Whether nothing but the outer wall leaves the joints of the base.
spec fn Traced.has_plain_base(self) -> Bool {
  every step in @from_base {
    every exit in @paths.leaving(step.from) { @outer.has(exit.to) }
  }
}

// A path may reach a ridge line from under a sherd, or by crossing the wall above it. Either way,
// the inner wall goes on past the end of the line.
fn Traced.ends_on_ridge(self) -> Bool {
  claim if @has_plain_base() { not result }

  @from_base.any(step => {
    others =
      @paths.leaving(step.from).filter(other => other.line is not none and not @outer.has(other.to))
    if @hanging.has(step) { return others.any(up => runs_through(step, up)) }
    step.to.y > step.from.y
      and others.flat_map(first => @follow(first)).any(down => down.to.y < step.from.y - touch)
      and @reaches_below(step.from)
  })
}

spec fn has_solid_base(cut: Section, feet: [Point]) -> Bool {
  every foot in feet { foot.y <= cut.base().y or foot.y >= cut.floor().y }
}

// Where the wall is broken just below a ridge line, the real floor may still show inside the base.
// A level line right across to the outer wall is only a break in the base.
fn Traced.has_lower_floor(self, feet: [Point]) -> Bool {
  claim if has_solid_base(@cut, feet) { not result }

  inside_base = feet.filter(foot => @cut.base().y + touch < foot.y < @cut.floor().y - touch)
  inside_base.flat_map(foot => @paths.leaving(foot)).any(first => {
    branch = @follow(first)
    is_break = @outer.has(branch[branch.size - 1].to)
      and not branch.any(step => leaves_level(step, first.from.y))
    2.0 * first.span().y.abs() < first.span().x.abs() and not is_break
  })
}

// Whether a ridge line has been taken for a section's floor or its base.
pub fn is_built_on_one(cut: Section, paths: Network, feet: [Point]) -> Bool {
  claim result or Traced.starts_on_ridge returned false

  // A plainly drawn pot passes, however thick its base.
  claim if Traced(cut, paths) returns plain and has_solid_base(cut, feet) {
    if plain.has_plain_inner_wall() and plain.has_plain_base() { not result }
  }

  traced = Traced(cut, paths)
  traced.starts_on_ridge()
    or traced.ends_on_ridge()
    or (cut.inner[0].is_level_at_center and traced.has_lower_floor(feet))
}

// Whether one of these steps passes a height within `reach` of the center line.
fn passes_through(steps: [Segment], height: Int, reach: Int, cut: Section) -> Bool {
  steps.any(step => {
    (step.from.y > height) != (step.to.y > height)
      and cut.radius(partway(step.from, step.to, F64(height - step.from.y) / step.span().y)) < reach
  })
}

// Whether a section passes through its own floor or base, as one does that's been led by a paddle
// mark from the wall above a ridge line to the wall below it.
pub fn crosses_itself(cut: Section) -> Bool {
  [cut.inner + cut.outer, network.backward(cut.inner + cut.outer)].any(path => {
    turn = path.find_where(step => (step.to.y - path[0].from.y).abs() > touch)
      else panic("the rim is above both")
    corner = path[turn].from
    passes_through(path[turn + 1..], corner.y, cut.radius(corner) - touch, cut)
  })
}
