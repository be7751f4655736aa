// Tells the stippling in a section's clay from the dots of a dotted wall.
import ./geometry { arrow, touch }
import ./marks { Mark }
import ./network { Segment }
import ./plot { Coordinate, Point }
import ./section { Section }

// The cosine of about 37 degrees. A fleck that's within that of a gap's line may be one of its
// dashes.
const along_cosine = 0.8

// This is about 17 degrees, in radians. A wall that turns into the clay by more has met a tick.
const tick_turn = 0.3

// Returns the dots and flecks, leaving out the short pieces of a line that's plotted in many.
pub fn specks_in(all: [Mark]) -> List<Mark> {
  specks = all.filter(mark => mark.is_speck())
  var ends = Map.of(specks.flat_map(speck => [speck.first(), speck.last()]), end => (end, 0))
  for mark in all {
    for end in [mark.first(), mark.last()] {
      if not mark.is_dot() and edit ends.get(end) is some(count) { count += 1 }
    }
  }

  specks.filter(speck => {
    speck.is_dot() or ends.get(speck.first()) == 1 or ends.get(speck.last()) == 1
  })
}

fn as_marks(steps: [Segment]) -> List<Mark> {
  steps.map(step => Mark(0, [step.from, step.to], is_dashed: false))
}

// Whether each point touches one of these steps.
fn touching(steps: [Segment], points: [Point]) -> List<Bool> {
  var found = List.filled(points.size, false)
  marks.each_contact(as_marks(steps), points, touch, contact => found[contact.of] = true)
  found
}

// Whether each point is in the clay, where the walls pass outside it an odd number of times.
fn enclosed(cut: Section, points: [Point]) -> List<Bool> {
  by_height = List
    .filled_by(points.size, at => at)
    .filter(at => cut.side.sign * (points[at].x - cut.center_x) > 0)
    .sorted_by(at => points[at].y)
  var found = List.filled(points.size, false)
  for step in cut.inner + cut.outer {
    (low, high) = if step.from.y < step.to.y { (step.from, step.to) } else { (step.to, step.from) }
    for at in by_height[by_height.partition_point(at => points[at].y < low.y)..] {
      if points[at].y >= high.y { break }
      is_outside = F64(cut.side.sign) * arrow(low, high).cross(arrow(low, points[at])) > 0.0
      if is_outside { found[at] = not found[at] }
    }
  }

  found
}

// Returns the flecks that run along these gaps, and so may be what's missing there.
fn along(gaps: [Segment], specks: [Mark]) -> Set<Size> {
  var found = Set<Size>()
  marks.each_contact(as_marks(gaps), specks.map(speck => speck.first()), touch, contact => {
    (speck, heading) = (specks[contact.of], gaps[contact.mark].span().unit())
    if arrow(speck.first(), speck.last()).dot(heading).abs() > along_cosine * speck.length() {
      found.add(speck.line)
    }
  })

  found
}

// Returns the specks that are in a section's clay or on its edge, and no part of its walls.
pub fn in_clay(specks: [Mark], cut: Section) -> Set<Size> {
  (path, points) = (cut.inner + cut.outer, specks.map(speck => speck.first()))
  lines = Set.of(specks.map(speck => speck.line))
  gaps = path.filter(step => step.line is none)
  gap_ends = Set.of(gaps.flat_map(gap => [gap.from, gap.to]))
  dashes = Set.of(path.filter_map(step => step.line)).union(along(gaps, specks))
  is_on_ink = touching(path.filter(step => step.line is some(line) and not lines.has(line)), points)
  (is_in_gap, is_inside) = (touching(gaps, points), enclosed(cut, points))
  var found = Set<Size>()
  for at, speck in specks {
    is_stippling = if is_on_ink[at] {
      // One that only blots the wall adds nothing to it, but may shift the end of a stroke.
      speck.length() <= F64(touch) or not dashes.has(speck.line)
    } else {
      is_link = gap_ends.has(speck.first()) or gap_ends.has(speck.last())
      (is_inside[at] or is_in_gap[at]) and not is_link and not dashes.has(speck.line)
    }

    if is_stippling { found.add(speck.line) }
  }

  found
}

// Returns the specks where they'd be on the section's side, since it may be drawn on both.
pub fn folded(specks: [Mark], cut: Section) -> List<Mark> {
  specks.filter_map(speck => {
    var points = List<Point>()
    for point in speck.points {
      x = try Coordinate.of(cut.center_x + cut.side.sign * cut.radius(point))
      points.push(Point { x, y: point.y })
    }

    speck.through(points)
  })
}

// Whether dots may have led the inner wall through the clay. It gets to them or back by a tick, and
// turns sharply toward the clay where that meets the real wall.
fn is_led_astray(cut: Section, specks: [Mark]) -> Bool {
  runs = cut.inner.chunks_by(step => step.line)
  has_tick = any at in 1..runs.size {
    (before, after) = (runs[at - 1][runs[at - 1].size - 1], runs[at][0])
    is_by_gap = [at - 2, at + 1].any(other => runs.get(other) is some(run) and run[0].line is none)
    is_by_gap
      and before.line is not none
      and after.line is not none
      and after.turn(before.span(), cut.side) < -tick_turn
  }

  gaps = cut.inner.filter(step => step.line is none)
  has_tick and touching(gaps, specks.map(speck => speck.first())).has(true)
}

// Whether a section that was traced with the specks in place is right. Without its dots, a wall
// that really is dotted would give way to a paddle mark or a ridge line. So it's trusted if there's
// only the odd stray speck in its clay, as hatching leaves in a corner.
pub fn can_trust(cut: Section, specks: [Mark], stray_count: Size) -> Bool {
  stray_count < 3 and not is_led_astray(cut, specks)
}
