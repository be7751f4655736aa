// Gathers the level lines that start at the center line, each of which may be a row of strokes.
import ./center_line { CenterLine }
import ./geometry { Arrow, Box, PointIndex, arrow, max_gap, partway, touch }
import ./marks { Mark }
import ./network
import ./plot { Point }

// `whole` is the line as if it had been ruled in one stroke.
pub data LevelLine { strokes: List<Mark>, whole: Mark }

pub fn LevelLine.height(self) -> Int { @whole.box.bottom }

fn of_row(row: [Mark]) -> LevelLine {
  claim result.strokes == row

  if row is [only] { return LevelLine { strokes: row, whole: only } }
  points = row.flat_map(mark => [mark.first(), mark.last()]).sorted()
  LevelLine { strokes: row, whole: row[0].through([points[0], points[points.size - 1]]) }
}

// The end of a stroke, and the direction on past it.
type Tip { point: Point, heading: Arrow }

fn tip_of(mark: Mark, is_right: Bool) -> Tip {
  (point, heading) = mark.tip(is_last: is_right == (mark.first() < mark.last()))
  Tip { point, heading }
}

// The cosine of about 154 degrees. Ends whose headings are less opposed don't face each other.
const facing_cosine = -0.9

// How far two ends are from lining up. They have to face each other, across a joint or a gap.
fn misfit(a: Tip, b: Tip) -> F64 {
  span = arrow(a.point, b.point)
  if a.heading.dot(b.heading) > facing_cosine or a.heading.dot(span) < -F64(touch) {
    return F64.infinity()
  }

  bend = a.heading.cross(b.heading).abs() * F64(max_gap)
  a.heading.cross(span).abs() + b.heading.cross(span).abs() + bend
}

// A segment of some stroke, which the end of a level stroke touches.
type Touched { line: Size, from: Point, to: Point, is_level: Bool }

// What else is near the level strokes' ends.
type Surroundings { tips: List<Tip>, index: PointIndex, touched: Map<Point, List<Touched>> }

fn Surroundings.new(all: [Mark], level: [Mark]) -> Surroundings {
  ends = level.flat_map(mark => [mark.first(), mark.last()])
  var touched = Map<Point, List<Touched>>()
  marks.each_contact(all, ends, touch, contact => {
    mark = all[contact.mark]
    (from, to) = (mark.points[contact.segment - 1], mark.points[contact.segment])
    segment = Touched { line: mark.line, from, to, is_level: mark.box.is_level() }
    touched.get_or_insert(ends[contact.of], []).push(segment)
  })

  var tips = List<Tip>()
  for mark in all {
    if not mark.is_dot() {
      tips.extend([tip_of(mark, is_right: false), tip_of(mark, is_right: true)])
    }
  }

  Surroundings { tips, index: PointIndex(tips.map(tip => tip.point)), touched }
}

fn Touched.is_between(self, a: Mark, b: Mark) -> Bool {
  (a_middle, b_middle) = (partway(a.first(), a.last(), 0.5), partway(b.first(), b.last(), 0.5))
  not @is_level and geometry.separates(@from, @to, a_middle, b_middle)
}

// A row stops at the wall, since a ledge or a sherd's edge may go on from there. Long before that,
// it may touch a shallow wall that passes under it, and the top of a broken edge in that wall.
fn Surroundings.is_wall_between(self, a: Mark, b: Mark, end: Point) -> Bool {
  touched = @touched.get(end) else panic("an end touches its own stroke")
  others = touched.filter(segment => segment.line != a.line and segment.line != b.line)
  between = others.filter(segment => segment.is_between(a, b))
  between.any(segment => {
    between.size == others.size or (segment.from.y - end.y) * (segment.to.y - end.y) <= 0
  })
}

fn Surroundings.has_tip_near(self, tip: Tip, is_wanted: fn(Tip) -> Bool) -> Bool {
  @index.inside(Box.at(tip.point).grown(max_gap, max_gap)).any(at => is_wanted(@tips[at]))
}

// Whether `tip` is likelier to lead to some other stroke than to the one from `near` to `far`.
fn Surroundings.has_rival(self, tip: Tip, near: Tip, far: Tip) -> Bool {
  miss = misfit(tip, near)
  if miss == 0.0 { return false }
  if miss == F64.infinity() {
    return @has_tip_near(tip, other => misfit(tip, other) < miss)
  }

  // A line that's been ruled dead level gives way to anything that could be the wall.
  reach = (far.point.x - tip.point.x).abs()
  is_dead_level = near.point.y == far.point.y
    and (reach > 2 * max_gap or @has_tip_near(far, other => misfit(far, other) == 0.0))
  @has_tip_near(tip, other => if is_dead_level {
    misfit(tip, other) < 2.0 * miss and (other.point.y, other.heading.y) != (near.point.y, 0.0)
  } else {
    // A shaky one doesn't, and least of all to a stroke past `far` that may be more of it.
    misfit(tip, other) < miss / 2.0 and (other.point.x - tip.point.x).abs() < reach - touch
  })
}

// The dashes of a shallow wall are nearly level too, and so is a ridge line just above this one.
fn Surroundings.are_in_row(self, a: Mark, b: Mark) -> Bool {
  (left, right) = if a.box.left < b.box.left { (a, b) } else { (b, a) }
  if right.box.left - left.box.left <= touch or right.box.right - left.box.right <= touch {
    return false
  }

  (end, next) = (tip_of(left, is_right: true), tip_of(right, is_right: false))
  if @is_wall_between(a, b, end.point) or @is_wall_between(a, b, next.point) { return false }

  not @has_rival(end, next, tip_of(right, is_right: true))
    and not @has_rival(next, end, tip_of(left, is_right: false))
}

pub fn find(all: [Mark], center: CenterLine) -> List<LevelLine> {
  claim every line in result { marks.keeps_dashes(line.strokes, all) }

  level = all.filter(mark => mark.box.is_level() and not mark.is_dot())
  around = Surroundings(all, level)
  rows =
    marks.groups(level, box => box.grown(max_gap, touch / 2), (a, b) => around.are_in_row(a, b))

  var found = List<LevelLine>()
  for row in rows {
    if not marks.box_around(row).is_level() { continue }
    line = of_row(row)

    // A scale bar may pass under the center line's end.
    is_below = line.whole.box.top < center.box.bottom - max_gap - touch
    if network.is_level_at_center(line.whole, center) and not is_below { found.push(line) }
  }

  found
}

// Returns the lines of the sheet that these are drawn with.
pub fn lines_of(level: [LevelLine]) -> Set<Size> {
  Set.of(level.flat_map(each => each.strokes.map(mark => mark.line)))
}
