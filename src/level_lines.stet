// Gathers the level lines that start at the center line, each of which may be a row of strokes.
import ./center_line { CenterLine }
import ./geometry { Arrow, Box, PointIndex, arrow, max_gap, partway, touch }
import ./marks { Mark }
import ./network
import ./plot { Point }

// `whole` is the line as if it had been ruled in one stroke.
pub data LevelLine { lines: List<Size>, whole: Mark }

fn of_row(row: [Mark]) -> LevelLine {
  if row is [only] { return LevelLine { lines: [only.line], whole: only } }
  points = row.flat_map(mark => [mark.first(), mark.last()]).sorted()
  LevelLine {
    lines: row.map(mark => mark.line),
    whole: row[0].through([points[0], points[points.size - 1]]),
  }
}

// The end of a stroke, and the direction on past it.
type Tip { point: Point, heading: Arrow }

fn tip_of(mark: Mark, is_right: Bool) -> Tip {
  (point, heading) = mark.tip(is_last: is_right == (mark.first() < mark.last()))
  Tip { point, heading }
}

// How far two ends are from lining up, if they face each other across a joint or a gap.
fn misfit(a: Tip, b: Tip) -> F64? {
  span = arrow(a.point, b.point)
  if a.heading.dot(b.heading) > -0.9 or a.heading.dot(span) < -F64(touch) { return none }
  bend = a.heading.cross(b.heading).abs() * F64(max_gap)
  a.heading.cross(span).abs() + b.heading.cross(span).abs() + bend
}

// What else is near the level strokes' ends. `walls` has the sloping segments that each touches.
type Surroundings { tips: List<Tip>, index: PointIndex, walls: Map<Point, List<(Point, Point)>> }

fn Surroundings.new(all: [Mark], level: [Mark]) -> Surroundings {
  ends = level.flat_map(mark => [mark.first(), mark.last()])
  var walls = Map<Point, List<(Point, Point)>>()
  marks.each_contact(all, ends, touch, contact => {
    mark = all[contact.mark]
    if not mark.box.is_level() {
      segment = (mark.points[contact.segment - 1], mark.points[contact.segment])
      walls.get_or_insert(ends[contact.of], []).push(segment)
    }
  })

  var tips = List<Tip>()
  for mark in all {
    if not mark.is_dot() {
      tips.extend([tip_of(mark, is_right: false), tip_of(mark, is_right: true)])
    }
  }

  Surroundings { tips, index: PointIndex(tips.map(tip => tip.point)), walls }
}

// A row stops at the wall, since a ledge or a sherd's edge may go on from there. A shallow wall
// touches the row long before that, but doesn't come between its strokes.
fn Surroundings.is_wall_between(self, a: Mark, b: Mark, end: Point) -> Bool {
  walls = @walls.get(end) else return false
  (a_middle, b_middle) = (partway(a.first(), a.last(), 0.5), partway(b.first(), b.last(), 0.5))
  walls.any(((from, to)) => {
    wall = arrow(from, to)
    wall.cross(arrow(from, a_middle)) * wall.cross(arrow(from, b_middle)) < 0.0
  })
}

// Whether some other stroke lines up with `tip` twice as well as one that misses by `miss`. Those
// that start past that one's far end don't count, since they may be more of its row.
fn Surroundings.has_better_fit(self, tip: Tip, miss: F64, far_x: Int) -> Bool {
  reach = min((far_x - tip.point.x).abs() - touch - 1, max_gap)
  @index.inside(Box.at(tip.point).grown(reach, max_gap))
    .any(at => { misfit(tip, @tips[at]) is some(other) and other < 0.5 * miss })
}

// The dashes of a shallow wall are nearly level too, and so is a ridge line just above this one.
fn Surroundings.are_in_row(self, a: Mark, b: Mark) -> Bool {
  (left, right) = if a.box.left < b.box.left { (a, b) } else { (b, a) }
  if right.box.left - left.box.left <= touch or right.box.right - left.box.right <= touch {
    return false
  }

  (end, next) = (tip_of(left, is_right: true), tip_of(right, is_right: false))
  if @is_wall_between(a, b, end.point) or @is_wall_between(a, b, next.point) { return false }

  miss = misfit(end, next) else F64.infinity()
  not @has_better_fit(end, miss, right.box.right) and not @has_better_fit(next, miss, left.box.left)
}

pub fn find(all: [Mark], center: CenterLine) -> List<LevelLine> {
  level = all.filter(mark => mark.box.is_level() and not mark.is_dot())
  around = Surroundings(all, level)
  rows =
    marks.groups(level, box => box.grown(max_gap, touch / 2), (a, b) => around.are_in_row(a, b))

  rows
    .filter(row => marks.box_around(row).is_level())
    .map(row => of_row(row))
    .filter(line => network.is_ruled(line.whole, center))
}

pub fn without(all: [Mark], left_out: [LevelLine]) -> List<Mark> {
  lines = Set.of(left_out.flat_map(each => each.lines))
  all.filter(mark => not lines.has(mark.line))
}
