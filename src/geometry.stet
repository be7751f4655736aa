// Plane geometry, in plotter units.
import ./plot { Point }

pub const units_per_mm = 40

// Ink that's this close, about a pen's width, counts as touching.
pub const touch = 12

// The longest break in a line that's read as the gap between two dashes.
pub const max_gap = 3 * units_per_mm

pub data Arrow { x: F64, y: F64 }
pub Arrow is vector

pub fn arrow(from: Point, to: Point) -> Arrow {
  Arrow { x: F64(to.x - from.x), y: F64(to.y - from.y) }
}

pub fn Arrow.dot(self, other: Arrow) -> F64 { @x * other.x + @y * other.y }

// This is positive if `other` points to the left of this arrow.
pub fn Arrow.cross(self, other: Arrow) -> F64 { @x * other.y - @y * other.x }

pub fn Arrow.length(self) -> F64 { @dot(self).sqrt() }

pub fn Arrow.unit(self) -> Arrow {
  require @x != 0.0 or @y != 0.0

  self / @length()
}

pub fn distance(a: Point, b: Point) -> F64 { arrow(a, b).length() }

// Returns the point that's a share of the way along a segment, to the nearest plotter unit.
pub fn partway(from: Point, to: Point, share: F64) -> Point {
  shift = arrow(from, to) * share
  (some(x), some(y)) = (shift.x.round().to_int(), shift.y.round().to_int()) else {
    panic("the shift is no longer than the segment")
  }

  Point { x: from.x + x, y: from.y + y }
}

// Returns the point of a segment that's closest to `point`, to the nearest plotter unit.
pub fn closest_on(from: Point, to: Point, point: Point) -> Point {
  if from == to { return from }
  span = arrow(from, to)
  partway(from, to, (span.dot(arrow(from, point)) / span.dot(span)).clamp(0.0, 1.0))
}

// Unlike `closest_on`, this doesn't round to a plotter unit.
fn touches_point(from: Point, to: Point, point: Point) -> Bool {
  (span, offset) = (arrow(from, to), arrow(from, point))
  if span.dot(offset) <= 0.0 { return offset.length() <= F64(touch) }
  if span.dot(offset) >= span.dot(span) { return distance(to, point) <= F64(touch) }
  span.cross(offset).abs() <= F64(touch) * span.length()
}

// Whether `a` and `b` are on opposite sides of the line through `from` and `to`.
pub fn separates(from: Point, to: Point, a: Point, b: Point) -> Bool {
  span = arrow(from, to)
  span.cross(arrow(from, a)) * span.cross(arrow(from, b)) < 0.0
}

// Whether the segment from `a` to `b` passes right through the one from `c` to `d`.
pub fn segments_cross(a: Point, b: Point, c: Point, d: Point) -> Bool {
  separates(a, b, c, d) and separates(c, d, a, b)
}

// Whether the segment from `a` to `b` crosses or touches the one from `c` to `d`.
pub fn segments_touch(a: Point, b: Point, c: Point, d: Point) -> Bool {
  segments_cross(a, b, c, d)
    or touches_point(a, b, c)
    or touches_point(a, b, d)
    or touches_point(c, d, a)
    or touches_point(c, d, b)
}

pub data Box { left: Int, right: Int, bottom: Int, top: Int }

pub fn Box.at(point: Point) -> Box {
  Box { left: point.x, right: point.x, bottom: point.y, top: point.y }
}

pub fn Box.around(points: [Point]) -> Box {
  require points.size > 0
  claim every point in points { result.holds(point) }

  var box = Box.at(points[0])
  for point in points { box = box.joined(Box.at(point)) }

  box
}

pub fn Box.joined(self, other: Box) -> Box {
  Box {
    left: min(@left, other.left),
    right: max(@right, other.right),
    bottom: min(@bottom, other.bottom),
    top: max(@top, other.top),
  }
}

pub fn Box.grown(self, x: Int, y: Int) -> Box {
  Box { left: @left - x, right: @right + x, bottom: @bottom - y, top: @top + y }
}

pub fn Box.width(self) -> Int { @right - @left }
pub fn Box.height(self) -> Int { @top - @bottom }

pub fn Box.holds(self, point: Point) -> Bool {
  @left <= point.x <= @right and @bottom <= point.y <= @top
}

pub fn Box.encloses(self, other: Box) -> Bool { @joined(other) == self }

pub fn Box.overlaps(self, other: Box) -> Bool {
  @left <= other.right and other.left <= @right and @bottom <= other.top and other.bottom <= @top
}

pub fn Box.is_upright(self) -> Bool { @width() <= touch and 10 * @width() <= @height() }
pub fn Box.is_level(self) -> Bool { @height() <= touch and 10 * @height() <= @width() }

const column_width = 64

// Finds the points in a box without looking at them all.
pub type PointIndex { columns: List<Column> }
type Column { number: Int, entries: List<Entry> }  // The entries are sorted by height.
type Entry { point: Point, index: Size }

fn column_of(x: Int) -> Int { x.floor_div(column_width) }

pub fn PointIndex.new(points: [Point]) -> PointIndex {
  var entries = List.filled_by(points.size, index => Entry { point: points[index], index })
  entries.sort_by(entry => (column_of(entry.point.x), entry.point.y))
  runs = entries.chunks_by(entry => column_of(entry.point.x))
  PointIndex {
    columns: runs.map(run => Column { number: column_of(run[0].point.x), entries: run }),
  }
}

// Returns the indexes that the points in the box had in the list that was given to `new`.
pub fn PointIndex.inside(self, box: Box) -> List<Size> {
  var found = List<Size>()
  first = @columns.partition_point(column => column.number < column_of(box.left))
  for column in @columns[first..] {
    if column.number > column_of(box.right) { break }
    lowest = column.entries.partition_point(entry => entry.point.y < box.bottom)
    for entry in column.entries[lowest..] {
      if entry.point.y > box.top { break }
      if box.holds(entry.point) { found.push(entry.index) }
    }
  }

  found
}
