// A sheet's lines, in the form that the searches for each part of a drawing use.
import graph
import ./geometry { Arrow, Box, PointIndex, arrow, closest_on, distance, touch, units_per_mm }
import ./plot { Point, Points }
import ./sheet { Line }

// A mark is any stroke. `line` is its index on the sheet, and no point repeats the one before it.
pub data Mark { line: Size, points: Points, is_dashed: Bool, box: Box }

pub fn Mark.new(line: Size, take points: List<Point>, is_dashed: Bool) -> Mark {
  claim result.line == line and result.is_dashed == is_dashed

  points.dedup()
  box = Box.around(points)
  Mark { line, points, is_dashed, box }
}

// Whether a line has a solid line type.
pub spec fn has_solid(all: [Mark], line: Size) -> Bool {
  any mark in all { mark.line == line and not mark.is_dashed }
}

// Whether each solid mark of `made` is on a line that was solid in `all`.
pub spec fn keeps_dashes(made: [Mark], all: [Mark]) -> Bool {
  every mark in made { mark.is_dashed or has_solid(all, mark.line) }
}

pub fn of_lines(lines: [Line]) -> List<Mark> {
  claim every mark in result {
    mark.line < lines.size and mark.is_dashed == lines[mark.line].is_dashed
  }

  List.filled_by(lines.size, line => Mark(line, lines[line].points, lines[line].is_dashed))
}

pub fn Mark.through(self, points: [Point]) -> Mark { Mark(@line, points, @is_dashed) }

pub fn Mark.is_dot(self) -> Bool { @points.size == 1 }
pub fn Mark.first(self) -> Point { @points[0] }
pub fn Mark.last(self) -> Point { @points[@points.size - 1] }

pub fn Mark.length(self) -> F64 {
  var total = 0.0
  for at in 1..@points.size { total += distance(@points[at - 1], @points[at]) }
  total
}

// A mark that's little more than a dot has no heading to go by.
pub fn Mark.is_speck(self) -> Bool { max(@box.width(), @box.height()) <= 2 * touch }

// Returns an end of a mark that isn't a dot, and the direction on past it. That's taken over a
// millimeter, since a shorter step is mostly the shake of the hand.
pub fn Mark.tip(self, is_last: Bool) -> (Point, Arrow) {
  inward: List<Point> = if is_last { @points.reversed() } else { @points }
  tip = inward[0]
  behind = inward.first_where(point => distance(point, tip) >= F64(units_per_mm))
    else inward.max_by(point => distance(point, tip))
    else panic("a mark has points")
  (tip, arrow(behind, tip).unit())
}

// The box around each straight piece of the mark. A dot is one piece.
pub fn Mark.segment_boxes(self) -> List<Box> {
  if @is_dot() { return [@box] }
  List.filled_by(@points.size - 1, at => Box.around(@points[at..at + 2]))
}

// Whether a mark is all level and upright lines.
pub fn Mark.is_rectilinear(self) -> Bool {
  @segment_boxes().all(piece => piece.is_level() or piece.is_upright())
}

pub fn without(all: [Mark], lines: Set<Size>) -> List<Mark> {
  all.filter(mark => not lines.has(mark.line))
}

pub fn box_around(marks: [Mark]) -> Box {
  require marks.size > 0
  claim every mark in marks {
    result.bottom <= mark.box.bottom and mark.box.top <= result.top
  }

  var box = marks[0].box
  for mark in marks { box = box.joined(mark.box) }
  box
}

// The ends of the mark at index n are numbered 2n and 2n + 1.
pub fn index_ends(marks: [Mark]) -> PointIndex {
  PointIndex(marks.flat_map(mark => [mark.first(), mark.last()]))
}

// Point number `of` is near `place`, on the segment that ends at point `segment` of mark `mark`.
pub data Contact { of: Size, mark: Size, segment: Size, place: Point }

// Visits each segment that comes within `reach` of each point.
pub fn each_contact(all: [Mark], points: [Point], reach: Int, visit: fn(Contact)) {
  index = PointIndex(points)
  for mark in 0..all.size {
    for segment in 1..all[mark].points.size {
      (from, to) = (all[mark].points[segment - 1], all[mark].points[segment])
      for of in index.inside(Box.around([from, to]).grown(reach, reach)) {
        place = closest_on(from, to, points[of])
        if distance(points[of], place) <= F64(reach) { visit(Contact { of, mark, segment, place }) }
      }
    }
  }
}

// Sorts marks into groups. Two are linked if one ends in the other's `reach`, and `may_link`
// agrees.
pub fn groups(
  marks: [Mark],
  reach: fn(Box) -> Box,
  may_link: fn(Mark, Mark) -> Bool,
) -> List<List<Mark>> {
  claim every group in result {
    every mark in group { marks.has(mark) }
  }

  ends = index_ends(marks)
  var sets = graph.UnionFind.new()
  for index, mark in marks {
    for end in ends.inside(reach(mark.box)) {
      if may_link(mark, marks[end / 2]) { _ = sets.union(index, end / 2) }
    }
  }

  var by_root = Map<Size, List<Mark>>()
  for index, mark in marks { by_root.get_or_insert(sets.find(index), []).push(mark) }
  by_root.values()
}

// Leaves out a border that's ruled around the whole drawing, clear of everything else.
pub fn without_frame(take marks: List<Mark>) -> List<Mark> {
  claim keeps_dashes(result, old marks)
  claim every mark in result { (old marks).has(mark) }

  if marks.is_empty() { return marks }
  inside = box_around(marks).grown(-touch, -touch)
  framed = marks.filter(mark => mark.segment_boxes().any(piece => piece.overlaps(inside)))
  is_clear = framed.all(mark => mark.points.all(point => inside.holds(point)))
  if is_clear and not framed.is_empty() { framed } else { marks }
}
