// A sheet's lines, in the form that the searches for each part of a drawing use.
import graph
import ./geometry { Box, PointIndex, touch }
import ./plot { Point, Points }
import ./sheet { Line }

// `line` is its index on the sheet. No point is the same as the one before it.
pub data Mark { line: Size, points: Points, is_dashed: Bool, box: Box }

fn Mark.new(line: Size, take points: List<Point>, is_dashed: Bool) -> Mark {
  points.dedup()
  box = Box.around(points)
  Mark { line, points, is_dashed, box }
}

pub fn of_lines(lines: [Line]) -> List<Mark> {
  List.filled_by(lines.size, line => Mark(line, lines[line].points, lines[line].is_dashed))
}

pub fn Mark.through(self, points: [Point]) -> Mark { Mark(@line, points, @is_dashed) }

pub fn Mark.first(self) -> Point { @points[0] }
pub fn Mark.last(self) -> Point { @points[@points.size - 1] }

// The box around each straight piece of the mark. A dot is one piece.
pub fn Mark.segment_boxes(self) -> List<Box> {
  if @points.size == 1 { return [@box] }
  List.filled_by(@points.size - 1, at => Box.around(@points[at..at + 2]))
}

pub fn box_around(marks: [Mark]) -> Box {
  require marks.size > 0

  var box = marks[0].box
  for mark in marks { box = box.joined(mark.box) }
  box
}

// The ends of the mark at index n are numbered 2n and 2n + 1.
pub fn index_ends(marks: [Mark]) -> PointIndex {
  PointIndex(marks.flat_map(mark => [mark.first(), mark.last()]))
}

// Sorts marks into groups. Two are linked if one ends in the other's `reach`, and `may_link`
// agrees.
pub fn groups(
  marks: [Mark],
  reach: fn(Box) -> Box,
  may_link: fn(Mark, Mark) -> Bool,
) -> List<List<Mark>> {
  ends = index_ends(marks)
  var sets = graph.UnionFind.new()
  for index, mark in marks {
    for end in ends.inside(reach(mark.box)) {
      if may_link(mark, marks[end / 2]) { _ = sets.union(index, end / 2) }
    }
  }

  var by_root = Map<Size, List<Mark>>()
  for index, mark in marks { by_root.get_or_insert(sets.find(index), []).push(mark) }
  by_root.values()
}

// Leaves out a border that's ruled around the whole drawing, clear of everything else.
pub fn without_frame(take marks: List<Mark>) -> List<Mark> {
  if marks.is_empty() { return marks }
  inside = box_around(marks).grown(-touch, -touch)
  framed = marks.filter(mark => mark.segment_boxes().any(piece => piece.overlaps(inside)))
  is_clear = framed.all(mark => mark.points.all(point => inside.holds(point)))
  if is_clear and not framed.is_empty() { framed } else { marks }
}
