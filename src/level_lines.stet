// Gathers the level lines that start at the center line, each of which may be a row of strokes.
import ./center_line { CenterLine }
import ./geometry { max_gap, touch }
import ./marks { Mark }
import ./network
import ./plot { Point }

// `whole` is the line as if it had been ruled in one stroke.
pub data LevelLine { lines: List<Size>, whole: Mark }

fn of_row(row: [Mark]) -> LevelLine {
  if row is [only] { return LevelLine { lines: [only.line], whole: only } }
  points = row.flat_map(mark => [mark.first(), mark.last()]).sorted()
  LevelLine {
    lines: row.map(mark => mark.line),
    whole: row[0].through([points[0], points[points.size - 1]]),
  }
}

pub fn find(all: [Mark], center: CenterLine) -> List<LevelLine> {
  level = all.filter(mark => mark.box.is_level() and not mark.is_dot())
  ends = level.flat_map(mark => [mark.first(), mark.last()])
  var on_wall = Set<Point>()
  marks.each_contact(all, ends, touch, contact => {
    if not all[contact.mark].box.is_level() { on_wall.add(ends[contact.of]) }
  })

  // A row stops at the wall, since a ledge or a sherd's edge may go on from there.
  rows = marks.groups(
    level,
    box => box.grown(max_gap, touch / 2),
    (a, b) => {
      (left, right) = if a.box.left < b.box.left { (a, b) } else { (b, a) }
      not on_wall.has(max(left.first(), left.last()))
        and not on_wall.has(min(right.first(), right.last()))
    },
  )

  rows
    .filter(row => marks.box_around(row).is_level())
    .map(row => of_row(row))
    .filter(line => network.is_ruled(line.whole, center))
}

pub fn without(all: [Mark], left_out: [LevelLine]) -> List<Mark> {
  lines = Set.of(left_out.flat_map(each => each.lines))
  all.filter(mark => not lines.has(mark.line))
}
