// Tells lettering that's drawn with the pen from the small strokes of a pot. It's never read.
import ./geometry { Box, PointIndex, touch, units_per_mm }
import ./marks { Mark }
import ./plot { Point }

const max_size = 5 * units_per_mm

fn is_small(mark: Mark) -> Bool {
  mark.box.width() <= max_size and mark.box.height() <= max_size
}

fn touches(mark: Mark, from: Point, to: Point) -> Bool {
  mark.box.grown(touch, touch).overlaps(Box.around([from, to])) and any at, point in mark.points {
    geometry.segments_touch(mark.points[max(at - 1, 0)], point, from, to)
  }
}

// Lettering is small, and touches nothing that isn't.
pub spec fn is_lettering(mark: Mark, group: [Mark]) -> Bool {
  is_small(mark) and every other in group {
    is_small(other) or every at in 1..other.points.size {
      not touches(mark, other.points[at - 1], other.points[at])
    }
  }
}

// Whether a group has nothing but lettering and level and upright lines.
pub fn is_lettering_or_rectilinear(group: [Mark]) -> Bool {
  claim if every mark in group { mark.is_rectilinear() or is_lettering(mark, group) } { result }

  if group.any(mark => not is_small(mark) and not mark.is_rectilinear()) { return false }
  letters = group.filter(mark => not mark.is_rectilinear())
  starts = PointIndex(letters.map(letter => letter.first()))
  group.all(mark => {
    is_small(mark) or every at in 1..mark.points.size {
      (from, to) = (mark.points[at - 1], mark.points[at])
      near = starts.inside(Box.around([from, to]).grown(max_size + touch, max_size + touch))
      not near.any(letter => touches(letters[letter], from, to))
    }
  })
}
