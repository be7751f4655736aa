// Finds hatching: three or more straight, slanted strokes that lie side by side. Two aren't enough,
// since the faces of a straight wall do that.
import ./geometry { Arrow, Box, PointIndex, arrow, touch, units_per_mm }
import ./marks { Mark }

const min_spacing = 4.0
const max_spacing = 5 * units_per_mm

// How far a point may stray from a ruled line, for rounding to whole plotter units.
const wobble = 2.0

fn span(mark: Mark) -> Arrow { arrow(mark.first(), mark.last()) }

fn is_straight_and_slanted(mark: Mark) -> Bool {
  (width, height) = (span(mark).x.abs(), span(mark).y.abs())
  if 10.0 * min(width, height) <= max(width, height) { return false }
  direction = span(mark).unit()
  mark.points.all(point => direction.cross(arrow(mark.first(), point)).abs() <= wobble)
}

// A piece of an outline is joined end to end with others, even where it's parallel to the hatching.
fn is_link_in_chain(all: [Mark], ends: PointIndex, mark: Mark) -> Bool {
  [mark.first(), mark.last()].all(point => {
    ends.inside(Box.at(point).grown(touch, touch)).any(end => all[end / 2].line != mark.line)
  })
}

fn are_parallel(a: Arrow, b: Arrow) -> Bool {
  drift = a.cross(b).abs() / max(a.length(), b.length())
  drift <= wobble + min(a.length(), b.length()) / 25.0
}

// Returns how far `other` is to the left of `mark`, if they run side by side.
fn offset_beside(mark: Mark, other: Mark) -> F64? {
  if not are_parallel(span(mark), span(other)) { return none }
  direction = span(mark).unit()
  (to_first, to_last) = (arrow(mark.first(), other.first()), arrow(mark.first(), other.last()))
  (from, to) = (direction.dot(to_first), direction.dot(to_last))
  if max(from, to) <= 0.0 or min(from, to) >= span(mark).length() { return none }
  offset = direction.cross(to_first + to_last) / 2.0
  if min_spacing <= offset.abs() <= F64(max_spacing) { offset } else { none }
}

// Returns the lines that are hatching.
pub fn find(all: [Mark]) -> Set<Size> {
  all_ends = marks.index_ends(all)
  slants =
    all.filter(mark => is_straight_and_slanted(mark) and not is_link_in_chain(all, all_ends, mark))
  ends = marks.index_ends(slants)
  var found = Set<Size>()
  for mark in slants {
    // Neighbors end on the same outline, so their ends are close however long they are.
    nearby = [mark.first(), mark.last()].flat_map(point => {
      ends.inside(Box.at(point).grown(2 * max_spacing, 2 * max_spacing))
    })

    beside = nearby.filter_map(end => {
      other = slants[end / 2]
      (try offset_beside(mark, other), other.line)
    })

    if beside.filter(each => each.0 > 0.0).min_by(each => each.0) is some(left)
        and beside.filter(each => each.0 < 0.0).max_by(each => each.0) is some(right) {
      found.extend([left.1, mark.line, right.1])
    }
  }

  found
}
