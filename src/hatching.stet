// Finds hatching: three or more straight, slanted strokes that lie side by side. Two aren't enough,
// since the faces of a straight wall do that.
import ./geometry { Arrow, Box, PointIndex, arrow, touch, units_per_mm }
import ./marks { Mark }
import ./plot { Point }

const min_spacing = 4.0
const max_spacing = 5 * units_per_mm

// How far a point may stray from a ruled line, for rounding to whole plotter units.
const wobble = 2.0

// The cosine of about 26 degrees. Pieces of a curved outline meet at less of an angle than that.
const in_line_cosine = 0.9

fn span(mark: Mark) -> Arrow { arrow(mark.first(), mark.last()) }

fn is_straight_and_slanted(mark: Mark) -> Bool {
  (width, height) = (span(mark).x.abs(), span(mark).y.abs())
  if span(mark).length() <= F64(touch) { return false }
  if 10.0 * min(width, height) <= max(width, height) { return false }
  direction = span(mark).unit()
  mark.points.all(point => direction.cross(arrow(mark.first(), point)).abs() <= wobble)
}

// Returns the ends of other marks that touch one end of `mark`.
fn partners(mark: Mark, is_last: Bool, all: [Mark], ends: PointIndex) -> List<(Point, Arrow)> {
  ends.inside(Box.at(mark.tip(is_last).0).grown(touch, touch)).filter_map(end => {
    other = all[end / 2]
    if other.line == mark.line or other.is_dot() { none } else { other.tip(is_last: end % 2 == 1) }
  })
}

// A piece of an outline has a joint at each end, even where it's parallel to the hatching. Hatching
// may end near joints by chance, but isn't carried on from the very same point or in the same line.
fn is_link_in_chain(all: [Mark], ends: PointIndex, mark: Mark) -> Bool {
  (start, end) = (partners(mark, false, all, ends), partners(mark, true, all, ends))
  if start.is_empty() or end.is_empty() { return false }
  if start.any(other => other.0 == mark.first()) or end.any(other => other.0 == mark.last()) {
    return true
  }

  direction = span(mark).unit()
  span(mark).length() > 2.0 * F64(touch)
    and start.any(other => direction.dot(other.1) > in_line_cosine)
    and end.any(other => direction.dot(other.1) < -in_line_cosine)
}

fn are_parallel(a: Arrow, b: Arrow) -> Bool {
  drift = a.cross(b).abs() / max(a.length(), b.length())
  drift <= wobble + min(a.length(), b.length()) / 25.0
}

// Returns how far `other` is to the left of `mark`, if they run side by side.
fn offset_beside(mark: Mark, other: Mark) -> F64? {
  if not are_parallel(span(mark), span(other)) { return none }
  direction = span(mark).unit()
  (to_first, to_last) = (arrow(mark.first(), other.first()), arrow(mark.first(), other.last()))
  (from, to) = (direction.dot(to_first), direction.dot(to_last))
  if max(from, to) <= 0.0 or min(from, to) >= span(mark).length() { return none }
  offset = direction.cross(to_first + to_last) / 2.0
  if min_spacing <= offset.abs() <= F64(max_spacing) { offset } else { none }
}

// Neighbors end on the same outline, so their ends are close however long they are.
fn near(mark: Mark, ends: PointIndex) -> List<Size> {
  found = [mark.first(), mark.last()].flat_map(point => {
    ends.inside(Box.at(point).grown(2 * max_spacing, 2 * max_spacing))
  })

  found.map(end => end / 2)
}

fn side_by_side(slants: [Mark]) -> Set<Size> {
  ends = marks.index_ends(slants)
  var found = Set<Size>()
  for mark in slants {
    beside =
      near(mark, ends).filter_map(at => (try offset_beside(mark, slants[at]), slants[at].line))
    if beside.filter(each => each.0 > 0.0).min_by(each => each.0) is some(left)
        and beside.filter(each => each.0 < 0.0).max_by(each => each.0) is some(right) {
      found.extend([left.1, mark.line, right.1])
    }
  }

  found
}

// The other ink that one end of a stroke touches, and which sides of the stroke that goes off to.
type Footing { is_on_ink: Bool = false, goes_left: Bool = false, goes_right: Bool = false }

// Where the wall runs the same way as its hatching, a stroke may have no neighbor beside it. Unlike
// a dash of that wall, it has both ends on other ink. At a break that's left open, the last stroke
// has one neighbor, and one end on a wall that runs on past it.
fn stragglers(all: [Mark], hatched: [Mark], others: [Mark]) -> List<Size> {
  ends = marks.index_ends(hatched)
  alike =
    others.filter(mark => near(mark, ends).any(at => are_parallel(span(mark), span(hatched[at]))))
  var footings = List.filled(2 * alike.size, Footing {})
  marks.each_contact(all, alike.flat_map(mark => [mark.first(), mark.last()]), touch, contact => {
    (mark, ink) = (alike[contact.of / 2], all[contact.mark])
    if ink.line == mark.line { return }
    edit footing = footings[contact.of]
    footing.is_on_ink = true
    for point in ink.points[contact.segment - 1..contact.segment + 1] {
      offset = span(mark).unit().cross(arrow(mark.first(), point))
      if offset > min_spacing { footing.goes_left = true }
      if offset < -min_spacing { footing.goes_right = true }
    }
  })

  var found = List<Size>()
  for at, mark in alike {
    both = footings[2 * at..2 * at + 2]
    is_at_break = both.any(end => end.goes_left and end.goes_right)
      and near(mark, ends).any(other => offset_beside(mark, hatched[other]) is not none)
    if is_at_break or both.all(end => end.is_on_ink) { found.push(mark.line) }
  }

  found
}

// Returns the lines that are hatching.
pub fn find(all: [Mark]) -> Set<Size> {
  ends = marks.index_ends(all)
  slants =
    all.filter(mark => is_straight_and_slanted(mark) and not is_link_in_chain(all, ends, mark))
  var found = side_by_side(slants)
  hatched = slants.filter(mark => found.has(mark.line))
  found.extend(stragglers(all, hatched, slants.filter(mark => not found.has(mark.line))))
  found
}
