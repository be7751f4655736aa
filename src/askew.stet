// Straight lines from the center line that are meant to be level, but slant by over a pen's width.
import ./center_line { CenterLine }
import ./geometry { Box, closest_on, distance, max_gap, touch }
import ./marks { Mark }
import ./network { Side }
import ./plot { Point }

// Whether a mark isn't level, but runs at least `run` times as far as it rises.
fn slants(mark: Mark, run: Int) -> Bool { touch < mark.box.height() <= mark.box.width() / run }

fn is_straight(mark: Mark, leeway: Int) -> Bool {
  mark.points.all(point => {
    distance(point, closest_on(mark.first(), mark.last(), point)) <= F64(leeway)
  })
}

fn has_ink_above(mark: Mark, all: [Mark], center: CenterLine) -> Bool {
  above = Box { ..mark.box, bottom: mark.box.top + touch + 1, top: center.box.top + touch }
  all.any(other => other.box.overlaps(above.grown(touch, 0)))
}

// Where one side of a rim is higher, a line slants across the mouth. A floor that slants through
// the center line has walls above it.
pub fn is_rim_line(mark: Mark, all: [Mark], center: CenterLine) -> Bool {
  mark.box.left + max_gap < center.x < mark.box.right - max_gap
    and slants(mark, run: 4)
    and is_straight(mark, leeway: touch)
    and not has_ink_above(mark, all, center)
}

// Returns each line that may be a ridge line, ruled level from where it ends on one side.
pub fn leveled(all: [Mark], center: CenterLine, side: Side) -> Map<Size, Mark> {
  var found = Map<Size, Mark>()
  for mark in all {
    is_from_center = mark.box.left - touch <= center.x <= mark.box.right + touch

    // A floor that curves up gently is within a pen's width of straight, so that isn't enough.
    is_straight_slant = slants(mark, run: 10) and is_straight(mark, leeway: 2)
    if is_from_center and is_straight_slant and has_ink_above(mark, all, center) {
      (first, last) = (mark.first(), mark.last())
      (start, end) = if side.sign * (last.x - first.x) > 0 { (first, last) } else { (last, first) }
      found[mark.line] = mark.through([Point { x: start.x, y: end.y }, end])
    }
  }

  found
}
