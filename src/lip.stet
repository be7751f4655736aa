// Finds the inner edge of a flat lip, which is seldom drawn dead level. A lip begins at a corner,
// where the wall's slope is at least halved all at once.
import ./geometry { arrow, distance, touch, units_per_mm }
import ./network { Segment, Side }
import ./plot { Point }

// How much of a wall's rise and bend may only come from rounding to whole plotter units.
const rounding = 2.5

// The height of a path at a distance back along it from its end, or else that of its start.
fn height_before(path: [Segment], back: Int) -> F64 {
  var left = F64(back)
  for _, step in reverse path {
    length = step.span().length()
    if left < length { return F64(step.to.y) - step.span().y * left / length }
    left -= length
  }

  F64(path[0].from.y)
}

// The least slope that a wall would have just past its end, if it carried on smoothly. One that's
// leveling out may do so twice as fast as it has been.
fn slope_ahead(wall: [Segment], stretch: Int) -> F64 {
  middle = height_before(wall, stretch)
  last = F64(wall[wall.size - 1].to.y) - middle
  earlier = middle - height_before(wall, 2 * stretch)
  (last - rounding - 2.0 * max(earlier - last, 0.0)) / F64(stretch)
}

// Returns the last point of a path that's at least this far from its end, or else its start.
fn point_before(path: [Segment], back: Int) -> Point {
  end = path[path.size - 1].to
  path.last_where(step => distance(step.from, end) >= F64(back))?.from else path[0].from
}

// No smooth curve gets from this steep to flat in one step, however it has been bending.
fn ends_steeply(wall: [Segment]) -> Bool {
  span = arrow(point_before(wall, units_per_mm), wall[wall.size - 1].to)
  5.0 * span.y >= 2.0 * span.x.abs()
}

// Whether a wall ends at a lip that rises to `crest`, and stays at that height for `level` more.
fn ends_at_lip(wall: [Segment], crest: Point, level: Int, side: Side) -> Bool {
  edge = wall[wall.size - 1].to
  (run, rise) = (side.sign * (crest.x - edge.x), crest.y - edge.y)
  width = run + level
  if width < units_per_mm or run < 10 * rise { return false }

  // A dead level lip doesn't take in the last of a rounded corner.
  if run < units_per_mm <= level { return false }

  // A curve that's gentle enough to look wide and flat takes a longer stretch to show its bend.
  stretch = (width / 2).clamp(3 * units_per_mm, 10 * units_per_mm)
  ends_steeply(wall) or slope_ahead(wall, stretch) >= 2.0 * F64(rise) / F64(width)
}

// Returns the step that ends at the inner edge of a flat lip, or else the `highest` step.
pub fn step_to_rim(path: [Segment], highest: Size, side: Side) -> Size {
  require highest < path.size
  claim result == highest or (result < highest and path[result].to.y > path[0].from.y + touch)

  crest = path[highest].to
  brink = path[highest + 1..].first_where(step => step.to.y < crest.y)?.from else crest
  level = max(side.sign * (brink.x - crest.x), 0)
  var edges = List<Size>()
  for at in reverse 0..highest {
    if path[at].to.y < crest.y - touch or path[at].to.y <= path[0].from.y + touch { break }
    if ends_at_lip(path[..at + 1], crest, level, side) { edges.push(at) }
  }

  // The points on either side of a corner pass for it too, but it stands out furthest.
  lowest = edges.last() else return highest
  width = (brink.x - path[lowest].to.x).abs()
  chord = arrow(point_before(path[..lowest + 1], max(width, 3 * units_per_mm)), brink)
  edges.push(highest)
  edges.max_by(at => F64(side.sign) * chord.cross(arrow(brink, path[at].to))) else highest
}
