// Names the strokes that echo the section. They play no part in the measurements.
import ./geometry { Box, touch }
import ./marks { Mark }
import ./plot { Coordinate, Point }
import ./section { Section }

// Returns a mark's points and the middles of its segments, as they'd be on the section's side.
fn mirrored_samples(mark: Mark, cut: Section) -> List<Point>? {
  var samples = List<Point>()
  for at, point in mark.points {
    if cut.side.sign * (point.x - cut.center_x) > touch { return none }
    before = mark.points[max(at - 1, 0)]
    for (x, y) in [((before.x + point.x) / 2, (before.y + point.y) / 2), (point.x, point.y)] {
      samples.push(Point { x: try Coordinate.of(2 * cut.center_x - x), y })
    }
  }

  samples
}

// Returns the lines that mirror the outer wall, on the side that shows the pot's surface.
pub fn outline(all: [Mark], cut: Section) -> List<Size> {
  samples = all.flat_map(mark => {
    points = mirrored_samples(mark, cut) else []
    points.map(point => (mark.line, point))
  })

  wall = Mark(0, [cut.rim()] + cut.outer.map(step => step.to), is_dashed: false)
  var is_on_wall = List.filled(samples.size, false)
  marks.each_contact(
    [wall],
    samples.map(sample => sample.1),
    2 * touch,
    contact => is_on_wall[contact.of] = true,
  )

  var lines = Set<Size>(), strays = Set<Size>()
  for at, sample in samples {
    if is_on_wall[at] { lines.add(sample.0) } else { strays.add(sample.0) }
  }

  lines.difference(strays).keys()
}

// Returns the lines that are ruled across the pot's mouth.
pub fn rim_line(all: [Mark], cut: Section) -> List<Size> {
  mouth = Box { ..cut.box(), bottom: cut.rim().y }.grown(touch, touch)
  level = all.filter(mark => mark.box.is_level() and not mark.is_dot())
  level
    .filter(mark => mouth.holds(mark.first()) and mouth.holds(mark.last()))
    .map(mark => mark.line)
}
