// Tells a lid from a cup. A hollow knob has a floor and a rim too, but the lid that it stands on
// spreads out and down around it.
import ./geometry { units_per_mm }
import ./section { Section }

// Whether any of a straight line is both beyond and below a corner. Each end is given by how far
// beyond and how far below it is.
fn passes_corner(from: (Int, Int), to: (Int, Int)) -> Bool {
  ((near, near_drop), (far, far_drop)) = (min(from, to), max(from, to))
  if far <= 0 { return false }
  far_drop > 0 or if near >= 0 { near_drop > 0 } else { near_drop * far > far_drop * near }
}

// Whether a section hangs over 1 mm below the middle of its underside, anywhere more than twice as
// far from the center line as its inner wall reaches.
pub fn is_lid(cut: Section) -> Bool {
  reach = cut.inner.map(step => cut.radius(step.to)).max() else panic("an inner wall has steps")
  low = cut.base().y - units_per_mm
  cut.outer.any(step => {
    passes_corner(
      (cut.radius(step.from) - 2 * reach, low - step.from.y),
      (cut.radius(step.to) - 2 * reach, low - step.to.y),
    )
  })
}
