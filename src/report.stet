// The text that the commands print.
import ./geometry { touch }
import ./plot { Drawing }
import ./survey { Measurement }

// A table with tabs between its columns, and a row for each stroke.
pub fn strokes(drawing: Drawing) -> Text {
  var text = "stroke\tkind\tfrom\tto\n"
  for index, kind in survey.classify(drawing) {
    points = drawing.strokes[index].points
    (from, to) = (points[0], points[points.size - 1])
    text.add("{index + 1}\t{kind.title}\t{from.x},{from.y}\t{to.x},{to.y}\n")
  }

  text
}

fn length(units: F64) -> Text { "{units.to_fixed(0)} plotter units" }
fn volume(cubic_units: F64) -> Text { "{cubic_units.to_fixed(0)} cubic plotter units" }

fn row(title: Str, value: Str, is_reconstructed: Bool = false) -> Text {
  "{title.pad_end(17)}{value}{if is_reconstructed { " (reconstructed)" } else { "" }}\n"
}

pub fn measurements(measured: Measurement) -> Text {
  vessel = measured.vessel
  var text = row("Rim width", length(F64(vessel.rim_width)), vessel.is_rim_dashed)
  text += row("Depth", length(F64(vessel.depth)), vessel.is_rim_dashed or vessel.is_floor_dashed)
  text += row("Capacity", volume(vessel.capacity.total()))
  text += row("  surviving", volume(vessel.capacity.surviving))
  text += row("  reconstructed", volume(vessel.capacity.reconstructed))
  text += row("Inner wall", length(vessel.wall_length))
  for portion in vessel.portions {
    (low, high) = (length(F64(portion.heights.low)), length(F64(portion.heights.high)))
    text += row("  reconstructed", "{length(portion.length)}, from {low} to {high} above the floor")
  }

  if measured.profile.headroom > touch {
    rise = length(F64(measured.profile.headroom))
    text += row("Warning", "strokes rise {rise} above this rim, so the wall may be incomplete")
  }

  text
}
