// The text that the commands print.
import ./geometry { units_per_mm }
import ./plot { Drawing }
import ./pots
import ./spin { Portion, Vessel }
import ./survey { Measurement, Ratio, Scale }

// A table with tabs between its columns, and a row for each stroke. A plate's has one more column.
pub fn strokes(drawing: Drawing) -> Text {
  found = pots.classify(drawing)
  var text = "stroke\tkind\tfrom\tto{if found.is_plate { "\tpot" } else { "" }}\n"
  for index, finding in found.strokes {
    points = drawing.strokes[index].points
    (from, to) = (points[0], points[points.size - 1])
    text.add("{index + 1}\t{finding.kind.title}\t{from.x},{from.y}\t{to.x},{to.y}")
    if found.is_plate { text.add("\t{finding.pot else ""}") }
    text.add("\n")
  }

  text
}

fn cm_per_unit(ratio: Ratio) -> F64 { F64(ratio.length.micrometers) / 1e4 / F64(ratio.bar_width) }

pub fn in_cm(units: F64, ratio: Ratio) -> Text { (units * cm_per_unit(ratio)).to_fixed(1) }

pub fn in_ml(cubic_units: F64, ratio: Ratio) -> Text {
  (cubic_units * cm_per_unit(ratio).powi(3)).to_fixed(1)
}

fn length(units: F64, scale: Scale) -> Text {
  claim if scale is not :known(_) { not result.has('L') }

  match scale {
    :known(ratio) => "{in_cm(units, ratio)} cm"
    :no_bar | :no_length => "{units.to_fixed(0)} units"
  }
}

fn volume(cubic_units: F64, scale: Scale) -> Text {
  claim if scale is not :known(_) { result.ends_with(" cubic units") and not result.has('L') }

  match scale {
    :known(ratio) => "{in_ml(cubic_units, ratio)} mL"
    :no_bar | :no_length => "{cubic_units.to_fixed(0)} cubic units"
  }
}

fn origin_of(scale: Scale) -> Text {
  claim if scale is not :known(_) { not result.has('L') }

  match scale {
    :known(Ratio { source: :scale(given), .. }) => "{given}, as given"
    :known(ratio) => {
      source = if ratio.source is :label { "as labeled" } else { "as given" }
      reduction = cm_per_unit(ratio) * 10.0 * F64(units_per_mm)
      "1:{reduction.to_fixed(2)}, from a bar of {ratio.length} {source}"
    }
    :no_bar => "none, so sizes are in plotter units: no scale bar was identified"
    :no_length => "none, so sizes are in plotter units: give the bar's length with --bar-length"
  }
}

fn row(title: Str, value: Str, is_reconstructed: Bool = false) -> Text {
  claim if result.has('L') { title.has('L') or value.has('L') }

  "{title.pad_end(17)}{value}{if is_reconstructed { " (reconstructed)" } else { "" }}\n"
}

fn portion_row(portion: Portion, scale: Scale) -> Text {
  claim if scale is not :known(_) { not result.has('L') }

  low = length(F64(portion.heights.low), scale)
  high = length(F64(portion.heights.high), scale)
  row("  reconstructed", "{length(portion.length, scale)}, from {low} to {high} above the floor")
}

fn wall_rows(vessel: Vessel, scale: Scale) -> Text {
  claim if scale is not :known(_) { not result.has('L') }
  claim result.size >= 4 and not result.ends_with("rim\n")

  var text = row("Inner wall", length(vessel.wall_length, scale))
  for portion in vessel.portions { text += portion_row(portion, scale) }
  text
}

fn warnings(measured: Measurement) -> Text {
  claim if measured.scale is not :known(_) { not result.has('L') }
  claim if measured.has_rim_line {
    result.is_empty() or result.ends_with("incomplete\n")
  } else {
    result.ends_with("this may not be the pot's rim\n")
  }

  var text = ""
  if measured.has_strokes_above_rim() {
    rise = length(F64(measured.profile.headroom), measured.scale)
    text += row("Warning", "strokes rise {rise} above this rim, so the wall may be incomplete")
  }

  if not measured.has_rim_line {
    text += row("Warning", "no rim line was found, so this may not be the pot's rim")
  }

  text
}

pub fn measurements(measured: Measurement) -> Text {
  // Without a scale, there isn't so much as the L of "mL".
  claim if measured.scale is not :known(_) { not result.has('L') }
  claim result.contains(row("Capacity", volume(measured.vessel.capacity.total(), measured.scale)))

  // The two parts of the capacity aren't mixed up.
  claim result.contains(
    row("  surviving", volume(measured.vessel.capacity.surviving, measured.scale))
  )
  claim result.contains(
    row("  reconstructed", volume(measured.vessel.capacity.reconstructed, measured.scale))
  )

  claim result.ends_with("this may not be the pot's rim\n") != measured.has_rim_line

  (vessel, scale) = (measured.vessel, measured.scale)
  var text = row("Scale", origin_of(scale))
  text += row("Rim width", length(F64(vessel.rim_width), scale), vessel.is_rim_dashed)
  text += row("Depth", length(F64(vessel.depth), scale), vessel.is_depth_dashed())
  text += row("Capacity", volume(vessel.capacity.total(), scale))
  text += row("  surviving", volume(vessel.capacity.surviving, scale))
  text += row("  reconstructed", volume(vessel.capacity.reconstructed, scale))
  text + wall_rows(vessel, scale) + warnings(measured)
}
