// One table of all the pots in a collection of files, with tabs between its columns.
import ./plot { Drawing, Stroke }
import ./pots
import ./report
import ./scale_bar { LengthSource }
import ./sheet
import ./survey { Measurement, Outcome }

pub const heading = "file\tpot\trim_cm\tdepth_cm\tcapacity_ml\treconstructed_ml\tnotes\n"

const no_figures = "\t\t\t"

// A file's name may have characters that would end its cell or its row.
fn file_cell(file: Str) -> Text {
  file.replace("\t", `\t`).replace("\n", `\n`).replace("\r", `\r`)
}

fn figures(measured: Measurement) -> Text {
  :known(ratio) = measured.scale else return no_figures
  vessel = measured.vessel
  [
    report.in_cm(F64(vessel.rim_width), ratio),
    report.in_cm(F64(vessel.depth), ratio),
    report.in_ml(vessel.capacity.total(), ratio),
    report.in_ml(vessel.capacity.reconstructed, ratio),
  ].join("\t")
}

fn notes(measured: Measurement) -> Text {
  var found = List<Str>()
  if measured.scale is not :known(_) { found.push("no scale") }
  if measured.vessel.is_rim_dashed { found.push("rim reconstructed") }
  if measured.vessel.is_depth_dashed() { found.push("depth reconstructed") }
  if measured.has_strokes_above_rim() { found.push("strokes above rim") }
  if not measured.has_rim_line { found.push("no rim line") }
  found.join("; ")
}

fn row(file: Str, pot: Str, outcome: Outcome) -> Text {
  // A pot that's refused, or has no scale, has nothing in the four cells after its name.
  claim (outcome is :measured(measured) and measured.scale is :known(_))
    or result.starts_with("{file_cell(file)}\t{pot}\t\t\t\t\t")

  match outcome {
    :measured(measured) => "{file_cell(file)}\t{pot}\t{figures(measured)}\t{notes(measured)}\n"
    :refused(reason) => "{file_cell(file)}\t{pot}\t{no_figures}\t{reason.message}\n"
  }
}

// Returns a row for each of a drawing's pots.
pub fn rows(file: Str, drawing: Drawing, source: LengthSource) -> Text {
  pots.measure_all(drawing, source).map(((pot, outcome)) => row(file, pot, outcome)).join("")
}

pub fn unreadable_row(file: Str) -> Text { "{file_cell(file)}\t\t{no_figures}\tunreadable\n" }

pub proof fn redrawing_changes_no_row(
  redrawn: Drawing,
  original: Drawing,
  shuffled: [Stroke],
  file: Str,
  source: LengthSource,
) {
  require sheet.is_redrawing(redrawn, original, shuffled)
  claim if rows(file, original, source) returns before {
    if rows(file, redrawn, source) returns after { after == before }
  }

  sheet.redrawing_gives_same_sheet(redrawn, original, shuffled)
}
