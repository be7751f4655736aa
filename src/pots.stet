// Measures and classifies the pots on any sheet. One that isn't a plate is a single pot.
import ./plate { Plate }
import ./plot { Drawing }
import ./scale_bar { Length }
import ./sheet { Sheet }
import ./survey { Kind, Measurement, Outcome }

const only_name = "u1"

// No pot was chosen on a plate, or the sheet has none of the name that was given.
pub data WhichPot { names: List<Text>, was_named: Bool }

// Measures the pot that has these lines as if it were alone, and gives it the plate's scale.
fn measure_on(found: Plate, paper: Sheet, lines: [Size], bar_length: Length?) -> Outcome {
  match take survey.measure(paper.part(lines)) {
    :measured(alone) =>
      :measured(Measurement { ..alone, scale: survey.scale_of(found.bar, bar_length) })
    :refused(reason) => :refused(reason)
  }
}

// A sheet that isn't a plate needs no name.
pub fn measure(drawing: Drawing, name: Text?, bar_length: Length? = none) -> Outcome {
  paper = Sheet(drawing)
  found = plate.find(paper) else {
    if name is some(given) and given != only_name {
      fail WhichPot { names: [only_name], was_named: true }
    }

    return survey.measure(drawing, bar_length)
  }

  given = name else fail WhichPot { names: found.pots.keys(), was_named: false }
  lines = found.pots.get(given) else fail WhichPot { names: found.pots.keys(), was_named: true }
  measure_on(found, paper, lines, bar_length)
}

// Returns each pot's name and outcome, in the catalog's order.
pub fn measure_all(drawing: Drawing, bar_length: Length?) -> List<(Text, Outcome)> {
  paper = Sheet(drawing)
  found = plate.find(paper) else return [(only_name, survey.measure(drawing, bar_length))]
  found.pots.map((name, lines) => (name, measure_on(found, paper, lines, bar_length)))
}

// What a stroke is, and on a plate, the name of its pot.
pub data Finding { kind: Kind, pot: Text? = none }

// `strokes` is in the file's order.
pub data Findings { strokes: List<Finding>, is_plate: Bool }

// Whether a stroke of this pot is the rim line. A sheet that isn't a plate has only one pot.
pub spec fn Findings.has_rim_line_of(self, name: Text?) -> Bool {
  @strokes.has(Finding { kind: :rim_line, pot: if @is_plate { name } else { none } })
}

// Returns a finding for each of the sheet's lines.
fn classify_lines(found: Plate, paper: Sheet) -> List<Finding> {
  var findings = List.filled(paper.lines.size, Finding { kind: :unknown })
  for name, lines in found.pots {
    for at, kind in survey.classify(paper.part(lines)) {
      findings[lines[at]] = Finding { kind, pot: name }
    }
  }

  if found.bar is some(bar) {
    for line in bar.lines { findings[line] = Finding { kind: :scale_bar } }
  }

  findings
}

pub fn classify(drawing: Drawing) -> Findings {
  paper = Sheet(drawing)
  found = plate.find(paper) else return Findings {
    strokes: survey.classify(drawing).map(kind => Finding { kind }),
    is_plate: false,
  }

  by_line = classify_lines(found, paper)
  Findings {
    strokes: drawing.strokes.map(stroke => by_line[paper.index_of(stroke)]),
    is_plate: true,
  }
}
