// Measures and classifies the pots on any sheet. One that isn't a plate is a single pot.
import ./plate { Plate }
import ./plot { Drawing, Stroke }
import ./reduction { Reduction }
import ./scale_bar { Length, LengthSource }
import ./sheet { Sheet }
import ./survey { Kind, Measurement, Outcome }

const only_name = "u1"

// No pot was chosen on a plate, or the sheet has none of the name that was given.
pub data WhichPot { names: List<Text>, was_named: Bool }

// Whether two outcomes are the same refusal, or the same measurement but for its scale.
spec fn is_same_but_for_scale(outcome: Outcome, alone: Outcome) -> Bool {
  match alone {
    :measured(was) =>
      outcome is :measured(now) and identical(Measurement { ..now, scale: was.scale }, was)
    :refused(was) => outcome is :refused(now) and now == was
  }
}

// Measures the pot that has these lines as if it were alone, and gives it the plate's scale.
fn measure_on(found: Plate, paper: Sheet, lines: [Size], source: LengthSource) -> Outcome {
  claim if survey.measure(paper.part(lines)) returns alone { is_same_but_for_scale(result, alone) }
  claim if result is :measured(measured) and measured.scale is :known(_) { found.bar is not none }
  claim if result is :measured(measured) {
    if survey.classify(paper.part(lines)) returns kinds {
      measured.has_rim_line == kinds.has(:rim_line)
    }
  }

  match take survey.measure(paper.part(lines)) {
    :measured(alone) =>
      :measured(Measurement { ..alone, scale: survey.scale_of(found.bar, source) })
    :refused(reason) => :refused(reason)
  }
}

// A sheet that isn't a plate needs no name.
pub fn measure(drawing: Drawing, name: Text?, source: LengthSource = :label) -> Outcome {
  // Only a name that's missing or wrong is turned down.
  claim if plate.find(Sheet(drawing)) returns layout {
    succeeds == match layout {
      some(found) => name is some(given) and found.pots.has(given)
      none => name is none or name == only_name
    }
  }

  // A sheet that isn't a plate is measured whole.
  claim if succeeds and plate.find(Sheet(drawing)) returns none {
    if survey.measure(drawing, source) returns whole { identical(result, whole) }
  }

  // Apart from its scale, a pot on a plate gets the same answer as when it's drawn alone.
  claim if succeeds
      and plate.find(Sheet(drawing)) returns some(found)
      and name is some(given)
      and found.pots.get(given) is some(lines) {
    if survey.measure(Sheet(drawing).part(lines)) returns alone {
      is_same_but_for_scale(result, alone)
    }
  }

  // There are no real units without a scale bar, and on a plate that's part of no pot.
  claim if succeeds and result is :measured(measured) and measured.scale is :known(_) {
    if classify(drawing) returns found { found.has_bar() }
  }

  claim if succeeds and result is :measured(measured) {
    if classify(drawing) returns found { measured.has_rim_line == found.has_rim_line_of(name) }
  }

  paper = Sheet(drawing)
  found = plate.find(paper) else {
    if name is some(given) and given != only_name {
      fail WhichPot { names: [only_name], was_named: true }
    }

    return survey.measure(drawing, source)
  }

  given = name else fail WhichPot { names: found.pots.keys(), was_named: false }
  lines = found.pots.get(given) else fail WhichPot { names: found.pots.keys(), was_named: true }
  measure_on(found, paper, lines, source)
}

// Returns each pot's name and outcome, in the catalog's order.
pub fn measure_all(drawing: Drawing, source: LengthSource) -> List<(Text, Outcome)> {
  claim if plate.find(Sheet(drawing)) returns layout {
    result.map(each => each.0)
      == if layout is some(found) { found.pots.keys() } else { [only_name] }
  }

  claim every each in result {
    if measure(drawing, each.0, source) returns outcome { identical(each.1, outcome) }
  }

  claim every each in result {
    if each.1 is :measured(measured) and measured.scale is :known(_) {
      if classify(drawing) returns found { found.has_bar() }
    }
  }

  // No pot has a scale while a measured pot has a bar of its own.
  claim if any each in result {
    each.1 is :measured(measured) and measured.scale is :known(_)
  } {
    every (name, outcome) in result {
      if outcome is :measured(_) and classify(drawing) returns found {
        not found.strokes.has(Finding { kind: :scale_bar, pot: name })
      }
    }
  }

  paper = Sheet(drawing)
  found = plate.find(paper) else return [(only_name, survey.measure(drawing, source))]
  found.pots.map((name, lines) => (name, measure_on(found, paper, lines, source)))
}

// What a stroke is, and on a plate, the name of its pot.
pub data Finding { kind: Kind, pot: Text? = none }

// `strokes` is in the file's order.
pub data Findings { strokes: List<Finding>, is_plate: Bool }

pub spec fn Findings.has_bar(self) -> Bool { @strokes.has(Finding { kind: :scale_bar }) }

// Whether a stroke of this pot is the rim line. A sheet that isn't a plate has only one pot.
pub spec fn Findings.has_rim_line_of(self, name: Text?) -> Bool {
  @strokes.has(Finding { kind: :rim_line, pot: if @is_plate { name } else { none } })
}

const stray = Finding { kind: :unknown }

// No line is in two pots, or in a pot and the bar.
fn record(edit findings: List<Finding>, line: Size, finding: Finding) {
  require line < findings.size and findings[line] == stray
  claim findings.size == (old findings).size
  claim every other: Finding {
    other == stray or findings.has(other) == (other == finding or (old findings).has(other))
  }

  findings[line] = finding
}

fn record_pot(edit findings: List<Finding>, name: Text, lines: [Size], kinds: [Kind]) {
  claim findings.size == (old findings).size
  claim every pot: Text, kind: Kind {
    findings.has(Finding { kind, pot })
      == ((old findings).has(Finding { kind, pot }) or (pot == name and kinds.has(kind)))
  }

  for at, kind in kinds {
    record(edit findings, lines[at], Finding { kind, pot: name })
  }
}

fn record_bar(edit findings: List<Finding>, lines: [Size]) {
  claim findings.size == (old findings).size
  claim lines.is_empty() or findings.has(Finding { kind: :scale_bar })
  claim every pot: Text, kind: Kind {
    findings.has(Finding { kind, pot }) == (old findings).has(Finding { kind, pot })
  }

  for line in lines { record(edit findings, line, Finding { kind: :scale_bar }) }
}

// Returns a finding for each of the sheet's lines.
fn classify_lines(found: Plate, paper: Sheet) -> List<Finding> {
  claim result.size == paper.lines.size
  claim if found.bar is not none { result.has(Finding { kind: :scale_bar }) }
  claim every pot, lines in found.pots {
    survey.classify(paper.part(lines)) returns _ and every kind: Kind {
      result.has(Finding { kind, pot }) == survey.classify(paper.part(lines)).has(kind)
    }
  }

  var findings = List.filled(paper.lines.size, stray)
  for name, lines in found.pots {
    // Only a pot's own turn can give it a stroke.
    invariant every pot, own in found.pots {
      if _rest.has(pot) {
        every kind: Kind { not findings.has(Finding { kind, pot }) }
      } else {
        survey.classify(paper.part(own)) returns _ and every kind: Kind {
          findings.has(Finding { kind, pot }) == survey.classify(paper.part(own)).has(kind)
        }
      }
    }

    record_pot(edit findings, name, lines, survey.classify(paper.part(lines)))
  }

  if found.bar is some(bar) { record_bar(edit findings, bar.lines) }

  findings
}

fn by_stroke(by_line: [Finding], paper: Sheet, drawing: Drawing) -> List<Finding> {
  proved require by_line.size == paper.lines.size
  proved require every line in paper.lines {
    any stroke in drawing.strokes { line == sheet.line_of(stroke) }
  }

  claim result.size == drawing.strokes.size
  claim every finding: Finding { result.has(finding) == by_line.has(finding) }

  drawing.strokes.map(stroke => by_line[paper.index_of(stroke)])
}

pub fn classify(drawing: Drawing) -> Findings {
  claim result.strokes.size == drawing.strokes.size
  claim if plate.find(Sheet(drawing)) returns none {
    if survey.classify(drawing) returns kinds {
      result.has_bar() == kinds.has(:scale_bar)
        and not result.is_plate
        and result.strokes.all(finding => finding.pot is none)
        and result.has_rim_line_of(none) == kinds.has(:rim_line)
    }
  }

  claim if plate.find(Sheet(drawing)) returns some(found) and found.bar is not none {
    result.has_bar()
  }

  claim if plate.find(Sheet(drawing)) returns some(found) {
    every pot, lines in found.pots {
      survey.classify(Sheet(drawing).part(lines)) returns _
        and result.has_rim_line_of(pot)
          == survey.classify(Sheet(drawing).part(lines)).has(:rim_line)
        and result.strokes.has(Finding { kind: :scale_bar, pot })
          == survey.classify(Sheet(drawing).part(lines)).has(:scale_bar)
    }
  }

  paper = Sheet(drawing)
  found = plate.find(paper) else return Findings {
    strokes: survey.classify(drawing).map(kind => Finding { kind }),
    is_plate: false,
  }

  Findings { strokes: by_stroke(classify_lines(found, paper), paper, drawing), is_plate: true }
}

pub proof fn redrawing_changes_no_pot(
  redrawn: Drawing,
  original: Drawing,
  shuffled: [Stroke],
  name: Text?,
  source: LengthSource,
) {
  require sheet.is_redrawing(redrawn, original, shuffled)
  claim if measure(original, name, source) returns before {
    if measure(redrawn, name, source) returns after { identical(after, before) }
  }

  sheet.redrawing_gives_same_sheet(redrawn, original, shuffled)
}

// Whatever gives the bar its length, the same pots are found under the same names, and each has the
// same refusal, or the same measurements in plotter units.
pub proof fn source_changes_only_scales(drawing: Drawing, source: LengthSource) {
  claim if measure_all(drawing, :label) returns before {
    if measure_all(drawing, source) returns after {
      after.size == before.size and every at in 0..after.size {
        after[at].0 == before[at].0 and is_same_but_for_scale(after[at].1, before[at].1)
      }
    }
  }
}

// A given scale serves just the pots that a given length serves, and by the same bar. If that's the
// bar's length at that scale, their figures come from the same ratio.
pub proof fn scale_serves_as_length_does(
  drawing: Drawing,
  name: Text?,
  scale: Reduction,
  length: Length,
) {
  claim if measure(drawing, name, :bar_length(length)) returns :measured(by_length) {
    if measure(drawing, name, :scale(scale)) returns outcome {
      outcome is :measured(by_scale) and match by_length.scale {
        :known(ratio) => by_scale.scale is :known(given)
          and given.bar_width == ratio.bar_width
          and (given.length == ratio.length)
            == (length == scale_bar.length_at(scale, ratio.bar_width))
        :no_bar | :no_length => by_scale.scale is :no_bar
      }
    }
  }
}
