// Works out what each stroke of a drawing is.
import ./center_line
import ./hatching
import ./marks { Mark }
import ./plot { Drawing }
import ./section { Section }
import ./sheet { Sheet }

pub table Kind | title: Str {
  inner_wall   | "inner wall"
  outer_wall   | "outer wall"
  both_walls   | "inner and outer wall"
  center_line  | "center line"
  hatching     | "hatching"
  unknown      | "unknown"
}

// What was found on a sheet. `kinds` has an entry for each of its lines.
type Survey { kinds: List<Kind>, unclaimed: List<Mark> }

// A line that's been claimed is hidden from the searches that follow.
fn Survey.claim_lines(edit self, lines: [Size], kind: Kind) {
  for line in lines { @kinds[line] = kind }
  @unclaimed.retain(mark => @kinds[mark.line] == :unknown)
}

fn Survey.claim_section(edit self, found: Section) {
  inner = Set.of(found.inner.filter_map(step => step.line))
  outer = Set.of(found.outer.filter_map(step => step.line))
  @claim_lines(inner.difference(outer).keys(), :inner_wall)
  @claim_lines(outer.difference(inner).keys(), :outer_wall)
  @claim_lines(inner.intersection(outer).keys(), :both_walls)
}

fn Survey.new(paper: Sheet) -> Survey {
  var survey = Survey {
    kinds: List.filled(paper.lines.size, Kind.unknown),
    unclaimed: marks.without_frame(marks.of_lines(paper.lines)),
  }

  survey.claim_lines(hatching.find(survey.unclaimed).keys(), :hatching)
  center = center_line.find(survey.unclaimed) else return survey
  survey.claim_lines(center.lines, :center_line)
  if section.find(survey.unclaimed, center) is some(found) { survey.claim_section(found) }
  survey
}

// Returns the kind of each stroke, in the file's order.
pub fn classify(drawing: Drawing) -> List<Kind> {
  claim result.size == drawing.strokes.size

  paper = Sheet(drawing)
  survey = Survey(paper)
  drawing.strokes.map(stroke => survey.kinds[paper.index_of(stroke)])
}
