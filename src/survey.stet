// Works out what each stroke of a drawing is.
import ./center_line
import ./hatching
import ./marks { Mark }
import ./plot { Drawing }
import ./sheet { Sheet }

pub table Kind | title: Str {
  center_line  | "center line"
  hatching     | "hatching"
  unknown      | "unknown"
}

// What was found on a sheet. `kinds` has an entry for each of its lines.
type Survey { kinds: List<Kind>, unclaimed: List<Mark> }

// A line that's been claimed is hidden from the searches that follow.
fn Survey.claim_lines(edit self, lines: [Size], kind: Kind) {
  for line in lines { @kinds[line] = kind }
  @unclaimed.retain(mark => @kinds[mark.line] == :unknown)
}

fn Survey.new(paper: Sheet) -> Survey {
  var survey = Survey {
    kinds: List.filled(paper.lines.size, Kind.unknown),
    unclaimed: marks.without_frame(marks.of_lines(paper.lines)),
  }

  if center_line.find(survey.unclaimed) is some(center) {
    survey.claim_lines(center.lines, :center_line)
  }

  survey.claim_lines(hatching.find(survey.unclaimed).keys(), :hatching)
  survey
}

// Returns the kind of each stroke, in the file's order.
pub fn classify(drawing: Drawing) -> List<Kind> {
  claim result.size == drawing.strokes.size

  paper = Sheet(drawing)
  survey = Survey(paper)
  drawing.strokes.map(stroke => survey.kinds[paper.index_of(stroke)])
}
