// What ends up on the paper, with no trace of the order or the direction that it was drawn in.
// Everything is measured from a Sheet, so neither can change a measurement.
import ./plot { Drawing, Label, Points, Stroke }

// A stroke, without its pen, and running from its lesser end.
pub data Line { points: Points, is_dashed: Bool = false }

pub Line is Ordered

// Both lists are sorted. A stroke or a label that was drawn several times is there once.
pub type Sheet { pub readonly lines: List<Line>, pub readonly labels: List<Label> }
  claim is_rising(@lines)

spec fn is_rising(lines: [Line]) -> Bool {
  every i in 0..lines.size {
    every j in 0..i { lines[j] < lines[i] }
  }
}

pub fn line_of(stroke: Stroke) -> Line {
  claim result.is_dashed == stroke.is_dashed

  backward = stroke.points.reversed()
  points = if backward < stroke.points { backward } else { stroke.points }
  Line { points, is_dashed: stroke.is_dashed }
}

proof fn rises_without_repeats(lines: [Line]) {
  require lines.sorted((a, b) => a < b), every i in 1..lines.size { lines[i] != lines[i - 1] }
  claim is_rising(lines)
}

fn without_repeats(take lines: List<Line>) -> List<Line> {
  proved require lines.sorted((a, b) => a < b)
  claim is_rising(result)
  claim every line in result { (old lines).has(line) }

  lines.dedup()
  proof rises_without_repeats(lines)
  lines
}

pub fn Sheet.new(drawing: Drawing) -> Sheet {
  claim every line in result.lines {
    any stroke in drawing.strokes { line == line_of(stroke) }
  }

  lines = drawing.strokes.map(line_of).sorted()
  var labels = drawing.labels.sorted()
  labels.dedup()
  Sheet { lines: without_repeats(lines), labels }
}

// Returns the index of the line that one of the drawing's strokes left.
pub fn Sheet.index_of(self, stroke: Stroke) -> Size {
  claim every at, line in @lines {
    if line == line_of(stroke) { result == at }
  }

  line = line_of(stroke)
  @lines.partition_point(other => other < line)
}

// Returns a drawing that has just these lines, and no labels.
pub fn Sheet.part(self, lines: [Size]) -> Drawing {
  claim result.strokes.size == lines.size and result.labels.is_empty()
  claim every at, stroke in result.strokes {
    stroke.points == @lines[lines[at]].points and stroke.is_dashed == @lines[lines[at]].is_dashed
  }

  Drawing {
    strokes: lines.map(at => Stroke { points: @lines[at].points, is_dashed: @lines[at].is_dashed }),
  }
}

spec fn is_same_either_way(a: Stroke, b: Stroke) -> Bool {
  a.is_dashed == b.is_dashed and (a.points == b.points or a.points == b.points.reversed())
}

// Whether `redrawn` has the strokes of `original` in the order of `shuffled`, each in either
// direction and with any pen, and the same labels in any order.
pub spec fn is_redrawing(redrawn: Drawing, original: Drawing, shuffled: [Stroke]) -> Bool {
  is_permutation(shuffled, original.strokes)
    and redrawn.strokes.size == shuffled.size
    and (every i in 0..shuffled.size { is_same_either_way(redrawn.strokes[i], shuffled[i]) })
    and is_permutation(redrawn.labels, original.labels)
}

proof fn lines_sort_alike(a: [Line], b: [Line]) {
  require is_permutation(a, b)
  claim identical(a.sorted(), b.sorted())

  permutation_sorted(a.sorted(), b.sorted(), (x, y) => x < y)
}

proof fn labels_sort_alike(a: [Label], b: [Label]) {
  require is_permutation(a, b)
  claim identical(a.sorted(), b.sorted())
}

pub proof fn redrawing_gives_same_sheet(redrawn: Drawing, original: Drawing, shuffled: [Stroke]) {
  require is_redrawing(redrawn, original, shuffled)
  claim identical(Sheet(redrawn), Sheet(original))
  prove every i in 0..shuffled.size { identical(line_of(redrawn.strokes[i]), line_of(shuffled[i])) }

  prove identical(redrawn.strokes.map(line_of), shuffled.map(line_of))

  permutation_map(shuffled, original.strokes, line_of)
  lines_sort_alike(redrawn.strokes.map(line_of), original.strokes.map(line_of))
  labels_sort_alike(redrawn.labels, original.labels)
}
