// Helpers for writing small drawings in tests.
import ../center_line { CenterLine }
import ../floor
import ../geometry { Box }
import ../marks { Mark }
import ../plot { Label, Point, Stroke }
import ../reduction { Reduction }
import ../scale_bar { Length, LengthSource }
import ../scene { Scene }
import ../section { Section }
import ../sheet { Line }

// Reads points that are written as in "0,0 40,-5".
pub fn points(text: Str) -> List<Point> {
  text.words().map(word => {
    (x, some(y)) = word.cut(',') else panic("a point has a comma")
    Point { x: x.to_int() else panic("x is a number"), y: y.to_int() else panic("y is a number") }
  })
}

// A stroke that begins with "dashed" has a dashed line type.
pub fn stroke(text: Str) -> Stroke {
  Stroke { points: points(text.trim_prefix("dashed")), is_dashed: text.starts_with("dashed") }
}

// Reads a label that's written as in "40,-5 10cm".
pub fn label(text: Str) -> Label {
  (at, some(words)) = text.cut(' ') else panic("a label has a place and a text")
  Label { at: points(at)[0], text: copy words.bytes }
}

// What `--bar-length` gives for text such as "10cm".
pub fn bar_length(text: Str) -> LengthSource {
  :bar_length(Length.parse(text) else panic("that's a length"))
}

// What `--scale` gives for text such as "1:4".
pub fn scale(text: Str) -> LengthSource {
  :scale(Reduction.parse(text) else panic("that's a scale"))
}

pub fn moved(strokes: [Stroke], x: Int, y: Int) -> List<Stroke> {
  strokes.map(each => {
    Stroke { ..each, points: each.points.map(point => Point { x: point.x + x, y: point.y + y }) }
  })
}

// Each mark's `line` is its place in `strokes`.
pub fn marks_of(strokes: [Str]) -> List<Mark> {
  lines = strokes.map(stroke).map(each => Line { points: each.points, is_dashed: each.is_dashed })
  marks.of_lines(lines)
}

// Returns the section of a drawing that has these strokes and a center line at x = 0.
pub fn section_of(strokes: [Str]) -> Section? {
  center = CenterLine { x: 0, box: Box.around(points("0,-600 0,1400")), lines: [] }
  all = marks_of(strokes)
  floor.trace_below_ridges(Scene { all, unclaimed: all, center })
}
