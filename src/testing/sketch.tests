// Helpers for writing small drawings in tests, and for measuring them.
import ../center_line { CenterLine }
import ../floor
import ../geometry { Box }
import ../marks { Mark }
import ../plot { Drawing, Label, Point, Stroke }
import ../reduction { Reduction }
import ../scale_bar { Length, LengthSource }
import ../scene { Scene }
import ../section { Section }
import ../sheet { Line }
import ../spin { Vessel }
import ../survey { Measurement, Ratio }

// The section of a bowl that's 20 mm high on the paper, in one stroke and in three.
pub const bowl = "0,60 400,60 800,800 860,800 440,0 0,0"
pub const bowl_in_pieces = ["0,60 400,60", "400,60 800,800 860,800 440,0", "0,0 440,0"]

// A scale bar that's 25 mm long, with a tick at each end.
pub const comb = "0,50 0,0 1000,0 1000,50"

// Reads points that are written as in "0,0 40,-5".
pub fn points(text: Str) -> List<Point> {
  text.words().map(word => {
    (x, some(y)) = word.cut(',') else panic("a point has a comma")
    Point { x: x.to_int() else panic("x is a number"), y: y.to_int() else panic("y is a number") }
  })
}

// A stroke that begins with "dashed" has a dashed line type.
pub fn stroke(text: Str) -> Stroke {
  Stroke { points: points(text.trim_prefix("dashed")), is_dashed: text.starts_with("dashed") }
}

pub fn strokes_of<T: Shown>(texts: [T]) -> List<Stroke> { texts.map(text => stroke("{text}")) }

const tall_center_line = "0,-100 0,1300"

// Returns these strokes, and then a center line.
pub fn centered(texts: [Str], center_line: Str = tall_center_line) -> List<Stroke> {
  strokes_of(texts) + [stroke(center_line)]
}

// Reads a label that's written as in "40,-5 10cm".
pub fn label(text: Str) -> Label {
  (at, some(words)) = text.cut(' ') else panic("a label has a place and a text")
  Label { at: points(at)[0], text: copy words.bytes }
}

// What `--bar-length` gives for text such as "10cm".
pub fn bar_length(text: Str) -> LengthSource {
  :bar_length(Length.parse(text) else panic("that's a length"))
}

// What `--scale` gives for text such as "1:4".
pub fn scale(text: Str) -> LengthSource {
  :scale(Reduction.parse(text) else panic("that's a scale"))
}

pub fn moved(strokes: [Stroke], x: Int, y: Int) -> List<Stroke> {
  strokes.map(each => {
    Stroke { ..each, points: each.points.map(point => Point { x: point.x + x, y: point.y + y }) }
  })
}

pub fn box_around(strokes: [Stroke]) -> Box {
  Box.around(strokes.flat_map(stroke => stroke.points))
}

pub fn rounded(number: F64) -> Int { number.round().to_int() else panic("it's on the paper") }

// Each mark's `line` is its place in `strokes`.
pub fn marks_of(strokes: [Str]) -> List<Mark> {
  lines = strokes.map(stroke).map(each => Line { points: each.points, is_dashed: each.is_dashed })
  marks.of_lines(lines)
}

// Returns the section of a drawing that has these strokes and a center line at x = 0.
pub fn section_of(strokes: [Str]) -> Section? {
  center = CenterLine { x: 0, box: Box.around(points("0,-600 0,1400")), lines: [] }
  all = marks_of(strokes)
  floor.trace_below_ridges(Scene { all, unclaimed: all, center })
}

// Returns the height of the floor, in a drawing that has a center line at x = 0.
pub fn floor_of(strokes: [Str]) -> Int? { section_of(strokes)?.floor().y }

// Returns the points of the inner wall, in a drawing that has a center line at x = 0. A ~ comes
// before the end of each dashed step.
pub fn inner_wall(strokes: [Str]) -> Text? {
  cut = try section_of(strokes)
  var text = "{cut.inner[0].from.x},{cut.inner[0].from.y}"
  for step in cut.inner {
    text.add(" {if step.is_dashed { "~" } else { "" }}{step.to.x},{step.to.y}")
  }

  text
}

// Returns none if the pot is refused.
pub fn measurement_of(
  strokes: [Stroke],
  labels: [Label] = [],
  source: LengthSource = :label,
) -> Measurement? {
  if survey.measure(Drawing { strokes, labels }, source) is :measured(found) { found } else { none }
}

pub fn vessel_of(strokes: [Stroke]) -> Vessel? { measurement_of(strokes)?.vessel }

// Checks that some more strokes are unknown, and change nothing about a pot's figures.
pub fn expect_ignored<T: Shown>(more: [T], pot: [T], center_line: Str = tall_center_line) {
  plain = strokes_of(pot) + [stroke(center_line)]
  strokes = strokes_of(more) + plain
  expect vessel_of(plain) is not none and vessel_of(strokes) == vessel_of(plain)
  expect survey.classify(Drawing { strokes })[..more.size].all(kind => kind == :unknown)
}

// Returns the scale that the bowl gets from these strokes and labels.
pub fn ratio_from(bar: [Text], labels: [Label], source: LengthSource = :label) -> Ratio? {
  strokes = centered(bowl_in_pieces, "0,-100 0,900") + strokes_of(bar)
  found = measurement_of(strokes, labels, source) else panic("the bowl is whole")
  if found.scale is :known(ratio) { ratio } else { none }
}
