// The text that the commands print.
import ./plot { Drawing }
import ./survey

// A table with tabs between its columns, and a row for each stroke.
pub fn strokes(drawing: Drawing) -> Text {
  var text = "stroke\tkind\tfrom\tto\n"
  for index, kind in survey.classify(drawing) {
    points = drawing.strokes[index].points
    (from, to) = (points[0], points[points.size - 1])
    text.add("{index + 1}\t{kind.title}\t{from.x},{from.y}\t{to.x},{to.y}\n")
  }

  text
}
