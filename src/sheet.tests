test "order, direction and repeats leave no trace" (drawing: Drawing) {
  backward =
    drawing.strokes.reversed().map(stroke => Stroke { ..stroke, points: stroke.points.reversed() })
  labels = drawing.labels.reversed() + drawing.labels
  redrawn = Drawing { strokes: backward + drawing.strokes, labels }
  expect Sheet(redrawn) == Sheet(drawing)
}

test "each stroke is found on the sheet" (drawing: Drawing) {
  sheet = Sheet(drawing)
  for stroke in drawing.strokes {
    points = sheet.lines[sheet.index_of(stroke)].points
    expect points == stroke.points or points == stroke.points.reversed()
  }
}
