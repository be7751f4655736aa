// The order and the direction of drawing never change an answer.
import random
import server/scenarios
import ./catalog
import ./survey
import ./testing/command { measure_output }
import ./testing/curved_pots { Style }
import ./testing/files { bowl_section_in_pieces, center_stroke, with_scale }
import ./testing/plate_layouts { random_layout }

test "order, direction and repeats leave no trace" (drawing: Drawing) {
  backward =
    drawing.strokes.reversed().map(stroke => Stroke { ..stroke, points: stroke.points.reversed() })
  labels = drawing.labels.reversed() + drawing.labels
  redrawn = Drawing { strokes: backward + drawing.strokes, labels }
  expect Sheet(redrawn) == Sheet(drawing)
}

test "each stroke is found on the sheet" (drawing: Drawing) {
  sheet = Sheet(drawing)
  for stroke in drawing.strokes {
    points = sheet.lines[sheet.index_of(stroke)].points
    expect points == stroke.points or points == stroke.points.reversed()
  }
}

test "shuffling and reversing a pot's strokes changes nothing" (style: Style, seed: u8) {
  drawing = curved_pots.draw(style).0
  var rng = random.new(seed), order = List.filled_by(drawing.strokes.size, index => index)
  rng.shuffle(edit order)
  strokes = order.map(index => {
    stroke = drawing.strokes[index]
    if rng.below(2) == 0 { stroke } else { Stroke { ..stroke, points: stroke.points.reversed() } }
  })

  redrawn = Drawing { ..drawing, strokes }
  kinds = survey.classify(drawing)
  expect survey.measure(redrawn) == survey.measure(drawing)
  expect survey.classify(redrawn) == order.map(index => kinds[index])
}

test "shuffling a plate's strokes and labels, and reversing the pen, leaves its table the same" {
  set_time_limit(120s)
  var rng = random.new(4)
  for _ in 0..150 {
    var drawing = random_layout(bar_count: 1, edit rng).drawing()
    drawing.labels.retain(_ => rng.below(4) > 0)
    before = catalog.rows("in", drawing, source: :label)
    rng.shuffle(edit drawing.strokes)
    rng.shuffle(edit drawing.labels)
    for edit stroke in drawing.strokes {
      if rng.below(2) == 0 { stroke.points = stroke.points.reversed() }
    }

    expect catalog.rows("in", drawing, source: :label) == before
  }
}

test "a drawing that's plotted twice keeps its scale" with scenarios {
  file = with_scale(center_stroke + bowl_section_in_pieces)
  expect measure_output("", file + file).contains("Capacity         867.9 mL\n")
}
