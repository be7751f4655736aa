// Lays out generated pots on plates, and checks each against the same pot drawn alone.
import random
import ./catalog
import ./plot { Drawing }
import ./pots { Finding }
import ./scale_bar { Length }
import ./survey { Measurement, Outcome, Ratio, Scale }
import ./testing/plate_layouts { random_layout, random_pot_or_sherd }
import ./testing/sketch { box_around, stroke }

fn with_scale(outcome: Outcome, scale: Scale) -> Outcome {
  if outcome is :measured(found) { :measured(Measurement { ..found, scale }) } else { outcome }
}

test "a pot on a plate is measured as it is alone, with a scale just when there's one bar" {
  set_time_limit(120s)
  var rng = random.new(1)
  ratio = Ratio { bar_width: 1000, length: Length { micrometers: 100_000 }, source: :label }
  for _ in 0..300 {
    bar_count = rng.below(3)
    layout = random_layout(bar_count, edit rng)
    scale = if bar_count == 1 and not layout.has_own_bar {
      Scale.known(ratio)
    } else {
      Scale.no_bar
    }

    alone = layout.pots.map(((name, strokes)) => {
      (name, with_scale(survey.measure(Drawing { strokes }), scale))
    })

    expect pots.measure_all(layout.drawing(), source: :label) == alone
    (name, outcome) = alone[rng.below(alone.size)]
    expect pots.measure(layout.drawing(), name) == outcome
  }
}

test "a pot on a plate is classified as it is alone, and all else but a single bar is unknown" {
  set_time_limit(120s)
  var rng = random.new(2)
  for _ in 0..300 {
    bar_count = rng.below(3)
    layout = random_layout(bar_count, edit rng)
    in_pots = layout.pots.flat_map(((name, strokes)) => {
      survey.classify(Drawing { strokes }).map(kind => Finding { kind, pot: name })
    })

    var others = List.filled(layout.others.size, Finding { kind: :unknown })
    if bar_count == 1 and not layout.has_own_bar { others[0].kind = :scale_bar }
    expect pots.classify(layout.drawing()).strokes == in_pots + others
  }
}

test "without one bar, a plate's table has no figures, whatever the user says" {
  set_time_limit(120s)
  var rng = random.new(3)
  for _ in 0..100 {
    layout = random_layout(bar_count: 2 * rng.below(2), edit rng)
    rows = catalog.rows("in", layout.drawing(), sketch.bar_length("10cm"))
    expect catalog.rows("in", layout.drawing(), sketch.scale("1:4")) == rows
    expect rows.lines().size == layout.pots.size
    for row in rows.lines() { expect row.split('\t').list() is [_, _, "", "", "", "", _] }
  }
}

test "a given scale makes the same table as the bar's length at that scale" {
  set_time_limit(120s)
  var rng = random.new(7)
  for _ in 0..100 {
    var drawing = random_layout(bar_count: 1, edit rng).drawing()
    drawing.labels.retain(_ => rng.below(4) > 0)
    n = F64(10 + rng.below(9991)) / 100.0
    by_scale = catalog.rows("in", drawing, sketch.scale("1:{n.to_fixed(2)}"))

    // The bar is 25 mm long on the paper.
    expect by_scale == catalog.rows("in", drawing, sketch.bar_length("{(25.0 * n).to_fixed(2)}mm"))
  }
}

test "shuffling a plate's strokes and labels, and reversing the pen, leaves its table the same" {
  set_time_limit(120s)
  var rng = random.new(4)
  for _ in 0..150 {
    var drawing = random_layout(bar_count: 1, edit rng).drawing()
    drawing.labels.retain(_ => rng.below(4) > 0)
    before = catalog.rows("in", drawing, source: :label)
    rng.shuffle(edit drawing.strokes)
    rng.shuffle(edit drawing.labels)
    for edit stroke in drawing.strokes {
      if rng.below(2) == 0 { stroke.points = stroke.points.reversed() }
    }

    expect catalog.rows("in", drawing, source: :label) == before
  }
}

test "one pot with its bar isn't a plate, and keeps its answers" {
  set_time_limit(120s)
  var rng = random.new(5)
  for _ in 0..300 {
    pot = random_pot_or_sherd(edit rng)
    bar = ["0,0 1000,0", "0,0 0,50", "500,0 500,50", "1000,0 1000,50"][..].map(sketch.stroke)
    drawing = Drawing {
      strokes: pot + sketch.moved(bar, 0, box_around(pot).bottom - 100 - rng.below(200)),
    }

    expect pots.measure_all(drawing, source: :label) == [("u1", survey.measure(drawing))]
    expect pots.classify(drawing).strokes == survey.classify(drawing).map(kind => Finding { kind })
  }
}
