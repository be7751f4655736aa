// Lays out generated pots on plates, and checks each against the same pot drawn alone.
import random
import ./catalog
import ./clusters
import ./geometry { Box }
import ./marks
import ./plot { Drawing, Label, Stroke }
import ./pots { Finding }
import ./scale_bar { Length }
import ./sheet
import ./survey { Measurement, Outcome, Ratio, Scale }
import ./testing/curved_pots
import ./testing/drawn_letters
import ./testing/shallow_dishes
import ./testing/sketch { box_around }
import ./testing/straight_pots

// Returns a pot or a sherd, without a scale bar.
fn random_pot(edit rng: random.Rng) -> List<Stroke> {
  match rng.below(4) {
    0 => {
      (drawing, meant) = curved_pots.draw(curved_pots.random_style(edit rng))
      drawing.strokes[..meant.size - meant.count(kind => kind == :scale_bar)]
    }
    1 => shallow_dishes.random_dish(edit rng).drawing().strokes
    else => {
      pot = straight_pots.random_pot(edit rng)
      pot.drawing().strokes + pot.random_ridges(edit rng)
    }
  }
}

fn is_exactly_rectilinear(stroke: Stroke) -> Bool {
  every at in 1..stroke.points.size {
    stroke.points[at].x == stroke.points[at - 1].x or stroke.points[at].y == stroke.points[at - 1].y
  }
}

// A beaker's sherd may be all level and upright lines, but for a slant that passes for lettering.
// It's then no more a pot than a title block.
fn counts_as_pot(strokes: [Stroke]) -> Bool {
  strokes.any(
    stroke => not is_exactly_rectilinear(stroke) and not drawn_letters.is_lettering(stroke, strokes)
  ) or survey.measure(Drawing { strokes }) is :measured(_)
}

// Returns a bar with ticks, a plain box, two bars or part of one, within 3 mm below a pot.
fn bar_below(pot: Box, edit rng: random.Rng) -> List<Stroke> {
  comb = "0,0 0,-50 500,-50 500,0"
  bar = match rng.below(4) {
    0 => [comb][..]
    1 => ["0,0 0,-50 500,-50 500,0 0,0"]
    2 => [comb, "600,0 600,-50 1000,-50 1000,0"]
    else => [comb, "520,-50 900,-50"]
  }

  sketch.moved(bar.map(sketch.stroke), pot.left, pot.bottom - 40 - rng.below(81))
}

// `pots` has each pot's name and strokes, and `others` has the strokes that are in no pot.
// `has_own_bar` is whether a pot that can be measured has one.
type Layout {
  pots: List<(Text, List<Stroke>)>,
  others: List<Stroke>,
  labels: List<Label>,
  has_own_bar: Bool = false,
}

fn Layout.drawing(self) -> Drawing {
  Drawing { strokes: @pots.flat_map(pot => pot.1) + @others, labels: @labels }
}

// Now and then a word can be measured, and is then a pot with no number.
fn Layout.add_title(edit self, title: [Stroke]) {
  numbered = @pots.size
  for word in clusters.of(marks.of_lines(title.map(sheet.line_of))) {
    strokes = word.map(mark => title[mark.line])
    if box_around(strokes).width() >= 400 and counts_as_pot(strokes) {
      @pots.push(("u{@pots.size - numbered + 1}", strokes))
    } else {
      @others += strokes
    }
  }
}

// Sets two to six pots in rows, which are often as close as they may be. The bars come first among
// the other strokes, and the first is labeled 10 cm, with a pot's number close enough to be read.
// Some pots have a bar of their own, and half of the plates have drawn lettering.
fn random_layout(bar_count: Int, edit rng: random.Rng) -> Layout {
  var layout = Layout { pots: [], others: [], labels: [] }
  var left = 0, bottom = 0, top = 0, number = 0
  for n in 0..bar_count {
    layout.others += sketch.moved([sketch.stroke("0,50 0,0 1000,0 1000,50")], 2000 * n, -300)
  }

  pot_count = 2 + rng.below(5)
  while layout.pots.size < pot_count {
    gap = 121 + rng.below(2) * rng.below(600)
    if left > 0 and rng.below(3) == 0 {
      left = 0
      bottom = top + gap
    }

    var pot = random_pot(edit rng)
    has_bar = rng.below(8) == 0 and counts_as_pot(pot)
    if has_bar { pot += bar_below(box_around(pot), edit rng) }
    box = box_around(pot)
    placed = sketch.moved(pot, left - box.left, bottom - box.bottom)
    if counts_as_pot(pot) {
      number += 1 + rng.below(8)
      layout.pots.push(("{number}", placed))
      drop = rng.below(60)
      layout.labels.push(sketch.label("{left + 100},{bottom - drop} {number}"))
      if has_bar {
        layout.labels.push(sketch.label("{left + 200},{bottom + 300} 10cm"))

        // A plain box with the pot's number on its edge is a caption.
        is_caption = drop == 0 and pot.last()?.points.size == 5
        if not is_caption and survey.measure(Drawing { strokes: pot }) is :measured(_) {
          layout.has_own_bar = true
        }
      }
    } else {
      layout.others += placed
    }

    left += box.width() + gap
    top = max(top, bottom + box.height())
  }

  layout.labels.push(sketch.label("400,-450 10cm"))
  layout.others.push(sketch.stroke("-600,0 -300,{top}"))
  if rng.below(2) == 0 {
    for n in 0..bar_count {
      layout.others += sketch.moved(drawn_letters.numerals(edit rng), 2000 * n, -300)
    }

    layout.add_title(sketch.moved(drawn_letters.title(edit rng), rng.below(3000), -1200))
  }

  if rng.below(2) == 0 {
    all = box_around(layout.drawing().strokes).grown(50, 50)
    (x, y, right, high) = (all.left, all.bottom, all.right, all.top)
    layout.others.push(sketch.stroke("{x},{y} {right},{y} {right},{high} {x},{high} {x},{y}"))
  }

  layout
}

fn with_scale(outcome: Outcome, scale: Scale) -> Outcome {
  if outcome is :measured(found) { :measured(Measurement { ..found, scale }) } else { outcome }
}

test "a pot on a plate is measured as it is alone, with a scale just when there's one bar" {
  set_time_limit(120s)
  var rng = random.new(1)
  ratio = Ratio { bar_width: 1000, length: Length { micrometers: 100_000 }, source: :label }
  for _ in 0..300 {
    bar_count = rng.below(3)
    layout = random_layout(bar_count, edit rng)
    scale = if bar_count == 1 and not layout.has_own_bar {
      Scale.known(ratio)
    } else {
      Scale.no_bar
    }

    alone = layout.pots.map(((name, strokes)) => {
      (name, with_scale(survey.measure(Drawing { strokes }), scale))
    })

    expect pots.measure_all(layout.drawing(), source: :label) == alone
    (name, outcome) = alone[rng.below(alone.size)]
    expect pots.measure(layout.drawing(), name) == outcome
  }
}

test "a pot on a plate is classified as it is alone, and all else but a single bar is unknown" {
  set_time_limit(120s)
  var rng = random.new(2)
  for _ in 0..300 {
    bar_count = rng.below(3)
    layout = random_layout(bar_count, edit rng)
    in_pots = layout.pots.flat_map(((name, strokes)) => {
      survey.classify(Drawing { strokes }).map(kind => Finding { kind, pot: name })
    })

    var others = List.filled(layout.others.size, Finding { kind: :unknown })
    if bar_count == 1 and not layout.has_own_bar { others[0].kind = :scale_bar }
    expect pots.classify(layout.drawing()).strokes == in_pots + others
  }
}

test "without one bar, a plate's table has no figures, whatever the user says" {
  set_time_limit(120s)
  var rng = random.new(3)
  for _ in 0..100 {
    layout = random_layout(bar_count: 2 * rng.below(2), edit rng)
    rows = catalog.rows("in", layout.drawing(), sketch.bar_length("10cm"))
    expect catalog.rows("in", layout.drawing(), sketch.scale("1:4")) == rows
    expect rows.lines().size == layout.pots.size
    for row in rows.lines() { expect row.split('\t').list() is [_, _, "", "", "", "", _] }
  }
}

test "a given scale makes the same table as the bar's length at that scale" {
  set_time_limit(120s)
  var rng = random.new(7)
  for _ in 0..100 {
    var drawing = random_layout(bar_count: 1, edit rng).drawing()
    drawing.labels.retain(_ => rng.below(4) > 0)
    n = F64(10 + rng.below(9991)) / 100.0
    by_scale = catalog.rows("in", drawing, sketch.scale("1:{n.to_fixed(2)}"))

    // The bar is 25 mm long on the paper.
    expect by_scale == catalog.rows("in", drawing, sketch.bar_length("{(25.0 * n).to_fixed(2)}mm"))
  }
}

test "shuffling a plate's strokes and labels, and reversing the pen, leaves its table the same" {
  set_time_limit(120s)
  var rng = random.new(4)
  for _ in 0..150 {
    var drawing = random_layout(bar_count: 1, edit rng).drawing()
    drawing.labels.retain(_ => rng.below(4) > 0)
    before = catalog.rows("in", drawing, source: :label)
    rng.shuffle(edit drawing.strokes)
    rng.shuffle(edit drawing.labels)
    for edit stroke in drawing.strokes {
      if rng.below(2) == 0 { stroke.points = stroke.points.reversed() }
    }

    expect catalog.rows("in", drawing, source: :label) == before
  }
}

test "one pot with its bar isn't a plate, and keeps its answers" {
  set_time_limit(120s)
  var rng = random.new(5)
  for _ in 0..300 {
    pot = random_pot(edit rng)
    bar = ["0,0 1000,0", "0,0 0,50", "500,0 500,50", "1000,0 1000,50"][..].map(sketch.stroke)
    drawing = Drawing {
      strokes: pot + sketch.moved(bar, 0, box_around(pot).bottom - 100 - rng.below(200)),
    }

    expect pots.measure_all(drawing, source: :label) == [("u1", survey.measure(drawing))]
    expect pots.classify(drawing).strokes == survey.classify(drawing).map(kind => Finding { kind })
  }
}

test "one pot with drawn numerals, captions and title blocks isn't a plate either" {
  set_time_limit(120s)
  var rng = random.new(6)
  given = sketch.bar_length("10cm")
  for _ in 0..300 {
    pot = random_pot(edit rng)
    var below = ["0,0 1000,0", "0,0 0,50", "500,0 500,180", "1000,0 1000,50"][..].map(sketch.stroke)
    if rng.below(3) > 0 { below += drawn_letters.numerals(edit rng) }
    for n in 0..rng.below(3) {
      below += sketch.moved(drawn_letters.title(edit rng), 0, -900 - 600 * n)
    }

    drawing = Drawing { strokes: pot + sketch.moved(below, 0, box_around(pot).bottom - 400) }
    expect pots.measure_all(drawing, given) == [("u1", survey.measure(drawing, given))]
    expect pots.classify(drawing).strokes == survey.classify(drawing).map(kind => Finding { kind })
  }
}
