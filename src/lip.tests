// The rim is the inner edge of a flat lip, or else the top of the wall, whatever its slope.
import math { pi }
import random
import server/scenarios
import ./plot { Drawing, Stroke }
import ./testing/command { expect_catalog }
import ./testing/files { center_stroke, unlabeled_bar }
import ./testing/sketch { inner_wall, rounded, vessel_of }

// A `flaring` wall levels out as it gets to its top, and a `wavy` one starts level too.
type Curve = straight | cupped | flaring | wavy

// How much of its rise a wall has made, that share of the way out.
fn Curve.rise(self, share: F64) -> F64 {
  match self {
    :straight => share
    :cupped => share * share
    :flaring => 1.0 - (1.0 - share).powi(2)
    :wavy => (1.0 - (pi * share).cos()) / 2.0
  }
}

// Returns the points after `from`, about `step` apart.
fn drawn(curve: Curve, from: Point, run: Int, rise: Int, step: Int) -> List<Point> {
  count = max(run, rise).ceil_div(step)
  List.filled_by(count, n => {
    x = run * (n + 1) / count
    y = rounded(curve.rise(F64(x) / F64(run)) * F64(rise))
    Point { x: from.x + x, y: from.y + y }
  })
}

const floor_edge = Point { x: 300, y: 0 }

// Returns the rim of a pot that has this wall above its floor.
fn rim_of(wall: [Point], is_mirrored: Bool) -> Point? {
  top = wall[wall.size - 1]
  outside = sketch.points("{top.x},{top.y - 60} {top.x},-100 0,-100")
  sign = if is_mirrored { -1 } else { 1 }
  points = ([Point { x: 0, y: 0 }, floor_edge] + wall + outside).map(point => Point {
    x: sign * point.x,
    y: point.y,
  })

  vessel = try vessel_of([sketch.stroke("0,-200 0,{top.y + 100}"), Stroke { points }])
  Point { x: vessel.rim_width / 2, y: vessel.depth }
}

// Returns a wall's run and rise. Half of them rise by less than 1 in 3, down to 1 in 20.
fn random_slope(edit rng: random.Rng) -> (Int, Int) {
  run = 600 + rng.below(1400)
  (
    run,
    if rng.below(2) == 0 { run * (50 + rng.below(283)) / 1000 } else { run / 3 + rng.below(2000) },
  )
}

test "however shallow the wall, the rim is the inner edge of a flat lip" {
  set_time_limit(120s)
  var rng = random.new(1)
  for _ in 0..3000 {
    (run, rise) = random_slope(edit rng)
    step = if rng.below(2) == 0 { 9999 } else { 15 + rng.below(150) }
    wall = drawn([Curve.straight, :cupped][rng.below(2)], floor_edge, run, rise, step)
    (edge, width) = (wall[wall.size - 1], 40 + rng.below(if rng.below(2) == 0 { 80 } else { 600 }))

    // The corner is plain, since the slope falls to a third or less, and by at least 1 in 20.
    in_line = width * rise / run
    most = min(min(12, width / 10), min(in_line / 3, max(in_line - width.ceil_div(20), 0)))
    lip = drawn(:straight, edge, width, rng.below(most + 1), step)
    rim = rim_of(wall + lip, is_mirrored: rng.below(2) == 0)
    expect (if rim == edge { none } else { some((run, rise, step, lip, rim)) }) is none
  }
}

test "a wall that runs straight or curves smoothly to its top has its rim there" {
  set_time_limit(120s)
  var rng = random.new(2)
  for _ in 0..3000 {
    (run, rise) = random_slope(edit rng)

    // On a dish that's under 2 mm deep, much of any curve is within a pen's width of the top.
    if rise < 80 { continue }
    (curve, step) = (Curve.all[rng.below(Curve.all.size)], 15 + rng.below(100))
    wall = drawn(curve, floor_edge, run, rise, step)
    top = wall.first_where(point => point.y == rise) else panic("it gets to its top")
    rim = rim_of(wall, is_mirrored: rng.below(2) == 0)
    expect (if rim == top { none } else { some((curve, run, rise, step, rim)) }) is none
  }
}

test "a lip isn't flat if it's under 1 mm wide, or rises by over 0.3 mm or over 1 in 10" {
  edge = Point { x: 1000, y: each(200, 800) }
  for width in [39, 40, 60, 119, 120, 400] {
    for rise in 1..=14 {
      crest = Point { x: edge.x + width, y: edge.y + rise }
      is_flat = width >= 40 and rise <= 12 and 10 * rise <= width
      expect (crest, rim_of([edge, crest], is_mirrored: false))
        == (crest, some(if is_flat { edge } else { crest }))
    }
  }
}

test "a rounded lip has its rim at the top, and so does one that's dead level from there on" {
  (radius, level) = (each(20, 50, 100, 150, 200, 400), each(0, 200))
  for count in 4..40 {
    arc = List.filled_by(count + 1, n => {
      angle = pi / 2.0 * F64(n) / F64(count)
      (x, y) = (F64(radius) * (1.0 - angle.cos()), F64(radius) * angle.sin())
      Point { x: 300 + rounded(x), y: 600 + rounded(y) }
    })

    top = arc.first_where(point => point.y == 600 + radius) else panic("it gets to its top")
    wall = arc + [Point { x: 310 + radius + level, y: top.y }]
    expect (count, rim_of(wall, is_mirrored: false)) == (count, some(top))
  }
}

test "a flat lip's inner edge is the rim, though its outer edge is a hair higher" {
  expect inner_wall(["0,60 400,60 700,800 1100,801 1100,760 750,760 440,0 0,0"])
    == "0,60 400,60 700,800"
}

test "a shaky flat lip has its rim at the inner edge" {
  var rng = random.new(8)
  for _ in 0..1000 {
    (edge, pieces) = (400 + rng.below(800), 1 + rng.below(6))
    width = 60 * pieces + rng.below(200)
    lip = List.filled_by(pieces, n => "{edge + width * (n + 1) / pieces},{797 + rng.below(7)}")
    wall = "0,60 400,60 {edge},800 {lip.join(" ")} {edge + width},750 {edge + 60},750 460,0 0,0"
    drawing = Drawing { strokes: [sketch.stroke("0,-100 0,900"), sketch.stroke(wall)] }
    rim_width = vessel_of(drawing.strokes)?.rim_width
    expect (if rim_width == 2 * edge { none } else { some((wall, rim_width)) }) is none
  }
}

// A shallow dish, whose wall rises 2 in 7 to a corner at 1000,260.
fn lipped_dish(lip_rise: Int) -> Text {
  """
    {center_stroke}{unlabeled_bar}PU-1300,260;PD1000,260;
    PU0,60;PD300,60,1000,260,1300,{260 + lip_rise},1300,200,1010,200,310,0,0,0;
    """
}

test "a shallow dish's flat lip isn't counted in its rim width" with scenarios {
  file = lipped_dish(lip_rise: each(0, 1, 12))
  expect_catalog("in", "--scale 1:4", file, "in\tu1\t20.0\t2.0\t291.1\t0.0\t\n")
}

test "a shallow wall that runs straight to its top has its rim there" with scenarios {
  file = """
    {center_stroke}{unlabeled_bar}PU-1300,260;PD1300,260;
    PU0,60;PD300,60,1200,240,1250,250,1300,260,1300,200,310,0,0,0;
    """
  expect_catalog("in", "--scale 1:4", file, "in\tu1\t26.0\t2.0\t454.5\t0.0\t\n")
}
