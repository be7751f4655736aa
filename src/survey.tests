// Every stroke gets one kind, and whole pots are measured as they were drawn.
import random
import server/scenarios { CommandResult }
import ./geometry { Box, closest_on, distance }
import ./plot { Point }
import ./testing/command { expect_result }
import ./testing/curved_pots { Style }
import ./testing/files { center_stroke, rim_stroke, with_scale }
import ./testing/shallow_dishes
import ./testing/sketch { measurement_of, stroke, vessel_of }

// Checks the kind that each stroke is given.
fn expect_kinds(strokes: [(Kind, Str)]) {
  drawing = Drawing { strokes: strokes.map(each => sketch.stroke(each.1)) }
  expect classify(drawing) == strokes.map(each => each.0)
}

test "the section's strokes are told apart" {
  expect_kinds([
    (:center_line, "0,-150 0,1000"),
    (:inner_wall, "0,60 500,60 700,500"),
    (:both_walls, "700,500 900,1000 760,500"),
    (:outer_wall, "760,500 560,0 560,-150 500,-150 480,0 0,0"),
    (:unknown, "0,-150 500,-150"),
    (:unknown, "700,500 760,500"),
    (:outline, "-900,1000 -765,500 -560,0"),
    (:rim_line, "-900,1000 900,1000"),
    (:unknown, "0,500 -760,500"),
    (:unknown, "0,0 -760,500"),
  ])
}

test "any drawing's strokes each get one kind" (drawing: Drawing) {
  expect classify(drawing).size == drawing.strokes.size
}

test "a section is found though none of its strokes quite meet" {
  expect_kinds([
    (:center_line, "0,0 0,1000"),
    (:inner_wall, "7,60 500,60 700,500"),
    (:inner_wall, "704,495 800,750 900,1000"),
    (:outer_wall, "905,996 960,990 560,0 -6,0"),
    (:unknown, "792,751 866,750"),
  ])
}

test "classify has a row for each stroke, even a repeated one" with scenarios {
  file =
    "PU0,0;PD0,900;PU9,9;PD;PU0,900;PD0,0;PU100,0;PD180,80;PU100,50;PD180,130;PU100,100;PD180,180;"
  stdout = """
    stroke\tkind\tfrom\tto
    1\tcenter line\t0,0\t0,900
    2\tunknown\t9,9\t9,9
    3\tcenter line\t0,900\t0,0
    4\thatching\t100,0\t180,80
    5\thatching\t100,50\t180,130
    6\thatching\t100,100\t180,180

    """
  expect_result("classify in", file, CommandResult { stdout })
}

test "classify tells the walls, the outline and the hatching apart" with scenarios {
  file = with_scale("""
    {center_stroke}{rim_stroke}
    PU0,60;PD400,60,800,800;PU800,800;PD860,800,440,0,0,0;
    PU-860,800;PD-440,0,0,0;
    PU100,0;PD160,60;PU180,0;PD240,60;PU260,0;PD320,60;
    PU600,370;PD;
    """)
  stdout = """
    stroke\tkind\tfrom\tto
    1\tcenter line\t0,-100\t0,900
    2\trim line\t-860,800\t800,800
    3\tinner wall\t0,60\t800,800
    4\touter wall\t800,800\t0,0
    5\toutline\t-860,800\t0,0
    6\thatching\t100,0\t160,60
    7\thatching\t180,0\t240,60
    8\thatching\t260,0\t320,60
    9\tunknown\t600,370\t600,370
    10\tscale bar\t0,-450\t1000,-450

    """
  expect_result("classify in", file, CommandResult { stdout })
}

// Whether a stroke lies within a pen's width of one that was meant as something else.
fn is_overdrawn(drawing: Drawing, meant: [Kind], index: Size) -> Bool {
  for other, stroke in drawing.strokes {
    ink = stroke.points
    is_covered = drawing.strokes[index].points.all(point => {
      any at in 1..ink.size {
        distance(point, closest_on(ink[at - 1], ink[at], point)) <= F64(touch)
      }
    })

    if is_covered and meant[other] != meant[index] { return true }
  }

  false
}

// Returns a stroke that was taken for something else. A speck has no direction, and hatching that
// runs between two joints may be a sherd's edge, so those may be unknown.
fn wrong_kind(style: Style) -> Text? {
  (drawing, meant) = curved_pots.draw(style)
  for index, kind in classify(drawing) {
    box = Box.around(drawing.strokes[index].points)
    is_doubtful = meant[index] == :hatching or max(box.width(), box.height()) <= 2 * touch
    if kind == meant[index] or (kind == :unknown and is_doubtful) { continue }
    if not is_overdrawn(drawing, meant, index) { return "{meant[index].title} as {kind.title}" }
  }

  none
}

// Recognition goes by rules of thumb, so this is a fixed sample.
test "drawn pots are measured and classified as they were drawn" {
  set_time_limit(120s)
  var rng = random.new(1)
  for _ in 0..1500 {
    style = curved_pots.random_style(edit rng)
    expect (curved_pots.wrong_measurement(style) else wrong_kind(style)).map(why => (why, style))
      is none
  }
}

test "a pot measures the same anywhere on the paper" {
  style = Style {
    shape: each(curved_pots.Shape.all),
    dashes: :lifted_pen,
    origin: (each(-8_000_000, 8_000_000), each(-8_000_000, 8_000_000)),
  }

  expect curved_pots.wrong_measurement(style) is none
}

// Few enough places that strokes often meet, nearly meet, cross and double back.
type Place = Int where 0 <= it <= 11

const places = [-900, -60, 0, 8, 50, 60, 110, 300, 310, 500, 900, 1000]

test "a scribble gets a refusal or figures that make sense" (
  scribbles: List<(Place, Place, List<(Place, Place)>, Bool)>,
  has_pot: Bool,
) {
  var strokes = scribbles.map(((x, y, rest, is_dashed)) => {
    points = ([(x, y)] + rest.first_items(4)).map(((a, b)) => Point { x: places[a], y: places[b] })
    Stroke { points, is_dashed }
  })

  strokes.push(sketch.stroke("0,-1500 0,1500"))
  if has_pot {
    strokes.push(sketch.stroke("0,60 300,60 900,1000 1000,1000 500,0 0,0"))
  }

  found = measurement_of(strokes) else return
  expect found.vessel.depth > 0 and found.vessel.rim_width > 0
  expect found.vessel.capacity.total() > 0.0
  expect found.vessel.capacity.surviving >= 0.0 and found.vessel.capacity.reconstructed >= 0.0
}

test "a wall that crosses itself doesn't get a negative capacity" {
  strokes = [
    "0,-1500 0,1500",
    "-900,-900 50,-900 50,-60",
    "-900,-900 -900,900 900,8 -60,-60",
    "-900,-900 300,900",
    "-900,-900 50,-900 300,900",
  ]
  expect measure(Drawing { strokes: strokes.map(sketch.stroke) }) == :refused(:tangled)
}

test "a shallow dish holds what it was drawn to hold" {
  set_time_limit(120s)
  var rng = random.new(4)
  for _ in 0..500 {
    dish = shallow_dishes.random_dish(edit rng)
    held = vessel_of(dish.drawing().strokes)?.capacity.total()
    is_right = held is some(volume) and (volume / dish.capacity() - 1.0).abs() < 0.01
    expect (if is_right { none } else { some((dish, held)) }) is none
  }
}
