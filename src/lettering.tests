// Lettering and level or upright lines never make a pot, unless they can be measured.
import random
import server/scenarios { CommandResult }
import ./plot { Drawing, Stroke }
import ./pots { Finding }
import ./survey
import ./testing/command { expect_catalog, expect_result, no_section }
import ./testing/drawn_letters
import ./testing/files {
  bar_with_drawn_numerals, bowl_file, bowl_in_real_units, two_pots, two_pots_rows, with_scale,
}
import ./testing/plate_layouts { bowl_at, placed_at, pots_in, random_pot_or_sherd, two_bowls_with }
import ./testing/sketch { box_around }

fn passes_beside_rule(strokes: [Str]) -> Bool {
  is_lettering_or_rectilinear(sketch.marks_of(strokes + ["0,0 1000,0"]))
}

test "lettering is at most 5 mm wide and 5 mm high" {
  expect passes_beside_rule([]) and passes_beside_rule(["0,100 200,300"])
  expect not passes_beside_rule([each("0,100 201,300", "0,100 200,301")])
}

test "a stroke that comes within 0.3 mm of a larger one isn't lettering, wherever it does" {
  expect passes_beside_rule([each("500,13 600,100", "400,100 500,13 600,100", "1009,9 1100,100")])
  touching = each("500,12 600,100", "400,100 500,12 600,100", "500,-90 600,90", "950,60 1060,-50")
  expect not passes_beside_rule([touching])
  expect not passes_beside_rule([each("600,212 500,12", "1212,100 1012,0", "-212,-100 -12,0")])
}

test "lettering may touch other small strokes, even a tick that touches a larger one" {
  expect passes_beside_rule(["0,100 100,200", "0,200 100,100"])
  expect passes_beside_rule(["500,0 500,200", "500,200 600,300"])
  expect not passes_beside_rule(["500,0 500,201", "500,200 600,300"])
}

// Returns a scribble of about the largest size for a letter, or a longer path that's rectilinear.
fn random_points(edit rng: random.Rng) -> List<Point> {
  start = Point { x: rng.below(1000) - 500, y: rng.below(1000) - 500 }
  if rng.below(2) == 0 {
    return List.filled_by(1 + rng.below(4), _ => {
      Point { x: start.x + rng.below(220), y: start.y + rng.below(220) }
    })
  }

  corner = Point { x: start.x + rng.below(1200) - 600, y: start.y + rng.below(13) }
  [start, corner, Point { x: corner.x + rng.below(13), y: corner.y + rng.below(1200) - 600 }]
}

test "a group passes just when each stroke, taken by itself, is rectilinear or is lettering" {
  var rng = random.new(1), passed = 0
  for _ in 0..10_000 {
    all = List.filled_by(
      rng.below(9),
      line => Mark(line, random_points(edit rng), is_dashed: false),
    )
    strokes = all.map(mark => Stroke { points: mark.points })
    expected = every at, mark in all {
      mark.is_rectilinear() or drawn_letters.is_lettering(strokes[at], strokes)
    }

    expect is_lettering_or_rectilinear(all) == expected
    if expected { passed += 1 }
  }

  expect 2000 < passed < 8000
}

test "a group of level and upright lines is a pot only if it can be measured" {
  beaker = placed_at(["0,0 0,800", "0,50 400,50 400,800 450,800 450,0 0,0"], x: 4000)
  title = placed_at(["0,0 1200,0 1200,280 0,280 0,0", "600,0 600,280"], x: 6000)
  bar = placed_at(["0,0 1000,0", "0,0 0,50", "500,0 500,50", "1000,0 1000,50"], y: -500)
  expect pots_in(bowl_at(0) + title + bar) is none
  expect pots_in(bowl_at(0) + beaker + title + bar) == ["u1 at 0,0", "u2 at 4000,0"]
}

test "a pot whose strokes are all as small as lettering is still a pot if it can be measured" {
  inner = ["0,60 200,60", "200,60 400,160", "400,160 500,300 560,300"][..]
  outer = ["560,300 440,110", "440,110 240,10", "240,10 200,0", "200,0 0,0"][..]
  expect pots_in(
    bowl_at(0) + placed_at(inner + outer + ["0,0 0,150", "0,150 0,300"], x: 2000)
  )?.size == 2
  expect pots_in(bowl_at(0) + placed_at(outer + ["0,0 0,150", "0,150 0,300"], x: 2000)) is none
}

test "a caption that happens to be measurable is a pot" {
  k = ["0,0 0,89", "64,89 0,44 64,0"][..]
  five = ["64,89 0,89 0,44 48,44 64,22 48,0 0,0"][..]
  left = [
    "-540,66 -524,89 -492,89 -476,66 -540,0 -476,0",
    "-432,0 -432,89",
    "-368,89 -432,44 -368,0",
    "-292,0 -292,89",
    "-184,0",
    "-44,0 -108,0 -108,89 -44,89",
    "-108,44 -60,44",
  ][..]
  right = ["388,0 324,0 324,89 388,89", "324,44 372,44"][..]
  caption = placed_at(left + k + right)
    + placed_at(five, x: 108)
    + placed_at(five, x: 216)
    + placed_at(k, x: 432)
  expect pots_in(bowl_at(0) + sketch.moved(caption, 2000, 0))?.size == 2
}

test "lettering still joins groups" {
  expect pots_in(bowl_at(0) + bowl_at(1200))?.size == 2
  expect pots_in(bowl_at(0) + bowl_at(1200) + placed_at(["980,0 1030,100 1080,0"])) is none
}

test "a drawn caption takes no number from a pot" {
  caption = placed_at(["0,0 100,150 200,0", "250,150 350,0 450,150"], y: -400)
  expect two_bowls_with(caption, ["200,-240 3"]).pots.keys() == ["3", "u1"]
}

test "a bar's drawn numerals don't make a plate, and give it no length" with scenarios {
  file = bowl_file + bar_with_drawn_numerals
  stdout = bowl_in_real_units.replace("as labeled", "as given")
  expect_result("measure in --bar-length 10cm", file, CommandResult { stdout })
  expect_catalog("in", "", file, "in\tu1\t\t\t\t\tno scale\n")
}

test "a drawn caption and a lettered title block don't make a plate" with scenarios {
  lettering = """
    PU1700,-1000;PD2900,-1000,2900,-720,1700,-720,1700,-1000;PU;
    PU2300,-1000;PD2300,-720;PU;
    PU1850,-910;PD1850,-810;PU;
    PU1920,-910;PD1900,-880,1900,-840,1920,-810,1940,-810,1960,-840,1960,-880,1940,-910,1920,-910;PU;
    PU-800,-1000;PD-740,-880,-680,-1000;PU;
    PU-620,-1000;PD-620,-880;PU;
    PU-560,-880;PD-500,-1000,-440,-880;PU;
    PU-380,-1000;PD-320,-880,-260,-1000;PU;
    """
  file = with_scale(bowl_file + lettering)
  expect_result("measure in", file, CommandResult { stdout: bowl_in_real_units })
}

test "a bar with drawn numerals serves a plate, and gets no row" with scenarios {
  file = two_pots + bar_with_drawn_numerals
  expect_catalog("in", "--bar-length 10cm", file, two_pots_rows)
  stdout = """
    stroke\tkind\tfrom\tto\tpot
    1\tcenter line\t0,-100\t0,900\t1
    2\tinner and outer wall\t0,60\t0,0\t1
    3\trim line\t-860,800\t800,800\t1
    4\tcenter line\t2200,-100\t2200,1300\t2
    5\tinner and outer wall\t2200,60\t2200,0\t2
    6\trim line\t1590,1200\t2750,1200\t2
    7\tscale bar\t0,-450\t1000,-450\t
    8\tunknown\t-10,-410\t-10,-410\t
    9\tunknown\t940,-410\t940,-310\t
    10\tunknown\t1000,-410\t1000,-410\t

    """
  expect_result("classify in", file, CommandResult { stdout })
}

test "a small rim sherd keeps its row, and so do letters over 5 mm high" with scenarios {
  rim_sherd = """
    PU0,1830;PD0,2000;PU;
    PU700,1850;PD800,2000,850,2000,750,1840,700,1850;PU;
    PU-850,2000;PD800,2000;PU;
    PU-850,2000;PD-750,1840;PU;
    PU900,1850;LB3\u{3}
    """
  captions = """
    PU-800,-1200;PD-740,-1000,-680,-1200;PU;
    PU-620,-1200;PD-620,-1000;PU;
    PU-560,-1000;PD-500,-1200,-440,-1000;PU;
    PU-380,-1200;PD-320,-1000,-260,-1200;PU;
    PU1800,-1200;PD1860,-999,1920,-1200;PU;
    PU1980,-1200;PD1980,-999;PU;
    PU2040,-999;PD2100,-1200,2160,-999;PU;
    PU2220,-1200;PD2280,-999,2340,-1200;PU;
    """
  rows = "{two_pots_rows}in\t3\t\t\t\t\t{no_section}\nin\tu1\t\t\t\t\t{no_section}\n"
  expect_catalog("in", "", with_scale(two_pots + rim_sherd + captions), rows)
}

test "one pot with drawn numerals, captions and title blocks isn't a plate either" {
  set_time_limit(120s)
  var rng = random.new(6)
  given = sketch.bar_length("10cm")
  for _ in 0..300 {
    pot = random_pot_or_sherd(edit rng)
    var below = ["0,0 1000,0", "0,0 0,50", "500,0 500,180", "1000,0 1000,50"][..].map(sketch.stroke)
    if rng.below(3) > 0 { below += drawn_letters.numerals(edit rng) }
    for n in 0..rng.below(3) {
      below += sketch.moved(drawn_letters.title(edit rng), 0, -900 - 600 * n)
    }

    drawing = Drawing { strokes: pot + sketch.moved(below, 0, box_around(pot).bottom - 400) }
    expect pots.measure_all(drawing, given) == [("u1", survey.measure(drawing, given))]
    expect pots.classify(drawing).strokes == survey.classify(drawing).map(kind => Finding { kind })
  }
}
