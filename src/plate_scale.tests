// A plate's pots share one bar, and have no scale while there's a second, even if it's a pot's own.
import random
import server/scenarios { CommandResult }
import ./catalog
import ./testing/command { expect_catalog, expect_result, no_rim_line, no_section }
import ./testing/files {
  bowl_file, bowl_in_plotter_units, bowl_section, center_stroke, plate_file, two_pots,
  two_pots_rows, with_scale,
}
import ./testing/plate_layouts { placed_at, plain_box, random_layout, two_bowls_with }
import ./testing/sketch { comb }

test "a plate's bar is outside the pots, and has its label's length" {
  bar = two_bowls_with(placed_at([each(comb, plain_box)], y: -500), ["400,-650 10cm"]).bar
  expect bar?.width == 1000 and bar?.labeled?.micrometers == 100_000
  expect two_bowls_with([], ["400,-650 10cm"]).bar is none
}

test "a bar within 3 mm of a pot isn't the plate's, but does rival it" {
  expect two_bowls_with(placed_at([comb], y: -171)).bar is not none
  expect two_bowls_with(placed_at([comb], y: -170)).bar is none
  expect two_bowls_with(placed_at([comb], y: -170) + placed_at([comb], 2000, -500)).bar is none
}

test "a plain box by a pot is a rival just when it has a length, and isn't a caption" {
  strokes = placed_at([plain_box], y: -170) + placed_at([comb], 2000, -500)
  expect two_bowls_with(strokes, ["400,-570 10cm", "400,-250 7"][..each(1..=2)]).bar is none
  expect two_bowls_with(strokes, [each("400,-571 10cm", "400,-250 7", "400,-150 8cm")]).bar
    is not none
  expect two_bowls_with(strokes, ["400,-300 10cm", "400,-150 7"]).bar is not none
}

test "ornament inside a pot's box, or a bar by a lid, is no rival" {
  lid = [
    "0,0 0,700",
    "0,500 100,500 130,600 160,600 130,440 700,160 700,100 650,100 650,130 120,390 0,390",
  ]
  other = each(placed_at(["-700,550 -700,500 -100,500 -100,550"]), placed_at(lid + [comb], 4000))
  expect two_bowls_with(other + placed_at([comb], 2000, -500)).bar?.box.left == 2000
}

test "of several bars on a plate, not even a labeled one counts" {
  bars = placed_at([comb], y: -500) + placed_at([comb], 2000, -500)
  expect two_bowls_with(bars, ["400,-650 10cm", "2400,-650 10cm"][..each(0..=2)]).bar is none
}

test "a caption's box, or an empty one, isn't a second bar" {
  strokes = placed_at([comb], y: -500) + placed_at([plain_box], 2000, -500)
  expect two_bowls_with(strokes, ["2100,-470 8cm"][..each(0..=1)]).bar?.box.left == 0
}

test "part of a bar doesn't serve a plate" {
  expect two_bowls_with(placed_at([comb, "1020,0 1500,0"], y: -500), ["400,-650 10cm"]).bar is none
}

test "without one bar, a plate's table has no figures, whatever the user says" {
  set_time_limit(120s)
  var rng = random.new(3)
  for _ in 0..100 {
    layout = random_layout(bar_count: 2 * rng.below(2), edit rng)
    rows = catalog.rows("in", layout.drawing(), sketch.bar_length("10cm"))
    expect catalog.rows("in", layout.drawing(), sketch.scale("1:4")) == rows
    expect rows.lines().size == layout.pots.size
    for row in rows.lines() { expect row.split('\t').list() is [_, _, "", "", "", "", _] }
  }
}

test "on a plate, a frame and rival bars are unknown, and a pot's own bar is no scale"
    with scenarios {
  file = """
    PU-2000,-2000;PD4000,-2000,4000,2000,-2000,2000,-2000,-2000;
    {center_stroke}{bowl_section}
    PU2000,0;PD2000,800;PU2000,0;PD2500,700;
    PU0,-150;PD0,-200,1000,-200,1000,-150;
    PU0,-950;PD0,-1000,1000,-1000,1000,-950;PU400,-1100;LB10cm\u{3}
    PU2000,-950;PD2000,-1000,3000,-1000,3000,-950;
    """
  stdout = """
    stroke\tkind\tfrom\tto\tpot
    1\tunknown\t-2000,-2000\t-2000,-2000\t
    2\tcenter line\t0,-100\t0,900\tu1
    3\tinner and outer wall\t0,60\t0,0\tu1
    4\tcenter line\t2000,0\t2000,800\tu2
    5\tunknown\t2000,0\t2500,700\tu2
    6\tscale bar\t0,-150\t1000,-150\tu1
    7\tunknown\t0,-950\t1000,-950\t
    8\tunknown\t2000,-950\t3000,-950\t

    """
  expect_result("classify in", file, CommandResult { stdout })
  expect_result("measure in --pot u1 --bar-length 10cm", file, CommandResult {
    stdout: bowl_in_plotter_units + no_rim_line,
  })
}

test "a plate with two bars gets no figures in the catalog, whatever the user says" with scenarios {
  file = """
    IN;SP1;
    {bowl_file}
    PU2200,-100;PD2200,1300;PU;
    PU2200,60;PD2700,60,2700,900;PU;
    PU2760,900;PD2760,0,2200,0;PU;
    PU1640,1200;PD2700,1200;PU;
    LT2;PU2700,900;PD2700,1200,2760,1200,2760,900;PU;
    LT;PU0,-450;PD0,-500,1000,-500,1000,-450;PU;
    PU2200,-450;PD2200,-500,3200,-500,3200,-450;PU;
    PU400,-650;LB10cm\u{3}
    PU900,0;LB1\u{3}
    PU2800,0;LB2\u{3}
    PU;SP0;
    """
  rows = """
    twobars.plt\t1\t\t\t\t\tno scale
    twobars.plt\t2\t\t\t\t\tno scale; rim reconstructed; depth reconstructed

    """
  expect_catalog("twobars.plt", each("", "--bar-length 10cm", "--scale 1:4"), file, rows)
}

const unscaled_rows = "in\t1\t\t\t\t\tno scale\nin\t2\t\t\t\t\tno scale\n"

test "no pot on a plate has a scale while a measured pot has a bar of its own" with scenarios {
  own_bar = "PU1900,-150;PD1900,-200,2400,-200,2400,-150;PU;PU2100,-330;LB10cm\u{3}"
  file = with_scale(two_pots + own_bar)
  expect_catalog("in", each("", "--bar-length 10cm", "--scale 1:4"), file, unscaled_rows)
  expect_result("measure in --pot 1", file, CommandResult { stdout: bowl_in_plotter_units })
  stdout = """
    stroke\tkind\tfrom\tto\tpot
    1\tcenter line\t0,-100\t0,900\t1
    2\tinner and outer wall\t0,60\t0,0\t1
    3\trim line\t-860,800\t800,800\t1
    4\tcenter line\t2200,-100\t2200,1300\t2
    5\tinner and outer wall\t2200,60\t2200,0\t2
    6\trim line\t1590,1200\t2750,1200\t2
    7\tscale bar\t1900,-150\t2400,-150\t2
    8\tunknown\t0,-450\t1000,-450\t

    """
  expect_result("classify in", file, CommandResult { stdout })
}

test "a pot's own bar isn't overruled when it's a labeled box, or one of two" with scenarios {
  own_bar = each(
    "PU1900,-200;PD2400,-200,2400,-150,1900,-150,1900,-200;PU;PU2100,-330;LB10cm\u{3}",
    "PU1650,-150;PD1650,-200,2150,-200,2150,-150;PU2250,-150;PD2250,-200,2700,-200,2700,-150;",
  )
  expect_catalog("in", "", with_scale(two_pots + own_bar), unscaled_rows)
}

test "a bar that's part of a refused pot counts for nothing" with scenarios {
  rim_sherd = """
    PU0,2000;PD0,2400;PU;
    PU600,2030;PD800,2400,860,2400,660,2020,600,2030;PU;
    PU-860,2400;PD800,2400;PU;
    PU-860,2400;PD-660,2020;PU;
    PU-300,1950;PD-300,1900,200,1900,200,1950;PU;
    PU900,2100;LB3\u{3}
    PU-100,1770;LB10cm\u{3}
    """
  rows = "{two_pots_rows}in\t3\t\t\t\t\t{no_section}\n"
  expect_catalog("in", "", with_scale(two_pots + rim_sherd), rows)
}

test "a note just past a plate's bar leaves every pot without a scale" with scenarios {
  expect_catalog(
    "in",
    "",
    "{plate_file}SP1;PU1100,-600;LB16cm\u{3}",
    """
      in\t2\t\t\t\t\tno scale; rim reconstructed; depth reconstructed
      in\t3\t\t\t\t\t{no_section}
      in\t10\t\t\t\t\tno scale
      in\tu1\t\t\t\t\tno scale; no rim line

      """,
  )
}
