// A wall that can't be joined gets a reason and no measurements.
import random
import server/scenarios
import ./plot { Stroke }
import ./testing/command { expect_catalog, expect_result, no_section, refusal, stops_short }
import ./testing/files { center_stroke, rim_stroke, with_scale }
import ./testing/sketch { bowl, centered, measurement_of, strokes_of, vessel_of }

test "a wall that can't be joined gets a reason and no measurements" with scenarios {
  expect_result("measure in", "", refusal(1, "no center line was found"))
  expect_result("measure in", "PD0,1000;PU0,0;PD400,0,500,1000;", refusal(1, no_section))
  two_sherds =
    "PD0,1000;PU0,50;PD400,50,400,400,450,400,450,0,0,0;PU400,700;PD400,1000,450,1000,450,700;"
  expect_result("measure in", two_sherds, refusal(1, stops_short))
}

test "a flaring bowl isn't measured without the sherd that has its rim" with scenarios {
  lower = "PU0,60;PD400,60,550,200,590,160,440,0,0,0;"
  upper = "PU760,400;PD1100,720,1140,680,800,360,760,400;"
  expect_result("measure in", with_scale(center_stroke + lower + upper), refusal(1, stops_short))
}

test "two closed sherds with nothing between them aren't joined, though they're 1.5 mm apart"
    with scenarios {
  file = with_scale("""
    {center_stroke}{rim_stroke}
    PU0,60;PD800,60,800,400,860,400,860,0,0,0;
    PU800,460;PD800,800,860,800,860,460,800,460;
    """)
  expect_catalog("in", "", file, "in\tu1\t\t\t\t\t{stops_short}\n")
}

// Returns the section of a base, and of a rim sherd that's further up the same straight wall.
fn unjoined_sherds(edit rng: random.Rng) -> List<Stroke> {
  (flare, low) = (rng.below(60), 100 + rng.below(200))  // The flare is in tenths.
  (edge, rim) = (low + 130 + rng.below(200), low + 400 + rng.below(200))
  inner = [low, edge, rim].map(y => "{400 + y * flare / 10},{y}")
  outer = [low, edge, rim].map(y => "{450 + y * flare / 10},{y - 50}")
  [
    "0,-100 0,{rim + rng.below(100)}",
    "0,0 400,0 {inner[0]} {outer[0]} 450,-50 0,-50",
    "{inner[1]} {inner[2]} {outer[2]} {outer[1]} {inner[1]}",
  ].map(text => sketch.stroke(text))
}

test "a base isn't measured as a pot while its rim sherd is above it, however the wall flares" {
  var rng = random.new(2)
  for _ in 0..500 {
    strokes = unjoined_sherds(edit rng)
    expect vessel_of(strokes).map(_ => strokes.map(stroke => stroke.points)) is none
  }
}

test "a smaller pot beside this one, with its rim at the same height, isn't one of its sherds" {
  alone = centered([bowl], "0,-100 0,900")
  cup = strokes_of(["1300,400 1300,900", "1300,560 1500,560 1600,800 1650,800 1530,500 1300,500"])
  found = measurement_of(alone + cup) else panic("the bowl is plainly taller")
  expect found.vessel == vessel_of(alone) and found.profile.headroom == 0
}
