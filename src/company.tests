// Draws pots with what else a real sheet has, and checks that none of it gives wrong figures.
import random
import ./plot { Stroke }
import ./testing/sketch { bowl, centered, measurement_of, strokes_of, vessel_of }

// Returns the section of a base, and of a rim sherd that's further up the same straight wall.
fn unjoined_sherds(edit rng: random.Rng) -> List<Stroke> {
  (flare, low) = (rng.below(60), 100 + rng.below(200))  // The flare is in tenths.
  (edge, rim) = (low + 130 + rng.below(200), low + 400 + rng.below(200))
  inner = [low, edge, rim].map(y => "{400 + y * flare / 10},{y}")
  outer = [low, edge, rim].map(y => "{450 + y * flare / 10},{y - 50}")
  [
    "0,-100 0,{rim + rng.below(100)}",
    "0,0 400,0 {inner[0]} {outer[0]} 450,-50 0,-50",
    "{inner[1]} {inner[2]} {outer[2]} {outer[1]} {inner[1]}",
  ].map(text => sketch.stroke(text))
}

test "a base isn't measured as a pot while its rim sherd is above it, however the wall flares" {
  var rng = random.new(2)
  for _ in 0..500 {
    strokes = unjoined_sherds(edit rng)
    expect vessel_of(strokes).map(_ => strokes.map(stroke => stroke.points)) is none
  }
}

test "a smaller pot beside this one, with its rim at the same height, isn't one of its sherds" {
  alone = centered([bowl], "0,-100 0,900")
  cup = strokes_of(["1300,400 1300,900", "1300,560 1500,560 1600,800 1650,800 1530,500 1300,500"])
  found = measurement_of(alone + cup) else panic("the bowl is plainly taller")
  expect found.vessel == vessel_of(alone) and found.profile.headroom == 0
}
