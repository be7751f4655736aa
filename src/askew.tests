// A ridge line that's drawn a little askew isn't a floor, but a floor may really slope.
import random
import ./plot { Drawing }
import ./survey { Outcome }
import ./testing/sketch { measurement_of, strokes_of, vessel_of }
import ./testing/straight_pots

test "a pot whose floor isn't drawn gets no capacity from a ridge line that's askew" {
  set_time_limit(120s)
  var rng = random.new(9)
  for _ in 0..3000 {
    pot = straight_pots.random_pot(edit rng)
    if pot.loss.has_floor() { continue }
    drawing = Drawing { strokes: pot.drawing().strokes + [pot.slanted_ridge(edit rng)] }
    expect measurement_of(drawing.strokes).map(_ => (pot, drawing.strokes.last())) is none
  }
}

fn outcome_of(strokes: [Str]) -> Outcome {
  survey.measure(Drawing { strokes: strokes.map(sketch.stroke) })
}

test "a ridge line that's drawn a little askew isn't a floor" {
  unfloored = ["0,-100 0,900", "500,245 800,800 860,800 440,0 0,0"]
  expect outcome_of(unfloored + [each("0,645 700,615", "0,585 700,615")]) == :refused(:no_section)
}

test "a floor that really slopes is measured" {
  strokes = each(
    ["0,30 400,60", "400,60 800,800 860,800 440,0 0,0"],
    ["0,90 400,60", "400,60 800,800 860,800 440,0 0,0"],
    ["0,98 400,60", "400,60 800,800 860,800 440,0 0,70"],
    ["0,60 1000,140", "1000,140 1010,90 0,0"],
  )

  expect outcome_of(strokes + ["0,-100 0,900"]) is :measured(_)
}

test "a ridge line may end on a floor that slopes" {
  dish = ["0,-300 0,400", "0,0 832,73", "832,73 880,294 951,294 903,2 0,-71"]
  ridged = vessel_of(strokes_of(dish[..] + ["0,26 296,26"]))
  expect ridged is not none and ridged == vessel_of(strokes_of(dish))
}
