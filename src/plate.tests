// What makes a plate, and which of its groups are pots.
import random
import ./plot { Drawing }
import ./pots { Finding }
import ./testing/plate_layouts { bowl_at, placed_at, pots_in, random_pot_or_sherd }
import ./testing/sketch { bowl, box_around }

test "it takes two pots, over 3 mm apart, to make a plate" {
  expect pots_in([]) is none and pots_in(bowl_at(0)) is none
  expect pots_in(bowl_at(0) + bowl_at(980)) is none
  expect pots_in(bowl_at(0) + bowl_at(981)) == ["u1 at 0,0", "u2 at 981,0"]
}

test "a frame doesn't join the pots" {
  frame = placed_at(["-50,-50 2910,-50 2910,850 -50,850 -50,-50"])
  expect pots_in(bowl_at(0) + bowl_at(2000) + frame) == ["u1 at 0,0", "u2 at 2000,0"]
}

test "pots are named from the highest top down, and then from the left" {
  tall = placed_at(["0,-900 0,801", bowl], x: 6000)
  expect pots_in(bowl_at(2000) + bowl_at(0) + bowl_at(-2000, -1) + tall)
    == ["u1 at 6000,-900", "u2 at 0,0", "u3 at 2000,0", "u4 at -2000,-1"]
}

test "a group is a pot from 10 mm wide, even if it can't be measured" {
  two = bowl_at(0) + bowl_at(2000)
  expect pots_in(two + placed_at(["4000,0 4399,700"]))?.size == 2
  expect pots_in(two + placed_at(["4000,0 4400,700"]))?.size == 3
}

test "two of a plate's pots have a center line that runs half their height" {
  steps = ["0,0 500,300", "500,300 600,600", "600,600 700,800"]
  expect pots_in(bowl_at(0) + placed_at(steps + ["0,0 0,400"], x: 2000))?.size == 2
  expect pots_in(bowl_at(0) + placed_at(steps + ["0,0 0,399"], x: 2000)) is none
  expect pots_in(placed_at([bowl]) + placed_at(["0,0 0,800", "0,0 500,300"], x: 2000)) is none
  expect pots_in(bowl_at(0) + placed_at([bowl], x: 2000) + bowl_at(4000))?.size == 3
}

test "one pot with its bar isn't a plate, and keeps its answers" {
  set_time_limit(120s)
  var rng = random.new(5)
  for _ in 0..300 {
    pot = random_pot_or_sherd(edit rng)
    bar = ["0,0 1000,0", "0,0 0,50", "500,0 500,50", "1000,0 1000,50"][..].map(sketch.stroke)
    drawing = Drawing {
      strokes: pot + sketch.moved(bar, 0, box_around(pot).bottom - 100 - rng.below(200)),
    }

    expect pots.measure_all(drawing, source: :label) == [("u1", survey.measure(drawing))]
    expect pots.classify(drawing).strokes == survey.classify(drawing).map(kind => Finding { kind })
  }
}
