import ./testing/plate_layouts { bowl_at, placed_at, plain_box, pots_in, two_bowls_with }
import ./testing/sketch { bowl, comb }

test "it takes two pots, over 3 mm apart, to make a plate" {
  expect pots_in([]) is none and pots_in(bowl_at(0)) is none
  expect pots_in(bowl_at(0) + bowl_at(980)) is none
  expect pots_in(bowl_at(0) + bowl_at(981)) == ["u1 at 0,0", "u2 at 981,0"]
}

test "a frame doesn't join the pots" {
  frame = placed_at(["-50,-50 2910,-50 2910,850 -50,850 -50,-50"])
  expect pots_in(bowl_at(0) + bowl_at(2000) + frame) == ["u1 at 0,0", "u2 at 2000,0"]
}

test "pots are named from the highest top down, and then from the left" {
  tall = placed_at(["0,-900 0,801", bowl], x: 6000)
  expect pots_in(bowl_at(2000) + bowl_at(0) + bowl_at(-2000, -1) + tall)
    == ["u1 at 6000,-900", "u2 at 0,0", "u3 at 2000,0", "u4 at -2000,-1"]
}

test "a group is a pot from 10 mm wide, even if it can't be measured" {
  two = bowl_at(0) + bowl_at(2000)
  expect pots_in(two + placed_at(["4000,0 4399,700"]))?.size == 2
  expect pots_in(two + placed_at(["4000,0 4400,700"]))?.size == 3
}

test "two of a plate's pots have a center line that runs half their height" {
  steps = ["0,0 500,300", "500,300 600,600", "600,600 700,800"]
  expect pots_in(bowl_at(0) + placed_at(steps + ["0,0 0,400"], x: 2000))?.size == 2
  expect pots_in(bowl_at(0) + placed_at(steps + ["0,0 0,399"], x: 2000)) is none
  expect pots_in(placed_at([bowl]) + placed_at(["0,0 0,800", "0,0 500,300"], x: 2000)) is none
  expect pots_in(bowl_at(0) + placed_at([bowl], x: 2000) + bowl_at(4000))?.size == 3
}

test "a plate's bar is outside the pots, and has its label's length" {
  bar = two_bowls_with(placed_at([each(comb, plain_box)], y: -500), ["400,-650 10cm"]).bar
  expect bar?.width == 1000 and bar?.labeled?.micrometers == 100_000
  expect two_bowls_with([], ["400,-650 10cm"]).bar is none
}

test "a bar within 3 mm of a pot isn't the plate's, but does rival it" {
  expect two_bowls_with(placed_at([comb], y: -171)).bar is not none
  expect two_bowls_with(placed_at([comb], y: -170)).bar is none
  expect two_bowls_with(placed_at([comb], y: -170) + placed_at([comb], 2000, -500)).bar is none
}

test "a plain box by a pot is a rival just when it has a length, and isn't a caption" {
  strokes = placed_at([plain_box], y: -170) + placed_at([comb], 2000, -500)
  expect two_bowls_with(strokes, ["400,-570 10cm", "400,-250 7"][..each(1..=2)]).bar is none
  expect two_bowls_with(strokes, [each("400,-571 10cm", "400,-250 7", "400,-150 8cm")]).bar
    is not none
  expect two_bowls_with(strokes, ["400,-300 10cm", "400,-150 7"]).bar is not none
}

test "ornament inside a pot's box, or a bar by a lid, is no rival" {
  lid = [
    "0,0 0,700",
    "0,500 100,500 130,600 160,600 130,440 700,160 700,100 650,100 650,130 120,390 0,390",
  ]
  other = each(placed_at(["-700,550 -700,500 -100,500 -100,550"]), placed_at(lid + [comb], 4000))
  expect two_bowls_with(other + placed_at([comb], 2000, -500)).bar?.box.left == 2000
}

test "of several bars on a plate, not even a labeled one counts" {
  bars = placed_at([comb], y: -500) + placed_at([comb], 2000, -500)
  expect two_bowls_with(bars, ["400,-650 10cm", "2400,-650 10cm"][..each(0..=2)]).bar is none
}

test "a caption's box, or an empty one, isn't a second bar" {
  strokes = placed_at([comb], y: -500) + placed_at([plain_box], 2000, -500)
  expect two_bowls_with(strokes, ["2100,-470 8cm"][..each(0..=1)]).bar?.box.left == 0
}

test "part of a bar doesn't serve a plate" {
  expect two_bowls_with(placed_at([comb, "1020,0 1500,0"], y: -500), ["400,-650 10cm"]).bar is none
}

test "a pot's number isn't read as the bar's, nor the bar's as a pot's" {
  numerals: List<Str> = ["-30,-400 0", "480,-400 5", "900,-400 10cm"]
  labels = each(numerals, ["400,-650 10cm"]) + ["950,-150 12"]
  plate = two_bowls_with(placed_at([each(comb, plain_box)], y: -500), labels)
  expect plate.pots.keys() == ["12", "u1"] and plate.bar?.labeled?.micrometers == 100_000
}

test "each of several bars keeps its numbers from the pots" {
  bars = placed_at([comb], y: -500) + placed_at([comb], 2000, -500)
  expect two_bowls_with(bars, ["480,-400 5", "2480,-400 6"]).pots.keys() == ["u1", "u2"]
}

test "a box that isn't a bar takes no number from a pot, and the real bar doesn't read it" {
  strokes = placed_at([comb], -1200, -500) + placed_at([plain_box], y: -300)
  plate = two_bowls_with(strokes, ["-900,-650 10cm", each("50,-200 3", "50,-270 3")])
  expect plate.pots.keys() == ["3", "u1"] and plate.bar?.labeled?.micrometers == 100_000
}

test "a box with a pot's number in it is a caption, whatever is written beside it" {
  plate = two_bowls_with(placed_at([plain_box], y: -300), ["50,-270 3", "400,-450 10cm"])
  expect plate.pots.keys() == ["3", "u1"] and plate.bar is none
}
