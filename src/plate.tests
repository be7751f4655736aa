import ./plot { Drawing, Stroke }
import ./testing/sketch { bowl }

fn drawn(strokes: [Str], x: Int = 0, y: Int = 0) -> List<Stroke> {
  sketch.moved(strokes.map(sketch.stroke), x, y)
}

// Its box runs from the origin to 860,800.
fn bowl_at(x: Int, y: Int = 0) -> List<Stroke> { drawn(["0,0 0,800", bowl], x, y) }

// Returns each pot's name, and the lower left corner of its box.
fn pots_in(strokes: [Stroke]) -> List<Text>? {
  paper = Sheet(Drawing { strokes })
  (try find(paper)).pots.map((name, lines) => {
    box = Box.around(lines.flat_map(line => paper.lines[line].points))
    "{name} at {box.left},{box.bottom}"
  })
}

test "it takes two pots, over 3 mm apart, to make a plate" {
  expect pots_in([]) is none and pots_in(bowl_at(0)) is none
  expect pots_in(bowl_at(0) + bowl_at(980)) is none
  expect pots_in(bowl_at(0) + bowl_at(981)) == ["u1 at 0,0", "u2 at 981,0"]
}

test "a frame doesn't join the pots" {
  frame = drawn(["-50,-50 2910,-50 2910,850 -50,850 -50,-50"])
  expect pots_in(bowl_at(0) + bowl_at(2000) + frame) == ["u1 at 0,0", "u2 at 2000,0"]
}

test "pots are named from the highest top down, and then from the left" {
  tall = drawn(["0,-900 0,801", bowl], x: 6000)
  expect pots_in(bowl_at(2000) + bowl_at(0) + bowl_at(-2000, -1) + tall)
    == ["u1 at 6000,-900", "u2 at 0,0", "u3 at 2000,0", "u4 at -2000,-1"]
}

test "a group is a pot from 10 mm wide, even if it can't be measured" {
  two = bowl_at(0) + bowl_at(2000)
  expect pots_in(two + drawn(["4000,0 4399,700"]))?.size == 2
  expect pots_in(two + drawn(["4000,0 4400,700"]))?.size == 3
}

test "a group of level and upright lines is a pot only if it can be measured" {
  beaker = drawn(["0,0 0,800", "0,50 400,50 400,800 450,800 450,0 0,0"], x: 4000)
  title = drawn(["0,0 1200,0 1200,280 0,280 0,0", "600,0 600,280"], x: 6000)
  bar = drawn(["0,0 1000,0", "0,0 0,50", "500,0 500,50", "1000,0 1000,50"], y: -500)
  expect pots_in(bowl_at(0) + title + bar) is none
  expect pots_in(bowl_at(0) + beaker + title + bar) == ["u1 at 0,0", "u2 at 4000,0"]
}

test "a pot whose strokes are all as small as lettering is still a pot if it can be measured" {
  inner = ["0,60 200,60", "200,60 400,160", "400,160 500,300 560,300"][..]
  outer = ["560,300 440,110", "440,110 240,10", "240,10 200,0", "200,0 0,0"][..]
  expect pots_in(bowl_at(0) + drawn(inner + outer + ["0,0 0,150", "0,150 0,300"], x: 2000))?.size
    == 2
  expect pots_in(bowl_at(0) + drawn(outer + ["0,0 0,150", "0,150 0,300"], x: 2000)) is none
}

test "a caption that happens to be measurable is a pot" {
  k = ["0,0 0,89", "64,89 0,44 64,0"][..]
  five = ["64,89 0,89 0,44 48,44 64,22 48,0 0,0"][..]
  left = [
    "-540,66 -524,89 -492,89 -476,66 -540,0 -476,0",
    "-432,0 -432,89",
    "-368,89 -432,44 -368,0",
    "-292,0 -292,89",
    "-184,0",
    "-44,0 -108,0 -108,89 -44,89",
    "-108,44 -60,44",
  ][..]
  right = ["388,0 324,0 324,89 388,89", "324,44 372,44"][..]
  caption = drawn(left + k + right) + drawn(five, x: 108) + drawn(five, x: 216) + drawn(k, x: 432)
  expect pots_in(bowl_at(0) + sketch.moved(caption, 2000, 0))?.size == 2
}

test "lettering still joins groups" {
  expect pots_in(bowl_at(0) + bowl_at(1200))?.size == 2
  expect pots_in(bowl_at(0) + bowl_at(1200) + drawn(["980,0 1030,100 1080,0"])) is none
}

test "two of a plate's pots have a center line that runs half their height" {
  steps = ["0,0 500,300", "500,300 600,600", "600,600 700,800"]
  expect pots_in(bowl_at(0) + drawn(steps + ["0,0 0,400"], x: 2000))?.size == 2
  expect pots_in(bowl_at(0) + drawn(steps + ["0,0 0,399"], x: 2000)) is none
  expect pots_in(drawn([bowl]) + drawn(["0,0 0,800", "0,0 500,300"], x: 2000)) is none
  expect pots_in(bowl_at(0) + drawn([bowl], x: 2000) + bowl_at(4000))?.size == 3
}

const comb = "0,50 0,0 1000,0 1000,50"
const plain_box = "0,0 1000,0 1000,60 0,60 0,0"

// Returns the plate that has these strokes and labels, and bowls at x = 0 and 2000.
fn two_bowls_with(strokes: [Stroke], labels: [Str] = []) -> Plate {
  drawing = Drawing {
    strokes: bowl_at(0) + bowl_at(2000) + strokes,
    labels: labels.map(sketch.label),
  }

  find(Sheet(drawing)) else panic("two bowls make a plate")
}

test "a plate's bar is outside the pots, and has its label's length" {
  bar = two_bowls_with(drawn([each(comb, plain_box)], y: -500), ["400,-650 10cm"]).bar
  expect bar?.width == 1000 and bar?.labeled?.micrometers == 100_000
  expect two_bowls_with([], ["400,-650 10cm"]).bar is none
}

test "a bar within 3 mm of a pot isn't the plate's, but does rival it" {
  expect two_bowls_with(drawn([comb], y: -171)).bar is not none
  expect two_bowls_with(drawn([comb], y: -170)).bar is none
  expect two_bowls_with(drawn([comb], y: -170) + drawn([comb], 2000, -500)).bar is none
}

test "a plain box by a pot is a rival just when it has a length, and isn't a caption" {
  strokes = drawn([plain_box], y: -170) + drawn([comb], 2000, -500)
  expect two_bowls_with(strokes, ["400,-570 10cm", "400,-250 7"][..each(1..=2)]).bar is none
  expect two_bowls_with(strokes, [each("400,-571 10cm", "400,-250 7", "400,-150 8cm")]).bar
    is not none
  expect two_bowls_with(strokes, ["400,-300 10cm", "400,-150 7"]).bar is not none
}

test "ornament inside a pot's box, or a bar by a lid, is no rival" {
  lid = [
    "0,0 0,700",
    "0,500 100,500 130,600 160,600 130,440 700,160 700,100 650,100 650,130 120,390 0,390",
  ]
  other = each(drawn(["-700,550 -700,500 -100,500 -100,550"]), drawn(lid + [comb], 4000))
  expect two_bowls_with(other + drawn([comb], 2000, -500)).bar?.box.left == 2000
}

test "of several bars on a plate, not even a labeled one counts" {
  bars = drawn([comb], y: -500) + drawn([comb], 2000, -500)
  expect two_bowls_with(bars, ["400,-650 10cm", "2400,-650 10cm"][..each(0..=2)]).bar is none
}

test "a caption's box, or an empty one, isn't a second bar" {
  strokes = drawn([comb], y: -500) + drawn([plain_box], 2000, -500)
  expect two_bowls_with(strokes, ["2100,-470 8cm"][..each(0..=1)]).bar?.box.left == 0
}

test "part of a bar doesn't serve a plate" {
  expect two_bowls_with(drawn([comb, "1020,0 1500,0"], y: -500), ["400,-650 10cm"]).bar is none
}

test "a pot's number isn't read as the bar's, nor the bar's as a pot's" {
  numerals: List<Str> = ["-30,-400 0", "480,-400 5", "900,-400 10cm"]
  labels = each(numerals, ["400,-650 10cm"]) + ["950,-150 12"]
  plate = two_bowls_with(drawn([each(comb, plain_box)], y: -500), labels)
  expect plate.pots.keys() == ["12", "u1"] and plate.bar?.labeled?.micrometers == 100_000
}

test "each of several bars keeps its numbers from the pots" {
  bars = drawn([comb], y: -500) + drawn([comb], 2000, -500)
  expect two_bowls_with(bars, ["480,-400 5", "2480,-400 6"]).pots.keys() == ["u1", "u2"]
}

test "a box that isn't a bar takes no number from a pot, and the real bar doesn't read it" {
  strokes = drawn([comb], -1200, -500) + drawn([plain_box], y: -300)
  plate = two_bowls_with(strokes, ["-900,-650 10cm", each("50,-200 3", "50,-270 3")])
  expect plate.pots.keys() == ["3", "u1"] and plate.bar?.labeled?.micrometers == 100_000
}

test "a box with a pot's number in it is a caption, whatever is written beside it" {
  plate = two_bowls_with(drawn([plain_box], y: -300), ["50,-270 3", "400,-450 10cm"])
  expect plate.pots.keys() == ["3", "u1"] and plate.bar is none
}

test "a drawn caption takes no number from a pot" {
  caption = drawn(["0,0 100,150 200,0", "250,150 350,0 450,150"], y: -400)
  expect two_bowls_with(caption, ["200,-240 3"]).pots.keys() == ["3", "u1"]
}
