import ./testing/sketch

fn found_in(strokes: [Str]) -> List<Size> { find(sketch.marks_of(strokes)).keys().sorted() }

const three = ["0,0 80,80", "80,130 0,50", "0,100 40,141 80,180"]

test "three slanted strokes side by side are hatching, and two aren't" {
  expect found_in(three) == [0, 1, 2]
  expect found_in(three[..2]) == []
}

test "cross-hatching and a short stroke in a corner are found" {
  expect found_in(three + ["0,80 80,0", "0,130 80,50", "0,180 80,100", "0,150 9,158"])
    == [0, 1, 2, 3, 4, 5, 6]
}

test "dashes in a row, level lines, curves, specks and distant strokes aren't hatching" {
  expect found_in(three + ["20,170 22,172"]) == [0, 1, 2]
  expect found_in(["0,0 50,50", "80,80 130,130", "160,160 210,210"]) == []
  expect found_in(["0,0 500,0", "0,50 500,50", "0,100 500,100"]) == []
  expect found_in(["0,0 60,20 80,80", "0,50 60,70 80,130", "0,100 60,120 80,180"]) == []
  expect found_in(["0,0 800,800", "0,300 800,1100", "0,600 800,1400"]) == []
}

test "a piece of wall that's parallel to the hatching isn't part of it" {
  expect found_in(three + ["-90,150 0,150", "0,150 80,230", "80,230 80,400"]) == [0, 1, 2]
}

test "a short stroke across a corner is hatching, though both its ends touch the joint" {
  expect found_in(three + ["0,150 9,159", "-90,159 0,159", "5,156 5,400"]) == [0, 1, 2, 3]
}

test "a stroke beyond the others is hatching if both its ends are on ink" {
  beyond = ["200,350 280,430", "100,350 300,350"]
  expect found_in(three[..] + beyond) == [0, 1, 2]
  expect found_in(three[..] + beyond + ["100,430 400,430"]) == [0, 1, 2, 3]
}

test "the last stroke at an open break is hatching if the wall runs on past its other end" {
  // It's in line with the first stroke, and further from the middle one only by rounding.
  strokes = ["0,50 60,110", "0,0 300,300", "50,0 300,250", "200,251 250,301"]
  expect found_in(strokes + ["200,200 200,300"]) == [0, 1, 2, 3]
  expect found_in(strokes + ["200,251 200,300"]) == [0, 1, 2]
}
