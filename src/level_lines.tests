import ./center_line
import ./testing/sketch

// Returns the strokes of each level line, in a drawing that has a center line at x = 0.
fn found_in(strokes: [Str]) -> List<List<Size>> {
  center = center_line.find(sketch.marks_of(["0,-200 0,1100"])) else panic("it's a center line")
  find(sketch.marks_of(strokes), center).map(line => line.strokes.map(mark => mark.line))
}

test "a level line is one stroke or a row of them, and starts at the center line" {
  strokes = [
    "0,500 700,500", "-80,300 80,300", "200,302 300,302", "300,302 400,298", "300,100 600,100",
  ]
  expect found_in(strokes) == [[0], [1, 2, 3]]
}

test "a row stops at the wall, and doesn't take in a ledge" {
  expect found_in(["0,400 250,400", "300,400 600,400", "600,400 800,400", "300,0 600,400"])
    == [[0, 1]]
}

test "a floor that curves up in short strokes isn't a level line" {
  expect found_in(["0,0 100,0", "100,0 200,5", "200,5 300,14"]) == []
}

test "a row carries on where it touches a shallow wall, until it gets there" {
  row = ["0,14 280,14", "320,14 400,14", "440,14 520,14"]
  expect found_in(row + ["0,0 300,3 400,6 520,14 900,90"]) == [[0, 1, 2]]
}

test "a row doesn't take in the dashes of a shallow wall" {
  wall = ["612,14 682,20", "722,24 792,31", "832,37 902,46"]
  expect found_in(["0,23 709,23"] + wall) == [[0]]
}

test "rows that are closer than a pen's width are kept apart" {
  strokes = ["0,60 100,60", "140,60 240,60", "0,63 80,63", "120,63 260,63", "0,66 300,66"]
  expect found_in(strokes) == [[0, 1], [2, 3], [4]]
}

test "the strokes of a row may overlap" {
  expect found_in(["0,60 300,60", "250,60 500,61"]) == [[0, 1]]
}

test "a row isn't stopped by a broken edge that it passes over" {
  row = ["0,5 211,5", "211,5 316,5", "316,5 421,5"]
  expect found_in(row + ["0,0 320,0", "320,0 321,-71"]) == [[0, 1, 2], [3]]
}
