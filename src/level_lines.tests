import ./center_line
import ./sketch

// Returns the strokes of each level line, in a drawing that has a center line at x = 0.
fn found_in(strokes: [Str]) -> List<List<Size>> {
  center = center_line.find(sketch.marks_of(["0,-200 0,1100"])) else panic("it's a center line")
  find(sketch.marks_of(strokes), center).map(line => line.lines)
}

test "a level line is one stroke or a row of them, and starts at the center line" {
  strokes = [
    "0,500 700,500", "-80,300 80,300", "200,302 300,302", "300,302 400,298", "300,100 600,100",
  ]
  expect found_in(strokes) == [[0], [1, 2, 3]]
}

test "a row stops at the wall, and doesn't take in a ledge" {
  expect found_in(["0,400 250,400", "300,400 600,400", "600,400 800,400", "300,0 600,400"])
    == [[0, 1]]
}

test "a floor that curves up in short strokes isn't a level line" {
  expect found_in(["0,0 100,0", "100,0 200,5", "200,5 300,14"]) == []
}
