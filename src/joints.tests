import ./testing/sketch

fn welded(strokes: [Str]) -> List<Text> {
  weld(sketch.marks_of(strokes), center_x: 0)
    .map(mark => { mark.points.map(point => "{point.x},{point.y}").join(" ") })
}

test "ends that touch are joined, and others aren't" {
  expect welded(["100,0 200,0", "206,5 300,90"]) == ["100,0 206,5", "206,5 300,90"]
  expect welded(["100,0 200,0", "213,0 300,0"]) == ["100,0 200,0", "213,0 300,0"]
  expect welded(["100,0 200,0 200,90 104,3"]) == ["104,3 200,0 200,90 104,3"]
}

test "points near the center line are moved onto it" {
  expect welded(["-12,0 100,0 100,60 5,60", "13,500 100,500"])
    == ["0,0 100,0 100,60 0,60", "13,500 100,500"]
}

test "ends that touch the middle of a stroke split it, in order" {
  expect welded(["100,0 100,900", "108,600 200,600", "200,300 93,300"])
    == ["100,0 100,300 100,600 100,900", "100,600 200,600", "200,300 100,300"]
}

test "the corners of neighboring sherds are joined" {
  expect welded(["100,0 100,90 150,90 150,0", "103,200 103,94 152,93 152,200"])
    == ["100,0 103,94 152,93 150,0", "103,200 103,94 152,93 152,200"]
}

test "an overshoot leaves no hook" {
  expect welded(["100,0 100,900", "200,300 104,300 96,300 92,300"])
    == ["100,0 100,300 100,900", "200,300 100,300"]
}

test "a line of tiny strokes doesn't shrink to a point" {
  tiny = List.filled_by(100, n => "{100 + 5 * n},0 {105 + 5 * n},0")
  expect welded(tiny.map(text => text[..])).size >= 96
}

test "an end follows the one that it touched to a joint" {
  expect welded(["100,0 200,0", "190,4 190,90", "210,0 300,0"])
    == ["100,0 210,0", "210,0 190,90", "210,0 300,0"]
}
