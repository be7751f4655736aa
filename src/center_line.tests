import ./testing/sketch

// Returns the center line's x, and the strokes that make it up.
fn found_in(strokes: [Str]) -> (Int, List<Size>)? {
  line = try find(marks.without_frame(sketch.marks_of(strokes)))
  (line.x, line.lines)
}

const bowl = "0,0 600,0 900,1000"

test "the tallest upright line is the center line" {
  expect found_in([bowl, "3,0 -3,1000", "300,400 300,700"]) == (0, [1])
}

test "dashes and dots make one line" {
  expect found_in([bowl, "0,0 0,400", "1,500", "0,600 0,1000", "0,1200 0,1300"]) == (0, [1, 2, 3])
}

test "a straight-sided pot's center line is between its walls" {
  walls = ["-500,0 -500,1000", "450,50 450,1000", "500,0 500,1000"]
  expect found_in(walls + [each("0,0 0,1000", "0,50 0,1000")]) == (0, [3])
  expect found_in(walls) is none
}

test "a frame's sides aren't center lines" {
  pot = [bowl, "0,0 0,1000"]
  expect found_in(pot + ["-99,-999 999,-999 999,1999 -99,1999 -99,-999"]) == (0, [1])
  expect found_in(
    pot + ["-99,-99 -99,1999", "999,-99 999,1999", "-99,-99 999,-99", "-99,1999 999,1999"]
  ) == (0, [1])
}

test "a tick, a dot or a leaning line isn't a center line" {
  expect found_in([bowl, each("0,-500 0,-400", "5,5", "0,0 40,1000")]) is none
  expect found_in([]) is none
}

test "ornament that comes up to the center line doesn't hide it" {
  stipple: List<Str> = ["-5,300", "-10,340", "-15,390"]
  brush_marks: List<Str> = ["-5,300 -8,400", "-13,420 -14,520"]
  expect found_in([bowl, "0,0 0,1000"][..] + each(stipple, brush_marks))?.0 == 0
}
