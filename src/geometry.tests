import random
import ./testing/sketch

type Small = Int where -200 <= it <= 200

test "the index finds the same points as a search of them all" (
  pairs: List<(Small, Small)>,
  corners: [Small; 4],
) {
  points = pairs.map(((x, y)) => Point { x, y })
  box = Box.around([Point { x: corners[0], y: corners[1] }, Point { x: corners[2], y: corners[3] }])
  var expected = List<Size>()
  for index, point in points {
    if box.holds(point) { expected.push(index) }
  }

  expect PointIndex(points).inside(box).sorted() == expected
}

fn do_touch(one: Str, other: Str) -> Bool {
  [a, b, c, d] = sketch.points("{one} {other}") else panic("a segment has two ends")
  segments_touch(a, b, c, d)
}

test "segments touch if they cross, or come within 0.3 mm in a straight line" {
  level = "0,0 1000,0"
  expect do_touch(level, each("500,-90 510,90", "500,12 600,90", "1012,0 1100,0", "9,-12 9,-12"))
  expect not do_touch(level, each("500,13 600,90", "1013,0 1100,0", "1009,9 1100,90"))
  expect do_touch("0,0 300,400", "150,220 150,220") and not do_touch("0,0 300,400", "150,221 0,400")
}

test "a long segment that only just slants is no nearer than it's drawn" {
  long = "-8388607,0 8388607,1"
  expect do_touch(long, "0,12 9,90") and not do_touch(long, "0,13 9,90")
  expect do_touch(long, "0,-11 9,-90") and not do_touch(long, "0,-12 9,-90")
}

// Returns the least distance between 101 evenly spaced points on each segment.
fn sampled_gap(a: Point, b: Point, c: Point, d: Point) -> F64 {
  var least = F64.infinity()
  for i in 0..=100 {
    for j in 0..=100 {
      gap = arrow(a, c) + arrow(c, d) * (F64(j) / 100.0) - arrow(a, b) * (F64(i) / 100.0)
      least = min(least, gap.length())
    }
  }

  least
}

test "segments touch just when points along them do" {
  var rng = random.new(1)
  for _ in 0..2000 {
    ends = List.filled_by(4, _ => Point { x: rng.below(70), y: rng.below(70) })
    (a, b, c, d) = (ends[0], ends[1], ends[2], ends[3])

    // The points are under a unit apart, so they can overstate the gap by less than that.
    gap = sampled_gap(a, b, c, d)
    expect if segments_touch(a, b, c, d) { gap < 13.0 } else { gap > 12.0 }
  }
}
