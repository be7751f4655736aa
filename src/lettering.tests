import random
import ./plot { Stroke }
import ./testing/drawn_letters
import ./testing/sketch

fn passes_beside_rule(strokes: [Str]) -> Bool {
  is_lettering_or_rectilinear(sketch.marks_of(strokes + ["0,0 1000,0"]))
}

test "lettering is at most 5 mm wide and 5 mm high" {
  expect passes_beside_rule([]) and passes_beside_rule(["0,100 200,300"])
  expect not passes_beside_rule([each("0,100 201,300", "0,100 200,301")])
}

test "a stroke that comes within 0.3 mm of a larger one isn't lettering, wherever it does" {
  expect passes_beside_rule([each("500,13 600,100", "400,100 500,13 600,100", "1009,9 1100,100")])
  touching = each("500,12 600,100", "400,100 500,12 600,100", "500,-90 600,90", "950,60 1060,-50")
  expect not passes_beside_rule([touching])
  expect not passes_beside_rule([each("600,212 500,12", "1212,100 1012,0", "-212,-100 -12,0")])
}

test "lettering may touch other small strokes, even a tick that touches a larger one" {
  expect passes_beside_rule(["0,100 100,200", "0,200 100,100"])
  expect passes_beside_rule(["500,0 500,200", "500,200 600,300"])
  expect not passes_beside_rule(["500,0 500,201", "500,200 600,300"])
}

// Returns a scribble of about the largest size for a letter, or a longer path that's rectilinear.
fn random_points(edit rng: random.Rng) -> List<Point> {
  start = Point { x: rng.below(1000) - 500, y: rng.below(1000) - 500 }
  if rng.below(2) == 0 {
    return List.filled_by(1 + rng.below(4), _ => {
      Point { x: start.x + rng.below(220), y: start.y + rng.below(220) }
    })
  }

  corner = Point { x: start.x + rng.below(1200) - 600, y: start.y + rng.below(13) }
  [start, corner, Point { x: corner.x + rng.below(13), y: corner.y + rng.below(1200) - 600 }]
}

test "a group passes just when each stroke, taken by itself, is rectilinear or is lettering" {
  var rng = random.new(1), passed = 0
  for _ in 0..10_000 {
    all = List.filled_by(
      rng.below(9),
      line => Mark(line, random_points(edit rng), is_dashed: false),
    )
    strokes = all.map(mark => Stroke { points: mark.points })
    expected = every at, mark in all {
      mark.is_rectilinear() or drawn_letters.is_lettering(strokes[at], strokes)
    }

    expect is_lettering_or_rectilinear(all) == expected
    if expected { passed += 1 }
  }

  expect 2000 < passed < 8000
}
