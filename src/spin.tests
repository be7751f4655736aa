import ./plot { Point }
import ./testing/sketch

// The wall's steps are dashed if their numbers, from 0, are in `dashed`.
fn spun(wall: [Point], dashed: [Int]) -> Vessel {
  inner = List.filled_by(wall.size - 1, at => {
    Segment {
      from: wall[at],
      to: wall[at + 1],
      line: 0,
      is_dashed: dashed.has(at),
      is_level_at_center: false,
    }
  })

  vessel_of(Section { center_x: 0, side: :right, inner, outer: [] })
}

fn is_close(a: F64, b: F64) -> Bool { (a - b).abs() <= 1e-6 * (1.0 + b.abs()) }

test "a cylinder and a cone hold what their formulas say" {
  cylinder = spun(sketch.points("0,10 300,10 300,510"), [])
  expect cylinder.rim_width == 600 and cylinder.depth == 500
  expect is_close(cylinder.capacity.surviving, pi * 300.0 * 300.0 * 500.0)
  expect cylinder.capacity.reconstructed == 0.0 and cylinder.portions == []

  cone = spun(sketch.points("0,0 -300,500"), [0])
  expect is_close(cone.capacity.reconstructed, pi * 300.0 * 300.0 * 500.0 / 3.0)
  expect cone.capacity.surviving == 0.0 and cone.is_rim_dashed and cone.is_floor_dashed
}

test "a raised floor takes room away, and the depth is to the lowest point" {
  vessel = spun(sketch.points("0,90 100,0 300,0 300,500"), [0])
  mound = pi * 100.0 * 100.0 * 90.0 / 3.0
  expect vessel.depth == 500
  expect is_close(vessel.capacity.total(), pi * 300.0 * 300.0 * 500.0 - mound)
  expect is_close(vessel.capacity.reconstructed, pi * 300.0 * 300.0 * 90.0 - mound)
}

test "each dashed run is a portion" {
  vessel = spun(sketch.points("0,10 300,10 300,110 300,160 300,210 300,510"), [0, 2, 3])
  expect vessel.portions == [
    Portion { heights: Band { low: 0, high: 0 }, length: 300.0 },
    Portion { heights: Band { low: 100, high: 200 }, length: 100.0 },
  ]
  expect is_close(vessel.capacity.reconstructed, pi * 300.0 * 300.0 * 100.0)
  expect vessel.is_floor_dashed and not vessel.is_rim_dashed
}

// The model stacks discs one unit thick. Simpson's rule makes each disc's volume exact.
test "the capacity matches a stack of discs" (steps: List<(u8, u8, Bool)>) {
  var wall = [Point { x: 0, y: 0 }] + [Point { x: 50, y: 0 }][..], dashed = List<Int>()
  var surviving = 0.0, reconstructed = 0.0
  for (radius, rise, is_dashed) in steps {
    from = wall[wall.size - 1]
    if is_dashed { dashed.push(wall.size - 1) }
    wall.push(Point { x: radius, y: from.y + rise })
    for disc in 0..Int(rise) {
      areas = [0.0, 0.5, 1.0].map(part => {
        pi * (F64(from.x) + F64(radius - from.x) * (F64(disc) + part) / F64(rise)).powi(2)
      })

      volume = (areas[0] + 4.0 * areas[1] + areas[2]) / 6.0
      if is_dashed { reconstructed += volume } else { surviving += volume }
    }
  }

  capacity = spun(wall, dashed).capacity
  expect is_close(capacity.surviving, surviving) and is_close(capacity.reconstructed, reconstructed)
}
