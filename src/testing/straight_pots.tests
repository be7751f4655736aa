// Draws pots whose walls are a few straight pieces, whole or broken, and ridge lines to go on them.
import math { pi }
import random
import ../geometry { Arrow, distance, partway }
import ../plot { Drawing, Point, Stroke }

pub type Shape = saucer | dish | bowl | beaker | jar | ledged | thick_lipped

// The inner wall's corners, from the edge of the floor to the rim.
fn corners_of(shape: Shape) -> List<(Int, Int)> {
  match shape {
    :saucer => [(300, 0), (600, 200)]
    :dish => [(500, 0), (800, 80), (1000, 300)]
    :bowl | :thick_lipped => [(400, 0), (650, 300), (800, 740)]
    :beaker => [(400, 0), (400, 900)]
    :jar => [(500, 0), (900, 800), (700, 1300), (850, 1600)]
    :ledged => [(300, 0), (600, 400), (800, 400), (860, 700)]
  }
}

pub type Loss =
  | whole
  | cracked  // A broken edge starts at the floor's corner, but nothing is missing.
  | rim_sherd
  | underlined  // It's a rim sherd, and the far side's outline is closed by a line.
  | holed       // The middle of the floor is gone, and the far side shows through.
  | unfloored   // The outer wall is all there, but the inner one stops short.

pub fn Loss.has_floor(self) -> Bool { self is :whole | :cracked }

pub type Pen = solid | line_type | lifted | chopped

pub data Pot {
  shape: Shape,
  loss: Loss,
  thickness: Int,
  base: Int,  // from the floor down to the ground
  has_foot_ring: Bool,
  is_in_pieces: Bool,  // Each straight piece is a stroke of its own.
  wall_pen: Pen,       // for the middle of the wall's lowest piece
  is_mirrored: Bool,
}

pub fn random_pot(edit rng: random.Rng) -> Pot {
  thickness = 30 + rng.below(60)
  Pot {
    shape: Shape.all[rng.below(Shape.all.size)],
    loss: Loss.all[rng.below(Loss.all.size)],
    thickness,
    base: thickness + 20 + rng.below(if rng.below(2) == 0 { 60 } else { 2000 }),
    has_foot_ring: rng.below(3) == 0,
    is_in_pieces: rng.below(2) == 0,
    wall_pen: Pen.all[rng.below(Pen.all.size)],
    is_mirrored: rng.below(2) == 0,
  }
}

pub fn complete_pot(edit rng: random.Rng) -> Pot {
  Pot { ..random_pot(edit rng), loss: if rng.below(2) == 0 { :whole } else { :cracked } }
}

fn at(x: F64, y: F64) -> Arrow { Arrow { x, y } }

fn between(from: Arrow, to: Arrow, share: F64) -> Arrow { from + (to - from) * share }

fn Pot.inner(self) -> List<Arrow> { corners_of(@shape).map(((x, y)) => at(F64(x), F64(y))) }

fn Pot.outer(self) -> List<Arrow> {
  inner = @inner()
  List.filled_by(inner.size, n => {
    (low, high) = (max(n, 1), min(n + 1, inner.size - 1))
    (below, above) = ((inner[low] - inner[low - 1]).unit(), (inner[high] - inner[high - 1]).unit())
    miter = (below + above) / (1.0 + below.dot(above))
    swell = if @shape == :thick_lipped and n > 0 { 2.5 } else { 1.0 }
    inner[n] + at(miter.y, -miter.x) * F64(@thickness) * swell
  })
}

// What the whole pot holds, as a stack of cones.
pub fn Pot.capacity(self) -> F64 {
  inner = @inner()
  var total = 0.0
  for n in 1..inner.size {
    (a, b) = (inner[n - 1], inner[n])
    total += pi * (a.x * a.x + a.x * b.x + b.x * b.x) * (b.y - a.y) / 3.0
  }

  total
}

fn Pot.point(self, place: Arrow) -> Point {
  x = if @is_mirrored { -place.x } else { place.x }
  Point {
    x: x.round().to_int() else panic("it's on the paper"),
    y: place.y.round().to_int() else panic("it's on the paper"),
  }
}

fn Pot.stroke(self, along: [Arrow]) -> Stroke {
  Stroke { points: along.map(place => @point(place)) }
}

fn Pot.strokes(self, along: [Arrow]) -> List<Stroke> {
  if not @is_in_pieces { return [@stroke(along)] }
  List.filled_by(along.size - 1, n => @stroke(along[n..n + 2]))
}

// Draws a straight line. A lifted pen leaves out the last third of each piece but the last.
pub fn line(from: Point, to: Point, pen: Pen) -> List<Stroke> {
  if pen is :solid | :line_type {
    return [Stroke { points: [from, to], is_dashed: pen == :line_type }]
  }

  count = (distance(from, to) / 120.0).ceil().to_int_clamped(1, 99)
  inked = if pen == :lifted { 0.67 } else { 1.0 }
  total = F64(count - 1) + inked
  List.filled_by(count, n => {
    Stroke { points: [F64(n), F64(n) + inked].map(along => partway(from, to, along / total)) }
  })
}

// A pot that's lost its floor is broken this far up the lowest piece of its wall.
const break_share = 0.2

pub fn Pot.drawing(self) -> Drawing {
  (inner, outer) = (@inner(), @outer())
  (rim, corner, ground) = (inner[inner.size - 1], outer[0].x, -F64(@base))
  inside = [break_share, 0.3, 0.9].map(share => between(inner[0], inner[1], share))
  outside = between(outer[0], outer[1], break_share)
  var underside: List<Arrow> = [outside, outer[0], at(corner, ground)]
  if @has_foot_ring {
    underside.pop()
    underside += [
      at(corner, ground - 80.0),
      at(corner - 70.0, ground - 80.0),
      at(corner - 90.0, ground),
    ]
  }

  var strokes: List<Stroke> = [@stroke([at(0.0, ground - 200.0), at(0.0, rim.y + 100.0)])]
  strokes += @strokes([at(-rim.x, rim.y), rim])
  var lower: List<Arrow> = [inside[0], inside[1]]
  upper = [inside[2]] + inner[1..] + outer[1..].reversed() + [outside]
  gap = (inner[1] - inner[0]).unit() * if @wall_pen == :lifted { 30.0 } else { 0.0 }
  strokes += line(@point(inside[1] + gap), @point(inside[2] - gap), @wall_pen) + @strokes(upper)
  match @loss {
    :whole | :cracked => {
      lower = [inner[0], inside[1]]
      strokes += @strokes([at(0.0, 0.0), inner[0]]) + @strokes(underside + [at(0.0, ground)])
      if @loss == :cracked { strokes += @strokes([inner[0], outer[0]]) }
    }
    :rim_sherd => lower.insert(0, outside)
    :underlined => {
      lower.insert(0, outside)
      strokes += @strokes([at(-outside.x, outside.y), outside])
    }
    :holed => {
      lower = [at(200.0, ground), at(200.0, 0.0), inner[0], inside[1]]
      strokes += @strokes(underside + [at(200.0, ground)])
      strokes += @strokes([at(-corner, ground), at(200.0, ground)])
    }
    :unfloored => strokes += @strokes(underside + [at(0.0, ground)])
  }

  Drawing { strokes: strokes + @strokes(lower) }
}

// Returns a ridge line, which ends at a corner of the inner wall or anywhere between two, but not
// right at a break. A short, upright piece of wall that stands on a line is just like a broken
// edge.
fn Pot.random_ridge(self, edit rng: random.Rng) -> List<Stroke> {
  inner = @inner()
  n = 1 + rng.below(inner.size - 1)
  clear = if @shape == :beaker and @loss == :underlined { 2 * @thickness } else { 24 }
  least = if n == 1 { break_share + F64(clear) / inner[1].y } else { 0.0 }
  share = if n > 1 and rng.below(3) == 0 { 0.0 } else { least + (0.85 - least) * rng.float() }
  var end = between(inner[n - 1], inner[n], share)
  if @shape == :ledged and (end.y - inner[1].y).abs() <= 12.0 { end = inner[1] }
  start = if rng.below(4) == 0 { -end.x } else { 0.0 }
  miss = if rng.below(2) == 0 { 0.0 } else { 12.0 * rng.float() - 6.0 }
  line(@point(at(start, end.y)), @point(at(end.x + miss, end.y)), Pen.all[rng.below(Pen.all.size)])
}

pub fn Pot.random_ridges(self, edit rng: random.Rng) -> List<Stroke> {
  var strokes = List<Stroke>()
  for _ in 0..1 + rng.below(4) { strokes += @random_ridge(edit rng) }
  strokes
}

// Returns a ridge line in one stroke, which rises or falls toward the wall by less than 1 in 10.
pub fn Pot.slanted_ridge(self, edit rng: random.Rng) -> Stroke {
  ridge = @random_ridge(edit rng)
  end = ridge[ridge.size - 1].points[1]
  rise = end.x * (rng.below(19) - 9) / 100
  Stroke { points: [Point { x: 0, y: end.y - rise }, end] }
}
