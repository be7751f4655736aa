// Draws dishes whose walls curve up gently from the floor, and ridge lines that crowd together on
// them. Such a line touches the wall long before it ends, and the wall's own dashes are near level.
import math { pi }
import random
import ../geometry { Arrow }
import ../plot { Drawing, Point, Stroke }
import ./sketch { rounded }
import ./straight_pots { Pen }

// How the part of the wall that's lost is shown. A `gap` is one break in the inner face.
pub type Lost = nothing | line_type | lifted_pen | gap

// How the solid parts of each face are divided into strokes.
pub type Division = unbroken | floor_apart | chopped

// The inner wall is a parabola, which rises by `depth` over `run` from the edge of a flat floor.
pub data Dish {
  floor: Int,
  run: Int,
  depth: Int,
  thickness: Int,
  step: Int,  // between a stroke's points
  division: Division,
  lost: Lost,
  lost_from: Int,  // the distance from the center line
  has_broken_edges: Bool,
  has_far_side: Bool,
  is_mirrored: Bool,
}

pub fn random_dish(edit rng: random.Rng) -> Dish {
  (floor, run) = (200 + rng.below(500), 600 + rng.below(900))
  Dish {
    floor,
    run,
    depth: 150 + rng.below(350),
    thickness: 40 + rng.below(50),
    step: 25 + rng.below(100),
    division: Division.all[rng.below(Division.all.size)],
    lost: Lost.all[rng.below(Lost.all.size)],
    lost_from: floor + if rng.below(4) == 0 { 0 } else { rng.below(run - 550) },
    has_broken_edges: rng.below(2) == 0,
    has_far_side: rng.below(2) == 0,
    is_mirrored: rng.below(2) == 0,
  }
}

fn Dish.radius(self) -> Int { @floor + @run }

fn Dish.lost_to(self) -> Int {
  @lost_from + if @lost == :gap { 80 } else { 370 }
}

// Whether more than a pen's width of the inner wall between two points is in the part that's lost.
pub fn Dish.is_lost(self, from: Point, to: Point) -> Bool {
  @lost != :nothing and min(to.x.abs(), @lost_to()) - max(from.x.abs(), @lost_from) > 12
}

// Returns the point that's `into` the clay from the inner wall, where that's `x` from the center.
fn Dish.point(self, x: Int, into: Int = 0) -> Point {
  share = F64(max(x - @floor, 0)) / F64(@run)
  down = Arrow { x: 2.0 * share * F64(@depth), y: -F64(@run) }.unit()
  place = Arrow { x: F64(x), y: share * share * F64(@depth) } + down * F64(into)
  Point { x: rounded(if @is_mirrored { -place.x } else { place.x }), y: rounded(place.y) }
}

// What the whole dish holds, by integrating the parabola.
pub fn Dish.capacity(self) -> F64 {
  (floor, run) = (F64(@floor), F64(@run))
  pi * F64(@depth) * (floor * floor + floor * run * 4.0 / 3.0 + run * run / 2.0)
}

fn Dish.curve(self, from: Int, to: Int, into: Int) -> Stroke {
  count = (to - from).ceil_div(@step)
  Stroke { points: List.filled_by(count + 1, n => @point(from + (to - from) * n / count, into)) }
}

fn Dish.solid(self, from: Int, to: Int, into: Int) -> List<Stroke> {
  if from >= to { return [] }
  if @division == :floor_apart and from < @floor < to {
    return [@curve(from, @floor, into), @curve(@floor, to, into)]
  }

  points = @curve(from, to, into).points
  if @division != :chopped { return [Stroke { points }] }
  List.filled_by(points.size - 1, n => Stroke { points: points[n..n + 2] })
}

fn Dish.lost_part(self, into: Int) -> List<Stroke> {
  match @lost {
    :line_type => [Stroke { ..@curve(@lost_from, @lost_to(), into), is_dashed: true }]
    :lifted_pen => [40, 150, 260].map(at => @curve(@lost_from + at, @lost_from + at + 70, into))
    :nothing | :gap => []
  }
}

fn Dish.face(self, from: Int, into: Int) -> List<Stroke> {
  if @lost == :nothing or (@lost == :gap and into > 0) or from > @lost_from {
    return @solid(from, @radius(), into)
  }

  @solid(from, @lost_from, into) + @lost_part(into) + @solid(@lost_to(), @radius(), into)
}

fn Dish.edge(self, x: Int) -> Stroke { Stroke { points: [@point(x), @point(x, @thickness)] } }

fn opposite(point: Point) -> Point { Point { x: -point.x, y: point.y } }

// Draws what's left of the dish, from a distance off the center line out to the rim.
fn Dish.drawing_from(self, from: Int) -> Drawing {
  center = Stroke { points: [Point { x: 0, y: -200 }, Point { x: 0, y: @depth + 100 }] }
  var strokes = @face(from, 0) + @face(from, @thickness) + [center, @edge(@radius())]
  if from > 0 { strokes.push(@edge(from)) }
  if @has_broken_edges and @lost is :line_type | :lifted_pen and from < @lost_from {
    strokes += [@edge(@lost_from), @edge(@lost_to())]
  }

  if @has_far_side {
    rim = @point(@radius())
    strokes.push(Stroke { points: [opposite(rim), rim] })
    outline = @curve(from, @radius(), @thickness).points + [rim]
    strokes.push(Stroke { points: outline.map(opposite) })
  }

  Drawing { strokes }
}

pub fn Dish.drawing(self) -> Drawing { @drawing_from(0) }

// A sherd is broken off a third of the way along the wall, which is a ninth of the way up.
pub fn Dish.sherd(self) -> Drawing { @drawing_from(@floor + @run / 3) }

pub fn Dish.sherd_bottom(self) -> Int { @depth.ceil_div(9) }

pub fn Dish.ridge(self, height: Int, pen: Pen) -> List<Stroke> {
  x = @floor + rounded(F64(@run) * (F64(height) / F64(@depth)).sqrt())
  straight_pots.line(Point { x: 0, y: height }, Point { x: @point(x).x, y: height }, pen)
}

// Returns up to four ridge lines. Each is from `closest` to 1 mm above the one before, and half of
// the time the first is that close to `bottom`.
pub fn Dish.crowded_ridges(self, bottom: Int, closest: Int, edit rng: random.Rng) -> List<Stroke> {
  var height = bottom + if rng.below(2) == 0 { 0 } else { rng.below(@depth / 2) }
  var strokes = List<Stroke>()
  for _ in 0..1 + rng.below(4) {
    height += closest + rng.below(41 - closest)
    if height < @depth - 12 { strokes += @ridge(height, Pen.all[rng.below(Pen.all.size)]) }
  }

  strokes
}
