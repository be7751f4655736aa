// Draws stands that are open at both ends, with lines at their rims, waists and feet.
import random
import ../plot { Drawing, Point, Stroke }
import ./straight_pots { Pen }

// How a section is divided into strokes.
pub type Division = closed | faces | halves | chopped

// The waist is at height 0. Each `flare` is how much further out that end is.
pub data Stand {
  waist: Int,
  top: Int,
  top_flare: Int,
  drop: Int,
  foot_flare: Int,
  thickness: Int,
  waist_swell: Int,
  foot_taper: Int,
  is_curved: Bool,
  division: Division,
  is_mirrored: Bool,
}

pub fn random_stand(edit rng: random.Rng) -> Stand {
  (top, drop, thickness) = (300 + rng.below(600), 320 + rng.below(600), 40 + rng.below(50))
  Stand {
    waist: 300 + rng.below(300),
    top,
    top_flare: rng.below(3 * top / 2),
    drop,
    foot_flare: rng.below(3 * drop / 2) - 150,
    thickness,
    waist_swell: rng.below(30),
    foot_taper: rng.below(thickness / 2),
    is_curved: rng.below(3) == 0,
    division: Division.all[rng.below(Division.all.size)],
    is_mirrored: rng.below(2) == 0,
  }
}

// Returns one face from the waist to an end, at height `y`.
fn Stand.half(self, from: Int, to: Int, y: Int) -> List<Point> {
  count = if @is_curved { 8 } else { 1 }
  sign = if @is_mirrored { -1 } else { 1 }
  List.filled_by(count + 1, n => {
    Point { x: sign * (from + (to - from) * n * n / (count * count)), y: y * n / count }
  })
}

pub fn Stand.drawing(self, edit rng: random.Rng) -> Drawing {
  (rim, foot, middle) =
    (@waist + @top_flare, @waist + @foot_flare, @waist + @thickness + @waist_swell)
  (inner_top, outer_top) = (@half(@waist, rim, @top), @half(middle, rim + @thickness, @top))
  inner_foot = @half(@waist, foot, -@drop)
  outer_foot = @half(middle, foot + @thickness - @foot_taper, -@drop)
  (inner, outer) = (inner_foot.reversed() + inner_top[1..], outer_top.reversed() + outer_foot[1..])
  around = inner + outer + [inner[0]]
  (lip, sole) = (around[inner.size - 1..inner.size + 1], around[around.size - 2..])
  lines: List<List<Point>> = match @division {
    :closed => [around]
    :faces => [inner, outer, lip, sole]
    :halves => [inner_top, inner_foot, outer_top, outer_foot, lip, sole]
    :chopped => List.filled_by(around.size - 1, n => copy around[n..n + 2])
  }

  var strokes = lines.map(points => Stroke { points })
  strokes.push(Stroke { points: [Point { x: 0, y: -@drop - 100 }, Point { x: 0, y: @top + 100 }] })
  for (end, pen) in [
    (lip[0], Pen.solid),
    (sole[rng.below(2)], Pen.solid),
    (inner_top[0], Pen.all[rng.below(Pen.all.size)]),
  ] {
    strokes += straight_pots.line(Point { x: -end.x * rng.below(2), y: end.y }, end, pen)
  }

  Drawing { strokes }
}
