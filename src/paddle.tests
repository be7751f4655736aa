// Draws paddle marks in the hollows of pots, and checks that they're never measured as the wall.
import math { pi }
import random
import ./geometry { Box, arrow, closest_on, distance, partway, touch }
import ./network { Segment }
import ./plot { Point, Stroke }
import ./section { Section }
import ./spin { Vessel }
import ./testing/curved_pots
import ./testing/shallow_dishes
import ./testing/sketch { measurement_of, vessel_of }
import ./testing/straight_pots { Pen, Pot }

// Returns the point that's this far along a wall.
pub fn point_at(wall: [Segment], along: F64) -> Point {
  var left = along
  for step in wall {
    length = step.span().length()
    if left < length { return partway(step.from, step.to, left / length) }
    left -= length
  }

  wall[wall.size - 1].to
}

// Whether a point is between the center line and the inner wall, and well clear of both.
fn is_in_hollow(point: Point, cut: Section) -> Bool {
  radius = cut.side.sign * (point.x - cut.center_x)
  beyond = cut.inner.count(step => {
    (step.from.y > point.y) != (step.to.y > point.y)
      and F64(cut.side.sign) * step.span().y * step.span().cross(arrow(step.from, point)) > 0.0
  })

  radius > 2 * touch
    and (beyond % 2 == 1 or point.y >= cut.rim().y)
    and cut.inner.all(step => distance(point, closest_on(step.from, step.to, point)) > F64(touch))
}

// Returns an arc that starts and ends on the inner wall, if it stays in the hollow in between.
fn random_arc(cut: Section, edit rng: random.Rng) -> List<Point>? {
  start = rng.float() * network.length(cut.inner)
  (from, to) =
    (point_at(cut.inner, start), point_at(cut.inner, start + 150.0 + 500.0 * rng.float()))
  chord = arrow(from, to)
  if chord.length() < 150.0 { return none }
  (count, bulge) = (3 + rng.below(8), 0.15 + 0.35 * rng.float())
  points = List.filled_by(count + 1, n => {
    share = F64(n) / F64(count)
    base = partway(from, to, share)
    aside = Point { x: base.x - (to.y - from.y), y: base.y + (to.x - from.x) }
    partway(base, aside, F64(cut.side.sign) * bulge * (pi * share).sin())
  })

  middles = List.filled_by(count, n => partway(points[n], points[n + 1], 0.5))
  if (points[1..count] + middles).all(point => is_in_hollow(point, cut)) { points } else { none }
}

// A lifted pen leaves a gap in the middle of each straight piece of the arc.
fn drawn(arc: [Point], pen: Pen) -> List<Stroke> {
  match pen {
    :solid | :line_type => [Stroke { points: arc, is_dashed: pen == :line_type }]
    :chopped => List.filled_by(arc.size - 1, n => Stroke { points: arc[n..n + 2] })
    :lifted => List.filled_by(arc.size, n => {
      before = if n > 0 { [partway(arc[n], arc[n - 1], 0.35)][..] } else { [] }
      after = if n + 1 < arc.size { [partway(arc[n], arc[n + 1], 0.35)][..] } else { [] }
      Stroke { points: before + [arc[n]] + after }
    })
  }
}

// Returns up to `most` marks, which may cross each other. No dash of one is much under 1 mm long.
fn random_marks(cut: Section, most: Int, edit rng: random.Rng) -> List<Stroke> {
  var strokes = List<Stroke>()
  for _ in 0..1 + rng.below(most) {
    arc = random_arc(cut, edit rng) else continue
    if Box.around(arc).top > cut.rim().y { continue }
    pen = Pen.all[rng.below(Pen.all.size)]
    is_fine = any n in 1..arc.size { distance(arc[n - 1], arc[n]) < 100.0 }
    if pen != :lifted or not is_fine { strokes += drawn(arc, pen) }
  }

  strokes
}

pub type Family = straight_sided | shallow | hatched

// Returns a complete pot. If it has gaps, part of its wall is dashed by lifting the pen.
pub fn random_pot(family: Family, has_gaps: Bool, edit rng: random.Rng) -> List<Stroke> {
  drawing = match family {
    :straight_sided => {
      pot = straight_pots.random_pot(edit rng)
      Pot {
        ..pot,
        loss: if pot.loss.has_floor() { pot.loss } else { :whole },
        wall_pen: if has_gaps {
          :lifted
        } else if pot.wall_pen == :lifted {
          :solid
        } else {
          pot.wall_pen
        },
      }.drawing()
    }
    :shallow => {
      lost = shallow_dishes.Lost.all[rng.below(2) + if has_gaps { 2 } else { 0 }]
      shallow_dishes.Dish { ..shallow_dishes.random_dish(edit rng), lost }.drawing()
    }
    :hatched => {
      dashes = curved_pots.Dashes.all[if has_gaps { 2 } else { rng.below(2) }]
      curved_pots.draw(curved_pots.Style { ..curved_pots.random_style(edit rng), dashes }).0
    }
  }

  drawing.strokes
}

// What marks did to a pot's figures. They `shifted` them if they only moved the wall's joints.
type Effect = nothing | shifted | refused | misled

fn effect_of(marks: [Stroke], plain: [Stroke], before: Vessel) -> Effect {
  after = vessel_of(plain + marks) else return :refused
  if after == before { return :nothing }
  (was, now) = (before.capacity, after.capacity)
  error = max((now.total() - was.total()).abs(), (now.reconstructed - was.reconstructed).abs())
  if error < was.total() / 200.0 { :shifted } else { :misled }
}

// Recognition goes by rules of thumb, so these are fixed samples.
test "a pot with a mark in its hollow gets its own figures" {
  set_time_limit(120s)
  family = each(Family.straight_sided, :shallow)
  var rng = random.new(1)
  for _ in 0..600 {
    plain = random_pot(family, has_gaps: false, edit rng)
    before = measurement_of(plain) else panic("the pot is complete")
    marks = random_marks(before.profile.cut, most: 1, edit rng)
    effect = effect_of(marks, plain, before.vessel)
    expect (if effect is :nothing | :shifted { none } else { some((effect, plain, marks)) }) is none
  }
}

test "marks that cross, or end among dashes or hatching, are never measured as the wall" {
  set_time_limit(120s)
  (family, has_gaps) = (each(Family.all), each(false, true))
  var rng = random.new(2), refused = 0
  for _ in 0..150 {
    plain = random_pot(family, has_gaps, edit rng)
    before = measurement_of(plain) else panic("the pot is complete")
    marks = random_marks(before.profile.cut, most: 4, edit rng)
    effect = effect_of(marks, plain, before.vessel)
    expect (if effect == :misled { some((plain, marks)) } else { none }) is none
    if effect == :refused { refused += 1 }
  }

  // A mark that ends in a gap can keep it from being bridged, but that's rare.
  expect refused <= if has_gaps { 12 } else { 3 }
}

test "a sherd gets no capacity from its ridge lines, whatever marks are on its wall" {
  set_time_limit(120s)
  var rng = random.new(3)
  for _ in 0..1500 {
    pot = straight_pots.random_pot(edit rng)
    if pot.loss.has_floor() { continue }
    whole = measurement_of(Pot { ..pot, loss: :whole }.drawing().strokes)
      else panic("the pot is complete")

    // The floor is lost, and so is the lowest fifth of the wall's first piece.
    marks = random_marks(whole.profile.cut, most: 1, edit rng)
    if marks.any(mark => mark.points.any(point => point.y <= 180)) { continue }
    strokes = pot.drawing().strokes + pot.random_ridges(edit rng)
    expect measurement_of(strokes + marks).map(_ => (strokes, marks)) is none
  }
}
