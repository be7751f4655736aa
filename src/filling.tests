// Fills the clay of pots with stippling or hatching, and checks that they measure as they did.
import math { pi }
import random
import ./geometry { Arrow, arrow, closest_on, distance, partway, touch }
import ./network { Segment }
import ./plot { Point, Stroke }
import ./section { Section }
import ./spin { Vessel }
import ./testing/curved_pots { Style }
import ./testing/sketch { measurement_of }
import ./paddle { Family }

// Whether a point is inside a section, and clear of its lost parts.
fn is_in_sherd(point: Point, cut: Section) -> Bool {
  path = cut.inner + cut.outer
  beyond = path.count(step => {
    (step.from.y > point.y) != (step.to.y > point.y)
      and F64(cut.side.sign) * step.span().y * step.span().cross(arrow(step.from, point)) > 0.0
  })

  nearest = path.min_by(step => distance(point, closest_on(step.from, step.to, point)))
  beyond % 2 == 1 and cut.side.sign * (point.x - cut.center_x) > 0 and nearest?.is_dashed == false
}

fn shifted(point: Point, by: Arrow) -> Point {
  Point {
    x: point.x + (by.x.round().to_int() else panic("it's on the paper")),
    y: point.y + (by.y.round().to_int() else panic("it's on the paper")),
  }
}

fn random_step(length: F64, edit rng: random.Rng) -> Arrow {
  angle = 2.0 * pi * rng.float()
  Arrow { x: angle.cos(), y: angle.sin() } * length
}

fn random_place(cut: Section, edit rng: random.Rng) -> Point {
  paddle.point_at(cut.inner, rng.float() * network.length(cut.inner))
}

// Returns ticks that go a little way into the clay from the inner wall, as coil joins do.
fn random_ticks(cut: Section, edit rng: random.Rng) -> List<Stroke> {
  var ticks = List<Stroke>()
  for _ in 0..rng.below(16) {
    from = random_place(cut, edit rng)
    to = shifted(from, random_step(36.0 + 24.0 * rng.float(), edit rng))
    if [to, partway(from, to, 0.5)].all(point => is_in_sherd(point, cut)) {
      ticks.push(Stroke { points: [from, to] })
    }
  }

  ticks
}

// Returns dots, or flecks of up to 0.5 mm, anywhere in the clay within 3 mm of the inner wall.
fn random_stippling(cut: Section, edit rng: random.Rng) -> List<Stroke> {
  longest = if rng.below(3) == 0 { 20.0 } else { 0.0 }
  var specks = List<Stroke>()
  for _ in 0..20 + rng.below(600) {
    from = shifted(random_place(cut, edit rng), random_step(120.0 * rng.float(), edit rng))
    to = shifted(from, random_step(longest * rng.float(), edit rng))
    if is_in_sherd(from, cut) and is_in_sherd(to, cut) {
      specks.push(Stroke { points: [from, to] })
    }
  }

  specks
}

// All that a report says of a pot, apart from its scale.
fn figures_of(strokes: [Stroke]) -> (Vessel, Int, Bool)? {
  measurement_of(strokes).map(found => (found.vessel, found.profile.headroom, found.has_rim_line))
}

fn random_whole_pot(family: Family, edit rng: random.Rng) -> List<Stroke> {
  if family != :hatched { return paddle.random_pot(family, has_gaps: false, edit rng) }
  curved_pots.unfilled(Style {
    ..curved_pots.random_style(edit rng),
    dashes: curved_pots.Dashes.all[rng.below(2)],
  })
}

// Recognition goes by rules of thumb, so these are fixed samples.
test "stippling changes nothing about a pot whose inner wall is unbroken, whatever its coil joins" {
  set_time_limit(120s)
  family = each(Family.all)
  var rng = random.new(1)
  for _ in 0..200 {
    pot = random_whole_pot(family, edit rng)
    cut = measurement_of(pot)?.profile.cut else panic("the pot is complete")
    plain = pot + random_ticks(cut, edit rng)
    stippling = random_stippling(cut, edit rng)

    // Ticks can pass for a crack or a broken edge by themselves, and the wall is then broken.
    traced = measurement_of(plain)?.profile.cut else continue
    if traced.inner.any(step => step.line is none) { continue }
    is_same = figures_of(plain + stippling) == figures_of(plain)
    expect (if is_same { none } else { some((plain, stippling)) }) is none
  }
}

fn random_broken_style(edit rng: random.Rng) -> Style {
  Style { ..curved_pots.random_style(edit rng), dashes: :lifted_pen }
}

// Whether hatching runs within about 20 degrees of a wall's dashes, so that they look alike.
fn runs_along(hatching: [Stroke], wall: [Segment]) -> Bool {
  spans = hatching.map(stroke => arrow(stroke.points[0], stroke.points[1]))
  slant = spans.max_by(span => span.length())?.unit() else panic("there's hatching")
  wall.any(step => step.line is none and step.span().unit().dot(slant).abs() > 0.94)
}

// The corners of the reconstructed part of an inner wall that are over a pen's width from another.
fn strays_from(real: [Segment], traced: [Segment]) -> List<Point> {
  traced.filter(step => step.is_dashed).map(step => step.to).filter(point => {
    real.all(step => distance(point, closest_on(step.from, step.to, point)) > F64(touch))
  })
}

test "hatching that ends at an open break doesn't lead the inner wall into the clay" {
  set_time_limit(120s)
  var rng = random.new(2)
  for _ in 0..600 {
    style = random_broken_style(edit rng)
    (plain, hatching) = (curved_pots.unfilled(style), curved_pots.random_hatching(style, edit rng))
    real = measurement_of(plain)?.profile.cut.inner else panic("the pot is complete")
    if runs_along(hatching, real) { continue }
    traced = measurement_of(plain + hatching)?.profile.cut.inner
    is_right = traced is some(wall) and strays_from(real, wall).is_empty()
    expect (if is_right { none } else { some((style, hatching)) }) is none
  }
}
