// Stippling never changes what a pot with an unbroken inner wall measures.
import math { pi }
import random
import server/scenarios { CommandResult }
import ./geometry { Arrow, closest_on, distance, partway }
import ./plot { Stroke }
import ./spin { Vessel }
import ./testing/command { expect_result }
import ./testing/curved_pots { Style }
import ./testing/files { center_stroke, rim_stroke, unlabeled_bar }
import ./testing/sketch { expect_ignored, measurement_of, vessel_of }
import ./testing/straight_pots { Pot }
import ./testing/whole_pots { Family }

fn row(from: Int, to: Int, y: Int) -> List<Text> {
  List.filled_by((to - from) / 80 + 1, n => "{from + 80 * n},{y}")
}

fn column(x: Int, from: Int, to: Int) -> List<Text> {
  List.filled_by((to - from) / 80 + 1, n => "{x},{from + 80 * n}")
}

const center_line = "0,0 0,1200"
const jar: List<Text> = ["0,100 800,100 800,1100 900,1100 900,0 0,0"]
const coil_joins: List<Text> = ["800,260 830,300", "800,780 830,740"]

test "a row of dots from a tick to the center line isn't the floor" {
  expect_ignored(row(60, 380, 55), jar + ["480,100 440,65"], center_line)
}

test "stippling on both sides of a full section changes nothing" {
  far_side: List<Text> = ["0,100 -800,100 -800,1100 -900,1100 -900,0 0,0", "-480,100 -440,65"]
  dots = row(60, 380, 55) + row(-380, -60, 55) + column(850, 200, 900) + column(-850, 200, 900)
  expect_ignored(dots, jar + far_side + ["480,100 440,65"], center_line)
}

test "stippling changes nothing where the outer wall is dotted" {
  pot = column(900, 400, 640) + ["900,720 900,1100 800,1100 800,100 0,100", "900,320 900,0 0,0"]
  expect_ignored(column(830, 360, 680), pot + coil_joins, center_line)
}

test "a column of stippling that's as tall as the center line isn't its rival" {
  expect_ignored(
    column(850, 5, 1195) + ["850,1195"],
    ["0,100 800,100 800,1200 900,1200 900,0 0,0"],
    center_line,
  )
}

test "a wall that really is dotted is still followed, between stippled sherds" {
  sherds: List<Text> = [
    "0,100 800,100 800,400 900,400 900,0 0,0",
    "800,800 800,1100 900,1100 900,800 800,800",
  ]
  dashes: List<Text> = ["800,450 800,520", "900,450 900,520"]
  pot = sherds + dashes + column(800, 570, 730) + column(900, 570, 730)
  expect_ignored(
    row(60, 860, 50) + column(850, 130, 370) + column(850, 850, 1050),
    pot,
    center_line,
  )
}

test "a dotted inner wall doesn't give way to a mark over it" {
  pot = column(800, 480, 720) + ["0,100 800,100 800,400", "800,800 800,1100 900,1100 900,0 0,0"]
  expect_ignored(["800,300 650,450 650,750 800,900"], pot, center_line)
}

test "a dotted floor doesn't give way to a ridge line at its edge" {
  dots: List<Text> = ["480,240", "420,190", "350,150", "270,125", "180,110", "90,105"]
  expect_ignored(["0,300 540,300"], dots + ["540,300 900,700 1000,700 600,0 0,0"], center_line)
}

test "the short pieces of a solid wall aren't stippling" {
  corner: List<Text> = ["740,100 760,100", "760,100 780,100", "780,100 800,100", "800,100 800,120"]
  pot = corner + ["0,100 740,100", "800,120 800,1100 900,1100 900,0 0,0"]
  expect_ignored(row(60, 860, 50), pot, center_line)
}

test "a stippled section's dots aren't measured as its wall" with scenarios {
  ticked_jar = """
    {center_stroke}{rim_stroke}{unlabeled_bar}
    PU0,60;PD800,60,800,800,880,800,880,0,0,0;
    PU800,160;PD830,200;PU800,660;PD830,620;
    """
  dots = each("", "PU830,240;PD;PU830,340;PD;PU830,440;PD;PU830,540;PD;")
  stdout = """
    Scale            1:4.00, as given
    Rim width        16.0 cm
    Depth            7.4 cm
    Capacity         1487.9 mL
      surviving      1487.9 mL
      reconstructed  0.0 mL
    Inner wall       15.4 cm

    """
  expect_result("measure in --scale 1:4", ticked_jar + dots, CommandResult { stdout })
}

// Whether a point is inside a section, and clear of its lost parts.
fn is_in_sherd(point: Point, cut: Section) -> Bool {
  path = cut.inner + cut.outer
  beyond = path.count(step => {
    (step.from.y > point.y) != (step.to.y > point.y)
      and F64(cut.side.sign) * step.span().y * step.span().cross(arrow(step.from, point)) > 0.0
  })

  nearest = path.min_by(step => distance(point, closest_on(step.from, step.to, point)))
  beyond % 2 == 1 and cut.side.sign * (point.x - cut.center_x) > 0 and nearest?.is_dashed == false
}

fn shifted(point: Point, by: Arrow) -> Point {
  Point {
    x: point.x + (by.x.round().to_int() else panic("it's on the paper")),
    y: point.y + (by.y.round().to_int() else panic("it's on the paper")),
  }
}

fn random_step(length: F64, edit rng: random.Rng) -> Arrow {
  angle = 2.0 * pi * rng.float()
  Arrow { x: angle.cos(), y: angle.sin() } * length
}

fn random_place(cut: Section, edit rng: random.Rng) -> Point {
  whole_pots.point_at(cut.inner, rng.float() * network.length(cut.inner))
}

// Returns ticks that go a little way into the clay from the inner wall, as coil joins do.
fn random_ticks(cut: Section, edit rng: random.Rng) -> List<Stroke> {
  var ticks = List<Stroke>()
  for _ in 0..rng.below(16) {
    from = random_place(cut, edit rng)
    to = shifted(from, random_step(36.0 + 24.0 * rng.float(), edit rng))
    if [to, partway(from, to, 0.5)].all(point => is_in_sherd(point, cut)) {
      ticks.push(Stroke { points: [from, to] })
    }
  }

  ticks
}

// Returns dots, or flecks of up to 0.5 mm, anywhere in the clay within 3 mm of the inner wall.
fn random_stippling(cut: Section, edit rng: random.Rng) -> List<Stroke> {
  longest = if rng.below(3) == 0 { 20.0 } else { 0.0 }
  var specks = List<Stroke>()
  for _ in 0..20 + rng.below(600) {
    from = shifted(random_place(cut, edit rng), random_step(120.0 * rng.float(), edit rng))
    to = shifted(from, random_step(longest * rng.float(), edit rng))
    if is_in_sherd(from, cut) and is_in_sherd(to, cut) {
      specks.push(Stroke { points: [from, to] })
    }
  }

  specks
}

// All that a report says of a pot, apart from its scale.
fn figures_of(strokes: [Stroke]) -> (Vessel, Int, Bool)? {
  measurement_of(strokes).map(found => (found.vessel, found.profile.headroom, found.has_rim_line))
}

fn random_whole_pot(family: Family, edit rng: random.Rng) -> List<Stroke> {
  if family != :hatched {
    return whole_pots.random_pot(family, has_gaps: false, edit rng)
  }

  curved_pots.unfilled(Style {
    ..curved_pots.random_style(edit rng),
    dashes: curved_pots.Dashes.all[rng.below(2)],
  })
}

// Recognition goes by rules of thumb, so these are fixed samples.
test "stippling changes nothing about a pot whose inner wall is unbroken, whatever its coil joins" {
  set_time_limit(120s)
  family = each(Family.all)
  var rng = random.new(1)
  for _ in 0..200 {
    pot = random_whole_pot(family, edit rng)
    cut = measurement_of(pot)?.profile.cut else panic("the pot is complete")
    plain = pot + random_ticks(cut, edit rng)
    stippling = random_stippling(cut, edit rng)

    // Ticks can pass for a crack or a broken edge by themselves, and the wall is then broken.
    traced = measurement_of(plain)?.profile.cut else continue
    if traced.inner.any(step => step.line is none) { continue }
    is_same = figures_of(plain + stippling) == figures_of(plain)
    expect (if is_same { none } else { some((plain, stippling)) }) is none
  }
}

// Returns dots or short, upright brush marks on the side that shows the pot's surface.
fn random_ornament(pot: Pot, depth: Int, edit rng: random.Rng) -> List<Stroke> {
  (sign, length) = (if pot.is_mirrored { 1 } else { -1 }, rng.below(2) * 60)
  List.filled_by(rng.below(400), _ => {
    (x, y) = (sign * (1 + rng.below(250)), 20 + rng.below(depth - 100))
    Stroke { points: [Point { x, y }, Point { x, y: y + length }] }
  })
}

test "stippling and brush marks on the far side change no figures" {
  set_time_limit(120s)
  var rng = random.new(3)
  for _ in 0..500 {
    pot = straight_pots.complete_pot(edit rng)
    plain = pot.drawing().strokes
    vessel = vessel_of(plain) else panic("the pot is complete")
    ornament = random_ornament(pot, vessel.depth, edit rng)
    expect (if vessel_of(plain + ornament) == vessel { none } else { some((pot, ornament)) })
      is none
  }
}
