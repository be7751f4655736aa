// A paddle mark in the pot's hollow is never measured as the wall.
import math { pi }
import random
import server/scenarios { CommandResult }
import ./geometry { Box, arrow, closest_on, partway }
import ./plot { Stroke }
import ./spin { Vessel }
import ./testing/command { expect_result }
import ./testing/files { bowl_file, bowl_in_real_units, with_scale }
import ./testing/sketch { bowl, centered, expect_ignored, measurement_of, vessel_of }
import ./testing/straight_pots { Pen, Pot }
import ./testing/whole_pots { Family }

// A joint that's added to a straight wall only changes how its capacity is rounded.
fn capacity_of(strokes: [Str]) -> F64? {
  vessel_of(centered(strokes)).map(vessel => vessel.capacity.total().round())
}

const paddle_mark = "500,245 400,330 380,470 460,590 700,615"

test "a mark may be solid or dashed, and in one stroke or several with gaps" {
  strokes = each(
    [paddle_mark][..],
    ["dashed 500,245 400,330 380,470 460,590 700,615"],
    ["500,245 400,330", "400,330 380,470 460,590", "700,615 460,590"],
    ["500,245 400,330 395,365", "388,414 380,470 420,530", "460,590 580,602", "640,609 700,615"],
  )

  expect_ignored(strokes, [bowl])
}

test "a mark may start on the floor, end at the rim, or miss the wall by a pen's width" {
  mark = each(
    "100,60 150,160 250,160 300,60",
    "0,60 100,200 300,280 500,245",
    "200,60 300,250 500,245",
    "400,60 350,200 500,245",
    "300,60 600,430",
    "600,430 560,650 800,800",
    "600,430 560,800 800,800",
    "400,60 300,500 800,800",
    "493,249 400,330 380,470 460,590 706,612",
  )

  expect_ignored([mark], [bowl][..] + each([], ["-860,800 800,800"]))
}

test "marks may be nested, cross each other or end on each other, over a broken edge too" {
  other = each(
    "540,319 480,430 660,541",
    "600,430 500,640 760,726",
    "400,330 300,500 460,590",
    "700,615 660,720 780,763",
  )

  expect_ignored([paddle_mark, other], [bowl][..] + each([], ["560,356 615,333"]))
}

test "a stroke may run along the wall, and then along a mark" {
  strokes = ["0,60 400,60 {paddle_mark} 800,800 860,800 440,0 0,0", "500,245 700,615"]
  expect vessel_of(centered(strokes.map(text => text[..])))?.capacity
    == vessel_of(centered(["0,60 400,60 500,245 700,615 800,800 860,800 440,0 0,0"]))?.capacity
}

test "the wall under a mark is still reconstructed, wherever the mark ends among its dashes" {
  sherds = ["0,60 500,60 500,400 560,400 560,0 0,0", "500,800 500,1200 560,1200 560,800 500,800"]
  dashes = ["500,460 500,560", "500,640 500,740", "560,460 560,560", "560,640 560,740"]
  (low, high) = (each(300, 400, 430, 460, 500), each(700, 740, 770, 800, 900))
  mark = "500,{low} 380,{low + 60} 380,{high - 60} 500,{high}"
  expect_ignored([mark[..]], sherds[..] + dashes)
}

test "a mark on a dish may reach as high as the rim, or higher" {
  dish = ["0,60 300,60 1100,460 1140,410 320,0 0,0"]
  top = each(455, 460, 470, 500)
  expect_ignored(["600,210 650,400 750,{top} 900,360"[..]], dish)
}

test "a crack that touches the inner wall at both ends is followed" {
  cracked = ["0,60 400,60 500,245 630,420 700,615 800,800 860,800 440,0 0,0"]
  expect vessel_of(centered([bowl, "500,245 630,420 700,615"])) == vessel_of(centered(cracked))
  expect vessel_of(centered([bowl, "500,245 630,420 700,615", paddle_mark]))
    == vessel_of(centered(cracked))
}

test "a crack that meets the outer wall isn't followed, whether or not it's joined to it" {
  cracks = each(
    ["500,245 660,420 700,615"][..],
    ["500,245 720,420 700,615"],
    ["500,245 660,420", "660,420 700,615"],
    ["500,245 560,229", "700,615 755,600"],
    ["500,245 560,229", "530,237 600,430"],
    ["700,615 860,800"],
  )

  expect capacity_of([bowl] + cracks) == capacity_of([bowl])
}

test "the outer wall under a handle isn't a branch of the inner wall" {
  cup = ["0,60 500,60 500,1000 560,1000 560,0 0,0", "500,400 560,400", "500,600 560,600"]
  handle = each(
    "560,800 800,800 800,300 560,200",
    "560,700 700,900 800,800 800,300 560,200",
    "560,1000 800,1000 800,300 560,200",
  )

  expect vessel_of(centered(cup + [handle])) == vessel_of(centered(cup))
}

test "broken edges change nothing about a cup that's measured to the top of a high handle" {
  cup = [
    "0,60 500,60 500,1000 560,1000 560,0 0,0",
    "560,{each(800, 1000)} 700,1100 800,1000 800,300 560,200",
  ]
  plain = cup.map(text => text[..])
  expect vessel_of(centered(plain))?.depth == 1040
  expect capacity_of(plain + [each("500,400 560,400", "500,900 560,900")]) == capacity_of(plain)
}

test "hatching that touches the inner wall at both ends isn't a branch" {
  necked = ["0,60 700,60 700,400 400,700 400,1000 700,1000 900,600 900,0 0,0"]
  hatching = ["400,850 600,500", "400,900 650,450", "400,950 690,410"]
  expect vessel_of(centered(necked[..] + hatching)) == vessel_of(centered(necked))
}

test "a stroke within a pen's width of the wall is the same line, and not a fork" {
  beaker = ["0,60 500,60 500,300", "500,700 500,1000 560,1000 560,0 0,0"]
  dashed = "dashed 500,300 500,700"
  expect vessel_of(centered(beaker + [dashed, "500,300 502,500 500,700"]))
    == vessel_of(centered(beaker + [dashed]))
}

test "a crack below the end of a ridge line doesn't make a floor of it" {
  sherd = ["500,100 500,900 600,900 600,100 500,100", "0,400 500,400", "0,100 500,100"]
  expect vessel_of(centered(sherd + ["500,300 550,400 500,500"])) is none
}

test "a mark across the end of a ridge line doesn't make a floor of it" {
  unfloored = ["450,152 800,800 860,800 440,0 0,0", "0,430 600,430"]
  expect vessel_of(centered(unfloored)) is none
  expect vessel_of(centered(unfloored + [paddle_mark])) is none
  necked = [
    "580,160 900,800 700,1000 850,1200 880,1185 746,1000 946,800 530,0 0,0",
    "0,1000 700,1000",
  ]
  expect vessel_of(centered(necked + ["850,850 720,880 680,930 724,1032"])) is none
}

test "a crack with a gap in it is followed, but not a tick that only points back at the wall" {
  beaker = ["0,60 500,60 500,400", "500,400 500,1000 600,1000 600,0 0,0"]
  expect vessel_of(centered(beaker + ["500,200 540,300", "540,380 500,500"]))?.portions.size == 1
  expect capacity_of(beaker + ["500,250 520,300"]) == capacity_of(beaker)
}

test "a mark on the inside isn't taken for the wall" with scenarios {
  file = with_scale("{bowl_file}PU500,245;PD400,330,380,470,460,590,700,615;")
  expect_result("measure in", file, CommandResult { stdout: bowl_in_real_units })
  stdout = """
    stroke\tkind\tfrom\tto
    1\tcenter line\t0,-100\t0,900
    2\tinner and outer wall\t0,60\t0,0
    3\trim line\t-860,800\t800,800
    4\tunknown\t500,245\t700,615
    5\tscale bar\t0,-450\t1000,-450

    """
  expect_result("classify in", file, CommandResult { stdout })
}

// Whether a point is between the center line and the inner wall, and well clear of both.
fn is_in_hollow(point: Point, cut: Section) -> Bool {
  radius = cut.side.sign * (point.x - cut.center_x)
  beyond = cut.inner.count(step => {
    (step.from.y > point.y) != (step.to.y > point.y)
      and F64(cut.side.sign) * step.span().y * step.span().cross(arrow(step.from, point)) > 0.0
  })

  radius > 2 * touch
    and (beyond % 2 == 1 or point.y >= cut.rim().y)
    and cut.inner.all(step => distance(point, closest_on(step.from, step.to, point)) > F64(touch))
}

// Returns an arc that starts and ends on the inner wall, if it stays in the hollow in between.
fn random_arc(cut: Section, edit rng: random.Rng) -> List<Point>? {
  start = rng.float() * network.length(cut.inner)
  (from, to) = (
    whole_pots.point_at(cut.inner, start),
    whole_pots.point_at(cut.inner, start + 150.0 + 500.0 * rng.float()),
  )
  chord = arrow(from, to)
  if chord.length() < 150.0 { return none }
  (count, bulge) = (3 + rng.below(8), 0.15 + 0.35 * rng.float())
  points = List.filled_by(count + 1, n => {
    share = F64(n) / F64(count)
    base = partway(from, to, share)
    aside = Point { x: base.x - (to.y - from.y), y: base.y + (to.x - from.x) }
    partway(base, aside, F64(cut.side.sign) * bulge * (pi * share).sin())
  })

  middles = List.filled_by(count, n => partway(points[n], points[n + 1], 0.5))
  if (points[1..count] + middles).all(point => is_in_hollow(point, cut)) { points } else { none }
}

// A lifted pen leaves a gap in the middle of each straight piece of the arc.
fn drawn(arc: [Point], pen: Pen) -> List<Stroke> {
  match pen {
    :solid | :line_type => [Stroke { points: arc, is_dashed: pen == :line_type }]
    :chopped => List.filled_by(arc.size - 1, n => Stroke { points: arc[n..n + 2] })
    :lifted => List.filled_by(arc.size, n => {
      before = if n > 0 { [partway(arc[n], arc[n - 1], 0.35)][..] } else { [] }
      after = if n + 1 < arc.size { [partway(arc[n], arc[n + 1], 0.35)][..] } else { [] }
      Stroke { points: before + [arc[n]] + after }
    })
  }
}

// Returns up to `most` marks, which may cross each other. No dash of one is much under 1 mm long.
fn random_marks(cut: Section, most: Int, edit rng: random.Rng) -> List<Stroke> {
  var strokes = List<Stroke>()
  for _ in 0..1 + rng.below(most) {
    arc = random_arc(cut, edit rng) else continue
    if Box.around(arc).top > cut.rim().y { continue }
    pen = Pen.all[rng.below(Pen.all.size)]
    is_fine = any n in 1..arc.size { distance(arc[n - 1], arc[n]) < 100.0 }
    if pen != :lifted or not is_fine { strokes += drawn(arc, pen) }
  }

  strokes
}

// What marks did to a pot's figures. They `shifted` them if they only moved the wall's joints.
type Effect = nothing | shifted | refused | misled

fn effect_of(marks: [Stroke], plain: [Stroke], before: Vessel) -> Effect {
  after = vessel_of(plain + marks) else return :refused
  if after == before { return :nothing }
  (was, now) = (before.capacity, after.capacity)
  error = max((now.total() - was.total()).abs(), (now.reconstructed - was.reconstructed).abs())
  if error < was.total() / 200.0 { :shifted } else { :misled }
}

// Recognition goes by rules of thumb, so these are fixed samples.
test "a pot with a mark in its hollow gets its own figures" {
  set_time_limit(120s)
  family = each(Family.straight_sided, :shallow)
  var rng = random.new(1)
  for _ in 0..600 {
    plain = whole_pots.random_pot(family, has_gaps: false, edit rng)
    before = measurement_of(plain) else panic("the pot is complete")
    marks = random_marks(before.profile.cut, most: 1, edit rng)
    effect = effect_of(marks, plain, before.vessel)
    expect (if effect is :nothing | :shifted { none } else { some((effect, plain, marks)) }) is none
  }
}

test "marks that cross, or end among dashes or hatching, are never measured as the wall" {
  set_time_limit(120s)
  (family, has_gaps) = (each(Family.all), each(false, true))
  var rng = random.new(2), refused = 0
  for _ in 0..150 {
    plain = whole_pots.random_pot(family, has_gaps, edit rng)
    before = measurement_of(plain) else panic("the pot is complete")
    marks = random_marks(before.profile.cut, most: 4, edit rng)
    effect = effect_of(marks, plain, before.vessel)
    expect (if effect == :misled { some((plain, marks)) } else { none }) is none
    if effect == :refused { refused += 1 }
  }

  // A mark that ends in a gap can keep it from being bridged, but that's rare.
  expect refused <= if has_gaps { 12 } else { 3 }
}

test "a sherd gets no capacity from its ridge lines, whatever marks are on its wall" {
  set_time_limit(120s)
  var rng = random.new(3)
  for _ in 0..1500 {
    pot = straight_pots.random_pot(edit rng)
    if pot.loss.has_floor() { continue }
    whole = measurement_of(Pot { ..pot, loss: :whole }.drawing().strokes)
      else panic("the pot is complete")

    // The floor is lost, and so is the lowest fifth of the wall's first piece.
    marks = random_marks(whole.profile.cut, most: 1, edit rng)
    if marks.any(mark => mark.points.any(point => point.y <= 180)) { continue }
    strokes = pot.drawing().strokes + pot.random_ridges(edit rng)
    expect measurement_of(strokes + marks).map(_ => (strokes, marks)) is none
  }
}
