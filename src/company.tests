// Draws pots with what else a real sheet has, and checks that none of it gives wrong figures.
import random
import ./plot { Point, Stroke }
import ./testing/shallow_dishes
import ./testing/sketch { bowl, box_around, centered, measurement_of, strokes_of, vessel_of }
import ./testing/straight_pots { Pot }

fn complete_pot(edit rng: random.Rng) -> Pot {
  Pot {
    ..straight_pots.random_pot(edit rng),
    loss: if rng.below(2) == 0 { :whole } else { :cracked },
  }
}

// Returns a lid's section, from its edge at height 0. Its knob may be hollow.
fn random_lid(radius: Int, edit rng: random.Rng) -> List<Stroke> {
  (dome, hollow) = (150 + rng.below(300), rng.below(3) * 70)
  top = dome + 60 + hollow
  knob = "200,{dome + 60} 220,{top} 260,{top} 260,{dome + 50} {radius},0"
  strokes = if rng.below(2) == 0 {
    ["0,{dome + 60} {knob} {radius - 60},0 240,{dome} 0,{dome}"][..]
  } else {
    ["0,{dome + 60} 200,{dome + 60}", "{knob} {radius - 60},0 240,{dome}", "0,{dome} 240,{dome}"]
  }

  strokes.map(text => sketch.stroke(text))
}

test "a pot with a lid or another pot above it gets its own figures or none" {
  set_time_limit(120s)
  var rng = random.new(1)
  for _ in 0..1000 {
    pot = complete_pot(edit rng).drawing().strokes
    box = box_around(pot)
    upper = if rng.below(2) == 0 {
      random_lid(box.right, edit rng)
    } else {
      complete_pot(edit rng).drawing().strokes[1..]
    }

    above = sketch.moved(upper, 0, box.top - 70 - box_around(upper).bottom)
    center = sketch.stroke("0,{box.bottom} 0,{box_around(above).top + 100}")
    found = vessel_of(pot[1..] + above + [center])
    expect (if found is none or found == vessel_of(pot) { none } else { some((pot, above)) })
      is none
  }
}

test "a lid by itself gets no figures, whatever its size and the lines that are ruled on it" {
  var rng = random.new(6)
  for _ in 0..1000 {
    radius = 510 + rng.below(1500)
    lid = random_lid(radius, edit rng)
    top = box_around(lid).top
    ruled = ["-260,{top} 220,{top}", "0,0 {radius - 60},0"].filter(_ => rng.below(2) == 0)
    strokes = lid + (ruled + ["0,-100 0,{top + 100}"]).map(text => sketch.stroke(text))
    expect vessel_of(strokes).map(_ => strokes.map(stroke => stroke.points)) is none
  }
}

// Whether the straight line from one point to another gets below `low` further out than `far`. It
// tries a thousand places along it.
fn passes_beyond(from: Point, to: Point, far: Int, low: Int) -> Bool {
  any share in 0..=1000 {
    from.x * (1000 - share) + to.x * share > 1000 * far
      and from.y * (1000 - share) + to.y * share < 1000 * low
  }
}

test "a cup on any foot is measured, unless that hangs over 1 mm down, twice as far out as its belly" {
  var rng = random.new(7)
  for _ in 0..2000 {
    belly = 200 + rng.below(100)
    flange = Point { x: 2 * belly + 20 * rng.below(10), y: -20 * rng.below(6) }
    toe = Point { x: flange.x - 20 * rng.below(10), y: flange.y - 20 - rng.below(60) }
    cup = "0,200 150,200 {belly},400 160,600 210,600 {belly + 50},400 200,150"
    foot = "{flange.x},{flange.y + 30} {flange.x},{flange.y} {toe.x},{toe.y} 100,0 0,0"
    sign = if rng.below(2) == 0 { 1 } else { -1 }
    points = sketch.points("{cup} {foot}").map(point => Point { x: sign * point.x, y: point.y })
    is_measured = vessel_of([sketch.stroke("0,-200 0,700"), Stroke { points }]) is not none
    expect (is_measured, points) == (not passes_beyond(flange, toe, 2 * belly, -40), points)
  }
}

// Returns the section of a base, and of a rim sherd that's further up the same straight wall.
fn unjoined_sherds(edit rng: random.Rng) -> List<Stroke> {
  (flare, low) = (rng.below(60), 100 + rng.below(200))  // The flare is in tenths.
  (edge, rim) = (low + 130 + rng.below(200), low + 400 + rng.below(200))
  inner = [low, edge, rim].map(y => "{400 + y * flare / 10},{y}")
  outer = [low, edge, rim].map(y => "{450 + y * flare / 10},{y - 50}")
  [
    "0,-100 0,{rim + rng.below(100)}",
    "0,0 400,0 {inner[0]} {outer[0]} 450,-50 0,-50",
    "{inner[1]} {inner[2]} {outer[2]} {outer[1]} {inner[1]}",
  ].map(text => sketch.stroke(text))
}

test "a base isn't measured as a pot while its rim sherd is above it, however the wall flares" {
  var rng = random.new(2)
  for _ in 0..500 {
    strokes = unjoined_sherds(edit rng)
    expect vessel_of(strokes).map(_ => strokes.map(stroke => stroke.points)) is none
  }
}

test "a smaller pot beside this one, with its rim at the same height, isn't one of its sherds" {
  alone = centered([bowl], "0,-100 0,900")
  cup = strokes_of(["1300,400 1300,900", "1300,560 1500,560 1600,800 1650,800 1530,500 1300,500"])
  found = measurement_of(alone + cup) else panic("the bowl is plainly taller")
  expect found.vessel == vessel_of(alone) and found.profile.headroom == 0
}

// Returns dots or short, upright brush marks on the side that shows the pot's surface.
fn random_ornament(pot: Pot, depth: Int, edit rng: random.Rng) -> List<Stroke> {
  (sign, length) = (if pot.is_mirrored { 1 } else { -1 }, rng.below(2) * 60)
  List.filled_by(rng.below(400), _ => {
    (x, y) = (sign * (1 + rng.below(250)), 20 + rng.below(depth - 100))
    Stroke { points: [Point { x, y }, Point { x, y: y + length }] }
  })
}

test "stippling and brush marks on the far side change no figures" {
  set_time_limit(120s)
  var rng = random.new(3)
  for _ in 0..500 {
    pot = complete_pot(edit rng)
    plain = pot.drawing().strokes
    vessel = vessel_of(plain) else panic("the pot is complete")
    ornament = random_ornament(pot, vessel.depth, edit rng)
    expect (if vessel_of(plain + ornament) == vessel { none } else { some((pot, ornament)) })
      is none
  }
}

test "a filled scale bar below a dish changes no figures, whatever its ridge lines" {
  set_time_limit(120s)
  var rng = random.new(4)
  for _ in 0..1500 {
    dish = shallow_dishes.random_dish(edit rng)
    ridged = dish.drawing().strokes + dish.crowded_ridges(bottom: 0, closest: 1, edit rng)
    left = -rng.below(1000)
    bar = List.filled_by(4 + rng.below(7), n => {
      sketch.stroke("{left},{-500 - 8 * n} {left + 1000},{-500 - 8 * n}")
    })

    expect (if vessel_of(ridged + bar) == vessel_of(ridged) { none } else { some(dish) }) is none
  }
}

// Returns the far side of a pot whose rim is higher there, with the line that's drawn along it.
fn uneven_far_side(pot: Pot, is_wavy: Bool, edit rng: random.Rng) -> List<Stroke> {
  drawn = pot.drawing().strokes
  (far, near) = (drawn[1].points[0], drawn[1].points[1])
  peak = far.y + 13 + rng.below(far.y / 10 + 1)
  waves = if is_wavy { "{far.x / 2},{peak - 5} 0,{near.y - rng.below(20)}" } else { "" }
  [
    "{far.x},{peak} {waves} {near.x},{near.y}",
    "{far.x},{peak} {far.x / 2},{-pot.base} 0,{-pot.base}",
  ].map(text => sketch.stroke(text))
}

test "a rim line that slants or waves changes no figures" {
  set_time_limit(120s)
  var rng = random.new(5)
  for _ in 0..2000 {
    pot = straight_pots.random_pot(edit rng)
    plain = pot.drawing().strokes

    // A sherd under a wavy line has the same strokes as a shallow dish on a thick base.
    far_side = uneven_far_side(pot, is_wavy: pot.loss.has_floor() and rng.below(2) == 0, edit rng)
    found = vessel_of(plain[..1] + plain[2..] + far_side)
    expect (if found == vessel_of(plain) { none } else { some((pot, far_side, found)) }) is none
  }
}
