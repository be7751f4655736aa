// A lid is never measured as a pot, whether it's alone or on top of one.
import random
import server/scenarios { CommandResult }
import ./plot { Point, Stroke }
import ./testing/command { expect_result, refusal, stacked }
import ./testing/files { bowl_section_in_pieces, with_scale }
import ./testing/sketch { box_around, vessel_of }
import ./testing/straight_pots

const cover = """
  PU0,-100;PD0,600;PU;
  PU0,400;PD100,400,130,500,160,500,130,340,700,60,700,0,650,0,650,30,120,290,0,290;PU;
  PU-160,500;PD130,500;PU;
  """

test "a lid by itself isn't measured as a cup" with scenarios {
  reason = "this looks like a lid, since it hangs down far outside the hollow on top of it"
  expect_result(each("measure in", "profile in"), with_scale(cover), refusal(1, reason))
}

test "a lid's strokes are still classified" with scenarios {
  stdout = """
    stroke\tkind\tfrom\tto
    1\tcenter line\t0,-100\t0,600
    2\tinner and outer wall\t0,400\t0,290
    3\trim line\t-160,500\t130,500

    """
  expect_result("classify in", cover, CommandResult { stdout })
}

test "the hollow of a lid's knob isn't measured as the pot" with scenarios {
  lid = "PU0,1160;PD200,1160,220,1300,260,1300,260,1150,860,830,800,830,240,1100,0,1100;"
  expect_result(
    "measure in",
    with_scale("PU0,-100;PD0,1400;{bowl_section_in_pieces}{lid}"),
    refusal(1, stacked),
  )
}

// Returns a lid's section, from its edge at height 0. Its knob may be hollow.
fn random_lid(radius: Int, edit rng: random.Rng) -> List<Stroke> {
  (dome, hollow) = (150 + rng.below(300), rng.below(3) * 70)
  top = dome + 60 + hollow
  knob = "200,{dome + 60} 220,{top} 260,{top} 260,{dome + 50} {radius},0"
  strokes = if rng.below(2) == 0 {
    ["0,{dome + 60} {knob} {radius - 60},0 240,{dome} 0,{dome}"][..]
  } else {
    ["0,{dome + 60} 200,{dome + 60}", "{knob} {radius - 60},0 240,{dome}", "0,{dome} 240,{dome}"]
  }

  strokes.map(text => sketch.stroke(text))
}

test "a pot with a lid or another pot above it gets its own figures or none" {
  set_time_limit(120s)
  var rng = random.new(1)
  for _ in 0..1000 {
    pot = straight_pots.complete_pot(edit rng).drawing().strokes
    box = box_around(pot)
    upper = if rng.below(2) == 0 {
      random_lid(box.right, edit rng)
    } else {
      straight_pots.complete_pot(edit rng).drawing().strokes[1..]
    }

    above = sketch.moved(upper, 0, box.top - 70 - box_around(upper).bottom)
    center = sketch.stroke("0,{box.bottom} 0,{box_around(above).top + 100}")
    found = vessel_of(pot[1..] + above + [center])
    expect (if found is none or found == vessel_of(pot) { none } else { some((pot, above)) })
      is none
  }
}

test "a lid by itself gets no figures, whatever its size and the lines that are ruled on it" {
  var rng = random.new(6)
  for _ in 0..1000 {
    radius = 510 + rng.below(1500)
    lid = random_lid(radius, edit rng)
    top = box_around(lid).top
    ruled = ["-260,{top} 220,{top}", "0,0 {radius - 60},0"].filter(_ => rng.below(2) == 0)
    strokes = lid + (ruled + ["0,-100 0,{top + 100}"]).map(text => sketch.stroke(text))
    expect vessel_of(strokes).map(_ => strokes.map(stroke => stroke.points)) is none
  }
}

// Whether the straight line from one point to another gets below `low` further out than `far`. It
// tries a thousand places along it.
fn passes_beyond(from: Point, to: Point, far: Int, low: Int) -> Bool {
  any share in 0..=1000 {
    from.x * (1000 - share) + to.x * share > 1000 * far
      and from.y * (1000 - share) + to.y * share < 1000 * low
  }
}

test "a cup on any foot is measured, unless that hangs over 1 mm down, twice as far out as its belly" {
  var rng = random.new(7)
  for _ in 0..2000 {
    belly = 200 + rng.below(100)
    flange = Point { x: 2 * belly + 20 * rng.below(10), y: -20 * rng.below(6) }
    toe = Point { x: flange.x - 20 * rng.below(10), y: flange.y - 20 - rng.below(60) }
    cup = "0,200 150,200 {belly},400 160,600 210,600 {belly + 50},400 200,150"
    foot = "{flange.x},{flange.y + 30} {flange.x},{flange.y} {toe.x},{toe.y} 100,0 0,0"
    sign = if rng.below(2) == 0 { 1 } else { -1 }
    points = sketch.points("{cup} {foot}").map(point => Point { x: sign * point.x, y: point.y })
    is_measured = vessel_of([sketch.stroke("0,-200 0,700"), Stroke { points }]) is not none
    expect (is_measured, points) == (not passes_beyond(flange, toe, 2 * belly, -40), points)
  }
}
