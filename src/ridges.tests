// Ridge lines never give a capacity to a pot with no floor, or change what a pot measures. See
// askew.tests for those that slant, and floor.tests for the search that keeps them out of a trace.
import random
import server/scenarios { CommandResult }
import ./center_line { CenterLine }
import ./plot { Drawing, Stroke }
import ./survey
import ./testing/command { expect_result, no_rim_line, no_section, refusal }
import ./testing/curved_pots { Style }
import ./testing/files {
  bowl_section_in_pieces, center_stroke, dish_file, rim_stroke, unlabeled_bar, with_scale,
}
import ./testing/shallow_dishes
import ./testing/sketch { bowl_in_pieces, floor_of, inner_wall, measurement_of }
import ./testing/stands
import ./testing/straight_pots

test "a broken edge may leave the floor's corner at any angle, and be jagged or miss its mark" {
  edge = each(
    "400,60 490,95",
    "400,60 471,60",
    "400,60 400,0",
    "400,60 368,0",
    "400,60 200,0",
    "400,60 430,40 410,20 440,0",
    "400,60 428,18",
    "400,60 450,-15",
  )

  expect floor_of(bowl_in_pieces + [edge]) == 60
}

test "a broken edge may be part of a sherd's outline" {
  expect floor_of(["800,800 860,800 440,0 400,0 400,60 800,800", "0,60 400,60", "0,0 400,0"]) == 60
}

test "a ridge line may be just above the floor" {
  expect floor_of(bowl_in_pieces + ["0,85 414,85", each("400,60 440,0", "400,60 368,0")]) == 60
}

test "a ridge line may end at either side of a ledge" {
  sherd = [
    "450,200 600,400",
    "600,400 800,400",
    "800,400 860,700 920,690 850,340 630,340 500,165 450,200",
  ]
  expect floor_of(sherd + ["0,165 500,165", each("0,400 600,400", "0,400 800,400")]) is none
}

test "a ridge line above one at a sherd's broken edge isn't a floor" {
  sherd = ["600,430 800,800 860,800 660,420 600,430", "0,430 600,430"]
  expect floor_of(sherd + [each("0,455 614,455", "0,615 700,615", "0,625 700,615")]) is none
}

test "a ridge line isn't the base, though a path can cross the wall to it" {
  open_sherd = ["500,300 500,900 560,900 560,300", "560,600 500,600"]
  expect floor_of(open_sherd + ["0,400 500,400", "0,600 500,600"]) is none
  expect floor_of([
    "500,700 500,900 560,900 560,300",
    "560,600 500,600 500,300",
    "0,400 500,400",
    "0,700 500,700",
  ]) is none
}

test "a foot ring isn't more of the inner wall, even if it's in line with it or broken off" {
  beaker = ["0,60 400,60", "400,60 400,900 460,900 460,-150 400,-150 400,0", "0,0 400,0"]
  expect floor_of(beaker) == 60
  expect floor_of(bowl_in_pieces + ["440,0 440,-100", "380,0 380,-100"]) == 60
}

test "a level line that ends just where the wall is broken is the floor, unless there's a lower one" {
  strokes = ["0,300 640,300", "640,300 900,1000 960,1000 560,0 0,0"]
  expect floor_of(strokes) == 300
  expect floor_of(strokes + ["0,60 300,60"]) is none
}

test "a broken edge that could be more of the inner wall gets a refusal" {
  expect floor_of(["0,300 400,300", "400,300 400,900 460,900 460,0 0,0", "400,300 400,0"]) is none
  footed = ["0,60 500,60", "500,60 900,1000 560,0 560,-150 500,-150 480,0", "0,0 480,0"]
  expect floor_of(footed) == 60
  expect floor_of(footed + ["500,60 480,0"]) is none
}

test "two ridge lines on either side of a gap aren't a floor and a base" {
  flaring = [
    "770,72 800,80 1000,300 1051,254 837,19 582,-50 560,16",
    "619,32 668,45",
    "692,51 741,64",
  ]
  expect floor_of(flaring + ["0,61 730,61", "0,80 800,80"]) is none
  upright = ["400,300 400,388", "400,431 400,900 462,900 462,180 400,180 400,270"]
  expect floor_of(upright + ["0,268 404,268", "0,294 399,294"]) is none
}

test "a ridge line may end just short of a point of the wall's stroke" {
  sherd = "400,100 400,199 401,201 400,230 400,900 480,900 480,100 400,100"
  expect floor_of([sherd, "0,200 401,200", "0,229 400,229"]) is none
}

test "a ridge line just below the rim isn't a floor" {
  sherd = ["900,30 1200,170 1350,280 1400,220 925,-45 900,30", "0,170 1200,170"]
  expect floor_of(sherd + [each("0,267 1332,267", "0,256 1317,256")]) is none
}

test "a ridge line doesn't stand in for a floor that can't be joined" {
  outer = "900,1000 960,1000 760,500 560,0 0,0"
  upper_wall = "600,200 640,300 760,600 900,1000"
  expect inner_wall([outer, upper_wall, "0,300 640,300", "0,60 300,60"]) is none
  expect inner_wall([outer, upper_wall, "0,600 760,600"]) is none
}

fn network_of(strokes: [Str]) -> Network {
  center = CenterLine { x: 0, box: geometry.Box.at(Point { x: 0, y: 0 }), lines: [] }
  Network(sketch.marks_of(strokes).flat_map(mark => network.segments_of(mark, center)), 0, :right)
}

// The claims would say nothing if no drawing met their conditions.
test "a saucer on a thick base is one of the plain pots that are proved to pass" {
  saucer = ["0,120 300,120", "300,120 450,220 490,200 320,60 320,-500", "0,-500 320,-500"]
  cut = sketch.section_of(saucer) else panic("it's measured")
  paths = network_of(saucer)
  claim Traced(cut, paths).has_plain_inner_wall() and Traced(cut, paths).has_plain_base()
}

test "a line on a straight wall is one of those that are proved not to be the floor" {
  cut = sketch.section_of(["0,300 500,300", "500,300 700,700 760,700 400,0 0,0"])
    else panic("it's measured")
  paths = network_of(["0,300 500,300", "400,100 500,300 700,700 760,700 400,0 0,0"])
  down = paths.leaving(cut.inner[1].from).min_by(step => step.to.y) else panic("it's a joint")
  claim turns_up_at_once(cut.inner) and goes_on_down(down, cut.inner[1], cut)
}

const rim_sherd = """
  PU0,400;PD0,800;PU;
  PU600,430;PD800,800,860,800,660,420,600,430;PU;
  PU-860,800;PD800,800;PU;
  PU-860,800;PD-660,420;PU;
  PU0,504;PD640,504;PU;
  PU0,615;PD700,615;PU;
  """

const baseless_jar = """
  PU0,0;PD0,1600;PU;
  PU500,0;PD900,800,700,1300,850,1600,900,1580,760,1300,960,800,560,0,500,0;PU;
  PU-850,1600;PD850,1600;PU;
  PU0,1300;PD700,1300;PU;
  PU0,800;PD900,800;PU;
  PU0,400;PD700,400;PU;
  """

const holed_bowl = """
  PU0,-100;PD0,900;PU;
  PU200,60;PD400,60,800,800,860,800,440,0,200,0,200,60;PU;
  PU-440,0;PD200,0;PU;
  PU-860,800;PD800,800;PU;
  PU0,245;PD500,245;PU;
  """

test "a pot with no floor gets no capacity from its ridge lines" with scenarios {
  file = with_scale(each(rim_sherd, baseless_jar, holed_bowl))
  expect_result(each("measure in", "profile in"), file, refusal(1, no_section))
}

test "ridge lines aren't a dish's floor and base" with scenarios {
  stdout = """
    Scale            1:4.00, from a bar of 10 cm as labeled
    Rim width        20.0 cm
    Depth            3.0 cm (reconstructed)
    Capacity         688.0 mL
      surviving      550.2 mL
      reconstructed  137.8 mL
    Inner wall       11.2 cm
      reconstructed  3.1 cm, from 0.0 cm to 0.8 cm above the floor

    """
  expect_result("measure in", with_scale(dish_file), CommandResult { stdout: stdout + no_rim_line })
}

test "ridge lines are classified as unknown" with scenarios {
  stdout = """
    stroke\tkind\tfrom\tto
    1\tcenter line\t0,-100\t0,450
    2\tinner wall\t0,60\t500,60
    3\touter wall\t0,0\t500,0
    4\tunknown\t500,0\t500,60
    5\tinner wall\t500,60\t780,140
    6\touter wall\t500,0\t830,100
    7\tunknown\t780,140\t830,100
    8\tinner and outer wall\t780,140\t830,100
    9\tunknown\t0,260\t900,260
    10\tunknown\t0,280\t920,280
    11\tscale bar\t0,-450\t1000,-450

    """
  expect_result("classify in", with_scale(dish_file), CommandResult { stdout })
}

const cracked_bowl = "{center_stroke}{bowl_section_in_pieces}PU400,60;PD440,0;"

test "a floor with a broken edge at its corner isn't a ridge line" with scenarios {
  stdout = """
    Scale            1:4.00, from a bar of 10 cm as labeled
    Rim width        16.0 cm
    Depth            7.4 cm
    Capacity         867.9 mL
      surviving      867.9 mL
      reconstructed  0.0 mL
    Inner wall       12.4 cm

    """
  expect_result("measure in", with_scale(cracked_bowl), CommandResult {
    stdout: stdout + no_rim_line,
  })
}

test "a stand that's open at both ends gets no capacity from the ridge at its waist"
    with scenarios {
  stand = """
    {center_stroke}{rim_stroke}{unlabeled_bar}
    PU700,0;PD300,400,800,800,860,800,380,400,760,0,700,0;
    PU-760,0;PD700,0;
    """
  ridge = each("", "PU0,400;PD300,400;")
  expect_result("measure in --scale 1:4", stand + ridge, refusal(1, no_section))
}

test "a pot whose floor isn't drawn gets no capacity, whatever its ridge lines" {
  set_time_limit(120s)
  var rng = random.new(1)
  for _ in 0..3000 {
    pot = straight_pots.random_pot(edit rng)
    if pot.loss.has_floor() { continue }
    drawing = Drawing { strokes: pot.drawing().strokes + pot.random_ridges(edit rng) }
    expect measurement_of(drawing.strokes).map(_ => drawing) is none
  }
}

// Returns what ridge lines changed.
fn changed_by(ridges: [Stroke], plain: Drawing) -> Text? {
  ridged = Drawing { ..plain, strokes: plain.strokes + ridges }
  if survey.classify(ridged)[plain.strokes.size..].any(kind => kind != :unknown) {
    return "their own kind"
  }

  (before, after) = (survey.measure(plain), survey.measure(ridged))
  (:measured(was), :measured(now)) = (before, after) else {
    return if before == after { none } else { "the refusal" }
  }

  if was.vessel != now.vessel { return "the figures" }
  if was.scale != now.scale { return "the scale" }
  if was.profile.headroom != now.profile.headroom { return "the warning" }
  if was.profile.cut.inner_strokes() != now.profile.cut.inner_strokes() { return "the profile" }
  none
}

test "ridge lines are unknown, and change nothing about a plainly drawn pot" {
  set_time_limit(120s)
  var rng = random.new(2)
  for _ in 0..3000 {
    pot = straight_pots.random_pot(edit rng)
    ridges = pot.random_ridges(edit rng)
    expect changed_by(ridges, pot.drawing()).map(what => (what, pot, ridges)) is none
  }
}

test "ridge lines change nothing about a hatched, shaky pot or sherd" {
  set_time_limit(120s)
  var rng = random.new(1)
  for _ in 0..600 {
    style = curved_pots.random_style(edit rng)
    (plain, ridges) = curved_pots.with_ridges_apart(style, is_sherd: rng.below(3) == 0, edit rng)
    expect changed_by(ridges, plain).map(what => (what, style, ridges)) is none
  }
}

test "a ridge line beside a short, shaky dash doesn't keep a pot from being measured" {
  style = Style {
    shape: :bowl,
    dashes: :lifted_pen,
    thickness: 40,
    step: 20,
    is_shaky: true,
    is_chopped: true,
    is_mirrored: true,
    origin: (0, 0),
    seed: 47,
  }

  expect curved_pots.wrong_measurement(style) is none
}

test "a shallow sherd gets no capacity from ridge lines, even just below its rim" {
  set_time_limit(120s)
  var rng = random.new(5)
  for _ in 0..1000 {
    dish = shallow_dishes.random_dish(edit rng)
    bottom = if rng.below(4) == 0 { dish.depth - 80 } else { dish.sherd_bottom() }
    ridges = dish.crowded_ridges(bottom, closest: touch + 1, edit rng)
    drawing = Drawing { strokes: dish.sherd().strokes + ridges }
    expect measurement_of(drawing.strokes).map(_ => (dish, ridges)) is none
  }
}

test "ridge lines that crowd a shallow dish's floor, or each other, change nothing" {
  set_time_limit(120s)
  var rng = random.new(6)
  for _ in 0..1500 {
    dish = shallow_dishes.random_dish(edit rng)
    ridges = dish.crowded_ridges(bottom: touch, closest: 1, edit rng)
    expect changed_by(ridges, dish.drawing()).map(what => (what, dish, ridges)) is none
  }
}

test "a ridge line changes nothing at any height, even just above a gap in a shallow wall" {
  set_time_limit(120s)
  dish = shallow_dishes.Dish {
    floor: 500,
    run: 800,
    depth: 200,
    thickness: 60,
    step: 60,
    division: each(:unbroken, :floor_apart),
    lost: each(:line_type, :lifted_pen, :gap),
    lost_from: each(500, 700),
    has_broken_edges: true,
    has_far_side: false,
    is_mirrored: false,
  }

  expect survey.measure(dish.drawing()) is :measured(_)
  for height in 1..dish.depth - touch {
    for pen in [straight_pots.Pen.solid, :lifted] {
      expect changed_by(dish.ridge(height, pen), dish.drawing()).map(what => (what, height, pen))
        is none
    }
  }
}

test "a stand gets no capacity from the lines at its waist and its foot" {
  set_time_limit(120s)
  var rng = random.new(1)
  for _ in 0..2000 {
    stand = stands.random_stand(edit rng)
    drawing = stand.drawing(edit rng)
    expect (if survey.measure(drawing) is :refused(_) { none } else { some((stand, drawing)) })
      is none
  }
}
