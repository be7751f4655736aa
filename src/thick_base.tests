// A complete pot isn't refused for having a thick base. ridges.tests shows that the claim about
// this has a case.
import random
import server/scenarios { CommandResult }
import ./testing/command { expect_result, no_rim_line }
import ./testing/files { with_scale }
import ./testing/sketch { floor_of, vessel_of }
import ./testing/straight_pots

test "a thick base may be broken, across or from the floor's corner" {
  saucer = ["0,120 300,120", "300,120 450,220 490,200 320,60 320,0", "0,0 320,0"]
  edge = each("0,60 320,60", "300,120 320,60", "300,120 320,0", "300,120 300,0", "300,120 250,0")
  expect floor_of(saucer + [edge]) == 120
}

test "a long crack may run from the floor's corner through a thick base" {
  beaker = ["0,400 400,400", "400,400 400,900 460,900 460,0", "0,0 460,0"]
  expect floor_of(beaker + [each("400,400 460,0", "400,400 460,100", "400,400 250,0")]) == 400
}

test "a sherd's outline may taper to a point partway down a thick base, but not at its foot" {
  lines = ["0,400 400,400", "0,0 460,0"]
  expect floor_of(lines + ["460,100 400,400 400,900 460,900 460,0"]) == 400
  expect floor_of(lines + ["460,0 400,400 400,900 460,900 460,0"]) is none
}

const saucer_file = """
  PU0,-100;PD0,400;PU;
  PU0,120;PD300,120;PU;
  PU300,120;PD450,220;PU;
  PU450,220;PD490,200,320,60,320,0;PU;
  PU0,0;PD320,0;PU;
  """

test "a saucer on a thick base is measured" with scenarios {
  stdout = """
    Scale            1:4.00, from a bar of 10 cm as labeled
    Rim width        9.0 cm
    Depth            1.0 cm
    Capacity         44.8 mL
      surviving      44.8 mL
      reconstructed  0.0 mL
    Inner wall       4.8 cm

    """
  expect_result("measure in", with_scale(saucer_file), CommandResult {
    stdout: stdout + no_rim_line,
  })
}

const stemmed_dish = """
  PU0,0;PD0,1300;PU;
  PU0,860;PD400,860;PU;
  PU400,860;PD900,1300,950,1280,420,820,130,780,140,300,600,30,580,0,0,100;PU;
  PU-900,1300;PD900,1300;PU;
  """

test "a dish on a solid stem is measured" with scenarios {
  stdout = """
    Scale            1:4.00, from a bar of 10 cm as labeled
    Rim width        18.0 cm
    Depth            4.4 cm
    Capacity         612.8 mL
      surviving      612.8 mL
      reconstructed  0.0 mL
    Inner wall       10.7 cm

    """
  expect_result("measure in", with_scale(stemmed_dish), CommandResult { stdout })
}

test "a complete pot holds what it was drawn to hold, however thick its base" {
  set_time_limit(120s)
  var rng = random.new(3)
  for _ in 0..6000 {
    pot = straight_pots.random_pot(edit rng)
    if not pot.loss.has_floor() { continue }
    held = vessel_of(pot.drawing().strokes)?.capacity.total()
    is_right = held is some(volume) and (volume / pot.capacity() - 1.0).abs() < 0.01
    expect (if is_right { none } else { some((pot, held)) }) is none
  }
}

test "a base may be as thick as the paper allows" {
  pot = straight_pots.Pot {
    shape: each(straight_pots.Shape.all),
    loss: :whole,
    thickness: 60,
    base: 100,
    has_foot_ring: each(false, true),
    is_in_pieces: each(false, true),
    wall_pen: :solid,
    is_mirrored: false,
  }

  thin = vessel_of(pot.drawing().strokes)
  thick = straight_pots.Pot { ..pot, base: each(30_000, 8_000_000) }
  expect thin is not none and vessel_of(thick.drawing().strokes) == thin
}
