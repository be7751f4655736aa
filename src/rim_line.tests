// A pot with no rim line gets a warning, and an uneven rim line changes no figures.
import random
import server/scenarios { CommandResult }
import ./plot { Stroke }
import ./testing/command { expect_result, measure_output, no_rim_line, no_section, refusal }
import ./testing/files { bowl_section_in_pieces, center_stroke, with_scale }
import ./testing/sketch { vessel_of }
import ./testing/straight_pots { Pot }

test "a base that has lost its rim gets its figures and a warning" with scenarios {
  file = with_scale("""
    PU0,-100;PD0,500;PU;
    PU0,60;PD400,60,600,430,660,420,440,0,0,0;PU;
    PU-660,420;PD-440,0,0,0;PU;
    """)
  stdout = """
    Scale            1:4.00, from a bar of 10 cm as labeled
    Rim width        12.0 cm
    Depth            3.7 cm
    Capacity         294.5 mL
      surviving      294.5 mL
      reconstructed  0.0 mL
    Inner wall       8.2 cm

    """
  expect_result("measure in", file, CommandResult { stdout: stdout + no_rim_line })
}

test "a rim line that slants or waves isn't the floor" with scenarios {
  far_side = "PU-860,830;PD-440,0,0,0;"
  uneven = each("PU-860,830;PD800,800;", "PU0,780;PD-300,810,-600,790,-860,830;")
  output =
    measure_output("", with_scale("{center_stroke}{bowl_section_in_pieces}{far_side}{uneven}"))
  expect output.contains("Capacity         867.9 mL\n")
}

test "a sherd gets no capacity from a rim line that slants" with scenarios {
  file = with_scale("""
    PU0,300;PD0,900;
    PU600,430;PD800,800,860,800,660,420,600,430;
    PU800,800;PD-860,830;PU;PD-660,420;
    PU0,600;PD-748,600;
    """)
  expect_result("measure in", file, refusal(1, no_section))
}

// Returns the far side of a pot whose rim is higher there, with the line that's drawn along it.
fn uneven_far_side(pot: Pot, is_wavy: Bool, edit rng: random.Rng) -> List<Stroke> {
  drawn = pot.drawing().strokes
  (far, near) = (drawn[1].points[0], drawn[1].points[1])
  peak = far.y + 13 + rng.below(far.y / 10 + 1)
  waves = if is_wavy { "{far.x / 2},{peak - 5} 0,{near.y - rng.below(20)}" } else { "" }
  [
    "{far.x},{peak} {waves} {near.x},{near.y}",
    "{far.x},{peak} {far.x / 2},{-pot.base} 0,{-pot.base}",
  ].map(text => sketch.stroke(text))
}

test "a rim line that slants or waves changes no figures" {
  set_time_limit(120s)
  var rng = random.new(5)
  for _ in 0..2000 {
    pot = straight_pots.random_pot(edit rng)
    plain = pot.drawing().strokes

    // A sherd under a wavy line has the same strokes as a shallow dish on a thick base.
    far_side = uneven_far_side(pot, is_wavy: pot.loss.has_floor() and rng.below(2) == 0, edit rng)
    found = vessel_of(plain[..1] + plain[2..] + far_side)
    expect (if found == vessel_of(plain) { none } else { some((pot, far_side, found)) }) is none
  }
}
