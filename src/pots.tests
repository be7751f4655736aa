// A pot on a plate gets the same answer as when it's drawn alone, and is chosen by its name.
import random
import server/scenarios { CommandResult }
import ./survey { Ratio, Scale }
import ./testing/command { expect_result, measure_output, no_section, refusal }
import ./testing/files { bowl_file, bowl_in_real_units, plate_file, with_scale }
import ./testing/plate_layouts { random_layout }

fn rescaled(outcome: Outcome, scale: Scale) -> Outcome {
  if outcome is :measured(found) { :measured(Measurement { ..found, scale }) } else { outcome }
}

test "a pot on a plate is measured as it is alone, with a scale just when there's one bar" {
  set_time_limit(120s)
  var rng = random.new(1)
  ratio = Ratio { bar_width: 1000, length: Length { micrometers: 100_000 }, source: :label }
  for _ in 0..300 {
    bar_count = rng.below(3)
    layout = random_layout(bar_count, edit rng)
    scale = if bar_count == 1 and not layout.has_own_bar {
      Scale.known(ratio)
    } else {
      Scale.no_bar
    }

    alone = layout.pots.map(((name, strokes)) => {
      (name, rescaled(survey.measure(Drawing { strokes }), scale))
    })

    expect measure_all(layout.drawing(), source: :label) == alone
    (name, outcome) = alone[rng.below(alone.size)]
    expect measure(layout.drawing(), name) == outcome
  }
}

test "a pot on a plate is classified as it is alone, and all else but a single bar is unknown" {
  set_time_limit(120s)
  var rng = random.new(2)
  for _ in 0..300 {
    bar_count = rng.below(3)
    layout = random_layout(bar_count, edit rng)
    in_pots = layout.pots.flat_map(((name, strokes)) => {
      survey.classify(Drawing { strokes }).map(kind => Finding { kind, pot: name })
    })

    var others = List.filled(layout.others.size, Finding { kind: :unknown })
    if bar_count == 1 and not layout.has_own_bar { others[0].kind = :scale_bar }
    expect classify(layout.drawing()).strokes == in_pots + others
  }
}

test "measure gives the pot that's chosen on a plate" with scenarios {
  stdout = """
    Scale            1:4.00, from a bar of 10 cm as labeled
    Rim width        10.0 cm (reconstructed)
    Depth            11.4 cm (reconstructed)
    Capacity         895.4 mL
      surviving      659.7 mL
      reconstructed  235.6 mL
    Inner wall       16.4 cm
      reconstructed  3.0 cm, from 8.4 cm to 11.4 cm above the floor

    """
  expect_result("measure in --pot 2", plate_file, CommandResult { stdout })
  expect_result("measure in --pot 10", plate_file, CommandResult { stdout: bowl_in_real_units })
  expect_result("measure in --pot 3", plate_file, refusal(1, no_section))
  output = measure_output("--pot 10 --bar-length 20cm", plate_file)
  expect output.starts_with("Scale            1:8.00, from a bar of 20 cm as given\n")
}

test "profile gives the pot that's chosen, where it is on the plate" with scenarios {
  stdout = "IN;SP1;\nPU2200,2060;PD;PA2600,2060;PA2800,2430;\nPU;SP0;\n"
  expect_result("profile in --pot u1", plate_file, CommandResult { stdout })
}

test "a plate needs the name of one of its pots" with scenarios {
  command = each("measure in", "profile in")
  choice = "so choose one with --pot: 2, 3, 10, u1"
  expect_result(command, plate_file, refusal(1, "this plate has several pots, {choice}"))
  expect_result(
    "{command} --pot 7",
    plate_file,
    refusal(2, "no pot on this sheet has that name, {choice}"),
  )
}

test "a sheet that isn't a plate is the pot u1, whatever its number" with scenarios {
  file = with_scale(bowl_file + "PU900,400;LB7\u{3}")
  expect_result("measure in --pot u1", file, CommandResult { stdout: bowl_in_real_units })
  message = "no pot on this sheet has that name, so choose one with --pot: u1"
  expect_result(each("measure in --pot 7", "profile in --pot u2"), file, refusal(2, message))
}

test "classify names each stroke's pot on a plate" with scenarios {
  file = """
    IN;SP1;
    PU0,1200;PD0,1900;PU;
    PU0,1700;PD100,1700,130,1800,160,1800,130,1640,700,1360,700,1300,650,1300,650,1330,120,1590,0,1590;PU;
    PU-160,1800;PD130,1800;PU;
    {bowl_file}
    PU0,-450;PD0,-500,1000,-500,1000,-450;PU;
    PU1500,300;PD1600,500;PU;
    PU-30,-400;LB0\u{3}
    PU900,-400;LB10cm\u{3}
    PU800,1250;LB1\u{3}
    PU960,100;LB2\u{3}
    PU;SP0;
    """
  stdout = """
    stroke\tkind\tfrom\tto\tpot
    1\tcenter line\t0,1200\t0,1900\t1
    2\tinner and outer wall\t0,1700\t0,1590\t1
    3\trim line\t-160,1800\t130,1800\t1
    4\tcenter line\t0,-100\t0,900\t2
    5\tinner and outer wall\t0,60\t0,0\t2
    6\trim line\t-860,800\t800,800\t2
    7\tscale bar\t0,-450\t1000,-450\t
    8\tunknown\t1500,300\t1600,500\t

    """
  expect_result("classify in", file, CommandResult { stdout })
}
