// These tests run the real main on a simulated machine.
import server/scenarios { CommandResult, run_command, write_file }
import ./testing/command {
  catalog_heading, expect_catalog, expect_result, measure_output, no_rim_line, no_section, refusal,
  stacked, stops_short,
}
import ./testing/files {
  beaker_file, bowl_file, bowl_in_plotter_units, bowl_in_real_units, bowl_section,
  bowl_section_in_pieces, center_stroke, dish_file, plate_file, rim_stroke, two_pots, two_pots_rows,
  unlabeled_bar, with_scale,
}

test "compare says what both readers found" with scenarios {
  stdout = "Both readers found the same 2 strokes and 1 label.\n"
  expect_result("compare in", "PD1,1;PU;PD2,2;PU;LBa\u{3}", CommandResult { stdout })
}

test "a missing or damaged file is refused" with scenarios {
  command = each("measure", "classify", "profile", "compare")
  expect_result("{command} x", "", refusal(2, `"x": no such file or folder`))
  expect_result(
    "{command} in",
    "IN;PD1,",
    refusal(2, "byte 3: the file ends inside this instruction"),
  )
}

test "classify has a row for each stroke, even a repeated one" with scenarios {
  file =
    "PU0,0;PD0,900;PU9,9;PD;PU0,900;PD0,0;PU100,0;PD180,80;PU100,50;PD180,130;PU100,100;PD180,180;"
  stdout = """
    stroke\tkind\tfrom\tto
    1\tcenter line\t0,0\t0,900
    2\tunknown\t9,9\t9,9
    3\tcenter line\t0,900\t0,0
    4\thatching\t100,0\t180,80
    5\thatching\t100,50\t180,130
    6\thatching\t100,100\t180,180

    """
  expect_result("classify in", file, CommandResult { stdout })
}

test "a wall that can't be joined gets a reason and no measurements" with scenarios {
  expect_result("measure in", "", refusal(1, "no center line was found"))
  expect_result("measure in", "PD0,1000;PU0,0;PD400,0,500,1000;", refusal(1, no_section))
  two_sherds =
    "PD0,1000;PU0,50;PD400,50,400,400,450,400,450,0,0,0;PU400,700;PD400,1000,450,1000,450,700;"
  expect_result("measure in", two_sherds, refusal(1, stops_short))
}

test "a length needs a unit, and has to be above zero" with scenarios {
  length = each("10", "0cm", "99999999999999999999m")
  scenarios.run(main, autostart: false, files: [("in", beaker_file)], () => {
    refused = run_command("measure in --bar-length {length}")
    expect refused.exit_code == 2 and refused.stderr.contains("must be a length such as 10cm")
  })
}

test "profile records the inner wall from the floor up, with its dashed part" with scenarios {
  stdout = "IN;SP1;\nPU0,50;PD;PA400,50;PA400,800;\nPU400,800;LT2;PD;PA400,1050;\nPU;SP0;\n"
  expect_result("profile in", beaker_file, CommandResult { stdout })
  expect_result("profile in", "", refusal(1, "no center line was found"))
}

test "a drawing that's plotted twice keeps its scale" with scenarios {
  file = with_scale(center_stroke + bowl_section_in_pieces)
  expect measure_output("", file + file).contains("Capacity         867.9 mL\n")
}

test "a flaring bowl isn't measured without the sherd that has its rim" with scenarios {
  lower = "PU0,60;PD400,60,550,200,590,160,440,0,0,0;"
  upper = "PU760,400;PD1100,720,1140,680,800,360,760,400;"
  expect_result("measure in", with_scale(center_stroke + lower + upper), refusal(1, stops_short))
}

test "measure gives the pot that's chosen on a plate" with scenarios {
  stdout = """
    Scale            1:4.00, from a bar of 10 cm as labeled
    Rim width        10.0 cm (reconstructed)
    Depth            11.4 cm (reconstructed)
    Capacity         895.4 mL
      surviving      659.7 mL
      reconstructed  235.6 mL
    Inner wall       16.4 cm
      reconstructed  3.0 cm, from 8.4 cm to 11.4 cm above the floor

    """
  expect_result("measure in --pot 2", plate_file, CommandResult { stdout })
  expect_result("measure in --pot 10", plate_file, CommandResult { stdout: bowl_in_real_units })
  expect_result("measure in --pot 3", plate_file, refusal(1, no_section))
  output = measure_output("--pot 10 --bar-length 20cm", plate_file)
  expect output.starts_with("Scale            1:8.00, from a bar of 20 cm as given\n")
}

test "profile gives the pot that's chosen, where it is on the plate" with scenarios {
  stdout = "IN;SP1;\nPU2200,2060;PD;PA2600,2060;PA2800,2430;\nPU;SP0;\n"
  expect_result("profile in --pot u1", plate_file, CommandResult { stdout })
}

test "a plate needs the name of one of its pots" with scenarios {
  command = each("measure in", "profile in")
  choice = "so choose one with --pot: 2, 3, 10, u1"
  expect_result(command, plate_file, refusal(1, "this plate has several pots, {choice}"))
  expect_result(
    "{command} --pot 7",
    plate_file,
    refusal(2, "no pot on this sheet has that name, {choice}"),
  )
}

test "a sheet that isn't a plate is the pot u1, whatever its number" with scenarios {
  file = with_scale(bowl_file + "PU900,400;LB7\u{3}")
  expect_result("measure in --pot u1", file, CommandResult { stdout: bowl_in_real_units })
  message = "no pot on this sheet has that name, so choose one with --pot: u1"
  expect_result(each("measure in --pot 7", "profile in --pot u2"), file, refusal(2, message))
}

test "classify names each stroke's pot on a plate" with scenarios {
  file = """
    IN;SP1;
    PU0,1200;PD0,1900;PU;
    PU0,1700;PD100,1700,130,1800,160,1800,130,1640,700,1360,700,1300,650,1300,650,1330,120,1590,0,1590;PU;
    PU-160,1800;PD130,1800;PU;
    {bowl_file}
    PU0,-450;PD0,-500,1000,-500,1000,-450;PU;
    PU1500,300;PD1600,500;PU;
    PU-30,-400;LB0\u{3}
    PU900,-400;LB10cm\u{3}
    PU800,1250;LB1\u{3}
    PU960,100;LB2\u{3}
    PU;SP0;
    """
  stdout = """
    stroke\tkind\tfrom\tto\tpot
    1\tcenter line\t0,1200\t0,1900\t1
    2\tinner and outer wall\t0,1700\t0,1590\t1
    3\trim line\t-160,1800\t130,1800\t1
    4\tcenter line\t0,-100\t0,900\t2
    5\tinner and outer wall\t0,60\t0,0\t2
    6\trim line\t-860,800\t800,800\t2
    7\tscale bar\t0,-450\t1000,-450\t
    8\tunknown\t1500,300\t1600,500\t

    """
  expect_result("classify in", file, CommandResult { stdout })
}

test "on a plate, a frame and rival bars are unknown, and a pot's own bar is no scale"
    with scenarios {
  file = """
    PU-2000,-2000;PD4000,-2000,4000,2000,-2000,2000,-2000,-2000;
    {center_stroke}{bowl_section}
    PU2000,0;PD2000,800;PU2000,0;PD2500,700;
    PU0,-150;PD0,-200,1000,-200,1000,-150;
    PU0,-950;PD0,-1000,1000,-1000,1000,-950;PU400,-1100;LB10cm\u{3}
    PU2000,-950;PD2000,-1000,3000,-1000,3000,-950;
    """
  stdout = """
    stroke\tkind\tfrom\tto\tpot
    1\tunknown\t-2000,-2000\t-2000,-2000\t
    2\tcenter line\t0,-100\t0,900\tu1
    3\tinner and outer wall\t0,60\t0,0\tu1
    4\tcenter line\t2000,0\t2000,800\tu2
    5\tunknown\t2000,0\t2500,700\tu2
    6\tscale bar\t0,-150\t1000,-150\tu1
    7\tunknown\t0,-950\t1000,-950\t
    8\tunknown\t2000,-950\t3000,-950\t

    """
  expect_result("classify in", file, CommandResult { stdout })
  expect_result("measure in --pot u1 --bar-length 10cm", file, CommandResult {
    stdout: bowl_in_plotter_units + no_rim_line,
  })
}

test "the catalog has a row for each pot on a plate, even one that's refused" with scenarios {
  rows = """
    plate.plt\t2\t10.0\t11.4\t895.4\t235.6\trim reconstructed; depth reconstructed
    plate.plt\t3\t\t\t\t\tno section was found whose walls run from the center line to the rim and back
    plate.plt\t10\t16.0\t7.4\t867.9\t0.0\t
    plate.plt\tu1\t12.0\t3.7\t294.5\t0.0\tno rim line

    """
  expect_catalog("plate.plt", "", plate_file, rows)
}

test "the catalog names the pots whose numbers are in doubt by their places" with scenarios {
  file = """
    IN;SP1;
    PU0,300;PD0,1300;PU;
    PU0,460;PD400,460,800,1200,860,1200,440,400,0,400;PU;
    PU-860,1200;PD800,1200;PU;
    PU2200,-100;PD2200,1300;PU;
    PU2200,60;PD2700,60,2700,900;PU;
    PU2760,900;PD2760,0,2200,0;PU;
    PU1640,1200;PD2700,1200;PU;
    LT2;PU2700,900;PD2700,1200,2760,1200,2760,900;PU;
    LT;PU0,2100;PD0,2800;PU;
    PU0,2600;PD100,2600,130,2700,160,2700,130,2540,700,2260,700,2200,650,2200,650,2230,120,2490,0,2490;PU;
    PU-160,2700;PD130,2700;PU;
    PU1960,2060;PD2360,2060,2760,2800,2820,2800,2400,2000,1960,2000;PU;
    PU1100,2800;PD2760,2800;PU;
    PU4400,-100;PD4400,500;PU;
    PU4400,60;PD4800,60,5000,430,5060,420,4840,0,4400,0;PU;
    PU3740,420;PD3960,0,4400,0;PU;
    PU0,-450;PD0,-500,1000,-500,1000,-450;PU;
    PU900,300;LB4\u{3}
    PU2800,0;LB4\u{3}
    PU900,2400;LB5\u{3}
    PU5100,0;LB6\u{3}
    PU;SP0;
    """
  rows = """
    muddled.plt\t6\t24.0\t7.4\t2355.8\t0.0\tno rim line
    muddled.plt\tu1\t\t\t\t\tthis looks like a lid, since it hangs down far outside the hollow on top of it
    muddled.plt\tu2\t\t\t\t\tno center line was found
    muddled.plt\tu3\t32.0\t14.8\t6943.3\t0.0\t
    muddled.plt\tu4\t20.0\t22.8\t7162.8\t1885.0\trim reconstructed; depth reconstructed

    """
  expect_catalog("muddled.plt", "--bar-length 20cm", file, rows)
}

test "a plate with two bars gets no figures in the catalog, whatever the user says" with scenarios {
  file = """
    IN;SP1;
    {bowl_file}
    PU2200,-100;PD2200,1300;PU;
    PU2200,60;PD2700,60,2700,900;PU;
    PU2760,900;PD2760,0,2200,0;PU;
    PU1640,1200;PD2700,1200;PU;
    LT2;PU2700,900;PD2700,1200,2760,1200,2760,900;PU;
    LT;PU0,-450;PD0,-500,1000,-500,1000,-450;PU;
    PU2200,-450;PD2200,-500,3200,-500,3200,-450;PU;
    PU400,-650;LB10cm\u{3}
    PU900,0;LB1\u{3}
    PU2800,0;LB2\u{3}
    PU;SP0;
    """
  rows = """
    twobars.plt\t1\t\t\t\t\tno scale
    twobars.plt\t2\t\t\t\t\tno scale; rim reconstructed; depth reconstructed

    """
  expect_catalog("twobars.plt", each("", "--bar-length 10cm", "--scale 1:4"), file, rows)
}

test "the catalog's notes come in order, and match the report's marks and warnings" with scenarios {
  notes = "no scale; rim reconstructed; depth reconstructed; strokes above rim; no rim line"
  expect_catalog(
    "in",
    "",
    "{beaker_file}PU-450,900;PD-400,1110;{unlabeled_bar}",
    "in\tu1\t\t\t\t\t{notes}\n",
  )
  row = "in\tu1\t20.0\t3.0\t688.0\t137.8\tdepth reconstructed; no rim line\n"
  expect_catalog("in", "", with_scale(dish_file), row)
  expect_catalog("in", "", "", "in\tu1\t\t\t\t\tno center line was found\n")
}

test "a missing or damaged file gets a row, and the others still get theirs" with scenarios {
  whole = """
    IN;SP1;
    {bowl_file}
    PU0,-450;PD0,-500,1000,-500,1000,-450;PU;
    PU-30,-400;LB0\u{3}
    PU900,-400;LB10cm\u{3}
    PU;SP0;
    """
  base = """
    IN;SP1;
    PU0,-100;PD0,500;PU;
    PU0,60;PD400,60,600,430,660,420,440,0,0,0;PU;
    PU-660,420;PD-440,0,0,0;PU;
    PU;SP0;
    """
  rows = """
    site/bowl.plt\tu1\t16.0\t7.4\t867.9\t0.0\t
    cut.plt\t\t\t\t\t\tunreadable
    gone.plt\t\t\t\t\t\tunreadable
    base.plt\tu1\t\t\t\t\tno scale; no rim line

    """
  stderr = """
    potplot: "cut.plt": byte 17: the file ends inside this instruction
    potplot: "gone.plt": no such file or folder

    """
  scenarios.run(main, autostart: false, () => {
    write_file("site/bowl.plt", whole)
    write_file("cut.plt", "IN;SP1;\nPU0,-100;PD0,")
    write_file("base.plt", base)
    expect run_command("catalog site/bowl.plt cut.plt gone.plt base.plt")
      == CommandResult { exit_code: 2, stdout: catalog_heading + rows, stderr }
  })
}

test "a catalog needs a file" with scenarios {
  scenarios.run(main, autostart: false, () => {
    refused = run_command("catalog")
    expect refused.exit_code == 2 and refused.stdout.is_empty()
  })
}

const unscaled_rows = "in\t1\t\t\t\t\tno scale\nin\t2\t\t\t\t\tno scale\n"

test "no pot on a plate has a scale while a measured pot has a bar of its own" with scenarios {
  own_bar = "PU1900,-150;PD1900,-200,2400,-200,2400,-150;PU;PU2100,-330;LB10cm\u{3}"
  file = with_scale(two_pots + own_bar)
  expect_catalog("in", each("", "--bar-length 10cm", "--scale 1:4"), file, unscaled_rows)
  expect_result("measure in --pot 1", file, CommandResult { stdout: bowl_in_plotter_units })
  stdout = """
    stroke\tkind\tfrom\tto\tpot
    1\tcenter line\t0,-100\t0,900\t1
    2\tinner and outer wall\t0,60\t0,0\t1
    3\trim line\t-860,800\t800,800\t1
    4\tcenter line\t2200,-100\t2200,1300\t2
    5\tinner and outer wall\t2200,60\t2200,0\t2
    6\trim line\t1590,1200\t2750,1200\t2
    7\tscale bar\t1900,-150\t2400,-150\t2
    8\tunknown\t0,-450\t1000,-450\t

    """
  expect_result("classify in", file, CommandResult { stdout })
}

test "a pot's own bar isn't overruled when it's a labeled box, or one of two" with scenarios {
  own_bar = each(
    "PU1900,-200;PD2400,-200,2400,-150,1900,-150,1900,-200;PU;PU2100,-330;LB10cm\u{3}",
    "PU1650,-150;PD1650,-200,2150,-200,2150,-150;PU2250,-150;PD2250,-200,2700,-200,2700,-150;",
  )
  expect_catalog("in", "", with_scale(two_pots + own_bar), unscaled_rows)
}

test "a bar that's part of a refused pot counts for nothing" with scenarios {
  rim_sherd = """
    PU0,2000;PD0,2400;PU;
    PU600,2030;PD800,2400,860,2400,660,2020,600,2030;PU;
    PU-860,2400;PD800,2400;PU;
    PU-860,2400;PD-660,2020;PU;
    PU-300,1950;PD-300,1900,200,1900,200,1950;PU;
    PU900,2100;LB3\u{3}
    PU-100,1770;LB10cm\u{3}
    """
  rows = "{two_pots_rows}in\t3\t\t\t\t\t{no_section}\n"
  expect_catalog("in", "", with_scale(two_pots + rim_sherd), rows)
}

test "a note just past a plate's bar leaves every pot without a scale" with scenarios {
  expect_catalog(
    "in",
    "",
    "{plate_file}SP1;PU1100,-600;LB16cm\u{3}",
    """
      in\t2\t\t\t\t\tno scale; rim reconstructed; depth reconstructed
      in\t3\t\t\t\t\t{no_section}
      in\t10\t\t\t\t\tno scale
      in\tu1\t\t\t\t\tno scale; no rim line

      """,
  )
}

test "profile goes back to a solid line above a dashed part" with scenarios {
  file = """
    {center_stroke}{rim_stroke}{unlabeled_bar}
    PU0,60;PD400,60,600,400;
    LT2;PU600,400;PD700,600;PU660,380;PD760,580;
    LT;PU700,600;PD800,800,860,800,760,580;
    PU660,380;PD440,0,0,0;
    """
  stdout = """
    IN;SP1;
    PU0,60;PD;PA400,60;PA600,400;
    PU600,400;LT2;PD;PA700,600;
    PU700,600;LT;PD;PA800,800;
    PU;SP0;

    """
  expect_result("profile in", file, CommandResult { stdout })
}

test "a section on the left may be drawn in relative moves, with another pen" with scenarios {
  file = with_scale("""
    VS10;PU0,-100;PD0,900;
    SP2;PU0,0;PR;PD-440,0,-420,800,60,0,400,-740,400,0;PU;PA;
    PU860,800;PD-800,800;
    """)
  expect_result("measure in", file, CommandResult { stdout: bowl_in_real_units })
  stdout = "Both readers found the same 4 strokes and 1 label.\n"
  expect_result("compare in", file, CommandResult { stdout })
}

test "a whole pot is refused if its file has an instruction that isn't supported" with scenarios {
  before = "IN;SP1;\n{bowl_file}"
  message = "byte {before.size}: this instruction isn't supported"
  expect_result("measure in", with_scale("{bowl_file}CI50;"), refusal(2, message))
}

test "the catalog says what's above a pot's rim" with scenarios {
  lid = "PU0,1160;PD200,1160,220,1300,260,1300,260,1150,860,830,800,830,240,1100,0,1100;"
  lidded = "PU0,-100;PD0,1400;{bowl_section}{lid}"
  expect_catalog("in", "", with_scale(lidded), "in\tu1\t\t\t\t\t{stacked}\n")
  row = "in\tu1\t16.0\t7.4\t867.9\t0.0\tstrokes above rim\n"
  expect_catalog("in", "", with_scale("{bowl_file}PU-860,700;PD-820,860;"), row)
}

test "two closed sherds with nothing between them aren't joined, though they're 1.5 mm apart"
    with scenarios {
  file = with_scale("""
    {center_stroke}{rim_stroke}
    PU0,60;PD800,60,800,400,860,400,860,0,0,0;
    PU800,460;PD800,800,860,800,860,460,800,460;
    """)
  expect_catalog("in", "", file, "in\tu1\t\t\t\t\t{stops_short}\n")
}

test "classify tells the walls, the outline and the hatching apart" with scenarios {
  file = with_scale("""
    {center_stroke}{rim_stroke}
    PU0,60;PD400,60,800,800;PU800,800;PD860,800,440,0,0,0;
    PU-860,800;PD-440,0,0,0;
    PU100,0;PD160,60;PU180,0;PD240,60;PU260,0;PD320,60;
    PU600,370;PD;
    """)
  stdout = """
    stroke\tkind\tfrom\tto
    1\tcenter line\t0,-100\t0,900
    2\trim line\t-860,800\t800,800
    3\tinner wall\t0,60\t800,800
    4\touter wall\t800,800\t0,0
    5\toutline\t-860,800\t0,0
    6\thatching\t100,0\t160,60
    7\thatching\t180,0\t240,60
    8\thatching\t260,0\t320,60
    9\tunknown\t600,370\t600,370
    10\tscale bar\t0,-450\t1000,-450

    """
  expect_result("classify in", file, CommandResult { stdout })
}
