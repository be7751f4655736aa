// These tests run the real main on a simulated machine.
import server/scenarios { CommandResult, run_command, write_file }
import ./testing/command {
  catalog_heading, expect_catalog, expect_result, no_section, refusal, stacked, stops_short,
}
import ./testing/files {
  beaker_file, bowl_file, bowl_in_real_units, bowl_section, center_stroke, dish_file, plate_file,
  rim_stroke, unlabeled_bar, with_scale,
}

test "compare says what both readers found" with scenarios {
  stdout = "Both readers found the same 2 strokes and 1 label.\n"
  expect_result("compare in", "PD1,1;PU;PD2,2;PU;LBa\u{3}", CommandResult { stdout })
}

test "a missing or damaged file is refused" with scenarios {
  command = each("measure", "classify", "profile", "compare")
  expect_result("{command} x", "", refusal(2, `"x": no such file or folder`))
  expect_result(
    "{command} in",
    "IN;PD1,",
    refusal(2, "byte 3: the file ends inside this instruction"),
  )
}

test "classify has a row for each stroke, even a repeated one" with scenarios {
  file =
    "PU0,0;PD0,900;PU9,9;PD;PU0,900;PD0,0;PU100,0;PD180,80;PU100,50;PD180,130;PU100,100;PD180,180;"
  stdout = """
    stroke\tkind\tfrom\tto
    1\tcenter line\t0,0\t0,900
    2\tunknown\t9,9\t9,9
    3\tcenter line\t0,900\t0,0
    4\thatching\t100,0\t180,80
    5\thatching\t100,50\t180,130
    6\thatching\t100,100\t180,180

    """
  expect_result("classify in", file, CommandResult { stdout })
}

test "a wall that can't be joined gets a reason and no measurements" with scenarios {
  expect_result("measure in", "", refusal(1, "no center line was found"))
  expect_result("measure in", "PD0,1000;PU0,0;PD400,0,500,1000;", refusal(1, no_section))
  two_sherds =
    "PD0,1000;PU0,50;PD400,50,400,400,450,400,450,0,0,0;PU400,700;PD400,1000,450,1000,450,700;"
  expect_result("measure in", two_sherds, refusal(1, stops_short))
}

test "a length needs a unit, and has to be above zero" with scenarios {
  length = each("10", "0cm", "99999999999999999999m")
  scenarios.run(main, autostart: false, files: [("in", beaker_file)], () => {
    refused = run_command("measure in --bar-length {length}")
    expect refused.exit_code == 2 and refused.stderr.contains("must be a length such as 10cm")
  })
}

test "profile records the inner wall from the floor up, with its dashed part" with scenarios {
  stdout = "IN;SP1;\nPU0,50;PD;PA400,50;PA400,800;\nPU400,800;LT2;PD;PA400,1050;\nPU;SP0;\n"
  expect_result("profile in", beaker_file, CommandResult { stdout })
  expect_result("profile in", "", refusal(1, "no center line was found"))
}

test "a flaring bowl isn't measured without the sherd that has its rim" with scenarios {
  lower = "PU0,60;PD400,60,550,200,590,160,440,0,0,0;"
  upper = "PU760,400;PD1100,720,1140,680,800,360,760,400;"
  expect_result("measure in", with_scale(center_stroke + lower + upper), refusal(1, stops_short))
}

test "the catalog has a row for each pot on a plate, even one that's refused" with scenarios {
  rows = """
    plate.plt\t2\t10.0\t11.4\t895.4\t235.6\trim reconstructed; depth reconstructed
    plate.plt\t3\t\t\t\t\tno section was found whose walls run from the center line to the rim and back
    plate.plt\t10\t16.0\t7.4\t867.9\t0.0\t
    plate.plt\tu1\t12.0\t3.7\t294.5\t0.0\tno rim line

    """
  expect_catalog("plate.plt", "", plate_file, rows)
}

test "the catalog's notes come in order, and match the report's marks and warnings" with scenarios {
  notes = "no scale; rim reconstructed; depth reconstructed; strokes above rim; no rim line"
  expect_catalog(
    "in",
    "",
    "{beaker_file}PU-450,900;PD-400,1110;{unlabeled_bar}",
    "in\tu1\t\t\t\t\t{notes}\n",
  )
  row = "in\tu1\t20.0\t3.0\t688.0\t137.8\tdepth reconstructed; no rim line\n"
  expect_catalog("in", "", with_scale(dish_file), row)
  expect_catalog("in", "", "", "in\tu1\t\t\t\t\tno center line was found\n")
}

test "a missing or damaged file gets a row, and the others still get theirs" with scenarios {
  whole = """
    IN;SP1;
    {bowl_file}
    PU0,-450;PD0,-500,1000,-500,1000,-450;PU;
    PU-30,-400;LB0\u{3}
    PU900,-400;LB10cm\u{3}
    PU;SP0;
    """
  base = """
    IN;SP1;
    PU0,-100;PD0,500;PU;
    PU0,60;PD400,60,600,430,660,420,440,0,0,0;PU;
    PU-660,420;PD-440,0,0,0;PU;
    PU;SP0;
    """
  rows = """
    site/bowl.plt\tu1\t16.0\t7.4\t867.9\t0.0\t
    cut.plt\t\t\t\t\t\tunreadable
    gone.plt\t\t\t\t\t\tunreadable
    base.plt\tu1\t\t\t\t\tno scale; no rim line

    """
  stderr = """
    potplot: "cut.plt": byte 17: the file ends inside this instruction
    potplot: "gone.plt": no such file or folder

    """
  scenarios.run(main, autostart: false, () => {
    write_file("site/bowl.plt", whole)
    write_file("cut.plt", "IN;SP1;\nPU0,-100;PD0,")
    write_file("base.plt", base)
    expect run_command("catalog site/bowl.plt cut.plt gone.plt base.plt")
      == CommandResult { exit_code: 2, stdout: catalog_heading + rows, stderr }
  })
}

test "a catalog needs a file" with scenarios {
  scenarios.run(main, autostart: false, () => {
    refused = run_command("catalog")
    expect refused.exit_code == 2 and refused.stdout.is_empty()
  })
}

test "profile goes back to a solid line above a dashed part" with scenarios {
  file = """
    {center_stroke}{rim_stroke}{unlabeled_bar}
    PU0,60;PD400,60,600,400;
    LT2;PU600,400;PD700,600;PU660,380;PD760,580;
    LT;PU700,600;PD800,800,860,800,760,580;
    PU660,380;PD440,0,0,0;
    """
  stdout = """
    IN;SP1;
    PU0,60;PD;PA400,60;PA600,400;
    PU600,400;LT2;PD;PA700,600;
    PU700,600;LT;PD;PA800,800;
    PU;SP0;

    """
  expect_result("profile in", file, CommandResult { stdout })
}

test "a section on the left may be drawn in relative moves, with another pen" with scenarios {
  file = with_scale("""
    VS10;PU0,-100;PD0,900;
    SP2;PU0,0;PR;PD-440,0,-420,800,60,0,400,-740,400,0;PU;PA;
    PU860,800;PD-800,800;
    """)
  expect_result("measure in", file, CommandResult { stdout: bowl_in_real_units })
  stdout = "Both readers found the same 4 strokes and 1 label.\n"
  expect_result("compare in", file, CommandResult { stdout })
}

test "a whole pot is refused if its file has an instruction that isn't supported" with scenarios {
  before = "IN;SP1;\n{bowl_file}"
  message = "byte {before.size}: this instruction isn't supported"
  expect_result("measure in", with_scale("{bowl_file}CI50;"), refusal(2, message))
}

test "the catalog says what's above a pot's rim" with scenarios {
  lid = "PU0,1160;PD200,1160,220,1300,260,1300,260,1150,860,830,800,830,240,1100,0,1100;"
  lidded = "PU0,-100;PD0,1400;{bowl_section}{lid}"
  expect_catalog("in", "", with_scale(lidded), "in\tu1\t\t\t\t\t{stacked}\n")
  row = "in\tu1\t16.0\t7.4\t867.9\t0.0\tstrokes above rim\n"
  expect_catalog("in", "", with_scale("{bowl_file}PU-860,700;PD-820,860;"), row)
}

test "two closed sherds with nothing between them aren't joined, though they're 1.5 mm apart"
    with scenarios {
  file = with_scale("""
    {center_stroke}{rim_stroke}
    PU0,60;PD800,60,800,400,860,400,860,0,0,0;
    PU800,460;PD800,800,860,800,860,460,800,460;
    """)
  expect_catalog("in", "", file, "in\tu1\t\t\t\t\t{stops_short}\n")
}

test "classify tells the walls, the outline and the hatching apart" with scenarios {
  file = with_scale("""
    {center_stroke}{rim_stroke}
    PU0,60;PD400,60,800,800;PU800,800;PD860,800,440,0,0,0;
    PU-860,800;PD-440,0,0,0;
    PU100,0;PD160,60;PU180,0;PD240,60;PU260,0;PD320,60;
    PU600,370;PD;
    """)
  stdout = """
    stroke\tkind\tfrom\tto
    1\tcenter line\t0,-100\t0,900
    2\trim line\t-860,800\t800,800
    3\tinner wall\t0,60\t800,800
    4\touter wall\t800,800\t0,0
    5\toutline\t-860,800\t0,0
    6\thatching\t100,0\t160,60
    7\thatching\t180,0\t240,60
    8\thatching\t260,0\t320,60
    9\tunknown\t600,370\t600,370
    10\tscale bar\t0,-450\t1000,-450

    """
  expect_result("classify in", file, CommandResult { stdout })
}
