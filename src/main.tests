// What each command reads and prints. The tests of each rule are in the file that README.md names.
import server/scenarios { CommandResult, run_command }
import ./testing/command { expect_result, refusal }
import ./testing/files {
  beaker_file, bowl_file, bowl_in_real_units, center_stroke, rim_stroke, unlabeled_bar, with_scale,
}

test "compare says what both readers found" with scenarios {
  stdout = "Both readers found the same 2 strokes and 1 label.\n"
  expect_result("compare in", "PD1,1;PU;PD2,2;PU;LBa\u{3}", CommandResult { stdout })
}

test "a missing or damaged file is refused" with scenarios {
  command = each("measure", "classify", "profile", "compare")
  expect_result("{command} x", "", refusal(2, `"x": no such file or folder`))
  expect_result(
    "{command} in",
    "IN;PD1,",
    refusal(2, "byte 3: the file ends inside this instruction"),
  )
}

test "a whole pot is refused if its file has an instruction that isn't supported" with scenarios {
  before = "IN;SP1;\n{bowl_file}"
  message = "byte {before.size}: this instruction isn't supported"
  expect_result("measure in", with_scale("{bowl_file}CI50;"), refusal(2, message))
}

test "a section on the left may be drawn in relative moves, with another pen" with scenarios {
  file = with_scale("""
    VS10;PU0,-100;PD0,900;
    SP2;PU0,0;PR;PD-440,0,-420,800,60,0,400,-740,400,0;PU;PA;
    PU860,800;PD-800,800;
    """)
  expect_result("measure in", file, CommandResult { stdout: bowl_in_real_units })
  stdout = "Both readers found the same 4 strokes and 1 label.\n"
  expect_result("compare in", file, CommandResult { stdout })
}

test "a length needs a unit, and has to be above zero" with scenarios {
  length = each("10", "0cm", "99999999999999999999m")
  scenarios.run(main, autostart: false, files: [("in", beaker_file)], () => {
    refused = run_command("measure in --bar-length {length}")
    expect refused.exit_code == 2 and refused.stderr.contains("must be a length such as 10cm")
  })
}

test "profile records the inner wall from the floor up, with its dashed part" with scenarios {
  stdout = "IN;SP1;\nPU0,50;PD;PA400,50;PA400,800;\nPU400,800;LT2;PD;PA400,1050;\nPU;SP0;\n"
  expect_result("profile in", beaker_file, CommandResult { stdout })
  expect_result("profile in", "", refusal(1, "no center line was found"))
}

test "profile goes back to a solid line above a dashed part" with scenarios {
  file = """
    {center_stroke}{rim_stroke}{unlabeled_bar}
    PU0,60;PD400,60,600,400;
    LT2;PU600,400;PD700,600;PU660,380;PD760,580;
    LT;PU700,600;PD800,800,860,800,760,580;
    PU660,380;PD440,0,0,0;
    """
  stdout = """
    IN;SP1;
    PU0,60;PD;PA400,60;PA600,400;
    PU600,400;LT2;PD;PA700,600;
    PU700,600;LT;PD;PA800,800;
    PU;SP0;

    """
  expect_result("profile in", file, CommandResult { stdout })
}
