// These tests run the real main on a simulated machine.
import server/scenarios { CommandResult, run_command, write_file }

// Runs a command on a machine where the file `in` has these bytes.
fn expect_result(command: Str, file: [u8], expected: CommandResult) {
  scenarios.run(main, autostart: false, () => {
    write_file("in", file)
    expect run_command(command) == expected
  })
}

fn refusal(exit_code: u8, message: Str) -> CommandResult {
  CommandResult { exit_code, stderr: "potplot: {message}\n" }
}

test "compare says what both readers found" with scenarios {
  stdout = "Both readers found the same 2 strokes and 1 label.\n"
  expect_result("compare in", "PD1,1;PU;PD2,2;PU;LBa\u{3}", CommandResult { stdout })
}

test "a missing or damaged file is refused" with scenarios {
  command = each("measure", "classify", "compare")
  expect_result("{command} x", "", refusal(2, `"x": no such file or folder`))
  expect_result(
    "{command} in",
    "IN;PD1,",
    refusal(2, "byte 3: the file ends inside this instruction"),
  )
}

test "classify has a row for each stroke, even a repeated one" with scenarios {
  file =
    "PU0,0;PD0,900;PU9,9;PD;PU0,900;PD0,0;PU100,0;PD180,80;PU100,50;PD180,130;PU100,100;PD180,180;"
  stdout = """
    stroke\tkind\tfrom\tto
    1\tcenter line\t0,0\t0,900
    2\tunknown\t9,9\t9,9
    3\tcenter line\t0,900\t0,0
    4\thatching\t100,0\t180,80
    5\thatching\t100,50\t180,130
    6\thatching\t100,100\t180,180

    """
  expect_result("classify in", file, CommandResult { stdout })
}

// A beaker with a radius of 400 and a depth of 1,000 inside, whose top 250 are dashed.
const beaker =
  "PU0,0;PD0,1050;PU0,50;PD400,50,400,800;LT2;PD400,1050,450,1050,450,800;LT;PD450,0,0,0;"

test "measure reports the dashed part separately" with scenarios {
  stdout = """
    Rim width        800 plotter units (reconstructed)
    Depth            1000 plotter units (reconstructed)
    Capacity         502654825 cubic plotter units
      surviving      376991118 cubic plotter units
      reconstructed  125663706 cubic plotter units
    Inner wall       1400 plotter units
      reconstructed  250 plotter units, from 750 plotter units to 1000 plotter units above the floor

    """
  expect_result("measure in", beaker, CommandResult { stdout })
  warning =
    "Warning          strokes rise 60 plotter units above this rim, so the wall may be incomplete\n"
  expect_result("measure in", "{beaker}PU-450,900;PD-400,1110;", CommandResult {
    stdout: stdout + warning,
  })
}

test "a wall that can't be joined gets a reason and no measurements" with scenarios {
  expect_result("measure in", "", refusal(1, "no center line was found"))
  no_section = "no section was found whose walls run from the center line to the rim and back"
  expect_result("measure in", "PD0,1000;PU0,0;PD400,0,500,1000;", refusal(1, no_section))
  two_sherds =
    "PD0,1000;PU0,50;PD400,50,400,400,450,400,450,0,0,0;PU400,700;PD400,1000,450,1000,450,700;"
  expect_result(
    "measure in",
    two_sherds,
    refusal(1, "the wall can only be joined to well below the top of the pot"),
  )
}
