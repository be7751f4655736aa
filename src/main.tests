// These tests run the real main on a simulated machine.
import server/scenarios { CommandResult, run_command, write_file }

// Runs a command on a machine where the file `in` has these bytes.
fn expect_result(command: Str, file: [u8], expected: CommandResult) {
  scenarios.run(main, autostart: false, () => {
    write_file("in", file)
    expect run_command(command) == expected
  })
}

fn refusal(exit_code: u8, message: Str) -> CommandResult {
  CommandResult { exit_code, stderr: "potplot: {message}\n" }
}

test "compare says what both readers found" with scenarios {
  stdout = "Both readers found the same 2 strokes and 1 label.\n"
  expect_result("compare in", "PD1,1;PU;PD2,2;PU;LBa\u{3}", CommandResult { stdout })
}

test "a missing or damaged file is refused" with scenarios {
  command = each("classify", "compare")
  expect_result("{command} x", "", refusal(2, `"x": no such file or folder`))
  expect_result(
    "{command} in",
    "IN;PD1,",
    refusal(2, "byte 3: the file ends inside this instruction"),
  )
}

test "classify has a row for each stroke, even a repeated one" with scenarios {
  file =
    "PU0,0;PD0,900;PU9,9;PD;PU0,900;PD0,0;PU100,0;PD180,80;PU100,50;PD180,130;PU100,100;PD180,180;"
  stdout = """
    stroke\tkind\tfrom\tto
    1\tcenter line\t0,0\t0,900
    2\tunknown\t9,9\t9,9
    3\tcenter line\t0,900\t0,0
    4\thatching\t100,0\t180,80
    5\thatching\t100,50\t180,130
    6\thatching\t100,100\t180,180

    """
  expect_result("classify in", file, CommandResult { stdout })
}
