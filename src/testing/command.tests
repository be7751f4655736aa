// Runs the real main on a simulated machine.
import server/scenarios { CommandResult, run_command, write_file }
import ../main

pub const no_rim_line = "Warning          no rim line was found, so this may not be the pot's rim\n"

pub const no_section =
  "no section was found whose walls run from the center line to the rim and back"

pub const stacked = "there's one vessel above another on the center line, as with a pot and its lid"
pub const stops_short = "the wall can only be joined to well below the top of the pot"

// Runs a command on a machine where the file `in` has these bytes.
pub fn expect_result(command: Str, file: [u8], expected: CommandResult) {
  scenarios.run(main.main, autostart: false, () => {
    write_file("in", file)
    expect run_command(command) == expected
  })
}

pub fn refusal(exit_code: u8, message: Str) -> CommandResult {
  CommandResult { exit_code, stderr: "potplot: {message}\n" }
}

pub fn measure_output(options: Str, file: Str) -> Text {
  var output = ""
  scenarios.run(main.main, autostart: false, () => {
    write_file("in", file)
    output = run_command("measure in {options}").stdout
  })

  output
}

pub const catalog_heading = "file\tpot\trim_cm\tdepth_cm\tcapacity_ml\treconstructed_ml\tnotes\n"

pub fn expect_catalog(name: Str, options: Str, file: Str, rows: Str) {
  scenarios.run(main.main, autostart: false, () => {
    write_file(name, file)
    expect run_command("catalog {name} {options}")
      == CommandResult { stdout: catalog_heading + rows }
  })
}
