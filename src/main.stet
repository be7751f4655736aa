// potplot COMMAND FILE
//
// Recovers a pot's profile and capacity from a pen plotter file.
import cli
import io
import system
import ./compare
import ./legacy { Legacy }
import ./plot
import ./pots
import ./reader
import ./report
import ./scale_bar { Length }
import ./survey

// Recovers a pot's profile and capacity from a pen plotter (HP-GL) file.
data Options { command: Command }

type Command =
  | measure(file: cli.File, Measure)  // give the rim width, depth and capacity
  | classify(file: cli.File)  // say what each stroke is
  | profile(file: cli.File, Profile)  // print the joined inner wall as a plotter file
  | compare(file: cli.File)  // check that the new reader and the C reader find the same strokes

data Measure {
  bar_length: Length?,  // the scale bar's real length, such as 10cm, in place of its label
  pot: Text?,           // the pot to measure, on a plate that has several
}

data Profile {
  pot: Text?,  // the pot to print, on a plate that has several
}

Options is cli.Cli { command as "COMMAND" }
Measure is cli.Cli { bar_length as "--bar-length LENGTH", pot as "--pot NAME" }
Profile is cli.Cli { pot as "--pot NAME" }

// All that's printed is the whole output of a command that succeeded.
claim before io.write_stdout(printed) { last output_of returned output and printed == output }
claim never uses Stdout except [io.write_stdout, cli.read, cli.report]  // Those two print help.

fn load(file: cli.File) -> plot.Drawing { reader.read(io.read(file.path())) }

fn measured(file: cli.File, pot: Text?, bar_length: Length?) -> survey.Measurement {
  match pots.measure(load(file), pot, bar_length) {
    :measured(measurement) => measurement
    :refused(reason) => fail reason
  }
}

fn output_of(command: Command) -> List<u8> {
  // Nothing is given in mL unless one of the file's strokes is classified as the scale bar.
  claim if succeeds and command is :measure(_, _) and result.has('L') {
    any reader.read(_) returned drawing {
      if pots.classify(drawing) returns found {
        found.strokes.has(pots.Finding { kind: :scale_bar })
      }
    }
  }

  // A report ends by doubting its rim exactly when no stroke of its pot is classified as the rim
  // line.
  claim if succeeds and command is :measure(_, options) {
    any reader.read(_) returned drawing {
      if pots.classify(drawing) returns found {
        result.ends_with("this may not be the pot's rim\n") != found.has_rim_line_of(options.pot)
      }
    }
  }

  match command {
    :measure(file, options) =>
      report.measurements(measured(file, options.pot, options.bar_length)).into_bytes()
    :classify(file) => report.strokes(load(file)).into_bytes()
    :profile(file, options) => {
      wall = measured(file, options.pot, bar_length: none).profile.cut.inner_strokes()
      Legacy.record(plot.Drawing { strokes: wall })
    }
    :compare(file) => {
      drawing = compare.read_with_both(io.read(file.path()))
      "Both readers found the same {drawing.contents()}.\n".into_bytes()
    }
  }
}

fn report_error(exit_code: u8, message: Str) -> u8 {
  io.report(exit_code, "potplot: {system.unquoted_line(message)}")
}

fn ask_for_pot(which: pots.WhichPot) -> u8 {
  claim result != 0 and io.report called

  choice = "so choose one with --pot: {which.names.join(", ")}"
  if which.was_named {
    report_error(2, "no pot on this sheet has that name, {choice}")
  } else {
    report_error(1, "this plate has several pots, {choice}")
  }
}

fn main() -> u8 {
  // A damaged file, or a pot that's refused, gets a reason and no measurements.
  claim before io.write_stdout(_) {
    not (reader.read failed _) and not (pots.measure returned :refused(_))
  }

  claim if pots.measure returned :refused(_) { result == 1 }
  claim if reader.read failed _ { result != 0 }
  claim result == 0 or io.report called or cli.report called

  options = cli.read<Options>("potplot") catch e { return cli.report(e) }
  output = output_of(options.command) catch e {
    return match e {
      survey.NoProfile(reason) => report_error(1, reason.message)
      pots.WhichPot(which) => ask_for_pot(which)
      compare.ReadersDiffer(differ) => report_error(1, "the readers differ: {differ.how}")
      plot.Damaged(damaged) => report_error(2, damaged.explanation())
      io.Error(error) => report_error(2, "{error}")
    }
  }

  io.write_stdout(output) catch e { return report_error(3, "the output is incomplete: {e}") }
  0
}
