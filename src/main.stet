// potplot COMMAND FILE...
//
// Recovers a pot's profile and capacity from a pen plotter file.
import cli
import io
import system
import ./catalog
import ./compare
import ./legacy { Legacy }
import ./plot
import ./pots
import ./reader
import ./reduction { Reduction }
import ./report
import ./scale_bar { Length, LengthSource }
import ./search
import ./survey

// Recovers a pot's profile and capacity from a pen plotter (HP-GL) file.
data Options { command: Command }

type Command =
  | measure(file: cli.File, Measure)  // give the rim width, depth and capacity
  | classify(file: cli.File)  // say what each stroke is
  | profile(file: cli.File, Profile)  // print the joined inner wall as a plotter file
  | catalog(files: Files, Catalog)  // print one table of all the pots in these files
  | compare(file: cli.File)  // check that the new reader and the C reader find the same strokes

type Files = List<cli.File> where it.size > 0

data Measure {
  bar_length: Length?,  // the scale bar's real length, such as 10cm, in place of its label
  scale: Reduction?,    // the drawing's scale, such as 1:4, in place of its bar's label
  pot: Text?,           // the pot to measure, on a plate that has several
} where bar_length is none or scale is none, "give --scale or --bar-length, but not both"

data Profile {
  pot: Text?,  // the pot to print, on a plate that has several
}

data Catalog {
  bar_length: Length?,  // the real length of every file's scale bar, in place of its label
  scale: Reduction?,    // every file's scale, such as 1:4, in place of its bar's label
} where bar_length is none or scale is none, "give --scale or --bar-length, but not both"

Options is cli.Cli { command as "COMMAND" }

Measure is cli.Cli {
  bar_length as "--bar-length LENGTH", scale as "--scale 1:N", pot as "--pot NAME"
}

Profile is cli.Cli { pot as "--pot NAME" }
Catalog is cli.Cli { bar_length as "--bar-length LENGTH", scale as "--scale 1:N" }

// `problems` has the name of each file that a catalog couldn't read, with the reason.
type Output { bytes: List<u8>, problems: List<Text> = [] }

// All that's printed is the whole output of a command that succeeded.
claim before io.write_stdout(printed) { last output_of returned output and printed == output.bytes }
claim never uses Stdout except [io.write_stdout, cli.read, cli.report]  // Those two print help.

fn source_of(bar_length: Length?, scale: Reduction?) -> LengthSource {
  if scale is some(reduction) { return :scale(reduction) }
  if bar_length is some(length) { :bar_length(length) } else { :label }
}

fn load(file: cli.File) -> plot.Drawing { reader.read(io.read(file.path())) }

fn measured(file: cli.File, pot: Text?, source: LengthSource) -> survey.Measurement {
  match pots.measure(load(file), pot, source) {
    :measured(measurement) => measurement
    :refused(reason) => fail reason
  }
}

fn catalog_of(files: [cli.File], source: LengthSource) -> Output {
  claim if reader.read failed _ { not result.problems.is_empty() }

  var text: Text = catalog.heading, problems = List<Text>()
  for file in files {
    drawing = load(file) catch e {
      problems.push(match e {
        plot.Damaged(damaged) => "\"{file.text()}\": {damaged.explanation()}"
        io.Error(error) => "{error}"
      })

      text += catalog.unreadable_row(file.text())
      continue
    }

    text += catalog.rows(file.text(), drawing, source)
  }

  // A name that isn't UTF-8 is printed as it was given.
  Output { bytes: system.raw_name_bytes(text), problems }
}

fn output_of(command: Command) -> Output {
  // Nothing is given in mL unless one of the file's strokes is classified as the scale bar.
  claim if succeeds and command is :measure(_, _) and result.bytes.has('L') {
    any reader.read(_) returned drawing {
      if pots.classify(drawing) returns found { found.has_bar() }
    }
  }

  // A report ends by doubting its rim exactly when no stroke of its pot is classified as the rim
  // line.
  claim if succeeds and command is :measure(_, options) {
    any reader.read(_) returned drawing {
      if pots.classify(drawing) returns found {
        result.bytes.ends_with("this may not be the pot's rim\n")
          != found.has_rim_line_of(options.pot)
      }
    }
  }

  claim if succeeds and reader.read failed _ { not result.problems.is_empty() }

  bytes = match command {
    :measure(file, options) => {
      source = source_of(options.bar_length, options.scale)
      report.measurements(measured(file, options.pot, source)).into_bytes()
    }
    :classify(file) => report.strokes(load(file)).into_bytes()
    :profile(file, options) => {
      wall = measured(file, options.pot, source: :label).profile.cut.inner_strokes()
      Legacy.record(plot.Drawing { strokes: wall })
    }
    :catalog(files, options) =>
      return catalog_of(files, source_of(options.bar_length, options.scale))
    :compare(file) => {
      drawing = compare.read_with_both(io.read(file.path()))
      "Both readers found the same {drawing.contents()}.\n".into_bytes()
    }
  }

  Output { bytes }
}

fn report_error(exit_code: u8, message: Str) -> u8 {
  io.report(exit_code, "potplot: {system.unquoted_line(message)}")
}

fn ask_for_pot(which: pots.WhichPot) -> u8 {
  claim result != 0 and io.report called

  choice = "so choose one with --pot: {which.names.join(", ")}"
  if which.was_named {
    report_error(2, "no pot on this sheet has that name, {choice}")
  } else {
    report_error(1, "this plate has several pots, {choice}")
  }
}

fn main() -> u8 {
  // A damaged file, or a pot that's refused, gets a reason and no measurements. Only a catalog
  // is still printed, since it has a row to say so.
  claim before io.write_stdout(_) {
    (catalog_of called or not (reader.read failed _)) and not (pots.measure returned :refused(_))
  }

  claim if pots.measure returned :refused(_) { result == 1 }
  claim if reader.read failed _ { result != 0 }
  claim result == 0 or io.report called or cli.report called

  options = cli.read<Options>("potplot") catch e { return cli.report(e) }
  output = output_of(options.command) catch e {
    return match e {
      search.NoProfile(reason) => report_error(1, reason.message)
      pots.WhichPot(which) => ask_for_pot(which)
      compare.ReadersDiffer(differ) => report_error(1, "the readers differ: {differ.how}")
      plot.Damaged(damaged) => report_error(2, damaged.explanation())
      io.Error(error) => report_error(2, "{error}")
    }
  }

  for at, problem in output.problems {
    invariant at == 0 or io.report called

    _ = report_error(2, problem)
  }

  io.write_stdout(output.bytes) catch e { return report_error(3, "the output is incomplete: {e}") }
  if output.problems.is_empty() { 0 } else { 2 }
}
