// How `--scale` is read, and the figures that it gives.
import random
import server/scenarios { CommandResult, run_command, write_file }
import ./catalog
import ./main
import ./survey { Ratio }
import ./testing/command {
  catalog_heading, expect_catalog, expect_result, measure_output, no_section, refusal,
}
import ./testing/files {
  bar_with_drawn_numerals, bowl_file, bowl_in_plotter_units, bowl_in_real_units, bowl_section,
  center_stroke, two_pots, unlabeled_bar, with_scale,
}
import ./testing/plate_layouts { random_layout }
import ./testing/sketch { ratio_from }

fn hundredths_in(text: Str) -> Int? { Reduction.parse(text)?.hundredths }

test "N is from 0.1 to 100, however it's written" {
  for hundredths in 0..=11_000 {
    expected = if 10 <= hundredths <= 10_000 { some(hundredths) } else { none }
    (whole, tenth, last) = (hundredths / 100, hundredths / 10 % 10, hundredths % 10)
    expect hundredths_in("1:{whole}.{tenth}{last}") == expected
    if last == 0 { expect hundredths_in("1:{whole}.{tenth}") == expected }
    if tenth == 0 and last == 0 { expect hundredths_in("1:{whole}") == expected }
  }

  expect hundredths_in("1:{"0".repeat(30)}4") == 400
}

test "nothing else is a scale" {
  text = each(
    "",
    "4",
    "1/4",
    "2:1",
    "1:",
    ":4",
    "01:4",
    "1.0:4",
    "1:4:1",
    "1:.5",
    "1:4.",
    "1:4.000",
    "1:0.125",
    "1:2.5.",
    "1:2..5",
    "1:2,5",
    "1:+4",
    "1:-4",
    "1:4.-1",
    "1:4.+1",
    "1:1e1",
    "1:1_0",
    "1:4cm",
    " 1:4",
    "1: 4",
    "1:4 ",
    "1:4. 5",
    "1:4\n",
    "1:４",
    "1：4",
    "1:4.é",
    "1:18446744073709551620",
  )
  expect Reduction.parse(text) is none
}

test "a scale is shown to two decimal places" {
  (text, shown) = each(("1:4", "1:4.00"), ("1:0.1", "1:0.10"), ("1:02.05", "1:2.05"))
  expect Reduction.parse(text).map(reduction => "{reduction}") == shown
}

test "a scale of 1:N gives a bar just the length that N times its width does, typed in mm" {
  width = each(400, 401, 1001, 1003, 2046, 8_388_607)
  bar: List<Text> = ["0,-450 0,-500 {width},-500 {width},-450"]
  for hundredths in 10..=10_000 by 37 {
    scale = sketch.scale("1:{hundredths / 100}.{(hundredths % 100).zero_pad(2)}")

    // A plotter unit is 0.025 mm, so the length is exact to five places.
    exact = width * 25 * hundredths
    typed = sketch.bar_length("{exact / 100_000}.{(exact % 100_000).zero_pad(5)}mm")
    by_length = ratio_from(bar, [], typed) else panic("that's a bar")
    expect ratio_from(bar, [], scale) == Ratio { ..by_length, source: scale }
  }
}

const bowl_at_1_to_4 = bowl_in_real_units.replace("from a bar of 10 cm as labeled", "as given")

test "a given scale serves a bar whose label is missing, drawn or says otherwise" with scenarios {
  file = bowl_file
    + each(unlabeled_bar, bar_with_drawn_numerals, "{unlabeled_bar}PU;PU400,-650;LB5cm\u{3}")
  expect_result("measure in --scale 1:4", file, CommandResult { stdout: bowl_at_1_to_4 })
}

test "the last scale that's given counts" with scenarios {
  command = "measure in --scale {each("1:2", "1/2")} --scale=1:4"
  expect_result(command, bowl_file + unlabeled_bar, CommandResult { stdout: bowl_at_1_to_4 })
}

const mended_jar = """
  PU0,-100;PD0,1500;PU;
  PU0,80;PD360,80,600,560;PU;
  LT2;PU600,560;PD600,960;PU;
  LT;PU600,960;PD480,1360,540,1360,660,960;PU;
  LT2;PU660,960;PD660,560;PU;
  LT;PU660,560;PD440,0,0,0;PU;
  PU-540,1360;PD480,1360;PU;
  """

test "a given scale applies to the reconstructed parts too" with scenarios {
  stdout = """
    Scale            1:3.00, as given
    Rim width        7.2 cm
    Depth            9.6 cm
    Capacity         495.7 mL
      surviving      304.9 mL
      reconstructed  190.9 mL
    Inner wall       12.9 cm
      reconstructed  3.0 cm, from 3.6 cm to 6.6 cm above the floor

    """
  expect_result("measure in --scale 1:3", with_scale(mended_jar), CommandResult { stdout })
}

test "a given scale may enlarge, and leaves a warning as it is" with scenarios {
  file = """
    {center_stroke}{bowl_section}
    PU0,-450;PD0,-500,800,-500,800,-450;PU;
    """
  stdout = """
    Scale            1:0.50, as given
    Rim width        2.0 cm
    Depth            0.9 cm
    Capacity         1.7 mL
      surviving      1.7 mL
      reconstructed  0.0 mL
    Inner wall       1.6 cm
    Warning          no rim line was found, so this may not be the pot's rim

    """
  expect_result("measure in --scale 1:0.5", file, CommandResult { stdout })
}

const unlabeled_plate = """
  {two_pots}
  PU4400,500;PD4400,1300;PU;
  PU4900,700;PD5000,1200,5060,1200,4960,700,4900,700;PU;
  PU3740,1200;PD5000,1200;PU;
  {unlabeled_bar}PU;
  PU5100,700;LB3\u{3}
  """

test "a given scale applies to the pot that's chosen on a plate" with scenarios {
  stdout = """
    Scale            1:2.50, as given
    Rim width        6.9 cm
    Depth            7.1 cm
    Capacity         241.2 mL
      surviving      241.2 mL
      reconstructed  0.0 mL
    Inner wall       10.3 cm

    """
  expect_result("measure in --pot 2 --scale 1:2.5", unlabeled_plate, CommandResult { stdout })
  expect_result("measure in --pot 3 --scale 1:2.5", unlabeled_plate, refusal(1, no_section))
}

// Its numerals are drawn, and say "0" and "5cm".
const short_bar = """
  PU0,-450;PD0,-500,500,-500,500,-450;PU;
  PU0,-310;PD-15,-317,-26,-335,-30,-360,-26,-385,-15,-403,0,-410;
  PD15,-403,26,-385,30,-360,26,-335,15,-317,0,-310;PU;
  PU475,-310;PD430,-310,425,-355,426,-353,438,-347,451,-346,463,-350;
  PD473,-359,478,-371,479,-384,474,-396,465,-405,453,-410,440,-409,428,-404,419,-394;PU;
  PU556,-354;PD546,-347,535,-344,524,-347,514,-354,507,-364,505,-377;
  PD507,-390,514,-400,524,-407,535,-410,546,-407,556,-400;PU;
  PU590,-410;PD590,-345;PU;
  PU590,-362;PD591,-358,592,-354,595,-350,598,-347,603,-346,607,-345;
  PD611,-346,616,-347,619,-350,622,-354,623,-358,624,-362,624,-410;PU;
  PU624,-362;PD625,-358,626,-354,629,-350,632,-347,637,-346,641,-345;
  PD645,-346,650,-347,653,-350,656,-354,657,-358,658,-362,658,-410;PU;
  """

test "one scale serves a catalog of files whose bars differ" with scenarios {
  rows = """
    short.plt\tu1\t9.6\t12.8\t1175.0\t452.4\t
    plate.plt\t1\t16.0\t7.4\t867.9\t0.0\t
    plate.plt\t2\t11.0\t11.4\t987.9\t0.0\t
    plate.plt\t3\t\t\t\t\tno section was found whose walls run from the center line to the rim and back

    """
  files: List<(Text, Text)> = [
    ("short.plt", mended_jar + short_bar),
    ("plate.plt", unlabeled_plate),
  ]
  scenarios.run(main.main, autostart: false, () => {
    for (name, file) in files { write_file(name, file) }
    expect run_command("catalog short.plt plate.plt --scale 1:4")
      == CommandResult { stdout: catalog_heading + rows }
  })
}

test "a given scale can't stand in for a bar" with scenarios {
  plain_box = "PU0,-500;PD1000,-500,1000,-440,0,-440,0,-500;"
  two_bars = "{unlabeled_bar}PU1500,-450;PD1500,-500,2000,-500,2000,-450;"
  file = bowl_file + each("", plain_box, two_bars)
  expect_result("measure in --scale 1:4", file, CommandResult { stdout: bowl_in_plotter_units })
  expect_catalog("in", "--scale 1:4", file, "in\tu1\t\t\t\t\tno scale\n")
}

test "a given scale makes the same table as the bar's length at that scale" {
  set_time_limit(120s)
  var rng = random.new(7)
  for _ in 0..100 {
    var drawing = random_layout(bar_count: 1, edit rng).drawing()
    drawing.labels.retain(_ => rng.below(4) > 0)
    n = F64(10 + rng.below(9991)) / 100.0
    by_scale = catalog.rows("in", drawing, sketch.scale("1:{n.to_fixed(2)}"))

    // The bar is 25 mm long on the paper.
    expect by_scale == catalog.rows("in", drawing, sketch.bar_length("{(25.0 * n).to_fixed(2)}mm"))
  }
}

fn expect_wrong_command_line(command: Str, message: Str) {
  scenarios.run(main.main, autostart: false, files: [("in", bowl_file + unlabeled_bar)], () => {
    refused = run_command(command)
    expect refused.exit_code == 2 and refused.stdout == "" and refused.stderr.contains(message)
  })
}

test "a wrong scale is a wrong command line" with scenarios {
  scale = each("4", "1/4", "2:1", "1:.5", "1:0", "1:100.01")
  command = "{each("measure", "catalog")} in --scale {scale}"
  expect_wrong_command_line(command, "--scale must be 1:N")
}

test "a scale and a bar's length can't both be given, even if they agree" with scenarios {
  options = each("--scale 1:4 --bar-length 10cm", "--bar-length 10cm --scale 1:4")
  command = "{each("measure", "catalog")} in {options}"
  expect_wrong_command_line(command, "give --scale or --bar-length, but not both")
}

test "the other commands take no scale" with scenarios {
  command = "{each("classify", "profile", "compare")} in --scale 1:4"
  expect_wrong_command_line(command, "unknown option --scale")
}

test "the help describes --scale, with an example" with scenarios {
  command = each("measure", "catalog")
  scenarios.run(main.main, autostart: false, () => {
    help = run_command("{command} --help").stdout
    expect help.lines().any(line => line.contains("--scale 1:N") and line.contains("such as 1:4"))
  })
}

test "a given scale has the figures of --bar-length, even where that's rounded" with scenarios {
  // The bar is 25.025 mm long on the paper.
  file = "{mended_jar}PU0,-450;PD0,-500,1001,-500,1001,-450;"
  (scale, length) = each(
    ("1:0.10", "2.5025mm"),
    ("1:12.50", "31.28125cm"),
    ("1:99.99", "2502.24975mm"),
    ("1:100.00", "2.5025m"),
  )
  (first, figures) = measure_output("--scale {scale}", file).cut('\n')
  expect first == "Scale            {scale}, as given"
  expect figures == measure_output("--bar-length {length}", file).cut('\n').1
}
