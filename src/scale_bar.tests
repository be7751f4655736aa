// There are no real units without a scale bar, and a bar's labels have to agree on its length.
import random
import server/scenarios { CommandResult }
import ./survey { Scale }
import ./testing/command { expect_catalog, expect_result, measure_output, no_rim_line }
import ./testing/curved_pots { Style }
import ./testing/files {
  beaker_file, bowl_file, bowl_in_plotter_units, bowl_in_real_units, bowl_section_in_pieces,
  center_stroke, unlabeled_bar,
}
import ./testing/sketch { comb, measurement_of, ratio_from }

// Each label is given by its x and its text, and sits just above y = 0.
fn bar_in(strokes: [Str], labels: [(plot.Coordinate, Str)] = []) -> ScaleBar? {
  find(sketch.marks_of(strokes), labels.map(((x, text)) => sketch.label("{x},90 {text}")))
}

test "a bar may be a line with ticks, one stroke or a row of boxes" {
  ticked = ["-5,0 1008,0", "0,-40 0,40", "500,0 500,30", "1000,-40 1000,40", "0,900 700,900"]
  box = Box { left: -5, right: 1008, bottom: -40, top: 40 }
  expect bar_in(ticked) == ScaleBar { lines: [0, 1, 2, 3], box, width: 1000, labeled: none }
  expect bar_in([comb])?.width == 1000
  expect bar_in(["0,0 500,0 500,60 0,60 0,0", "500,0 1000,0 1000,60 500,60 500,0"])?.width == 1000
}

test "a plain line, a half-ticked one, a letter and a title box aren't bars" {
  expect bar_in(["0,0 1000,0"]) is none
  expect bar_in(["0,50 0,0 1000,0", "500,0 500,50"]) is none
  expect bar_in(["0,90 0,0 70,0 70,90"]) is none
  expect bar_in(["0,0 1000,0 1000,300 0,300 0,0"]) is none
}

test "a box with a division or a tick is a bar, whatever its labels" {
  box = "0,0 1000,0 1000,120 0,120 0,0"
  part = each("500,0 500,120", "500,0 500,30", "500,-10 500,10", "0,120 0,150", "0,60 1000,60")
  expect bar_in([box]) is none and bar_in([box, part])?.width == 1000
  expect bar_in([box], [(400, "5cm")]) is none and bar_in([box, part], [(400, "5cm")]) is not none
}

test "ticks with serifs don't make a box of a bar" {
  expect bar_in(["30,50 0,50 0,0 1000,0 1000,50 970,50"])?.width == 1000
}

test "numerals that are drawn beside a bar aren't more of it" {
  zero = "-100,0 -40,0 -40,90 -100,90 -100,0"
  five = "1040,0 1100,0 1100,50 1040,50 1040,90 1100,90"
  expect bar_in([comb, zero, five])?.width == 1000
}

test "of two bars, only a labeled one is trusted" {
  other = "0,950 0,900 500,900 500,950"
  expect bar_in([comb, other]) is none
  expect bar_in([comb, other], [(950, "5cm")])?.lines == [0]
}

fn length_from(labels: [(plot.Coordinate, Str)]) -> Int? {
  bar_in([comb], labels)?.labeled?.micrometers
}

test "the length is read from the labels" {
  expect length_from([(400, " 2.5 CM")]) == 25_000
  expect length_from([(-20, "0"), (480, "5cm"), (900, "10cm"), (1100, "(1:4)")]) == 100_000
}

test "labels that leave the length in doubt give none" {
  expect length_from([(900, each("10", "0cm", "-5cm", "1.2.3cm", "3 sun"))]) is none
  expect length_from([(2000, "10cm")]) is none
  expect length_from([(-20, "0"), (480, "5cm")]) is none
  expect length_from([(160, "0"), (900, "10cm")]) is none
  expect length_from([(-20, "2"), (160, "0"), (900, "10cm")]) is none
}

test "a zero that's at the second tick isn't at the left end" {
  extended = ["-100,50 -100,0 1000,0 1000,50", "0,0 0,50", "500,0 500,50"]
  bar = bar_in(extended, [(-40, "0"), (460, "5"), (900, "10cm")]) else panic("it's a bar")
  expect bar.labeled is none
}

test "a bar may be 5 mm high and no more, in one stroke or in several" {
  for height in 20..=400 {
    divided = ["0,0 1000,0 1000,{height} 0,{height} 0,0", "400,0 400,{height}"]
    low = height / 2 - height
    staggered = ["0,0 1000,0", "0,0 0,{height / 2 + 13}", "1000,0 1000,{low - 13}"]
    expect (height, bar_in(divided.map(text => text[..])) is not none) == (height, height <= 200)
    expect (height, bar_in(staggered.map(text => text[..])) is not none)
      == (height, height + 26 <= 200)
  }
}

test "ornament that slants or waves between two ticks isn't a bar" {
  teeth = each(1..=12)
  height = each(30, 80, 200)
  wave = List.filled_by(2 * teeth + 1, n => "{250 * n},{n % 2 * height}")
  end = 500 * teeth
  expect bar_in(["0,{height} {wave.join(" ")} {end},{height}"], [(400, "10cm")]) is none
}

// What's wrong with one of a bar's boxes.
type Flaw = nothing | leaning_side | diagonal | tall_side | set_apart

// A row of boxes, each of which is one stroke.
type Boxes { left: Int, bottom: Int, count: Int, width: Int, flaw: Flaw, flawed: Int }

fn random_boxes(edit rng: random.Rng) -> Boxes {
  count = 2 + rng.below(9)
  is_beside_pot = rng.below(2) == 0
  Boxes {
    left: if is_beside_pot { 600 + rng.below(500) } else { rng.below(3000) - 2000 },
    bottom: if is_beside_pot { rng.below(40) } else { -500 },
    count,
    width: (1000 + rng.below(1500)) / count,
    flaw: Flaw.all[rng.below(Flaw.all.size)],
    flawed: rng.below(count),
  }
}

fn Boxes.strokes(self) -> List<Text> {
  (low, high) = (@bottom, @bottom + 60)
  List.filled_by(@count, n => {
    (left, right) = (@left + n * @width, @left + (n + 1) * @width)
    flaw = if n == @flawed { @flaw } else { Flaw.nothing }
    start = if flaw == :set_apart and n > 0 { left + 20 } else { left }
    corner = if flaw == :leaning_side { start + 8 } else { start }
    box = "{start},{low} {right},{low} {right},{high} {corner},{high} {start},{low}"
    match flaw {
      :diagonal => "{box} {right},{high}"
      :tall_side => "{box} {start},{low - 200}"
      :nothing | :leaning_side | :set_apart => box
    }
  })
}

test "a bar gives the scale that it was drawn to, or none if it's flawed or overlaps the pot" {
  var rng = random.new(1)
  for _ in 0..2000 {
    bar = random_boxes(edit rng)
    width = bar.count * bar.width
    labels = [sketch.label("{bar.left + rng.below(width)},{bar.bottom - 150} 10cm")]
    source = if rng.below(2) == 0 { sketch.bar_length("10cm") } else { :label }
    is_right = match ratio_from(bar.strokes(), labels, source) {
      some(ratio) => (ratio.bar_width - width).abs() <= touch
      none => bar.flaw != :nothing or (bar.bottom >= 0 and bar.left <= 860)
    }

    expect (if is_right { none } else { some(bar) }) is none
  }
}

test "a bar that goes on to the left of its zero never gives a wrong scale" {
  var rng = random.new(2)
  for _ in 0..1000 {
    extension = if rng.below(2) == 0 { 0 } else { 80 + rng.below(200) }
    ticks = List.filled_by(11, n => 100 * n) + [-extension]
    bar = ticks.map(x => "{x},-500 {x},-450") + ["{-extension},-500 1000,-500"]

    // Each label is centered on its tick, or starts there.
    half_letter = rng.below(61)
    labels = [
      sketch.label("{-half_letter},-650 0"),
      sketch.label("{1000 - 4 * half_letter},-650 10cm"),
    ]
    width = ratio_from(bar, labels)?.bar_width
    is_right = width == 1000 or (width is none and extension > 0)
    expect (if is_right { none } else { some((extension, half_letter, width)) }) is none
  }
}

// Returns a box with its lower left corner at 0,`low`. It's one stroke or several, its corners may
// not quite meet, and it may have a letter drawn inside it.
fn random_box(width: Int, low: Int, height: Int, edit rng: random.Rng) -> List<Text> {
  (high, middle, miss) = (low + height, 1 + rng.below(width - 1), rng.below(7))
  outline = match rng.below(4) {
    0 => ["0,{low} {width},{low} {width},{high} 0,{high} 0,{low + miss}"][..]
    1 => ["{middle},{low} {width},{low} {width},{high} 0,{high} 0,{low} {middle},{low}"]
    2 => ["0,{high} 0,{low} {width},{low} {width},{high}", "{miss},{high} {width},{high}"]
    else => [
      "0,{low} {width},{low}",
      "0,{high} {width},{high}",
      "0,{low - miss} 0,{high + miss}",
      "{width},{low} {width},{high}",
    ]
  }

  has_letter = height >= 80 and rng.below(2) == 0
  letter = "100,{high - 20} 100,{low + 20} 140,{low + 20}"
  if has_letter { outline + [letter] } else { outline }
}

test "a plain box gives a scale just when its length is written outside it, and nothing inside" {
  var rng = random.new(3)
  for _ in 0..2000 {
    (width, height) = (400 + rng.below(1600), 30 + rng.below(159))
    box = random_box(width, -700, height, edit rng)
    inside = ["", "", "Fig. 3", "8cm"][rng.below(4)]
    outside = ["", "Fig. 3", "10", "10cm"][rng.below(4)]
    labels = [
      sketch.label("{1 + rng.below(width - 1)},{-699 + rng.below(height - 1)} {inside}"),
      sketch.label("{rng.below(width)},-850 {outside}"),
    ].filter(each => not each.text.is_empty())

    source = if rng.below(2) == 0 { sketch.bar_length("10cm") } else { :label }
    found = ratio_from(box, labels, source)?.bar_width
    is_right = found == if inside == "" and outside == "10cm" { some(width) } else { none }
    expect (if is_right { none } else { some((box, inside, outside, source)) }) is none
  }
}

test "a caption in a box changes nothing about the real bar beside it" {
  var rng = random.new(4)
  bar: List<Text> = ["0,-450 0,-500 1000,-500 1000,-450"]
  for _ in 0..1000 {
    low = -850 - rng.below(600)
    box = random_box(400 + rng.below(1600), low, 30 + rng.below(159), edit rng)
    caption = sketch.label("20,{low + 15} {["Fig. 3", "8cm"][rng.below(2)]}")
    labels = [sketch.label("400,-600 10cm")].filter(_ => rng.below(2) == 0)
    source = if rng.below(2) == 0 { sketch.bar_length("20cm") } else { :label }
    is_same = ratio_from(bar + box, labels + [caption], source) == ratio_from(bar, labels, source)
    expect (if is_same { none } else { some((box, caption, labels, source)) }) is none
  }
}

test "a note anywhere near a labeled bar leaves it its own length, or none if they disagree" {
  var rng = random.new(5)
  for _ in 0..2000 {
    width = 400 + rng.below(2400)
    is_box = rng.below(2) == 0
    ends = "0,-450 0,-500 {width},-500 {width},-450"
    bar: List<Text> = [if is_box { "{ends} 0,-450" } else { ends }]
    (x, y) = (1 + rng.below(width + 600), [-1000, -440][rng.below(2)] + rng.below(490))
    note = ["16cm", "5 cm", "10.1cm", "10cm", "100mm", "0.1m", "Fig. 3"][rng.below(7)]
    labels = [
      sketch.label("0,-600 0"),
      sketch.label("{width - rng.below(100)},-600 10cm"),
      sketch.label("{x},{y} {note}"),
    ]
    is_at_end = max(width - 400, width - width / 4) <= x <= width + 400 and -900 <= y <= -50
    disagrees = is_at_end and note is "16cm" | "5 cm" | "10.1cm"
    expect (ratio_from(bar, labels)?.length.micrometers, width, x, y, note)
      == (if disagrees { none } else { some(100_000) }, width, x, y, note)

    // A plain box with no length isn't a bar.
    given = ratio_from(bar, labels, sketch.scale("1:4"))
    expect (given is none, width, x, y, note) == (is_box and disagrees, width, x, y, note)
  }
}

test "a pot whose scale bar is rubbed out has no scale, whatever its label or the user says" (
  style: Style,
) {
  (drawing, meant) = curved_pots.draw(style)
  strokes = drawing.strokes[..meant.size - meant.count(kind => kind == :scale_bar)]
  before = measurement_of(drawing.strokes, drawing.labels)
  after = measurement_of(strokes, drawing.labels, sketch.bar_length("10cm"))
  expect after?.vessel == before?.vessel and after?.scale == before.map(_ => Scale.no_bar)
}

test "a labeled scale bar gives real units" with scenarios {
  stdout = """
    Scale            1:4.00, from a bar of 10 cm as labeled
    Rim width        8.0 cm (reconstructed)
    Depth            10.0 cm (reconstructed)
    Capacity         502.7 mL
      surviving      377.0 mL
      reconstructed  125.7 mL
    Inner wall       14.0 cm
      reconstructed  2.5 cm, from 7.5 cm to 10.0 cm above the floor

    """
  expect_result("measure in", "{beaker_file}{unlabeled_bar}PU;LB10cm\u{3}", CommandResult {
    stdout: stdout + no_rim_line,
  })
}

test "a given length overrides the label" with scenarios {
  output =
    measure_output("--bar-length 200mm", beaker_file + unlabeled_bar + each("", "PU;LB10cm\u{3}"))
  expect output.starts_with("Scale            1:8.00, from a bar of 20 cm as given\n")
  expect output.contains("Capacity         4021.2 mL\n")
}

test "there are no real units from a bar alone, a label alone or ornament" with scenarios {
  label = "PU-100,400;LB10cm\u{3}"
  ornament = "PU-440,350;PD-440,300,-30,300,-30,350;"
  output = measure_output("", beaker_file + each(unlabeled_bar, label, ornament + label))
  expect output.contains("Capacity         502654825 cubic units\n")
  expect not output.contains("cm") and not output.contains("mL")
}

test "half of a scale bar isn't given the whole bar's length" with scenarios {
  partly_under_wall = """
    PU700,20;PD1200,20,1200,80,700,80,700,20;
    PU1200,20;PD1700,20,1700,80,1200,80,1200,20;
    PU1300,100;LB10cm\u{3}
    """
  with_leaning_side = """
    PU0,-500;PD500,-500,500,-440,8,-440,0,-500;
    PU500,-500;PD1000,-500,1000,-440,500,-440,500,-500;
    PU400,-650;LB10cm\u{3}
    """
  output = measure_output(
    "",
    "{center_stroke}{bowl_section_in_pieces}{each(partly_under_wall, with_leaning_side)}",
  )
  expect output.contains("Capacity         867917330 cubic units\n")
}

test "a caption's box isn't the scale bar" with scenarios {
  caption = "PU0,-600;PD1400,-600,1400,-420,0,-420,0,-600;PU;PU100,-560;LB8cm\u{3}"
  command = each("measure in", "measure in --bar-length 10cm", "measure in --scale 1:4")
  expect_result(command, bowl_file + caption, CommandResult { stdout: bowl_in_plotter_units })
}

test "a single box with its length written outside it is a scale bar" with scenarios {
  box = "PU0,-500;PD1000,-500,1000,-440,0,-440,0,-500;PU;PU400,-650;LB10cm\u{3}"
  expect_result("measure in", bowl_file + box, CommandResult { stdout: bowl_in_real_units })
}

test "a zigzag or a title block gives no real units, whatever the user says" with scenarios {
  zigzag = "PU0,-420;PD0,-500,250,-420,500,-500,750,-420,1000,-500,1000,-420;PU;"
  title = "PU0,-700;PD1400,-700,1400,-420,0,-420,0,-700;PU;PU400,-700;PD400,-420;PU;"
  expect_result("measure in --bar-length 10cm", bowl_file + each(zigzag, title), CommandResult {
    stdout: bowl_in_plotter_units,
  })
}

const bar_labels = "PU0,-400;LB0\u{3}PU950,-400;LB10cm\u{3}"

test "a note just past the bar doesn't overrule its label" with scenarios {
  file = "{bowl_file}{unlabeled_bar}{bar_labels}PU1300,-100;LB16cm\u{3}"
  stdout = bowl_in_plotter_units.replace(
    "no scale bar was identified",
    "give the bar's length with --bar-length",
  )

  expect_result("measure in", file, CommandResult { stdout })
  expect_catalog("in", "", file, "in\tu1\t\t\t\t\tno scale\n")
  given = each("--bar-length 10cm", "--scale 1:4")
  expect_catalog("in", given, file, "in\tu1\t16.0\t7.4\t867.9\t0.0\t\n")
}

test "an equal length, or one halfway along, doesn't disagree with a bar's label" with scenarios {
  more = each("PU1300,-100;LB100mm\u{3}", "PU500,-500;PD500,-450;PU450,-400;LB5cm\u{3}")
  expect_catalog(
    "in",
    "",
    bowl_file + unlabeled_bar + bar_labels + more,
    "in\tu1\t16.0\t7.4\t867.9\t0.0\t\n",
  )
}

test "a bare number just past a bar's last label leaves it without a length" with scenarios {
  file = bowl_file + unlabeled_bar + bar_labels
  expect_catalog("in", "", file, "in\tu1\t16.0\t7.4\t867.9\t0.0\t\n")
  expect_catalog("in", "", "{file}PU1300,-400;LB7\u{3}", "in\tu1\t\t\t\t\tno scale\n")
}
