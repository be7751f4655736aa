// Draws scale bars, well or badly, and checks the scale that a pot gets from them.
import random
import ./geometry { touch }
import ./plot { Label }
import ./scale_bar { LengthSource }
import ./survey { Ratio }
import ./testing/sketch { bowl_in_pieces, centered, measurement_of, strokes_of }

// Returns the scale that the bowl gets from these strokes and labels.
fn ratio_from(bar: [Text], labels: [Label], source: LengthSource = :label) -> Ratio? {
  strokes = centered(bowl_in_pieces, "0,-100 0,900") + strokes_of(bar)
  found = measurement_of(strokes, labels, source) else panic("the bowl is whole")
  if found.scale is :known(ratio) { ratio } else { none }
}

// What's wrong with one of a bar's boxes.
type Flaw = nothing | leaning_side | diagonal | tall_side | set_apart

// A row of boxes, each of which is one stroke.
type Boxes { left: Int, bottom: Int, count: Int, width: Int, flaw: Flaw, flawed: Int }

fn random_boxes(edit rng: random.Rng) -> Boxes {
  count = 2 + rng.below(9)
  is_beside_pot = rng.below(2) == 0
  Boxes {
    left: if is_beside_pot { 600 + rng.below(500) } else { rng.below(3000) - 2000 },
    bottom: if is_beside_pot { rng.below(40) } else { -500 },
    count,
    width: (1000 + rng.below(1500)) / count,
    flaw: Flaw.all[rng.below(Flaw.all.size)],
    flawed: rng.below(count),
  }
}

fn Boxes.strokes(self) -> List<Text> {
  (low, high) = (@bottom, @bottom + 60)
  List.filled_by(@count, n => {
    (left, right) = (@left + n * @width, @left + (n + 1) * @width)
    flaw = if n == @flawed { @flaw } else { Flaw.nothing }
    start = if flaw == :set_apart and n > 0 { left + 20 } else { left }
    corner = if flaw == :leaning_side { start + 8 } else { start }
    box = "{start},{low} {right},{low} {right},{high} {corner},{high} {start},{low}"
    match flaw {
      :diagonal => "{box} {right},{high}"
      :tall_side => "{box} {start},{low - 200}"
      :nothing | :leaning_side | :set_apart => box
    }
  })
}

test "a bar gives the scale that it was drawn to, or none if it's flawed or overlaps the pot" {
  var rng = random.new(1)
  for _ in 0..2000 {
    bar = random_boxes(edit rng)
    width = bar.count * bar.width
    labels = [sketch.label("{bar.left + rng.below(width)},{bar.bottom - 150} 10cm")]
    source = if rng.below(2) == 0 { sketch.bar_length("10cm") } else { :label }
    is_right = match ratio_from(bar.strokes(), labels, source) {
      some(ratio) => (ratio.bar_width - width).abs() <= touch
      none => bar.flaw != :nothing or (bar.bottom >= 0 and bar.left <= 860)
    }

    expect (if is_right { none } else { some(bar) }) is none
  }
}

test "a bar that goes on to the left of its zero never gives a wrong scale" {
  var rng = random.new(2)
  for _ in 0..1000 {
    extension = if rng.below(2) == 0 { 0 } else { 80 + rng.below(200) }
    ticks = List.filled_by(11, n => 100 * n) + [-extension]
    bar = ticks.map(x => "{x},-500 {x},-450") + ["{-extension},-500 1000,-500"]

    // Each label is centered on its tick, or starts there.
    half_letter = rng.below(61)
    labels = [
      sketch.label("{-half_letter},-650 0"),
      sketch.label("{1000 - 4 * half_letter},-650 10cm"),
    ]
    width = ratio_from(bar, labels)?.bar_width
    is_right = width == 1000 or (width is none and extension > 0)
    expect (if is_right { none } else { some((extension, half_letter, width)) }) is none
  }
}

// Returns a box with its lower left corner at 0,`low`. It's one stroke or several, its corners may
// not quite meet, and it may have a letter drawn inside it.
fn random_box(width: Int, low: Int, height: Int, edit rng: random.Rng) -> List<Text> {
  (high, middle, miss) = (low + height, 1 + rng.below(width - 1), rng.below(7))
  outline = match rng.below(4) {
    0 => ["0,{low} {width},{low} {width},{high} 0,{high} 0,{low + miss}"][..]
    1 => ["{middle},{low} {width},{low} {width},{high} 0,{high} 0,{low} {middle},{low}"]
    2 => ["0,{high} 0,{low} {width},{low} {width},{high}", "{miss},{high} {width},{high}"]
    else => [
      "0,{low} {width},{low}",
      "0,{high} {width},{high}",
      "0,{low - miss} 0,{high + miss}",
      "{width},{low} {width},{high}",
    ]
  }

  has_letter = height >= 80 and rng.below(2) == 0
  letter = "100,{high - 20} 100,{low + 20} 140,{low + 20}"
  if has_letter { outline + [letter] } else { outline }
}

test "a plain box gives a scale just when its length is written outside it, and nothing inside" {
  var rng = random.new(3)
  for _ in 0..2000 {
    (width, height) = (400 + rng.below(1600), 30 + rng.below(159))
    box = random_box(width, -700, height, edit rng)
    inside = ["", "", "Fig. 3", "8cm"][rng.below(4)]
    outside = ["", "Fig. 3", "10", "10cm"][rng.below(4)]
    labels = [
      sketch.label("{1 + rng.below(width - 1)},{-699 + rng.below(height - 1)} {inside}"),
      sketch.label("{rng.below(width)},-850 {outside}"),
    ].filter(each => not each.text.is_empty())

    source = if rng.below(2) == 0 { sketch.bar_length("10cm") } else { :label }
    found = ratio_from(box, labels, source)?.bar_width
    is_right = found == if inside == "" and outside == "10cm" { some(width) } else { none }
    expect (if is_right { none } else { some((box, inside, outside, source)) }) is none
  }
}

test "a caption in a box changes nothing about the real bar beside it" {
  var rng = random.new(4)
  bar: List<Text> = ["0,-450 0,-500 1000,-500 1000,-450"]
  for _ in 0..1000 {
    low = -850 - rng.below(600)
    box = random_box(400 + rng.below(1600), low, 30 + rng.below(159), edit rng)
    caption = sketch.label("20,{low + 15} {["Fig. 3", "8cm"][rng.below(2)]}")
    labels = [sketch.label("400,-600 10cm")].filter(_ => rng.below(2) == 0)
    source = if rng.below(2) == 0 { sketch.bar_length("20cm") } else { :label }
    is_same = ratio_from(bar + box, labels + [caption], source) == ratio_from(bar, labels, source)
    expect (if is_same { none } else { some((box, caption, labels, source)) }) is none
  }
}

test "a scale of 1:N gives a bar just the length that N times its width does, typed in mm" {
  width = each(400, 401, 1001, 1003, 2046, 8_388_607)
  bar: List<Text> = ["0,-450 0,-500 {width},-500 {width},-450"]
  for hundredths in 10..=10_000 by 37 {
    scale = sketch.scale("1:{hundredths / 100}.{(hundredths % 100).zero_pad(2)}")

    // A plotter unit is 0.025 mm, so the length is exact to five places.
    exact = width * 25 * hundredths
    typed = sketch.bar_length("{exact / 100_000}.{(exact % 100_000).zero_pad(5)}mm")
    by_length = ratio_from(bar, [], typed) else panic("that's a bar")
    expect ratio_from(bar, [], scale) == Ratio { ..by_length, source: scale }
  }
}

test "a note anywhere near a labeled bar leaves it its own length, or none if they disagree" {
  var rng = random.new(5)
  for _ in 0..2000 {
    width = 400 + rng.below(2400)
    is_box = rng.below(2) == 0
    ends = "0,-450 0,-500 {width},-500 {width},-450"
    bar: List<Text> = [if is_box { "{ends} 0,-450" } else { ends }]
    (x, y) = (1 + rng.below(width + 600), [-1000, -440][rng.below(2)] + rng.below(490))
    note = ["16cm", "5 cm", "10.1cm", "10cm", "100mm", "0.1m", "Fig. 3"][rng.below(7)]
    labels = [
      sketch.label("0,-600 0"),
      sketch.label("{width - rng.below(100)},-600 10cm"),
      sketch.label("{x},{y} {note}"),
    ]
    is_at_end = max(width - 400, width - width / 4) <= x <= width + 400 and -900 <= y <= -50
    disagrees = is_at_end and note is "16cm" | "5 cm" | "10.1cm"
    expect (ratio_from(bar, labels)?.length.micrometers, width, x, y, note)
      == (if disagrees { none } else { some(100_000) }, width, x, y, note)

    // A plain box with no length isn't a bar.
    given = ratio_from(bar, labels, sketch.scale("1:4"))
    expect (given is none, width, x, y, note) == (is_box and disagrees, width, x, y, note)
  }
}
