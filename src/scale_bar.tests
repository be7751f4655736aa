import ./testing/sketch

// Each label is given by its x and its text, and sits just above y = 0.
fn bar_in(strokes: [Str], labels: [(plot.Coordinate, Str)] = []) -> ScaleBar? {
  find(sketch.marks_of(strokes), labels.map(((x, text)) => sketch.label("{x},90 {text}")))
}

const comb = "0,50 0,0 1000,0 1000,50"

test "a bar may be a line with ticks, one stroke or a row of boxes" {
  ticked = ["-5,0 1008,0", "0,-40 0,40", "500,0 500,30", "1000,-40 1000,40", "0,900 700,900"]
  box = Box { left: -5, right: 1008, bottom: -40, top: 40 }
  expect bar_in(ticked) == ScaleBar { lines: [0, 1, 2, 3], box, width: 1000, labeled: none }
  expect bar_in([comb])?.width == 1000
  expect bar_in(["0,0 500,0 500,60 0,60 0,0", "500,0 1000,0 1000,60 500,60 500,0"])?.width == 1000
}

test "a plain line, a half-ticked one, a letter and a title box aren't bars" {
  expect bar_in(["0,0 1000,0"]) is none
  expect bar_in(["0,50 0,0 1000,0", "500,0 500,50"]) is none
  expect bar_in(["0,90 0,0 70,0 70,90"]) is none
  expect bar_in(["0,0 1000,0 1000,300 0,300 0,0"]) is none
}

test "a box with a division or a tick is a bar, whatever its labels" {
  box = "0,0 1000,0 1000,120 0,120 0,0"
  part = each("500,0 500,120", "500,0 500,30", "500,-10 500,10", "0,120 0,150", "0,60 1000,60")
  expect bar_in([box]) is none and bar_in([box, part])?.width == 1000
  expect bar_in([box], [(400, "5cm")]) is none and bar_in([box, part], [(400, "5cm")]) is not none
}

test "ticks with serifs don't make a box of a bar" {
  expect bar_in(["30,50 0,50 0,0 1000,0 1000,50 970,50"])?.width == 1000
}

test "numerals that are drawn beside a bar aren't more of it" {
  zero = "-100,0 -40,0 -40,90 -100,90 -100,0"
  five = "1040,0 1100,0 1100,50 1040,50 1040,90 1100,90"
  expect bar_in([comb, zero, five])?.width == 1000
}

test "of two bars, only a labeled one is trusted" {
  other = "0,950 0,900 500,900 500,950"
  expect bar_in([comb, other]) is none
  expect bar_in([comb, other], [(950, "5cm")])?.lines == [0]
}

fn length_from(labels: [(plot.Coordinate, Str)]) -> Int? {
  bar_in([comb], labels)?.labeled?.micrometers
}

test "the length is read from the labels" {
  expect length_from([(400, " 2.5 CM")]) == 25_000
  expect length_from([(-20, "0"), (480, "5cm"), (900, "10cm"), (1100, "(1:4)")]) == 100_000
}

test "labels that leave the length in doubt give none" {
  expect length_from([(900, each("10", "0cm", "-5cm", "1.2.3cm", "3 sun"))]) is none
  expect length_from([(2000, "10cm")]) is none
  expect length_from([(-20, "0"), (480, "5cm")]) is none
  expect length_from([(160, "0"), (900, "10cm")]) is none
  expect length_from([(-20, "2"), (160, "0"), (900, "10cm")]) is none
}

test "a zero that's at the second tick isn't at the left end" {
  extended = ["-100,50 -100,0 1000,0 1000,50", "0,0 0,50", "500,0 500,50"]
  bar = bar_in(extended, [(-40, "0"), (460, "5"), (900, "10cm")]) else panic("it's a bar")
  expect bar.labeled is none
}

test "a bar may be 5 mm high and no more, in one stroke or in several" {
  for height in 20..=400 {
    divided = ["0,0 1000,0 1000,{height} 0,{height} 0,0", "400,0 400,{height}"]
    low = height / 2 - height
    staggered = ["0,0 1000,0", "0,0 0,{height / 2 + 13}", "1000,0 1000,{low - 13}"]
    expect (height, bar_in(divided.map(text => text[..])) is not none) == (height, height <= 200)
    expect (height, bar_in(staggered.map(text => text[..])) is not none)
      == (height, height + 26 <= 200)
  }
}

test "ornament that slants or waves between two ticks isn't a bar" {
  teeth = each(1..=12)
  height = each(30, 80, 200)
  wave = List.filled_by(2 * teeth + 1, n => "{250 * n},{n % 2 * height}")
  end = 500 * teeth
  expect bar_in(["0,{height} {wave.join(" ")} {end},{height}"], [(400, "10cm")]) is none
}
