import ./survey { Ratio }
import ./testing/sketch { ratio_from }

fn hundredths_in(text: Str) -> Int? { Reduction.parse(text)?.hundredths }

test "N is from 0.1 to 100, however it's written" {
  for hundredths in 0..=11_000 {
    expected = if 10 <= hundredths <= 10_000 { some(hundredths) } else { none }
    (whole, tenth, last) = (hundredths / 100, hundredths / 10 % 10, hundredths % 10)
    expect hundredths_in("1:{whole}.{tenth}{last}") == expected
    if last == 0 { expect hundredths_in("1:{whole}.{tenth}") == expected }
    if tenth == 0 and last == 0 { expect hundredths_in("1:{whole}") == expected }
  }

  expect hundredths_in("1:{"0".repeat(30)}4") == 400
}

test "nothing else is a scale" {
  text = each(
    "",
    "4",
    "1/4",
    "2:1",
    "1:",
    ":4",
    "01:4",
    "1.0:4",
    "1:4:1",
    "1:.5",
    "1:4.",
    "1:4.000",
    "1:0.125",
    "1:2.5.",
    "1:2..5",
    "1:2,5",
    "1:+4",
    "1:-4",
    "1:4.-1",
    "1:4.+1",
    "1:1e1",
    "1:1_0",
    "1:4cm",
    " 1:4",
    "1: 4",
    "1:4 ",
    "1:4. 5",
    "1:4\n",
    "1:４",
    "1：4",
    "1:4.é",
    "1:18446744073709551620",
  )
  expect Reduction.parse(text) is none
}

test "a scale is shown to two decimal places" {
  (text, shown) = each(("1:4", "1:4.00"), ("1:0.1", "1:0.10"), ("1:02.05", "1:2.05"))
  expect Reduction.parse(text).map(reduction => "{reduction}") == shown
}

test "a scale of 1:N gives a bar just the length that N times its width does, typed in mm" {
  width = each(400, 401, 1001, 1003, 2046, 8_388_607)
  bar: List<Text> = ["0,-450 0,-500 {width},-500 {width},-450"]
  for hundredths in 10..=10_000 by 37 {
    scale = sketch.scale("1:{hundredths / 100}.{(hundredths % 100).zero_pad(2)}")

    // A plotter unit is 0.025 mm, so the length is exact to five places.
    exact = width * 25 * hundredths
    typed = sketch.bar_length("{exact / 100_000}.{(exact % 100_000).zero_pad(5)}mm")
    by_length = ratio_from(bar, [], typed) else panic("that's a bar")
    expect ratio_from(bar, [], scale) == Ratio { ..by_length, source: scale }
  }
}
