// A drawing's scale as its caption gives it. At 1:N, 1 mm on the paper is N mm of pot.
import ./geometry { units_per_mm }

type Hundredths = Int where 10 <= it <= 10_000

// N is kept in hundredths, so that it's exact.
pub data Reduction { hundredths: Hundredths }

pub fn Reduction.parse(text: Str) -> Reduction? {
  (whole, fraction) = (try text.strip_prefix("1:")).cut('.')
  places = fraction else "0"
  if whole.is_empty() or not (1 <= places.size <= 2) { return none }
  hundredths = try "{whole}{places.pad_end(2, '0')}".parse_digits(10)
  Reduction { hundredths: try Hundredths.of(hundredths) }
}

pub Reduction is Shown {
  fn text(self) -> Text { "1:{@hundredths / 100}.{(@hundredths % 100).zero_pad(2)}" }
}

pub Reduction is FromText {
  misfit = "must be 1:N, such as 1:4, where N is from 0.1 to 100 with up to two decimal places"
  fn read(text: Str) -> Reduction? { Reduction.parse(text) }
}

// Dividing just once gives the very float that the answer would be read as, if it were typed.
pub fn Reduction.real_mm(self, plotter_units: Int) -> F64 {
  F64(plotter_units * @hundredths) / F64(100 * units_per_mm)
}
