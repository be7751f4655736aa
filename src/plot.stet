// What a plotter file holds, once its pen movements have been followed.

// HP-GL's range. A plotter unit is 0.025 mm of paper, and y grows upward.
pub type Coordinate = Int where -8_388_607 <= it <= 8_388_607
pub type Pen = Int where 1 <= it <= 8_388_607

pub data Point { x: Coordinate, y: Coordinate }
pub Point is Ordered

pub type Points = List<Point> where it.size > 0

// All that the pen drew without being lifted or changed. A single point is a dot.
pub data Stroke { points: Points, pen: Pen = 1, is_dashed: Bool = false }

pub const end_of_label: u8 = 3

// A label is bytes, since the files don't say how their text is encoded.
pub type LabelText = List<u8> where not it.has(end_of_label)

pub data Label { at: Point, text: LabelText }
pub Label is Ordered

pub data Drawing { strokes: List<Stroke> = [], labels: List<Label> = [] }

pub fn Drawing.contents(self) -> Text {
  "{@strokes.size.with_noun("stroke", "strokes")} and {@labels.size.with_noun("label", "labels")}"
}

pub table Damage     | message: Str {
  not_an_instruction | "expected a two-letter instruction"
  unsupported        | "this instruction isn't supported"
  bad_numbers        | "this instruction's numbers are malformed"
  out_of_range       | "a number is outside the plotter's range"
  lost_position      | "after a label, the pen must be lifted and moved to an absolute position"
  cut_short          | "the file ends inside this instruction"
}

// `offset` is the byte, counted from 0, where the instruction at fault begins.
pub data Damaged { offset: Size, damage: Damage }

pub fn Damaged.explanation(self) -> Text { "byte {@offset}: {@damage.message}" }
