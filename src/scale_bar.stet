// Finds the scale bar, and reads its length from its labels.
import ./geometry { Box, max_gap, touch, units_per_mm }
import ./marks { Mark }
import ./plot { Label }
import ./reduction { Reduction }

const min_width = 10 * units_per_mm
const max_height = 5 * units_per_mm
pub const label_reach = 10 * units_per_mm

pub type Micrometers = Int where it > 0

// A length in the real world.
pub data Length { micrometers: Micrometers }

table micrometers_in(unit: Str) -> F64? {
  "mm" => 1e3
  "cm" => 1e4
  "m"  => 1e6
  else => none
}

const number_bytes = ascii_set("0123456789.")

// Splits text such as "2.5 cm" into its number and what follows.
fn number_and_unit(text: Str) -> (F64, Text)? {
  trimmed = text.trim()
  end = trimmed.skip(0, number_bytes)
  (try trimmed[..end].to_float(), trimmed[end..].trim().lower_ascii())
}

fn rounded_length(number: F64, unit: Str) -> Length? {
  micrometers = try (number * (try micrometers_in(unit))).round().to_int()
  Length { micrometers: try Micrometers.of(micrometers) }
}

pub fn Length.parse(text: Str) -> Length? {
  (number, unit) = try number_and_unit(text)
  rounded_length(number, unit)
}

pub Length is Shown {
  fn text(self) -> Text { "{F64(@micrometers) / 1e4} cm" }
}

pub Length is FromText {
  misfit = "must be a length such as 10cm, in mm, cm or m"
  fn read(text: Str) -> Length? { Length.parse(text) }
}

// Where a bar's real length comes from.
pub type LengthSource = label | bar_length(Length) | scale(Reduction)

// `width` is in plotter units, from the first tick to the last.
pub data ScaleBar { lines: List<Size>, box: Box, width: Int, labeled: Length? }
  where lines.size > 0 and width > 0

// It's rounded as a typed length is, so that the two give the same figures.
pub fn length_at(scale: Reduction, bar_width: Int) -> Length {
  rounded_length(scale.real_mm(bar_width), "mm") else panic("a bar is within the plotter's range")
}

// Whether a label is a number with or without a unit, as those along a bar are.
fn is_numeral(text: Str) -> Bool {
  number_and_unit(text) is some((_, unit)) and (unit.is_empty() or micrometers_in(unit) is not none)
}

// A zero starts at its tick or just before it, so one that starts past the bar's end may belong to
// the next tick.
fn is_at_left_end(zero_x: Int, bar: Box, ticks: [Int]) -> Bool {
  leeway = 2 * units_per_mm
  has_rival = ticks.any(x => x > bar.left + touch and (x - zero_x).abs() <= leeway)
  zero_x <= bar.left + if has_rival { touch } else { leeway }
}

// Where the label at a bar's right end may start.
fn right_end(bar: Box) -> Box {
  Box { ..bar.grown(label_reach, label_reach), left: bar.right - min(bar.width() / 4, label_reach) }
}

// One label gives the whole bar's length. Several have to run from a zero at the left end to a
// length at the right end, since a bar may go on past either.
fn length_along(bar: Box, ticks: [Int], labels: [Label]) -> Length? {
  reach = bar.grown(label_reach, label_reach)
  numerals = labels
    .filter_map(label => {
      text = try label.text.utf8()
      if reach.holds(label.at) and is_numeral(text) { (label.at.x, copy text) } else { none }
    })
    .sorted()

  if numerals is [(_, only)] { return Length.parse(only) }
  [(first_x, first), .., (last_x, last)] = numerals else return none
  starts_at_zero = number_and_unit(first) is some((number, _)) and number == 0.0
  is_at_ends = is_at_left_end(first_x, bar, ticks) and last_x >= right_end(bar).left
  if starts_at_zero and is_at_ends { Length.parse(last) } else { none }
}

// A note, such as the pot's width, can't be told from the label that it's beside.
fn labeled_length(bar: Box, ticks: [Int], labels: [Label]) -> Length? {
  length = try length_along(bar, ticks, labels)
  has_rival = labels.any(label => {
    right_end(bar).holds(label.at)
      and label.text.utf8() is some(text)
      and Length.parse(text) is some(other)
      and other != length
  })

  if has_rival { none } else { length }
}

fn is_tick(piece: Box) -> Bool { piece.is_upright() and piece.height() > touch }

// Every bar has such a mark, and it's quick to see that a drawing has none.
pub fn is_low_with_tick(mark: Mark) -> Bool {
  mark.box.height() <= max_height and mark.segment_boxes().any(is_tick)
}

pub spec fn lacks_ticks(all: [Mark]) -> Bool {
  every mark in all {
    is_low_with_tick(mark) returns _ and not is_low_with_tick(mark)
  }
}

// Whether a label starts where the one at a bar's right end may: within reach of the bar, and no
// further back from that end than the reach or a quarter of the bar.
spec fn may_end(label: Label, bar: Box) -> Bool {
  back = bar.right - label.at.x
  -label_reach <= back <= label_reach
    and 4 * back <= bar.right - bar.left
    and bar.bottom - label_reach <= label.at.y <= bar.top + label_reach
}

// A bar is long and low, with a tick or a box's side at each end.
fn bar_of(group: [Mark], labels: [Label]) -> ScaleBar? {
  claim if lacks_ticks(group) { result is none }

  // No other length is written at the right end of a bar that has one.
  claim if result is some(bar) and bar.labeled is some(length) {
    every label in labels {
      if may_end(label, bar.box) and label.text.utf8() is some(text) {
        if Length.parse(text) returns some(written) { written == length }
      }
    }
  }

  box = marks.box_around(group)
  if box.width() < min_width or box.height() > max_height { return none }
  pieces = group.flat_map(mark => mark.segment_boxes())
  ticks = pieces.filter(is_tick)
  middles = ticks.map(tick => (tick.left + tick.right).floor_div(2))
  (first, last) = (try middles.min(), try middles.max())
  if first > box.left + touch or last < box.right - touch { return none }
  ScaleBar {
    lines: group.map(mark => mark.line),
    box,
    width: last - first,
    labeled: labeled_length(box, middles, labels),
  }
}

// Whether a group is a single box, with no division or tick that touches it. What floats inside
// it is lettering.
fn is_plain_box(group: [Mark]) -> Bool {
  pieces = group.flat_map(mark => mark.segment_boxes())
  level = pieces.filter(piece => piece.width() > piece.height())
  if level.is_empty() { return false }
  var box = level[0]
  for piece in level { box = box.joined(piece) }

  ends = [Box { ..box, right: box.left }, Box { ..box, left: box.right }]
  sides = [Box { ..box, top: box.bottom }, Box { ..box, bottom: box.top }]
  is_closed = box.height() > touch and sides.all(side => {
    2 * level.filter(piece => is_along(piece, side)).sum(piece => piece.width()) > box.width()
  })

  is_closed and pieces.all(piece => {
    ends.any(end => is_along(piece, end))
      or (piece.height() <= touch and sides.any(side => is_along(piece, side)))
      or box.grown(-touch - 1, -touch - 1).encloses(piece)
  })
}

fn is_along(piece: Box, edge: Box) -> Bool { edge.grown(touch, touch).encloses(piece) }

// A group of marks that has a bar's shape.
pub type Candidate { group: List<Mark>, pub readonly box: Box, is_plain: Bool }

// A plain box is only a bar if it has a length.
pub fn Candidate.as_bar(self, labels: [Label]) -> ScaleBar? {
  bar = try bar_of(@group, labels)
  if @is_plain and bar.labeled is none { none } else { bar }
}

// Returns what may be bars, and the labels that they may read. What's written in a plain box is a
// caption, so that box is no bar, and its text says nothing about a bar nearby either. Ornament can
// look like a bar, so nothing that overlaps the pot counts as one.
pub fn candidates_in(
  all: [Mark],
  labels: [Label],
  pot: Box? = none,
) -> (List<Candidate>, List<Label>) {
  claim every candidate in result.0 {
    every mark in candidate.group { all.has(mark) }
  }

  bar_pieces = all.filter(mark => {
    mark.box.height() <= max_height
      and not (pot is some(taken) and mark.box.overlaps(taken))
      and mark.is_rectilinear()
  })

  groups = marks.groups(
    bar_pieces,
    box => box.grown(touch, max_height),
    (a, b) => a.box.grown(touch, touch).overlaps(b.box),
  )

  var candidates = List<Candidate>(), outside = copy labels
  for group in groups {
    box = (bar_of(group, []) else continue).box
    is_plain = is_plain_box(group)
    if is_plain and labels.any(label => box.holds(label.at)) {
      outside.retain(label => not box.holds(label.at))
    } else {
      candidates.push(Candidate { group, box, is_plain })
    }
  }

  (candidates, outside)
}

// Whether a piece of ink carries on from one of the bar's ends. Only a long one may do so across a
// gap, since a short one there is likelier to be part of a numeral.
fn ScaleBar.is_continued_by(self, piece: Box) -> Bool {
  gap = (piece.width() / 4).clamp(touch, max_gap)
  piece.width() > piece.height()
    and piece.overlaps(@box.grown(gap, touch))
    and (piece.left < @box.left - touch or piece.right > @box.right + touch)
}

// Returns the bar if there's just one, and none of the marks carries on from it. Part of a bar
// would get the length of all of it.
pub fn only_one(bars: [ScaleBar], all: [Mark]) -> ScaleBar? {
  [bar] = bars else return none
  is_partial = all.any(mark => mark.segment_boxes().any(piece => bar.is_continued_by(piece)))
  if is_partial { none } else { bar }
}

// Whether there's any bar beside a pot, even one of several or only part of one. A plain box needs
// just one label that's a length, since a number near it may be the pot's.
pub fn is_any_beside(pot: Box, all: [Mark], labels: [Label]) -> Bool {
  (candidates, outside) = candidates_in(all, labels, pot)
  candidates.any(
    each => not each.is_plain or outside.any(label => each.as_bar([label]) is not none)
  )
}

// Returns the one bar among these marks, or else the one that's labeled.
pub fn find(all: [Mark], labels: [Label], pot: Box? = none) -> ScaleBar? {
  claim if lacks_ticks(all) { result is none }

  (candidates, outside) = candidates_in(all, labels, pot)
  bars = candidates.filter_map(candidate => candidate.as_bar(outside))
  only_one(if bars.size > 1 { bars.filter(bar => bar.labeled is not none) } else { bars }, all)
}
