// Reads a plotter file. This replaces the C reader, and has to agree with it on every file.
must only panic explicitly

import ./plot { Coordinate, Damage, Damaged, Drawing, Label, Pen, Point, Stroke, end_of_label }

// 0x1a is the mark that DOS put at the end of a file.
const between_instructions = ascii_set("; \t\r\n\u{1a}")
const between_numbers = ascii_set(", \t\r\n\u{1a}")
const digits = ascii_set("0123456789")

type Instruction =
  | initialize
  | defaults
  | select_pen
  | line_type
  | label
  | pen_up
  | pen_down
  | absolute
  | relative
  | ignored

table instruction_named(name: Str) -> Instruction? {
  "IN" => :initialize
  "DF" => :defaults
  "SP" => :select_pen
  "LT" => :line_type
  "LB" => :label
  "PU" => :pen_up
  "PD" => :pen_down
  "PA" => :absolute
  "PR" => :relative
  // These set speed, force, line width and lettering, so they move nothing.
  "VS" or "FS" or "AS" or "PW" or "SI" or "SR" or "SL" => :ignored
  "DI" or "DR" or "LO" or "CS" or "CA" or "SS" or "SA" => :ignored
  else => none
}

type Number { whole: Coordinate, has_fraction: Bool }

// The part of the file that hasn't been read.
type Input { rest: [u8] }

fn Input.take_run(edit self, set: AsciiSet) -> [u8] {
  end = @rest.skip(0, set)
  run = @rest[..end]
  @rest = @rest[end..]
  run
}

fn Input.eat(edit self, byte: u8) -> Bool {
  if @rest.first() != byte { return false }
  @rest = @rest[1..]
  true
}

fn Input.letter(edit self) -> Char {
  byte = @rest.first() else fail Damage.cut_short
  if not byte.is_letter() { fail Damage.not_an_instruction }
  @rest = @rest[1..]
  Char(byte.upper_ascii())
}

fn Input.number(edit self) -> Number {
  is_negative = @eat('-')
  if not is_negative { _ = @eat('+') }
  before_point = @take_run(digits)
  after_point = if @eat('.') { @take_run(digits) } else { "".bytes }
  if before_point.is_empty() and after_point.is_empty() { fail Damage.bad_numbers }

  var size: Coordinate = 0
  for digit in before_point {
    size = Coordinate.of(size * 10 + Int(digit) - '0') else fail Damage.out_of_range
  }

  whole = if is_negative { -size } else { size }
  Number { whole, has_fraction: after_point.any(digit => digit != '0') }
}

// An instruction's numbers end at a semicolon, or at the next instruction.
fn Input.numbers(edit self) -> List<Number> {
  var numbers = List<Number>()
  loop {
    _ = @take_run(between_numbers)
    next = @rest.first() else fail Damage.cut_short
    if next == ';' or next.is_letter() { return numbers }
    numbers.push(@number())
  }
}

fn Input.label_text(edit self) -> [u8] {
  (text, some(after)) = @rest.cut(end_of_label) else fail Damage.cut_short
  @rest = after
  text
}

type Plotter {
  drawing: Drawing = Drawing {},
  position: Point = Point { x: 0, y: 0 },
  pen: Pen? = 1,
  is_dashed: Bool = false,
  is_down: Bool = false,
  is_relative: Bool = false,
  stroke: Stroke? = none,  // The one that's being drawn.
  label: Label? = none,    // The one just written, which moved the pen by an unknown distance.
}

fn Plotter.end_stroke(edit self) {
  if @stroke.take() is some(stroke) { @drawing.strokes.push(stroke) }
}

fn Plotter.end_label(edit self) {
  if @label.take() is some(label) { @drawing.labels.push(label) }
}

fn Plotter.set_style(edit self, pen: Pen?, is_dashed: Bool) {
  if pen != @pen or is_dashed != @is_dashed { @end_stroke() }
  @pen = pen
  @is_dashed = is_dashed
}

fn Plotter.touch_paper(edit self) {
  if @stroke is none and @pen is some(pen) {
    @stroke = Stroke { points: [@position], pen, is_dashed: @is_dashed }
  }
}

fn Plotter.lift(edit self) {
  @end_stroke()
  @is_down = false
}

fn Plotter.lower(edit self) {
  if @is_down { return }
  if @label is not none { fail Damage.lost_position }
  @is_down = true
  @touch_paper()
}

fn Plotter.move(edit self, x: Coordinate, y: Coordinate) {
  if @label is not none and (@is_down or @is_relative) { fail Damage.lost_position }
  origin = if @is_relative { @position } else { Point { x: 0, y: 0 } }
  to = Point {
    x: Coordinate.of(origin.x + x) else fail Damage.out_of_range,
    y: Coordinate.of(origin.y + y) else fail Damage.out_of_range,
  }

  @end_label()
  if @is_down { @touch_paper() }
  if edit @stroke is some(stroke) { stroke.points.push(to) }
  @position = to
}

fn Plotter.write(edit self, text: [u8]) {
  @end_stroke()
  so_far = @label.take() else Label { at: @position, text: [] }
  joined = plot.LabelText.of(so_far.text + text) else panic("a label's text stops at its end mark")
  @label = Label { at: so_far.at, text: joined }
}

fn Plotter.initialize(edit self) {
  @lift()
  @end_label()
  @position = Point { x: 0, y: 0 }
  @is_dashed = false
  @is_relative = false
}

// Pen 0, or no number, puts the pen away.
fn chosen_pen(numbers: [Number]) -> Pen? {
  match numbers {
    [] => none
    [number] if number.whole >= 0 and not number.has_fraction => Pen.of(number.whole)
    else => fail Damage.bad_numbers
  }
}

// Reads the points of a move, and goes to each after `prepare` has set the pen or the mode.
fn Plotter.plot<E>(edit self, edit input: Input, prepare: fn(edit Plotter) fails E) {
  numbers = input.numbers()
  if numbers.size % 2 != 0 or numbers.any(number => number.has_fraction) { fail Damage.bad_numbers }
  prepare(edit self)
  for pair in 0..numbers.size / 2 { @move(numbers[2 * pair].whole, numbers[2 * pair + 1].whole) }
}

fn Plotter.follow(edit self, edit input: Input) {
  first = input.letter()
  second = input.letter()
  instruction = instruction_named("{first}{second}") else fail Damage.unsupported
  match instruction {
    :pen_up => @plot(edit input, plotter => plotter.lift())
    :pen_down => @plot(edit input, plotter => plotter.lower())
    :absolute => @plot(edit input, plotter => plotter.is_relative = false)
    :relative => @plot(edit input, plotter => plotter.is_relative = true)
    :select_pen => @set_style(chosen_pen(input.numbers()), @is_dashed)
    :line_type => @set_style(@pen, is_dashed: not input.numbers().is_empty())
    :label => @write(input.label_text())
    :ignored => _ = input.numbers()
    :initialize => {
      _ = input.numbers()
      @initialize()
    }
    :defaults => {
      _ = input.numbers()
      @is_relative = false
      @set_style(@pen, is_dashed: false)
    }
  }
}

pub fn read(file: [u8]) -> Drawing {
  var input = Input { rest: file }, plotter = Plotter {}
  loop {
    _ = input.take_run(between_instructions)
    if input.rest.is_empty() { break }
    offset = Size.of(file.size - input.rest.size) else panic("the input only shrinks")
    plotter.follow(edit input) catch damage { fail Damaged { offset, damage } }
  }

  plotter.end_stroke()
  plotter.end_label()
  plotter.drawing
}
