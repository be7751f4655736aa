// Draws whole pots as a draftsman would, and knows their true sizes without the program's help.
import math { pi }
import random
import ../geometry { Arrow, Box, touch }
import ../plot { Drawing, Label, Point, Stroke }
import ../scale_bar { Length }
import ../survey { Kind, Ratio }
import ./straight_pots

pub type Shape = dish | bowl | beaker | jar

// The middle of the wall from the center outward, as arcs of a length and a turn in degrees.
fn arcs_of(shape: Shape) -> List<(Int, F64)> {
  match shape {
    :dish => [(800, 0.0), (300, 30.0), (700, 0.0)]
    :bowl => [(300, 0.0), (1500, 80.0)]
    :beaker => [(500, 0.0), (150, 90.0), (1200, 0.0)]
    :jar => [(300, 0.0), (400, 50.0), (1400, 85.0), (500, -85.0)]
  }
}

pub type Dashes = no_dashes | line_type | lifted_pen
type Thickness = Int where 40 <= it <= 100
type Step = Int where 5 <= it <= 50
type PieceLength = Int where 400 <= it <= 6000
type Offset = Int where -8_000_000 <= it <= 8_000_000

pub data Style {
  shape: Shape,
  dashes: Dashes,
  thickness: Thickness = 60,
  step: Step = 40,                  // between a stroke's points
  piece_length: PieceLength = 900,  // of the strokes that make up the wall
  is_shaky: Bool = false,           // A shaky hand misses the start of each stroke.
  is_chopped: Bool = false,         // Each straight piece of a solid line is a stroke of its own.
  is_mirrored: Bool = false,
  origin: (Offset, Offset) = (2000, 1500),
  seed: u8 = 0,
}

pub fn random_style(edit rng: random.Rng) -> Style {
  Style {
    shape: Shape.all[rng.below(4)],
    dashes: Dashes.all[rng.below(3)],
    thickness: 40 + rng.below(61),
    step: 5 + rng.below(46),
    piece_length: 400 + rng.below(1200),
    is_shaky: rng.below(2) == 0,
    is_chopped: rng.below(3) == 0,
    is_mirrored: rng.below(2) == 0,
    origin: (0, 0),
    seed: u8(rng.below(256)),
  }
}

// The faces have a point for each unit of the wall's middle. They meet at the lip's crest.
type Faces { inner: List<Arrow>, outer: List<Arrow>, wall_size: Int }

fn faces_of(style: Style) -> Faces {
  half = F64(style.thickness) / 2.0
  var middle = Arrow { x: 0.0, y: half }, heading = 0.0
  var inner = List<Arrow>(), outer = List<Arrow>()
  for (length, degrees) in arcs_of(style.shape) {
    for _ in 0..length {
      inner.push(middle + toward(heading + pi / 2.0) * half)
      outer.push(middle + toward(heading - pi / 2.0) * half)
      heading += degrees.to_radians() / F64(length)
      middle += toward(heading)
    }
  }

  wall_size = inner.size
  for unit in 0..(pi * half).to_int_clamped(0, 999) {
    angle = heading + pi / 2.0 - F64(unit) / half
    if angle >= pi / 2.0 - 0.02 { inner.push(middle + toward(angle) * half) }
    if unit > 0 and angle < pi / 2.0 { outer.insert(wall_size, middle + toward(angle) * half) }
  }

  Faces { inner, outer: outer + [inner[inner.size - 1]], wall_size }
}

fn toward(angle: F64) -> Arrow { Arrow { x: angle.cos(), y: angle.sin() } }

// The dashed part, as positions along a face.
fn Faces.missing(self) -> (Int, Int) { (@wall_size * 6 / 10, @wall_size * 8 / 10) }

pub data Truth { rim_width: F64, depth: F64, capacity: F64, reconstructed: F64 }

pub fn truth(style: Style) -> Truth {
  faces = faces_of(style)
  (from, to) = faces.missing()
  var capacity = 0.0, reconstructed = 0.0
  for at in 1..faces.inner.size {
    disc = pi * faces.inner[at].x.powi(2) * (faces.inner[at].y - faces.inner[at - 1].y)
    capacity += disc
    if style.dashes != :no_dashes and from < at <= to { reconstructed += disc }
  }

  crest = faces.inner[faces.inner.size - 1]
  Truth { rim_width: 2.0 * crest.x, depth: crest.y - faces.inner[0].y, capacity, reconstructed }
}

type Pad { style: Style, rng: random.Rng, strokes: List<(Kind, Stroke)> = [] }

fn Pad.point(self, at: Arrow) -> Point {
  x = if @style.is_mirrored { -at.x } else { at.x }
  Point {
    x: @style.origin.0 + (x.round().to_int() else panic("it's on the paper")),
    y: @style.origin.1 + (at.y.round().to_int() else panic("it's on the paper")),
  }
}

fn Pad.rule(edit self, kind: Kind, from: (F64, F64), to: (F64, F64)) {
  points = [from, to].map(((x, y)) => @point(Arrow { x, y }))
  @strokes.push((kind, Stroke { points }))
}

fn Pad.curve(edit self, kind: Kind, along: [Arrow], is_dashed: Bool = false) {
  var start = along[0]
  if @style.is_shaky { start += toward(@rng.float() * 2.0 * pi) * 6.0 }
  var points: List<Point> = [@point(start)]
  for at in @style.step..along.size - 1 by @style.step { points.push(@point(along[at])) }
  points.push(@point(along[along.size - 1]))
  @strokes.push((kind, Stroke { points, is_dashed }))
}

fn Pad.solid(edit self, kind: Kind, along: [Arrow]) {
  if @style.is_chopped {
    count = (along.size - 1) / 50
    for piece in 0..count {
      (from, to) =
        (along[piece * (along.size - 1) / count], along[(piece + 1) * (along.size - 1) / count])
      @rule(kind, (from.x, from.y), (to.x, to.y))
    }

    return
  }

  count = (along.size - 1).ceil_div(@style.piece_length)
  for piece in 0..count {
    @curve(
      kind,
      along[piece * (along.size - 1) / count..(piece + 1) * (along.size - 1) / count + 1],
    )
  }
}

fn Pad.face(edit self, kind: Kind, along: [Arrow], missing: (Int, Int)) {
  (from, to) = missing
  @solid(kind, along[..from + 1])
  @solid(kind, along[to..])
  if @style.dashes != :lifted_pen {
    return @curve(kind, along[from..to + 1], is_dashed: @style.dashes == :line_type)
  }

  // Dashes come about every 3 mm, with gaps of 0.75 to 2.25 mm.
  count = (to - from) / 120
  for dash in 0..count {
    (start, end) = (from + (to - from) * dash / count, from + (to - from) * (dash + 1) / count)
    @curve(
      kind,
      along[start + 30 + @rng.below(30)..end - @rng.below(30) - if end == to { 30 } else { 0 }],
    )
  }
}

// Rules lines across a sherd, whose outline is `around`. They're at right angles to `across`, which
// is 1 long if they're 60 apart.
fn Pad.hatch(edit self, around: [Arrow], across: Arrow) {
  var crossings = List<(Int, F64, F64)>()
  for at, point in around {
    next = around[(at + 1) % around.size]
    (a, b) = (point.dot(across) / 60.0, next.dot(across) / 60.0)
    for line in min(a, b).floor().to_int_clamped(-99, 99) + 1
        ..=max(a, b).floor().to_int_clamped(-99, 99) {
      crossing = point + (next - point) * ((F64(line) - a) / (b - a))
      crossings.push((line, crossing.x, crossing.y))
    }
  }

  for pair in crossings.sorted().chunks(2) {
    @rule(:hatching, (pair[0].1, pair[0].2), (pair[1].1, pair[1].2))
  }
}

fn Pad.hatch_sherds(edit self, faces: Faces, across: Arrow) {
  (from, to) = faces.missing()
  @hatch(faces.inner[..from + 1] + faces.outer[..from + 1].reversed(), across)
  @hatch(faces.inner[to..] + faces.outer[to..].reversed(), across)
}

// Returns the drawing, whose scale bar is 1,000 units for 10 cm, and what each stroke was meant as.
pub fn draw(style: Style) -> (Drawing, List<Kind>) {
  faces = faces_of(style)
  (from, to) = faces.missing()
  crest = faces.inner[faces.inner.size - 1]
  var pad = Pad { style, rng: random.new(style.seed) }
  pad.face(:inner_wall, faces.inner, faces.missing())
  pad.face(:outer_wall, faces.outer, faces.missing())
  pad.hatch_sherds(faces, across: Arrow { x: 1.0, y: 1.0 })
  for edge in [from, to] {
    pad.rule(
      :unknown,
      (faces.inner[edge].x, faces.inner[edge].y),
      (faces.outer[edge].x, faces.outer[edge].y),
    )
  }

  pad.solid(:outline, faces.outer.map(at => Arrow { x: -at.x, y: at.y }))
  pad.rule(:rim_line, (-crest.x, crest.y), (crest.x, crest.y))
  ridge = faces.inner[faces.wall_size * 7 / 10]
  pad.rule(:unknown, (0.0, ridge.y), (ridge.x, ridge.y))

  var height = -100.0
  while height < crest.y + 50.0 {
    pad.rule(:center_line, (0.0, height), (0.0, height + 200.0))
    pad.rule(:center_line, (0.0, height + 240.0), (0.0, height + 250.0))
    height += 290.0
  }

  pad.rule(:scale_bar, (200.0, -500.0), (1200.0, -500.0))
  for x in [200.0, 700.0, 1200.0] { pad.rule(:scale_bar, (x, -500.0), (x, -450.0)) }
  labels: List<Label> = [
    Label { at: pad.point(Arrow { x: 600.0, y: -650.0 }), text: copy "10 cm".bytes },
  ]
  (Drawing { strokes: pad.strokes.map(each => each.1), labels }, pad.strokes.map(each => each.0))
}

// Returns what's wrong with the pot's measurements, allowing a pen's width of error.
pub fn wrong_measurement(style: Style) -> Text? {
  real = truth(style)
  :measured(found) = survey.measure(draw(style).0) else return "refused"
  (vessel, pen) = (found.vessel, F64(touch))
  slack = pen * pi * (real.rim_width / 2.0).powi(2)
  if found.scale
      is not :known(Ratio { bar_width: 1000, length: Length { micrometers: 100_000 }, .. }) {
    return "scale"
  }

  if found.profile.headroom > touch { return "headroom" }
  if (F64(vessel.depth) - real.depth).abs() > pen { return "depth" }
  if (F64(vessel.rim_width) - real.rim_width).abs() > 2.0 * pen { return "rim width" }
  if (vessel.capacity.total() - real.capacity).abs() > slack { return "capacity" }
  if (vessel.capacity.reconstructed - real.reconstructed).abs() > slack { return "reconstructed" }
  if vessel.portions.size != (if style.dashes == :no_dashes { 0 } else { 1 }) { return "portions" }
  none
}

// Returns a pot's drawing without its ridge line, and some to add that end anywhere on the inner
// wall, clear of its ends. Of a sherd, the strokes near the floor's center are lost, so its bottom
// is open.
pub fn with_ridges_apart(
  style: Style,
  is_sherd: Bool,
  edit rng: random.Rng,
) -> (Drawing, List<Stroke>) {
  (drawn, meant) = draw(style)
  var strokes = List<Stroke>(), inner = List<Point>()
  for at, stroke in drawn.strokes {
    is_lost = is_sherd
      and meant[at] is not :center_line | :rim_line | :scale_bar
      and stroke.points.any(point => (point.x - style.origin.0).abs() <= 350)
    if is_lost or meant.find_last(:unknown) == at { continue }
    strokes.push(stroke)
    if meant[at] == :inner_wall { inner.extend(stroke.points) }
  }

  wall = Box.around(inner)
  pad = Pad { style, rng: random.new(0) }
  ends = faces_of(style).inner
    .map(at => pad.point(at))
    .filter(end => wall.bottom + 30 < end.y < wall.top - 30)
  var ridges = List<Stroke>()
  for _ in 0..1 + rng.below(4) {
    end = ends[rng.below(ends.size)]
    ridges += straight_pots.line(
      Point { x: style.origin.0, y: end.y },
      end,
      straight_pots.Pen.all[rng.below(4)],
    )
  }

  (Drawing { ..drawn, strokes }, ridges)
}

// Returns a pot's strokes without its hatching, broken edges or ridge line.
pub fn unfilled(style: Style) -> List<Stroke> {
  (drawn, meant) = draw(style)
  var strokes = List<Stroke>()
  for at, stroke in drawn.strokes {
    if meant[at] is not :hatching | :unknown { strokes.push(stroke) }
  }

  strokes
}

// Returns hatching for a pot's sherds, 1 to 2 mm apart, that slants by 30 to 60 degrees either way.
pub fn random_hatching(style: Style, edit rng: random.Rng) -> List<Stroke> {
  degrees = 30 + rng.below(31) + 90 * rng.below(2)
  across = toward(F64(degrees).to_radians()) * (60.0 / F64(40 + rng.below(41)))
  var pad = Pad { style, rng: random.new(0) }
  pad.hatch_sherds(faces_of(style), across)
  pad.strokes.map(each => each.1)
}
