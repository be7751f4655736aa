// Lays out pots on plates: bowls at given places, or generated pots with their bars and lettering.
import random
import ../clusters
import ../geometry { Box }
import ../marks
import ../plate { Plate }
import ../plot { Drawing, Label, Stroke }
import ../sheet { Sheet }
import ../survey
import ./curved_pots
import ./drawn_letters
import ./shallow_dishes
import ./sketch { bowl, box_around, comb }
import ./straight_pots

pub fn placed_at(strokes: [Str], x: Int = 0, y: Int = 0) -> List<Stroke> {
  sketch.moved(strokes.map(sketch.stroke), x, y)
}

// Its box runs from the origin to 860,800.
pub fn bowl_at(x: Int, y: Int = 0) -> List<Stroke> { placed_at(["0,0 0,800", bowl], x, y) }

// Returns each pot's name, and the lower left corner of its box.
pub fn pots_in(strokes: [Stroke]) -> List<Text>? {
  paper = Sheet(Drawing { strokes })
  (try plate.find(paper)).pots.map((name, lines) => {
    box = Box.around(lines.flat_map(line => paper.lines[line].points))
    "{name} at {box.left},{box.bottom}"
  })
}

pub const plain_box = "0,0 1000,0 1000,60 0,60 0,0"

// Returns the plate that has these strokes and labels, and bowls at x = 0 and 2000.
pub fn two_bowls_with(strokes: [Stroke], labels: [Str] = []) -> Plate {
  drawing = Drawing {
    strokes: bowl_at(0) + bowl_at(2000) + strokes,
    labels: labels.map(sketch.label),
  }

  plate.find(Sheet(drawing)) else panic("two bowls make a plate")
}

// Returns a pot or a sherd, without a scale bar.
pub fn random_pot_or_sherd(edit rng: random.Rng) -> List<Stroke> {
  match rng.below(4) {
    0 => {
      (drawing, meant) = curved_pots.draw(curved_pots.random_style(edit rng))
      drawing.strokes[..meant.size - meant.count(kind => kind == :scale_bar)]
    }
    1 => shallow_dishes.random_dish(edit rng).drawing().strokes
    else => {
      pot = straight_pots.random_pot(edit rng)
      pot.drawing().strokes + pot.random_ridges(edit rng)
    }
  }
}

fn is_exactly_rectilinear(stroke: Stroke) -> Bool {
  every at in 1..stroke.points.size {
    stroke.points[at].x == stroke.points[at - 1].x or stroke.points[at].y == stroke.points[at - 1].y
  }
}

// A beaker's sherd may be all level and upright lines, but for a slant that passes for lettering.
// It's then no more a pot than a title block.
fn counts_as_pot(strokes: [Stroke]) -> Bool {
  strokes.any(
    stroke => not is_exactly_rectilinear(stroke) and not drawn_letters.is_lettering(stroke, strokes)
  ) or survey.measure(Drawing { strokes }) is :measured(_)
}

// Returns a bar with ticks, a plain box, two bars or part of one, within 3 mm below a pot.
fn bar_below(pot: Box, edit rng: random.Rng) -> List<Stroke> {
  ticked = "0,0 0,-50 500,-50 500,0"
  bar = match rng.below(4) {
    0 => [ticked][..]
    1 => ["0,0 0,-50 500,-50 500,0 0,0"]
    2 => [ticked, "600,0 600,-50 1000,-50 1000,0"]
    else => [ticked, "520,-50 900,-50"]
  }

  sketch.moved(bar.map(sketch.stroke), pot.left, pot.bottom - 40 - rng.below(81))
}

// `pots` has each pot's name and strokes, and `others` has the strokes that are in no pot.
// `has_own_bar` is whether a pot that can be measured has one.
pub data Layout {
  pots: List<(Text, List<Stroke>)>,
  others: List<Stroke>,
  labels: List<Label>,
  has_own_bar: Bool = false,
}

pub fn Layout.drawing(self) -> Drawing {
  Drawing { strokes: @pots.flat_map(pot => pot.1) + @others, labels: @labels }
}

// Now and then a word can be measured, and is then a pot with no number.
fn Layout.add_title(edit self, title: [Stroke]) {
  numbered = @pots.size
  for word in clusters.of(marks.of_lines(title.map(sheet.line_of))) {
    strokes = word.map(mark => title[mark.line])
    if box_around(strokes).width() >= 400 and counts_as_pot(strokes) {
      @pots.push(("u{@pots.size - numbered + 1}", strokes))
    } else {
      @others += strokes
    }
  }
}

// Sets two to six pots in rows, which are often as close as they may be. The bars come first among
// the other strokes, and the first is labeled 10 cm, with a pot's number close enough to be read.
// Some pots have a bar of their own, and half of the plates have drawn lettering.
pub fn random_layout(bar_count: Int, edit rng: random.Rng) -> Layout {
  var layout = Layout { pots: [], others: [], labels: [] }
  var left = 0, bottom = 0, top = 0, number = 0
  for n in 0..bar_count {
    layout.others += sketch.moved([sketch.stroke(comb)], 2000 * n, -300)
  }

  pot_count = 2 + rng.below(5)
  while layout.pots.size < pot_count {
    gap = 121 + rng.below(2) * rng.below(600)
    if left > 0 and rng.below(3) == 0 {
      left = 0
      bottom = top + gap
    }

    var pot = random_pot_or_sherd(edit rng)
    has_bar = rng.below(8) == 0 and counts_as_pot(pot)
    if has_bar { pot += bar_below(box_around(pot), edit rng) }
    box = box_around(pot)
    placed = sketch.moved(pot, left - box.left, bottom - box.bottom)
    if counts_as_pot(pot) {
      number += 1 + rng.below(8)
      layout.pots.push(("{number}", placed))
      drop = rng.below(60)
      layout.labels.push(sketch.label("{left + 100},{bottom - drop} {number}"))
      if has_bar {
        layout.labels.push(sketch.label("{left + 200},{bottom + 300} 10cm"))

        // A plain box with the pot's number on its edge is a caption.
        is_caption = drop == 0 and pot.last()?.points.size == 5
        if not is_caption and survey.measure(Drawing { strokes: pot }) is :measured(_) {
          layout.has_own_bar = true
        }
      }
    } else {
      layout.others += placed
    }

    left += box.width() + gap
    top = max(top, bottom + box.height())
  }

  layout.labels.push(sketch.label("400,-450 10cm"))
  layout.others.push(sketch.stroke("-600,0 -300,{top}"))
  if rng.below(2) == 0 {
    for n in 0..bar_count {
      layout.others += sketch.moved(drawn_letters.numerals(edit rng), 2000 * n, -300)
    }

    layout.add_title(sketch.moved(drawn_letters.title(edit rng), rng.below(3000), -1200))
  }

  if rng.below(2) == 0 {
    all = box_around(layout.drawing().strokes).grown(50, 50)
    (x, y, right, high) = (all.left, all.bottom, all.right, all.top)
    layout.others.push(sketch.stroke("{x},{y} {right},{y} {right},{high} {x},{high} {x},{y}"))
  }

  layout
}
