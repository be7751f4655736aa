// Draws lettering with the pen, as the files that have no labels do, and has a slow model of it.
import random
import ../geometry { Box }
import ../plot { Point, Stroke }
import ./sketch

// Each letter's strokes, on a grid of 4 by 4: 0, 1, 2, 5, A, E, K, T, V, a period and a hyphen.
const font: List<List<Text>> = [
  ["1,0 0,1 0,3 1,4 3,4 4,3 4,1 3,0 1,0"],
  ["2,0 2,4"],
  ["0,3 1,4 3,4 4,3 0,0 4,0"],
  ["4,4 0,4 0,2 3,2 4,1 3,0 0,0"],
  ["0,0 2,4 4,0", "1,2 3,2"],
  ["4,0 0,0 0,4 4,4", "0,2 3,2"],
  ["0,0 0,4", "4,4 0,2 4,0"],
  ["2,0 2,4", "0,4 4,4"],
  ["0,4 2,0 4,4"],
  ["2,0"],
  ["1,2 3,2"],
]

// Returns a row of letters that's `size` high, with its lower left corner at the origin. It's no
// wider than 2 * `size` for each letter, and they're over 0.3 mm apart.
fn word(count: Int, size: Int, edit rng: random.Rng) -> List<Stroke> {
  width = size / 2 + rng.below(size / 2 + 1)
  var strokes = List<Stroke>()
  for n in 0..count {
    for text in font[rng.below(font.size)] {
      points = sketch.points(text).map(point => {
        Point { x: n * (width + size / 2) + point.x * width / 4, y: point.y * size / 4 }
      })

      strokes.push(Stroke { points })
    }
  }

  strokes
}

// From 1.5 mm to 5 mm, which is the largest that counts as lettering.
fn random_size(edit rng: random.Rng) -> Int { min(60 + rng.below(160), 200) }

// Returns numerals that hang just below a bar that runs from the origin to 1000,0.
pub fn numerals(edit rng: random.Rng) -> List<Stroke> {
  (size, gap) = (random_size(edit rng), 13 + rng.below(100))
  [0, 500, 1000][..].flat_map(x => {
    sketch.moved(word(1 + x / 1000, size, edit rng), x - size / 2, -gap - size)
  })
}

// Returns a caption, or a title block with a word in each half. It's above and to the right of the
// origin, and at most 10 mm high.
pub fn title(edit rng: random.Rng) -> List<Stroke> {
  (size, count) = (random_size(edit rng), 2 + rng.below(8))
  if rng.below(2) == 0 { return word(2 * count, size, edit rng) }
  margin = 13 + rng.below(80)
  (half, high) = (2 * size * count + 2 * margin, max(size + 2 * margin, 201))
  block = ["0,0 {2 * half},0 {2 * half},{high} 0,{high} 0,0", "{half},0 {half},{high}"]
  block[..].map(text => sketch.stroke(text))
    + sketch.moved(word(count, size, edit rng), margin, margin)
    + sketch.moved(word(count, size, edit rng), half + margin, margin)
}

// Compares every piece of a stroke with every piece of the larger ones, as the rule is worded.
pub fn is_lettering(stroke: Stroke, all: [Stroke]) -> Bool {
  larger = all.filter(other => {
    box = Box.around(other.points)
    box.width() > 200 or box.height() > 200
  })

  not larger.has(stroke) and larger.all(other => {
    every i, end in stroke.points {
      every j in 1..other.points.size {
        start = stroke.points[max(i - 1, 0)]
        not geometry.segments_touch(start, end, other.points[j - 1], other.points[j])
      }
    }
  })
}
