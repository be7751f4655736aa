// Draws pots whose wall has a gap near the rim or the center line, and checks which of the strokes
// beyond that gap count as surviving.
import random
import ./geometry { distance, partway }
import ./plot { Drawing, Point, Stroke }
import ./survey
import ./testing/sketch
import ./testing/straight_pots

type End = rim | center

// What's drawn across the clay, where the piece beyond the gap begins. A `tick` only gets halfway,
// and an `outline` is one stroke with the faces.
type Edge = nothing | tick | straight | in_pieces | outline

fn Edge.joins_faces(self) -> Bool { self is :straight | :in_pieces | :outline }

// `length` is that of the inner face beyond the gap.
data Piece {
  end: End,
  length: Int,
  gap: Int,
  edge: Edge,
  is_chopped: Bool,
  is_rest_closed: Bool,  // The rest of the pot has a broken edge on its own side of the gap.
  flare: Int,
  thickness: Int,
  lip_rise: Int,
  miss: Int,  // how far the floor starts from the center line
  is_mirrored: Bool,
}

fn random_piece(edit rng: random.Rng) -> Piece {
  end = End.all[rng.below(2)]
  edge = if rng.below(2) == 0 { Edge.nothing } else { Edge.all[rng.below(Edge.all.size)] }
  Piece {
    // A tick that goes down from the end of a floor could be more wall, so that pot is refused.
    end: if edge == :tick { :rim } else { end },
    length: if rng.below(4) == 0 { 318 + rng.below(6) } else { 60 + rng.below(400) },
    gap: 40 + rng.below(70),
    edge,
    is_chopped: rng.below(3) == 0,
    is_rest_closed: rng.below(2) == 0,
    flare: rng.below(3) * 400,
    thickness: 60 + rng.below(40),
    lip_rise: rng.below(2) * rng.below(13),
    miss: rng.below(11),
    is_mirrored: rng.below(2) == 0,
  }
}

// One face of the wall, from the end that has the piece. That runs from `end` to `tip`, and
// there's a `dash` between it and the `rest`.
type Face { end: Point, tip: Point, dash: List<Point>, rest: List<Point> }

fn Piece.face(self, corners: [Point]) -> Face {
  along = if @end == :rim { corners.reversed() } else { copy corners }
  (end, next) = (along[0], along[1])
  places = [0, @gap, @gap + 100, 2 * @gap + 100].map(past => {
    partway(end, next, F64(@length + past) / distance(end, next))
  })

  Face { end, tip: places[0], dash: places[1..3], rest: [places[3]] + along[1..] }
}

fn Piece.faces(self) -> (Face, Face) {
  (rim, out) = (1000 + @flare, @thickness)
  (
    @face(sketch.points("{@miss},0 1000,0 {rim},1200")),
    @face(sketch.points("{@miss},{-out} {1000 + out},{-out} {rim + out},{1200 + @lip_rise}")),
  )
}

fn Piece.drawing(self) -> Drawing {
  (inner, outer) = @faces()
  pen = if @is_chopped { straight_pots.Pen.chopped } else { :solid }
  var lines: List<List<Point>> = [inner.dash, inner.rest, outer.dash, outer.rest]
  if @edge == :outline {
    lines.push([inner.end, inner.tip, outer.tip, outer.end])
  } else {
    faces =
      straight_pots.line(inner.end, inner.tip, pen) + straight_pots.line(outer.end, outer.tip, pen)
    lines += faces.map(stroke => stroke.points)
  }

  middle = partway(inner.tip, outer.tip, 0.5)
  match @edge {
    :tick => lines.push([inner.tip, middle])
    :straight => lines.push([inner.tip, outer.tip])
    :in_pieces => lines += [[inner.tip, middle], [middle, outer.tip]]
    :nothing | :outline => {}
  }

  if @is_rest_closed { lines.push([inner.rest[0], outer.rest[0]]) }
  lines.push(if @end == :rim { [inner.end, outer.end] } else { [inner.rest[2], outer.rest[2]] })
  lines.push(sketch.points("0,-200 0,1300"))
  sign = if @is_mirrored { -1 } else { 1 }
  Drawing {
    strokes: lines.map(line => {
      Stroke { points: line.map(point => Point { x: sign * point.x, y: point.y }) }
    }),
  }
}

test "a piece between a gap and the rim or the center line is a dash up to 8 mm, unless it's a sherd" {
  set_time_limit(120s)
  var rng = random.new(1)
  for _ in 0..3000 {
    piece = random_piece(edit rng)
    inner = piece.faces().0
    drawn =
      straight_pots.line(inner.end, inner.tip, if piece.is_chopped { :chopped } else { :solid })
    length = drawn.sum(stroke => distance(stroke.points[0], stroke.points[1]))
    is_dash = length <= 320.0 and not piece.edge.joins_faces()
    is_right = survey.measure(piece.drawing()) is :measured(found)
      and found.vessel.is_rim_dashed == (is_dash and piece.end == :rim)
      and found.profile.cut.inner[0].is_dashed == (is_dash and piece.end == :center)
      and found.vessel.portions.size == 1
    expect (if is_right { none } else { some(piece) }) is none
  }
}
