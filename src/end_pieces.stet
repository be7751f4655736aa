// The inner wall's end pieces run from a gap to the rim or to the center line. A short one is a
// dash, unless its broken edge shows that it's a small sherd.
import ./gaps { max_dash }
import ./geometry { distance, touch, units_per_mm }
import ./marks { Mark }
import ./network { Network, Segment }
import ./plot { Point }
import ./section { Section }

// The steps `from..to` of the inner wall. `tip` is at the gap, and `strokes` are those that it
// takes to get from there to the wall's end.
type EndPiece { from: Size, to: Size, tip: Point, strokes: Set<Size> }

fn lines_of(steps: [Segment]) -> Set<Size> { Set.of(steps.filter_map(step => step.line)) }

fn ends_of(step: Segment) -> List<Point> { [step.from, step.to] }

fn at_center(cut: Section) -> EndPiece? {
  to = try cut.inner.find_where(step => step.line is none)
  EndPiece { from: 0, to, tip: cut.inner[to].from, strokes: lines_of(cut.inner[..to]) }
}

// A stroke gets to the rim if it touches that height, though the lip may lead on a little higher.
fn at_rim(cut: Section) -> EndPiece? {
  gap = try cut.inner.find_last_where(step => step.line is none)
  steps = cut.inner[gap + 1..]
  top = try steps.find_where(step => step.to.y >= cut.rim().y - touch)
  EndPiece {
    from: gap + 1,
    to: cut.inner.size,
    tip: cut.inner[gap].to,
    strokes: lines_of(steps[..top + 1]),
  }
}

// Whether solid ink leads from the tip to the outer wall. The tip may overshoot it a little.
fn EndPiece.has_broken_edge(self, cut: Section, paths: Network) -> Bool {
  outer = Set.of(cut.outer.filter(step => step.line is not none).flat_map(ends_of))
  var waiting = cut.inner[@from..@to].flat_map(ends_of)
    .filter(point => distance(point, @tip) <= F64(units_per_mm) and point != cut.rim())
  var seen = Set.of(network.points_of(cut.inner))
  while waiting.pop() is some(point) {
    for step in paths.leaving(point) {
      if step.is_dashed or step.is_ruled or seen.has(step.to) { continue }
      if outer.has(step.to) { return true }
      seen.add(step.to)
      waiting.push(step.to)
    }
  }

  false
}

// A stroke may go on over the rim or across the center line, and joining it may have stretched it,
// so it's measured as it was drawn.
fn EndPiece.drawn_length(self, all: [Mark]) -> F64 {
  var total = 0.0
  for mark in all {
    if @strokes.has(mark.line) { total += mark.length() }
  }

  total
}

// Returns a section's whole path, with each of its hand-drawn dashes marked.
pub fn with_dashes_marked(cut: Section, paths: Network, all: [Mark]) -> List<Segment> {
  claim gaps.only_adds_dashes(result, cut.inner + cut.outer)

  path = cut.inner + cut.outer
  var marked = gaps.with_dashes_marked(path)
  for found in [at_center(cut), at_rim(cut)] {
    piece = found else continue
    if piece.has_broken_edge(cut, paths) {
      if network.length(path[piece.from..piece.to]) > F64(max_dash(2)) { continue }
      for at in piece.from..piece.to { marked[at].is_dashed = path[at].is_dashed }
    } else if piece.drawn_length(all) <= F64(max_dash(2)) {
      for at in piece.from..piece.to { marked[at].is_dashed = true }
    }
  }

  marked
}
