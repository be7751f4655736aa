// Decides which of a section's solid strokes are dashes that were drawn by lifting the pen.
//
// A dash is a short piece of wall beside a gap. It's up to 8 mm long if it leads to another gap,
// the rim or the center line, and up to 4 mm if it leads on to a sherd. At the rim and the center
// line, a piece that has a broken edge is a small sherd instead.
import ./geometry { distance, touch, units_per_mm }
import ./marks { Mark }
import ./network { Network, Segment }
import ./plot { Point }
import ./section { Section }

pub const max_dash = 8 * units_per_mm

// A stroke with a gap at only one end is likelier to be the last piece of a solid line.
const max_dash_at_one_gap = 4 * units_per_mm

// The steps `from..to` of a section's whole path.
type Run { from: Size, to: Size }

fn Run.has(self, step: Size) -> Bool { @from <= step < @to }
fn Run.numbers(self) -> List<Size> { List.filled_by(@to - @from, at => @from + at) }

// Returns the numbers of the steps that are in a dash, counting along the inner wall and then the
// outer one.
pub fn find(cut: Section, paths: Network, all: [Mark]) -> List<Size> {
  path = cut.inner + cut.outer

  // A piece is one stroke, or else all of the ink that follows a gap.
  var short = short_runs(path, step => step.line) + short_runs(path, step => step.line is none)
  var sherds = List<Run>()
  for found in [at_center(cut), at_rim(cut)] {
    end = found else continue
    if end.has_broken_edge(cut, paths) {
      if network.length(end.steps_in(cut)) <= F64(max_dash) { sherds.push(end.run) }
    } else if end.drawn_length(all) <= F64(max_dash) {
      short.push(end.run)
    }
  }

  short.flat_map(run => run.numbers()).filter(step => not sherds.any(sherd => sherd.has(step)))
}

// Returns the runs of steps with the same key that are beside a gap, and as short as a dash.
fn short_runs<K: Equal>(path: [Segment], key: fn(Segment) -> K) -> List<Run> {
  runs = path.chunks_by(key)
  var found = List<Run>(), from = 0
  for at, steps in runs {
    beside = [at - 1, at + 1].filter_map(other => runs.get(other))
    is_short = match beside.count(other => other[0].line is none) {
      2 => network.length(steps) <= F64(max_dash)
      // Where a solid line is made of short strokes, its last one isn't a dash.
      1 => is_stub(steps) and not beside.any(other => not other[0].is_dashed and is_stub(other))
      else => false
    }

    if is_short { found.push(Run { from, to: from + steps.size }) }
    from += steps.size
  }

  found
}

fn is_stub(steps: [Segment]) -> Bool { network.length(steps) <= F64(max_dash_at_one_gap) }

// The inner wall from a gap to the rim or to the center line. `tip` is at the gap, and `strokes`
// are those that it takes to get from there to the wall's end.
type EndPiece { run: Run, tip: Point, strokes: Set<Size> }

fn EndPiece.steps_in(self, cut: Section) -> [Segment] { cut.inner[@run.from..@run.to] }

fn lines_of(steps: [Segment]) -> Set<Size> { Set.of(steps.filter_map(step => step.line)) }

fn ends_of(step: Segment) -> List<Point> { [step.from, step.to] }

fn at_center(cut: Section) -> EndPiece? {
  to = try cut.inner.find_where(step => step.line is none)
  EndPiece { run: Run { from: 0, to }, tip: cut.inner[to].from, strokes: lines_of(cut.inner[..to]) }
}

// A stroke gets to the rim if it touches that height, though the lip may lead on a little higher.
fn at_rim(cut: Section) -> EndPiece? {
  gap = try cut.inner.find_last_where(step => step.line is none)
  steps = cut.inner[gap + 1..]
  top = try steps.find_where(step => step.to.y >= cut.rim().y - touch)
  EndPiece {
    run: Run { from: gap + 1, to: cut.inner.size },
    tip: cut.inner[gap].to,
    strokes: lines_of(steps[..top + 1]),
  }
}

// Whether solid ink leads from the tip to the outer wall. The tip may overshoot it a little.
fn EndPiece.has_broken_edge(self, cut: Section, paths: Network) -> Bool {
  outer = Set.of(cut.outer.filter(step => step.line is not none).flat_map(ends_of))
  var waiting = @steps_in(cut)
    .flat_map(ends_of)
    .filter(point => distance(point, @tip) <= F64(units_per_mm) and point != cut.rim())
  var seen = Set.of(network.points_of(cut.inner))
  while waiting.pop() is some(point) {
    for step in paths.leaving(point) {
      if step.is_dashed or step.is_level_at_center or seen.has(step.to) { continue }
      if outer.has(step.to) { return true }
      seen.add(step.to)
      waiting.push(step.to)
    }
  }

  false
}

// A stroke may go on over the rim or across the center line, and joining it may have stretched it,
// so it's measured as it was drawn.
fn EndPiece.drawn_length(self, all: [Mark]) -> F64 {
  var total = 0.0
  for mark in all {
    if @strokes.has(mark.line) { total += mark.length() }
  }

  total
}
