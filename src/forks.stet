// Where the inner wall forks and joins again, and neither branch meets the outer wall, the branch
// nearer the outer wall is the wall. The other is called a paddle mark, whatever left it. A trace
// keeps to the edge of the ink, so it runs along those, and the wall has to be found under them.
import ./geometry { Arrow, distance, touch, units_per_mm }
import ./marks { Mark }
import ./network { Network, Segment }
import ./outer_wall { OuterWall }
import ./plot { Point }
import ./section { Section }

// The cosine of about 8 degrees. Ink that turns less is so plainly the way on that no gap rivals
// it.
const straight_on_cosine = 0.99

// The cosine of about 14 degrees. A curved wall may turn that much between two steps, but a path
// that turns more at a fork may have left the wall.
const smooth_cosine = 0.97

// Where ink carries straight on from a point, a gap from there is only one that a paddle mark
// points across.
fn is_false_gap(step: Segment, exits: [Segment], heading: Arrow) -> Bool {
  step.line is none
    and exits.any(
      exit => exit.line is not none and exit.span().unit().dot(heading.unit()) > straight_on_cosine
    )
}

// Returns the path from the floor to the rim that's deepest in the clay without meeting the outer
// wall. It may keep to `inner`, however close that comes.
fn deepest(inner: [Segment], outside: OuterWall, cut: Section, paths: Network) -> List<Segment>? {
  claim if result is some(found) {
    network.runs_between(found, cut.floor(), outside.rim())
      and every step in found { step.is_from(paths.source) }
  }

  known = Set.of(inner.map(step => (step.from, step.to)))
  paths.search(
    cut.floor(),
    cut.side,
    (steps, heading) => {
      open = steps.filter(step => {
        known.has((step.from, step.to))
          or not (outside.is_met_by(step) or is_false_gap(step, steps, heading))
      })

      outer_wall.choices(open, heading, cut)
    },
    point => point == outside.rim(),
  )
}

// Returns the middles and ends of these steps that are more than a pen's width from a path.
fn clear_of(path: [Segment], steps: [Segment]) -> Set<Point> {
  points = steps.flat_map(step => [step.middle(), step.to])
  line = Mark(0, network.points_of(path), is_dashed: false)
  var found = Set.of(points)
  marks.each_contact([line], points, touch, contact => _ = found.swap_remove(points[contact.of]))
  found
}

// Whether a branch is the wall, in place of the one that was traced. A gap alone is no branch, and
// two that touch all the way along are one line that was drawn twice.
fn is_wall(branch: [Segment], traced: [Segment], cut: Section) -> Bool {
  // The area says nothing about a trace that crosses itself, but that one goes the long way around.
  is_nearer = cut.area_inside(branch) > cut.area_inside(traced)
    or network.length(branch) < network.length(traced)
  is_nearer
    and branch.any(step => step.line is not none)
    and not (clear_of(branch, traced).is_empty() and clear_of(traced, branch).is_empty())
}

// Whether a branch only gets back to the wall across a gap, or by way of dots, as no crack does.
fn is_loose(branch: [Segment]) -> Bool {
  gaps = branch.filter(step => step.line is none)
  branch[0].line is none or branch[branch.size - 1].line is none or any at in 1..gaps.size {
    distance(gaps[at - 1].to, gaps[at].from) <= F64(units_per_mm)
  }
}

// Whether `step` is more in line with the wall's `next` step than its rival is, or else is a smooth
// part of the same stroke.
fn runs_on(next: Segment, step: Segment, rival: Segment) -> Bool {
  next.cosine(step) > next.cosine(rival)
    or (next.line == step.line and next.cosine(step) > smooth_cosine)
}

// Whether a branch is only the filling of the clay, such as a stroke of hatching or a row of dots.
// The steps `from..to` of the wall run on past both of its ends, unlike those of a paddle mark.
fn is_filling(branch: [Segment], inner: [Segment], from: Size, to: Size) -> Bool {
  (some(before), some(after)) = (inner.get(from - 1), inner.get(to)) else return false
  is_loose(branch)
    and runs_on(before, inner[from], branch[0])
    and runs_on(after, inner[to - 1], branch[branch.size - 1])
}

// Returns `inner`, with the branch of `deep` wherever they part and that one is the wall.
fn with_nearer_branches(inner: [Segment], deep: [Segment], cut: Section) -> List<Segment> {
  proved require inner.size > 0 and deep.size > 0 and inner[0].from == deep[0].from
  proved require network.is_unbroken(inner) and network.is_unbroken(deep)
  claim network.runs_between(result, inner[0].from, inner[inner.size - 1].to)
  claim every step in result { inner.has(step) or deep.has(step) }

  places = network.places_on(inner)
  var wall = List<Segment>(), done = 0, start = 0
  for at, step in deep {
    invariant 0 <= start <= at and 0 <= done <= inner.size and (start == 0) == (done == 0)
    invariant if done == 0 {
      wall.is_empty()
    } else {
      network.runs_between(wall, inner[0].from, inner[done - 1].to)
        and deep[start - 1].to == inner[done - 1].to
    }

    place = places.get(step.to) else continue
    if place <= done { continue }
    (traced, branch) = (inner[done..place], deep[start..at + 1])
    is_taken = is_wall(branch, traced, cut) and not is_filling(branch, inner, done, place)
    wall.extend(if is_taken { branch } else { traced })
    done = place
    start = at + 1
  }

  wall + inner[done..]
}

// Returns the steps of each piece of ink that leaves the inner wall, rejoins it, and leads nowhere
// else.
fn loops_off(inner: [Segment], outer: [Segment], paths: Network) -> List<List<Segment>> {
  points = network.points_of(inner)
  (on_inner, on_outer) = (Set.of(points), Set.of(outer.map(step => step.to)))
  var found = List<List<Segment>>(), seen = Set<Point>()
  for at, point in points {
    for first in paths.leaving(point) {
      if points.get(at - 1) == first.to or points.get(at + 1) == first.to { continue }
      var waiting: List<Segment> = [first], steps = List<Segment>()
      var rejoins = false, leads_away = false
      while waiting.pop() is some(step) {
        steps.push(step)
        if on_inner.has(step.to) {
          rejoins = rejoins or step.to != point
        } else if on_outer.has(step.to) and step.line is none {
          rejoins = true  // It ends in a gap of the inner wall, and points across the clay.
        } else if on_outer.has(step.to) or step.to.x == points[0].x {
          leads_away = true
        } else if not seen.has(step.to) {
          seen.add(step.to)
          waiting.extend(paths.leaving(step.to))
        }
      }

      if rejoins and not leads_away { found.push(steps) }
    }
  }

  found
}

fn by_line(path: [Segment]) -> List<List<Segment>> {
  path.chunks_by(step => step.line).map(run => copy run)
}

// A step that's there in both directions counts once.
fn lengths_by_line(steps: [Segment]) -> Map<Size, F64> {
  pieces = steps.map(step => (step.line, min(step.from, step.to), max(step.from, step.to)))
  var lengths = Map<Size, F64>()
  for (on, from, to) in Set.of(pieces) {
    if on is some(line) { lengths.get_or_insert(line, 0.0) += distance(from, to) }
  }

  lengths
}

// Returns the lines that are paddle marks: the loops off the wall, and what was `traced` in its
// place. The wall may have been joined to the very tip of one, but any more of it is needed.
fn paddle_marks_on(
  wall: [Segment],
  traced: [Segment],
  outside: OuterWall,
  paths: Network,
) -> Set<Size> {
  places = network.places_on(wall)
  passed_by = traced.filter(step => not (places.has(step.from) and places.has(step.to)))
  branches = loops_off(wall, outside.steps, paths) + by_line(passed_by)
  clear = clear_of(wall, branches.join([]))
  apart =
    branches.filter(steps => steps.any(step => clear.has(step.middle()) or clear.has(step.to)))
  in_section = lengths_by_line(wall + outside.steps)
  Set.of(lengths_by_line(apart.join([])).filter_map((line, length) => {
    is_needed = in_section.get(line) is some(used) and not (used < F64(units_per_mm) < length)
    if is_needed { none } else { line }
  }))
}

// Whether a branch goes to one of these points or to a dead end, with no fork on the way.
fn only_leads_to(points: Set<Point>, first: Segment, paths: Network) -> Bool {
  var last = copy first
  while not points.has(last.to) {
    if paths.forks_at(last.to) { return false }
    last = paths.leaving(last.to).first_where(next => next.to != last.from) else return true
  }

  true
}

// Whether the inner wall runs straight past each of its forks, and they only lead to the outer wall
// or nowhere, as broken edges do. This saves two searches on most drawings.
fn is_plain(cut: Section, paths: Network) -> Bool {
  if paths.leaving(cut.floor()).size > 1 { return false }
  outer = Set.of(cut.outer.map(step => step.to).filter(point => paths.forks_at(point)))
  every at in 1..=cut.inner.size {
    (before, after) = (cut.inner[at - 1], cut.inner.get(at) else cut.outer[0])
    branches = paths.leaving(after.from).filter(step => {
      step.to != before.from and step.to != after.to and not step.is_level_line_above(cut.floor())
    })

    branches.is_empty()
      or (before.cosine(after) > smooth_cosine
        and branches.all(first => only_leads_to(outer, first, paths)))
  }
}

// A section's whole `path` as it runs under the paddle marks, and the lines of those.
pub data UnderPaddleMarks { path: List<Segment>, paddle_marks: Set<Size> }

// Returns none if a section wasn't traced along any paddle marks. `mended` is `paths` with the gaps
// bridged that they may have hidden.
pub fn look_under_paddle_marks(cut: Section, paths: Network, mended: Network) -> UnderPaddleMarks? {
  proved require network.is_unbroken(cut.inner)
  claim if result is some(found) {
    network.runs_between(found.path, cut.floor(), cut.base())
      and every step in found.path { cut.inner.has(step) or step.is_from(mended.source) }
  }

  if is_plain(cut, mended) { return none }
  outside = try outer_wall.find(cut, paths, mended)

  // If the first trace went astray, the one that came the other way stands in for it.
  lost_its_way = cut.rim() != outside.rim() or cut.inner.any(step => outside.has(step.to))
  inner = if lost_its_way { outside.inner[..] } else { cut.inner[..] }
  wall = with_nearer_branches(inner, try deepest(inner, outside, cut, mended), cut)
  if wall == inner and not lost_its_way { return none }

  // What the first trace went along in the hollow counts too, even if it didn't rejoin the wall.
  strayed = by_line(cut.inner + cut.outer)
    .filter(run => lost_its_way and not run.any(step => outside.is_met_by(step)))
  found = paddle_marks_on(wall, inner + strayed.join([]), outside, paths)
  if wall == inner and found.is_empty() { return none }
  UnderPaddleMarks { path: wall + outside.steps, paddle_marks: found }
}
