// Makes strokes that touch share a point, since a hand-digitized stroke seldom ends exactly where
// the next begins. It moves points and adds no links, as a link back from a stroke that overshoots
// would look like a turn in the wall.
import ./geometry { Box, PointIndex, arrow, distance, touch }
import ./marks { Contact, Mark, keeps_dashes }
import ./plot { Coordinate, Point }

// The cosine of the widest angle that counts as a corner, about 135 degrees.
const corner_cosine = -0.7

// For each point, the points that are one segment away.
pub fn neighbors_in(all: [Mark]) -> Map<Point, Set<Point>> {
  var neighbors = Map<Point, Set<Point>>()
  for mark in all {
    for at in 1..mark.points.size {
      (from, to) = (mark.points[at - 1], mark.points[at])
      neighbors.get_or_insert(from, Set()).add(to)
      neighbors.get_or_insert(to, Set()).add(from)
    }
  }

  neighbors
}

fn is_corner(point: Point, neighbors: [Point]) -> Bool {
  [before, after] = neighbors else return neighbors.size > 2
  (back, on) = (arrow(point, before), arrow(point, after))
  min(back.length(), on.length()) > F64(touch) and back.unit().dot(on.unit()) > corner_cosine
}

pub fn corners(neighbors: Map<Point, Set<Point>>) -> List<Point> {
  neighbors.filter_map((point, others) => if is_corner(point, others.keys()) {
    point
  } else {
    none
  })
}

// An end that's moved back along a finely drawn stroke mustn't leave a hook.
fn unhooked(points: [Point], destinations: Set<Point>) -> [Point] {
  var end = points.size
  last = points[end - 1]
  while end > 2
      and not destinations.has(points[end - 2])
      and distance(points[end - 2], last) <= F64(touch) {
    end -= 1
  }

  points[..end - 1]
}

fn moved(all: [Mark], moves: Map<Point, Point>) -> List<Mark> {
  claim keeps_dashes(result, all)

  destinations = Set.of(moves.values())
  all.map(mark => {
    var points = mark.points.map(point => moves.get(point) else point)
    for end in [mark.last(), mark.first()] {
      if moves.get(end) is some(to) { points = unhooked(points, destinations) + [to] }
      points.reverse()
    }

    mark.through(points)
  })
}

// Moves each loose end or corner onto the nearest other one that it touches, or to where that one
// went. A point that others have moved onto stays put, so a row of them can't shrink to a point.
fn join_ends_and_corners(all: [Mark]) -> List<Mark> {
  claim keeps_dashes(result, all)

  neighbors = neighbors_in(all)
  ends = neighbors.filter_map((point, others) => if others.size == 1 { point } else { none })
  points = ends + corners(neighbors)
  index = PointIndex(points)
  var moves = Map<Point, Point>(), joined = Set<Point>()
  for point in points {
    if joined.has(point) { continue }
    nearby = index.inside(Box.at(point).grown(touch, touch)).map(at => points[at])
    touching = nearby.filter(other => other != point and distance(point, other) <= F64(touch))
    places = touching
      .map(other => moves.get(other) else other)
      .filter(place => distance(point, place) <= 2.0 * F64(touch))
    target = places.min_by(place => (not joined.has(place), distance(point, place))) else continue
    moves[point] = target
    joined.add(target)
  }

  moved(all, moves)
}

// Returns, for each end that touches the middle of another mark, the nearest such place.
fn landings(all: [Mark]) -> Map<Point, Contact> {
  neighbors = neighbors_in(all)
  inner_points = Set.of(all.flat_map(mark => mark.points[1..mark.points.size - 1]))
  var owners = Map<Point, List<Size>>()
  for number, mark in all {
    for end in [mark.first(), mark.last()] {
      around = neighbors.get(end) else panic("a mark with two points has a segment")
      if not inner_points.has(end) and (around.size == 1 or is_corner(end, around.keys())) {
        owners.get_or_insert(end, []).push(number)
      }
    }
  }

  ends = owners.entry_list()
  var found = Map<Point, Contact>()
  marks.each_contact(all, ends.map(end => end.key), touch, contact => {
    end = ends[contact.of].key
    is_beaten =
      found.get(end) is some(best) and distance(end, best.place) <= distance(end, contact.place)
    if not is_beaten and not ends[contact.of].value.has(contact.mark) { found[end] = contact }
  })

  found
}

fn join_ends_to_middles(all: [Mark]) -> List<Mark> {
  claim keeps_dashes(result, all)

  found = landings(all)
  var points: List<List<Point>> = all.map(mark => mark.points)

  // Going backward along each mark keeps the earlier segments' numbers right.
  in_order = found.values().sorted_by(landing => {
    (landing.segment, distance(all[landing.mark].points[landing.segment - 1], landing.place))
  })

  for _, landing in reverse in_order { points[landing.mark].insert(landing.segment, landing.place) }

  split = List.filled_by(all.size, number => all[number].through(points[number]))
  moved(split, Map.of(found.entry_list(), entry => (entry.key, entry.value.place)))
}

// Steps shorter than a pen's width would let strokes cross each other inside a joint.
fn with_plain_ends(mark: Mark) -> Mark {
  claim result.line == mark.line and result.is_dashed == mark.is_dashed

  ahead = unhooked(mark.points, Set()) + [mark.last()]
  mark.through((unhooked(ahead.reversed(), Set()) + [mark.first()]).reversed())
}

fn centered(mark: Mark, center_x: Coordinate) -> Mark {
  claim result.line == mark.line and result.is_dashed == mark.is_dashed

  mark.through(mark.points.map(point => {
    if (point.x - center_x).abs() <= touch { Point { x: center_x, y: point.y } } else { point }
  }))
}

pub fn weld(all: [Mark], center_x: Coordinate) -> List<Mark> {
  claim keeps_dashes(result, all)

  prepared = all.map(mark => centered(with_plain_ends(mark), center_x))
  joined = join_ends_and_corners(prepared)
  join_ends_to_middles(joined.filter(mark => not mark.is_dot()))
    + joined.filter(mark => mark.is_dot())
}
