import random
import ./plot { Point }
import ./testing/sketch

fn lines_in(all: [Mark]) -> List<List<Size>> { of(all).map(group => group.map(mark => mark.line)) }

fn groups_of(strokes: [Str]) -> List<List<Size>> { lines_in(sketch.marks_of(strokes)) }

test "boxes join if they're within 3 mm, both across and up" {
  expect groups_of([]).is_empty()
  expect groups_of(["0,0 500,500", each("620,0", "0,-120", "620,620", "500,0")]).size == 1
  expect groups_of(["0,0 500,500", each("621,0", "0,-121", "620,621", "-121,620")]).size == 2
}

test "two groups join though no stroke of one is near a stroke of the other" {
  corners = ["0,0 0,1000", "0,1000 1000,1000", "900,-900 1900,-900", "1900,-900 1900,100"]
  expect groups_of(corners + ["5000,0"]) == [[0, 1, 2, 3], [4]]
}

// Joins one pair at a time, as the rule is worded.
fn slowly_grouped(all: [Mark]) -> List<List<Size>> {
  var groups: List<List<Mark>> = all.map(mark => [mark])
  while close_pair(groups.map(group => marks.box_around(group))) is some((first, second)) {
    joining = groups.remove(second)
    groups[first] += joining
  }

  groups.map(group => group.map(mark => mark.line).sorted())
}

fn close_pair(boxes: [Box]) -> (Size, Size)? {
  for second, b in boxes {
    for first, a in boxes[..second] {
      across = max(a.left, b.left) - min(a.right, b.right)
      up = max(a.bottom, b.bottom) - min(a.top, b.top)
      if across <= 120 and up <= 120 { return (first, second) }
    }
  }

  none
}

test "the groups are those that joining one pair at a time gives" {
  var rng = random.new(1)
  for _ in 0..2000 {
    (spread, longest) = (10 + rng.below(150), 1 + rng.below(30))
    all = List.filled_by(rng.below(50), line => {
      from = Point { x: 40 * rng.below(spread) - 2000, y: 40 * rng.below(spread) - 2000 }
      to = Point {
        x: from.x + 40 * rng.below(longest) - rng.below(2),
        y: from.y + 40 * rng.below(longest) - rng.below(2),
      }

      Mark(line, [from, to], is_dashed: false)
    })

    expect lines_in(all) == slowly_grouped(all)
  }
}
