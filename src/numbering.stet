// Names a plate's pots by the numbers that are written beside them.
import ./geometry { Box, PointIndex, units_per_mm }
import ./plot { Label, Point }

const reach = 10 * units_per_mm

// Returns the digits of a label that's just a positive whole number, with no zeros before them.
// They stay text, since there may be any number of them.
fn number_in(label: Label) -> Text? {
  text = (try label.text.utf8()).trim()
  digits = text[text.skip(0, "0")..]
  if digits.size > 0 and digits.bytes.all(byte => byte.is_digit()) { digits } else { none }
}

fn squared_distance(point: Point, box: Box) -> Int {
  across = point.x - Int(point.x).clamp(box.left, box.right)
  up = point.y - Int(point.y).clamp(box.bottom, box.top)
  across * across + up * up
}

// Returns the pot that each label is a number of. That's none if a bar or another pot is as near.
fn owners(labels: [Label], pots: [Box], bars: [Box]) -> List<Size?> {
  starts = PointIndex(labels.map(label => label.at))
  var nearest = List.filled(labels.size, reach * reach + 1)
  var owner: List<Size?> = List.filled(labels.size, none)
  for at, box in pots + bars {
    for label in starts.inside(box.grown(reach, reach)) {
      distance = squared_distance(labels[label].at, box)
      if distance > nearest[label] or number_in(labels[label]) is none { continue }
      owner[label] = if at < pots.size and distance < nearest[label] { at } else { none }
      nearest[label] = distance
    }
  }

  owner
}

pub fn without_pot_numbers(labels: [Label], pots: [Box], bars: [Box]) -> List<Label> {
  var rest = List<Label>()
  for at, owner in owners(labels, pots, bars) {
    if owner is none { rest.push(labels[at]) }
  }

  rest
}

// Returns each pot's name and index. Those that are named by a number come first, in numerical
// order. The rest go from the highest top down, and then from the left.
pub fn names(labels: [Label], pots: [Box], bars: [Box]) -> List<(Text, Size)> {
  var numbers = List.filled(pots.size, Set<Text>()), pots_with = Map<Text, Int>()
  for at, owner in owners(labels, pots, bars) {
    pot = owner else continue
    number = number_in(labels[at]) else panic("only a number has an owner")
    if numbers[pot].add(number) { pots_with.increment(number) }
  }

  var named = List<(Text, Size)>(), unnamed = List<Size>()
  for pot, own in numbers {
    if own.keys() is [number] and pots_with.get(number) == 1 {
      named.push((number, pot))
    } else {
      unnamed.push(pot)
    }
  }

  named.sort_by(each => (each.0.size, each.0[..]))
  unnamed.sort_by(pot => (-pots[pot].top, pots[pot].left))
  for at, pot in unnamed { named.push(("u{at + 1}", pot)) }
  named
}
