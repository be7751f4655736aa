// Finds the pots on a plate, which is a sheet that shows several.
import ./center_line
import ./clusters
import ./geometry { Box, PointIndex, units_per_mm }
import ./hatching
import ./lettering
import ./marks { Mark }
import ./numbering
import ./plot { Label }
import ./scale_bar { ScaleBar, label_reach }
import ./sheet { Sheet }
import ./survey

const min_pot_width = 10 * units_per_mm

// `pots` has each pot's lines on the sheet, by its name and in the catalog's order. `bar` serves
// them all.
pub data Plate { pots: Map<Text, List<Size>>, bar: ScaleBar? }

fn lines_of(group: [Mark]) -> List<Size> { group.map(mark => mark.line) }

fn is_wide_enough(group: [Mark]) -> Bool { marks.box_around(group).width() >= min_pot_width }

// A bar, a caption or a title block is as wide as a pot, but can't be measured.
fn is_pot(group: [Mark], paper: Sheet) -> Bool {
  claim if result
      and every mark in group { mark.is_rectilinear() or lettering.is_lettering(mark, group) } {
    if survey.measure(paper.part(lines_of(group))) returns outcome { outcome is :measured(_) }
  }

  if not is_wide_enough(group) { return false }
  not lettering.is_lettering_or_rectilinear(group)
    or survey.measure(paper.part(lines_of(group))) is :measured(_)
}

// Whether a group, taken alone, has a center line that runs at least half its height.
fn has_center_line(group: [Mark]) -> Bool {
  all = marks.without_frame(group)
  center = center_line.find(marks.without(all, hatching.find(all))) else return false
  2 * center.box.height() >= marks.box_around(group).height()
}

// The quicker tests come first, since it takes long to try measuring a block of lettering.
fn is_centered_pot(group: [Mark], paper: Sheet) -> Bool {
  is_wide_enough(group) and has_center_line(group) and is_pot(group, paper)
}

// Whether two of the groups are pots with center lines. The largest is tried last, so that a sheet
// with one pot doesn't pay for looking at it twice.
fn is_plate(groups: [List<Mark>], paper: Sheet) -> Bool {
  largest = groups.find_max_by(group => group.sum(mark => mark.points.size)) else return false
  var count = 0
  for at, group in groups {
    if at != largest and is_centered_pot(group, paper) { count += 1 }
    if count == 2 { return true }
  }

  count == 1 and is_centered_pot(groups[largest], paper)
}

// Returns the bars among the marks outside the pots. A plain box may turn out to be no bar, and its
// numbers are then shared out again, so that the others don't read any that go to a pot.
fn bars_in(outside: [Mark], labels: [Label], pots: [Box]) -> List<ScaleBar> {
  (found, readable) = scale_bar.candidates_in(outside, labels)
  var candidates = found
  loop {
    unowned = numbering.without_pot_numbers(readable, pots, candidates.map(each => each.box))
    bars = candidates.filter_map(each => each.as_bar(unowned))
    if bars.size == candidates.size { return bars }
    candidates.retain(each => each.as_bar(unowned) is not none)
  }
}

// A measured pot's own bar is a rival to the plate's. A refused pot's may be a sherd's ornament.
fn has_own_bar(pots: Map<Text, List<Size>>, paper: Sheet) -> Bool {
  claim result or every _, lines in pots { survey.lacks_own_bar(paper.part(lines)) }

  starts = PointIndex(paper.labels.map(label => label.at))
  pots.any((_, lines) => {
    pot = paper.part(lines)
    reach =
      Box.around(pot.strokes.flat_map(stroke => stroke.points)).grown(label_reach, label_reach)
    survey.has_own_bar(pot, starts.inside(reach).map(at => paper.labels[at]))
  })
}

// Returns none for a sheet that isn't a plate.
pub fn find(paper: Sheet) -> Plate? {
  claim if result is some(found) and found.bar is not none {
    every _, lines in found.pots { survey.lacks_own_bar(paper.part(lines)) }
  }

  groups = clusters.of(marks.without_frame(marks.of_lines(paper.lines)))
  if not is_plate(groups, paper) { return none }
  var pots = List<List<Mark>>(), outside = List<Mark>()
  for group in take groups {
    if is_pot(group, paper) { pots.push(group) } else { outside += group }
  }

  boxes = pots.map(pot => marks.box_around(pot))
  bars = bars_in(outside, paper.labels, boxes)
  var named = Map<Text, List<Size>>()
  for (name, pot) in numbering.names(paper.labels, boxes, bars.map(bar => bar.box)) {
    named[name] = lines_of(pots[pot])
  }

  var bar = scale_bar.only_one(bars, outside)
  if bar is not none and has_own_bar(named, paper) { bar = none }
  Plate { pots: named, bar }
}
