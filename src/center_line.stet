// Finds the center line, which may be one stroke or a column of dashes and dots.
import ./geometry { Box, max_gap, touch }
import ./marks { Mark }
import ./plot { Coordinate }

pub data CenterLine { x: Coordinate, box: Box, lines: List<Size> }

fn columns_of(uprights: [Mark]) -> List<List<Mark>> {
  marks.groups(uprights, box => box.grown(touch / 2, max_gap), (_, _) => true)
}

fn longest_in(column: [Mark]) -> read Mark {
  column.max_by(mark => mark.box.height()) else panic("a group has a mark")
}

fn of_column(column: [Mark]) -> CenterLine {
  longest = longest_in(column)
  x = (longest.first().x + longest.last().x).floor_div(2)
  CenterLine { x, box: marks.box_around(column), lines: column.map(mark => mark.line) }
}

// Stippling or brush marks beside a line widen its column. The marks that are in line with the
// longest one then have to run about the whole height by themselves.
fn line_in(column: [Mark]) -> CenterLine? {
  whole = of_column(column)
  if whole.box.is_upright() { return whole }
  longest = longest_in(column).box
  lane = longest.grown((touch - longest.width()) / 2, 0)
  in_lane = column.filter(mark => lane.left <= mark.box.left and mark.box.right <= lane.right)
  line = try columns_of(in_lane).map(part => of_column(part)).max_by(line => line.box.height())
  if line.box.is_upright() and 10 * line.box.height() >= 9 * whole.box.height() {
    line
  } else {
    none
  }
}

// The walls of a straight-sided pot are about as tall as its center line, which is the one midway
// between them. Where there's no such line, only one that's plainly the tallest will do.
fn choose(candidates: [CenterLine]) -> CenterLine? {
  tallest = try candidates.max_by(line => line.box.height())
  height = tallest.box.height()
  rivals = candidates.filter(line => 10 * line.box.height() >= 9 * height).sorted_by(line => line.x)
  if rivals is [left, _, .., right] {
    midway = rivals.filter(line => (left.x + right.x - 2 * line.x).abs() <= 2 * touch)
    if midway is [only] { return only }
  }

  if rivals.count(line => line.box.height() >= height - touch) == 1 { tallest } else { none }
}

fn among(all: [Mark]) -> CenterLine? {
  uprights = all.filter(mark => mark.box.is_upright())
  found = try choose(columns_of(uprights).filter_map(column => line_in(column)))

  // A center line runs the height of its pot, unlike a tick or a stroke of the ornament.
  height = found.box.height()
  if height > touch and all.all(mark => 3 * mark.box.height() <= 4 * height) { found } else { none }
}

// The dots of an upright wall's stippling may line up as a rival to the real center line.
pub fn find(all: [Mark]) -> CenterLine? {
  among(all) else among(all.filter(mark => not mark.is_speck()))
}
