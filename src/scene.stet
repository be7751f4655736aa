// The marks that a section is looked for among, and the center line that it has to start from.
import ./center_line { CenterLine }
import ./marks { Mark }

// `unclaimed` is `all` without the hatching and the center line.
pub data Scene { all: List<Mark>, unclaimed: List<Mark>, center: CenterLine }

// Whether the two lists agree on which lines are solid.
pub spec fn Scene.is_consistent(self) -> Bool { marks.keeps_dashes(@unclaimed, @all) }

// Returns the scene as it would be if these lines had never been drawn.
pub fn Scene.without(self, lines: Set<Size>) -> Scene {
  claim every mark in result.all { @all.has(mark) }
  claim every mark in result.unclaimed { @unclaimed.has(mark) }
  claim if @is_consistent() { result.is_consistent() }

  Scene {
    all: marks.without(@all, lines),
    unclaimed: marks.without(@unclaimed, lines),
    center: copy @center,
  }
}

// Puts each of these marks in place of the one that's on its line.
pub fn Scene.redraw(edit self, by_line: Map<Size, Mark>) {
  for edit mark in @all { mark = by_line.get(mark.line) else continue }
  for edit mark in @unclaimed { mark = by_line.get(mark.line) else continue }
}
