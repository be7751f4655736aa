// Finds the section without letting ridge lines near it, since they shift joints, draw dashes to
// them and pass for the floor. The level lines are taken off the drawing, and put back from the
// lowest up until there's a floor. Those that are left over are never traced.
import ./askew
import ./geometry { Box, max_gap, touch }
import ./hatching
import ./level_lines { LevelLine }
import ./marks { Mark }
import ./scene { Scene }
import ./section { Section }

// Each line that's put back costs a trace. This allows for the ground, the top of a foot ring, the
// base, a break in it and the floor.
const max_put_back = 5

// A scene without its level lines. `near_center` has the pieces of its unclaimed marks that could
// be the middle of a floor or a base.
pub type Bare { scene: Scene, near_center: List<Box> }

spec fn Bare.keeps_dashes(self, cut: Section, level: [LevelLine]) -> Bool {
  every step in cut.inner {
    step.keeps_dashes_of(@scene.all) or any line in level { step.keeps_dashes_of(line.strokes) }
  }
}

// Hatching is found afresh, since it's told from the wall by what its ends touch.
fn Bare.trace_with(self, put_back: [Mark]) -> Section? {
  claim if result is some(cut) { cut.is_joined() }
  claim if result is some(cut) {
    every step in cut.inner {
      step.keeps_dashes_of(@scene.all) or step.keeps_dashes_of(put_back)
    }
  }

  var all = @scene.all + put_back
  all.sort_by(mark => mark.line)
  var left_out = hatching.find(all)
  left_out.extend(@scene.center.lines)
  all.retain(mark => not left_out.has(mark.line))
  section.find(all, @scene.center)
}

// This saves tracing a drawing that has only got its base back.
fn Bare.meets_center_twice(self, lowest: [LevelLine]) -> Bool {
  pieces = @near_center + lowest.map(line => line.whole.box)
  pieces.any(box => box.joined(pieces[0]).height() > touch / 2)
}

// Returns the section that stands on these level lines, if none of them is above its floor. A ridge
// line is only told from a floor when it's one stroke, so a row of dashes is tried that way first.
fn Bare.section_on(self, lowest: [LevelLine]) -> Section? {
  claim if result is some(cut) { cut.is_joined() }
  claim if result is some(cut) { @keeps_dashes(cut, lowest) }
  claim if result is some(cut) {
    every line in lowest { line.height() <= cut.floor().y + touch }
  }

  if not @meets_center_twice(lowest) { return none }
  if lowest.any(line => line.strokes.size > 1) {
    _ = try @trace_with(lowest.map(line => line.whole))
  }

  cut = try @trace_with(lowest.flat_map(line => line.strokes))
  if lowest.all(line => line.height() <= cut.floor().y + touch) { cut } else { none }
}

// Ornament or a broken edge can lead up from a line that's below the real floor. Such a path turns
// off before the end of that line, or doesn't get to the rim.
fn Bare.is_convincing(self, cut: Section, lowest: [LevelLine]) -> Bool {
  floor = cut.floor().y
  corner = cut.inner.first_where(step => (step.to.y - floor).abs() > touch)?.from else cut.rim()
  runs_on = lowest.any(line => {
    ends = [line.whole.first(), line.whole.last()]
    line.height() >= floor - touch
      and ends.any(end => cut.side.sign * (end.x - corner.x) > 2 * touch)
  })

  not runs_on and not cut.stops_short(cut.headroom(@scene.unclaimed, @scene.center))
}

fn Bare.convincing_on(self, lowest: [LevelLine]) -> Section? {
  claim if result is some(cut) { cut.is_joined() and @keeps_dashes(cut, lowest) }

  cut = try @section_on(lowest)
  if @is_convincing(cut, lowest) { cut } else { none }
}

// Whether the lowest `count` lines give a convincing section, whose floor is below the next one.
spec fn Bare.settles_at(self, level: [LevelLine], count: Int) -> Bool {
  0 <= count <= min(level.size, max_put_back)
    and @convincing_on(level[..count]) is some(cut)
    and (count == level.size or level[count].whole.box.bottom > cut.inner[0].from.y)
}

// Puts back one line after another, and stops as soon as it can. `level` is sorted by height.
fn Bare.climb(self, level: [LevelLine]) -> Section? {
  claim if result is some(cut) { cut.is_joined() and @keeps_dashes(cut, level) }
  claim @is_first_to_settle(result, level)

  for count in 0..min(level.size, max_put_back) + 1 {
    // No fewer lines would have done, which is why the higher ones can't matter.
    invariant every fewer in 0..count { not @settles_at(level, fewer) }

    cut = @convincing_on(level[..count]) else continue
    if count == level.size or level[count].height() > cut.floor().y { return cut }
  }

  none
}

spec fn Bare.is_first_to_settle(self, found: Section?, level: [LevelLine]) -> Bool {
  (found is none or any count in 0..=max_put_back { @settles_at(level, count) })
    and every count in 0..=max_put_back {
      if @settles_at(level, count) and (every fewer in 0..count { not @settles_at(level, fewer) }) {
        identical(found, @convincing_on(level[..count]))
      }
    }
}

// Once a floor has been found, no lines above it change the section or get it refused, however many
// they are and wherever they end.
pub proof fn ridge_lines_change_nothing(
  bare: Bare,
  plain: [LevelLine],
  ridged: [LevelLine],
  cut: Section,
) {
  require plain.size <= ridged.size, identical(ridged[..plain.size], plain)
  require every ridge in ridged[plain.size..] { ridge.height() > cut.floor().y }
  claim if bare.climb(plain) returns some(before) and identical(before, cut) {
    if bare.climb(ridged) returns after { after is some(same) and identical(same, cut) }
  }

  if bare.is_first_to_settle(cut, plain) { settles_alike(bare, plain, ridged, cut, 0) }
}

proof fn settles_alike(
  bare: Bare,
  plain: [LevelLine],
  ridged: [LevelLine],
  cut: Section,
  count: Int,
) {
  require plain.size <= ridged.size, identical(ridged[..plain.size], plain)
  require plain.size == ridged.size or ridged[plain.size].whole.box.bottom > cut.inner[0].from.y
  require bare.is_first_to_settle(cut, plain), 0 <= count <= max_put_back + 1
  require every fewer in 0..count {
    not bare.settles_at(plain, fewer) and not bare.settles_at(ridged, fewer)
  }

  decreases max_put_back + 1 - count
  claim every found: Section? {
    if bare.is_first_to_settle(found, ridged) { found is some(same) and identical(same, cut) }
  }

  prove bare.settles_at(ridged, count) == bare.settles_at(plain, count)

  if not bare.settles_at(plain, count) { settles_alike(bare, plain, ridged, cut, count + 1) }
}

// As a last resort, a trace with every line in place says which ones are above the floor.
fn Bare.descend(self, level: [LevelLine]) -> Section? {
  claim if result is some(cut) { cut.is_joined() }
  claim if result is some(cut) { @keeps_dashes(cut, level) }

  rough = try @trace_with(level.map(line => line.whole))
  @section_on(level.filter(line => line.height() <= rough.floor().y + touch))
}

// The rim line is never taken off, since its row may include the lip.
pub fn trace_below_ridges(scene: Scene) -> Section? {
  claim result is none or Bare.climb called
  claim every Bare.climb(_, _) returned climbed { climbed is none or identical(result, climbed) }
  claim if result is some(cut) { cut.is_joined() }
  claim if result is some(cut) and scene.is_consistent() { cut.keeps_dashes_of(scene.all) }

  center = scene.center
  found = level_lines.find(scene.unclaimed, center)
  top = try marks.without(scene.unclaimed, level_lines.lines_of(found))
    .map(mark => mark.box.top)
    .max()
  level = found.filter(line => line.whole.box.top < top - touch).sorted_by(line => line.height())
  var rest = scene.without(level_lines.lines_of(level))
  rest.all.retain(mark => not askew.is_rim_line(mark, scene.unclaimed, center))
  middle = Box { ..center.box.grown(max_gap + 2 * touch, 2 * max_gap), top: top - touch - 1 }
  near_center = rest.unclaimed
    .filter(mark => mark.box.overlaps(middle))
    .flat_map(mark => mark.segment_boxes().filter(box => box.overlaps(middle)))
  bare = Bare { scene: rest, near_center }
  bare.climb(level) else bare.descend(level)
}
