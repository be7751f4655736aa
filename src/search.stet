// Finds a pot's wall in a scene. `find_wall` has the steps in order, and each trace that it makes
// goes through these modules:
//
// 1. `floor` takes the level lines off, and puts them back from the lowest up.
// 2. `section` joins the marks that are there, bridges their gaps and follows them around the clay.
// 3. `forks` moves that path off any paddle marks, and `dashes` finds its hand-drawn dashes.
// 4. `ridges` turns it down if a ridge line was taken for its floor or its base.
import ./askew
import ./center_line { CenterLine }
import ./floor
import ./geometry { Box, max_gap, touch }
import ./level_lines
import ./scene { Scene }
import ./section { Section }
import ./stippling

pub table NoProfile | message: Str {
  no_center_line    | "no center line was found"
  no_section        | "no section was found whose walls run from the center line to the rim and back"
  stops_short       | "the wall can only be joined to well below the top of the pot"
  stacked           | "there's one vessel above another on the center line, as with a pot and its lid"
  tangled           | "the inner wall crosses itself"
  lid               | "this looks like a lid, since it hangs down far outside the hollow on top of it"
}

// `headroom` is how far the drawing of the pot rises above the rim that was found.
pub data Profile { cut: Section, headroom: Int }

pub type Wall = found(Profile) | missing(NoProfile)

// Any stippling is left out of the scene from here on, even if there turns out to be no wall.
pub fn find_wall(edit scene: Scene) -> Wall {
  claim every mark in scene.unclaimed { (old scene.unclaimed).has(mark) }
  claim if result is :found(profile) { profile.cut.is_joined() }
  claim if result is :found(profile) and (old scene).is_consistent() {
    profile.cut.keeps_dashes_of(old scene.all)
  }

  // Trace the section, and do it again without the stippling if it has any.
  var traced = trace_past_paddle_marks(scene)
  stippled = find_stippling(traced, scene)
  if not stippled.is_empty() {
    scene = scene.without(stippled)
    traced = trace_past_paddle_marks(scene)
  }

  // Then check that it has the pot's real floor and rim, and that it's the only vessel there.
  cut = traced else return :missing(:no_section)
  if is_floor_an_askew_ridge(cut, scene) { return :missing(:no_section) }
  headroom = cut.headroom(scene.unclaimed, scene.center)
  if cut.stops_short(headroom) { return :missing(:stops_short) }
  if has_vessel_below(cut, scene) { return :missing(:stacked) }
  :found(Profile { cut, headroom })
}

// Paddle marks shift the joints where they end, so if a trace finds any, it's made again without
// them.
fn trace_past_paddle_marks(scene: Scene) -> Section? {
  claim if result is some(cut) { cut.is_joined() }
  claim if result is some(cut) and scene.is_consistent() { cut.keeps_dashes_of(scene.all) }

  first = try floor.trace_below_ridges(scene)
  if first.paddle_marks.is_empty() { return first }
  cut = try floor.trace_below_ridges(scene.without(first.paddle_marks))
  Section { ..cut, paddle_marks: cut.paddle_marks.union(first.paddle_marks) }
}

// Returns the lines that are stippling. `first` is what was traced with them in place, which may
// have taken them for a dotted line. If so, a trace without any dots shows where the clay is.
fn find_stippling(first: Section?, scene: Scene) -> Set<Size> {
  if not scene.unclaimed.any(mark => mark.is_speck()) { return Set() }
  specks = stippling.specks_in(scene.all)
  var found = Set<Size>()
  if first is some(cut) {
    found = stippling.in_clay(specks, cut)
    strays = scene.unclaimed.filter(mark => found.has(mark.line)).map(mark => mark.line)
    if stippling.can_trust(cut, specks, strays.size) { return Set.of(strays) }
  }

  undotted = trace_past_paddle_marks(scene.without(Set.of(specks.map(speck => speck.line))))
  cut = undotted else return found
  found.union(stippling.in_clay(stippling.folded(specks, cut), cut))
}

// Whether a section's floor is a ridge line that was drawn askew. Those are only recognized when
// they're level, so the search is made again with them leveled.
fn is_floor_an_askew_ridge(cut: Section, scene: Scene) -> Bool {
  leveled = askew.leveled(scene.unclaimed, scene.center, cut.side)
  floor_line = cut.inner.first_where(step => step.line is not none)?.line else return false
  leveled_floor = leveled.get(floor_line) else return false

  // A floor that's raised in the middle may end below the middle of its base.
  if leveled_floor.box.top <= cut.base().y + touch { return false }

  // Ridge lines that end on a sloping floor would be buried under a level one.
  on_floor = level_lines.find(scene.unclaimed, scene.center)
    .filter(line => cut.floor().y < line.height() <= leveled_floor.box.top + touch)

  var redrawn = scene.without(level_lines.lines_of(on_floor))
  redrawn.redraw(leveled)
  not (floor.trace_below_ridges(redrawn) is some(found)
    and found.floor().y >= leveled_floor.box.top - touch)
}

// Whether there's a second section whose floor is below all of this one. The highest rim is the one
// that's found first, and it may only be that of a lid's knob.
fn has_vessel_below(cut: Section, scene: Scene) -> Bool {
  // A floor may be a gap's length past the end of its center line.
  box = Box { ..scene.center.box, top: cut.box().bottom - touch - max_gap }
  scene.unclaimed.any(mark => mark.box.overlaps(box.grown(max_gap, max_gap)))
    and floor.trace_below_ridges(Scene { ..scene, center: CenterLine { ..scene.center, box } })
      is not none
}
