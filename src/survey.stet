// Works out what each stroke of a drawing is, and measures the pot.
import ./center_line { CenterLine }
import ./geometry { Box, max_gap, touch }
import ./hatching
import ./marks { Mark }
import ./plot { Drawing, Stroke }
import ./section { Section }
import ./sheet { Sheet }
import ./spin { Vessel }

pub table Kind | title: Str {
  inner_wall   | "inner wall"
  outer_wall   | "outer wall"
  both_walls   | "inner and outer wall"
  center_line  | "center line"
  hatching     | "hatching"
  unknown      | "unknown"
}

pub table NoProfile | message: Str {
  no_center_line    | "no center line was found"
  no_section        | "no section was found whose walls run from the center line to the rim and back"
  stops_short       | "the wall can only be joined to well below the top of the pot"
}

// `headroom` is how far the drawing of the pot rises above the rim that was found.
pub data Profile { cut: Section, headroom: Int }

// What was found on a sheet. `kinds` has an entry for each of its lines.
type Survey { kinds: List<Kind>, unclaimed: List<Mark>, wall: Wall }
type Wall = found(Profile) | missing(NoProfile)

// A line that's been claimed is hidden from the searches that follow.
fn Survey.claim_lines(edit self, lines: [Size], kind: Kind) {
  for line in lines { @kinds[line] = kind }
  @unclaimed.retain(mark => @kinds[mark.line] == :unknown)
}

fn Survey.claim_section(edit self, found: Section) {
  inner = Set.of(found.inner.filter_map(step => step.line))
  outer = Set.of(found.outer.filter_map(step => step.line))
  @claim_lines(inner.difference(outer).keys(), :inner_wall)
  @claim_lines(outer.difference(inner).keys(), :outer_wall)
  @claim_lines(inner.intersection(outer).keys(), :both_walls)
}

// A path that turns back at a break in the wall looks like a lower pot, but has strokes above it.
fn headroom_of(cut: Section, all: [Mark], center: CenterLine) -> Int {
  column = Box { ..cut.box().grown(max_gap, 0), top: center.box.top + touch }
  var top: Int = cut.rim().y
  for mark in all {
    if mark.box.overlaps(column) { top = max(top, mark.box.top) }
  }

  top - cut.rim().y
}

fn Survey.find_wall(edit self) -> Wall {
  center = center_line.find(@unclaimed) else return :missing(:no_center_line)
  @claim_lines(center.lines, :center_line)
  cut = section.find(@unclaimed, center) else return :missing(:no_section)
  headroom = headroom_of(cut, @unclaimed, center)
  if headroom > touch + cut.box().height() / 10 { return :missing(:stops_short) }
  @claim_section(cut)
  :found(Profile { cut, headroom })
}

fn Survey.new(paper: Sheet) -> Survey {
  var survey = Survey {
    kinds: List.filled(paper.lines.size, Kind.unknown),
    unclaimed: marks.without_frame(marks.of_lines(paper.lines)),
    wall: :missing(:no_center_line),
  }

  survey.claim_lines(hatching.find(survey.unclaimed).keys(), :hatching)
  survey.wall = survey.find_wall()
  survey
}

// Returns the kind of each stroke, in the file's order.
pub fn classify(drawing: Drawing) -> List<Kind> {
  claim result.size == drawing.strokes.size

  paper = Sheet(drawing)
  survey = Survey(paper)
  drawing.strokes.map(stroke => survey.kinds[paper.index_of(stroke)])
}

pub data Measurement { profile: Profile, vessel: Vessel }

pub type Outcome = measured(Measurement) | refused(NoProfile)

fn measure_sheet(paper: Sheet) -> Outcome {
  survey = Survey(paper)
  match survey.wall {
    :found(profile) => :measured(Measurement { profile, vessel: spin.vessel_of(profile.cut) })
    :missing(reason) => :refused(reason)
  }
}

pub fn measure(drawing: Drawing) -> Outcome { measure_sheet(Sheet(drawing)) }

pub proof fn redrawing_changes_no_measurement(
  redrawn: Drawing,
  original: Drawing,
  shuffled: [Stroke],
) {
  require sheet.is_redrawing(redrawn, original, shuffled)
  claim if measure(original) returns before {
    if measure(redrawn) returns after { identical(after, before) }
  }

  sheet.redrawing_gives_same_sheet(redrawn, original, shuffled)
}
