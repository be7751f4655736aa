// Works out what each stroke of a drawing is, and measures the pot.
import ./center_line
import ./elevation
import ./geometry { touch }
import ./hatching
import ./lid
import ./marks { Mark }
import ./plot { Drawing, Label, Stroke }
import ./ridges
import ./scale_bar { Length, LengthSource, ScaleBar }
import ./scene { Scene }
import ./search { NoProfile, Profile, Wall }
import ./section { Section }
import ./sheet { Sheet }
import ./spin { Vessel }

pub table Kind | title: Str {
  inner_wall   | "inner wall"
  outer_wall   | "outer wall"
  both_walls   | "inner and outer wall"
  outline      | "outline"
  rim_line     | "rim line"
  center_line  | "center line"
  scale_bar    | "scale bar"
  hatching     | "hatching"
  unknown      | "unknown"
}

// What was found on a sheet. `kinds` has an entry for each of its lines.
type Survey { kinds: List<Kind>, unclaimed: List<Mark>, wall: Wall, bar: ScaleBar? = none }

// A line that's been claimed is hidden from the searches that follow.
fn Survey.claim_lines(edit self, lines: [Size], kind: Kind) {
  claim every mark in @unclaimed { (old @unclaimed).has(mark) }
  claim if @kinds.has(:scale_bar) { kind == :scale_bar or (old @kinds).has(:scale_bar) }

  for line in lines { @kinds[line] = kind }
  @unclaimed.retain(mark => @kinds[mark.line] == :unknown)
}

fn Survey.claim_section(edit self, found: Section) {
  claim every mark in @unclaimed { (old @unclaimed).has(mark) }

  inner = Set.of(found.inner.filter_map(step => step.line))
  outer = Set.of(found.outer.filter_map(step => step.line))
  @claim_lines(inner.difference(outer).keys(), :inner_wall)
  @claim_lines(outer.difference(inner).keys(), :outer_wall)
  @claim_lines(inner.intersection(outer).keys(), :both_walls)
  @unclaimed.retain(mark => not found.paddle_marks.has(mark.line))
  @claim_lines(elevation.outline(@unclaimed, found), :outline)
  @claim_lines(elevation.rim_line(@unclaimed, found), :rim_line)
}

fn Survey.claim_wall(edit self, take all: List<Mark>) -> Wall {
  claim every mark in @unclaimed { (old @unclaimed).has(mark) }
  claim if @kinds.has(:scale_bar) { (old @kinds).has(:scale_bar) }
  claim if result is :found(profile) { profile.cut.is_joined() }
  claim if result is :found(profile) and marks.keeps_dashes(old @unclaimed, old all) {
    profile.cut.keeps_dashes_of(old all)
  }

  center = center_line.find(@unclaimed) else return :missing(:no_center_line)
  @claim_lines(center.lines, :center_line)
  var scene = Scene { all, unclaimed: replace(edit @unclaimed, []), center }
  wall = search.find_wall(edit scene)
  @unclaimed = scene.unclaimed
  if wall is :found(profile) { @claim_section(profile.cut) }
  wall
}

fn Survey.claim_bar(edit self, labels: [Label]) {
  claim if @bar is not none { @kinds.has(:scale_bar) }
  claim if scale_bar.lacks_ticks(old @unclaimed) { @kinds == old @kinds }

  pot = if @wall is :found(profile) { some(profile.cut.box()) } else { none }
  @bar = scale_bar.find(@unclaimed, labels, pot)
  if @bar is some(bar) { @claim_lines(bar.lines, :scale_bar) }
}

// Whether each step of the inner wall that counts as surviving is on a line with a solid line type.
spec fn survives_only_where_solid(cut: Section, paper: Sheet) -> Bool {
  every step in cut.inner {
    step.is_dashed
      or (step.line is some(line) and line < paper.lines.size and not paper.lines[line].is_dashed)
  }
}

fn Survey.new(paper: Sheet) -> Survey {
  claim if result.wall is :found(profile) { profile.cut.is_joined() }
  claim if result.wall is :found(profile) { survives_only_where_solid(profile.cut, paper) }
  claim result.kinds.size == paper.lines.size
  claim if result.bar is not none { result.kinds.has(:scale_bar) }
  claim if scale_bar.lacks_ticks(marks.of_lines(paper.lines)) { not result.kinds.has(:scale_bar) }

  all = marks.without_frame(marks.of_lines(paper.lines))
  var survey = Survey {
    kinds: List.filled(paper.lines.size, Kind.unknown),
    unclaimed: all,
    wall: :missing(:no_center_line),
  }

  survey.claim_lines(hatching.find(all).keys(), :hatching)
  survey.wall = survey.claim_wall(all)
  survey.claim_bar(paper.labels)
  survey
}

// Returns the kind of each stroke, in the file's order.
pub fn classify(drawing: Drawing) -> List<Kind> {
  claim result.size == drawing.strokes.size
  claim result.has(:scale_bar) == Survey(Sheet(drawing)).kinds.has(:scale_bar)
  claim result.has(:rim_line) == Survey(Sheet(drawing)).kinds.has(:rim_line)

  paper = Sheet(drawing)
  survey = Survey(paper)
  kinds = drawing.strokes.map(stroke => survey.kinds[paper.index_of(stroke)])
  prove every line in 0..paper.lines.size { kinds.has(survey.kinds[line]) }

  kinds
}

// `bar_width` plotter units stand for `length`.
pub data Ratio { bar_width: Int, length: Length, source: LengthSource }

pub type Scale = known(Ratio) | no_bar | no_length

// A length or a scale that the user gives overrides the bar's label, but can't stand in for the
// bar.
pub fn scale_of(bar: ScaleBar?, source: LengthSource) -> Scale {
  found = bar else return :no_bar
  length = match source {
    :label => found.labeled else return :no_length
    :bar_length(given) => given
    :scale(given) => scale_bar.length_at(given, found.width)
  }

  :known(Ratio { bar_width: found.width, length, source })
}

pub data Measurement { profile: Profile, vessel: Vessel, scale: Scale, has_rim_line: Bool }

pub fn Measurement.has_strokes_above_rim(self) -> Bool { @profile.headroom > touch }

pub type Outcome = measured(Measurement) | refused(NoProfile)

fn measure_sheet(paper: Sheet, source: LengthSource) -> Outcome {
  claim if result is :measured(measured) { measured.profile.cut.is_joined() }
  claim if result is :measured(measured) { measured.vessel.reports_dashes_of(measured.profile.cut) }
  claim if result is :measured(measured) { survives_only_where_solid(measured.profile.cut, paper) }
  claim if result is :measured(measured) and measured.scale is :known(_) {
    Survey(paper).kinds.has(:scale_bar)
  }

  claim if result is :measured(measured) {
    measured.has_rim_line == Survey(paper).kinds.has(:rim_line)
  }

  survey = Survey(paper)
  match survey.wall {
    :found(profile) => {
      vessel = spin.vessel_of(profile.cut)
      if not vessel.capacity.is_possible() or ridges.crosses_itself(profile.cut) {
        return :refused(:tangled)
      }

      if lid.is_lid(profile.cut) { return :refused(:lid) }
      scale = scale_of(survey.bar, source)
      :measured(Measurement { profile, vessel, scale, has_rim_line: survey.kinds.has(:rim_line) })
    }
    :missing(reason) => :refused(reason)
  }
}

pub fn measure(drawing: Drawing, source: LengthSource = :label) -> Outcome {
  // There are no real units unless some stroke is classified as the scale bar.
  claim if result is :measured(measured) and measured.scale is :known(_) {
    if classify(drawing) returns kinds { kinds.has(:scale_bar) }
  }

  claim if result is :measured(measured) {
    if classify(drawing) returns kinds { measured.has_rim_line == kinds.has(:rim_line) }
  }

  // Neither a dashed line type nor a gap ever counts as surviving.
  claim if result is :measured(measured) {
    survives_only_where_solid(measured.profile.cut, Sheet(drawing))
  }

  claim if result is :measured(measured) { measured.vessel.reports_dashes_of(measured.profile.cut) }

  // A wall that can't be joined isn't measured.
  claim if result is :measured(measured) { measured.profile.cut.is_joined() }

  measure_sheet(Sheet(drawing), source)
}

// Whether a pot is refused, or has no stroke that's classified as a scale bar.
pub spec fn lacks_own_bar(pot: Drawing) -> Bool {
  if measure(pot) returns outcome and classify(pot) returns kinds {
    outcome is :refused(_) or not kinds.has(:scale_bar)
  }
}

// Whether a pot can be measured, and has a bar beside it. The labels only tell whether a plain box
// is one.
pub fn has_own_bar(pot: Drawing, labels: [Label]) -> Bool {
  claim result or lacks_own_bar(pot)

  paper = Sheet(pot)
  if not marks.of_lines(paper.lines).any(scale_bar.is_low_with_tick) { return false }
  survey = Survey(paper)
  :found(profile) = survey.wall else return false
  has_bar = survey.kinds.has(:scale_bar)
    or scale_bar.is_any_beside(profile.cut.box(), survey.unclaimed, labels)
  has_bar and measure_sheet(paper, source: :label) is :measured(_)
}

pub proof fn redrawing_changes_no_measurement(
  redrawn: Drawing,
  original: Drawing,
  shuffled: [Stroke],
  source: LengthSource,
) {
  require sheet.is_redrawing(redrawn, original, shuffled)
  claim if measure(original, source) returns before {
    if measure(redrawn, source) returns after { identical(after, before) }
  }

  sheet.redrawing_gives_same_sheet(redrawn, original, shuffled)
}
