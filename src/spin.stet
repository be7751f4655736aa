// Spins the inner wall around the center line. Everything here is in plotter units.
import math { pi }
import ./geometry
import ./network { Segment }
import ./section { Section }

// A range of heights.
pub data Band { low: Int, high: Int }

// A dashed run of the inner wall. Its heights are above the lowest point of the floor.
pub data Portion { heights: Band, length: F64 }

// What's held at a height counts as reconstructed if any of the inner wall is dashed there.
pub data Volume { surviving: F64, reconstructed: F64 }

pub fn Volume.total(self) -> F64 { @surviving + @reconstructed }

// Only a wall that crosses itself can take away more room than it encloses.
pub fn Volume.is_possible(self) -> Bool {
  @surviving >= 0.0 and @reconstructed >= 0.0 and @total() > 0.0
}

pub data Vessel {
  rim_width: Int,
  depth: Int,
  capacity: Volume,
  wall_length: F64,
  portions: List<Portion>,  // From the floor to the rim.
  is_rim_dashed: Bool,
  is_floor_dashed: Bool,
}

pub fn Vessel.is_depth_dashed(self) -> Bool { @is_rim_dashed or @is_floor_dashed }

fn heights_of(path: [Segment]) -> Band {
  require path.size > 0

  box = geometry.Box.around(network.points_of(path))
  Band { low: box.bottom, high: box.top }
}

// Returns sorted bands that cover the same heights, and don't overlap.
fn merged(bands: [Band]) -> List<Band> {
  var apart = List<Band>()
  for band in bands.sorted_by(band => band.low) {
    if edit apart.last() is some(last) and band.low <= last.high {
      last.high = max(last.high, band.high)
    } else {
      apart.push(band)
    }
  }

  apart
}

// The volume of the cone that a step sweeps within a band. It's negative for a step that goes down,
// which is how a raised floor or a hanging lip takes room away.
fn swept(cut: Section, step: Segment, band: Band) -> F64 {
  (start, end) = (step.from.y.clamp(band.low, band.high), step.to.y.clamp(band.low, band.high))
  if start == end { return 0.0 }
  slope = F64(cut.radius(step.to) - cut.radius(step.from)) / step.span().y
  a = F64(cut.radius(step.from)) + slope * F64(start - step.from.y)
  b = F64(cut.radius(step.from)) + slope * F64(end - step.from.y)
  pi * (a * a + a * b + b * b) * F64(end - start) / 3.0
}

fn held_by(cut: Section, step: Segment, dashed: [Band]) -> Volume {
  claim if step.is_dashed { result.surviving == 0.0 }

  whole = heights_of([step])
  if step.is_dashed {
    return Volume { surviving: 0.0, reconstructed: swept(cut, step, whole) }
  }

  var reconstructed = 0.0
  for band in dashed[dashed.partition_point(band => band.high <= whole.low)..] {
    if band.low >= whole.high { break }
    reconstructed += swept(cut, step, band)
  }

  Volume { surviving: swept(cut, step, whole) - reconstructed, reconstructed }
}

fn capacity_of(cut: Section, dashed: [Band]) -> Volume {
  claim if cut.inner.all(step => step.is_dashed) { result.surviving == 0.0 }

  var volume = Volume { surviving: 0.0, reconstructed: 0.0 }
  for step in cut.inner {
    held = held_by(cut, step, dashed)
    volume.reconstructed += held.reconstructed
    volume.surviving += held.surviving
  }

  volume
}

// Whether a portion takes in all of a step's heights.
spec fn Portion.covers(self, step: Segment, floor: Int) -> Bool {
  @heights.low + floor <= min(step.from.y, step.to.y)
    and max(step.from.y, step.to.y) <= @heights.high + floor
}

spec fn is_listed(step: Segment, portions: [Portion], floor: Int) -> Bool {
  any portion in portions { portion.covers(step, floor) }
}

// Returns a portion for each dashed run of a path.
fn portions_of(path: [Segment], floor: Int) -> List<Portion> {
  claim every step in path {
    if step.is_dashed { is_listed(step, result, floor) }
  }

  var portions = List<Portion>(), open: Portion? = none
  for step in path {
    if step.is_dashed {
      (low, high) = (min(step.from.y, step.to.y) - floor, max(step.from.y, step.to.y) - floor)
      run = open else Portion { heights: Band { low, high }, length: 0.0 }
      open = Portion {
        heights: Band { low: min(run.heights.low, low), high: max(run.heights.high, high) },
        length: run.length + step.span().length(),
      }
    } else if open.take() is some(run) {
      portions.push(run)
    }
  }

  if open is some(run) { portions.push(run) }
  portions
}

// Whether the figures own up to each dashed step of the wall.
pub spec fn Vessel.reports_dashes_of(self, cut: Section) -> Bool {
  rim = cut.inner[cut.inner.size - 1]
  (every step in cut.inner {
    if step.is_dashed { is_listed(step, @portions, rim.to.y - @depth) }
  })
    and @is_rim_dashed == rim.is_dashed
    and (@capacity.surviving == 0.0 or not cut.inner.all(step => step.is_dashed))
}

pub fn vessel_of(cut: Section) -> Vessel {
  claim result.reports_dashes_of(cut)

  floor = heights_of(cut.inner).low
  portions = portions_of(cut.inner, floor)
  dashed =
    portions.map(run => Band { low: run.heights.low + floor, high: run.heights.high + floor })
  Vessel {
    rim_width: 2 * cut.radius(cut.rim()),
    depth: cut.rim().y - floor,
    capacity: capacity_of(cut, merged(dashed)),
    wall_length: network.length(cut.inner),
    is_rim_dashed: cut.inner[cut.inner.size - 1].is_dashed,
    is_floor_dashed: portions.any(run => run.heights.low == 0),
    portions,
  }
}
