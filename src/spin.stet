// Spins the inner wall around the center line. Everything here is in plotter units.
import math { pi }
import ./geometry
import ./network { Segment }
import ./section { Section }

// A range of heights.
pub data Band { low: Int, high: Int }

// A dashed run of the inner wall. Its heights are above the lowest point of the floor.
pub data Portion { heights: Band, length: F64 }

// What's held at a height counts as reconstructed if any of the inner wall is dashed there.
pub data Volume { surviving: F64, reconstructed: F64 }

pub fn Volume.total(self) -> F64 { @surviving + @reconstructed }

// Only a wall that crosses itself can take away more room than it encloses.
pub fn Volume.is_possible(self) -> Bool {
  @surviving >= 0.0 and @reconstructed >= 0.0 and @total() > 0.0
}

pub data Vessel {
  rim_width: Int,
  depth: Int,
  capacity: Volume,
  wall_length: F64,
  portions: List<Portion>,  // From the floor to the rim.
  is_rim_dashed: Bool,
  is_floor_dashed: Bool,
}

fn heights_of(path: [Segment]) -> Band {
  require path.size > 0

  box = geometry.Box.around([path[0].from] + path.map(step => step.to))
  Band { low: box.bottom, high: box.top }
}

// Returns sorted bands that cover the same heights, and don't overlap.
fn merged(bands: [Band]) -> List<Band> {
  var apart = List<Band>()
  for band in bands.sorted_by(band => band.low) {
    if edit apart.last() is some(last) and band.low <= last.high {
      last.high = max(last.high, band.high)
    } else {
      apart.push(band)
    }
  }

  apart
}

// The volume of the cone that a step sweeps within a band. It's negative for a step that goes down,
// which is how a raised floor or a hanging lip takes room away.
fn swept(cut: Section, step: Segment, band: Band) -> F64 {
  (start, end) = (step.from.y.clamp(band.low, band.high), step.to.y.clamp(band.low, band.high))
  if start == end { return 0.0 }
  slope = F64(cut.radius(step.to) - cut.radius(step.from)) / step.span().y
  a = F64(cut.radius(step.from)) + slope * F64(start - step.from.y)
  b = F64(cut.radius(step.from)) + slope * F64(end - step.from.y)
  pi * (a * a + a * b + b * b) * F64(end - start) / 3.0
}

fn capacity_of(cut: Section, dashed: [Band]) -> Volume {
  var volume = Volume { surviving: 0.0, reconstructed: 0.0 }
  for step in cut.inner {
    whole = heights_of([step])
    var reconstructed = 0.0
    for band in dashed[dashed.partition_point(band => band.high <= whole.low)..] {
      if band.low >= whole.high { break }
      reconstructed += swept(cut, step, band)
    }

    volume.reconstructed += reconstructed
    volume.surviving += swept(cut, step, whole) - reconstructed
  }

  volume
}

pub fn vessel_of(cut: Section) -> Vessel {
  floor = heights_of(cut.inner).low
  dashed = cut.inner.chunks_by(step => step.is_dashed).filter(run => run[0].is_dashed)
  Vessel {
    rim_width: 2 * cut.radius(cut.rim()),
    depth: cut.rim().y - floor,
    capacity: capacity_of(cut, merged(dashed.map(heights_of))),
    wall_length: network.length(cut.inner),
    portions: dashed.map(run => {
      band = heights_of(run)
      Portion {
        heights: Band { low: band.low - floor, high: band.high - floor },
        length: network.length(run),
      }
    }),
    is_rim_dashed: cut.inner[cut.inner.size - 1].is_dashed,
    is_floor_dashed: dashed.any(run => heights_of(run).low == floor),
  }
}
