// Fits a straight line to each slope of the V that star sizes make around focus, and finds where
// the two cross.
import json { Json }
import ./statistics { median }
import ./units { Percent, Pixels }

// A star size, and the number of the exposure that it came from. `position` has been corrected to
// the temperature of the fit, so it may lie outside the travel.
pub data Sample { exposure: Int, position: Int, size: Pixels }

pub data Spot is Json { position: Int, size: Pixels }

// A fitted line, by its two ends, and the numbers of the exposures that lie on it and off it.
pub data Slope is Json { from: Spot, to: Spot, on_line: List<Int>, off_line: List<Int> }

// `crossing` is none unless the slopes make a V.
pub data Fit { lower: Slope, upper: Slope, crossing: Int? }
pub Fit is Json { writes_null = true }

// Any two points lie on a line, so it takes a third to show that it's right.
pub const min_points_per_slope = 3

// `lower` and `upper` are the samples on either side of the smallest size.
pub fn fit(lower: [Sample], upper: [Sample], tolerance: Percent) -> Fit {
  require not lower.is_empty() and not upper.is_empty()

  (falling, rising) = (Side(lower, tolerance), Side(upper, tolerance))
  Fit { lower: falling.slope(), upper: rising.slope(), crossing: crossing(falling, rising) }
}

fn crossing(lower: Side, upper: Side) -> Int? {
  if min(lower.on_line.size, upper.on_line.size) < min_points_per_slope { return none }
  if not (lower.line.gradient < 0.0 < upper.line.gradient) { return none }

  // The lines have to cross in the gap between the two sides' points.
  from = try lower.on_line.map(sample => sample.position).max()
  to = try upper.on_line.map(sample => sample.position).min()
  height = lower.line.size_at(from) - upper.line.size_at(from)
  distance = try (height / (upper.line.gradient - lower.line.gradient)).round().to_int()
  if 0 < distance < to - from { from + distance } else { none }
}

data Side { line: Line, first: Int, last: Int, on_line: List<Sample>, off_line: List<Sample> }

// The tolerance is a share of the side's typical size, and not of each point's own. The curve
// flattens toward focus, so its smallest points are always a little above the line.
fn Side.new(samples: [Sample], tolerance: Percent) -> Side {
  line = Line.through(samples)
  allowed = median(samples.map(sample => F64(sample.size))) * F64(tolerance) / 100.0
  positions = samples.map(sample => sample.position).sorted()
  Side {
    line,
    first: positions[0],
    last: positions[positions.size - 1],
    on_line: samples.filter(sample => line.distance_to(sample) <= allowed),
    off_line: samples.filter(sample => line.distance_to(sample) > allowed),
  }
}

fn Side.slope(self) -> Slope {
  Slope {
    from: @line.spot_at(@first),
    to: @line.spot_at(@last),
    on_line: @on_line.map(sample => sample.exposure),
    off_line: @off_line.map(sample => sample.exposure),
  }
}

data Line { origin: Int, size_at_origin: F64, gradient: F64 }

// This is Siegel's repeated median. Unlike least squares, or the plain median of all gradients, it
// isn't pulled toward one wrong point out of four.
fn Line.through(samples: [Sample]) -> Line {
  gradients = samples.filter_map(sample => median_gradient(sample, samples))
  gradient = if gradients.is_empty() { 0.0 } else { median(gradients) }
  origin = samples[0].position
  sizes = samples.map(sample => F64(sample.size) - gradient * F64(sample.position - origin))
  Line { origin, size_at_origin: median(sizes), gradient }
}

// Returns none if all of the samples are at one position, as a correction could make them.
fn median_gradient(from: Sample, samples: [Sample]) -> F64? {
  others = samples.filter(to => to.position != from.position)
  if others.is_empty() { return none }
  median(others.map(to => F64(to.size - from.size) / F64(to.position - from.position)))
}

fn Line.size_at(self, position: Int) -> F64 {
  @size_at_origin + @gradient * F64(position - @origin)
}

fn Line.spot_at(self, position: Int) -> Spot {
  Spot { position, size: units.to_pixels(@size_at(position)) }
}

fn Line.distance_to(self, sample: Sample) -> F64 {
  (F64(sample.size) - @size_at(sample.position)).abs()
}
