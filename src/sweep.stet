// One sweep through focus. It brackets the smallest size, repeats the doubtful points and fits the
// slopes. It keeps no state, so an exposure that was spoiled is simply asked for again.
part proofs/sweep

import ./curve { Fit, Sample, Slope, min_points_per_slope }
import ./setup { Setup }
import ./units { Percent, Pixels, Position }

// A valid exposure, and the position that the motor was at.
pub data Reading { at: Position, sample: Sample }

// What has been tried so far. `spoiled` has the position of each flawed exposure since the first
// reading, which is where a sweep begins.
pub data Sweep { setup: Setup, readings: List<Reading>, spoiled: List<Position> }

// `doubt` asks for a repeat of a smallest point that may not have been stars at all.
pub type Advice =
  | bracket(Position)
  | repeat(Position)
  | doubt(smallest: Position, neighbor: Position)
  | fitted(fit: Fit, smallest: Reading)
  | out_of_travel

// One more than a fit needs, so that a point can be left out.
const points_per_slope = 4

// Near focus the curve is rounded, so a point is on a slope only if it's this much above the
// smallest.
const slope_threshold_percent = 30

// After this many flawed exposures at one position, stars may just be too blurred to find there.
pub const tries_before_moving_on = 3

pub fn Sweep.advice(self) -> Advice {
  require not @readings.is_empty()
  claim if result is :bracket(at) { @setup.focuser.can_reach(at) }
  claim if result is :repeat(at) { @readings.any(reading => reading.at == at) }
  claim if result is :doubt(at, neighbor) {
    @readings.any(reading => reading.at == at) and @readings.any(reading => reading.at == neighbor)
  }

  claim if result is :fitted(_, smallest) { @readings.has(smallest) }
  claim if result is :fitted(_, smallest) {
    every at: Position { @is_at_most_median(smallest.sample.size, at) }
  }

  points = @points()
  if points.first_where(point => point.is_disputed) is some(disputed) {
    return :repeat(disputed.reading.at)
  }

  bottom = points.find_min_by(point => point.size()) else panic("there's a reading")
  smallest = points[bottom]
  prove every at: Position { @is_at_most_median(smallest.size(), at) } by {
    smallest_is_at_most_median(self, points, smallest.size(), at)
  }

  lower = @side(smallest, points[..bottom].reversed(), -@setup.step)
  upper = @side(smallest, points[bottom + 1..], @setup.step)
  prove every point in lower.slope { @readings.has(point.reading) }
  prove every point in upper.slope { @readings.has(point.reading) }

  unfinished = [lower, upper].filter(side => side.next is not none)

  // Hot pixels mustn't keep the sweep looking for a slope where there are no stars.
  if unfinished.all(side => side.is_troubled)
      and not smallest.is_repeated
      and (lower.brink else upper.brink) is some(neighbor) {
    return :doubt(smallest: smallest.reading.at, neighbor: neighbor)
  }

  // Going to the shorter side follows the curve downhill.
  if unfinished.min_by(side => (side.is_troubled, side.length))?.next is some(next) {
    return :bracket(next)
  }

  // Everything else is judged by the smallest size, so one reading of it isn't enough.
  if not smallest.is_repeated { return :repeat(smallest.reading.at) }
  if min(lower.slope.size, upper.slope.size) < min_points_per_slope { return :out_of_travel }

  fit = curve.fit(lower.samples(), upper.samples(), @setup.tolerance_percent)
  for number in doubtful(fit.lower) + doubtful(fit.upper) {
    point = points.first_where(each => each.reading.sample.exposure == number)
      else panic("a slope is made of points")
    if not point.is_repeated { return :repeat(point.reading.at) }
  }

  if (lower.unchecked() else upper.unchecked()) is some(at) { return :repeat(at) }

  // If the focus slipped between the two slopes, they can make a clean V around a place that was
  // never in focus. So the earlier one has to show that it's still there.
  if lower.was_finished_before(upper) { return :repeat(lower.slope[0].reading.at) }
  if upper.was_finished_before(lower) { return :repeat(upper.slope[0].reading.at) }

  :fitted(fit, smallest.reading)
}

// No more than half of the readings at a position are smaller than `size`.
pub spec fn Sweep.is_at_most_median(self, size: Pixels, at: Position) -> Bool {
  2 * @readings.count(reading => reading.at == at and reading.sample.size < size)
    <= @readings.count(reading => reading.at == at)
}

// A point that's off the line is doubted first. If it holds up, the line may be what's wrong, as
// when two gusts have tilted it, so the others are doubted too.
fn doubtful(slope: Slope) -> List<Int> {
  if slope.off_line.is_empty() { [] } else { slope.off_line + slope.on_line }
}

// A position, with the reading that stands for all that were made there. `seen_in` has the
// numbers of the exposures that agree with that reading, including its own. It `has_changed` if
// another reading disagrees, and cooling since then doesn't explain it.
data Point {
  reading: Reading,
  seen_in: List<Int>,
  is_repeated: Bool,
  is_disputed: Bool,
  has_changed: Bool,
}

fn Point.size(self) -> Pixels { @reading.sample.size }

// If two readings disagree, a third decides.
fn Point.new(readings: [Reading], setup: Setup) -> Point {
  claim readings.has(result.reading)
  claim 2 * readings.count(reading => reading.sample.size < result.size()) <= readings.size

  middle = middle_of(readings)
  agreeing = readings.filter(reading => reading.agrees_with(middle, setup.tolerance_percent))
  Point {
    reading: middle,
    seen_in: agreeing.map(reading => reading.sample.exposure),
    is_repeated: readings.size > 1,
    is_disputed: readings.size == 2 and agreeing.size < 2,
    has_changed: readings.any(reading => {
      drift = (reading.sample.position - middle.sample.position).abs()
      not agreeing.has(reading) and 2 * drift < setup.step
    }),
  }
}

// Of two readings, this is the larger.
fn middle_of(readings: [Reading]) -> Reading {
  claim readings.has(result)
  claim 2 * readings.count(reading => reading.sample.size < result.sample.size) <= readings.size

  by_size = readings.sorted_by(reading => reading.sample.size)
  by_size[by_size.size / 2]
}

fn Reading.agrees_with(self, other: Reading, tolerance: Percent) -> Bool {
  is_within(@sample.size, other.sample.size, tolerance)
    and is_within(other.sample.size, @sample.size, tolerance)
}

// Whether `size` is no more than `percent` above `base`.
pub fn is_within(size: Pixels, base: Pixels, percent: Int) -> Bool {
  size * 100 <= base * (100 + percent)
}

// Returns the points in order of position.
fn Sweep.points(self) -> List<Point> {
  claim every point in result { @readings.has(point.reading) }
  claim every point in result { @is_at_most_median(point.size(), point.reading.at) }

  claim every reading in @readings {
    any point in result { point.reading.at == reading.at }
  }

  var positions = @readings.map(reading => reading.at).sorted()
  positions.dedup()
  positions.map(at => @point_at(at))
}

fn Sweep.point_at(self, at: Position) -> Point {
  claim @readings.has(result.reading) and result.reading.at == at
  claim @is_at_most_median(result.size(), at)

  point = Point(@readings.filter(reading => reading.at == at), @setup)
  proof count_smaller_at(@readings, at, point.size())
  point
}

// The points on one side of the smallest. `next` is none if there's no more to measure there.
// `brink` is the one beside the smallest, if the drop from it is too steep for stars.
data Side { length: Size, slope: List<Point>, next: Position?, is_troubled: Bool, brink: Position? }

fn Side.samples(self) -> List<Sample> { @slope.map(point => point.reading.sample) }

// A short slope has no point to spare, so a line can be bent through one that's out of date. Once
// any of its points has changed, this returns each that has only been measured once.
fn Side.unchecked(self) -> Position? {
  claim if result is some(at) { @slope.any(point => point.reading.at == at) }

  if @slope.size >= points_per_slope or not @slope.any(point => point.has_changed) { return none }
  @slope.first_where(point => not point.is_repeated)?.reading.at
}

fn Side.seen_in(self) -> List<Int> { @slope.flat_map(point => point.seen_in) }

fn Side.was_finished_before(self, other: Side) -> Bool {
  @seen_in().max() is some(last) and other.seen_in().all(number => last < number)
}

// `outward` has the side's points, starting from the one beside the smallest.
fn Sweep.side(self, smallest: Point, outward: [Point], stride: Int) -> Side {
  claim if result.next is some(at) { @setup.focuser.can_reach(at) }
  claim every point in result.slope { outward.has(point) }

  larger =
    outward.filter(point => not is_within(point.size(), smallest.size(), slope_threshold_percent))
  slope = copy larger.first_items(points_per_slope)
  beyond = (outward.last() else smallest).reading.at + stride
  is_troubled = @spoiled.count(at => at == beyond) >= tries_before_moving_on
  wanted = if is_troubled { min_points_per_slope } else { points_per_slope }
  goes_on = slope.size < wanted and @setup.focuser.can_reach(beyond)
  Side {
    length: outward.size,
    slope,
    next: if goes_on { some(beyond) } else { none },
    is_troubled,
    brink: brink(smallest, outward, @setup.tolerance_percent),
  }
}

// Stars shrink ever more slowly toward focus, so they never fall below the line through the two
// points before.
fn brink(smallest: Point, outward: [Point], tolerance: Percent) -> Position? {
  [near, far, ..] = outward else return none
  on_line = near.size() * 2 - far.size()
  if is_within(on_line, smallest.size(), tolerance) { none } else { near.reading.at }
}
