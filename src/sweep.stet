// One sweep through focus. It brackets the smallest size, repeats the doubtful points and fits the
// slopes. It keeps no state, so an exposure that was spoiled is simply asked for again.
part proofs/sweep

import ./curve { Fit, Sample, Slope, min_points_per_slope }
import ./setup { Setup }
import ./units { Percent, Pixels, Position, Steps }

// A valid exposure, and the position that the motor was at.
pub data Reading { at: Position, sample: Sample }

// What has been tried so far. `spoiled` has the position of each flawed exposure since the first
// reading, which is where a sweep begins.
pub data Sweep { setup: Setup, readings: List<Reading>, spoiled: List<Position> }

// `suspect_hot_pixels` asks for a repeat of a smallest point that may not have been stars at all.
pub type Advice =
  | bracket(Position)
  | repeat(Position)
  | suspect_hot_pixels(smallest: Position, neighbor: Position)
  | fitted(fit: Fit, smallest: Reading)
  | out_of_travel

// One more than a fit needs, so that a point can be left out.
const points_per_slope = 4

// Near focus the curve is rounded, so a point is on a slope only if it's this much above the
// smallest.
const slope_threshold_percent = 30

// After this many flawed exposures at one position, stars may just be too blurred to find there.
pub const tries_before_moving_on = 3

// Goes through README.md's steps Bracket, Repeat and Fit, and stops at the first that has more to
// measure. Each check relies on those above it.
pub fn Sweep.advice(self) -> Advice {
  require not @readings.is_empty()
  claim if result is :bracket(at) { @setup.focuser.can_reach(at) }
  claim if result is :repeat(at) { @readings.any(reading => reading.at == at) }
  claim if result is :suspect_hot_pixels(at, neighbor) {
    @readings.any(reading => reading.at == at) and @readings.any(reading => reading.at == neighbor)
  }

  claim if result is :fitted(_, smallest) { @readings.has(smallest) }
  claim if result is :fitted(_, smallest) {
    every at: Position { @is_at_most_median(smallest.sample.size, at) }
  }

  // Until every point has a size, there's no telling which is the smallest.
  points = @points()
  if points.first_where(point => point.needs_third_reading) is some(disputed) {
    return :repeat(disputed.reading.at)
  }

  valley = @valley(points)
  smallest = valley.smallest.reading
  prove every at: Position { @is_at_most_median(smallest.sample.size, at) } by {
    smallest_is_at_most_median(self, points, smallest.sample.size, at)
  }

  // Bracket.
  if valley.neighbor_of_hot_pixels() is some(neighbor) {
    return :suspect_hot_pixels(smallest.at, neighbor)
  }

  if valley.next_to_bracket() is some(at) { return :bracket(at) }

  // Repeat the smallest point. Everything else is judged by it, so one reading isn't enough.
  if not valley.smallest.is_repeated { return :repeat(smallest.at) }
  if not valley.has_both_slopes() { return :out_of_travel }

  // Fit, and repeat any point that the fit can't rely on yet.
  fit = curve.fit(valley.lower.samples(), valley.upper.samples(), @setup.tolerance_percent)
  if valley.repeat_for_off_line_point(fit) is some(at) { return :repeat(at) }
  if valley.repeat_for_short_slope() is some(at) { return :repeat(at) }
  if valley.repeat_for_slip() is some(at) { return :repeat(at) }
  :fitted(fit, smallest)
}

// No more than half of the readings at a position are smaller than `size`.
pub spec fn Sweep.is_at_most_median(self, size: Pixels, at: Position) -> Bool {
  2 * @readings.count(reading => reading.at == at and reading.sample.size < size)
    <= @readings.count(reading => reading.at == at)
}

// The smallest point, and what has been measured on each side of it.
data Valley { smallest: Point, lower: Flank, upper: Flank }

fn Sweep.valley(self, points: [Point]) -> Valley {
  claim points.has(result.smallest) and points.all(point => result.smallest.size() <= point.size())
  claim result.lower.is_made_of(points) and result.upper.is_made_of(points)
  claim if result.lower.next is some(at) { @setup.focuser.can_reach(at) }
  claim if result.upper.next is some(at) { @setup.focuser.can_reach(at) }

  bottom = points.find_min_by(point => point.size()) else panic("there's a reading")
  smallest = points[bottom]
  Valley {
    smallest,
    lower: @flank(smallest, points[..bottom].reversed(), -@setup.step),
    upper: @flank(smallest, points[bottom + 1..], @setup.step),
  }
}

// Hot pixels mustn't keep the sweep looking for a slope where there are no stars. So once it has
// nowhere better to go, it suspects a smallest point that's too small for a neighbor.
fn Valley.neighbor_of_hot_pixels(self) -> Position? {
  if @smallest.is_repeated or @lower.can_go_on_freely() or @upper.can_go_on_freely() { return none }
  @lower.too_steep_from else @upper.too_steep_from
}

// A place that keeps spoiling exposures waits until last. Otherwise, going to the flank with fewer
// points follows the curve downhill.
fn Valley.next_to_bracket(self) -> Position? {
  unfinished = [@lower, @upper].filter(flank => flank.next is not none)
  unfinished.min_by(flank => (flank.keeps_spoiling_exposures, flank.point_count))?.next
}

fn Valley.has_both_slopes(self) -> Bool {
  min(@lower.slope.size, @upper.slope.size) >= min_points_per_slope
}

fn Valley.repeat_for_off_line_point(self, fit: Fit) -> Position? {
  @lower.repeat_for_off_line_point(fit.lower) else @upper.repeat_for_off_line_point(fit.upper)
}

fn Valley.repeat_for_short_slope(self) -> Position? {
  @lower.repeat_for_short_slope() else @upper.repeat_for_short_slope()
}

// If the focus slipped between the two slopes, they can make a clean V around a place that was
// never in focus. So the earlier one has to show, by its innermost point, that it's still there.
fn Valley.repeat_for_slip(self) -> Position? {
  if @lower.was_finished_before(@upper) { return @lower.slope[0].reading.at }
  if @upper.was_finished_before(@lower) { return @upper.slope[0].reading.at }
  none
}

// What has been measured on one side of the smallest point.
data Flank {
  point_count: Size,
  slope: List<Point>,              // The points that a line is fitted to, innermost first.
  next: Position?,                 // This is none if there's no more to measure.
  keeps_spoiling_exposures: Bool,  // This is about the place beyond the outermost point.
  too_steep_from: Position?,       // The innermost point, if stars can't drop so fast from there.
}

spec fn Flank.is_made_of(self, points: [Point]) -> Bool {
  (every point in @slope { points.has(point) })
    and (if @too_steep_from is some(at) { points.any(point => point.reading.at == at) })
}

// `outward` has the flank's points, starting from the one beside the smallest.
fn Sweep.flank(self, smallest: Point, outward: [Point], stride: Int) -> Flank {
  claim if result.next is some(at) { @setup.focuser.can_reach(at) }
  claim result.is_made_of(outward)

  larger =
    outward.filter(point => not is_within(point.size(), smallest.size(), slope_threshold_percent))
  slope = copy larger.first_items(points_per_slope)
  beyond = (outward.last() else smallest).reading.at + stride
  keeps_spoiling_exposures = @spoiled.count(at => at == beyond) >= tries_before_moving_on
  wanted = if keeps_spoiling_exposures { min_points_per_slope } else { points_per_slope }
  goes_on = slope.size < wanted and @setup.focuser.can_reach(beyond)
  is_too_steep = drops_too_steeply(smallest, outward, @setup.tolerance_percent)
  Flank {
    point_count: outward.size,
    slope,
    next: if goes_on { some(beyond) } else { none },
    keeps_spoiling_exposures,
    too_steep_from: if is_too_steep { some(outward[0].reading.at) } else { none },
  }
}

// Stars shrink ever more slowly toward focus, so they never fall below the line through the two
// points before.
fn drops_too_steeply(smallest: Point, outward: [Point], tolerance: Percent) -> Bool {
  [near, far, ..] = outward else return false
  on_line = near.size() * 2 - far.size()
  not is_within(on_line, smallest.size(), tolerance)
}

fn Flank.can_go_on_freely(self) -> Bool { @next is not none and not @keeps_spoiling_exposures }

fn Flank.samples(self) -> List<Sample> { @slope.map(point => point.reading.sample) }

// A point that's off the line is repeated first. If it holds up, the line may be what's wrong, as
// when two gusts have tilted it, so the others are repeated too.
fn Flank.repeat_for_off_line_point(self, line: Slope) -> Position? {
  claim if result is some(at) { @slope.any(point => point.reading.at == at) }

  if line.off_line.is_empty() { return none }
  for number in line.off_line + line.on_line {
    point = @slope.first_where(each => each.reading.sample.exposure == number)
      else panic("a line is fitted to its slope's points")
    if not point.is_repeated { return point.reading.at }
  }

  none
}

// A short slope has no point to spare, so a line can be bent through one that's out of date. Once
// any of its points has been contradicted, each of them has to be measured twice.
fn Flank.repeat_for_short_slope(self) -> Position? {
  claim if result is some(at) { @slope.any(point => point.reading.at == at) }

  is_short = @slope.size < points_per_slope
  if not (is_short and @slope.any(point => point.was_contradicted)) { return none }
  @slope.first_where(point => not point.is_repeated)?.reading.at
}

fn Flank.seen_in(self) -> List<Int> { @slope.flat_map(point => point.seen_in) }

fn Flank.was_finished_before(self, other: Flank) -> Bool {
  @seen_in().max() is some(last) and other.seen_in().all(number => last < number)
}

// A position, with the reading that stands for all that were made there. `seen_in` has the
// numbers of the exposures that agree with that reading, including its own.
data Point {
  reading: Reading,
  seen_in: List<Int>,
  is_repeated: Bool,
  needs_third_reading: Bool,
  was_contradicted: Bool,
}

fn Point.size(self) -> Pixels { @reading.sample.size }

// If two readings disagree, a third decides.
fn Point.new(readings: [Reading], setup: Setup) -> Point {
  claim readings.has(result.reading)
  claim 2 * readings.count(reading => reading.sample.size < result.size()) <= readings.size

  middle = middle_of(readings)
  agreeing = readings.filter(reading => reading.agrees_with(middle, setup.tolerance_percent))
  Point {
    reading: middle,
    seen_in: agreeing.map(reading => reading.sample.exposure),
    is_repeated: readings.size > 1,
    needs_third_reading: readings.size == 2 and agreeing.size < 2,
    was_contradicted: readings.any(
      reading => not agreeing.has(reading) and not reading.has_drifted_from(middle, setup.step)
    ),
  }
}

// Points are a step apart. So once the temperature has moved the focus by half a step between two
// readings, one is as near to the next point's place on the curve, and their sizes needn't agree.
fn Reading.has_drifted_from(self, other: Reading, step: Steps) -> Bool {
  2 * (@sample.position - other.sample.position).abs() >= step
}

// Of two readings, this is the larger.
fn middle_of(readings: [Reading]) -> Reading {
  claim readings.has(result)
  claim 2 * readings.count(reading => reading.sample.size < result.sample.size) <= readings.size

  by_size = readings.sorted_by(reading => reading.sample.size)
  by_size[by_size.size / 2]
}

fn Reading.agrees_with(self, other: Reading, tolerance: Percent) -> Bool {
  is_within(@sample.size, other.sample.size, tolerance)
    and is_within(other.sample.size, @sample.size, tolerance)
}

// Whether `size` is no more than `percent` above `base`.
pub fn is_within(size: Pixels, base: Pixels, percent: Int) -> Bool {
  size * 100 <= base * (100 + percent)
}

// Returns the points in order of position.
fn Sweep.points(self) -> List<Point> {
  claim every point in result { @readings.has(point.reading) }
  claim every point in result { @is_at_most_median(point.size(), point.reading.at) }

  claim every reading in @readings {
    any point in result { point.reading.at == reading.at }
  }

  var positions = @readings.map(reading => reading.at).sorted()
  positions.dedup()
  positions.map(at => @point_at(at))
}

fn Sweep.point_at(self, at: Position) -> Point {
  claim @readings.has(result.reading) and result.reading.at == at
  claim @is_at_most_median(result.size(), at)

  point = Point(@readings.filter(reading => reading.at == at), @setup)
  proof count_smaller_at(@readings, at, point.size())
  point
}
