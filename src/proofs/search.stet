// Why stars that are within the tolerance of the smallest point hold up at every point.
part of search

proof fn sharp_stars_hold_up(
  exposures: [Exposure],
  number: SweepNumber,
  at: Position,
  size: Pixels,
  smallest: Pixels,
  tolerance: Percent,
) {
  require is_at_most_median(exposures, number, at, smallest)
    and not exceeds(size, smallest, tolerance)
  claim holds_up_at(exposures, number, at, size, tolerance)

  prove every other in exposures {
    if exceeds(size, other.measured.size, tolerance) { other.measured.size < smallest }
  }
}
