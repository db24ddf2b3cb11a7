// Why the smallest point is no larger than the median at any position.
part of sweep

proof fn smallest_is_at_most_median(sweep: Sweep, points: [Point], size: Pixels, at: Position) {
  require every point in points {
    size <= point.size() and sweep.is_at_most_median(point.size(), point.reading.at)
  }

  require every reading in sweep.readings {
    any point in points { point.reading.at == reading.at }
  }

  claim sweep.is_at_most_median(size, at)
}

proof fn count_smaller_at(readings: [Reading], at: Position, size: Pixels) {
  claim readings.filter(reading => reading.at == at).count(reading => reading.sample.size < size)
    == readings.count(reading => reading.at == at and reading.sample.size < size)
}
