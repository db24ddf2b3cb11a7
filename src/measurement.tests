fn flaw_of(
  star_sizes: StarSizes,
  position: Position = 500,
  temperature: SentCelsius = 10.0,
) -> Flaw? {
  expected = Expected { position: 500, temperature: 10, min_stars: 3 }
  Report { position, temperature, star_sizes }.measurement().flaw(expected)
}

test "a hot pixel and a galaxy don't change the size" {
  report = Report {
    position: 500,
    temperature: -3.14159,
    star_sizes: [0.5, 3.1, 3.2004, 3.3, 40.0],
  }

  expect report.measurement()
    == Measurement { position: 500, temperature: -3.14, stars: 5, size: 3.2, spread: 0.1 }
}

test "cloud leaves too few stars" {
  expect flaw_of([]) == :too_few_stars
  expect flaw_of([3.0, 3.0]) == :too_few_stars
  expect flaw_of([3.0, 3.0, 3.0]) is none
}

test "sizes may spread by a quarter" {
  expect flaw_of([3.0, 4.0, 5.0]) is none
  expect flaw_of([2.999, 4.0, 5.001]) == :scattered_sizes
}

expect flaw_of([3.0, 3.0, 3.0], position: 499) == :wrong_position

test "the temperature may change by 5 degrees" {
  expect flaw_of([3.0, 3.0, 3.0], temperature: 5.0) is none
  expect flaw_of([3.0, 3.0, 3.0], temperature: 4.99) == :temperature_jump
  expect flaw_of([], position: 499, temperature: 85.0) == :temperature_jump
}

test "any report can be measured" (report: Report) {
  measured = report.measurement()
  expect measured.stars == report.star_sizes.size and (measured.size > 0) == (measured.stars > 0)
}

// Whether half of the values are on each side of `middle`, which may have been rounded by one.
fn is_middle(middle: Int, values: [Int]) -> Bool {
  2 * values.count(value => value < middle - 1) <= values.size
    and 2 * values.count(value => value > middle + 1) <= values.size
}

test "the size and the spread are medians, in any order of stars" (drawn: List<u16>) {
  thousandths = drawn.map(size => Int(size) + 1)
  star_sizes: StarSizes = thousandths.map(size => SentSize(F64(size) / 1000.0))
  measured = Report { position: 0, temperature: 0.0, star_sizes }.measurement()
  expect is_middle(measured.size.units, thousandths)
  expect is_middle(
    measured.spread.units,
    thousandths.map(size => (size - measured.size.units).abs()),
  )
}
