fn flaw_of(
  star_sizes: StarSizes,
  position: Position = 500,
  temperature: SentCelsius = 10.0,
) -> Flaw? {
  expected = Expected { position: 500, temperature: 10, min_stars: 3 }
  Report { position, temperature, star_sizes }.measurement().flaw(expected)
}

test "a hot pixel and a galaxy don't change the size" {
  report = Report {
    position: 500,
    temperature: -3.14159,
    star_sizes: [0.5, 3.1, 3.2004, 3.3, 40.0],
  }

  expect report.measurement()
    == Measurement { position: 500, temperature: -3.14, stars: 5, size: 3.2, spread: 0.1 }
}

test "cloud leaves too few stars" {
  expect flaw_of([]) == :too_few_stars
  expect flaw_of([3.0, 3.0]) == :too_few_stars
  expect flaw_of([3.0, 3.0, 3.0]) is none
}

test "sizes may spread by a quarter" {
  expect flaw_of([3.0, 4.0, 5.0]) is none
  expect flaw_of([2.999, 4.0, 5.001]) == :scattered_sizes
}

expect flaw_of([3.0, 3.0, 3.0], position: 499) == :wrong_position

test "the temperature may change by 5 degrees" {
  expect flaw_of([3.0, 3.0, 3.0], temperature: 5.0) is none
  expect flaw_of([3.0, 3.0, 3.0], temperature: 4.99) == :temperature_jump
  expect flaw_of([], position: 499, temperature: 85.0) == :temperature_jump
}

test "any report can be measured" (report: Report) {
  measured = report.measurement()
  expect measured.stars == report.star_sizes.size and (measured.size > 0) == (measured.stars > 0)
}
