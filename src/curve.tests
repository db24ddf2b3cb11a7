// Makes samples 100 steps apart, whose exposure numbers are their positions in hundreds.
fn samples(first: Int, sizes: [Pixels]) -> List<Sample> {
  List.filled_by(sizes.size, i => Sample {
    exposure: first + i,
    position: (first + i) * 100,
    size: sizes[i],
  })
}

test "two slopes cross at the best focus" {
  found = fit(samples(1, [10, 8, 6, 4]), samples(6, [3, 5, 7, 9]), 10)
  expect found.crossing == 525
  expect found.lower == Slope {
    from: Spot { position: 100, size: 10 },
    to: Spot { position: 400, size: 4 },
    on_line: [1, 2, 3, 4],
    off_line: [],
  }
}

test "the slopes needn't be equally steep" {
  expect fit(samples(1, [6, 5, 4, 3]), samples(6, [5, 8, 11, 14]), 10).crossing == 500
}

test "one wrong point is found, and doesn't move the crossing" {
  var lower = samples(1, [10, 8, 6, 4])
  wrong = each(0..4)
  lower[wrong].size = each(1, 12, 300)
  found = fit(lower, samples(6, [3, 5, 7, 9]), 10)
  expect found.crossing == 525 and found.lower.off_line == [wrong + 1]
}

test "there's no crossing unless the slopes make a V" {
  falling = samples(1, [10, 8, 6, 4])
  expect fit(falling, samples(6, [3, 5]), 10).crossing is none
  expect fit(falling, samples(6, [3, 12, 4, 20]), 10).crossing is none
  expect fit(falling, samples(6, [5, 5, 5, 5]), 10).crossing is none
  expect fit(falling, samples(6, [9, 7, 5, 3]), 10).crossing is none
  expect fit(falling, samples(6, [20, 22, 24, 26]), 10).crossing is none
}

test "however a V is bent, a crossing has three samples on each side" (
  shifts: [i8; 8],
  errors: [i8; 8],
  tolerance: Percent,
) {
  var all = samples(1, [10, 8, 6, 4, 3, 5, 7, 9])
  for i in 0..8 {
    all[i].position += shifts[i]
    all[i].size += Pixels.units(Int(errors[i]) * 20)
  }

  if fit(all[..4], all[4..], tolerance).crossing is some(at) {
    expect all[..4].count(sample => sample.position < at) >= 3
    expect all[4..].count(sample => sample.position > at) >= 3
  }
}
