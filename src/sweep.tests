import ./usual { short_setup }

// A sharp V, whose point is at `focus`.
fn size_at(position: Position, focus: Int) -> Pixels {
  Pixels.units(2000 + 20 * (position - focus).abs())
}

// Follows the advice to its end, and returns that with the positions that were visited. `observe`
// is given the exposure's number and position, and returns none to spoil it.
fn follow(start: Position, observe: fn(Int, Position) -> Pixels?) -> (List<Position>, Advice) {
  var sweep = Sweep { setup: short_setup, readings: [], spoiled: [] }
  var visited = List<Position>()
  var at = start
  loop {
    visited.push(at)
    expect visited.size < 40
    if observe(visited.size, at) is some(size) {
      sweep.readings.push(Reading {
        at,
        sample: Sample { exposure: visited.size, position: at, size },
      })
    } else {
      sweep.spoiled.push(at)
    }

    match sweep.advice() {
      :bracket(next) | :repeat(next) | :suspect_hot_pixels(next, _) => at = next
      else => return (visited, sweep.advice())
    }
  }
}

fn Advice.crossing(self) -> Int? {
  if self is :fitted(fit, _) { fit.crossing } else { none }
}

test "four points are measured on each side, and the smallest is measured twice" {
  (visited, end) = follow(1500, (_, at) => size_at(at, 1510))
  expect visited == [1500, 1400, 1600, 1300, 1700, 1200, 1800, 1100, 1900, 1500]
  expect end.crossing() == 1510
}

test "a sweep that starts far away walks downhill" {
  (visited, end) = follow(300, (_, at) => size_at(at, 2010))
  expect visited[..5] == [300, 200, 400, 500, 600] and end.crossing() == 2010
}

test "a slope that was finished before the other was begun has its innermost point repeated" {
  (start, innermost) = each((1000, 1400), (2000, 1600))
  (visited, end) = follow(start, (_, at) => size_at(at, 1510))
  expect visited.last_items(2) == [1500, innermost] and end.crossing() == 1510
}

test "a reading that's outvoted doesn't show that its slope is still there" {
  var sweep = Sweep { setup: short_setup, readings: [], spoiled: [] }
  for index, at in [1100, 1200, 1300, 1400, 1400, 1500, 1600, 1700, 1800, 1900, 1500, 1400] {
    size = size_at(at, 1510) * if index == 11 { 2 } else { 1 }
    sweep.readings.push(Reading { at, sample: Sample { exposure: index + 1, position: at, size } })
  }

  expect sweep.advice() == :repeat(1400)
}

test "a point that's off its line is repeated, and a third reading decides" {
  (visited, end) = follow(1500, (n, at) => size_at(at, 1510) * if n == 4 { 2 } else { 1 })
  expect visited[10..] == [1300, 1300]
  expect end is :fitted(fit, _) and fit.lower.off_line.is_empty() and fit.crossing == 1510
}

test "a point that stays off its line is left out, once the rest of its slope has held up" {
  (visited, end) = follow(1500, (_, at) => size_at(at, 1510) * if at == 1300 { 2 } else { 1 })
  expect visited[10..] == [1300, 1400, 1200, 1100]
  expect end is :fitted(fit, _) and fit.lower.off_line == [11] and fit.crossing == 1510
}

test "two wrong readings that tilt a line don't outvote the right one" {
  (_, end) = follow(1500, (n, at) => match n {
    7 => 10.5
    9 => 13.5
    else => size_at(at, 1510)
  })

  expect end is :fitted(fit, _) and fit.upper.off_line.is_empty() and fit.crossing == 1510
}

test "one wrong reading anywhere doesn't move the result" {
  (wrong, size) = (each(1..=10), each(Pixels(1), Pixels(30)))
  (_, end) = follow(1500, (n, at) => if n == wrong { size } else { size_at(at, 1510) })
  expect end.crossing() == 1510
}

test "three points will do where the travel ends, but two won't" {
  expect follow(1500, (_, at) => size_at(at, 410)).1.crossing() == 410
  expect follow(1500, (_, at) => size_at(at, 310)).1 is :out_of_travel
  expect follow(3000, (_, at) => size_at(at, 3500)).1 is :out_of_travel
}

test "three points will do where stars are too blurred to find" {
  (visited, end) = follow(1500, (_, at) => if at < 1200 { none } else { size_at(at, 1510) })
  expect visited.count(at => at == 1100) == 3 and end.crossing() == 1510
}

test "a smallest point that's too small for its neighbors is repeated once stars run out" {
  (visited, end) = follow(1500, (n, at) => if at < 1100 {
    none
  } else if n == 8 {
    Pixels(1)
  } else {
    size_at(at, 1510)
  })

  expect visited[7..13] == [1100, 1000, 1000, 1000, 1100, 1100] and end.crossing() == 1510
}

test "a side that cloud has spoiled is tried again after the other" {
  (visited, end) = follow(1500, (n, at) => if 2 <= n <= 4 { none } else { size_at(at, 1510) })
  expect visited[..9] == [1500, 1400, 1400, 1400, 1600, 1700, 1800, 1900, 1400]
  expect end.crossing() == 1510
}
