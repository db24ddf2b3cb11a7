const rising = Focuser { min_position: 0, max_position: 1000, backlash: 80 }
const falling = Focuser { ..rising, approach: :decreasing }

expect rising.moves_to(500) == [420, 500]
expect falling.moves_to(500) == [580, 500]

test "a position is out of reach if its run-up would pass a limit" {
  expect rising.moves_to(80) == [0, 80] and not rising.can_reach(79)
  expect rising.can_reach(1000) and not rising.can_reach(1001)
  expect falling.moves_to(920) == [1000, 920] and not falling.can_reach(921)
  expect falling.can_reach(0) and not falling.can_reach(-1)
}
