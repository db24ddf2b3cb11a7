// Medians are used throughout, because a few wild values don't move one.

pub fn median(values: [F64]) -> F64 {
  require not values.is_empty()

  in_order = values.sorted_by(value => value)
  (in_order[(in_order.size - 1) / 2] + in_order[in_order.size / 2]) / 2.0
}

expect median([4.0]) == 4.0
expect median([900.0, 1.0, 2.0]) == 2.0
expect median([3.0, 900.0, 1.0, 2.0]) == 2.5
