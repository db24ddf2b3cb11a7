import ./usual { dusk, short_setup }

const plan = Plan { setup: short_setup, start: 1500, temperature: 12, steps_per_degree: 0 }

fn valid(position: Position, size: Pixels, purpose: Purpose, number: SweepNumber = 1) -> Exposure {
  Exposure {
    request: Request { position, purpose, sweep: number },
    measured: Measurement { position, temperature: 12, stars: 9, size, spread: 0 },
    flaw: none,
    reported_at: dusk,
  }
}

// A whole sweep, which starts at `focus`, where its stars are 2 pixels wide.
fn swept(focus: Position, number: SweepNumber = 1) -> List<Exposure> {
  [0, -1, 1, -2, 2, -3, 3, -4, 4].map(
    steps => valid(focus + 100 * steps, Pixels(2 + 2 * steps.abs()), :bracket, number)
  ) + [valid(focus, 2, :repeat, number)]
}

test "a confirmation is compared with the smallest point's median, and not its luckiest reading" {
  var exposures = swept(1500) + [valid(1500, 1, :repeat)]
  (size, is_accepted) = each((Pixels.units(2200), true), (Pixels.units(2201), false))
  exposures.push(valid(1500, size, :confirm))
  expect (decide(plan, plan.start, exposures).step is :accept) == is_accepted
}

test "an abandoned sweep can't supply one side of a focus" {
  both = swept(2000) + swept(1500, number: 2)
  expect decide(plan, plan.start, both + [valid(1500, 2, :confirm, number: 2)]).step is :accept
  expect decide(plan, plan.start, both + [valid(1950, 2, :confirm, number: 2)]).step is not :accept
}
