// Decides what follows each exposure of a session: another exposure, accepting a focus or giving
// up. Of README.md's steps, Start is `look_for_stars`, Confirm is `confirm`, and the three before
// that are `Sweep.advice`.
import ./curve { Fit, Sample }
import ./learning
import ./measurement { Flaw, Measurement }
import ./setup { Setup }
import ./sweep { Reading, Sweep }
import ./units { Celsius, Percent, Pixels, Position, StepsPerDegree }

// What's fixed when a session starts. `comparisons` is how many the rate was learned from, and is
// none if it wasn't learned.
pub data Plan {
  setup: Setup,
  start: Position,
  temperature: Celsius,
  steps_per_degree: StepsPerDegree,
  comparisons: Size? = none,
}

pub fn Plan.can_reach(self, position: Int) -> Bool { @setup.focuser.can_reach(position) }

// A rate that one slip could have taught may be why the first sweep missed, and only an accepted
// focus can put it right, so the second sweep does without it.
fn Plan.rate_in(self, number: SweepNumber) -> StepsPerDegree {
  may_be_wrong = @comparisons is some(count) and not learning.can_outvote_slip(count)
  if number == 2 and may_be_wrong { 0 } else { @steps_per_degree }
}

pub type Purpose = bracket | repeat | confirm

// If the first sweep's result doesn't hold up, as when the seeing has changed, there's one more.
pub type SweepNumber = Int where 1 <= it <= 2

pub data Request { position: Position, purpose: Purpose, sweep: SweepNumber }
pub data Exposure { request: Request, measured: Measurement, flaw: Flaw?, reported_at: Moment }

// Why a session failed. The last two come from outside the search.
pub type Reason =
  | unusable_exposures
  | out_of_exposures
  | out_of_travel
  | poor_fit
  | not_confirmed
  | canceled
  | timed_out

// `accept` means that the last exposure was at the best focus.
pub type Step = expose(Request) | accept | give_up(Reason)

pub data Decision { step: Step, fit: Fit? = none }

const max_flawed_in_a_row = 8
const confirmations_per_sweep = 2

pub fn decide(plan: Plan, trusted: Position, exposures: [Exposure]) -> Decision {
  require not exposures.is_empty()
  proved require every exposure in exposures { plan.can_reach(exposure.request.position) }
  claim if result.step is :expose(next) {
    plan.can_reach(next.position) and exposures.size < plan.setup.max_exposures
  }

  // A sweep that has been abandoned is never taken up again.
  claim if result.step is :expose(next) {
    next.sweep >= exposures[exposures.size - 1].request.sweep
  }

  claim result.step is not :give_up(:canceled | :timed_out)
  claim if result.step is :accept { ends_in_focus(exposures, plan.setup.tolerance_percent) }

  var decision = if exposures.any(exposure => exposure.flaw is none) {
    follow_sweep(plan, exposures)
  } else {
    Decision { step: look_for_stars(plan, trusted, exposures) }
  }

  if decision.step is :expose(_) {
    if flawed_in_a_row(exposures) >= max_flawed_in_a_row {
      decision.step = :give_up(:unusable_exposures)
    } else if exposures.size >= plan.setup.max_exposures {
      decision.step = :give_up(:out_of_exposures)
    }
  }

  decision
}

// The last exposure is valid, and was taken to confirm a focus. Its own sweep has a valid exposure
// with larger stars on each side of it, and no point whose stars it exceeds by over the tolerance.
pub spec fn ends_in_focus(exposures: [Exposure], tolerance: Percent) -> Bool {
  last = exposures.last() else return false
  (number, at, size) = (last.request.sweep, last.measured.position, last.measured.size)
  last.flaw is none
    and last.request.purpose is :confirm
    and (any below in exposures {
      below.is_valid_in(number) and below.measured.position < at and below.measured.size > size
    })
    and (any above in exposures {
      above.is_valid_in(number) and above.measured.position > at and above.measured.size > size
    })
    and (every point in exposures {
      holds_up_at(exposures, number, point.request.position, size, tolerance)
    })
}

// Stars of this size exceed no more than half of a point's readings by over the tolerance. So one
// reading that two others have outvoted doesn't count against them.
spec fn holds_up_at(
  exposures: [Exposure],
  number: SweepNumber,
  at: Position,
  size: Pixels,
  tolerance: Percent,
) -> Bool {
  exceeded = exposures.count(other => {
    other.is_reading_at(number, at) and exceeds(size, other.measured.size, tolerance)
  })

  2 * exceeded <= exposures.count(other => other.is_reading_at(number, at))
}

spec fn exceeds(size: Pixels, base: Pixels, tolerance: Percent) -> Bool {
  100 * size.units > (100 + tolerance) * base.units
}

spec fn Exposure.is_valid_in(self, number: SweepNumber) -> Bool {
  @flaw is none and @request.sweep == number
}

spec fn Exposure.is_reading_at(self, number: SweepNumber, at: Position) -> Bool {
  @is_valid_in(number) and @request.purpose is not :confirm and @request.position == at
}

// How long to wait before the next exposure, so that cloud has time to pass.
pub fn pause_after(exposures: [Exposure]) -> Duration { 15s * flawed_in_a_row(exposures) }

fn flawed_in_a_row(exposures: [Exposure]) -> Int {
  last_valid =
    exposures.find_last_where(exposure => exposure.flaw is none) else return exposures.size
  exposures.size - 1 - last_valid
}

// A report can't tell blur from cloud. So the start gets a second try before other places do, and
// the last, by when any cloud has had longest to pass.
fn look_for_stars(plan: Plan, trusted: Position, exposures: [Exposure]) -> Step {
  last = exposures[exposures.size - 1]
  if last.flaw != :too_few_stars { return :expose(last.request) }

  (start, step) = (plan.start, plan.setup.step)
  places: [Int; 8] = [
    start,
    start,
    trusted,
    start - 4 * step,
    start + 4 * step,
    start - 8 * step,
    start + 8 * step,
    start,
  ]

  tried = exposures.count(exposure => exposure.flaw == :too_few_stars)
  place = places.get(tried) else return :give_up(:unusable_exposures)
  :expose(Request { ..last.request, position: plan.setup.focuser.nearest_in_reach(place) })
}

fn follow_sweep(plan: Plan, exposures: [Exposure]) -> Decision {
  asked = exposures[exposures.size - 1].request
  so_far = sweep_so_far(plan, exposures, asked.sweep)
  if so_far.readings.is_empty() { return Decision { step: :expose(asked) } }

  match so_far.advice() {
    :bracket(position) => Decision {
      step: :expose(Request { ..asked, position, purpose: :bracket }),
    }
    :repeat(position) => Decision { step: :expose(Request { ..asked, position, purpose: :repeat }) }
    :suspect_hot_pixels(smallest, neighbor) => Decision {
      step: check_for_hot_pixels(exposures, smallest, neighbor),
    }
    :out_of_travel => Decision { step: :give_up(:out_of_travel) }
    :fitted(fit, smallest) => Decision {
      step: confirm(plan, exposures, fit.crossing, smallest),
      fit,
    }
  }
}

// Where there are no stars, no repeat can outvote hot pixels. A new sweep leaves them behind.
fn check_for_hot_pixels(exposures: [Exposure], smallest: Position, neighbor: Position) -> Step {
  number = exposures[exposures.size - 1].request.sweep
  repeat = Request { position: smallest, purpose: :repeat, sweep: number }
  starless = exposures.count(it => it.request == repeat and it.flaw == :too_few_stars)
  if starless < sweep.tries_before_moving_on { return :expose(repeat) }
  start_again(number, neighbor) else :expose(repeat)
}

// Each reading is moved to where it would have been made at the latest temperature.
fn sweep_so_far(plan: Plan, exposures: [Exposure], number: SweepNumber) -> Sweep {
  claim result.setup == plan.setup
  claim every reading in result.readings {
    exposures.any(exposure => exposure.request.position == reading.at)
  }

  claim every at: Position {
    every size: Pixels {
      if result.is_at_most_median(size, at) { is_at_most_median(exposures, number, at, size) }
    }
  }

  believed = exposures.last_where(exposure => exposure.flaw != :temperature_jump)
  latest = believed?.measured.temperature else plan.temperature
  var so_far = Sweep { setup: plan.setup, readings: [], spoiled: [] }
  for index, exposure in exposures {
    // Each of the sweep's readings is there once.
    invariant every at: Position {
      so_far.readings.count(reading => reading.at == at)
        == exposures[..index].count(other => other.is_reading_at(number, at))
    }

    invariant every at: Position {
      every size: Pixels {
        so_far.readings.count(reading => reading.at == at and reading.sample.size < size)
          == exposures[..index].count(
            other => other.is_reading_at(number, at) and other.measured.size < size
          )
      }
    }

    Exposure { request, measured, flaw, .. } = exposure
    if request.sweep != number or request.purpose is :confirm { continue }
    if flaw is none {
      position = request.position + units.drift(plan.rate_in(number), measured.temperature, latest)
      sample = Sample { exposure: index + 1, position, size: measured.size }
      so_far.readings.push(Reading { at: request.position, sample })
    } else if not so_far.readings.is_empty() {
      so_far.spoiled.push(request.position)
    }
  }

  so_far
}

fn confirm(plan: Plan, exposures: [Exposure], crossing: Int?, smallest: Reading) -> Step {
  proved require not exposures.is_empty()
  proved require every at: Position {
    is_at_most_median(
      exposures,
      exposures[exposures.size - 1].request.sweep,
      at,
      smallest.sample.size,
    )
  }

  claim result is not :give_up(:canceled | :timed_out)
  claim if result is :accept { ends_in_focus(exposures, plan.setup.tolerance_percent) }

  last = exposures[exposures.size - 1]
  number = last.request.sweep
  best = crossing else return (start_again(number, smallest.at) else :give_up(:poor_fit))

  is_sharp = sweep.is_within(last.measured.size, smallest.sample.size, plan.setup.tolerance_percent)
  if last.is_confirmation(number) and is_sharp and is_bracketed(last, exposures) { return :accept }

  if exposures.count(exposure => exposure.is_confirmation(number)) >= confirmations_per_sweep {
    return start_again(number, smallest.at) else :give_up(:not_confirmed)
  }

  if not plan.can_reach(best) { return :give_up(:out_of_travel) }
  :expose(Request { position: best, purpose: :confirm, sweep: number })
}

// This says of a sweep's exposures what `Sweep.is_at_most_median` says of its readings.
spec fn is_at_most_median(
  exposures: [Exposure],
  number: SweepNumber,
  at: Position,
  size: Pixels,
) -> Bool {
  2 * exposures.count(other => other.is_reading_at(number, at) and other.measured.size < size)
    <= exposures.count(other => other.is_reading_at(number, at))
}

fn Exposure.is_confirmation(self, number: SweepNumber) -> Bool {
  @flaw is none and @request.purpose is :confirm and @request.sweep == number
}

// The fit has samples on both sides too, but their positions have been corrected for temperature.
// This goes by where the motor really was.
fn is_bracketed(best: Exposure, exposures: [Exposure]) -> Bool {
  exposures.any(other => other.is_larger(best) and other.measured.position < best.measured.position)
    and exposures.any(
      other => other.is_larger(best) and other.measured.position > best.measured.position
    )
}

fn Exposure.is_larger(self, than: Exposure) -> Bool {
  @flaw is none and @request.sweep == than.request.sweep and @measured.size > than.measured.size
}

// Begins the sweep that follows this one. Returns none if this was the last.
fn start_again(number: SweepNumber, position: Position) -> Step? {
  next = try SweepNumber.of(number + 1)
  :expose(Request { position, purpose: :bracket, sweep: next })
}
