// One attempt to focus a telescope, and the evidence that it gathers.
import server/store
import ./curve { Fit }
import ./measurement { Expected, Measurement }
import ./search { Exposure, Plan, Reason, Request }
import ./units { Celsius, Filter, Focus }

pub type Status = running(Request) | focused(Focus) | failed(Reason)

// `fallback` is the position that was trusted when it started. `fit` is the latest that was made,
// and `updated_at` is when the session last moved on or ended.
pub type Session {
  pub readonly id: Text,
  pub readonly filter: Filter,
  pub readonly plan: Plan,
  pub readonly fallback: Focus,
  pub readonly status: Status,
  pub readonly exposures: List<Exposure> = [],
  pub readonly fit: Fit? = none,
  pub readonly started_at: Moment,
  pub readonly updated_at: Moment,
}
  // Nothing is ever asked for that the focuser can't reach, and the asking comes to an end.
  claim every exposure in @exposures { @plan.can_reach(exposure.request.position) }
  claim if @status is :running(request) {
    @plan.can_reach(request.position) and @exposures.size < @plan.setup.max_exposures
  }

  // An exposure counts as valid only if it was taken where it was asked for, with enough stars
  // whose sizes spread by at most a quarter, and within 5 degrees of the session's start.
  claim every exposure in @exposures {
    if exposure.flaw is none {
      exposure.measured.position == exposure.request.position
        and exposure.measured.stars >= @plan.setup.min_stars
        and 4 * exposure.measured.spread.units <= exposure.measured.size.units
        and -500 <= exposure.measured.temperature.units - @plan.temperature.units <= 500
    }
  }

  // The last exposure belongs to the latest sweep, and so does the one that's awaited.
  claim if @exposures.last() is some(last) {
    (every exposure in @exposures { exposure.request.sweep <= last.request.sweep })
      and (if @status is :running(request) { last.request.sweep <= request.sweep })
  }

  // An accepted focus has been confirmed, and has valid measurements on both sides. Its temperature
  // isn't claimed to be the median here, since older saved sessions have their last exposure's.
  // allow(slow-guard): a session has at most 200 exposures
  claim if @status is :focused(focus) {
    search.ends_in_focus(@exposures, @plan.setup.tolerance_percent)
      and @exposures.last()?.measured.position == focus.position
      and @exposures.any(it => it.flaw is none and it.measured.temperature == focus.temperature)
      and @filter == focus.filter
  }

pub Session is store.Row

pub fn Session.new(id: Str, filter: Filter, plan: Plan, fallback: Focus, now: Moment) -> Session {
  proved require plan.can_reach(plan.start)

  first = Request { position: plan.start, purpose: :bracket, sweep: 1 }
  Session { id, filter, plan, fallback, status: :running(first), started_at: now, updated_at: now }
}

// When the session fails if no more is heard. Its readings would be stale by then, and a controller
// that has crashed mustn't keep the telescope from starting another.
pub fn Session.deadline(self) -> Moment { @updated_at + 30m }

pub fn Session.stop(edit self, reason: Reason, now: Moment) {
  @status = :failed(reason)
  @updated_at = now
}

// Whether this report has been recorded already, and is being sent again.
pub fn Session.has_exposure(self, number: Int, measured: Measurement) -> Bool {
  claim result
    == any i in 0..@exposures.size { i + 1 == number and @exposures[i].measured == measured }

  1 <= number <= @exposures.size and @exposures[number - 1].measured == measured
}

// Whether this is the same session as `earlier`, with all of its exposures and at most one more.
pub fn Session.continues(self, earlier: Session) -> Bool {
  @id == earlier.id
    and @filter == earlier.filter
    and @plan == earlier.plan
    and @fallback == earlier.fallback
    and @started_at == earlier.started_at
    and earlier.exposures.size <= @exposures.size <= earlier.exposures.size + 1
    and @exposures[..earlier.exposures.size] == earlier.exposures
}

// Adds the exposure that the session is waiting for.
pub fn Session.record(edit self, measured: Measurement, now: Moment) {
  // It's judged by this session's own plan.
  claim @exposures.last() is some(last)
    and last.measured == measured
    and last.flaw == measured.flaw(Expected {
      position: last.request.position,
      temperature: @plan.temperature,
      min_stars: @plan.setup.min_stars,
    })

  claim if @status is :focused(focus) { is_recent_median(@exposures, focus.temperature) }

  // Whichever one reading is wrong, the focus's temperature is within the range of the others.
  claim if @status is :focused(focus) { has_two_on_each_side(@exposures, focus.temperature) }

  :running(request) = @status else panic("only a running session takes an exposure")
  flaw = measured.flaw(Expected {
    position: request.position,
    temperature: @plan.temperature,
    min_stars: @plan.setup.min_stars,
  })

  @exposures.push(Exposure { request, measured, flaw, reported_at: now })
  @updated_at = now

  decision = search.decide(@plan, @fallback.position, @exposures)
  if decision.fit is some(fit) { @fit = fit }
  @status = match decision.step {
    :expose(next) => :running(next)
    :accept => :focused(Focus {
      position: measured.position,
      filter: @filter,
      temperature: recent_temperature(@exposures),
    })
    :give_up(reason) => :failed(reason)
  }
}

// The median of the last three valid exposures' temperatures, which outvotes one bad reading.
fn recent_temperature(exposures: [Exposure]) -> Celsius {
  claim is_recent_median(exposures, result)
  claim has_two_on_each_side(exposures, result)
  claim exposures.any(it => it.flaw is none and it.measured.temperature == result)

  [.., first, second, third] = exposures.filter(it => it.flaw is none)
    else panic("a focus has a valid exposure, and one on each side")
  (a, b, c) = (first.measured.temperature, second.measured.temperature, third.measured.temperature)
  max(min(a, b), min(max(a, b), c))
}

spec fn is_recent_median(exposures: [Exposure], temperature: Celsius) -> Bool {
  recent = exposures.filter(it => it.flaw is none).last_items(3)
  recent.size == 3 and has_two_on_each_side(recent, temperature)
}

// Two valid exposures are no warmer than this, and two are no colder.
spec fn has_two_on_each_side(exposures: [Exposure], temperature: Celsius) -> Bool {
  valid = exposures.filter(it => it.flaw is none)
  valid.count(it => it.measured.temperature <= temperature) >= 2
    and valid.count(it => it.measured.temperature >= temperature) >= 2
}
