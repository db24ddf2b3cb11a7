// One telescope, and every change that can be made to it. Nothing here knows about HTTP or storage.
import server/store
import ./focuser { Approach }
import ./learning { History }
import ./measurement { Measurement }
import ./rate { RateInUse }
import ./search { Plan, Reason }
import ./session { Session }
import ./setup { Setup }
import ./units { Celsius, Degrees, Filter, Focus, Position, StepsPerDegree }

pub type Refusal =
  | trusted_out_of_reach
  | trusted_needed
  | session_running
  | session_ended
  | wrong_exposure
  | not_rejectable
  | earlier_out_of_reach

// A reason to run a session, since a correction may not be good enough.
pub type Refocus = temperature_jump | unknown_filter | out_of_reach | temperature | age

// `trusted` is the last focus that was accepted, or that an astronomer gave, and `trusted_at` is
// when, unless that was before the time was kept or a rejection has gone back to it. `corrected` is
// where corrections have moved the focuser since, which was never measured. `rejectable` is the id
// of the session that found the trusted focus, for as long as that can be taken back.
pub type Telescope {
  pub readonly setup: Setup,
  pub readonly trusted: Focus,
  pub readonly trusted_at: Moment? = none,
  pub readonly running: Session? = none,
  pub readonly history: History,
  pub readonly corrected: Position? = none,
  pub readonly rejectable: Text? = none,
}
  // There's always somewhere to return to, and it doesn't change under a running session.
  claim @setup.focuser.can_reach(@trusted.position)
  claim if @running is some(session) {
    session.status is :running(_) and session.plan.setup == @setup and session.fallback == @trusted
  }

  // A correction is in reach, and none is left for a session to return to.
  claim if @corrected is some(position) { @setup.focuser.can_reach(position) and @running is none }

  // A focus that can be rejected is the latest that was learned, unless they were all forgotten.
  claim @rejectable is none or @history.size() == 0 or @history.latest() == @trusted

pub Telescope is store.Row

pub fn Telescope.new(setup: Setup, trusted: Focus, now: Moment) -> Telescope {
  claim succeeds == setup.focuser.can_reach(trusted.position)
  claim if succeeds {
    result.setup == setup
      and result.trusted == trusted
      and result.trusted_at == now
      and result.holds_trusted()
      and result.rejectable is none
  }

  if not setup.focuser.can_reach(trusted.position) { fail Refusal.trusted_out_of_reach }
  Telescope { setup, trusted, trusted_at: now, history: History() }
}

// Replaces whichever of the three are given. A session relies on them all, so none may be running.
// The approach in `new_setup` is ignored, since it may be just the default.
pub fn Telescope.adjust(
  edit self,
  new_setup: Setup?,
  new_approach: Approach?,
  new_trusted: Focus?,
  now: Moment,
) {
  spec wanted =
    (new_setup else old @setup).with_approach(new_approach else old @setup.focuser.approach)
  claim succeeds
    == (old @running is none
      and (wanted.focuser.approach == old @setup.focuser.approach or new_trusted is not none)
      and wanted.focuser.can_reach((new_trusted else old @trusted).position))
  claim if succeeds {
    @setup == wanted
      and @trusted == (new_trusted else old @trusted)
      and @holds_trusted()
      and @trusted_at == if new_trusted is none { old @trusted_at } else { some(now) }
      and @rejectable == if new_trusted is none { old @rejectable } else { none }
      and @history.has_focuses_of(old @history)
  }

  claim if fails { identical(self, old self) }

  // The approach changes only if it's named, and no position stays trusted from the other side.
  claim if @setup.focuser.approach != old @setup.focuser.approach {
    new_approach == @setup.focuser.approach and new_trusted == @trusted
  }

  if @running is not none { fail Refusal.session_running }

  // Coming from the other side shifts every position by the gears' slack.
  approach = new_approach else @setup.focuser.approach
  if approach != @setup.focuser.approach and new_trusted is none { fail Refusal.trusted_needed }

  (setup, trusted) = ((new_setup else @setup).with_approach(approach), new_trusted else @trusted)
  if not setup.focuser.can_reach(trusted.position) { fail Refusal.trusted_out_of_reach }

  if new_trusted is not none {
    @history.begin_era()
    @trusted_at = now
    @rejectable = none
  }

  @setup = setup
  @trusted = trusted
  @corrected = none
}

pub fn Telescope.forget(edit self) {
  claim @history.size() == 0
    and identical(self, Telescope { ..old self, history: @history, corrected: none })

  @history = History()
  @corrected = none
}

// Takes back the focus that `session` found, and goes back to the one that was trusted before it.
// That one counts as old, so that the controller is advised to refocus.
pub fn Telescope.reject(edit self, session: Session) {
  claim succeeds
    == (old @running is none
      and old @rejectable == session.id
      and (old @setup).focuser.can_reach(session.fallback.position))
  claim if fails { identical(self, old self) }
  claim if succeeds {
    @trusted == session.fallback
      and @holds_trusted()
      and @trusted_at is none
      and @setup == old @setup
      and @history.undoes(old @history)
  }

  // However often it's sent, and for whichever session, there's no second step back.
  claim if succeeds { @rejectable is none }

  if @running is not none { fail Refusal.session_running }
  if @rejectable != session.id { fail Refusal.not_rejectable }

  // The travel or the backlash may have changed since.
  if not @setup.focuser.can_reach(session.fallback.position) { fail Refusal.earlier_out_of_reach }

  // No focus has been added since this one, so it's the latest unless they were all forgotten.
  @history.take_back()
  @trusted = session.fallback
  @trusted_at = none
  @corrected = none
  @rejectable = none
}

fn Telescope.rate(self) -> RateInUse { RateInUse(@setup, @history) }

// What an estimate is worked out from. `offsets` has how many steps each filter's focus is from the
// trusted filter's.
pub data Calibration { rate: RateInUse, offsets: Map<Text, Int> }

// Like an entered rate, a pair's entered offset gives way only to enough changes between them to
// outvote a slip. What's learned is worked out first, so it never goes by way of an entered offset.
pub fn Telescope.calibration(self) -> Calibration {
  spec learned = @history.offsets(@trusted.filter, @rate().if_known())
  spec counts = @history.change_counts(@trusted.filter, @rate().if_known())
  claim every wanted: Filter {
    if @setup.filter_offsets.get(@trusted.filter) is some(from)
        and @setup.filter_offsets.get(wanted) is some(to)
        and (counts.get(wanted) else 0) < 3 {
      result.offsets.get(wanted) == to - from
    } else {
      result.offsets.get(wanted) == learned.get(wanted)
    }
  }

  rate = @rate()
  var offsets = @history.offsets(@trusted.filter, rate.if_known())
  zero = @setup.filter_offsets.get(@trusted.filter) else return Calibration { rate, offsets }
  changes = @history.change_counts(@trusted.filter, rate.if_known())
  for filter, entered in @setup.filter_offsets {
    if not learning.can_outvote_slip(changes.get(filter) else 0) {
      offsets[filter] = entered - zero
    }
  }

  Calibration { rate, offsets }
}

// `position` may be out of reach.
data Prediction { position: Int, rate: RateInUse, is_filter_known: Bool }

// The trusted focus, moved for the filter and the temperature. A filter whose offset isn't known
// yet is taken to focus where the last one did.
fn Telescope.predict(self, filter: Filter, temperature: Celsius) -> Prediction {
  Calibration { rate, offsets } = @calibration()
  offset = offsets.get(filter)
  drift = units.drift(rate.steps_per_degree(), @trusted.temperature, temperature)
  position = @trusted.position + (offset else 0) + drift
  Prediction { position, rate, is_filter_known: offset is not none }
}

fn Telescope.plan(self, filter: Filter, temperature: Celsius) -> Plan {
  predicted = @predict(filter, temperature)
  Plan {
    setup: @setup,
    start: @setup.focuser.nearest_in_reach(predicted.position),
    temperature,
    steps_per_degree: predicted.rate.steps_per_degree(),
    comparisons: predicted.rate.comparisons(),
  }
}

// Where the focuser should be now.
pub fn Telescope.target(self) -> Position {
  if @running?.status is some(:running(request)) { return request.position }
  @corrected else @trusted.position
}

spec fn Telescope.holds_trusted(self) -> Bool { @running is none and @corrected is none }

pub fn Telescope.moves(self) -> [Position; 2] { @setup.focuser.moves_to(@target()) }

// A temperature that's farther than this from the trusted focus's may come from a failed sensor.
const max_believable_change: Degrees = 10

// Moves the focuser to where a session would start, without taking that for a focus. Every move
// costs a run-up, so a small one is put off. It isn't lost, since the next estimate comes from the
// trusted focus too. Returns every reason to refocus.
pub fn Telescope.correct(
  edit self,
  filter: Filter,
  temperature: Celsius,
  now: Moment,
) -> List<Refocus> {
  claim fails == (old @running is not none)
  claim identical(self, Telescope { ..old self, corrected: @corrected })
  claim if fails { identical(self, old self) }

  // It goes just where a session would start, unless that's too near or the sensor is in doubt.
  spec start = (old self).plan(filter, temperature).start
  spec hundredths = (temperature.units - (old @trusted).temperature.units).abs()
  spec stays = 5 * (start - old @target()).abs() < (old @setup).step or hundredths > 1000
  claim if succeeds {
    @target() == if stays { old @target() } else { start }
  }

  // Errors never pile up, whatever earlier corrections have left.
  claim if succeeds {
    result.has(:temperature_jump) or 5 * (@target() - start).abs() < @setup.step
  }

  spec offset = (old self).calibration().offsets.get(filter)
  spec wanted = (old self).predict(filter, temperature).position
  claim if succeeds {
    result.has(:temperature_jump) == (hundredths > 1000)
      and result.has(:unknown_filter) == (offset is none)
      and result.has(:out_of_reach) == not @setup.focuser.can_reach(wanted)
      and result.has(:temperature) == (hundredths >= @setup.refocus_degrees.units)
      and result.has(:age)
        == not (@trusted_at is some(since) and now - since < 1m * @setup.refocus_minutes)
  }

  if @running is not none { fail Refusal.session_running }
  predicted = @predict(filter, temperature)
  estimate = @setup.focuser.nearest_in_reach(predicted.position)
  change = (temperature - @trusted.temperature).abs()
  has_jumped = change > max_believable_change
  if not has_jumped and 5 * (estimate - @target()).abs() >= @setup.step { @corrected = estimate }

  var reasons = List<Refocus>()
  if has_jumped { reasons.push(:temperature_jump) }
  if not predicted.is_filter_known { reasons.push(:unknown_filter) }
  if estimate != predicted.position { reasons.push(:out_of_reach) }
  if change >= @setup.refocus_degrees { reasons.push(:temperature) }
  if @is_focus_old(now) { reasons.push(:age) }
  reasons
}

fn Telescope.is_focus_old(self, now: Moment) -> Bool {
  since = @trusted_at else return true
  now - since >= 1m * @setup.refocus_minutes
}

pub fn Telescope.start(
  edit self,
  id: Str,
  filter: Filter,
  temperature: Celsius,
  now: Moment,
) -> Session {
  claim fails == (old @running is not none)
  claim @trusted == old @trusted and identical(@history, old @history)
  claim @rejectable == old @rejectable
  claim if succeeds {
    result.plan.start == (old self).plan(filter, temperature).start and result.fallback == @trusted
  }

  if @running is not none { fail Refusal.session_running }
  started = Session(id, filter, @plan(filter, temperature), @trusted, now)
  @corrected = none
  @running = started
  started
}

// Adds an exposure to the running session, and returns that. Once the session has ended, the
// telescope no longer has it.
pub fn Telescope.report(
  edit self,
  id: Str,
  number: Int,
  measured: Measurement,
  now: Moment,
) -> Session {
  // Just the awaited exposure is taken, and it's added to those before it.
  claim succeeds
    == (old @running is some(was)
      and was.id == id
      and number == was.exposures.size + 1
      and now < was.deadline())
  claim if fails { identical(self, old self) }
  claim if succeeds and old @running is some(was) {
    result.exposures.size == number
      and result.exposures[..number - 1] == was.exposures
      and result.has_exposure(number, measured)
  }

  claim if succeeds {
    match result.status {
      :running(_) => identical(@running, some(result))
        and @trusted_at == old @trusted_at
        and @trusted == old @trusted
        and @rejectable == old @rejectable
        and identical(@history, old @history)
      :focused(focus) => @holds_trusted()
        and @trusted == focus
        and @trusted_at == now
        and @rejectable == id
        and @history.follows(old @history, focus)
      :failed(reason) => reason is not :canceled | :timed_out and @has_returned(old self, result)
    }
  }

  var current = @running_session(id)
  if now >= current.deadline() { fail Refusal.session_ended }
  if number != current.exposures.size + 1 { fail Refusal.wrong_exposure }
  current.record(measured, now)
  match current.status {
    :running(_) => @running = current
    :focused(focus) => {
      @running = none
      @trusted = focus
      @trusted_at = now
      @history.add(focus)
      @rejectable = id
    }
    :failed(_) => @running = none
  }

  current
}

// Fails the running session, and returns it.
pub fn Telescope.stop(edit self, id: Str, reason: Reason, now: Moment) -> Session {
  claim succeeds == (old @running?.id == id)
  claim if succeeds {
    result.status == :failed(reason) and @has_returned(old self, result)
  }

  var current = @running_session(id)
  current.stop(reason, now)
  @running = none
  current
}

// After a failure, the focuser is sent to the position that was trusted before, which is the one
// that the session reports, and nothing has been learned.
spec fn Telescope.has_returned(self, before: Telescope, failed: Session) -> Bool {
  @holds_trusted()
    and @trusted == before.trusted
    and @trusted_at == before.trusted_at
    and @rejectable == before.rejectable
    and @target() == before.trusted.position
    and failed.fallback == before.trusted
    and identical(@history, before.history)
}

fn Telescope.running_session(self, id: Str) -> Session {
  if @running is some(current) and current.id == id { current } else { fail Refusal.session_ended }
}
