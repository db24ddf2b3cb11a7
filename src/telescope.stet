// One telescope, and every change that can be made to it. Nothing here knows about HTTP or storage.
import server/store
import ./measurement { Measurement }
import ./search { Plan, Reason }
import ./session { Session }
import ./setup { Setup }
import ./units { Celsius, Filter, Focus, Position }

pub type Refusal = trusted_out_of_reach | session_running | session_ended | wrong_exposure

// `trusted` is the last focus that was accepted, or that an astronomer gave.
pub type Telescope {
  pub readonly setup: Setup,
  pub readonly trusted: Focus,
  pub readonly running: Session? = none,
}

pub Telescope is store.Row

pub fn Telescope.new(setup: Setup, trusted: Focus) -> Telescope {
  if not setup.focuser.can_reach(trusted.position) { fail Refusal.trusted_out_of_reach }
  Telescope { setup, trusted }
}

// Replaces whichever of the two is given. A session relies on both, so none may be running.
pub fn Telescope.adjust(edit self, new_setup: Setup?, new_trusted: Focus?) {
  if @running is not none { fail Refusal.session_running }
  (setup, trusted) = (new_setup else @setup, new_trusted else @trusted)
  if not setup.focuser.can_reach(trusted.position) { fail Refusal.trusted_out_of_reach }
  @setup = setup
  @trusted = trusted
}

// Where the focuser should be now.
pub fn Telescope.target(self) -> Position {
  if @running?.status is some(:running(request)) { request.position } else { @trusted.position }
}

pub fn Telescope.moves(self) -> [Position; 2] { @setup.focuser.moves_to(@target()) }

pub fn Telescope.start(
  edit self,
  id: Str,
  filter: Filter,
  temperature: Celsius,
  now: Moment,
) -> Session {
  if @running is not none { fail Refusal.session_running }
  plan = Plan { setup: @setup, start: @trusted.position, temperature, steps_per_degree: 0 }
  started = Session(id, filter, plan, @trusted, now)
  @running = started
  started
}

// Adds an exposure to the running session, and returns that. Once the session has ended, the
// telescope no longer has it.
pub fn Telescope.report(
  edit self,
  id: Str,
  number: Int,
  measured: Measurement,
  now: Moment,
) -> Session {
  var current = @running_session(id)
  if now >= current.deadline() { fail Refusal.session_ended }
  if number != current.exposures.size + 1 { fail Refusal.wrong_exposure }
  current.record(measured, now)
  match current.status {
    :running(_) => @running = current
    :focused(focus) => {
      @running = none
      @trusted = focus
    }
    :failed(_) => @running = none
  }

  current
}

// Fails the running session, and returns it.
pub fn Telescope.stop(edit self, id: Str, reason: Reason, now: Moment) -> Session {
  var current = @running_session(id)
  current.stop(reason, now)
  @running = none
  current
}

fn Telescope.running_session(self, id: Str) -> Session {
  if @running is some(current) and current.id == id { current } else { fail Refusal.session_ended }
}
