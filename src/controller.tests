// A controller for the tests that need no server. It makes every move that it's sent, including the
// run-up, under a simulated Sky. The scenes have one that speaks HTTP, in scenes/calls.tests.
import ./measurement { Measurement, Report }
import ./search { Plan, Request }
import ./session { Session }
import ./sky { Sky }
import ./telescope { Telescope }
import ./units { Filter, Focus, Position }
import ./usual { dusk, home }

// A camera takes each exposure, and is given its number and what was asked for. This one adds
// nothing to what the sky does, and a test passes its own for cloud, a gust or a fault.
pub fn plain_camera(edit sky: Sky, _number: Int, _request: Request) -> Report { sky.expose() }

// Runs a session to its end without a telescope, so that a test can choose any plan.
pub fn run_plan(
  plan: Plan,
  edit sky: Sky,
  camera: fn(edit Sky, Int, Request) -> Report = plain_camera,
  trusted: Position = 9000,
) -> Session {
  started = Session("id", "R", plan, Focus { ..home, position: trusted }, dusk)
  obey(started, edit sky, camera, (session, measured) => session.record(measured, dusk))
}

// Starts a session on a telescope, at the sky's temperature, and follows it.
pub fn run_session(
  edit telescope: Telescope,
  edit sky: Sky,
  filter: Filter = "R",
  camera: fn(edit Sky, Int, Request) -> Report = plain_camera,
  id: Str = "id",
  stop_after: Int? = none,
) -> Session {
  _ = telescope.start(id, filter, units.to_celsius(sky.temperature), dusk)
  follow(edit telescope, edit sky, camera, stop_after)
}

// Follows a telescope's running session to its end, or for `stop_after` exposures, and then makes
// the moves that come next.
pub fn follow(
  edit telescope: Telescope,
  edit sky: Sky,
  camera: fn(edit Sky, Int, Request) -> Report,
  stop_after: Int? = none,
) -> Session {
  started = telescope.running else panic("a session has been started")
  latest = obey(started, edit sky, camera, stop_after: stop_after, report: (session, measured) => {
    // The moves that were made for the session are the ones that its telescope gives.
    expect session.status is :running(request)
      and telescope.moves() == session.plan.setup.focuser.moves_to(request.position)
    session = telescope.report(session.id, session.exposures.size + 1, measured, dusk)
  })

  sky.drive(telescope.moves())
  latest
}

// Whether a session has accepted the position that the motor is at, and stars are sharp there.
pub fn ends_sharp(session: Session, sky: Sky) -> Bool {
  session.status is :focused(focus) and focus.position == sky.motor and sky.is_sharp()
}

fn obey(
  take started: Session,
  edit sky: Sky,
  camera: fn(edit Sky, Int, Request) -> Report,
  report: fn(edit Session, Measurement),
  stop_after: Int? = none,
) -> Session {
  var session = started
  while session.status is :running(request) and session.exposures.size != stop_after {
    sky.drive(session.plan.setup.focuser.moves_to(request.position))
    measured = camera(edit sky, session.exposures.size + 1, request).measurement()
    report(edit session, measured)
  }

  session
}
