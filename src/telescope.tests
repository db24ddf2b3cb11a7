import ./focuser { Focuser }
import ./sky { Sky }

const usual = Setup {
  focuser: Focuser { min_position: 0, max_position: 20_000, backlash: 150 },
  step: 100,
}

const home = Focus { position: 10_000, filter: "R", temperature: 12 }
const dusk = Moment.epoch()

// Runs a session to its end, and then makes the moves that follow it. Cloud covers the sky after
// `clear_for` exposures.
fn Telescope.focus(
  edit self,
  edit sky: Sky,
  filter: Filter = "R",
  clear_for: Int = 200,
) -> Session {
  var current = @start("id", filter, units.to_celsius(sky.temperature), dusk)
  loop {
    sky.drive([@moves()[0], @moves()[1]])
    if @running is none { return current }
    number = current.exposures.size + 1
    report = sky.expose(stars: if number <= clear_for { 9 } else { 0 })
    current = @report("id", number, report.measurement(), dusk)
  }
}

test "an accepted focus is trusted, and a failed session returns to it" {
  var telescope = Telescope(usual, home), sky = Sky { focus: 10_300.0, slack: 100 }
  expect telescope.focus(edit sky).status == :focused(Focus { ..home, position: 10_400 })

  failed = telescope.focus(edit sky, clear_for: each(0..11))
  expect failed.status == :failed(:unusable_exposures) and failed.fallback.position == 10_400
  expect telescope.moves() == [10_250, 10_400] and sky.optics == 10_300
}

test "one session runs at a time, and its exposures come in order" {
  var telescope = Telescope(usual, home), sky = Sky { focus: 10_000.0, motor: 10_000 }
  measured = sky.expose().measurement()
  expect telescope.report("a", 1, measured, dusk) fails :session_ended

  _ = telescope.start("a", "R", 12, dusk)
  expect telescope.start("b", "R", 12, dusk) fails :session_running
  expect telescope.report("b", 1, measured, dusk) fails :session_ended
  expect telescope.report("a", 1, measured, dusk + 30m) fails :session_ended
  expect telescope.report("a", 2, measured, dusk) fails :wrong_exposure
  expect telescope.report("a", 1, measured, dusk).has_exposure(1, measured)
  expect telescope.report("a", 1, measured, dusk) fails :wrong_exposure
}
