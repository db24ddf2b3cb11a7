import random
import ./controller { ends_sharp, follow, run_session }
import ./focuser { Approach, Focuser }
import ./measurement { Report }
import ./sky { Sky, clear_sky }
import ./units { Percent, Rate }
import ./usual { dusk, home, usual_setup }

test "an accepted focus is trusted, and a failed session returns to it" {
  var telescope = Telescope(usual_setup, home, dusk), sky = Sky { focus: 10_300.0, slack: 100 }
  expect run_session(edit telescope, edit sky).status
    == :focused(Focus { ..home, position: 10_400 })

  clear_for = each(0..11)
  failed = run_session(edit telescope, edit sky, "R", (now, n, _) => {
    now.expose(stars: if n <= clear_for { 9 } else { 0 })
  })

  expect failed.status == :failed(:unusable_exposures) and failed.fallback.position == 10_400
  expect telescope.moves() == [10_250, 10_400] and sky.optics == 10_300
}

test "one session runs at a time, and its exposures come in order" {
  var telescope = Telescope(usual_setup, home, dusk), sky = Sky { focus: 10_000.0, motor: 10_000 }
  measured = sky.expose().measurement()
  expect telescope.report("a", 1, measured, dusk) fails :session_ended

  _ = telescope.start("a", "R", 12, dusk)
  expect telescope.start("b", "R", 12, dusk) fails :session_running
  expect telescope.report("b", 1, measured, dusk) fails :session_ended
  expect telescope.report("a", 1, measured, dusk + 30m) fails :session_ended
  expect telescope.report("a", 2, measured, dusk) fails :wrong_exposure
  expect telescope.report("a", 1, measured, dusk).has_exposure(1, measured)
  expect telescope.report("a", 1, measured, dusk) fails :wrong_exposure
}

test "after a few nights, sessions start close to focus and are shorter" {
  var telescope = Telescope(usual_setup, home, dusk)
  var sky = Sky { focus: 10_000.0, slack: 100, cooling: 0.02, steps_per_degree: 80.0, noise: 0.02 }
  var misses = List<Int>(), lengths = List<Int>()
  for _ in 0..5 {
    for (filter, offset) in [("R", 0.0), ("B", 700.0), ("V", 250.0), ("R", 0.0), ("I", -400.0)] {
      sky.cool(1.5)
      sky.focus += offset
      best = (sky.focus.to_int() else panic("it's within the travel")) + sky.slack
      ended = run_session(edit telescope, edit sky, filter)
      expect ended.status is :focused(_)
      misses.push((ended.plan.start - best).abs())
      lengths.push(ended.exposures.size)
      sky.focus -= offset
    }

    sky.cool(sky.temperature - 12.0)
  }

  expect misses[1..5].all(miss => miss > 100) and misses[15..].all(miss => miss < 30)
  expect lengths[20..].sum() < lengths[..5].sum()
}

test "after the focus slips once, a colder session still starts close" {
  var telescope = Telescope(usual_setup, home, dusk)
  var sky = Sky { focus: 10_000.0, steps_per_degree: 50.0 }
  for night in 0..11 {
    expect run_session(edit telescope, edit sky).status is :focused(_)
    sky.cool(if night % 2 == 0 { 4.0 } else { -4.0 })
  }

  sky.focus += 600.0
  for _ in 0..12 {
    expect run_session(edit telescope, edit sky).status is :focused(_)
  }

  sky.cool(4.0)
  expect run_session(edit telescope, edit sky).plan.start == 10_200
}

// A telescope with no entered rate, which has focused at home and then at 10 degrees, after a slip.
// The true rate is 50.
fn after_slip(slip: F64) -> (Telescope, Sky) {
  var telescope = Telescope(usual_setup, home, dusk)
  var sky = Sky { ..clear_sky(10_000), steps_per_degree: 50.0 }
  expect run_session(edit telescope, edit sky).status is :focused(_)
  sky.cool(2.0)
  sky.focus += slip
  expect run_session(edit telescope, edit sky).status is :focused(_)
  (telescope, sky)
}

test "a wrong rate that was learned from one slip is put right on a cooling night" {
  (slipped, steady) = after_slip(600.0)
  expect slipped.rate().steps_per_degree() == -250

  var telescope = copy slipped, sky = Sky { ..steady, cooling: 0.05 }
  for _ in 0..6 {
    session = run_session(edit telescope, edit sky)
    expect ends_sharp(session, sky)
  }

  expect 25 <= telescope.rate().steps_per_degree() <= 75
}

// In hundredths of a degree for each exposure. Below 0, the night is warming.
type Cooling = Int where -5 <= it <= 5
type Slip = Int where -600 <= it <= 600

test "whatever rate one slip has taught, every session of a clear night focuses" (
  slip: Slip,
  cooling: Cooling,
) {
  (slipped, steady) = after_slip(F64(slip))
  var telescope = copy slipped, sky = Sky { ..steady, cooling: F64(cooling) / 100.0 }
  for _ in 0..12 {
    expect run_session(edit telescope, edit sky).status is :focused(_)
  }

  // A first sweep still uses the wrong rate, so stars may only be sharp once that's put right.
  expect sky.is_sharp()
}

// It's 11 degrees, but each confirmation is a tenth of a degree colder, and blurred.
fn spoil_confirmations(edit sky: Sky, _number: Int, request: search.Request) -> Report {
  is_confirming = request.purpose is :confirm
  sky.temperature = if is_confirming { 10.9 } else { 11.0 }
  sky.expose(gust: if is_confirming { 2.0 } else { 1.0 })
}

test "only a rate that was learned from fewer than three comparisons is left out of a second sweep" {
  (entered, comparisons) = (each(Rate(0), Rate(100)), each(0..=4))
  var telescope = Telescope(Setup { ..usual_setup, steps_per_degree: entered }, home, dusk)
  for index in 0..=comparisons {
    focus = Focus { ..home, position: 10_000 + 200 * index, temperature: Degrees(12 + 2 * index) }
    telescope.history.add(focus)
  }

  rate = if entered == 0 and comparisons == 0 { 0 } else { 100 }
  second_rate = if entered == 0 and comparisons < 3 { 0 } else { 100 }
  expect telescope.start("id", "R", 11, dusk).plan.start == 10_000 - rate

  // It's followed an exposure at a time, to see the fit after each confirmation.
  var sky = Sky { focus: F64(10_000 - rate) }, crossings = List<Int?>()
  while telescope.running?.exposures.size is some(taken) {
    session = follow(edit telescope, edit sky, spoil_confirmations, stop_after: taken + 1)
    if session.exposures[taken].request.purpose is :confirm {
      crossings.push(session.fit?.crossing)
    }
  }

  (first, second) = (10_000 - rate - rate / 10, 10_000 - rate - second_rate / 10)
  expect crossings == [first, first, second, second]
}

type EnteredRate = StepsPerDegree where it != 0

// Each is a filter and a temperature.
type Visits = List<(u8, i8)>

test "if a rate was entered, sessions use that or the true one, whenever the focus slips once" (
  entered: EnteredRate,
  rate: i8,
  slip: i8,
  visits: Visits,
  before_slip: u8,
) {
  var telescope = Telescope(Setup { ..usual_setup, steps_per_degree: entered }, home, dusk)

  // The last four make sure that there's enough to learn from.
  all = visits + [(0, 0), (0, 32), (0, 64), (0, 96)]
  for index, (which, warmth) in all {
    degrees = Int(warmth) / 16
    var position = 10_000 + 100 * Int(which % 2) + degrees * rate
    if index > Int(before_slip) % all.size { position += 10 * Int(slip) }
    telescope.history.add(Focus { position, filter: "{which % 2}", temperature: Degrees(degrees) })

    used = telescope.plan("0", 12).steps_per_degree
    expect used == entered or used == Rate(rate)
  }

  expect telescope.plan("0", 12).steps_per_degree == Rate(rate)
}

// Each entered offset is wrong by a different amount, so the answer shows where it came from.
test "an entered offset is used until three direct changes, and never in a chain" (
  is_listed: [Bool; 4],
  visits: List<u8>,
) {
  var setup = usual_setup
  for which in 0..4 {
    if is_listed[which] { setup.filter_offsets["{which}"] = 107 * which - 5000 }
  }

  var telescope = Telescope(setup, home, dusk), seen = List<Int>()
  for visit in visits.first_items(40) {
    base = Int(visit % 4)
    seen.push(base)
    telescope.trusted = Focus { position: 10_000 + 100 * base, filter: "{base}", temperature: 12 }
    telescope.history.add(telescope.trusted)
    for wanted in 0..4 {
      var changes = 0
      for i in 1..seen.size {
        if [(base, wanted), (wanted, base)].has((seen[i - 1], seen[i])) { changes += 1 }
      }

      offset = if is_listed[base] and is_listed[wanted] and changes < 3 {
        some(107 * (wanted - base))
      } else if seen.has(wanted) {
        some(100 * (wanted - base))
      } else {
        none
      }

      expect telescope.calibration().offsets.get("{wanted}") == offset
      expect telescope.plan("{wanted}", 12).start == telescope.trusted.position + (offset else 0)
    }
  }
}

test "changes across 2 degrees don't outvote an entered offset, until there's a rate, even of 0" {
  setup = Setup { ..usual_setup, filter_offsets: Map.of_pairs([("R", 0), ("V", 100)]) }
  var telescope = Telescope(setup, home, dusk)
  for _ in 0..2 {
    telescope.history.add(home)
    telescope.history.add(Focus { position: 10_300, filter: "V", temperature: 10 })
  }

  expect telescope.calibration().offsets.get("V") == 100
  telescope.history.add(Focus { position: 10_300, filter: "V", temperature: 8 })
  expect telescope.rate() is :learned(rate) and rate.steps_per_degree == 0
  expect telescope.calibration().offsets.get("V") == 300
}

// Each is a filter, and the change in temperature since the last focus.
type Changes = List<(u8, i8)> where it.size <= 30

// The true rate is 100, so 2 degrees would put an offset 200 steps out.
test "while no rate is known, no offset has 2 degrees of drift in it" (changes: Changes) {
  var telescope = Telescope(usual_setup, home, dusk), hundredths = 0
  for (which, warming) in changes {
    hundredths += 10 * (Int(warming) % 30)
    telescope.trusted = Focus {
      position: 10_000 + 37 * Int(which % 8) + hundredths,
      filter: "{which % 8}",
      temperature: Degrees.units(hundredths),
    }

    telescope.history.add(telescope.trusted)
    if telescope.rate() is :learned(_) { return }
    for wanted in 0..8 {
      predicted = telescope.predict("{wanted}", telescope.trusted.temperature)
      error = predicted.position - (10_000 + 37 * wanted + hundredths)
      if predicted.is_filter_known { expect error.abs() < 200 }
    }
  }
}

test "a night of corrections through four filters keeps stars sharp, with few sessions" {
  filters: List<(Filter, Int)> = [("R", 0), ("V", 100), ("I", -400), ("Ha", 1600)]
  var setup = Setup { ..usual_setup, steps_per_degree: 50 }
  for (filter, offset) in filters { setup.filter_offsets[filter] = offset }

  // The entered rate is a fifth too low, which the advice to refocus has to make up for.
  var telescope = Telescope(setup, home, dusk), sessions = 0
  var sky = Sky { ..clear_sky(9900), slack: 100, steps_per_degree: 62.5 }
  for exposure in 0..200 {
    (filter, offset) = filters[exposure % 4]
    sky.cool(0.06)
    sky.focus += F64(offset)
    if not telescope.correct(filter, units.to_celsius(sky.temperature), dusk).is_empty() {
      expect run_session(edit telescope, edit sky, filter).status is :focused(_)
      sessions += 1
    }

    sky.drive(telescope.moves())
    expect sky.is_sharp()
    sky.focus -= F64(offset)
  }

  expect sessions == 5
}

test "a focus that was saved without its time is old, and comes last among the reasons" {
  focus = Focus { ..home, position: 20_000 }
  var telescope = Telescope(Setup { ..usual_setup, steps_per_degree: 50 }, focus, dusk)
  telescope.trusted_at = none
  expect telescope.correct("R", 12, dusk) == [Refocus.age]
  expect telescope.correct("V", 30, dusk)
    == [Refocus.temperature_jump, :unknown_filter, :out_of_reach, :temperature, :age]
}

test "a predicted start that's out of reach becomes the nearest that isn't" {
  var telescope = Telescope(Setup { ..usual_setup, steps_per_degree: 1000 }, home, dusk)
  (temperature, start) = each((Degrees(11), 9000), (Degrees(-20), 150), (Degrees(40), 20_000))
  expect telescope.start("id", "R", temperature, dusk).plan.start == start
}

test "a shift that an astronomer knows of isn't taken for drift" {
  var telescope = Telescope(usual_setup, home, dusk), sky = Sky { focus: 10_000.0 }
  _ = run_session(edit telescope, edit sky)
  telescope.adjust(
    none,
    each(none, some(Approach.decreasing)),
    Focus { ..home, position: 10_200 },
    dusk,
  )

  sky = Sky { focus: 10_200.0, temperature: 5.0 }
  expect run_session(edit telescope, edit sky).status is :focused(_)
    and telescope.rate().steps_per_degree() == 0
}

// The proofs only cover calls that return, so this looks for a panic in the arithmetic.
test "wild reports on any scale end every session without a panic" (
  seed: u64,
  approach: Approach,
  tolerance_percent: Percent,
  steps_per_degree: StepsPerDegree,
) {
  var rng = random.new(seed)
  step = [1, 100, 200_000_000][rng.below(3)]
  focuser = Focuser {
    min_position: -1_000_000_000,
    max_position: 1_000_000_000,
    backlash: step,
    approach,
  }

  var setup = Setup { focuser, step, min_stars: 1, tolerance_percent, steps_per_degree }
  if rng.chance(0.5) {
    setup.filter_offsets = Map.of_pairs([("0", -1_000_000_000), ("1", 1_000_000_000), ("R", 0)])
  }

  var telescope = Telescope(setup, Focus { ..home, position: 0 }, dusk)
  for _ in 0..3 {
    (wildness, temperature) = (0.3 * rng.float(), 188.0 * rng.float() - 94.0)
    started = telescope.start("id", "{rng.below(2)}", units.to_celsius(temperature), dusk)
    focus = started.plan.start + rng.between(-2 * step, 2 * step)
    var sky = Sky { focus: F64(focus) }
    ended = follow(edit telescope, edit sky, (now, _, _) => {
      size = min(2.0 + F64((now.motor - focus).abs()) / F64(step), 10_000.0)
      var report = Report { position: now.motor, temperature, star_sizes: [size] }
      if rng.chance(wildness) { report.star_sizes = [[0.001, 5.0, 10_000.0][rng.below(3)]] }
      if rng.chance(wildness) { report.temperature += 12.0 * rng.float() - 6.0 }
      if rng.chance(wildness) { report.star_sizes = [] }
      report
    })

    expect ended.exposures.size <= 60 and telescope.moves()[1] == telescope.trusted.position
    _ = telescope.correct("{rng.below(2)}", units.to_celsius(200.0 * rng.float() - 100.0), dusk)
  }
}
