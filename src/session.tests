import random
import ./controller { ends_sharp, run_plan }
import ./focuser { Approach, Focuser }
import ./measurement { Flaw, Report }
import ./setup { Setup }
import ./sky { Sky, clear_sky }
import ./units { Position, Rate, SentSize }
import ./usual { usual_setup }

const usual_plan = Plan { setup: usual_setup, start: 10_000, temperature: 12, steps_per_degree: 0 }

fn Session.purposes(self) -> List<search.Purpose> {
  @exposures.map(exposure => exposure.request.purpose)
}

test "a clear night takes 11 exposures, and the last one confirms the result" {
  var sky = Sky { focus: 10_000.0 }
  session = run_plan(usual_plan, edit sky)
  expect session.status == :focused(Focus { position: 10_000, filter: "R", temperature: 12 })
  expect session.exposures.size == 11 and session.purposes()[8..] == [:bracket, :repeat, :confirm]
}

test "slack gears don't spoil the focus, from either direction" {
  var plan = usual_plan, sky = Sky { focus: F64(9000 + 137 * each(0..15)), slack: each(0, 70, 150) }
  plan.setup.focuser.approach = each(:increasing, :decreasing)
  expect run_plan(plan, edit sky).status is :focused(_) and sky.swelling() < 1.005
}

test "readings are corrected as the temperature falls" {
  cooling = Sky { focus: 10_000.0, cooling: 0.1, steps_per_degree: 100.0 }
  var corrected = copy cooling, uncorrected = copy cooling
  expect run_plan(Plan { ..usual_plan, steps_per_degree: 100 }, edit corrected).status
    is :focused(_)
  _ = run_plan(usual_plan, edit uncorrected)
  expect corrected.swelling() < 1.01 and uncorrected.swelling() > 1.05
}

test "drift that the rate explains doesn't send a session back to where stars have since faded" {
  (rate, visible_within) = each((-200, 700.0), (-100, 500.0), (100, 500.0))
  var sky = Sky {
    focus: F64(9400 + 5 * each(0..=240)),
    cooling: 0.1,
    steps_per_degree: F64(rate),
    visible_within,
  }

  session = run_plan(Plan { ..usual_plan, steps_per_degree: Rate(rate) }, edit sky)
  expect ends_sharp(session, sky)
}

test "cloud that passes is waited out, whenever it comes" {
  var sky = Sky { focus: 10_030.0 }
  from = each(1..=11)
  session = run_plan(
    usual_plan,
    edit sky,
    (now, n, _) => now.expose(stars: if from <= n < from + 7 { 2 } else { 9 }),
  )
  expect session.status is :focused(_) and sky.swelling() < 1.01
}

test "cloud that stays ends the session, after longer and longer pauses" {
  var sky = Sky { focus: 10_000.0 }
  session =
    run_plan(usual_plan, edit sky, (now, n, _) => now.expose(stars: if n > 3 { 0 } else { 9 }))
  expect session.status == :failed(:unusable_exposures) and session.exposures.size == 11
  expect [3, 4, 5, 10].map(n => search.pause_after(session.exposures[..n])) == [0s, 15s, 30s, 105s]
}

// How far along a range something is, in hundredths.
type Share = Int where 0 <= it <= 100

// A session that may start anywhere in a travel of 30 steps, and whose trusted position may be
// anywhere too. What can be reached begins at 0.
data Outset { approach: Approach, step: u8, start: Share, trusted: Share }

fn Outset.stride(self) -> Int { 20 + Int(@step) }
fn Outset.position_at(self, share: Share) -> Position { 30 * @stride() * share / 100 }

fn Outset.plan(self) -> Plan {
  (min_position, max_position) = match @approach {
    :increasing => (-150, @position_at(100))
    :decreasing => (0, @position_at(100) + 150)
  }

  focuser = Focuser { min_position, max_position, backlash: 150, approach: @approach }
  Plan { ..usual_plan, setup: Setup { focuser, step: @stride() }, start: @position_at(@start) }
}

// A clear sky whose stars can be found up to five steps from a focus that's clear of the limits.
fn Outset.sky(self, focus: Share) -> Sky {
  step = F64(@stride())
  Sky { focus: step * (4.0 + 0.22 * F64(focus)), blur: 2.5 / step, visible_within: 5.0 * step }
}

test "a focus is found if its stars show within 8 steps of the start, or at the trusted position" (
  outset: Outset,
  focus: Share,
) {
  (plan, trusted) = (outset.plan(), outset.position_at(outset.trusted))
  var sky = outset.sky(focus)
  is_in_range = (F64(plan.start) - sky.focus).abs() <= F64(8 * plan.setup.step) + sky.visible_within
    or (F64(trusted) - sky.focus).abs() <= sky.visible_within

  session = run_plan(plan, edit sky, trusted: trusted)
  expect (session.status is :focused(_)) == is_in_range
  if is_in_range { expect sky.swelling() < 1.01 }
}

fn Sky.expose_with(edit self, flaw: Flaw) -> Report {
  match flaw {
    :too_few_stars => @expose(stars: 4)
    :wrong_position => Report { ..@expose(stars: 0), position: @motor + 1 }
    :temperature_jump => Report { ..@expose(stars: 0), temperature: 85.0 }
    :scattered_sizes => Report { ..@expose(), star_sizes: [1.0, 2.0, 3.0, 4.0, 5.0] }
  }
}

// None stands for too few stars, so that most exposures have that flaw.
type OpeningFlaws = [Flaw?; 8]

test "until an exposure is valid, each with too few stars moves on to the next place" (
  outset: Outset,
  flaws: OpeningFlaws,
) {
  (plan, trusted) = (outset.plan(), outset.position_at(outset.trusted))
  (start, step) = (plan.start, plan.setup.step)
  var places: List<Int> = [start, start, trusted]
  for steps in [-4, 4, -8, 8, 0] { places.push(start + steps * step) }

  var sky = Sky { focus: 0.0 }
  session = run_plan(
    plan,
    edit sky,
    (now, n, _) => now.expose_with(flaws[n - 1] else :too_few_stars),
    trusted,
  )
  expect session.status == :failed(:unusable_exposures) and session.exposures.size == 8
  for exposure in session.exposures {
    position = places[0].clamp(0, 30 * step)
    expect exposure.request == Request { position, purpose: :bracket, sweep: 1 }
    if exposure.flaw == :too_few_stars { _ = places.remove(0) }
  }
}

type OpeningLength = Int where 1 <= it <= 7

test "after a search, a session goes on as if it had started at its first valid exposure" (
  outset: Outset,
  focus: Share,
  flaws: OpeningFlaws,
  flawed: OpeningLength,
  is_cloudy: [Bool; 4],
) {
  var sky = Sky { ..outset.sky(focus), visible_within: F64.max_value() }
  stars = List.filled_by(60, i => Size(if 1 <= i <= 4 and is_cloudy[i - 1] { 0 } else { 9 }))
  searched = run_plan(
    outset.plan(),
    edit sky,
    (now, n, _) => if n <= flawed {
      now.expose_with(flaws[n - 1] else :too_few_stars)
    } else {
      now.expose(stars[n - 1 - flawed])
    },
    outset.position_at(outset.trusted),
  )

  var from_there = Plan { ..outset.plan(), start: searched.exposures[flawed].request.position }
  from_there.setup.max_exposures -= flawed
  direct = run_plan(from_there, edit sky, (now, n, _) => now.expose(stars[n - 1]), from_there.start)
  expect searched.exposures[flawed..] == direct.exposures and searched.status == direct.status
}

test "a stalled motor or a wild temperature spoils just that exposure" {
  var sky = Sky { focus: 10_000.0 }
  session = run_plan(
    Plan { ..usual_plan, steps_per_degree: 100 },
    edit sky,
    (now, n, _) => match n {
      3 => Report { ..now.expose(), position: 77 }
      11 => Report { ..now.expose(), temperature: 85.0 }
      else => now.expose()
    },
  )

  expect session.exposures.filter_map(exposure => exposure.flaw)
    == [:wrong_position, :temperature_jump]
  expect session.status is :focused(focus) and focus.position == 10_000
}

test "a focus's temperature is the median of the last three valid exposures'" {
  var sky = clear_sky(10_000)
  session = run_plan(usual_plan, edit sky, (now, n, _) => {
    now.temperature = if n <= 8 { 12.0 } else { [11.9, 11.8, 11.6, 11.5][n - 9] }
    now.expose(stars: if n == 11 { 0 } else { 9 })
  })

  expect session.exposures.size == 12
  expect session.status == :focused(Focus { position: 10_000, filter: "R", temperature: 11.8 })
}

test "if the seeing worsens, a second sweep finds the focus" {
  var sky = Sky { focus: 10_000.0 }
  session =
    run_plan(usual_plan, edit sky, (now, n, _) => now.expose(gust: if n > 10 { 1.4 } else { 1.0 }))
  expect session.purposes()[10..13] == [:confirm, :confirm, :bracket]
  expect session.status is :focused(focus) and focus.position == 10_000
}

// The focus moves by `slip` once `after` exposures have been taken, and stays there.
fn run_with_slip(plan: Plan, edit sky: Sky, slip: F64, after: Int) -> Session {
  run_plan(plan, edit sky, (now, n, _) => {
    if n == after + 1 { now.focus += slip }
    now.expose()
  })
}

test "readings from before and after a slip that make a V aren't taken for a focus" {
  var sky = clear_sky(10_600)
  session = run_with_slip(usual_plan, edit sky, slip: -600.0, after: 5)
  expect ends_sharp(session, sky) or session.status is :failed(_)
}

test "a reading from before a slip doesn't tilt a slope of three points" {
  var sky = Sky { focus: 10_085.0, visible_within: 500.0 }
  session = run_with_slip(usual_plan, edit sky, slip: 296.0, after: 4)
  expect ends_sharp(session, sky)
}

test "after a slip of 300 to 600 steps, every session ends sharp or fails, and most end sharp" {
  var sessions = 0, sharp = 0
  for focus in 9400..=10_600 by 50 {
    for slip in [-600, -500, -400, -300, 300, 400, 500, 600] {
      if not (9400 <= focus + slip <= 10_600) { continue }
      for after in 1..=12 {
        var sky = clear_sky(focus)
        session = run_with_slip(usual_plan, edit sky, F64(slip), after)
        expect ends_sharp(session, sky) or session.status is :failed(_)
        sessions += 1
        if ends_sharp(session, sky) { sharp += 1 }
      }
    }
  }

  expect sessions == 1536 and sharp >= 1100
}

test "whenever the focus slips by two to ten steps, no blurred focus is accepted" (
  outset: Outset,
  focus: Share,
  size: Share,
  is_upward: Bool,
  stars_fade: Bool,
) {
  slip = F64(outset.stride()) * (2.0 + 0.08 * F64(size)) * if is_upward { 1.0 } else { -1.0 }
  for after in 1..=35 {
    var sky = outset.sky(focus)
    if not stars_fade { sky.visible_within = F64.max_value() }
    session = run_with_slip(outset.plan(), edit sky, slip, after)
    if session.status is :focused(_) { expect ends_sharp(session, sky) }
  }
}

test "a clear, steady session repeats only its smallest point, and at most one more" (
  outset: Outset,
  focus: Share,
) {
  var sky = outset.sky(focus)
  expect run_plan(outset.plan(), edit sky).purposes().count(it => it is :repeat) <= 2
}

// Exposure `number` has nine hot pixels of this size, and no stars.
fn run_with_hot_pixels(plan: Plan, edit sky: Sky, number: Int, size: SentSize = 1.0) -> Session {
  run_plan(plan, edit sky, (now, n, _) => {
    report = now.expose()
    if n == number { Report { ..report, star_sizes: List.filled(9, size) } } else { report }
  })
}

test "hot pixels at the end of a slope don't lead the sweep away" {
  var sky = clear_sky(10_045)
  session = run_with_hot_pixels(usual_plan, edit sky, number: 8)
  expect session.exposures[7].request.position == 9600 and ends_sharp(session, sky)
}

test "hot pixels where there are no stars are left behind by a second sweep" {
  var sky = clear_sky(10_650)
  session = run_with_hot_pixels(usual_plan, edit sky, number: 2)
  expect session.exposures[8..11].all(it => it.request.position == 9900 and it.flaw is not none)
  expect session.exposures[11].request == Request { position: 10_000, purpose: :bracket, sweep: 2 }
  expect ends_sharp(session, sky)
}

test "hot pixels at the end of the travel, where there are no stars, are left behind too" {
  var sky = Sky { focus: 19_600.0, visible_within: 350.0 }
  session = run_with_hot_pixels(Plan { ..usual_plan, start: 19_600 }, edit sky, number: 11)
  expect session.exposures[10].request.position == 20_000 and ends_sharp(session, sky)
}

test "hot pixels in any one of the first 12 exposures leave a session sharp" {
  var sky = clear_sky(9400 + 50 * each(0..25))
  session = run_with_hot_pixels(usual_plan, edit sky, number: each(1..=12))
  expect ends_sharp(session, sky)
}

test "one exposure of hot pixels never fails a session that has seen stars and would have focused" (
  outset: Outset,
  focus: Share,
  size: Share,
  visibility: Share,
) {
  var sky = outset.sky(focus)
  sky.visible_within = F64(outset.stride()) * (3.5 + 0.05 * F64(visibility))
  clear = run_plan(outset.plan(), edit sky)
  if clear.status is not :focused(_) { return }

  // From the first stars on, that includes the exposures that are too far from focus to have any.
  first = clear.exposures.find_where(it => it.flaw is none) else panic("it has focused")
  for index in first..clear.exposures.size {
    session = run_with_hot_pixels(outset.plan(), edit sky, index + 1, 0.4 + 0.02 * F64(size))
    expect session.status is :focused(_) and sky.swelling() < 1.01
  }
}

test "a result is confirmed only within the tolerance" {
  (gust, is_accepted) = each((1.1, true), (1.101, false))
  var sky = Sky { focus: 10_000.0 }
  session = run_plan(
    usual_plan,
    edit sky,
    (now, _, request) => now.expose(gust: if request.purpose is :confirm { gust } else { 1.0 }),
  )
  expect (session.status is :focused(_)) == is_accepted and session.fit?.crossing == 10_000
  expect is_accepted or session.status == :failed(:not_confirmed)
}

test "sizes that make no V aren't accepted" {
  var sky = Sky { focus: 10_000.0 }
  ragged = run_plan(
    usual_plan,
    edit sky,
    (now, _, request) => now.expose(gust: if request.position % 200 == 0 { 1.0 } else { 3.0 }),
  )
  expect ragged.status == :failed(:poor_fit)

  var uncoupled = Sky { focus: 10_000.0, blur: 0.0, noise: 0.02 }
  flat = run_plan(usual_plan, edit uncoupled)
  expect flat.status == :failed(:out_of_exposures) and flat.exposures.size == 60
}

test "a focus at the end of the travel isn't accepted from one side" {
  var sky = Sky { focus: each(19_850.0, 20_000.0, 20_400.0) }
  expect run_plan(Plan { ..usual_plan, start: 19_500 }, edit sky).status == :failed(:out_of_travel)
}

test "on rough nights, nearly every session ends close to the true focus" {
  var rng = random.new(7), focused = List<Sky>(), exposures = 0
  for night in 0..1000 {
    var sky = Sky {
      focus: 9400.0 + 1200.0 * rng.float(),
      blur: 0.0125 + 0.025 * rng.float(),
      slack: 120,
      cooling: 0.03,
      steps_per_degree: 60.0,
      noise: 0.03,
      rng: random.new(u64(night)),
    }

    session = run_plan(Plan { ..usual_plan, steps_per_degree: 60 }, edit sky, (now, _, _) => {
      now.expose(
        stars: if rng.chance(0.15) { 1 } else { 9 },
        gust: if rng.chance(0.1) { 1.5 } else { 1.0 },
      )
    })

    exposures += session.exposures.size
    if session.status is :focused(_) { focused.push(sky) }
  }

  expect focused.size >= 990 and exposures < 21_000
  expect focused.count(sky => sky.swelling() > 1.05) <= 50
  expect focused.count(sky => not sky.is_sharp()) <= 10
}
