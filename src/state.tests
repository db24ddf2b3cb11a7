// These tests break each rule on purpose. The routes never do, so nothing else would notice if one
// were weakened.
import ./focuser { Focuser }
import ./setup { Setup }
import ./sky { Sky }
import ./units { Focus }

const usual = Setup {
  focuser: Focuser { min_position: 0, max_position: 20_000, backlash: 150 },
  step: 100,
}

const home = Focus { position: 10_000, filter: "R", temperature: 12 }
const dusk = Moment.epoch()

fn idle() -> Telescope { Telescope(usual, home) }

// A telescope and its session "new", after this many exposures or once it has found `focus`.
fn observed(exposures: Int, focus: F64 = 10_200.0) -> (Telescope, Session) {
  var telescope = idle(), sky = Sky { focus }
  var session = telescope.start("new", "R", 12, dusk)
  for number in 1..=exposures {
    if telescope.running is none { break }
    sky.drive([telescope.target()])
    session = telescope.report("new", number, sky.expose().measurement(), dusk)
  }

  (telescope, session)
}

fn canceled(exposures: Int) -> (Telescope, Session) {
  var telescope = observed(exposures).0
  session = telescope.stop("new", :canceled, dusk)
  (telescope, session)
}

// The first rule that this edit breaks, while "north" is two exposures into its session.
fn broken_by(make_edit: fn(edit State)) -> Text? {
  var before = State {}
  before.telescopes.put("north", observed(2).0)
  before.telescopes.put("south", idle())
  before.ended.put(("north", "old"), canceled(0).1)

  var after = copy before, tx = saved_state.fake_tx("", dusk)
  make_edit(edit after)
  saved_state.run_rules(before, after, edit tx)
  tx.broken_rule.map(rule => "{rule}")
}

test "a telescope is never removed" {
  expect broken_by(state => state.telescopes.remove("south")) == "a telescope is never removed"
}

test "a session is kept when it stops running" {
  expect broken_by(state => state.telescopes.put("north", idle()))
    == "a session is kept when it stops running"
  expect broken_by(state => state.save("north", idle(), canceled(2).1)) is none
}

test "an ended session never changes" {
  rule = "an ended session never changes"
  expect broken_by(state => state.ended.remove(("north", "old"))) == rule
  expect broken_by(state => state.ended.put(("north", "old"), canceled(1).1)) == rule
}

test "no exposure is dropped, rewritten or added along with another" {
  (telescope, session) = each(observed(1), canceled(1), observed(3, focus: 9000.0), observed(4))
  expect broken_by(state => state.save("north", telescope, session))
    == "a session only grows, an exposure at a time"
}

test "an ended session was running, and has stopped" {
  rule = "an ended session was running, and has stopped"
  expect broken_by(state => state.ended.put(("south", "new"), canceled(2).1)) == rule
  expect broken_by(state => state.ended.put(("north", "new"), canceled(2).1)) == rule
  expect broken_by(state => {
    state.telescopes.put("north", idle())
    state.ended.put(("north", "new"), observed(2).1)
  }) == rule
}
