// These tests break each rule on purpose. The routes never do, so nothing else would notice if one
// were weakened.
import ./focuser { Focuser }
import ./setup { Setup }
import ./units { Focus }

fn idle() -> Telescope {
  setup = Setup { focuser: Focuser { min_position: 0, max_position: 999, backlash: 9 }, step: 9 }
  Telescope(setup, Focus { position: 500, filter: "R", temperature: 12 })
}

// Whether the rules allow this edit while "north" is running the session that it's given.
fn is_allowed(make_edit: fn(edit State, Session)) -> Bool {
  var before = State {}, north = idle()
  running = north.start("new", "R", 12, Moment.epoch())
  before.save("north", north, running)
  before.telescopes.put("south", idle())
  before.ended.put(("north", "old"), running)

  var after = copy before, tx = saved_state.fake_tx("vera", Moment.epoch())
  make_edit(edit after, running)
  saved_state.run_rules(before, after, edit tx)
  tx.broken_rule is none
}

test "a telescope is never removed" {
  expect not is_allowed((state, _) => state.telescopes.remove("south"))
}

test "a session is kept when it stops running" {
  expect not is_allowed((state, _) => state.telescopes.put("north", idle()))
  expect is_allowed((state, running) => {
    state.telescopes.put("north", idle())
    state.ended.put(("north", "new"), running)
  })
}

test "an ended session never changes" {
  expect not is_allowed((state, _) => state.ended.remove(("north", "old")))
}
