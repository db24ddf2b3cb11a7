// These tests break each rule on purpose. The routes never do, so nothing else would notice if one
// were weakened.
import server/members
import ./controller { run_session }
import ./search { Reason }
import ./setup { Setup }
import ./sky { Sky }
import ./units { Focus }
import ./usual { dusk, home, usual_setup }

// It has a rate, so that a correction moves the focuser.
const setup_with_rate = Setup { ..usual_setup, steps_per_degree: 50 }

fn idle() -> Telescope { Telescope(setup_with_rate, home, dusk) }

// A telescope and its session "new", after this many exposures or once it has found `focus`.
fn observed(exposures: Int, focus: F64 = 10_200.0) -> (Telescope, Session) {
  var telescope = idle(), sky = Sky { focus }
  session = run_session(edit telescope, edit sky, id: "new", stop_after: exposures)
  (telescope, session)
}

// A telescope that has focused at home this many times, and its last session.
fn seasoned(sessions: Int) -> (Telescope, Session) {
  var telescope = if sessions == 1 { idle() } else { seasoned(sessions - 1).0 }
  var sky = Sky { focus: 10_000.0 }
  session = run_session(edit telescope, edit sky, id: "{sessions}")
  (telescope, session)
}

// The same telescope, once that session's focus has been rejected.
fn rejected(sessions: Int) -> Telescope {
  (focused, session) = seasoned(sessions)
  var telescope = copy focused
  telescope.reject(session)
  telescope
}

fn canceled(exposures: Int) -> (Telescope, Session) {
  var telescope = observed(exposures).0
  session = telescope.stop("new", :canceled, dusk)
  (telescope, session)
}

// A telescope that's like an idle one, but for a correction.
fn corrected() -> Telescope {
  var telescope = Telescope(setup_with_rate, home, dusk)
  _ = telescope.correct("R", 10, dusk)
  telescope
}

fn astronomer_tx(now: Moment) -> Tx {
  var adding = saved_state.fake_tx("", dusk)
  vera = members.add_account(edit adding, "vera", members.no_password(), database)
  var tx = saved_state.fake_tx(vera.id, now)
  tx.members = adding.members
  tx
}

// The first rule that this edit breaks, while "north" is `exposures` into its session. "west"
// has learned one focus, at home, and "peak" has learned three.
fn broken_by(
  make_edit: fn(edit State),
  as_astronomer: Bool = false,
  exposures: Int = 2,
  now: Moment = dusk,
) -> Text? {
  var before = State {}
  before.telescopes.put("north", observed(exposures).0)
  before.telescopes.put("south", idle())
  before.ended.put(("north", "old"), canceled(0).1)
  before.telescopes.put("west", observed(60, focus: 10_000.0).0)
  before.telescopes.put("peak", seasoned(3).0)

  var after = copy before
  var tx = if as_astronomer { astronomer_tx(now) } else { saved_state.fake_tx("", now) }
  make_edit(edit after)
  saved_state.run_rules(before, after, edit tx)
  tx.broken_rule.map(rule => "{rule}")
}

test "a telescope is never removed" {
  expect broken_by(state => state.telescopes.remove("south")) == "a telescope is never removed"
}

test "a session is kept when it stops running" {
  expect broken_by(state => state.telescopes.put("north", idle()))
    == "a session is kept when it stops running"
  expect broken_by(state => state.save("north", idle(), canceled(2).1), as_astronomer: true) is none
}

test "an ended session never changes" {
  rule = "an ended session never changes"
  expect broken_by(state => state.ended.remove(("north", "old"))) == rule
  expect broken_by(state => state.ended.put(("north", "old"), canceled(1).1)) == rule
}

test "no exposure is dropped, rewritten or added along with another" {
  (telescope, session) = each(observed(1), canceled(1), observed(3, focus: 9000.0), observed(4))
  expect broken_by(state => state.save("north", telescope, session))
    == "a session only grows, an exposure at a time"
}

test "an ended session was running, and has stopped" {
  rule = "an ended session was running, and has stopped"
  expect broken_by(state => state.ended.put(("south", "new"), canceled(2).1)) == rule
  expect broken_by(state => state.ended.put(("north", "new"), canceled(2).1)) == rule
  expect broken_by(state => {
    state.telescopes.put("north", idle())
    state.ended.put(("north", "new"), observed(2).1)
  }) == rule
}

test "a session's end decides what's trusted and learned, even if an astronomer ends it" {
  rule = "an accepted focus is trusted and learned, and a failure isn't"
  as_astronomer = each(false, true)
  (focused, accepted) = observed(60)
  var unlearned = copy focused, untrusted = copy focused
  unlearned.forget()
  untrusted.adjust(none, none, home, dusk)

  // A test can't make a controller's key, so the right ending gets as far as the rule about that.
  last_but_one = accepted.exposures.size - 1
  expect broken_by(state => state.save("north", focused, accepted), as_astronomer, last_but_one)
    == "only its own controller runs a telescope's sessions"
  for wrong in [unlearned, untrusted, observed(60, focus: 9000.0).0] {
    expect broken_by(state => state.save("north", wrong, accepted), as_astronomer, last_but_one)
      == rule
    expect broken_by(state => state.save("north", wrong, canceled(2).1), as_astronomer) == rule
  }
}

test "a failed session leaves no correction, and doesn't make the trusted focus newer" {
  telescope = each(corrected(), Telescope(setup_with_rate, home, dusk + 1m))
  expect broken_by(state => state.save("north", telescope, canceled(2).1), as_astronomer: true)
    == "an accepted focus is trusted and learned, and a failure isn't"
}

test "between sessions, only an astronomer changes what's trusted or learned" {
  moved = Telescope(setup_with_rate, Focus { ..home, position: 9000 }, dusk)
  var taught = observed(60, focus: 10_000.0).0
  taught.adjust(none, none, home, dusk)  // so that it differs only in what it has learned
  renewed = Telescope(setup_with_rate, home, dusk + 1m)
  (name, telescope) = each(
    ("south", moved),
    ("south", renewed),
    ("south", taught),
    ("west", idle()),
    ("east", idle()),
  )
  expect broken_by(state => state.telescopes.put(name, telescope))
    == "only an accepted focus or an astronomer changes what's trusted or learned"
  expect broken_by(state => state.telescopes.put(name, telescope), as_astronomer: true) is none
}

test "only an astronomer rejects a focus" {
  expect broken_by(state => state.telescopes.put("peak", rejected(3)))
    == "only an accepted focus or an astronomer changes what's trusted or learned"
  expect broken_by(state => state.telescopes.put("peak", rejected(3)), as_astronomer: true) is none
}

test "not even an astronomer can make an earlier focus rejectable" {
  name = each("peak", "south")
  expect broken_by(state => state.telescopes.put(name, seasoned(2).0), as_astronomer: true)
    == "a focus becomes rejectable only as it's accepted"
}

test "a rejection takes out one focus, and never two or all" {
  telescope = each(rejected(2), rejected(1))
  expect broken_by(state => state.telescopes.put("peak", telescope), as_astronomer: true)
    == "unless it's all deleted, the learning loses only the focus that's rejected"
}

test "nothing but a rejection takes out one focus" {
  var shorter = seasoned(1).0
  shorter.adjust(none, none, home, dusk)
  var before = State {}, after = State {}, tx = astronomer_tx(dusk)
  before.telescopes.put("peak", rejected(3))
  after.telescopes.put("peak", shorter)
  saved_state.run_rules(before, after, edit tx)
  expect tx.broken_rule.map(rule => "{rule}")
    == "unless it's all deleted, the learning loses only the focus that's rejected"
}

test "only an astronomer changes a setup" {
  var wider = setup_with_rate
  wider.focuser.max_position = 30_000
  telescope = Telescope(wider, home, dusk)
  expect broken_by(state => state.telescopes.put("south", telescope))
    == "only an astronomer changes a setup"
  expect broken_by(state => state.telescopes.put("south", telescope), as_astronomer: true) is none
}

test "neither an astronomer nor a job can start a session or add an exposure" {
  (name, telescope) = each(("south", observed(0).0), ("north", observed(3).0))
  expect broken_by(state => state.telescopes.put(name, telescope), as_astronomer: each(false, true))
    == "only its own controller runs a telescope's sessions"
}

test "neither an astronomer nor a job can make a correction" {
  expect broken_by(
    state => state.telescopes.put("south", corrected()),
    as_astronomer: each(false, true),
  ) == "only its own controller corrects a telescope"
}

test "an astronomer can only cancel a session, and a job can only time one out when it's due" {
  (as_astronomer, silence) = (each(false, true), each(30m - 1ms, 30m))
  reason = each(Reason.all)
  var telescope = observed(2).0
  stopped = telescope.stop("new", reason, dusk + silence)
  broken =
    broken_by(state => state.save("north", telescope, stopped), as_astronomer, now: dusk + silence)
  if (reason is :canceled and as_astronomer) or (reason is :timed_out and silence == 30m) {
    expect broken is none
  } else {
    expect broken == "only its controller, a cancel or half an hour's silence ends a session"
  }
}
