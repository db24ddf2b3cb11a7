// The server, compared with a plain model that shares no logic with it.
import json
import server/scenarios { Reply, TestClient, power_loss, start, wait }
import ../focuser { Approach }
import ../main { with_server }
import ../sky { Sky }
import ./bodies { FocusBody, FocuserBody, SetupBody, setup_with_rate }
import ./calls {
  Taken, adjust, cancel, conflict_in, correct, follow, install, log_in, obey, reject, send,
  start_session, trusted_in,
}

with scenarios

// A session that ended `focused`, the position that was trusted as it started, and what has
// happened since. `number` counts sessions from 0.
data Found {
  number: Int,
  earlier: Int,
  is_rejected: Bool = false,
  is_overridden: Bool = false,
  is_forgotten: Bool = false,
}

// What the rules say that the server holds. `silence` is none unless a session is running. Every
// focus is in R at 12 degrees, so the entered rate and offsets are never outvoted.
data Model {
  max_position: Int = 20_000,
  approach: Approach = :increasing,
  trusted: Int = 10_000,
  age: Duration = 0s,
  corrected: Int? = none,
  has_entered: Bool = true,
  learned: Int = 0,
  found: List<Found> = [],
  ended: Int = 0,
  exposures: Int = 0,
  silence: Duration? = none,
}

fn Model.is_idle(self) -> Bool { @silence is none }

fn Model.begin_session(edit self) {
  @exposures = 0
  @silence = 0s
  @corrected = none
}

fn Model.add_exposure(edit self) {
  @exposures += 1
  @silence = 0s
}

fn Model.end_session(edit self) {
  @silence = none
  @ended += 1
}

fn Model.accept_focus(edit self, number: Int, position: Int) {
  @found.push(Found { number, earlier: @trusted })
  @trusted = position
  @age = 0s
  @learned += 1
  @end_session()
}

fn Model.pass_time(edit self, time: Duration) {
  @age += time
  @silence = @silence.map(silence => silence + time)
  if @silence is some(silence) and silence >= 30m { @end_session() }
}

// Returns the code of the refusal, if there is one. The setup has no rate or offsets.
fn Model.adjust(edit self, max_position: Int, named: Approach?, trusted: Int?) -> Text? {
  if not @is_idle() { return "session_running" }
  approach = named else @approach
  if approach != @approach and trusted is none { return "trusted_needed" }

  @max_position = max_position
  @approach = approach
  @corrected = none
  @has_entered = false
  if trusted is some(position) {
    @trusted = position
    @age = 0s
    for edit found in @found { found.is_overridden = true }
  }

  none
}

fn Model.forget(edit self) {
  @learned = 0
  @corrected = none
  for edit found in @found { found.is_forgotten = true }
}

fn Model.expect_next(self, reply: Reply, path: Str = "next.") {
  (run_up, position) = (reply.int_at("{path}moves.0"), reply.int_at("{path}moves.1"))
  expect 0 <= run_up <= @max_position and 0 <= position <= @max_position
  expect position - run_up == if @approach is :increasing { 150 } else { -150 }
  if @is_idle() {
    expect reply.text_at("{path}action") == "hold" and position == (@corrected else @trusted)
  } else {
    expect reply.int_at("{path}exposure") == @exposures + 1
  }
}

// Returns the reasons to refocus. The temperature is `fifths` of a degree over the trusted one.
fn Model.correct(edit self, filter: Str, fifths: Int) -> List<Text> {
  offset: Int? = match filter {
    "R" => 0
    "V" if @has_entered => 100
    "Ha" if @has_entered => 6000
    else => none
  }

  wanted = @trusted + (offset else 0) + if @has_entered { 10 * fifths } else { 0 }
  estimate = match @approach {
    :increasing => wanted.clamp(150, @max_position)
    :decreasing => wanted.clamp(0, @max_position - 150)
  }

  if fifths.abs() <= 50 and (estimate - (@corrected else @trusted)).abs() >= 20 {
    @corrected = estimate
  }

  var reasons = List<Text>()
  if fifths.abs() > 50 { reasons.push("temperature_jump") }
  if offset is none { reasons.push("unknown_filter") }
  if estimate != wanted { reasons.push("out_of_reach") }
  if fifths.abs() >= 10 { reasons.push("temperature") }
  if @age >= if @has_entered { 30m } else { 2h } { reasons.push("age") }
  reasons
}

// Returns the code of the refusal, if there is one.
fn Model.reject(edit self, number: Int) -> Text? {
  if not @is_idle() { return "session_running" }
  edit latest = @found.last() else return "not_rejectable"
  if latest.number != number or latest.is_rejected or latest.is_overridden {
    return "not_rejectable"
  }

  latest.is_rejected = true
  if not latest.is_forgotten { @learned -= 1 }
  @trusted = latest.earlier
  @age = 24h
  @corrected = none
  none
}

type Action =
  | begin
  | begin_again
  | expose
  | expose_again
  | find_focus
  | cloud_over
  | call_off
  | shorten_travel
  | lengthen_travel
  | send_setup(approach: Approach?, has_trusted: Bool)
  | correct(filter: u8, warming: i8)
  | forget
  | reject(back: u8)
  | idle
  | lose_power

type Actions = List<Action> where it.size <= 16

// The server's clients and the model, with every start and report that has been taken so far.
data Trial {
  vera: TestClient,
  north: TestClient,
  model: Model = Model {},
  starts: List<TestClient> = [],
  reports: List<Taken> = [],
}

fn compare_with_model(actions: [Action]) {
  offsets: List<(Text, Int)> = [("R", 0), ("V", 100), ("Ha", 6000)]
  setup = SetupBody { ..setup_with_rate, refocus_minutes: 30 }.with_offsets(offsets)
  vera = log_in("vera")
  var trial = Trial { vera, north: install(vera, setup: setup) }
  for action in actions {
    trial.act(action)
    trial.expect_agreement()
  }
}

fn Trial.act(edit self, action: Action) {
  // Repeating the latest start is a way to ask how its session stands.
  running = if @model.is_idle() { none } else { @starts.last().map(it => start_session(it)) }
  match action {
    :begin => @begin()
    :begin_again => for keyed in @starts { @model.expect_next(start_session(keyed)) }
    :expose => if running is some(reply) { @expose(reply) }
    :expose_again => for taken in @reports { @model.expect_next(send(@north, taken)) }
    :find_focus => if running is some(reply) { @find_focus(reply) }
    :cloud_over => if running is some(reply) { @cloud_over(reply) }
    :call_off => if running is some(reply) { @call_off(reply) }
    :shorten_travel => @adjust(max_position: 9000, named: none, trusted: 5000)
    :lengthen_travel => @adjust(max_position: 20_000, named: none, trusted: 15_000)
    :send_setup(named, true) => @adjust(max_position: 20_000, named, trusted: 10_000)
    :send_setup(named, false) => @adjust(max_position: 20_000, named, trusted: none)
    :correct(which, warming) => @correct(["R", "V", "Ha", "OIII"][which % 4], Int(warming) / 2)
    :forget => @forget()
    :reject(back) => @reject(@starts.size - 1 - Int(back) % @starts.size)
    :idle => {
      wait(16m)
      @model.pass_time(16m)
    }
    :lose_power => {
      power_loss()
      start([])
    }
  }
}

fn Trial.expect_agreement(self) {
  @model.expect_next(@north.get("/telescopes/north/next"), path: "")
  expect @vera.get("/telescopes/north").int_at("trusted.position") == @model.trusted
  expect @vera.get("/telescopes/north/learning").int_at("focuses") == @model.learned
  expect @vera.get("/telescopes/north/sessions").int_at("ended.size") == @model.ended
}

// The focus is always a step below the trusted position, so that accepting it changes something.
fn Trial.focus(self) -> Int { @model.trusted - 100 }

fn Trial.sky(self) -> Sky { Sky { focus: F64(@focus()) } }

fn Trial.begin(edit self) {
  keyed = @north.with_header("idempotency-key", "start-{@starts.size}")
  expect start_session(keyed).status() == if @model.is_idle() { 201 } else { 409 }
  if @model.is_idle() {
    @starts.push(keyed)
    @model.begin_session()
  }
}

// It stops short of the 11 exposures that could end the session.
fn Trial.expose(edit self, running: Reply) {
  if @model.exposures >= 10 { return }
  var sky = @sky()
  taken = obey(running, edit sky)
  @model.add_exposure()
  @model.expect_next(send(@north, taken))
  @reports.push(taken)
}

fn Trial.find_focus(edit self, running: Reply) {
  var sky = @sky()
  @model.accept_focus(@starts.size - 1, @focus())
  @model.expect_next(follow(@north, running, edit sky).last())
}

fn Trial.cloud_over(edit self, running: Reply) {
  var sky = @sky()
  began = Clock.now()
  @model.end_session()
  @model.expect_next(follow(@north, running, edit sky, stars: 0).last())
  @model.pass_time(Clock.now() - began)
}

fn Trial.call_off(edit self, running: Reply) {
  @model.end_session()
  @model.expect_next(cancel(@vera, running))
}

fn Trial.adjust(edit self, max_position: Int, named: Approach?, trusted: Int?) {
  setup = SetupBody { focuser: FocuserBody { max_position, approach: named } }
  reply = adjust(@vera, setup, trusted.map(position => FocusBody { position }))
  if @model.adjust(max_position, named, trusted) is some(code) {
    expect reply.status() == if code == "session_running" { 409 } else { 400 }
    expect reply.text_at("error") == code
  } else {
    expect reply.status() == 200
  }
}

fn Trial.correct(edit self, filter: Str, fifths: Int) {
  reply = correct(@north, filter, 12.0 + F64(fifths) / 5.0)
  expect reply.status() == if @model.is_idle() { 200 } else { 409 }
  if @model.is_idle() {
    expect reply.json_at("refocus") == json.encode(@model.correct(filter, fifths))
    @model.expect_next(reply)
  }
}

fn Trial.forget(edit self) {
  expect @vera.delete("/telescopes/north/learning").status() == 204
  @model.forget()
}

fn Trial.reject(edit self, number: Int) {
  reply = reject(@vera, start_session(@starts[number]))
  if @model.reject(number) is some(code) {
    expect conflict_in(reply) == code
  } else {
    expect trusted_in(reply) == (@model.trusted, "R", "12.00")
  }
}

test "the server agrees with a plain model of a telescope" (actions: Actions) {
  set_time_limit(5m)
  with_server(() => compare_with_model([Action.begin] + actions))
}

test "the approach changes only when a new one is named, along with a trusted position" {
  var actions: List<Action> = [:send_setup(each(Approach.all), true), :begin]
  if each(true, false) { actions.push(:find_focus) }
  actions.push(
    :send_setup(each(none, some(Approach.increasing), some(Approach.decreasing)), each(false, true))
  )
  with_server(() => compare_with_model(actions))
}

test "a correction outlasts repeats and refusals, and ends with a start, a PATCH or forgetting" {
  between: Action = each(
    Action.begin,
    :begin_again,
    :expose_again,
    :shorten_travel,
    :send_setup(none, false),
    :send_setup(some(:decreasing), false),
    :forget,
    :lose_power,
  )

  with_server(() => compare_with_model([
    :begin,
    :expose,
    :cloud_over,
    :correct(2, -20),
    between,
    :idle,
    :idle,
    :correct(1, 120),
  ]))
}

test "whatever follows a focus, rejecting it and the one before goes as the model says" {
  between: List<Action> = each(
    List<Action>(),
    [:begin],
    [:begin, :cloud_over],
    [:begin, :idle, :idle],
    [:begin, :find_focus, :reject(0)],
    [:begin, :forget, :find_focus],
    [:forget],
    [:shorten_travel],
    [:send_setup(none, false)],
    [:send_setup(some(:decreasing), false)],
    [:send_setup(some(:decreasing), true)],
    [:lose_power],
  )

  focuses: List<Action> = [:begin, :find_focus, :begin, :expose, :find_focus, :correct(1, -20)]
  rejections: List<Action> = [:reject(1), :reject(0), :reject(0), :reject(1)]
  repeats: List<Action> = [:begin_again, :expose_again, :correct(0, 0), :begin, :call_off]
  with_server(() => compare_with_model(focuses + between + rejections + repeats))
}

test "sending a start or a report again doesn't keep a session alive" {
  with_server(() => compare_with_model([
    :begin,
    :expose,
    :idle,
    :expose_again,
    :begin_again,
    :idle,
  ]))
}
