// These tests run the real server on a simulated network, disk and clock.
import json
import tasks
import server/access_test { Customer }
import server/request_search
import server/scenarios { Reply, TestClient, anonymous, as_user, kill, power_loss, start, wait }
import server/two_worlds
import server/verbs { Verbs }
import ./focuser { Approach }
import ./sky { Sky }
import ./scenes/bodies { FocusBody, FocuserBody, SetupBody, known_setup, usual_setup }
import ./scenes/calls {
  Taken, add_astronomer, adjust, cancel, conflict_in, correct, corrected, evidence_of, focus_at,
  focus_count, follow, held, install, log_in, new_controller, obey, reach_confirmation, register,
  reject, send, set_travel, shown_offsets, shown_rate, start_session, trusted_in,
}

with scenarios

const admin_settings: [Str; 2] = ["ADMIN_NAME=vera", "ADMIN_PASSWORD=vera password"]

pub fn with_server(scene: fn()) { scenarios.run(main, settings: admin_settings, scene) }

test "of the keys that are made for a telescope at once, just one works" {
  set_time_limit(120s)
  has_a_key = each(false, true)
  with_server(() => {
    vera = log_in("vera")
    _ = add_astronomer(vera, "annie")
    astronomers = [vera, log_in("annie")]
    expect register(vera).status() == 201
    var controllers = List<TestClient>()
    if has_a_key { controllers.push(new_controller(vera, "north")) }

    both = simulate(only: [], () => {
      tasks.map_index(2, i => astronomers[i].post("/telescopes/north/key", "\{}"))
    })

    for reply in both {
      if has_a_key and reply.status() == 409 { continue }
      controllers.push(as_user("north").with_login(reply, token_at: "key"))
    }

    works = controllers.map(north => north.get("/telescopes/north").status() == 200)
    expect works.count(it => it) == 1 and not (has_a_key and works[0])
  })
}

test "a wrong focus is taken back, once and by one step, and so can a later one be" {
  with_server(() => {
    vera = log_in("vera")
    north = install(vera)
    _ = focus_at(north, 10_000, 12.0)
    second = focus_at(north, 9900, 10.0).last()
    third = focus_at(north, 10_100, 8.0).last()
    expect shown_rate(vera) == ("-25.00", true) and corrected(north, "R", 7.0).0 == 10_125

    before = evidence_of(vera, third)
    rejected = reject(vera, third)
    expect trusted_in(rejected) == (9900, "R", "10.00")
    expect rejected.body == vera.get("/telescopes/north").body
    expect north.get("/telescopes/north/next").body
      == `{"action":"hold","position":9900,"moves":[9750,9900]}`
    expect focus_count(vera) == 2 and shown_rate(vera) == ("50.00", true)
    expect evidence_of(vera, third).body == before.body
      and before.text_at("session.status") == "focused"
    expect corrected(north, "R", 9.0) == (9850, `["age"]`)

    kill()
    start([])
    expect conflict_in(reject(vera, third)) == "not_rejectable"
    expect conflict_in(reject(vera, second)) == "not_rejectable"
    expect held(north) == 9850 and focus_count(vera) == 2

    fourth = focus_at(north, 9800, 8.0)
    expect fourth.positions().first() == 9800 and fourth.positions().last() == 9800
    expect focus_count(vera) == 3 and shown_rate(vera) == ("50.00", true)
    expect corrected(north, "R", 8.0).1 == "[]"
    expect trusted_in(reject(vera, fourth.last())) == (9900, "R", "10.00")
      and focus_count(vera) == 2
  })
}

test "a rejection goes back to the earlier filter, and unlearns the offset" {
  with_server(() => {
    vera = log_in("vera")
    north = install(vera)
    _ = focus_at(north, 10_100)
    expect trusted_in(reject(vera, focus_at(north, 10_400, filter: "V").last()))
      == (10_100, "R", "12.00")
    expect shown_offsets(vera) == `{"R":0}`
    expect corrected(north, "V", 12.0) == (10_100, `["unknown_filter","age"]`)
  })
}

test "nothing is rejected during a session, and one that fails doesn't stand in the way" {
  with_server(() => {
    vera = log_in("vera")
    north = install(vera)
    first = focus_at(north, 10_200).last()
    second = start_session(north)
    expect conflict_in(reject(vera, first)) == "session_running"
    expect conflict_in(reject(vera, second)) == "session_running"
    expect vera.post("/telescopes/north/sessions/unknown/reject", "").status() == 404

    expect cancel(north, second).status() == 200
    expect conflict_in(reject(vera, second)) == "not_rejectable"
    expect trusted_in(reject(vera, first)) == (10_000, "R", "12.00") and focus_count(vera) == 0
  })
}

test "a focus can't be rejected once an astronomer has given a trusted one, even the same" {
  with_server(() => {
    vera = log_in("vera")
    north = install(vera)
    session = focus_at(north, 10_200).last()
    expect adjust(vera, trusted: FocusBody { position: 10_200 }).status() == 200
    expect conflict_in(reject(vera, session)) == "not_rejectable"
    expect held(north) == 10_200 and focus_count(vera) == 1
  })
}

test "a focus can be rejected after the learning has been deleted" {
  with_server(() => {
    vera = log_in("vera")
    north = install(vera)
    _ = focus_at(north, 10_100)
    second = focus_at(north, 10_300).last()
    expect vera.delete("/telescopes/north/learning").status() == 204
    expect trusted_in(reject(vera, second)) == (10_100, "R", "12.00") and focus_count(vera) == 0
  })
}

test "only an astronomer rejects a focus, and only under its own telescope's name" {
  with_server(() => {
    vera = log_in("vera")
    (north, south) = (install(vera), install(vera, "south"))
    session = focus_at(north, 10_200).last()
    for client in [north, south, anonymous()] { expect reject(client, session).status() == 401 }
    for name in ["south", "west"] { expect reject(vera, session, name).status() == 404 }
    expect vera.post("/telescopes/north/sessions/unknown/reject", "\{}").status() == 404
    expect held(north) == 10_200 and focus_count(vera) == 1
  })
}

test "a rejection is refused for as long as the earlier position or its run-up is out of reach" {
  narrower = each(
    FocuserBody { min_position: 10_001 },
    FocuserBody { min_position: 9851 },
    FocuserBody { backlash: 10_001 },
  )

  with_server(() => {
    vera = log_in("vera")
    north = install(vera)
    session = focus_at(north, 10_200).last()
    adjusted = adjust(vera, SetupBody { ..known_setup, focuser: narrower })
    expect corrected(north, "V", 12.0) == (10_300, "[]")

    refused = reject(vera, session)
    expect conflict_in(refused) == "not_rejectable" and refused.contains("out of reach")
    expect vera.get("/telescopes/north").body == adjusted.body
    expect held(north) == 10_300 and focus_count(vera) == 1

    expect adjust(vera, SetupBody { focuser: FocuserBody { min_position: 9850 } }).status() == 200
    expect trusted_in(reject(vera, session)) == (10_000, "R", "12.00")
    expect north.get("/telescopes/north/next").json_at("moves") == "[9850,10000]"
  })
}

test "of two starts or two reports at once, one is taken" {
  with_server(() => {
    north = install(log_in("vera"))
    statuses = simulate(only: [], () => {
      starts = tasks.map_index(2, _ => start_session(north))
      started = starts.first_where(reply => reply.status() == 201) else panic("neither started")
      var sky = Sky { focus: 10_000.0 }
      taken = obey(started, edit sky)
      rivals = [taken, Taken { ..taken, report: sky.expose(gust: 2.0) }]
      (starts + tasks.map_index(2, i => send(north, rivals[i]))).map(reply => reply.status())
    })

    expect statuses.sorted() == [200, 201, 409, 409]
  })
}

test "of a confirmation and a cancel at once, one decides where the focuser goes" {
  set_time_limit(120s)
  with_server(() => {
    vera = log_in("vera")
    north = install(vera)
    var sky = Sky { focus: 10_100.0 }
    reply = reach_confirmation(north, edit sky)
    taken = obey(reply, edit sky)
    both = simulate(only: [], () => {
      tasks.map_index(2, i => if i == 0 { send(north, taken) } else { cancel(vera, reply) })
    })

    expect both.map(answer => answer.status()).sorted() == [200, 409]
    (winner, position) = if both[0].status() == 200 { (0, 10_100) } else { (1, 10_000) }
    expect both[winner].int_at("next.position") == position
    expect north.get("/telescopes/north").int_at("trusted.position") == position
  })
}

test "a start that races with a lower limit either stops the change or keeps to it" {
  with_server(() => {
    vera = log_in("vera")
    north = install(vera)
    both = simulate(only: [], () => {
      tasks.map_index(2, i => if i == 0 {
        start_session(north)
      } else {
        set_travel(vera, 9000, trusted: 5000)
      })
    })

    expect (both[1].status(), both[0].int_at("next.position")) is (200, 5000) | (409, 10_000)
  })
}

test "a correction that races with a lower limit never leaves the focuser past it" {
  with_server(() => {
    vera = log_in("vera")
    north = install(vera, setup: known_setup)
    lower = known_setup.with_max_position(10_020)
    both = simulate(only: [], () => {
      tasks.map_index(2, i => if i == 0 { correct(north, "V", 11.0) } else { adjust(vera, lower) })
    })

    expect both[1].status() == 200
    expect (both[0].int_at("next.position"), held(north)) is (10_050, 10_000)
      | (10_000, 10_000)
      | (10_020, 10_020)
  })
}

test "a correction that races with a start holds or is refused, and isn't returned to" {
  with_server(() => {
    north = install(log_in("vera"), setup: known_setup)
    both = simulate(only: [], () => {
      tasks.map_index(2, i => if i == 0 { correct(north, "V", 11.0) } else { start_session(north) })
    })

    if both[0].status() != 409 {
      expect both[0].json_at("next") == `{"action":"hold","position":10050,"moves":[9900,10050]}`
    }

    expect both[1].int_at("next.position") == 10_000
    expect cancel(north, both[1]).int_at("next.position") == 10_000
  })
}

test "whatever fails during a correction, one that was answered is kept, and a retry is the same" {
  set_time_limit(120s)
  with_server(() => {
    north = install(log_in("vera"), setup: known_setup)
    cut_off = simulate(() => correct(north, "V", 11.0))
    position = held(north)
    expect position == 10_050 or (position == 10_000 and cut_off.end is not :status(200))
    expect corrected(north, "V", 11.0).0 == 10_050
  })
}

test "of two rejections at once, one is taken" {
  set_time_limit(120s)
  with_server(() => {
    vera = log_in("vera")
    north = install(vera)
    _ = focus_at(north, 10_100)
    wrong = focus_at(north, 10_300).last()
    both = simulate(only: [], () => tasks.map_index(2, _ => reject(vera, wrong)))
    expect both.map(reply => reply.status()).sorted() == [200, 409]
    expect held(north) == 10_100 and focus_count(vera) == 1
  })
}

test "a rejection that races with a start is either refused or returned to" {
  set_time_limit(120s)
  with_server(() => {
    vera = log_in("vera")
    north = install(vera)
    wrong = focus_at(north, 10_200).last()
    both = simulate(only: [], () => {
      tasks.map_index(2, i => if i == 0 { reject(vera, wrong) } else { start_session(north) })
    })

    position = both[1].int_at("next.position")
    expect (both[0].status(), position, focus_count(vera)) is (200, 10_000, 0) | (409, 10_200, 1)
    expect cancel(north, both[1]).int_at("next.position") == position
  })
}

test "whatever fails during a rejection, it's all or nothing, and a retry takes no second focus" {
  set_time_limit(120s)
  with_server(() => {
    vera = log_in("vera")
    north = install(vera)
    _ = focus_at(north, 10_100)
    wrong = focus_at(north, 10_300).last()
    cut_off = simulate(() => reject(vera, wrong))
    is_done = held(north) == 10_100
    expect is_done or (held(north) == 10_300 and cut_off.end is not :status(200))
    expect focus_count(vera) == if is_done { 1 } else { 2 }

    expect reject(vera, wrong).status() == if is_done { 409 } else { 200 }
    expect held(north) == 10_100 and focus_count(vera) == 1
  })
}

test "a rejection that's sent again with its key gets its first reply, and spares a later focus" {
  with_server(() => {
    vera = log_in("vera")
    north = install(vera)
    (retrying, wrong) =
      (vera.with_header("idempotency-key", "slip"), focus_at(north, 10_300).last())
    first = reject(retrying, wrong)
    _ = focus_at(north, 10_100)
    expect trusted_in(first).0 == 10_000 and reject(retrying, wrong).body == first.body
    expect held(north) == 10_100 and focus_count(vera) == 1
  })
}

test "a setup that leaves out the approach doesn't undo a reversal that races with it" {
  with_server(() => {
    vera = log_in("vera")
    expect register(vera).status() == 201
    both = simulate(only: [], () => {
      tasks.map_index(2, i => if i == 0 {
        adjust(vera, usual_setup)
      } else {
        adjust(vera, usual_setup.with_approach(:decreasing), FocusBody {})
      })
    })

    expect both.map(reply => reply.status()) == [200, 200]
    expect vera.get("/telescopes/north").text_at("setup.focuser.approach") == "decreasing"
  })
}

test "whatever fails as a session starts, a retry with its key leaves one session" {
  set_time_limit(120s)
  with_server(() => {
    north = install(log_in("vera"))
    retrying = north.with_header("idempotency-key", "first-light")
    cut_off = simulate(() => start_session(retrying))
    retried = start_session(retrying)
    expect retried.status() == 201 and retried.json_at("next.moves") == "[9850,10000]"
    if cut_off.end is :status(201) { expect retried.body == cut_off.body }
    expect north.get("/telescopes/north/sessions").int_at("ended.size") == 0
  })
}

test "whatever fails as a session ends, a retry accepts its focus once" {
  set_time_limit(120s)
  with_server(() => {
    north = install(log_in("vera"))
    var sky = Sky { focus: 10_100.0 }
    reply = reach_confirmation(north, edit sky)
    taken = obey(reply, edit sky)
    cut_off = simulate(() => send(north, taken))
    is_held = north.get("/telescopes/north/next").text_at("action") == "hold"
    if cut_off.end is :status(200) { expect is_held }
    expect north.get("/telescopes/north").int_at("trusted.position")
      == if is_held { 10_100 } else { 10_000 }

    retried = send(north, taken)
    expect retried.int_at("session.exposure_count") == reply.int_at("next.exposure")
    expect retried.int_at("next.position") == 10_100 and retried.text_at("next.action") == "hold"
  })
}

type Action =
  | begin
  | begin_again
  | expose
  | expose_again
  | find_focus
  | cloud_over
  | call_off
  | shorten_travel
  | lengthen_travel
  | send_setup(approach: Approach?, has_trusted: Bool)
  | correct(filter: u8, warming: i8)
  | forget
  | reject(back: u8)
  | idle
  | lose_power

type Actions = List<Action> where it.size <= 16

// A session that ended `focused`, the position that was trusted as it started, and what has
// happened since. `number` counts sessions from 0.
data Found {
  number: Int,
  earlier: Int,
  is_rejected: Bool = false,
  is_overridden: Bool = false,
  is_forgotten: Bool = false,
}

// What the rules say that the server holds. `silence` is none unless a session is running. Every
// focus is in R at 12 degrees, so the entered rate and offsets are never outvoted.
data Model {
  max_position: Int = 20_000,
  approach: Approach = :increasing,
  trusted: Int = 10_000,
  age: Duration = 0s,
  corrected: Int? = none,
  has_entered: Bool = true,
  learned: Int = 0,
  found: List<Found> = [],
  ended: Int = 0,
  exposures: Int = 0,
  silence: Duration? = none,
}

fn Model.end_session(edit self) {
  @silence = none
  @ended += 1
}

fn Model.expect_next(self, reply: Reply, path: Str = "next.") {
  (run_up, position) = (reply.int_at("{path}moves.0"), reply.int_at("{path}moves.1"))
  expect 0 <= run_up <= @max_position and 0 <= position <= @max_position
  expect position - run_up == if @approach is :increasing { 150 } else { -150 }
  if @silence is none {
    expect reply.text_at("{path}action") == "hold" and position == (@corrected else @trusted)
  } else {
    expect reply.int_at("{path}exposure") == @exposures + 1
  }
}

// Returns the reasons to refocus. The temperature is `fifths` of a degree over the trusted one.
fn Model.correct(edit self, filter: Str, fifths: Int) -> List<Text> {
  offset: Int? = match filter {
    "R" => 0
    "V" if @has_entered => 100
    "Ha" if @has_entered => 6000
    else => none
  }

  wanted = @trusted + (offset else 0) + if @has_entered { 10 * fifths } else { 0 }
  estimate = match @approach {
    :increasing => wanted.clamp(150, @max_position)
    :decreasing => wanted.clamp(0, @max_position - 150)
  }

  if fifths.abs() <= 50 and (estimate - (@corrected else @trusted)).abs() >= 20 {
    @corrected = estimate
  }

  var reasons = List<Text>()
  if fifths.abs() > 50 { reasons.push("temperature_jump") }
  if offset is none { reasons.push("unknown_filter") }
  if estimate != wanted { reasons.push("out_of_reach") }
  if fifths.abs() >= 10 { reasons.push("temperature") }
  if @age >= if @has_entered { 30m } else { 2h } { reasons.push("age") }
  reasons
}

// Returns the code of the refusal, if there is one.
fn Model.reject(edit self, number: Int) -> Text? {
  if @silence is not none { return "session_running" }
  edit latest = @found.last() else return "not_rejectable"
  if latest.number != number or latest.is_rejected or latest.is_overridden {
    return "not_rejectable"
  }

  latest.is_rejected = true
  if not latest.is_forgotten { @learned -= 1 }
  @trusted = latest.earlier
  @age = 24h
  @corrected = none
  none
}

fn compare_with_model(actions: [Action]) {
  vera = log_in("vera")
  setup = SetupBody { ..known_setup, refocus_minutes: 30 }.with_offsets([
    ("R", 0),
    ("V", 100),
    ("Ha", 6000),
  ])
  north = install(vera, setup: setup)
  var model = Model {}, starts = List<TestClient>(), reports = List<Taken>()
  for action in actions {
    // Repeating the latest start is a way to ask how its session stands.
    running = if model.silence is none { none } else { starts.last().map(it => start_session(it)) }
    var sky = Sky { focus: F64(model.trusted - 100) }
    match action {
      :begin => {
        keyed = north.with_header("idempotency-key", "start-{starts.size}")
        expect start_session(keyed).status() == if running is none { 201 } else { 409 }
        if running is none {
          starts.push(keyed)
          model = Model { ..model, exposures: 0, silence: 0s, corrected: none }
        }
      }
      :begin_again => for keyed in starts { model.expect_next(start_session(keyed)) }

      // It stops short of the 11 exposures that could end the session.
      :expose => if running is some(reply) and model.exposures < 10 {
        taken = obey(reply, edit sky)
        model = Model { ..model, exposures: model.exposures + 1, silence: 0s }
        model.expect_next(send(north, taken))
        reports.push(taken)
      }
      :expose_again => for taken in reports { model.expect_next(send(north, taken)) }
      :find_focus => if running is some(reply) {
        model.found.push(Found { number: starts.size - 1, earlier: model.trusted })
        model = Model { ..model, trusted: model.trusted - 100, age: 0s, learned: model.learned + 1 }
        model.end_session()
        model.expect_next(follow(north, reply, edit sky).last())
      }
      :cloud_over => if running is some(reply) {
        model.end_session()
        began = Clock.now()
        model.expect_next(follow(north, reply, edit sky, stars: 0).last())
        model.age += Clock.now() - began
      }
      :call_off => if running is some(reply) {
        model.end_session()
        model.expect_next(cancel(vera, reply))
      }
      :shorten_travel | :lengthen_travel => {
        (max_position, trusted) = if action is :shorten_travel {
          (9000, 5000)
        } else {
          (20_000, 15_000)
        }

        expect set_travel(vera, max_position, trusted).status()
          == if running is none { 200 } else { 409 }
        if running is none {
          for edit found in model.found { found.is_overridden = true }
          model = Model {
            ..model,
            max_position,
            trusted,
            age: 0s,
            corrected: none,
            has_entered: false,
          }
        }
      }
      :send_setup(named, has_trusted) => {
        trusted = if has_trusted { some(FocusBody {}) } else { none }
        reply = adjust(vera, usual_setup.with_approach(named), trusted)
        approach = named else model.approach
        if running is not none {
          expect reply.status() == 409
        } else if approach != model.approach and not has_trusted {
          expect reply.status() == 400 and reply.text_at("error") == "trusted_needed"
        } else {
          expect reply.status() == 200
          model = Model {
            ..model,
            max_position: 20_000,
            approach,
            corrected: none,
            has_entered: false,
          }

          if has_trusted {
            model = Model { ..model, trusted: 10_000, age: 0s }
            for edit found in model.found { found.is_overridden = true }
          }
        }
      }
      :correct(which, warming) => {
        (filter, fifths) = (["R", "V", "Ha", "OIII"][which % 4], Int(warming) / 2)
        reply = correct(north, filter, 12.0 + F64(fifths) / 5.0)
        expect reply.status() == if running is none { 200 } else { 409 }
        if running is none {
          expect reply.json_at("refocus") == json.encode(model.correct(filter, fifths))
          model.expect_next(reply)
        }
      }
      :forget => {
        expect vera.delete("/telescopes/north/learning").status() == 204
        model = Model { ..model, learned: 0, corrected: none }
        for edit found in model.found { found.is_forgotten = true }
      }
      :reject(back) => {
        number = starts.size - 1 - Int(back) % starts.size
        reply = reject(vera, start_session(starts[number]))
        if model.reject(number) is some(code) {
          expect conflict_in(reply) == code
        } else {
          expect trusted_in(reply) == (model.trusted, "R", "12.00")
        }
      }
      :idle => {
        wait(16m)
        model.age += 16m
        model.silence = model.silence.map(silence => silence + 16m)
        if model.silence is some(silence) and silence >= 30m { model.end_session() }
      }
      :lose_power => {
        power_loss()
        start([])
      }
    }

    model.expect_next(north.get("/telescopes/north/next"), path: "")
    expect vera.get("/telescopes/north").int_at("trusted.position") == model.trusted
    expect vera.get("/telescopes/north/learning").int_at("focuses") == model.learned
    expect vera.get("/telescopes/north/sessions").int_at("ended.size") == model.ended
  }
}

test "the server agrees with a plain model of a telescope" (actions: Actions) {
  set_time_limit(5m)
  with_server(() => compare_with_model([Action.begin] + actions))
}

test "the approach changes only when a new one is named, along with a trusted position" {
  var actions: List<Action> = [:send_setup(each(Approach.all), true), :begin]
  if each(true, false) { actions.push(:find_focus) }
  actions.push(
    :send_setup(each(none, some(Approach.increasing), some(Approach.decreasing)), each(false, true))
  )
  with_server(() => compare_with_model(actions))
}

test "a correction outlasts repeats and refusals, and ends with a start, a PATCH or forgetting" {
  between: Action = each(
    Action.begin,
    :begin_again,
    :expose_again,
    :shorten_travel,
    :send_setup(none, false),
    :send_setup(some(:decreasing), false),
    :forget,
    :lose_power,
  )

  with_server(() => compare_with_model([
    :begin,
    :expose,
    :cloud_over,
    :correct(2, -20),
    between,
    :idle,
    :idle,
    :correct(1, 120),
  ]))
}

test "whatever follows a focus, rejecting it and the one before goes as the model says" {
  between: List<Action> = each(
    List<Action>(),
    [:begin],
    [:begin, :cloud_over],
    [:begin, :idle, :idle],
    [:begin, :find_focus, :reject(0)],
    [:begin, :forget, :find_focus],
    [:forget],
    [:shorten_travel],
    [:send_setup(none, false)],
    [:send_setup(some(:decreasing), false)],
    [:send_setup(some(:decreasing), true)],
    [:lose_power],
  )

  focuses: List<Action> = [:begin, :find_focus, :begin, :expose, :find_focus, :correct(1, -20)]
  rejections: List<Action> = [:reject(1), :reject(0), :reject(0), :reject(1)]
  repeats: List<Action> = [:begin_again, :expose_again, :correct(0, 0), :begin, :call_off]
  with_server(() => compare_with_model(focuses + between + rejections + repeats))
}

test "sending a start or a report again doesn't keep a session alive" {
  with_server(() => compare_with_model([
    :begin,
    :expose,
    :idle,
    :expose_again,
    :begin_again,
    :idle,
  ]))
}

test "a controller can't tell whether there's another telescope, or what it has done" {
  set_time_limit(120s)
  two_worlds.run(with_server, worlds => {
    vera = log_in("vera")
    south = install(vera, "south")
    secret = worlds.secretly(owner: vera, outsiders: [south], () => {
      north = install(vera)
      cancel(north, start_session(north))
    })

    for name in ["north", "south"] { _ = reject(south, secret, name) }
    worlds.also_get(["/telescopes/north", "/telescopes/south/sessions?limit=1"])
  })
}

// The server, with one more route, whose author forgot to ask whose telescope it is.
fn careless_main() -> u8 {
  with saved_state.Store = saved_state_disk.open(database) {
    members.add_admin_from_env("ADMIN_NAME", "ADMIN_PASSWORD", database)
    http.serve(
      "127.0.0.1",
      8090,
      http.Config { staff_role: 1 },
      sign_in,
      http.coded_errors,
      add_careless_routes,
      store: database.upkeep(),
    )
  }

  0
}

fn add_careless_routes(edit router: http.Router<Text>) {
  add_routes(edit router)
  router.with(access.controllers, group => group.write("POST /start-north", start_north))
}

fn start_north(caller: http.SignedIn<Text>) {
  database.change(caller, (state, tx) => {
    tx.skip_proof()
    var north = state.telescopes.get("north") else panic("it's registered")
    started = north.start("id", "R", 12, tx.now) catch e { fail replies.of_refusal(e) }
    state.save("north", north, started)
  })
}

test "the store refuses another telescope's controller, even if a route lets it in" {
  scenarios.run(() => careless_main() catch _ { 1 }, settings: admin_settings, () => {
    vera = log_in("vera")
    (north, south) = (install(vera), install(vera, "south"))
    expect south.post("/start-north", "").status() == 500
    expect north.post("/start-north", "").status() == 204
  })
}

// The next two tests find each route by themselves. What they keep apart is telescopes.
fn set_up_telescope(name: Str) -> Customer {
  vera = log_in("vera")
  _ = add_astronomer(vera, "{name}-astronomer")
  password = "{name}-astronomer password"
  change = json.object().put("password", password).put("new_password", password).finish()
  expect log_in("{name}-astronomer").put("/password", change).status() == 200

  // A leak is recognized by the telescope's name, so its filter has that too.
  trusted = FocusBody { filter: "{name}-red" }
  controller = install(vera, name, trusted: trusted)
  expect adjust(vera, trusted: trusted, name: name).status() == 200
  expect correct(controller, "{name}-red", 11.0, name).status() == 200
  var sky = Sky { focus: 10_000.0 }
  wrong = follow(controller, start_session(controller, name, "{name}-red"), edit sky, name).last()
  expect reject(vera, wrong, name).status() == 200
  _ = follow(controller, start_session(controller, name, "{name}-red"), edit sky, name)
  id = start_session(controller, name, "{name}-green").text_at("session.id")
  expect controller.post("/telescopes/{name}/sessions/{id}/cancel", "").status() == 200
  _ = start_session(controller, name, "{name}-blue")
  Customer {
    people: [controller],
    staff: [vera, log_in("{name}-astronomer")],
    staff_only: [
      "/astronomers/*",
      "/telescopes",
      "/telescopes/:name/key",
      "PATCH /telescopes/:name",
      "DELETE /telescopes/:name/learning",
      "/telescopes/:name/sessions/:id/reject",
      "/password",
      "/logout",
    ],
  }
}

test "no route lets a controller see or change another telescope" {
  set_time_limit(5m)
  access_test.run(with_server, set_up_telescope)
}

test "no sequence of requests breaks a rule or panics" (seed: request_search.Seed) {
  request_search.run(with_server, seed, set_up_telescope)
}
