// Corrections between sessions, and the advice to refocus.
import server/scenarios { power_loss, start, wait }
import ../focuser { Approach }
import ../main { with_server }
import ./bodies { FocusBody, SetupBody, known_setup, setup_with_rate }
import ./calls {
  adjust, cancel, correct, corrected, focus_at, held, install, log_in, start_session,
}

with scenarios

test "small corrections are put off until they add up, and none is taken for a focus" {
  with_server(() => {
    vera = log_in("vera")
    north = install(vera, setup: known_setup)
    before = vera.get("/telescopes/north").body
    for (temperature, position) in [(11.8, 10_000), (11.7, 10_000), (11.6, 9980), (11.3, 9980)] {
      expect corrected(north, "R", temperature) == (position, "[]")
    }

    colder = correct(north, "R", 10.0)
    expect colder.json_at("next") == `{"action":"hold","position":9900,"moves":[9750,9900]}`
    expect colder.json_at("refocus") == `["temperature"]`
    expect correct(north, "R", 10.0).body == colder.body

    power_loss()
    start([])
    expect held(north) == 9900
    expect vera.get("/telescopes/north").body == before
    expect vera.get("/telescopes/north/learning").int_at("focuses") == 0
  })
}

test "a correction follows the filter, but not a temperature that has jumped" {
  with_server(() => {
    north = install(log_in("vera"), setup: known_setup)
    expect corrected(north, "V", 11.0) == (10_050, "[]")
    expect corrected(north, "OIII", 11.0) == (9950, `["unknown_filter"]`)
    expect corrected(north, "V", 22.01) == (9950, `["temperature_jump","temperature"]`)
    expect corrected(north, "V", 22.0) == (10_600, `["temperature"]`)
    expect corrected(north, "V", 1.99) == (10_600, `["temperature_jump","temperature"]`)
    expect corrected(north, "V", 2.0) == (9600, `["temperature"]`)
  })
}

test "a correction that's out of reach holds the nearest position that isn't" {
  (approach, moves) = each((Approach.increasing, "[19850,20000]"), (:decreasing, "[20000,19850]"))
  with_server(() => {
    setup = known_setup.with_approach(approach)
    north = install(log_in("vera"), setup: setup, trusted: FocusBody { position: 19_000 })
    reply = correct(north, "Ha", 12.0)
    expect reply.json_at("next.moves") == moves and reply.json_at("refocus") == `["out_of_reach"]`
    expect reply.int_at("next.position") == reply.int_at("next.moves.1")
  })
}

test "corrections never chain an entered offset with a learned one" {
  with_server(() => {
    north = install(log_in("vera"), setup: setup_with_rate.with_offsets([("V", 100), ("Ha", 1600)]))
    expect corrected(north, "V", 12.0) == (10_000, `["unknown_filter"]`)
    _ = focus_at(north, 10_000, 12.0)
    _ = focus_at(north, 10_100, 12.0, "V")
    expect corrected(north, "R", 12.0) == (10_000, "[]")
    expect corrected(north, "Ha", 12.0) == (11_600, "[]")
    _ = focus_at(north, 10_000, 12.0)
    expect corrected(north, "Ha", 12.0) == (10_000, `["unknown_filter"]`)
  })
}

test "a session's start or an accepted PATCH ends a correction" {
  with_server(() => {
    vera = log_in("vera")
    north = install(vera, setup: known_setup)
    expect corrected(north, "V", 11.0) == (10_050, "[]")
    started = start_session(north, "north", "V", 11.0)
    expect started.int_at("next.position") == 10_050
    refused = correct(north, "V", 11.0)
    expect refused.status() == 409 and refused.text_at("error") == "session_running"
    expect cancel(north, started).int_at("next.position") == 10_000 and held(north) == 10_000

    expect corrected(north, "V", 11.0) == (10_050, "[]")
    expect adjust(vera, known_setup.with_max_position(9000)).status() == 400
    expect held(north) == 10_050
    expect adjust(vera, known_setup.with_max_position(10_020)).status() == 200
    expect held(north) == 10_000
  })
}

test "a correction ignores an idempotency key, and even an empty PATCH ends it" {
  with_server(() => {
    vera = log_in("vera")
    north = install(vera, setup: setup_with_rate)
    keyed = north.with_header("idempotency-key", "once")
    expect corrected(keyed, "R", 11.0).0 == 9950
    expect corrected(keyed, "R", 13.0).0 == 10_050
    expect vera.patch("/telescopes/north", "\{}").status() == 200 and held(north) == 10_000
  })
}

test "only a telescope's own controller corrects it, and only with a possible temperature" {
  with_server(() => {
    vera = log_in("vera")
    (north, south) = (install(vera, setup: known_setup), install(vera, "south"))
    expect corrected(north, "V", 11.0) == (10_050, "[]")
    expect correct(vera, "Ha", 12.0).status() == 401
    expect correct(south, "Ha", 12.0).status() == 404
    expect correct(north, "Ha", -127.0).status() == 400
    expect held(north) == 10_050
  })
}

test "a session is advised from refocus_degrees on, which has to be within its limits" {
  with_server(() => {
    vera = log_in("vera")
    north = install(vera, setup: known_setup)
    for wrong in [0.0, 0.09, 10.01, 0.125] {
      expect adjust(vera, SetupBody { ..known_setup, refocus_degrees: wrong }).status() == 400
    }

    expect vera.get("/telescopes/north").json_at("setup.refocus_degrees") == "2.00"
    for (degrees, within, reached) in [(0.1, 12.09, 12.1), (10.0, 2.01, 2.0)] {
      expect adjust(vera, SetupBody { ..known_setup, refocus_degrees: degrees }).status() == 200
      expect corrected(north, "R", within).1 == "[]"
      expect corrected(north, "R", reached).1 == `["temperature"]`
    }
  })
}

test "a focus is old after refocus_minutes, until another is accepted or given" {
  is_given = each(false, true)
  with_server(() => {
    vera = log_in("vera")
    setup = SetupBody { ..known_setup, refocus_minutes: 1 }
    north = install(vera, setup: setup)
    wait(59s)
    expect corrected(north, "R", 12.0).1 == "[]"
    wait(1s)
    expect corrected(north, "R", 12.0).1 == `["age"]`

    expect cancel(north, start_session(north)).status() == 200
    expect corrected(north, "R", 12.0).1 == `["age"]`
    expect adjust(vera, setup).status() == 200
    expect corrected(north, "R", 12.0).1 == `["age"]`

    if is_given {
      expect adjust(vera, trusted: FocusBody {}).status() == 200
    } else {
      _ = focus_at(north, 10_000, 12.0)
    }

    expect corrected(north, "R", 12.0).1 == "[]"
  })
}
