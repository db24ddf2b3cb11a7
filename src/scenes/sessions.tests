// A session from its start to its end, the requests that are sent again, and its evidence.
import server/scenarios { kill, power_loss, start, wait }
import ../main { with_server }
import ../sky { Sky }
import ./bodies { setup_with_rate }
import ./calls {
  Taken, cancel, conflict_in, corrected, evidence_of, follow, install, log_in, new_controller, obey,
  reach_confirmation, send, set_travel, start_session, trusted_in,
}

with scenarios

test "a controller is led to the best focus, and back there after a failure" {
  with_server(() => {
    north = install(log_in("vera"))
    var sky = Sky { focus: 10_200.0, slack: 100 }
    first = start_session(north)
    expect first.status() == 201 and first.json_at("next.moves") == "[9850,10000]"

    focused = follow(north, first, edit sky).last()
    expect focused.text_at("session.status") == "focused"
    expect focused.int_at("session.best_focus.position") == 10_300

    failed = follow(north, start_session(north), edit sky, stars: 0).last()
    expect failed.text_at("session.reason") == "unusable_exposures"
    expect failed.int_at("session.returned_to.position") == 10_300
    expect failed.json_at("next") == `{"action":"hold","position":10300,"moves":[10150,10300]}`
  })
}

test "one bad temperature at the confirmation is kept in the evidence, but isn't trusted" {
  with_server(() => {
    north = install(log_in("vera"), setup: setup_with_rate)
    var sky = Sky { focus: 10_000.0 }
    reply = reach_confirmation(north, edit sky)
    sky.temperature = 13.9
    taken = obey(reply, edit sky)
    ended = send(north, taken)
    expect ended.json_at("session.best_focus.temperature") == "12.00"
    expect ended.int_at("session.exposure_count") == 11

    for _ in 0..2 {
      expect trusted_in(north.get("/telescopes/north")) == (10_000, "R", "12.00")
      expect evidence_of(north, ended).json_at("exposures.10.temperature") == "13.90"
      expect corrected(north, "R", 12.0) == (10_000, "[]")
      kill()
      start([])
    }
  })
}

test "an astronomer or the controller can cancel a session" {
  with_server(() => {
    vera = log_in("vera")
    north = install(vera)
    var sky = Sky { focus: 10_000.0 }
    for who in [vera, north] {
      started = start_session(north)
      taken = obey(started, edit sky)
      canceled = cancel(who, started)
      expect canceled.text_at("session.reason") == "canceled"
        and canceled.text_at("next.action") == "hold"
      expect cancel(who, started).body == canceled.body
      expect send(north, taken).text_at("error") == "session_ended"
    }

    id = follow(north, start_session(north), edit sky).last().text_at("session.id")
    expect vera.post("/telescopes/north/sessions/{id}/cancel", "").status() == 409
  })
}

test "a session fails after half an hour without a report, even across a restart" {
  with_server(() => {
    north = install(log_in("vera"))
    var sky = Sky { focus: 10_000.0 }
    taken = obey(start_session(north), edit sky)
    wait(29m)
    id = send(north, taken).text_at("session.id")
    wait(29m)
    expect north.get("/telescopes/north/next").int_at("position") == 9900

    kill()
    wait(2m)
    start([])
    wait(5s)
    expect north.get("/telescopes/north/sessions/{id}").text_at("session.reason") == "timed_out"
    expect north.get("/telescopes/north/next").int_at("position") == 10_000
    expect start_session(north).status() == 201
  })
}

// The size is text, since no Report can hold one that's impossible.
fn report_of_one_star(size: Str) -> Text {
  "\{\"position\":10000,\"temperature\":12,\"star_sizes\":[{size}]}"
}

test "a report with an impossible size is refused, and isn't recorded" {
  with_server(() => {
    north = install(log_in("vera"))
    path = "/telescopes/north/sessions/{start_session(north).text_at("session.id")}/exposures/1"
    for size in ["0", "-3", "10000.1", "1e999"] {
      expect north.put(path, report_of_one_star(size)).status() == 400
    }

    expect north.put(path, report_of_one_star("10000")).int_at("session.exposure_count") == 1
  })
}

test "a report counts once, and can't be changed or sent out of turn" {
  with_server(() => {
    vera = log_in("vera")
    north = install(vera)
    var sky = Sky { focus: 10_000.0 }
    taken = obey(start_session(north), edit sky)
    expect send(vera, taken).status() == 401
    expect send(north, Taken { ..taken, number: 2 }).status() == 409

    second = send(north, taken)
    expect send(north, taken).body == second.body
    expect send(north, Taken { ..taken, report: sky.expose(gust: 2.0) }).status() == 409

    last = follow(north, second, edit sky).last()
    expect send(north, taken).body == last.body
    expect send(north, Taken { ..taken, number: 12 }).text_at("error") == "session_ended"
  })
}

test "a report counts as sent again if what's kept of it is the same" {
  with_server(() => {
    north = install(log_in("vera"))
    path = "/telescopes/north/sessions/{start_session(north).text_at("session.id")}/exposures/1"
    first = north.put(path, `{"position":10000,"temperature":12,"star_sizes":[3,3,3,3,3]}`)
    alike = north.put(path, `{"position":10000,"temperature":12.004,"star_sizes":[2,3,3,3,9]}`)
    expect first.status() == 200 and alike.status() == 200 and alike.body == first.body

    more_stars = north.put(path, `{"position":10000,"temperature":12,"star_sizes":[3,3,3,3,3,3]}`)
    expect conflict_in(more_stars) == "wrong_exposure"
    expect evidence_of(north, first).int_at("exposures.size") == 1
  })
}

test "a start that's sent again with its key starts nothing, and is told what to do now" {
  with_server(() => {
    vera = log_in("vera")
    north = install(vera)
    retrying = north.with_header("idempotency-key", "first-light")
    started = start_session(retrying)
    expect start_session(retrying).body == started.body

    var sky = Sky { focus: 10_000.0 }
    taken = obey(started, edit sky)
    reported = send(north, taken)
    expect start_session(retrying).body == reported.body

    expect cancel(vera, started).status() == 200
    expect set_travel(vera, 9000, trusted: 5000).status() == 200
    kill()
    start([])

    again = start_session(retrying)
    expect again.status() == 201 and again.text_at("session.id") == started.text_at("session.id")
    expect again.text_at("session.reason") == "canceled"
    expect again.json_at("next") == `{"action":"hold","position":5000,"moves":[4850,5000]}`
  })
}

test "a start that's sent again starts nothing, even once the controller's key is replaced" {
  with_server(() => {
    vera = log_in("vera")
    started = start_session(install(vera).with_header("idempotency-key", "first-light"))
    expect cancel(vera, started).status() == 200

    for _ in 0..3 {
      north = new_controller(vera, "north")
      again = start_session(north.with_header("idempotency-key", "first-light"))
      expect again.status() == 201 and again.text_at("session.id") == started.text_at("session.id")
      expect again.text_at("next.action") == "hold"
    }
  })
}

test "the astronomer gets the evidence of a failed session, even after a power cut" {
  with_server(() => {
    vera = log_in("vera")
    north = install(vera)
    var sky = Sky { focus: 10_000.0 }, reply = start_session(north)
    for _ in 0..10 { reply = send(north, obey(reply, edit sky)) }

    id = follow(north, reply, edit sky, stars: 0).last().text_at("session.id")
    power_loss()
    start([])

    shown = vera.get("/telescopes/north/sessions/{id}")
    expect shown.text_at("explanation").contains("cloud") and shown.int_at("exposures.size") == 18
    expect shown.json_at("exposures.0.size") == "2.500"
      and shown.int_at("exposures.1.position") == 9900
    expect shown.text_at("exposures.17.flaw") == "too_few_stars"
    expect shown.int_at("fit.crossing") == 10_000
      and shown.json_at("fit.upper.on_line") == "[3,5,7,9]"
  })
}

test "a focuser that doesn't move the optics is suspected, even if its travel is short" {
  with_server(() => {
    vera = log_in("vera")
    north = install(vera)
    expect set_travel(vera, 2000, trusted: 1000).status() == 200
    var sky = Sky { focus: 1000.0, blur: 0.0 }
    id = follow(north, start_session(north), edit sky).last().text_at("session.id")
    explanation = vera.get("/telescopes/north/sessions/{id}").text_at("explanation")
    expect explanation.contains("the focuser isn't moving the optics")
  })
}

test "sessions are listed newest first, a page at a time" {
  with_server(() => {
    vera = log_in("vera")
    north = install(vera)
    var sky = Sky { focus: 10_000.0 }
    for filter in ["B", "V"] {
      _ = follow(north, start_session(north, filter: filter), edit sky)
    }

    _ = start_session(north, filter: "I")

    first = vera.get("/telescopes/north/sessions?limit=1")
    second = vera.get("/telescopes/north/sessions?page={first.text_at("next_page")}")
    expect first.text_at("running.filter") == "I" and first.text_at("ended.0.filter") == "V"
    expect second.int_at("ended.size") == 1 and second.text_at("ended.0.filter") == "B"
  })
}
