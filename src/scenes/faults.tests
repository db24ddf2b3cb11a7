// Requests that are cut off by a crash, a bad disk or a lost reply.
import server/scenarios
import ../main { with_server }
import ../sky { Sky }
import ./bodies { known_setup }
import ./calls {
  correct, corrected, focus_at, focus_count, held, install, log_in, obey, reach_confirmation,
  reject, send, start_session,
}

with scenarios

test "whatever fails as a session starts, a retry with its key leaves one session" {
  set_time_limit(120s)
  with_server(() => {
    north = install(log_in("vera"))
    retrying = north.with_header("idempotency-key", "first-light")
    cut_off = simulate(() => start_session(retrying))
    retried = start_session(retrying)
    expect retried.status() == 201 and retried.json_at("next.moves") == "[9850,10000]"
    if cut_off.end is :status(201) { expect retried.body == cut_off.body }
    expect north.get("/telescopes/north/sessions").int_at("ended.size") == 0
  })
}

test "whatever fails as a session ends, a retry accepts its focus once" {
  set_time_limit(120s)
  with_server(() => {
    north = install(log_in("vera"))
    var sky = Sky { focus: 10_100.0 }
    reply = reach_confirmation(north, edit sky)
    taken = obey(reply, edit sky)
    cut_off = simulate(() => send(north, taken))
    is_held = north.get("/telescopes/north/next").text_at("action") == "hold"
    if cut_off.end is :status(200) { expect is_held }
    expect north.get("/telescopes/north").int_at("trusted.position")
      == if is_held { 10_100 } else { 10_000 }

    retried = send(north, taken)
    expect retried.int_at("session.exposure_count") == reply.int_at("next.exposure")
    expect retried.int_at("next.position") == 10_100 and retried.text_at("next.action") == "hold"
  })
}

test "whatever fails during a correction, one that was answered is kept, and a retry is the same" {
  set_time_limit(120s)
  with_server(() => {
    north = install(log_in("vera"), setup: known_setup)
    cut_off = simulate(() => correct(north, "V", 11.0))
    position = held(north)
    expect position == 10_050 or (position == 10_000 and cut_off.end is not :status(200))
    expect corrected(north, "V", 11.0).0 == 10_050
  })
}

test "whatever fails during a rejection, it's all or nothing, and a retry takes no second focus" {
  set_time_limit(120s)
  with_server(() => {
    vera = log_in("vera")
    north = install(vera)
    _ = focus_at(north, 10_100)
    wrong = focus_at(north, 10_300).last()
    cut_off = simulate(() => reject(vera, wrong))
    is_done = held(north) == 10_100
    expect is_done or (held(north) == 10_300 and cut_off.end is not :status(200))
    expect focus_count(vera) == if is_done { 1 } else { 2 }

    expect reject(vera, wrong).status() == if is_done { 409 } else { 200 }
    expect held(north) == 10_100 and focus_count(vera) == 1
  })
}
