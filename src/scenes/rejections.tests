// Taking back a wrong focus.
import server/scenarios { anonymous, kill, start }
import ../main { with_server }
import ./bodies { FocusBody, FocuserBody, SetupBody, known_setup }
import ./calls {
  adjust, cancel, conflict_in, corrected, evidence_of, focus_at, focus_count, held, install, log_in,
  reject, shown_offsets, shown_rate, start_session, trusted_in,
}

with scenarios

test "a wrong focus is taken back, once and by one step, and so can a later one be" {
  with_server(() => {
    vera = log_in("vera")
    north = install(vera)
    _ = focus_at(north, 10_000, 12.0)
    second = focus_at(north, 9900, 10.0).last()
    third = focus_at(north, 10_100, 8.0).last()
    expect shown_rate(vera) == ("-25.00", true) and corrected(north, "R", 7.0).0 == 10_125

    before = evidence_of(vera, third)
    rejected = reject(vera, third)
    expect trusted_in(rejected) == (9900, "R", "10.00")
    expect rejected.body == vera.get("/telescopes/north").body
    expect north.get("/telescopes/north/next").body
      == `{"action":"hold","position":9900,"moves":[9750,9900]}`
    expect focus_count(vera) == 2 and shown_rate(vera) == ("50.00", true)
    expect evidence_of(vera, third).body == before.body
      and before.text_at("session.status") == "focused"
    expect corrected(north, "R", 9.0) == (9850, `["age"]`)

    kill()
    start([])
    expect conflict_in(reject(vera, third)) == "not_rejectable"
    expect conflict_in(reject(vera, second)) == "not_rejectable"
    expect held(north) == 9850 and focus_count(vera) == 2

    fourth = focus_at(north, 9800, 8.0)
    expect fourth.positions().first() == 9800 and fourth.positions().last() == 9800
    expect focus_count(vera) == 3 and shown_rate(vera) == ("50.00", true)
    expect corrected(north, "R", 8.0).1 == "[]"
    expect trusted_in(reject(vera, fourth.last())) == (9900, "R", "10.00")
      and focus_count(vera) == 2
  })
}

test "a rejection goes back to the earlier filter, and unlearns the offset" {
  with_server(() => {
    vera = log_in("vera")
    north = install(vera)
    _ = focus_at(north, 10_100)
    expect trusted_in(reject(vera, focus_at(north, 10_400, filter: "V").last()))
      == (10_100, "R", "12.00")
    expect shown_offsets(vera) == `{"R":0}`
    expect corrected(north, "V", 12.0) == (10_100, `["unknown_filter","age"]`)
  })
}

test "nothing is rejected during a session, and one that fails doesn't stand in the way" {
  with_server(() => {
    vera = log_in("vera")
    north = install(vera)
    first = focus_at(north, 10_200).last()
    second = start_session(north)
    expect conflict_in(reject(vera, first)) == "session_running"
    expect conflict_in(reject(vera, second)) == "session_running"
    expect vera.post("/telescopes/north/sessions/unknown/reject", "").status() == 404

    expect cancel(north, second).status() == 200
    expect conflict_in(reject(vera, second)) == "not_rejectable"
    expect trusted_in(reject(vera, first)) == (10_000, "R", "12.00") and focus_count(vera) == 0
  })
}

test "a focus can't be rejected once an astronomer has given a trusted one, even the same" {
  with_server(() => {
    vera = log_in("vera")
    north = install(vera)
    session = focus_at(north, 10_200).last()
    expect adjust(vera, trusted: FocusBody { position: 10_200 }).status() == 200
    expect conflict_in(reject(vera, session)) == "not_rejectable"
    expect held(north) == 10_200 and focus_count(vera) == 1
  })
}

test "a focus can be rejected after the learning has been deleted" {
  with_server(() => {
    vera = log_in("vera")
    north = install(vera)
    _ = focus_at(north, 10_100)
    second = focus_at(north, 10_300).last()
    expect vera.delete("/telescopes/north/learning").status() == 204
    expect trusted_in(reject(vera, second)) == (10_100, "R", "12.00") and focus_count(vera) == 0
  })
}

test "only an astronomer rejects a focus, and only under its own telescope's name" {
  with_server(() => {
    vera = log_in("vera")
    (north, south) = (install(vera), install(vera, "south"))
    session = focus_at(north, 10_200).last()
    for client in [north, south, anonymous()] { expect reject(client, session).status() == 401 }
    for name in ["south", "west"] { expect reject(vera, session, name).status() == 404 }
    expect vera.post("/telescopes/north/sessions/unknown/reject", "\{}").status() == 404
    expect held(north) == 10_200 and focus_count(vera) == 1
  })
}

test "a rejection is refused for as long as the earlier position or its run-up is out of reach" {
  narrower = each(
    FocuserBody { min_position: 10_001 },
    FocuserBody { min_position: 9851 },
    FocuserBody { backlash: 10_001 },
  )

  with_server(() => {
    vera = log_in("vera")
    north = install(vera)
    session = focus_at(north, 10_200).last()
    adjusted = adjust(vera, SetupBody { ..known_setup, focuser: narrower })
    expect corrected(north, "V", 12.0) == (10_300, "[]")

    refused = reject(vera, session)
    expect conflict_in(refused) == "not_rejectable" and refused.contains("out of reach")
    expect vera.get("/telescopes/north").body == adjusted.body
    expect held(north) == 10_300 and focus_count(vera) == 1

    expect adjust(vera, SetupBody { focuser: FocuserBody { min_position: 9850 } }).status() == 200
    expect trusted_in(reject(vera, session)) == (10_000, "R", "12.00")
    expect north.get("/telescopes/north/next").json_at("moves") == "[9850,10000]"
  })
}

test "a rejection that's sent again with its key gets its first reply, and spares a later focus" {
  with_server(() => {
    vera = log_in("vera")
    north = install(vera)
    (retrying, wrong) =
      (vera.with_header("idempotency-key", "slip"), focus_at(north, 10_300).last())
    first = reject(retrying, wrong)
    _ = focus_at(north, 10_100)
    expect trusted_in(first).0 == 10_000 and reject(retrying, wrong).body == first.body
    expect held(north) == 10_100 and focus_count(vera) == 1
  })
}
