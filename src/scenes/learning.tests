// The rate and the filters' offsets, whether they're entered or learned.
import server/scenarios
import ../main { with_server }
import ../sky { Sky }
import ./bodies { SetupBody, known_setup, setup_with_rate, usual_setup }
import ./calls {
  adjust, cancel, corrected, evidence_of, focus_at, follow, held, install, log_in, reject,
  shown_offsets, shown_rate, start_session,
}

with scenarios

test "what's learned moves the next session's start, until it's forgotten" {
  with_server(() => {
    vera = log_in("vera")
    north = install(vera)
    for (filter, temperature, focus) in [
      ("R", 12.0, 10_000.0),
      ("B", 12.0, 10_300.0),
      ("R", 8.0, 9800.0),
    ] {
      var sky = Sky { focus, temperature }
      _ = follow(north, start_session(north, "north", filter, temperature), edit sky)
    }

    learned = vera.get("/telescopes/north/learning")
    expect learned.json_at("steps_per_degree") == "50.00"
      and learned.json_at("filter_offsets") == `{"R":0,"B":300}`
    started = start_session(north, "north", "B", 3.0)
    expect started.int_at("next.position") == 9800 + 300 - 5 * 50

    _ = cancel(north, started)
    expect vera.delete("/telescopes/north/learning").status() == 204
    expect start_session(north, "north", "B", 3.0).int_at("next.position") == 9800
  })
}

test "the rate that an astronomer entered is used until there are three comparisons" {
  with_server(() => {
    north = install(log_in("vera"), setup: setup_with_rate)
    _ = focus_at(north, 10_000, 12.0)
    _ = focus_at(north, 10_500, 10.0)
    expect shown_rate(north) == ("50.00", false)

    expect focus_at(north, 10_420, 8.0, within: 10).positions().first() == 10_400
    expect shown_rate(north) == ("50.00", false)

    _ = focus_at(north, 10_340, 6.0, within: 10)
    (rate, is_learned) = shown_rate(north)
    expect rate.to_float() is some(steps) and 35.0 <= steps <= 45.0 and is_learned
  })
}

test "entering a rate sets aside one from a single comparison, until it's left out again" {
  with_server(() => {
    vera = log_in("vera")
    north = install(vera)
    _ = focus_at(north, 10_000, 12.0)
    _ = focus_at(north, 9900, 10.0)
    expect adjust(vera, SetupBody { steps_per_degree: 80 }).status() == 200
    expect shown_rate(vera) == ("80.00", false) and corrected(north, "R", 9.0).0 == 9820

    expect adjust(vera, usual_setup).status() == 200
    expect shown_rate(vera) == ("50.00", true) and corrected(north, "R", 9.0).0 == 9850
  })
}

test "a session's plan says how many comparisons its rate was learned from" {
  with_server(() => {
    north = install(log_in("vera"))
    shown = [(10_000, 12.0), (9900, 10.0), (9800, 8.0), (9700, 6.0)].map(
      ((focus, temperature)) => evidence_of(north, focus_at(north, focus, temperature).last())
    )

    expect shown[..2].all(it => not it.json_at("plan").contains("comparisons"))
    expect shown[2..].map(it => it.int_at("plan.comparisons")) == [1, 2]
  })
}

test "entered offsets are used until three changes have been learned, and outlast the learning" {
  with_server(() => {
    vera = log_in("vera")
    north = install(vera, setup: known_setup)
    for (filter, first, focus, offsets) in [
      ("R", 10_000, 10_000, `{"R":0,"V":100,"Ha":1600}`),
      ("Ha", 11_600, 11_700, `{"Ha":0,"R":-1600,"V":-1500}`),
      ("R", 10_100, 10_000, `{"R":0,"Ha":1600,"V":100}`),
      ("Ha", 11_600, 11_700, `{"Ha":0,"R":-1700,"V":-1500}`),
    ] {
      asked = focus_at(north, focus, 12.0, filter).positions()
      expect asked.first() == first and asked.last() == focus
      expect shown_offsets(vera) == offsets
    }

    expect corrected(north, "R", 12.0) == (10_000, "[]")
    expect vera.delete("/telescopes/north/learning").status() == 204
    expect shown_offsets(vera) == `{"Ha":0,"R":-1600,"V":-1500}`
    expect held(north) == 11_700 and corrected(north, "R", 12.0) == (10_100, "[]")
  })
}

test "a change of filter across 6 degrees gives no offset until there's a rate" {
  with_server(() => {
    vera = log_in("vera")
    north = install(vera)
    _ = focus_at(north, 10_000, 12.0)
    _ = focus_at(north, 9800, 6.0, "V")
    expect shown_offsets(vera) == `{"V":0}`
    expect corrected(north, "R", 6.0) == (9800, `["unknown_filter"]`)

    third = focus_at(north, 9700, 6.0)
    expect third.positions().first() == 9800 and third.positions().last() == 9700
    expect shown_rate(vera) == ("50.00", true) and shown_offsets(vera) == `{"R":0,"V":100}`
    expect reject(vera, third.last()).status() == 200 and shown_offsets(vera) == `{"V":0}`
  })
}

test "with an entered rate, a change of filter across 6 degrees gives an offset at once" {
  with_server(() => {
    north = install(log_in("vera"), setup: setup_with_rate)
    _ = focus_at(north, 10_000, 12.0)
    _ = focus_at(north, 9800, 6.0, "V")
    expect shown_offsets(north) == `{"V":0,"R":-100}`
    expect corrected(north, "R", 6.0) == (9700, "[]")
  })
}

test "with no rate, a change of filter gives an offset only across less than 2 degrees" {
  (temperature, offsets) = each((10.01, `{"V":0,"R":-100}`), (10.0, `{"V":0}`))
  with_server(() => {
    north = install(log_in("vera"))
    _ = focus_at(north, 10_000, 12.0)
    _ = focus_at(north, 10_100, temperature, "V")
    expect shown_offsets(north) == offsets
  })
}

test "with no rate, a chain of filters stops once its changes add up to 2 degrees" {
  (temperature, offsets, correction) = each(
    (9.0, `{"B":0,"V":-200}`, (10_300, `["unknown_filter"]`)),
    (10.01, `{"B":0,"V":-200,"R":-300}`, (10_000, "[]")),
  )

  with_server(() => {
    north = install(log_in("vera"))
    _ = focus_at(north, 10_000, 12.0)
    _ = focus_at(north, 10_100, 10.5, "V")
    _ = focus_at(north, 10_300, temperature, "B")
    expect shown_offsets(north) == offsets
    expect corrected(north, "R", temperature) == correction
  })
}
