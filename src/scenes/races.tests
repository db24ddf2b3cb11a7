// Requests that arrive at the same time.
import tasks
import server/scenarios { TestClient, as_user }
import ../main { with_server }
import ../sky { Sky }
import ./bodies { FocusBody, known_setup, usual_setup }
import ./calls {
  Taken, add_astronomer, adjust, cancel, correct, focus_at, focus_count, held, install, log_in,
  new_controller, obey, reach_confirmation, register, reject, send, set_travel, start_session,
}

with scenarios

test "of the keys that are made for a telescope at once, just one works" {
  set_time_limit(120s)
  has_a_key = each(false, true)
  with_server(() => {
    vera = log_in("vera")
    _ = add_astronomer(vera, "annie")
    astronomers = [vera, log_in("annie")]
    expect register(vera).status() == 201
    var controllers = List<TestClient>()
    if has_a_key { controllers.push(new_controller(vera, "north")) }

    both = simulate(only: [], () => {
      tasks.map_index(2, i => astronomers[i].post("/telescopes/north/key", "\{}"))
    })

    for reply in both {
      if has_a_key and reply.status() == 409 { continue }
      controllers.push(as_user("north").with_login(reply, token_at: "key"))
    }

    works = controllers.map(north => north.get("/telescopes/north").status() == 200)
    expect works.count(it => it) == 1 and not (has_a_key and works[0])
  })
}

test "a setup that leaves out the approach doesn't undo a reversal that races with it" {
  with_server(() => {
    vera = log_in("vera")
    expect register(vera).status() == 201
    both = simulate(only: [], () => {
      tasks.map_index(2, i => if i == 0 {
        adjust(vera, usual_setup)
      } else {
        adjust(vera, usual_setup.with_approach(:decreasing), FocusBody {})
      })
    })

    expect both.map(reply => reply.status()) == [200, 200]
    expect vera.get("/telescopes/north").text_at("setup.focuser.approach") == "decreasing"
  })
}

test "of two starts or two reports at once, one is taken" {
  with_server(() => {
    north = install(log_in("vera"))
    statuses = simulate(only: [], () => {
      starts = tasks.map_index(2, _ => start_session(north))
      started = starts.first_where(reply => reply.status() == 201) else panic("neither started")
      var sky = Sky { focus: 10_000.0 }
      taken = obey(started, edit sky)
      rivals = [taken, Taken { ..taken, report: sky.expose(gust: 2.0) }]
      (starts + tasks.map_index(2, i => send(north, rivals[i]))).map(reply => reply.status())
    })

    expect statuses.sorted() == [200, 201, 409, 409]
  })
}

test "of a confirmation and a cancel at once, one decides where the focuser goes" {
  set_time_limit(120s)
  with_server(() => {
    vera = log_in("vera")
    north = install(vera)
    var sky = Sky { focus: 10_100.0 }
    reply = reach_confirmation(north, edit sky)
    taken = obey(reply, edit sky)
    both = simulate(only: [], () => {
      tasks.map_index(2, i => if i == 0 { send(north, taken) } else { cancel(vera, reply) })
    })

    expect both.map(answer => answer.status()).sorted() == [200, 409]
    (winner, position) = if both[0].status() == 200 { (0, 10_100) } else { (1, 10_000) }
    expect both[winner].int_at("next.position") == position
    expect north.get("/telescopes/north").int_at("trusted.position") == position
  })
}

test "a start that races with a lower limit either stops the change or keeps to it" {
  with_server(() => {
    vera = log_in("vera")
    north = install(vera)
    both = simulate(only: [], () => {
      tasks.map_index(2, i => if i == 0 {
        start_session(north)
      } else {
        set_travel(vera, 9000, trusted: 5000)
      })
    })

    expect (both[1].status(), both[0].int_at("next.position")) is (200, 5000) | (409, 10_000)
  })
}

test "a correction that races with a lower limit never leaves the focuser past it" {
  with_server(() => {
    vera = log_in("vera")
    north = install(vera, setup: known_setup)
    lower = known_setup.with_max_position(10_020)
    both = simulate(only: [], () => {
      tasks.map_index(2, i => if i == 0 { correct(north, "V", 11.0) } else { adjust(vera, lower) })
    })

    expect both[1].status() == 200
    expect (both[0].int_at("next.position"), held(north)) is (10_050, 10_000)
      | (10_000, 10_000)
      | (10_020, 10_020)
  })
}

test "a correction that races with a start holds or is refused, and isn't returned to" {
  with_server(() => {
    north = install(log_in("vera"), setup: known_setup)
    both = simulate(only: [], () => {
      tasks.map_index(2, i => if i == 0 { correct(north, "V", 11.0) } else { start_session(north) })
    })

    if both[0].status() != 409 {
      expect both[0].json_at("next") == `{"action":"hold","position":10050,"moves":[9900,10050]}`
    }

    expect both[1].int_at("next.position") == 10_000
    expect cancel(north, both[1]).int_at("next.position") == 10_000
  })
}

test "of two rejections at once, one is taken" {
  set_time_limit(120s)
  with_server(() => {
    vera = log_in("vera")
    north = install(vera)
    _ = focus_at(north, 10_100)
    wrong = focus_at(north, 10_300).last()
    both = simulate(only: [], () => tasks.map_index(2, _ => reject(vera, wrong)))
    expect both.map(reply => reply.status()).sorted() == [200, 409]
    expect held(north) == 10_100 and focus_count(vera) == 1
  })
}

test "a rejection that races with a start is either refused or returned to" {
  set_time_limit(120s)
  with_server(() => {
    vera = log_in("vera")
    north = install(vera)
    wrong = focus_at(north, 10_200).last()
    both = simulate(only: [], () => {
      tasks.map_index(2, i => if i == 0 { reject(vera, wrong) } else { start_session(north) })
    })

    position = both[1].int_at("next.position")
    expect (both[0].status(), position, focus_count(vera)) is (200, 10_000, 0) | (409, 10_200, 1)
    expect cancel(north, both[1]).int_at("next.position") == position
  })
}
