// Registering telescopes, and adjusting their setups.
import json
import server/scenarios { anonymous, kill, start }
import ../main { with_server }
import ./bodies {
  FocusBody, FocuserBody, PatchBody, SetupBody, TelescopeBody, known_setup, setup_with_rate,
  usual_setup, with_fraction,
}
import ./calls { adjust, install, log_in, register, set_travel, shown_offsets, start_session }

with scenarios

test "an astronomer registers a telescope, and it outlasts a crash" {
  with_server(() => {
    vera = log_in("vera")
    expect register(anonymous()).status() == 401
    added = register(vera)
    expect added.status() == 201 and added.int_at("trusted.position") == 10_000

    kill()
    start([])
    expect register(vera).status() == 409
  })
}

test "a telescope that couldn't be focused within its travel is refused" {
  with_server(() => {
    vera = log_in("vera")
    for wrong in [
      TelescopeBody { name: "no/rth" },
      TelescopeBody { setup: SetupBody { focuser: FocuserBody { min_position: 20_001 } } },
      TelescopeBody { setup: SetupBody { focuser: FocuserBody { backlash: 0 } } },
      TelescopeBody { setup: SetupBody { step: 2500 } },
      TelescopeBody { trusted: FocusBody { position: 149 } },
      TelescopeBody { trusted: FocusBody { position: 20_001 } },
      TelescopeBody { trusted: FocusBody { temperature: -127.0 } },
    ] {
      expect register(vera, wrong).status() == 400
    }

    between_steps = with_fraction(json.encode(TelescopeBody {}), ["trusted", "position"])
    expect vera.post("/telescopes", between_steps).status() == 400
  })
}

test "telescopes are listed a page at a time" {
  with_server(() => {
    vera = log_in("vera")
    for name in ["south", "north"] { _ = install(vera, name) }
    first = vera.get("/telescopes?limit=1")
    second = vera.get("/telescopes?limit=1&page={first.text_at("next_page")}")
    expect first.text_at("telescopes.0.name") == "north"
    expect second.text_at("telescopes.0.name") == "south"
  })
}

test "an astronomer adjusts a telescope between sessions, keeping its trusted position in reach" {
  with_server(() => {
    vera = log_in("vera")
    north = install(vera)
    focuser = FocuserBody { max_position: 5000, backlash: 50, approach: :decreasing }
    setup = SetupBody { focuser, step: 40 }
    trusted = FocusBody { position: 3000, filter: "V", temperature: 4.5 }
    expect adjust(vera, setup.with_approach(:increasing)).text_at("error") == "trusted_out_of_reach"
    expect adjust(vera, setup).text_at("error") == "trusted_needed"
    expect adjust(north, trusted: trusted).status() == 401
    expect adjust(vera, setup, trusted).status() == 200
    expect north.get("/telescopes/north/next").json_at("moves") == "[3050,3000]"

    _ = start_session(north)
    expect adjust(vera, trusted: trusted).text_at("error") == "session_running"
  })
}

test "a new setup that leaves out the approach keeps it, and other fields take their defaults" {
  with_server(() => {
    vera = log_in("vera")
    setup = SetupBody { min_stars: 7 }.with_approach(:decreasing)
    expect register(vera, TelescopeBody { setup }).status() == 201

    changed = adjust(vera, SetupBody { step: 80 })
    expect changed.status() == 200 and changed.text_at("setup.focuser.approach") == "decreasing"
    expect changed.int_at("setup.step") == 80 and changed.int_at("setup.min_stars") == 5
    expect vera.get("/telescopes/north/next").body
      == `{"action":"hold","position":10000,"moves":[10150,10000]}`
  })
}

test "a trusted position has to be in reach from the approach that's kept" {
  with_server(() => {
    vera = log_in("vera")
    setup = usual_setup.with_approach(:decreasing)
    expect register(vera, TelescopeBody { setup }).status() == 201
    expect set_travel(vera, 9000, trusted: 8851).text_at("error") == "trusted_out_of_reach"
    expect set_travel(vera, 9000, trusted: 0).text_at("setup.focuser.approach") == "decreasing"
  })
}

test "reversing the approach needs a trusted position" {
  with_server(() => {
    vera = log_in("vera")
    registered = register(vera, TelescopeBody { setup: usual_setup.with_approach(:decreasing) })
    reversed = usual_setup.with_approach(:increasing)
    refused = adjust(vera, reversed)
    expect refused.status() == 400 and refused.text_at("error") == "trusted_needed"
    expect vera.get("/telescopes/north").body == registered.body

    expect adjust(vera, reversed, FocusBody { position: 10_040 }).status() == 200
    expect vera.get("/telescopes/north/next").body
      == `{"action":"hold","position":10040,"moves":[9890,10040]}`
  })
}

fn offsets_for(filters: Size) -> List<(Text, Int)> { List.filled_by(filters, i => ("F{i}", i)) }

test "offsets outside their limits are refused, and change nothing" {
  with_server(() => {
    vera = log_in("vera")
    registered = register(vera)
    expect registered.json_at("setup.filter_offsets") == "\{}"
    for offsets in [
      offsets_for(33),
      [("V", 1_000_000_001)],
      [("V", -1_000_000_001)],
      [("", 0)],
      [("a filter with too long a name....", 0)],
    ] {
      setup = setup_with_rate.with_offsets(offsets)
      expect adjust(vera, setup).status() == 400
      expect register(vera, TelescopeBody { name: "south", setup }).status() == 400
    }

    field: [Str; 3] = ["setup", "filter_offsets", "V"]
    patch = json.encode(PatchBody { setup: known_setup })
    south = json.encode(TelescopeBody { name: "south", setup: known_setup })
    expect vera.patch("/telescopes/north", with_fraction(patch, field)).status() == 400
    expect vera.post("/telescopes", with_fraction(south, field)).status() == 400

    expect vera.get("/telescopes/north").body == registered.body
    for offsets in [offsets_for(32), [("R", -1_000_000_000), ("V", 1_000_000_000)]] {
      expect adjust(vera, setup_with_rate.with_offsets(offsets)).json_at("setup.filter_offsets")
        == json.encode(Map.of_pairs(offsets))
    }

    expect shown_offsets(vera) == `{"R":0,"V":2000000000}`
  })
}

test "refocus_minutes has to be within its limits" {
  with_server(() => {
    vera = log_in("vera")
    _ = install(vera, setup: known_setup)
    for wrong in [0, 1441] {
      expect adjust(vera, SetupBody { ..known_setup, refocus_minutes: wrong }).status() == 400
    }

    patch = json.encode(PatchBody { setup: SetupBody { ..known_setup, refocus_minutes: 1 } })
    fractional = with_fraction(patch, ["setup", "refocus_minutes"])
    expect vera.patch("/telescopes/north", fractional).status() == 400

    expect vera.get("/telescopes/north").int_at("setup.refocus_minutes") == 120
    expect adjust(vera, SetupBody { ..known_setup, refocus_minutes: 1440 }).status() == 200
  })
}
