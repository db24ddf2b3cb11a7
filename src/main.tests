// A scene runs the real server on a simulated network, disk and clock. Those here try every route
// at once, mainly to keep telescopes apart. The rest are in scenes/, with a file for each subject.
// To add one, begin it with `with_server`, and use scenes/calls.tests and scenes/bodies.tests.
import json
import server/access_test { Customer }
import server/request_search
import server/scenarios
import server/two_worlds
import server/verbs { Verbs }
import ./sky { Sky }
import ./scenes/bodies { FocusBody }
import ./scenes/calls {
  add_astronomer, adjust, cancel, correct, follow, install, log_in, reject, start_session,
}

with scenarios

const admin_settings: [Str; 2] = ["ADMIN_NAME=vera", "ADMIN_PASSWORD=vera password"]

pub fn with_server(scene: fn()) { scenarios.run(main, settings: admin_settings, scene) }

test "a controller can't tell whether there's another telescope, or what it has done" {
  set_time_limit(120s)
  two_worlds.run(with_server, worlds => {
    vera = log_in("vera")
    south = install(vera, "south")
    secret = worlds.secretly(owner: vera, outsiders: [south], () => {
      north = install(vera)
      cancel(north, start_session(north))
    })

    for name in ["north", "south"] { _ = reject(south, secret, name) }
    worlds.also_get(["/telescopes/north", "/telescopes/south/sessions?limit=1"])
  })
}

// The server, with one more route, whose author forgot to ask whose telescope it is.
fn careless_main() -> u8 {
  with saved_state.Store = saved_state_disk.open(database) {
    members.add_admin_from_env("ADMIN_NAME", "ADMIN_PASSWORD", database)
    http.serve(
      "127.0.0.1",
      8090,
      http.Config { staff_role: 1 },
      sign_in,
      http.coded_errors,
      add_careless_routes,
      store: database.upkeep(),
    )
  }

  0
}

fn add_careless_routes(edit router: http.Router<Text>) {
  add_routes(edit router)
  router.with(access.controllers, group => group.write("POST /start-north", start_north))
}

fn start_north(caller: http.SignedIn<Text>) {
  database.change(caller, (state, tx) => {
    tx.skip_proof()
    var north = state.telescopes.get("north") else panic("it's registered")
    started = north.start("id", "R", 12, tx.now) catch e { fail replies.of_refusal(e) }
    state.save("north", north, started)
  })
}

test "the store refuses another telescope's controller, even if a route lets it in" {
  scenarios.run(() => careless_main() catch _ { 1 }, settings: admin_settings, () => {
    vera = log_in("vera")
    (north, south) = (install(vera), install(vera, "south"))
    expect south.post("/start-north", "").status() == 500
    expect north.post("/start-north", "").status() == 204
  })
}

// The next two tests find each route by themselves. What they keep apart is telescopes.
fn set_up_telescope(name: Str) -> Customer {
  vera = log_in("vera")
  _ = add_astronomer(vera, "{name}-astronomer")
  password = "{name}-astronomer password"
  change = json.object().put("password", password).put("new_password", password).finish()
  expect log_in("{name}-astronomer").put("/password", change).status() == 200

  // A leak is recognized by the telescope's name, so its filter has that too.
  trusted = FocusBody { filter: "{name}-red" }
  controller = install(vera, name, trusted: trusted)
  expect adjust(vera, trusted: trusted, name: name).status() == 200
  expect correct(controller, "{name}-red", 11.0, name).status() == 200
  var sky = Sky { focus: 10_000.0 }
  wrong = follow(controller, start_session(controller, name, "{name}-red"), edit sky, name).last()
  expect reject(vera, wrong, name).status() == 200
  _ = follow(controller, start_session(controller, name, "{name}-red"), edit sky, name)
  id = start_session(controller, name, "{name}-green").text_at("session.id")
  expect controller.post("/telescopes/{name}/sessions/{id}/cancel", "").status() == 200
  _ = start_session(controller, name, "{name}-blue")
  Customer {
    people: [controller],
    staff: [vera, log_in("{name}-astronomer")],
    staff_only: [
      "/astronomers/*",
      "/telescopes",
      "/telescopes/:name/key",
      "PATCH /telescopes/:name",
      "DELETE /telescopes/:name/learning",
      "/telescopes/:name/sessions/:id/reject",
      "/password",
      "/logout",
    ],
  }
}

test "no route lets a controller see or change another telescope" {
  set_time_limit(5m)
  access_test.run(with_server, set_up_telescope)
}

test "no sequence of requests breaks a rule or panics" (seed: request_search.Seed) {
  request_search.run(with_server, seed, set_up_telescope)
}
