// The requests that scenes share: an astronomer's, a controller's, and then those that only look.
// A telescope is "north" unless a test names another.
import json
import server/scenarios { Reply, TestClient, anonymous, as_user, wait }
import ../sky { Sky }
import ./bodies { FocusBody, PatchBody, SetupBody, TelescopeBody, usual_setup }

pub fn log_in(name: Str) -> TestClient {
  as_user(name)
    .with_login(anonymous().post("/login", "name={name}&password={name}+password", :form))
}

pub fn add_astronomer(admin: TestClient, name: Str) -> Reply {
  admin.post(
    "/astronomers",
    json.object().put("name", name).put("password", "{name} password").finish(),
  )
}

pub fn new_controller(astronomer: TestClient, name: Str) -> TestClient {
  as_user(name).with_login(astronomer.post("/telescopes/{name}/key", "\{}"), token_at: "key")
}

pub fn register(astronomer: TestClient, telescope: TelescopeBody = TelescopeBody {}) -> Reply {
  astronomer.post("/telescopes", json.encode(telescope))
}

// Registers a telescope, and returns its controller.
pub fn install(
  astronomer: TestClient,
  name: Str = "north",
  setup: SetupBody = SetupBody {},
  trusted: FocusBody = FocusBody {},
) -> TestClient {
  expect register(astronomer, TelescopeBody { name, setup, trusted }).status() == 201
  new_controller(astronomer, name)
}

pub fn adjust(
  astronomer: TestClient,
  setup: SetupBody? = none,
  trusted: FocusBody? = none,
  name: Str = "north",
) -> Reply {
  astronomer.patch("/telescopes/{name}", json.encode(PatchBody { setup, trusted }))
}

pub fn set_travel(astronomer: TestClient, max_position: Int, trusted: Int) -> Reply {
  adjust(astronomer, usual_setup.with_max_position(max_position), FocusBody { position: trusted })
}

pub fn reject(client: TestClient, session: Reply, name: Str = "north") -> Reply {
  client.post("/telescopes/{name}/sessions/{session.text_at("session.id")}/reject", "")
}

pub fn start_session(
  controller: TestClient,
  name: Str = "north",
  filter: Str = "R",
  temperature: F64 = 12.0,
) -> Reply {
  conditions = json.object().put("filter", filter).put("temperature", temperature).finish()
  controller.post("/telescopes/{name}/sessions", conditions)
}

// Makes the moves that a reply asks for, and takes the exposure. Returns its path and its report.
pub fn obey(reply: Reply, edit sky: Sky, name: Str = "north", stars: Size = 9) -> (Text, Text) {
  sky.drive([reply.int_at("next.moves.0"), reply.int_at("next.moves.1")])
  (id, number) = (reply.text_at("next.session"), reply.int_at("next.exposure"))
  ("/telescopes/{name}/sessions/{id}/exposures/{number}", json.encode(sky.expose(stars)))
}

// Obeys each reply until the session ends, and returns them all, from `first` on.
pub fn follow(
  controller: TestClient,
  first: Reply,
  edit sky: Sky,
  name: Str = "north",
  stars: Size = 9,
) -> List<Reply> {
  var all: List<Reply> = [first]
  while all.last() is some(reply) and reply.text_at("next.action") == "expose" {
    wait(1s * reply.int_at("next.wait_seconds"))
    (path, report) = obey(reply, edit sky, name, stars)
    all.push(controller.put(path, report))
  }

  all
}

// The same, but returns just the last.
pub fn finish(
  controller: TestClient,
  first: Reply,
  edit sky: Sky,
  name: Str = "north",
  stars: Size = 9,
) -> Reply {
  follow(controller, first, edit sky, name, stars).last() else panic("there's the first")
}

// Obeys each reply until it asks for a confirmation, and returns that one.
pub fn reach_confirmation(controller: TestClient, edit sky: Sky) -> Reply {
  var reply = start_session(controller)
  while reply.text_at("next.purpose") != "confirm" {
    (path, report) = obey(reply, edit sky)
    reply = controller.put(path, report)
  }

  reply
}

// Runs a session under a clear sky, in which stars can be found up to 700 steps from `focus`, and
// expects it to find that. Returns its replies.
pub fn focus_at(
  controller: TestClient,
  focus: Int,
  temperature: F64,
  filter: Str = "R",
) -> List<Reply> {
  var sky = Sky { focus: F64(focus), temperature, visible_within: 700.0 }
  all = follow(controller, start_session(controller, "north", filter, temperature), edit sky)
  expect (all[all.size - 1].int_at("session.best_focus.position") - focus).abs() <= 10
  all
}

// Runs a session that finds exactly `focus`, and returns its last reply.
pub fn focused(
  controller: TestClient,
  focus: Int,
  temperature: F64 = 12.0,
  filter: Str = "R",
) -> Reply {
  last = focus_at(controller, focus, temperature, filter).last() else panic("there's the first")
  expect last.int_at("session.best_focus.position") == focus
  last
}

pub fn cancel(client: TestClient, started: Reply) -> Reply {
  client.post("/telescopes/north/sessions/{started.text_at("session.id")}/cancel", "")
}

pub fn correct(
  controller: TestClient,
  filter: Str,
  temperature: F64,
  name: Str = "north",
) -> Reply {
  conditions = json.object().put("filter", filter).put("temperature", temperature).finish()
  controller.put("/telescopes/{name}/correction", conditions)
}

// Asks for a correction, and returns the position that it holds and its reasons to refocus.
pub fn corrected(controller: TestClient, filter: Str, temperature: F64) -> (Int, Text) {
  reply = correct(controller, filter, temperature)
  expect reply.json_at("next") == controller.get("/telescopes/north/next").body
  (held(controller), reply.json_at("refocus"))
}

pub fn held(client: TestClient) -> Int {
  next = client.get("/telescopes/north/next")
  expect next.text_at("action") == "hold"
  next.int_at("position")
}

pub fn evidence_of(client: TestClient, reply: Reply) -> Reply {
  client.get("/telescopes/north/sessions/{reply.text_at("session.id")}")
}

// The rate that's shown, and whether it has been learned.
pub fn shown_rate(client: TestClient) -> (Text, Bool) {
  learned = client.get("/telescopes/north/learning")
  (learned.json_at("steps_per_degree"), learned.json_at("is_rate_learned") == "true")
}

pub fn shown_offsets(client: TestClient) -> Text {
  client.get("/telescopes/north/learning").json_at("filter_offsets")
}

pub fn focus_count(client: TestClient) -> Int {
  client.get("/telescopes/north/learning").int_at("focuses")
}

pub fn positions(asked: [Reply]) -> List<Int> { asked.map(reply => reply.int_at("next.position")) }

pub fn pauses(asked: [Reply]) -> List<Int> { asked.map(reply => reply.int_at("next.wait_seconds")) }

pub fn trusted_in(reply: Reply) -> (Int, Text, Text) {
  expect reply.status() == 200
  (
    reply.int_at("trusted.position"),
    reply.text_at("trusted.filter"),
    reply.json_at("trusted.temperature"),
  )
}

pub fn conflict_in(reply: Reply) -> Text {
  expect reply.status() == 409
  reply.text_at("error")
}
