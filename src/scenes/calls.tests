// The requests that scenes share: an astronomer's, a controller's, and then those that only look.
// A telescope is "north" unless a test names another.
import json
import server/scenarios { Reply, TestClient, anonymous, as_user, wait }
import ../measurement { Report }
import ../sky { Sky, clear_sky }
import ./bodies { FocusBody, PatchBody, SetupBody, TelescopeBody, usual_setup }

pub fn log_in(name: Str) -> TestClient {
  as_user(name)
    .with_login(anonymous().post("/login", "name={name}&password={name}+password", :form))
}

pub fn add_astronomer(admin: TestClient, name: Str) -> Reply {
  admin.post(
    "/astronomers",
    json.object().put("name", name).put("password", "{name} password").finish(),
  )
}

pub fn new_controller(astronomer: TestClient, name: Str) -> TestClient {
  as_user(name).with_login(astronomer.post("/telescopes/{name}/key", "\{}"), token_at: "key")
}

pub fn register(astronomer: TestClient, telescope: TelescopeBody = TelescopeBody {}) -> Reply {
  astronomer.post("/telescopes", json.encode(telescope))
}

// Registers a telescope, and returns its controller.
pub fn install(
  astronomer: TestClient,
  name: Str = "north",
  setup: SetupBody = SetupBody {},
  trusted: FocusBody = FocusBody {},
) -> TestClient {
  expect register(astronomer, TelescopeBody { name, setup, trusted }).status() == 201
  new_controller(astronomer, name)
}

pub fn adjust(
  astronomer: TestClient,
  setup: SetupBody? = none,
  trusted: FocusBody? = none,
  name: Str = "north",
) -> Reply {
  astronomer.patch("/telescopes/{name}", json.encode(PatchBody { setup, trusted }))
}

pub fn set_travel(astronomer: TestClient, max_position: Int, trusted: Int) -> Reply {
  adjust(astronomer, usual_setup.with_max_position(max_position), FocusBody { position: trusted })
}

pub fn reject(client: TestClient, session: Reply, name: Str = "north") -> Reply {
  client.post("/telescopes/{name}/sessions/{session.text_at("session.id")}/reject", "")
}

pub fn start_session(
  controller: TestClient,
  name: Str = "north",
  filter: Str = "R",
  temperature: F64 = 12.0,
) -> Reply {
  conditions = json.object().put("filter", filter).put("temperature", temperature).finish()
  controller.post("/telescopes/{name}/sessions", conditions)
}

// An exposure that has been taken, and is ready to send.
pub data Taken { session: Text, number: Int, report: Report }

// Makes the moves that a reply asks for, and takes the exposure.
pub fn obey(reply: Reply, edit sky: Sky, stars: Size = 9) -> Taken {
  sky.drive([reply.int_at("next.moves.0"), reply.int_at("next.moves.1")])
  Taken {
    session: reply.text_at("next.session"),
    number: reply.int_at("next.exposure"),
    report: sky.expose(stars),
  }
}

pub fn send(controller: TestClient, taken: Taken, name: Str = "north") -> Reply {
  path = "/telescopes/{name}/sessions/{taken.session}/exposures/{taken.number}"
  controller.put(path, json.encode(taken.report))
}

// The replies that a controller got in one session.
pub data Transcript { replies: List<Reply> }

pub fn Transcript.last(self) -> Reply { @replies.last() else panic("there's the first") }

pub fn Transcript.positions(self) -> List<Int> { @replies.map(it => it.int_at("next.position")) }

pub fn Transcript.pauses(self) -> List<Int> {
  @replies.filter(asks_for_exposure).map(it => it.int_at("next.wait_seconds"))
}

fn asks_for_exposure(reply: Reply) -> Bool { reply.text_at("next.action") == "expose" }

// Obeys each reply from `first` on, however the session ends.
pub fn follow(
  controller: TestClient,
  first: Reply,
  edit sky: Sky,
  name: Str = "north",
  stars: Size = 9,
) -> Transcript {
  var so_far = Transcript { replies: [first] }
  loop {
    reply = so_far.last()
    if not asks_for_exposure(reply) { return so_far }
    wait(1s * reply.int_at("next.wait_seconds"))
    so_far.replies.push(send(controller, obey(reply, edit sky, stars), name))
  }
}

// Starts a session, and obeys each reply until one asks for a confirmation. Returns that one.
pub fn reach_confirmation(controller: TestClient, edit sky: Sky) -> Reply {
  var reply = start_session(controller)
  while reply.text_at("next.purpose") != "confirm" {
    reply = send(controller, obey(reply, edit sky))
  }

  reply
}

// Runs a session under a clear sky, and expects it to find `focus`, to `within` so many steps.
pub fn focus_at(
  controller: TestClient,
  focus: Int,
  temperature: F64 = 12.0,
  filter: Str = "R",
  within: Int = 0,
) -> Transcript {
  var sky = Sky { ..clear_sky(focus), temperature }
  session = follow(controller, start_session(controller, "north", filter, temperature), edit sky)
  expect (session.last().int_at("session.best_focus.position") - focus).abs() <= within
  session
}

pub fn cancel(client: TestClient, started: Reply) -> Reply {
  client.post("/telescopes/north/sessions/{started.text_at("session.id")}/cancel", "")
}

pub fn correct(
  controller: TestClient,
  filter: Str,
  temperature: F64,
  name: Str = "north",
) -> Reply {
  conditions = json.object().put("filter", filter).put("temperature", temperature).finish()
  controller.put("/telescopes/{name}/correction", conditions)
}

// Asks for a correction, and returns the position that it holds and its reasons to refocus.
pub fn corrected(controller: TestClient, filter: Str, temperature: F64) -> (Int, Text) {
  reply = correct(controller, filter, temperature)
  expect reply.json_at("next") == controller.get("/telescopes/north/next").body
  (held(controller), reply.json_at("refocus"))
}

pub fn held(client: TestClient) -> Int {
  next = client.get("/telescopes/north/next")
  expect next.text_at("action") == "hold"
  next.int_at("position")
}

pub fn evidence_of(client: TestClient, reply: Reply) -> Reply {
  client.get("/telescopes/north/sessions/{reply.text_at("session.id")}")
}

// The rate that's shown, and whether it has been learned.
pub fn shown_rate(client: TestClient) -> (Text, Bool) {
  learned = client.get("/telescopes/north/learning")
  (learned.json_at("steps_per_degree"), learned.json_at("is_rate_learned") == "true")
}

pub fn shown_offsets(client: TestClient) -> Text {
  client.get("/telescopes/north/learning").json_at("filter_offsets")
}

pub fn focus_count(client: TestClient) -> Int {
  client.get("/telescopes/north/learning").int_at("focuses")
}

pub fn trusted_in(reply: Reply) -> (Int, Text, Text) {
  expect reply.status() == 200
  (
    reply.int_at("trusted.position"),
    reply.text_at("trusted.filter"),
    reply.json_at("trusted.temperature"),
  )
}

pub fn conflict_in(reply: Reply) -> Text {
  expect reply.status() == 409
  reply.text_at("error")
}
