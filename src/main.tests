// These tests run the real server on a simulated network, disk and clock.
import json
import server/scenarios { Reply, TestClient, anonymous, as_user, kill, start }

with scenarios

fn with_server(scene: fn()) {
  scenarios.run(main, settings: ["ADMIN_NAME=vera", "ADMIN_PASSWORD=vera password"], scene)
}

fn log_in(name: Str) -> TestClient {
  as_user(name)
    .with_login(anonymous().post("/login", "name={name}&password={name}+password", :form))
}

const usual_setup: Str =
  `{"focuser":{"min_position":0,"max_position":20000,"backlash":150},"step":100}`

const usual_focus: Str = `{"position":10000,"filter":"R","temperature":12}`

fn new_telescope(name: Str, setup: Str = usual_setup, trusted: Str = usual_focus) -> Text {
  "\{\"name\":\"{name}\",\"setup\":{setup},\"trusted\":{trusted}}"
}

test "an astronomer registers a telescope, and it outlasts a crash" {
  with_server(() => {
    vera = log_in("vera")
    expect anonymous().post("/telescopes", new_telescope("north")).status() == 401
    added = vera.post("/telescopes", new_telescope("north"))
    expect added.status() == 201 and added.int_at("trusted.position") == 10_000

    kill()
    start([])
    expect vera.post("/telescopes", new_telescope("north")).status() == 409
  })
}

test "a telescope that couldn't be focused within its travel is refused" {
  with_server(() => {
    vera = log_in("vera")
    for (usual, wrong) in [
      (`"north"`, `"no/rth"`),
      (`"min_position":0`, `"min_position":20001`),
      (`"backlash":150`, `"backlash":0`),
      (`"step":100`, `"step":2500`),
      (`"position":10000`, `"position":10000.5`),
      (`"position":10000`, `"position":149`),
      (`"position":10000`, `"position":20001`),
      (`"temperature":12`, `"temperature":-127`),
    ] {
      expect vera.post("/telescopes", new_telescope("north").replace(usual, wrong)).status() == 400
    }
  })
}

fn add_astronomer(admin: TestClient, name: Str) -> Reply {
  admin.post(
    "/astronomers",
    json.object().put("name", name).put("password", "{name} password").finish(),
  )
}

test "only an admin adds and removes astronomers" {
  with_server(() => {
    vera = log_in("vera")
    id = add_astronomer(vera, "annie").text_at("id")
    annie = log_in("annie")
    expect annie.post("/telescopes", new_telescope("north")).status() == 201
    expect add_astronomer(annie, "edwin").status() == 403
    expect annie.delete("/astronomers/{id}").status() == 403
    expect vera.get("/astronomers").int_at("astronomers.size") == 2

    expect vera.delete("/astronomers/{id}").status() == 204
    expect annie.post("/telescopes", new_telescope("south")).status() == 401
  })
}

test "a new password ends the logins that were made with the old one" {
  with_server(() => {
    vera = log_in("vera")
    changed =
      vera.put("/password", `{"password":"vera password","new_password":"dark matter halo"}`)
    expect vera.get("/astronomers").status() == 401
    expect as_user("vera").with_login(changed).get("/astronomers").status() == 200
  })
}
