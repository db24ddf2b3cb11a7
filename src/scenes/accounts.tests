// Astronomers' accounts, and controllers' keys.
import server/scenarios { as_user, wait }
import ../main { with_server }
import ./bodies { TelescopeBody }
import ./calls { add_astronomer, focus_at, install, log_in, new_controller, register }

with scenarios

test "only an admin adds and removes astronomers" {
  with_server(() => {
    vera = log_in("vera")
    id = add_astronomer(vera, "annie").text_at("id")
    annie = log_in("annie")
    expect register(annie).status() == 201
    expect add_astronomer(annie, "edwin").status() == 403
    expect annie.delete("/astronomers/{id}").status() == 403
    expect vera.get("/astronomers").int_at("astronomers.size") == 2

    expect vera.delete("/astronomers/{id}").status() == 204
    expect register(annie, TelescopeBody { name: "south" }).status() == 401
  })
}

test "a new password ends the logins that were made with the old one" {
  with_server(() => {
    vera = log_in("vera")
    changed =
      vera.put("/password", `{"password":"vera password","new_password":"dark matter halo"}`)
    expect vera.get("/astronomers").status() == 401
    expect as_user("vera").with_login(changed).get("/astronomers").status() == 200
  })
}

test "a controller's key works for its own telescope, until it's replaced" {
  with_server(() => {
    vera = log_in("vera")
    (north, south) = (install(vera), install(vera, "south"))
    expect north.get("/telescopes/north").int_at("setup.step") == 100
    expect north.get("/telescopes/south").status() == 404
    expect north.get("/telescopes").status() == 401

    expect new_controller(vera, "north").get("/telescopes/north").status() == 200
    expect north.get("/telescopes/north").status() == 401
    expect south.get("/telescopes/south").status() == 200
  })
}

test "an old login needs the password to make a key" {
  with_server(() => {
    vera = log_in("vera")
    _ = install(vera)
    wait(1h)
    expect vera.post("/telescopes/north/key", "\{}").status() == 403
    expect vera.post("/telescopes/north/key", `{"password":"vera password"}`).status() == 201
  })
}

test "a controller's key outlives the login and the astronomer that made it" {
  with_server(() => {
    vera = log_in("vera")
    id = add_astronomer(vera, "annie").text_at("id")
    annie = log_in("annie")
    north = install(annie)
    expect annie.post("/logout", "").status() == 204
    expect annie.get("/telescopes").status() == 401

    expect vera.delete("/astronomers/{id}").status() == 204
    _ = focus_at(north, 10_000)
  })
}
