// Astronomers' accounts. Nobody can sign up. The first admin comes from the settings, and adds the
// others.
import error
import json { Json }
import server/account
import server/http { Anyone, Created, NoLimit, Reply, Request, Response, SignedIn, Staff }
import server/members
import server/verbs { Verbs }
import ./state { database }

pub fn add_routes(edit router: http.Router<Text>) {
  router.write("POST /logout", log_out)
  router.write("DELETE /astronomers/:id", remove_astronomer)
  router.read("GET /astronomers", list_astronomers)

  // These hash a password, so they get a longer time limit.
  router.with(members.slow, group => {
    group.write("POST /login", log_in)
    group.write("PUT /password", change_password)
    group.write("POST /astronomers", add_astronomer)
  })
}

// server/members limits the rate of logins itself.
fn log_in(_: Anyone<NoLimit>, request: Request) -> Response {
  members.log_in_by_name(request, database)
}

fn log_out(caller: SignedIn<Text>, request: Request) -> Response {
  members.log_out(request, caller, database)
}

data PasswordChange is Json { password: account.Password, new_password: account.Password }

// This ends the caller's logins, and the library adds a new token to the reply.
fn change_password(caller: SignedIn<Text>, request: Request, change: PasswordChange) -> Response {
  members.new_password(request, caller, change.password, change.new_password, database, (_, me) => {
    http.json_of(200, Astronomer { id: me.id, name: me.name })
  })
}

data NewAstronomer is Json { name: Text, password: Text }
data Astronomer is Json { id: Text, name: Text }
data Astronomers is Json { astronomers: List<Astronomer> }

fn add_astronomer(admin: Staff<Text>, request: Request, new: NewAstronomer) -> Response {
  password = members.hash_password(new.password, database)
  database.write(request, admin, (_, tx) => {
    added = members.add_account(edit tx, new.name, password, database)
    Created(Astronomer { id: added.id, name: added.name }).respond()
  })
}

fn list_astronomers(_: Staff<Text>) -> Astronomers {
  everyone = database.members().list().items
  Astronomers { astronomers: everyone.map(each => Astronomer { id: each.id, name: each.name }) }
}

fn remove_astronomer(admin: Staff<Text>, request: Request, id: Str) -> Response {
  database.write(request, admin, (_, tx) => {
    _ = error.found(tx.members.get(id))
    members.remove_account(edit tx, id, members.as_staff(admin), database)
    http.empty(204)
  })
}
