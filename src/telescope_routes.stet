// The routes by which astronomers manage telescopes.
import error
import json { Json }
import server/account
import server/api_keys
import server/auth
import server/http { Created, Reply, Request, Response, SignedIn }
import server/members
import server/verbs { Verbs }
import ./access
import ./replies { Paging, TelescopeReply }
import ./setup { Setup }
import ./state { database, working_keys }
import ./telescope { Calibration, Telescope }
import ./units { Filter, Focus, Position, SentCelsius, StepsPerDegree }

pub fn add_routes(edit router: http.Router<Text>) {
  router.write("POST /telescopes", register)
  router.read("GET /telescopes", list)
  router.write("PATCH /telescopes/:name", adjust)
  router.write("DELETE /telescopes/:name/learning", forget)
  router.write("POST /telescopes/:name/sessions/:id/reject", reject)
  router.with(members.slow, group => group.write("POST /telescopes/:name/key", replace_key))
  router.with(access.astronomers_and_controllers, group => {
    group.read("GET /telescopes/:name", show)
    group.read("GET /telescopes/:name/learning", show_learning)
  })
}

type Name = Text
  where 1 <= it.size <= 64 and it.bytes.all(byte => byte is 'a'..='z' | '0'..='9' | '-'),
    "must have 1 to 64 lower-case letters, digits or hyphens"

data SentFocus is Json { position: Position, filter: Filter, temperature: SentCelsius }

fn SentFocus.rounded(self) -> Focus {
  Focus { position: @position, filter: @filter, temperature: units.to_celsius(@temperature) }
}

data NewTelescope is Json { name: Name, setup: Setup, trusted: SentFocus }

fn register(caller: SignedIn<Text>, request: Request, new: NewTelescope) -> Response {
  trusted = new.trusted.rounded()
  database.write(request, caller, (state, tx) => {
    access.require_astronomer(tx)
    telescope = Telescope(new.setup, trusted, tx.now) catch e { fail replies.of_refusal(e) }
    if state.telescopes.has(new.name) {
      fail error.conflict("Another telescope has that name.", code: "taken")
    }

    state.telescopes.insert(new.name, telescope)
    Created(replies.of_telescope(new.name, telescope)).respond()
  })
}

data Adjustment is Json { setup: Setup?, trusted: SentFocus? }

// `change` has a default for each field that was left out, so only `body` shows whether an approach
// was named.
fn adjust(
  caller: SignedIn<Text>,
  request: Request,
  name: Str,
  body: http.Later<json.Doc>,
  change: Adjustment,
) -> Response {
  allowed = access.allow(caller, name)
  names_approach = body.read().at("setup").at("focuser").at("approach").has_value()
  approach = if names_approach { change.setup?.focuser.approach } else { none }
  trusted = change.trusted.map(sent => sent.rounded())
  database.write(request, caller, (state, tx) => {
    access.require_astronomer(tx)
    var telescope = allowed.telescope(state)
    telescope.adjust(change.setup, approach, trusted, tx.now) catch e { fail replies.of_refusal(e) }
    state.telescopes.put(name, telescope)
    http.json_of(200, replies.of_telescope(name, telescope))
  })
}

data Telescopes { telescopes: List<TelescopeReply>, next_page: Text? }
Telescopes is Json { writes_null = true }

fn list(_: SignedIn<Text>, request: Request, paging: Paging) -> Telescopes {
  database.read(request, state => {
    page = state.telescopes.all()
      .page(paging.page, paging.limit, (name, telescope) => replies.of_telescope(name, telescope))
    Telescopes { telescopes: page.items, next_page: page.next }
  })
}

fn show(caller: SignedIn<Text>, request: Request, name: Str) -> TelescopeReply {
  allowed = access.allow(caller, name)
  database.read(request, state => replies.of_telescope(name, allowed.telescope(state)))
}

// The offsets are from the trusted focus's filter, which is `relative_to`.
data Learning is Json {
  focuses: Int,
  steps_per_degree: StepsPerDegree,
  is_rate_learned: Bool,
  relative_to: Filter,
  filter_offsets: Map<Text, Int>,
}

fn show_learning(caller: SignedIn<Text>, request: Request, name: Str) -> Learning {
  allowed = access.allow(caller, name)
  database.read(request, state => {
    telescope = allowed.telescope(state)
    Calibration { rate, offsets } = telescope.calibration()
    Learning {
      focuses: telescope.history.size(),
      steps_per_degree: rate.steps_per_degree(),
      is_rate_learned: rate is :learned(_),
      relative_to: telescope.trusted.filter,
      filter_offsets: offsets,
    }
  })
}

// For when the optics or the filters have been replaced.
fn forget(caller: SignedIn<Text>, request: Request, name: Str) -> Response {
  allowed = access.allow(caller, name)
  database.write(request, caller, (state, tx) => {
    access.require_astronomer(tx)
    var telescope = allowed.telescope(state)
    telescope.forget()
    state.telescopes.put(name, telescope)
    http.empty(204)
  })
}

// For when a session has accepted a focus that the astronomer knows is wrong.
fn reject(caller: SignedIn<Text>, request: Request, name: Str, id: Str) -> Response {
  allowed = access.allow(caller, name)
  database.write(request, caller, (state, tx) => {
    access.require_astronomer(tx)
    var telescope = allowed.telescope(state)
    session = allowed.session(state, id)
    telescope.reject(session) catch e { fail replies.of_refusal(e) }
    state.telescopes.put(name, telescope)
    http.json_of(200, replies.of_telescope(name, telescope))
  })
}

// Makes the key for the telescope's controller, and ends the last one. A key outlasts a login, so
// this needs the astronomer's password unless they've just logged in. A key that `replaces` another
// takes over its idempotency keys.
fn replace_key(caller: SignedIn<Text>, request: Request, name: Str) -> Response {
  allowed = access.allow(caller, name)
  _ = allowed.telescope(database.state())
  password = account.password_if_sent(request)
  current = working_keys(database.members(), name).last()
  api_keys.create(
    request,
    caller,
    password,
    "controller",
    database,
    password_grace: 10m,
    rights: :team(name),
    replaces: current.map(key => auth.Replaces { id: key.id }),
    respond: (_, tx, new_key) => {
      // If two first keys are made at once, neither replaces the other.
      for key in working_keys(tx.members, name) {
        if key.id != new_key.id { api_keys.revoke(edit tx, :team(name), key.id) }
      }

      http.json(201, json.object().put("telescope", name).finish())
    },
  )
}
