// Who may do what. Astronomers log in, and may see and manage every telescope. A controller sends
// its telescope's key, which works only on the routes that are opened to it here.
import error
import server/api_keys
import server/http { SignedIn }
import server/saved_state { Tx }
import ./session { Session }
import ./state { State, database, is_by_astronomer, is_by_controller }
import ./telescope { Telescope }

pub const controllers = http.Options { caller_kinds: ["team_key"] }
pub const astronomers_and_controllers = http.Options { caller_kinds: ["_", "team_key"] }

// The name of a telescope that the caller may use.
pub check Allowed { pub readonly name: Text }

// Another telescope's controller gets 404, as if this one didn't exist.
pub fn allow(caller: SignedIn<Text>, name: Str) -> Allowed {
  // It never looks at a telescope, so a refusal can't tell of one.
  claim never uses saved_state.Store except [saved_state.Database.members]
  claim if succeeds { result.name == name }
  claim any saved_state.Database<State>.members(_) returned all {
    succeeds == (all.get(caller.id) is not none or api_keys.team_of(all, caller) == name)
  }

  everyone = database.members()
  is_astronomer = everyone.get(caller.id) is not none
  is_its_controller = api_keys.team_of(everyone, caller) is some(own) and own == name
  if not (is_astronomer or is_its_controller) { fail error.not_found() }
  Allowed { name }
}

pub fn Allowed.telescope(self, state: State) -> Telescope {
  error.found(state.telescopes.get(@name))
}

pub fn Allowed.session(self, state: State, id: Str) -> Session {
  error.found(state.find_session(@name, id))
}

// The router has already turned others away. Asking again inside a change is what proves the rules
// in state.stet, however its route is added.
pub fn require_astronomer(tx: Tx) {
  if not is_by_astronomer(tx) { fail error.forbidden() }
}

pub fn Allowed.require_controller(self, tx: Tx) {
  if not is_by_controller(tx, @name) { fail error.forbidden() }
}

// Whatever is saved for another telescope makes no difference to what an Allowed finds, or to how
// it's refused. Nothing calls this, and `stet prove` proves it.
pub fn Allowed.ignores_other_telescopes(
  self,
  edit state: State,
  id: Str,
  other: Str,
  telescope: Telescope,
  session: Session,
) -> ProofOnly<Bool> fails nothing {
  claim result

  if other == @name { return proof_only(true) }
  before = (outcome(() => @telescope(state)), outcome(() => @session(state, id)))
  state.save(other, telescope, session)
  after = (outcome(() => @telescope(state)), outcome(() => @session(state, id)))
  proof_only(identical(before, after))
}

type Outcome<T> = found(T) | refused(error.Error)

fn outcome<T>(look: fn() -> T fails error.Error) -> Outcome<T> {
  :found(look() catch refusal { return :refused(refusal) })
}
