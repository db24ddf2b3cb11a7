// The stored data, and the rules that every change to it follows.
import server/api_keys
import server/members
import server/saved_state { Tx }
import server/store
import ./session { Session }
import ./telescope { Telescope }

pub data TelescopeIndexes { deadline: store.Due }

pub TelescopeIndexes is store.Indexes<Text, Telescope> {
  fn add_keys(edit self, _name: Text, telescope: Telescope) {
    @deadline.add(telescope.running.map(session => session.deadline()))
  }
}

// A running session is part of its telescope. Once it has ended it's in `ended`, under its
// telescope's name and its id. That table only grows, so it's on disk.
pub type State {
  pub telescopes: store.Table<Text, Telescope, store.InMemory, TelescopeIndexes> = store.Table(),
  pub ended: store.Table<(Text, Text), Session, store.OnDisk> = store.Table(),
}

pub State is store.Tables

pub const database = saved_state.Database<State>.new()

pub fn State.find_session(self, name: Str, id: Str) -> Session? {
  if @telescopes.get(name)?.running is some(running) and running.id == id { return running }
  @ended.get((name, id))
}

// Saves a telescope, along with the session of its that has just changed.
pub fn State.save(edit self, name: Str, telescope: Telescope, changed: Session) {
  @telescopes.put(name, telescope)
  if changed.status is not :running(_) { @ended.insert((name, changed.id), changed) }
}

pub State is saved_state.Stored {
  keeps_members = true

  fn rules(before: State, after: State, edit tx: Tx) {
    // A new table won't compile until it's listed here.
    State { telescopes, ended: _ } = after

    // Keep a rule here. Only if this function has a `proved require` of its own are those in the
    // three groups left for each route to prove.
    kept = tx.keeps_rule(
      "a telescope is never removed",
      telescopes.all_changes(before.telescopes, (_, _, now) => now is not none),
    )
    proved require kept

    rules_of_evidence(before, after, edit tx)
    rules_of_trust_and_learning(before, after, edit tx)
    rules_of_who_may_act(before, after, edit tx)
  }
}

fn rules_of_evidence(before: State, after: State, edit tx: Tx) {
  State { telescopes, ended } = after

  var kept = tx.keeps_rule(
    "a session is kept when it stops running",
    telescopes.all_changes(before.telescopes, (name, was, now) => {
      running = was?.running else return true
      now?.running?.id == running.id or ended.has((name, running.id))
    }),
  )
  proved require kept

  kept =
    tx.keeps_rule("an ended session never changes", ended.all_old_rows(before.ended, _ => false))
  proved require kept

  kept = tx.keeps_rule(
    "a session only grows, an exposure at a time",
    telescopes.all_changes(before.telescopes, (name, was, _) => {
      earlier = was?.running else return true
      after.find_session(name, earlier.id) is some(later) and later.continues(earlier)
    }),
  )
  proved require kept

  kept = tx.keeps_rule(
    "an ended session was running, and has stopped",
    ended.all_changes(before.ended, ((name, id), _, now) => {
      session = now else return true
      session.id == id
        and session.status is not :running(_)
        and before.telescopes.get(name)?.running?.id == id
        and telescopes.get(name)?.running?.id != id
    }),
  )
  proved require kept
}

fn rules_of_trust_and_learning(before: State, after: State, edit tx: Tx) {
  State { telescopes, ended } = after

  // This holds whoever ends the session, so a cancel by an astronomer teaches nothing either.
  var kept = tx.keeps_rule(
    "an accepted focus is trusted and learned, and a failure isn't",
    ended.all_changes(before.ended, ((name, id), _, session) => {
      was = before.telescopes.get(name) else return false
      now = telescopes.get(name) else return false
      if session?.status is some(:focused(focus)) {
        now.trusted == focus
          and now.trusted_at == tx.now
          and now.rejectable == id
          and now.history.follows(was.history, focus)
      } else {
        now.trusted == was.trusted
          and now.trusted_at == was.trusted_at
          and now.rejectable == was.rejectable
          and now.corrected is none
          and session?.fallback == was.trusted
          and now.history == was.history
      }
    }),
  )
  proved require kept

  kept = tx.keeps_rule(
    "only an accepted focus or an astronomer changes what's trusted or learned",
    is_by_astronomer(tx) or telescopes.all_changes(before.telescopes, (name, was, now) => {
      (now?.trusted == was?.trusted
          and now?.trusted_at == was?.trusted_at
          and now?.rejectable == was?.rejectable
          and now?.history == was?.history)
        or after.has_accepted(name, was)
    }),
  )
  proved require kept

  kept = tx.keeps_rule(
    "a focus becomes rejectable only as it's accepted",
    telescopes.all_changes(before.telescopes, (name, was, now) => {
      now?.rejectable is none or now?.rejectable == was?.rejectable or after.has_accepted(name, was)
    }),
  )
  proved require kept

  kept = tx.keeps_rule(
    "unless it's all deleted, the learning loses only the focus that's rejected",
    telescopes.all_changes(before.telescopes, (_, earlier, later) => {
      was = earlier else return true
      now = later else return false

      // A focus stops being rejectable when it's rejected, or when an astronomer gives another.
      if was.rejectable is not none and now.rejectable is none {
        now.history.undoes(was.history) or now.history.has_focuses_of(was.history)
      } else {
        now.history.size() >= was.history.size() or now.history.size() == 0
      }
    }),
  )
  proved require kept
}

// Whether the session that was running on this telescope has since ended in a focus.
fn State.has_accepted(self, name: Str, was: Telescope?) -> Bool {
  was?.running is some(session) and @ended.get((name, session.id))?.status is some(:focused(_))
}

// Who may change what's trusted or learned, as a rejection does, is among the rules above.
fn rules_of_who_may_act(before: State, after: State, edit tx: Tx) {
  State { telescopes, ended } = after
  by_astronomer = is_by_astronomer(tx)

  var kept = tx.keeps_rule(
    "only an astronomer changes a setup",
    by_astronomer
      or telescopes.all_changes(before.telescopes, (_, was, now) => now?.setup == was?.setup),
  )
  proved require kept

  kept = tx.keeps_rule(
    "only its own controller runs a telescope's sessions",
    telescopes.all_changes(before.telescopes, (name, was, now) => {
      has_started = now?.running is some(session) and was?.running?.id != session.id
      has_grown = was?.running is some(earlier)
        and after.find_session(name, earlier.id)?.exposures.size != earlier.exposures.size
      not (has_started or has_grown) or is_by_controller(tx, name)
    }),
  )
  proved require kept

  kept = tx.keeps_rule(
    "only its own controller corrects a telescope",
    telescopes.all_changes(before.telescopes, (name, was, now) => {
      now?.corrected is none or now?.corrected == was?.corrected or is_by_controller(tx, name)
    }),
  )
  proved require kept

  kept = tx.keeps_rule(
    "only its controller, a cancel or half an hour's silence ends a session",
    ended.all_changes(before.ended, ((name, _), _, session) => {
      match session?.status {
        some(:failed(:timed_out)) =>
          before.telescopes.get(name)?.running is some(was) and tx.now - was.updated_at >= 30m
        some(:failed(:canceled)) => by_astronomer or is_by_controller(tx, name)
        else => is_by_controller(tx, name)
      }
    }),
  )
  proved require kept
}

// Every account is an astronomer's. A controller or a job has none.
pub fn is_by_astronomer(tx: Tx) -> Bool { tx.members.get(tx.user_id) is not none }

// A caller who sends a key has an id that's made from the key's.
pub fn is_by_controller(tx: Tx, name: Str) -> Bool {
  working_keys(tx.members, name).any(key => tx.caller_id == "key:{key.id}")
}

// A telescope's keys stay listed after they've been replaced, so this leaves those out.
pub fn working_keys(everyone: members.Members, name: Str) -> List<api_keys.Key> {
  api_keys.list(everyone, :team(name)).filter(key => not key.revoked)
}
