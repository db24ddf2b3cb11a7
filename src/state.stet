// The stored data, and the rules that every change to it follows.
import server/api_keys
import server/members
import server/saved_state { Tx }
import server/store
import ./session { Session }
import ./telescope { Telescope }

pub data TelescopeIndexes { deadline: store.Due }

pub TelescopeIndexes is store.Indexes<Text, Telescope> {
  fn add_keys(edit self, _name: Text, telescope: Telescope) {
    @deadline.add(telescope.running.map(session => session.deadline()))
  }
}

// A running session is part of its telescope. Once it has ended it's in `ended`, under its
// telescope's name and its id. That table only grows, so it's on disk.
pub type State {
  pub telescopes: store.Table<Text, Telescope, store.InMemory, TelescopeIndexes> = store.Table(),
  pub ended: store.Table<(Text, Text), Session, store.OnDisk> = store.Table(),
}

pub State is store.Tables

pub const database = saved_state.Database<State>.new()

pub fn State.find_session(self, name: Str, id: Str) -> Session? {
  if @telescopes.get(name)?.running is some(running) and running.id == id { return running }
  @ended.get((name, id))
}

// Saves a telescope, along with the session of its that has just changed.
pub fn State.save(edit self, name: Str, telescope: Telescope, changed: Session) {
  @telescopes.put(name, telescope)
  if changed.status is not :running(_) { @ended.insert((name, changed.id), changed) }
}

// Whether the session that was running on this telescope has since ended in a focus.
fn State.has_accepted(self, name: Str, was: Telescope?) -> Bool {
  was?.running is some(session) and @ended.get((name, session.id))?.status is some(:focused(_))
}

pub State is saved_state.Stored {
  keeps_members = true

  fn rules(before: State, after: State, edit tx: Tx) {
    // A new table won't compile until it's listed here.
    State { telescopes, ended } = after

    all_remain = telescopes.all_changes(before.telescopes, (_, _, now) => now is not none)
    kept_all_remain = tx.keeps_rule("a telescope is never removed", all_remain)
    proved require kept_all_remain

    none_lost = telescopes.all_changes(before.telescopes, (name, was, now) => {
      running = was?.running else return true
      now?.running?.id == running.id or ended.has((name, running.id))
    })

    kept_none_lost = tx.keeps_rule("a session is kept when it stops running", none_lost)
    proved require kept_none_lost

    is_final = ended.all_old_rows(before.ended, _ => false)
    kept_is_final = tx.keeps_rule("an ended session never changes", is_final)
    proved require kept_is_final

    only_grows = telescopes.all_changes(before.telescopes, (name, was, _) => {
      earlier = was?.running else return true
      after.find_session(name, earlier.id) is some(later) and later.continues(earlier)
    })

    kept_only_grows = tx.keeps_rule("a session only grows, an exposure at a time", only_grows)
    proved require kept_only_grows

    has_stopped = ended.all_changes(before.ended, ((name, id), _, now) => {
      session = now else return true
      session.id == id
        and session.status is not :running(_)
        and before.telescopes.get(name)?.running?.id == id
        and telescopes.get(name)?.running?.id != id
    })

    kept_has_stopped = tx.keeps_rule("an ended session was running, and has stopped", has_stopped)
    proved require kept_has_stopped

    // This holds whoever ends the session, so a cancel by an astronomer teaches nothing either.
    is_settled = ended.all_changes(before.ended, ((name, id), _, session) => {
      was = before.telescopes.get(name) else return false
      now = telescopes.get(name) else return false
      if session?.status is some(:focused(focus)) {
        now.trusted == focus
          and now.trusted_at == tx.now
          and now.rejectable == id
          and now.history.follows(was.history, focus)
      } else {
        now.trusted == was.trusted
          and now.trusted_at == was.trusted_at
          and now.rejectable == was.rejectable
          and now.corrected is none
          and session?.fallback == was.trusted
          and now.history == was.history
      }
    })

    kept_is_settled =
      tx.keeps_rule("an accepted focus is trusted and learned, and a failure isn't", is_settled)
    proved require kept_is_settled

    by_astronomer = is_by_astronomer(tx)
    trust_is_earned = by_astronomer
      or telescopes.all_changes(before.telescopes, (name, was, now) => {
        (now?.trusted == was?.trusted
            and now?.trusted_at == was?.trusted_at
            and now?.rejectable == was?.rejectable
            and now?.history == was?.history)
          or after.has_accepted(name, was)
      })

    kept_trust_is_earned = tx.keeps_rule(
      "only an accepted focus or an astronomer changes what's trusted or learned",
      trust_is_earned,
    )
    proved require kept_trust_is_earned

    is_offered_once = telescopes.all_changes(before.telescopes, (name, was, now) => {
      now?.rejectable is none or now?.rejectable == was?.rejectable or after.has_accepted(name, was)
    })

    kept_is_offered_once =
      tx.keeps_rule("a focus becomes rejectable only as it's accepted", is_offered_once)
    proved require kept_is_offered_once

    // A focus stops being rejectable when it's rejected, or when an astronomer gives another.
    loses_just_one = telescopes.all_changes(before.telescopes, (_, earlier, later) => {
      was = earlier else return true
      now = later else return false
      if was.rejectable is not none and now.rejectable is none {
        now.history.undoes(was.history) or now.history.has_focuses_of(was.history)
      } else {
        now.history.size() >= was.history.size() or now.history.size() == 0
      }
    })

    kept_loses_just_one = tx.keeps_rule(
      "unless it's all deleted, the learning loses only the focus that's rejected",
      loses_just_one,
    )
    proved require kept_loses_just_one

    setup_is_theirs = by_astronomer
      or telescopes.all_changes(before.telescopes, (_, was, now) => now?.setup == was?.setup)
    kept_setup_is_theirs = tx.keeps_rule("only an astronomer changes a setup", setup_is_theirs)
    proved require kept_setup_is_theirs

    is_run_by_own = telescopes.all_changes(before.telescopes, (name, was, now) => {
      has_started = now?.running is some(session) and was?.running?.id != session.id
      has_grown = was?.running is some(earlier)
        and after.find_session(name, earlier.id)?.exposures.size != earlier.exposures.size
      not (has_started or has_grown) or is_by_controller(tx, name)
    })

    kept_is_run_by_own =
      tx.keeps_rule("only its own controller runs a telescope's sessions", is_run_by_own)
    proved require kept_is_run_by_own

    is_corrected_by_own = telescopes.all_changes(before.telescopes, (name, was, now) => {
      now?.corrected is none or now?.corrected == was?.corrected or is_by_controller(tx, name)
    })

    kept_is_corrected_by_own =
      tx.keeps_rule("only its own controller corrects a telescope", is_corrected_by_own)
    proved require kept_is_corrected_by_own

    is_fair_end = ended.all_changes(before.ended, ((name, _), _, session) => {
      match session?.status {
        some(:failed(:timed_out)) =>
          before.telescopes.get(name)?.running is some(was) and tx.now - was.updated_at >= 30m
        some(:failed(:canceled)) => by_astronomer or is_by_controller(tx, name)
        else => is_by_controller(tx, name)
      }
    })

    kept_is_fair_end = tx.keeps_rule(
      "only its controller, a cancel or half an hour's silence ends a session",
      is_fair_end,
    )
    proved require kept_is_fair_end
  }
}

// Every account is an astronomer's. A controller or a job has none.
pub fn is_by_astronomer(tx: Tx) -> Bool { tx.members.get(tx.user_id) is not none }

// A caller who sends a key has an id that's made from the key's.
pub fn is_by_controller(tx: Tx, name: Str) -> Bool {
  working_keys(tx.members, name).any(key => tx.caller_id == "key:{key.id}")
}

// A telescope's keys stay listed after they've been replaced, so this leaves those out.
pub fn working_keys(everyone: members.Members, name: Str) -> List<api_keys.Key> {
  api_keys.list(everyone, :team(name)).filter(key => not key.revoked)
}
