// The stored data, and the rules that every change to it follows.
import server/saved_state { Tx }
import server/store
import ./telescope { Telescope }

pub type State { pub telescopes: store.Table<Text, Telescope> = store.Table() }
pub State is store.Tables

pub const database = saved_state.Database<State>.new()

pub State is saved_state.Stored {
  keeps_members = true

  fn rules(before: State, after: State, edit tx: Tx) {
    // A new table won't compile until it's listed here.
    State { telescopes } = after

    all_remain = telescopes.all_changes(before.telescopes, (_, _, now) => now is not none)
    tx.guard_rule("a telescope is never removed", all_remain)
  }
}
