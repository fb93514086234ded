// The stored data, and the rules that every change to it has to follow.
import server/rules
import server/saved_state
import server/store
import ./makers { Maker, Name }
import ./refusal { Refusal }

const max_makers = 10_000

pub type State { pub readonly makers: store.Table<Name, Maker> = store.Table(max_rows: max_makers) }

pub State is store.Tables

pub const database = saved_state.Database<State>.new()

pub State is saved_state.Stored {
  fn rules(_before: State, _after: State, edit _tx: saved_state.Tx) {}
}

// Runs `apply` on a draft of the State, and waits until its edits are on disk. If it's refused,
// they're discarded.
pub fn change(apply: pure fn(edit State) -> Text fails Refusal uses nothing) -> Text {
  database.change(rules.no_caller(), (state, _) => apply(edit state))
}

// ## Makers

pub fn State.add_maker(edit self, name: Name, password_hash: Str) {
  if @makers.has(name) { fail Refusal.name_taken }
  if @makers.size() >= max_makers { fail Refusal.too_many_makers }
  @makers.insert(name, Maker { password_hash })
}
