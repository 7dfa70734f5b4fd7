// All that the server saves, and the rules that every change to it has to follow.
import server/rules
import server/saved_state
import server/store
import ./jobs { Jobs }
import ./line { Line }
import ./refusal { Refusal }
import ./trays { Trays }

pub type State { pub jobs: Jobs = Jobs(), pub line: Line = Line(), pub trays: Trays = Trays() }

pub State is store.Tables

pub const database = saved_state.Database<State>.new()

pub State is saved_state.Stored {
  fn rules(_before: State, _after: State, edit _tx: saved_state.Tx) {}
}

// Runs `apply` on a draft of the State, and returns its reply once its edits are on disk. If it's
// refused, they're discarded.
pub fn change(apply: pure fn(edit State) -> Text fails Refusal uses nothing) -> Text {
  database.change(rules.no_caller(), (state, _) => apply(edit state))
}
