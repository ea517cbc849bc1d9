// The stored data, and the rules that it follows. Rows are kept in memory, and each change is
// synced to a log on disk before its response is sent.
import server/saved_state { Tx }
import server/store
import ./survey { Survey }

// Assistants have role 0.
pub const chief_role = 1

// Everyone who can sign in works in the one office, and may read all of this.
pub type State {
  // By the survey's id. A survey is large, so readers share it and don't copy it.
  pub surveys: store.Table<Text, Frozen<Survey>> = store.Table(),
}

pub State is store.Tables

pub const database = saved_state.Database<State>.new()

pub State is saved_state.Stored {
  keeps_members = true

  // This runs after every change, whichever route made it. If a rule is broken, nothing is saved.
  fn rules(before: State, after: State, edit tx: Tx) {
    // A new table won't compile until it's listed here.
    State { surveys } = after

    by_chief = surveys.all_changes(before.surveys, (_, _, _) => tx.role >= chief_role)
    tx.guard_rule("only the chief changes a survey", by_chief)
  }
}
