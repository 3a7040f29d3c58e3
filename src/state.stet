// The stored data, and the rules that every change to it has to follow.
import server/saved_state { Tx }
import server/store
import ./severity { Terms }

// The role that signing in gives the administrator.
pub const administrator_role = 1

pub type State { pub severities: store.Table<Text, Terms> = store.Table() }  // by name
pub State is store.Tables

pub const database = saved_state.Database<State>.new()

pub State is saved_state.Stored {
  // These run after every change, whichever route made it. If one is broken, nothing is saved.
  fn rules(before: State, after: State, edit tx: Tx) {
    State { severities } = after  // A new table won't compile until it's listed here.
    is_administrator = tx.role >= administrator_role

    kept_table = tx.keeps_rule(
      "only the administrator changes the table of severities",
      severities.all_changes(before.severities, (_, _, _) => is_administrator),
    )
    proved require kept_table
  }
}
