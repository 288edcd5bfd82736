// The stored data, and the rules that every change to it has to pass.
import server/saved_state { Tx }
import server/store
import ./election { Election }

pub const manager_role = 1

pub type State { pub election: Election? = none }
pub State is store.Tables

pub const database = saved_state.Database<State>.new()

pub State is saved_state.Stored {
  keeps_members = true

  fn rules(before: State, after: State, edit tx: Tx) {
    by_manager = tx.role >= manager_role
    tx.guard_rule(
      "only the manager sets up the election",
      by_manager or after.election == before.election,
    )
  }
}
