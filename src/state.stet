// The stored data, and the rules that every change to it follows.
import server/saved_state { Tx }
import server/store

pub const staff_role = 1
pub const admin_role = 2

pub type State {
  // When each old server stops serving, by the text of its Address.
  pub retirements: store.Table<Text, Moment> = store.Table(),
}

pub State is store.Tables

pub const database = saved_state.Database<State>.new()

pub State is saved_state.Stored {
  keeps_members = true

  fn rules(before: State, after: State, edit tx: Tx) {
    State { retirements } = after  // A new table won't compile until it's listed here.
    is_staff = tx.role >= staff_role

    dates_by_staff = retirements.all_changes(before.retirements, (_, _, _) => is_staff)
    tx.guard_rule("only staff change retirement dates", dates_by_staff)
  }
}
