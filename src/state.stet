// The stored data, and the rules that every change to it has to pass.
import time
import server/saved_state { Tx }
import server/store
import ./access
import ./day { Day }

pub type State { pub days: store.Table<time.Date, Day> = store.Table() }
pub State is store.Tables

pub const database = saved_state.Database<State>.new()

pub State is saved_state.Stored {
  keeps_members = true

  fn rules(before: State, after: State, edit tx: Tx) {
    State { days } = after  // A new table won't compile until it's listed here.

    same_setup = days.all_changes(before.days, (_, was, now) => was?.dock == now?.dock)
    tx.guard_rule("only a manager sets up a day", same_setup or tx.role >= access.manager_role)
  }
}
