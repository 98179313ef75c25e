// Who may do what. Everyone who signs up is a customer, and each role includes the ones below it.
import error
import server/http
import server/saved_state { Tx }
import server/verbs

pub const customer_role = 0
pub const dockhand_role = 1
pub const manager_role = 2

pub type Dockhand = verbs.HasRole<Text, dockhand_role>
pub type Manager = http.Staff<Text>

// A route's Manager has been checked already, but the proof of `State.rules` sees only the change.
pub fn confirm_manager(tx: Tx) {
  if tx.role < manager_role { fail error.forbidden() }
}
