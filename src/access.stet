// Who may do what. Everyone who signs up is a customer, and each role includes the ones below it.
import server/verbs

pub const dockhand_role = 1
pub const manager_role = 2

pub type Manager = verbs.HasRole<Text, manager_role>
