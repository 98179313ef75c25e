// Who may do what. Everyone who signs up is a customer, and each role includes the ones below it.
import server/http
import server/verbs

pub const customer_role = 0
pub const dockhand_role = 1
pub const manager_role = 2

pub type Dockhand = verbs.HasRole<Text, dockhand_role>
pub type Manager = http.Staff<Text>
