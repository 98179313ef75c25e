// One day's plan.
import server/store
import ./dock { Dock }

pub type Day { pub readonly dock: Dock }
pub Day is store.Row

pub fn Day.new(dock: Dock) -> Day { Day { dock } }
