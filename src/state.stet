// The stored data, and the rules that every change to it has to pass.
import time
import server/saved_state { Tx }
import server/store
import ./access
import ./day { Day }
import ./trip { Trip }

pub data DayIndexes { customer: store.Index<Text> }

pub DayIndexes is store.Indexes<time.Date, Day> {
  fn add_keys(edit self, _date: time.Date, day: Day) {
    for trip in day.trips { @customer.add(trip.booking.customer.id) }
  }
}

// A whole day is one row, so that Day's claims cover everything that's saved.
pub type State { pub days: store.Table<time.Date, Day, store.InMemory, DayIndexes> = store.Table() }
pub State is store.Tables

pub data DatedTrip { date: time.Date, trip: Trip }

// Returns a customer's trips by date, and then in the order that they were booked. Customers'
// routes find trips only through this, so they never hold anyone else's.
pub fn State.trips_of(self, customer_id: Str) -> List<DatedTrip> {
  claim every found in result { found.trip.booking.customer.id == customer_id }

  var trips = List<DatedTrip>()
  for row in @days.all_with_key(it => it.customer, customer_id) {
    for trip in row.value().trips {
      if trip.booking.customer.id == customer_id { trips.push(DatedTrip { date: row.key(), trip }) }
    }
  }

  trips
}

pub const database = saved_state.Database<State>.new()

pub State is saved_state.Stored {
  keeps_members = true

  fn rules(before: State, after: State, edit tx: Tx) {
    State { days } = after  // A new table won't compile until it's listed here.

    same_setup = days.all_changes(before.days, (_, was, now) => was?.dock == now?.dock)
    tx.guard_rule("only a manager sets up a day", same_setup or tx.role >= access.manager_role)
  }
}
