// The stored data, and the rules that every change to it has to pass.
part customers

import time
import server/saved_state { Tx }
import server/store
import ./access
import ./audit
import ./day { Day, max_trips }
import ./trip { Trip }

pub data DayIndexes { customer: store.Index<Text> }

pub DayIndexes is store.Indexes<time.Date, Day> {
  fn add_keys(edit self, _date: time.Date, day: Day) {
    claim every id: Text {
      @customer.has(id) == ((old @customer).has(id) or has_trip(day, id))
    }

    for trip in day.trips { @customer.add(trip.booking.customer.id) }
  }
}

pub data CheckIndexes { due: store.Due }

pub CheckIndexes is store.Indexes<time.Date, Moment> {
  fn add_keys(edit self, _date: time.Date, at: Moment) { @due.add(at) }
}

// A whole day is one row, so that Day's claims cover everything that's saved.
pub type State {
  pub days: store.Table<time.Date, Day, store.InMemory, DayIndexes> = store.Table(),
  // When to look for expired holds on each day that has trips on hold.
  pub hold_checks: store.Table<time.Date, Moment, store.InMemory, CheckIndexes> = store.Table(),
}

pub State is store.Tables

// Returns whether `rule` holds for each trip that a change touches, given the trip as it was and
// as it is. Either is none if the trip isn't there. Trips keep their places in a day's list.
fn all_trip_changes(before: State, after: State, rule: fn(Trip?, Trip?) -> Bool) -> Bool {
  after.days.all_changes(before.days, (_, old_day, new_day) => {
    for index in 0..max(old_day?.trips.size else 0, new_day?.trips.size else 0) {
      (was, now) = (old_day?.trips.get(index), new_day?.trips.get(index))
      if was != now and not rule(was, now) { return false }
    }

    true
  })
}

// One customer's booking may change which boat another is going to get.
fn differs_only_in_boat(was: Trip?, now: Trip?) -> Bool {
  var renumbered = was else return false
  renumbered.give_boat(now?.boat else return false)
  now == renumbered
}

pub const database = saved_state.Database<State>.new()

pub State is saved_state.Stored {
  keeps_members = true

  fn rules(before: State, after: State, edit tx: Tx) {
    State { days, hold_checks: _ } = after  // A new table won't compile until it's listed here.

    is_manager = tx.role >= access.manager_role
    same_lake = days.all_changes(before.days, (_, was, now) => was?.lake == now?.lake)
    kept_same_lake =
      tx.keeps_rule("only a manager sets up a day or closes the lake", same_lake or is_manager)
    proved require kept_same_lake

    only_own = all_trip_changes(before, after, (was, now) => {
      now?.booking.customer.id == tx.user_id
        or differs_only_in_boat(was, now)
        // holds.stet
        or (tx.user_id == "" and was?.status == :on_hold and now?.status == :canceled)
    })

    kept_only_own = tx.keeps_rule("a customer changes only their own trips", only_own or is_manager)
    proved require kept_only_own

    has_history = all_trip_changes(before, after, (was, now) => match (was, now) {
      (none, _) => true
      (some(_), none) => false
      (some(earlier), some(later)) =>
        later.booking == earlier.booking and later.credited >= earlier.credited
    })

    kept_history =
      tx.keeps_rule("a booking is kept, and its credit is never taken back", has_history)
    proved require kept_history

    is_covered = all_trip_changes(before, after, (was, now) => match (was, now) {
      (none, some(added)) => after.credit_of(added.booking.customer.id) >= 0
      _ => true
    })

    kept_is_covered = tx.keeps_rule("nobody spends credit that they don't have", is_covered)
    proved require kept_is_covered

    // A closure reads and saves the day's whole row, so that mustn't grow with canceled bookings.
    is_small = days.all_changes(before.days, (_, was, now) => {
      (now?.trips.size else 0) <= max(was?.trips.size else 0, max_trips)
    })

    kept_is_small = tx.keeps_rule("a day's row holds no more than its quota of trips", is_small)
    proved require kept_is_small

    has_room = days.all_changes(before.days, (_, _, now) => match now {
      some(day) => audit.fits_dock(day.lake.dock, day.trips)
      none => true
    })

    kept_has_room = tx.keeps_rule("no boat or berth is booked twice", has_room)
    proved require kept_has_room
  }
}
