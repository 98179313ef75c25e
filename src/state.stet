// The stored data, and the rules that every change to it has to pass.
part customers

import time
import server/saved_state { Tx }
import server/store
import ./access
import ./audit
import ./day { Day, max_trips }
import ./trip { Booking, Trip }

pub data DayIndexes { customer: store.Index<Text> }

pub DayIndexes is store.Indexes<time.Date, Day> {
  fn add_keys(edit self, _date: time.Date, day: Day) {
    claim every id: Text {
      @customer.has(id) == ((old @customer).has(id) or has_trip(day, id))
    }

    for trip in day.trips { @customer.add(trip.booking.customer.id) }
  }
}

pub data CanceledIndexes { customer: store.Index<Text> }

pub CanceledIndexes is store.Indexes<Text, DatedTrip> {
  fn add_keys(edit self, _id: Text, found: DatedTrip) {
    @customer.add(found.trip.booking.customer.id)
  }
}

pub data CheckIndexes { due: store.Due }

pub CheckIndexes is store.Indexes<time.Date, Moment> {
  fn add_keys(edit self, _date: time.Date, at: Moment) { @due.add(at) }
}

// A day's whole plan is one row, so that Day's claims cover it.
pub type State {
  pub days: store.Table<time.Date, Day, store.InMemory, DayIndexes> = store.Table(),
  // Canceled trips that have been set aside from their days to make way for new bookings, by id.
  pub canceled: store.Table<Text, DatedTrip, store.InMemory, CanceledIndexes> = store.Table(),
  // When to look for expired holds on each day that has trips on hold.
  pub hold_checks: store.Table<time.Date, Moment, store.InMemory, CheckIndexes> = store.Table(),
}

pub State is store.Tables

// Returns whether `rule` holds for each trip that a change touches, given the trip as it was and
// as it is. Either is none if the trip isn't there. Trips keep their order in a day's list, and one
// that's set aside just as it was counts as untouched.
fn all_trip_changes(before: State, after: State, rule: fn(Trip?, Trip?) -> Bool) -> Bool {
  after.days.all_changes(before.days, (date, old_day, new_day) => {
    size = max(old_day?.trips.size else 0, new_day?.trips.size else 0)
    gone = old_day?.trips.find_where(trip => is_set_aside(before, after, date, trip)) else size
    for index in 0..size {
      was = old_day?.trips.get(if index < gone { index } else { index + 1 })
      now = new_day?.trips.get(index)
      if was != now and not rule(was, now) { return false }
    }

    true
  })
}

fn is_set_aside(before: State, after: State, date: time.Date, trip: Trip) -> Bool {
  trip.status is :canceled
    and not before.canceled.has(trip.booking.id)
    and after.canceled.get(trip.booking.id) == DatedTrip { date, trip }
}

// Returns how many times this trip is in its day's row.
fn State.times_listed(self, found: DatedTrip) -> Int {
  @days.read(found.date, day => day.trips.count(trip => trip == found.trip)) else 0
}

// One customer's booking may change which boat another is going to get.
fn differs_only_in_boat(was: Trip?, now: Trip?) -> Bool {
  var renumbered = was else return false
  renumbered.give_boat(now?.boat else return false)
  now == renumbered
}

pub const database = saved_state.Database<State>.new()

pub State is saved_state.Stored {
  keeps_members = true

  fn rules(before: State, after: State, edit tx: Tx) {
    // A new table won't compile until it's listed here.
    State { days, canceled, hold_checks: _ } = after

    is_manager = tx.role >= access.manager_role
    same_lake = days.all_changes(before.days, (_, was, now) => was?.lake == now?.lake)
    kept_same_lake =
      tx.keeps_rule("only a manager sets up a day or closes the lake", same_lake or is_manager)
    proved require kept_same_lake

    only_own = all_trip_changes(before, after, (was, now) => {
      now?.booking.customer.id == tx.user_id
        or differs_only_in_boat(was, now)
        // holds.stet
        or (tx.user_id == "" and was?.status == :on_hold and now?.status == :canceled)
    })

    kept_only_own = tx.keeps_rule("a customer changes only their own trips", only_own or is_manager)
    proved require kept_only_own

    has_history = all_trip_changes(before, after, (was, now) => match (was, now) {
      (none, _) => true
      (some(_), none) => false
      (some(earlier), some(later)) =>
        later.booking == earlier.booking and later.credited >= earlier.credited
    })

    kept_history =
      tx.keeps_rule("a booking is kept, and its credit is never taken back", has_history)
    proved require kept_history

    only_moved = canceled.all_changes(before.canceled, (_, was, now) => {
      was is none
        and now is some(found)
        and found.trip.status is :canceled
        and after.times_listed(found) < before.times_listed(found)
    })

    kept_only_moved =
      tx.keeps_rule("a canceled trip is set aside once, and stays as it was", only_moved)
    proved require kept_only_moved

    is_covered = all_trip_changes(before, after, (was, now) => match (was, now) {
      (none, some(added)) => after.credit_of(added.booking.customer.id) >= 0
      _ => true
    })

    kept_is_covered = tx.keeps_rule("nobody spends credit that they don't have", is_covered)
    proved require kept_is_covered

    // A closure reads and saves the day's whole row, so that mustn't grow with canceled bookings.
    is_small = days.all_changes(before.days, (_, was, now) => {
      (now?.trips.size else 0) <= max(was?.trips.size else 0, max_trips)
    })

    kept_is_small = tx.keeps_rule("a day's row holds no more than its quota of trips", is_small)
    proved require kept_is_small

    has_room = days.all_changes(before.days, (_, _, now) => match now {
      some(day) => audit.fits_dock(day.lake.dock, day.trips)
      none => true
    })

    kept_has_room = tx.keeps_rule("no boat or berth is booked twice", has_room)
    proved require kept_has_room
  }
}
