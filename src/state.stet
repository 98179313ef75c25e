// The stored data, and the rules that every change to it has to pass.
part customers, make_ups

import time
import server/saved_state { Tx }
import server/store
import ./access
import ./audit
import ./day { Day, all_follow, max_trips }
import ./trip { Booking, Trip }

pub data DayIndexes { customer: store.Index<Text> }

pub DayIndexes is store.Indexes<time.Date, Day> {
  fn add_keys(edit self, _date: time.Date, day: Day) {
    claim every id: Text {
      @customer.has(id) == ((old @customer).has(id) or has_trip(day, id))
    }

    for trip in day.trips { @customer.add(trip.booking.customer.id) }
  }
}

// The last three let a round of offers do without reading the trips that customers canceled.
pub data CanceledIndexes {
  customer: store.Index<Text>,
  lost_on: store.Index<time.Date>,  // only those that a storm canceled
  booked: store.Index<(time.Date, Text)>,
  credit: store.Index<Text>,  // with the minutes that each trip adds to its customer's balance
}

pub CanceledIndexes is store.Indexes<Text, DatedTrip> {
  fn add_keys(edit self, _id: Text, found: DatedTrip) {
    DatedTrip { date, trip } = found
    @customer.add(trip.booking.customer.id)
    if trip.is_lost_to_storm { @lost_on.add(date) }
    @booked.add((date, trip.booking.customer.id))
    @credit.add_amount(
      trip.booking.customer.id,
      trip.booking.terms.minutes - trip.booking.credit_used,
    )
  }
}

pub data CheckIndexes { due: store.Due }

pub CheckIndexes is store.Indexes<time.Date, Moment> {
  fn add_keys(edit self, _date: time.Date, at: Moment) { @due.add(at) }
}

// A day's whole plan is one row, so that Day's claims cover it.
pub type State {
  pub days: store.Table<time.Date, Day, store.InMemory, DayIndexes> = store.Table(),
  // Canceled trips that have been set aside from their days to make way for new bookings, by id.
  pub canceled: store.Table<Text, DatedTrip, store.InMemory, CanceledIndexes> = store.Table(),
  // The trips that have had their one offer, by id, with their dates.
  pub offered: store.Table<Text, time.Date> = store.Table(),
  // When to look for expired holds on each day that has trips on hold.
  pub hold_checks: store.Table<time.Date, Moment, store.InMemory, CheckIndexes> = store.Table(),
}

pub State is store.Tables

// Returns whether `rule` holds for each day that a change touches, given its trips as they were and
// as they are. A trip has the same place in both lists, since one that's set aside is in neither.
fn all_trip_lists(before: State, after: State, rule: fn([Trip], [Trip]) -> Bool) -> Bool {
  after.days.all_changes(before.days, (date, old_day, new_day) => match (old_day, new_day) {
    (some(was), some(now)) => rule(trips_left(before, after, date, was), now.trips)
    (some(was), none) => rule(trips_left(before, after, date, was), [])
    (none, some(now)) => rule([], now.trips)
    (none, none) => true
  })
}

// Returns the trips that a day had before a change, less the one that the change sets aside, if
// any.
fn trips_left(before: State, after: State, date: time.Date, day: Day) -> List<Trip> {
  claim if identical(after.canceled, before.canceled) { result == day.trips }
  claim every index, trip in day.trips {
    if is_set_aside(before, after, date, trip)
        and every earlier in 0..index { day.trips[earlier].status is not :canceled } {
      result == day.trips[..index] + day.trips[index + 1..]
    }
  }

  gone = day.trips.find_where(trip => is_set_aside(before, after, date, trip)) else return day.trips
  day.trips[..gone] + day.trips[gone + 1..]
}

fn is_set_aside(before: State, after: State, date: time.Date, trip: Trip) -> Bool {
  trip.status is :canceled
    and not before.canceled.has(trip.booking.id)
    and after.canceled.get(trip.booking.id) == DatedTrip { date, trip }
}

fn keeps_history(earlier: [Trip], later: [Trip]) -> Bool {
  claim result == all_follow(earlier, later)

  later.size >= earlier.size and every index, was in earlier {
    later[index].booking == was.booking and later[index].credited >= was.credited
  }
}

fn keeps_confirmed(earlier: [Trip], later: [Trip]) -> Bool {
  later.size >= earlier.size and every index, was in earlier {
    was.status is not :confirmed or differs_only_in_boat(was, later[index])
  }
}

// Returns whether the customer of each trip that has been added has a balance of zero or more.
fn State.covers(self, earlier: [Trip], later: [Trip]) -> Bool {
  claim result == every added in earlier.size..later.size {
    @credit_left(later[added].booking.customer.id) >= 0
  }

  for added in earlier.size..later.size {
    if @credit_of(later[added].booking.customer.id) < 0 { return false }
  }

  true
}

fn passes_audit(day: Day) -> Bool {
  claim result

  audit.fits_dock(day.lake.dock, day.trips)
}

// Returns how many times this trip is in its day's row.
fn State.times_listed(self, found: DatedTrip) -> Int {
  claim result == (@days.row(found.date)?.trips.count_of(found.trip) else 0)

  @days.read(found.date, day => day.trips.count(trip => trip == found.trip)) else 0
}

// One customer's booking may change which boat another is going to get.
fn differs_only_in_boat(was: Trip?, now: Trip?) -> Bool {
  var renumbered = was else return false
  renumbered.give_boat(now?.boat else return false)
  now == renumbered
}

pub const database = saved_state.Database<State>.new()

pub State is saved_state.Stored {
  keeps_members = true

  fn rules(before: State, after: State, edit tx: Tx) {
    // A new table won't compile until it's listed here.
    State { days, canceled, offered, hold_checks: _ } = after

    is_manager = tx.role >= access.manager_role
    same_lake = days.all_changes(before.days, (_, was, now) => was?.lake == now?.lake)
    kept_same_lake =
      tx.keeps_rule("only a manager sets up a day or closes the lake", same_lake or is_manager)
    proved require kept_same_lake

    spares_trips = days.all_changes(before.days, (_, was, now) => match (was, now) {
      (some(earlier), some(later)) =>
        earlier.lake.dock == later.lake.dock or keeps_confirmed(earlier.trips, later.trips)
      else => true
    })

    kept_spares_trips = tx.keeps_rule("correcting a day changes no confirmed trip", spares_trips)
    proved require kept_spares_trips

    only_own = all_trip_lists(before, after, (earlier, later) => {
      every index in 0..max(earlier.size, later.size) {
        (was, now) = (earlier.get(index), later.get(index))
        was == now
          or now?.booking.customer.id == tx.user_id
          or differs_only_in_boat(was, now)
          // holds.stet
          or (tx.user_id == "" and was?.status == :on_hold and now?.status == :canceled)
      }
    })

    kept_only_own = tx.keeps_rule("a customer changes only their own trips", only_own or is_manager)
    proved require kept_only_own

    has_history = all_trip_lists(before, after, keeps_history)
    kept_history =
      tx.keeps_rule("a booking is kept, and its credit is never taken back", has_history)
    proved require kept_history

    only_moved = canceled.all_changes(before.canceled, (_, was, now) => {
      was is none
        and now is some(found)
        and found.trip.status is :canceled
        and after.times_listed(found) < before.times_listed(found)
    })

    kept_only_moved =
      tx.keeps_rule("a canceled trip is set aside once, and stays as it was", only_moved)
    proved require kept_only_moved

    is_covered = all_trip_lists(before, after, (earlier, later) => after.covers(earlier, later))
    kept_is_covered = tx.keeps_rule("nobody spends credit that they don't have", is_covered)
    proved require kept_is_covered

    // With the next rule, this is why an offer that has been answered never comes back.
    is_first_offer = days.all_changes(before.days, (_, was, now) => match now {
      some(day) => day.offers.all(offer => {
        (was is some(earlier) and earlier.offers.has(offer))
          or (is_manager
            and not before.offered.has(offer.original.id)
            and offered.has(offer.original.id))
      })
      none => true
    })

    kept_is_first_offer = tx.keeps_rule("only a manager makes a trip's one offer", is_first_offer)
    proved require kept_is_first_offer

    only_withdrawn = offered.all_changes(before.offered, (id, was, _) => match was {
      some(date) =>
        is_manager and before.has_unanswered(date, id) and not after.has_unanswered(date, id)
      none => true
    })

    tx.guard_rule("a trip gets another offer only if a manager withdrew its last", only_withdrawn)

    // A closure reads and saves the day's whole row, so that mustn't grow with canceled bookings.
    is_small = days.all_changes(before.days, (_, was, now) => {
      (now?.trips.size else 0) <= max(was?.trips.size else 0, max_trips)
    })

    kept_is_small = tx.keeps_rule("a day's row holds no more than its quota of trips", is_small)
    proved require kept_is_small

    has_room = days.all_changes(before.days, (_, _, now) => match now {
      some(day) => passes_audit(day)
      none => true
    })

    kept_has_room = tx.keeps_rule("no boat or berth is booked twice", has_room)
    proved require kept_has_room
  }
}
