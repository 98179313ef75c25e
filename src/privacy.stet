// Proves that no GET shows a customer anything of another's trips, apart from how busy the dock is.
// Nothing calls this code. Add a case here for each new route that a customer may read.
import error
import time
import ./capacity { are_as_busy, boats_used, end_of_work }
import ./clock { LakeTime }
import ./day { Day, bookable_launches }
import ./day_routes { DayView, Launches }
import ./replies { RainChecks, Trips }
import ./state { DatedTrip, State, trips_on }
import ./trip { Length }
import ./trip_view { TripView }

pub type OwnGet = trips(now: LakeTime) | one_trip(id: Text, now: LakeTime) | rain_checks
pub type PublicGet = day | launches(minutes: Length, now: Int)

type Outcome =
  | trips(Trips)
  | one_trip(TripView)
  | rain_checks(RainChecks)
  | day(DayView)
  | launches(Launches)
  | refused(error.Error)

fn own_outcome(state: State, viewer: Str, get: OwnGet) -> Outcome {
  match get {
    :trips(now) => :trips(replies.trips(state, viewer, now))
    :one_trip(id, now) =>
      :one_trip(replies.one_trip(state, viewer, id, now) catch e { return :refused(e) })
    :rain_checks => :rain_checks(replies.rain_checks(state, viewer))
  }
}

fn public_outcome(state: State, date: time.Date, get: PublicGet) -> Outcome {
  match get {
    :day => :day(day_routes.public_day(state, date) catch e { return :refused(e) })
    :launches(minutes, now) => :launches(
      day_routes.public_launches(state, date, minutes, now) catch e { return :refused(e) }
    )
  }
}

// Replace any day with any other, in which only the viewer's own trips and offers have to be the
// same. Their trips, their rain checks and their refusals are all just as they were.
pub fn others_trips_change_no_reply(
  edit state: State,
  viewer: Str,
  get: OwnGet,
  date: time.Date,
  other: Day,
) -> ProofOnly<Bool> fails nothing {
  claim result

  was = state.days.get(date) else return proof_only(true)
  spec is_same_for_viewer = was.trips.filter(trip => trip.booking.customer.id == viewer)
      == other.trips.filter(trip => trip.booking.customer.id == viewer)
    and was.offers.filter(offer => offer.original.customer.id == viewer)
      == other.offers.filter(offer => offer.original.customer.id == viewer)
  spec earlier = state
  before = own_outcome(state, viewer, get)
  state.days.put(date, other)
  prove if is_same_for_viewer {
    state.days.entries().flat_map(row => trips_on(row.0, row.1, viewer))
      == earlier.days.entries().flat_map(row => trips_on(row.0, row.1, viewer))
  }

  prove every found: DatedTrip, now: LakeTime {
    if is_same_for_viewer and found.trip.booking.customer.id == viewer {
      state.offer_for(found, now) == earlier.offer_for(found, now)
    }
  }

  after = own_outcome(state, viewer, get)
  proof_only(not is_same_for_viewer or identical(before, after))
}

// The same goes for any canceled trip of someone else's that's set aside.
pub fn others_canceled_trips_change_no_reply(
  edit state: State,
  viewer: Str,
  own: OwnGet,
  date: time.Date,
  public: PublicGet,
  other: DatedTrip,
) -> ProofOnly<Bool> fails nothing {
  claim result

  if other.trip.booking.customer.id == viewer { return proof_only(true) }
  spec earlier = state
  before = (own_outcome(state, viewer, own), public_outcome(state, date, public))
  state.canceled.insert(other.trip.booking.id, other)
  prove state.canceled_rows_of(viewer) == earlier.canceled_rows_of(viewer)
  after = (own_outcome(state, viewer, own), public_outcome(state, date, public))
  proof_only(identical(before, after))
}

// Replace any day with any other that has the same dock and closures, and as many boats and berths
// in use or held by open offers at each minute. What's public is just as it was, whoever has booked
// and on whatever terms.
pub fn only_busy_times_are_public(
  edit state: State,
  asked: time.Date,
  get: PublicGet,
  date: time.Date,
  other: Day,
) -> ProofOnly<Bool> fails nothing {
  claim result

  was = state.days.get(date) else return proof_only(true)
  spec is_alike = match get {
    :day => was.lake == other.lake
    :launches(_, now) => look_alike(was, other, now)
  }

  before = public_outcome(state, asked, get)
  state.days.put(date, other)
  after = public_outcome(state, asked, get)
  proof {
    if get is :launches(minutes, now) and is_alike { have_same_launches(was, other, minutes, now) }
  }

  proof_only(not is_alike or identical(before, after))
}

spec fn look_alike(one: Day, other: Day, now: Int) -> Bool {
  dock = one.lake.dock
  one.lake == other.lake
    and are_as_busy(dock, one.taken(now), other.taken(now))
    and every minute in 0..end_of_work {
      boats_used(dock, one.taken(now), minute) == boats_used(dock, other.taken(now), minute)
    }
}

proof fn have_same_launches(one: Day, other: Day, minutes: Length, now: Int) {
  require look_alike(one, other, now)
  claim bookable_launches(one.lake, one.taken(now), minutes, now, one.lake.dock.dusk)
    == bookable_launches(one.lake, other.taken(now), minutes, now, one.lake.dock.dusk)
}
