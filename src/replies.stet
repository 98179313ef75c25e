// What a customer is shown, as a function of the stored data and of who they are. privacy.stet
// proves that none of it depends on anyone else's trips.
import error
import json { Json }
import time
import ./clock { LakeTime }
import ./state { DatedTrip, State }
import ./trip_view { TripView }

// Someone else's trip gets 404, as if it didn't exist.
pub fn own_trip(state: State, customer_id: Str, id: Str) -> DatedTrip {
  claim if succeeds { result.trip.booking.customer.id == customer_id }

  error.found(state.trips_of(customer_id).first_where(found => found.trip.booking.id == id))
}

fn view(state: State, found: DatedTrip, now: LakeTime) -> TripView {
  TripView(found.date, found.trip, state.offer_for(found, now))
}

pub fn one_trip(state: State, customer_id: Str, id: Str, now: LakeTime) -> TripView {
  view(state, own_trip(state, customer_id, id), now)
}

pub data Trips is Json { trips: List<TripView> }

pub fn trips(state: State, customer_id: Str, now: LakeTime) -> Trips {
  Trips { trips: state.trips_of(customer_id).map(found => view(state, found, now)) }
}

pub data RainCheck is Json { trip: Text, date: time.Date, minutes: Int }
pub data RainChecks is Json { balance: Int, rain_checks: List<RainCheck> }

pub fn rain_checks(state: State, customer_id: Str) -> RainChecks {
  issued = state.trips_of(customer_id)
    .filter(found => found.trip.credited > 0)
    .map(found => RainCheck {
      trip: found.trip.booking.id,
      date: found.date,
      minutes: found.trip.credited,
    })

  RainChecks { balance: state.credit_of(customer_id), rain_checks: issued }
}
