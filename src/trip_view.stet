// A trip as the API shows it.
import json { Json }
import time
import ./clock { ClockTime }
import ./trip { Trip }

pub data TermsView is Json { launch: ClockTime, minutes: Int, max_delay: Int, min_minutes: Int }

pub data TripView is Json {
  id: Text,
  date: time.Date,
  customer: Text,
  booked: TermsView,
  launch: ClockTime,
  back: ClockTime,
}

pub fn TripView.new(date: time.Date, trip: Trip) -> TripView {
  terms = trip.booking.terms
  TripView {
    id: trip.booking.id,
    date,
    customer: trip.booking.customer.name,
    booked: TermsView {
      launch: ClockTime(terms.launch),
      minutes: terms.minutes,
      max_delay: terms.max_delay,
      min_minutes: terms.min_minutes,
    },
    launch: ClockTime(trip.slot.launch),
    back: ClockTime(trip.slot.back),
  }
}
