// A trip as the API shows it.
import json { Json }
import time
import ./clock { ClockTime }
import ./offer { Offer }
import ./trip { Status, Trip }

pub data TermsView is Json { launch: ClockTime, minutes: Int, max_delay: Int, min_minutes: Int }

pub data OfferView is Json { launch: ClockTime, back: ClockTime, answer_by: ClockTime }

pub data TripView is Json {
  id: Text,
  date: time.Date,
  customer: Text,
  booked: TermsView,
  status: Status,
  launch: ClockTime?,  // These two are left out unless the trip has a place in the plan.
  back: ClockTime?,
  paid_minutes: Int,
  paid_with_credit: Int,
  provided_minutes: Int,
  credited_minutes: Int,
  offer: OfferView?,  // It's left out unless one is open.
  make_up_for: Text?,
}

pub fn TripView.new(date: time.Date, trip: Trip, offer: Offer?) -> TripView {
  claim result.paid_minutes == trip.booking.terms.minutes
  claim result.provided_minutes == trip.provided and result.credited_minutes == trip.credited
  claim result.paid_minutes == result.provided_minutes + result.credited_minutes
  claim if result.launch is some(launch) { launch.minute == trip.slot.launch }
  claim if result.back is some(back) { back.minute == trip.slot.back }
  claim result.offer?.launch.minute == offer?.slot.launch
    and result.offer?.back.minute == offer?.slot.back
    and result.offer?.answer_by.minute == offer?.answer_by

  terms = trip.booking.terms
  TripView {
    id: trip.booking.id,
    date,
    customer: trip.booking.customer.name,
    booked: TermsView {
      launch: ClockTime(terms.launch),
      minutes: terms.minutes,
      max_delay: terms.max_delay,
      min_minutes: terms.min_minutes,
    },
    status: trip.status,
    launch: if trip.sails() { ClockTime(trip.slot.launch) } else { none },
    back: if trip.sails() { ClockTime(trip.slot.back) } else { none },
    paid_minutes: terms.minutes,
    paid_with_credit: trip.booking.credit_used,
    provided_minutes: trip.provided,
    credited_minutes: trip.credited,
    offer: offer.map(open => OfferView {
      launch: ClockTime(open.slot.launch),
      back: ClockTime(open.slot.back),
      answer_by: ClockTime(open.answer_by),
    }),
    make_up_for: trip.booking.make_up_for,
  }
}
