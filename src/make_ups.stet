// Finds the trips that qualify for a round of offers, and keeps track of which have had theirs.
part of state

import ./clock { LakeTime, Minute }
import ./day { Refusal, max_trips_per_customer }
import ./offer { Offer }
import ./rounds { Allowance, Demand }

pub fn State.offer_for(self, found: DatedTrip, now: LakeTime) -> Offer? {
  Booking { id, customer, .. } = found.trip.booking
  try @days.read(found.date, day => day.offer_for(customer.id, id, now.minutes_into(found.date)))
}

// Makes a round of offers on a day that has been set up and returns them, or fails with a Refusal.
pub fn State.make_offers(
  edit self,
  date: time.Date,
  answer_by: Minute,
  now: LakeTime,
) -> List<Offer> {
  var day = @days.get(date) else panic("the day has been set up")
  owed = @owed_trips(date, day, now.minutes_into(date))
  demand = Demand { owed, allowances: @allowances(date, owed, now) }
  made = day.make_offers(demand, answer_by, now.minutes_into(date))
  @days.put(date, day)
  for offer in made { @offered.insert(offer.original.id, date) }

  made
}

// Books the trip that's offered for this one, with this id, or fails with a Refusal.
pub fn State.accept_offer(edit self, found: DatedTrip, id: Str, now: LakeTime) {
  offer = @offer_for(found, now) else fail Refusal.no_offer
  if offer.slot.minutes() > @credit_of(offer.original.customer.id) {
    fail Refusal.not_enough_credit
  }

  @make_way(found.date)
  var day = @days.get(found.date) else panic("the offer was found on this day")
  day.accept(offer, id, now.minutes_into(found.date))
  @put_day(found.date, day)
}

// Call this with the offers that a change to the closures has withdrawn, so that their trips
// qualify again.
pub fn State.forget_offers(edit self, withdrawn: [Offer]) {
  for offer in withdrawn { @offered.remove(offer.original.id) }
}

fn State.has_unanswered(self, date: time.Date, trip_id: Str) -> Bool {
  @days.read(date, day => day.offers.any(offer => offer.original.id == trip_id)) else false
}

// Returns the day's trips that qualify and haven't had an offer, in the order of booking.
fn State.owed_trips(self, date: time.Date, day: Day, now: Int) -> List<Trip> {
  var owed = day.trips.filter(trip => trip.is_owed_time(now) and not @offered.has(trip.booking.id))
  for row in @canceled.all_with_key(it => it.lost_on, date) {
    if not @offered.has(row.key()) { owed.push(row.value().trip) }
  }

  owed.sort_by(trip => trip.booking.id[..])
  owed
}

// Works out what each of these trips' customers may be offered on this date. `credit_of` would read
// all of their canceled trips, of which there can be any number, so this uses the indexes' totals,
// and reads each day once.
fn State.allowances(self, date: time.Date, owed: [Trip], now: LakeTime) -> Map<Text, Allowance> {
  var allowances = Map<Text, Allowance>()
  for trip in owed {
    id = trip.booking.customer.id
    _ = allowances.get_or_insert_by(id, () => Allowance {
      minutes: @canceled.sum_by(it => it.credit, id),
      trips: max_trips_per_customer - @canceled.count_by(it => it.booked, (date, id)),
    })
  }

  for other in @days.all().keys() {
    _ = @days.read(other, day => {
      for trip in day.trips {
        edit left = allowances.get(trip.booking.customer.id) else continue
        left.minutes += trip.credited - trip.booking.credit_used
        if other == date { left.trips -= 1 }
      }

      for offer in day.open_offers(now.minutes_into(other)) {
        edit left = allowances.get(offer.original.customer.id) else continue
        left.minutes -= offer.slot.minutes()
        if other == date { left.trips -= 1 }
      }
    })
  }

  allowances
}
