// Finds the trips that qualify for a round of offers, and keeps track of which have had theirs.
part of state

import ./clock { LakeTime, Minute }
import ./day { Refusal, is_made_up, max_trips_per_customer, without_offer }
import ./offer { Offer }
import ./rounds { Allowance, Demand }

pub fn State.offer_for(self, found: DatedTrip, now: LakeTime) -> Offer? {
  Booking { id, customer, .. } = found.trip.booking
  try @days.read(found.date, day => day.offer_for(customer.id, id, now.minutes_into(found.date)))
}

// Makes a round of offers on a day that has been set up and returns them, or fails with a Refusal.
pub fn State.make_offers(
  edit self,
  date: time.Date,
  answer_by: Minute,
  now: LakeTime,
) -> List<Offer> {
  // **A round changes no trip,** and so nobody's credit.
  claim identical(@canceled, (old self).canceled)
  claim if succeeds {
    @days.differs_only_at((old self).days, date)
      and (old self).days.row(date) is some(was)
      and @days.row(date) is some(day)
      and day.lake == was.lake
      and day.trips == was.trips
      and every offer in day.offers {
        was.offers.has(offer)
          or ((old self).offered.row(offer.original.id) is none
            and @offered.row(offer.original.id) is not none)
      }
  }

  var day = @days.get(date) else panic("the day has been set up")
  owed = @owed_trips(date, day, now.minutes_into(date))
  demand = Demand { owed, allowances: @allowances(date, owed, now) }
  made = day.make_offers(demand, answer_by, now.minutes_into(date))
  @days.put(date, day)
  record_offers(edit @offered, date, made)
  made
}

fn record_offers(edit offered: store.Table<Text, time.Date>, date: time.Date, made: [Offer]) {
  claim every offer in made {
    (old offered).row(offer.original.id) is none and offered.row(offer.original.id) is not none
  }

  for offer in made {
    invariant every id: Text { (old offered).row(id) is none or offered.row(id) is not none }

    offered.insert(offer.original.id, date)
  }
}

// Books the trip that's offered for this one, with this id, or fails with a Refusal.
pub fn State.accept_offer(edit self, found: DatedTrip, id: Str, now: LakeTime) {
  spec open = (old self).offer_for(found, now)
  spec customer_id = found.trip.booking.customer.id

  // **While an offer is open and the credit covers it, accepting gets exactly that time,** and ends
  // the offer.
  claim succeeds
    == (open is some(offer) and offer.slot.minutes() <= (old self).credit_left(customer_id))
  claim if succeeds {
    open is some(offer)
      and @days.differs_only_at((old self).days, found.date)
      and (old self).days.row(found.date) is some(was)
      and @days.row(found.date) is some(day)
      and day.lake == was.lake
      and day.offers == without_offer(was.offers, customer_id, found.trip.booking.id)
      and day.trips.size <= max(was.trips.size, max_trips)
      and day.trips.last() is some(trip)
      and is_made_up(trip, offer, id)
      and is_added(trips_left(old self, self, found.date, was), day.trips, trip.booking)
  }

  claim if succeeds {
    every other: Text {
      @credit_left(other)
        == (old self).credit_left(other)
          - if other == customer_id { open?.slot.minutes() else 0 } else { 0 }
    }
  }

  claim if succeeds { @credit_left(customer_id) >= 0 }

  offer = @offer_for(found, now) else fail Refusal.no_offer
  if offer.slot.minutes() > @credit_of(offer.original.customer.id) {
    fail Refusal.not_enough_credit
  }

  @make_way(found.date)
  var day = @days.get(found.date) else panic("the offer was found on this day")
  day.accept(offer, id, now.minutes_into(found.date))
  @put_day(found.date, day)
}

// Call this with the offers that a change to the closures has withdrawn, so that their trips
// qualify again.
pub fn State.forget_offers(edit self, withdrawn: [Offer]) {
  for offer in withdrawn { @offered.remove(offer.original.id) }
}

fn State.has_unanswered(self, date: time.Date, trip_id: Str) -> Bool {
  @days.read(date, day => day.offers.any(offer => offer.original.id == trip_id)) else false
}

// Returns the day's trips that qualify and haven't had an offer, in the order of booking.
fn State.owed_trips(self, date: time.Date, day: Day, now: Int) -> List<Trip> {
  var owed = day.trips.filter(trip => trip.is_owed_time(now) and not @offered.has(trip.booking.id))
  for row in @canceled.all_with_key(it => it.lost_on, date) {
    if not @offered.has(row.key()) { owed.push(row.value().trip) }
  }

  owed.sort_by(trip => trip.booking.id[..])
  owed
}

// Works out what each of these trips' customers may be offered on this date. `credit_of` would read
// all of their canceled trips, of which there can be any number, so this uses the indexes' totals,
// and reads each day once.
fn State.allowances(self, date: time.Date, owed: [Trip], now: LakeTime) -> Map<Text, Allowance> {
  var allowances = Map<Text, Allowance>()
  for trip in owed {
    id = trip.booking.customer.id
    _ = allowances.get_or_insert_by(id, () => Allowance {
      minutes: @canceled.sum_by(it => it.credit, id),
      trips: max_trips_per_customer - @canceled.count_by(it => it.booked, (date, id)),
    })
  }

  for other in @days.all().keys() {
    _ = @days.read(other, day => {
      for trip in day.trips {
        edit left = allowances.get(trip.booking.customer.id) else continue
        left.minutes += trip.credited - trip.booking.credit_used
        if other == date { left.trips -= 1 }
      }

      for offer in day.open_offers(now.minutes_into(other)) {
        edit left = allowances.get(offer.original.customer.id) else continue
        left.minutes -= offer.slot.minutes()
        if other == date { left.trips -= 1 }
      }
    })
  }

  allowances
}
