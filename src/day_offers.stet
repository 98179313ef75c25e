// A day's offers of make-up trips.
part of day

import ./capacity { fewer_offers_use_less }
import ./rounds { Demand, can_be_kept, makes_up_for }

pub fn Day.open_offers(self, now: Int) -> List<Offer> {
  claim result == @offers.filter(offer => now < offer.answer_by)
  claim fits(@lake.dock, promised(@trips, result))

  proof fewer_offers_use_less(@lake.dock, @offers, offer => offer.is_open(now))
  @offers.filter(offer => offer.is_open(now))
}

// Returns the offer that's open for one of this customer's trips, if there is one.
pub fn Day.offer_for(self, customer_id: Str, trip_id: Str, now: Int) -> Offer? {
  claim (result is none) == every offer in @offers {
    offer.original.customer.id != customer_id
      or offer.original.id != trip_id
      or now >= offer.answer_by
  }

  @offers
    .filter(offer => offer.original.customer.id == customer_id)
    .first_where(offer => offer.original.id == trip_id and offer.is_open(now))
}

// Makes a round of offers and returns them, or fails with a Refusal.
pub fn Day.make_offers(edit self, take demand: Demand, answer_by: Minute, now: Int) -> List<Offer> {
  claim fails == (answer_by <= now)

  // **A round moves no trip,** and leaves the open offers as they are.
  claim @lake == old @lake and @trips == old @trips
  claim if succeeds { @offers == (old self).open_offers(now) + result }
  claim if succeeds {
    every offer in result {
      offer.answer_by == answer_by
        and any trip in (old demand).owed { makes_up_for(@lake.dock, offer, trip) }
    }
  }

  if answer_by <= now { fail Refusal.too_late }
  made = rounds.choose_offers(@lake, @traffic(now), demand, @places_left(now), answer_by)
  @offers = @open_offers(now) + made
  made
}

// Turns an open offer into a trip with this id. It can't fail, since the offer has held the trip's
// time and its place in the quotas.
pub fn Day.accept(edit self, offer: Offer, id: Str, now: Int) {
  proved require @offers.has(offer) and offer.is_open(now)
  claim @lake == old @lake
  claim @offers == without_offer(old @offers, offer.original.customer.id, offer.original.id)

  // **It gets exactly the time that was offered,** and no other trip moves.
  claim @trips.size == old @trips.size + 1
  claim every index, was in old @trips { @trips[index].is_same_but_for_boat(was) }
  claim fleet.briefed_keep_boats(@lake.dock, old @trips, @trips, now)
  claim is_made_up(@trips[@trips.size - 1], offer, id)
  claim every canceled: Trip {
    if canceled.status is :canceled { @trips.count_of(canceled) == (old @trips).count_of(canceled) }
  }

  claim every customer_id: Text {
    @credit_left(customer_id)
      == (old self).credit_left(customer_id)
        - if customer_id == offer.original.customer.id { offer.slot.minutes() } else { 0 }
  }

  @end_offer(offer.original.customer.id, offer.original.id)
  @trips.push(Trip(offer.make_up(id)))
  fleet.assign_boats(edit @trips, @lake.dock, fleet.briefed(@lake.dock, @trips, now))
}

// It's the trip that the offer promised, paid wholly with credit.
pub spec fn is_made_up(trip: Trip, offer: Offer, id: Str) -> Bool {
  (terms, was) = (trip.booking.terms, offer.original)
  trip.status is :confirmed
    and trip.slot == offer.slot
    and trip.booking.id == id
    and trip.booking.customer == was.customer
    and trip.booking.make_up_for == was.id
    and trip.booking.credit_used == terms.minutes == offer.slot.back - offer.slot.launch
    and terms.launch == offer.slot.launch
    and terms.max_delay == was.terms.max_delay
    and terms.min_minutes == min(was.terms.min_minutes, terms.minutes)
}

pub spec fn without_offer(offers: [Offer], customer_id: Str, trip_id: Str) -> [Offer] {
  offers.filter(offer => not offer.is_for(customer_id, trip_id))
}

// Frees the time that's offered for a customer's trip, or fails with a Refusal.
pub fn Day.decline(edit self, customer_id: Str, trip_id: Str, now: Int) {
  claim succeeds == any offer in old @offers {
    offer.original.customer.id == customer_id
      and offer.original.id == trip_id
      and now < offer.answer_by
  }

  claim @lake == old @lake and @trips == old @trips
  claim @offers
    == if succeeds { without_offer(old @offers, customer_id, trip_id) } else { old @offers }

  if @offer_for(customer_id, trip_id, now) is none { fail Refusal.no_offer }
  @end_offer(customer_id, trip_id)
}

fn Day.end_offer(edit self, customer_id: Str, trip_id: Str) {
  claim @lake == old @lake and @trips == old @trips
  claim @offers == without_offer(old @offers, customer_id, trip_id)
  claim every offer in old @offers {
    if offer.is_for(customer_id, trip_id) {
      @offers.size < old @offers.size
        and has_room(@lake.dock, promised(@trips, @offers), offer.slot)
    }
  }

  proof fewer_offers_use_less(@lake.dock, @offers, offer => not offer.is_for(customer_id, trip_id))
  @offers = @offers.filter(offer => not offer.is_for(customer_id, trip_id))
}
