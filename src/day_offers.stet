// A day's offers of make-up trips.
part of day

import ./rounds { Demand }

pub spec fn can_be_kept(lake: Lake, offer: Offer) -> Bool {
  lake.is_clear(offer.slot.launch, offer.slot.back)
    and offer.answer_by <= offer.slot.launch - lake.dock.briefing_minutes
}

pub fn Day.open_offers(self, now: Int) -> List<Offer> {
  @offers.filter(offer => offer.is_open(now))
}

// Returns the offer that's open for one of this customer's trips, if there is one.
pub fn Day.offer_for(self, customer_id: Str, trip_id: Str, now: Int) -> Offer? {
  @offers.first_where(offer => offer.is_for(customer_id, trip_id) and offer.is_open(now))
}

// Makes a round of offers and returns them, or fails with a Refusal.
pub fn Day.make_offers(edit self, take demand: Demand, answer_by: Minute, now: Int) -> List<Offer> {
  claim fails == (answer_by <= now)

  // **A round moves no trip,** and leaves the open offers as they are.
  claim @lake == old @lake and @trips == old @trips
  claim if succeeds { @offers == (old self).open_offers(now) + result }

  if answer_by <= now { fail Refusal.too_late }
  made = rounds.choose_offers(@lake, @traffic(now), demand, @places_left(now), answer_by)
  @offers = @open_offers(now) + made
  made
}

// Turns an open offer into a trip with this id. It can't fail, since the offer has held the trip's
// time and its place in the quotas.
pub fn Day.accept(edit self, offer: Offer, id: Str, now: Int) {
  proved require @offers.has(offer) and offer.is_open(now)

  @end_offer(offer.original.customer.id, offer.original.id)
  @trips.push(Trip(offer.make_up(id)))
  fleet.assign_boats(edit @trips, @lake.dock, now)
}

// Frees the time that's offered for a customer's trip, or fails with a Refusal.
pub fn Day.decline(edit self, customer_id: Str, trip_id: Str, now: Int) {
  if @offer_for(customer_id, trip_id, now) is none { fail Refusal.no_offer }
  @end_offer(customer_id, trip_id)
}

fn Day.end_offer(edit self, customer_id: Str, trip_id: Str) {
  @offers.retain(offer => not offer.is_for(customer_id, trip_id))
}
