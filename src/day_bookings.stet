// Finds a day's free times, and books and cancels its trips.
part of day

import ./capacity { has_room }
import ./trip { Booking, Length }

// A new trip could go at this time: the party can be briefed, the lake is open, and the plan has a
// boat and berths to spare.
pub spec fn is_bookable(
  lake: Lake,
  plan: [Slot?],
  launch: Minute,
  minutes: Length,
  now: Int,
) -> Bool {
  now <= launch - lake.dock.briefing_minutes
    and lake.is_clear(launch, launch + minutes)
    and has_room(lake.dock, plan, Slot { launch, back: launch + minutes })
}

// Returns why a new trip can't go at this time, or none if it can.
fn Day.refusal(self, traffic: Traffic, launch: Minute, minutes: Length, now: Int) -> Refusal? {
  proved require traffic.dock == @lake.dock and traffic.counts(@taken(now))
  claim (result is none) == is_bookable(@lake, @taken(now), launch, minutes, now)

  if launch < @lake.dock.opens or launch + minutes >= @lake.dock.dusk { return :outside_hours }
  if @lake.dock.briefing_starts(launch) < now { return :too_late }

  slot = Slot { launch, back: launch + minutes }
  if not @lake.is_open_for(slot) { return :lake_closed }
  if not traffic.has_boat_for(slot) { return :no_boat }
  if not traffic.has_berths_for(slot) { return :dock_busy }
  none
}

// Lists the times at which a trip of this length could be booked.
pub fn Day.free_launches(self, minutes: Length, now: Int) -> List<Minute> {
  claim result == bookable_launches(@lake, @taken(now), minutes, now, @lake.dock.dusk)

  traffic = @traffic(now)
  var free = List<Minute>()
  for launch in @lake.dock.opens..@lake.dock.dusk {
    if @refusal(traffic, launch, minutes, now) is none { free.push(launch) }
  }

  free
}

pub spec fn bookable_launches(
  lake: Lake,
  plan: [Slot?],
  minutes: Length,
  now: Int,
  before: Minute,
) -> [Int] {
  decreases before

  if before <= lake.dock.opens { return [] }
  earlier = bookable_launches(lake, plan, minutes, now, before - 1)
  if is_bookable(lake, plan, before - 1, minutes, now) { earlier + [before - 1] } else { earlier }
}

// Adds the trip at exactly the time that it asks for, or fails with a Refusal. `set_aside` is how
// many canceled trips the customer has on this date that are no longer in `trips`.
pub fn Day.book(edit self, booking: Booking, now: Int, set_aside: Size = 0) {
  spec held = (old self).open_offers(now)
  claim succeeds
    == (is_bookable(@lake, (old self).taken(now), booking.terms.launch, booking.terms.minutes, now)
      and (old @trips).count(trip => trip.status is not :canceled) + held.size < max_trips
      and (old @trips).count(trip => trip.booking.customer.id == booking.customer.id)
          + held.count(offer => offer.original.customer.id == booking.customer.id)
          + set_aside
        < max_trips_per_customer)
  claim @offers == if succeeds { held } else { old @offers }
  claim @lake == old @lake
  claim @trips.size == old @trips.size + Int(succeeds)
  claim every index, was in old @trips { @trips[index].is_same_but_for_boat(was) }
  claim fleet.briefed_keep_boats(@lake.dock, old @trips, @trips, now)
  claim every canceled: Trip {
    if canceled.status is :canceled { @trips.count_of(canceled) == (old @trips).count_of(canceled) }
  }

  claim if succeeds { @trips[@trips.size - 1].is_same_but_for_boat(Trip(booking)) }
  claim if succeeds {
    every id: Text {
      @credit_left(id)
        == (old self).credit_left(id)
          - if id == booking.customer.id { booking.credit_used } else { 0 }
    }
  }

  Booking { customer, terms, .. } = booking
  if @refusal(@traffic(now), terms.launch, terms.minutes, now) is some(reason) { fail reason }

  open = @open_offers(now)
  theirs = @trips.count(trip => trip.booking.customer.id == customer.id)
    + open.count(offer => offer.original.customer.id == customer.id)
    + set_aside
  if @places_left(now) <= 0 or theirs >= max_trips_per_customer { fail Refusal.too_many_trips }
  @offers = open

  // The new trip needs a boat, even if its briefing begins this minute.
  keeps_boat = fleet.briefed(@lake.dock, @trips, now) + [false]
  @trips.push(Trip(booking))
  fleet.assign_boats(edit @trips, @lake.dock, keeps_boat)
}

// Returns the day without one of its canceled trips, which the caller has to keep somewhere else.
pub fn Day.without(take self, index: Size) -> Day {
  proved require index < @trips.size and @trips[index].status is :canceled
  claim result.lake == old @lake
    and result.offers == old @offers
    and result.trips == (old @trips)[..index] + (old @trips)[index + 1..]
  claim every id: Text {
    result.credit_left(id) == (old self).credit_left(id) - (old @trips)[index].credit_left(id)
  }

  claim result.trips.count_of((old @trips)[index]) < (old @trips).count_of((old @trips)[index])

  var trips = take @trips
  _ = trips.remove(index)
  Day { lake: take @lake, trips, offers: take @offers }
}

// A customer may cancel until their briefing begins, and gets a rain check for the whole trip.
pub fn Day.cancel(edit self, index: Size, now: Int) {
  require index < @trips.size
  claim fails
    == ((old @trips)[index].status is :recalled
      or fleet.is_briefed(@lake.dock, (old @trips)[index], now))
  claim @lake == old @lake and @trips.size == old @trips.size and @offers == old @offers
  claim every other, was in old @trips { other == index or @trips[other] == was }
  claim if succeeds { @trips[index].status is :canceled } else { @trips == old @trips }
  claim @trips[index].is_lost_to_storm == (old @trips)[index].is_lost_to_storm

  match @trips[index].status {
    :canceled => return
    :recalled => fail Refusal.too_late
    :on_hold => {}
    :confirmed => if @trips[index].is_briefed(@lake.dock, now) { fail Refusal.too_late }
  }

  @trips[index].cancel()
}
