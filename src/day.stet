// One day's plan, and the rules that it always keeps. Each part has one kind of change to it.
// clock.stet explains `now` and `cutoff`.
part day_bookings, day_closures, day_corrections, day_holds, day_offers, day_proofs

import server/store
import ./capacity { promised }
import ./clock { Minute }
import ./dock { Dock, Slot }
import ./fleet
import ./lake { Lake }
import ./offer { Offer }
import ./traffic { Traffic }
import ./trip { Trip }

// Quotas, which keep a day small enough to save and to replan at once. A canceled trip counts only
// toward its customer's, and an open offer counts toward both.
pub const max_trips = 500
pub const max_trips_per_customer = 20

pub type Day {
  pub readonly lake: Lake,
  pub readonly trips: List<Trip> = [],
  // Those that haven't been answered, in the order that they were made. One that has lapsed is
  // dropped as soon as its time may be given away, so setting the clock back can't promise that
  // twice.
  pub readonly offers: List<Offer> = [],
}
  // **Safe on the water.** No launch, and no minute that's provided, falls within a closure, and
  // every boat is due back before dusk.
  // allow(slow-guard): a day has at most `max_trips`, and only a manager adds closures.
  claim every trip in @trips { @lake.suits(trip) }
  // **Never overbooked.** At no minute are more boats or berths in use than there are, even if
  // every offer is accepted.
  claim capacity.is_within_limits(@lake.dock, @trips, @offers)
  // **An offer can be kept.** The lake is open for it, its briefing waits for the answer, and it
  // has a place in the day's quota.
  // allow(slow-guard): a day has at most `max_trips`, and only a manager adds closures.
  claim every offer in @offers { can_be_kept(@lake, offer) }
  claim @offers.is_empty()
    or @trips.count(trip => trip.status is not :canceled) <= max_trips - @offers.size
  // **No boat is given to two parties at once.**
  // allow(slow-guard): a day has at most `max_trips`.
  claim fleet.have_own_boats(@lake.dock, @trips)
  // **No booking is lost, and credit is never taken back.**
  claim every method { all_follow(old @trips, @trips) }

pub spec fn all_follow(earlier: [Trip], later: [Trip]) -> Bool {
  later.size >= earlier.size and every index, was in earlier { later[index].follows(was) }
}

pub Day is store.Row

// The minutes that this day has credited to a customer, less those that they've spent on it.
pub spec fn Day.credit_left(self, customer_id: Str) -> Int {
  @trips.sum(trip => trip.credit_left(customer_id))
}

pub type Refusal =
  | outside_hours
  | too_late
  | no_boat
  | dock_busy
  | too_many_trips
  | fixed_setting_changed  // Only `boats` and `dusk` can change once a day has bookings.
  | dusk_too_early(earliest: Minute)
  | too_few_boats(fewest: Int)
  | lake_closed
  | ends_too_soon
  | no_offer
  | not_enough_credit

pub fn Day.new(dock: Dock) -> Day { Day { lake: Lake { dock } } }

// The time that's in use, or that an open offer holds.
pub spec fn Day.taken(self, now: Int) -> [Slot?] { promised(@trips, @open_offers(now)) }

fn Day.traffic(self, now: Int) -> Traffic {
  claim result.dock == @lake.dock and result.counts(@taken(now))

  var traffic = Traffic(@lake.dock)
  for trip in @trips {
    if trip.sails() { traffic.add(trip.slot) }
  }

  for offer in @open_offers(now) { traffic.add(offer.slot) }

  traffic
}

fn Day.places_left(self, now: Int) -> Int {
  max_trips - @trips.count(trip => trip.status is not :canceled) - @open_offers(now).size
}
