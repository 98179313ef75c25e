// One day's plan. clock.stet explains `now` and `cutoff`.
part day_offers, day_proofs

import server/store
import ./capacity { fits, has_room, launched_in, part_uses_less, plan_of, promised }
import ./clock { Minute }
import ./dock { Dock, Slot }
import ./fleet
import ./lake { Closure, Lake }
import ./offer { Offer }
import ./planner
import ./reasons {
  could_still_go, is_brought_home, is_fair_replan, keeps_untouched_trips, leaves_no_boat_out,
  untouched_plan,
}
import ./recalls
import ./sparing
import ./traffic { Traffic }
import ./trip { Booking, Length, Trip }

// Quotas, which keep a day small enough to save and to replan at once. A canceled trip counts only
// toward its customer's, and an open offer counts toward both.
pub const max_trips = 500
pub const max_trips_per_customer = 20

pub type Day {
  pub readonly lake: Lake,
  pub readonly trips: List<Trip> = [],
  // Those that haven't been answered, in the order that they were made. One that has lapsed is
  // dropped as soon as its time may be given away, so setting the clock back can't promise that
  // twice.
  pub readonly offers: List<Offer> = [],
}
  // **Safe on the water.** No launch, and no minute that's provided, falls within a closure, and
  // every boat is due back before dusk.
  // allow(slow-guard): a day has at most `max_trips`, and only a manager adds closures.
  claim every trip in @trips { @lake.suits(trip) }
  // **Never overbooked.** At no minute are more boats or berths in use than there are, even if
  // every offer is accepted.
  claim capacity.is_within_limits(@lake.dock, @trips, @offers)
  // **An offer can be kept.** The lake is open for it, its briefing waits for the answer, and it
  // has a place in the day's quota.
  // allow(slow-guard): a day has at most `max_trips`, and only a manager adds closures.
  claim every offer in @offers { can_be_kept(@lake, offer) }
  claim @offers.is_empty()
    or @trips.count(trip => trip.status is not :canceled) <= max_trips - @offers.size
  // **No boat is given to two parties at once.**
  // allow(slow-guard): a day has at most `max_trips`.
  claim fleet.have_own_boats(@lake.dock, @trips)
  // **No booking is lost, and credit is never taken back.**
  claim every method { all_follow(old @trips, @trips) }

pub spec fn all_follow(earlier: [Trip], later: [Trip]) -> Bool {
  later.size >= earlier.size and every index, was in earlier { later[index].follows(was) }
}

pub Day is store.Row

// The minutes that this day has credited to a customer, less those that they've spent on it.
pub spec fn Day.credit_left(self, customer_id: Str) -> Int {
  @trips.sum(trip => trip.credit_left(customer_id))
}

pub type Refusal =
  | outside_hours
  | too_late
  | no_boat
  | dock_busy
  | too_many_trips
  | fixed_setting_changed  // Only `boats` and `dusk` can change once a day has bookings.
  | dusk_too_early(earliest: Minute)
  | too_few_boats(fewest: Int)
  | lake_closed
  | ends_too_soon
  | no_offer
  | not_enough_credit

pub fn Day.new(dock: Dock) -> Day { Day { lake: Lake { dock } } }

// Sets the day up afresh, or corrects it if it has bookings. It may fail with a Refusal.
pub fn Day.change_dock(edit self, dock: Dock, now: Int) {
  spec is_correction =
    dock != old @lake.dock and not (old @trips.is_empty() and old @offers.is_empty())
  claim succeeds == (not is_correction or (old self).can_be_corrected(dock, now))
  claim if fails {
    self == old self
  } else if is_correction {
    @is_corrected(old self, dock, now)
  } else {
    @lake == (Lake { dock, closures: old @lake.closures })
      and @trips == old @trips
      and @offers == old @offers
  }

  // **It never moves, shortens or cancels a confirmed trip.**
  claim every index, was in old @trips {
    if was.status is :confirmed { @trips[index].is_same_but_for_boat(was) }
  }

  // **Only a smaller fleet changes a number once that party's briefing has begun.**
  claim dock.boats < old @lake.dock.boats
    or fleet.briefed_keep_boats(@lake.dock, old @trips, @trips, now)

  if dock == @lake.dock { return }
  if @trips.is_empty() and @offers.is_empty() { @lake.dock = dock } else { @correct(dock, now) }
}

// Changes the fleet or dusk of a day that has bookings. Nothing is replanned, so it's refused
// unless the trips and open offers fit as they are.
fn Day.correct(edit self, dock: Dock, now: Int) {
  claim succeeds == (old self).can_be_corrected(dock, now)
  claim if succeeds { @is_corrected(old self, dock, now) } else { self == old self }
  claim dock.boats < old @lake.dock.boats
    or fleet.briefed_keep_boats(@lake.dock, old @trips, @trips, now)

  if dock != (Dock { ..@lake.dock, boats: dock.boats, dusk: dock.dusk }) {
    fail Refusal.fixed_setting_changed
  }

  if now >= min(@lake.dock.dusk, dock.dusk) { fail Refusal.too_late }

  open = @open_offers(now)
  backs = @trips.filter(trip => trip.sails()).map(trip => trip.slot.back)
    + open.map(offer => offer.slot.back)
  if backs.max() is some(last) and last >= dock.dusk { fail Refusal.dusk_too_early(last + 1) }

  needed = @traffic(now).most_boats_used()
  if needed > dock.boats { fail Refusal.too_few_boats(needed) }

  @offers = open
  @lake.dock = dock
  fleet.fit_to_fleet(edit @trips, dock, now)
  @expire_holds(now)
}

spec fn Day.can_be_corrected(self, dock: Dock, now: Int) -> Bool {
  was = @lake.dock
  dock.opens == was.opens
    and dock.berths == was.berths
    and dock.briefing_minutes == was.briefing_minutes
    and dock.landing_minutes == was.landing_minutes
    and dock.service_minutes == was.service_minutes
    and dock.recall_minutes == was.recall_minutes
    and now < was.dusk
    and now < dock.dusk
    and fits(dock, @taken(now))
    and (every trip in @trips {
      trip.status is :canceled | :on_hold or trip.slot.back < dock.dusk
    })
    and every offer in @offers { offer.answer_by <= now or offer.slot.back < dock.dusk }
}

// It's the `earlier` day with this dock. Only boat numbers, expired holds and lapsed offers differ.
spec fn Day.is_corrected(self, earlier: Day, dock: Dock, now: Int) -> Bool {
  @lake.dock == dock
    and @lake.closures == earlier.lake.closures
    and @offers == earlier.offers.filter(offer => now < offer.answer_by)
    and @trips.size == earlier.trips.size
    and every index, was in earlier.trips {
      if was.status is :on_hold and not could_still_go(dock, was, now) {
        @trips[index].status is :canceled and @trips[index].is_lost_to_storm
      } else {
        @trips[index].is_same_but_for_boat(was)
          and fleet.keeps_its_number(dock, was, @trips[index], now)
      }
    }
}

// The time that's in use, or that an open offer holds.
pub spec fn Day.taken(self, now: Int) -> [Slot?] { promised(@trips, @open_offers(now)) }

fn Day.traffic(self, now: Int) -> Traffic {
  claim result.dock == @lake.dock and result.counts(@taken(now))

  var traffic = Traffic(@lake.dock)
  for trip in @trips {
    if trip.sails() { traffic.add(trip.slot) }
  }

  for offer in @open_offers(now) { traffic.add(offer.slot) }

  traffic
}

// A new trip could go at this time: the party can be briefed, the lake is open, and the plan has a
// boat and berths to spare.
pub spec fn is_bookable(
  lake: Lake,
  plan: [Slot?],
  launch: Minute,
  minutes: Length,
  now: Int,
) -> Bool {
  now <= launch - lake.dock.briefing_minutes
    and lake.is_clear(launch, launch + minutes)
    and has_room(lake.dock, plan, Slot { launch, back: launch + minutes })
}

// Returns why a new trip can't go at this time, or none if it can.
fn Day.refusal(self, traffic: Traffic, launch: Minute, minutes: Length, now: Int) -> Refusal? {
  proved require traffic.dock == @lake.dock and traffic.counts(@taken(now))
  claim (result is none) == is_bookable(@lake, @taken(now), launch, minutes, now)

  if launch < @lake.dock.opens or launch + minutes >= @lake.dock.dusk { return :outside_hours }
  if @lake.dock.briefing_starts(launch) < now { return :too_late }

  slot = Slot { launch, back: launch + minutes }
  if not @lake.is_open_for(slot) { return :lake_closed }
  if not traffic.has_boat_for(slot) { return :no_boat }
  if not traffic.has_berths_for(slot) { return :dock_busy }
  none
}

// Lists the times at which a trip of this length could be booked.
pub fn Day.free_launches(self, minutes: Length, now: Int) -> List<Minute> {
  claim result == bookable_launches(@lake, @taken(now), minutes, now, @lake.dock.dusk)

  traffic = @traffic(now)
  var free = List<Minute>()
  for launch in @lake.dock.opens..@lake.dock.dusk {
    if @refusal(traffic, launch, minutes, now) is none { free.push(launch) }
  }

  free
}

pub spec fn bookable_launches(
  lake: Lake,
  plan: [Slot?],
  minutes: Length,
  now: Int,
  before: Minute,
) -> [Int] {
  decreases before

  if before <= lake.dock.opens { return [] }
  earlier = bookable_launches(lake, plan, minutes, now, before - 1)
  if is_bookable(lake, plan, before - 1, minutes, now) { earlier + [before - 1] } else { earlier }
}

// Adds the trip at exactly the time that it asks for, or fails with a Refusal. `set_aside` is how
// many canceled trips the customer has on this date that are no longer in `trips`.
pub fn Day.book(edit self, booking: Booking, now: Int, set_aside: Size = 0) {
  spec held = (old self).open_offers(now)
  claim succeeds
    == (is_bookable(@lake, (old self).taken(now), booking.terms.launch, booking.terms.minutes, now)
      and (old @trips).count(trip => trip.status is not :canceled) + held.size < max_trips
      and (old @trips).count(trip => trip.booking.customer.id == booking.customer.id)
          + held.count(offer => offer.original.customer.id == booking.customer.id)
          + set_aside
        < max_trips_per_customer)
  claim @offers == if succeeds { held } else { old @offers }
  claim @lake == old @lake
  claim @trips.size == old @trips.size + Int(succeeds)
  claim every index, was in old @trips { @trips[index].is_same_but_for_boat(was) }
  claim fleet.briefed_keep_boats(@lake.dock, old @trips, @trips, now)
  claim every canceled: Trip {
    if canceled.status is :canceled { @trips.count_of(canceled) == (old @trips).count_of(canceled) }
  }

  claim if succeeds { @trips[@trips.size - 1].is_same_but_for_boat(Trip(booking)) }
  claim if succeeds {
    every id: Text {
      @credit_left(id)
        == (old self).credit_left(id)
          - if id == booking.customer.id { booking.credit_used } else { 0 }
    }
  }

  Booking { customer, terms, .. } = booking
  if @refusal(@traffic(now), terms.launch, terms.minutes, now) is some(reason) { fail reason }

  open = @open_offers(now)
  theirs = @trips.count(trip => trip.booking.customer.id == customer.id)
    + open.count(offer => offer.original.customer.id == customer.id)
    + set_aside
  if @places_left(now) <= 0 or theirs >= max_trips_per_customer { fail Refusal.too_many_trips }
  @offers = open

  // The new trip needs a boat, even if its briefing begins this minute.
  keeps_boat = fleet.briefed(@lake.dock, @trips, now) + [false]
  @trips.push(Trip(booking))
  fleet.assign_boats(edit @trips, @lake.dock, keeps_boat)
}

fn Day.places_left(self, now: Int) -> Int {
  max_trips - @trips.count(trip => trip.status is not :canceled) - @open_offers(now).size
}

// Returns the day without one of its canceled trips, which the caller has to keep somewhere else.
pub fn Day.without(take self, index: Size) -> Day {
  proved require index < @trips.size and @trips[index].status is :canceled
  claim result.lake == old @lake
    and result.offers == old @offers
    and result.trips == (old @trips)[..index] + (old @trips)[index + 1..]
  claim every id: Text {
    result.credit_left(id) == (old self).credit_left(id) - (old @trips)[index].credit_left(id)
  }

  claim result.trips.count_of((old @trips)[index]) < (old @trips).count_of((old @trips)[index])

  var trips = take @trips
  _ = trips.remove(index)
  Day { lake: take @lake, trips, offers: take @offers }
}

// A customer may cancel until their briefing begins, and gets a rain check for the whole trip.
pub fn Day.cancel(edit self, index: Size, now: Int) {
  require index < @trips.size
  claim fails
    == ((old @trips)[index].status is :recalled
      or fleet.is_briefed(@lake.dock, (old @trips)[index], now))
  claim @lake == old @lake and @trips.size == old @trips.size and @offers == old @offers
  claim every other, was in old @trips { other == index or @trips[other] == was }
  claim if succeeds { @trips[index].status is :canceled } else { @trips == old @trips }
  claim @trips[index].is_lost_to_storm == (old @trips)[index].is_lost_to_storm

  match @trips[index].status {
    :canceled => return
    :recalled => fail Refusal.too_late
    :on_hold => {}
    :confirmed => if @trips[index].is_briefed(@lake.dock, now) { fail Refusal.too_late }
  }

  @trips[index].cancel()
}

// Closes the lake, withdraws the offers and rebuilds the day. What has happened can't change, so a
// closure that's given a start in the past begins now.
pub fn Day.close(edit self, from: Minute, until: Minute?, now: Int) {
  spec old_cutoff = (old self).cutoff(now)

  // **A closure is refused only if it would end before it begins, or the day is over.**
  claim fails
    == (old_cutoff >= @lake.dock.dusk or (until is some(end) and end <= max(from, old_cutoff)))
  claim if succeeds { @is_rebuilt(old self, old_cutoff, now) } else { self == old self }
  claim if succeeds {
    @lake.closures == old @lake.closures + [Closure { from: max(from, old_cutoff), until }]
  }

  cutoff = @cutoff(now)
  if cutoff >= @lake.dock.dusk { fail Refusal.too_late }
  start = max(from, cutoff)
  if until is some(end) and end <= start { fail Refusal.ends_too_soon }

  var lake = copy @lake
  lake.closures.push(Closure { from: start, until })
  @rebuild(lake, cutoff, now)
}

// Sets or changes when a closure ends, withdraws the offers and rebuilds the day. A time in the
// past means now. A closure that ends before it has begun is called off.
pub fn Day.reopen(edit self, closure: Size, until: Minute?, now: Int) {
  require closure < @lake.closures.size
  spec old_cutoff = (old self).cutoff(now)
  spec was = (old @lake.closures)[closure]
  claim fails == (old_cutoff >= @lake.dock.dusk or (was.until is some(end) and end < old_cutoff))
  claim if succeeds { @is_rebuilt(old self, old_cutoff, now) } else { self == old self }
  claim if succeeds {
    @lake.closures == (old @lake.closures).with_item_at(closure, Closure {
      from: was.from,
      until: if until is some(end) { some(max(end, max(was.from, old_cutoff))) } else { none },
    })
  }

  cutoff = @cutoff(now)

  // Boats may have launched since it ended.
  if cutoff > @lake.closures[closure].ends() or cutoff >= @lake.dock.dusk { fail Refusal.too_late }

  var lake = copy @lake
  from = lake.closures[closure].from
  lake.closures[closure] = Closure { from, until: until.map(end => max(end, max(from, cutoff))) }
  @rebuild(lake, cutoff, now)
}

// What every change to the closures does to the `earlier` day.
spec fn Day.is_rebuilt(self, earlier: Day, cutoff: Int, now: Int) -> Bool {
  first = recalls.first_recall(earlier.lake, @lake, earlier.trips, cutoff)
  @lake.dock == earlier.lake.dock
    and @trips.size == earlier.trips.size
    and @offers.is_empty()
    and fleet.briefed_keep_boats(@lake.dock, earlier.trips, @trips, now)
    and is_fair_replan(@lake, earlier.trips, first, @trips, cutoff)
    // **No boat is forgotten on the water.**
    and leaves_no_boat_out(@lake, earlier.trips, @trips, now)
    // **Only worse news for a boat that's out can cost a trip that the storm misses.**
    and keeps_untouched_trips(earlier.lake, @lake, earlier.trips, @trips, cutoff)
}

// Returns the first minute that a closure can still change. That's the clock's, unless a boat has
// left during it, or one that was recalled shows that the clock has been set back since.
fn Day.cutoff(self, now: Int) -> Int {
  claim every trip in @trips {
    if trip.launched_before(result) or (trip.sails() and trip.slot.launch <= now) {
      trip.slot.launch < result
    }
  }

  claim result == now
    or (result > now
      and any trip in @trips { trip.has_left(now) and result == trip.slot.launch + 1 })

  var cutoff = now
  for trip in @trips {
    if trip.has_left(now) { cutoff = max(cutoff, trip.slot.launch + 1) }
  }

  cutoff
}

// Returns when the first of the trips on hold expires. If dusk has been corrected to leave far too
// little time for one, that's on an earlier day.
pub fn Day.next_expiry(self) -> Int? {
  held = @trips.filter(trip => trip.status is :on_hold)
  held.map(trip => trip.expires(@lake.dock)).min()
}

pub fn Day.expire_holds(edit self, now: Int) {
  claim @lake == old @lake and @trips.size == old @trips.size and @offers == old @offers
  claim every index, was in old @trips {
    if was.status is :on_hold and not could_still_go(@lake.dock, was, now) {
      @trips[index].status is :canceled and @trips[index].is_lost_to_storm
    } else {
      @trips[index] == was
    }
  }

  for edit trip in @trips {
    if trip.status is :on_hold and now >= trip.expires(@lake.dock) { trip.lose_to_storm() }
  }
}

// Recalls the boats and replans the waiting trips for these closures.
fn Day.rebuild(edit self, take lake: Lake, cutoff: Int, now: Int) {
  proved require now <= cutoff
  proved require every trip in @trips {
    if trip.launched_before(cutoff) { lake.allows_launch(trip) }
  }

  proved require lake.dock == @lake.dock
  claim @lake == old lake and @offers.is_empty()
  claim is_fair_replan(
    @lake,
    old @trips,
    recalls.first_recall(old @lake, @lake, old @trips, cutoff),
    @trips,
    cutoff,
  )
  claim keeps_untouched_trips(old @lake, @lake, old @trips, @trips, cutoff)
  claim fleet.briefed_keep_boats(@lake.dock, old @trips, @trips, now)
  claim every index, was in old @trips {
    if was.sails() and was.slot.launch < cutoff {
      is_brought_home(@lake, was, @trips[index], cutoff)
    }
  }

  // If the clock has been set back, the last launch shows how late it had been. The briefings that
  // had begun by then still count as begun.
  latest_now = max(now, cutoff - 1)

  first = recalls.first_recall(@lake, lake, @trips, cutoff)
  plain = planner.replan(lake, first, cutoff, latest_now)
  prove plain.trips() == first
  draft = sparing.spare_trips(@trips, plain)
  var trips = draft.to_trips()
  proof steps_are_fair(lake, @trips, first, draft.trips(), trips, cutoff)

  spec planned = trips
  keeps_boat = List.filled_by(trips.size, index => {
    @trips[index].is_briefed(lake.dock, latest_now)
      and trips[index].is_briefed(lake.dock, latest_now)
  })

  fleet.assign_boats(edit trips, lake.dock, keeps_boat)
  proof renumbering_is_fair(lake, @trips, first, planned, trips, keeps_boat, cutoff)
  prove every index, was in @trips {
    if was.sails() and was.slot.launch < cutoff {
      is_brought_home(lake, was, planned[index], cutoff) and trips[index] == planned[index]
    }
  }

  @trips = trips
  @lake = lake
  @offers = []
}
