// Changes a day's dock. Once it has bookings, that's a correction of its fleet or its dusk.
part of day

import ./capacity { fits }
import ./reasons { could_still_go }

// Sets the day up afresh, or corrects it if it has bookings. It may fail with a Refusal.
pub fn Day.change_dock(edit self, dock: Dock, now: Int) {
  spec is_correction =
    dock != old @lake.dock and not (old @trips.is_empty() and old @offers.is_empty())
  claim succeeds == (not is_correction or (old self).can_be_corrected(dock, now))
  claim if fails {
    self == old self
  } else if is_correction {
    @is_corrected(old self, dock, now)
  } else {
    @lake == (Lake { dock, closures: old @lake.closures })
      and @trips == old @trips
      and @offers == old @offers
  }

  // **It never moves, shortens or cancels a confirmed trip.**
  claim every index, was in old @trips {
    if was.status is :confirmed { @trips[index].is_same_but_for_boat(was) }
  }

  // **Only a smaller fleet changes a number once that party's briefing has begun.**
  claim dock.boats < old @lake.dock.boats
    or fleet.briefed_keep_boats(@lake.dock, old @trips, @trips, now)

  if dock == @lake.dock { return }
  if @trips.is_empty() and @offers.is_empty() { @lake.dock = dock } else { @correct(dock, now) }
}

// Changes the fleet or dusk of a day that has bookings. Nothing is replanned, so it's refused
// unless the trips and open offers fit as they are.
fn Day.correct(edit self, dock: Dock, now: Int) {
  claim succeeds == (old self).can_be_corrected(dock, now)
  claim if succeeds { @is_corrected(old self, dock, now) } else { self == old self }
  claim dock.boats < old @lake.dock.boats
    or fleet.briefed_keep_boats(@lake.dock, old @trips, @trips, now)

  if dock != (Dock { ..@lake.dock, boats: dock.boats, dusk: dock.dusk }) {
    fail Refusal.fixed_setting_changed
  }

  if now >= min(@lake.dock.dusk, dock.dusk) { fail Refusal.too_late }

  open = @open_offers(now)
  backs = @trips.filter(trip => trip.sails()).map(trip => trip.slot.back)
    + open.map(offer => offer.slot.back)
  if backs.max() is some(last) and last >= dock.dusk { fail Refusal.dusk_too_early(last + 1) }

  needed = @traffic(now).most_boats_used()
  if needed > dock.boats { fail Refusal.too_few_boats(needed) }

  @offers = open
  @lake.dock = dock
  fleet.fit_to_fleet(edit @trips, dock, now)
  @expire_holds(now)
}

spec fn Day.can_be_corrected(self, dock: Dock, now: Int) -> Bool {
  was = @lake.dock
  dock.opens == was.opens
    and dock.berths == was.berths
    and dock.briefing_minutes == was.briefing_minutes
    and dock.landing_minutes == was.landing_minutes
    and dock.service_minutes == was.service_minutes
    and dock.recall_minutes == was.recall_minutes
    and now < was.dusk
    and now < dock.dusk
    and fits(dock, @taken(now))
    and (every trip in @trips {
      trip.status is :canceled | :on_hold or trip.slot.back < dock.dusk
    })
    and every offer in @offers { offer.answer_by <= now or offer.slot.back < dock.dusk }
}

// It's the `earlier` day with this dock. Only boat numbers, expired holds and lapsed offers differ.
spec fn Day.is_corrected(self, earlier: Day, dock: Dock, now: Int) -> Bool {
  @lake.dock == dock
    and @lake.closures == earlier.lake.closures
    and @offers == earlier.offers.filter(offer => now < offer.answer_by)
    and @trips.size == earlier.trips.size
    and every index, was in earlier.trips {
      if was.status is :on_hold and not could_still_go(dock, was, now) {
        @trips[index].status is :canceled and @trips[index].is_lost_to_storm
      } else {
        @trips[index].is_same_but_for_boat(was)
          and fleet.keeps_its_number(dock, was, @trips[index], now)
      }
    }
}
