// The only reasons for which a storm may cost a customer their trip, in the claims' own words.
import ./capacity {
  berths_used, fits_during, has_berth, has_room, has_room_instead, launched_in, plan_of,
}
import ./dock { Dock, Slot }
import ./lake { Lake }
import ./trip { Trip }

// What a change to the closures may do to a day's trips. `first` has the boats as they were first
// recalled, before any of them made room for a trip that the storm missed.
pub spec fn is_fair_replan(
  lake: Lake,
  before: [Trip],
  first: [Trip],
  after: [Trip],
  cutoff: Int,
) -> Bool {
  makes_room_freely(lake, before, first, after, cutoff) and every index, was in before {
    trip = after[index]
    if was.launched_before(cutoff) {
      is_fair_recall(lake, was, trip, launched_in(first, cutoff))
    } else {
      is_fair_move(lake, was, trip, plan_of(after), cutoff)
        and (trip.sails()
          or not is_untouched(lake, was)
          or lost_berth_to_recall(lake.dock, was.slot, before, first))
        and (trip.sails() or not has_claim_to_its_time(lake, first, was, cutoff))
    }
  }
}

// Unless a change closes the lake sooner for a boat that's out, each confirmed trip that no closure
// touches is still confirmed.
pub spec fn keeps_untouched_trips(
  earlier: Lake,
  lake: Lake,
  before: [Trip],
  after: [Trip],
  cutoff: Int,
) -> Bool {
  after.size == before.size
    and (is_closed_sooner(earlier, lake, before, cutoff) or every index, was in before {
      if is_untouched(lake, was) { after[index].status is :confirmed }
    })
}

// A boat that has left now has less of its trip before the lake closes.
pub spec fn is_closed_sooner(earlier: Lake, lake: Lake, trips: [Trip], cutoff: Int) -> Bool {
  any trip in trips {
    trip.launched_before(cutoff) and any back in trip.slot.launch..=trip.slot.back {
      earlier.is_clear(trip.slot.launch, back) and not lake.is_clear(trip.slot.launch, back)
    }
  }
}

// Only a boat that a closure catches, or that was recalled earlier, makes room. That costs no
// minimum, and doesn't slow the clearing of the lake.
pub spec fn makes_room_freely(
  lake: Lake,
  before: [Trip],
  first: [Trip],
  after: [Trip],
  cutoff: Int,
) -> Bool {
  after.size == first.size == before.size
    and clears_as_soon(lake, first, after)
    and every index, was in before {
      if was.launched_before(cutoff) {
        (first[index].provided == 0 or after[index].provided > 0)
          and (after[index].is_same_but_for_boat(first[index])
            or was.status is :recalled
            or not lake.is_clear(was.slot.launch, was.slot.back))
      }
    }
}

// No more recalled boats are out after a closure begins, and the last one lands no later.
pub spec fn clears_as_soon(lake: Lake, first: [Trip], after: [Trip]) -> Bool {
  (every trip in after {
    trip.status is not :recalled or any other in first {
      other.status is :recalled and trip.slot.back <= other.slot.back
    }
  })
    and every closure in lake.closures {
      closure.until == closure.from
        or out_after(after, closure.from) <= out_after(first, closure.from)
    }
}

pub spec fn out_after(trips: [Trip], minute: Int) -> Int {
  trips.count(trip => trip.status is :recalled and trip.slot.back > minute)
}

// A trip that hasn't left gets the best slot that's allowed and free. If there's none, it's on hold
// for as long as there's hope, and only otherwise canceled.
pub spec fn is_fair_move(lake: Lake, was: Trip, trip: Trip, plan: [Slot?], cutoff: Int) -> Bool {
  has_hope = could_still_go(lake.dock, was, cutoff)
    and any closure in lake.closures { closure.until is none }
  match (was.status, trip.status) {
    (:canceled, _) => trip.is_same_but_for_boat(was)
    (_, :confirmed) =>
      is_allowed(lake, was, trip.slot, cutoff) and has_no_better(lake, was, trip.slot, plan, cutoff)
    (_, :on_hold) => has_no_place(lake, was, plan, cutoff) and has_hope and trip.slot == was.slot
    (_, :canceled) =>
      has_no_place(lake, was, plan, cutoff) and not has_hope and trip.is_lost_to_storm
    (_, :recalled) => false
  }
}

// If its briefing began at this minute, it would launch in time for its customer and have its
// minimum by dusk.
pub spec fn could_still_go(dock: Dock, trip: Trip, briefing: Int) -> Bool {
  terms = trip.booking.terms
  launch = briefing + dock.briefing_minutes
  launch <= terms.launch + terms.max_delay and launch + terms.min_minutes < dock.dusk
}

// It's confirmed, and the lake is open for its slot.
pub spec fn is_untouched(lake: Lake, trip: Trip) -> Bool {
  trip.status is :confirmed and lake.is_clear(trip.slot.launch, trip.slot.back)
}

// It's on hold, the lake is open for the slot that it was promised, and it can be briefed in time.
pub spec fn is_usable_hold(lake: Lake, trip: Trip, cutoff: Int) -> Bool {
  trip.status is :on_hold
    and lake.is_clear(trip.slot.launch, trip.slot.back)
    and cutoff <= trip.slot.launch - lake.dock.briefing_minutes
}

// The boats that have left, and the confirmed trips that no closure touches, at their promised
// times.
pub spec fn untouched_plan(lake: Lake, trips: [Trip], cutoff: Int) -> [Slot?] {
  trips.map(trip => if trip.launched_before(cutoff) or is_untouched(lake, trip) {
    some(trip.slot)
  } else {
    none
  })
}

// The same, with the trips on hold whose promised slots are usable.
pub spec fn usable_plan(lake: Lake, trips: [Trip], cutoff: Int) -> [Slot?] {
  trips.map(trip => {
    if trip.launched_before(cutoff)
        or is_untouched(lake, trip)
        or is_usable_hold(lake, trip, cutoff) {
      some(trip.slot)
    } else {
      none
    }
  })
}

// It's on hold with a usable slot, and only trips that the storm hit could be in its way.
pub spec fn has_claim_to_its_time(lake: Lake, trips: [Trip], trip: Trip, cutoff: Int) -> Bool {
  is_usable_hold(lake, trip, cutoff)
    and fits_during(lake.dock, usable_plan(lake, trips, cutoff), trip.slot)
}

// A recalled boat is now at the dock, where it wasn't before, while this slot needs a berth.
pub spec fn lost_berth_to_recall(dock: Dock, slot: Slot, before: [Trip], after: [Trip]) -> Bool {
  require after.size == before.size

  any index, other in after {
    other.status is :recalled and any minute in 0..capacity.end_of_work {
      has_berth(dock, slot, minute)
        and has_berth(dock, other.slot, minute)
        and not has_berth(dock, before[index].slot, minute)
    }
  }
}

// A boat that has left is recalled only if a closure catches it. It's counted as providing every
// minute that it's out with the lake open, as long as those reach its minimum. If they don't, then
// it couldn't have stayed out for its minimum: the lake would have closed, or the dock was full.
pub spec fn is_fair_recall(lake: Lake, was: Trip, trip: Trip, on_water: [Slot?]) -> Bool {
  launch = was.slot.launch
  is_caught = was.status is :recalled or not lake.is_clear(launch, was.slot.back)
  (if is_caught { trip.status is :recalled } else { trip.is_same_but_for_boat(was) })
    and every back in launch + was.booking.terms.min_minutes..=launch + was.provided {
      if not lake.is_clear(launch, back) {
        true
      } else if back <= trip.slot.back {
        trip.provided >= back - launch
      } else {
        trip.provided > 0 or is_full(lake.dock, on_water, back, back + lake.dock.landing_minutes)
      }
    }
}

// The dock still expects this boat, with the same party, and has recalled it unless the lake is
// open until it's back. It has time to come in, and is never kept out longer than it was going to
// be.
pub spec fn is_brought_home(lake: Lake, was: Trip, trip: Trip, called_at: Int) -> Bool {
  Slot { launch, back } = trip.slot
  (trip.status is :recalled or (trip.status is :confirmed and lake.is_clear(launch, back)))
    and trip.boat == was.boat
    and launch == was.slot.launch
    and min(called_at + lake.dock.recall_minutes, was.slot.back) <= back <= was.slot.back
}

// That's so of each boat whose launch time has come by the clock, however recently.
pub spec fn leaves_no_boat_out(lake: Lake, before: [Trip], after: [Trip], now: Int) -> Bool {
  after.size == before.size and every index, was in before {
    if was.status is :confirmed | :recalled and was.slot.launch <= now {
      is_brought_home(lake, was, after[index], now)
    }
  }
}

// Every berth is in use at some time in this span.
pub spec fn is_full(dock: Dock, plan: [Slot?], from: Int, until: Int) -> Bool {
  any minute in from..until { berths_used(dock, plan, minute) >= dock.berths }
}

// The customer would accept this slot, it's no earlier or longer than they were last told, there's
// time to brief them for it, and the lake is open.
pub spec fn is_allowed(lake: Lake, trip: Trip, slot: Slot, brief_from: Int) -> Bool {
  terms = trip.booking.terms
  keeps_its_launch = trip.status is :confirmed and slot.launch == trip.slot.launch
  trip.status is :confirmed | :on_hold
    and trip.slot.launch <= slot.launch <= terms.launch + terms.max_delay
    and terms.min_minutes <= slot.back - slot.launch <= trip.provided
    and (brief_from <= slot.launch - lake.dock.briefing_minutes or keeps_its_launch)
    and lake.is_clear(slot.launch, slot.back)
}

// No slot that the trip could take has a boat and berths to spare.
pub spec fn has_no_place(lake: Lake, trip: Trip, plan: [Slot?], cutoff: Int) -> Bool {
  every slot: Slot {
    not (is_allowed(lake, trip, slot, cutoff) and has_room(lake.dock, plan, slot))
  }
}

// There's no room for the trip to have a better slot than `own`.
pub spec fn has_no_better(lake: Lake, trip: Trip, own: Slot, plan: [Slot?], cutoff: Int) -> Bool {
  every slot: Slot {
    not (is_better(slot, own)
      and is_allowed(lake, trip, slot, cutoff)
      and has_room_instead(lake.dock, plan, own, slot))
  }
}

// It's longer than `own`, or as long and earlier.
pub spec fn is_better(slot: Slot, own: Slot) -> Bool {
  gained = (slot.back - slot.launch) - (own.back - own.launch)
  gained > 0 or (gained == 0 and slot.launch < own.launch)
}
