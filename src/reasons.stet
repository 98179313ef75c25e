// The only reasons for which a storm may cost a customer their trip, in the claims' own words.
import ./capacity { berths_used, has_room }
import ./dock { Dock, Slot }
import ./lake { Lake }
import ./trip { Trip }

// A boat that has left is recalled only if a closure catches it. It's counted as providing every
// minute that it's out with the lake open, as long as those reach its minimum. If they don't, then
// it couldn't have stayed out for its minimum: the lake would have closed, or the dock was full.
pub spec fn is_fair_recall(lake: Lake, was: Trip, trip: Trip, on_water: [Slot?]) -> Bool {
  launch = was.slot.launch
  is_caught = was.status is :recalled or not lake.is_clear(launch, was.slot.back)
  (if is_caught { trip.status is :recalled } else { trip.is_same_but_for_boat(was) })
    and every back in launch + was.booking.terms.min_minutes..=launch + was.provided {
      if not lake.is_clear(launch, back) {
        true
      } else if back <= trip.slot.back {
        trip.provided >= back - launch
      } else {
        trip.provided > 0 or is_full(lake.dock, on_water, back, back + lake.dock.landing_minutes)
      }
    }
}

// Every berth is in use at some time in this span.
pub spec fn is_full(dock: Dock, plan: [Slot?], from: Int, until: Int) -> Bool {
  any minute in from..until { berths_used(dock, plan, minute) >= dock.berths }
}

// The customer would accept this slot, it's no earlier or longer than they were last told, there's
// time to brief them for it, and the lake is open.
pub spec fn is_allowed(lake: Lake, trip: Trip, slot: Slot, now: Int) -> Bool {
  terms = trip.booking.terms
  keeps_its_launch = trip.status is :confirmed and slot.launch == trip.slot.launch
  trip.status is :confirmed | :on_hold
    and trip.slot.launch <= slot.launch <= terms.launch + terms.max_delay
    and terms.min_minutes <= slot.back - slot.launch <= trip.provided
    and (now <= slot.launch - lake.dock.briefing_minutes or keeps_its_launch)
    and lake.is_clear(slot.launch, slot.back)
}

// No slot that the trip could take has a boat and berths to spare.
pub spec fn has_no_place(lake: Lake, trip: Trip, plan: [Slot?], now: Int) -> Bool {
  every slot: Slot {
    not (is_allowed(lake, trip, slot, now) and has_room(lake.dock, plan, slot))
  }
}
