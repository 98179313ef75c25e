// How many boats and berths a plan uses, in the claims' own words. Those share no arithmetic with
// the code that plans, so that one mistake can't fool both.
import ./clock { minutes_per_day }
import ./dock { Dock, Slot }
import ./offer { Offer }
import ./trip { Trip }

// Every boat has been landed and cleaned by this minute, since each of those jobs takes at most 2
// hours.
pub const end_of_work = minutes_per_day + 240

// A party has its boat from its briefing until the boat has been fueled and cleaned.
pub spec fn has_boat(dock: Dock, slot: Slot?, minute: Int) -> Bool {
  slot is some(used)
    and used.launch - dock.briefing_minutes
      <= minute
      < used.back + dock.landing_minutes + dock.service_minutes
}

// It has a berth while it's briefed, and again while it lands.
pub spec fn has_berth(dock: Dock, slot: Slot?, minute: Int) -> Bool {
  slot is some(used)
    and (used.launch - dock.briefing_minutes <= minute < used.launch
      or used.back <= minute < used.back + dock.landing_minutes)
}

// A plan has the slot that each of a day's trips uses, if it uses one.
pub spec fn plan_of(trips: [Trip]) -> [Slot?] {
  trips.map(trip => if trip.status is :confirmed | :recalled { some(trip.slot) } else { none })
}

// The plan as it would be if each of these offers were accepted.
pub spec fn promised(trips: [Trip], offers: [Offer]) -> [Slot?] { plan_of(trips) + held_by(offers) }

pub spec fn held_by(offers: [Offer]) -> [Slot?] { offers.map(offer => some(offer.slot)) }

// The part of it that can't wait for a better time, since those boats have left.
pub spec fn launched_in(trips: [Trip], cutoff: Int) -> [Slot?] {
  trips.map(trip => if trip.launched_before(cutoff) { some(trip.slot) } else { none })
}

pub spec fn boats_used(dock: Dock, plan: [Slot?], minute: Int) -> Int {
  plan.count(slot => has_boat(dock, slot, minute))
}

pub spec fn berths_used(dock: Dock, plan: [Slot?], minute: Int) -> Int {
  plan.count(slot => has_berth(dock, slot, minute))
}

// At no minute does the plan need more boats or berths than there are.
pub spec fn fits(dock: Dock, plan: [Slot?]) -> Bool {
  every minute in 0..end_of_work {
    boats_used(dock, plan, minute) <= dock.boats and berths_used(dock, plan, minute) <= dock.berths
  }
}

// The same test, in one pass. The store tests a Day's claims each time that it saves or loads one.
pub fn is_within_limits(dock: Dock, trips: [Trip], offers: [Offer]) -> Bool {
  claim result == fits(dock, promised(trips, offers))
  claim if result { fits(dock, plan_of(trips)) }
  claim never panics

  var boats = [0; end_of_work], berths = [0; end_of_work]
  for index, trip in trips {
    invariant every minute in 0..end_of_work {
      boats[minute] == boats_used(dock, plan_of(trips[..index]), minute)
        and berths[minute] == berths_used(dock, plan_of(trips[..index]), minute)
    }

    if trip.sails() { tally(edit boats, edit berths, dock, trip.slot) }
  }

  for index, offer in offers {
    invariant every minute in 0..end_of_work {
      boats[minute] == boats_used(dock, promised(trips, offers[..index]), minute)
        and berths[minute] == berths_used(dock, promised(trips, offers[..index]), minute)
    }

    tally(edit boats, edit berths, dock, offer.slot)
  }

  boats.all(used => used <= dock.boats) and berths.all(used => used <= dock.berths)
}

fn tally(edit boats: [Int; end_of_work], edit berths: [Int; end_of_work], dock: Dock, slot: Slot) {
  briefing = max(dock.briefing_starts(slot.launch), 0)
  for minute in briefing..dock.boat_is_ready(slot.back) { boats[minute] += 1 }
  for minute in briefing..slot.launch { berths[minute] += 1 }
  for minute in slot.back..dock.landing_ends(slot.back) { berths[minute] += 1 }
}

// Another party could have this slot, with the rest of the plan as it is.
pub spec fn has_room(dock: Dock, plan: [Slot?], slot: Slot) -> Bool {
  every minute in 0..end_of_work {
    (not has_boat(dock, slot, minute) or boats_used(dock, plan, minute) < dock.boats)
      and (not has_berth(dock, slot, minute) or berths_used(dock, plan, minute) < dock.berths)
  }
}

// The party that has `own` could have this slot in its place, with the rest of the plan as it is.
pub spec fn has_room_instead(dock: Dock, plan: [Slot?], own: Slot, slot: Slot) -> Bool {
  every minute in 0..end_of_work {
    (not has_boat(dock, slot, minute)
        or has_boat(dock, own, minute)
        or boats_used(dock, plan, minute) < dock.boats)
      and (not has_berth(dock, slot, minute)
        or has_berth(dock, own, minute)
        or berths_used(dock, plan, minute) < dock.berths)
  }
}

// The plan includes this slot, and has enough boats and berths for as long as the slot needs them.
pub spec fn fits_during(dock: Dock, plan: [Slot?], slot: Slot) -> Bool {
  every minute in 0..end_of_work {
    (not has_boat(dock, slot, minute) or boats_used(dock, plan, minute) <= dock.boats)
      and (not has_berth(dock, slot, minute) or berths_used(dock, plan, minute) <= dock.berths)
  }
}

pub spec fn are_as_busy(dock: Dock, one: [Slot?], other: [Slot?]) -> Bool {
  every minute in 0..end_of_work {
    berths_used(dock, one, minute) == berths_used(dock, other, minute)
  }
}

// `less` is the plan with some of its trips dropped.
pub spec fn is_part_of(less: [Slot?], plan: [Slot?]) -> Bool {
  less.size == plan.size and every index, slot in less { slot is none or slot == plan[index] }
}

pub proof fn part_uses_less(dock: Dock, less: [Slot?], plan: [Slot?]) {
  require is_part_of(less, plan)
  claim every minute in 0..end_of_work {
    boats_used(dock, less, minute) <= boats_used(dock, plan, minute)
      and berths_used(dock, less, minute) <= berths_used(dock, plan, minute)
  }
}

// Dropping some offers frees at least what any one of them held.
pub proof fn fewer_offers_use_less(dock: Dock, offers: [Offer], keep: fn(Offer) -> Bool) {
  decreases offers.size

  spec (kept, all) = (held_by(offers.filter(keep)), held_by(offers))
  claim every minute in 0..end_of_work {
    boats_used(dock, kept, minute) <= boats_used(dock, all, minute)
      and berths_used(dock, kept, minute) <= berths_used(dock, all, minute)
  }

  claim every offer in offers {
    keep(offer) or every minute in 0..end_of_work {
      boats_used(dock, kept, minute) + Int(has_boat(dock, offer.slot, minute))
          <= boats_used(dock, all, minute)
        and berths_used(dock, kept, minute) + Int(has_berth(dock, offer.slot, minute))
          <= berths_used(dock, all, minute)
    }
  }

  if offers.last() is not none { fewer_offers_use_less(dock, offers[..offers.size - 1], keep) }
}
