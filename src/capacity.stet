// How many boats and berths a plan uses, in the claims' own words. It shares no arithmetic with the
// code that plans, so that one mistake can't fool both.
import ./clock { minutes_per_day }
import ./dock { Dock, Slot }
import ./trip { Trip }

// Every boat has been landed and cleaned by this minute, since each of those jobs is under 2 hours.
pub const end_of_work = minutes_per_day + 240

// A party has its boat from its briefing until the boat has been fueled and cleaned.
pub spec fn has_boat(dock: Dock, slot: Slot?, minute: Int) -> Bool {
  slot is some(used)
    and used.launch - dock.briefing_minutes
      <= minute
      < used.back + dock.landing_minutes + dock.service_minutes
}

// It has a berth while it's briefed, and again while it lands.
pub spec fn has_berth(dock: Dock, slot: Slot?, minute: Int) -> Bool {
  slot is some(used)
    and (used.launch - dock.briefing_minutes <= minute < used.launch
      or used.back <= minute < used.back + dock.landing_minutes)
}

// A plan has the slot that each of a day's trips uses, if it uses one.
pub spec fn launched_in(trips: [Trip], now: Int) -> [Slot?] {
  trips.map(trip => if trip.has_launched(now) { some(trip.slot) } else { none })
}

pub spec fn boats_used(dock: Dock, plan: [Slot?], minute: Int) -> Int {
  plan.count(slot => has_boat(dock, slot, minute))
}

pub spec fn berths_used(dock: Dock, plan: [Slot?], minute: Int) -> Int {
  plan.count(slot => has_berth(dock, slot, minute))
}
