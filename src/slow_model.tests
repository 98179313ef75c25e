// What the slow models share. It works minute by minute from the rules' own words, and mustn't call
// the code that plans or the claims' spec functions, so that one mistake can't fool both.
import ./day { Day }
import ./dock { Dock, Slot }
import ./lake { Lake }
import ./trip { Trip }

// A closure with no `until` lasts for the rest of the day.
pub fn is_closed(lake: Lake, minute: Int) -> Bool {
  lake.closures.any(closure => match closure.until {
    some(until) => closure.from <= minute < until
    none => closure.from <= minute
  })
}

pub fn first_closed_minute(lake: Lake, slot: Slot) -> Int? {
  for minute in slot.launch..slot.back {
    if is_closed(lake, minute) { return minute }
  }

  none
}

pub fn is_touched(lake: Lake, slot: Slot) -> Bool { first_closed_minute(lake, slot) is not none }

pub fn is_on_plan(trip: Trip) -> Bool { trip.status is :confirmed | :recalled }

// Returns the first minute that a closure can change, if the manager calls `now`.
pub fn cutoff_at(day: Day, now: Int) -> Int {
  if day.trips.any(trip => is_on_plan(trip) and trip.slot.launch == now) { now + 1 } else { now }
}

// A party has its boat from the first of these minutes until the second.
fn boat_span(dock: Dock, slot: Slot) -> (Int, Int) {
  (slot.launch - dock.briefing_minutes, slot.back + dock.landing_minutes + dock.service_minutes)
}

pub fn needs_boat(dock: Dock, slot: Slot, minute: Int) -> Bool {
  (from, until) = boat_span(dock, slot)
  from <= minute < until
}

pub fn needs_berth(dock: Dock, slot: Slot, minute: Int) -> Bool {
  slot.launch - dock.briefing_minutes <= minute < slot.launch
    or slot.back <= minute < slot.back + dock.landing_minutes
}

// How many boats and berths are spare in each minute, until the last boat could have been cleaned.
// A count is negative where the dock is overbooked.
pub data Spare { dock: Dock, boats: List<Int>, berths: List<Int> }

// Returns what's spare once these slots are in use.
pub fn Spare.new(dock: Dock, slots: [Slot] = []) -> Spare {
  minutes = dock.dusk + dock.landing_minutes + dock.service_minutes
  var spare = Spare {
    dock,
    boats: List.filled(minutes, Int(dock.boats)),
    berths: List.filled(minutes, Int(dock.berths)),
  }

  for slot in slots { spare.use(slot) }

  spare
}

pub fn Spare.use(edit self, slot: Slot) {
  (from, until) = boat_span(@dock, slot)
  for minute in from..until {
    @boats[minute] -= 1
    if needs_berth(@dock, slot, minute) { @berths[minute] -= 1 }
  }
}

pub fn Spare.has_room_for(self, slot: Slot) -> Bool {
  (from, until) = boat_span(@dock, slot)
  every minute in from..until {
    @boats[minute] > 0 and (@berths[minute] > 0 or not needs_berth(@dock, slot, minute))
  }
}

pub fn Spare.is_overbooked(self) -> Bool {
  @boats.any(count => count < 0) or @berths.any(count => count < 0)
}

// Returns whether another party could have this slot, if it can't be briefed before `brief_from`.
pub fn could_go(lake: Lake, spare: Spare, slot: Slot, brief_from: Int) -> Bool {
  lake.dock.opens <= slot.launch
    and slot.back < lake.dock.dusk
    and brief_from <= slot.launch - lake.dock.briefing_minutes
    and spare.has_room_for(slot)
    and not is_touched(lake, slot)
}
