// A plan in the making. It only ever holds slots that the lake and the customers accept, so the
// planner can try whatever it likes.
import ./dock { Slot }
import ./lake { Lake, OpenWater }
import ./traffic { Traffic }
import ./trip { Trip }

// `slot` is where a trip that hasn't left would go, or none if it has no place yet.
pub data Entry { trip: Trip, slot: Slot? = none }

pub fn Entry.minutes(self) -> Int { @slot?.minutes() else 0 }

pub type Draft {
  pub readonly water: OpenWater,
  pub readonly now: Int,
  traffic: Traffic,
  pub readonly entries: List<Entry>,  // one for each of the day's trips, in the same order
}
  claim every entry in @entries { is_sound(@water.lake, entry, @now) }

spec fn is_sound(lake: Lake, entry: Entry, now: Int) -> Bool {
  (entry.trip.is_waiting(now) or lake.suits(entry.trip))
    and if entry.slot is some(slot) {
      entry.trip.accepts(slot) and lake.is_clear(slot.launch, slot.back)
    } else {
      true
    }
}

// Starts with each waiting trip in the slot that it was promised, if that's still usable.
pub fn Draft.new(lake: Lake, trips: [Trip], now: Int) -> Draft {
  proved require every trip in trips {
    if trip.has_launched(now) { lake.suits(trip) }
  }

  claim result.water.lake == lake and result.entries.size == trips.size

  var traffic = Traffic.of_launched(lake.dock, trips, now), entries = List<Entry>()
  for trip in trips {
    is_kept = trip.is_waiting(now)
      and trip.sails()
      and lake.is_open_for(trip.slot)
      and traffic.has_room_for(trip.slot)
    if is_kept { traffic.add(trip.slot) }
    entries.push(Entry { trip, slot: if is_kept { trip.slot } else { none } })
  }

  Draft { water: OpenWater(lake), now, traffic, entries }
}

// Gives a waiting trip the longest slot of up to `wanted` minutes, and the earliest of those. If
// there's none, it stays as it is.
pub fn Draft.place(edit self, index: Size, wanted: Int) {
  require @entries[index].trip.is_waiting(@now)

  current = @entries[index].slot
  if current is some(slot) { @traffic.remove(slot) }
  chosen = @longest_slot(@entries[index].trip, wanted) else current
  if chosen is some(slot) { @traffic.add(slot) }
  @entries[index].slot = chosen
}

// Moves a trip that has a slot to the latest one of this length, to leave room for others.
pub fn Draft.give_way(edit self, index: Size, minutes: Int) {
  current = @entries[index].slot else return
  @traffic.remove(current)
  chosen = @last_slot(@entries[index].trip, minutes) else current
  @traffic.add(chosen)
  @entries[index].slot = chosen
}

fn Draft.last_slot(self, trip: Trip, minutes: Int) -> Slot? {
  require trip.booking.terms.min_minutes <= minutes <= trip.provided
  proved require trip.status is :confirmed | :on_hold
  claim if result is some(slot) {
    trip.accepts(slot) and @water.lake.is_clear(slot.launch, slot.back)
  }

  dock = @water.lake.dock
  var boat_needed_at = dock.boat_is_ready(dock.dusk)  // A later launch found the fleet in use here.
  for launch in reverse trip.slot.launch..min(trip.latest_launch() + 1, dock.dusk) {
    back = launch + minutes
    if back > @water.last_back(launch) or not trip.can_be_briefed(dock, launch, @now) { continue }
    slot = Slot { launch, back }
    ready = dock.boat_is_ready(back)
    if ready > boat_needed_at or not @traffic.has_berths_for(slot) { continue }

    boat_needed_at = @traffic.boats_run_out(dock.briefing_starts(launch), ready)
    if boat_needed_at == ready { return slot }
  }

  none
}

fn Draft.longest_slot(self, trip: Trip, wanted: Int) -> Slot? {
  proved require trip.status is :confirmed | :on_hold
  claim if result is some(slot) {
    trip.accepts(slot) and @water.lake.is_clear(slot.launch, slot.back)
  }

  dock = @water.lake.dock
  longest = min(wanted, trip.provided)
  var best: Slot? = none, shortest: Int = trip.booking.terms.min_minutes

  // Both of these only move forward, which keeps the search linear. A boat is free from the
  // launch's briefing up to the first. A landing before the second has been tried with an earlier
  // launch, and would only make a shorter trip with this one.
  var boat_free_until = 0, untried = 0
  for launch in trip.slot.launch..min(trip.latest_launch() + 1, dock.dusk) {
    if shortest > longest or launch + shortest >= dock.dusk { break }
    limit = min(launch + longest, @water.last_back(launch))
    if limit < launch + shortest or not trip.can_be_briefed(dock, launch, @now) { continue }

    from = max(boat_free_until, dock.briefing_starts(launch))
    boat_free_until = @traffic.boats_run_out(from, dock.boat_is_ready(limit))
    last = min(limit, boat_free_until - dock.landing_minutes - dock.service_minutes)
    if last < launch + shortest or not @traffic.can_brief(launch) { continue }

    for back in reverse max(launch + shortest, untried)..last + 1 {
      if not @traffic.can_land(back) { continue }
      best = Slot { launch, back }
      shortest = back - launch + 1
      break
    }

    untried = last + 1
  }

  best
}

// Returns the trips as this draft has them. One without a place is put on hold while the lake may
// yet reopen in time for it, and is otherwise canceled.
pub fn Draft.to_trips(self) -> List<Trip> {
  claim result.size == @entries.size
  claim every trip in result { @water.lake.suits(trip) }

  @entries.map(entry => {
    var trip = copy entry.trip
    if entry.slot is some(slot) {
      trip.move_to(slot)
    } else if trip.is_waiting(@now) {
      can_wait = @water.lake.awaits_reopening() and @now < trip.expires(@water.lake.dock)
      if can_wait { trip.hold() } else { trip.cancel() }
    }

    trip
  })
}
