// Searches for a slot for one trip, among those that the other trips have left free. No new
// briefing may begin before `brief_from`.
import ./clock { minutes_per_day }
import ./dock { Slot }
import ./lake { OpenWater }
import ./reasons { is_allowed, is_better }
import ./traffic { Traffic }
import ./trip { Trip }

// Returns the latest slot of exactly this length.
pub fn last_slot(
  water: OpenWater,
  traffic: Traffic,
  trip: Trip,
  minutes: Int,
  brief_from: Int,
) -> Slot? {
  require trip.booking.terms.min_minutes <= minutes <= trip.provided
  proved require trip.status is :confirmed | :on_hold and traffic.dock == water.lake.dock
  claim if result is some(slot) {
    is_allowed(water.lake, trip, slot, brief_from) and traffic.has_room(slot.launch, slot.back)
  }

  dock = water.lake.dock
  var boat_needed_at = dock.boat_is_ready(dock.dusk)  // A later launch found the fleet in use here.
  for launch in reverse trip.slot.launch..min(trip.latest_launch() + 1, dock.dusk) {
    back = launch + minutes
    if back > water.last_back(launch) or not trip.can_be_briefed(dock, launch, brief_from) {
      continue
    }

    slot = Slot { launch, back }
    ready = dock.boat_is_ready(back)
    if ready > boat_needed_at or not traffic.has_berths_for(slot) { continue }

    boat_needed_at = traffic.boats_run_out(dock.briefing_starts(launch), ready)
    if boat_needed_at == ready { return slot }
  }

  none
}

// Returns the longest slot of up to `wanted` minutes, and the earliest of those.
pub fn longest_slot(
  water: OpenWater,
  traffic: Traffic,
  trip: Trip,
  wanted: Int,
  brief_from: Int,
) -> Slot? {
  proved require trip.status is :confirmed | :on_hold and traffic.dock == water.lake.dock
  claim if result is some(slot) {
    is_allowed(water.lake, trip, slot, brief_from) and traffic.has_room(slot.launch, slot.back)
  }

  // It finds the best slot that there is.
  claim if wanted >= trip.provided {
    is_best_before(water, traffic, trip, result, minutes_per_day, brief_from)
  }

  dock = water.lake.dock
  longest = min(wanted, trip.provided)
  var best: Slot? = none, shortest: Int = trip.booking.terms.min_minutes

  // Both of these only move forward, which keeps the search linear. A boat is free from the
  // launch's briefing up to the first. A landing before the second has been tried with an earlier
  // launch, and would only make a shorter trip with this one.
  var boat_free_until = 0, untried = 0
  for launch in trip.slot.launch..min(trip.latest_launch() + 1, dock.dusk) {
    invariant traffic.boat_is_free(launch - dock.briefing_minutes, boat_free_until)

    invariant match best {
      some(slot) => shortest == slot.minutes() + 1 and slot.launch < launch
      none => shortest == trip.booking.terms.min_minutes
    }

    invariant every back in launch + shortest..untried {
      not traffic.berth_is_free(back, back + dock.landing_minutes)
    }

    invariant wanted < trip.provided
      or is_best_before(water, traffic, trip, best, launch, brief_from)

    if shortest > longest or launch + shortest >= dock.dusk { break }
    limit = min(launch + longest, water.last_back(launch))
    if limit < launch + shortest or not trip.can_be_briefed(dock, launch, brief_from) { continue }

    from = max(boat_free_until, dock.briefing_starts(launch))
    boat_free_until = traffic.boats_run_out(from, dock.boat_is_ready(limit))
    last = min(limit, boat_free_until - dock.landing_minutes - dock.service_minutes)
    if last < launch + shortest or not traffic.can_brief(launch) { continue }

    for back in reverse max(launch + shortest, untried)..last + 1 {
      if not traffic.can_land(back) { continue }
      best = Slot { launch, back }
      shortest = back - launch + 1
      break
    }

    untried = last + 1
  }

  best
}

// Of the slots that launch before this time, none that the trip could have is better than `best`.
pub spec fn is_best_before(
  water: OpenWater,
  traffic: Traffic,
  trip: Trip,
  best: Slot?,
  launch: Int,
  brief_from: Int,
) -> Bool {
  every slot: Slot {
    slot.launch >= launch
      or (best is some(own) and not is_better(slot, own))
      or not is_allowed(water.lake, trip, slot, brief_from)
      or not traffic.has_room(slot.launch, slot.back)
  }
}
