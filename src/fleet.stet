// Chooses which boat each trip gets.
import ./capacity { plan_of }
import ./dock { Dock }
import ./trip { Trip }

// Gives each trip, in the order of launch, the boat that has been ready the longest. That always
// finds one, as long as the fleet is never exceeded. A party keeps its boat once it's being
// briefed.
pub fn assign_boats(edit trips: List<Trip>, dock: Dock, now: Int) {
  claim trips.size == old trips.size
  claim every index, trip in trips { trip.is_same_but_for_boat((old trips)[index]) }
  claim plan_of(trips) == plan_of(old trips)

  var ready_at = List.filled(dock.boats, 0)
  var order = List.filled_by(trips.size, index => index)
  order.sort_by(index => trips[index].slot.launch)
  for index in order {
    if not trips[index].sails() { continue }
    slot = trips[index].slot
    if dock.briefing_starts(slot.launch) >= now {
      rested = ready_at.find_min_by(minute => minute) else panic("a fleet has a boat")
      trips[index].give_boat(rested + 1)
    }

    ready_at[trips[index].boat - 1] = dock.boat_is_ready(slot.back)
  }
}
