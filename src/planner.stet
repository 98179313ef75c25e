// Plans the trips that haven't left yet around the lake's closures.
import ./lake { Lake }
import ./traffic { Traffic }
import ./trip { Trip }

// A trip that has lost its slot is put on hold while the lake may yet reopen in time for it, and is
// otherwise canceled.
pub fn replan(lake: Lake, trips: [Trip], now: Int) -> List<Trip> {
  var traffic = Traffic.of_launched(lake.dock, trips, now), planned = copy trips
  for edit trip in planned {
    if not trip.is_waiting(now) { continue }
    if trip.sails() and lake.is_open_for(trip.slot) and traffic.has_room_for(trip.slot) {
      traffic.add(trip.slot)
    } else if lake.awaits_reopening() and trip.can_still_go(lake.dock, now) {
      trip.hold()
    } else {
      trip.cancel()
    }
  }

  planned
}
