// Plans the trips that haven't left yet around the lake's closures.
import ./draft { Draft }
import ./lake { Lake }
import ./trip { Trip }

// Trips that have lost their slots are delayed or shortened into the gaps, earliest booking first.
pub fn replan(lake: Lake, trips: [Trip], now: Int) -> List<Trip> {
  var draft = Draft(lake, trips, now)
  waiting = List
    .filled_by(trips.size, index => index)
    .filter(index => trips[index].is_waiting(now))
    .sorted_by(index => trips[index].booking.terms.launch)
  for index in waiting { draft.place(index, trips[index].provided) }

  draft.to_trips()
}
