// Calls in the boats that a closure would catch on the water, only as many at once as can land.
import ./clock { Minute }
import ./dock { Slot }
import ./lake { Lake }
import ./traffic { Traffic }
import ./trip { Trip }

// A customer's time stops when the lake closes, so it costs nothing to be in a later wave.
pub fn recall_boats(lake: Lake, trips: [Trip], now: Int) -> List<Trip> {
  proved require every trip in trips {
    if trip.has_launched(now) { lake.allows_launch(trip) }
  }

  claim result.size == trips.size
  claim every trip in result {
    if trip.has_launched(now) { lake.suits(trip) }
  }

  backs = stagger(lake, trips, now)
  var recalled = List<Trip>()
  for index, trip in trips {
    var next = copy trip
    if trip.has_launched(now) and lake.closes_during(trip.slot) is some(closes) {
      next.recall(closes, backs[index])
    }

    recalled.push(next)
  }

  recalled
}

// Returns when each trip is due back. Boats on the water get the berths ahead of trips that haven't
// left, and the one that's due soonest chooses first.
fn stagger(lake: Lake, trips: [Trip], now: Int) -> List<Minute> {
  claim result.size == trips.size
  claim every index, trip in trips { trip.slot.launch < result[index] <= trip.slot.back }

  var traffic = Traffic.of_launched(lake.dock, trips, now)
  var backs = trips.map(trip => trip.slot.back), order = List.filled_by(trips.size, index => index)
  order.sort_by(index => trips[index].slot.back)
  for index in order {
    if not trips[index].has_launched(now) { continue }
    slot = trips[index].slot
    closes = lake.closes_during(slot) else continue

    traffic.remove(slot)
    backs[index] = choose_landing(traffic, slot, closes, now + lake.dock.recall_minutes)
    traffic.add(Slot { launch: slot.launch, back: backs[index] })
  }

  backs
}

// Chooses the last free landing before the lake closes, or else the first one after. A boat is
// never kept out longer than it was going to be.
fn choose_landing(traffic: Traffic, slot: Slot, closes: Minute, soonest: Int) -> Minute {
  claim slot.launch < result <= slot.back

  earliest = max(soonest, slot.launch + 1)
  for back in reverse earliest..min(closes + 1, slot.back) {
    if traffic.can_land(back) { return back }
  }

  for back in earliest..slot.back {
    if traffic.can_land(back) { return back }
  }

  slot.back
}
