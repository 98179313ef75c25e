// Expires a day's trips on hold. holds.stet has the job that does it on time.
part of day

// Returns when the first of the trips on hold expires. If dusk has been corrected to leave far too
// little time for one, that's on an earlier day.
pub fn Day.next_expiry(self) -> Int? {
  held = @trips.filter(trip => trip.status is :on_hold)
  held.map(trip => trip.expires(@lake.dock)).min()
}

pub fn Day.expire_holds(edit self, now: Int) {
  claim @lake == old @lake and @trips.size == old @trips.size and @offers == old @offers
  claim every index, was in old @trips {
    if was.status is :on_hold and not could_still_go(@lake.dock, was, now) {
      @trips[index].status is :canceled and @trips[index].is_lost_to_storm
    } else {
      @trips[index] == was
    }
  }

  for edit trip in @trips {
    if trip.status is :on_hold and now >= trip.expires(@lake.dock) { trip.lose_to_storm() }
  }
}
