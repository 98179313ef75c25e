// The lemmas behind the claims in recalls.stet.
part of recalls

// If boats on the water trade their landing times, the dock is just as busy at every minute.
proof fn trading_keeps_berths(
  dock: Dock,
  trips: [Trip],
  backs: [Minute],
  after: [Trip],
  now: Int,
  minute: Int,
) {
  require are_traded(trips, backs, after, now)
  claim berths_used(dock, launched_in(after, now), minute)
    == berths_used(dock, landing_at(trips, backs, now), minute)

  spec traded = after.map(trip => trip.slot.back)
  prove every count in 0..=trips.size {
    berths_used(dock, launched_in(after, now)[..count], minute)
        - landings_during(dock, traded[..count], minute)
      == berths_used(dock, landing_at(trips, backs, now)[..count], minute)
        - landings_during(dock, backs[..count], minute)
  }
}

proof fn trading_fits(dock: Dock, trips: [Trip], backs: [Minute], after: [Trip], now: Int) {
  require are_traded(trips, backs, after, now)
  require fits(dock, launched_in(trips, now)) and fits(dock, landing_at(trips, backs, now))
  claim fits(dock, launched_in(after, now))

  prove every minute in 0..end_of_work {
    boats_used(dock, launched_in(after, now), minute)
      <= boats_used(dock, launched_in(trips, now), minute)
  }

  prove every minute in 0..end_of_work {
    berths_used(dock, launched_in(after, now), minute) <= dock.berths
  } by {
    trading_keeps_berths(dock, trips, backs, after, now, minute)
  }
}

// `after` has the same trips, with the times in `backs` shared among those that have left.
spec fn are_traded(trips: [Trip], backs: [Minute], after: [Trip], now: Int) -> Bool {
  backs.size == after.size == trips.size
    and is_permutation(after.map(trip => trip.slot.back), backs)
    and every index, trip in trips {
      after[index].has_launched(now) == trip.has_launched(now)
        and after[index].slot.launch == trip.slot.launch < backs[index]
        and after[index].slot.back <= trip.slot.back
        and (trip.has_launched(now) or after[index].slot.back == backs[index])
    }
}

spec fn landings_during(dock: Dock, backs: [Minute], minute: Int) -> Int {
  backs.count(back => back <= minute < back + dock.landing_minutes)
}
