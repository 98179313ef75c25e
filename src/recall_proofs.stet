// The lemmas behind the claims in recalls.stet.
part of recalls

// If boats on the water trade their landing times, the dock is just as busy at every minute.
proof fn trading_keeps_berths(
  dock: Dock,
  trips: [Trip],
  backs: [Minute],
  after: [Trip],
  now: Int,
  minute: Int,
) {
  require are_traded(trips, backs, after, now)
  claim berths_used(dock, launched_in(after, now), minute)
    == berths_used(dock, landing_at(trips, backs, now), minute)

  spec traded = after.map(trip => trip.slot.back)
  prove every count in 0..=trips.size {
    berths_used(dock, launched_in(after, now)[..count], minute)
        - landings_during(dock, traded[..count], minute)
      == berths_used(dock, landing_at(trips, backs, now)[..count], minute)
        - landings_during(dock, backs[..count], minute)
  }
}

proof fn trading_fits(dock: Dock, trips: [Trip], backs: [Minute], after: [Trip], now: Int) {
  require are_traded(trips, backs, after, now)
  require fits(dock, launched_in(trips, now)) and fits(dock, landing_at(trips, backs, now))
  claim fits(dock, launched_in(after, now))
  claim are_as_busy(dock, launched_in(after, now), landing_at(trips, backs, now))

  prove every minute in 0..end_of_work {
    boats_used(dock, launched_in(after, now), minute)
      <= boats_used(dock, launched_in(trips, now), minute)
  }

  prove every minute in 0..end_of_work {
    berths_used(dock, launched_in(after, now), minute)
      == berths_used(dock, landing_at(trips, backs, now), minute)
  } by {
    trading_keeps_berths(dock, trips, backs, after, now, minute)
  }
}

// `after` has the same trips, with the times in `backs` shared among those that have left.
spec fn are_traded(trips: [Trip], backs: [Minute], after: [Trip], now: Int) -> Bool {
  backs.size == after.size == trips.size
    and is_permutation(after.map(trip => trip.slot.back), backs)
    and every index, trip in trips {
      after[index].has_launched(now) == trip.has_launched(now)
        and after[index].slot.launch == trip.slot.launch < backs[index]
        and after[index].slot.back <= trip.slot.back
        and (trip.has_launched(now) or after[index].slot.back == backs[index])
    }
}

spec fn landings_during(dock: Dock, backs: [Minute], minute: Int) -> Int {
  backs.count(back => back <= minute < back + dock.landing_minutes)
}

// The boat was to land at `back` in the plan `staggered`, and became `trip` after the trades.
proof fn recall_is_fair(
  lake: Lake,
  was: Trip,
  back: Minute,
  trip: Trip,
  staggered: [Slot?],
  traded: [Slot?],
  now: Int,
) {
  require are_as_busy(lake.dock, traded, staggered)
  require if was.has_launched(now) {
    lake.allows_launch(was)
      and stays_out_longest(lake, was.slot, back, staggered)
      and (lake.closes_during(was.slot) is not none or back == was.slot.back)
      and if must_stop_at(lake, was, now) is some(stops) {
        enough = was.slot.launch + was.booking.terms.min_minutes
        trip.status is :recalled
          and keeps_time_out(was, trip, stops)
          and (was.provided == 0 or enough > min(stops, back) or enough <= trip.slot.back)
      } else {
        trip == was
      }
  }

  claim if was.has_launched(now) { is_fair_recall(lake, was, trip, traded) }
}

// At this minute, either no boat is newly at the dock, or there are berths for all that need them.
proof fn berths_are_left(lake: Lake, trips: [Trip], recalled: [Trip], now: Int, minute: Int) {
  require are_called_in(lake, trips, recalled, now) and 0 <= minute < end_of_work
  require berths_used(lake.dock, plan_of(trips), minute) <= lake.dock.berths
  require berths_used(lake.dock, missed_plan(lake, recalled, now), minute) <= lake.dock.berths
    or every index, trip in recalled {
      not has_berth(lake.dock, trip.slot, minute) or has_berth(lake.dock, trips[index].slot, minute)
    }

  claim berths_used(lake.dock, untouched_plan(lake, recalled, now), minute) <= lake.dock.berths

  part_uses_less(lake.dock, untouched_plan(lake, recalled, now), missed_plan(lake, recalled, now))
}
