// The lemmas behind the claims in recalls.stet.
part of recalls

// If boats on the water trade their landing times, the dock is just as busy at every minute.
proof fn trading_keeps_berths(
  dock: Dock,
  trips: [Trip],
  backs: [Minute],
  after: [Trip],
  cutoff: Int,
  minute: Int,
) {
  require are_traded(trips, backs, after, cutoff)
  claim berths_used(dock, launched_in(after, cutoff), minute)
    == berths_used(dock, landing_at(trips, backs, cutoff), minute)

  spec traded = after.map(trip => trip.slot.back)
  prove every count in 0..=trips.size {
    berths_used(dock, launched_in(after, cutoff)[..count], minute)
        - landings_during(dock, traded[..count], minute)
      == berths_used(dock, landing_at(trips, backs, cutoff)[..count], minute)
        - landings_during(dock, backs[..count], minute)
  }
}

proof fn trading_fits(dock: Dock, trips: [Trip], backs: [Minute], after: [Trip], cutoff: Int) {
  require are_traded(trips, backs, after, cutoff)
  require fits(dock, launched_in(trips, cutoff)) and fits(dock, landing_at(trips, backs, cutoff))
  claim fits(dock, launched_in(after, cutoff))
  claim are_as_busy(dock, launched_in(after, cutoff), landing_at(trips, backs, cutoff))

  prove every minute in 0..end_of_work {
    boats_used(dock, launched_in(after, cutoff), minute)
      <= boats_used(dock, launched_in(trips, cutoff), minute)
  }

  prove every minute in 0..end_of_work {
    berths_used(dock, launched_in(after, cutoff), minute)
      == berths_used(dock, landing_at(trips, backs, cutoff), minute)
  } by {
    trading_keeps_berths(dock, trips, backs, after, cutoff, minute)
  }
}

// `after` has the same trips, with the times in `backs` shared among those that have left.
spec fn are_traded(trips: [Trip], backs: [Minute], after: [Trip], cutoff: Int) -> Bool {
  backs.size == after.size == trips.size
    and is_permutation(after.map(trip => trip.slot.back), backs)
    and every index, trip in trips {
      after[index].launched_before(cutoff) == trip.launched_before(cutoff)
        and after[index].slot.launch == trip.slot.launch < backs[index]
        and after[index].slot.back <= trip.slot.back
        and (trip.launched_before(cutoff) or after[index].slot.back == backs[index])
    }
}

spec fn landings_during(dock: Dock, backs: [Minute], minute: Int) -> Int {
  backs.count(back => back <= minute < back + dock.landing_minutes)
}

// The boat was to land at `back` in the plan `staggered`, and became `trip` after the trades.
proof fn recall_is_fair(
  lake: Lake,
  was: Trip,
  back: Minute,
  trip: Trip,
  staggered: [Slot?],
  traded: [Slot?],
  cutoff: Int,
) {
  require are_as_busy(lake.dock, traded, staggered)
  require if was.launched_before(cutoff) {
    lake.allows_launch(was)
      and stays_out_longest(lake, was.slot, back, staggered)
      and (lake.closes_during(was.slot) is not none or back == was.slot.back)
      and if must_stop_at(lake, was, cutoff) is some(stops) {
        enough = was.slot.launch + was.booking.terms.min_minutes
        trip.status is :recalled
          and keeps_time_out(was, trip, stops)
          and (was.provided == 0 or enough > min(stops, back) or enough <= trip.slot.back)
      } else {
        trip == was
      }
  }

  claim if was.launched_before(cutoff) { is_fair_recall(lake, was, trip, traded) }
}

// At this minute, either no boat is newly at the dock, or there are berths for all that need them.
proof fn berths_are_left(lake: Lake, trips: [Trip], recalled: [Trip], cutoff: Int, minute: Int) {
  require are_called_in(lake, trips, recalled, cutoff) and 0 <= minute < end_of_work
  require berths_used(lake.dock, plan_of(trips), minute) <= lake.dock.berths
  require berths_used(lake.dock, usable_plan(lake, recalled, cutoff), minute) <= lake.dock.berths
    or every index, trip in recalled {
      not has_berth(lake.dock, trip.slot, minute) or has_berth(lake.dock, trips[index].slot, minute)
    }

  claim berths_used(lake.dock, untouched_plan(lake, recalled, cutoff), minute) <= lake.dock.berths

  part_uses_less(
    lake.dock,
    untouched_plan(lake, recalled, cutoff),
    usable_plan(lake, recalled, cutoff),
  )
}
