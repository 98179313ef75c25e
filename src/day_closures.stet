// Closes and reopens the lake, and rebuilds the day each time.
part of day

import ./lake { Closure }
import ./planner
import ./reasons { is_brought_home, is_fair_replan, keeps_untouched_trips, leaves_no_boat_out }
import ./recalls
import ./sparing

// Closes the lake, withdraws the offers and rebuilds the day. What has happened can't change, so a
// closure that's given a start in the past begins now.
pub fn Day.close(edit self, from: Minute, until: Minute?, now: Int) {
  spec old_cutoff = (old self).cutoff(now)

  // **A closure is refused only if it would end before it begins, or the day is over.**
  claim fails
    == (old_cutoff >= @lake.dock.dusk or (until is some(end) and end <= max(from, old_cutoff)))
  claim if succeeds { @is_rebuilt(old self, old_cutoff, now) } else { self == old self }
  claim if succeeds {
    @lake.closures == old @lake.closures + [Closure { from: max(from, old_cutoff), until }]
  }

  cutoff = @cutoff(now)
  if cutoff >= @lake.dock.dusk { fail Refusal.too_late }
  start = max(from, cutoff)
  if until is some(end) and end <= start { fail Refusal.ends_too_soon }

  var lake = copy @lake
  lake.closures.push(Closure { from: start, until })
  @rebuild(lake, cutoff, now)
}

// Sets or changes when a closure ends, withdraws the offers and rebuilds the day. A time in the
// past means now. A closure that ends before it has begun is called off.
pub fn Day.reopen(edit self, closure: Size, until: Minute?, now: Int) {
  require closure < @lake.closures.size
  spec old_cutoff = (old self).cutoff(now)
  spec was = (old @lake.closures)[closure]
  claim fails == (old_cutoff >= @lake.dock.dusk or (was.until is some(end) and end < old_cutoff))
  claim if succeeds { @is_rebuilt(old self, old_cutoff, now) } else { self == old self }
  claim if succeeds {
    @lake.closures == (old @lake.closures).with_item_at(closure, Closure {
      from: was.from,
      until: if until is some(end) { some(max(end, max(was.from, old_cutoff))) } else { none },
    })
  }

  cutoff = @cutoff(now)

  // Boats may have launched since it ended.
  if cutoff > @lake.closures[closure].ends() or cutoff >= @lake.dock.dusk { fail Refusal.too_late }

  var lake = copy @lake
  from = lake.closures[closure].from
  lake.closures[closure] = Closure { from, until: until.map(end => max(end, max(from, cutoff))) }
  @rebuild(lake, cutoff, now)
}

// What every change to the closures does to the `earlier` day.
spec fn Day.is_rebuilt(self, earlier: Day, cutoff: Int, now: Int) -> Bool {
  first = recalls.first_recall(earlier.lake, @lake, earlier.trips, cutoff)
  @lake.dock == earlier.lake.dock
    and @trips.size == earlier.trips.size
    and @offers.is_empty()
    and fleet.briefed_keep_boats(@lake.dock, earlier.trips, @trips, now)
    and is_fair_replan(@lake, earlier.trips, first, @trips, cutoff)
    // **No boat is forgotten on the water.**
    and leaves_no_boat_out(@lake, earlier.trips, @trips, now)
    // **Only worse news for a boat that's out can cost a trip that the storm misses.**
    and keeps_untouched_trips(earlier.lake, @lake, earlier.trips, @trips, cutoff)
}

// Returns the first minute that a closure can still change. That's the clock's, unless a boat has
// left during it, or one that was recalled shows that the clock has been set back since.
fn Day.cutoff(self, now: Int) -> Int {
  claim every trip in @trips {
    if trip.launched_before(result) or (trip.sails() and trip.slot.launch <= now) {
      trip.slot.launch < result
    }
  }

  claim result == now
    or (result > now
      and any trip in @trips { trip.has_left(now) and result == trip.slot.launch + 1 })

  var cutoff = now
  for trip in @trips {
    if trip.has_left(now) { cutoff = max(cutoff, trip.slot.launch + 1) }
  }

  cutoff
}

// Rebuilds the day for these closures in four steps. The boats on the water are recalled, the
// waiting trips are planned around them, the boats make room for trips that would still be lost,
// and each party is given a boat.
fn Day.rebuild(edit self, take lake: Lake, cutoff: Int, now: Int) {
  proved require now <= cutoff
  proved require every trip in @trips {
    if trip.launched_before(cutoff) { lake.allows_launch(trip) }
  }

  proved require lake.dock == @lake.dock
  claim @lake == old lake and @offers.is_empty()
  claim is_fair_replan(
    @lake,
    old @trips,
    recalls.first_recall(old @lake, @lake, old @trips, cutoff),
    @trips,
    cutoff,
  )
  claim keeps_untouched_trips(old @lake, @lake, old @trips, @trips, cutoff)
  claim fleet.briefed_keep_boats(@lake.dock, old @trips, @trips, now)
  claim every index, was in old @trips {
    if was.sails() and was.slot.launch < cutoff {
      is_brought_home(@lake, was, @trips[index], cutoff)
    }
  }

  // If the clock has been set back, the last launch shows how late it had been. The briefings that
  // had begun by then still count as begun.
  latest_now = max(now, cutoff - 1)

  first = recalls.first_recall(@lake, lake, @trips, cutoff)
  plain = planner.replan(lake, first, cutoff, latest_now)
  prove plain.trips() == first
  draft = sparing.spare_trips(@trips, plain)
  var trips = draft.to_trips()
  proof steps_are_fair(lake, @trips, first, draft.trips(), trips, cutoff)

  spec planned = trips
  keeps_boat = List.filled_by(trips.size, index => {
    @trips[index].is_briefed(lake.dock, latest_now)
      and trips[index].is_briefed(lake.dock, latest_now)
  })

  fleet.assign_boats(edit trips, lake.dock, keeps_boat)
  proof renumbering_is_fair(lake, @trips, first, planned, trips, keeps_boat, cutoff)
  prove every index, was in @trips {
    if was.sails() and was.slot.launch < cutoff {
      is_brought_home(lake, was, planned[index], cutoff) and trips[index] == planned[index]
    }
  }

  @trips = trips
  @lake = lake
  @offers = []
}
