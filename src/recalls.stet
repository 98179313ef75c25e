// Calls in the boats that a closure would catch on the water, only as many at once as can land.
part recall_proofs

import ./capacity {
  are_as_busy, berths_used, boats_used, end_of_work, fits, has_berth, launched_in, part_uses_less,
  plan_of,
}
import ./clock { Minute }
import ./dock { Dock, Slot }
import ./lake { Lake }
import ./landings { Landing, save_minimums, times_of }
import ./reasons {
  clears_as_soon, is_brought_home, is_closed_sooner, is_fair_recall, is_full, makes_room_freely,
  usable_plan, untouched_plan,
}
import ./traffic { Traffic }
import ./trip { Trip }

// Returns the trips with the boats that this lake's closures catch called in, before any makes
// room. Boats get a waiting trip's berth only when the lake closes sooner for one of them than it
// did `earlier`. Otherwise they have all been recalled already, and keep those landings if new ones
// would take such a berth.
pub fn first_recall(earlier: Lake, lake: Lake, trips: [Trip], cutoff: Int) -> List<Trip> {
  proved require lake.dock == earlier.dock and fits(lake.dock, plan_of(trips))
  proved require every trip in trips { earlier.suits(trip) }
  proved require every trip in trips {
    if trip.launched_before(cutoff) { lake.allows_launch(trip) }
  }

  claim are_called_in(lake, trips, result, cutoff)
    and recalls_fairly(lake, trips, result, result, cutoff)
    and fits(lake.dock, launched_in(result, cutoff))
  claim is_closed_sooner(earlier, lake, trips, cutoff)
    or fits(lake.dock, untouched_plan(lake, result, cutoff))

  proof part_uses_less(lake.dock, launched_in(trips, cutoff), plan_of(trips))
  proof part_uses_less(lake.dock, untouched_plan(lake, trips, cutoff), plan_of(trips))
  recalled = recall_boats(lake, trips, cutoff)
  is_sooner =
    trips.any(trip => trip.launched_before(cutoff) and lake.closes_sooner_than(earlier, trip.slot))
  prove every trip in trips {
    if trip.launched_before(cutoff) and lake.closes_sooner_than(earlier, trip.slot) {
      back = (lake.closes_during(trip.slot) else 0) + 1
      trip.slot.launch <= back <= trip.slot.back
        and earlier.is_clear(trip.slot.launch, back)
        and not lake.is_clear(trip.slot.launch, back)
    }
  }

  prove not is_sooner or is_closed_sooner(earlier, lake, trips, cutoff)
  if is_sooner or not takes_a_berth(lake, trips, recalled, cutoff) { recalled } else { copy trips }
}

// A customer's time stops when the lake closes, so it costs nothing to be in a later wave.
fn recall_boats(lake: Lake, trips: [Trip], cutoff: Int) -> List<Trip> {
  proved require every trip in trips {
    if trip.launched_before(cutoff) { lake.allows_launch(trip) }
  }

  proved require fits(lake.dock, launched_in(trips, cutoff))
  claim are_called_in(lake, trips, result, cutoff)
  claim fits(lake.dock, launched_in(result, cutoff))

  // **Clearing the lake comes first.** The recalled boats land at the times that were chosen
  // without regard to minimums, though maybe in another order, and no other trip is touched.
  claim is_permutation(result.map(trip => trip.slot.back), stagger(lake, trips, cutoff))
  claim every index, trip in result {
    trip.status is :recalled
      or (trip == trips[index] and trip.slot.back == stagger(lake, trips, cutoff)[index])
  }

  claim are_as_busy(
    lake.dock,
    launched_in(result, cutoff),
    landing_at(trips, stagger(lake, trips, cutoff), cutoff),
  )

  // **No trip is recalled, or loses its minimum, without a reason.**
  claim recalls_fairly(lake, trips, result, result, cutoff)

  backs = stagger(lake, trips, cutoff)
  var landings =
    List.filled_by(trips.size, index => landing_for(lake, trips[index], backs[index], cutoff))
  prove times_of(landings) == backs
  save_minimums(edit landings)

  recalled =
    List.filled_by(trips.size, index => call_in(lake, trips[index], landings[index].back, cutoff))
  prove recalled.map(trip => trip.slot.back) == times_of(landings)
  proof trading_fits(lake.dock, trips, backs, recalled, cutoff)
  prove every index, was in trips {
    if was.launched_before(cutoff) {
      is_fair_recall(lake, was, recalled[index], launched_in(recalled, cutoff))
    }
  } by {
    recall_is_fair(
      lake,
      was,
      backs[index],
      recalled[index],
      landing_at(trips, backs, cutoff),
      launched_in(recalled, cutoff),
      cutoff,
    )
  }

  recalled
}

// `recalled` has the same trips, except that boats on the water may come in sooner.
pub spec fn are_called_in(lake: Lake, trips: [Trip], recalled: [Trip], cutoff: Int) -> Bool {
  recalled.size == trips.size
    and every index, was in trips { is_called_in(lake, was, recalled[index], cutoff) }
}

pub spec fn is_called_in(lake: Lake, was: Trip, trip: Trip, cutoff: Int) -> Bool {
  if was.launched_before(cutoff) {
    trip.follows(was)
      and lake.suits(trip)
      and is_brought_home(lake, was, trip, cutoff)
      and (trip == was or trip.status is :recalled)
  } else {
    trip == was
  }
}

// Whether the dock was full is judged by the `first` landings, before any boat made room.
pub spec fn recalls_fairly(
  lake: Lake,
  trips: [Trip],
  first: [Trip],
  recalled: [Trip],
  cutoff: Int,
) -> Bool {
  recalled.size == trips.size and every index, was in trips {
    if was.launched_before(cutoff) {
      is_fair_recall(lake, was, recalled[index], launched_in(first, cutoff))
    } else {
      recalled[index] == was
    }
  }
}

// Returns whether some boat, as it's `recalled`, is at the dock sooner than it was going to be,
// when trips whose promised slots are usable need the berths.
fn takes_a_berth(lake: Lake, trips: [Trip], recalled: [Trip], cutoff: Int) -> Bool {
  proved require are_called_in(lake, trips, recalled, cutoff) and fits(lake.dock, plan_of(trips))
  claim result or fits(lake.dock, untouched_plan(lake, recalled, cutoff))

  var traffic = Traffic(lake.dock)
  for index, trip in recalled {
    invariant traffic.dock == lake.dock
      and traffic.counts(usable_plan(lake, recalled[..index], cutoff))

    if trip.launched_before(cutoff) or lake.has_usable_promise(trip, cutoff) {
      traffic.add(trip.slot)
    }
  }

  free = traffic.free_berths()
  takes = any index, trip in recalled {
    until = min(lake.dock.landing_ends(trip.slot.back), trips[index].slot.back)
    any minute in trip.slot.back..until { free[minute] < 0 }
  }

  prove traffic.counts(usable_plan(lake, recalled, cutoff))
  prove takes or every index, trip in recalled {
    every minute in 0..end_of_work {
      not has_berth(lake.dock, trip.slot, minute)
        or has_berth(lake.dock, trips[index].slot, minute)
        or berths_used(lake.dock, usable_plan(lake, recalled, cutoff), minute) <= lake.dock.berths
    }
  }

  prove every minute in 0..end_of_work {
    if not takes {
      berths_used(lake.dock, untouched_plan(lake, recalled, cutoff), minute) <= lake.dock.berths
    }
  } by {
    berths_are_left(lake, trips, recalled, cutoff, minute)
  }

  takes
}

// Returns where else a boat could land, if it's recalled, now or earlier, and isn't almost home. It
// `was` one thing before the closure, and `first` after its recall. It only needs a minimum that it
// has.
pub fn leeway(lake: Lake, was: Trip, first: Trip, cutoff: Int) -> Landing? {
  landing = landing_for(lake, was, first.slot.back, cutoff)
  if landing.earliest == landing.latest { return none }
  Landing { ..landing, enough: if first.provided > 0 { landing.enough } else { none } }
}

// Recalls the boats for these landings in place of their `first` ones. It returns none if that
// would cost a boat its recall minutes or a customer their minimum, or be slower to clear the lake.
pub fn retime(
  lake: Lake,
  trips: [Trip],
  first: [Trip],
  backs: [Minute],
  cutoff: Int,
) -> List<Trip>? {
  proved require every trip in trips {
    if trip.launched_before(cutoff) { lake.allows_launch(trip) }
  }

  proved require are_called_in(lake, trips, first, cutoff)
    and recalls_fairly(lake, trips, first, first, cutoff)
  require backs.size == trips.size
  claim if result is some(retimed) {
    are_called_in(lake, trips, retimed, cutoff)
      and recalls_fairly(lake, trips, first, retimed, cutoff)
      and makes_room_freely(lake, trips, first, retimed, cutoff)
  }

  var recalled = copy first
  for index, was in trips {
    invariant recalled.size == trips.size and every at, earlier in trips {
      recalled[at] == first[at] or is_retimed(lake, earlier, first[at], recalled[at], cutoff)
    }

    landing = leeway(lake, was, first[index], cutoff) else continue
    if not landing.accepts(backs[index]) { return none }
    recalled[index] = call_in(lake, was, backs[index], cutoff)
  }

  if is_slower(lake, first, recalled) { return none }
  recalled
}

spec fn is_retimed(lake: Lake, was: Trip, first: Trip, trip: Trip, cutoff: Int) -> Bool {
  was.launched_before(cutoff)
    and is_called_in(lake, was, trip, cutoff)
    and trip.status is :recalled
    and must_stop_at(lake, was, cutoff) is some(stops)
    and keeps_time_out(was, trip, stops)
    and (first.provided == 0 or trip.provided > 0)
}

fn is_slower(lake: Lake, first: [Trip], trips: [Trip]) -> Bool {
  claim result or clears_as_soon(lake, first, trips)

  last = first.filter(trip => trip.status is :recalled).map(trip => trip.slot.back).max() else 0
  still_out(trips, last) > 0
    or lake.closure_starts().any(from => still_out(trips, from) > still_out(first, from))
}

fn still_out(trips: [Trip], minute: Minute) -> Int {
  trips.count(trip => trip.status is :recalled and minute < trip.slot.back)
}

// Recalls a boat for this landing, if it has to be recalled at all.
fn call_in(lake: Lake, trip: Trip, back: Minute, cutoff: Int) -> Trip {
  proved require trip.slot.launch < back <= trip.slot.back
  claim result.slot.launch == trip.slot.launch
    and result.launched_before(cutoff) == trip.launched_before(cutoff)
  claim if must_stop_at(lake, trip, cutoff) is none {
    result == trip
  } else {
    result.status is :recalled and result.slot.back == back
  }

  claim if trip.launched_before(cutoff) and lake.allows_launch(trip) { lake.suits(result) }
  claim if must_stop_at(lake, trip, cutoff) is some(stops) { keeps_time_out(trip, result, stops) }

  var next = copy trip
  if must_stop_at(lake, trip, cutoff) is some(stops) { next.recall(stops, back) }
  next
}

spec fn keeps_time_out(was: Trip, trip: Trip, stops: Int) -> Bool {
  had = min(was.provided, min(stops, trip.slot.back) - was.slot.launch)
  trip.provided == if had >= was.booking.terms.min_minutes { had } else { 0 }
}

// A boat needs time to come in, and is never kept out longer than it was going to be.
spec fn can_be_back(slot: Slot, soonest: Int, back: Int) -> Bool {
  slot.launch < back and min(soonest, slot.back) <= back <= slot.back
}

// Returns when a recalled boat's time stops at the latest, or none if it isn't recalled. A boat
// that an earlier recall already brings in before the closure counts too, so that it can trade
// landings or make room.
fn must_stop_at(lake: Lake, trip: Trip, cutoff: Int) -> Minute? {
  if not trip.launched_before(cutoff) { return none }
  if lake.closes_during(trip.slot) is some(closes) { return closes }
  if trip.status is :recalled { trip.slot.back } else { none }
}

// Only a recalled boat can land at any other time than `back`.
fn landing_for(lake: Lake, trip: Trip, back: Minute, cutoff: Int) -> Landing {
  stops = must_stop_at(lake, trip, cutoff)
    else return Landing { back, earliest: back, latest: back, enough: none }

  enough = trip.slot.launch + trip.booking.terms.min_minutes
  Landing {
    back,
    earliest: min(max(cutoff + lake.dock.recall_minutes, trip.slot.launch + 1), back),
    latest: trip.slot.back,
    enough: if trip.provided > 0 and enough <= stops { enough } else { none },
  }
}

// The plan of the boats that have left, if they're due back at these times.
spec fn landing_at(trips: [Trip], backs: [Minute], cutoff: Int) -> [Slot?] {
  range_list(0, trips.size).map(index => slot_until(trips[index], backs.get(index) else 0, cutoff))
}

spec fn slot_until(trip: Trip, back: Minute, cutoff: Int) -> Slot? {
  if trip.launched_before(cutoff) and trip.slot.launch < back {
    Slot { launch: trip.slot.launch, back }
  } else {
    none
  }
}

// A boat that's due `back` before the lake closes had no later landing to take until then.
spec fn stays_out_longest(lake: Lake, slot: Slot, back: Int, plan: [Slot?]) -> Bool {
  every later in back + 1..=(lake.closes_during(slot) else 0) {
    is_full(lake.dock, plan, later, min(later + lake.dock.landing_minutes, slot.back))
  }
}

// A boat that's due `back` after the lake closes had no earlier landing that it could reach. Its
// own landing doesn't count toward a full dock.
spec fn is_in_soonest(lake: Lake, slot: Slot, back: Int, plan: [Slot?], cutoff: Int) -> Bool {
  back <= (lake.closes_during(slot) else back)
    or every earlier in max(cutoff + lake.dock.recall_minutes, slot.launch + 1)..back {
      is_full(lake.dock, plan, earlier, min(earlier + lake.dock.landing_minutes, back))
    }
}

// Returns when each trip is due back, without regard to minimums. Boats on the water get the berths
// ahead of trips that haven't left, and the one that's due soonest chooses first.
fn stagger(lake: Lake, trips: [Trip], cutoff: Int) -> List<Minute> {
  proved require fits(lake.dock, launched_in(trips, cutoff))
  claim result.size == trips.size and fits(lake.dock, landing_at(trips, result, cutoff))
  claim every index, trip in trips {
    if trip.launched_before(cutoff) {
      stays_out_longest(lake, trip.slot, result[index], landing_at(trips, result, cutoff))
    }
  }

  // **No boat is left out in a closure while there's a berth for it.**
  claim every index, trip in trips {
    if trip.launched_before(cutoff) {
      is_in_soonest(lake, trip.slot, result[index], landing_at(trips, result, cutoff), cutoff)
    }
  }

  claim every index, trip in trips {
    can_be_back(trip.slot, cutoff + lake.dock.recall_minutes, result[index])
      and ((trip.launched_before(cutoff) and lake.closes_during(trip.slot) is not none)
        or result[index] == trip.slot.back)
  }

  var traffic = Traffic.of_launched(lake.dock, trips, cutoff)
  var backs = trips.map(trip => trip.slot.back), order = List.filled_by(trips.size, index => index)
  order.sort_by(index => trips[index].slot.back)
  prove every index in 0..trips.size { order.has(index) }
  prove landing_at(trips, backs, cutoff) == launched_in(trips, cutoff)
  for turn, index in order {
    invariant backs.size == trips.size
    invariant traffic.dock == lake.dock and traffic.counts(landing_at(trips, backs, cutoff))
    invariant fits(lake.dock, landing_at(trips, backs, cutoff))
    invariant every done in 0..turn {
      if trips[order[done]].launched_before(cutoff) {
        stays_out_longest(
          lake,
          trips[order[done]].slot,
          backs[order[done]],
          landing_at(trips, backs, cutoff),
        )
      }
    }

    invariant every done in 0..turn {
      if trips[order[done]].launched_before(cutoff) {
        is_in_soonest(
          lake,
          trips[order[done]].slot,
          backs[order[done]],
          landing_at(trips, backs, cutoff),
          cutoff,
        )
      }
    }

    invariant every later in turn..order.size {
      backs[order[later]] == trips[order[later]].slot.back
    }

    if not trips[index].launched_before(cutoff) { continue }
    slot = trips[index].slot
    closes = lake.closes_during(slot) else continue

    spec before = landing_at(trips, backs, cutoff)
    traffic.remove(slot)
    backs[index] = choose_landing(traffic, slot, closes, cutoff + lake.dock.recall_minutes)
    traffic.add(Slot { launch: slot.launch, back: backs[index] })
    prove landing_at(trips, backs, cutoff)
      == before.with_item_at(index, some(Slot { launch: slot.launch, back: backs[index] }))

    // A boat only frees its berth from when it was due, which is too late for those before it.
    spec after = landing_at(trips, backs, cutoff)
    prove every minute in 0..slot.back {
      berths_used(lake.dock, after, minute) >= berths_used(lake.dock, before, minute)
    }

    prove stays_out_longest(lake, slot, backs[index], after)
    prove is_in_soonest(lake, slot, backs[index], after, cutoff)
    prove every done in 0..turn {
      backs[order[done]] <= trips[order[done]].slot.back <= slot.back
    }

    prove every done in 0..turn {
      if trips[order[done]].launched_before(cutoff) {
        is_in_soonest(lake, trips[order[done]].slot, backs[order[done]], after, cutoff)
      }
    }
  }

  backs
}

// Chooses the last free landing before the lake closes, or else the first one after.
fn choose_landing(traffic: Traffic, slot: Slot, closes: Minute, soonest: Int) -> Minute {
  claim can_be_back(slot, soonest, result)
  claim result == slot.back or traffic.berth_is_free(result, result + traffic.dock.landing_minutes)
  claim every later in result + 1..=min(closes, slot.back - 1) {
    not traffic.berth_is_free(later, later + traffic.dock.landing_minutes)
  }

  claim result <= closes or every earlier in max(soonest, slot.launch + 1)..result {
    not traffic.berth_is_free(earlier, earlier + traffic.dock.landing_minutes)
  }

  earliest = max(soonest, slot.launch + 1)
  for back in reverse earliest..min(closes + 1, slot.back) {
    if traffic.can_land(back) { return back }
  }

  for back in earliest..slot.back {
    if traffic.can_land(back) { return back }
  }

  slot.back
}
