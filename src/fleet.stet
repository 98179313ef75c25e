// Chooses which boat each trip gets.
import ./capacity { boats_used, fits, has_boat, plan_of }
import ./dock { Boats, Dock, Slot }
import ./trip { Trip }

// Each trip that's on the plan has one of the fleet's boats, and no two have the same one at once.
pub spec fn have_own_boats(dock: Dock, trips: [Trip]) -> Bool {
  every index, trip in trips {
    not trip.sails()
      or (trip.boat <= dock.boats
        and every at, other in trips { at >= index or are_apart(dock, other, trip) })
  }
}

pub spec fn are_apart(dock: Dock, one: Trip, other: Trip) -> Bool {
  gap = dock.landing_minutes + dock.service_minutes + dock.briefing_minutes
  one.boat != other.boat
    or not (one.sails() and other.sails())
    or one.slot.back + gap <= other.slot.launch
    or other.slot.back + gap <= one.slot.launch
}

// The same, for just the trips that keep their boats, which launch no later than the others.
pub spec fn can_keep_boats(dock: Dock, trips: [Trip], keeps_boat: [Bool]) -> Bool {
  keeps_boat.size == trips.size and every index, trip in trips {
    not keeps_boat[index]
      or (trip.sails() and trip.boat <= dock.boats and every at, other in trips {
        if keeps_boat[at] {
          at >= index or are_apart(dock, other, trip)
        } else {
          not other.sails() or trip.slot.launch <= other.slot.launch
        }
      })
  }
}

// A briefing has begun as soon as the clock shows its time.
pub spec fn is_briefed(dock: Dock, trip: Trip, now: Int) -> Bool {
  trip.sails() and trip.slot.launch - dock.briefing_minutes <= now
}

// A party whose briefing has begun has the same boat, unless that briefing has been put off.
pub spec fn briefed_keep_boats(dock: Dock, before: [Trip], after: [Trip], now: Int) -> Bool {
  after.size >= before.size and every index, was in before {
    if is_briefed(dock, was, now) and is_briefed(dock, after[index], now) {
      after[index].boat == was.boat
    }
  }
}

// Returns which of these trips have begun their briefings, and so keep their boats.
pub fn briefed(dock: Dock, trips: [Trip], now: Int) -> List<Bool> {
  trips.map(trip => trip.is_briefed(dock, now))
}

// Gives each trip, in the order of launch, the boat that has been ready the longest. That always
// finds one, as long as the fleet is never exceeded. It leaves alone the trips in `keeps_boat`.
pub fn assign_boats(edit trips: List<Trip>, dock: Dock, keeps_boat: [Bool]) {
  proved require fits(dock, plan_of(trips)) and can_keep_boats(dock, trips, keeps_boat)
  proved require every trip in trips { not trip.sails() or dock.opens <= trip.slot.launch }
  claim only_renumbered(old trips, trips, keeps_boat)
  claim plan_of(trips) == plan_of(old trips)
  claim have_own_boats(dock, trips)

  var ready_at = List.filled(dock.boats, 0)
  var order = List.filled_by(trips.size, index => index)
  order.sort_by(index => (trips[index].slot.launch, not keeps_boat[index]))
  spec var last_turns = List.filled(dock.boats, -1)
  for turn, index in order {
    invariant only_renumbered(old trips, trips, keeps_boat)
    invariant ready_at.size == last_turns.size == dock.boats

    // Each boat is ready once its latest party is done with it.
    invariant every boat, last in last_turns {
      if last == -1 {
        ready_at[boat] == 0
      } else {
        0 <= last < turn
          and trips[order[last]].sails()
          and trips[order[last]].boat == boat + 1
          and ready_at[boat] == dock.boat_is_ready(trips[order[last]].slot.back)
      }
    }

    invariant every done in 0..turn {
      not trips[order[done]].sails()
        or (trips[order[done]].boat <= dock.boats
          and dock.boat_is_ready(trips[order[done]].slot.back)
            <= ready_at[trips[order[done]].boat - 1])
    }

    invariant every later in 0..turn {
      every earlier in 0..later { are_apart(dock, trips[order[earlier]], trips[order[later]]) }
    }

    if not trips[index].sails() { continue }
    slot = trips[index].slot
    spec briefing = slot.launch - dock.briefing_minutes
    if not keeps_boat[index] {
      rested = ready_at.find_min_by(minute => minute) else panic("a fleet has a boat")

      // Otherwise there would be a party in every boat as this one is briefed, which is one too
      // many.
      prove ready_at[rested] <= briefing by {
        if ready_at[rested] > briefing {
          spec parties = last_turns.map(last => order[last]) + [index]
          prove parties.all_distinct(party => party)  // So none of them is counted twice.
          each_uses_a_boat(dock, plan_of(old trips), parties, briefing)
        }
      }

      trips[index].give_boat(rested + 1)
    }

    // Whether it kept its boat or was given one, that boat is ready in time.
    prove trips[index].boat <= dock.boats and ready_at[trips[index].boat - 1] <= briefing
    ready_at[trips[index].boat - 1] = dock.boat_is_ready(slot.back)
    spec last_turns = last_turns.with_item_at(trips[index].boat - 1, turn)
  }
}

// Renumbers the boats if the fleet has become too small for some trip's number. Parties that have
// been briefed keep theirs if they all can, and otherwise those that still have their boats do.
pub fn fit_to_fleet(edit trips: List<Trip>, dock: Dock, now: Int) {
  proved require fits(dock, plan_of(trips))
  proved require every trip in trips { not trip.sails() or dock.opens <= trip.slot.launch }
  proved require every index, trip in trips {
    every at, other in trips { at >= index or are_apart(dock, other, trip) }
  }

  claim have_own_boats(dock, trips) and plan_of(trips) == plan_of(old trips)
  claim trips.size == old trips.size and every index, was in old trips {
    trips[index].is_same_but_for_boat(was) and keeps_its_number(dock, was, trips[index], now)
  }

  claim trips == old trips or any trip in old trips { trip.sails() and trip.boat > dock.boats }

  stranded = trips.filter(trip => trip.sails() and trip.boat > dock.boats)
  if stranded.is_empty() { return }
  if not stranded.any(trip => trip.is_briefed(dock, now)) {
    return assign_boats(edit trips, dock, briefed(dock, trips, now))
  }

  // Number the day as if it hadn't begun. The parties that have boats now all have different ones,
  // so giving one its old number back never disturbs another that has had its own.
  before = copy trips
  assign_boats(edit trips, dock, List.filled(trips.size, false))
  for index, was in before {
    invariant have_own_boats(dock, trips) and trips.size == before.size

    if has_boat_now(dock, was, now) and was.boat <= dock.boats {
      swap_numbers(edit trips, trips[index].boat, was.boat)
    }
  }
}

// A party whose briefing has begun, and that still has its boat, keeps a number that's in the
// fleet.
pub spec fn keeps_its_number(dock: Dock, was: Trip, trip: Trip, now: Int) -> Bool {
  trip.boat == was.boat
    or was.boat > dock.boats
    or not (is_briefed(dock, was, now) and has_boat(dock, was.slot, now))
}

fn has_boat_now(dock: Dock, trip: Trip, now: Int) -> Bool {
  trip.is_briefed(dock, now) and now < dock.boat_is_ready(trip.slot.back)
}

fn swap_numbers(edit trips: List<Trip>, one: Boats, other: Boats) {
  claim trips.size == old trips.size and every index, was in old trips {
    trips[index].is_same_but_for_boat(was)
      and trips[index].boat
        == if was.boat == one { other } else if was.boat == other { one } else { was.boat }
  }

  for edit trip in trips {
    if trip.boat == one { trip.give_boat(other) } else if trip.boat == other { trip.give_boat(one) }
  }
}

// Nothing has changed but the boats of the trips that aren't in `keeps_boat`.
pub spec fn only_renumbered(before: [Trip], after: [Trip], keeps_boat: [Bool]) -> Bool {
  after.size == before.size == keeps_boat.size and every index, was in before {
    after[index].is_same_but_for_boat(was)
      and (after[index] == was or (was.sails() and not keeps_boat[index]))
  }
}

proof fn each_uses_a_boat(dock: Dock, plan: [Slot?], parties: [Int], minute: Int) {
  require parties.all_distinct(party => party)
  require every party in parties {
    0 <= party < plan.size and has_boat(dock, plan[party], minute)
  }

  decreases parties.size
  claim boats_used(dock, plan, minute) >= parties.size

  if parties.last() is some(party) {
    each_uses_a_boat(dock, plan.with_item_at(party, none), parties[..parties.size - 1], minute)
  }
}
