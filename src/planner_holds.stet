// Keeps the trips that the storm hit from crowding out a trip on hold that it missed.
//
// Such a hold starts in its promised slot if it can, and then never loses its place. If that slot
// is taken or past dusk, the hold is planned like any other trip, and a hit trip can cost it its
// place in two ways. Each has its own remedy:
//
// 1. The hit trip is in the time that the hold needs. `take_places_from_hit_trips` takes it out.
// 2. A third trip is in that time, because it gave way to the hit trip. Taking the hit trip out
//    doesn't move it back, so the day is planned again from a `head_start` for the missed trips.
//
// The second can't replace the first. The head start is only a heuristic's plan, so it may have no
// place for a hold that would fit the first plan once a hit trip was out of the way.
part of planner

// Plans all of the `waiting` trips, some of which have no place yet.
fn arrange_with_holds_first(start: Draft, waiting: [Size]) -> Draft {
  proved require every index, entry in start.entries {
    waiting.has(index) == entry.trip.is_waiting(start.cutoff)
  }

  claim result.spares_missed_trips(start)
  claim every index in 0..result.entries.size { result.has_best_slot(index) }

  planned = take_places_from_hit_trips(arrange(start, waiting))
  crowded_out = waiting.filter(index => is_crowded_out(planned, index))
  ahead = head_start(start, waiting, crowded_out) else return planned
  take_places_from_hit_trips(arrange(ahead, waiting))
}

// Returns whether a trip on hold has no place, though the storm missed it and it can still be
// briefed for its promised slot. That counts even if the slot now runs past dusk.
fn is_crowded_out(draft: Draft, index: Size) -> Bool {
  entry = draft.entries[index]
  entry.slot is none
    and entry.trip.status is :on_hold
    and draft.promise_to(index) is :usable | :outside_hours
}

// Gives each hold that's crowded out a place that hit trips have, if there is one. Those then get
// what's left. This ends, since each round but the last finds a place for another hold.
fn take_places_from_hit_trips(planned: Draft) -> Draft {
  proved require every index in 0..planned.entries.size { planned.has_best_slot(index) }
  claim result.spares_missed_trips(planned)
  claim every index in 0..result.entries.size { result.has_best_slot(index) }

  var best = copy planned
  loop {
    var next = best.without_hit_trips()
    bare = next.slots()
    for index, entry in best.entries {
      if not is_crowded_out(best, index) { continue }
      next.place(index, entry.trip.booking.terms.min_minutes)

      // The dock may be full when its shortest trips would land.
      if next.entries[index].slot is none { next.place(index, entry.trip.provided) }
    }

    if next.slots() == bare { return best }
    for index, entry in best.entries {
      if entry.slot is some(slot) { next.try_slot(index, slot) }
    }

    next.use_up_gaps(next.waiting())
    best = next
  }
}

// Plans only the trips that the storm missed. They can later give way to those that it hit, but
// can't lose their places. Returns none if that helps none of the holds that are `crowded_out`.
fn head_start(start: Draft, waiting: [Size], crowded_out: [Size]) -> Draft? {
  claim if result is some(ahead) { ahead.builds_on(start) }

  missed = waiting.filter(index => start.promise_to(index) is not :hit)
  if crowded_out.is_empty() or missed == waiting { return none }
  ahead = arrange(start, missed)
  if crowded_out.all(index => ahead.entries[index].slot is none) { return none }
  ahead
}
