// A plan in the making. It only ever holds slots that the lake and the customers accept, and
// that the dock has room for, so the planner can try whatever it likes.
import ./capacity { fits, fits_during, has_room, launched_in, part_uses_less, plan_of }
import ./dock { Slot }
import ./lake { Lake, OpenWater, Promise }
import ./reasons {
  has_claim_to_its_time, has_no_better, has_no_place, is_allowed, is_fair_move, is_untouched,
  usable_plan, untouched_plan,
}
import ./slot_search { last_slot, longest_slot }
import ./traffic { Traffic }
import ./trip { Trip }

// `slot` is where a trip that hasn't left would go, or none if it has no place yet.
pub data Entry { trip: Trip, slot: Slot? = none }

pub fn Entry.minutes(self) -> Int { @slot?.minutes() else 0 }

// The percentage of what was paid for. It's only 0 for a trip without a place.
pub fn Entry.share(self) -> Int { (@minutes() * 100).ceil_div(@trip.booking.terms.minutes) }

pub type Draft {
  pub readonly water: OpenWater,
  pub readonly cutoff: Int,
  now: Int,  // It's used only to tell whose briefing has begun.
  traffic: Traffic,
  pub readonly entries: List<Entry>,  // one for each of the day's trips, in the same order
}
  claim every entry in @entries { is_sound(@water.lake, entry, @cutoff) }
  claim @traffic.dock == @water.lake.dock and @traffic.counts(drafted(@entries, @cutoff))
  claim fits(@water.lake.dock, drafted(@entries, @cutoff))
  claim every method { @builds_on(old self) }

// It's a draft of the same day as `earlier`, and no trip that had a place there is without one.
pub spec fn Draft.builds_on(self, earlier: Draft) -> Bool {
  @water.lake == earlier.water.lake
    and @cutoff == earlier.cutoff
    and @entries.size == earlier.entries.size
    and every index, was in earlier.entries {
      @entries[index].trip == was.trip and (was.slot is none or @entries[index].slot is not none)
    }
}

// The same, except that a trip may have lost its place if a closure touches its promised time.
pub spec fn Draft.spares_missed_trips(self, earlier: Draft) -> Bool {
  @water.lake == earlier.water.lake
    and @cutoff == earlier.cutoff
    and @entries.size == earlier.entries.size
    and every index, was in earlier.entries {
      @entries[index].trip == was.trip
        and (was.slot is none
          or @entries[index].slot is not none
          or @water.lake.is_closed_during(was.trip.slot))
    }
}

pub spec fn drafted(entries: [Entry], cutoff: Int) -> [Slot?] {
  entries.map(entry => if entry.trip.launched_before(cutoff) {
    some(entry.trip.slot)
  } else {
    entry.slot
  })
}

spec fn is_sound(lake: Lake, entry: Entry, cutoff: Int) -> Bool {
  (entry.trip.is_waiting(cutoff) or lake.suits(entry.trip))
    and if entry.slot is some(slot) {
      entry.trip.is_waiting(cutoff) and is_allowed(lake, entry.trip, slot, cutoff)
    } else {
      true
    }
}

// A waiting trip keeps its slot, unless the lake is closed then or the recalls have overfilled it.
pub spec fn keeps_usable_slot(lake: Lake, trips: [Trip], entry: Entry, cutoff: Int) -> Bool {
  entry.slot is not none
    or entry.trip.launched_before(cutoff)
    or not is_untouched(lake, entry.trip)
    or not fits_during(lake.dock, untouched_plan(lake, trips, cutoff), entry.trip.slot)
}

pub spec fn keeps_held_slot(lake: Lake, trips: [Trip], entry: Entry, cutoff: Int) -> Bool {
  entry.slot is not none or not has_claim_to_its_time(lake, trips, entry.trip, cutoff)
}

// Starts with each waiting trip in the slot that it was promised, if that's still usable. If a
// recall leaves too few berths, the parties that are being briefed keep theirs first. Trips on hold
// come last, since another trip may have been given their time.
pub fn Draft.new(lake: Lake, trips: [Trip], cutoff: Int, now: Int) -> Draft {
  proved require every trip in trips {
    if trip.launched_before(cutoff) { lake.suits(trip) }
  }

  proved require fits(lake.dock, launched_in(trips, cutoff))
  claim result.water.lake == lake and result.cutoff == cutoff and result.entries.size == trips.size
  claim every index, trip in trips {
    result.entries[index].trip == trip
      and (result.entries[index].slot is none or result.has_best_slot(index))
      and keeps_usable_slot(lake, trips, result.entries[index], cutoff)
      and keeps_held_slot(lake, trips, result.entries[index], cutoff)
  }

  var traffic = Traffic.of_launched(lake.dock, trips, cutoff)
  var entries = trips.map(trip => Entry { trip })
  prove drafted(entries, cutoff) == launched_in(trips, cutoff)
  var order = List.filled_by(trips.size, index => index)
  order.sort_by(index => not trips[index].is_briefed(lake.dock, now))
  prove every index in 0..trips.size { order.has(index) }
  for turn, index in order {
    invariant entries.size == trips.size and every at, entry in entries {
      entry.trip == trips[at]
        and is_sound(lake, entry, cutoff)
        and (entry.slot is none
          or (entry.slot == entry.trip.slot and is_untouched(lake, entry.trip)))
    }

    invariant every done in 0..turn { keeps_usable_slot(lake, trips, entries[order[done]], cutoff) }
    invariant every later in turn..order.size { entries[order[later]].slot is none }
    invariant traffic.dock == lake.dock and traffic.counts(drafted(entries, cutoff))
    invariant fits(lake.dock, drafted(entries, cutoff))

    proof part_uses_less(
      lake.dock,
      drafted(entries, cutoff).with_item_at(index, untouched_plan(lake, trips, cutoff)[index]),
      untouched_plan(lake, trips, cutoff),
    )
    trip = trips[index]
    keeps_slot = trip.is_waiting(cutoff)
      and trip.sails()
      and lake.is_open_for(trip.slot)
      and traffic.has_room_for(trip.slot)
    prove keeps_slot
      or not is_untouched(lake, trip)
      or trip.launched_before(cutoff)
      or not has_room(lake.dock, drafted(entries, cutoff), trip.slot)
    prove keeps_slot or keeps_usable_slot(lake, trips, entries[index], cutoff)
    if not keeps_slot { continue }
    traffic.add(trip.slot)
    entries[index].slot = trip.slot
  }

  spec confirmed = entries
  var draft = Draft { water: OpenWater(lake), cutoff, now, traffic, entries }
  for index, trip in trips {
    invariant draft.water.lake == lake
      and draft.cutoff == cutoff
      and draft.entries.size == trips.size
    invariant every at, entry in draft.entries {
      entry.trip == trips[at]
        and (entry.slot is none or entry.slot == entry.trip.slot)
        and (confirmed[at].slot is none or entry.slot is not none)
        and (at >= index or keeps_held_slot(lake, trips, entry, cutoff))
    }

    proof part_uses_less(
      lake.dock,
      drafted(draft.entries, cutoff).with_item_at(index, usable_plan(lake, trips, cutoff)[index]),
      usable_plan(lake, trips, cutoff),
    )
    if trip.status is :on_hold { draft.try_slot(index, trip.slot) }
  }

  draft
}

// Gives a trip that has no place this very slot, if it could take it and there's room.
pub fn Draft.try_slot(edit self, index: Size, slot: Slot) {
  spec was = (old @entries)[index]
  spec is_free = was.slot is none
    and was.trip.is_waiting(old @cutoff)
    and is_allowed(old @water.lake, was.trip, slot, old @cutoff)
    and has_room(old @water.lake.dock, drafted(old @entries, old @cutoff), slot)
  claim @entries
    == if is_free {
      (old @entries).with_item_at(index, Entry { trip: was.trip, slot })
    } else {
      old @entries
    }

  trip = @entries[index].trip
  is_usable = @entries[index].slot is none
    and trip.is_waiting(@cutoff)
    and trip.accepts(slot)
    and trip.can_be_briefed(@water.lake.dock, slot.launch, @cutoff)
    and @water.lake.is_open_for(slot)
    and @traffic.has_room_for(slot)
  if not is_usable { return }
  @traffic.add(slot)
  @entries[index].slot = slot
}

pub fn Draft.trips(self) -> List<Trip> { @entries.map(entry => entry.trip) }

pub fn Draft.slots(self) -> List<Slot?> { @entries.map(entry => entry.slot) }

// Lists the trips that haven't left and aren't canceled.
pub fn Draft.waiting(self) -> List<Size> {
  claim every index, entry in @entries { result.has(index) == entry.trip.is_waiting(@cutoff) }

  List
    .filled_by(@entries.size, index => Size(index))
    .filter(index => @entries[index].trip.is_waiting(@cutoff))
}

pub fn Draft.is_briefed(self, index: Size) -> Bool {
  @entries[index].trip.is_briefed(@water.lake.dock, @now)
}

pub fn Draft.has_usable_promise(self, index: Size) -> Bool {
  @water.lake.has_usable_promise(@entries[index].trip, @cutoff)
}

pub fn Draft.promise_to(self, index: Size) -> Promise {
  @water.lake.promise_to(@entries[index].trip, @cutoff)
}

// Returns this draft without the places of the trips that the storm hit.
pub fn Draft.without_hit_trips(self) -> Draft {
  claim result.spares_missed_trips(self)

  var traffic = copy @traffic, entries = copy @entries
  for index, entry in @entries {
    invariant entries.size == @entries.size and every at, was in @entries {
      entries[at] == was
        or (at < index
          and entries[at] == Entry { trip: was.trip }
          and @water.lake.is_closed_during(was.trip.slot))
    }

    invariant traffic.dock == @water.lake.dock and traffic.counts(drafted(entries, @cutoff))
    invariant fits(@water.lake.dock, drafted(entries, @cutoff))

    slot = entry.slot else continue
    if not @water.lake.is_closed_during(entry.trip.slot) { continue }
    traffic.remove(slot)
    entries[index].slot = none
  }

  Draft { water: @water, cutoff: @cutoff, now: @now, traffic, entries }
}

// Returns this draft with the boats on the water as they are in `trips`, and with the trips in
// `restored` in the slots that they were promised. It's none if that wouldn't fit.
pub fn Draft.with_slots_restored(self, trips: [Trip], restored: [Size]) -> Draft? {
  proved require trips.size == @entries.size and every index, trip in trips {
    if trip.launched_before(@cutoff) {
      @water.lake.suits(trip) and @entries[index].trip.launched_before(@cutoff)
    } else {
      trip == @entries[index].trip
    }
  }

  claim if result is some(next) {
    next.water.lake == @water.lake
      and next.cutoff == @cutoff
      and next.entries.size == trips.size
      and every index, entry in next.entries {
        stays_or_goes_back(@entries[index], entry, trips[index])
      }
  }

  var traffic = Traffic(@water.lake.dock), entries = List<Entry>()
  for index, trip in trips {
    invariant entries.size == index and every at, entry in entries {
      stays_or_goes_back(@entries[at], entry, trips[at]) and is_sound(@water.lake, entry, @cutoff)
    }

    is_restored = restored.has(index) and @has_usable_promise(index)
    slot = if is_restored { some(trip.slot) } else { @entries[index].slot }
    if (if trip.launched_before(@cutoff) { some(trip.slot) } else { slot }) is some(used) {
      if not traffic.has_room_for(used) { return none }
      traffic.add(used)
    }

    entries.push(Entry { trip, slot })
  }

  Draft { water: @water, cutoff: @cutoff, now: @now, traffic, entries }
}

pub spec fn stays_or_goes_back(was: Entry, entry: Entry, trip: Trip) -> Bool {
  entry.trip == trip and (entry.slot == was.slot or entry.slot == trip.slot)
}

// Gives a waiting trip the longest slot of up to `wanted` minutes, and the earliest of those. If
// there's none, it stays as it is.
pub fn Draft.place(edit self, index: Size, wanted: Int) {
  require @entries[index].trip.is_waiting(@cutoff)
  claim @entries == (old @entries).with_item_at(index, @entries[index])
  claim if wanted >= @entries[index].trip.provided { @has_best_slot(index) }

  current = @entries[index].slot
  if current is some(slot) { @traffic.remove(slot) }
  chosen = longest_slot(@water, @traffic, @entries[index].trip, wanted, @cutoff) else current
  if chosen is some(slot) { @traffic.add(slot) }
  @entries[index].slot = chosen
}

// Offers each of these waiting trips the best slot that's free, and returns whether any moved. One
// that did may have made room for another that has had its turn.
pub fn Draft.offer_gaps(edit self, order: [Size]) -> Bool {
  claim result or every index in order { index < @entries.size and @has_best_slot(index) }

  var has_moved = false
  for turn, index in order {
    invariant has_moved
      or every done in order[..turn] { done < @entries.size and @has_best_slot(done) }

    before = @entries[index].slot
    @place(index, @entries[index].trip.provided)
    if @entries[index].slot != before { has_moved = true }
  }

  has_moved
}

// Offers the gaps to these waiting trips, the worst off first, until nobody moves. That has to
// come, since each move gives a trip a better slot than it had.
pub fn Draft.use_up_gaps(edit self, waiting: [Size]) {
  claim every index in waiting { index < @entries.size and @has_best_slot(index) }

  order = waiting.sorted_by(index => @entries[index].share())
  loop {
    if not @offer_gaps(order) { return }
  }
}

pub spec fn Draft.has_best_slot(self, index: Int) -> Bool {
  require 0 <= index < @entries.size

  Entry { trip, slot } = @entries[index]
  not trip.is_waiting(@cutoff) or match slot {
    some(own) => has_no_better(@water.lake, trip, own, drafted(@entries, @cutoff), @cutoff)
    none => has_no_place(@water.lake, trip, drafted(@entries, @cutoff), @cutoff)
  }
}

// Moves a trip that has a slot to the latest one of this length, to leave room for others.
pub fn Draft.give_way(edit self, index: Size, minutes: Int) {
  current = @entries[index].slot else return
  @traffic.remove(current)
  chosen = last_slot(@water, @traffic, @entries[index].trip, minutes, @cutoff) else current
  @traffic.add(chosen)
  @entries[index].slot = chosen
}

// Returns the trips as this draft has them. One without a place is put on hold while the lake may
// yet reopen in time for it, and is otherwise canceled.
pub fn Draft.to_trips(self) -> List<Trip> {
  proved require every index in 0..@entries.size { @has_best_slot(index) }
  claim result.size == @entries.size
  claim every trip in result { @water.lake.suits(trip) }
  claim plan_of(result) == drafted(@entries, @cutoff)
  claim every index, entry in @entries {
    result[index].follows(entry.trip) and result[index].boat == entry.trip.boat
  }

  claim every index, entry in @entries {
    if entry.trip.launched_before(@cutoff) {
      result[index] == entry.trip
    } else {
      is_fair_move(@water.lake, entry.trip, result[index], drafted(@entries, @cutoff), @cutoff)
        and result[index].sails() == (entry.slot is not none)
    }
  }

  @entries.map(entry => {
    var trip = copy entry.trip
    if entry.slot is some(slot) {
      trip.move_to(slot)
    } else if trip.is_waiting(@cutoff) {
      can_wait = @water.lake.awaits_reopening() and @cutoff < trip.expires(@water.lake.dock)
      if can_wait { trip.hold() } else { trip.lose_to_storm() }
    }

    trip
  })
}
