// Counts the boats and berths in use at each minute, to find where another trip fits.
import ./capacity { end_of_work, has_berth, has_boat }
import ./clock { Minute }
import ./dock { Dock, Slot }
import ./trip { Trip }

pub type Traffic {
  pub readonly dock: Dock,
  boats_used: List<Int>,
  berths_used: List<Int>,
  // For how long a berth is free from each minute on, counting no further than the longest job. It
  // saves a search from reading a whole briefing or landing at each step.
  berth_free_for: List<Int>,
}
  claim @boats_used.size
    == @berths_used.size
    == @berth_free_for.size
    == @dock.boat_is_ready(@dock.dusk)
  claim every minute, free_for in @berth_free_for {
    is_free_for(@dock, @berths_used, minute, free_for)
  }

spec fn is_free_for(dock: Dock, berths_used: [Int], from: Int, minutes: Int) -> Bool {
  0 <= minutes <= longest_job(dock)
    and (every minute in from..from + minutes { used_at(berths_used, minute) < dock.berths })
    and (minutes == longest_job(dock) or used_at(berths_used, from + minutes) >= dock.berths)
}

spec fn used_at(used: [Int], minute: Int) -> Int { used.get(minute) else 0 }

pub spec fn Traffic.boats_at(self, minute: Int) -> Int { used_at(@boats_used, minute) }

pub spec fn Traffic.berths_at(self, minute: Int) -> Int { used_at(@berths_used, minute) }

pub spec fn Traffic.counts(self, plan: [Slot?]) -> Bool {
  every minute in 0..end_of_work {
    @boats_at(minute) == capacity.boats_used(@dock, plan, minute)
      and @berths_at(minute) == capacity.berths_used(@dock, plan, minute)
  }
}

// All of this plan could be added.
pub spec fn Traffic.has_room_for_all(self, plan: [Slot?]) -> Bool {
  every minute in 0..end_of_work {
    @boats_at(minute) + capacity.boats_used(@dock, plan, minute) <= @dock.boats
      and @berths_at(minute) + capacity.berths_used(@dock, plan, minute) <= @dock.berths
  }
}

// This is `before`, with `change` more parties in this slot.
pub spec fn Traffic.differs_by(self, before: Traffic, slot: Slot, change: Int) -> Bool {
  @dock == before.dock and every minute in 0..end_of_work {
    @boats_at(minute)
        == before.boats_at(minute) + (if has_boat(@dock, slot, minute) { change } else { 0 })
      and @berths_at(minute)
        == before.berths_at(minute) + (if has_berth(@dock, slot, minute) { change } else { 0 })
  }
}

pub spec fn Traffic.boat_is_free(self, from: Int, until: Int) -> Bool {
  every minute in from..until { @boats_at(minute) < @dock.boats }
}

pub spec fn Traffic.berth_is_free(self, from: Int, until: Int) -> Bool {
  every minute in from..until { @berths_at(minute) < @dock.berths }
}

pub spec fn Traffic.has_room(self, launch: Int, back: Int) -> Bool {
  @boat_is_free(
    launch - @dock.briefing_minutes,
    back + @dock.landing_minutes + @dock.service_minutes,
  )
    and @berth_is_free(launch - @dock.briefing_minutes, launch)
    and @berth_is_free(back, back + @dock.landing_minutes)
}

// Every slot that's passed to it has to be within the dock's hours.
pub fn Traffic.new(dock: Dock) -> Traffic {
  claim result.dock == dock and result.counts([])

  // Every boat is due back before dusk, so nothing ever uses the last of these minutes.
  unused = List.filled(dock.boat_is_ready(dock.dusk), 0)
  berth_free_for = List.filled(unused.size, longest_job(dock))
  Traffic { dock, boats_used: unused, berths_used: unused, berth_free_for }
}

fn longest_job(dock: Dock) -> Int { max(dock.briefing_minutes, dock.landing_minutes) }

pub fn Traffic.of_launched(dock: Dock, trips: [Trip], cutoff: Int) -> Traffic {
  claim result.dock == dock and result.counts(capacity.launched_in(trips, cutoff))

  var traffic = Traffic(dock)
  for trip in trips {
    if trip.launched_before(cutoff) { traffic.add(trip.slot) }
  }

  traffic
}

pub fn Traffic.add(edit self, slot: Slot) {
  claim @differs_by(old self, slot, 1)

  @count(slot, 1)
}

pub fn Traffic.remove(edit self, slot: Slot) {
  claim @differs_by(old self, slot, -1)

  @count(slot, -1)
}

fn Traffic.count(edit self, slot: Slot, change: Int) {
  claim @differs_by(old self, slot, change)

  briefing = @dock.briefing_starts(slot.launch)
  for minute in briefing..@dock.boat_is_ready(slot.back) { @boats_used[minute] += change }
  @count_berth(briefing, slot.launch, change)
  @count_berth(slot.back, @dock.landing_ends(slot.back), change)
}

fn Traffic.count_berth(edit self, from: Int, until: Int, change: Int) {
  proved require from < until
  claim @dock == old @dock and @boats_used == old @boats_used
  claim every minute in 0..end_of_work {
    @berths_at(minute)
      == (old self).berths_at(minute) + if from <= minute < until { change } else { 0 }
  }

  for minute in from..until { @berths_used[minute] += change }

  longest = longest_job(@dock)
  var free_for = @berth_free_for[until]
  for minute in reverse max(from - longest, 0)..until {
    invariant is_free_for(@dock, @berths_used, minute, free_for)

    // The minutes outside this loop's range can't see the change, since they count no further.
    invariant every other, minutes in @berth_free_for {
      from - longest <= other < minute or is_free_for(@dock, @berths_used, other, minutes)
    }

    free_for = if @berths_used[minute] < @dock.berths { min(free_for + 1, longest) } else { 0 }
    @berth_free_for[minute] = free_for
  }
}

pub fn Traffic.can_brief(self, launch: Minute) -> Bool {
  claim result == @berth_is_free(launch - @dock.briefing_minutes, launch)

  @berth_free_for[@dock.briefing_starts(launch)] >= @dock.briefing_minutes
}

pub fn Traffic.can_land(self, back: Minute) -> Bool {
  claim result == @berth_is_free(back, back + @dock.landing_minutes)

  @berth_free_for[back] >= @dock.landing_minutes
}

pub fn Traffic.has_berths_for(self, slot: Slot) -> Bool {
  @can_brief(slot.launch) and @can_land(slot.back)
}

pub fn Traffic.has_boat_for(self, slot: Slot) -> Bool {
  claim result == @boat_is_free(
    slot.launch - @dock.briefing_minutes,
    slot.back + @dock.landing_minutes + @dock.service_minutes,
  )

  @boats_used[@dock.briefing_starts(slot.launch)..@dock.boat_is_ready(slot.back)].all(
    used => used < @dock.boats
  )
}

pub fn Traffic.has_room_for(self, slot: Slot) -> Bool {
  claim result == @has_room(slot.launch, slot.back)

  @has_berths_for(slot) and @has_boat_for(slot)
}

pub fn Traffic.most_boats_used(self) -> Int {
  @boats_used.max() else panic("a day has some minutes")
}

// These two have a count for each minute, until the last boat has been cleaned.
pub fn Traffic.free_boats(self) -> List<Int> { @boats_used.map(used => @dock.boats - used) }

pub fn Traffic.free_berths(self) -> List<Int> { @berths_used.map(used => @dock.berths - used) }

// Returns the first minute from `from` on when every boat is in use, or `until` if there's none
// before that.
pub fn Traffic.boats_run_out(self, from: Int, until: Int) -> Int {
  claim min(from, until) <= result <= until and @boat_is_free(from, result)
  claim result == until or @boats_at(result) >= @dock.boats

  for minute in from..until {
    if @boats_used[minute] >= @dock.boats { return minute }
  }

  until
}
