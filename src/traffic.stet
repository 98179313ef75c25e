// Counts the boats and berths in use at each minute, to find where another trip fits.
import ./clock { Minute }
import ./dock { Dock, Slot }
import ./trip { Trip }

pub type Traffic {
  dock: Dock,
  boats_used: List<Int>,
  berths_used: List<Int>,
  // For how long a berth is free from each minute on, counting no further than the longest job. It
  // saves a search from reading a whole briefing or landing at each step.
  berth_free_for: List<Int>,
}

// Every slot that's passed to it has to be within the dock's hours.
pub fn Traffic.new(dock: Dock) -> Traffic {
  // Every boat is due back before dusk, so nothing ever uses the last of these minutes.
  unused = List.filled(dock.boat_is_ready(dock.dusk), 0)
  berth_free_for = List.filled(unused.size, longest_job(dock))
  Traffic { dock, boats_used: unused, berths_used: unused, berth_free_for }
}

fn longest_job(dock: Dock) -> Int { max(dock.briefing_minutes, dock.landing_minutes) }

pub fn Traffic.of_launched(dock: Dock, trips: [Trip], now: Int) -> Traffic {
  var traffic = Traffic(dock)
  for trip in trips {
    if trip.has_launched(now) { traffic.add(trip.slot) }
  }

  traffic
}

pub fn Traffic.add(edit self, slot: Slot) { @count(slot, 1) }

pub fn Traffic.remove(edit self, slot: Slot) { @count(slot, -1) }

fn Traffic.count(edit self, slot: Slot, change: Int) {
  briefing = @dock.briefing_starts(slot.launch)
  for minute in briefing..@dock.boat_is_ready(slot.back) { @boats_used[minute] += change }
  @count_berth(briefing, slot.launch, change)
  @count_berth(slot.back, @dock.landing_ends(slot.back), change)
}

fn Traffic.count_berth(edit self, from: Int, until: Int, change: Int) {
  for minute in from..until { @berths_used[minute] += change }

  longest = longest_job(@dock)
  var free_for = @berth_free_for[until]
  for minute in reverse max(from - longest, 0)..until {
    free_for = if @berths_used[minute] < @dock.berths { min(free_for + 1, longest) } else { 0 }
    @berth_free_for[minute] = free_for
  }
}

pub fn Traffic.can_brief(self, launch: Minute) -> Bool {
  @berth_free_for[@dock.briefing_starts(launch)] >= @dock.briefing_minutes
}

pub fn Traffic.can_land(self, back: Minute) -> Bool {
  @berth_free_for[back] >= @dock.landing_minutes
}

pub fn Traffic.has_berths_for(self, slot: Slot) -> Bool {
  @can_brief(slot.launch) and @can_land(slot.back)
}

pub fn Traffic.has_boat_for(self, slot: Slot) -> Bool {
  @boats_used[@dock.briefing_starts(slot.launch)..@dock.boat_is_ready(slot.back)].all(
    used => used < @dock.boats
  )
}

pub fn Traffic.has_room_for(self, slot: Slot) -> Bool {
  @has_berths_for(slot) and @has_boat_for(slot)
}

// Returns the first minute from `from` on when every boat is in use, or `until` if there's none
// before that.
pub fn Traffic.boats_run_out(self, from: Int, until: Int) -> Int {
  for minute in from..until {
    if @boats_used[minute] >= @dock.boats { return minute }
  }

  until
}
