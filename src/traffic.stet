// Counts the boats and berths in use at each minute, to find where another trip fits.
import ./clock { Minute }
import ./dock { Dock, Slot }
import ./trip { Trip }

pub type Traffic { dock: Dock, boats_used: List<Int>, berths_used: List<Int> }

// Every slot that's passed to it has to be within the dock's hours.
pub fn Traffic.new(dock: Dock) -> Traffic {
  unused = List.filled(dock.boat_is_ready(dock.dusk), 0)
  Traffic { dock, boats_used: unused, berths_used: unused }
}

pub fn Traffic.of_launched(dock: Dock, trips: [Trip], now: Int) -> Traffic {
  var traffic = Traffic(dock)
  for trip in trips {
    if trip.has_launched(now) { traffic.add(trip.slot) }
  }

  traffic
}

pub fn Traffic.add(edit self, slot: Slot) { @count(slot, 1) }

pub fn Traffic.remove(edit self, slot: Slot) { @count(slot, -1) }

fn Traffic.count(edit self, slot: Slot, change: Int) {
  briefing = @dock.briefing_starts(slot.launch)
  for minute in briefing..@dock.boat_is_ready(slot.back) { @boats_used[minute] += change }
  for minute in briefing..slot.launch { @berths_used[minute] += change }
  for minute in slot.back..@dock.landing_ends(slot.back) { @berths_used[minute] += change }
}

pub fn Traffic.can_brief(self, launch: Minute) -> Bool {
  @berths_used[@dock.briefing_starts(launch)..launch].all(used => used < @dock.berths)
}

pub fn Traffic.can_land(self, back: Minute) -> Bool {
  @berths_used[back..@dock.landing_ends(back)].all(used => used < @dock.berths)
}

pub fn Traffic.has_berths_for(self, slot: Slot) -> Bool {
  @can_brief(slot.launch) and @can_land(slot.back)
}

pub fn Traffic.has_boat_for(self, slot: Slot) -> Bool {
  @boats_used[@dock.briefing_starts(slot.launch)..@dock.boat_is_ready(slot.back)].all(
    used => used < @dock.boats
  )
}

pub fn Traffic.has_room_for(self, slot: Slot) -> Bool {
  @has_berths_for(slot) and @has_boat_for(slot)
}

// Returns the first minute from `from` on when every boat is in use, or `until` if there's none
// before that.
pub fn Traffic.boats_run_out(self, from: Int, until: Int) -> Int {
  for minute in from..until {
    if @boats_used[minute] >= @dock.boats { return minute }
  }

  until
}
