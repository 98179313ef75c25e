// When the lake may be used: after opening, before dusk and outside every closure.
import ./clock { Minute, minutes_per_day }
import ./dock { Dock, Slot }
import ./trip { Trip }

// The lake is closed from `from` up to, but not including, `until`. That's none while nobody knows
// when it will reopen.
pub data Closure { from: Minute, until: Minute? } where from <= (until else minutes_per_day)

pub fn Closure.ends(self) -> Int { @until else minutes_per_day }

// Returns whether it includes any minute from `start` up to, but not including, `end`.
pub fn Closure.overlaps(self, start: Int, end: Int) -> Bool {
  claim result == any minute in start..end { @from <= minute < (@until else minutes_per_day) }

  max(@from, start) < min(@ends(), end)
}

pub data Lake { dock: Dock, closures: List<Closure> = [] }

pub fn Lake.is_open_for(self, slot: Slot) -> Bool {
  @is_within_hours(slot) and not @is_closed_during(slot)
}

fn Lake.is_within_hours(self, slot: Slot) -> Bool {
  @dock.opens <= slot.launch and slot.back < @dock.dusk
}

// What a storm leaves of the slot that a waiting trip was promised. The storm *hit* the trip if a
// closure touches that slot. In the other three cases, it *missed* the trip.
pub type Promise =
  | hit
  | too_late_to_brief  // The trip was on hold when its briefing should have begun.
  | outside_hours      // Dusk was corrected while the trip was on hold.
  | usable             // It could go as promised, given a boat and berths.

pub fn Lake.promise_to(self, trip: Trip, cutoff: Int) -> Promise {
  if @is_closed_during(trip.slot) { return :hit }
  if not trip.can_be_briefed(@dock, trip.slot.launch, cutoff) { return :too_late_to_brief }
  if @is_within_hours(trip.slot) { :usable } else { :outside_hours }
}

pub fn Lake.has_usable_promise(self, trip: Trip, cutoff: Int) -> Bool {
  trip.is_waiting(cutoff) and @promise_to(trip, cutoff) is :usable
}

pub fn Lake.is_closed_during(self, slot: Slot) -> Bool {
  @closures.any(closure => closure.overlaps(slot.launch, slot.back))
}

// Returns when a closure would first catch a boat that's out for this slot.
pub fn Lake.closes_during(self, slot: Slot) -> Minute? {
  claim (result is none)
    == every closure in @closures { not closure.overlaps(slot.launch, slot.back) }
  claim if result is some(closes) {
    (any closure in @closures {
      closure.from == closes and closure.overlaps(slot.launch, slot.back)
    })
      and every closure in @closures {
        closes <= closure.from or not closure.overlaps(slot.launch, slot.back)
      }
  }

  @closures
    .filter(closure => closure.overlaps(slot.launch, slot.back))
    .map(closure => closure.from)
    .min()
}

pub fn Lake.closes_sooner_than(self, earlier: Lake, slot: Slot) -> Bool {
  (@closes_during(slot) else slot.back) < (earlier.closes_during(slot) else slot.back)
}

// Returns when each closure begins, unless it has been called off.
pub fn Lake.closure_starts(self) -> List<Minute> {
  @closures.filter(closure => closure.from < closure.ends()).map(closure => closure.from)
}

pub fn Lake.awaits_reopening(self) -> Bool { @closures.any(closure => closure.until is none) }

// A lake with a table of how long a boat may stay out, so that a search needn't look through the
// closures at every step.
pub type OpenWater { pub readonly lake: Lake, last_backs: List<Int> }
  claim @last_backs.size == minutes_per_day
  claim every launch, last in @last_backs { @lake.is_last_back(launch, last) }

pub fn OpenWater.new(lake: Lake) -> OpenWater {
  claim result.lake == lake

  OpenWater { lake, last_backs: List.filled_by(minutes_per_day, launch => lake.last_back(launch)) }
}

pub fn OpenWater.last_back(self, launch: Minute) -> Int {
  claim @lake.is_last_back(launch, result)

  @last_backs[launch]
}

// Returns the latest that a boat launched at this time may be due back. That's no later than the
// launch if it may not launch then at all.
fn Lake.last_back(self, launch: Int) -> Int {
  claim @is_last_back(launch, result)

  var last: Int = if launch < @dock.opens { launch } else { @dock.dusk - 1 }
  for closure in @closures {
    if closure.overlaps(launch, last) { last = closure.from }
  }

  last
}

pub spec fn Lake.is_last_back(self, launch: Int, last: Int) -> Bool {
  @is_clear(launch, last) and not @is_clear(launch, max(last, launch) + 1)
}

// A boat may be out from `launch` until `back`, or else that's no time at all.
pub spec fn Lake.is_clear(self, launch: Int, back: Int) -> Bool {
  back <= launch
    or (@dock.opens <= launch
      and back < @dock.dusk
      and every closure in @closures { not closure.overlaps(launch, back) })
}

// The rules that a day's trips follow, in the claims' own words.
pub spec fn Lake.suits(self, trip: Trip) -> Bool {
  @allows_launch(trip)
    and if trip.status is :confirmed | :recalled {
      every closure in @closures {
        trip.provided == 0
          or closure.until == closure.from
          or trip.slot.launch + trip.provided <= closure.from
          or (closure.until is some(until) and until <= trip.slot.launch)
      }
    } else {
      true
    }
}

pub spec fn Lake.allows_launch(self, trip: Trip) -> Bool {
  if trip.status is :confirmed | :recalled {
    @dock.opens <= trip.slot.launch and trip.slot.back < @dock.dusk and every closure in @closures {
      trip.slot.launch < closure.from
        or (closure.until is some(until) and until <= trip.slot.launch)
    }
  } else {
    true
  }
}
