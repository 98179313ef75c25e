// A day's hours, fleet and dock.
import ./clock { Minute }

pub type Boats = Int where 1 <= it <= 200
pub type Berths = Int where 1 <= it <= 20
pub type JobMinutes = Int where 1 <= it <= 120

// A trip takes a berth for its briefing, which ends with the launch, and again for its landing.
// Its boat is then away for fuel and cleaning, which needs no berth.
pub data Dock {
  opens: Minute,  // the earliest launch
  dusk: Minute,
  boats: Boats,
  berths: Berths,
  briefing_minutes: JobMinutes,
  landing_minutes: JobMinutes,
  service_minutes: JobMinutes,
  recall_minutes: JobMinutes,  // how long a boat needs to reach the dock once it's called
} where briefing_minutes <= opens < dusk

// When a boat leaves the dock, and when it's due back there.
pub data Slot { launch: Minute, back: Minute } where launch < back

pub fn Slot.minutes(self) -> Int { @back - @launch }

pub fn Dock.briefing_starts(self, launch: Minute) -> Int { launch - @briefing_minutes }

pub fn Dock.landing_ends(self, back: Minute) -> Int { back + @landing_minutes }

// When a boat that's due back at `back` can be given to the next party.
pub fn Dock.boat_is_ready(self, back: Minute) -> Int { @landing_ends(back) + @service_minutes }
