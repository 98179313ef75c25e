// A day's hours, fleet and dock.
import ./clock { Minute }

pub type Boats = Int where 1 <= it <= 200
pub type Berths = Int where 1 <= it <= 20
pub type JobMinutes = Int where 1 <= it <= 120

// A trip takes a berth for its briefing, which ends with the launch, and again for its landing.
// Its boat is then away for fuel and cleaning, which needs no berth.
pub data Dock {
  opens: Minute,  // the earliest launch
  dusk: Minute,
  boats: Boats,
  berths: Berths,
  briefing_minutes: JobMinutes,
  landing_minutes: JobMinutes,
  service_minutes: JobMinutes,
  recall_minutes: JobMinutes,  // how long a boat needs to reach the dock once it's called
} where briefing_minutes <= opens < dusk
