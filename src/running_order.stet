// The dockhands' list of jobs for a day.
import json { Json }
import ./clock { ClockTime, minutes_per_day }
import ./day { Day }
import ./trip { Trip }

// Jobs at the same minute are listed in this order, which frees berths before it fills them.
pub type Task = recall | launch | fuel_and_clean | land | brief

pub data Job is Json { time: ClockTime, task: Task, boat: Int, customer: Text, trip: Text }

// A boat that lands late in the evening may be cleaned after midnight, so `minute` can wrap around.
fn job(minute: Int, task: Task, trip: Trip) -> (Int, Job) {
  time = ClockTime(minute.floor_mod(minutes_per_day))
  (
    minute,
    Job {
      time,
      task,
      boat: trip.boat,
      customer: trip.booking.customer.name,
      trip: trip.booking.id,
    },
  )
}

pub fn jobs_for(day: Day) -> List<Job> {
  var jobs = List<(Int, Job)>()
  for trip in day.trips {
    if not trip.sails() { continue }
    jobs.push(job(day.lake.dock.briefing_starts(trip.slot.launch), :brief, trip))
    jobs.push(job(trip.slot.launch, :launch, trip))
    if trip.status is :recalled {
      call_at = max(trip.slot.back - day.lake.dock.recall_minutes, trip.slot.launch + 1)
      jobs.push(job(call_at, :recall, trip))
    }

    jobs.push(job(trip.slot.back, :land, trip))
    jobs.push(job(day.lake.dock.landing_ends(trip.slot.back), :fuel_and_clean, trip))
  }

  jobs.sort_by(((minute, listed)) => (minute, Int(listed.task), listed.boat))
  jobs.map(((_, listed)) => listed)
}
