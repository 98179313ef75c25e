// The dockhands' list of jobs for a day.
import json { Json }
import ./clock { ClockTime, minutes_per_day }
import ./day { Day }
import ./dock { Dock, Slot }
import ./trip { Booking, Trip }

// Jobs at the same minute are listed in this order, which frees berths before it fills them.
pub type Task = recall | launch | fuel_and_clean | land | brief

pub data Job is Json { time: ClockTime, task: Task, boat: Int, customer: Text, trip: Text }

// A job, and its minute from the day's midnight. A boat that lands late in the evening may be
// cleaned after the next one, where the job's own `time` wraps around.
data Timed { minute: Int, job: Job }

fn timed(minute: Int, task: Task, trip: Trip) -> Timed {
  time = ClockTime(minute.floor_mod(minutes_per_day))
  customer = trip.booking.customer.name
  Timed { minute, job: Job { time, task, boat: trip.boat, customer, trip: trip.booking.id } }
}

pub fn jobs_for(day: Day) -> List<Job> {
  claim result == timed_jobs(day).map(listed => listed.job)

  // **Nobody is sent out into a closure,** or before opening, or after dusk.
  claim every job in result {
    if job.task is :launch {
      day.lake.dock.opens <= job.time.minute < day.lake.dock.dusk
        and every closure in day.lake.closures {
          job.time.minute < closure.from
            or (closure.until is some(until) and until <= job.time.minute)
        }
    }
  }

  timed_jobs(day).map(listed => listed.job)
}

fn timed_jobs(day: Day) -> List<Timed> {
  // **The running order is the plan.** Each of its jobs is listed once, and nothing else is.
  claim is_permutation(result, day.trips.flat_map(trip => jobs_owed(day.lake.dock, trip)))
  claim every later in 0..result.size {
    every earlier in 0..later { result[earlier].minute <= result[later].minute }
  }

  dock = day.lake.dock
  var jobs = List<Timed>()
  for index, trip in day.trips {
    invariant jobs == day.trips[..index].flat_map(trip => jobs_owed(day.lake.dock, trip))

    if not trip.sails() { continue }
    jobs.push(timed(dock.briefing_starts(trip.slot.launch), :brief, trip))
    jobs.push(timed(trip.slot.launch, :launch, trip))
    if trip.status is :recalled {
      call_at = max(trip.slot.back - dock.recall_minutes, trip.slot.launch + 1)
      jobs.push(timed(call_at, :recall, trip))
    }

    jobs.push(timed(trip.slot.back, :land, trip))
    jobs.push(timed(dock.landing_ends(trip.slot.back), :fuel_and_clean, trip))
  }

  jobs.sort_by(listed => (listed.minute, Int(listed.job.task), listed.job.boat))
  jobs
}

// What the plan asks of the dockhands for one trip, with none of the arithmetic above.
spec fn jobs_owed(dock: Dock, trip: Trip) -> [Timed] {
  Slot { launch, back } = trip.slot
  going_out = [owed(trip, :brief, launch - dock.briefing_minutes), owed(trip, :launch, launch)]
  coming_in = [owed(trip, :land, back), owed(trip, :fuel_and_clean, back + dock.landing_minutes)]
  match trip.status {
    :confirmed => going_out + coming_in
    :recalled =>
      going_out + [owed(trip, :recall, max(back - dock.recall_minutes, launch + 1))] + coming_in
    :on_hold | :canceled => []
  }
}

spec fn owed(trip: Trip, task: Task, minute: Int) -> Timed {
  require -minutes_per_day < minute < 2 * minutes_per_day

  Booking { id, customer, .. } = trip.booking
  time = ClockTime { minute: minute.floor_mod(minutes_per_day) }
  Timed { minute, job: Job { time, task, boat: trip.boat, customer: customer.name, trip: id } }
}
