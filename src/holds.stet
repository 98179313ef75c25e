// Cancels and credits a trip on hold once it can no longer go, even if the lake is never reopened.
import time
import server/http
import server/jobs
import server/saved_state { Tx }
import ./clock
import ./day { Day }
import ./state { database, State }

pub fn add_job(edit router: http.Router<Text>) {
  router.background(() => {
    jobs.when_due(database, state => state.hold_checks.times(it => it.due), expire)
  })
}

// Call this in each change that may put a trip on hold, or move dusk.
pub fn schedule(edit state: State, date: time.Date, day: Day) {
  match day.next_expiry() {
    some(minute) => state.hold_checks.put(date, clock.moment_of(date, minute))
    none => state.hold_checks.remove(date)
  }
}

fn expire(edit state: State, edit tx: Tx, date: time.Date) {
  var day = state.days.get(date) else panic("a day is never removed")
  day.expire_holds(clock.minutes_into(date, tx.now))
  state.days.put(date, day)
  schedule(edit state, date, day)
}
