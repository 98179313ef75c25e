// The manager's routes for closing and reopening the lake.
import error
import json { Json }
import time
import server/http { Request, Response }
import server/saved_state { Tx }
import server/verbs { Verbs }
import ./access { Manager }
import ./changes
import ./clock { ClockTime }
import ./day { Day, Refusal }
import ./day_routes { ClosureView }
import ./holds
import ./refusals
import ./state { database, State }
import ./trip_view { TripView }

pub fn add_routes(edit router: http.Router<Text>) {
  // A closure mustn't be refused for taking long, so it gets all the time that a change may.
  router.with(http.Options { cpu: 1s }, group => {
    group.write("POST /days/:date/closures", close)
    group.write("PUT /days/:date/closures/:number", reopen)
  })
}

// Without `from` the lake closes now, and without `until` it stays closed until further notice.
data NewClosure is Json { from: ClockTime = ClockTime { minute: 0 }, until: ClockTime? = none }

fn close(manager: Manager, request: Request, date: time.Date, new: NewClosure) -> Response {
  database.write(request, manager, (state, tx) => {
    replanned = rebuild(edit state, edit tx, date, (day, now) => {
      day.close(new.from.minute, new.until?.minute, now)
    })

    http.json_of(201, replanned)
  })
}

data Reopening is Json { until: ClockTime? = none }

fn reopen(
  manager: Manager,
  request: Request,
  date: time.Date,
  number: Int,
  reopening: Reopening,
) -> Response {
  database.write(request, manager, (state, tx) => {
    replanned = rebuild(edit state, edit tx, date, (day, now) => {
      if not (1 <= number <= day.lake.closures.size) { fail error.not_found() }
      day.reopen(number - 1, reopening.until?.minute, now)
    })

    http.json_of(200, replanned)
  })
}

// `changed` has the trips whose customers need to be told something new.
data Replanned is Json { closures: List<ClosureView>, changed: List<TripView> }

fn rebuild(
  edit state: State,
  edit tx: Tx,
  date: time.Date,
  change: fn(edit Day, Int) fails Refusal | error.Error,
) -> Replanned {
  access.confirm_manager(tx)
  tx.allow_when_full()  // A storm doesn't wait for a disk to be cleared.
  before = error.found(state.days.get(date))
  var day = copy before
  now = clock.minutes_into(date, tx.now)
  change(edit day, now) catch Refusal(e) { fail refusals.to_error(e) }
  state.days.put(date, day)
  state.forget_offers(before.open_offers(now))
  holds.schedule(edit state, date, day)

  changed = changes.changed_trips(state, date, before, day, now)
  Replanned { closures: day_routes.closures_of(day), changed }
}
