// The routes that set up a day and show its hours, free times and running order.
import error
import format
import json { Json }
import time
import server/http { Anyone, Request, Response }
import server/verbs { Verbs }
import ./access { Dockhand, Manager }
import ./changes
import ./clock { ClockTime }
import ./day { Day }
import ./dock { Berths, Boats, Dock, JobMinutes }
import ./holds
import ./refusals
import ./running_order { Job }
import ./state { database, State }
import ./trip { Length }
import ./trip_view { TripView }

pub fn add_routes(edit router: http.Router<Text>) {
  router.write("PUT /days/:date", set_up)
  router.read("GET /days/:date", show)
  router.read("GET /days/:date/launches", list_launches)
  router.read("GET /days/:date/running-order", show_running_order)
}

pub data Setup is Json {
  opens: ClockTime,
  dusk: ClockTime,
  boats: Boats,
  berths: Berths = 2,
  briefing_minutes: JobMinutes = 10,
  landing_minutes: JobMinutes = 5,
  service_minutes: JobMinutes = 15,
  recall_minutes: JobMinutes = 10,
}

fn Setup.to_dock(self) -> Dock {
  if @opens.minute >= @dusk.minute { fail error.bad_request("the dock has to open before dusk") }
  if @opens.minute < @briefing_minutes {
    fail error.bad_request("the first briefing can't begin before midnight")
  }

  Dock {
    opens: @opens.minute,
    dusk: @dusk.minute,
    boats: @boats,
    berths: @berths,
    briefing_minutes: @briefing_minutes,
    landing_minutes: @landing_minutes,
    service_minutes: @service_minutes,
    recall_minutes: @recall_minutes,
  }
}

pub data ClosureView { number: Int, from: ClockTime, until: ClockTime? }
pub ClosureView is Json { writes_null = true }

pub fn closures_of(day: Day) -> List<ClosureView> {
  var views = List<ClosureView>()
  for index, closure in day.lake.closures {
    until = closure.until.map(end => ClockTime(end))
    views.push(ClosureView { number: index + 1, from: ClockTime(closure.from), until })
  }

  views
}

pub data DayView is Json { date: time.Date, dock: Setup, closures: List<ClosureView> }

fn view(date: time.Date, day: Day) -> DayView {
  dock = Setup {
    opens: ClockTime(day.lake.dock.opens),
    dusk: ClockTime(day.lake.dock.dusk),
    boats: day.lake.dock.boats,
    berths: day.lake.dock.berths,
    briefing_minutes: day.lake.dock.briefing_minutes,
    landing_minutes: day.lake.dock.landing_minutes,
    service_minutes: day.lake.dock.service_minutes,
    recall_minutes: day.lake.dock.recall_minutes,
  }

  DayView { date, dock, closures: closures_of(day) }
}

// Only the manager sees `changed`, which has the trips on hold that a correction canceled.
data SetUpDay is Json { day: format.Flat<DayView>, changed: List<TripView> }

fn set_up(manager: Manager, request: Request, date: time.Date, setup: Setup) -> Response {
  dock = setup.to_dock()
  if clock.changes_between(date, dock.briefing_starts(dock.opens), dock.dusk) {
    fail error.bad_request("the clocks change during those hours")
  }

  database.write(request, manager, (state, tx) => {
    access.confirm_manager(tx)
    (before, now) = (state.days.get(date) else Day(dock), clock.minutes_into(date, tx.now))
    var day = copy before
    day.change_dock(dock, now) catch e { fail refusals.to_error(e) }
    state.days.put(date, day)
    holds.schedule(edit state, date, day)
    changed = changes.changed_trips(state, date, before, day, now)
    http.json_of(200, SetUpDay { day: format.Flat(view(date, day)), changed })
  })
}

fn show(_: Anyone, request: Request, date: time.Date) -> DayView {
  database.read(request, state => public_day(state, date))
}

// Anyone may see this, so privacy.stet has a proof about it.
pub fn public_day(state: State, date: time.Date) -> DayView {
  view(date, error.found(state.days.get(date)))
}

data Wanted is http.Query { minutes: Length }
pub data Launches is Json { launches: List<ClockTime> }

fn list_launches(_: Anyone, request: Request, date: time.Date, wanted: Wanted) -> Launches {
  now = clock.minutes_into(date, Clock.now())
  database.read(request, state => public_launches(state, date, wanted.minutes, now))
}

// Anyone may see these too.
pub fn public_launches(state: State, date: time.Date, minutes: Length, now: Int) -> Launches {
  free = error.found(state.days.get(date)).free_launches(minutes, now)
  Launches { launches: free.map(launch => ClockTime(launch)) }
}

data RunningOrder is Json { jobs: List<Job> }

fn show_running_order(_: Dockhand, request: Request, date: time.Date) -> RunningOrder {
  database.read(request, state => {
    RunningOrder { jobs: running_order.jobs_for(error.found(state.days.get(date))) }
  })
}
