// The routes for a customer's own trips and rain checks. What they show comes from replies.stet,
// which the proof in privacy.stet covers, so put any new logic there.
import error
import json { Json }
import time
import server/http { Created, Request, Response, SignedIn }
import server/verbs { Verbs }
import ./clock { ClockTime, LakeTime, Minute }
import ./refusals
import ./replies { RainChecks, Trips, own_trip }
import ./state { database, DatedTrip }
import ./trip { Booking, Customer, Length, Terms }
import ./trip_view { TripView }

pub fn add_routes(edit router: http.Router<Text>) {
  router.write("POST /days/:date/trips", book)
  router.read("GET /trips", list)
  router.read("GET /trips/:id", show)
  router.write("POST /trips/:id/cancel", cancel)
  router.read("GET /rain-checks", list_rain_checks)
}

// A customer who doesn't say otherwise accepts neither a delay nor a shorter trip.
data NewTrip is Json {
  launch: ClockTime,
  minutes: Length,
  max_delay: Minute = 0,
  min_minutes: Length? = none,
  use_credit: Minute = 0,
}

fn NewTrip.terms(self) -> Terms {
  min_minutes = @min_minutes else @minutes
  if min_minutes > @minutes {
    fail error.bad_request("min_minutes can't be more than minutes")
  }

  Terms { launch: @launch.minute, minutes: @minutes, max_delay: @max_delay, min_minutes }
}

fn book(caller: SignedIn<Text>, request: Request, date: time.Date, new: NewTrip) -> Response {
  terms = new.terms()
  if new.use_credit > new.minutes {
    fail error.bad_request("use_credit can't be more than minutes")
  }

  database.write(request, caller, (state, tx) => {
    if not state.days.has(date) { fail error.not_found() }
    if new.use_credit > state.credit_of(tx.user_id) { fail refusals.to_error(:not_enough_credit) }

    member = tx.members.get(tx.user_id) else panic("a signed-in caller is a member")
    id = tx.new_id()
    customer = Customer { id: tx.user_id, name: member.name }
    booking = Booking { id, customer, terms, credit_used: new.use_credit }
    state.book(date, booking, clock.minutes_into(date, tx.now)) catch e {
      fail refusals.to_error(e)
    }

    Created(replies.one_trip(state, tx.user_id, id, LakeTime(tx.now))).respond()
  })
}

fn list(caller: SignedIn<Text>, request: Request) -> Trips {
  now = LakeTime(Clock.now())
  database.read(request, state => replies.trips(state, caller.id, now))
}

fn show(caller: SignedIn<Text>, request: Request, id: Str) -> TripView {
  now = LakeTime(Clock.now())
  database.read(request, state => replies.one_trip(state, caller.id, id, now))
}

fn cancel(caller: SignedIn<Text>, request: Request, id: Str) -> Response {
  database.write(request, caller, (state, tx) => {
    DatedTrip { date, trip } = own_trip(state, tx.user_id, id)
    if trip.status is not :canceled {
      var day = state.days.get(date) else panic("the trip was found on this day")
      index = day.trips.find(trip) else panic("the trip was found on this day")
      day.cancel(index, clock.minutes_into(date, tx.now)) catch e { fail refusals.to_error(e) }
      state.days.put(date, day)
    }

    http.json_of(200, replies.one_trip(state, tx.user_id, id, LakeTime(tx.now)))
  })
}

fn list_rain_checks(caller: SignedIn<Text>, request: Request) -> RainChecks {
  database.read(request, state => replies.rain_checks(state, caller.id))
}
