// The routes that make, list and answer offers of make-up trips.
import error
import json { Json }
import time
import server/http { Request, Response, SignedIn }
import server/verbs { Verbs }
import ./access { Dockhand, Manager }
import ./clock { ClockTime, LakeTime }
import ./offer { Offer }
import ./refusals
import ./replies { own_trip }
import ./state { database }

pub fn add_routes(edit router: http.Router<Text>) {
  router.with(http.Options { cpu: 1s }, group => group.write("POST /days/:date/offers", make_round))
  router.read("GET /days/:date/offers", list)
  router.write("POST /trips/:id/offer/accept", accept)
  router.write("POST /trips/:id/offer/decline", decline)
}

data ListedOffer is Json {
  trip: Text,
  customer: Text,
  launch: ClockTime,
  back: ClockTime,
  answer_by: ClockTime,
}

data Offers is Json { offers: List<ListedOffer> }

fn listed(offers: [Offer]) -> Offers {
  Offers {
    offers: offers.map(offer => ListedOffer {
      trip: offer.original.id,
      customer: offer.original.customer.name,
      launch: ClockTime(offer.slot.launch),
      back: ClockTime(offer.slot.back),
      answer_by: ClockTime(offer.answer_by),
    }),
  }
}

data NewRound is Json { answer_by: ClockTime }

fn make_round(manager: Manager, request: Request, date: time.Date, new: NewRound) -> Response {
  database.write(request, manager, (state, tx) => {
    access.confirm_manager(tx)
    if not state.days.has(date) { fail error.not_found() }
    made = state.make_offers(date, new.answer_by.minute, LakeTime(tx.now)) catch e {
      fail refusals.to_error(e)
    }

    http.json_of(201, listed(made))
  })
}

fn list(_: Dockhand, request: Request, date: time.Date) -> Offers {
  now = clock.minutes_into(date, Clock.now())
  database.read(request, state => listed(error.found(state.days.get(date)).open_offers(now)))
}

fn accept(caller: SignedIn<Text>, request: Request, id: Str) -> Response {
  database.write(request, caller, (state, tx) => {
    (found, now) = (own_trip(state, tx.user_id, id), LakeTime(tx.now))
    new_id = tx.new_id()
    state.accept_offer(found, new_id, now) catch e { fail refusals.to_error(e) }
    http.json_of(201, replies.one_trip(state, tx.user_id, new_id, now))
  })
}

fn decline(caller: SignedIn<Text>, request: Request, id: Str) -> Response {
  database.write(request, caller, (state, tx) => {
    (date, now) = (own_trip(state, tx.user_id, id).date, LakeTime(tx.now))
    var day = state.days.get(date) else panic("a day is never removed")
    day.decline(tx.user_id, id, now.minutes_into(date)) catch e { fail refusals.to_error(e) }
    state.days.put(date, day)
    http.json_of(200, replies.one_trip(state, tx.user_id, id, now))
  })
}
