// The routes that make and list offers of make-up trips.
import error
import json { Json }
import time
import server/http { Request, Response }
import server/verbs { Verbs }
import ./access { Dockhand, Manager }
import ./clock { ClockTime, LakeTime }
import ./offer { Offer }
import ./refusals
import ./state { database }

pub fn add_routes(edit router: http.Router<Text>) {
  router.with(http.Options { cpu: 1s }, group => group.write("POST /days/:date/offers", make_round))
  router.read("GET /days/:date/offers", list)
}

data ListedOffer is Json {
  trip: Text,
  customer: Text,
  launch: ClockTime,
  back: ClockTime,
  answer_by: ClockTime,
}

data Offers is Json { offers: List<ListedOffer> }

fn listed(offers: [Offer]) -> Offers {
  Offers {
    offers: offers.map(offer => ListedOffer {
      trip: offer.original.id,
      customer: offer.original.customer.name,
      launch: ClockTime(offer.slot.launch),
      back: ClockTime(offer.slot.back),
      answer_by: ClockTime(offer.answer_by),
    }),
  }
}

data NewRound is Json { answer_by: ClockTime }

fn make_round(manager: Manager, request: Request, date: time.Date, new: NewRound) -> Response {
  database.write(request, manager, (state, tx) => {
    access.confirm_manager(tx)
    if not state.days.has(date) { fail error.not_found() }
    made = state.make_offers(date, new.answer_by.minute, LakeTime(tx.now)) catch e {
      fail refusals.to_error(e)
    }

    http.json_of(201, listed(made))
  })
}

fn list(_: Dockhand, request: Request, date: time.Date) -> Offers {
  now = clock.minutes_into(date, Clock.now())
  database.read(request, state => listed(error.found(state.days.get(date)).open_offers(now)))
}
