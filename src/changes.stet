// What the manager has to tell customers, who aren't sent messages.
import time
import ./day { Day }
import ./state { State }
import ./trip { Trip }
import ./trip_view { TripView }

// Lists the trips that read differently `after` a change to their day, in the order of booking.
pub fn changed_trips(
  state: State,
  date: time.Date,
  before: Day,
  after: Day,
  now: Int,
) -> List<TripView> {
  var changed = List<TripView>()
  for index, was in before.trips {
    view = view_on(date, after, after.trips[index], now)
    if view != view_on(date, before, was, now) { changed.push(view) }
  }

  // A trip that has been set aside can only lose its offer.
  for offer in before.open_offers(now) {
    if after.offers.has(offer) { continue }
    set_aside = state.canceled.get(offer.original.id) else continue
    changed.push(TripView(date, set_aside.trip, none))
  }

  changed.sort_by(view => view.id[..])
  changed
}

fn view_on(date: time.Date, day: Day, trip: Trip, now: Int) -> TripView {
  TripView(date, trip, day.offer_for(trip.booking.customer.id, trip.booking.id, now))
}
