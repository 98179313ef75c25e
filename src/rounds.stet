// Chooses the offers of one round, in the time that a day's trips and earlier offers have left
// free.
import ./capacity { berths_used, boats_used, end_of_work, held_by }
import ./clock { Minute, minutes_per_day }
import ./dock { Dock, Slot }
import ./lake { Lake, OpenWater }
import ./offer { Offer }
import ./reasons { is_better }
import ./slot_search { longest_slot }
import ./traffic { Traffic }
import ./trip { Booking, Terms, Trip }

// The least that's offered for a trip that already provides its minimum.
const shortest_extra_trip = 30

// What a customer may still be offered: their balance, and their quota of trips on the day. Their
// open offers have been taken off both.
pub data Allowance { minutes: Int, trips: Int }

// `owed` has the trips that qualify, in the order of booking, and `allowances` has their customers,
// by id.
pub data Demand { owed: List<Trip>, allowances: Map<Text, Allowance> }

type Pass = as_booked | best_fit

pub spec fn can_be_kept(lake: Lake, offer: Offer) -> Bool {
  lake.is_clear(offer.slot.launch, offer.slot.back)
    and offer.answer_by <= offer.slot.launch - lake.dock.briefing_minutes
}

pub spec fn makes_up_for(dock: Dock, offer: Offer, trip: Trip) -> Bool {
  offer.original == trip.booking and suits_party(dock, trip, offer.slot)
}

// The slot is no sooner than they booked, long enough and no longer than they lost. If they sailed,
// they've landed before they're briefed for it.
spec fn suits_party(dock: Dock, trip: Trip, slot: Slot) -> Bool {
  terms = trip.booking.terms
  least = if trip.provided >= terms.min_minutes { 30 } else { terms.min_minutes }
  slot.launch >= terms.launch
    and least <= slot.back - slot.launch <= trip.credited
    and (trip.status is :canceled | :on_hold
      or slot.launch - dock.briefing_minutes >= trip.slot.back + dock.landing_minutes)
}

// `places` is what's left of the day's quota.
pub fn choose_offers(
  lake: Lake,
  take traffic: Traffic,
  take demand: Demand,
  places: Int,
  answer_by: Minute,
) -> List<Offer> {
  proved require traffic.dock == lake.dock and traffic.has_room_for_all([])
  claim (old traffic).has_room_for_all(held_by(result)) and result.size <= max(places, 0)
  claim every offer in result {
    offer.answer_by == answer_by
      and can_be_kept(lake, offer)
      and any trip in (old demand).owed { makes_up_for(lake.dock, offer, trip) }
  }

  water = OpenWater(lake)
  var offers = List<Offer>(), has_offer = List.filled(demand.owed.size, false)
  for (index, pass) in turns(demand.owed) {
    invariant traffic.dock == lake.dock and traffic.has_room_for_all([])
    invariant every minute in 0..end_of_work {
      traffic.boats_at(minute)
          == (old traffic).boats_at(minute) + boats_used(lake.dock, held_by(offers), minute)
        and traffic.berths_at(minute)
          == (old traffic).berths_at(minute) + berths_used(lake.dock, held_by(offers), minute)
    }

    if offers.size >= places { break }
    trip = demand.owed[index]
    edit left = demand.allowances.get(trip.booking.customer.id)
      else panic("each customer who is owed time has an allowance")
    if has_offer[index] or left.trips <= 0 { continue }

    slot = best_slot(water, traffic, trip, pass, left.minutes, answer_by) else continue
    traffic.add(slot)
    left.minutes -= slot.minutes()
    left.trips -= 1
    has_offer[index] = true
    offers.push(Offer { original: trip.booking, slot, answer_by })
  }

  offers
}

// Each canceled trip first tries for its own time. Then every trip has a turn, beginning with those
// that provide the smallest share of what was paid for.
fn turns(owed: [Trip]) -> List<(Size, Pass)> {
  var order = List.filled_by(owed.size, index => Size(index))
  canceled = order.filter(index => owed[index].status is :canceled)
  order.sort_with((one, other) => has_smaller_share(owed[one], owed[other]))
  canceled.map(index => (index, Pass.as_booked)) + order.map(index => (index, Pass.best_fit))
}

fn has_smaller_share(one: Trip, other: Trip) -> Bool {
  one.provided * other.booking.terms.minutes < other.provided * one.booking.terms.minutes
}

// Returns the longest slot that a trip may be offered for this much credit, and the earliest of
// those.
fn best_slot(
  water: OpenWater,
  traffic: Traffic,
  trip: Trip,
  pass: Pass,
  credit: Int,
  answer_by: Minute,
) -> Slot? {
  proved require traffic.dock == water.lake.dock
  claim if result is some(slot) {
    is_offerable(water.lake, traffic, trip, slot, credit, answer_by)
  }

  claim if pass is :as_booked and result is some(slot) {
    slot.launch == trip.booking.terms.launch and slot.minutes() == trip.booking.terms.minutes
  }

  // **It finds the best slot that there is.**
  claim every slot: Slot {
    not is_offerable(water.lake, traffic, trip, slot, credit, answer_by)
      or (pass is :as_booked
        and (slot.launch != trip.booking.terms.launch
          or slot.minutes() != trip.booking.terms.minutes))
      or (result is some(own) and not is_better(slot, own))
  }

  booked = trip.booking.terms
  least = if trip.provided >= booked.min_minutes { shortest_extra_trip } else { booked.min_minutes }
  (min_minutes, max_delay) = match pass {
    :as_booked => (booked.minutes, 0)
    :best_fit => (least, minutes_per_day - 1)
  }

  minutes = min(trip.credited, credit)
  if minutes < min_minutes { return none }

  // That's the slot that a trip on hold would get on these terms, once its party is free.
  terms = Terms { launch: booked.launch, minutes, max_delay, min_minutes }
  var wanted = Trip(Booking { ..trip.booking, terms, credit_used: 0 })
  wanted.hold()
  landed = if trip.sails() { water.lake.dock.landing_ends(trip.slot.back) } else { 0 }
  longest_slot(water, traffic, wanted, minutes, max(answer_by, landed))
}

spec fn is_offerable(
  lake: Lake,
  traffic: Traffic,
  trip: Trip,
  slot: Slot,
  credit: Int,
  answer_by: Int,
) -> Bool {
  suits_party(lake.dock, trip, slot)
    and slot.back - slot.launch <= credit
    and answer_by <= slot.launch - lake.dock.briefing_minutes
    and lake.is_clear(slot.launch, slot.back)
    and traffic.has_room(slot.launch, slot.back)
}
