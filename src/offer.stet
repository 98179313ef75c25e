// The offer of a make-up trip, which holds a boat and berths until it's answered or it lapses.
import ./clock { Minute }
import ./dock { Slot }
import ./trip { Booking, Terms }

// `original` is the booking that lost the time.
pub data Offer { original: Booking, slot: Slot, answer_by: Minute }

pub fn Offer.is_open(self, now: Int) -> Bool { now < @answer_by }

pub fn Offer.is_for(self, customer_id: Str, trip_id: Str) -> Bool {
  @original.customer.id == customer_id and @original.id == trip_id
}

// Returns the booking that accepting it makes, with this id.
pub fn Offer.make_up(self, id: Str) -> Booking {
  minutes = @slot.minutes()
  Terms { max_delay, min_minutes, .. } = @original.terms
  terms = Terms { launch: @slot.launch, minutes, max_delay, min_minutes: min(min_minutes, minutes) }
  Booking {
    id,
    customer: @original.customer,
    terms,
    credit_used: minutes,
    make_up_for: @original.id,
  }
}
