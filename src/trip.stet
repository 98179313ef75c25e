// One booking: what the customer asked for, what they're getting, and what they're owed.
import server/store
import ./clock { Minute, minutes_per_day }
import ./dock { Boats, Slot }

pub type Length = Int where 1 <= it < minutes_per_day

// What was paid for, and how late or short a trip the customer would accept in its place.
pub data Terms { launch: Minute, minutes: Length, max_delay: Minute, min_minutes: Length }
  where min_minutes <= minutes

pub data Customer { id: Text, name: Text }

// `credit_used` is how many of the minutes were paid for with rain checks.
pub data Booking { id: Text, customer: Customer, terms: Terms, credit_used: Minute = 0 }
  where credit_used <= terms.minutes

pub type Status = confirmed | canceled

// `provided` counts the minutes that the customer has had or is still promised, and `credited` is
// their rain check. A canceled trip keeps its last slot, but doesn't use it.
pub type Trip {
  pub readonly booking: Booking,
  pub readonly status: Status,
  pub readonly slot: Slot,
  pub readonly provided: Minute,
  pub readonly credited: Minute,
  pub readonly boat: Boats = 1,  // its number, which the Day chooses
}
  // **Every minute is accounted for.**
  claim @booking.terms.minutes == @provided + @credited
  // **What's counted as provided is what's on the plan.**
  claim match @status {
    :confirmed => @provided == @slot.back - @slot.launch
    :canceled => @provided == 0
  }

pub Trip is store.Row

pub fn Trip.new(booking: Booking) -> Trip {
  require booking.terms.launch + booking.terms.minutes < minutes_per_day

  Terms { launch, minutes, .. } = booking.terms
  slot = Slot { launch, back: launch + minutes }
  Trip { booking, status: :confirmed, slot, provided: minutes, credited: 0 }
}

// Returns whether the trip has used its slot, or is going to.
pub fn Trip.sails(self) -> Bool { @status is :confirmed }

pub fn Trip.cancel(edit self) {
  @status = :canceled
  @credited += @provided
  @provided = 0
}

pub fn Trip.give_boat(edit self, boat: Boats) { @boat = boat }
