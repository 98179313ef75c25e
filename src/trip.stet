// One booking: what the customer asked for, and what they're getting.
import server/store
import ./clock { Minute, minutes_per_day }
import ./dock { Slot }

pub type Length = Int where 1 <= it < minutes_per_day

// What was paid for, and how late or short a trip the customer would accept in its place.
pub data Terms { launch: Minute, minutes: Length, max_delay: Minute, min_minutes: Length }
  where min_minutes <= minutes

pub data Customer { id: Text, name: Text }
pub data Booking { id: Text, customer: Customer, terms: Terms }

pub type Trip { pub readonly booking: Booking, pub readonly slot: Slot }
pub Trip is store.Row

pub fn Trip.new(booking: Booking) -> Trip {
  require booking.terms.launch + booking.terms.minutes < minutes_per_day

  Terms { launch, minutes, .. } = booking.terms
  Trip { booking, slot: Slot { launch, back: launch + minutes } }
}
