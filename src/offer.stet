// The offer of a make-up trip, which holds a boat and berths until it's answered or it lapses.
import ./clock { Minute }
import ./dock { Slot }
import ./trip { Booking }

// `original` is the booking that lost the time.
pub data Offer { original: Booking, slot: Slot, answer_by: Minute }

pub fn Offer.is_open(self, now: Int) -> Bool { now < @answer_by }
