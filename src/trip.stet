// One booking: what the customer asked for, what they're getting, and what they're owed.
import server/store
import ./clock { Minute, minutes_per_day }
import ./dock { Boats, Dock, Slot }

pub type Length = Int where 1 <= it < minutes_per_day

// What was paid for, and how late or short a trip the customer would accept in its place.
pub data Terms { launch: Minute, minutes: Length, max_delay: Minute, min_minutes: Length }
  where min_minutes <= minutes

pub data Customer { id: Text, name: Text }

pub data Booking {
  id: Text,
  customer: Customer,
  terms: Terms,
  credit_used: Minute = 0,    // how many of the minutes were paid for with rain checks
  make_up_for: Text? = none,  // the id of the trip whose offer was accepted
} where credit_used <= terms.minutes

// A trip is `on_hold` while it waits to hear when the lake reopens.
pub type Status = confirmed | on_hold | recalled | canceled

// `provided` counts the minutes that the customer has had or is still promised, and `credited` is
// their rain check. A trip that's on hold or canceled keeps its last slot, but doesn't use it.
pub type Trip {
  pub readonly booking: Booking,
  pub readonly status: Status,
  pub readonly slot: Slot,
  pub readonly provided: Minute,
  pub readonly credited: Minute,
  pub readonly boat: Boats = 1,  // its number, which the Day chooses
  // A closure canceled it, or its hold expired. Builds from before offers didn't record that.
  pub readonly is_lost_to_storm: Bool = false,
}
  // **Every minute is accounted for.**
  claim @booking.terms.minutes == @provided + @credited
  // **What's counted as provided is what's on the plan.**
  claim match @status {
    :confirmed | :on_hold => @provided == @slot.back - @slot.launch
    :recalled => @provided <= @slot.back - @slot.launch
    :canceled => @provided == 0
  }
  claim not @is_lost_to_storm or @status is :canceled
  // **Never too short.** With the claims above, only a canceled or recalled trip can provide
  // nothing.
  claim @provided == 0 or @provided >= @booking.terms.min_minutes
  // **Never too late,** and never before the time that was booked.
  claim @booking.terms.launch <= @slot.launch <= @booking.terms.launch + @booking.terms.max_delay

pub Trip is store.Row

pub fn Trip.new(booking: Booking) -> Trip {
  require booking.terms.launch + booking.terms.minutes < minutes_per_day
  claim result.booking == booking and result.credited == 0
  claim result.status is :confirmed and result.slot.launch == booking.terms.launch

  Terms { launch, minutes, .. } = booking.terms
  slot = Slot { launch, back: launch + minutes }
  Trip { booking, status: :confirmed, slot, provided: minutes, credited: 0 }
}

// Returns whether the trip has used its slot, or is going to.
pub fn Trip.sails(self) -> Bool { @status is :confirmed | :recalled }

pub fn Trip.launched_before(self, cutoff: Int) -> Bool {
  @status is :recalled or (@status is :confirmed and @slot.launch < cutoff)
}

// A boat has left as soon as the clock shows its launch time.
pub fn Trip.has_left(self, now: Int) -> Bool { @launched_before(now + 1) }

// A briefing has begun as soon as the clock shows its time.
pub fn Trip.is_briefed(self, dock: Dock, now: Int) -> Bool {
  @sails() and dock.briefing_starts(@slot.launch) <= now
}

pub fn Trip.is_waiting(self, cutoff: Int) -> Bool {
  @status is not :canceled and not @launched_before(cutoff)
}

pub fn Trip.latest_launch(self) -> Int { @booking.terms.launch + @booking.terms.max_delay }

// Returns the first minute at which it's too late to brief this party for any trip that they'd
// accept, even with the lake and the dock free.
pub fn Trip.expires(self, dock: Dock) -> Int {
  last_launch = min(@latest_launch(), dock.dusk - 1 - @booking.terms.min_minutes)
  last_launch - dock.briefing_minutes + 1
}

// No new briefing begins before `brief_from`, but a party that has kept its launch time may be
// partway through its own already.
pub fn Trip.can_be_briefed(self, dock: Dock, launch: Minute, brief_from: Int) -> Bool {
  dock.briefing_starts(launch) >= brief_from or (@status is :confirmed and launch == @slot.launch)
}

// What a customer has been told is relied on: they may have gone to lunch until the new time, or
// spent the credit. So a trip never moves earlier or grows longer again.
pub fn Trip.accepts(self, slot: Slot) -> Bool {
  @status is :confirmed | :on_hold
    and @slot.launch <= slot.launch <= @latest_launch()
    and @booking.terms.min_minutes <= slot.minutes() <= @provided
}

pub fn Trip.move_to(edit self, slot: Slot) {
  proved require @accepts(slot)

  @status = :confirmed
  @slot = slot
  @credited += @provided - slot.minutes()
  @provided = slot.minutes()
}

pub fn Trip.hold(edit self) {
  require @status is :confirmed | :on_hold

  @status = :on_hold
}

// Ends the trip when the lake closes, or when the boat is due back if that's sooner. A trip that
// hasn't had its minimum by then counts for nothing, and is credited in full.
pub fn Trip.recall(edit self, closes: Minute, back: Minute) {
  proved require @sails() and @slot.launch < back <= @slot.back

  had = min(@provided, min(closes, back) - @slot.launch)
  counted = if had >= @booking.terms.min_minutes { had } else { 0 }
  @status = :recalled
  @slot = Slot { launch: @slot.launch, back }
  @credited += @provided - counted
  @provided = counted
}

pub fn Trip.cancel(edit self) {
  @status = :canceled
  @credited += @provided
  @provided = 0
}

pub fn Trip.lose_to_storm(edit self) {
  @cancel()
  @is_lost_to_storm = true
}

// Returns whether it qualifies for an offer of a make-up trip, if it hasn't had one.
pub fn Trip.is_owed_time(self, now: Int) -> Bool {
  @is_lost_to_storm or (@has_left(now) and @credited > 0)
}

pub fn Trip.give_boat(edit self, boat: Boats) { @boat = boat }

pub spec fn Trip.is_same_but_for_boat(self, other: Trip) -> Bool {
  @booking == other.booking
    and @status == other.status
    and @slot == other.slot
    and @provided == other.provided
    and @credited == other.credited
    and @is_lost_to_storm == other.is_lost_to_storm
}

// The minutes that this trip has credited to a customer, less those that they spent on it.
pub spec fn Trip.credit_left(self, customer_id: Str) -> Int {
  if @booking.customer.id == customer_id { @credited - @booking.credit_used } else { 0 }
}

// It's the same booking as `was`, and has lost none of its credit.
pub spec fn Trip.follows(self, was: Trip) -> Bool {
  @booking == was.booking and @credited >= was.credited
}
