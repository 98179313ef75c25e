// Plays two random days of bookings, storms, corrections, rounds and answers. A slow model keeps
// its own record of the offers, and works each round out from the rules in README.md and NOTES.md,
// with none of the code for offers.
import random { Rng }
import time
import ./clock { ClockTime, LakeTime, Minute }
import ./day { Day }
import ./dock { Dock, Slot }
import ./offer { Offer }
import ./refusals
import ./slow_model { Spare, could_go, is_on_plan }
import ./state { DatedTrip, State }
import ./trip { Booking, Customer, Terms, Trip }

const dates = [
  time.Date { year: 2027, month: 3, day: 1 },
  time.Date { year: 2027, month: 3, day: 2 },
]

const customers: [Str; 3] = ["ann", "bo", "cy"]

data OpenOffer { date: time.Date, offer: Offer }

// It's always the first of the dates. `gets_no_offer` has the ids of the trips that have had one,
// or that their customers canceled.
type World {
  state: State = State {},
  minute: Minute = 0,
  next_id: Int = 1000,
  open: List<OpenOffer> = [],
  gets_no_offer: List<Text> = [],
}

fn World.clock(self) -> LakeTime { LakeTime { date: dates[0], minute: @minute } }

fn World.now_on(self, date: time.Date) -> Int {
  if date == dates[0] { @minute } else { @minute - 1440 }
}

fn World.day(self, date: time.Date) -> Day {
  @state.days.get(date) else panic("both days are set up")
}

fn World.all_trips(self) -> List<DatedTrip> {
  customers.flat_map(name => @state.trips_of(name)).sorted_by(found => found.trip.booking.id[..])
}

fn World.new_id(edit self) -> Text {
  @next_id += 1
  "{@next_id}"
}

// Returns the times that are in use or held.
fn World.slots(self, date: time.Date) -> List<Slot> {
  @day(date).trips.filter(trip => is_on_plan(trip)).map(trip => trip.slot)
    + @open.filter(held => held.date == date).map(held => held.offer.slot)
}

// Returns how many boats and berths are neither in use nor held in each minute.
fn World.spare(self, date: time.Date) -> Spare { Spare(@day(date).lake.dock, @slots(date)) }

fn World.has_quota(self, date: time.Date, name: Str) -> Bool {
  @state.trips_of(name).count(found => found.date == date)
      + @open.count(held => held.date == date and held.offer.original.customer.id == name)
    < 20
}

// Offers a trip the longest and then the earliest time that it may have, or only its booked time.
fn World.try_offer(edit self, date: time.Date, trip: Trip, answer_by: Minute, is_exact: Bool) {
  Booking { id, customer, terms, .. } = trip.booking
  if @gets_no_offer.has(id) or not @has_quota(date, customer.id) { return }

  theirs = @open.filter(held => held.offer.original.customer == customer)
  credit = @state.credit_of(customer.id) - theirs.sum(held => held.offer.slot.minutes())
  least = if trip.provided >= terms.min_minutes { 30 } else { terms.min_minutes }
  (lake, spare) = (@day(date).lake, @spare(date))
  landed = if trip.status is :canceled { 0 } else { trip.slot.back + lake.dock.landing_minutes }
  for minutes in reverse least..min(trip.credited, credit) + 1 {
    for launch in terms.launch..lake.dock.dusk {
      if is_exact and (launch != terms.launch or minutes != terms.minutes) { continue }
      slot = Slot { launch, back: launch + minutes }
      if not could_go(lake, spare, slot, max(answer_by, landed)) { continue }

      @open.push(OpenOffer { date, offer: Offer { original: trip.booking, slot, answer_by } })
      @gets_no_offer.push(id)
      return
    }
  }
}

fn World.round(edit self, date: time.Date, answer_by: Minute) {
  owed = @all_trips().filter(found => found.date == date).map(found => found.trip).filter(trip => {
    has_left = is_on_plan(trip) and trip.slot.launch <= @now_on(date)
    trip.status is :canceled or (has_left and trip.credited > 0)
  })

  count = @open.size
  for trip in owed {
    if trip.status is :canceled { @try_offer(date, trip, answer_by, true) }
  }

  for trip in owed.sorted_by(trip => F64(trip.provided) / F64(trip.booking.terms.minutes)) {
    @try_offer(date, trip, answer_by, false)
  }

  before = @all_trips()
  expect @state.make_offers(date, answer_by, @clock()) == @open[count..].map(held => held.offer)
  expect @all_trips() == before
}

fn World.book(edit self, edit rng: Rng, date: time.Date) {
  name = customers[rng.below(customers.size)]
  (launch, minutes, now) = (rng.below(220), 10 + rng.below(80), @now_on(date))
  terms = Terms {
    launch,
    minutes,
    max_delay: rng.below(2) * rng.below(60),
    min_minutes: 1 + rng.below(minutes),
  }

  credit_used = rng.below(2) * min(minutes, @state.credit_of(name))
  booking = Booking { id: @new_id(), customer: Customer { id: name, name }, terms, credit_used }
  can_book = could_go(@day(date).lake, @spare(date), Slot { launch, back: launch + minutes }, now)
  expect @day(date).free_launches(minutes, now).has(launch) == can_book

  is_taken = can_book and @has_quota(date, name)
  var next = copy @state
  next.book(date, booking, now) catch _ {
    expect not is_taken
    return
  }

  expect is_taken
  @state = next
}

fn World.cancel(edit self, edit rng: Rng, date: time.Date) {
  var day = @day(date)
  if day.trips.is_empty() { return }
  index = rng.below(day.trips.size)
  if day.trips[index].status is :canceled { return }
  day.cancel(index, @now_on(date)) catch _ { return }
  @gets_no_offer.push(day.trips[index].booking.id)
  @state.days.put(date, day)
}

fn World.change_weather(edit self, edit rng: Rng, date: time.Date) {
  var day = @day(date)
  (now, from) = (@now_on(date), @minute + rng.below(100))
  withdrawn = day.open_offers(now)
  if day.lake.closures.is_empty() or rng.below(2) == 0 {
    day.close(from, if rng.below(4) == 0 { none } else { from + 1 + rng.below(60) }, now) catch _ {
      return
    }
  } else {
    day.reopen(day.lake.closures.size - 1, rng.below(2) * from, now) catch _ { return }
  }

  @state.days.put(date, day)
  @state.forget_offers(withdrawn)
  for held in @open.filter(held => held.date == date) {
    @gets_no_offer.retain(id => id != held.offer.original.id)
  }

  @open.retain(held => held.date != date)
}

// A correction has to leave room for the trips and the open offers, and for nothing else. One that
// doesn't is told the least that would do.
fn World.correct(edit self, edit rng: Rng, date: time.Date) {
  var day = @day(date)
  (was, now) = (day.lake.dock, @now_on(date))
  dock = Dock { ..was, boats: max(was.boats + rng.below(5) - 2, 1), dusk: 140 + rng.below(120) }
  if day.trips.is_empty() or dock == was { return }

  is_taken = now < min(was.dusk, dock.dusk)
    and @slots(date).all(slot => slot.back < dock.dusk)
    and @spare(date).boats.all(count => count >= was.boats - dock.boats)
  day.change_dock(dock, now) catch refusal {
    expect not is_taken
    last_back = @slots(date).map(slot => slot.back).max() else 0
    most_used = was.boats - (@spare(date).boats.min() else was.boats)
    expect refusals.to_error(refusal).public_message()
      == if now >= min(was.dusk, dock.dusk) {
        "it's too late for that"
      } else if last_back >= dock.dusk {
        "dusk can be no earlier than {ClockTime(last_back + 1)}"
      } else {
        "boats can be no fewer than {most_used}"
      }

    return
  }

  expect is_taken
  @state.days.put(date, day)
}

fn World.answer(edit self, found: DatedTrip, is_yes: Bool) {
  Booking { id, customer, terms, .. } = found.trip.booking
  place = @open.find_where(held => held.offer.original.id == id)
  (new_id, credit, before) = (@new_id(), @state.credit_of(customer.id), @all_trips())
  index = place else {
    expect @state.accept_offer(found, new_id, @clock()) fails :no_offer
    return
  }

  slot = @open[index].offer.slot
  if not is_yes {
    var day = @day(found.date)
    day.decline(customer.id, id, @now_on(found.date))
    @state.days.put(found.date, day)
    expect @all_trips() == before
  } else if credit < slot.minutes() {
    expect @state.accept_offer(found, new_id, @clock()) fails :not_enough_credit
    return
  } else {
    @state.accept_offer(found, new_id, @clock())
    after = @all_trips()
    made = after[before.size].trip
    expect made.status is :confirmed and made.slot == slot and made.booking.make_up_for == id
    expect made.booking.terms.max_delay == terms.max_delay
    expect made.booking.terms.min_minutes == min(terms.min_minutes, slot.minutes())
    expect @state.credit_of(customer.id) == credit - slot.minutes()
    expect every at, was in before {
      after[at].trip.slot == was.trip.slot and after[at].trip.credited == was.trip.credited
    }
  }

  _ = @open.remove(index)
}

fn World.let_time_pass(edit self, minutes: Int) {
  @minute += minutes
  @open = @open.filter(held => @now_on(held.date) < held.offer.answer_by)
  var day = @day(dates[0])
  day.expire_holds(@minute)
  @state.days.put(dates[0], day)
}

fn World.check(self) {
  for date in dates {
    expect not @spare(date).is_overbooked()
    expect @day(date).open_offers(@now_on(date))
      == @open.filter(held => held.date == date).map(held => held.offer)
  }

  for found in @all_trips() {
    held = @open.first_where(held => held.offer.original.id == found.trip.booking.id)
    expect @state.offer_for(found, @clock()) == held?.offer
  }
}

test "rounds and answers agree with a slow model through two days of storms" (seed: u64) {
  var rng = random.new(seed), world = World {}
  for date in dates {
    world.state.days.put(date, Day(Dock {
      opens: 5,
      dusk: 200 + rng.below(60),
      boats: 1 + rng.below(12),
      berths: 1 + rng.below(3),
      briefing_minutes: 1 + rng.below(5),
      landing_minutes: 1 + rng.below(5),
      service_minutes: 1 + rng.below(8),
      recall_minutes: 1 + rng.below(5),
    }))
  }

  for _ in 0..50 {
    date = dates[rng.below(3) / 2]
    if rng.below(5) == 0 { world.correct(edit rng, date) }
    match rng.below(10) {
      0 | 1 => for _ in 0..12 { world.book(edit rng, date) }
      2 => world.cancel(edit rng, date)
      3 | 4 => world.change_weather(edit rng, date)
      5 | 6 => world.round(date, world.minute + 1 + rng.below(30))
      7 => for found in world.all_trips() {
        if rng.below(3) == 0 { world.answer(found, rng.below(4) > 0) }
      }
      else => world.let_time_pass(rng.below(20))
    }

    world.check()
  }
}
