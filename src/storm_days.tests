// Plays random days of bookings, cancellations, corrections and storms. After each step, it checks
// the plan minute by minute against the spec's words, with none of the planner's own arithmetic.
import random { Rng }
import ./audit
import ./clock
import ./day { Day }
import ./dock { Dock, Slot }
import ./lake { Lake }
import ./planner
import ./recalls
import ./samples { booking_for }
import ./slow_model {
  Spare, could_go, cutoff_at, is_closed, is_on_plan, is_touched, needs_berth, needs_boat,
}
import ./trip { Terms, Trip }

fn is_briefed(dock: Dock, trip: Trip, now: Int) -> Bool {
  is_on_plan(trip) and trip.slot.launch - dock.briefing_minutes <= now
}

// Returns what these trips leave spare, or would if one of them were left out.
fn spare(dock: Dock, trips: [Trip], without: Int? = none) -> Spare {
  var left = Spare(dock)
  for index, trip in trips {
    if is_on_plan(trip) and index != without { left.use(trip.slot) }
  }

  left
}

fn check_rules(day: Day) {
  expect not spare(day.lake.dock, day.trips).is_overbooked()
  expect audit.fits_dock(day.lake.dock, day.trips)
  for trip in day.trips {
    terms = trip.booking.terms
    expect terms.minutes == trip.provided + trip.credited
    if trip.status is :on_hold {
      expect day.lake.closures.any(closure => closure.until is none)
    }

    if not is_on_plan(trip) { continue }

    expect not is_closed(day.lake, trip.slot.launch) and trip.slot.back < day.lake.dock.dusk
    expect terms.launch <= trip.slot.launch <= terms.launch + terms.max_delay
    expect trip.provided >= terms.min_minutes or (trip.status is :recalled and trip.provided == 0)
    for minute in 0..trip.provided { expect not is_closed(day.lake, trip.slot.launch + minute) }
  }
}

// What has happened stays as it was, and what a customer was told only changes for a reason.
fn check_history(before: Day, after: Day, now: Int) {
  for index, was in before.trips {
    trip = after.trips[index]
    expect trip.credited >= was.credited and trip.slot.launch >= was.slot.launch
    if is_briefed(after.lake.dock, was, now) and is_briefed(after.lake.dock, trip, now) {
      expect trip.boat == was.boat
    }

    if was.status is :canceled
        or (is_on_plan(was) and was.slot.back + 1 < now and was.status is :confirmed) {
      expect trip == was
    } else if is_on_plan(was) and was.slot.launch <= now {
      expect is_on_plan(trip) and trip.slot.launch == was.slot.launch and trip.boat == was.boat
      expect min(was.slot.back, now + after.lake.dock.recall_minutes)
        <= trip.slot.back
        <= was.slot.back
    } else if is_on_plan(trip) and (trip.slot.launch != was.slot.launch or was.status is :on_hold) {
      expect trip.slot.launch - after.lake.dock.briefing_minutes >= now
    }
  }
}

// Nobody loses time that's there to be had: with the other trips as they are, no trip could be
// longer, or as long and earlier, and none that was dropped could go.
fn check_nothing_is_wasted(before: Day, after: Day, cutoff: Int) {
  for index, was in before.trips {
    trip = after.trips[index]
    is_unchanged = trip.status is :confirmed and trip.slot == was.slot
    if was.status is :canceled or trip.status is :recalled or is_unchanged { continue }

    left = spare(after.lake.dock, after.trips, without: index)
    terms = was.booking.terms
    has = if trip.status is :confirmed { trip.provided } else { 0 }
    for launch in was.slot.launch..=terms.launch + terms.max_delay {
      for minutes in max(has, terms.min_minutes)..=was.provided {
        if minutes > has or launch < trip.slot.launch {
          expect not could_go(after.lake, left, Slot { launch, back: launch + minutes }, cutoff)
        }
      }
    }
  }
}

// A trip that no closure touches keeps a place, unless a recalled boat needed its berth.
fn check_bystanders(before: Day, after: Day) {
  if after.trips.any(trip => trip.status is :recalled) { return }
  for index, was in before.trips {
    if was.status is :confirmed and not is_touched(after.lake, was.slot) {
      expect after.trips[index].status is :confirmed
    }
  }
}

// Returns the trips as they would be if no recalled boat made room.
fn plain_plan(before: Day, after: Day, now: Int) -> List<Trip> {
  cutoff = cutoff_at(before, now)
  first = recalls.first_recall(before.lake, after.lake, before.trips, cutoff)
  planner.replan(after.lake, first, cutoff, now).to_trips()
}

// A trip on hold that the storm missed is left without a place only if it would have none even
// without the waiting trips that a closure touches. That's so whether they're taken out before the
// day is planned or after, and whether or not the trips that gave way then go back. The boats count
// as they were first recalled, since no trip has to move for a berth that they free.
fn check_holds(before: Day, after: Day, now: Int) {
  (lake, cutoff) = (after.lake, cutoff_at(before, now))
  indexes = List.filled_by(before.trips.size, index => index)
  touched = indexes.filter(index => {
    was = before.trips[index]
    is_touched(lake, was.slot) and not (is_on_plan(was) and was.slot.launch < cutoff)
  })

  lost = indexes.filter(index => {
    was = before.trips[index]
    was.status is :on_hold
      and not touched.has(index)
      and was.slot.launch - lake.dock.briefing_minutes >= cutoff
      and not is_on_plan(after.trips[index])
  })

  if lost.is_empty() { return }
  var never_booked = recalls.first_recall(before.lake, lake, before.trips, cutoff)
  var plain = plain_plan(before, after, now)
  for index in touched {
    never_booked[index].cancel()
    plain[index].cancel()
  }

  unhindered = planner.replan(lake, never_booked, cutoff, now).to_trips()
  expect lost.all(index => not is_on_plan(unhindered[index]))
  for plan in [plain, sent_back(lake, before.trips, plain, cutoff)] {
    left = spare(lake.dock, plan)
    expect lost.all(index => not has_a_time(lake, left, before.trips[index], cutoff))
  }
}

// Returns the plan with each waiting trip back in the slot that it was promised, where that's free.
fn sent_back(lake: Lake, before: [Trip], plan: [Trip], cutoff: Int) -> List<Trip> {
  var trips = copy plan
  for index in List
      .filled_by(trips.size, index => index)
      .sorted_by(index => before[index].slot.launch) {
    promised = before[index].slot
    if trips[index].status is :confirmed
        and could_go(lake, spare(lake.dock, trips, without: index), promised, cutoff) {
      trips[index] = before[index]
      trips[index].move_to(promised)
    }
  }

  trips
}

fn has_a_time(lake: Lake, left: Spare, trip: Trip, cutoff: Int) -> Bool {
  terms = trip.booking.terms
  any launch in trip.slot.launch..=terms.launch + terms.max_delay {
    any minutes in terms.min_minutes..=trip.provided {
      could_go(lake, left, Slot { launch, back: launch + minutes }, cutoff)
    }
  }
}

// A party that's being briefed, for a trip that no closure touches, keeps its very slot. Only boats
// on the water and other such parties can crowd it out. Those count as they were before any boat
// made room, since boats don't make room for a party that can get by with another slot.
fn check_briefings(before: Day, after: Day, now: Int) {
  (dock, cutoff) = (after.lake.dock, cutoff_at(before, now))
  begun = plain_plan(before, after, now).filter(trip => {
    is_briefed(dock, trip, now)
      and before.trips.any(was => was.booking == trip.booking and is_briefed(dock, was, now))
  })

  for index, was in before.trips {
    Slot { launch, back } = was.slot
    trip = after.trips[index]
    is_being_briefed = was.status is :confirmed and cutoff <= launch and is_briefed(dock, was, now)
    if not is_being_briefed or (trip.status is :confirmed and trip.slot == was.slot) { continue }

    others = begun.filter(other => other.booking != was.booking)
    minutes = List.filled_by(back + dock.landing_minutes - cutoff, i => cutoff + i)
    expect minutes.any(minute => {
      berths = others.count(other => needs_berth(dock, other.slot, minute))
      (launch <= minute < back and is_closed(after.lake, minute))
        or berths + Int(needs_berth(dock, was.slot, minute)) > dock.berths
    })
  }
}

// The days are short and the jobs quick, so that a brute-force search is cheap and ties are common.
fn random_dock(edit rng: Rng) -> Dock {
  Dock {
    opens: 5,
    dusk: 60 + rng.below(60),
    boats: 1 + rng.below(6),
    berths: 1 + rng.below(3),
    briefing_minutes: 1 + rng.below(5),
    landing_minutes: 1 + rng.below(5),
    service_minutes: 1 + rng.below(8),
    recall_minutes: 1 + rng.below(5),
  }
}

fn try_booking(edit day: Day, edit rng: Rng, now: Int) {
  (launch, minutes) = (rng.below(120), 1 + rng.below(35))
  terms = Terms {
    launch,
    minutes,
    max_delay: rng.below(3) * rng.below(30),
    min_minutes: 1 + rng.below(minutes),
  }

  is_free = could_go(
    day.lake,
    spare(day.lake.dock, day.trips),
    Slot { launch, back: launch + minutes },
    now,
  )
  count = day.trips.size
  day.book(booking_for("{count}", terms), now) catch _ {}
  expect (day.trips.size > count) == is_free
}

fn change_weather(edit day: Day, edit rng: Rng, now: Int) {
  from = max(now + rng.below(25) - 10, 0)
  until: clock.Minute? = if rng.below(3) == 0 { none } else { from + rng.below(30) }
  if day.lake.closures.is_empty() or rng.below(2) == 0 {
    day.close(from, until, now)
  } else {
    day.reopen(rng.below(day.lake.closures.size), until, now)
  }
}

// Tries another fleet, another dusk or both, and checks the answer and all that it changes.
fn try_correction(edit day: Day, edit rng: Rng, now: Int) {
  (before, was) = (copy day, day.lake.dock)
  dusk = if rng.below(2) == 0 { was.dusk } else { 20 + rng.below(100) }
  dock = Dock { ..was, boats: max(was.boats + rng.below(4) - 2, 1), dusk }
  if day.trips.is_empty() or dock == was { return }

  is_late = now >= was.dusk or now >= dusk
  fits = day.trips.all(trip => not is_on_plan(trip) or trip.slot.back < dusk)
    and spare(dock, day.trips).boats.all(count => count >= 0)
  day.change_dock(dock, now) catch refusal {
    expect day == before
      and if is_late {
        refusal is :too_late
      } else {
        refusal is :dusk_too_early(_) | :too_few_boats(_)
      }

    expect is_late or not fits
    return
  }

  expect fits and not is_late and day.lake == Lake { dock, closures: before.lake.closures }
  check_corrected_trips(dock, before.trips, day.trips, now)
}

fn check_corrected_trips(dock: Dock, before: [Trip], after: [Trip], now: Int) {
  briefed = before.filter(trip => is_briefed(dock, trip, now))
  for index, was in before {
    (trip, terms, launch) = (after[index], was.booking.terms, now + dock.briefing_minutes)
    has_expired = was.status is :on_hold
      and (launch > terms.launch + terms.max_delay or launch + terms.min_minutes >= dock.dusk)
    expect trip.slot == was.slot
    if has_expired {
      expect trip.status is :canceled and trip.credited == terms.minutes
    } else {
      expect trip.status == was.status and trip.credited == was.credited
    }

    has_boat = needs_boat(dock, was.slot, now)
    keeps_number =
      briefed.all(other => other.boat <= dock.boats) or (has_boat and was.boat <= dock.boats)
    if briefed.has(was) and keeps_number { expect trip.boat == was.boat }
  }
}

test "every rule holds through a day of storms" (seed: u64) {
  var rng = random.new(seed), now = -5
  var day = Day(random_dock(edit rng))
  for _ in 0..40 { try_booking(edit day, edit rng, now) }

  for _ in 0..12 {
    now += rng.below(14)
    if rng.below(3) == 0 { try_correction(edit day, edit rng, now) }
    before = copy day
    match rng.below(6) {
      0 => try_booking(edit day, edit rng, now)
      1 => if not day.trips.is_empty() {
        day.cancel(rng.below(day.trips.size), now) catch _ {}
      }
      2 => day.expire_holds(now)
      else => {
        change_weather(edit day, edit rng, now) catch _ {
          expect day == before
          continue
        }

        check_nothing_is_wasted(before, day, cutoff_at(before, now))
        check_bystanders(before, day)
        check_holds(before, day, now)
        check_briefings(before, day, now)
      }
    }

    check_rules(day)
    check_history(before, day, now)
  }
}

// Some boats are out on long trips while others leave on short ones, so recalls often need a berth
// that's taken.
test "a recall takes a berth from a party that's being briefed only if it has to" (seed: u64) {
  var rng = random.new(seed)
  var booked =
    Day(Dock { ..random_dock(edit rng), boats: 20, berths: 2 + rng.below(3), briefing_minutes: 5 })

  long_trips = 1 + rng.below(3)
  for number in 0..40 {
    launch = if number < long_trips { 5 + rng.below(10) } else { 20 + rng.below(25) }
    minutes = if number < long_trips { 45 } else { 1 + rng.below(5) }
    terms = Terms { launch, minutes, max_delay: rng.below(2) * 9, min_minutes: minutes }
    booked.book(booking_for("{number}", terms), 0) catch _ {}
  }

  for now in 20..40 {
    var day = copy booked
    from = now + 1 + rng.below(10)
    day.close(from, from + 1, now)
    check_briefings(booked, day, now)
  }
}

// New bookings take some of the time that the holds were promised, so not all of them get it back.
// They then compete with the trips that a second, later closure touches. A correction may have
// taken some of that time too.
test "a trip on hold that the storm missed comes before the trips that it hit" (seed: u64) {
  var rng = random.new(seed)
  is_corrected = each(false, true)
  for _ in 0..10 {
    var day = Day(random_dock(edit rng))
    from = 15 + rng.below(15)
    for number in 0..20 {
      minutes = 5 + rng.below(15)
      launch = from - 8 + rng.below(35)
      terms = Terms {
        launch,
        minutes,
        max_delay: rng.below(50),
        min_minutes: minutes - rng.below(3),
      }

      day.book(booking_for("{number}", terms), -5) catch _ {}
    }

    now = rng.below(from)
    day.close(from, none, now)
    if is_corrected {
      for _ in 0..5 { try_correction(edit day, edit rng, now) }
    }

    for _ in 0..100 { try_booking(edit day, edit rng, now) }
    day.close(from + 15, from + 16 + rng.below(15), now)

    before = copy day
    day.reopen(0, from + rng.below(2) * rng.below(5), now)
    check_rules(day)
    check_nothing_is_wasted(before, day, cutoff_at(before, now))
    check_bystanders(before, day)
    check_holds(before, day, now)
  }
}

// Trips are spread over more boats than they need, so most smaller fleets fit once they're
// renumbered.
test "a fleet can shrink at any time of day" (seed: u64) {
  var rng = random.new(seed)
  var booked = Day(Dock { ..random_dock(edit rng), boats: 6 })
  for _ in 0..20 { try_booking(edit booked, edit rng, -5) }

  for now in 0..120 by 7 {
    var day = copy booked
    for _ in 0..3 { try_correction(edit day, edit rng, now) }
    check_rules(day)
  }
}
