import random
import ./day { Day }
import ./samples { at, booked_day, booking_for, outcomes, sample_booking, sample_dock, yesterday }
import ./trip { Booking, Terms, Trip }
import ./dock { Dock }

// Returns what becomes of these bookings when the manager says at 11:00 that the lake will be
// closed from 12:00 to 14:00.
fn after_storm(boats: dock.Boats, bookings: [Booking]) -> List<Text> {
  var day = booked_day(sample_dock(boats), bookings)
  day.close(at("12:00"), at("14:00"), at("11:00"))
  outcomes(day)
}

test "the reopening launches two at a time, and cancels whoever can't wait that long" {
  expect after_storm(5, [
    sample_booking("ann", "13:00", 60, max_delay: 60),
    sample_booking("bo", "13:00", 60, max_delay: 60),
    sample_booking("cy", "13:10", 60, max_delay: 60),
    sample_booking("di", "13:10", 60, max_delay: 59),
  ])
    == [
      "confirmed 14:00-15:00 +0",
      "confirmed 14:00-15:00 +0",
      "confirmed 14:10-15:10 +0",
      "canceled +60",
    ]
}

test "a delayed trip is shortened to beat dusk, but not below its minimum" {
  expect after_storm(2, [
    sample_booking("ann", "12:00", 300, max_delay: 120, min_minutes: 239),
    sample_booking("bo", "12:00", 300, max_delay: 120, min_minutes: 240),
  ]) == ["confirmed 14:00-17:59 +61", "canceled +300"]
}

test "a trip that runs into a forecast storm waits for it if it can, or else ends early" {
  expect after_storm(2, [
    sample_booking("ann", "11:15", 60, max_delay: 180, min_minutes: 30),
    sample_booking("bo", "11:15", 60, min_minutes: 30),
  ]) == ["confirmed 14:00-15:00 +0", "confirmed 11:15-12:00 +15"]
}

test "a party that's being briefed can still launch on time" {
  expect after_storm(1, [sample_booking("ann", "11:05", 90, min_minutes: 30)])
    == ["confirmed 11:05-12:00 +35"]
}

// A recall takes one of the two berths at 12:00, when both of the others were to land. Landing any
// sooner would cost Ann her minimum.
test "a party that's being briefed doesn't give way to one that isn't, whoever booked first" {
  var bookings = [
    sample_booking("ann", "10:00", 180, min_minutes: 120),
    sample_booking("bo", "11:05", 55),
    sample_booking("cy", "11:30", 30),
  ]
  if each(false, true) { bookings.reverse() }
  expect after_storm(3, bookings).sorted()
    == ["canceled +30", "confirmed 11:05-12:00 +0", "recalled 10:00-12:00 +60"]
}

// Ann can go only if she has Bob's landing at 12:20. Cy's launch at 11:49 makes 11:50 the first
// minute that a closure can change, but doesn't begin Bob's briefing any sooner.
test "a party is asked to give way only until the clock shows its briefing's time" {
  var day = booked_day(sample_dock(3, berths: 1), [
    sample_booking("ann", "12:10", 60, min_minutes: 10),
    sample_booking("bob", "12:00", 20, max_delay: 60),
    sample_booking("cy", "11:49", 21),
  ])
  now = each("11:49", "11:50")
  day.close(at("12:20"), at("12:30"), at(now))
  expect outcomes(day)[..2]
    == if now == "11:49" {
      ["confirmed 12:10-12:20 +50", "confirmed 12:35-12:55 +0"]
    } else {
      ["canceled +60", "confirmed 12:00-12:20 +0"]
    }
}

test "a trip on hold goes once the lake reopens and it has been briefed" {
  var day = booked_day(sample_dock(1), [sample_booking("ann", "12:30", 60, max_delay: 120)])
  day.close(0, none, at("12:00"))
  day.reopen(0, 0, at("13:00"))
  expect outcomes(day) == ["confirmed 13:10-14:10 +0"]
}

test "a longer closure delays a trip again, and a shorter one doesn't bring it forward" {
  var day = booked_day(sample_dock(1), [sample_booking("ann", "12:30", 60, max_delay: 120)])
  day.close(0, at("13:00"), at("12:00"))
  day.reopen(0, at("14:00"), at("12:50"))
  expect outcomes(day) == ["confirmed 14:00-15:00 +0"]

  day.reopen(0, at("13:20"), at("13:00"))
  expect outcomes(day) == ["confirmed 14:00-15:00 +0"]

  day.close(0, at("14:31"), at("13:30"))
  expect outcomes(day) == ["canceled +60"]
}

test "one boat's lost hour is shared evenly by the rest of its customers" {
  bookings = ["12:59", "14:49", "16:39"].map(launch => sample_booking("ann", launch, 80, 90, 30))
  expect after_storm(1, bookings)
    == ["confirmed 14:00-15:00 +20", "confirmed 15:30-16:30 +20", "confirmed 17:00-17:59 +21"]
}

test "later trips are delayed, and not shortened, when that's enough" {
  expect after_storm(1, [
    sample_booking("ann", "13:00", 60, max_delay: 60, min_minutes: 30),
    sample_booking("bo", "14:30", 60, max_delay: 90, min_minutes: 30),
    sample_booking("cy", "17:10", 45, max_delay: 90, min_minutes: 30),
  ]) == ["confirmed 14:00-15:00 +0", "confirmed 15:30-16:30 +0", "confirmed 17:10-17:55 +0"]
}

test "a trip that the storm missed is never canceled for one that it hit" {
  expect after_storm(1, [
    sample_booking("ann", "13:00", 60, max_delay: 90),
    sample_booking("bo", "14:30", 60),
  ]) == ["canceled +60", "confirmed 14:30-15:30 +0"]
}

test "a patient customer lets a later one go first, if that saves a trip" {
  expect after_storm(1, [
    sample_booking("ann", "12:00", 60, max_delay: 240),
    sample_booking("bo", "13:30", 60, max_delay: 30),
  ]) == ["confirmed 15:30-16:30 +0", "confirmed 14:00-15:00 +0"]
}

test "long and short trips lose about the same share, and do again if the storm goes on" {
  var day = booked_day(sample_dock(1), [
    sample_booking("ann", "09:30", 240, max_delay: 300, min_minutes: 30),
    sample_booking("bo", "15:59", 120, max_delay: 120, min_minutes: 30),
  ])
  day.close(0, at("14:00"), at("09:00"))
  shares = day.trips.map(trip => trip.provided * 100 / trip.booking.terms.minutes)
  expect shares.all(share => 50 <= share <= 60)

  day.reopen(0, at("14:30"), at("13:00"))
  expect day.trips.all(trip => 45 <= trip.provided * 100 / trip.booking.terms.minutes <= 55)
}

test "trips that are cut short before a storm don't hold down the share of those after it" {
  expect after_storm(2, [
    sample_booking("ann", "11:15", 180, min_minutes: 30),
    sample_booking("bo", "13:00", 90, max_delay: 60, min_minutes: 30),
    sample_booking("cy", "15:00", 90, max_delay: 90, min_minutes: 30),
    sample_booking("di", "14:45", 150, min_minutes: 30),
  ])
    == [
      "confirmed 11:15-12:00 +135",
      "confirmed 14:00-15:30 +0",
      "confirmed 16:00-17:30 +0",
      "confirmed 14:45-17:15 +0",
    ]
}

// With this many trips to move, the planner runs out of searches while some are still moving.
test "on a crowded day, no trip is canceled while there's still room for it" {
  var rng = random.new(12)
  var day = Day(Dock {
    opens: 20,
    dusk: 1200,
    boats: 30 + rng.below(100),
    berths: 2 + rng.below(5),
    briefing_minutes: 1 + rng.below(10),
    landing_minutes: 1 + rng.below(10),
    service_minutes: 1 + rng.below(15),
    recall_minutes: 5,
  })

  for number in 0..1500 {
    minutes = 20 + rng.below(200)
    terms = Terms {
      launch: 20 + rng.below(1100),
      minutes,
      max_delay: rng.below(1200),
      min_minutes: minutes - rng.below(minutes) * rng.below(2),
    }

    day.book(booking_for("{number}", terms), yesterday) catch _ {}
  }

  day.close(20, 60 + rng.below(400), 0)
  canceled = day.trips.filter(trip => trip.status is :canceled)
  expect not canceled.is_empty()
  for trip in canceled {
    free = day.free_launches(trip.booking.terms.min_minutes, 0)
    expect not free.any(launch => trip.slot.launch <= launch <= trip.latest_launch())
  }
}

test "on a crowded day, no trip is shortened or delayed while there's room for it not to be" {
  var rng = random.new(3)
  var day = Day(Dock { ..sample_dock(100, berths: 8), opens: at("08:00"), dusk: at("20:00") })
  for number in 0..2000 {
    minutes = 30 * (1 + rng.below(6))
    terms = Terms {
      launch: at("08:00") + 5 * rng.below(140),
      minutes,
      max_delay: 30 * rng.below(7),
      min_minutes: max(15, minutes - 15 * rng.below(6)),
    }

    day.book(booking_for("{number}", terms), yesterday) catch _ {}
  }

  day.close(at("11:00"), at("12:00"), yesterday)
  for index, trip in day.trips {
    if not trip.sails() or trip.slot == Trip(trip.booking).slot { continue }

    // A customer could otherwise cancel, and book something better at once.
    var without = copy day
    without.cancel(index, yesterday)
    terms = trip.booking.terms
    same = without.free_launches(trip.provided, yesterday)
    expect not same.any(launch => terms.launch <= launch < trip.slot.launch)
    if trip.credited == 0 { continue }
    longer = without.free_launches(trip.provided + 1, yesterday)
    expect not longer.any(launch => terms.launch <= launch <= trip.latest_launch())
  }
}

test "leaving out `until` doesn't cost a trip that the storm misses" {
  var day = booked_day(Dock { ..sample_dock(1, berths: 1), dusk: at("20:00") }, [
    sample_booking("ann", "13:00", 120, max_delay: 120),
    sample_booking("bob", "15:30", 60),
  ])
  day.close(at("13:00"), each(none, some(at("14:30"))), at("08:00"))
  day.reopen(0, at("14:30"), at("08:00"))
  expect outcomes(day) == ["canceled +120", "confirmed 15:30-16:30 +0"]
}

test "a trip on hold that the storm misses still gives way, within its customer's limits" {
  var day = booked_day(Dock { ..sample_dock(1, berths: 1), dusk: at("20:00") }, [
    sample_booking("ann", "13:00", 120, max_delay: 120),
    sample_booking("bob", "15:30", 60, max_delay: 90),
  ])
  day.close(at("13:00"), none, at("08:00"))
  day.reopen(0, at("14:30"), at("08:00"))
  expect outcomes(day) == ["confirmed 14:30-16:30 +0", "confirmed 17:00-18:00 +0"]
}

test "a trip on hold doesn't take its time back from a trip that has been booked into it" {
  var day = booked_day(sample_dock(1), [sample_booking("ann", "13:00", 120)])
  day.close(at("14:00"), none, at("08:00"))
  day.book(sample_booking("bob", "13:00", 60), at("08:00"))
  day.reopen(0, 0, at("08:00"))
  expect outcomes(day) == ["canceled +120", "confirmed 13:00-14:00 +0"]
}

// Cy's booking takes the start of Bob's time. After that there's room for either Ann or Bob.
test "a trip on hold that can't have its own time still comes before one that the storm hit" {
  var day = booked_day(sample_dock(1), [
    sample_booking("ann", "15:00", 30, max_delay: 30),
    sample_booking("bob", "11:30", 180, max_delay: 240, min_minutes: 120),
  ])
  day.close(at("13:00"), none, at("08:00"))
  day.close(at("14:30"), at("15:30"), at("08:00"))
  day.book(sample_booking("cy", "11:30", 90), at("08:00"))
  day.reopen(0, 0, at("08:00"))
  expect outcomes(day) == ["canceled +30", "confirmed 15:30-17:59 +31", "confirmed 11:30-13:00 +0"]
}

// Dusk now cuts into Bob's promised time, but no closure does. There's room for either Ann or Bob.
test "a trip on hold that an earlier dusk shortens still comes before one that the storm hit" {
  var day = booked_day(sample_dock(1), [
    sample_booking("ann", "13:00", 120, max_delay: 120),
    sample_booking("bob", "15:30", 120, min_minutes: 60),
  ])
  day.close(at("13:00"), none, at("08:00"))
  day.change_dock(Dock { ..sample_dock(1), dusk: at("17:00") }, at("08:00"))
  day.reopen(0, at("14:30"), at("08:00"))
  expect outcomes(day) == ["canceled +120", "confirmed 15:30-16:59 +31"]
}

// Ann fits only if Bob is delayed, which leaves Cy no time before the corrected dusk.
test "a trip doesn't give way to one that the storm hit if that costs a missed hold its place" {
  dock = Dock { ..sample_dock(1), dusk: at("20:00") }
  var day = booked_day(dock, [
    sample_booking("ann", "10:00", 60, max_delay: 240),
    sample_booking("bob", "14:00", 120, max_delay: 90),
    sample_booking("cy", "17:00", 120, min_minutes: 30),
  ])
  day.close(at("09:00"), none, at("08:00"))
  day.change_dock(Dock { ..dock, dusk: at("18:00") }, at("08:00"))
  day.reopen(0, at("14:00"), at("08:00"))
  expect outcomes(day) == ["canceled +60", "confirmed 14:00-16:00 +0", "confirmed 17:00-17:59 +61"]
}

// Dee's booking takes the start of Cy's time, and Ann fits only if Bob is delayed.
test "a missed hold whose own time has been booked isn't lost by way of a third trip" {
  var day = booked_day(Dock { ..sample_dock(1), dusk: at("20:00") }, [
    sample_booking("cy", "11:00", 180, max_delay: 360, min_minutes: 150),
    sample_booking("ann", "14:30", 30, max_delay: 60),
    sample_booking("bob", "15:30", 60, max_delay: 60),
  ])
  day.close(at("13:00"), none, at("08:00"))
  day.book(sample_booking("dee", "11:00", 60), at("08:00"))
  day.close(at("14:00"), at("15:30"), at("08:00"))
  day.reopen(0, at("13:00"), at("08:00"))
  expect outcomes(day) == [
    "confirmed 17:00-19:59 +1",
    "canceled +30",
    "confirmed 15:30-16:30 +0",
    "confirmed 11:00-12:00 +0",
  ]
}

// Di fits only if Bob is delayed by 20 minutes, which costs Cy nothing. Ann would need more.
test "a trip still gives way to one that the storm hit as far as a missed hold can bear" {
  dock = Dock { ..sample_dock(1), dusk: at("20:00") }
  var day = booked_day(dock, [
    sample_booking("di", "09:00", 20, max_delay: 270),
    sample_booking("ann", "10:00", 40, max_delay: 260),
    sample_booking("bob", "14:00", 120, max_delay: 90),
    sample_booking("cy", "17:00", 120, min_minutes: 30),
  ])
  day.close(at("09:00"), none, at("08:00"))
  day.change_dock(Dock { ..dock, dusk: at("18:00") }, at("08:00"))
  day.reopen(0, at("13:30"), at("08:00"))
  expect outcomes(day) == [
    "confirmed 13:30-13:50 +0",
    "canceled +40",
    "confirmed 14:20-16:20 +0",
    "confirmed 17:00-17:59 +61",
  ]
}

// Bob lands at 10:59, which is in the way of Cy's shortest trip, but not of one that's a minute
// longer.
test "a missed hold that can't land at its minimum still comes before a trip that the storm hit" {
  dock = Dock { ..sample_dock(4, berths: 1), briefing_minutes: 3, landing_minutes: 2 }
  var day = booked_day(dock, [
    sample_booking("cy", "10:58", 5, min_minutes: 2),
    sample_booking("ann", "10:23", 23, max_delay: 40, min_minutes: 1),
    sample_booking("bob", "10:52", 31, min_minutes: 3),
  ])
  day.close(at("10:00"), none, at("08:00"))
  day.change_dock(Dock { ..dock, dusk: at("11:02") }, at("08:00"))
  day.reopen(0, at("10:51"), at("08:00"))
  expect outcomes(day) == ["confirmed 10:58-11:01 +2", "canceled +23", "confirmed 10:52-10:59 +24"]
}
