import ./day { Day }
import ./dock { Berths, Dock }
import ./samples { at, booked_day, booking_for, outcomes, sample_booking, sample_dock, yesterday }
import ./trip { Length, Terms }
import ./running_order

// Five boats are out for four hours, and each customer would settle for one.
fn busy_day() -> Day {
  launches = ["10:00", "10:00", "10:10", "10:10", "10:20"]
  booked_day(
    sample_dock(5),
    launches.map(launch => sample_booking("ann", launch, 240, min_minutes: 60)),
  )
}

test "a sudden storm calls boats in two at a time, and stops everyone's time at once" {
  var day = busy_day()
  day.close(0, none, at("12:00"))
  expect outcomes(day) == [
    "recalled 10:00-12:10 +120",
    "recalled 10:00-12:10 +120",
    "recalled 10:10-12:15 +130",
    "recalled 10:10-12:15 +130",
    "recalled 10:20-12:20 +140",
  ]
}

test "with enough warning, every boat is in before the lake closes" {
  var day = busy_day()
  day.close(at("12:00"), at("13:00"), at("11:00"))
  expect day.trips.map(trip => trip.slot.back).sorted()
    == ["11:50", "11:55", "11:55", "12:00", "12:00"].map(time => at(time))
  expect day.trips.all(trip => trip.provided == trip.slot.minutes())
}

test "a boat that's recalled before its minimum is credited in full" {
  var day = busy_day()
  day.close(0, none, at("11:10"))
  expect day.trips.map(trip => trip.credited) == [170, 170, 180, 180, 240]
}

test "a boat that's nearly home isn't kept out, and one that's home is left alone" {
  var day = booked_day(sample_dock(2), [
    sample_booking("ann", "10:00", 60),
    sample_booking("bo", "10:00", 63, min_minutes: 30),
  ])
  day.close(0, none, at("11:00"))
  expect outcomes(day) == ["confirmed 10:00-11:00 +0", "recalled 10:00-11:03 +3"]
}

test "a storm that comes sooner than forecast calls the boats in again" {
  var day = busy_day()
  day.close(at("13:00"), at("14:00"), at("11:00"))
  day.close(0, none, at("12:00"))
  expect day.trips.all(trip => trip.slot.back <= at("12:20"))
  expect day.trips.map(trip => trip.credited) == [120, 120, 130, 130, 140]
}

// Books each launch, length and minimum, and then closes the lake from 13:00 until 14:00.
fn storm_at_one(berths: Berths, entered: Str, trips: [(Str, Length, Length)]) -> Day {
  var day = booked_day(
    Dock { ..sample_dock(3, berths), dusk: at("20:00") },
    trips.map(((launch, minutes, least)) => {
      sample_booking("ann", launch, minutes, min_minutes: least)
    }),
  )

  day.close(at("13:00"), at("14:00"), at(entered))
  day
}

// Two boats leave at 10:00 and a third at 11:30, and only two can land at once.
fn three_boats(first_two_need: Length, third_needs: Length) -> Day {
  early: (Str, Length, Length) = ("10:00", 240, first_two_need)
  storm_at_one(2, "11:55", [early, early, ("11:30", 180, third_needs)])
}

test "a boat that needs the last landing for its minimum gets it" {
  day = three_boats(60, 90)
  expect outcomes(day).sorted()
    == ["recalled 10:00-12:55 +65", "recalled 10:00-13:00 +60", "recalled 11:30-13:00 +90"]
  expect day.trips.map(trip => trip.provided).sorted() == [90, 175, 180]
  expect running_order.jobs_for(day).any(job => {
    job.task is :recall and job.boat == day.trips[2].boat and job.time.minute == at("12:50")
  })
}

test "the landings stay as they are if everyone has their minimum" {
  expect outcomes(three_boats(60, 85))
    == ["recalled 10:00-13:00 +60", "recalled 10:00-13:00 +60", "recalled 11:30-12:55 +95"]
}

test "the landings stay as they are if none would give the minimum" {
  expect outcomes(three_boats(60, 91))
    == ["recalled 10:00-13:00 +60", "recalled 10:00-13:00 +60", "recalled 11:30-12:55 +180"]
}

test "a minimum isn't saved by taking another's, or by landing after the closure" {
  expect outcomes(three_boats(180, 90))
    == ["recalled 10:00-13:00 +60", "recalled 10:00-13:00 +60", "recalled 11:30-12:55 +180"]
}

test "a boat that can't have its minimum gives way to one that can" {
  day = storm_at_one(1, "11:55", [("10:00", 200, 200), ("11:00", 180, 120)])
  expect outcomes(day) == ["recalled 10:00-12:55 +200", "recalled 11:00-13:00 +60"]
}

test "minimums are saved with short warning too" {
  day = storm_at_one(1, "12:45", [("10:00", 240, 60), ("11:00", 190, 120), ("11:10", 200, 110)])
  expect outcomes(day)[0] == "recalled 10:00-12:55 +65"
  expect day.trips[1..].map(trip => trip.slot.back).sorted() == [at("13:00"), at("13:05")]
  expect day.trips.map(trip => (trip.provided, trip.credited)) == [(175, 65), (120, 70), (110, 90)]
}

test "a storm that comes sooner doesn't put a boat behind those that were recalled already" {
  var day = storm_at_one(1, "11:55", [("10:00", 240, 60), ("10:10", 240, 60), ("11:30", 100, 85)])
  expect outcomes(day)
    == ["recalled 10:00-12:55 +65", "recalled 10:10-12:50 +80", "recalled 11:30-13:00 +10"]

  day.close(at("12:55"), at("14:00"), at("12:00"))
  expect outcomes(day)
    == ["recalled 10:00-12:45 +75", "recalled 10:10-12:50 +80", "recalled 11:30-12:55 +15"]
}

test "a boat that no closure catches isn't recalled to save another's minimum" {
  day = storm_at_one(1, "11:55", [("10:00", 180, 60), ("11:30", 180, 90)])
  expect outcomes(day) == ["confirmed 10:00-13:00 +0", "recalled 11:30-12:55 +180"]
}

test "a minimum is saved when it takes a chain of trades" {
  // The third boat needs the first's landing at 13:00, and only the second can take its 12:50.
  day = storm_at_one(1, "11:55", [("10:00", 240, 175), ("10:10", 240, 60), ("11:30", 180, 90)])
  expect outcomes(day)
    == ["recalled 10:00-12:55 +65", "recalled 10:10-12:50 +80", "recalled 11:30-13:00 +90"]
}

test "the largest fleet keeps every minimum, though only one order does" {
  var day = Day(Dock { ..sample_dock(200, 1), briefing_minutes: 1, landing_minutes: 1, opens: 1 })
  for boat in 0..200 {
    terms = Terms { launch: 1 + boat, minutes: 600, max_delay: 0, min_minutes: 300 }
    day.book(booking_for("{boat}", terms), yesterday)
  }

  day.close(500, none, 250)
  expect day.trips.all(trip => trip.status is :recalled and trip.provided == 300)
}
