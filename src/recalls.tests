import ./day { Day }
import ./samples { at, booked_day, outcomes, sample_booking, sample_dock }

// Five boats are out for four hours, and each customer would settle for one.
fn busy_day() -> Day {
  launches = ["10:00", "10:00", "10:10", "10:10", "10:20"]
  booked_day(
    sample_dock(5),
    launches.map(launch => sample_booking("ann", launch, 240, min_minutes: 60)),
  )
}

test "a sudden storm calls boats in two at a time, and stops everyone's time at once" {
  var day = busy_day()
  day.close(0, none, at("12:00"))
  expect outcomes(day) == [
    "recalled 10:00-12:10 +120",
    "recalled 10:00-12:10 +120",
    "recalled 10:10-12:15 +130",
    "recalled 10:10-12:15 +130",
    "recalled 10:20-12:20 +140",
  ]
}

test "with enough warning, every boat is in before the lake closes" {
  var day = busy_day()
  day.close(at("12:00"), at("13:00"), at("11:00"))
  expect day.trips.map(trip => trip.slot.back).sorted()
    == ["11:50", "11:55", "11:55", "12:00", "12:00"].map(time => at(time))
  expect day.trips.all(trip => trip.provided == trip.slot.minutes())
}

test "a boat that's recalled before its minimum is credited in full" {
  var day = busy_day()
  day.close(0, none, at("11:10"))
  expect day.trips.map(trip => trip.credited) == [170, 170, 180, 180, 240]
}

test "a boat that's nearly home isn't kept out, and one that's home is left alone" {
  var day = booked_day(sample_dock(2), [
    sample_booking("ann", "10:00", 60),
    sample_booking("bo", "10:00", 63, min_minutes: 30),
  ])
  day.close(0, none, at("11:00"))
  expect outcomes(day) == ["confirmed 10:00-11:00 +0", "recalled 10:00-11:03 +3"]
}

test "a storm that comes sooner than forecast calls the boats in again" {
  var day = busy_day()
  day.close(at("13:00"), at("14:00"), at("11:00"))
  day.close(0, none, at("12:00"))
  expect day.trips.all(trip => trip.slot.back <= at("12:20"))
  expect day.trips.map(trip => trip.credited) == [120, 120, 130, 130, 140]
}
