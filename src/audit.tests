import ./dock { Boats }
import ./samples { sample_booking, sample_dock }

fn hour_trip(launch: Str, boat: Boats) -> Trip {
  var trip = Trip(sample_booking("ann", launch, 60))
  trip.give_boat(boat)
  trip
}

test "a boat that's missing, out or not yet cleaned is noticed" {
  expect not fits_dock(sample_dock(2), [hour_trip("10:00", 3)])
  expect not fits_dock(sample_dock(2), [
    hour_trip("10:00", 1),
    hour_trip(each("10:00", "11:29"), 1),
  ])
  expect fits_dock(sample_dock(2), [hour_trip("10:00", 1), hour_trip("11:30", 1)])
}

test "a berth that's in use is noticed" {
  narrow = sample_dock(2, berths: 1)
  expect not fits_dock(narrow, [hour_trip("10:00", 1), hour_trip(each("10:09", "11:14"), 2)])
  expect fits_dock(narrow, [hour_trip("10:00", 1), hour_trip(each("10:10", "11:15"), 2)])
}
