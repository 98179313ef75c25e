import ./samples { at, booked_day, sample_booking, sample_dock, yesterday }

fn lines(day: Day) -> List<Text> {
  jobs_for(day).map(listed => "{listed.time} {listed.task} {listed.boat} {listed.customer}")
}

test "jobs are in the order of time, and a canceled trip has none" {
  var day = Day(sample_dock(2))
  day.book(sample_booking("cy", "14:00", 60), yesterday)
  day.book(sample_booking("bo", "10:10", 30), yesterday)
  day.book(sample_booking("ann", "10:00", 60), yesterday)
  day.cancel(0, yesterday)
  expect lines(day) == [
    "09:50 brief 1 ann",
    "10:00 launch 1 ann",
    "10:00 brief 2 bo",
    "10:10 launch 2 bo",
    "10:40 land 2 bo",
    "10:45 fuel_and_clean 2 bo",
    "11:00 land 1 ann",
    "11:05 fuel_and_clean 1 ann",
  ]
}

test "each boat is called in time for its landing" {
  bookings = [sample_booking("ann", "10:00", 180), sample_booking("bo", "10:10", 180)]
  var day = booked_day(sample_dock(2, berths: 1), bookings)
  day.close(0, none, at("12:00"))
  expect lines(day)[4..] == [
    "12:00 recall 1 ann",
    "12:05 recall 2 bo",
    "12:10 land 1 ann",
    "12:15 fuel_and_clean 1 ann",
    "12:15 land 2 bo",
    "12:20 fuel_and_clean 2 bo",
  ]
}
