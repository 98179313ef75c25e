import ./samples { at, booked_day, fill, largest_dock, sample_booking, sample_dock, yesterday }

test "a trip launches after opening and ends before dusk" {
  var day = Day(sample_dock(4))
  expect day.book(sample_booking("ann", "08:59", 60), yesterday) fails :outside_hours
  expect day.book(sample_booking("ann", "17:00", 60), yesterday) fails :outside_hours
  expect day.book(sample_booking("ann", "17:00", 1439), yesterday) fails :outside_hours
  day.book(sample_booking("ann", "09:00", 60), yesterday)
  day.book(sample_booking("bo", "17:00", 59), yesterday)
}

test "a booking leaves time for its briefing" {
  var day = Day(sample_dock(4))
  expect day.book(sample_booking("ann", "10:00", 60), at("09:51")) fails :too_late
  day.book(sample_booking("ann", "10:00", 60), at("09:50"))
}

test "the dock briefs and lands only two boats at once" {
  var day = Day(sample_dock(9))
  for name in ["ann", "bo"] { day.book(sample_booking(name, "10:00", 60), yesterday) }

  // These would be briefed or land beside the first two, as they're briefed or as they land.
  expect day.book(sample_booking("cy", each("10:09", "11:14"), 30), yesterday) fails :dock_busy
  expect day.book(sample_booking("cy", "10:30", each(26, 34)), yesterday) fails :dock_busy
  day.book(sample_booking("cy", "10:10", 55), yesterday)
}

test "a boat is landed, fueled, cleaned and briefed between trips" {
  var day = Day(sample_dock(1))
  day.book(sample_booking("ann", "11:00", 60), yesterday)
  expect day.book(sample_booking("bo", each("09:31", "12:29"), 60), yesterday) fails :no_boat

  free = day.free_launches(60, yesterday)
  expect free.size == 31 + 270
  expect ["09:00", "09:30", "12:30", "16:59"].all(time => free.has(at(time)))
}

test "a customer and a day each have a quota" {
  var day = Day(largest_dock())
  fill(edit day, 20)
  expect day.book(sample_booking("0", "22:00", 30), yesterday) fails :too_many_trips
  fill(edit day)
  expect day.book(sample_booking("ann", "22:00", 30), yesterday) fails :too_many_trips
}

test "canceling before the briefing frees the boat and credits every minute" {
  var day = Day(sample_dock(1))
  day.book(sample_booking("ann", "11:00", 60), yesterday)
  expect day.cancel(0, at(each("10:50", "10:51"))) fails :too_late
  for _ in 0..2 { day.cancel(0, at("10:49")) }

  expect day.trips[0].provided == 0 and day.trips[0].credited == 60
  day.book(sample_booking("bo", "11:00", 60), at("10:50"))
}

test "a party that's being briefed keeps its boat" {
  var day = Day(sample_dock(3))
  day.book(sample_booking("ann", "10:00", 60), yesterday)
  day.book(sample_booking("bo", "10:30", 60), yesterday)
  day.cancel(0, yesterday)
  day.book(sample_booking("cy", "10:40", 60), at("10:25"))
  expect day.trips[1].boat == 2 and day.trips[2].boat == 1
}

test "a party that books as its briefing begins gets a boat that no other party has" {
  var day = booked_day(sample_dock(2), [sample_booking("ann", "12:00", 60)])
  day.book(sample_booking("cy", "12:00", 60), at("11:50"))
  expect boats_of(day) == [1, 2]
}

test "a trip can't be booked into a closure, but can end as it begins or launch as it ends" {
  var day = Day(sample_dock(4))
  day.close(at("12:00"), at("13:00"), yesterday)
  expect day.book(
    sample_booking("ann", each("11:01", "12:00", "12:59"), 60),
    yesterday,
  ) fails :lake_closed
  for launch in ["11:00", "13:00"] { day.book(sample_booking("ann", launch, 60), yesterday) }
}

test "only trips that aren't canceled count toward a day's quota" {
  var day = Day(largest_dock())
  fill(edit day)
  late = sample_booking("ann", "22:00", 30)
  expect day.book(late, yesterday) fails :too_many_trips
  day.cancel(7, yesterday)
  expect day.book(sample_booking("0", "22:00", 30), yesterday) fails :too_many_trips
  day.book(late, yesterday)
  expect day.book(late, yesterday) fails :too_many_trips
}

test "a trip that a storm cancels stops counting, but not one that's on hold or over" {
  var day = Day(largest_dock())
  fill(edit day, 400, max_delay: 600)
  fill(edit day, 401)  // This one can't wait for the first closure to end.
  fill(edit day, max_delay: 600)

  day.close(at("16:00"), at("16:01"), at("12:00"))
  day.close(at("17:00"), none, at("12:00"))
  expect day.trips.count(trip => trip.status is :canceled) == 1
  expect day.trips.any(trip => trip.status is :on_hold)
  day.book(sample_booking("ann", "12:30", 1), at("12:00"))
  expect day.book(sample_booking("ann", "12:30", 1), at("12:00")) fails :too_many_trips
}
