import ./samples { at, booked_day, fill, outcomes, sample_booking, sample_dock, yesterday }

test "only the fleet and dusk can change under a booking" {
  var day = Day(sample_dock(1))
  day.change_dock(sample_dock(2), yesterday)
  day.book(sample_booking("ann", "11:00", 60), yesterday)
  day.change_dock(sample_dock(2), yesterday)

  fewer = sample_dock(1)
  other = each(
    Dock { ..fewer, opens: at("08:30") },
    Dock { ..fewer, berths: 3 },
    Dock { ..fewer, briefing_minutes: 9 },
    Dock { ..fewer, landing_minutes: 4 },
    Dock { ..fewer, service_minutes: 14 },
    Dock { ..fewer, recall_minutes: 9 },
  )
  expect day.change_dock(other, each(yesterday, at("18:00"))) fails :fixed_setting_changed
  day.change_dock(Dock { ..fewer, dusk: at("19:00") }, yesterday)
}

test "a smaller fleet in a briefing's first minute leaves the party a number that it still has" {
  var day = day_with_a_free_boat()
  day.change_dock(sample_dock(2, berths: 3), at("11:50"))
  expect boats_of(day)[1..] == [2, 1]
}

fn with_dusk(day: Day, dusk: Str) -> Dock { Dock { ..day.lake.dock, dusk: at(dusk) } }

test "dusk can be corrected until the clock shows the old one or the new one" {
  var day = booked_day(sample_dock(1), [sample_booking("ann", "10:00", 60)])
  (dusk, sooner) = each(("15:00", "15:00"), ("21:00", "18:00"))
  expect day.change_dock(with_dusk(day, dusk), at(sooner)) fails :too_late
  day.change_dock(with_dusk(day, dusk), at(sooner) - 1)
  expect day.lake.dock.dusk == at(dusk)
}

test "a day without bookings can be set up afresh, even after dusk" {
  var day = Day(sample_dock(1))
  day.change_dock(sample_dock(2, berths: 3), at("19:00"))
  expect day.lake.dock == sample_dock(2, berths: 3)
}

test "dusk stays after each boat is due back, but canceled trips don't count" {
  var day = booked_day(sample_dock(2), [
    sample_booking("ann", "10:00", 120, min_minutes: 30),
    sample_booking("bo", "16:00", 60),
  ])
  expect day.change_dock(with_dusk(day, "17:00"), yesterday) fails :dusk_too_early(_)
  day.change_dock(with_dusk(day, "17:01"), yesterday)

  day.close(0, at("17:00"), at("11:00"))
  before = copy day
  expect day.change_dock(with_dusk(day, "11:10"), at("11:00")) fails :dusk_too_early(_)
  expect day == before
  day.change_dock(with_dusk(day, "11:11"), at("11:00"))
  expect outcomes(day) == ["recalled 10:00-11:10 +60", "canceled +60"]
}

test "an earlier dusk cancels a trip on hold only once it has expired, and for good" {
  var day = booked_day(sample_dock(1), [sample_booking("ann", "13:00", 120, max_delay: 240)])
  day.close(at("13:00"), none, at("08:00"))
  day.change_dock(with_dusk(day, "14:11"), at("12:00"))
  expect outcomes(day) == ["on_hold +0"] and day.next_expiry() == at("12:01")

  for dusk in ["14:10", "20:00"] { day.change_dock(with_dusk(day, dusk), at("12:00")) }
  expect outcomes(day) == ["canceled +120"] and owed_at(day, "12:00") == ["ann"]
}

test "the fleet stays large enough for the whole day's trips, even those that are over" {
  var day = booked_day(sample_dock(3), [
    sample_booking("ann", "10:00", 60),
    sample_booking("bo", "11:29", 60, max_delay: 120),
  ])
  (before, now) = (copy day, at(each("08:00", "11:30", "15:00")))
  expect day.change_dock(sample_dock(1), now) fails :too_few_boats(2)
  expect day == before
  day.change_dock(sample_dock(2), now)
  expect day.trips == before.trips
}

test "a trip on hold neither keeps the fleet large nor is planned when it grows" {
  var day = booked_day(sample_dock(2), [
    sample_booking("ann", "12:00", 60),
    sample_booking("bo", "12:00", 120),
  ])
  day.close(at("13:00"), none, at("08:00"))
  for boats in [1, 3] { day.change_dock(sample_dock(boats), at("08:00")) }
  expect outcomes(day) == ["confirmed 12:00-13:00 +0", "on_hold +0"]
}

test "a smaller fleet renumbers a party that has its boat only if that number is gone" {
  var day = booked_day(sample_dock(3), [
    sample_booking("ann", "09:00", 30),
    sample_booking("bo", "10:00", 30),
    sample_booking("cy", "11:00", 120),
    sample_booking("di", "12:00", 120),
  ])
  expect day.trips.map(trip => Int(trip.boat)) == [1, 2, 3, 1]

  // Before Cy's briefing, Ann and Bo keep their numbers. Later Di does, since she's out.
  (now, boats) = each(("10:50", [1, 2, 1, 2]), ("12:30", [2, 1, 2, 1]))
  day.change_dock(sample_dock(2), at(now))
  expect day.trips.map(trip => Int(trip.boat)) == boats
}

test "the largest day's boats are renumbered while they're out" {
  var day = Day(sample_dock(200, berths: 20))
  fill(edit day)
  before = outcomes(day)
  expect day.change_dock(sample_dock(59, berths: 20), at("13:00")) fails :too_few_boats(60)
  day.change_dock(sample_dock(60, berths: 20), at("13:00"))
  expect outcomes(day) == before and day.trips.all(trip => trip.boat <= 60)
}
