import ./samples { at, booked_day, outcomes, sample_booking, sample_dock, yesterday }

test "a trip launches after opening and ends before dusk" {
  var day = Day(sample_dock(4))
  expect day.book(sample_booking("ann", "08:59", 60), yesterday) fails :outside_hours
  expect day.book(sample_booking("ann", "17:00", 60), yesterday) fails :outside_hours
  expect day.book(sample_booking("ann", "17:00", 1439), yesterday) fails :outside_hours
  day.book(sample_booking("ann", "09:00", 60), yesterday)
  day.book(sample_booking("bo", "17:00", 59), yesterday)
}

test "a booking leaves time for its briefing" {
  var day = Day(sample_dock(4))
  expect day.book(sample_booking("ann", "10:00", 60), at("09:51")) fails :too_late
  day.book(sample_booking("ann", "10:00", 60), at("09:50"))
}

test "the dock briefs and lands only two boats at once" {
  var day = Day(sample_dock(9))
  for name in ["ann", "bo"] { day.book(sample_booking(name, "10:00", 60), yesterday) }

  // These would be briefed or land beside the first two, as they're briefed or as they land.
  expect day.book(sample_booking("cy", each("10:09", "11:14"), 30), yesterday) fails :dock_busy
  expect day.book(sample_booking("cy", "10:30", each(26, 34)), yesterday) fails :dock_busy
  day.book(sample_booking("cy", "10:10", 55), yesterday)
}

test "a boat is landed, fueled, cleaned and briefed between trips" {
  var day = Day(sample_dock(1))
  day.book(sample_booking("ann", "11:00", 60), yesterday)
  expect day.book(sample_booking("bo", each("09:31", "12:29"), 60), yesterday) fails :no_boat

  free = day.free_launches(60, yesterday)
  expect free.size == 31 + 270
  expect ["09:00", "09:30", "12:30", "16:59"].all(time => free.has(at(time)))
}

test "a customer and a day each have a quota" {
  var day = Day(Dock { ..sample_dock(200, berths: 20), dusk: at("23:00") })
  for i in 0..max_trips {
    day.book(sample_booking("{i / 20}", "{clock.ClockTime(540 + i)}", 30), yesterday)
    if i == 19 {
      expect day.book(sample_booking("0", "22:00", 30), yesterday) fails :too_many_trips
    }
  }

  expect day.book(sample_booking("ann", "22:00", 30), yesterday) fails :too_many_trips
}

test "only the fleet and dusk can change under a booking" {
  var day = Day(sample_dock(1))
  day.change_dock(sample_dock(2), yesterday)
  day.book(sample_booking("ann", "11:00", 60), yesterday)
  day.change_dock(sample_dock(2), yesterday)

  fewer = sample_dock(1)
  other = each(
    Dock { ..fewer, opens: at("08:30") },
    Dock { ..fewer, berths: 3 },
    Dock { ..fewer, briefing_minutes: 9 },
    Dock { ..fewer, landing_minutes: 4 },
    Dock { ..fewer, service_minutes: 14 },
    Dock { ..fewer, recall_minutes: 9 },
  )
  expect day.change_dock(other, each(yesterday, at("18:00"))) fails :fixed_setting_changed
  day.change_dock(Dock { ..fewer, dusk: at("19:00") }, yesterday)
}

test "canceling before the briefing frees the boat and credits every minute" {
  var day = Day(sample_dock(1))
  day.book(sample_booking("ann", "11:00", 60), yesterday)
  expect day.cancel(0, at(each("10:50", "10:51"))) fails :too_late
  for _ in 0..2 { day.cancel(0, at("10:49")) }

  expect day.trips[0].provided == 0 and day.trips[0].credited == 60
  day.book(sample_booking("bo", "11:00", 60), at("10:50"))
}

test "a party that's being briefed keeps its boat" {
  var day = Day(sample_dock(3))
  day.book(sample_booking("ann", "10:00", 60), yesterday)
  day.book(sample_booking("bo", "10:30", 60), yesterday)
  day.cancel(0, yesterday)
  day.book(sample_booking("cy", "10:40", 60), at("10:25"))
  expect day.trips[1].boat == 2 and day.trips[2].boat == 1
}

fn boats_of(day: Day) -> List<Int> { day.trips.map(trip => Int(trip.boat)) }

// Ann and Dee are briefed from 11:50, on boats 2 and 3. Bob has canceled, so boat 1 is free.
fn day_with_a_free_boat() -> Day {
  var day = booked_day(
    sample_dock(4, berths: 3),
    ["bob", "ann", "dee"].map(name => sample_booking(name, "12:00", 60, min_minutes: 30)),
  )
  day.cancel(0, yesterday)
  day
}

test "a party that books as its briefing begins gets a boat that no other party has" {
  var day = booked_day(sample_dock(2), [sample_booking("ann", "12:00", 60)])
  day.book(sample_booking("cy", "12:00", 60), at("11:50"))
  expect boats_of(day) == [1, 2]
}

test "a closure in a briefing's first minute leaves the party its boat" {
  var day = day_with_a_free_boat()
  day.close(at(each("12:45", "17:00")), none, at("11:50"))
  expect boats_of(day)[1..] == [2, 3]
}

test "a party keeps its boat if a storm has its briefing begin again at once" {
  var day = booked_day(sample_dock(2), [
    sample_booking("bob", "12:00", 60),
    sample_booking("ann", "12:00", 60, max_delay: 5),
  ])
  day.close(0, at("12:05"), at("11:55"))
  expect outcomes(day)[1] == "confirmed 12:05-13:05 +0" and day.trips[1].boat == 2
}

test "a smaller fleet in a briefing's first minute leaves the party a number that it still has" {
  var day = day_with_a_free_boat()
  day.change_dock(sample_dock(2, berths: 3), at("11:50"))
  expect boats_of(day)[1..] == [2, 1]
}

test "a trip can't be booked into a closure, but can end as it begins or launch as it ends" {
  var day = Day(sample_dock(4))
  day.close(at("12:00"), at("13:00"), yesterday)
  expect day.book(
    sample_booking("ann", each("11:01", "12:00", "12:59"), 60),
    yesterday,
  ) fails :lake_closed
  for launch in ["11:00", "13:00"] { day.book(sample_booking("ann", launch, 60), yesterday) }
}

test "a closure can't reach into the past" {
  var day = booked_day(sample_dock(1), [sample_booking("ann", "10:00", 30)])
  expect day.close(at("09:00"), at("11:00"), at("11:00")) fails :ends_too_soon
  expect day.close(at("09:00"), none, at("18:00")) fails :too_late

  day.close(at("09:00"), at("12:00"), at("11:00"))
  day.reopen(0, at("11:10"), at("11:20"))
  expect day.lake.closures == [Closure { from: at("11:00"), until: at("11:20") }]
  expect day.reopen(0, at("15:00"), at("11:21")) fails :too_late
  expect outcomes(day) == ["confirmed 10:00-10:30 +0"]
}

test "a trip is on hold only while it could still go, and its customer may give up" {
  var day = booked_day(sample_dock(2), [
    sample_booking("ann", "12:00", 60),
    sample_booking("bo", "12:00", 60, max_delay: 120),
  ])
  day.close(0, none, at("11:59"))
  expect outcomes(day) == ["canceled +60", "on_hold +0"]

  day.cancel(1, at("12:30"))
  expect outcomes(day) == ["canceled +60", "canceled +60"]
}

test "a closure begins after a launch in the same minute, and stops one in the next" {
  var day = booked_day(sample_dock(2), [
    sample_booking("ann", "10:00", 60),
    sample_booking("bo", "10:01", 60),
  ])
  for _ in 0..2 { day.close(0, none, at("10:00")) }

  expect day.lake.closures.all(closure => closure.from == at("10:01"))
  expect outcomes(day) == ["recalled 10:00-10:11 +60", "canceled +60"]
}

test "a closure can't be extended over a boat that has just left" {
  var day = booked_day(sample_dock(1), [sample_booking("ann", "12:30", 60, max_delay: 120)])
  day.close(0, at("13:00"), at("12:00"))
  expect day.reopen(0, at("14:00"), at("13:00")) fails :too_late
}

test "a closure doesn't cover a recalled boat's launch if the clock is set back" {
  var day = booked_day(sample_dock(1), [sample_booking("ann", "10:00", 120)])
  day.close(0, none, at("10:05"))
  day.close(0, none, at("09:58"))
  expect day.lake.closures[1].from == at("10:01")
}

test "only trips that aren't canceled count toward a day's quota" {
  var day = Day(Dock { ..sample_dock(200, berths: 20), dusk: at("23:00") })
  for i in 0..max_trips {
    day.book(sample_booking("{i / 20}", "{clock.ClockTime(540 + i)}", 30), yesterday)
  }

  late = sample_booking("ann", "22:00", 30)
  expect day.book(late, yesterday) fails :too_many_trips
  day.cancel(7, yesterday)
  expect day.book(sample_booking("0", "22:00", 30), yesterday) fails :too_many_trips
  day.book(late, yesterday)
  expect day.book(late, yesterday) fails :too_many_trips
}

test "a trip that a storm cancels stops counting, but not one that's on hold or over" {
  var day = Day(Dock { ..sample_dock(200, berths: 20), dusk: at("23:00") })
  for i in 0..max_trips {
    max_delay = if i == 400 { 0 } else { 600 }
    day.book(sample_booking("{i / 20}", "{clock.ClockTime(540 + i)}", 30, max_delay), yesterday)
  }

  day.close(at("16:00"), at("16:01"), at("12:00"))
  day.close(at("17:00"), none, at("12:00"))
  expect day.trips.count(trip => trip.status is :canceled) == 1
  expect day.trips.any(trip => trip.status is :on_hold)
  day.book(sample_booking("ann", "12:30", 1), at("12:00"))
  expect day.book(sample_booking("ann", "12:30", 1), at("12:00")) fails :too_many_trips
}

fn owed_at(day: Day, time: Str) -> List<Text> {
  day.trips.filter(trip => trip.is_owed_time(at(time))).map(trip => trip.booking.id)
}

test "a trip is owed time if a storm cancels it or its hold expires, but not if its customer does" {
  var day = booked_day(sample_dock(4, berths: 4), [
    sample_booking("ann", "12:00", 60),
    sample_booking("bo", "12:00", 60, max_delay: 60),
    sample_booking("cy", "12:00", 60, max_delay: 60),
    sample_booking("di", "12:00", 60),
  ])
  day.cancel(3, at("11:00"))
  day.close(0, none, at("11:55"))
  for index in [0, 2] { day.cancel(index, at("12:00")) }
  expect owed_at(day, "12:00") == ["ann"]

  day.expire_holds(at("12:51"))
  expect owed_at(day, "12:51") == ["ann", "bo"]
}

test "a trip that sails is owed the minutes that it lost once it has left" {
  var day = booked_day(sample_dock(3), [
    sample_booking("ann", "10:00", 180, min_minutes: 60),
    sample_booking("bo", "11:15", 60, min_minutes: 30),
    sample_booking("cy", "10:00", 30),
  ])
  day.close(at("12:00"), at("14:00"), at("11:00"))
  expect owed_at(day, "11:14") == ["ann"] and owed_at(day, "11:15") == ["ann", "bo"]
}

fn with_dusk(day: Day, dusk: Str) -> Dock { Dock { ..day.lake.dock, dusk: at(dusk) } }

test "dusk can be corrected until the clock shows the old one or the new one" {
  var day = booked_day(sample_dock(1), [sample_booking("ann", "10:00", 60)])
  (dusk, sooner) = each(("15:00", "15:00"), ("21:00", "18:00"))
  expect day.change_dock(with_dusk(day, dusk), at(sooner)) fails :too_late
  day.change_dock(with_dusk(day, dusk), at(sooner) - 1)
  expect day.lake.dock.dusk == at(dusk)
}

test "a day without bookings can be set up afresh, even after dusk" {
  var day = Day(sample_dock(1))
  day.change_dock(sample_dock(2, berths: 3), at("19:00"))
  expect day.lake.dock == sample_dock(2, berths: 3)
}

test "dusk stays after each boat is due back, but canceled trips don't count" {
  var day = booked_day(sample_dock(2), [
    sample_booking("ann", "10:00", 120, min_minutes: 30),
    sample_booking("bo", "16:00", 60),
  ])
  expect day.change_dock(with_dusk(day, "17:00"), yesterday) fails :dusk_too_early(_)
  day.change_dock(with_dusk(day, "17:01"), yesterday)

  day.close(0, at("17:00"), at("11:00"))
  before = copy day
  expect day.change_dock(with_dusk(day, "11:10"), at("11:00")) fails :dusk_too_early(_)
  expect day == before
  day.change_dock(with_dusk(day, "11:11"), at("11:00"))
  expect outcomes(day) == ["recalled 10:00-11:10 +60", "canceled +60"]
}

test "an earlier dusk cancels a trip on hold only once it has expired, and for good" {
  var day = booked_day(sample_dock(1), [sample_booking("ann", "13:00", 120, max_delay: 240)])
  day.close(at("13:00"), none, at("08:00"))
  day.change_dock(with_dusk(day, "14:11"), at("12:00"))
  expect outcomes(day) == ["on_hold +0"] and day.next_expiry() == at("12:01")

  for dusk in ["14:10", "20:00"] { day.change_dock(with_dusk(day, dusk), at("12:00")) }
  expect outcomes(day) == ["canceled +120"] and owed_at(day, "12:00") == ["ann"]
}

test "the fleet stays large enough for the whole day's trips, even those that are over" {
  var day = booked_day(sample_dock(3), [
    sample_booking("ann", "10:00", 60),
    sample_booking("bo", "11:29", 60, max_delay: 120),
  ])
  (before, now) = (copy day, at(each("08:00", "11:30", "15:00")))
  expect day.change_dock(sample_dock(1), now) fails :too_few_boats(2)
  expect day == before
  day.change_dock(sample_dock(2), now)
  expect day.trips == before.trips
}

test "a trip on hold neither keeps the fleet large nor is planned when it grows" {
  var day = booked_day(sample_dock(2), [
    sample_booking("ann", "12:00", 60),
    sample_booking("bo", "12:00", 120),
  ])
  day.close(at("13:00"), none, at("08:00"))
  for boats in [1, 3] { day.change_dock(sample_dock(boats), at("08:00")) }
  expect outcomes(day) == ["confirmed 12:00-13:00 +0", "on_hold +0"]
}

test "a smaller fleet renumbers a party that has its boat only if that number is gone" {
  var day = booked_day(sample_dock(3), [
    sample_booking("ann", "09:00", 30),
    sample_booking("bo", "10:00", 30),
    sample_booking("cy", "11:00", 120),
    sample_booking("di", "12:00", 120),
  ])
  expect day.trips.map(trip => Int(trip.boat)) == [1, 2, 3, 1]

  // Before Cy's briefing, Ann and Bo keep their numbers. Later Di does, since she's out.
  (now, boats) = each(("10:50", [1, 2, 1, 2]), ("12:30", [2, 1, 2, 1]))
  day.change_dock(sample_dock(2), at(now))
  expect day.trips.map(trip => Int(trip.boat)) == boats
}

test "the largest day's boats are renumbered while they're out" {
  var day = Day(sample_dock(200, berths: 20))
  for i in 0..max_trips {
    day.book(sample_booking("{i / 20}", "{clock.ClockTime(540 + i)}", 30), yesterday)
  }

  before = outcomes(day)
  expect day.change_dock(sample_dock(59, berths: 20), at("13:00")) fails :too_few_boats(60)
  day.change_dock(sample_dock(60, berths: 20), at("13:00"))
  expect outcomes(day) == before and day.trips.all(trip => trip.boat <= 60)
}
