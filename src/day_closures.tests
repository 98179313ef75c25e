import ./samples { at, booked_day, outcomes, sample_booking, sample_dock }

test "a closure in a briefing's first minute leaves the party its boat" {
  var day = day_with_a_free_boat()
  day.close(at(each("12:45", "17:00")), none, at("11:50"))
  expect boats_of(day)[1..] == [2, 3]
}

test "a party keeps its boat if a storm has its briefing begin again at once" {
  var day = booked_day(sample_dock(2), [
    sample_booking("bob", "12:00", 60),
    sample_booking("ann", "12:00", 60, max_delay: 5),
  ])
  day.close(0, at("12:05"), at("11:55"))
  expect outcomes(day)[1] == "confirmed 12:05-13:05 +0" and day.trips[1].boat == 2
}

test "a closure can't reach into the past" {
  var day = booked_day(sample_dock(1), [sample_booking("ann", "10:00", 30)])
  expect day.close(at("09:00"), at("11:00"), at("11:00")) fails :ends_too_soon
  expect day.close(at("09:00"), none, at("18:00")) fails :too_late

  day.close(at("09:00"), at("12:00"), at("11:00"))
  day.reopen(0, at("11:10"), at("11:20"))
  expect day.lake.closures == [Closure { from: at("11:00"), until: at("11:20") }]
  expect day.reopen(0, at("15:00"), at("11:21")) fails :too_late
  expect outcomes(day) == ["confirmed 10:00-10:30 +0"]
}

test "a trip is on hold only while it could still go, and its customer may give up" {
  var day = booked_day(sample_dock(2), [
    sample_booking("ann", "12:00", 60),
    sample_booking("bo", "12:00", 60, max_delay: 120),
  ])
  day.close(0, none, at("11:59"))
  expect outcomes(day) == ["canceled +60", "on_hold +0"]

  day.cancel(1, at("12:30"))
  expect outcomes(day) == ["canceled +60", "canceled +60"]
}

test "a closure begins after a launch in the same minute, and stops one in the next" {
  var day = booked_day(sample_dock(2), [
    sample_booking("ann", "10:00", 60),
    sample_booking("bo", "10:01", 60),
  ])
  for _ in 0..2 { day.close(0, none, at("10:00")) }

  expect day.lake.closures.all(closure => closure.from == at("10:01"))
  expect outcomes(day) == ["recalled 10:00-10:11 +60", "canceled +60"]
}

test "a closure can't be extended over a boat that has just left" {
  var day = booked_day(sample_dock(1), [sample_booking("ann", "12:30", 60, max_delay: 120)])
  day.close(0, at("13:00"), at("12:00"))
  expect day.reopen(0, at("14:00"), at("13:00")) fails :too_late
}

test "a closure doesn't cover a recalled boat's launch if the clock is set back" {
  var day = booked_day(sample_dock(1), [sample_booking("ann", "10:00", 120)])
  day.close(0, none, at("10:05"))
  day.close(0, none, at("09:58"))
  expect day.lake.closures[1].from == at("10:01")
}
