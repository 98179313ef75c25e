import ./samples {
  at, booked_day, described, fill, largest_dock, narrow_dock, offer_to, outcomes, sample_booking,
  sample_dock,
}

// After a false alarm, Ann has until 12:30 to accept 13:00 to 15:00.
fn day_with_offer(dock: Dock = narrow_dock()) -> Day {
  var day = booked_day(dock, [sample_booking("ann", "13:00", 120, 20, min_minutes: 60)])
  day.close(at("13:00"), at("16:00"), at("08:00"))
  day.reopen(0, 0, at("08:00"))
  expect offer_to(edit day, copy day.trips, "12:30") == ["ann 13:00-15:00"]
  day
}

test "a round has to be answered later than now" {
  var day = day_with_offer()
  expect offer_to(edit day, [], each("09:59", "10:00"), now: "10:00") fails :too_late
  expect offer_to(edit day, [], "10:01", now: "10:00").is_empty()
}

test "an offer holds a boat against bookings and free times, until the clock shows `answer_by`" {
  var day = day_with_offer()
  bob = sample_booking("bob", "14:00", 30)
  expect day.book(bob, at("12:29")) fails :no_boat
  expect not day.free_launches(30, at("12:29")).has(at("14:00"))
  expect day.free_launches(30, at("12:30")).has(at("14:00"))
  day.book(bob, at("12:30"))
}

test "an offer holds its berths" {
  var day = day_with_offer(narrow_dock(2))
  expect day.book(sample_booking("bob", each("13:09", "14:34"), 30), at("08:00")) fails :dock_busy
  day.book(sample_booking("bob", "13:10", 30), at("08:00"))
  expect described(day.open_offers(at("08:00"))) == ["ann 13:00-15:00"]
}

test "an offer holds its time against later rounds, until it lapses" {
  var day = day_with_offer()
  owed = copy day.trips
  expect offer_to(edit day, owed, "12:40", now: "12:29") == ["ann 15:30-17:30"]
  expect offer_to(edit day, owed, "12:40", now: "12:30") == ["ann 13:00-15:00"]
}

test "an offer whose time has been given away stays lapsed if the clock is set back" {
  var day = day_with_offer()
  day.book(sample_booking("bob", "14:00", 30), at("12:30"))
  expect day.open_offers(at("12:00")).is_empty()
}

test "an offer counts toward its customer's quota while it's open" {
  var day = day_with_offer()
  expect day.book(sample_booking("ann", "18:00", 30), at("12:29"), 18) fails :too_many_trips
  day.book(sample_booking("ann", "18:00", 30), at("12:30"), 18)
}

test "an offer counts toward the day's quota while it's open" {
  var day = day_with_offer(largest_dock())
  fill(edit day)  // Ann's trip is canceled, so her offer has the last place.
  expect offer_to(edit day, [day.trips[0]], "12:30").is_empty()
  expect day.book(sample_booking("bob", "22:00", 30), at("12:29")) fails :too_many_trips
  day.book(sample_booking("bob", "22:00", 30), at("12:30"))
}

test "a closure that's added or changed withdraws the offers, but not one that's refused" {
  var day = day_with_offer()
  expect day.close(at("10:00"), at("10:00"), at("08:00")) fails :ends_too_soon
  expect day.offers.size == 1

  if each(true, false) {
    day.close(at("10:00"), at("10:01"), at("08:00"))
  } else {
    day.reopen(0, 0, at("08:00"))
  }

  expect day.offers.is_empty()
}

test "an offer doesn't keep a delayed trip out of its time" {
  var day = day_with_offer()
  day.book(sample_booking("bob", "11:00", 60, max_delay: 120), at("08:00"))
  day.close(at("11:00"), at("13:00"), at("08:00"))
  expect outcomes(day) == ["canceled +120", "confirmed 13:00-14:00 +0"]
}

test "an offer keeps dusk after its trip, until it lapses" {
  var day = day_with_offer()
  expect day.change_dock(narrow_dock(dusk: "15:00"), at("12:29")) fails :dusk_too_early(_)
  day.change_dock(narrow_dock(dusk: "15:01"), at("12:29"))
  expect described(day.open_offers(at("12:29"))) == ["ann 13:00-15:00"]

  // It stays lapsed if the clock is set back.
  day.change_dock(narrow_dock(dusk: "15:00"), at("12:30"))
  expect day.open_offers(at("12:00")).is_empty()
}

test "an offer keeps a boat in the fleet, until it lapses" {
  var day = day_with_offer(narrow_dock(2))
  day.book(sample_booking("bob", "14:00", 30), at("08:00"))
  expect day.change_dock(narrow_dock(1), at("12:29")) fails :too_few_boats(2)
  day.change_dock(narrow_dock(1), at("12:30"))
}

test "a trip is owed time if a storm cancels it or its hold expires, but not if its customer does" {
  var day = booked_day(sample_dock(4, berths: 4), [
    sample_booking("ann", "12:00", 60),
    sample_booking("bo", "12:00", 60, max_delay: 60),
    sample_booking("cy", "12:00", 60, max_delay: 60),
    sample_booking("di", "12:00", 60),
  ])
  day.cancel(3, at("11:00"))
  day.close(0, none, at("11:55"))
  for index in [0, 2] { day.cancel(index, at("12:00")) }
  expect owed_at(day, "12:00") == ["ann"]

  day.expire_holds(at("12:51"))
  expect owed_at(day, "12:51") == ["ann", "bo"]
}

test "a trip that sails is owed the minutes that it lost once it has left" {
  var day = booked_day(sample_dock(3), [
    sample_booking("ann", "10:00", 180, min_minutes: 60),
    sample_booking("bo", "11:15", 60, min_minutes: 30),
    sample_booking("cy", "10:00", 30),
  ])
  day.close(at("12:00"), at("14:00"), at("11:00"))
  expect owed_at(day, "11:14") == ["ann"] and owed_at(day, "11:15") == ["ann", "bo"]
}
