import ./day { Day }
import ./samples { at, booked_day, described, narrow_dock, sample_booking }
import ./trip { Length }

const plenty = Allowance { minutes: 9999, trips: 20 }

// Describes the offers of a round that's made a minute before `answer_by`.
fn offers_on(
  day: Day,
  answer_by: Str = "12:30",
  allowance: Allowance = plenty,
  places: Int = 500,
) -> List<Text> {
  var traffic = Traffic(day.lake.dock)
  for trip in day.trips {
    if trip.sails() { traffic.add(trip.slot) }
  }

  owed = day.trips.filter(trip => trip.is_owed_time(at(answer_by) - 1))
  allowances = Map.of(owed, trip => (trip.booking.customer.id, allowance))
  described(choose_offers(day.lake, traffic, Demand { owed, allowances }, places, at(answer_by)))
}

// The lake was to be closed from 13:00 until 16:00, but that has been changed to `until`.
fn after_forecast(bookings: [Booking], until: Str = "13:00", dusk: Str = "20:00") -> Day {
  var day = booked_day(narrow_dock(dusk: dusk), bookings)
  day.close(at("13:00"), at("16:00"), at("08:00"))
  day.reopen(0, at(until), at("08:00"))
  day
}

fn false_alarm() -> Day {
  after_forecast([sample_booking("ann", "13:00", 120, min_minutes: 60)])
}

fn ann_and_bob(dusk: Str) -> Day {
  bookings = [sample_booking("ann", "13:00", 60, 0, 30), sample_booking("bob", "14:30", 60)]
  after_forecast(bookings, "14:00", dusk)
}

test "a canceled trip is offered its booked time, if it can be briefed after `answer_by`" {
  expect offers_on(false_alarm(), each("12:30", "12:50")) == ["ann 13:00-15:00"]
  expect offers_on(false_alarm(), "12:55") == ["ann 13:05-15:05"]
  expect offers_on(false_alarm(), "18:49") == ["ann 18:59-19:59"]
  expect offers_on(false_alarm(), each("18:50", "23:59")).is_empty()
}

test "booked times are given out first, and the rest get what's left" {
  expect offers_on(ann_and_bob("20:00")) == ["bob 14:30-15:30", "ann 16:00-17:00"]
  expect offers_on(ann_and_bob("16:00")) == ["bob 14:30-15:30"]
}

test "an offer is no longer than the customer's credit, and no shorter than their minimum" {
  expect offers_on(false_alarm(), allowance: Allowance { minutes: 70, trips: 1 })
    == ["ann 13:00-14:10"]
  expect offers_on(false_alarm(), allowance: Allowance { minutes: 59, trips: 1 }).is_empty()
}

test "a customer's offers share their credit and their quota, and everyone's share the day's" {
  first = sample_booking("ann", "13:00", 60, min_minutes: 30)
  day = after_forecast([
    first,
    Booking { ..sample_booking("ann", "14:30", 60, 0, 30), id: "again" },
  ])
  expect offers_on(day, allowance: Allowance { minutes: 100, trips: 2 })
    == ["ann 13:00-14:00", "again 14:30-15:10"]
  expect offers_on(day, allowance: Allowance { minutes: 120, trips: 1 }) == ["ann 13:00-14:00"]
  expect offers_on(day, places: 1) == ["ann 13:00-14:00"]
}

fn recalled_day(ann_minutes: Length) -> Day {
  var day = booked_day(narrow_dock(2), [
    sample_booking("ann", "10:00", ann_minutes, min_minutes: 60),
    sample_booking("bob", "12:30", 120, min_minutes: 60),
  ])
  day.close(at("13:00"), at("13:45"), at("12:45"))
  day
}

test "whoever has had the smallest share goes first, and 30 minutes is the least extra trip" {
  expect offers_on(recalled_day(240), "13:35") == ["bob 13:45-15:45", "ann 13:55-14:55"]
  expect offers_on(recalled_day(210), "13:35") == ["bob 13:45-15:45", "ann 13:55-14:25"]
  expect offers_on(recalled_day(209), "13:35") == ["bob 13:45-15:45"]
}

// Ann has had 49.86% of her trip, and Bob 49.84% of his.
test "shares are compared exactly" {
  var day = booked_day(narrow_dock(2), [
    sample_booking("ann", "10:00", 351, min_minutes: 60),
    sample_booking("bob", "10:25", 311, min_minutes: 60),
  ])
  day.close(at("13:00"), at("13:45"), at("12:00"))
  expect day.trips.map(trip => Int(trip.provided)) == [175, 155]
  expect offers_on(day, "13:35") == ["bob 13:45-16:21", "ann 13:55-16:51"]
}

test "a party that sailed is briefed only once it has landed, though another boat is free" {
  var day = booked_day(narrow_dock(2), [sample_booking("ann", "10:00", 240, min_minutes: 60)])
  day.close(at("13:00"), at("13:01"), at("11:00"))
  expect offers_on(day, "11:01") == ["ann 13:15-14:15"]
}

test "the longest time is offered, even if a shorter one is sooner" {
  var day = false_alarm()
  day.book(sample_booking("bob", "15:00", 60), at("08:00"))
  expect offers_on(day) == ["ann 16:30-18:30"]
}
