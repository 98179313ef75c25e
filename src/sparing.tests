import ./day { Day }
import ./dock { Dock }
import ./samples { at, booked_day, outcomes, sample_booking, sample_dock }
import ./trip { Booking, Length }

fn ann(min_minutes: Length = 60) -> Booking { sample_booking("ann", "10:00", 240, 0, min_minutes) }

fn bob(min_minutes: Length = 60) -> Booking { sample_booking("bob", "12:00", 60, 0, min_minutes) }

fn narrow_day(bookings: [Booking]) -> Day {
  booked_day(Dock { ..sample_dock(3, berths: 1), dusk: at("20:00") }, bookings)
}

// Returns what becomes of these bookings when the lake is closed from 13:00 until 14:00.
fn after_storm(bookings: [Booking], entered: Str = "11:00") -> List<Text> {
  var day = narrow_day(bookings)
  day.close(at("13:00"), at("14:00"), at(entered))
  outcomes(day)
}

test "a recalled boat lands sooner, to spare a trip that the storm missed" {
  var day = narrow_day([ann(), bob()])
  day.close(at("13:00"), each(some(at("14:00")), none), at("11:00"))
  expect outcomes(day) == ["recalled 10:00-12:55 +65", "confirmed 12:00-13:00 +0"]
}

test "a boat that falls below its minimum anyway makes room" {
  expect after_storm([ann(200), bob()]) == ["recalled 10:00-12:55 +240", "confirmed 12:00-13:00 +0"]
}

test "no trip is spared at the cost of a minimum" {
  expect after_storm([ann(180), bob()]) == ["recalled 10:00-13:00 +60", "canceled +60"]
}

test "a trip that can get by with less time still gives way" {
  expect after_storm([ann(), bob(50)]) == ["recalled 10:00-13:00 +60", "confirmed 12:00-12:55 +5"]
}

test "several boats land sooner, in an order that keeps their minimums" {
  expect after_storm([ann(175), bob(), sample_booking("cy", "10:30", 240, min_minutes: 60)])
    == ["recalled 10:00-12:55 +65", "confirmed 12:00-13:00 +0", "recalled 10:30-12:50 +100"]
}

test "a boat makes room only if it still gets its recall minutes" {
  bookings = [ann(), sample_booking("bob", "12:50", 10)]
  expect after_storm(bookings, "12:45") == ["recalled 10:00-12:55 +65", "confirmed 12:50-13:00 +0"]
  expect after_storm(bookings, "12:46") == ["recalled 10:00-13:00 +60", "canceled +10"]
}

// Ann and Cy would land at 13:00 and 12:55. Bob would then give way to 12:50, which is Di's time.
test "a trip that gave way into a lost trip's time goes back, so that both keep theirs" {
  var day = booked_day(sample_dock(4, berths: 1), [
    ann(),
    sample_booking("cy", "10:30", 240, min_minutes: 60),
    bob(50),
    sample_booking("di", "11:30", 82),
  ])
  day.close(at("13:00"), at("14:00"), at("11:00"))
  expect outcomes(day) == [
    "recalled 10:00-12:47 +73",
    "recalled 10:30-12:42 +108",
    "confirmed 12:00-13:00 +0",
    "confirmed 11:30-12:52 +0",
  ]
}

test "no trip is spared if one that the storm hit would have to move for it" {
  var day = booked_day(sample_dock(4, berths: 1), [
    ann(),
    sample_booking("bob", "12:00", 57),
    sample_booking("cy", "11:30", 120, min_minutes: 60),
  ])
  day.close(at("13:00"), at("14:00"), at("11:00"))
  expect outcomes(day) == ["recalled 10:00-13:00 +60", "canceled +57", "confirmed 11:30-12:55 +35"]
}

// Ann and Cy would land at 13:00 and 12:55. Their minimums leave them one other landing, at 12:50.
test "if only one can be spared, it's a party that's being briefed, or else whoever booked first" {
  var waiting = [bob(), sample_booking("di", "12:20", 35)]
  is_bob_first = each(true, false)
  if not is_bob_first { waiting.reverse() }
  entered = each("11:00", "11:49", "11:50", "11:55")
  var day = booked_day(
    sample_dock(4, berths: 1),
    [ann(170), sample_booking("cy", "10:30", 240, min_minutes: 140)] + waiting,
  )

  day.close(at("13:00"), at("14:00"), at(entered))
  spared = day.trips.filter(trip => trip.status is :confirmed).map(trip => trip.booking.id)
  expect spared == [if is_bob_first or at(entered) >= at("11:50") { "bob" } else { "di" }]
}

test "a boat that provides nothing anyway comes in early, in place of one that would lose minutes" {
  expect after_storm([ann(200), bob(), sample_booking("cy", "10:30", 240, min_minutes: 60)])
    == ["recalled 10:00-12:50 +240", "confirmed 12:00-13:00 +0", "recalled 10:30-12:55 +95"]
}

// Both berths go to the recalled boats at 13:00, when Bob and Di were to land.
test "a party that's being briefed and can get by still gives way, while another trip is spared" {
  var day = booked_day(sample_dock(4), [
    ann(),
    sample_booking("cy", "10:30", 240, min_minutes: 60),
    bob(50),
    sample_booking("di", "12:30", 30),
  ])
  day.close(at("13:00"), at("14:00"), at("11:55"))
  expect outcomes(day) == [
    "recalled 10:00-13:00 +60",
    "recalled 10:30-12:55 +95",
    "confirmed 12:00-12:55 +5",
    "confirmed 12:30-13:00 +0",
  ]
}

test "a spared trip stays spared when the closure is changed" {
  var day = narrow_day([ann(), bob()])
  day.close(at("13:00"), none, at("11:00"))
  day.reopen(0, at("15:00"), at("11:30"))
  expect outcomes(day) == ["recalled 10:00-12:55 +65", "confirmed 12:00-13:00 +0"]
}

// Ann, Bob and Cy are out when the manager says at 11:48 that the lake will close at 12:00. Dee
// needs one of the two berths from 12:03.
fn short_warning(until: clock.Minute?, others: [Booking] = []) -> Day {
  var day = booked_day(Dock { ..sample_dock(4 + others.size), dusk: at("20:00") }, [
    sample_booking("ann", "09:00", 240, min_minutes: 60),
    sample_booking("bob", "09:30", 240, min_minutes: 60),
    sample_booking("cy", "10:00", 240, min_minutes: 60),
    sample_booking("dee", "12:13", 60),
  ])
  for booking in others { day.book(booking, at("08:00")) }
  day.close(at("12:00"), until, at("11:48"))
  day
}

const dee_is_spared: List<Text> = [
  "recalled 09:00-12:00 +60",
  "recalled 09:30-11:58 +92",
  "recalled 10:00-12:05 +120",
  "confirmed 12:13-13:13 +0",
]

type News = ends_sooner | same_end | evening_closure

test "a change that closes the lake no sooner for any boat leaves a spared trip its berth" {
  var day = short_warning(at("12:10"))
  expect outcomes(day) == dee_is_spared

  now = at(each("11:48", "11:52"))
  match each(News.all) {
    :ends_sooner => day.reopen(0, at("12:05"), now)
    :same_end => day.reopen(0, at("12:10"), now)
    :evening_closure => day.close(at("19:00"), at("20:00"), now)
  }

  expect outcomes(day) == dee_is_spared
}

test "a change that closes the lake sooner times the boats afresh" {
  var day = short_warning(at("12:10"))
  day.close(at("11:48"), at("12:10"), at("11:48"))
  expect outcomes(day) == [
    "recalled 09:00-11:58 +72",
    "recalled 09:30-11:58 +102",
    "recalled 10:00-12:03 +132",
    "confirmed 12:13-13:13 +0",
  ]
}

test "a boat comes in sooner once no trip that the storm missed needs that berth" {
  var day = short_warning(at("12:10"))
  is_given_up = each(true, false)
  if is_given_up { day.cancel(3, at("11:48")) }
  day.reopen(0, at(if is_given_up { "12:10" } else { "13:00" }), at("11:48"))
  expect outcomes(day)[2..] == ["recalled 10:00-12:03 +120", "canceled +60"]
}

test "a boat that was recalled earlier makes room, with its recall minutes from the change" {
  var day = short_warning(none)
  landings: List<Text> = [
    "recalled 09:00-12:00 +60",
    "recalled 09:30-12:00 +90",
    "recalled 10:00-12:05 +120",
  ]
  expect outcomes(day) == landings + ["on_hold +0"]

  now = each("11:48", "11:49")
  day.reopen(0, at("12:10"), at(now))
  expect outcomes(day) == if now == "11:48" { dee_is_spared } else { landings + ["canceled +60"] }
}

// Ann's trip ends at 12:00 anyway, and Bob needs all his time until then.
test "a boat that was never recalled, and that no closure catches, doesn't make room" {
  var day = booked_day(sample_dock(4), [
    sample_booking("ann", "09:00", 180, min_minutes: 60),
    sample_booking("bob", "09:30", 240, min_minutes: 150),
    sample_booking("cy", "10:00", 240, min_minutes: 120),
    sample_booking("dee", "12:13", 60),
  ])
  day.close(at("12:00"), none, at("11:48"))
  day.reopen(0, at("12:10"), at("11:48"))
  expect outcomes(day)[0] == "confirmed 09:00-12:00 +0" and outcomes(day)[3] == "canceled +60"
}

// The second closure leaves Bob short of his minimum, at 12:50. Cy then comes in sooner to make
// room for Dee, so that only her landing is in the way of the one that Bob would need.
test "a boat makes room for a trip even if that berth would have given another boat its minimum" {
  var day = booked_day(sample_dock(4), [
    sample_booking("ann", "10:00", 200, min_minutes: 175),
    sample_booking("bob", "10:00", 210, min_minutes: 174),
    sample_booking("cy", "10:30", 240, min_minutes: 60),
    sample_booking("dee", "12:22", 30),
  ])
  for from in ["12:58", "12:55"] { day.close(at(from), at("14:00"), at("12:00")) }

  expect outcomes(day) == [
    "recalled 10:00-12:55 +25",
    "recalled 10:00-12:47 +210",
    "recalled 10:30-12:50 +100",
    "confirmed 12:22-12:52 +0",
  ]
}

// The boats' landings take Dee's berth, and Eve is then planned into the one that they could have
// freed. So Dee loses her trip to the recall, as she does when the storm comes in one request.
test "boats don't make room for a missed hold if a trip that the storm hit would have to move" {
  eve = sample_booking("eve", "12:05", 60, max_delay: 60)
  var day = short_warning(none, [eve])
  day.reopen(0, at("12:10"), at("11:48"))
  expect outcomes(day)[3..] == ["canceled +60", "confirmed 12:15-13:15 +0"]
  expect outcomes(short_warning(at("12:10"), [eve])) == outcomes(day)
}
