// These tests break each rule in `State.rules` on purpose. The routes never do, so nothing else
// would notice if a rule were weakened or removed.
import ./samples { at, sample_booking, sample_dock, yesterday }
import ./trip { Booking }

const date = time.Date { year: 2027, month: 3, day: 1 }

// Ann has a trip, and Bo has canceled one of 60 minutes.
fn sample_day() -> Day {
  var day = Day(sample_dock(2))
  day.book(sample_booking("ann", "10:00", 60), yesterday)
  day.book(sample_booking("bo", "12:00", 60), yesterday)
  day.cancel(1, yesterday)
  day
}

fn with_day(state: State, day: Day) -> State {
  var changed = copy state
  changed.days.put(date, day)
  changed
}

fn sample_state() -> State { with_day(State {}, sample_day()) }

// Returns whether the rules let this user turn `before` into `after`. Meg is the manager, Dan is a
// dockhand, and "" is the service itself.
fn may_save(user_id: Str, before: State, after: State) -> Bool {
  role = match user_id {
    "meg" => access.manager_role
    "dan" => access.dockhand_role
    else => access.customer_role
  }

  var tx = saved_state.fake_tx(user_id, Moment.epoch(), role)
  saved_state.run_rules(before, after, edit tx)
  tx.broken_rule is none
}

test "only a manager sets up a day" {
  user_id = each("ann", "dan", "meg")
  expect may_save(user_id, State {}, with_day(State {}, Day(sample_dock(1)))) == (user_id == "meg")
}

test "only a manager closes the lake" {
  var day = sample_day()
  day.close(0, 60, yesterday)
  (user_id, before) = (each("ann", "meg"), sample_state())
  expect may_save(user_id, before, with_day(before, day)) == (user_id == "meg")
}

test "only a manager corrects a day" {
  var day = sample_day()
  day.change_dock(sample_dock(1), yesterday)
  (user_id, before) = (each("ann", "meg"), sample_state())
  expect may_save(user_id, before, with_day(before, day)) == (user_id == "meg")
}

test "correcting a day changes no confirmed trip" {
  var day = sample_day()
  day.change_dock(sample_dock(1), yesterday)
  day.cancel(0, yesterday)
  before = sample_state()
  expect not may_save("meg", before, with_day(before, day))
}

test "a customer changes only their own trips" {
  var day = sample_day()
  day.cancel(0, yesterday)
  before = sample_state()
  expect may_save(each("ann", "meg"), before, with_day(before, day))
  expect not may_save(each("bo", ""), before, with_day(before, day))
}

test "a booking is kept, and its credit is never taken back" {
  var day = Day(sample_dock(2))
  before = sample_state()
  expect not may_save("meg", before, with_day(before, day))

  day.book(sample_booking("ann", "10:00", 60), yesterday)
  day.book(sample_booking("bo", "12:00", 60), yesterday)
  expect not may_save("meg", before, with_day(before, day))
}

test "nobody spends credit that they don't have" {
  var day = sample_day()
  (credit_used, before) = (each(60, 61), sample_state())
  day.book(Booking { ..sample_booking("bo", "14:00", 90), credit_used }, yesterday)
  expect may_save("bo", before, with_day(before, day)) == (credit_used == 60)
}

fn with_set_aside(state: State, trip: Trip) -> State {
  var changed = copy state
  changed.canceled.insert(trip.booking.id, DatedTrip { date, trip })
  changed
}

test "a canceled trip leaves its day only to be set aside, just as it was" {
  (before, canceled) = (sample_state(), sample_day().trips[1])
  var booked = copy before
  booked.book(date, sample_booking("cy", "14:00", 60), yesterday)
  expect may_save("cy", before, booked)

  without = with_day(before, sample_day().without(1))
  expect not may_save("cy", before, without)
  expect not may_save("cy", before, with_set_aside(before, canceled))
  expect may_save("cy", before, with_set_aside(without, canceled))

  var longer = Trip(sample_booking("bo", "12:00", 90))
  longer.cancel()
  expect not may_save("cy", before, with_set_aside(without, longer))
}

test "a trip that has been set aside is kept" {
  before = with_set_aside(State {}, sample_day().trips[1])
  var after = copy before
  after.canceled.remove("bo")
  expect not may_save("meg", before, after)
}

test "a day that's full of canceled trips takes a booking, but its row doesn't grow" {
  var shut = Day(sample_dock(1))
  for number in 0..max_trips {
    shut.book(sample_booking("{number}", "10:00", 60), yesterday)
    shut.cancel(number, yesterday)
  }

  (before, booking) = (with_day(State {}, shut), sample_booking("ann", "10:00", 60))
  var made_way = copy before
  made_way.book(date, booking, yesterday)
  expect may_save("ann", before, made_way)

  shut.book(booking, yesterday)
  expect not may_save("ann", before, with_day(before, shut))
}

const morning = LakeTime { date, minute: 480 }

// A storm has canceled Ann's trip.
fn after_storm() -> State {
  var day = sample_day()
  day.close(at("10:00"), at("11:00"), yesterday)
  with_day(State {}, day)
}

test "only a manager makes an offer, and only for a trip that hasn't had one" {
  var before = after_storm(), after = after_storm()
  expect after.make_offers(date, at("09:00"), morning).size == 1
  expect may_save("meg", before, after) and not may_save("ann", before, after)

  if each(true, false) { before.offered.insert("ann", date) } else { after.offered.remove("ann") }
  expect not may_save("meg", before, after)
}

test "a trip gets another offer only if a manager withdrew its last" {
  var before = after_storm()
  made = before.make_offers(date, at("09:00"), morning)
  var after = copy before
  after.forget_offers(made)
  expect not may_save("meg", before, after)

  after.days.put(date, after_storm().days.get(date) else panic("the day has been set up"))
  expect may_save("meg", before, after) and not may_save("ann", before, after)

  // Ann had declined it already.
  before.days = copy after.days
  expect not may_save("meg", before, after)
}
