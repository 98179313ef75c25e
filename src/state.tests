// These tests break each rule in `State.rules` on purpose. The routes never do, so nothing else
// would notice if a rule were weakened or removed.
import ./samples { at, sample_booking, sample_dock, yesterday }
import ./trip { Booking }

const date = time.Date { year: 2027, month: 3, day: 1 }

// Ann has a trip, and Bo has canceled one of 60 minutes.
fn sample_day() -> Day {
  var day = Day(sample_dock(2))
  day.book(sample_booking("ann", "10:00", 60), yesterday)
  day.book(sample_booking("bo", "12:00", 60), yesterday)
  day.cancel(1, yesterday)
  day
}

// Returns whether the rules let this user make this edit to the sample day. Meg is the manager.
fn is_allowed(user_id: Str, make_edit: fn(edit Day) fails day.Refusal) -> Bool {
  var before = State {}, changed = sample_day()
  before.days.put(date, changed)
  make_edit(edit changed)

  role = if user_id == "meg" { access.manager_role } else { 0 }
  var after = copy before, tx = saved_state.fake_tx(user_id, Moment.epoch(), role)
  after.days.put(date, changed)
  saved_state.run_rules(before, after, edit tx)
  tx.broken_rule is none
}

test "only a manager sets up a day" {
  role = each(0, access.dockhand_role, access.manager_role)
  var after = State {}, tx = saved_state.fake_tx("ann", Moment.epoch(), role)
  after.days.put(date, Day(sample_dock(1)))
  saved_state.run_rules(State {}, after, edit tx)
  expect (tx.broken_rule is none) == (role == access.manager_role)
}

test "only a manager closes the lake" {
  user_id = each("ann", "meg")
  expect is_allowed(user_id, changed => changed.close(0, 60, yesterday)) == (user_id == "meg")
}

test "only a manager corrects a day" {
  user_id = each("ann", "meg")
  expect is_allowed(user_id, changed => changed.change_dock(sample_dock(1), yesterday))
    == (user_id == "meg")
}

test "correcting a day changes no confirmed trip" {
  expect not is_allowed("meg", changed => {
    changed.change_dock(sample_dock(1), yesterday)
    changed.cancel(0, yesterday)
  })
}

test "a customer changes only their own trips" {
  expect is_allowed(each("ann", "meg"), changed => changed.cancel(0, yesterday))
  expect not is_allowed(each("bo", ""), changed => changed.cancel(0, yesterday))
}

test "a booking is kept, and its credit is never taken back" {
  expect not is_allowed("meg", changed => { changed = Day(sample_dock(2)) })
  expect not is_allowed("meg", changed => {
    changed = Day(sample_dock(2))
    changed.book(sample_booking("ann", "10:00", 60), yesterday)
    changed.book(sample_booking("bo", "12:00", 60), yesterday)
  })
}

test "nobody spends credit that they don't have" {
  credit_used = each(60, 61)
  booking = Booking { ..sample_booking("bo", "14:00", 90), credit_used }
  expect is_allowed("bo", changed => changed.book(booking, yesterday)) == (credit_used == 60)
}

// Returns whether the rules let Cy, who has no trips, make this change to the sample day.
fn may_change(make_change: fn(edit State) fails day.Refusal) -> Bool {
  var before = State {}, tx = saved_state.fake_tx("cy", Moment.epoch(), 0)
  before.days.put(date, sample_day())
  var after = copy before
  make_change(edit after)
  saved_state.run_rules(before, after, edit tx)
  tx.broken_rule is none
}

test "a canceled trip leaves its day only to be set aside, just as it was" {
  (canceled, without) = (DatedTrip { date, trip: sample_day().trips[1] }, sample_day().without(1))
  expect may_change(state => state.book(date, sample_booking("cy", "14:00", 60), yesterday))
  expect not may_change(state => state.days.put(date, without))
  expect not may_change(state => state.canceled.insert("bo", canceled))

  var longer = Trip(sample_booking("bo", "12:00", 90))
  longer.cancel()
  trip = each(canceled.trip, longer)
  expect (trip == canceled.trip) == may_change(state => {
    state.days.put(date, without)
    state.canceled.insert("bo", DatedTrip { date, trip })
  })
}

test "a trip that has been set aside is kept" {
  var before = State {}, tx = saved_state.fake_tx("meg", Moment.epoch(), access.manager_role)
  before.canceled.insert("bo", DatedTrip { date, trip: sample_day().trips[1] })
  var after = copy before
  after.canceled.remove("bo")
  saved_state.run_rules(before, after, edit tx)
  expect tx.broken_rule is not none
}

test "a day that's full of canceled trips takes a booking, but its row doesn't grow" {
  var shut = Day(sample_dock(1))
  for number in 0..max_trips {
    shut.book(sample_booking("{number}", "10:00", 60), yesterday)
    shut.cancel(number, yesterday)
  }

  var before = State {}, tx = saved_state.fake_tx("ann", Moment.epoch(), 0)
  before.days.put(date, shut)
  var after = copy before
  booking = sample_booking("ann", "10:00", 60)
  makes_way = each(true, false)
  if makes_way {
    after.book(date, booking, yesterday)
  } else {
    shut.book(booking, yesterday)
    after.days.put(date, shut)
  }

  saved_state.run_rules(before, after, edit tx)
  expect (tx.broken_rule is none) == makes_way
}

const morning = LakeTime { date, minute: 480 }

// A storm has canceled Ann's trip.
fn after_storm() -> State {
  var state = State {}, day = sample_day()
  day.close(at("10:00"), at("11:00"), yesterday)
  state.days.put(date, day)
  state
}

fn passes_rules(before: State, after: State, user_id: Str) -> Bool {
  role = if user_id == "meg" { access.manager_role } else { 0 }
  var tx = saved_state.fake_tx(user_id, Moment.epoch(), role)
  saved_state.run_rules(before, after, edit tx)
  tx.broken_rule is none
}

test "only a manager makes an offer, and only for a trip that hasn't had one" {
  var before = after_storm(), after = after_storm()
  expect after.make_offers(date, at("09:00"), morning).size == 1
  expect passes_rules(before, after, "meg") and not passes_rules(before, after, "ann")

  if each(true, false) { before.offered.insert("ann", date) } else { after.offered.remove("ann") }
  expect not passes_rules(before, after, "meg")
}

test "a trip gets another offer only if a manager withdrew its last" {
  var before = after_storm()
  made = before.make_offers(date, at("09:00"), morning)
  var after = copy before
  after.forget_offers(made)
  expect not passes_rules(before, after, "meg")

  after.days.put(date, after_storm().days.get(date) else panic("the day has been set up"))
  expect passes_rules(before, after, "meg") and not passes_rules(before, after, "ann")

  // Ann had declined it already.
  before.days = copy after.days
  expect not passes_rules(before, after, "meg")
}
