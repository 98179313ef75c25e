// Closes the lake on random days, and tries every way to land the boats that are recalled, in
// search of one that spares a trip. It works minute by minute, with none of the code that makes
// room.
import random { Rng }
import ./day { Day }
import ./dock { Dock, Slot }
import ./lake { Lake }
import ./planner
import ./recalls
import ./samples { booking_for, yesterday }
import ./slow_model { Spare, cutoff_at, is_touched }
import ./trip { Terms, Trip }

// One change to the closures. `plain` is what would become of the trips in `before` if no boat made
// room. `caught` lists the boats that a closure catches, or that were recalled earlier and haven't
// landed. A list of `backs` has a landing time for each.
data Replan { lake: Lake, cutoff: Int, before: List<Trip>, plain: List<Trip>, caught: List<Int> }

fn Replan.new(before: Day, lake: Lake, now: Int) -> Replan {
  cutoff = cutoff_at(before, now)
  caught = List.filled_by(before.trips.size, index => index).filter(index => {
    trip = before.trips[index]
    (trip.sails() and trip.slot.launch < cutoff and is_touched(lake, trip.slot))
      or (trip.status is :recalled and trip.slot.back > cutoff)
  })

  first = recalls.first_recall(before.lake, lake, before.trips, cutoff)
  plain = planner.replan(lake, first, cutoff, now).to_trips()
  Replan { lake, cutoff, before: before.trips, plain, caught }
}

fn slots_of(trips: [Trip]) -> List<Slot?> {
  trips.map(trip => if trip.sails() { some(trip.slot) } else { none })
}

fn Replan.backs_in(self, trips: [Trip]) -> List<Int> {
  @caught.map(index => Int(trips[index].slot.back))
}

// The trip hasn't left, no closure touches it, and it could still go when it was promised.
fn Replan.misses(self, index: Int) -> Bool {
  trip = @before[index]
  can_go = match trip.status {
    :confirmed => trip.slot.launch >= @cutoff
    :on_hold => trip.slot.launch - @lake.dock.briefing_minutes >= @cutoff
    :recalled | :canceled => false
  }

  can_go and not is_touched(@lake, trip.slot)
}

// The boat gets its recall minutes, keeps any minimum that it would have had, and isn't kept out.
fn Replan.can_land(self, index: Int, back: Int) -> Bool {
  was = @before[index]
  min(@cutoff + @lake.dock.recall_minutes, was.slot.back) <= back <= was.slot.back
    and (@plain[index].provided == 0 or back - was.slot.launch >= was.booking.terms.min_minutes)
}

fn Replan.clears_as_soon(self, backs: [Int]) -> Bool {
  plain = @backs_in(@plain)
  backs.all(back => plain.any(other => back <= other)) and @lake.closures.all(closure => {
    closure.until == closure.from
      or backs.count(back => back > closure.from) <= plain.count(back => back > closure.from)
  })
}

// Returns what's left for the boats that are caught, if every other trip can have its slot.
fn Replan.spare_with(self, slots: [Slot?]) -> Spare? {
  var spare = Spare(@lake.dock)
  for index, place in slots {
    if place is some(slot) and not @caught.has(index) { spare.use(slot) }
  }

  if spare.is_overbooked() { none } else { spare }
}

// Returns whether the boats can land among those trips, at no cost and in a way that's `wanted`.
fn Replan.has_way(self, slots: [Slot?], wanted: fn([Int]) -> Bool) -> Bool {
  @spare_with(slots) is some(spare) and @can_land_rest([], spare, wanted)
}

fn Replan.can_land_rest(self, backs: [Int], spare: Spare, wanted: fn([Int]) -> Bool) -> Bool {
  index = @caught.get(backs.size) else return wanted(backs)
  for back in 0..@lake.dock.dusk {
    if not @can_land(index, back) or not @clears_as_soon(backs + [back]) { continue }
    slot = Slot { launch: @before[index].slot.launch, back }
    if not spare.has_room_for(slot) { continue }
    var left = copy spare
    left.use(slot)
    if @can_land_rest(backs + [back], left, wanted) { return true }
  }

  false
}

// No trip that the storm missed is lost while the boats could make room for it.
fn Replan.check_none_is_lost(self, after: [Trip]) {
  for index, trip in after {
    if trip.sails() or not @misses(index) { continue }
    var slots = slots_of(after)
    slots[index] = @before[index].slot
    expect not @has_way(slots, _ => true)
    if @spare_with(slots) is not none { continue }

    // Another trip is in its way, which needn't be if that one could keep its own time.
    for other, was in @before {
      if not @misses(other) { continue }
      var both = copy slots
      both[other] = was.slot
      expect not @has_way(both, _ => true)
    }
  }
}

// The plan differs from the plain one only if that spares a trip, and then nobody pays for it but
// the recalled boats, in minutes above their minimums.
fn Replan.check_cost(self, after: [Trip]) {
  is_any_spared = any index, trip in after {
    @misses(index) and trip.sails() and not @plain[index].sails()
  }

  expect is_any_spared or slots_of(after) == slots_of(@plain)
  expect @clears_as_soon(@backs_in(after))
  for index, plain in @plain {
    trip = after[index]
    if @caught.has(index) {
      expect @can_land(index, trip.slot.back) and (trip.provided > 0 or plain.provided == 0)
    } else if plain.sails() and plain.slot.launch < @cutoff {
      expect trip == plain
    } else if plain.sails() {
      expect trip.sails()
      expect (trip.provided, -trip.slot.launch) >= (plain.provided, -plain.slot.launch)
    }
  }
}

// Returns by how many minutes in all these landings are later than the plain ones, and sooner.
fn Replan.shift_of(self, backs: [Int]) -> (Int, Int) {
  plain = @backs_in(@plain).sorted()
  var later = 0, sooner = 0
  for turn, back in backs.sorted() {
    later += max(back - plain[turn], 0)
    sooner += max(plain[turn] - back, 0)
  }

  (later, sooner)
}

// The boats are left out no longer than they have to be, and then come in no sooner.
fn Replan.check_least_shift(self, after: [Trip]) {
  shift = @shift_of(@backs_in(after))
  expect shift == (0, 0) or not @has_way(slots_of(after), backs => @shift_of(backs) < shift)
}

// Unless the lake is closed sooner than it was `earlier` for some boat, the recall leaves their
// berths to the confirmed trips that the storm missed, and they all still go.
fn Replan.check_no_berth_is_taken(self, earlier: Lake, after: [Trip]) {
  is_sooner = any index in @caught {
    Slot { launch, back } = @before[index].slot
    any end in launch + 1..=back {
      is_touched(@lake, Slot { launch, back: end })
        and not is_touched(earlier, Slot { launch, back: end })
    }
  }

  if is_sooner { return }
  var spare = Spare(@lake.dock)
  for index, was in @before {
    if was.sails() and was.slot.launch < @cutoff {
      spare.use(Slot { launch: was.slot.launch, back: @plain[index].slot.back })
    } else if was.status is :confirmed and @misses(index) {
      spare.use(was.slot)
      expect after[index].sails()
    }
  }

  expect not spare.is_overbooked()
}

fn check_change(before: Day, after: Day, now: Int) {
  replan = Replan(before, after.lake, now)
  replan.check_none_is_lost(after.trips)
  replan.check_cost(after.trips)
  replan.check_least_shift(after.trips)
  replan.check_no_berth_is_taken(before.lake, after.trips)
}

// A few boats are out on long trips, while others are briefed and land at about the storms' time.
fn busy_day(edit rng: Rng) -> Day {
  var day = Day(Dock {
    opens: 3,
    dusk: 80,
    boats: 3 + rng.below(7),
    berths: 1 + rng.below(3),
    briefing_minutes: 1 + rng.below(3),
    landing_minutes: 1 + rng.below(4),
    service_minutes: 1 + rng.below(4),
    recall_minutes: 1 + rng.below(4),
  })

  long_trips = 1 + rng.below(5)
  for number in 0..30 {
    is_long = number < long_trips
    launch = if is_long { 3 + rng.below(12) } else { 22 + rng.below(24) }
    minutes = if is_long { 38 + rng.below(20) - launch } else { 1 + rng.below(9) }
    least = if is_long { 24 + rng.below(14) - launch } else { minutes - rng.below(3) / 2 * 3 }
    terms = Terms { launch, minutes, max_delay: rng.below(3) / 2 * 9, min_minutes: max(least, 1) }
    day.book(booking_for("{number}", terms), yesterday) catch _ {}
  }

  day
}

test "a trip that the storm missed is spared whenever that's free, and at the least cost" (
  seed: u64,
) {
  var rng = random.new(seed)
  for _ in 0..10 {
    var day = busy_day(edit rng), now = 20
    for _ in 0..3 {
      now += rng.below(9)
      (before, cutoff) = (copy day, cutoff_at(day, now))
      from = max(31 + rng.below(8), cutoff)
      if day.lake.closures.is_empty() or rng.below(4) > 0 {
        day.close(from, if rng.below(4) == 0 { none } else { from + 1 + rng.below(5) }, now)
      } else {
        day.reopen(0, now + rng.below(20), now) catch _ { continue }
      }

      check_change(before, day, now)
    }
  }
}

// The warning is so short that some boats land after the lake has closed, among the briefings for
// its reopening.
test "later news of a storm costs no trip that it missed" (seed: u64) {
  var rng = random.new(seed)
  for _ in 0..300 {
    var day = busy_day(edit rng)
    from = 31 + rng.below(4)
    var now = from - day.lake.dock.recall_minutes - 1 - rng.below(3)
    day.close(from, if rng.below(3) == 0 { none } else { from + 1 + rng.below(3) }, now)
    for _ in 0..2 {
      now += rng.below(3) / 2
      before = copy day
      if rng.below(4) == 0 {
        day.close(70, 75, now)
      } else {
        day.reopen(0, from + rng.below(4), now) catch _ { continue }
      }

      check_change(before, day, now)
    }
  }
}
