// Closes the lake on random crowds of boats, and searches the other ways to land them for one that
// keeps more minimums. It works minute by minute, with none of the recall's own code.
import random { Rng }
import ./day { Day }
import ./dock { Dock, Slot }
import ./lake { Lake }
import ./recalls
import ./samples { booking_for, yesterday }
import ./slow_model { cutoff_at, first_closed_minute }
import ./trip { Terms, Trip }

// The trips that had launched when the manager changed the closures, as they were until then. A
// list of `backs` has a landing time for each.
data Recall { lake: Lake, trips: List<Trip>, cutoff: Int }

fn Recall.closes_on(self, trip: Trip) -> Int? { first_closed_minute(@lake, trip.slot) }

// A boat needs its recall minutes to come in, and never lands later than it was last due.
fn Recall.possible_backs(self, trip: Trip) -> List<Int> {
  soonest = min(@cutoff + @lake.dock.recall_minutes, trip.slot.back)
  List.filled_by(trip.slot.back - soonest + 1, wait => soonest + wait)
}

fn Recall.is_short(self, trip: Trip, back: Int) -> Bool {
  had = min(back, @closes_on(trip) else back) - trip.slot.launch
  min(had, trip.provided) < trip.booking.terms.min_minutes
}

// A boat that has no landing in `backs` yet is taken to stay out for as long as it may.
fn Recall.count_short(self, backs: [Int]) -> Int {
  var short = 0
  for index, trip in @trips {
    if @is_short(trip, backs.get(index) else trip.slot.back) { short += 1 }
  }

  short
}

// Their briefings are over, so only the landings compete for berths.
fn Recall.fits_dock(self, backs: [Int]) -> Bool {
  backs.all(minute => {
    backs.count(back => back <= minute < back + @lake.dock.landing_minutes) <= @lake.dock.berths
  })
}

// The recall that ignores minimums. The boat that's due soonest chooses first, and takes the last
// free landing before the closure, or else the first one after.
fn Recall.plain_backs(self) -> List<Int> {
  var backs = @trips.map(trip => Int(trip.slot.back))
  for index in List.filled_by(backs.size, index => index).sorted_by(index => backs[index]) {
    closes = @closes_on(@trips[index]) else continue
    possible = @possible_backs(@trips[index])
    for back in possible.filter(it => it <= closes).reversed()
        + possible.filter(it => it > closes) {
      backs[index] = back
      if @fits_dock(backs) { break }
    }
  }

  backs
}

// The same, except that the boats stay as they were if the lake closes no sooner for any of them,
// and that would take a berth that the `missed` trips need.
fn Recall.first_backs(self, earlier: Lake, missed: [Slot]) -> List<Int> {
  plain = @plain_backs()
  is_sooner = @trips.any(trip => {
    @closes_on(trip) is some(closes)
      and closes < (first_closed_minute(earlier, trip.slot) else trip.slot.back)
  })

  Dock { berths, briefing_minutes, landing_minutes, .. } = @lake.dock
  takes_berth = any index, back in plain {
    any minute in back..min(back + landing_minutes, @trips[index].slot.back) {
      landings = (plain + missed.map(slot => Int(slot.back))).count(
        it => it <= minute < it + landing_minutes
      )
      landings + missed.count(slot => slot.launch - briefing_minutes <= minute < slot.launch)
        > berths
    }
  }

  if takes_berth and not is_sooner { @trips.map(trip => Int(trip.slot.back)) } else { plain }
}

fn Recall.clears_as_soon(self, backs: [Int], plain: [Int]) -> Bool {
  backs.all(back => plain.any(other => back <= other)) and @lake.closures.all(closure => {
    backs.count(back => back > closure.from) <= plain.count(back => back > closure.from)
  })
}

// Returns whether `backs` can be completed with fewer than `short` trips below their minimum, by
// landing the boats that a closure catches at any times that clear the lake as soon as `plain`.
fn Recall.has_better_times(self, backs: [Int], plain: [Int], short: Int) -> Bool {
  if @count_short(backs) >= short or not @fits_dock(backs) or not @clears_as_soon(backs, plain) {
    return false
  }

  trip = @trips.get(backs.size) else return true
  choices: List<Int> = if @closes_on(trip) is none {
    [Int(trip.slot.back)]
  } else {
    @possible_backs(trip)
  }

  choices.any(back => @has_better_times(backs + [back], plain, short))
}

// The same, but by handing the `unused` landings to any boats that are recalled, now or earlier.
fn Recall.has_better_order(self, backs: [Int], unused: [Int], short: Int) -> Bool {
  if @count_short(backs) >= short { return false }

  trip = @trips.get(backs.size) else return true
  for index, back in unused {
    can_take = if @is_recalled(trip) {
      @possible_backs(trip).has(back)
    } else {
      back == trip.slot.back
    }

    if can_take
        and @has_better_order(backs + [back], unused[..index] + unused[index + 1..], short) {
      return true
    }
  }

  false
}

fn Recall.is_recalled(self, trip: Trip) -> Bool {
  trip.status is :recalled or @closes_on(trip) is not none
}

fn check_recalls(before: Day, after: Day, cutoff: Int) {
  var recall = Recall { lake: after.lake, trips: [], cutoff }, backs = List<Int>()
  for index, was in before.trips {
    if not was.sails() or was.slot.launch >= cutoff { continue }
    trip = after.trips[index]
    recall.trips.push(was)
    backs.push(trip.slot.back)
    expect recall.possible_backs(was).has(trip.slot.back)
    expect (trip.provided == 0) == recall.is_short(was, trip.slot.back)
    expect if recall.is_recalled(was) { trip.status is :recalled } else { trip == was }
  }

  missed = before.trips.filter(trip => {
    trip.status is :confirmed and trip.slot.launch >= cutoff and recall.closes_on(trip) is none
  })

  plain = recall.first_backs(before.lake, missed.map(trip => trip.slot))
  short = recall.count_short(backs)
  expect recall.fits_dock(backs) and recall.clears_as_soon(backs, plain)
  expect not recall.has_better_order([], backs, short)
  expect not recall.has_better_times([], plain, short)

  // A landing changes only to save a minimum, and never at the cost of another. After that it may
  // change to spare a trip, which spared_trips.tests checks.
  traded = recalls.first_recall(before.lake, after.lake, before.trips, cutoff)
    .filter(trip => trip.sails() and trip.slot.launch < cutoff)
    .map(trip => Int(trip.slot.back))
  expect traded == plain or recall.count_short(traded) < recall.count_short(plain)
  for index, trip in recall.trips {
    expect recall.is_short(trip, plain[index]) or not recall.is_short(trip, backs[index])
  }
}

// Most of the boats are due back, and reach their minimums, at about the time of the storms.
fn crowded_day(edit rng: Rng) -> Day {
  var day = Day(Dock {
    opens: 5,
    dusk: 90,
    boats: 6,
    berths: 1 + rng.below(3),
    briefing_minutes: 1,
    landing_minutes: 1 + rng.below(4),
    service_minutes: 1,
    recall_minutes: 1 + rng.below(4),
  })

  for number in 0..10 {
    launch = 5 + rng.below(if rng.below(6) == 0 { 30 } else { 10 })
    minutes = max(30 + rng.below(25) - launch, 1)
    min_minutes = (22 + rng.below(14) - launch).clamp(1, minutes)
    terms = Terms { launch, minutes, max_delay: 0, min_minutes }
    day.book(booking_for("{number}", terms), yesterday) catch _ {}
  }

  day
}

test "no other way to land the boats keeps more minimums" (seed: u64) {
  var rng = random.new(seed)
  for _ in 0..10 {
    var day = crowded_day(edit rng), now = 12
    for _ in 0..3 {
      now += rng.below(12)
      before = copy day
      from = max(26 + rng.below(10), cutoff_at(day, now))
      if day.lake.closures.is_empty() or rng.below(4) > 0 {
        day.close(from, from + 1 + rng.below(2) * 20, now)
      } else {
        day.reopen(0, now + rng.below(20), now) catch _ { continue }
      }

      check_recalls(before, day, cutoff_at(before, now))
    }
  }
}
