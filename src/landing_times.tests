import random

// Adds every set of times at which the boats can land to `found`, each from last to first.
fn search(arrivals: Arrivals, backs: [Int], edit found: Set<List<Int>>) {
  window = arrivals.windows.get(backs.size) else {
    found.add(backs.sorted().reversed())
    return
  }

  for back in window.earliest..=window.latest {
    is_free = every minute in back..back + arrivals.landing_minutes {
      backs.count(other => other <= minute < other + arrivals.landing_minutes)
        < arrivals.free_berths[minute]
    }

    if is_free { search(arrivals, backs + [back], edit found) }
  }
}

fn is_no_later(times: [Int], limits: [Int]) -> Bool {
  every turn, time in times { time <= limits[turn] }
}

test "the times are the latest and the earliest of all that a search finds" (seed: u64) {
  var rng = random.new(seed)
  for _ in 0..20 {
    windows = List.filled_by(1 + rng.below(5), _ => {
      earliest = rng.below(10)
      Window { earliest, latest: earliest + rng.below(9) }
    })

    berths = 1 + rng.below(2)
    free_berths = List.filled_by(21, _ => berths - rng.below(8) / 7)
    arrivals = Arrivals { windows, free_berths, landing_minutes: 1 + rng.below(4) }
    var found = Set<List<Int>>()
    search(arrivals, [], edit found)
    answers = found.keys()
    match arrivals.earliest_times() {
      some(first) => expect found.has(first) and answers.all(times => is_no_later(first, times))
      none => expect answers.is_empty()
    }

    limits = List.filled_by(windows.size, turn => 12 + rng.below(9) - 2 * turn)
    allowed = answers.filter(times => is_no_later(times, limits))
    match arrivals.latest_times(limits) {
      some(last) => expect allowed.has(last) and allowed.all(times => is_no_later(times, last))
      none => expect allowed.is_empty()
    }
  }
}

test "the last landing is brought forward for a boat that can't be any sooner or later" {
  windows = [Window { earliest: 0, latest: 10 }, Window { earliest: 7, latest: 7 }]
  arrivals = Arrivals { windows, free_berths: List.filled(20, 1), landing_minutes: 5 }
  expect arrivals.latest_times([10, 10]) == [7, 2]
  expect arrivals.earliest_times() == [7, 0]
}
