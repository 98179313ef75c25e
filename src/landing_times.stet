// Finds times at which a number of boats can all land, if there are any. Every landing takes as
// long as every other, so one answer is the latest in each of its times, and one is the earliest.
// This is Simons's "barriers" method of scheduling equal jobs, run backward from the last.

// A boat may be due back at any time from `earliest` to `latest`.
pub data Window { earliest: Int, latest: Int }

// `free_berths` has a count for each minute, and runs past the end of the last landing that the
// windows allow.
pub data Arrivals { windows: List<Window>, free_berths: List<Int>, landing_minutes: Int }

// Returns the latest times that could be shared among the boats, from last to first. None of them
// is later than the limit that's in the same place in `limits`.
pub fn Arrivals.latest_times(self, limits: [Int]) -> List<Int>? {
  require limits.size == @windows.size

  windows = @windows.sorted_by(window => -window.latest)
  var bounds = List.filled_by(windows.size, turn => min(limits[turn], windows[turn].latest))
  loop {
    times = try @pack(bounds)
    match find_clash(windows, times) {
      :all_served => return times
      :hopeless => return none
      :too_late(turn, bound) => bounds[turn] = bound
    }
  }
}

// Returns the earliest such times, also from last to first. It runs the clock backward.
pub fn Arrivals.earliest_times(self) -> List<Int>? {
  last = @free_berths.size - @landing_minutes
  mirrored = Arrivals {
    windows: @windows.map(it => Window { earliest: last - it.latest, latest: last - it.earliest }),
    free_berths: @free_berths.reversed(),
    landing_minutes: @landing_minutes,
  }

  times = try mirrored.latest_times(List.filled(@windows.size, last))
  times.map(time => last - time).reversed()
}

// Gives each landing in turn the last berth that's free by its bound, whichever boat it's for.
fn Arrivals.pack(self, bounds: [Int]) -> List<Int>? {
  var free = copy @free_berths, times = List<Int>()
  for bound in bounds {
    var time = min(bound, times.last() else bound)
    loop {
      if time < 0 { return none }
      full = free[time..time + @landing_minutes].find_where(berths => berths <= 0) else break
      time += full - @landing_minutes
    }

    for minute in time..time + @landing_minutes { free[minute] -= 1 }
    times.push(time)
  }

  times
}

// With `too_late`, the landing at this turn can be no later than `bound` in any answer.
type Clash = all_served | too_late(turn: Int, bound: Int) | hopeless

// Hands each time to the boat that can least afford an earlier one, of those that can stay out that
// long. Both lists go from last to first.
fn find_clash(windows: [Window], times: [Int]) -> Clash {
  var able = Heap<Window>(), served = List<Window>()
  for time in times {
    while windows.get(served.size + able.size) is some(next) and next.latest >= time {
      able.push(next, needs_later)
    }

    boat = able.pop(needs_later) else panic("a landing's bound leaves a boat for it")
    if boat.earliest > time {
      // This boat and those since `turn` all need a later time than this. So one of them has to
      // take that turn, which went to a boat that could do without it.
      turn = served.find_last_where(other => needs_later(boat, other)) else return :hopeless
      latest = served[turn + 1..].map(other => other.latest).max() else boat.latest
      return :too_late(turn, max(latest, boat.latest))
    }

    served.push(boat)
  }

  :all_served
}

fn needs_later(one: Window, other: Window) -> Bool { one.earliest > other.earliest }
