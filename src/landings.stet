// Has recalled boats trade their landing times, so that as few as possible are short of their
// minimum. The times themselves stay the same, so the dock is no busier and the lake is clear just
// as soon.
import ./clock { Minute, minutes_per_day }

// A boat is due `back` for now, and could land at any time from `earliest` to `latest`. Landing at
// `enough` or later gives its customer their minimum. That's none if no landing would.
pub data Landing { back: Minute, earliest: Int, latest: Minute, enough: Int? }
  where earliest <= back <= latest

fn Landing.gives_minimum(self, back: Minute) -> Bool { @enough is some(enough) and enough <= back }

// A boat that has its minimum never trades it away.
pub fn Landing.accepts(self, back: Minute) -> Bool {
  @earliest <= back <= @latest and (@gives_minimum(back) or not @gives_minimum(@back))
}

// One pass saves as many as any order could. It's a matching of boats to times, so a boat that no
// chain of trades can save now can't be saved later, or by undoing a trade, except at another's
// cost.
pub fn save_minimums(edit landings: List<Landing>) {
  claim only_traded(old landings, landings)

  // **The times only change hands.**
  claim is_permutation(times_of(landings), times_of(old landings))

  for boat in 0..landings.size {
    landing = landings[boat]
    if landing.enough is none or landing.gives_minimum(landing.back) { continue }

    trades = find_trades(landings, landing.back)
    wanted = trades.keys().filter(back => landing.accepts(back) and landing.gives_minimum(back))
    take_landing(edit landings, boat, wanted.min() else continue, trades)
  }
}

pub spec fn times_of(landings: [Landing]) -> [Minute] { landings.map(landing => landing.back) }

// Gives a boat the landing that it wants, and makes the chain of trades that frees it.
fn take_landing(
  edit landings: List<Landing>,
  boat: Size,
  wanted: Minute,
  trades: Map<Minute, Trade>,
) {
  proved require boat < landings.size and landings[boat].accepts(wanted)
  proved require trades.has(wanted) and are_chains(landings, landings[boat].back, trades)
  claim only_traded(old landings, landings)
  claim is_permutation(times_of(landings), times_of(old landings))

  spec vacant = landings[boat].back
  landings[boat].back = wanted
  var taken = wanted
  while trades.get(taken) is some(trade) {
    invariant taken == vacant or trades.has(taken)

    // The boats in the rest of the chain haven't moved.
    invariant every time, later in trades {
      if later.moves <= moves_to_free(trades, taken) { landings[later.boat].back == time }
    }

    // One time is given out once too often, and the vacant one is missing.
    invariant every time: Minute {
      times_of(landings).count_of(time) + Int(time == vacant)
        == times_of(old landings).count_of(time) + Int(time == taken)
    }

    landings[trade.boat].back = trade.back
    taken = trade.back
  }
}

// Each boat is the same, but for a landing time that it accepts.
pub spec fn only_traded(before: [Landing], after: [Landing]) -> Bool {
  after.size == before.size and every boat, was in before {
    was.accepts(after[boat].back)
      and after[boat].earliest == was.earliest
      and after[boat].latest == was.latest
      and after[boat].enough == was.enough
  }
}

// A boat gives up its landing, and is due `back` at this time instead. `moves` counts the trades in
// its chain, up to and including this one.
data Trade { boat: Size, back: Minute, moves: Size }

fn moves_to_free(trades: Map<Minute, Trade>, time: Minute) -> Size {
  trades.get(time)?.moves else 0
}

// Each trade frees the time that it's listed under, and leads back to `vacant` without a cycle.
spec fn are_chains(landings: [Landing], vacant: Minute, trades: Map<Minute, Trade>) -> Bool {
  not trades.has(vacant) and every time, trade in trades {
    trade.boat < landings.size
      and landings[trade.boat].back == time
      and landings[trade.boat].accepts(trade.back)
      and (trade.back == vacant or trades.has(trade.back))
      and moves_to_free(trades, trade.back) < trade.moves
  }
}

// Returns each other landing that can be freed once the one at `vacant` is, with the trade that
// frees it. That trade takes `vacant` or another of these. The search is breadth first, so the
// chain that leads to each moves the fewest boats.
fn find_trades(landings: [Landing], vacant: Minute) -> Map<Minute, Trade> {
  claim are_chains(landings, vacant, result)

  var trades = Map<Minute, Trade>(), queue = Deque<Minute>()
  var is_freed = List.filled(minutes_per_day, false)
  is_freed[vacant] = true
  queue.push_back(vacant)
  while queue.pop_front() is some(back) {
    invariant are_chains(landings, vacant, trades)
    invariant every time: Minute { is_freed[time] == (time == vacant or trades.has(time)) }
    invariant every time in queue { is_freed[time] }

    moves = moves_to_free(trades, back) + 1
    for boat, landing in landings {
      invariant are_chains(landings, vacant, trades)
      invariant every time: Minute { is_freed[time] == (time == vacant or trades.has(time)) }
      invariant is_freed[back] and every time in queue { is_freed[time] }
      invariant moves_to_free(trades, back) < moves

      if is_freed[landing.back] or not landing.accepts(back) { continue }
      trades[landing.back] = Trade { boat, back, moves }
      is_freed[landing.back] = true
      queue.push_back(landing.back)
    }
  }

  trades
}
