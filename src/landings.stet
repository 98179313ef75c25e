// Has recalled boats trade their landing times, so that as few as possible are short of their
// minimum. The times themselves stay the same, so the dock is no busier and the lake is clear just
// as soon.
import ./clock { Minute, minutes_per_day }

// A boat is due `back` for now, and could land at any time from `earliest` to `latest`. Landing at
// `enough` or later gives its customer their minimum. That's none if no landing would.
pub data Landing { back: Minute, earliest: Int, latest: Minute, enough: Int? }
  where earliest <= back <= latest

fn Landing.gives_minimum(self, back: Minute) -> Bool { @enough is some(enough) and enough <= back }

// A boat that has its minimum never trades it away.
fn Landing.accepts(self, back: Minute) -> Bool {
  @earliest <= back <= @latest and (@gives_minimum(back) or not @gives_minimum(@back))
}

// One pass saves as many as any order could. It's a matching of boats to times, so a boat that no
// chain of trades can save now can't be saved later, or by undoing a trade, except at another's
// cost.
pub fn save_minimums(edit landings: List<Landing>) {
  claim only_traded(old landings, landings)

  for boat in 0..landings.size {
    invariant only_traded(old landings, landings)

    landing = landings[boat]
    if landing.enough is none or landing.gives_minimum(landing.back) { continue }

    trades = find_trades(landings, landing.back)
    wanted = trades.keys().filter(back => landing.accepts(back) and landing.gives_minimum(back))
    var taken = wanted.min() else continue
    landings[boat].back = taken
    while trades.get(taken) is some(trade) {
      landings[trade.boat].back = trade.back
      taken = trade.back
    }
  }
}

// Each boat is the same, but for a landing time that it accepts.
pub spec fn only_traded(before: [Landing], after: [Landing]) -> Bool {
  after.size == before.size and every boat, was in before {
    was.accepts(after[boat].back)
      and after[boat].earliest == was.earliest
      and after[boat].latest == was.latest
      and after[boat].enough == was.enough
  }
}

// A boat gives up its landing, and is due `back` at this time instead.
data Trade { boat: Size, back: Minute }

// Returns each other landing that can be freed once the one at `vacant` is, with the trade that
// frees it. That trade takes `vacant` or another of these. The search is breadth first, so the
// chain that leads to each moves the fewest boats.
fn find_trades(landings: [Landing], vacant: Minute) -> Map<Minute, Trade> {
  claim every _, trade in result {
    trade.boat < landings.size and landings[trade.boat].accepts(trade.back)
  }

  var trades = Map<Minute, Trade>(), queue = Deque<Minute>()
  var is_freed = List.filled(minutes_per_day, false)
  is_freed[vacant] = true
  queue.push_back(vacant)
  while queue.pop_front() is some(back) {
    for boat, landing in landings {
      if is_freed[landing.back] or not landing.accepts(back) { continue }
      trades[landing.back] = Trade { boat, back }
      is_freed[landing.back] = true
      queue.push_back(landing.back)
    }
  }

  trades
}
