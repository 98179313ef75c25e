// Has the boats that a closure catches make room for trips that the storm missed, and that would
// otherwise be lost. The search only proposes, and `recalls.retime` and the Draft check its answer.
import ./clock { Minute }
import ./dock { Slot }
import ./draft { Draft }
import ./lake { Lake }
import ./landing_times { Arrivals, Window }
import ./landings { Landing, save_minimums }
import ./recalls
import ./traffic { Traffic }
import ./trip { Trip }

// `trips` are as they were before the closure, and `plain` is the plan in which no boat makes room.
pub fn spare_trips(trips: [Trip], plain: Draft) -> Draft {
  (lake, now, first) = (plain.water.lake, plain.now, plain.trips())
  if lost_trips(plain).is_empty() { return plain }

  // A boat that's in sooner may leave a gap for some other trip, whose move changes what room there
  // is. This ends, since each round but the last gives some trip a better slot.
  var best = copy plain
  loop {
    var room = Room(trips, first, best)
    spared = lost_trips(best).filter(index => room.admit(first[index].slot))
    recalled = recalls.retime(lake, trips, first, room.backs(), now) else return best
    var next = best.with_promises_kept(recalled, spared) else return best
    next.use_up_gaps()
    if next.slots() == best.slots() { return next }
    best = next
  }
}

// Lists the trips that have no place, though they could go as promised if there were room. Parties
// that are being briefed come first, and then whoever booked first.
fn lost_trips(draft: Draft) -> List<Size> {
  dock = draft.water.lake.dock
  List
    .filled_by(draft.entries.size, index => Size(index))
    .filter(index => draft.entries[index].slot is none and draft.can_go_as_promised(index))
    .sorted_by(index => dock.briefing_starts(draft.entries[index].trip.slot.launch) >= draft.now)
}

// A boat that could land at another time. Its `landing` is the one that it has in the plain plan.
data Boat { index: Size, landing: Landing }

// The boats that could make room, and the traffic that they have to land among.
type Room { lake: Lake, now: Int, boats: List<Boat>, others: Traffic, plain_backs: List<Minute> }

fn Room.new(trips: [Trip], first: [Trip], draft: Draft) -> Room {
  (lake, now) = (draft.water.lake, draft.now)
  var boats = List<Boat>(), others = Traffic(lake.dock)
  for index, entry in draft.entries {
    if recalls.leeway(lake, trips[index], first[index], now) is some(landing) {
      boats.push(Boat { index, landing })
    } else if entry.trip.has_launched(now) {
      others.add(entry.trip.slot)
    } else if entry.slot is some(slot) {
      others.add(slot)
    }
  }

  boats.sort_by(boat => -boat.landing.back)
  Room { lake, now, boats, others, plain_backs: first.map(trip => trip.slot.back) }
}

// Adds a trip in this slot, if the boats can make room for it as well.
fn Room.admit(edit self, slot: Slot) -> Bool {
  if not @others.has_room_for(slot) { return false }

  @others.add(slot)
  can_land = @arrivals().latest_times(@limits()) is not none
  if not can_land { @others.remove(slot) }
  can_land
}

fn Room.arrivals(self) -> Arrivals {
  windows = @boats.map(boat => {
    Landing { earliest, latest, enough, .. } = boat.landing
    Window { earliest: max(earliest, enough else earliest), latest }
  })

  Arrivals {
    windows,
    free_berths: @others.free_berths(),
    landing_minutes: @lake.dock.landing_minutes,
  }
}

// Returns how late each landing may be, from last to first, whichever boat it's for.
fn Room.limits(self) -> List<Int> {
  // The last boat lands no later, and no more are out when a closure begins.
  starts = @lake.closure_starts()
  var limits = @boats
    .map(boat => {
      Int(starts.filter(from => boat.landing.back <= from).min() else @boats[0].landing.back)
    })
    .map(limit => min(limit, @boats[0].landing.back))

  // Enough of them have been cleaned by the time that other parties need them.
  turnaround = @lake.dock.landing_minutes + @lake.dock.service_minutes
  var in_use = @boats.size
  for minute, free in @others.free_boats() {
    while minute >= @now and in_use > free {
      in_use -= 1
      limits[in_use] = min(limits[in_use], minute - turnaround)
    }
  }

  limits
}

// Returns the landings, from last to first. Each is later than in the plain plan only if it has to
// be, and then sooner only if it has to be.
fn Room.times(self) -> List<Int> {
  (arrivals, limits) = (@arrivals(), @limits())
  earliest = arrivals.earliest_times() else panic("a trip is admitted only if the boats can land")
  wanted = List.filled_by(
    limits.size,
    turn => min(limits[turn], max(@boats[turn].landing.back, earliest[turn])),
  )
  arrivals.latest_times(wanted) else panic("the earliest times are within these limits")
}

// Returns when each of the day's trips is due back. The boats keep their order as far as they can,
// but one that provides nothing anyway comes in early in place of one that would lose minutes.
fn Room.backs(self) -> List<Minute> {
  var waiting = copy @boats, indexes = List<Size>(), landings = List<Landing>()
  for time in @times() {
    turn = waiting.find_where(boat => boat.landing.enough is not none and boat.landing.back >= time)
      else waiting.find_where(boat => boat.landing.latest >= time)
      else panic("the times can be shared among the boats")
    Boat { index, landing } = waiting.remove(turn)
    indexes.push(index)
    landings.push(Landing { ..landing, back: time })
  }

  save_minimums(edit landings)
  var backs = copy @plain_backs
  for turn, index in indexes { backs[index] = landings[turn].back }

  backs
}
