// Has the recalled boats make room for trips that the storm missed, and that would otherwise be
// lost. The search only proposes, and `recalls.retime` and the Draft check its answer.
import ./clock { Minute }
import ./draft { Draft }
import ./lake { Lake }
import ./landing_times { Arrivals, Window }
import ./landings { Landing, save_minimums }
import ./reasons { makes_room_freely }
import ./recalls
import ./traffic { Traffic }
import ./trip { Trip }

// `trips` are as they were before the closure, and `plain` is the plan in which no boat makes room.
pub fn spare_trips(trips: [Trip], plain: Draft) -> Draft {
  proved require every trip in trips {
    if trip.launched_before(plain.cutoff) { plain.water.lake.allows_launch(trip) }
  }

  proved require is_drafted_from(trips, plain, plain)
  claim result.water.lake == plain.water.lake and result.cutoff == plain.cutoff
  claim is_drafted_from(trips, plain, result) and costs_nothing(trips, plain, result)

  (lake, cutoff, first) = (plain.water.lake, plain.cutoff, plain.trips())
  if lost_trips(plain).is_empty() { return plain }

  // A boat that's in sooner may leave a gap for some other trip, whose move changes what room there
  // is. This ends, since each round but the last gives some trip a better slot.
  var best = copy plain
  loop {
    invariant best.water.lake == lake and best.cutoff == cutoff
    invariant is_drafted_from(trips, plain, best) and costs_nothing(trips, plain, best)

    var room = Room(trips, first, best)
    gave_way = broken_promises(best).filter(index => best.entries[index].slot is not none)
    for lost in lost_trips(best) { room.spare(best, lost, gave_way) }

    recalled = recalls.retime(lake, trips, first, room.backs(), cutoff) else return best
    var next = best.with_slots_restored(recalled, room.restored) else return best
    next.use_up_gaps(next.waiting())
    prove next.trips() == recalled
    if next.slots() == best.slots() { return next }
    best = next
  }
}

// The boats on the water are fairly recalled, and each of the other trips has its best slot.
pub spec fn is_drafted_from(trips: [Trip], plain: Draft, draft: Draft) -> Bool {
  recalls.are_called_in(draft.water.lake, trips, draft.trips(), draft.cutoff)
    and recalls.recalls_fairly(draft.water.lake, trips, plain.trips(), draft.trips(), draft.cutoff)
    and every index in 0..draft.entries.size { draft.has_best_slot(index) }
}

// **Sparing a trip costs no minimum, no other trip's place, and no time in clearing the lake.**
pub spec fn costs_nothing(trips: [Trip], plain: Draft, draft: Draft) -> Bool {
  draft.entries.size == plain.entries.size
    and makes_room_freely(plain.water.lake, trips, plain.trips(), draft.trips(), plain.cutoff)
    and every index, was in plain.entries {
      was.slot is none or draft.entries[index].slot is not none
    }
}

// Lists the trips whose promised slots are usable, but that have another slot or none.
// Parties that are being briefed come first, and then whoever booked first.
fn broken_promises(draft: Draft) -> List<Size> {
  List
    .filled_by(draft.entries.size, index => Size(index))
    .filter(index => draft.entries[index].slot != draft.entries[index].trip.slot)
    .filter(index => draft.has_usable_promise(index))
    .sorted_by(index => not draft.is_briefed(index))
}

fn lost_trips(draft: Draft) -> List<Size> {
  broken_promises(draft).filter(index => draft.entries[index].slot is none)
}

// A boat that could land at another time. Its `landing` is the one that it has in the plain plan.
data Boat { index: Size, landing: Landing }

// The boats that could make room, and the traffic that they have to land among. That includes the
// trips in `restored`, in the slots that they were promised.
type Room {
  lake: Lake,
  cutoff: Int,
  boats: List<Boat>,  // from the last to land to the first
  others: Traffic,
  plain_backs: List<Minute>,
  restored: List<Size> = [],
}

fn Room.new(trips: [Trip], first: [Trip], draft: Draft) -> Room {
  (lake, cutoff) = (draft.water.lake, draft.cutoff)
  var boats = List<Boat>(), others = Traffic(lake.dock)
  for index, entry in draft.entries {
    if recalls.leeway(lake, trips[index], first[index], cutoff) is some(landing) {
      boats.push(Boat { index, landing })
    } else if entry.trip.launched_before(cutoff) {
      others.add(entry.trip.slot)
    } else if entry.slot is some(slot) {
      others.add(slot)
    }
  }

  boats.sort_by(boat => -boat.landing.back)
  Room { lake, cutoff, boats, others, plain_backs: first.map(trip => trip.slot.back) }
}

// Spares a lost trip, if the boats can make room for it as well. If a trip that gave way has taken
// some of its time, they may make room for that one to go back too.
fn Room.spare(edit self, draft: Draft, lost: Size, gave_way: [Size]) {
  if @others.has_room_for(draft.entries[lost].trip.slot) {
    _ = @restore(draft, [lost])
    return
  }

  for other in gave_way {
    if not @restored.has(other) and @restore(draft, [other, lost]) { return }
  }
}

// Puts these trips in the slots that they were promised, unless there's no room for all of them.
fn Room.restore(edit self, draft: Draft, indexes: [Size]) -> Bool {
  var others = copy @others
  for index in indexes {
    entry = draft.entries[index]
    if entry.slot is some(slot) { others.remove(slot) }
    if not others.has_room_for(entry.trip.slot) { return false }
    others.add(entry.trip.slot)
  }

  if @arrivals(others).latest_times(@limits(others)) is none { return false }
  @others = others
  @restored.extend(indexes)
  true
}

fn Room.arrivals(self, others: Traffic) -> Arrivals {
  windows = @boats.map(boat => {
    Landing { earliest, latest, enough, .. } = boat.landing
    Window { earliest: max(earliest, enough else earliest), latest }
  })

  Arrivals {
    windows,
    free_berths: others.free_berths(),
    landing_minutes: @lake.dock.landing_minutes,
  }
}

// Returns how late each landing may be, from last to first, whichever boat it's for.
fn Room.limits(self, others: Traffic) -> List<Int> {
  // The last boat lands no later, and no more are out when a closure begins.
  starts = @lake.closure_starts()
  var limits = @boats.map(boat => {
    last = @boats[0].landing.back
    Int(starts.filter(from => boat.landing.back <= from < last).min() else last)
  })

  // Enough of them have been cleaned by the time that other parties need them.
  turnaround = @lake.dock.landing_minutes + @lake.dock.service_minutes
  var in_use = @boats.size
  for minute, free in others.free_boats() {
    while minute >= @cutoff and in_use > free {
      in_use -= 1
      limits[in_use] = min(limits[in_use], minute - turnaround)
    }
  }

  limits
}

// Returns the landings, from last to first. Each is later than in the plain plan only if it has to
// be, and then sooner only if it has to be.
fn Room.times(self) -> List<Int> {
  (arrivals, limits) = (@arrivals(@others), @limits(@others))
  earliest = arrivals.earliest_times() else panic("a trip is spared only if the boats can land")
  wanted = List.filled_by(
    limits.size,
    turn => min(limits[turn], max(@boats[turn].landing.back, earliest[turn])),
  )
  arrivals.latest_times(wanted) else panic("the earliest times are within these limits")
}

// Returns when each of the day's trips is due back. The boats keep their order as far as they can,
// but one that provides nothing anyway comes in early in place of one that would lose minutes.
fn Room.backs(self) -> List<Minute> {
  var waiting = copy @boats, indexes = List<Size>(), landings = List<Landing>()
  for time in @times() {
    turn = waiting.find_where(boat => boat.landing.enough is not none and boat.landing.back >= time)
      else waiting.find_where(boat => boat.landing.latest >= time)
      else panic("the times can be shared among the boats")
    Boat { index, landing } = waiting.remove(turn)
    indexes.push(index)
    landings.push(Landing { ..landing, back: time })
  }

  save_minimums(edit landings)
  var backs = copy @plain_backs
  for turn, index in indexes { backs[index] = landings[turn].back }

  backs
}
