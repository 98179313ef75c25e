// Plans the trips that haven't left yet around the lake's closures, and shares out the lost time.
//
// It's a heuristic, which drafts the day in a few ways and keeps the fairest. Nothing here decides
// whether a slot is allowed, since a Draft takes no other kind.
part planner_holds

import ./capacity { fits, launched_in }
import ./draft { Draft, keeps_held_slot, keeps_usable_slot }
import ./lake { Lake }
import ./trip { Trip }

// A closure is planned inside one change to the store, which is refused if it takes over a second.
// So these two keep the number of searches about the same, however many trips there are to move.
// The first is the step by which trips are shortened, in percent of what was paid for.
table share_step(trips: Size) -> Int {
  0..=75    => 5
  76..=150  => 10
  151..=250 => 25
  else      => 50
}

const max_settling_searches = 1000

pub fn replan(lake: Lake, trips: [Trip], cutoff: Int, now: Int) -> Draft {
  proved require every trip in trips {
    if trip.launched_before(cutoff) { lake.suits(trip) }
  }

  proved require fits(lake.dock, launched_in(trips, cutoff))
  claim result.water.lake == lake and result.cutoff == cutoff and result.entries.size == trips.size
  claim every index, trip in trips {
    result.entries[index].trip == trip
      and result.has_best_slot(index)
      and keeps_usable_slot(lake, trips, result.entries[index], cutoff)
      and keeps_held_slot(lake, trips, result.entries[index], cutoff)
  }

  start = Draft(lake, trips, cutoff, now)
  waiting = start.waiting()
  if waiting.all(index => start.entries[index].slot is not none) { return start }
  arrange_with_holds_first(start, waiting)
}

// Plans these `waiting` trips, some of which have no place yet. Trips that aren't listed stay as
// they are.
fn arrange(start: Draft, waiting: [Size]) -> Draft {
  require waiting.any(index => start.entries[index].slot is none)
  claim result.builds_on(start)
  claim every index in waiting { index < result.entries.size and result.has_best_slot(index) }

  unplaced = waiting.filter(index => start.entries[index].slot is none)

  // Trips that still have their slots may be asked to give way too, until their briefing begins.
  anyone = waiting.filter(index => start.entries[index].slot is none or not start.is_briefed(index))

  // A tie goes to the first draft, which disturbs the fewest trips and keeps them in order.
  var best = copy start
  for movable in [unplaced, anyone] {
    in_order = movable.sorted_by(index => start.entries[index].trip.booking.terms.launch)
    most_urgent_first = movable.sorted_by(index => start.entries[index].trip.latest_launch())
    for order in [in_order, most_urgent_first] {
      draft = share_out(start, order)
      if fairness(draft, waiting) > fairness(best, waiting) { best = draft }
    }
  }

  // On a crowded day, the searches may have run out just after a move made room for another trip.
  best.use_up_gaps(waiting)
  best
}

// Drafts the day by moving only the trips in `order`, which take turns in that order.
fn share_out(start: Draft, order: [Size]) -> Draft {
  claim result.builds_on(start)

  // A trip that gives way still holds a slot, so it can't be canceled to make room for another.
  var squeezed = copy start
  for index in reverse order {
    squeezed.give_way(index, squeezed.entries[index].trip.booking.terms.min_minutes)
  }

  // Offer everyone the same share of their trip, and find the share that works out best.
  step = share_step(order.size)
  var best = copy squeezed, best_share = 0
  for share in 0..=100 by step {
    var draft = copy squeezed
    for index in order {
      draft.place(index, minutes_at(draft.entries[index].trip, share))
    }

    if fairness(draft, order) >= fairness(best, order) { (best, best_share) = (draft, share) }
  }

  // One tight spot may have held that share down, so go on raising it for those who have room.
  // Neither way of doing that is always the better.
  var nudged = copy best
  for share in best_share..100 by step {
    grow_into_gaps(edit best, order, share)
    grow_by_nudging(edit nudged, order, share + step)
  }

  settle(edit best, order)
  settle(edit nudged, order)
  if fairness(nudged, order) > fairness(best, order) { nudged } else { best }
}

// Lets each trip that's below this share grow toward it, while the others stay where they are.
fn grow_into_gaps(edit draft: Draft, order: [Size], share: Int) {
  for index in order {
    wanted = minutes_at(draft.entries[index].trip, share)
    if wanted > draft.entries[index].minutes() { draft.place(index, wanted) }
  }
}

// Moves every trip as late as it can go, and then brings each forward in turn at this share, or at
// the length that it has if that's more.
fn grow_by_nudging(edit draft: Draft, order: [Size], share: Int) {
  for index in reverse order { draft.give_way(index, draft.entries[index].minutes()) }
  for index in order {
    wanted = max(minutes_at(draft.entries[index].trip, share), draft.entries[index].minutes())
    draft.place(index, wanted)
  }
}

// Hands out enough of the minutes that are left for drafts to be compared.
fn settle(edit draft: Draft, order: [Size]) {
  for _ in 0..max_settling_searches.ceil_div(order.size) {
    if not draft.offer_gaps(order) { return }
  }
}

fn minutes_at(trip: Trip, share: Int) -> Int {
  max(trip.booking.terms.min_minutes, (trip.booking.terms.minutes * share).ceil_div(100))
}

// Of two drafts, the greater is fairer. It compares the percentage that the worst-off customer
// keeps, then the next worst and so on, which puts the fewest cancellations first. The total delay
// only breaks a tie.
fn fairness(draft: Draft, indexes: [Size]) -> (List<Int>, Int) {
  var shares = List<Int>(), delay = 0
  for index in indexes {
    entry = draft.entries[index]
    shares.push(entry.share())
    if entry.slot is some(slot) { delay += slot.launch - entry.trip.booking.terms.launch }
  }

  shares.sort()
  (shares, -delay)
}
