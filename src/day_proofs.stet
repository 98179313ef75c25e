// The lemmas that join the recall's and the planner's claims into one about a whole rebuild.
part of day

import ./capacity { fits_during, part_uses_less, plan_of }
import ./reasons {
  has_claim_to_its_time, is_fair_move, is_untouched, lost_berth_to_recall, makes_room_freely,
  out_after, untouched_plan,
}

// The boats were called in as in `first`, and then as in `recalled` once they had made room.
proof fn steps_are_fair(
  lake: Lake,
  before: [Trip],
  first: [Trip],
  recalled: [Trip],
  planned: [Trip],
  cutoff: Int,
) {
  require fits(lake.dock, plan_of(before)) and recalls.are_called_in(lake, before, first, cutoff)
  require recalls.are_called_in(lake, before, recalled, cutoff)
    and recalls.recalls_fairly(lake, before, first, recalled, cutoff)
    and makes_room_freely(lake, before, first, recalled, cutoff)
  require plans_fairly(lake, first, recalled, planned, cutoff)
  claim is_fair_replan(lake, before, first, planned, cutoff)
  claim if fits(lake.dock, untouched_plan(lake, first, cutoff)) {
    every index, was in before {
      if is_untouched(lake, was) { planned[index].status is :confirmed }
    }
  }

  prove every closure in lake.closures {
    out_after(planned, closure.from) == out_after(recalled, closure.from)
  }

  // The plan fitted before, and a recall adds nothing to it but a landing at a new time.
  prove every was in before {
    fits_during(lake.dock, plan_of(first), was.slot)
      or lost_berth_to_recall(lake.dock, was.slot, before, first)
  }

  part_uses_less(lake.dock, untouched_plan(lake, first, cutoff), plan_of(first))
}

// The boats that have left stay as they're `recalled`. A trip that no closure touches keeps a
// place, unless `first` needs more of the dock during its slot than there is.
spec fn plans_fairly(
  lake: Lake,
  first: [Trip],
  recalled: [Trip],
  planned: [Trip],
  cutoff: Int,
) -> Bool {
  planned.size == recalled.size and every index, was in recalled {
    if was.launched_before(cutoff) {
      planned[index] == was
    } else {
      is_fair_move(lake, was, planned[index], plan_of(planned), cutoff)
        and (planned[index].sails()
          or not is_untouched(lake, was)
          or not fits_during(lake.dock, untouched_plan(lake, first, cutoff), was.slot))
        and (planned[index].sails() or not has_claim_to_its_time(lake, first, was, cutoff))
    }
  }
}

proof fn renumbering_is_fair(
  lake: Lake,
  before: [Trip],
  first: [Trip],
  planned: [Trip],
  after: [Trip],
  keeps_boat: [Bool],
  cutoff: Int,
) {
  require is_fair_replan(lake, before, first, planned, cutoff)
    and fleet.only_renumbered(planned, after, keeps_boat)
  claim is_fair_replan(lake, before, first, after, cutoff)

  prove every closure in lake.closures {
    out_after(after, closure.from) == out_after(planned, closure.from)
  }
}
