// The lemmas that join the recall's and the planner's claims into one about a whole rebuild.
part of day

import ./capacity { fits_during }
import ./reasons { lost_berth_to_recall }

proof fn steps_are_fair(lake: Lake, before: [Trip], recalled: [Trip], planned: [Trip], now: Int) {
  require fits(lake.dock, plan_of(before))
  require recalls.recalls_fairly(lake, before, recalled, now)
    and only_come_in_sooner(before, recalled, now)
  require planner.plans_fairly(lake, recalled, planned, now)
  claim is_fair_replan(lake, before, planned, now)

  prove launched_in(planned, now) == launched_in(recalled, now)

  // The plan fitted before, and a recall adds nothing to it but a landing at a new time.
  prove every was in before {
    fits_during(lake.dock, plan_of(recalled), was.slot)
      or lost_berth_to_recall(lake.dock, was.slot, before, recalled)
  }
}

spec fn only_come_in_sooner(before: [Trip], recalled: [Trip], now: Int) -> Bool {
  recalled.size == before.size and every index, was in before {
    trip = recalled[index]
    trip == was
      or (was.has_launched(now)
        and trip.status is :recalled
        and trip.slot.launch == was.slot.launch
        and trip.slot.back <= was.slot.back)
  }
}

proof fn renumbering_is_fair(lake: Lake, before: [Trip], planned: [Trip], after: [Trip], now: Int) {
  require is_fair_replan(lake, before, planned, now)
    and fleet.only_renumbered(lake.dock, planned, after, now)
  claim is_fair_replan(lake, before, after, now)

  prove plan_of(after) == plan_of(planned) and launched_in(after, now) == launched_in(planned, now)
}
