// The lemmas that join the recall's and the planner's claims into one about a whole rebuild.
part of day

import ./capacity { berths_used, boats_used, end_of_work, fits_during, has_berth }
import ./reasons { lost_berth_to_recall }

proof fn steps_are_fair(lake: Lake, before: [Trip], recalled: [Trip], planned: [Trip], now: Int) {
  require fits(lake.dock, plan_of(before))
  require recalls.recalls_fairly(lake, before, recalled, now)
    and only_come_in_sooner(before, recalled, now)
  require planner.plans_fairly(lake, recalled, planned, now)
  claim is_fair_replan(lake, before, planned, now)

  prove launched_in(planned, now) == launched_in(recalled, now)
  prove every was in before {
    fits_during(lake.dock, plan_of(recalled), was.slot)
      or lost_berth_to_recall(lake.dock, was.slot, before, recalled)
  } by {
    only_recalls_overfill(lake.dock, before, recalled, was.slot, now)
  }
}

proof fn only_recalls_overfill(dock: Dock, before: [Trip], recalled: [Trip], slot: Slot, now: Int) {
  require fits(dock, plan_of(before)) and only_come_in_sooner(before, recalled, now)
  claim fits_during(dock, plan_of(recalled), slot)
    or lost_berth_to_recall(dock, slot, before, recalled)

  prove every minute in 0..end_of_work {
    boats_used(dock, plan_of(recalled), minute) <= boats_used(dock, plan_of(before), minute)
  }

  if not lost_berth_to_recall(dock, slot, before, recalled) {
    prove every minute in 0..end_of_work {
      if has_berth(dock, slot, minute) {
        berths_used(dock, plan_of(recalled), minute) <= berths_used(dock, plan_of(before), minute)
      }
    }
  }
}

spec fn only_come_in_sooner(before: [Trip], recalled: [Trip], now: Int) -> Bool {
  recalled.size == before.size and every index, was in before {
    trip = recalled[index]
    trip == was
      or (was.has_launched(now)
        and trip.status is :recalled
        and trip.slot.launch == was.slot.launch
        and trip.slot.back <= was.slot.back)
  }
}

proof fn renumbering_is_fair(lake: Lake, before: [Trip], planned: [Trip], after: [Trip], now: Int) {
  require is_fair_replan(lake, before, planned, now)
    and fleet.only_renumbered(lake.dock, planned, after, now)
  claim is_fair_replan(lake, before, after, now)

  prove plan_of(after) == plan_of(planned) and launched_in(after, now) == launched_in(planned, now)
}
