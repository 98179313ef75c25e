// A last check of a plan before it's saved. It shares no code with the counting in traffic.stet, so
// that one mistake can't fool both. Every Day is proved to pass, so it never holds up a closure.
import ./capacity { berths_used, fits, has_boat, plan_of }
import ./dock { Dock }
import ./fleet { have_own_boats }
import ./trip { Trip }

data Span { from: Int, until: Int }

// Returns whether every boat exists and has one party at a time, and every briefing and landing has
// a berth.
pub fn fits_dock(dock: Dock, trips: [Trip]) -> Bool {
  claim if is_sound(dock, trips) { result }

  var at_dock = List<Span>(), by_boat = List.filled(dock.boats, List<Span>())
  for index, trip in trips {
    invariant every minute: Int {
      under_way(at_dock, minute) == berths_used(dock, plan_of(trips[..index]), minute)
    }

    invariant every boat, spans in by_boat {
      every minute: Int {
        under_way(spans, minute) == parties_in(dock, trips[..index], boat + 1, minute)
      }
    }

    if not trip.sails() { continue }
    if trip.boat > dock.boats { return false }

    briefing = Span { from: trip.slot.launch - dock.briefing_minutes, until: trip.slot.launch }
    landing = Span { from: trip.slot.back, until: trip.slot.back + dock.landing_minutes }
    at_dock.extend([briefing, landing])
    by_boat[trip.boat - 1].push(Span {
      from: briefing.from,
      until: landing.until + dock.service_minutes,
    })
  }

  prove every span in at_dock {
    if is_sound(dock, trips) { under_way(at_dock, span.from) <= dock.berths }
  }

  at_most_at_once(dock.berths, at_dock) and by_boat.all(spans => at_most_at_once(1, spans))
}

// The number of spans under way only rises where one of them begins.
fn at_most_at_once(limit: Int, spans: [Span]) -> Bool {
  spans.all(span => spans.count(other => other.from <= span.from < other.until) <= limit)
}

spec fn is_sound(dock: Dock, trips: [Trip]) -> Bool {
  fits(dock, plan_of(trips))
    and have_own_boats(dock, trips)
    and every trip in trips { not trip.sails() or dock.opens <= trip.slot.launch }
}

spec fn under_way(spans: [Span], minute: Int) -> Int {
  spans.count(span => span.from <= minute < span.until)
}

spec fn parties_in(dock: Dock, trips: [Trip], boat: Int, minute: Int) -> Int {
  trips.count(trip => trip.sails() and trip.boat == boat and has_boat(dock, trip.slot, minute))
}

proof fn one_party_at_most(dock: Dock, trips: [Trip], boat: Int, minute: Int) {
  about parties_in
  claim if have_own_boats(dock, trips) { parties_in(dock, trips, boat, minute) <= 1 }
}
