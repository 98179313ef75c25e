// A last check of a plan before it's saved. It shares no code with the counting in traffic.stet, so
// that one mistake can't fool both.
import ./dock { Dock }
import ./trip { Trip }

data Span { from: Int, until: Int }

// Returns whether every boat exists and has one party at a time, and every briefing and landing has
// a berth.
pub fn fits_dock(dock: Dock, trips: [Trip]) -> Bool {
  var at_dock = List<Span>(), by_boat = List.filled(dock.boats, List<Span>())
  for trip in trips {
    if not trip.sails() { continue }
    if trip.boat > dock.boats { return false }

    briefing = Span { from: trip.slot.launch - dock.briefing_minutes, until: trip.slot.launch }
    landing = Span { from: trip.slot.back, until: trip.slot.back + dock.landing_minutes }
    at_dock.extend([briefing, landing])
    by_boat[trip.boat - 1].push(Span {
      from: briefing.from,
      until: landing.until + dock.service_minutes,
    })
  }

  at_most_at_once(dock.berths, at_dock) and by_boat.all(spans => at_most_at_once(1, spans))
}

// The number of spans under way only rises where one of them begins.
fn at_most_at_once(limit: Int, spans: [Span]) -> Bool {
  spans.all(span => spans.count(other => other.from <= span.from < other.until) <= limit)
}
