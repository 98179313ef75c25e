// Helpers for the tests of day.stet's parts.
import ./samples { at, booked_day, sample_booking, sample_dock, yesterday }

fn boats_of(day: Day) -> List<Int> { day.trips.map(trip => Int(trip.boat)) }

// Ann and Dee are briefed from 11:50, on boats 2 and 3. Bob has canceled, so boat 1 is free.
fn day_with_a_free_boat() -> Day {
  var day = booked_day(
    sample_dock(4, berths: 3),
    ["bob", "ann", "dee"].map(name => sample_booking(name, "12:00", 60, min_minutes: 30)),
  )
  day.cancel(0, yesterday)
  day
}

fn owed_at(day: Day, time: Str) -> List<Text> {
  day.trips.filter(trip => trip.is_owed_time(at(time))).map(trip => trip.booking.id)
}
