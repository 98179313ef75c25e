// Docks and bookings for the tests of the plan.
import ./clock { ClockTime, Minute }
import ./dock { Berths, Boats, Dock }
import ./trip { Booking, Customer, Length, Terms }

pub const yesterday = -1

pub fn at(text: Str) -> Minute { ClockTime.read(text)?.minute else panic("that isn't a time") }

pub fn sample_dock(boats: Boats, berths: Berths = 2) -> Dock {
  Dock {
    opens: at("09:00"),
    dusk: at("18:00"),
    boats,
    berths,
    briefing_minutes: 10,
    landing_minutes: 5,
    service_minutes: 15,
    recall_minutes: 10,
  }
}

pub fn booking_for(name: Str, terms: Terms) -> Booking {
  Booking { id: name, customer: Customer { id: name, name }, terms }
}

// By default, the customer accepts neither a delay nor a shorter trip.
pub fn sample_booking(
  name: Str,
  launch: Str,
  minutes: Length,
  max_delay: Minute = 0,
  min_minutes: Length? = none,
) -> Booking {
  booking_for(name, Terms {
    launch: at(launch),
    minutes,
    max_delay,
    min_minutes: min_minutes else minutes,
  })
}
