// Docks and bookings for the tests of the plan.
import ./clock { ClockTime, Minute }
import ./day { Day, max_trips }
import ./dock { Berths, Boats, Dock }
import ./offer { Offer }
import ./rounds { Allowance, Demand }
import ./trip { Booking, Customer, Length, Terms, Trip }

pub const yesterday = -1

pub fn at(text: Str) -> Minute { ClockTime.read(text)?.minute else panic("that isn't a time") }

pub fn sample_dock(boats: Boats, berths: Berths = 2) -> Dock {
  Dock {
    opens: at("09:00"),
    dusk: at("18:00"),
    boats,
    berths,
    briefing_minutes: 10,
    landing_minutes: 5,
    service_minutes: 15,
    recall_minutes: 10,
  }
}

pub fn booking_for(name: Str, terms: Terms) -> Booking {
  Booking { id: name, customer: Customer { id: name, name }, terms }
}

// By default, the customer accepts neither a delay nor a shorter trip.
pub fn sample_booking(
  name: Str,
  launch: Str,
  minutes: Length,
  max_delay: Minute = 0,
  min_minutes: Length? = none,
) -> Booking {
  booking_for(name, Terms {
    launch: at(launch),
    minutes,
    max_delay,
    min_minutes: min_minutes else minutes,
  })
}

pub fn booked_day(dock: Dock, bookings: [Booking]) -> Day {
  var day = Day(dock)
  for booking in bookings { day.book(booking, yesterday) }

  day
}

// A dock with room for a day's whole quota of trips, and for more in the evening.
pub fn largest_dock() -> Dock { Dock { ..sample_dock(200, berths: 20), dusk: at("23:00") } }

// Books half-hour trips until the day has `count` in all. Trip number n launches n minutes after
// 09:00, and each 20 in turn belong to one customer, who's called "0", "1" and so on.
pub fn fill(edit day: Day, count: Int = max_trips, max_delay: Minute = 0) {
  for number in day.trips.size..count {
    launch = ClockTime(at("09:00") + number)
    day.book(sample_booking("{number / 20}", "{launch}", 30, max_delay), yesterday)
  }
}

// Describes each trip by its status, its times and its rain check, as in "recalled
// 10:00-10:40 +30".
pub fn outcomes(day: Day) -> List<Text> {
  day.trips.map(trip => {
    times = if trip.sails() {
      " {ClockTime(trip.slot.launch)}-{ClockTime(trip.slot.back)}"
    } else {
      ""
    }

    "{trip.status}{times} +{trip.credited}"
  })
}

// The dock that the tests of offers use.
pub fn narrow_dock(boats: Boats = 1, dusk: Str = "20:00") -> Dock {
  Dock { ..sample_dock(boats, berths: 1), dusk: at(dusk) }
}

// Describes each offer by its trip and its times, as in "ann 13:00-15:00".
pub fn described(offers: [Offer]) -> List<Text> {
  offers.map(offer => {
    "{offer.original.id} {ClockTime(offer.slot.launch)}-{ClockTime(offer.slot.back)}"
  })
}

// Makes a round for these trips, whose customers have credit and quota to spare.
pub fn offer_to(edit day: Day, owed: [Trip], answer_by: Str, now: Str = "08:00") -> List<Text> {
  allowances =
    Map.of(owed, trip => (trip.booking.customer.id, Allowance { minutes: 9999, trips: 20 }))
  described(day.make_offers(Demand { owed: copy owed, allowances }, at(answer_by), at(now)))
}
