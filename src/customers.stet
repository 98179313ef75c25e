// Finds a customer's own trips, and the credit that they have left.
part of state

pub data DatedTrip { date: time.Date, trip: Trip }

spec fn has_trip(day: Day, customer_id: Str) -> Bool {
  any trip in day.trips { trip.booking.customer.id == customer_id }
}

// Returns a customer's trips by date, and then in the order that they were booked. Customers'
// routes find trips only through this, so they never hold anyone else's.
pub fn State.trips_of(self, customer_id: Str) -> List<DatedTrip> {
  claim every found in result { found.trip.booking.customer.id == customer_id }

  // The index misses none of them, and finds none twice.
  claim result == @days.entries().flat_map(row => trips_on(row.0, row.1, customer_id))

  dates = @dates_of(customer_id)
  spec rows = @rows_of(customer_id)
  proof filter_flat_map(
    @days.entries(),
    row => has_trip(row.1, customer_id),
    row => trips_on(row.0, row.1, customer_id),
  )
  var trips = List<DatedTrip>()
  for index, date in dates {
    invariant trips == rows[..index].flat_map(row => trips_on(row.0, row.1, customer_id))

    own = @days.read(date, day => day.trips.filter(trip => trip.booking.customer.id == customer_id))
      else panic("the index has only days that exist")
    trips.append(own.map(trip => DatedTrip { date, trip }))
  }

  trips
}

pub spec fn trips_on(date: time.Date, day: Day, customer_id: Str) -> List<DatedTrip> {
  day.trips
    .filter(trip => trip.booking.customer.id == customer_id)
    .map(trip => DatedTrip { date, trip })
}

fn State.dates_of(self, customer_id: Str) -> List<time.Date> {
  claim result == @rows_of(customer_id).map(row => row.0)

  dates = @days.all_with_key(it => it.customer, customer_id).keys()
  spec expected = @rows_of(customer_id).map(row => row.0)
  prove every date in dates { expected.has(date) }
  prove every date in expected { dates.has(date) }
  proof same_members_sorted(dates, expected, (a, b) => a < b)
  dates
}

spec fn State.rows_of(self, customer_id: Str) -> [(time.Date, Day)] {
  @days.entries().filter(row => has_trip(row.1, customer_id))
}

// Returns the minutes of rain checks that a customer has left. It's worked out from their trips, so
// there's no second ledger to disagree with them.
pub fn State.credit_of(self, customer_id: Str) -> Int {
  claim result == @credit_left(customer_id)

  proof credit_adds_up(@days.entries(), customer_id)
  @trips_of(customer_id).sum(found => found.trip.credited - found.trip.booking.credit_used)
}

pub spec fn State.credit_left(self, customer_id: Str) -> Int {
  @days.entries().sum(row => row.1.credit_left(customer_id))
}

proof fn credit_adds_up(rows: [(time.Date, Day)], customer_id: Str) {
  decreases rows.size
  claim rows
      .flat_map(row => trips_on(row.0, row.1, customer_id))
      .sum(found => found.trip.credited - found.trip.booking.credit_used)
    == rows.sum(row => row.1.credit_left(customer_id))

  if rows.last() is not none { credit_adds_up(rows[..rows.size - 1], customer_id) }
}

// It's `days.put`, with the fact that the proof of a booking needs: a customer's credit changes by
// just what changed on that day.
pub fn State.put_day(edit self, date: time.Date, take day: Day) {
  claim @days.differs_only_at((old self).days, date) and identical(@days.row(date), some(old day))
  claim every id: Text {
    @credit_left(id) - (old day).credit_left(id)
      == (old self).credit_left(id) - ((old self).days.row(date)?.credit_left(id) else 0)
  }

  @days.put(date, day)
}
