// Books and finds a customer's own trips, and the credit that they have left.
part of state

pub data DatedTrip { date: time.Date, trip: Trip }

spec fn has_trip(day: Day, customer_id: Str) -> Bool {
  any trip in day.trips { trip.booking.customer.id == customer_id }
}

// Returns a customer's trips by date, and then in the order that they were booked. Customers'
// routes find trips only through this, so they never hold anyone else's.
pub fn State.trips_of(self, customer_id: Str) -> List<DatedTrip> {
  claim every found in result { found.trip.booking.customer.id == customer_id }

  // The indexes miss none of them, and find none twice.
  claim result == in_order(
    @days.entries().flat_map(row => trips_on(row.0, row.1, customer_id))
      + @canceled_rows_of(customer_id)
  )

  // A later booking has a greater id.
  trips = @listed_trips_of(customer_id) + @set_aside_trips_of(customer_id)
  trips.sorted_by(found => (found.date, found.trip.booking.id[..]))
}

pub spec fn in_order(trips: [DatedTrip]) -> [DatedTrip] {
  trips.sorted_by(found => (found.date, found.trip.booking.id[..]))
}

fn State.set_aside_trips_of(self, customer_id: Str) -> List<DatedTrip> {
  claim result == @canceled_rows_of(customer_id)

  @canceled.all_with_key(it => it.customer, customer_id).values()
}

pub spec fn State.canceled_rows_of(self, customer_id: Str) -> [DatedTrip] {
  @canceled.entries().filter(row => row.1.trip.booking.customer.id == customer_id).map(row => row.1)
}

// Returns those that are in their days' rows.
fn State.listed_trips_of(self, customer_id: Str) -> List<DatedTrip> {
  claim every found in result { found.trip.booking.customer.id == customer_id }
  claim result == @days.entries().flat_map(row => trips_on(row.0, row.1, customer_id))

  dates = @dates_of(customer_id)
  spec rows = @rows_of(customer_id)
  proof filter_flat_map(
    @days.entries(),
    row => has_trip(row.1, customer_id),
    row => trips_on(row.0, row.1, customer_id),
  )
  var trips = List<DatedTrip>()
  for index, date in dates {
    invariant trips == rows[..index].flat_map(row => trips_on(row.0, row.1, customer_id))

    own = @days.read(date, day => day.trips.filter(trip => trip.booking.customer.id == customer_id))
      else panic("the index has only days that exist")
    trips.append(own.map(trip => DatedTrip { date, trip }))
  }

  trips
}

pub spec fn trips_on(date: time.Date, day: Day, customer_id: Str) -> List<DatedTrip> {
  day.trips
    .filter(trip => trip.booking.customer.id == customer_id)
    .map(trip => DatedTrip { date, trip })
}

fn State.dates_of(self, customer_id: Str) -> List<time.Date> {
  claim result == @rows_of(customer_id).map(row => row.0)

  dates = @days.all_with_key(it => it.customer, customer_id).keys()
  spec expected = @rows_of(customer_id).map(row => row.0)
  prove every date in dates { expected.has(date) }
  prove every date in expected { dates.has(date) }
  proof same_members_sorted(dates, expected, (a, b) => a < b)
  dates
}

spec fn State.rows_of(self, customer_id: Str) -> [(time.Date, Day)] {
  @days.entries().filter(row => has_trip(row.1, customer_id))
}

// Returns the minutes of rain checks that a customer has left. It's worked out from their trips, so
// there's no second ledger to disagree with them.
pub fn State.credit_of(self, customer_id: Str) -> Int {
  claim result == @credit_left(customer_id)

  proof credit_adds_up(@days.entries(), customer_id)
  @trips_of(customer_id).sum(found => found.trip.credited - found.trip.booking.credit_used)
}

pub spec fn State.credit_left(self, customer_id: Str) -> Int {
  @days.entries().sum(row => row.1.credit_left(customer_id))
    + @canceled.entries().sum(row => credit_from(row.1.trip, customer_id))
}

pub spec fn credit_from(trip: Trip, customer_id: Str) -> Int {
  if trip.booking.customer.id == customer_id { trip.credited - trip.booking.credit_used } else { 0 }
}

proof fn credit_adds_up(rows: [(time.Date, Day)], customer_id: Str) {
  decreases rows.size
  claim rows
      .flat_map(row => trips_on(row.0, row.1, customer_id))
      .sum(found => found.trip.credited - found.trip.booking.credit_used)
    == rows.sum(row => row.1.credit_left(customer_id))

  if rows.last() is not none { credit_adds_up(rows[..rows.size - 1], customer_id) }
}

// Books a trip on a day that has been set up, or fails with a Refusal. If the day's row has a
// canceled trip, one is set aside to make way, so the row grows only with the trips that stand.
pub fn State.book(edit self, date: time.Date, booking: Booking, now: Int) {
  require @days.has(date)

  // **Nobody's credit changes,** except by what this booking spends.
  claim if succeeds {
    every id: Text {
      @credit_left(id)
        == (old self).credit_left(id)
          - if id == booking.customer.id { booking.credit_used } else { 0 }
    }
  }

  var day = @days.get(date) else panic("the day has been set up")
  if day.trips.find_where(trip => trip.status is :canceled) is some(index) {
    @canceled.insert(day.trips[index].booking.id, DatedTrip { date, trip: day.trips[index] })
    day = day.without(index)
  }

  day.book(
    booking,
    now,
    @set_aside_trips_of(booking.customer.id).count(found => found.date == date),
  )
  @put_day(date, day)
}

// It's `days.put`, with the fact that the proof of a booking needs: a customer's credit changes by
// just what changed on that day.
fn State.put_day(edit self, date: time.Date, take day: Day) {
  claim @days.differs_only_at((old self).days, date) and identical(@days.row(date), some(old day))
  claim every id: Text {
    @credit_left(id) - (old day).credit_left(id)
      == (old self).credit_left(id) - ((old self).days.row(date)?.credit_left(id) else 0)
  }

  @days.put(date, day)
}
