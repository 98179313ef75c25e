// Books and finds a customer's own trips, and the credit that they have left.
part of state

pub data DatedTrip { date: time.Date, trip: Trip }

spec fn has_trip(day: Day, customer_id: Str) -> Bool {
  any trip in day.trips { trip.booking.customer.id == customer_id }
}

// Returns a customer's trips by date, and then in the order that they were booked. Customers'
// routes find trips only through this, so they never hold anyone else's.
pub fn State.trips_of(self, customer_id: Str) -> List<DatedTrip> {
  claim every found in result { found.trip.booking.customer.id == customer_id }

  // The indexes miss none of them, and find none twice.
  spec stored = @days.entries().flat_map(row => trips_on(row.0, row.1, customer_id))
    + @canceled_rows_of(customer_id).map(row => row.1)
  claim result == in_order(stored) and is_permutation(result, stored)

  in_order(@listed_trips_of(customer_id) + @set_aside_trips_of(customer_id))
}

// A later booking has a greater id, even if the clock is set back.
fn in_order(trips: [DatedTrip]) -> List<DatedTrip> {
  trips.sorted_by(found => (found.date, found.trip.booking.id[..]))
}

fn State.set_aside_trips_of(self, customer_id: Str) -> List<DatedTrip> {
  claim result == @canceled_rows_of(customer_id).map(row => row.1)

  rows = @canceled.all_with_key(it => it.customer, customer_id).to_list()
  spec expected = @canceled_rows_of(customer_id)
  prove every row in rows { expected.has(row) }
  prove every row in expected { rows.has(row) }
  proof same_members_sorted(rows, expected, (a, b) => a.0 < b.0)
  rows.map(row => row.1)
}

pub spec fn State.canceled_rows_of(self, customer_id: Str) -> [(Text, DatedTrip)] {
  @canceled.entries().filter(row => row.1.trip.booking.customer.id == customer_id)
}

// Returns those that are in their days' rows.
fn State.listed_trips_of(self, customer_id: Str) -> List<DatedTrip> {
  claim every found in result { found.trip.booking.customer.id == customer_id }
  claim result == @days.entries().flat_map(row => trips_on(row.0, row.1, customer_id))

  dates = @dates_of(customer_id)
  spec rows = @rows_of(customer_id)
  proof filter_flat_map(
    @days.entries(),
    row => has_trip(row.1, customer_id),
    row => trips_on(row.0, row.1, customer_id),
  )
  var trips = List<DatedTrip>()
  for index, date in dates {
    invariant trips == rows[..index].flat_map(row => trips_on(row.0, row.1, customer_id))

    own = @days.read(date, day => day.trips.filter(trip => trip.booking.customer.id == customer_id))
      else panic("the index has only days that exist")
    trips.append(own.map(trip => DatedTrip { date, trip }))
  }

  trips
}

pub spec fn trips_on(date: time.Date, day: Day, customer_id: Str) -> List<DatedTrip> {
  day.trips
    .filter(trip => trip.booking.customer.id == customer_id)
    .map(trip => DatedTrip { date, trip })
}

fn State.dates_of(self, customer_id: Str) -> List<time.Date> {
  claim result == @rows_of(customer_id).map(row => row.0)

  dates = @days.all_with_key(it => it.customer, customer_id).keys()
  spec expected = @rows_of(customer_id).map(row => row.0)
  prove every date in dates { expected.has(date) }
  prove every date in expected { dates.has(date) }
  proof same_members_sorted(dates, expected, (a, b) => a < b)
  dates
}

spec fn State.rows_of(self, customer_id: Str) -> [(time.Date, Day)] {
  @days.entries().filter(row => has_trip(row.1, customer_id))
}

// Returns the minutes of rain checks that a customer has left. It's worked out from their trips, so
// there's no second ledger to disagree with them.
pub fn State.credit_of(self, customer_id: Str) -> Int {
  claim result == @credit_left(customer_id)

  proof credit_adds_up(@days.entries(), customer_id)
  @trips_of(customer_id).sum(found => found.trip.credited - found.trip.booking.credit_used)
}

pub spec fn State.credit_left(self, customer_id: Str) -> Int {
  @days.entries().sum(row => row.1.credit_left(customer_id))
    + @canceled.entries().sum(row => row.1.trip.credit_left(customer_id))
}

proof fn credit_adds_up(rows: [(time.Date, Day)], customer_id: Str) {
  decreases rows.size
  claim rows
      .flat_map(row => trips_on(row.0, row.1, customer_id))
      .sum(found => found.trip.credited - found.trip.booking.credit_used)
    == rows.sum(row => row.1.credit_left(customer_id))

  if rows.last() is not none { credit_adds_up(rows[..rows.size - 1], customer_id) }
}

// Books a trip on a day that has been set up, or fails with a Refusal. If the day's row has a
// canceled trip, one is set aside to make way, so the row grows only with the trips that stand.
pub fn State.book(edit self, date: time.Date, booking: Booking, now: Int) {
  proved require @days.has(date)

  // **Nobody's credit changes,** except by what this booking spends.
  claim if succeeds {
    every id: Text {
      @credit_left(id)
        == (old self).credit_left(id)
          - if id == booking.customer.id { booking.credit_used } else { 0 }
    }
  }

  // The proofs of `State.rules` need these two.
  claim if succeeds {
    @credit_left(booking.customer.id)
      == (old self).credit_left(booking.customer.id) - booking.credit_used
  }

  claim if succeeds {
    @days.differs_only_at((old self).days, date)
      and (old self).days.row(date) is some(was)
      and @days.row(date) is some(day)
      and day.lake == was.lake
      and day.offers == was.open_offers(now)
      and day.trips.size <= max(was.trips.size, max_trips)
      and is_added(trips_left(old self, self, date, was), day.trips, booking)
  }

  @make_way(date)
  var day = @days.get(date) else panic("the day has been set up")
  set_aside = @set_aside_trips_of(booking.customer.id).count(found => found.date == date)
  day.book(booking, now, set_aside)
  @put_day(date, day)
}

spec fn is_added(before: [Trip], after: [Trip], booking: Booking) -> Bool {
  after.size == before.size + 1
    and after[before.size].booking == booking
    and every index, was in before { after[index].is_same_but_for_boat(was) }
}

// Sets aside the first canceled trip in a day's row, if there is one.
fn State.make_way(edit self, date: time.Date) {
  claim every id: Text { @credit_left(id) == (old self).credit_left(id) }
  claim @days.differs_only_at((old self).days, date)
    and (old self).days.row(date) is some(was)
    and @days.row(date) is some(left)
    and left.lake == was.lake
    and left.offers == was.offers
    and left.trips == trips_left(old self, self, date, was)
    and (left.trips.size < was.trips.size
      or (left.trips == was.trips and every trip in was.trips { trip.status is not :canceled }))

  day = @days.get(date) else panic("the day has been set up")
  index = day.trips.find_where(trip => trip.status is :canceled) else return
  found = DatedTrip { date, trip: day.trips[index] }
  @put_day(date, day.without(index))
  @add_canceled(found)
}

fn State.add_canceled(edit self, found: DatedTrip) {
  claim identical(@days, (old self).days)
  claim @canceled.differs_only_at((old self).canceled, found.trip.booking.id)
    and (old self).canceled.row(found.trip.booking.id) is none
    and identical(@canceled.row(found.trip.booking.id), some(found))
  claim every id: Text {
    @credit_left(id) == (old self).credit_left(id) + found.trip.credit_left(id)
  }

  @canceled.insert(found.trip.booking.id, found)
}

// It's `days.put`, with the fact that the proof of a booking needs: a customer's credit changes by
// just what changed on that day.
fn State.put_day(edit self, date: time.Date, take day: Day) {
  claim @days.differs_only_at((old self).days, date) and identical(@days.row(date), some(old day))
  claim every id: Text {
    @credit_left(id) - (old day).credit_left(id)
      == (old self).credit_left(id) - ((old self).days.row(date)?.credit_left(id) else 0)
  }

  @days.put(date, day)
}
