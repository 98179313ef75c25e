// Times of day at the lake. The plan counts whole minutes from local midnight.
//
// Two minutes are passed around, and each always has the same name. Both count from the midnight of
// the day that's being planned, so they're negative on an earlier day.
//
// - `now` is what the clock shows. Bookings, corrections, offers and expiring holds go by it.
// - `cutoff` is the first minute that a change to the closures can affect. That's `now`, unless a
//   boat has already left during it (see `Day.cutoff`). Recalls and replanning go by it.
import settings
import time
import zone { Zone }

pub const minutes_per_day = 1440

pub type Minute = Int where 0 <= it < minutes_per_day

// A Minute as the API writes it, such as "09:30".
pub data ClockTime { minute: Minute }

pub ClockTime is Shown {
  fn text(self) -> Text { "{(@minute / 60).zero_pad(2)}:{(@minute % 60).zero_pad(2)}" }
}

pub ClockTime is FromText {
  misfit = "must be a time such as 09:30"

  fn read(text: Str) -> ClockTime? {
    if text.size != 5 { return none }
    parsed = try time.TimeOfDay.parse(text)
    ClockTime { minute: parsed.hour * 60 + parsed.minute }
  }
}

pub fn ClockTime.new(minute: Minute) -> ClockTime { ClockTime { minute } }

// What the lake's calendar and clock show.
pub data LakeTime { date: time.Date, minute: Minute }

pub fn LakeTime.new(moment: Moment) -> LakeTime {
  local = settings.Given<Zone>.get().to_local(moment)
  LakeTime { date: local.date, minute: local.time.hour * 60 + local.time.minute }
}

// Returns this time in minutes from midnight on `date`. That's negative on an earlier day, and more
// than any Minute on a later one.
pub fn LakeTime.minutes_into(self, date: time.Date) -> Int {
  time.days_between(date, @date) * minutes_per_day + @minute
}

pub fn minutes_into(date: time.Date, moment: Moment) -> Int { LakeTime(moment).minutes_into(date) }

// Returns whether the lake's clocks are put forward or back between these times, where a difference
// of two Minutes wouldn't be the time that passed.
pub fn changes_between(date: time.Date, first: Minute, last: Minute) -> Bool {
  lake = settings.Given<Zone>.get()
  :unique(from) = lake.to_moment(local_time(date, first)) else return true
  :unique(to) = lake.to_moment(local_time(date, last)) else return true
  (to - from).seconds() != (last - first) * 60
}

// Undoes `minutes_into`. If the clocks change at this time, it returns the later of the two moments
// that could be meant.
pub fn moment_of(date: time.Date, minutes: Int) -> Moment {
  day = date.plus_days(minutes.floor_div(minutes_per_day)) else panic("that day is on the calendar")
  match settings.Given<Zone>.get().to_moment(local_time(day, minutes.floor_mod(minutes_per_day))) {
    :unique(moment) => moment
    :ambiguous(first, second) | :skipped(first, second) => max(first, second)
  }
}

fn local_time(date: time.Date, minute: Minute) -> zone.LocalTime {
  zone.LocalTime { date, time: time.TimeOfDay.from_ms_since_midnight(minute * 60_000) }
}

test "a time reads back as it was written" (minute: Minute) {
  expect ClockTime.read("{ClockTime(minute)}") == ClockTime(minute)
}

expect "{ClockTime(570)}" == "09:30"
expect ClockTime.read(each("", "9:30", "24:00", "09:60", "09:30:00")) is none
