// Times of day at the lake. The plan counts whole minutes from local midnight.
import time

pub const minutes_per_day = 1440

pub type Minute = Int where 0 <= it < minutes_per_day

// A Minute as the API writes it, such as "09:30".
pub data ClockTime { minute: Minute }

pub ClockTime is Shown {
  fn text(self) -> Text { "{(@minute / 60).zero_pad(2)}:{(@minute % 60).zero_pad(2)}" }
}

pub ClockTime is FromText {
  misfit = "must be a time such as 09:30"

  fn read(text: Str) -> ClockTime? {
    if text.size != 5 { return none }
    parsed = try time.TimeOfDay.parse(text)
    ClockTime { minute: parsed.hour * 60 + parsed.minute }
  }
}

pub fn ClockTime.new(minute: Minute) -> ClockTime { ClockTime { minute } }

test "a time reads back as it was written" (minute: Minute) {
  expect ClockTime.read("{ClockTime(minute)}") == ClockTime(minute)
}

expect "{ClockTime(570)}" == "09:30"
expect ClockTime.read(each("", "9:30", "24:00", "09:60", "09:30:00")) is none
