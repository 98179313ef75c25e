// How the API words the reasons that a day refuses something.
import error
import ./day { Refusal }

pub fn to_error(refusal: Refusal) -> error.Error {
  error.conflict(explain(refusal), code: code_of(refusal))
}

fn code_of(refusal: Refusal) -> error.Sentence {
  match refusal {
    :outside_hours => "outside_hours"
    :too_late => "too_late"
    :no_boat => "no_boat"
    :dock_busy => "dock_busy"
    :too_many_trips => "too_many_trips"
    :fixed_setting_changed | :dusk_too_early(_) | :too_few_boats(_) => "has_bookings"
    :lake_closed => "lake_closed"
    :ends_too_soon => "ends_too_soon"
    :no_offer => "no_offer"
    :not_enough_credit => "not_enough_credit"
  }
}

fn explain(refusal: Refusal) -> error.Sentence {
  match refusal {
    :outside_hours => "a trip has to launch after opening and end before dusk"
    :too_late => "it's too late for that"
    :no_boat => "no boat is free for that long"
    :dock_busy => "the dock is full when that trip would be briefed or land"
    :too_many_trips => "the day, or this customer, has too many bookings"
    :fixed_setting_changed => "only boats and dusk can be changed once a day has bookings"
    :dusk_too_early(earliest) => {
      (hour, minute) = (earliest / 60, earliest % 60)  // A Sentence can't hold a ClockTime.
      "dusk can be no earlier than {hour / 10}{hour % 10}:{minute / 10}{minute % 10}"
    }
    :too_few_boats(fewest) => "boats can be no fewer than {fewest}"
    :lake_closed => "the lake is closed for some of that time"
    :ends_too_soon => "a closure has to end after it begins"
    :no_offer => "that trip has no open offer"
    :not_enough_credit => "your rain checks don't cover that"
  }
}
