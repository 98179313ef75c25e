// How the API words the reasons that a day refuses something.
import error
import ./day { Refusal }

pub fn to_error(refusal: Refusal) -> error.Error {
  error.conflict(explain(refusal), code: "{refusal}")
}

fn explain(refusal: Refusal) -> error.Sentence {
  match refusal {
    :outside_hours => "a trip has to launch after opening and end before dusk"
    :too_late => "it's too late for that"
    :no_boat => "no boat is free for that long"
    :dock_busy => "the dock is full when that trip would be briefed or land"
    :too_many_trips => "the day, or this customer, has too many bookings"
    :has_bookings => "the day already has bookings"
    :lake_closed => "the lake is closed for some of that time"
    :ends_too_soon => "a closure has to end after it begins"
    :no_offer => "that trip has no open offer"
    :not_enough_credit => "your rain checks don't cover that"
  }
}
