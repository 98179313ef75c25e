// A scene runs the real server on a simulated network, disk and clock, which starts just after
// 09:00 UTC on 2027-03-01. This file starts the server, and has the scenes about the whole of it.
// Those about one feature are in scenes/.
import json
import server/access_test { Customer }
import server/request_search
import server/scenarios { move_clock }
import ./scenes/steps { accept, book, decline, log_in, open_day, round, sign_up, today }

const manager_settings: [Str; 2] = ["MANAGER_NAME=meg", "MANAGER_PASSWORD=meg password"]

pub fn with_server(scene: fn()) { scenarios.run(main, settings: manager_settings, scene) }

// Runs a scene that begins just after this hour of the same day.
pub fn with_server_at(hour: Int, scene: fn()) {
  with_server(() => {
    move_clock(1h * (hour - 9))
    scene()
  })
}

test "times are the lake's own" with scenarios {
  settings: List<Str> = [manager_settings[0], manager_settings[1], "LAKE_ZONE=Europe/Berlin"]
  scenarios.run(main, settings: settings, () => {
    meg = open_day()
    expect book(meg, "10:05", 60).text_at("error") == "too_late"
    expect book(meg, "10:15", 60).status() == 201

    // Summer time begins at 02:00 on this day.
    expect meg.put("/days/2027-03-28", `{"opens":"01:00","dusk":"18:00","boats":1}`).status() == 400
    expect meg.put("/days/2027-03-28", `{"opens":"09:00","dusk":"18:00","boats":1}`).status() == 200
  })
}

// Passes through every route, so that the next two tests can copy its requests.
fn set_up_customer(name: Str) -> Customer {
  (customer, spare) = (sign_up(name), log_in(name))
  meg = open_day(boats: 8, dusk: "18:00")
  launch = if name == access_test.names[0] { "10:00" } else { "12:00" }
  canceled = book(customer, launch, 60, max_delay: 60).text_at("id")
  _ = customer.post("/trips/{canceled}/cancel", "")
  _ = book(customer, launch, 60, max_delay: 60, use_credit: 40)
  _ = customer.get("{today}/launches?minutes=60")
  _ = meg.post("{today}/closures", `{"from":"11:15","until":"11:30"}`)
  _ = meg.put("{today}/closures/{meg.get(today).int_at("closures.size")}", `{"until":"11:20"}`)

  // A false alarm takes three trips. One offer is then accepted, one is declined and one is left
  // open.
  hour = if name == access_test.names[0] { 14 } else { 16 }
  lost = ["00", "15", "30"].map(minute => book(customer, "{hour}:{minute}", 30).text_at("id"))
  storm = json.object().put("from", "{hour}:00").put("until", "{hour}:45")
  number = meg.post("{today}/closures", storm.finish()).int_at("closures.size")
  _ = meg.put("{today}/closures/{number}", `{"until":"09:00"}`)
  _ = round(meg)
  _ = (accept(customer, lost[0]), decline(customer, lost[1]))

  Customer {
    people: [customer],
    staff: [meg],
    staff_only: [
      "PUT /days/:date", "/days/:date/closures/*", "/days/:date/running-order", "/dockhands/*",
      "/days/:date/offers",
    ],
    leavers: [(spare, spare.new_request("POST", "/logout", ""))],
  }
}

test "each route keeps customers apart" with scenarios {
  set_time_limit(5m)

  // Everyone shares the lake, so its free times and closures are public.
  access_test.run(with_server, set_up_customer, [
    :shared("GET /days/:date"),
    :shared("GET /days/:date/launches"),
    // A booking may set aside anyone's canceled trip. A rule in state.stet keeps it just as it was.
    :shared_table("canceled"),
  ])
}

// This fails if a generated request breaks a rule in state.stet, causes a panic or gets a 500.
test "no sequence of requests breaks a rule" (seed: request_search.Seed) with scenarios {
  request_search.run(with_server, seed, set_up_customer)
}
