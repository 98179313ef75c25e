// These tests run the real server on a simulated network, disk and clock, which starts just after
// 09:00 UTC on 2027-03-01.
import json
import random
import tasks
import server/access_test { Customer }
import server/request_search
import server/scenarios { Reply, TestClient, anonymous, as_user, kill, move_clock, start, wait }
import server/two_worlds
import ./clock

const today = "/days/2027-03-01"
const tomorrow = "/days/2027-03-02"
const manager_settings: [Str; 2] = ["MANAGER_NAME=meg", "MANAGER_PASSWORD=meg password"]

fn with_server(scene: fn()) { scenarios.run(main, settings: manager_settings, scene) }

// Runs a scene that begins just after this hour of the same day.
fn with_server_at(hour: Int, scene: fn()) {
  with_server(() => {
    move_clock(1h * (hour - 9))
    scene()
  })
}

fn sign_up(name: Str) -> TestClient {
  as_user(name).with_login(anonymous().post("/join", "name={name}&password={name}+password", :form))
}

fn log_in(name: Str) -> TestClient {
  as_user(name)
    .with_login(anonymous().post("/login", "name={name}&password={name}+password", :form))
}

// The body that sets up or corrects a day. Whatever it leaves out gets the server's default.
fn settings_for(boats: Int = 1, dusk: Str = "20:00", berths: Int? = none) -> Text {
  var body = json.object().put("opens", "09:00").put("dusk", dusk).put("boats", boats)
  if berths is some(count) { body = body.put("berths", count) }
  body.finish()
}

// Sets up a day, and returns the manager.
fn open_day(
  boats: Int = 1,
  dusk: Str = "20:00",
  berths: Int? = none,
  day: Str = today,
) -> TestClient {
  meg = log_in("meg")
  expect meg.put(day, settings_for(boats, dusk, berths)).status() == 200
  meg
}

// A term that isn't given is left out of the request.
fn book(
  customer: TestClient,
  launch: Str,
  minutes: Int,
  max_delay: Int? = none,
  min_minutes: Int? = none,
  use_credit: Int? = none,
  day: Str = today,
) -> Reply {
  var body = json.object().put("launch", launch).put("minutes", minutes)
  if max_delay is some(most) { body = body.put("max_delay", most) }
  if min_minutes is some(least) { body = body.put("min_minutes", least) }
  if use_credit is some(spent) { body = body.put("use_credit", spent) }
  customer.post("{day}/trips", body.finish())
}

test "a manager sets up a day, which anyone can see after a crash" with scenarios {
  with_server(() => {
    setup = `{"opens":"09:00","dusk":"18:00","boats":4}`
    expect sign_up("ann").put(today, setup).status() == 403
    expect anonymous().get(today).status() == 404
    expect log_in("meg").put(today, setup).status() == 200

    kill()
    start([])
    shown = anonymous().get(today)
    expect shown.text_at("dock.dusk") == "18:00" and shown.int_at("dock.berths") == 2
  })
}

test "a day that makes no sense is refused" with scenarios {
  with_server(() => {
    meg = log_in("meg")
    expect meg.put(today, `{"opens":"18:00","dusk":"18:00","boats":4}`).status() == 400
    expect meg.put(today, `{"opens":"00:05","dusk":"18:00","boats":4}`).status() == 400
    expect meg.put(today, `{"opens":"09:00","dusk":"18:00","boats":0}`).status() == 400
  })
}

test "a customer books a free time, and only they see the trip" with scenarios {
  with_server(() => {
    _ = open_day()
    (ann, bo) = (sign_up("ann"), sign_up("bo"))
    expect book(ann, "10:00", 60, min_minutes: 61).status() == 400
    id = book(ann, "10:00", 60, max_delay: 30).text_at("id")

    expect ann.get("/trips/{id}").text_at("back") == "11:00"
    expect ann.get("/trips").int_at("trips.0.booked.min_minutes") == 60
    expect bo.get("/trips/{id}").status() == 404 and bo.get("/trips").int_at("trips.size") == 0
    expect book(bo, "11:00", 60).text_at("error") == "no_boat"
    expect bo.get("{today}/launches?minutes=60").text_at("launches.0") == "11:30"
  })
}

test "when three customers race for the last boat, one gets it" with scenarios {
  with_server(() => {
    _ = open_day()
    customers = ["ann", "bo", "cy"].map(name => sign_up(name))
    statuses = simulate(only: [], () => tasks.map_index(3, i => {
      book(customers[i], "10:00", 60).status()
    }))

    expect statuses.sorted() == [201, 409, 409]
  })
}

test "times are the lake's own" with scenarios {
  settings: List<Str> = [manager_settings[0], manager_settings[1], "LAKE_ZONE=Europe/Berlin"]
  scenarios.run(main, settings: settings, () => {
    meg = open_day()
    expect book(meg, "10:05", 60).text_at("error") == "too_late"
    expect book(meg, "10:15", 60).status() == 201

    // Summer time begins at 02:00 on this day.
    expect meg.put("/days/2027-03-28", `{"opens":"01:00","dusk":"18:00","boats":1}`).status() == 400
    expect meg.put("/days/2027-03-28", `{"opens":"09:00","dusk":"18:00","boats":1}`).status() == 200
  })
}

test "a rain check pays for another trip, once, even if it's spent twice at the same time"
    with scenarios {
  with_server(() => {
    _ = open_day(boats: 4)
    ann = sign_up("ann")
    id = book(ann, "10:00", 60).text_at("id")
    expect sign_up("bo").post("/trips/{id}/cancel", "").status() == 404
    expect ann.post("/trips/{id}/cancel", "").int_at("credited_minutes") == 60
    expect book(ann, "12:00", 30, use_credit: 31).status() == 400

    statuses = simulate(only: [], () => tasks.map_index(2, _ => {
      book(ann, "12:00", 90, use_credit: 45).status()
    }))

    expect statuses.sorted() == [201, 409]
    checks = ann.get("/rain-checks")
    expect checks.int_at("balance") == 15 and checks.int_at("rain_checks.0.minutes") == 60
  })
}

test "the running order is for dockhands, for as long as the manager says" with scenarios {
  with_server(() => {
    meg = open_day()
    (ann, dan) = (sign_up("ann"), sign_up("dan"))
    expect book(ann, "10:00", 60).status() == 201
    expect dan.get("{today}/running-order").status() == 403

    expect meg.put("/dockhands/dan", "").status() == 204
    expect dan.get("{today}/running-order").text_at("jobs.0.customer") == "ann"
    expect dan.put("/dockhands/ann", "").status() == 403

    expect meg.delete("/dockhands/meg").status() == 403
    expect meg.delete("/dockhands/dan").status() == 204
    expect dan.get("{today}/running-order").status() == 403
  })
}

test "a storm recalls one customer and delays another" with scenarios {
  with_server(() => {
    meg = open_day()
    (ann, bo) = (sign_up("ann"), sign_up("bo"))
    _ = book(ann, "10:00", 120, min_minutes: 45)
    _ = book(bo, "12:30", 60, max_delay: 90)

    wait(2h)
    expect ann.post("{today}/closures", "\{}").status() == 403
    closed = meg.post("{today}/closures", "\{}")
    expect closed.json_at("closures") == `[{"number":1,"from":"11:00","until":null}]`
    expect closed.int_at("changed.size") == 2
    expect ann.get("/trips").text_at("trips.0.back") == "11:10"
    expect balance(ann) == 60
    expect bo.get("/trips").text_at("trips.0.status") == "on_hold"
    expect book(ann, "16:00", 60).text_at("error") == "lake_closed"

    wait(1h)
    expect meg.put("{today}/closures/2", `{"until":"13:15"}`).status() == 404
    expect meg.put("{today}/closures/1", `{"until":"13:15"}`).int_at("changed.size") == 1
    expect bo.get("/trips").text_at("trips.0.launch") == "13:15"
    expect book(ann, "16:00", 60, use_credit: 60).status() == 201
  })
}

test "a boat that left seconds before the manager's call is recalled" with scenarios {
  with_server(() => {
    (meg, ann) = (open_day(), sign_up("ann"))
    _ = book(ann, "10:00", 120)

    wait(1h + 45s)
    _ = meg.post("{today}/closures", each("\{}", `{"from":"11:00","until":"13:00"}`))
    expect ann.get("/trips").text_at("trips.0.status") == "recalled"
    expect meg.get("{today}/running-order").text_at("jobs.2.task") == "recall"
  })
}

test "a booking that races with a closure doesn't launch in it" with scenarios {
  with_server(() => {
    (meg, ann) = (open_day(), sign_up("ann"))
    simulate(only: [], () => {
      _ = tasks.map_index(2, i => match i {
        0 => book(ann, "12:00", 60)
        else => meg.post("{today}/closures", `{"from":"11:00","until":"13:00"}`)
      })
    })

    expect meg.get("{today}/running-order").int_at("jobs.size") == 0
    expect balance(ann) == 60 * ann.get("/trips").int_at("trips.size")
  })
}

test "whatever fails, a closure is saved with its rain checks, and a retry credits nothing twice"
    with scenarios {
  with_server(() => {
    (meg, ann) = (open_day(), sign_up("ann"))
    _ = book(ann, "12:00", 60)
    close = meg.with_header("idempotency-key", "storm")
      .new_request("POST", "{today}/closures", `{"from":"12:00","until":"13:00"}`)

    reply = simulate(() => close.send())
    closures = meg.get(today).int_at("closures.size")
    if reply.end is :status(201) { expect closures == 1 }
    expect balance(ann) == 60 * closures

    expect close.send().status() == 201
    expect meg.get(today).int_at("closures.size") == 1
    expect balance(ann) == 60
  })
}

test "if the lake is never reopened, each trip on hold is credited as it expires" with scenarios {
  with_server(() => {
    (meg, ann) = (open_day(boats: 2, dusk: "18:00"), sign_up("ann"))
    _ = book(ann, "10:00", 60, max_delay: 60)
    _ = book(ann, "10:00", 120, max_delay: 900)
    expect meg.post("{today}/closures", "\{}").status() == 201

    wait(110m)  // At 10:50, the first could still be briefed for 11:00.
    expect balance(ann) == 0
    wait(2m)
    expect balance(ann) == 60

    kill()
    wait(5h)  // By 15:50, the second couldn't be back before dusk.
    start([])
    wait(1m)
    expect balance(ann) == 180
  })
}

// Passes through every route, so that the next two tests can copy its requests.
fn set_up_customer(name: Str) -> Customer {
  (customer, spare) = (sign_up(name), log_in(name))
  meg = open_day(boats: 8, dusk: "18:00")
  launch = if name == access_test.names[0] { "10:00" } else { "12:00" }
  canceled = book(customer, launch, 60, max_delay: 60).text_at("id")
  _ = customer.post("/trips/{canceled}/cancel", "")
  _ = book(customer, launch, 60, max_delay: 60, use_credit: 40)
  _ = customer.get("{today}/launches?minutes=60")
  _ = meg.post("{today}/closures", `{"from":"11:15","until":"11:30"}`)
  _ = meg.put("{today}/closures/{meg.get(today).int_at("closures.size")}", `{"until":"11:20"}`)

  // A false alarm takes three trips. One offer is then accepted, one is declined and one is left
  // open.
  hour = if name == access_test.names[0] { 14 } else { 16 }
  lost = ["00", "15", "30"].map(minute => book(customer, "{hour}:{minute}", 30).text_at("id"))
  storm = json.object().put("from", "{hour}:00").put("until", "{hour}:45")
  number = meg.post("{today}/closures", storm.finish()).int_at("closures.size")
  _ = meg.put("{today}/closures/{number}", `{"until":"09:00"}`)
  _ = round(meg)
  _ = (accept(customer, lost[0]), decline(customer, lost[1]))

  Customer {
    people: [customer],
    staff: [meg],
    staff_only: [
      "PUT /days/:date", "/days/:date/closures/*", "/days/:date/running-order", "/dockhands/*",
      "/days/:date/offers",
    ],
    leavers: [(spare, spare.new_request("POST", "/logout", ""))],
  }
}

test "each route keeps customers apart" with scenarios {
  set_time_limit(5m)

  // Everyone shares the lake, so its free times and closures are public.
  access_test.run(with_server, set_up_customer, [
    :shared("GET /days/:date"),
    :shared("GET /days/:date/launches"),
    // A booking may set aside anyone's canceled trip. A rule in state.stet keeps it just as it was.
    :shared_table("canceled"),
  ])
}

// This fails if a generated request breaks a rule in state.stet, causes a panic or gets a 500.
test "no sequence of requests breaks a rule" (seed: request_search.Seed) with scenarios {
  request_search.run(with_server, seed, set_up_customer)
}

// A trip uses up free times, which are public. One that's canceled uses none, so it should leave no
// trace at all.
test "nobody can tell that Ann booked a trip and canceled it" with scenarios {
  two_worlds.run(with_server, worlds => {
    _ = open_day(boats: 4)
    (ann, bo) = (sign_up("ann"), sign_up("bo"))
    _ = worlds.secretly(owner: ann, outsiders: [bo, anonymous()], () => {
      id = book(ann, "10:00", 60).text_at("id")
      ann.post("/trips/{id}/cancel", "")
    })

    own = book(bo, "12:00", 60)
    expect own.status() == 201
    _ = (accept(bo, own.text_at("id")), decline(bo, own.text_at("id")))
    worlds.also_get(["{today}/launches?minutes=60"])
  })
}

test "nobody can tell who has a slot, or what they'd accept in its place" with scenarios {
  two_worlds.run(with_server, worlds => {
    _ = open_day()
    (ann, bo, cy) = (sign_up("ann"), sign_up("bo"), sign_up("cy"))
    _ = worlds.secretly_either(
      owner: ann,
      outsiders: [bo, anonymous()],
      () => book(ann, "10:00", 60),
      () => book(cy, "10:00", 60, max_delay: 90, min_minutes: 30),
    )

    expect book(bo, "10:30", 60).text_at("error") == "no_boat"
    own = book(bo, "12:00", 60)
    expect own.status() == 201
    _ = (accept(bo, own.text_at("id")), decline(bo, own.text_at("id")))
    worlds.also_get(["{today}/launches?minutes=60"])
  })
}

test "canceled trips keep their ids, their credit and their places once others have booked"
    with scenarios {
  with_server(() => {
    meg = open_day(boats: 2)
    (ann, bo) = (sign_up("ann"), sign_up("bo"))
    _ = open_day(day: tomorrow)
    last = book(ann, "10:00", 15, day: tomorrow).text_at("id")
    ids = ["16:00", "14:00", "12:00", "10:00"].map(launch => book(ann, launch, 30).text_at("id"))

    for id in [last, ids[3]] { _ = ann.post("/trips/{id}/cancel", "") }
    _ = meg.post("{today}/closures", `{"from":"14:00","until":"14:30"}`)
    (trips, checks) = (ann.get("/trips").body, ann.get("/rain-checks").body)
    for date in [today, today, tomorrow] { expect book(bo, "17:00", 30, day: date).status() == 201 }

    kill()
    start([])
    expect ann.get("/trips").body == trips and ann.get("/rain-checks").body == checks
    expect ann.get("/trips").text_at("trips.1.id") == ids[1]
    expect ann.post("/trips/{ids[1]}/cancel", "").int_at("credited_minutes") == 30
    expect bo.get("/trips/{ids[1]}").status() == 404
    expect book(ann, "10:00", 90, use_credit: 76).status() == 409
    expect book(ann, "10:00", 90, use_credit: 75).status() == 201
  })
}

test "a customer's canceled trips count toward their own limit, for that day alone" with scenarios {
  with_server(() => {
    _ = open_day()
    (ann, bo) = (sign_up("ann"), sign_up("bo"))
    for _ in 0..20 {
      id = book(ann, "10:00", 60).text_at("id")
      expect ann.post("/trips/{id}/cancel", "").status() == 200
    }

    expect book(ann, "10:00", 60).text_at("error") == "too_many_trips"
    expect book(bo, "12:00", 60).status() == 201
    expect book(ann, "10:00", 60).text_at("error") == "too_many_trips"
    _ = open_day(day: tomorrow)
    expect book(ann, "10:00", 60, day: tomorrow).status() == 201
  })
}

test "bookings that race to take a canceled trip's place lose nobody's credit" with scenarios {
  with_server(() => {
    _ = open_day(boats: 2)
    customers = ["ann", "bo", "cy"].map(name => sign_up(name))
    simulate(only: [], () => {
      _ = tasks.map_index(3, i => {
        for _ in 0..2 {
          id = book(customers[i], "1{2 * i}:00", 60).text_at("id")
          _ = customers[i].post("/trips/{id}/cancel", "")
        }
      })
    })

    for customer in customers { expect balance(customer) == 120 }
  })
}

// Closes the lake from 13:00 until 16:00, and then changes that to `until`.
fn forecast(meg: TestClient, until: Str = "13:00", day: Str = today) {
  number = meg.post("{day}/closures", `{"from":"13:00","until":"16:00"}`).int_at("closures.size")
  reopening = json.object().put("until", until).finish()
  expect meg.put("{day}/closures/{number}", reopening).status() == 200
}

// Returns the id of Ann's trip, which is left canceled with 120 minutes credited.
fn false_alarm(meg: TestClient, ann: TestClient, day: Str = today) -> Text {
  id = book(ann, "13:00", 120, min_minutes: 60, day: day).text_at("id")
  forecast(meg, day: day)
  id
}

// Describes each offer in a reply, as in "ann 13:00-15:00".
fn offers_in(reply: Reply) -> List<Text> {
  List.filled_by(reply.int_at("offers.size"), index => {
    [customer, launch, back] = ["customer", "launch", "back"].map(
      field => reply.text_at("offers.{index}.{field}")
    ) else panic("there are three fields")
    "{customer} {launch}-{back}"
  })
}

fn round(meg: TestClient, answer_by: Str = "12:30", day: Str = today) -> List<Text> {
  reply = meg.post("{day}/offers", json.object().put("answer_by", answer_by).finish())
  expect reply.status() == 201
  offers_in(reply)
}

fn balance(customer: TestClient) -> Int { customer.get("/rain-checks").int_at("balance") }

test "a manager makes a round of offers, which dockhands can list" with scenarios {
  with_server(() => {
    (meg, ann, dan) = (open_day(berths: 1), sign_up("ann"), sign_up("dan"))
    id = false_alarm(meg, ann)
    _ = meg.put("/dockhands/dan", "")
    expect dan.post("{today}/offers", `{"answer_by":"12:30"}`).status() == 403
    expect meg.post("{tomorrow}/offers", `{"answer_by":"12:30"}`).status() == 404
    expect meg.post("{today}/offers", `{"answer_by":"09:00"}`).text_at("error") == "too_late"

    made = meg.post("{today}/offers", `{"answer_by":"12:30"}`)
    offer = json.object()
      .put("trip", id)
      .put("customer", "ann")
      .put("launch", "13:00")
      .put("back", "15:00")
      .put("answer_by", "12:30")
    expect made.json_at("offers") == "[{offer.finish()}]" and round(meg).is_empty()
    expect dan.get("{today}/offers").body == made.body
    expect ann.get("{today}/offers").status() == 403

    expect book(dan, "14:00", 30).text_at("error") == "no_boat"
    expect dan.get("{today}/running-order").int_at("jobs.size") == 0 and balance(ann) == 120
  })
}

test "a withdrawn offer doesn't count, and a trip that its customer canceled gets none"
    with scenarios {
  with_server(() => {
    (meg, ann, cy) = (open_day(berths: 1), sign_up("ann"), sign_up("cy"))
    _ = cy.post("/trips/{book(cy, "10:00", 60).text_at("id")}/cancel", "")
    _ = false_alarm(meg, ann)
    expect round(meg) == ["ann 13:00-15:00"]

    _ = meg.post("{today}/closures", `{"from":"14:00","until":"15:00"}`)
    expect offers_in(meg.get("{today}/offers")).is_empty()
    expect round(meg) == ["ann 15:00-17:00"]
  })
}

test "an offer fits the customer's balance, and a trip that gets none still qualifies"
    with scenarios {
  with_server(() => {
    (meg, ann) = (open_day(berths: 1), sign_up("ann"))
    _ = (open_day(berths: 1, day: tomorrow), false_alarm(meg, ann))
    spent = each(50, 61)
    id = book(ann, "10:00", 90, use_credit: spent, day: tomorrow).text_at("id")
    if spent == 50 {
      expect round(meg) == ["ann 13:00-14:10"]
    } else {
      expect round(meg).is_empty()
      _ = ann.post("/trips/{id}/cancel", "")
      expect round(meg) == ["ann 13:00-15:00"]
    }
  })
}

test "a customer's open offers on other days count against their balance, until they lapse"
    with scenarios {
  with_server(() => {
    (meg, ann) = (open_day(berths: 1), sign_up("ann"))
    _ = (open_day(berths: 1, day: tomorrow), false_alarm(meg, ann), false_alarm(meg, ann, tomorrow))
    _ = book(ann, "17:00", 50, use_credit: 50)
    expect round(meg) == ["ann 13:00-15:00"]

    has_lapsed = each(false, true)
    if has_lapsed { wait(210m) }
    expect round(meg, day: tomorrow)
      == [if has_lapsed { "ann 13:00-15:00" } else { "ann 13:00-14:10" }]
  })
}

test "an offer shows on its trip until it lapses" with scenarios {
  with_server(() => {
    (meg, ann) = (open_day(berths: 1), sign_up("ann"))
    id = false_alarm(meg, ann)
    plain = ann.get("/trips/{id}").body
    expect not plain.contains("offer") and round(meg).size == 1

    wait(209m)
    shown = `{"launch":"13:00","back":"15:00","answer_by":"12:30"}`
    expect ann.get("/trips/{id}").json_at("offer") == shown
    expect ann.get("/trips").json_at("trips.0.offer") == shown
    expect ann.post("/trips/{id}/cancel", "").json_at("offer") == shown

    // It has had its one offer now, which a closure doesn't change.
    wait(1m)
    expect ann.get("/trips/{id}").body == plain and offers_in(meg.get("{today}/offers")).is_empty()
    expect meg.post("{today}/closures", `{"from":"19:00"}`).int_at("changed.size") == 0
    expect round(meg, "12:45").is_empty()
  })
}

test "a closure lists the trips whose offers it withdraws, even one that's been set aside"
    with scenarios {
  with_server(() => {
    (meg, ann, bo) = (open_day(berths: 1), sign_up("ann"), sign_up("bo"))
    id = false_alarm(meg, ann)
    if each(false, true) { _ = book(bo, "10:00", 30) }
    expect round(meg) == ["ann 13:00-15:00"]
    expect ann.get("/trips/{id}").text_at("offer.launch") == "13:00"

    closed = meg.post("{today}/closures", `{"from":"19:00"}`)
    expect closed.json_at("changed") == "[{ann.get("/trips/{id}").body}]"
    expect not closed.contains("offer") and round(meg) == ["ann 13:00-15:00"]
  })
}

fn accept(customer: TestClient, id: Str) -> Reply { customer.post("/trips/{id}/offer/accept", "") }

fn decline(customer: TestClient, id: Str) -> Reply {
  customer.post("/trips/{id}/offer/decline", "")
}

test "an offer outlasts a restart, and is accepted once, as a new trip paid with credit"
    with scenarios {
  with_server(() => {
    (meg, ann, bo) = (open_day(berths: 1), sign_up("ann"), sign_up("bo"))
    id = false_alarm(meg, ann)
    before = ann.get("/trips/{id}").body
    expect accept(ann, id).status() == 409 and decline(ann, id).text_at("error") == "no_offer"
    expect round(meg) == ["ann 13:00-15:00"]
    expect accept(bo, id).status() == 404 and decline(bo, id).status() == 404

    kill()
    start([])
    made = accept(ann, id)
    expect made.status() == 201 and made.text_at("make_up_for") == id
    expect made.text_at("status") == "confirmed" and made.int_at("paid_with_credit") == 120
    expect made.text_at("launch") == "13:00" and made.text_at("back") == "15:00"
    expect meg.get("{today}/running-order").text_at("jobs.0.trip") == made.text_at("id")
    expect ann.get("/trips").json_at("trips") == "[{before},{made.body}]"
    expect ann.get("/rain-checks").int_at("rain_checks.0.minutes") == 120 and balance(ann) == 0
    expect accept(ann, id).text_at("error") == "no_offer"

    // The credit comes back, but the old trip has had its offer.
    _ = ann.post("/trips/{made.text_at("id")}/cancel", "")
    forecast(meg)
    expect balance(ann) == 120 and round(meg).is_empty()
  })
}

test "a make-up trip that a storm takes gets an offer of its own" with scenarios {
  with_server(() => {
    (meg, ann) = (open_day(berths: 1), sign_up("ann"))
    id = false_alarm(meg, ann)
    _ = round(meg)
    second = accept(ann, id).text_at("id")
    forecast(meg)
    expect round(meg) == ["ann 13:00-15:00"]
    expect accept(ann, id).status() == 409 and accept(ann, second).text_at("make_up_for") == second
  })
}

test "time that's declined or lapses goes to the next trip, and costs no credit" with scenarios {
  with_server(() => {
    (meg, ann, bob) = (open_day(dusk: "16:00", berths: 1), sign_up("ann"), sign_up("bob"))
    _ = book(ann, "13:00", 60, min_minutes: 30)
    id = book(bob, "14:30", 60).text_at("id")
    forecast(meg, "14:00")
    before = bob.get("/trips/{id}").body
    expect round(meg) == ["bob 14:30-15:30"]

    if each(true, false) {
      declined = decline(bob, id)
      expect declined.status() == 200 and declined.body == before
    } else {
      wait(210m)
    }

    expect [accept(bob, id), decline(bob, id)].all(reply => reply.text_at("error") == "no_offer")
    expect round(meg, "13:00") == ["ann 14:00-15:00"] and balance(bob) == 60
  })
}

test "a recalled party goes out again, with a minimum no longer than the new trip" with scenarios {
  with_server(() => {
    (meg, ann, bob) = (open_day(boats: 2, berths: 1), sign_up("ann"), sign_up("bob"))
    id = book(ann, "10:00", 210, max_delay: 7, min_minutes: 60).text_at("id")
    _ = book(bob, "12:30", 120, min_minutes: 60)
    wait(225m)
    _ = meg.post("{today}/closures", `{"from":"13:00","until":"13:45"}`)
    before = ann.get("/trips/{id}").body

    expect round(meg, "13:35") == ["bob 13:45-15:45", "ann 13:55-14:25"]
    expect accept(ann, id).json_at("booked")
      == `{"launch":"13:55","minutes":30,"max_delay":7,"min_minutes":30}`
    expect ann.get("/trips/{id}").body == before
  })
}

test "credit stays free to spend, and the offer stays open if it no longer covers it"
    with scenarios {
  with_server(() => {
    (meg, ann) = (open_day(berths: 1), sign_up("ann"))
    id = false_alarm(meg, ann)
    _ = round(meg)
    other = book(ann, "10:00", 30, use_credit: 1).text_at("id")
    expect accept(ann, id).text_at("error") == "not_enough_credit"
    expect ann.get("/trips/{id}").text_at("offer.back") == "15:00"

    _ = ann.post("/trips/{other}/cancel", "")
    expect accept(ann, id).status() == 201
  })
}

test "a hold that expires is offered a make-up trip once the lake reopens" with scenarios {
  with_server(() => {
    (meg, ann) = (open_day(berths: 1), sign_up("ann"))
    _ = book(ann, "10:00", 60)
    _ = meg.post("{today}/closures", "\{}")
    wait(2h)
    expect balance(ann) == 60 and round(meg).is_empty()

    _ = meg.put("{today}/closures/1", `{"until":"13:00"}`)
    expect round(meg) == ["ann 13:00-14:00"]
  })
}

test "a withdrawn offer can't be accepted" with scenarios {
  with_server(() => {
    (meg, ann) = (open_day(berths: 1), sign_up("ann"))
    id = false_alarm(meg, ann)
    _ = round(meg)
    _ = meg.post("{today}/closures", `{"from":"14:00","until":"15:00"}`)
    expect accept(ann, id).text_at("error") == "no_offer" and balance(ann) == 120
  })
}

test "a hold that loses its boat to a trip that the storm missed is offered a later time"
    with scenarios {
  with_server(() => {
    (meg, ann, bob) = (open_day(berths: 1), sign_up("ann"), sign_up("bob"))
    _ = book(ann, "13:00", 120, max_delay: 120)
    _ = book(bob, "15:30", 60)
    _ = meg.post("{today}/closures", `{"from":"13:00"}`)
    expect round(meg).is_empty()

    _ = meg.put("{today}/closures/1", `{"until":"14:30"}`)
    expect bob.get("/trips").text_at("trips.0.launch") == "15:30"
    expect round(meg) == ["ann 17:00-19:00"]
  })
}

test "when answers, a booking and a closure race, an offer makes at most one trip" with scenarios {
  with_server(() => {
    (meg, ann, bo) = (open_day(berths: 1), sign_up("ann"), sign_up("bo"))
    id = false_alarm(meg, ann)
    _ = round(meg)
    statuses = simulate(only: [], () => tasks.map_index(5, i => match i {
      0 | 1 => accept(ann, id).status()
      2 => decline(ann, id).status()
      3 => book(bo, "14:00", 30).status()
      else => meg.post("{today}/closures", `{"from":"19:00"}`).status()
    }))

    accepted = statuses[..2].count(status => status == 201)
    expect statuses[..3].count(status => status != 409) <= 1
    expect accepted == 0 or statuses[3] == 409
    expect ann.get("/trips").int_at("trips.size") == 1 + accepted
    expect balance(ann) == 120 - 120 * accepted

    // If the closure came before her answers, it withdrew the offer.
    expect round(meg).size == if statuses[..3] == [409, 409, 409] { 1 } else { 0 }
  })
}

test "when rounds race, and then an acceptance races with spending, nothing is given twice"
    with scenarios {
  with_server(() => {
    (meg, ann) = (open_day(berths: 1), sign_up("ann"))
    id = false_alarm(meg, ann)
    expect simulate(only: [], () => tasks.map_index(2, _ => round(meg).size)).sum() == 1

    statuses = simulate(only: [], () => tasks.map_index(2, i => match i {
      0 => accept(ann, id).status()
      else => book(ann, "10:00", 30, use_credit: 30).status()
    }))

    expect (statuses == [201, 409] and balance(ann) == 0)
      or (statuses == [409, 201] and balance(ann) == 90)
  })
}

test "whatever fails, an acceptance is saved whole, and a retry books nothing twice"
    with scenarios {
  with_server(() => {
    (meg, ann) = (open_day(berths: 1), sign_up("ann"))
    id = false_alarm(meg, ann)
    _ = round(meg)
    answer =
      ann.with_header("idempotency-key", "yes").new_request("POST", "/trips/{id}/offer/accept", "")

    reply = simulate(() => answer.send())
    open = offers_in(meg.get("{today}/offers")).size
    if reply.end is :status(201) { expect open == 0 }
    expect balance(ann) == 120 * open and ann.get("/trips").int_at("trips.size") == 2 - open

    expect answer.send().status() == 201
    expect balance(ann) == 0 and ann.get("/trips").int_at("trips.size") == 2
  })
}

// Describes a customer's first trip, as in "confirmed 13:00-15:00" or "on_hold".
fn first_trip(customer: TestClient) -> Text {
  reply = customer.get("/trips")
  status = reply.text_at("trips.0.status")
  if status != "confirmed" { return status }
  "{status} {reply.text_at("trips.0.launch")}-{reply.text_at("trips.0.back")}"
}

test "a later dusk makes room for a booking" with scenarios {
  with_server_at(hour: 8, () => {
    (meg, ann, bob) = (open_day(dusk: "16:00"), sign_up("ann"), sign_up("bob"))
    expect book(ann, "10:00", 60).status() == 201
    expect book(bob, "15:00", 120).text_at("error") == "outside_hours"

    corrected = meg.put(today, settings_for(dusk: "18:00"))
    expect corrected.text_at("dock.dusk") == "18:00"
    expect corrected.body == bob.get(today).body.trim_suffix("}") + `,"changed":[]}`
    expect book(bob, "15:00", 120).status() == 201
  })
}

test "an earlier dusk ends the free times sooner" with scenarios {
  with_server_at(hour: 8, () => {
    (meg, ann, bob) = (open_day(), sign_up("ann"), sign_up("bob"))
    expect book(ann, "10:00", 60).status() == 201
    expect meg.put(today, settings_for(dusk: "18:00")).status() == 200

    free = bob.get("{today}/launches?minutes=60")
    expect free.text_at("launches.{free.int_at("launches.size") - 1}") == "16:59"
    expect book(bob, "17:00", 60).text_at("error") == "outside_hours"
  })
}

test "a later dusk keeps a trip on hold for longer" with scenarios {
  with_server_at(hour: 8, () => {
    (meg, ann) = (open_day(dusk: "16:00"), sign_up("ann"))
    _ = book(ann, "13:00", 120, max_delay: 240)
    _ = meg.post("{today}/closures", `{"from":"13:00"}`)
    expect meg.put(today, settings_for(dusk: "20:00")).status() == 200

    wait(6h)
    expect first_trip(ann) == "on_hold"
    _ = meg.put("{today}/closures/1", `{"until":"15:00"}`)
    expect first_trip(ann) == "confirmed 15:00-17:00" and balance(ann) == 0
  })
}

test "an earlier dusk has a trip on hold credited sooner" with scenarios {
  with_server_at(hour: 8, () => {
    (meg, ann) = (open_day(), sign_up("ann"))
    _ = book(ann, "13:00", 120, max_delay: 240)
    _ = meg.post("{today}/closures", `{"from":"13:00"}`)
    expect meg.put(today, settings_for(dusk: "16:00")).status() == 200

    wait(5h + 49m)
    expect first_trip(ann) == "on_hold"
    wait(1m)
    expect first_trip(ann) == "canceled" and balance(ann) == 120
  })
}

test "a trip on hold that's longer than the corrected day expires the night before" with scenarios {
  with_server(() => {
    (meg, ann) = (open_day(berths: 1, day: tomorrow), sign_up("ann"))
    _ = book(ann, "09:00", 600, day: tomorrow)
    _ = meg.post("{tomorrow}/closures", "\{}")
    _ = open_day(dusk: "10:00", berths: 1, day: tomorrow)

    wait(14h + 49m)
    expect first_trip(ann) == "on_hold"
    wait(1m)
    expect first_trip(ann) == "canceled" and balance(ann) == 600
  })
}

// Lists the running order's launches, as in "ann 13:00 in boat 1".
fn launches(meg: TestClient) -> List<Text> {
  order = meg.get("{today}/running-order")
  List
    .filled_by(order.int_at("jobs.size"), index => "jobs.{index}")
    .filter(job => order.text_at("{job}.task") == "launch")
    .map(job => {
      (customer, time) = (order.text_at("{job}.customer"), order.text_at("{job}.time"))
      "{customer} {time} in boat {order.int_at("{job}.boat")}"
    })
}

test "an added boat outlasts a restart, and can be booked" with scenarios {
  with_server_at(hour: 8, () => {
    (meg, ann, bob) = (open_day(), sign_up("ann"), sign_up("bob"))
    expect book(ann, "13:00", 120).status() == 201
    expect book(bob, "13:30", 60).text_at("error") == "no_boat"
    expect meg.put(today, settings_for(boats: 2)).status() == 200

    kill()
    start([])
    expect bob.get(today).int_at("dock.boats") == 2 and book(bob, "13:30", 60).status() == 201
    expect first_trip(ann) == "confirmed 13:00-15:00"
    expect launches(meg) == ["ann 13:00 in boat 1", "bob 13:30 in boat 2"]
  })
}

test "a trip keeps its time when the fleet loses its boat, even once it has left" with scenarios {
  with_server_at(hour: 8, () => {
    (meg, ann, bob) = (open_day(boats: 2), sign_up("ann"), sign_up("bob"))
    id = book(ann, "10:00", 60).text_at("id")
    _ = book(bob, "10:30", 60)
    expect meg.put(today, settings_for(boats: 1)).text_at("error") == "has_bookings"
    _ = ann.post("/trips/{id}/cancel", "")

    wait(each(0m, 165m))
    expect meg.put(today, settings_for(boats: 1)).status() == 200
    expect first_trip(bob) == "confirmed 10:30-11:30" and launches(meg) == ["bob 10:30 in boat 1"]
    expect balance(ann) == 60 and book(ann, "11:59", 60).text_at("error") == "no_boat"
    expect book(ann, "12:00", 60).status() == 201
  })
}

test "an added boat replans nothing, and goes to the next round of offers" with scenarios {
  with_server_at(hour: 8, () => {
    (meg, ann, bob) = (open_day(dusk: "16:00"), sign_up("ann"), sign_up("bob"))
    anns = book(ann, "13:00", 60, min_minutes: 30)
    bobs = book(bob, "14:30", 60)
    forecast(meg, "14:00")
    expect round(meg) == ["bob 14:30-15:30"]

    corrected = meg.put(today, settings_for(boats: 2, dusk: "16:00"))
    expect corrected.json_at("closures") == `[{"number":1,"from":"13:00","until":"14:00"}]`
    expect first_trip(ann) == "canceled" and first_trip(bob) == "canceled"
    expect offers_in(meg.get("{today}/offers")) == ["bob 14:30-15:30"]

    expect round(meg) == ["ann 14:00-15:00"]
    expect accept(ann, anns.text_at("id")).status() == 201
    expect accept(bob, bobs.text_at("id")).status() == 201
  })
}

test "only a manager corrects a day, and only its fleet and dusk" with scenarios {
  with_server_at(hour: 8, () => {
    (meg, ann, bob) = (open_day(), sign_up("ann"), sign_up("bob"))
    _ = (book(ann, "10:00", 60), meg.put("/dockhands/bob", ""))
    other = each(
      `{"opens":"09:00","dusk":"20:00","boats":2,"berths":3}`,
      `{"opens":"08:30","dusk":"20:00","boats":2}`,
    )
    expect meg.put(today, other).text_at("error") == "has_bookings"
    expect bob.put(today, settings_for(boats: 2)).status() == 403
    expect ann.get(today).int_at("dock.boats") == 1
  })
}

test "after dusk a day takes no correction, but takes its own settings again" with scenarios {
  with_server_at(hour: 8, () => {
    (meg, ann) = (open_day(), sign_up("ann"))
    _ = book(ann, "10:00", 60)
    wait(7h)
    expect meg.put(today, settings_for(dusk: "15:00")).text_at("error") == "too_late"

    wait(5h)
    expect meg.put(today, settings_for(dusk: "21:00")).text_at("error") == "too_late"
    expect meg.put(today, settings_for(boats: 2)).text_at("error") == "too_late"
    expect meg.put(today, settings_for()).status() == 200
  })
}

test "when a smaller fleet or an earlier dusk races with a booking that needs it, one is refused"
    with scenarios {
  with_server_at(hour: 8, () => {
    (meg, ann, bob) = (open_day(boats: 2), sign_up("ann"), sign_up("bob"))
    _ = book(ann, "13:00", 60)
    less = each(settings_for(boats: 1), settings_for(boats: 2, dusk: "14:30"))
    statuses = simulate(only: [], () => tasks.map_index(2, i => match i {
      0 => meg.put(today, less).status()
      else => book(bob, "13:30", 60).status()
    }))

    expect (statuses == [200, 409] and launches(meg).size == 1)
      or (statuses == [409, 201] and launches(meg).size == 2)
    expect first_trip(ann) == "confirmed 13:00-14:00"
  })
}

test "whatever fails, a corrected dusk is saved with the time that its holds expire"
    with scenarios {
  with_server_at(hour: 8, () => {
    (meg, ann) = (open_day(), sign_up("ann"))
    _ = book(ann, "13:00", 120, max_delay: 240)
    _ = meg.post("{today}/closures", `{"from":"13:00"}`)
    correct = meg.new_request("PUT", today, settings_for(dusk: "16:00"))

    reply = simulate(() => correct.send())
    wait(6h)
    is_saved = meg.get(today).text_at("dock.dusk") == "16:00"
    if reply.end is :status(200) { expect is_saved }
    expect first_trip(ann) == if is_saved { "canceled" } else { "on_hold" }
  })
}

test "a correction lists the trips on hold that it cancels" with scenarios {
  with_server_at(hour: 8, () => {
    (meg, ann, bob) = (open_day(boats: 2), sign_up("ann"), sign_up("bob"))
    id = book(ann, "15:00", 120).text_at("id")
    _ = book(bob, "13:00", 30, max_delay: 60)
    _ = meg.post("{today}/closures", `{"from":"13:00"}`)

    wait(270m)
    corrected = meg.put(today, settings_for(boats: 2, dusk: "14:00"))
    expect corrected.json_at("changed") == "[{ann.get("/trips/{id}").body}]"
    expect first_trip(ann) == "canceled" and corrected.int_at("changed.0.credited_minutes") == 120
    expect first_trip(bob) == "on_hold"
    expect meg.put(today, settings_for(boats: 2, dusk: "14:00")).json_at("changed") == "[]"
    expect not meg.get(today).contains("changed")
    expect meg.put(tomorrow, settings_for()).json_at("changed") == "[]"
  })
}

fn trips_shown(customer: TestClient) -> List<Text> {
  reply = customer.get("/trips")
  List.filled_by(reply.int_at("trips.size"), index => reply.json_at("trips.{index}"))
}

// Ann has all of the day's trips, so what she reads is all that there is to tell.
test "whatever the manager changes, the reply lists just the trips that now read differently" (
  seed: u64,
) with scenarios {
  with_server_at(hour: 8, () => {
    var rng = random.new(seed)
    (meg, ann) = (open_day(boats: 4), sign_up("ann"))
    for _ in 0..12 {
      _ = book(ann, "{10 + rng.below(8)}:00", 30 + 30 * rng.below(6), 120 * rng.below(4))
    }

    _ = meg.post("{today}/closures", `{"from":"13:00"}`)
    for _ in 0..8 {
      wait(10m * rng.below(7))
      if rng.below(3) == 0 { _ = round(meg, "17:00") }
      (before, hour) = (trips_shown(ann), 13 + rng.below(8))
      reply = match rng.below(6) {
        0 => meg.post("{today}/closures", json.object().put("from", "{hour}:00").finish())
        1 => meg.put("{today}/closures/1", json.object().put("until", "{hour}:00").finish())
        else => meg.put(today, settings_for(2 + rng.below(3), "{hour}:30"))
      }

      changed = trips_shown(ann).filter(trip => not before.has(trip))
      if reply.status() == 409 {
        expect changed.is_empty()
      } else {
        expect reply.json_at("changed") == "[{changed.join(",")}]"
      }
    }
  })
}

test "a party keeps its boat, and can't cancel, once the clock shows its briefing's time"
    with scenarios {
  with_server_at(hour: 8, () => {
    (meg, ann, bob) = (open_day(boats: 3, berths: 3), sign_up("ann"), sign_up("bob"))
    (cy, dee) = (sign_up("cy"), sign_up("dee"))
    ids = [bob, ann, dee].map(customer => book(customer, "12:00", 60).text_at("id"))
    _ = bob.post("/trips/{ids[0]}/cancel", "")

    wait(3h + 49m + 15s)
    if each(false, true) {
      expect dee.post("/trips/{ids[2]}/cancel", "").status() == 200
      return
    }

    wait(1m)
    expect book(cy, "16:00", 60).status() == 201
    expect launches(meg)[..2] == ["ann 12:00 in boat 2", "dee 12:00 in boat 3"]
    expect dee.post("/trips/{ids[2]}/cancel", "").text_at("error") == "too_late"
  })
}

test "a correction that's refused says what would be taken" with scenarios {
  with_server_at(hour: 8, () => {
    (meg, ann, bob) = (open_day(boats: 3), sign_up("ann"), sign_up("bob"))
    _ = (book(ann, "13:00", 120), book(bob, "13:30", 60))
    (boats, dusk, berths, message) = each(
      (1, "20:00", 2, "boats can be no fewer than 2"),
      (3, "14:00", 2, "dusk can be no earlier than 15:01"),
      (1, "14:00", 2, "dusk can be no earlier than 15:01"),
      (3, "20:00", 3, "only boats and dusk can be changed once a day has bookings"),
      (1, "14:00", 3, "only boats and dusk can be changed once a day has bookings"),
    )

    refused = meg.put(today, settings_for(boats, dusk, berths))
    expect refused.status() == 409 and refused.text_at("error") == "has_bookings"
    expect refused.text_at("message") == message
    expect meg.put(today, settings_for(boats: 2, dusk: "15:01")).json_at("changed") == "[]"
  })
}

test "closures that overlap are ended one by one" with scenarios {
  with_server_at(hour: 7, () => {
    (meg, ann) = (open_day(), sign_up("ann"))
    id = book(ann, "13:00", 60, max_delay: 180).text_at("id")
    _ = meg.post("{today}/closures", `{"from":"12:00"}`)
    _ = meg.post("{today}/closures", `{"from":"12:30"}`)
    expect meg.put("{today}/closures/1", `{"until":"14:00"}`).json_at("changed") == "[]"
    expect first_trip(ann) == "on_hold"

    reopened = meg.put("{today}/closures/2", `{"until":"14:30"}`)
    expect reopened.json_at("changed") == "[{ann.get("/trips/{id}").body}]"
    expect first_trip(ann) == "confirmed 14:30-15:30"
  })
}

test "a closure with no end leaves the next day alone" with scenarios {
  with_server_at(hour: 7, () => {
    (meg, ann) = (open_day(), sign_up("ann"))
    (bob, cy) = (sign_up("bob"), sign_up("cy"))
    _ = open_day(day: tomorrow)
    id = book(ann, "19:00", 30).text_at("id")
    _ = book(bob, "09:00", 60, day: tomorrow)

    closed = meg.post("{today}/closures", `{"from":"12:00"}`)
    expect closed.json_at("changed") == "[{ann.get("/trips/{id}").body}]"
    expect first_trip(ann) == "on_hold" and first_trip(bob) == "confirmed 09:00-10:00"
    expect cy.get(tomorrow).json_at("closures") == "[]"
    expect book(cy, "13:00", 60, day: tomorrow).status() == 201
  })
}

test "a trip on hold gets a time that's given up only when the closures next change"
    with scenarios {
  with_server_at(hour: 7, () => {
    (meg, ann, bob) = (open_day(), sign_up("ann"), sign_up("bob"))
    _ = book(ann, "10:00", 120, max_delay: 240)
    id = book(bob, "12:30", 150).text_at("id")
    _ = meg.post("{today}/closures", `{"from":"15:00"}`)
    _ = meg.post("{today}/closures", `{"from":"09:00","until":"12:30"}`)
    expect first_trip(ann) == "on_hold"

    expect bob.post("/trips/{id}/cancel", "").status() == 200
    expect first_trip(ann) == "on_hold"
    _ = meg.put("{today}/closures/1", `{"until":"20:00"}`)
    expect first_trip(ann) == "confirmed 12:30-14:30" and balance(ann) == 0
  })
}

test "a canceled booking fixes a day's other settings, but not its fleet or dusk" with scenarios {
  with_server_at(hour: 7, () => {
    (meg, ann) = (open_day(boats: 2), sign_up("ann"))
    id = book(ann, "15:00", 60).text_at("id")
    _ = ann.post("/trips/{id}/cancel", "")

    refused = meg.put(today, settings_for(boats: 2, berths: 3))
    expect refused.status() == 409 and refused.text_at("error") == "has_bookings"
    expect refused.text_at("message")
      == "only boats and dusk can be changed once a day has bookings"

    corrected = meg.put(today, settings_for(boats: 1, dusk: "12:00"))
    expect corrected.status() == 200 and corrected.json_at("changed") == "[]"
    expect ann.get("/trips/{id}").int_at("credited_minutes") == 60 and balance(ann) == 60
  })
}

test "a customer who loses 15 trips gets five offers, which fill their quota" with scenarios {
  with_server_at(hour: 7, () => {
    (meg, dee) = (open_day(), sign_up("dee"))
    for number in 0..15 {
      expect book(dee, "{clock.ClockTime(540 + 40 * number)}", 10).status() == 201
    }

    _ = meg.post("{today}/closures", `{"from":"09:00","until":"20:00"}`)
    expect balance(dee) == 150
    _ = meg.put("{today}/closures/1", `{"until":"09:00"}`)
    expect round(meg, "08:30") == [
      "dee 09:00-09:10", "dee 09:40-09:50", "dee 10:20-10:30", "dee 11:00-11:10", "dee 11:40-11:50",
    ]
    expect round(meg, "08:30").is_empty()
    expect book(dee, "19:00", 10).text_at("error") == "too_many_trips"
  })
}

test "a name that nobody has can't be appointed or dismissed" with scenarios {
  with_server_at(hour: 7, () => {
    (meg, ann) = (open_day(), sign_up("ann"))
    for (caller, status) in [(meg, 404), (ann, 403)] {
      expect caller.put("/dockhands/zed", "").status() == status
      expect caller.delete("/dockhands/zed").status() == status
    }
  })
}
