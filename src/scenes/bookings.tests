// Booking and canceling trips, and spending rain checks.
import tasks
import server/scenarios { kill, start }
import /src/main { with_server }
import ./steps { balance, book, open_day, sign_up, today, tomorrow }

with scenarios

test "a customer books a free time, and only they see the trip" {
  with_server(() => {
    _ = open_day()
    (ann, bo) = (sign_up("ann"), sign_up("bo"))
    expect book(ann, "10:00", 60, min_minutes: 61).status() == 400
    id = book(ann, "10:00", 60, max_delay: 30).text_at("id")

    expect ann.get("/trips/{id}").text_at("back") == "11:00"
    expect ann.get("/trips").int_at("trips.0.booked.min_minutes") == 60
    expect bo.get("/trips/{id}").status() == 404 and bo.get("/trips").int_at("trips.size") == 0
    expect book(bo, "11:00", 60).text_at("error") == "no_boat"
    expect bo.get("{today}/launches?minutes=60").text_at("launches.0") == "11:30"
  })
}

test "when three customers race for the last boat, one gets it" {
  with_server(() => {
    _ = open_day()
    customers = ["ann", "bo", "cy"].map(name => sign_up(name))
    statuses = simulate(only: [], () => tasks.map_index(3, i => {
      book(customers[i], "10:00", 60).status()
    }))

    expect statuses.sorted() == [201, 409, 409]
  })
}

test "a rain check pays for another trip, once, even if it's spent twice at the same time" {
  with_server(() => {
    _ = open_day(boats: 4)
    ann = sign_up("ann")
    id = book(ann, "10:00", 60).text_at("id")
    expect sign_up("bo").post("/trips/{id}/cancel", "").status() == 404
    expect ann.post("/trips/{id}/cancel", "").int_at("credited_minutes") == 60
    expect book(ann, "12:00", 30, use_credit: 31).status() == 400

    statuses = simulate(only: [], () => tasks.map_index(2, _ => {
      book(ann, "12:00", 90, use_credit: 45).status()
    }))

    expect statuses.sorted() == [201, 409]
    checks = ann.get("/rain-checks")
    expect checks.int_at("balance") == 15 and checks.int_at("rain_checks.0.minutes") == 60
  })
}

test "canceled trips keep their ids, their credit and their places once others have booked" {
  with_server(() => {
    meg = open_day(boats: 2)
    (ann, bo) = (sign_up("ann"), sign_up("bo"))
    _ = open_day(day: tomorrow)
    last = book(ann, "10:00", 15, day: tomorrow).text_at("id")
    ids = ["16:00", "14:00", "12:00", "10:00"].map(launch => book(ann, launch, 30).text_at("id"))

    for id in [last, ids[3]] { _ = ann.post("/trips/{id}/cancel", "") }
    _ = meg.post("{today}/closures", `{"from":"14:00","until":"14:30"}`)
    (trips, checks) = (ann.get("/trips").body, ann.get("/rain-checks").body)
    for date in [today, today, tomorrow] { expect book(bo, "17:00", 30, day: date).status() == 201 }

    kill()
    start([])
    expect ann.get("/trips").body == trips and ann.get("/rain-checks").body == checks
    expect ann.get("/trips").text_at("trips.1.id") == ids[1]
    expect ann.post("/trips/{ids[1]}/cancel", "").int_at("credited_minutes") == 30
    expect bo.get("/trips/{ids[1]}").status() == 404
    expect book(ann, "10:00", 90, use_credit: 76).status() == 409
    expect book(ann, "10:00", 90, use_credit: 75).status() == 201
  })
}

test "a customer's canceled trips count toward their own limit, for that day alone" {
  with_server(() => {
    _ = open_day()
    (ann, bo) = (sign_up("ann"), sign_up("bo"))
    for _ in 0..20 {
      id = book(ann, "10:00", 60).text_at("id")
      expect ann.post("/trips/{id}/cancel", "").status() == 200
    }

    expect book(ann, "10:00", 60).text_at("error") == "too_many_trips"
    expect book(bo, "12:00", 60).status() == 201
    expect book(ann, "10:00", 60).text_at("error") == "too_many_trips"
    _ = open_day(day: tomorrow)
    expect book(ann, "10:00", 60, day: tomorrow).status() == 201
  })
}

test "bookings that race to take a canceled trip's place lose nobody's credit" {
  with_server(() => {
    _ = open_day(boats: 2)
    customers = ["ann", "bo", "cy"].map(name => sign_up(name))
    simulate(only: [], () => {
      _ = tasks.map_index(3, i => {
        for _ in 0..2 {
          id = book(customers[i], "1{2 * i}:00", 60).text_at("id")
          _ = customers[i].post("/trips/{id}/cancel", "")
        }
      })
    })

    for customer in customers { expect balance(customer) == 120 }
  })
}
