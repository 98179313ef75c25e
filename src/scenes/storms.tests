// Closing and reopening the lake.
import tasks
import server/scenarios { wait }
import /src/main { with_server, with_server_at }
import ./steps { balance, book, first_trip, open_day, sign_up, today, tomorrow }

with scenarios

test "a storm recalls one customer and delays another" {
  with_server(() => {
    meg = open_day()
    (ann, bo) = (sign_up("ann"), sign_up("bo"))
    _ = book(ann, "10:00", 120, min_minutes: 45)
    _ = book(bo, "12:30", 60, max_delay: 90)

    wait(2h)
    expect ann.post("{today}/closures", "\{}").status() == 403
    closed = meg.post("{today}/closures", "\{}")
    expect closed.json_at("closures") == `[{"number":1,"from":"11:00","until":null}]`
    expect closed.int_at("changed.size") == 2
    expect ann.get("/trips").text_at("trips.0.back") == "11:10"
    expect balance(ann) == 60
    expect bo.get("/trips").text_at("trips.0.status") == "on_hold"
    expect book(ann, "16:00", 60).text_at("error") == "lake_closed"

    wait(1h)
    expect meg.put("{today}/closures/2", `{"until":"13:15"}`).status() == 404
    expect meg.put("{today}/closures/1", `{"until":"13:15"}`).int_at("changed.size") == 1
    expect bo.get("/trips").text_at("trips.0.launch") == "13:15"
    expect book(ann, "16:00", 60, use_credit: 60).status() == 201
  })
}

test "a boat that left seconds before the manager's call is recalled" {
  with_server(() => {
    (meg, ann) = (open_day(), sign_up("ann"))
    _ = book(ann, "10:00", 120)

    wait(1h + 45s)
    _ = meg.post("{today}/closures", each("\{}", `{"from":"11:00","until":"13:00"}`))
    expect ann.get("/trips").text_at("trips.0.status") == "recalled"
    expect meg.get("{today}/running-order").text_at("jobs.2.task") == "recall"
  })
}

test "closures that overlap are ended one by one" {
  with_server_at(hour: 7, () => {
    (meg, ann) = (open_day(), sign_up("ann"))
    id = book(ann, "13:00", 60, max_delay: 180).text_at("id")
    _ = meg.post("{today}/closures", `{"from":"12:00"}`)
    _ = meg.post("{today}/closures", `{"from":"12:30"}`)
    expect meg.put("{today}/closures/1", `{"until":"14:00"}`).json_at("changed") == "[]"
    expect first_trip(ann) == "on_hold"

    reopened = meg.put("{today}/closures/2", `{"until":"14:30"}`)
    expect reopened.json_at("changed") == "[{ann.get("/trips/{id}").body}]"
    expect first_trip(ann) == "confirmed 14:30-15:30"
  })
}

test "a closure with no end leaves the next day alone" {
  with_server_at(hour: 7, () => {
    (meg, ann) = (open_day(), sign_up("ann"))
    (bob, cy) = (sign_up("bob"), sign_up("cy"))
    _ = open_day(day: tomorrow)
    id = book(ann, "19:00", 30).text_at("id")
    _ = book(bob, "09:00", 60, day: tomorrow)

    closed = meg.post("{today}/closures", `{"from":"12:00"}`)
    expect closed.json_at("changed") == "[{ann.get("/trips/{id}").body}]"
    expect first_trip(ann) == "on_hold" and first_trip(bob) == "confirmed 09:00-10:00"
    expect cy.get(tomorrow).json_at("closures") == "[]"
    expect book(cy, "13:00", 60, day: tomorrow).status() == 201
  })
}

test "a booking that races with a closure doesn't launch in it" {
  with_server(() => {
    (meg, ann) = (open_day(), sign_up("ann"))
    simulate(only: [], () => {
      _ = tasks.map_index(2, i => match i {
        0 => book(ann, "12:00", 60)
        else => meg.post("{today}/closures", `{"from":"11:00","until":"13:00"}`)
      })
    })

    expect meg.get("{today}/running-order").int_at("jobs.size") == 0
    expect balance(ann) == 60 * ann.get("/trips").int_at("trips.size")
  })
}

test "whatever fails, a closure is saved with its rain checks, and a retry credits nothing twice" {
  with_server(() => {
    (meg, ann) = (open_day(), sign_up("ann"))
    _ = book(ann, "12:00", 60)
    close = meg.with_header("idempotency-key", "storm")
      .new_request("POST", "{today}/closures", `{"from":"12:00","until":"13:00"}`)

    reply = simulate(() => close.send())
    closures = meg.get(today).int_at("closures.size")
    if reply.end is :status(201) { expect closures == 1 }
    expect balance(ann) == 60 * closures

    expect close.send().status() == 201
    expect meg.get(today).int_at("closures.size") == 1
    expect balance(ann) == 60
  })
}
