// Trips on hold, and when they expire.
import server/scenarios { kill, start, wait }
import /src/main { with_server, with_server_at }
import ./steps { balance, book, first_trip, open_day, settings_for, sign_up, today, tomorrow }

with scenarios

test "if the lake is never reopened, each trip on hold is credited as it expires" {
  with_server(() => {
    (meg, ann) = (open_day(boats: 2, dusk: "18:00"), sign_up("ann"))
    _ = book(ann, "10:00", 60, max_delay: 60)
    _ = book(ann, "10:00", 120, max_delay: 900)
    expect meg.post("{today}/closures", "\{}").status() == 201

    wait(110m)  // At 10:50, the first could still be briefed for 11:00.
    expect balance(ann) == 0
    wait(2m)
    expect balance(ann) == 60

    kill()
    wait(5h)  // By 15:50, the second couldn't be back before dusk.
    start([])
    wait(1m)
    expect balance(ann) == 180
  })
}

test "a trip on hold gets a time that's given up only when the closures next change" {
  with_server_at(hour: 7, () => {
    (meg, ann, bob) = (open_day(), sign_up("ann"), sign_up("bob"))
    _ = book(ann, "10:00", 120, max_delay: 240)
    id = book(bob, "12:30", 150).text_at("id")
    _ = meg.post("{today}/closures", `{"from":"15:00"}`)
    _ = meg.post("{today}/closures", `{"from":"09:00","until":"12:30"}`)
    expect first_trip(ann) == "on_hold"

    expect bob.post("/trips/{id}/cancel", "").status() == 200
    expect first_trip(ann) == "on_hold"
    _ = meg.put("{today}/closures/1", `{"until":"20:00"}`)
    expect first_trip(ann) == "confirmed 12:30-14:30" and balance(ann) == 0
  })
}

test "a later dusk keeps a trip on hold for longer" {
  with_server_at(hour: 8, () => {
    (meg, ann) = (open_day(dusk: "16:00"), sign_up("ann"))
    _ = book(ann, "13:00", 120, max_delay: 240)
    _ = meg.post("{today}/closures", `{"from":"13:00"}`)
    expect meg.put(today, settings_for(dusk: "20:00")).status() == 200

    wait(6h)
    expect first_trip(ann) == "on_hold"
    _ = meg.put("{today}/closures/1", `{"until":"15:00"}`)
    expect first_trip(ann) == "confirmed 15:00-17:00" and balance(ann) == 0
  })
}

test "an earlier dusk has a trip on hold credited sooner" {
  with_server_at(hour: 8, () => {
    (meg, ann) = (open_day(), sign_up("ann"))
    _ = book(ann, "13:00", 120, max_delay: 240)
    _ = meg.post("{today}/closures", `{"from":"13:00"}`)
    expect meg.put(today, settings_for(dusk: "16:00")).status() == 200

    wait(5h + 49m)
    expect first_trip(ann) == "on_hold"
    wait(1m)
    expect first_trip(ann) == "canceled" and balance(ann) == 120
  })
}

test "a trip on hold that's longer than the corrected day expires the night before" {
  with_server(() => {
    (meg, ann) = (open_day(berths: 1, day: tomorrow), sign_up("ann"))
    _ = book(ann, "09:00", 600, day: tomorrow)
    _ = meg.post("{tomorrow}/closures", "\{}")
    _ = open_day(dusk: "10:00", berths: 1, day: tomorrow)

    wait(14h + 49m)
    expect first_trip(ann) == "on_hold"
    wait(1m)
    expect first_trip(ann) == "canceled" and balance(ann) == 600
  })
}

test "whatever fails, a corrected dusk is saved with the time that its holds expire" {
  with_server_at(hour: 8, () => {
    (meg, ann) = (open_day(), sign_up("ann"))
    _ = book(ann, "13:00", 120, max_delay: 240)
    _ = meg.post("{today}/closures", `{"from":"13:00"}`)
    correct = meg.new_request("PUT", today, settings_for(dusk: "16:00"))

    reply = simulate(() => correct.send())
    wait(6h)
    is_saved = meg.get(today).text_at("dock.dusk") == "16:00"
    if reply.end is :status(200) { expect is_saved }
    expect first_trip(ann) == if is_saved { "canceled" } else { "on_hold" }
  })
}
