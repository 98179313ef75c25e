// Correcting a day's fleet or dusk, and how its boats are numbered.
import tasks
import server/scenarios { TestClient, kill, start, wait }
import /src/main { with_server_at }
import ./steps {
  accept, balance, book, first_trip, forecast, offers_in, open_day, round, settings_for, sign_up,
  today,
}

with scenarios

// Lists the running order's launches, as in "ann 13:00 in boat 1".
fn launches(meg: TestClient) -> List<Text> {
  order = meg.get("{today}/running-order")
  List
    .filled_by(order.int_at("jobs.size"), index => "jobs.{index}")
    .filter(job => order.text_at("{job}.task") == "launch")
    .map(job => {
      (customer, time) = (order.text_at("{job}.customer"), order.text_at("{job}.time"))
      "{customer} {time} in boat {order.int_at("{job}.boat")}"
    })
}

test "a later dusk makes room for a booking" {
  with_server_at(hour: 8, () => {
    (meg, ann, bob) = (open_day(dusk: "16:00"), sign_up("ann"), sign_up("bob"))
    expect book(ann, "10:00", 60).status() == 201
    expect book(bob, "15:00", 120).text_at("error") == "outside_hours"

    corrected = meg.put(today, settings_for(dusk: "18:00"))
    expect corrected.text_at("dock.dusk") == "18:00"
    expect corrected.body == bob.get(today).body.trim_suffix("}") + `,"changed":[]}`
    expect book(bob, "15:00", 120).status() == 201
  })
}

test "an earlier dusk ends the free times sooner" {
  with_server_at(hour: 8, () => {
    (meg, ann, bob) = (open_day(), sign_up("ann"), sign_up("bob"))
    expect book(ann, "10:00", 60).status() == 201
    expect meg.put(today, settings_for(dusk: "18:00")).status() == 200

    free = bob.get("{today}/launches?minutes=60")
    expect free.text_at("launches.{free.int_at("launches.size") - 1}") == "16:59"
    expect book(bob, "17:00", 60).text_at("error") == "outside_hours"
  })
}

test "an added boat outlasts a restart, and can be booked" {
  with_server_at(hour: 8, () => {
    (meg, ann, bob) = (open_day(), sign_up("ann"), sign_up("bob"))
    expect book(ann, "13:00", 120).status() == 201
    expect book(bob, "13:30", 60).text_at("error") == "no_boat"
    expect meg.put(today, settings_for(boats: 2)).status() == 200

    kill()
    start([])
    expect bob.get(today).int_at("dock.boats") == 2 and book(bob, "13:30", 60).status() == 201
    expect first_trip(ann) == "confirmed 13:00-15:00"
    expect launches(meg) == ["ann 13:00 in boat 1", "bob 13:30 in boat 2"]
  })
}

test "an added boat replans nothing, and goes to the next round of offers" {
  with_server_at(hour: 8, () => {
    (meg, ann, bob) = (open_day(dusk: "16:00"), sign_up("ann"), sign_up("bob"))
    anns = book(ann, "13:00", 60, min_minutes: 30)
    bobs = book(bob, "14:30", 60)
    forecast(meg, "14:00")
    expect round(meg) == ["bob 14:30-15:30"]

    corrected = meg.put(today, settings_for(boats: 2, dusk: "16:00"))
    expect corrected.json_at("closures") == `[{"number":1,"from":"13:00","until":"14:00"}]`
    expect first_trip(ann) == "canceled" and first_trip(bob) == "canceled"
    expect offers_in(meg.get("{today}/offers")) == ["bob 14:30-15:30"]

    expect round(meg) == ["ann 14:00-15:00"]
    expect accept(ann, anns.text_at("id")).status() == 201
    expect accept(bob, bobs.text_at("id")).status() == 201
  })
}

test "a trip keeps its time when the fleet loses its boat, even once it has left" {
  with_server_at(hour: 8, () => {
    (meg, ann, bob) = (open_day(boats: 2), sign_up("ann"), sign_up("bob"))
    id = book(ann, "10:00", 60).text_at("id")
    _ = book(bob, "10:30", 60)
    expect meg.put(today, settings_for(boats: 1)).text_at("error") == "has_bookings"
    _ = ann.post("/trips/{id}/cancel", "")

    wait(each(0m, 165m))
    expect meg.put(today, settings_for(boats: 1)).status() == 200
    expect first_trip(bob) == "confirmed 10:30-11:30" and launches(meg) == ["bob 10:30 in boat 1"]
    expect balance(ann) == 60 and book(ann, "11:59", 60).text_at("error") == "no_boat"
    expect book(ann, "12:00", 60).status() == 201
  })
}

test "a party keeps its boat, and can't cancel, once the clock shows its briefing's time" {
  with_server_at(hour: 8, () => {
    (meg, ann, bob) = (open_day(boats: 3, berths: 3), sign_up("ann"), sign_up("bob"))
    (cy, dee) = (sign_up("cy"), sign_up("dee"))
    ids = [bob, ann, dee].map(customer => book(customer, "12:00", 60).text_at("id"))
    _ = bob.post("/trips/{ids[0]}/cancel", "")

    wait(3h + 49m + 15s)
    if each(false, true) {
      expect dee.post("/trips/{ids[2]}/cancel", "").status() == 200
      return
    }

    wait(1m)
    expect book(cy, "16:00", 60).status() == 201
    expect launches(meg)[..2] == ["ann 12:00 in boat 2", "dee 12:00 in boat 3"]
    expect dee.post("/trips/{ids[2]}/cancel", "").text_at("error") == "too_late"
  })
}

test "only a manager corrects a day, and only its fleet and dusk" {
  with_server_at(hour: 8, () => {
    (meg, ann, bob) = (open_day(), sign_up("ann"), sign_up("bob"))
    _ = (book(ann, "10:00", 60), meg.put("/dockhands/bob", ""))
    other = each(
      `{"opens":"09:00","dusk":"20:00","boats":2,"berths":3}`,
      `{"opens":"08:30","dusk":"20:00","boats":2}`,
    )
    expect meg.put(today, other).text_at("error") == "has_bookings"
    expect bob.put(today, settings_for(boats: 2)).status() == 403
    expect ann.get(today).int_at("dock.boats") == 1
  })
}

test "a canceled booking fixes a day's other settings, but not its fleet or dusk" {
  with_server_at(hour: 7, () => {
    (meg, ann) = (open_day(boats: 2), sign_up("ann"))
    id = book(ann, "15:00", 60).text_at("id")
    _ = ann.post("/trips/{id}/cancel", "")

    refused = meg.put(today, settings_for(boats: 2, berths: 3))
    expect refused.status() == 409 and refused.text_at("error") == "has_bookings"
    expect refused.text_at("message")
      == "only boats and dusk can be changed once a day has bookings"

    corrected = meg.put(today, settings_for(boats: 1, dusk: "12:00"))
    expect corrected.status() == 200 and corrected.json_at("changed") == "[]"
    expect ann.get("/trips/{id}").int_at("credited_minutes") == 60 and balance(ann) == 60
  })
}

test "after dusk a day takes no correction, but takes its own settings again" {
  with_server_at(hour: 8, () => {
    (meg, ann) = (open_day(), sign_up("ann"))
    _ = book(ann, "10:00", 60)
    wait(7h)
    expect meg.put(today, settings_for(dusk: "15:00")).text_at("error") == "too_late"

    wait(5h)
    expect meg.put(today, settings_for(dusk: "21:00")).text_at("error") == "too_late"
    expect meg.put(today, settings_for(boats: 2)).text_at("error") == "too_late"
    expect meg.put(today, settings_for()).status() == 200
  })
}

test "a correction that's refused says what would be taken" {
  with_server_at(hour: 8, () => {
    (meg, ann, bob) = (open_day(boats: 3), sign_up("ann"), sign_up("bob"))
    _ = (book(ann, "13:00", 120), book(bob, "13:30", 60))
    (boats, dusk, berths, message) = each(
      (1, "20:00", 2, "boats can be no fewer than 2"),
      (3, "14:00", 2, "dusk can be no earlier than 15:01"),
      (1, "14:00", 2, "dusk can be no earlier than 15:01"),
      (3, "20:00", 3, "only boats and dusk can be changed once a day has bookings"),
      (1, "14:00", 3, "only boats and dusk can be changed once a day has bookings"),
    )

    refused = meg.put(today, settings_for(boats, dusk, berths))
    expect refused.status() == 409 and refused.text_at("error") == "has_bookings"
    expect refused.text_at("message") == message
    expect meg.put(today, settings_for(boats: 2, dusk: "15:01")).json_at("changed") == "[]"
  })
}

test "when a smaller fleet or an earlier dusk races with a booking that needs it, one is refused" {
  with_server_at(hour: 8, () => {
    (meg, ann, bob) = (open_day(boats: 2), sign_up("ann"), sign_up("bob"))
    _ = book(ann, "13:00", 60)
    less = each(settings_for(boats: 1), settings_for(boats: 2, dusk: "14:30"))
    statuses = simulate(only: [], () => tasks.map_index(2, i => match i {
      0 => meg.put(today, less).status()
      else => book(bob, "13:30", 60).status()
    }))

    expect (statuses == [200, 409] and launches(meg).size == 1)
      or (statuses == [409, 201] and launches(meg).size == 2)
    expect first_trip(ann) == "confirmed 13:00-14:00"
  })
}
