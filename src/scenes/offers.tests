// Making and answering offers of make-up trips.
import json
import tasks
import server/scenarios { TestClient, kill, start, wait }
import /src/clock
import /src/main { with_server, with_server_at }
import ./steps {
  accept, balance, book, decline, forecast, offers_in, open_day, round, sign_up, today, tomorrow,
}

with scenarios

// Returns the id of Ann's trip, which is left canceled with 120 minutes credited.
fn false_alarm(meg: TestClient, ann: TestClient, day: Str = today) -> Text {
  id = book(ann, "13:00", 120, min_minutes: 60, day: day).text_at("id")
  forecast(meg, day: day)
  id
}

test "a manager makes a round of offers, which dockhands can list" {
  with_server(() => {
    (meg, ann, dan) = (open_day(berths: 1), sign_up("ann"), sign_up("dan"))
    id = false_alarm(meg, ann)
    _ = meg.put("/dockhands/dan", "")
    expect dan.post("{today}/offers", `{"answer_by":"12:30"}`).status() == 403
    expect meg.post("{tomorrow}/offers", `{"answer_by":"12:30"}`).status() == 404
    expect meg.post("{today}/offers", `{"answer_by":"09:00"}`).text_at("error") == "too_late"

    made = meg.post("{today}/offers", `{"answer_by":"12:30"}`)
    offer = json.object()
      .put("trip", id)
      .put("customer", "ann")
      .put("launch", "13:00")
      .put("back", "15:00")
      .put("answer_by", "12:30")
    expect made.json_at("offers") == "[{offer.finish()}]" and round(meg).is_empty()
    expect dan.get("{today}/offers").body == made.body
    expect ann.get("{today}/offers").status() == 403

    expect book(dan, "14:00", 30).text_at("error") == "no_boat"
    expect dan.get("{today}/running-order").int_at("jobs.size") == 0 and balance(ann) == 120
  })
}

test "a withdrawn offer doesn't count, and a trip that its customer canceled gets none" {
  with_server(() => {
    (meg, ann, cy) = (open_day(berths: 1), sign_up("ann"), sign_up("cy"))
    _ = cy.post("/trips/{book(cy, "10:00", 60).text_at("id")}/cancel", "")
    _ = false_alarm(meg, ann)
    expect round(meg) == ["ann 13:00-15:00"]

    _ = meg.post("{today}/closures", `{"from":"14:00","until":"15:00"}`)
    expect offers_in(meg.get("{today}/offers")).is_empty()
    expect round(meg) == ["ann 15:00-17:00"]
  })
}

test "an offer fits the customer's balance, and a trip that gets none still qualifies" {
  with_server(() => {
    (meg, ann) = (open_day(berths: 1), sign_up("ann"))
    _ = (open_day(berths: 1, day: tomorrow), false_alarm(meg, ann))
    spent = each(50, 61)
    id = book(ann, "10:00", 90, use_credit: spent, day: tomorrow).text_at("id")
    if spent == 50 {
      expect round(meg) == ["ann 13:00-14:10"]
    } else {
      expect round(meg).is_empty()
      _ = ann.post("/trips/{id}/cancel", "")
      expect round(meg) == ["ann 13:00-15:00"]
    }
  })
}

test "a customer's open offers on other days count against their balance, until they lapse" {
  with_server(() => {
    (meg, ann) = (open_day(berths: 1), sign_up("ann"))
    _ = (open_day(berths: 1, day: tomorrow), false_alarm(meg, ann), false_alarm(meg, ann, tomorrow))
    _ = book(ann, "17:00", 50, use_credit: 50)
    expect round(meg) == ["ann 13:00-15:00"]

    has_lapsed = each(false, true)
    if has_lapsed { wait(210m) }
    expect round(meg, day: tomorrow)
      == [if has_lapsed { "ann 13:00-15:00" } else { "ann 13:00-14:10" }]
  })
}

test "a customer who loses 15 trips gets five offers, which fill their quota" {
  with_server_at(hour: 7, () => {
    (meg, dee) = (open_day(), sign_up("dee"))
    for number in 0..15 {
      expect book(dee, "{clock.ClockTime(540 + 40 * number)}", 10).status() == 201
    }

    _ = meg.post("{today}/closures", `{"from":"09:00","until":"20:00"}`)
    expect balance(dee) == 150
    _ = meg.put("{today}/closures/1", `{"until":"09:00"}`)
    expect round(meg, "08:30") == [
      "dee 09:00-09:10", "dee 09:40-09:50", "dee 10:20-10:30", "dee 11:00-11:10", "dee 11:40-11:50",
    ]
    expect round(meg, "08:30").is_empty()
    expect book(dee, "19:00", 10).text_at("error") == "too_many_trips"
  })
}

test "a hold that expires is offered a make-up trip once the lake reopens" {
  with_server(() => {
    (meg, ann) = (open_day(berths: 1), sign_up("ann"))
    _ = book(ann, "10:00", 60)
    _ = meg.post("{today}/closures", "\{}")
    wait(2h)
    expect balance(ann) == 60 and round(meg).is_empty()

    _ = meg.put("{today}/closures/1", `{"until":"13:00"}`)
    expect round(meg) == ["ann 13:00-14:00"]
  })
}

test "a hold that loses its boat to a trip that the storm missed is offered a later time" {
  with_server(() => {
    (meg, ann, bob) = (open_day(berths: 1), sign_up("ann"), sign_up("bob"))
    _ = book(ann, "13:00", 120, max_delay: 120)
    _ = book(bob, "15:30", 60)
    _ = meg.post("{today}/closures", `{"from":"13:00"}`)
    expect round(meg).is_empty()

    _ = meg.put("{today}/closures/1", `{"until":"14:30"}`)
    expect bob.get("/trips").text_at("trips.0.launch") == "15:30"
    expect round(meg) == ["ann 17:00-19:00"]
  })
}

test "an offer shows on its trip until it lapses" {
  with_server(() => {
    (meg, ann) = (open_day(berths: 1), sign_up("ann"))
    id = false_alarm(meg, ann)
    plain = ann.get("/trips/{id}").body
    expect not plain.contains("offer") and round(meg).size == 1

    wait(209m)
    shown = `{"launch":"13:00","back":"15:00","answer_by":"12:30"}`
    expect ann.get("/trips/{id}").json_at("offer") == shown
    expect ann.get("/trips").json_at("trips.0.offer") == shown
    expect ann.post("/trips/{id}/cancel", "").json_at("offer") == shown

    // It has had its one offer now, which a closure doesn't change.
    wait(1m)
    expect ann.get("/trips/{id}").body == plain and offers_in(meg.get("{today}/offers")).is_empty()
    expect meg.post("{today}/closures", `{"from":"19:00"}`).int_at("changed.size") == 0
    expect round(meg, "12:45").is_empty()
  })
}

test "a closure lists the trips whose offers it withdraws, even one that's been set aside" {
  with_server(() => {
    (meg, ann, bo) = (open_day(berths: 1), sign_up("ann"), sign_up("bo"))
    id = false_alarm(meg, ann)
    if each(false, true) { _ = book(bo, "10:00", 30) }
    expect round(meg) == ["ann 13:00-15:00"]
    expect ann.get("/trips/{id}").text_at("offer.launch") == "13:00"

    closed = meg.post("{today}/closures", `{"from":"19:00"}`)
    expect closed.json_at("changed") == "[{ann.get("/trips/{id}").body}]"
    expect not closed.contains("offer") and round(meg) == ["ann 13:00-15:00"]
  })
}

test "a withdrawn offer can't be accepted" {
  with_server(() => {
    (meg, ann) = (open_day(berths: 1), sign_up("ann"))
    id = false_alarm(meg, ann)
    _ = round(meg)
    _ = meg.post("{today}/closures", `{"from":"14:00","until":"15:00"}`)
    expect accept(ann, id).text_at("error") == "no_offer" and balance(ann) == 120
  })
}

test "an offer outlasts a restart, and is accepted once, as a new trip paid with credit" {
  with_server(() => {
    (meg, ann, bo) = (open_day(berths: 1), sign_up("ann"), sign_up("bo"))
    id = false_alarm(meg, ann)
    before = ann.get("/trips/{id}").body
    expect accept(ann, id).status() == 409 and decline(ann, id).text_at("error") == "no_offer"
    expect round(meg) == ["ann 13:00-15:00"]
    expect accept(bo, id).status() == 404 and decline(bo, id).status() == 404

    kill()
    start([])
    made = accept(ann, id)
    expect made.status() == 201 and made.text_at("make_up_for") == id
    expect made.text_at("status") == "confirmed" and made.int_at("paid_with_credit") == 120
    expect made.text_at("launch") == "13:00" and made.text_at("back") == "15:00"
    expect meg.get("{today}/running-order").text_at("jobs.0.trip") == made.text_at("id")
    expect ann.get("/trips").json_at("trips") == "[{before},{made.body}]"
    expect ann.get("/rain-checks").int_at("rain_checks.0.minutes") == 120 and balance(ann) == 0
    expect accept(ann, id).text_at("error") == "no_offer"

    // The credit comes back, but the old trip has had its offer.
    _ = ann.post("/trips/{made.text_at("id")}/cancel", "")
    forecast(meg)
    expect balance(ann) == 120 and round(meg).is_empty()
  })
}

test "a make-up trip that a storm takes gets an offer of its own" {
  with_server(() => {
    (meg, ann) = (open_day(berths: 1), sign_up("ann"))
    id = false_alarm(meg, ann)
    _ = round(meg)
    second = accept(ann, id).text_at("id")
    forecast(meg)
    expect round(meg) == ["ann 13:00-15:00"]
    expect accept(ann, id).status() == 409 and accept(ann, second).text_at("make_up_for") == second
  })
}

test "time that's declined or lapses goes to the next trip, and costs no credit" {
  with_server(() => {
    (meg, ann, bob) = (open_day(dusk: "16:00", berths: 1), sign_up("ann"), sign_up("bob"))
    _ = book(ann, "13:00", 60, min_minutes: 30)
    id = book(bob, "14:30", 60).text_at("id")
    forecast(meg, "14:00")
    before = bob.get("/trips/{id}").body
    expect round(meg) == ["bob 14:30-15:30"]

    if each(true, false) {
      declined = decline(bob, id)
      expect declined.status() == 200 and declined.body == before
    } else {
      wait(210m)
    }

    expect [accept(bob, id), decline(bob, id)].all(reply => reply.text_at("error") == "no_offer")
    expect round(meg, "13:00") == ["ann 14:00-15:00"] and balance(bob) == 60
  })
}

test "a recalled party goes out again, with a minimum no longer than the new trip" {
  with_server(() => {
    (meg, ann, bob) = (open_day(boats: 2, berths: 1), sign_up("ann"), sign_up("bob"))
    id = book(ann, "10:00", 210, max_delay: 7, min_minutes: 60).text_at("id")
    _ = book(bob, "12:30", 120, min_minutes: 60)
    wait(225m)
    _ = meg.post("{today}/closures", `{"from":"13:00","until":"13:45"}`)
    before = ann.get("/trips/{id}").body

    expect round(meg, "13:35") == ["bob 13:45-15:45", "ann 13:55-14:25"]
    expect accept(ann, id).json_at("booked")
      == `{"launch":"13:55","minutes":30,"max_delay":7,"min_minutes":30}`
    expect ann.get("/trips/{id}").body == before
  })
}

test "credit stays free to spend, and the offer stays open if it no longer covers it" {
  with_server(() => {
    (meg, ann) = (open_day(berths: 1), sign_up("ann"))
    id = false_alarm(meg, ann)
    _ = round(meg)
    other = book(ann, "10:00", 30, use_credit: 1).text_at("id")
    expect accept(ann, id).text_at("error") == "not_enough_credit"
    expect ann.get("/trips/{id}").text_at("offer.back") == "15:00"

    _ = ann.post("/trips/{other}/cancel", "")
    expect accept(ann, id).status() == 201
  })
}

test "when answers, a booking and a closure race, an offer makes at most one trip" {
  with_server(() => {
    (meg, ann, bo) = (open_day(berths: 1), sign_up("ann"), sign_up("bo"))
    id = false_alarm(meg, ann)
    _ = round(meg)
    statuses = simulate(only: [], () => tasks.map_index(5, i => match i {
      0 | 1 => accept(ann, id).status()
      2 => decline(ann, id).status()
      3 => book(bo, "14:00", 30).status()
      else => meg.post("{today}/closures", `{"from":"19:00"}`).status()
    }))

    accepted = statuses[..2].count(status => status == 201)
    expect statuses[..3].count(status => status != 409) <= 1
    expect accepted == 0 or statuses[3] == 409
    expect ann.get("/trips").int_at("trips.size") == 1 + accepted
    expect balance(ann) == 120 - 120 * accepted

    // If the closure came before her answers, it withdrew the offer.
    expect round(meg).size == if statuses[..3] == [409, 409, 409] { 1 } else { 0 }
  })
}

test "when rounds race, and then an acceptance races with spending, nothing is given twice" {
  with_server(() => {
    (meg, ann) = (open_day(berths: 1), sign_up("ann"))
    id = false_alarm(meg, ann)
    expect simulate(only: [], () => tasks.map_index(2, _ => round(meg).size)).sum() == 1

    statuses = simulate(only: [], () => tasks.map_index(2, i => match i {
      0 => accept(ann, id).status()
      else => book(ann, "10:00", 30, use_credit: 30).status()
    }))

    expect (statuses == [201, 409] and balance(ann) == 0)
      or (statuses == [409, 201] and balance(ann) == 90)
  })
}

test "whatever fails, an acceptance is saved whole, and a retry books nothing twice" {
  with_server(() => {
    (meg, ann) = (open_day(berths: 1), sign_up("ann"))
    id = false_alarm(meg, ann)
    _ = round(meg)
    answer =
      ann.with_header("idempotency-key", "yes").new_request("POST", "/trips/{id}/offer/accept", "")

    reply = simulate(() => answer.send())
    open = offers_in(meg.get("{today}/offers")).size
    if reply.end is :status(201) { expect open == 0 }
    expect balance(ann) == 120 * open and ann.get("/trips").int_at("trips.size") == 2 - open

    expect answer.send().status() == 201
    expect balance(ann) == 0 and ann.get("/trips").int_at("trips.size") == 2
  })
}
