// What a customer can learn of another's bookings.
import server/scenarios { anonymous }
import server/two_worlds
import /src/main { with_server }
import ./steps { accept, book, decline, open_day, sign_up, today }

with scenarios

// A trip uses up free times, which are public. One that's canceled uses none, so it should leave no
// trace at all.
test "nobody can tell that Ann booked a trip and canceled it" {
  two_worlds.run(with_server, worlds => {
    _ = open_day(boats: 4)
    (ann, bo) = (sign_up("ann"), sign_up("bo"))
    _ = worlds.secretly(owner: ann, outsiders: [bo, anonymous()], () => {
      id = book(ann, "10:00", 60).text_at("id")
      ann.post("/trips/{id}/cancel", "")
    })

    own = book(bo, "12:00", 60)
    expect own.status() == 201
    _ = (accept(bo, own.text_at("id")), decline(bo, own.text_at("id")))
    worlds.also_get(["{today}/launches?minutes=60"])
  })
}

test "nobody can tell who has a slot, or what they'd accept in its place" {
  two_worlds.run(with_server, worlds => {
    _ = open_day()
    (ann, bo, cy) = (sign_up("ann"), sign_up("bo"), sign_up("cy"))
    _ = worlds.secretly_either(
      owner: ann,
      outsiders: [bo, anonymous()],
      () => book(ann, "10:00", 60),
      () => book(cy, "10:00", 60, max_delay: 90, min_minutes: 30),
    )

    expect book(bo, "10:30", 60).text_at("error") == "no_boat"
    own = book(bo, "12:00", 60)
    expect own.status() == 201
    _ = (accept(bo, own.text_at("id")), decline(bo, own.text_at("id")))
    worlds.also_get(["{today}/launches?minutes=60"])
  })
}
