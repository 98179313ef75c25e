// The list of trips that `changed`, which the manager gets.
import json
import random
import server/scenarios { TestClient, wait }
import /src/main { with_server_at }
import ./steps { book, first_trip, open_day, round, settings_for, sign_up, today, tomorrow }

with scenarios

test "a correction lists the trips on hold that it cancels" {
  with_server_at(hour: 8, () => {
    (meg, ann, bob) = (open_day(boats: 2), sign_up("ann"), sign_up("bob"))
    id = book(ann, "15:00", 120).text_at("id")
    _ = book(bob, "13:00", 30, max_delay: 60)
    _ = meg.post("{today}/closures", `{"from":"13:00"}`)

    wait(270m)
    corrected = meg.put(today, settings_for(boats: 2, dusk: "14:00"))
    expect corrected.json_at("changed") == "[{ann.get("/trips/{id}").body}]"
    expect first_trip(ann) == "canceled" and corrected.int_at("changed.0.credited_minutes") == 120
    expect first_trip(bob) == "on_hold"
    expect meg.put(today, settings_for(boats: 2, dusk: "14:00")).json_at("changed") == "[]"
    expect not meg.get(today).contains("changed")
    expect meg.put(tomorrow, settings_for()).json_at("changed") == "[]"
  })
}

fn trips_shown(customer: TestClient) -> List<Text> {
  reply = customer.get("/trips")
  List.filled_by(reply.int_at("trips.size"), index => reply.json_at("trips.{index}"))
}

// Ann has all of the day's trips, so what she reads is all that there is to tell.
test "whatever the manager changes, the reply lists just the trips that now read differently" (
  seed: u64,
) {
  with_server_at(hour: 8, () => {
    var rng = random.new(seed)
    (meg, ann) = (open_day(boats: 4), sign_up("ann"))
    for _ in 0..12 {
      _ = book(ann, "{10 + rng.below(8)}:00", 30 + 30 * rng.below(6), 120 * rng.below(4))
    }

    _ = meg.post("{today}/closures", `{"from":"13:00"}`)
    for _ in 0..8 {
      wait(10m * rng.below(7))
      if rng.below(3) == 0 { _ = round(meg, "17:00") }
      (before, hour) = (trips_shown(ann), 13 + rng.below(8))
      reply = match rng.below(6) {
        0 => meg.post("{today}/closures", json.object().put("from", "{hour}:00").finish())
        1 => meg.put("{today}/closures/1", json.object().put("until", "{hour}:00").finish())
        else => meg.put(today, settings_for(2 + rng.below(3), "{hour}:30"))
      }

      changed = trips_shown(ann).filter(trip => not before.has(trip))
      if reply.status() == 409 {
        expect changed.is_empty()
      } else {
        expect reply.json_at("changed") == "[{changed.join(",")}]"
      }
    }
  })
}
