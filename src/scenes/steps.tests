// The steps that scenes share.
import json
import server/scenarios { Reply, TestClient, anonymous, as_user }

pub const today = "/days/2027-03-01"
pub const tomorrow = "/days/2027-03-02"

pub fn sign_up(name: Str) -> TestClient {
  as_user(name).with_login(anonymous().post("/join", "name={name}&password={name}+password", :form))
}

pub fn log_in(name: Str) -> TestClient {
  as_user(name)
    .with_login(anonymous().post("/login", "name={name}&password={name}+password", :form))
}

// The body that sets up or corrects a day. Whatever it leaves out gets the server's default.
pub fn settings_for(boats: Int = 1, dusk: Str = "20:00", berths: Int? = none) -> Text {
  var body = json.object().put("opens", "09:00").put("dusk", dusk).put("boats", boats)
  if berths is some(count) { body = body.put("berths", count) }
  body.finish()
}

// Sets up a day, and returns the manager.
pub fn open_day(
  boats: Int = 1,
  dusk: Str = "20:00",
  berths: Int? = none,
  day: Str = today,
) -> TestClient {
  meg = log_in("meg")
  expect meg.put(day, settings_for(boats, dusk, berths)).status() == 200
  meg
}

// A term that isn't given is left out of the request.
pub fn book(
  customer: TestClient,
  launch: Str,
  minutes: Int,
  max_delay: Int? = none,
  min_minutes: Int? = none,
  use_credit: Int? = none,
  day: Str = today,
) -> Reply {
  var body = json.object().put("launch", launch).put("minutes", minutes)
  if max_delay is some(most) { body = body.put("max_delay", most) }
  if min_minutes is some(least) { body = body.put("min_minutes", least) }
  if use_credit is some(spent) { body = body.put("use_credit", spent) }
  customer.post("{day}/trips", body.finish())
}

pub fn balance(customer: TestClient) -> Int { customer.get("/rain-checks").int_at("balance") }

// Describes a customer's first trip, as in "confirmed 13:00-15:00" or "on_hold".
pub fn first_trip(customer: TestClient) -> Text {
  reply = customer.get("/trips")
  status = reply.text_at("trips.0.status")
  if status != "confirmed" { return status }
  "{status} {reply.text_at("trips.0.launch")}-{reply.text_at("trips.0.back")}"
}

// Closes the lake from 13:00 until 16:00, and then changes that to `until`.
pub fn forecast(meg: TestClient, until: Str = "13:00", day: Str = today) {
  number = meg.post("{day}/closures", `{"from":"13:00","until":"16:00"}`).int_at("closures.size")
  reopening = json.object().put("until", until).finish()
  expect meg.put("{day}/closures/{number}", reopening).status() == 200
}

// Describes each offer in a reply, as in "ann 13:00-15:00".
pub fn offers_in(reply: Reply) -> List<Text> {
  List.filled_by(reply.int_at("offers.size"), index => {
    [customer, launch, back] = ["customer", "launch", "back"].map(
      field => reply.text_at("offers.{index}.{field}")
    ) else panic("there are three fields")
    "{customer} {launch}-{back}"
  })
}

pub fn round(meg: TestClient, answer_by: Str = "12:30", day: Str = today) -> List<Text> {
  reply = meg.post("{day}/offers", json.object().put("answer_by", answer_by).finish())
  expect reply.status() == 201
  offers_in(reply)
}

pub fn accept(customer: TestClient, id: Str) -> Reply {
  customer.post("/trips/{id}/offer/accept", "")
}

pub fn decline(customer: TestClient, id: Str) -> Reply {
  customer.post("/trips/{id}/offer/decline", "")
}
