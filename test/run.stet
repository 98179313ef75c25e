// Takes the built server through a storm on the largest day that it allows, with a dock so slow
// that the planner has to search hard, and then on a day with 5,000 canceled bookings. It also
// times rounds of offers, the largest and those that follow many cancellations, corrections of
// a full day, and a reopening with 500 trips on hold. The test runner gives it the program's path
// in PROGRAM, a free port in PORT, and that port's address in URL.
import exec
import json { Json }
import settings
import web

const password = "a long password"
const customers = 25
const trips_each = 20

data Session is Json { token: Text }
data Launches is Json { launches: List<Text> }

data Trip is Json {
  id: Text,
  status: Text,
  back: Text?,
  paid_minutes: Int,
  provided_minutes: Int,
  credited_minutes: Int,
}

data Trips is Json { trips: List<Trip> }
data Replanned is Json { changed: List<Trip> }
data Offer is Json { trip: Text, launch: Text, back: Text }
data Offers is Json { offers: List<Offer> }
data RainChecks is Json { balance: Int }
data Job is Json { boat: Int }
data RunningOrder is Json { jobs: List<Job> }

// Starts the server, and waits until it says that it's ready.
fn start() -> exec.Child {
  program = settings.program("PROGRAM") else panic("PROGRAM isn't set")
  options = exec.Start {
    output: :pipe,
    env: [
      exec.Variable { name: "MANAGER_NAME", value: "meg" },
      exec.Variable { name: "MANAGER_PASSWORD", value: password },
    ],
    overrides: exec.any_environment(),
  }

  :started(server) = exec.start(program, options) else panic("the server didn't start")
  if Exec.stream(server, :output)?.next() is none { panic("the server didn't start") }
  server
}

fn sign_in(url: Url, path: Url, name: Str) -> web.Client {
  var client = web.Client { site: web.site(url) }
  login = json.object().put("name", name).put("password", password).finish()
  client.auth = web.bearer_from_secret(client.post_json<Session>(path, login).token, url)
  client
}

fn timed_round(manager: web.Client, date: Str) -> List<Offer> {
  began = Clock.monotonic()
  offers = manager.post_json<Offers>("/days/{date}/offers", `{"answer_by":"08:00"}`).offers
  if Clock.monotonic() - began > 1s { panic("a round took over a second") }
  offers
}

fn has_too_many_trips(customer: web.Client, date: Str, trip: Str) -> Bool {
  refusal = customer.send("/days/{date}/trips", web.Request { method: "POST", body: :json(trip) })
  refusal is :response(reply) and reply.body.contains("too_many_trips")
}

fn book_a_free_time(customer: web.Client, date: Str, number: Int) {
  minutes = 100 + number * 37 % 250
  free = customer.get_json<Launches>("/days/{date}/launches?minutes={minutes}").launches
  trip = json.object()
    .put("launch", free[number * 7919 % free.size])
    .put("minutes", minutes)
    .put("max_delay", 1439)
    .put("min_minutes", minutes / (1 + number % 3))
  _ = customer.post_json<Trip>("/days/{date}/trips", trip.finish())
}

fn timed_correction(manager: web.Client, date: Str, dock: Str) {
  began = Clock.monotonic()
  _ = manager.request("/days/{date}", web.Request { method: "PUT", body: :json(dock) })
  if Clock.monotonic() - began > 1s { panic("a correction took over a second") }
}

fn slow_dock(dusk: Str) -> Text {
  json.object()
    .put("opens", "00:10")
    .put("dusk", dusk)
    .put("boats", 200)
    .put("berths", 20)
    .put("briefing_minutes", 1)
    .put("landing_minutes", 35)
    .put("service_minutes", 1)
    .finish()
}

// Sets up a day and books its 500 trips. Returns the customers.
fn fill_the_largest_day(url: Url, manager: web.Client, date: Str) -> List<web.Client> {
  _ = manager.request("/days/{date}", web.Request {
    method: "PUT",
    body: :json(slow_dock("23:59")),
  })

  clients = List.filled_by(customers, number => sign_in(url, "/join", "customer{date}x{number}"))
  for number in 0..customers * trips_each {
    book_a_free_time(clients[number % customers], date, number)
  }

  clients
}

fn storm_on_the_largest_day(url: Url) {
  var server = start()
  manager = sign_in(url, "/login", "meg")
  clients = fill_the_largest_day(url, manager, "2999-06-01")

  storm = json.object().put("from", "08:00").put("until", "14:00").finish()
  changed = manager.post_json<Replanned>("/days/2999-06-01/closures", storm).changed
  credited = changed.sum(trip => trip.credited_minutes)
  if credited == 0 { panic("the storm cost nobody anything") }

  // The new plan and its rain checks are really on the disk.
  _ = exec.stop(server, :kill, 0s)
  server = start()
  _ = manager.get("/days/2999-06-01/running-order")
  var balances = 0
  for client in clients {
    trips = client.get_json<Trips>("/trips").trips
    if trips.count(trip => trip.paid_minutes == trip.provided_minutes + trip.credited_minutes)
        != trips_each {
      panic("a customer's minutes don't add up")
    }

    balances += client.get_json<RainChecks>("/rain-checks").balance
  }

  if balances != credited { panic("the rain checks don't match the storm's") }
  if exec.stop(server, :term, 10s) is not :exited(0) { panic("the server didn't stop cleanly") }
}

// An earlier dusk takes the time of many holds that the storm then misses, so the planner has to
// plan the day both with and without the trips that it hit.
fn holds_on_the_largest_day(url: Url) {
  server = start()
  manager = sign_in(url, "/login", "meg")
  _ = fill_the_largest_day(url, manager, "2999-06-04")
  _ = manager.post_json<Replanned>("/days/2999-06-04/closures", "\{}")
  timed_correction(manager, "2999-06-04", slow_dock("18:00"))

  began = Clock.monotonic()
  reopening = web.Request { method: "PUT", body: :json(`{"until":"06:00"}`) }
  changed =
    json.decode<Replanned>(manager.request("/days/2999-06-04/closures/1", reopening).body).changed
  if Clock.monotonic() - began > 1s { panic("the reopening kept the manager waiting") }
  if changed.size != customers * trips_each or changed.any(trip => trip.status == "on_hold") {
    panic("a trip was left on hold")
  }

  if exec.stop(server, :term, 10s) is not :exited(0) { panic("the server didn't stop cleanly") }
}

fn storm_after_many_cancellations(url: Url) {
  var server = start(), booked = List<(web.Client, List<Text>)>()
  manager = sign_in(url, "/login", "meg")
  dock = `{"opens":"09:00","dusk":"20:00","boats":3,"berths":1}`
  _ = manager.request("/days/2999-06-02", web.Request { method: "PUT", body: :json(dock) })
  hour = `{"launch":"10:00","minutes":60}`
  for number in 0..250 {
    client = sign_in(url, "/join", "fickle{number}")
    var ids = List<Text>()
    for _ in 0..trips_each {
      id = client.post_json<Trip>("/days/2999-06-02/trips", hour).id
      _ = client.post_json<Trip>("/trips/{id}/cancel", "\{}")
      ids.push(id)
    }

    booked.push((client, ids))
  }

  for (client, ids) in booked {
    trips = client.get_json<Trips>("/trips").trips
    if trips.map(trip => trip.id) != ids or trips.any(trip => trip.status != "canceled") {
      panic("a customer's canceled trips aren't listed as they were booked")
    }

    if client.get_json<RainChecks>("/rain-checks").balance != 1200 { panic("credit was lost") }
    if not has_too_many_trips(client, "2999-06-02", hour) { panic("a 21st booking wasn't refused") }
  }

  (ann, bob) = (sign_in(url, "/join", "ann"), sign_in(url, "/join", "bob"))
  _ = ann.post_json<Trip>(
    "/days/2999-06-02/trips",
    `{"launch":"10:00","minutes":240,"min_minutes":60}`,
  )
  _ = bob.post_json<Trip>("/days/2999-06-02/trips", `{"launch":"12:00","minutes":60}`)
  _ = exec.stop(server, :kill, 0s)
  server = start()

  began = Clock.monotonic()
  storm = `{"from":"13:00","until":"14:00"}`
  changed = manager.post_json<Replanned>("/days/2999-06-02/closures", storm).changed
  if Clock.monotonic() - began > 1s { panic("the closure kept the manager waiting") }
  if changed.size != 1 or changed[0].back != "12:55" or changed[0].credited_minutes != 65 {
    panic("the closure didn't just cut Ann's trip short")
  }

  if not timed_round(manager, "2999-06-02").is_empty() {
    panic("a trip that is owed nothing got an offer")
  }

  if exec.stop(server, :term, 10s) is not :exited(0) { panic("the server didn't stop cleanly") }
}

fn clock_time(minute: Int) -> Text { "{(minute / 60).zero_pad(2)}:{(minute % 60).zero_pad(2)}" }

fn close_and_call_off(manager: web.Client, closure: Int) {
  _ = manager.post_json<Replanned>("/days/2999-06-03/closures", `{"from":"09:00","until":"20:00"}`)
  call_off = web.Request { method: "PUT", body: :json(`{"until":"09:00"}`) }
  _ = manager.request("/days/2999-06-03/closures/{closure}", call_off)
}

// Fifty new customers book 10 trips each, one launching each minute. A closure cancels all 500, and
// is called off. Returns each trip's customer and id.
fn false_alarm(url: Url, manager: web.Client, closure: Int) -> List<(web.Client, Text)> {
  clients = List.filled_by(50, number => sign_in(url, "/join", "alarmed{closure}x{number}"))
  booked = List.filled_by(500, number => {
    trip = json.object().put("launch", clock_time(540 + number)).put("minutes", 30).finish()
    client = clients[number / 10]
    (client, client.post_json<Trip>("/days/2999-06-03/trips", trip).id)
  })

  close_and_call_off(manager, closure)
  booked
}

fn offers_as_booked(offers: [Offer], booked: [(web.Client, Text)]) -> Bool {
  offers == List.filled_by(booked.size, number => Offer {
    trip: booked[number].1,
    launch: clock_time(540 + number),
    back: clock_time(570 + number),
  })
}

fn the_largest_rounds(url: Url) {
  server = start()
  manager = sign_in(url, "/login", "meg")
  dock = `{"opens":"09:00","dusk":"20:00","boats":200,"berths":20}`
  _ = manager.request("/days/2999-06-03", web.Request { method: "PUT", body: :json(dock) })
  booked = false_alarm(url, manager, 1)
  if not offers_as_booked(timed_round(manager, "2999-06-03"), booked) {
    panic("a trip wasn't offered its booked time")
  }

  late = `{"launch":"19:00","minutes":30}`
  if not has_too_many_trips(sign_in(url, "/join", "latecomer"), "2999-06-03", late) {
    panic("the offers didn't count toward the day's quota")
  }

  // Each trip has its boat for an hour, so they need 60, and the last is due back at 17:49.
  timed_correction(
    manager,
    "2999-06-03",
    `{"opens":"09:00","dusk":"17:50","boats":199,"berths":20}`,
  )
  for (client, id) in booked {
    _ = client.post_json<Trip>("/trips/{id}/offer/accept", "\{}")
  }

  timed_correction(manager, "2999-06-03", `{"opens":"09:00","dusk":"20:00","boats":60,"berths":20}`)
  jobs = manager.get_json<RunningOrder>("/days/2999-06-03/running-order").jobs
  if jobs.size != 2000 or jobs.any(job => job.boat > 60) { panic("the boats weren't renumbered") }

  if booked.any(((client, _)) => client.get_json<RainChecks>("/rain-checks").balance != 0) {
    panic("the make-up trips weren't paid for with credit")
  }

  // Storms then cancel 2,000 more. The first 500 are make-up trips, whose customers have used up
  // their quotas, so the next 500 get the offers.
  close_and_call_off(manager, 2)
  later = [3, 4, 5].map(closure => false_alarm(url, manager, closure))
  if not offers_as_booked(timed_round(manager, "2999-06-03"), later[0]) {
    panic("trips that had been set aside didn't get their offers in the order of booking")
  }

  if exec.stop(server, :term, 10s) is not :exited(0) { panic("the server didn't stop cleanly") }
}

fn main() {
  url = settings.url("URL") else panic("URL isn't set")
  storm_on_the_largest_day(url)
  holds_on_the_largest_day(url)
  storm_after_many_cancellations(url)
  the_largest_rounds(url)
}
