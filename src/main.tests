// These tests run the real server on a simulated network, disk and clock, which starts just after
// 09:00 UTC on 2027-03-01.
import server/scenarios { TestClient, anonymous, as_user, kill, start }

const today = "/days/2027-03-01"
const manager_settings: [Str; 2] = ["MANAGER_NAME=meg", "MANAGER_PASSWORD=meg password"]

fn with_server(scene: fn()) { scenarios.run(main, settings: manager_settings, scene) }

fn sign_up(name: Str) -> TestClient {
  as_user(name).with_login(anonymous().post("/join", "name={name}&password={name}+password", :form))
}

fn log_in(name: Str) -> TestClient {
  as_user(name)
    .with_login(anonymous().post("/login", "name={name}&password={name}+password", :form))
}

test "a manager sets up a day, which anyone can see after a crash" with scenarios {
  with_server(() => {
    setup = `{"opens":"09:00","dusk":"18:00","boats":4}`
    expect sign_up("ann").put(today, setup).status() == 403
    expect anonymous().get(today).status() == 404
    expect log_in("meg").put(today, setup).status() == 200

    kill()
    start([])
    shown = anonymous().get(today)
    expect shown.text_at("dock.dusk") == "18:00" and shown.int_at("dock.berths") == 2
  })
}

test "a day that makes no sense is refused" with scenarios {
  with_server(() => {
    meg = log_in("meg")
    expect meg.put(today, `{"opens":"18:00","dusk":"18:00","boats":4}`).status() == 400
    expect meg.put(today, `{"opens":"00:05","dusk":"18:00","boats":4}`).status() == 400
    expect meg.put(today, `{"opens":"09:00","dusk":"18:00","boats":0}`).status() == 400
  })
}
