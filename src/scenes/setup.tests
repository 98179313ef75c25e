// Setting up a day, and appointing its dockhands.
import server/scenarios { anonymous, kill, start }
import /src/main { with_server, with_server_at }
import ./steps { book, log_in, open_day, sign_up, today }

with scenarios

test "a manager sets up a day, which anyone can see after a crash" {
  with_server(() => {
    setup = `{"opens":"09:00","dusk":"18:00","boats":4}`
    expect sign_up("ann").put(today, setup).status() == 403
    expect anonymous().get(today).status() == 404
    expect log_in("meg").put(today, setup).status() == 200

    kill()
    start([])
    shown = anonymous().get(today)
    expect shown.text_at("dock.dusk") == "18:00" and shown.int_at("dock.berths") == 2
  })
}

test "a day that makes no sense is refused" {
  with_server(() => {
    meg = log_in("meg")
    expect meg.put(today, `{"opens":"18:00","dusk":"18:00","boats":4}`).status() == 400
    expect meg.put(today, `{"opens":"00:05","dusk":"18:00","boats":4}`).status() == 400
    expect meg.put(today, `{"opens":"09:00","dusk":"18:00","boats":0}`).status() == 400
  })
}

test "the running order is for dockhands, for as long as the manager says" {
  with_server(() => {
    meg = open_day()
    (ann, dan) = (sign_up("ann"), sign_up("dan"))
    expect book(ann, "10:00", 60).status() == 201
    expect dan.get("{today}/running-order").status() == 403

    expect meg.put("/dockhands/dan", "").status() == 204
    expect dan.get("{today}/running-order").text_at("jobs.0.customer") == "ann"
    expect dan.put("/dockhands/ann", "").status() == 403

    expect meg.delete("/dockhands/meg").status() == 403
    expect meg.delete("/dockhands/dan").status() == 204
    expect dan.get("{today}/running-order").status() == 403
  })
}

test "a name that nobody has can't be appointed or dismissed" {
  with_server_at(hour: 7, () => {
    (meg, ann) = (open_day(), sign_up("ann"))
    for (caller, status) in [(meg, 404), (ann, 403)] {
      expect caller.put("/dockhands/zed", "").status() == status
      expect caller.delete("/dockhands/zed").status() == status
    }
  })
}
