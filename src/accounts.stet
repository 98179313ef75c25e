// Signing up, logging in and out, and appointing dockhands.
import error
import server/http { Anyone, NoLimit, Request, Response, SignedIn }
import server/members
import server/verbs { Verbs }
import ./access { Manager }
import ./state { database }

pub fn add_routes(edit router: http.Router<Text>) {
  router.write("POST /logout", log_out)
  router.write("PUT /dockhands/:name", appoint)
  router.write("DELETE /dockhands/:name", dismiss)

  // These hash a password, so they get a longer time limit.
  router.with(members.slow, group => {
    group.write("POST /join", join)
    group.write("POST /login", log_in)
  })
}

// server/members limits the rate of these two itself.
fn join(_: Anyone<NoLimit>, request: Request) -> Response {
  members.sign_up_by_name(request, database)
}

fn log_in(_: Anyone<NoLimit>, request: Request) -> Response {
  members.log_in_by_name(request, database)
}

fn log_out(caller: SignedIn<Text>, request: Request) -> Response {
  members.log_out(request, caller, database)
}

fn appoint(manager: Manager, request: Request, name: Str) -> Response {
  set_role(manager, request, name, access.dockhand_role)
}

fn dismiss(manager: Manager, request: Request, name: Str) -> Response {
  set_role(manager, request, name, access.customer_role)
}

fn set_role(manager: Manager, request: Request, name: Str, role: Int) -> Response {
  database.write(request, manager, (_, tx) => {
    member = error.found(tx.members.by_name(name))
    members.set_role(edit tx, member.id, role, members.as_staff(manager), database)
    http.empty(204)
  })
}
