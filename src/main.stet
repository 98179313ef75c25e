// Books rental boats through a narrow dock, and rebuilds the day after a storm. NOTES.md lists the
// rules that must always hold, and README.md has the settings and the routes.

import cores
import settings
import system
import tzdata
import zone
import server/auth
import server/config
import server/http
import server/members
import server/saved_state
import ./access
import ./accounts
import ./day_routes
import ./holds
import ./offer_routes
import ./privacy  // Nothing calls it, but its claims are proved with the program's.
import ./state { database }
import ./storm_routes
import ./trip_routes

fn add_routes(edit router: http.Router<Text>) {
  accounts.add_routes(edit router)
  day_routes.add_routes(edit router)
  trip_routes.add_routes(edit router)
  storm_routes.add_routes(edit router)
  offer_routes.add_routes(edit router)
  holds.add_job(edit router)
  router.health("/healthz", () => true)
}

fn sign_in(request: http.SignInRequest) -> auth.SignIn<Text> {
  members.identify_caller(request, database.members())
}

fn main() {
  system.private_file_modes()  // so that this machine's other users can't read what it saves
  host = settings.host("HOST") else "127.0.0.1"
  port = settings.port("PORT") else 8080
  lake_zone = settings.parsed("LAKE_ZONE", tzdata.load, "a time zone such as America/Chicago")
    else zone.Zone.new_utc()
  http_config = http.Config {
    max_body: 65_536,
    staff_role: access.manager_role,
    logged_params: ["date", "id", "number"],
  }

  // Check the settings first, since opening the data may upgrade it, and that can't be undone.
  http_config.validate(host)
  with saved_state.Store = database.open(), settings.Given = settings.give(lake_zone) {
    members.add_admin_from_env("MANAGER_NAME", "MANAGER_PASSWORD", database, access.manager_role)
    cores.each(config.core_count(port), _ => {
      http.serve(
        host,
        port,
        http_config,
        sign_in,
        http.coded_errors,
        add_routes,
        store: database.upkeep(),
      )
    })
  }
}
