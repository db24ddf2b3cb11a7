// A service that tells a robotic telescope where to move its focuser next. NOTES.md has the
// rules that must always hold, and README.md says what checks each.
//
// The focusing logic uses no ports. From the top down it's telescope.stet, session.stet,
// search.stet, sweep.stet and curve.stet. Beside those, learning.stet learns from accepted focuses,
// and rate.stet decides which rate is in use. The route modules load a Telescope, call one of its
// methods and save it, all in one change.

import cores
import settings
import system
import server/auth
import server/config
import server/http
import server/members
import server/saved_state
import server/saved_state_disk
import ./access
import ./accounts
import ./replies
import ./session_routes
import ./state { database }
import ./telescope_routes

// A `next` is only worked out in a read, from the telescope as it's saved at that moment.
claim before replies.of_next(shown) inside saved_state.Database.read {
  any access.Allowed.telescope(_, _) returned saved { identical(saved, shown) }
}

// And no write follows it, since a write's reply is kept for a repeat, however old it is by then.
claim before saved_state.Database.write(_, _, _, _) inside http.run_route {
  not replies.of_next called
}

fn add_routes(edit router: http.Router<Text>) {
  accounts.add_routes(edit router)
  telescope_routes.add_routes(edit router)
  session_routes.add_routes(edit router)
  router.health("/healthz", () => true)
}

fn sign_in(request: http.SignInRequest) -> auth.SignIn<Text> {
  members.identify_caller(request, database.members())
}

fn main() {
  system.private_file_modes()  // so that this machine's other users can't read what it saves
  host = settings.host("HOST") else "127.0.0.1"
  port = settings.port("PORT") else 8080
  http_config = http.Config { max_body: 65_536, staff_role: 1 }

  // Check the settings first, since opening the data may upgrade it, and that can't be undone.
  http_config.validate(host)
  with saved_state.Store = saved_state_disk.open(database) {
    members.add_admin_from_env("ADMIN_NAME", "ADMIN_PASSWORD", database)
    cores.each(config.core_count(port), _ => {
      http.serve(
        host,
        port,
        http_config,
        sign_in,
        http.coded_errors,
        add_routes,
        store: database.upkeep(),
      )
    })
  }
}
