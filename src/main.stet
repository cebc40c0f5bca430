// A board that links planet hunters' reports of repeating dips in starlight. NOTES.md lists the
// rules that must always hold, and README.md says what checks each of them.

import cores
import settings
import system
import server/auth
import server/config
import server/http
import server/members
import server/saved_state
import ./accounts
import ./ephemerides
import ./follows
import ./forecast
import ./no_dips
import ./reports
import ./stars
import ./state { database }
import ./threads

fn add_routes(edit router: http.Router<Text>) {
  accounts.add_routes(edit router)
  stars.add_routes(edit router)
  reports.add_routes(edit router)
  no_dips.add_routes(edit router)
  threads.add_routes(edit router)
  ephemerides.add_routes(edit router)
  follows.add_routes(edit router)
  forecast.add_routes(edit router)
  router.health("/healthz", () => true)
}

fn sign_in(request: http.SignInRequest) -> auth.SignIn<Text> {
  members.identify_caller(request, database.members())
}

// HOSTS lists the names that the server answers to, and DATA is the folder for its data.
pub fn main() {
  system.private_file_modes()  // so that this machine's other users can't read what it saves
  host = settings.host("HOST") else "127.0.0.1"
  port = settings.port("PORT") else 8080

  http_config = http.Config {
    max_body: 65_536,
    max_kept_response: 2_000,  // A report's links can take 44 KB, and no quota counts them here.
    logged_params: ["id"],     // The log shows each write's :id, so it mustn't be a secret.
  }

  // Check the settings first, since opening the data may upgrade it, and that can't be undone.
  http_config.validate(host)
  with saved_state.Store = database.open() {
    // Up to four cores serve requests. They share what's provided above, and each has its own
    // copy of anything that's created inside this call.
    cores.each(config.core_count(port), _ => {
      http.serve(
        host,
        port,
        http_config,
        sign_in,
        http.coded_errors,
        add_routes,
        store: database.upkeep(),
      )
    })
  }
}
