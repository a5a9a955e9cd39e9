// A catch-up service for players who return to a game. NOTES.md lists the rules that must always
// hold, and README.md says what enforces each.

import cores
import settings
import system
import server/auth
import server/config
import server/http
import server/members
import server/private_rows
import server/saved_state
import ./access
import ./accounts
import ./feature_routes
import ./lesson_routes
import ./release_routes
import ./report
import ./state { database }
import ./tour_routes
import ./tour_views

// A saved tour can only be read for its player, once she has signed in or in a change that's made
// for her. That takes this claim and the three in src/access.stet. It doesn't hide keys, counts or
// what's in an index.
claim never uses private_rows.read_as except [access.viewer_for, access.writer_for]

// So every step that's sent has the claims of `offer_next`, which tie it to her saved answers.
claim never uses tour_views.step_view except [tour_routes.offer_next]

fn add_routes(edit router: http.Router<Text>) {
  accounts.add_routes(edit router)
  feature_routes.add_routes(edit router)
  lesson_routes.add_routes(edit router)
  release_routes.add_routes(edit router)
  report.add_routes(edit router)
  tour_routes.add_routes(edit router)
  router.health("/healthz", () => true)
}

fn sign_in(request: http.SignInRequest) -> auth.SignIn<Text> {
  members.identify_caller(request, database.members())
}

// HOSTS lists the names that the server answers to, and DATA is the folder for its data.
pub fn main() {
  system.private_file_modes()  // so that this machine's other users can't read what it saves
  host = settings.host("HOST") else "127.0.0.1"
  port = settings.port("PORT") else 8080

  http_config = http.Config {
    max_body: 65_536,
    max_kept_response: 5_000_000,  // A step that lists every other feature can take 4.2 MB.
    staff_role: access.designer_role,
    logged_params: ["id"],  // The log shows each write's :id, so it mustn't be a secret.
  }

  // Check the settings first, since opening the data may upgrade it, and that can't be undone.
  http_config.validate(host)
  with saved_state.Store = database.open() {
    members.add_admin_from_env("ADMIN_NAME", "ADMIN_PASSWORD", database, role: access.admin_role)
    cores.each(config.core_count(port), _ => {
      http.serve(
        host,
        port,
        http_config,
        sign_in,
        http.coded_errors,
        add_routes,
        store: database.upkeep(),
      )
    })
  }
}
