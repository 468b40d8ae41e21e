// A service that turns village halls' sealed offers into a solo performer's tour. NOTES.md lists
// what must always hold, and README.md says what makes sure of it.

import cores
import settings
import system
import server/auth
import server/config
import server/http
import server/members
import server/private_rows
import server/saved_state
import ./access
import ./accounts
import ./bookings
import ./invitations
import ./job_input
import ./offers
import ./planning_job
import ./privacy
import ./results
import ./sealed_plan
import ./standby
import ./state { database }
import ./tours

// These are the only ways to look inside a private row. The rules only compare what they read.
claim never uses private_rows.read_as except [
  access.viewer_for,
  access.writer_for,
  job_input.open_offers,
  job_input.open_standbys,
  sealed_plan.without_booking,
  state.State.rules,
]

fn add_routes(edit router: http.Router<Text>) {
  // A new route that reads has to be added to the proofs in privacy.stet.
  claim before http.Router.adds(_, route, _) { route.writes or privacy.covers(route.text) }

  accounts.add_routes(edit router)
  tours.add_routes(edit router)
  invitations.add_routes(edit router)
  offers.add_routes(edit router)
  results.add_routes(edit router)
  bookings.add_routes(edit router)
  standby.add_routes(edit router)
  planning_job.add_jobs(edit router)
  router.health("/healthz", () => true)
}

fn sign_in(request: http.SignInRequest) -> auth.SignIn<Text> {
  members.identify_caller(request, database.members())
}

// HOSTS lists the names that the server answers to, and DATA is the folder for its data. PERFORMERS
// lists the accounts that may announce tours.
fn main() {
  system.private_file_modes()  // so that this machine's other users can't read the offers
  host = settings.host("HOST") else "127.0.0.1"
  port = settings.port("PORT") else 8080
  performers = access.Performers { names: settings.list("PERFORMERS") else [] }
  http_config = http.Config { max_body: 65_536, logged_params: ["id"] }

  // Check the settings first, since opening the data may upgrade it, and that can't be undone.
  http_config.validate(host)
  with saved_state.Store = database.open(), settings.Given = settings.give(performers) {
    cores.each(config.core_count(port), _ => {
      http.serve(
        host,
        port,
        http_config,
        sign_in,
        http.coded_errors,
        add_routes,
        store: database.upkeep(),
      )
    })
  }
}
