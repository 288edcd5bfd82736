// Books tables, pairs of workers and observers for processing postal ballots.
//
// NOTES.md lists the rules that must always hold, and README.md says what makes sure of each.

import cores
import settings
import system
import server/auth
import server/config
import server/http
import server/jobs
import server/members
import server/saved_state
import ./managers
import ./revision
import ./routes/accounts
import ./routes/counts
import ./routes/deliveries
import ./routes/hours
import ./routes/limit
import ./routes/outlook
import ./routes/people
import ./routes/places
import ./routes/plan
import ./routes/rota
import ./routes/sessions
import ./routes/setup
import ./routes/shifts
import ./state { database, manager_role }

fn add_routes(edit router: http.Router<Text>) {
  accounts.add_routes(edit router)
  setup.add_routes(edit router)
  deliveries.add_routes(edit router)
  counts.add_routes(edit router)
  people.add_routes(edit router)
  hours.add_routes(edit router)
  limit.add_routes(edit router)
  sessions.add_routes(edit router)
  shifts.add_routes(edit router)
  rota.add_routes(edit router)
  places.add_routes(edit router)
  outlook.add_routes(edit router)
  plan.add_routes(edit router)
  router.health("/healthz", () => true)
  router.background(() => notice_missed_sessions())
}

// Later sessions count on a session's work until its time runs out, which no request announces.
fn notice_missed_sessions() {
  jobs.when_due(
    database,
    state => state.sessions.times(it => it.lapses),
    (state, tx, _) => revision.revise(edit state, tx.now),
  )
}

fn sign_in(request: http.SignInRequest) -> auth.SignIn<Text> {
  members.identify_caller(request, database.members())
}

pub fn main() {
  system.private_file_modes()  // so that this machine's other users can't read what it saves
  host = settings.host("HOST") else "127.0.0.1"
  port = settings.port("PORT") else 8080

  // With every quota used up and slots of minutes, revising the schedule takes up to about 3 s, and
  // a plan under limits about 10 s. No change may be refused for that, even on a slower machine.
  change_cpu = 30s
  http_config = http.Config {
    max_body: 131_072,
    logged_params: ["id"],
    staff_role: manager_role,
    cpu: change_cpu,
    max_background_slice: change_cpu,
  }

  // Check the settings first, since opening the data may upgrade it, and that can't be undone.
  http_config.validate(host)
  with saved_state.Store = database.open() {
    managers.appoint_from_env()
    cores.each(config.core_count(port), _ => {
      http.serve(
        host,
        port,
        http_config,
        sign_in,
        http.coded_errors,
        add_routes,
        store: database.upkeep(),
      )
    })
  }
}
