// A service that checks survey forms against consistency rules, and proposes the smallest
// correction for each one that fails. NOTES.md lists what must always hold.

import cores
import settings
import system
import server/auth
import server/config
import server/http
import server/members
import server/saved_state
import ./accounts
import ./chief
import ./correction_routes
import ./form_routes
import ./proposals
import ./report
import ./revision_routes
import ./state { chief_role, database, State }
import ./survey_routes
import ./turns

// A finding is saved in the same turn as a search. Only in a turn are findings withdrawn together,
// or a survey changed.
claim before State.record(_, _, _) inside turns.in_turn { proposals.search_forms called }
claim before State.withdraw_findings(_, _) inside turns.in_turn { true }
claim before State.put_survey(_, _, _) inside turns.in_turn { true }

fn add_routes(edit router: http.Router<Text>) {
  // Outsiders can only log in, and ask if the server is up.
  claim before http.Router.adds(_, route, _) {
    route.entry is :credential | :staff
      or route.text == "POST /login"
      or route.text == "GET /healthz"
  }

  accounts.add_routes(edit router)
  survey_routes.add_routes(edit router)

  // These may check every form of a survey, which takes seconds at the largest sizes.
  router.with(turns.long_request, group => {
    form_routes.add_routes(edit group)
    revision_routes.add_routes(edit group)
    correction_routes.add_routes(edit group)
    report.add_routes(edit group)
  })

  router.health("/healthz", () => true)
}

fn sign_in(request: http.SignInRequest) -> auth.SignIn<Text> {
  members.identify_caller(request, database.members())
}

fn main() {
  system.private_file_modes()  // so that this machine's other users can't read what it saves
  host = settings.host("HOST") else "127.0.0.1"
  port = settings.port("PORT") else 8080
  http_config = http.Config {
    max_body: 256 << 10,
    staff_role: chief_role,
    logged_params: ["survey_id", "form_id", "number", "assistant_id"],
  }

  // Check the settings first, since opening the data may upgrade it, and that can't be undone.
  http_config.validate(host)
  with saved_state.Store = database.open() {
    chief.appoint()
    cores.each(config.core_count(port), _ => {
      http.serve(
        host,
        port,
        http_config,
        sign_in,
        http.coded_errors,
        add_routes,
        store: database.upkeep(),
      )
    })
  }
}
