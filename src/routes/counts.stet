// What's in the trays now.
import error
import json { Json }
import server/http { Request, Response, Staff }
import server/verbs { Verbs }
import ../schedule
import ../state { database, State }
import ../trays { Ledger, Trays }
import ./refusals

pub fn add_routes(edit router: http.Router<Text>) {
  router.read("GET /trays", show)

  // allow(mass-assignment): a recount gives every tray, and the ledger checks their total.
  router.write("PUT /trays", recount)
}

data LedgerView is Json { received: Int, trays: Trays }

fn view(ledger: Ledger) -> LedgerView {
  LedgerView { received: ledger.received, trays: ledger.trays }
}

fn show(_: Staff<Text>) -> LedgerView { view(database.state().ledger) }

fn recount(manager: Staff<Text>, request: Request, counted: Trays) -> Response {
  database.write(request, manager, (state, _) => {
    check_can_recount(state)
    state.ledger.recount(counted) catch e { fail refusals.of_count(e) }
    http.json_of(200, view(state.ledger))
  })
}

// A running session's own count would move the same envelopes a second time.
pub fn check_can_recount(state: State) {
  if schedule.running(state) is not none {
    fail error.conflict("finish the running session first", code: "session_running")
  }
}
