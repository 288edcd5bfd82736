// Observers' places at sessions.
import server/http { Request, Response, SignedIn }
import server/verbs { Verbs }
import ../access
import ../state { database }
import ./freshness
import ./refusals
import ./views { NoticeList }

pub fn add_routes(edit router: http.Router<Text>) {
  router.read("GET /me/places", list)
  router.write("PUT /sessions/:id/place", reserve)
  router.write("DELETE /sessions/:id/place", release)
}

fn list(caller: SignedIn<Text>, request: Request) -> NoticeList {
  database.read(request, state => {
    access.check_observer(state, caller.id)
    views.notices(state, session => session.observers.has(caller.id))
  })
}

fn reserve(caller: SignedIn<Text>, request: Request, id: Str) -> Response {
  database.write(request, caller, (state, tx) => {
    access.check_observer(state, tx.user_id)
    var session = freshness.find_current(edit state, id, tx.now)
    election = state.election_of_sessions()
    session.reserve(tx.user_id, election.observer_places) catch e { fail refusals.of_session(e) }
    state.sessions.put(id, session)
    http.json_of(200, views.notice(state, id, session))
  })
}

fn release(caller: SignedIn<Text>, request: Request, id: Str) -> Response {
  database.write(request, caller, (state, tx) => {
    access.check_observer(state, tx.user_id)
    var session = freshness.find_current(edit state, id, tx.now)
    if not session.holds_room() { fail refusals.of_session(:session_over) }
    session.release(tx.user_id)
    state.sessions.put(id, session)
    http.empty(204)
  })
}
