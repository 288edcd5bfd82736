// The public notice of every session, and the manager's booking and running of them.
import error
import json { Json }
import server/http { Anyone, Created, Reply, Request, Response, SignedIn, Staff }
import server/verbs { Verbs }
import ../booking
import ../session { Outcome, Session }
import ../spans { Span }
import ../stand_ins
import ../starting
import ../state { database, State }
import ../steps { Step }
import ../trays { Envelopes }
import ./freshness
import ./refusals
import ./views { Detail, Notice, NoticeList }

const max_sessions = 500

pub fn add_routes(edit router: http.Router<Text>) {
  router.read("GET /sessions", list)
  router.read("GET /sessions/:id", show)
  router.write("POST /sessions", book)
  router.write("POST /sessions/:id/cancel", cancel)
  router.write("POST /sessions/:id/start", start)
  router.write("POST /sessions/:id/replace", replace_worker)
  router.write("POST /sessions/:id/finish", finish)
}

pub fn check_quota(state: State, adding: Size) {
  if state.sessions.size() + adding > max_sessions {
    fail refusals.over_quota(max_sessions, "sessions")
  }
}

fn list(_: Anyone, request: Request) -> NoticeList {
  database.read(request, state => views.notices(state, _ => true))
}

fn show(_: Staff<Text>, id: Str) -> Detail {
  state = database.state()
  views.detail(state, id, error.found(state.sessions.get(id)))
}

data Booking { step: Step, starts_at: Moment, ends_at: Moment }
  where starts_at < ends_at, "has to end after it starts"

Booking is Json

// This needn't catch up first. A session that has ended can't be in a new one's way, and booking
// revises the schedule before it looks for work.
fn book(manager: Staff<Text>, request: Request, wanted: Booking) -> Response {
  span = Span { starts_at: wanted.starts_at, ends_at: wanted.ends_at }
  database.write(request, manager, (state, tx) => {
    check_quota(state, adding: 1)
    id = tx.new_id()
    session = booking.book(edit state, id, wanted.step, span, tx.now) catch e {
      fail refusals.of_session(e)
    }

    Created(views.detail(state, id, session)).respond()
  })
}

fn cancel(manager: Staff<Text>, request: Request, id: Str) -> Response {
  database.write(request, manager, (state, tx) => {
    var session = freshness.find_current(edit state, id, tx.now)
    session.cancel() catch e { fail refusals.of_session(e) }
    state.sessions.put(id, session)
    http.json_of(200, views.detail(state, id, session))
  })
}

fn start(manager: Staff<Text>, request: Request, id: Str) -> Response {
  database.write(request, manager, (state, tx) => {
    planned = freshness.find_current(edit state, id, tx.now)
    session = starting.started(state, id, planned, tx.now) catch e { fail refusals.of_session(e) }
    state.sessions.put(id, session)
    http.json_of(200, views.detail(state, id, session))
  })
}

// Both are people's ids.
data Handover is Json { worker: Text, stand_in: Text }

fn replace_worker(manager: Staff<Text>, request: Request, id: Str, wanted: Handover) -> Response {
  database.write(request, manager, (state, tx) => {
    stored = freshness.find_as_stored(state, id)
    if not state.people.has(wanted.stand_in) { fail error.not_found() }
    session = stand_ins.replaced(
      state, id, stored, wanted.worker, wanted.stand_in, tx.now,
    ) catch e {
      fail refusals.of_replacement(e)
    }

    state.sessions.put(id, session)
    http.json_of(200, views.detail(state, id, session))
  })
}

data TrayCount is Json { passed: Envelopes, set_aside: Envelopes }

fn finish(manager: Staff<Text>, request: Request, id: Str, counted: TrayCount) -> Response {
  TrayCount { passed, set_aside } = counted
  database.write(request, manager, (state, _) => {
    var session = freshness.find_as_stored(state, id)
    session.finish(Outcome { passed, set_aside }) catch e { fail refusals.of_session(e) }
    state.ledger.process(session.step, passed, set_aside) catch e { fail refusals.of_count(e) }
    state.sessions.put(id, session)
    http.json_of(200, views.detail(state, id, session))
  })
}
