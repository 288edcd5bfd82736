// A worker's shifts, and their answers.
import json { Json }
import server/http { Request, Response, SignedIn }
import server/verbs { Verbs }
import ../access
import ../answers { Answer }
import ../revision
import ../schedule
import ../state { database, State }
import ./freshness
import ./refusals
import ./views { Notice }

pub fn add_routes(edit router: http.Router<Text>) {
  router.read("GET /me/shifts", list)
  router.write("PUT /me/shifts/:id", take_answer)
}

// Tables are numbered from 1.
data Shift { session: Notice, table_number: Int, partner: Text, confirmed: Bool }
data ShiftList is Json { shifts: List<Shift>, declined: List<Text>, stood_down: List<Text> }

fn shifts_of(state: State, worker_id: Str, now: Moment) -> ShiftList {
  var shifts = List<Shift>()
  for (id, session) in schedule.upcoming(state) {
    (table_index, partner) = session.seat_of(worker_id) else continue
    shifts.push(Shift {
      session: views.notice(state, id, session),
      table_number: table_index + 1,
      partner: partner.name,
      confirmed: state.answer(id, worker_id) == :confirmed,
    })
  }

  ids = views.ids_before_end(state, now)
  ShiftList {
    shifts,
    declined: ids.filter(id => state.answer(id, worker_id) == :declined),
    stood_down: ids.filter(id => state.answer(id, worker_id) == :stood_down),
  }
}

fn list(caller: SignedIn<Text>, request: Request) -> ShiftList {
  now = Clock.now()
  database.read(request, state => {
    access.check_worker(state, caller.id)
    shifts_of(state, caller.id, now)
  })
}

type Choice = confirmed | declined | withdrawn
Choice is Json { withdrawn as "none" }

data Given is Json { answer: Choice }

table stored(choice: Choice) -> Answer? {
  :confirmed => :confirmed
  :declined  => :declined
  :withdrawn => none
}

fn take_answer(caller: SignedIn<Text>, request: Request, id: Str, given: Given) -> Response {
  database.write(request, caller, (state, tx) => {
    access.check_worker(state, tx.user_id)
    session = freshness.find_current(edit state, id, tx.now)
    if given.answer is not :withdrawn and session.status is not :planned {
      fail refusals.of_session(:not_planned)
    }

    if given.answer is :confirmed and not session.has_seat_for(tx.user_id) {
      fail refusals.of_session(:not_seated)
    }

    state.set_answer(id, tx.user_id, stored(given.answer))
    revision.revise(edit state, tx.now)  // The reply shows what the answer led to.
    http.json_of(200, shifts_of(state, tx.user_id, tx.now))
  })
}
