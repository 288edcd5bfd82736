// Keeps the planned sessions' sizes and tables in step with everything else that's stored.
import ./allotment { Allotter }
import ./answers { follows }
import ./election { Election }
import ./pairing { sits }
import ./projection { Forecast, is_sized, Load, processed, Turn }
import ./promises
import ./proofs/staffing
import ./proofs/supply
import ./schedule
import ./session { Session }
import ./state { State }

// Sizes and staffs every planned session afresh. One that's left with no work loses its tables but
// stays announced, so it needs no new notice period if the work comes back.
pub fn revise(edit state: State, now: Moment) {
  claim if promises.is_orderly(state) { promises.hold(state) }
  claim if promises.is_orderly(old state) { promises.is_orderly(state) }
  claim if state.election is none { identical(state, old state) }
  claim if state.election is some(election) {
    every id: Text {
      is_revision((old state).sessions.row(id), state.sessions.row(id), election, now)
    }
  }

  claim identical(promises.started_in(state), promises.started_in(old state))
  claim if state.election is not none { answers_follow_seats(old state, state) }
  claim every id: Text, worker_id: Text {
    promises.says_no_more(
      promises.answer_of(old state, id, worker_id),
      promises.answer_of(state, id, worker_id),
    )
  }

  election = state.election else return
  mark_missed(edit state, now)
  resize_planned(edit state, election)
  spec resized = state
  follow_seats(edit state)
  proof staffing.started_are_kept(old state, state)
  proof if promises.hold(resized) { staffing.other_answers_are_free(resized, state) }
}

// Stands down those who have lost a confirmed seat, and clears that once they're seated again.
fn follow_seats(edit state: State) {
  claim identical(state, State { ..old state, answers: state.answers })
  claim answers_follow_seats(old state, state)

  rows = state.answers.all().to_list()
  for at, (id, given) in rows {
    invariant every key: Text {
      if rows[..at].any(done => done.0 == key) {
        state.sessions.row(key) is some(session)
          and (old state).answers.row(key) is some(was)
          and state.answers.row(key) is some(updated)
          and updated.follow(was, session.tables)
      } else {
        identical(state.answers.row(key), (old state).answers.row(key))
      }
    }

    session = state.sessions.get(id) else panic("only a session can be answered for")
    if not given.are_current(session.tables) {
      state.answers.put(id, given.updated_for(session.tables))
    }
  }
}

fn mark_missed(edit state: State, now: Moment) {
  claim every id: Text {
    is_marked((old state).sessions.row(id), state.sessions.row(id), now)
  }

  sessions = schedule.upcoming(state)
  for at, (id, session) in sessions {
    invariant every key: Text {
      if sessions[..at].any(done => done.0 == key) {
        is_marked((old state).sessions.row(key), state.sessions.row(key), now)
      } else {
        identical(state.sessions.row(key), (old state).sessions.row(key))
      }
    }

    if session.span.ends_at <= now {
      _ = state.sessions.update(id, over => over.lapse_if_over(now))
    }
  }
}

fn resize_planned(edit state: State, election: Election) {
  claim every id: Text {
    is_resized((old state).sessions.row(id), state.sessions.row(id), election)
  }

  claim if state.election == election and promises.is_orderly(state) { promises.hold(state) }

  (sessions, forecast) = (schedule.upcoming(state), schedule.forecast_of(state, election))
  Revision { resized, turns, loads } = staff_in_order(state, election, forecast, sessions)
  for at, (id, session) in resized {
    invariant every i in 0..at {
      identical(state.sessions.row(sessions[i].0), some(resized[i].1))
    }

    invariant every key: Text {
      sessions[..at].any(done => done.0 == key)
        or identical(state.sessions.row(key), (old state).sessions.row(key))
    }

    if session != sessions[at].1 { state.sessions.put(id, session) }
  }

  prove every key: Text {
    is_resized((old state).sessions.row(key), state.sessions.row(key), election)
  }

  prove schedule.lists_upcoming(state, resized)
  proof if state.election == election and promises.is_orderly(state) {
    staffing.started_are_kept(old state, state)
    supply.loads_are_supplied(state, election, resized, forecast, turns, loads)
    prove every i, (id, session) in resized {
      if session.status is :planned {
        staffing.is_staffed(
          state,
          election,
          promises.planned_by(state, session.span.starts_at),
          id,
          session,
          turns[i].capacity,
        )
      }
    } by {
      staffing.stays_staffed(old state, state, election, resized, i, turns[i].capacity)
    }
  }
}

// The sessions to come as they should be, and how each was sized.
data Revision {
  resized: List<(Text, Session)>,
  turns: ProofOnly<List<Turn>>,
  loads: ProofOnly<List<Load>>,
}

// A running session stays as it is.
fn staff_in_order(
  state: State,
  election: Election,
  forecast: Forecast,
  sessions: [(Text, Session)],
) -> Revision {
  claim result.resized.size == sessions.size
  claim result.turns.size == sessions.size and result.loads.size == sessions.size
  claim every i in 0..sessions.size {
    result.resized[i].0 == sessions[i].0
      and is_resized(sessions[i].1, result.resized[i].1, election)
  }

  claim every i in 0..sessions.size {
    is_sized(forecast, result.turns[i], result.loads[..i], result.loads[i])
      and (not sessions[i].1.holds_room()
        or supply.takes_load(result.resized[i].1, result.turns[i], result.loads[i]))
  }

  claim if state.election == election and promises.only_workers_offer_hours(state) {
    every i, (id, session) in result.resized {
      session.status is not :planned
        or staffing.is_staffed(
          state,
          election,
          staffing.planned_among(result.resized[..i]),
          id,
          session,
          result.turns[i].capacity,
        )
    }
  }

  var allotter = Allotter { forecast, room: schedule.room_of(state, election) }
  var resized = List<(Text, Session)>()
  spec var turns = List<Turn>()
  spec var loads = List<Load>()
  for at, (id, session) in sessions {
    invariant resized.size == at and turns.size == at and loads.size == at
    invariant allotter.done.checking == processed(loads, :checking)
      and allotter.done.opening == processed(loads, :opening)
      and allotter.done.flattening == processed(loads, :flattening)
    invariant staffing.is_room_of(state, election, allotter.room, staffing.planned_among(resized))
    invariant every i in 0..at {
      resized[i].0 == sessions[i].0 and is_resized(sessions[i].1, resized[i].1, election)
    }

    spec staffed = staffing.planned_among(resized)
    spec was = allotter.room
    answers = state.answers_for(id)
    spec crew = was.crew(session.span, answers)
    given = allotter.allot(session.step, session.span, session, answers)
    spec turn = given.turn()
    spec load = given.load
    allotter.record(given)
    var next = copy session
    if take given.tables is some(tables) {
      next.resize(given.load.envelopes, tables)
      prove if state.election == election and promises.only_workers_offer_hours(state) {
        staffing.is_staffed(state, election, staffed, id, next, turn.capacity)
      } by {
        staffing.crew_is_free(state, election, was, staffed, id, answers, crew)
      }

      proof staffing.shifts_add_up(
        was,
        allotter.room,
        next,
        promises.started_in(state),
        staffed,
        id,
      )
    }

    resized.push((id, next))
    spec turns = turns + [turn]
    spec loads = loads + [load]
  }

  Revision { resized, turns: proof_only(turns), loads: proof_only(loads) }
}

// The rest defines the terms that the claims above use.

spec fn answers_follow_seats(before: State, after: State) -> Bool {
  opaque
  every id: Text, worker_id: Text {
    follows(
      promises.answer_of(before, id, worker_id),
      promises.answer_of(after, id, worker_id),
      after.sessions.row(id) is some(session) and sits(session.tables, worker_id),
    )
  }
}

spec fn is_revision(earlier: Session?, later: Session?, election: Election, now: Moment) -> Bool {
  was = earlier else return later is none
  if was.status is not :planned { return identical(later, earlier) }
  later is some(session)
    and session.has_booking_of(was)
    and session.observers == was.observers
    and session.status == (if was.span.ends_at <= now { :missed } else { :planned })
    and (session.status is :missed or session.tables.size <= election.tables)
}

spec fn is_marked(earlier: Session?, later: Session?, now: Moment) -> Bool {
  if earlier is some(was) and was.status is :planned and was.span.ends_at <= now {
    later is some(session)
      and session.has_booking_of(was)
      and session.observers == was.observers
      and session.status is :missed
  } else {
    identical(later, earlier)
  }
}

spec fn is_resized(earlier: Session?, later: Session?, election: Election) -> Bool {
  if earlier is some(was) and was.status is :planned {
    later is some(session)
      and session.has_booking_of(was)
      and session.observers == was.observers
      and session.status is :planned
      and session.tables.size <= election.tables
      and promises.tables_match_work(session, election)
  } else {
    identical(later, earlier)
  }
}
