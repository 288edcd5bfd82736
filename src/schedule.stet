// Books sessions, and keeps their sizes and tables in step with everything else that's stored.
import ./election { Election }
import ./limits
import ./answers { follows }
import ./pairing { Pair, seats, sits, Worker }
import ./promises
import ./projection { Arrival, Forecast, is_sized, Load, no_progress, processed, Turn }
import ./proofs/staffing
import ./proofs/supply
import ./room { Room }
import ./crew { Crew, table_capacity }
import ./offer { Offer }
import ./session { Refusal, Session }
import ./spans { Span }
import ./state { State }
import ./steps { Step }

// The sessions that are planned or running, with their ids, in order of time.
pub fn upcoming(state: State) -> List<(Text, Session)> {
  claim lists_upcoming(state, result)

  var sessions = state.sessions.all().to_list()
  prove every id: Text {
    if state.sessions.row(id) is some(session) { sessions.has((id, session)) }
  }

  sessions.retain(((_, session)) => session.holds_room())
  sessions.sort_by(((_, session)) => session.span.starts_at)
  sessions
}

pub fn running(state: State) -> Session? {
  claim match result {
    some(session) => session.status is :running
      and any id: Text { identical(state.sessions.row(id), result) }
    none => every id: Text { state.sessions.row(id)?.status != :running }
  }

  for row in state.sessions.all() {
    if row.value().status is :running { return row.value() }
  }

  none
}

pub fn forecast_of(state: State, election: Election) -> Forecast {
  claim is_forecast_of(state, election, result)

  uncounted = state.deliveries.all().values().filter(delivery => delivery.received is none)
  arrivals =
    uncounted.map(delivery => Arrival { due_at: delivery.due_at, envelopes: delivery.expected })
  Forecast { trays: state.ledger.trays, arrivals, speeds: election.speeds }
}

pub fn room_of(state: State, election: Election) -> Room {
  claim staffing.is_room_of(state, election, result, [])

  offers = state.hours.all().to_list().map(((id, hours)) => {
    person = state.people.get(id) else panic("hours are removed with their worker")
    affiliation = person.affiliation() else panic("only workers offer hours")
    limit = limits.lower(election.max_hours, state.limits.get(id))
    Offer { worker: Worker { id, name: person.name, affiliation }, hours, limit }
  })

  var room = Room { election, offers }
  sessions = state.sessions.all().to_list()
  for at, (id, session) in sessions {
    invariant room.election == election and staffing.has_stored_terms(state, election, room.offers)
    invariant staffing.has_shifts_of(room.offers, promises.started_among(sessions[..at]), [])

    spec was = room
    match session.status {
      :running | :finished => {
        room.add_shifts(session.span, session.tables)
        proof staffing.shifts_add_up(
          was,
          room,
          session,
          promises.started_among(sessions[..at]),
          [],
          id,
        )
      }
      :planned => room.add_bookings(session.span, session.tables)
      :canceled | :missed => {}
    }
  }

  room
}

// A planned session can grow as far as its crew allows, but a running one can't.
pub fn turn_of(crew: Crew, session: Session) -> Turn {
  require crew.span == session.span
  claim result.step == session.step and result.starts_at == session.span.starts_at
  claim if session.status is :running {
    result.capacity == session.envelopes
  } else {
    any tables in 0..=crew.election.tables {
      crew.can_staff(tables)
        and result.capacity == tables * table_capacity(crew.election, session.step, session.span)
    }
  }

  claim every tables in 0..=crew.election.tables {
    if session.status is :planned and crew.can_staff(tables) {
      tables * promises.table_work(session, crew.election) <= result.capacity
    }
  }

  capacity = if session.status is :running {
    session.envelopes
  } else {
    crew.capacities().at(session.step)
  }

  Turn { step: session.step, starts_at: session.span.starts_at, capacity }
}

// Sizes and staffs every planned session afresh. One that's left with no work loses its tables but
// stays announced, so it needs no new notice period if the work comes back.
pub fn revise(edit state: State, now: Moment) {
  claim if promises.is_orderly(state) { promises.hold(state) }
  claim if promises.is_orderly(old state) { promises.is_orderly(state) }
  claim if state.election is none { identical(state, old state) }
  claim if state.election is some(election) {
    every id: Text {
      is_revision((old state).sessions.row(id), state.sessions.row(id), election, now)
    }
  }

  claim identical(promises.started_in(state), promises.started_in(old state))
  claim if state.election is not none { answers_follow_seats(old state, state) }
  claim every id: Text, worker_id: Text {
    promises.says_no_more(
      promises.answer_of(old state, id, worker_id),
      promises.answer_of(state, id, worker_id),
    )
  }

  election = state.election else return
  mark_missed(edit state, now)
  resize_planned(edit state, election)
  spec resized = state
  follow_seats(edit state)
  proof staffing.started_are_kept(old state, state)
  proof if promises.hold(resized) { staffing.other_answers_are_free(resized, state) }
}

// Stands down those who have lost a confirmed seat, and clears that once they're seated again.
fn follow_seats(edit state: State) {
  claim identical(state, State { ..old state, answers: state.answers })
  claim answers_follow_seats(old state, state)

  rows = state.answers.all().to_list()
  for at, (id, given) in rows {
    invariant every key: Text {
      if rows[..at].any(done => done.0 == key) {
        state.sessions.row(key) is some(session)
          and (old state).answers.row(key) is some(was)
          and state.answers.row(key) is some(updated)
          and updated.follow(was, session.tables)
      } else {
        identical(state.answers.row(key), (old state).answers.row(key))
      }
    }

    session = state.sessions.get(id) else panic("only a session can be answered for")
    if not given.are_current(session.tables) {
      state.answers.put(id, given.updated_for(session.tables))
    }
  }
}

fn mark_missed(edit state: State, now: Moment) {
  claim every id: Text {
    is_marked((old state).sessions.row(id), state.sessions.row(id), now)
  }

  sessions = upcoming(state)
  for at, (id, session) in sessions {
    invariant every key: Text {
      if sessions[..at].any(done => done.0 == key) {
        is_marked((old state).sessions.row(key), state.sessions.row(key), now)
      } else {
        identical(state.sessions.row(key), (old state).sessions.row(key))
      }
    }

    if session.span.ends_at <= now {
      _ = state.sessions.update(id, over => over.lapse_if_over(now))
    }
  }
}

fn resize_planned(edit state: State, election: Election) {
  claim every id: Text {
    is_resized((old state).sessions.row(id), state.sessions.row(id), election)
  }

  claim if state.election == election and promises.is_orderly(state) { promises.hold(state) }

  (sessions, forecast) = (upcoming(state), forecast_of(state, election))
  Revision { resized, turns, loads } = staff_in_order(state, election, forecast, sessions)
  for at, (id, session) in resized {
    invariant every i in 0..at {
      identical(state.sessions.row(sessions[i].0), some(resized[i].1))
    }

    invariant every key: Text {
      sessions[..at].any(done => done.0 == key)
        or identical(state.sessions.row(key), (old state).sessions.row(key))
    }

    if session != sessions[at].1 { state.sessions.put(id, session) }
  }

  prove every key: Text {
    is_resized((old state).sessions.row(key), state.sessions.row(key), election)
  }

  prove lists_upcoming(state, resized)
  proof if state.election == election and promises.is_orderly(state) {
    staffing.started_are_kept(old state, state)
    supply.loads_are_supplied(state, election, resized, forecast, turns, loads)
    prove every i, (id, session) in resized {
      if session.status is :planned {
        staffing.is_staffed(
          state,
          election,
          promises.planned_by(state, session.span.starts_at),
          id,
          session,
          turns[i].capacity,
        )
      }
    } by {
      staffing.stays_staffed(old state, state, election, resized, i, turns[i].capacity)
    }
  }
}

// The sessions to come as they should be, and how each was sized.
data Revision {
  resized: List<(Text, Session)>,
  turns: ProofOnly<List<Turn>>,
  loads: ProofOnly<List<Load>>,
}

// Each session's pile and workers depend on the sessions before it. A running one stays as it is.
// src/proposal.stet rehearses a plan by these same steps.
fn staff_in_order(
  state: State,
  election: Election,
  forecast: Forecast,
  sessions: [(Text, Session)],
) -> Revision {
  claim result.resized.size == sessions.size
  claim result.turns.size == sessions.size and result.loads.size == sessions.size
  claim every i in 0..sessions.size {
    result.resized[i].0 == sessions[i].0
      and is_resized(sessions[i].1, result.resized[i].1, election)
  }

  claim every i in 0..sessions.size {
    is_sized(forecast, result.turns[i], result.loads[..i], result.loads[i])
      and (not sessions[i].1.holds_room()
        or supply.takes_load(result.resized[i].1, result.turns[i], result.loads[i]))
  }

  claim if state.election == election and promises.only_workers_offer_hours(state) {
    every i, (id, session) in result.resized {
      session.status is not :planned
        or staffing.is_staffed(
          state,
          election,
          staffing.planned_among(result.resized[..i]),
          id,
          session,
          result.turns[i].capacity,
        )
    }
  }

  var room = room_of(state, election), done = no_progress, resized = List<(Text, Session)>()
  spec var turns = List<Turn>()
  spec var loads = List<Load>()
  for at, (id, session) in sessions {
    invariant resized.size == at and turns.size == at and loads.size == at
    invariant done.checking == processed(loads, :checking)
      and done.opening == processed(loads, :opening)
      and done.flattening == processed(loads, :flattening)
    invariant staffing.is_room_of(state, election, room, staffing.planned_among(resized))
    invariant every i in 0..at {
      resized[i].0 == sessions[i].0 and is_resized(sessions[i].1, resized[i].1, election)
    }

    invariant every i in 0..at {
      is_sized(forecast, turns[i], loads[..i], loads[i])
        and (not sessions[i].1.holds_room() or supply.takes_load(resized[i].1, turns[i], loads[i]))
    }

    invariant if state.election == election and promises.only_workers_offer_hours(state) {
      every i in 0..at {
        resized[i].1.status is not :planned
          or staffing.is_staffed(
            state,
            election,
            staffing.planned_among(resized[..i]),
            resized[i].0,
            resized[i].1,
            turns[i].capacity,
          )
      }
    }

    spec staffed = staffing.planned_among(resized)
    answers = state.answers_for(id)
    crew = room.crew(session.span, answers)
    turn = turn_of(crew, session)
    load = forecast.load(turn, done)
    var next = copy session
    if session.status is :planned {
      next.resize(load.envelopes, crew.book_tables(session.step, load.envelopes, session.tables))
      prove if state.election == election and promises.only_workers_offer_hours(state) {
        staffing.is_staffed(state, election, staffed, id, next, turn.capacity)
      } by {
        staffing.crew_is_free(state, election, room, staffed, id, answers, crew)
      }

      spec was = room
      room.add_shifts(next.span, next.tables)
      proof staffing.shifts_add_up(was, room, next, promises.started_in(state), staffed, id)
    }

    done.at(session.step) += load.envelopes
    resized.push((id, next))
    spec turns = turns + [turn]
    spec loads = loads + [load]
  }

  Revision { resized, turns: proof_only(turns), loads: proof_only(loads) }
}

// Announces a session, which gets its size and tables at the next revision.
pub fn announce(edit state: State, id: Str, step: Step, span: Span, now: Moment) {
  claim only_announces(old state, state, now)

  // It's refused only for its times, or because the room is taken.
  claim succeeds
    == (state.election is some(election)
      and now + 1h * election.notice_hours <= span.starts_at
      and span.ends_at <= election.counting_starts_at
      and every other: Text {
        (old state).sessions.row(other) is not some(held) or leaves_free(held, span)
      })

  election = state.election else fail Refusal.no_election
  session = Session.announce(step, span, election, now)
  for row in state.sessions.all() {
    if row.value().is_in_the_way(span) { fail Refusal.room_taken }
  }

  state.sessions.insert(id, session)
}

// Announces a session and books its tables. If it fails, the caller has to discard the state.
pub fn book(edit state: State, id: Str, step: Step, span: Span, now: Moment) -> Session {
  election = state.election else fail Refusal.no_election
  announce(edit state, id, step, span, now)
  revise(edit state, now)
  session = state.sessions.get(id) else panic("the session was just announced")
  if session.envelopes > 0 { return session }

  // Who is free for it depends on the sessions before it, as they've now been revised.
  var room = room_of(state, election)
  for (_, earlier) in upcoming(state) {
    if earlier.status is :planned and earlier.span.ends_at <= span.starts_at {
      room.add_shifts(earlier.span, earlier.tables)
    }
  }

  fail if room.crew(span).most_tables() == 0 { Refusal.no_pair } else { Refusal.no_work }
}

// Returns the session as it would start now. A delivery that it was planned on may be late, so it's
// cut down to the envelopes that are really in its tray.
pub fn started(state: State, id: Str, take session: Session, now: Moment) -> Session {
  spec planned = old session
  spec shifts = promises.started_in(state)
  claim if succeeds {
    0 < result.envelopes <= state.ledger.trays.waiting.at(result.step)
  }

  claim if succeeds {
    planned.status is :planned
      and planned.span.starts_at <= now < planned.span.ends_at
      and result.status is :running
      and result.started_at == now
      and result.has_notice_of(planned)
      and result.observers == planned.observers
      and result.replacements == planned.replacements
      and every other: Text { state.sessions.row(other)?.status != :running }
  }

  // A planned session that has work and workers can start in its hours, if the room is free.
  claim if promises.only_workers_offer_hours(state)
      and state.election is not none
      and planned.status is :planned
      and planned.span.starts_at <= now < planned.span.ends_at
      and planned.envelopes > 0
      and state.ledger.trays.waiting.at(planned.step) > 0
      and not planned.tables.is_empty()
      and promises.can_start(state, shifts, planned.tables, id, planned.span)
      and every other: Text { state.sessions.row(other)?.status != :running } {
    succeeds
  }

  claim if succeeds and promises.only_workers_offer_hours(state) {
    promises.can_start(state, shifts, result.tables, id, result.span)
  }

  // If it was planned with the right tables, it starts with the right ones, and with no more.
  claim if succeeds
      and promises.only_workers_offer_hours(state)
      and state.election is some(election)
      and promises.can_start(state, shifts, planned.tables, id, planned.span)
      and promises.tables_match_work(planned, election) {
    promises.tables_match_work(result, election) and result.tables.size <= planned.tables.size
  }

  // If the schedule is up to date, it has the right tables and leaves no work that it could do.
  claim if succeeds
      and promises.hold(state)
      and none_has_lapsed(state, now)
      and identical(state.sessions.row(id), some(planned)) {
    promises.takes_its_tray(state, shifts, id, result)
      and state.election is some(election)
      and promises.tables_match_work(result, election)
      and result.tables.size <= planned.tables.size
  }

  room = room_of(state, state.election else fail Refusal.no_election)
  answers = state.answers_for(id)
  crew = room.crew(session.span, answers)
  proof if promises.only_workers_offer_hours(state) {
    staffing.crew_is_free(state, room.election, room, [], id, answers, crew)
  }

  session.start(now)
  if running(state) is not none { fail Refusal.room_taken }
  if crew.most_tables() == 0 { fail Refusal.no_pair }

  proof if none_has_lapsed(state, now) {
    supply.first_finds_its_tray(state, room.election, session.step, session.span.starts_at)
    prove promises.planned_by(state, session.span.starts_at).is_empty()
  }

  envelopes = min(session.envelopes, state.ledger.trays.waiting.at(session.step))
  if envelopes == 0 { fail Refusal.no_work }
  session.resize(envelopes, crew.book_tables(session.step, envelopes, session.tables))
  session
}

// The rest defines the terms that the claims above use.

pub spec fn lists_upcoming(state: State, listed: [(Text, Session)]) -> Bool {
  are_stored = every (id, session) in listed {
    identical(state.sessions.row(id), some(session)) and session.holds_room()
  }

  none_is_missing = every id: Text {
    if state.sessions.row(id) is some(session) and session.holds_room() {
      listed.has((id, session))
    }
  }

  are_in_order = every j in 0..listed.size {
    every i in 0..j {
      listed[i].0 != listed[j].0 and listed[i].1.span.starts_at <= listed[j].1.span.starts_at
    }
  }

  are_stored and none_is_missing and are_in_order
}

pub spec fn is_forecast_of(state: State, election: Election, forecast: Forecast) -> Bool {
  forecast.trays == state.ledger.trays
    and forecast.speeds == election.speeds
    and every time: Moment {
      projection.due_by(forecast.arrivals, time) == promises.post_due_by(state, time)
    }
}

spec fn answers_follow_seats(before: State, after: State) -> Bool {
  opaque
  every id: Text, worker_id: Text {
    follows(
      promises.answer_of(before, id, worker_id),
      promises.answer_of(after, id, worker_id),
      after.sessions.row(id) is some(session) and sits(session.tables, worker_id),
    )
  }
}

spec fn none_has_lapsed(state: State, now: Moment) -> Bool {
  every id: Text {
    if state.sessions.row(id) is some(session) and session.status is :planned {
      now < session.span.ends_at
    }
  }
}

spec fn is_revision(earlier: Session?, later: Session?, election: Election, now: Moment) -> Bool {
  was = earlier else return later is none
  if was.status is not :planned { return identical(later, earlier) }
  later is some(session)
    and session.has_booking_of(was)
    and session.observers == was.observers
    and session.status == (if was.span.ends_at <= now { :missed } else { :planned })
    and (session.status is :missed or session.tables.size <= election.tables)
}

spec fn is_marked(earlier: Session?, later: Session?, now: Moment) -> Bool {
  if earlier is some(was) and was.status is :planned and was.span.ends_at <= now {
    later is some(session)
      and session.has_booking_of(was)
      and session.observers == was.observers
      and session.status is :missed
  } else {
    identical(later, earlier)
  }
}

spec fn is_resized(earlier: Session?, later: Session?, election: Election) -> Bool {
  if earlier is some(was) and was.status is :planned {
    later is some(session)
      and session.has_booking_of(was)
      and session.observers == was.observers
      and session.status is :planned
      and session.tables.size <= election.tables
      and promises.tables_match_work(session, election)
  } else {
    identical(later, earlier)
  }
}

spec fn leaves_free(session: Session, span: Span) -> Bool {
  not promises.is_to_come(session)
    or session.span.ends_at <= span.starts_at
    or (session.status is :planned and span.ends_at <= session.span.starts_at)
}

// Whether `after` differs only by planned sessions that are new, and is still orderly.
pub spec fn only_announces(before: State, after: State, now: Moment) -> Bool {
  (not promises.is_orderly(before) or promises.is_orderly(after)) and every id: Text {
    identical(after.sessions.row(id), before.sessions.row(id))
      or (before.sessions.row(id) is none
        and after.sessions.row(id) is some(new)
        and promises.is_announced(after, new, now)
        and now < new.span.ends_at)
  }
}
