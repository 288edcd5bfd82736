// Decides whether a planned session can start, and with which envelopes and workers.
import ./promises
import ./proofs/staffing
import ./proofs/supply
import ./schedule
import ./session { Refusal, Session }
import ./state { State }

// Returns the session as it would start now. A delivery that it was planned on may be late, so it's
// cut down to the envelopes that are really in its tray.
pub fn started(state: State, id: Str, take session: Session, now: Moment) -> Session {
  spec planned = old session
  spec shifts = promises.started_in(state)
  claim if succeeds {
    0 < result.envelopes <= state.ledger.trays.waiting.at(result.step)
  }

  claim if succeeds {
    planned.status is :planned
      and planned.span.starts_at <= now < planned.span.ends_at
      and result.status is :running
      and result.started_at == now
      and result.has_notice_of(planned)
      and result.observers == planned.observers
      and result.replacements == planned.replacements
      and every other: Text { state.sessions.row(other)?.status != :running }
  }

  // A planned session that has work and workers can start in its hours, if the room is free.
  claim if promises.only_workers_offer_hours(state)
      and state.election is not none
      and planned.status is :planned
      and planned.span.starts_at <= now < planned.span.ends_at
      and planned.envelopes > 0
      and state.ledger.trays.waiting.at(planned.step) > 0
      and not planned.tables.is_empty()
      and promises.can_start(state, shifts, planned.tables, id, planned.span)
      and every other: Text { state.sessions.row(other)?.status != :running } {
    succeeds
  }

  claim if succeeds and promises.only_workers_offer_hours(state) {
    promises.can_start(state, shifts, result.tables, id, result.span)
  }

  // If it was planned with the right tables, it starts with the right ones, and with no more.
  claim if succeeds
      and promises.only_workers_offer_hours(state)
      and state.election is some(election)
      and promises.can_start(state, shifts, planned.tables, id, planned.span)
      and promises.tables_match_work(planned, election) {
    promises.tables_match_work(result, election) and result.tables.size <= planned.tables.size
  }

  // If the schedule is up to date, it has the right tables and leaves no work that it could do.
  claim if succeeds
      and promises.hold(state)
      and none_has_lapsed(state, now)
      and identical(state.sessions.row(id), some(planned)) {
    promises.takes_its_tray(state, shifts, id, result)
      and state.election is some(election)
      and promises.tables_match_work(result, election)
      and result.tables.size <= planned.tables.size
  }

  room = schedule.room_of(state, state.election else fail Refusal.no_election)
  answers = state.answers_for(id)
  crew = room.crew(session.span, answers)
  proof if promises.only_workers_offer_hours(state) {
    staffing.crew_is_free(state, room.election, room, [], id, answers, crew)
  }

  session.start(now)
  if schedule.running(state) is not none { fail Refusal.room_taken }
  if crew.most_tables() == 0 { fail Refusal.no_pair }

  proof if none_has_lapsed(state, now) {
    supply.first_finds_its_tray(state, room.election, session.step, session.span.starts_at)
    prove promises.planned_by(state, session.span.starts_at).is_empty()
  }

  envelopes = min(session.envelopes, state.ledger.trays.waiting.at(session.step))
  if envelopes == 0 { fail Refusal.no_work }
  session.resize(envelopes, crew.book_tables(session.step, envelopes, session.tables))
  session
}

spec fn none_has_lapsed(state: State, now: Moment) -> Bool {
  every id: Text {
    if state.sessions.row(id) is some(session) and session.status is :planned {
      now < session.span.ends_at
    }
  }
}
