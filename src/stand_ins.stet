// Decides whether someone can take another's seat at a running session.
import ./election { Election }
import ./pairing { Worker }
import ./schedule
import ./session { Session }
import ./spans { Span }
import ./state { State }

pub type Objection =
  | not_running
  | not_seated
  | not_a_worker
  | already_seated
  | same_affiliation
  | outside_hours
  | declined
  | over_limit

// Returns the session with the stand-in in that worker's seat.
pub fn replaced(
  state: State,
  id: Str,
  take session: Session,
  worker_id: Str,
  stand_in_id: Str,
  now: Moment,
) -> Session {
  if session.status is not :running { fail Objection.not_running }
  (table_index, partner) = session.seat_of(worker_id) else fail Objection.not_seated
  stand_in = approved_worker(state, stand_in_id) else fail Objection.not_a_worker
  if session.seats(stand_in_id) { fail Objection.already_seated }

  election = state.election else panic("a session belongs to an election")
  if not election.tells_apart(stand_in.affiliation, partner.affiliation) {
    fail Objection.same_affiliation
  }

  check_free(state, election, stand_in_id, id, session.span)
  session.replace(table_index, worker_id, stand_in, now)
  session
}

fn approved_worker(state: State, id: Str) -> Worker? {
  person = try state.people.get(id)
  if not person.is_approved { return none }
  Worker { id, name: person.name, affiliation: try person.affiliation() }
}

// The whole shift becomes theirs, so they have to be as free as if they'd started it. Their planned
// shifts don't count, since the revision that follows takes away any that no longer fit.
fn check_free(state: State, election: Election, worker_id: Str, id: Str, span: Span) {
  room = schedule.room_of(state, election)
  offer = room.offers.first_where(it => it.worker.id == worker_id) else fail Objection.outside_hours
  if not offer.hours.cover(span) { fail Objection.outside_hours }
  if state.answers_for(id).of(worker_id) == :declined { fail Objection.declined }
  if not offer.can_work(span) { fail Objection.over_limit }
}
