// Decides whether someone can take another's seat at a running session.
import ./election { Election }
import ./pairing { sits, Worker }
import ./promises
import ./schedule
import ./session { Session }
import ./spans { Span }
import ./state { State }

pub type Objection =
  | not_running
  | not_seated
  | not_a_worker
  | already_seated
  | same_affiliation
  | outside_hours
  | declined
  | over_limit

// Returns the session with the stand-in in that worker's seat.
pub fn replaced(
  state: State,
  id: Str,
  take session: Session,
  worker_id: Str,
  stand_in_id: Str,
  now: Moment,
) -> Session {
  spec was = old session
  claim if succeeds {
    was.status is :running
      and result.status is :running
      and result.has_notice_of(was)
      and result.started_at == was.started_at
      and result.envelopes == was.envelopes
      and result.observers == was.observers
      and promises.records_replacement(was, result, now)
  }

  claim if succeeds {
    result.replacements.last() is some(entry)
      and entry.worker.id == worker_id
      and entry.stand_in.id == stand_in_id
      and promises.can_stand_in(state, entry.stand_in, id, was)
  }

  // Anyone who's free can take a seat beside a partner of another listed affiliation.
  claim every stand_in: Worker {
    if was.status is :running
        and sits(was.tables, worker_id)
        and stand_in.id == stand_in_id
        and promises.can_stand_in(state, stand_in, id, was)
        and state.lists(stand_in.affiliation)
        and every pair in was.tables {
          pair.partner_of(worker_id) is not some(partner)
            or (state.lists(partner.affiliation) and partner.affiliation != stand_in.affiliation)
        } {
      succeeds
    }
  }

  if session.status is not :running { fail Objection.not_running }
  (table_index, partner) = session.seat_of(worker_id) else fail Objection.not_seated
  stand_in = approved_worker(state, stand_in_id) else fail Objection.not_a_worker
  if session.has_seat_for(stand_in_id) { fail Objection.already_seated }

  election = state.election_of_sessions()
  if not election.tells_apart(stand_in.affiliation, partner.affiliation) {
    fail Objection.same_affiliation
  }

  check_free(state, election, stand_in_id, id, session.span)
  session.replace(table_index, worker_id, stand_in, now)
  session
}

fn approved_worker(state: State, id: Str) -> Worker? {
  person = try state.people.get(id)
  if not person.is_approved { return none }
  Worker { id, name: person.name, affiliation: try person.affiliation() }
}

// The whole shift becomes theirs, so they have to be as free as if they'd started it. Their planned
// shifts don't count, since the revision that follows takes away any that no longer fit.
fn check_free(state: State, election: Election, worker_id: Str, id: Str, span: Span) {
  spec started = promises.started_in(state)
  claim succeeds
    == (state.hours.row(worker_id) is some(hours)
      and hours.include(span)
      and not promises.has_declined(state, id, worker_id)
      and promises.keeps_limit(election.max_hours, started, [], worker_id, span)
      and promises.keeps_limit(state.limits.row(worker_id), started, [], worker_id, span))

  room = schedule.room_of(state, election)
  offer = room.offers.first_where(it => it.worker.id == worker_id) else fail Objection.outside_hours
  if not offer.hours.cover(span) { fail Objection.outside_hours }
  if state.answers_for(id).of(worker_id) == :declined { fail Objection.declined }
  if not offer.can_work(span) { fail Objection.over_limit }
}
