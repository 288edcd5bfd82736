// Shows that the workers whom a room finds free are just those whom the promises call free.
import ../answers { Answers }
import ../crew { Crew }
import ../election { Election }
import ../limits { MaxHours }
import ../offer { Offer }
import ../pairing { Pair, Worker, sits }
import ../promises { are_free_after, is_free, planned_by, shift_in_day, shifts_in_day, started_in }
import ../room { is_free_offer, Room }
import ../schedule
import ../session { Session }
import ../spans { Span, total_in_day }
import ../state { State }
import ./supply

// The offers are those of the stored hours, people and limits.
pub spec fn has_stored_terms(state: State, election: Election, offers: [Offer]) -> Bool {
  offers.size == state.hours.entries().size and every i, (id, hours) in state.hours.entries() {
    offers[i].worker.id == id
      and offers[i].hours == hours
      and offers[i].limit == limits.lower(election.max_hours, state.limits.row(id))
      and state.people.row(id) is some(person)
      and person.name == offers[i].worker.name
      and person.role is :worker(party)
      and party == offers[i].worker.affiliation
  }
}

// The offers have just the shifts of these sessions.
pub spec fn has_shifts_of(
  offers: [Offer],
  started: [(Text, Session)],
  planned: [(Text, Session)],
) -> Bool {
  opaque
  every i in 0..offers.size {
    every from: Int {
      total_in_day(offers[i].shifts, from)
        == shifts_in_day(started, offers[i].worker.id, from)
          + shifts_in_day(planned, offers[i].worker.id, from)
    }
  }
}

// The room has the shifts that have started, and those of the planned sessions in `staffed`.
pub spec fn is_room_of(
  state: State,
  election: Election,
  room: Room,
  staffed: [(Text, Session)],
) -> Bool {
  room.election == election
    and has_stored_terms(state, election, room.offers)
    and has_shifts_of(room.offers, started_in(state), staffed)
}

pub proof fn shifts_add_up(
  was: Room,
  room: Room,
  session: Session,
  started: [(Text, Session)],
  planned: [(Text, Session)],
  id: Text,
) {
  require has_shifts_of(was.offers, started, planned),
    room.adds_to(was, session.span, session.tables)
  claim has_shifts_of(room.offers, started + [(id, session)], planned)
  claim has_shifts_of(room.offers, started, planned + [(id, session)])
}

pub proof fn crew_is_free(
  state: State,
  election: Election,
  room: Room,
  staffed: [(Text, Session)],
  id: Text,
  answers: Answers,
  crew: Crew,
) {
  require state.election == election, promises.only_workers_offer_hours(state)
  require is_room_of(state, election, room, staffed)
  require every worker_id: Text {
    answers.by_worker.get(worker_id) == promises.answer_of(state, id, worker_id)
  }

  require every worker: Worker {
    crew.offers_by(worker) == room.offers_by(worker, crew.span, answers)
  }

  claim every worker: Worker {
    crew.offers_by(worker)
      == (if is_free(state, started_in(state), staffed, worker, id, crew.span) { 1 } else { 0 })
  }

  claim every tables: List<Pair> {
    if are_free_after(state, started_in(state), staffed, tables, id, crew.span) {
      crew.can_staff(tables.size)
    }
  }

  (offers, span, started) = (room.offers, crew.span, started_in(state))
  prove every j in 0..offers.size {
    every i in 0..j { offers[i].worker.id != offers[j].worker.id }
  }

  prove every i in 0..offers.size {
    is_free_offer(offers[i], offers[i].worker, span, answers)
      == is_free(state, started, staffed, offers[i].worker, id, span)
  }

  prove every worker: Worker {
    if promises.is_willing(state, worker, span) {
      any i in 0..offers.size { offers[i].worker == worker }
    }
  }

  prove every tables: List<Pair> {
    if are_free_after(state, started, staffed, tables, id, span) { crew.can_staff(tables.size) }
  } by {
    pairing.any_seating_can_fill(tables, crew.workers())
  }
}

pub spec fn planned_among(sessions: [(Text, Session)]) -> [(Text, Session)] {
  sessions.filter(((_, session)) => session.status is :planned)
}

// Its workers are free after the sessions in `staffed`, and no others could do more than
// `capacity`.
pub spec fn is_staffed(
  state: State,
  election: Election,
  staffed: [(Text, Session)],
  id: Text,
  session: Session,
  capacity: Int,
) -> Bool {
  opaque
  are_free_after(state, started_in(state), staffed, session.tables, id, session.span)
    and every tables: List<Pair> {
      if tables.size <= election.tables
          and are_free_after(state, started_in(state), staffed, tables, id, session.span) {
        tables.size * promises.table_work(session, election) <= capacity
      }
    }
}

// Saving the sessions that were staffed in order of time changes nobody's freedom.
pub proof fn stays_staffed(
  before: State,
  after: State,
  election: Election,
  listed: [(Text, Session)],
  at: Int,
  capacity: Int,
) {
  require identical(after, State { ..before, sessions: after.sessions })
  require identical(started_in(after), started_in(before))
  require schedule.lists_upcoming(after, listed), promises.sessions_take_turns(after)
  require 0 <= at < listed.size
  require is_staffed(
    before,
    election,
    planned_among(listed[..at]),
    listed[at].0,
    listed[at].1,
    capacity,
  )
  claim is_staffed(
    after,
    election,
    planned_by(after, listed[at].1.span.starts_at),
    listed[at].0,
    listed[at].1,
    capacity,
  )

  (id, session) = listed[at]
  (earlier, stored) = (planned_among(listed[..at]), planned_by(after, session.span.starts_at))
  prove every i in 0..at { listed[i].1.span.ends_at <= session.span.starts_at }
  prove every item in earlier { stored.has(item) }
  prove every item in stored { listed[..at].has(item) }
  prove every item in stored { earlier.has(item) }
  prove earlier.all_distinct(item => item) and stored.all_distinct(item => item)
  prove every worker_id: Text, from: Int {
    shifts_in_day(stored, worker_id, from) == shifts_in_day(earlier, worker_id, from)
  } by {
    supply.same_items_same_sum(
      stored,
      earlier,
      ((_, other)) => shift_in_day(other, worker_id, from),
    )
  }

  prove every limit: MaxHours?, worker_id: Text {
    promises.keeps_limit(limit, started_in(after), stored, worker_id, session.span)
      == promises.keeps_limit(limit, started_in(before), earlier, worker_id, session.span)
  }

  prove every worker: Worker {
    is_free(after, started_in(after), stored, worker, id, session.span)
      == is_free(before, started_in(before), earlier, worker, id, session.span)
  }

  prove every tables: List<Pair> {
    are_free_after(after, started_in(after), stored, tables, id, session.span)
      == are_free_after(before, started_in(before), earlier, tables, id, session.span)
  }
}

pub proof fn started_are_kept(before: State, after: State) {
  require every id: Text {
    identical(after.sessions.row(id), before.sessions.row(id))
      or (not has_started(before.sessions.row(id)) and not has_started(after.sessions.row(id)))
  }

  claim identical(started_in(after), started_in(before))

  same_members_sorted(started_in(after), started_in(before), (one, other) => one.0 < other.0)
}

spec fn has_started(session: Session?) -> Bool {
  session is some(stored) and stored.status is :running | :finished
}

// Of a worker's answers, only declining matters to the promises.
pub proof fn other_answers_are_free(before: State, after: State) {
  require identical(after, State { ..before, answers: after.answers }), promises.hold(before)
  require every id: Text, worker_id: Text {
    promises.has_declined(after, id, worker_id) == promises.has_declined(before, id, worker_id)
  }

  claim promises.hold(after)

  prove every tables: List<Pair>, id: Text, span: Span {
    promises.are_free(after, tables, id, span) == promises.are_free(before, tables, id, span)
  }
}
