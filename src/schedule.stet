// Books sessions, and keeps their sizes and tables in step with everything else that's stored.
import ./election { Election }
import ./pairing { Worker }
import ./projection { Arrival, Forecast, Turn }
import ./room { Offer, Room }
import ./session { Refusal, Session }
import ./spans { Span }
import ./state { State }
import ./steps { Step }

// The sessions that are planned or running, with their ids, in order of time.
pub fn upcoming(state: State) -> List<(Text, Session)> {
  var sessions = state.sessions.all().to_list()
  sessions.retain(((_, session)) => session.holds_room())
  sessions.sort_by(((_, session)) => session.span.starts_at)
  sessions
}

pub fn running(state: State) -> Session? {
  for row in state.sessions.all() {
    if row.value().status is :running { return row.value() }
  }

  none
}

pub fn forecast_of(state: State, election: Election) -> Forecast {
  uncounted = state.deliveries.all().values().filter(delivery => delivery.received is none)
  arrivals =
    uncounted.map(delivery => Arrival { due_at: delivery.due_at, envelopes: delivery.expected })
  Forecast { trays: state.ledger.trays, arrivals, speeds: election.speeds }
}

pub fn room_of(state: State, election: Election) -> Room {
  offers = state.hours.all().to_list().map(((id, hours)) => {
    person = state.people.get(id) else panic("hours are removed with their worker")
    affiliation = person.affiliation() else panic("only workers offer hours")
    Offer { worker: Worker { id, name: person.name, affiliation }, hours }
  })

  Room { election, offers }
}

// A planned session can grow as far as the room allows, but a running one can't.
pub fn turn_of(room: Room, session: Session) -> Turn {
  capacity = if session.status is :running {
    session.envelopes
  } else {
    room.capacities(session.span).at(session.step)
  }

  Turn { step: session.step, starts_at: session.span.starts_at, capacity }
}

// Sizes and staffs every planned session afresh. One that's left with no work loses its tables but
// stays announced, so it needs no new notice period if the work comes back.
pub fn revise(edit state: State, now: Moment) {
  election = state.election else return
  for (id, session) in upcoming(state) {
    if session.span.ends_at <= now {
      _ = state.sessions.update(id, over => over.lapse_if_over(now))
    }
  }

  (room, sessions) = (room_of(state, election), upcoming(state))
  loads = forecast_of(state, election).loads(sessions.map(((_, session)) => turn_of(room, session)))
  for at, (id, session) in sessions {
    if session.status is not :planned { continue }
    envelopes = loads[at].envelopes
    tables = room.book_tables(session.step, session.span, envelopes, session.tables)
    if envelopes != session.envelopes or tables != session.tables {
      _ = state.sessions.update(id, stale => stale.resize(envelopes, tables))
    }
  }
}

// Announces a session, which gets its size and tables at the next revision.
pub fn announce(edit state: State, id: Str, step: Step, span: Span, now: Moment) {
  election = state.election else fail Refusal.no_election
  session = Session.announce(step, span, election, now)
  for row in state.sessions.all() {
    if row.value().is_in_the_way(span) { fail Refusal.room_taken }
  }

  state.sessions.insert(id, session)
}

// Announces a session and books its tables. If it fails, the caller has to discard the state.
pub fn book(edit state: State, id: Str, step: Step, span: Span, now: Moment) -> Session {
  election = state.election else fail Refusal.no_election
  announce(edit state, id, step, span, now)
  if room_of(state, election).most_tables(span) == 0 { fail Refusal.no_pair }

  revise(edit state, now)
  session = state.sessions.get(id) else panic("the session was just announced")
  if session.envelopes == 0 { fail Refusal.no_work }
  session
}

// Returns the session as it would start now. A delivery that it was planned on may be late, so it's
// cut down to the envelopes that are really in its tray.
pub fn started(state: State, take session: Session, now: Moment) -> Session {
  claim if succeeds {
    0 < result.envelopes <= state.ledger.trays.waiting.at(result.step)
  }

  room = room_of(state, state.election else fail Refusal.no_election)
  session.start(now)
  if running(state) is not none { fail Refusal.room_taken }
  if room.most_tables(session.span) == 0 { fail Refusal.no_pair }

  envelopes = min(session.envelopes, state.ledger.trays.waiting.at(session.step))
  if envelopes == 0 { fail Refusal.no_work }
  session.resize(envelopes, room.book_tables(session.step, session.span, envelopes, session.tables))
  session
}
