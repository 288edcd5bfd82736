// Looks up the stored sessions, deliveries and workers, in the forms that decisions need.
import ./election { Election }
import ./limits
import ./offer { Offer }
import ./pairing { Worker }
import ./projection { Arrival, Forecast }
import ./promises
import ./proofs/staffing
import ./room { Room }
import ./session { Session }
import ./state { State }

// The sessions that are planned or running, with their ids, in order of time.
pub fn upcoming(state: State) -> List<(Text, Session)> {
  claim lists_upcoming(state, result)

  var sessions = state.sessions.all().to_list()
  prove every id: Text {
    if state.sessions.row(id) is some(session) { sessions.has((id, session)) }
  }

  sessions.retain(((_, session)) => session.holds_room())
  sessions.sort_by(((_, session)) => session.span.starts_at)
  sessions
}

pub fn running(state: State) -> Session? {
  claim match result {
    some(session) => session.status is :running
      and any id: Text { identical(state.sessions.row(id), result) }
    none => every id: Text { state.sessions.row(id)?.status != :running }
  }

  for row in state.sessions.all() {
    if row.value().status is :running { return row.value() }
  }

  none
}

pub fn forecast_of(state: State, election: Election) -> Forecast {
  claim is_forecast_of(state, election, result)

  uncounted = state.deliveries.all().values().filter(delivery => delivery.received is none)
  arrivals =
    uncounted.map(delivery => Arrival { due_at: delivery.due_at, envelopes: delivery.expected })
  Forecast { trays: state.ledger.trays, arrivals, speeds: election.speeds }
}

pub fn room_of(state: State, election: Election) -> Room {
  claim staffing.is_room_of(state, election, result, [])

  offers = state.hours.all().to_list().map(((id, hours)) => {
    person = state.people.get(id) else panic("hours are removed with their worker")
    affiliation = person.affiliation() else panic("only workers offer hours")
    limit = limits.lower(election.max_hours, state.limits.get(id))
    Offer { worker: Worker { id, name: person.name, affiliation }, hours, limit }
  })

  var room = Room { election, offers }
  sessions = state.sessions.all().to_list()
  for at, (id, session) in sessions {
    invariant room.election == election and staffing.has_stored_terms(state, election, room.offers)
    invariant staffing.has_shifts_of(room.offers, promises.started_among(sessions[..at]), [])

    spec was = room
    match session.status {
      :running | :finished => {
        room.add_shifts(session.span, session.tables)
        proof staffing.shifts_add_up(
          was,
          room,
          session,
          promises.started_among(sessions[..at]),
          [],
          id,
        )
      }
      :planned => room.add_bookings(session.span, session.tables)
      :canceled | :missed => {}
    }
  }

  room
}

// The rest defines the terms that the claims above use.

pub spec fn lists_upcoming(state: State, listed: [(Text, Session)]) -> Bool {
  are_stored = every (id, session) in listed {
    identical(state.sessions.row(id), some(session)) and session.holds_room()
  }

  none_is_missing = every id: Text {
    if state.sessions.row(id) is some(session) and session.holds_room() {
      listed.has((id, session))
    }
  }

  are_in_order = every j in 0..listed.size {
    every i in 0..j {
      listed[i].0 != listed[j].0 and listed[i].1.span.starts_at <= listed[j].1.span.starts_at
    }
  }

  are_stored and none_is_missing and are_in_order
}

pub spec fn is_forecast_of(state: State, election: Election, forecast: Forecast) -> Bool {
  forecast.trays == state.ledger.trays
    and forecast.speeds == election.speeds
    and every time: Moment {
      projection.due_by(forecast.arrivals, time) == promises.post_due_by(state, time)
    }
}
