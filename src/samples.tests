// Values and stored data that many tests start from. Nothing here runs the server.
import ./booking
import ./election { Election, Speed }
import ./limits { MaxHours }
import ./person { Person }
import ./session { Session }
import ./spans { Hours, Span }
import ./state { State }
import ./steps { PerStep, Step }
import ./trays { Envelopes, Trays }

pub fn election() -> Election {
  Election {
    counting_starts_at: march(10, 8),
    notice_hours: 24,
    tables: 3,
    observer_places: 2,
    affiliations: ["Red", "Blue", "Green"],
    speeds: PerStep {
      checking: Speed { per_table_hour: 100 },
      opening: Speed { per_table_hour: 200 },
      flattening: Speed { per_table_hour: 300 },
    },
  }
}

// The room has one table, which does 100 envelopes an hour at every step.
pub fn one_table(max_hours: MaxHours? = none) -> Election {
  var election = Election { ..election(), tables: 1, max_hours }
  election.speeds.opening.per_table_hour = 100
  election.speeds.flattening.per_table_hour = 100
  election
}

// An hour of a day in March 2027, in UTC.
pub fn march(day: Int, hour: Int) -> Moment {
  Moment.from_seconds(1_803_859_200) + 24h * (day - 1) + 1h * hour
}

expect "{march(2, 9)}" == "2027-03-02T09:00:00.000Z"

pub fn piles(
  checking: Envelopes,
  opening: Envelopes,
  flattening: Envelopes,
  set_aside: Envelopes = 0,
  finished: Envelopes = 0,
) -> Trays {
  Trays { waiting: PerStep { checking, opening, flattening }, set_aside, finished }
}

pub fn on_march(day: Int, from_hour: Int, to_hour: Int) -> Span {
  Span { starts_at: march(day, from_hour), ends_at: march(day, to_hour) }
}

pub fn morning(day: Int) -> Span { on_march(day, 9, 12) }

// These are March 8 and 9, the last two days before the count.
pub fn monday(from_hour: Int, to_hour: Int) -> Span { on_march(8, from_hour, to_hour) }

pub fn tuesday(from_hour: Int, to_hour: Int) -> Span { on_march(9, from_hour, to_hour) }

// The sample election, with two Red workers and two Blue ones who are free until counting day.
pub fn office(received: Envelopes) -> State {
  var state = State { election: election() }
  state.ledger.receive(received, earlier: 0)
  for (id, affiliation) in [("r1", "Red"), ("r2", "Red"), ("b1", "Blue"), ("b2", "Blue")] {
    state.people.insert(id, Person { name: id, role: :worker(affiliation), is_approved: true })
    state.hours.insert(id, Hours([on_march(1, 0, 240)]))
  }

  state
}

// Books a session as the server's clock begins.
pub fn book_in(edit state: State, id: Str, step: Step, span: Span) {
  _ = booking.book(edit state, id, step, span, march(1, 9))
}

// Stores an empty session, without asking whether the room is free.
pub fn squeeze_in(edit state: State, id: Str, step: Step, span: Span, announced_at: Moment) {
  session = Session.announce(step, span, election(), announced_at) catch _ { panic("it's in time") }

  state.sessions.insert(id, session)
}
