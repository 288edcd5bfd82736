// Adds a session to the schedule.
import ./promises
import ./revision
import ./schedule
import ./session { Refusal, Session }
import ./spans { Span }
import ./state { State }
import ./steps { Step }

// Announces a session, which gets its size and tables at the next revision.
pub fn announce(edit state: State, id: Str, step: Step, span: Span, now: Moment) {
  claim only_announces(old state, state, now)

  // It's refused only for its times, or because the room is taken.
  claim succeeds
    == (state.election is some(election)
      and now + 1h * election.notice_hours <= span.starts_at
      and span.ends_at <= election.counting_starts_at
      and every other: Text {
        (old state).sessions.row(other) is not some(held) or leaves_free(held, span)
      })

  election = state.election else fail Refusal.no_election
  session = Session.announce(step, span, election, now)
  for row in state.sessions.all() {
    if row.value().is_in_the_way(span) { fail Refusal.room_taken }
  }

  state.sessions.insert(id, session)
}

// Announces a session and books its tables. If it fails, the caller has to discard the state.
pub fn book(edit state: State, id: Str, step: Step, span: Span, now: Moment) -> Session {
  election = state.election else fail Refusal.no_election
  announce(edit state, id, step, span, now)
  revision.revise(edit state, now)
  session = state.sessions.get(id) else panic("the session was just announced")
  if session.envelopes > 0 { return session }

  // Who is free for it depends on the sessions before it, as they've now been revised.
  var room = schedule.room_of(state, election)
  for (_, earlier) in schedule.upcoming(state) {
    if earlier.status is :planned and earlier.span.ends_at <= span.starts_at {
      room.add_shifts(earlier.span, earlier.tables)
    }
  }

  fail if room.crew(span).most_tables() == 0 { Refusal.no_pair } else { Refusal.no_work }
}

// The rest defines the terms that the claims above use.

spec fn leaves_free(session: Session, span: Span) -> Bool {
  not promises.is_to_come(session)
    or session.span.ends_at <= span.starts_at
    or (session.status is :planned and span.ends_at <= session.span.starts_at)
}

// Whether `after` differs only by planned sessions that are new, and is still orderly.
pub spec fn only_announces(before: State, after: State, now: Moment) -> Bool {
  (not promises.is_orderly(before) or promises.is_orderly(after)) and every id: Text {
    identical(after.sessions.row(id), before.sessions.row(id))
      or (before.sessions.row(id) is none
        and after.sessions.row(id) is some(new)
        and promises.is_announced(after, new, now)
        and now < new.span.ends_at)
  }
}
