// What's true of the stored data after every change. `State.rules` has these proved for each route
// and job. They're written from NOTES.md, and call none of the scheduler's code.
import ./session { Session }
import ./state { State }

pub spec fn hold(state: State) -> Bool { sessions_take_turns(state) and observers_fit(state) }

pub proof fn hold_at_first() { claim hold(State {}) }

pub spec fn is_to_come(session: Session) -> Bool { session.status is :planned | :running }

// Rule 7: the room has one session at a time, and one that's running is ahead of all the others.
pub spec fn sessions_take_turns(state: State) -> Bool {
  every id: Text, other_id: Text {
    if id != other_id
        and state.sessions.row(id) is some(one)
        and state.sessions.row(other_id) is some(other)
        and is_to_come(one)
        and is_to_come(other) {
      one.span.ends_at <= other.span.starts_at
        or (other.span.ends_at <= one.span.starts_at and one.status is :planned)
    }
  }
}

// Rule 7: no session has more observers than the room has places.
pub spec fn observers_fit(state: State) -> Bool {
  every id: Text {
    if state.sessions.row(id) is some(session) and is_to_come(session) {
      state.election is some(election) and session.observers.size <= election.observer_places
    }
  }
}
