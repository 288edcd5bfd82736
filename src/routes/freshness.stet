// Which routes have to revise the schedule before they act, and how they do it.
//
// Every change is followed by a revision, so only the clock can leave the schedule out of date. A
// planned session is missed when it ends, and the job that marks it may not have run yet. Until
// then it looks planned, and later sessions count on its work.
//
// So a route has to catch up first if it changes a planned session, or decides anything by one. The
// others shouldn't, since that would revise the schedule twice.
import error
import ../revision
import ../session { Session }
import ../state { State }

pub inline fn catch_up(edit state: State, now: Moment) { revision.revise(edit state, now) }

// Looks up a session for a route that may act on a planned one.
pub inline fn find_current(edit state: State, id: Str, now: Moment) -> Session {
  catch_up(edit state, now)
  error.found(state.sessions.get(id))
}

// Looks up a session for a route that refuses it unless it's running, and goes only by what has
// started. Catching up would make no difference, since a revision changes none of that.
pub inline fn find_as_stored(state: State, id: Str) -> Session {
  error.found(state.sessions.get(id))
}
