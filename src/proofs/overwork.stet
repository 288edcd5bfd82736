// The promises check each session against the ones before it. This says what that means for a
// worker: whichever 24 hours they pick, all their shifts in them are within their limit.
import ../limits { MaxHours }
import ../pairing { Worker }
import ../promises { planned_by, shift_in_day, shifts_in_day, started_in }
import ../session { Session }
import ../state { State }

// It leaves out 24 hours in which all their shifts have started, since a limit may be lowered.
pub proof fn nobody_is_overworked(
  state: State,
  id: Text,
  session: Session,
  worker_id: Text,
  from: Int,
  limit: MaxHours,
) {
  require promises.hold(state), identical(state.sessions.row(id), some(session))
  require session.status is :planned and shift_in_day(session, worker_id, from) > 0
  require state.election?.max_hours == limit or state.limits.row(worker_id) == limit
  claim state.sessions.entries().sum(((_, other)) => work_in_day(other, worker_id, from))
    <= limit * 3_600_000_000
  decreases from + 86_400_000_000 - session.span.starts_at.micros()

  // Their last planned shift in those hours was checked against all the others.
  sessions = state.sessions.entries()
  later = sessions.find_where(((_, other)) => {
    other.status is :planned
      and other.span.starts_at > session.span.starts_at
      and shift_in_day(other, worker_id, from) > 0
  })

  if later is some(next) {
    nobody_is_overworked(state, sessions[next].0, sessions[next].1, worker_id, from, limit)
    return
  }

  (started, earlier) = (started_in(state), planned_by(state, session.span.starts_at))
  pair = session.tables.first_where(it => it.first.id == worker_id or it.second.id == worker_id)
    else return
  worker = if pair.first.id == worker_id { pair.first } else { pair.second }
  prove pairing.seats(session.tables, worker) >= 1
  prove promises.keeps_limit(limit, started, earlier, worker_id, session.span)
  splits(sessions, id, session, worker_id, from)
}

spec fn work_in_day(session: Session, worker_id: Text, from: Int) -> Int {
  if session.status is :planned | :running | :finished {
    shift_in_day(session, worker_id, from)
  } else {
    0
  }
}

proof fn splits(sessions: [(Text, Session)], id: Text, last: Session, worker_id: Text, from: Int) {
  require sessions.all_distinct(item => item.0)
  require every (key, other) in sessions {
    if key == id {
      identical(other, last)
    } else {
      other.status is not :planned
        or other.span.ends_at <= last.span.starts_at
        or shift_in_day(other, worker_id, from) == 0
    }
  }

  claim sessions.sum(((_, other)) => work_in_day(other, worker_id, from))
    <= shifts_in_day(promises.started_among(sessions), worker_id, from)
      + shifts_in_day(
        sessions.filter(((_, other)) => promises.is_planned_by(other, last.span.starts_at)),
        worker_id,
        from,
      )
      + (if sessions.any(item => item.0 == id) { shift_in_day(last, worker_id, from) } else { 0 })
  decreases sessions.size

  if not sessions.is_empty() {
    splits(sessions[..sessions.size - 1], id, last, worker_id, from)
  }
}
