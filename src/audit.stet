// Checks the whole schedule before each change is saved. It does its own arithmetic, and calls none
// of the scheduler's, so that one slip can't pass both.
import server/saved_state { Tx }
import ./election { Election }
import ./session { Session }
import ./state { State }
import ./steps { PerStep }

pub fn guard_schedule(before: State, after: State, edit tx: Tx) {
  election = after.election else return
  var sessions = after.sessions.all().values()
  sessions.retain(session => session.status is :planned | :running)
  sessions.sort_by(session => session.span.starts_at)

  notice_is_kept = after.sessions.all_changes(before.sessions, (_, earlier, later) => {
    later is some(session) and keeps_notice(earlier, session, election, tx.now)
  })

  tx.guard_rule("no session starts before its notice period ends", notice_is_kept)
  tx.guard_rule(
    "no session outruns the envelopes that reach it",
    is_supplied(after, election, sessions),
  )
  tx.guard_rule(
    "tables match the work",
    sessions.all(session => tables_match_work(session, election)),
  )
  tx.guard_rule(
    "workers sit once, in hours that they offered",
    has_willing_workers(after, sessions),
  )
  tx.guard_rule("the room isn't overbooked", fits_room(sessions, election))
}

fn keeps_notice(earlier: Session?, session: Session, election: Election, now: Moment) -> Bool {
  was = earlier
    else return session.status is :planned
      and session.span.starts_at - now >= 1h * election.notice_hours

  session.span == was.span
    and (session.started_at == was.started_at or now >= session.span.starts_at)
}

fn is_supplied(state: State, election: Election, sessions: [Session]) -> Bool {
  to_come = state.deliveries.all().values().filter(delivery => delivery.received is none)
  var planned = PerStep<Int> { checking: 0, opening: 0, flattening: 0 }
  for session in sessions {
    thousandths_to_come = match session.step {
      :checking => to_come.sum(delivery => if delivery.due_at > session.span.starts_at {
        0
      } else {
        delivery.expected * 1_000
      })
      :opening => planned.checking * (1_000 - election.speeds.checking.set_aside_per_thousand)
      :flattening => planned.opening * (1_000 - election.speeds.opening.set_aside_per_thousand)
    }

    planned.at(session.step) += session.envelopes
    needed = planned.at(session.step) - state.ledger.trays.waiting.at(session.step)
    if needed * 1_000 > thousandths_to_come { return false }
  }

  true
}

// The tables can do the work, and one fewer couldn't. A running session keeps its tables even if
// the speeds are changed.
fn tables_match_work(session: Session, election: Election) -> Bool {
  if session.status is :running { return true }
  if session.tables.is_empty() { return session.envelopes == 0 }

  seconds = (session.span.ends_at - session.span.starts_at).seconds()
  per_table = seconds * election.speeds.at(session.step).per_table_hour / 3_600
  (session.tables.size - 1) * per_table < session.envelopes <= session.tables.size * per_table
}

// A running session keeps its workers even if they then withdraw.
fn has_willing_workers(state: State, sessions: [Session]) -> Bool {
  for session in sessions {
    if session.status is :running { continue }
    var seated = Set<Text>()
    for worker in session.tables.flat_map(pair => pair.workers()) {
      is_as_declared = state.people.read(
        worker.id,
        person => person.is_approved and person.affiliation() == worker.affiliation,
      )
      is_free = state.hours.read(worker.id, hours => hours.spans.any(offer => {
        offer.starts_at <= session.span.starts_at and session.span.ends_at <= offer.ends_at
      }))

      if is_as_declared != true or is_free != true or seated.has(worker.id) { return false }
      seated.add(worker.id)
    }
  }

  true
}

fn fits_room(sessions: [Session], election: Election) -> Bool {
  take_turns = every i in 1..sessions.size {
    sessions[i - 1].span.ends_at <= sessions[i].span.starts_at
  }

  take_turns
    and sessions.count(session => session.status is :running) <= 1
    and sessions.all(session => session.tables.size <= election.tables)
    and sessions.all(session => session.observers.size <= election.observer_places)
}
