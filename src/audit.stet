// Checks the whole schedule before each change is saved. It does its own arithmetic, and calls none
// of the scheduler's, so that one slip can't pass both.
import server/saved_state { Tx }
import ./election { Election }
import ./pairing { Worker }
import ./session { Replacement, Session }
import ./spans { Span }
import ./state { manager_role, State }
import ./steps { PerStep }

// Someone who takes a seat at a running session in this change.
data StandIn { session_id: Text, session: Session, worker: Worker }

pub fn guard_schedule(before: State, after: State, edit tx: Tx) {
  election = after.election else return
  var sessions = after.sessions.all().values()
  sessions.retain(session => session.status is :planned | :running)
  sessions.sort_by(session => session.span.starts_at)

  // One change can resize every session, so the changes are read just once.
  var notice_is_kept = true, starts_are_kept = true, starting = List<Session>()
  var record_is_kept = true, stand_ins = List<StandIn>()
  _ = after.sessions.all_changes(before.sessions, (id, earlier, later) => {
    notice_is_kept =
      notice_is_kept and later is some(session) and keeps_notice(earlier, session, election, tx.now)
    starts_are_kept = starts_are_kept and keeps_start(earlier, later)
    record_is_kept = record_is_kept and keeps_replacements(earlier, later, tx.now)
    if later is some(session) and new_replacement(earlier, later) is some(entry) {
      stand_ins.push(StandIn { session_id: id, session, worker: entry.stand_in })
    }

    if later is some(session) and session.started_at != earlier?.started_at {
      starting.push(session)
    }

    true
  })

  tx.guard_rule("no session starts before its notice period ends", notice_is_kept)
  tx.guard_rule(
    "no session outruns the envelopes that reach it",
    is_supplied(after, election, sessions),
  )
  tx.guard_rule("a session that has started keeps its size and its workers", starts_are_kept)
  tx.guard_rule("a replacement is recorded as it's made, and for good", record_is_kept)
  tx.guard_rule(
    "only the manager replaces a worker, and that changes no tray",
    stand_ins.is_empty() or (tx.role >= manager_role and after.ledger == before.ledger),
  )
  tx.guard_rule(
    "tables match the work",
    all_staffed(sessions, starting, session => tables_match_work(session, election)),
  )
  tx.guard_rule(
    "workers sit once, in hours that they offered",
    all_staffed(sessions, starting, session => has_willing_workers(after, session)),
  )
  tx.guard_rule("the room isn't overbooked", fits_room(sessions, election))
  tx.guard_rule("nobody sits at a session that they declined", respects_answers(before, after))
  tx.guard_rule(
    "no session takes a worker over their limit",
    keeps_limits(before, after, election, stand_ins),
  )
  tx.guard_rule("a stand-in is free for the session", stand_ins.all(it => it.is_free(after)))
}

// A session is staffed for the last time as it starts. From then on only a replacement changes its
// tables, even if its workers withdraw or the speeds are changed.
fn all_staffed(sessions: [Session], starting: [Session], is_right: fn(Session) -> Bool) -> Bool {
  sessions.all(session => session.status is not :planned or is_right(session))
    and starting.all(is_right)
}

// Observers go by the notice, so it can't be altered, and a session that's over can't come back.
fn keeps_notice(earlier: Session?, session: Session, election: Election, now: Moment) -> Bool {
  was = earlier
    else return session.status is :planned
      and session.span.starts_at - now >= 1h * election.notice_hours

  session.step == was.step
    and session.span == was.span
    and session.announced_at == was.announced_at
    and session.notice_ends_at == was.notice_ends_at
    and (was.status is :planned | :running or session.status == was.status)
    and (session.started_at == was.started_at or session.started_at == now)
}

fn keeps_start(earlier: Session?, later: Session?) -> Bool {
  was = earlier else return true
  was.started_at is none
    or (later is some(session)
      and session.started_at == was.started_at
      and session.envelopes == was.envelopes
      and match new_replacement(earlier, later) {
        some(entry) => changes_one_seat(was, session, entry)
        none => session.tables == was.tables
      })
}

// The entry that this change adds to a session's record, if it adds any.
fn new_replacement(earlier: Session?, later: Session?) -> Replacement? {
  (try later).replacements.get(earlier?.replacements.size else 0)
}

fn keeps_replacements(earlier: Session?, later: Session?, now: Moment) -> Bool {
  recorded = earlier?.replacements else []
  entry = new_replacement(earlier, later) else return (later?.replacements else []) == recorded
  earlier?.status == :running and entry.at == now and later?.replacements == recorded + [entry]
}

fn seated_at(session: Session) -> List<Worker> { session.tables.flat_map(pair => pair.workers()) }

// Whether the two differ in just the seat that the entry names.
fn changes_one_seat(was: Session, session: Session, entry: Replacement) -> Bool {
  var expected = seated_at(was)
  seat = expected.find(entry.worker) else return false
  expected[seat] = entry.stand_in
  entry.table_number == seat / 2 + 1 and seated_at(session) == expected
}

fn is_supplied(state: State, election: Election, sessions: [Session]) -> Bool {
  to_come = state.deliveries.all().values().filter(delivery => delivery.received is none)
  var planned = PerStep<Int> { checking: 0, opening: 0, flattening: 0 }
  for session in sessions {
    in_tray = state.ledger.trays.waiting.at(session.step)
    if session.status is :running and session.envelopes > in_tray { return false }

    thousandths_to_come = match session.step {
      :checking => to_come.sum(delivery => if delivery.due_at > session.span.starts_at {
        0
      } else {
        delivery.expected * 1_000
      })
      :opening => planned.checking * (1_000 - election.speeds.checking.set_aside_per_thousand)
      :flattening => planned.opening * (1_000 - election.speeds.opening.set_aside_per_thousand)
    }

    planned.at(session.step) += session.envelopes
    if (planned.at(session.step) - in_tray) * 1_000 > thousandths_to_come { return false }
  }

  true
}

// The tables can do the work, and one fewer couldn't.
fn tables_match_work(session: Session, election: Election) -> Bool {
  if session.tables.is_empty() { return session.envelopes == 0 and session.status is :planned }

  seconds = (session.span.ends_at - session.span.starts_at).seconds()
  per_table = seconds * election.speeds.at(session.step).per_table_hour / 3_600
  (session.tables.size - 1) * per_table < session.envelopes <= session.tables.size * per_table
}

fn has_willing_workers(state: State, session: Session) -> Bool {
  var seated = Set<Text>()
  for worker in seated_at(session) {
    if not is_willing(state, worker, session.span) or seated.has(worker.id) { return false }
    seated.add(worker.id)
  }

  true
}

fn is_willing(state: State, worker: Worker, span: Span) -> Bool {
  is_as_declared = state.people.read(
    worker.id,
    person => person.is_approved and person.affiliation() == worker.affiliation,
  )
  is_free = state.hours.read(worker.id, hours => hours.spans.any(offer => {
    offer.starts_at <= span.starts_at and span.ends_at <= offer.ends_at
  }))

  is_as_declared == true and is_free == true
}

// Their limit is left to `keeps_limits`.
fn StandIn.is_free(self, state: State) -> Bool {
  is_willing(state, @worker, @session.span)
    and seated_at(@session).count(seated => seated.id == @worker.id) == 1
    and state.answer(@session_id, @worker.id) != :declined
}

// Whether it's planned, or starts in this change.
fn is_being_staffed(before: State, id: Str, session: Session) -> Bool {
  session.status is :planned
    or (session.status is :running and before.sessions.get(id)?.status != :running)
}

fn respects_answers(before: State, after: State) -> Bool {
  after.answers.all().to_list().all(((id, answers)) => {
    session = after.sessions.get(id) else return false
    not is_being_staffed(before, id, session) or session.tables.all(pair => {
      answers.of(pair.first.id) != :declined and answers.of(pair.second.id) != :declined
    })
  })
}

data Shift { span: Span, is_being_staffed: Bool }

fn keeps_limits(before: State, after: State, election: Election, stand_ins: [StandIn]) -> Bool {
  if election.max_hours is none and after.limits.size() == 0 { return true }

  var by_worker = Map<Text, List<Shift>>(), sessions = after.sessions.all().to_list()
  sessions.sort_by(((_, session)) => session.span.starts_at)
  for (id, session) in sessions {
    shift = Shift { span: session.span, is_being_staffed: is_being_staffed(before, id, session) }
    for pair in session.tables {
      by_worker.get_or_insert(pair.first.id, []).push(shift)
      by_worker.get_or_insert(pair.second.id, []).push(shift)
    }

    if stand_ins.first_where(it => it.session_id == id) is some(stand_in) {
      edit shifts = by_worker.get(stand_in.worker.id) else return false
      shifts[shifts.size - 1].is_being_staffed = true
    }
  }

  by_worker.all((worker, shifts) => {
    most = [election.max_hours, after.limits.get(worker)].filter_map(limit => limit).min()
    most is not some(hours) or shifts.all(shift => {
      day_is_within(shifts, shift.span.starts_at, 1h * hours)
        and day_is_within(shifts, shift.span.ends_at - 24h, 1h * hours)
    })
  })
}

// 24 hours may be over a limit that was lowered, so long as all their shifts had already started.
fn day_is_within(shifts: [Shift], from: Moment, most: Duration) -> Bool {
  var worked = 0s, has_new_shift = false
  for shift in shifts {
    if shift.span.starts_at >= from + 24h { break }
    if shift.span.ends_at <= from { continue }
    worked += min(shift.span.ends_at, from + 24h) - max(shift.span.starts_at, from)
    has_new_shift = has_new_shift or shift.is_being_staffed
  }

  worked <= most or not has_new_shift
}

fn fits_room(sessions: [Session], election: Election) -> Bool {
  take_turns = every i in 1..sessions.size {
    sessions[i - 1].span.ends_at <= sessions[i].span.starts_at
  }

  take_turns
    and sessions.count(session => session.status is :running) <= 1
    and sessions.all(session => session.tables.size <= election.tables)
    and sessions.all(session => session.observers.size <= election.observer_places)
}
