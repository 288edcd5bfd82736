// What's true of the stored data after every change. `State.rules` has these proved for each route
// and job. They're written from NOTES.md, and call none of the scheduler's code.
import ./answers { Answer }
import ./limits { MaxHours }
import ./election { Election, Speed }
import ./pairing { Pair, seats, sits, Worker }
import ./session { Replacement, Session }
import ./spans { Span }
import ./state { State }
import ./steps { Step }

pub spec fn hold(state: State) -> Bool {
  is_orderly(state)
    and none_outruns_its_envelopes(state)
    and none_leaves_work(state)
    and planned_are_staffed(state)
    and planned_tables_match_work(state)
}

// The part that's up to each route. The revision that follows it brings about the rest.
pub spec fn is_orderly(state: State) -> Bool {
  sessions_take_turns(state)
    and all_fit_the_room(state)
    and running_has_its_envelopes(state)
    and only_workers_offer_hours(state)
    and approved_are_listed(state)
    and planned_have_notice(state)
}

pub proof fn hold_at_first() { claim hold(State {}) }

pub spec fn is_to_come(session: Session) -> Bool { session.status is :planned | :running }

// Rule 1: with the earlier sessions at its step, none is planned to process more envelopes than
// will have reached that step when it starts.
pub spec fn none_outruns_its_envelopes(state: State) -> Bool {
  opaque
  every id: Text {
    if state.sessions.row(id) is some(session) and is_to_come(session) {
      state.election is some(election)
        and session.envelopes <= pile_at(state, election, session.step, session.span.starts_at)
    }
  }
}

// Rule 10: empty sessions would keep the other rules. So a planned one takes its whole pile, or
// else as much as any seating of free workers could.
pub spec fn none_leaves_work(state: State) -> Bool {
  opaque
  every id: Text, tables: List<Pair> {
    if state.sessions.row(id) is some(session)
        and session.status is :planned
        and state.election is some(election)
        and tables.size <= election.tables
        and are_free(state, tables, id, session.span) {
      session.envelopes == pile_at(state, election, session.step, session.span.starts_at)
        or session.envelopes >= tables.size * table_work(session, election)
    }
  }
}

// The same for a session as it starts, whose pile is what's really in its tray.
pub spec fn starts_leave_no_work(before: State, after: State) -> Bool {
  every id: Text {
    if after.sessions.row(id) is some(session)
        and session.status is :running
        and before.sessions.row(id)?.status != :running {
      takes_its_tray(after, started_in(before), id, session)
    }
  }
}

pub spec fn takes_its_tray(
  state: State,
  started: [(Text, Session)],
  id: Str,
  session: Session,
) -> Bool {
  opaque
  every tables: List<Pair> {
    if state.election is some(election)
        and tables.size <= election.tables
        and can_start(state, started, tables, id, session.span) {
      session.envelopes == state.ledger.trays.waiting.at(session.step)
        or session.envelopes >= tables.size * table_work(session, election)
    }
  }
}

// The envelopes that will be waiting at a step at that time, if all goes as planned.
pub spec fn pile_at(state: State, election: Election, step: Step, time: Moment) -> Int {
  (waiting, speeds) = (state.ledger.trays.waiting, election.speeds)
  reached = match step {
    :checking => waiting.checking + post_due_by(state, time)
    :opening => waiting.opening + passing(speeds.checking, done_by(state, :checking, time))
    :flattening => waiting.flattening + passing(speeds.opening, done_by(state, :opening, time))
  }

  reached - done_by(state, step, time)
}

pub spec fn post_due_by(state: State, time: Moment) -> Int {
  state.deliveries.entries().sum(((_, post)) => {
    if post.received is none and post.due_at <= time { post.expected } else { 0 }
  })
}

pub spec fn done_by(state: State, step: Step, time: Moment) -> Int {
  state.sessions.entries().sum(((_, session)) => work_by(session, step, time))
}

// A session's work counts only once it has ended.
pub spec fn work_by(session: Session, step: Step, time: Moment) -> Int {
  is_done = is_to_come(session) and session.step == step and session.span.ends_at <= time
  if is_done { session.envelopes } else { 0 }
}

pub spec fn passing(speed: Speed, envelopes: Int) -> Int {
  envelopes * (1_000 - speed.set_aside_per_thousand) / 1_000
}

// Rule 1, for a session that has started: its envelopes aren't just expected, but in its tray.
pub spec fn running_has_its_envelopes(state: State) -> Bool {
  every id: Text {
    if state.sessions.row(id) is some(session) and session.status is :running {
      session.envelopes <= state.ledger.trays.waiting.at(session.step)
    }
  }
}

// Rule 4, under today's settings, which may be newer than the session.
pub spec fn planned_have_notice(state: State) -> Bool {
  every id: Text {
    if state.sessions.row(id) is some(session) and session.status is :planned {
      state.election is some(election)
        and session.announced_at + 1h * election.notice_hours <= session.span.starts_at
        and session.span.ends_at <= election.counting_starts_at
    }
  }
}

// Rule 4: a session's announcement and its start are dated by the server's clock, and stay on
// record. A Session's own claims put its start after its notice period.
pub spec fn keep_records(before: State, after: State, now: Moment) -> Bool {
  every id: Text {
    match (before.sessions.row(id), after.sessions.row(id)) {
      (none, none) => true
      (none, some(new)) => is_announced(after, new, now)
      (some(was), some(session)) => keeps_record(was, session, now)
      (some(_), none) => false
    }
  }
}

pub spec fn is_announced(state: State, session: Session, now: Moment) -> Bool {
  state.election is some(election)
    and session.announced_at == now
    and session.notice_ends_at == now + 1h * election.notice_hours
    and session.status is :planned
    and session.started_at is none
    and session.replacements.is_empty()
}

// Rule 12: a session that has started also keeps its size, its workers change only by a
// replacement that's added to its record, and one that's over never changes.
spec fn keeps_record(was: Session, session: Session, now: Moment) -> Bool {
  session.has_notice_of(was) and match was.status {
    :planned => session.started_at
        == (if session.status is :running { some(now) } else { was.started_at })
      and session.status is not :finished
      and session.replacements == was.replacements
    :running => session.status is :running | :finished
      and session.started_at == was.started_at
      and session.envelopes == was.envelopes
      and (has_same_workers(was, session) or records_replacement(was, session, now))
    :finished | :canceled | :missed => session == was
  }
}

spec fn has_same_workers(one: Session, other: Session) -> Bool {
  one.tables == other.tables and one.replacements == other.replacements
}

// The record has one more entry, and the tables differ in just the seat that it names.
pub spec fn records_replacement(was: Session, session: Session, now: Moment) -> Bool {
  entry = session.replacements.last() else return false
  changed = entry.table_number - 1
  session.replacements == was.replacements + [entry]
    and entry.at == now
    and session.tables.size == was.tables.size
    and 0 <= changed < was.tables.size
    and hands_over(was.tables[changed], session.tables[changed], entry)
    and every i in 0..was.tables.size { i == changed or session.tables[i] == was.tables[i] }
}

spec fn hands_over(was: Pair, pair: Pair, entry: Replacement) -> Bool {
  (was.first == entry.worker and pair.first == entry.stand_in and pair.second == was.second)
    or (was.second == entry.worker and pair.second == entry.stand_in and pair.first == was.first)
}

// Rule 12: a replacement is the manager's, and changes no tray.
pub spec fn replacements_are_managers(before: State, after: State, by_manager: Bool) -> Bool {
  every id: Text {
    if new_stand_in(before, after, id) is not none { by_manager and after.ledger == before.ledger }
  }
}

// Rules 6 and 9, for a stand-in.
pub spec fn stand_ins_are_free(before: State, after: State) -> Bool {
  every id: Text {
    if new_stand_in(before, after, id) is some(stand_in) {
      before.sessions.row(id) is some(was) and can_stand_in(before, stand_in, id, was)
    }
  }
}

spec fn new_stand_in(before: State, after: State, id: Str) -> Worker? {
  (was, session) = (try before.sessions.row(id), try after.sessions.row(id))
  if session.replacements == was.replacements {
    none
  } else {
    session.replacements.last()?.stand_in
  }
}

// They have no seat there, and are as free as if they were starting it.
pub spec fn can_stand_in(state: State, stand_in: Worker, id: Str, session: Session) -> Bool {
  not sits(session.tables, stand_in.id)
    and is_free(state, started_in(state), [], stand_in, id, session.span)
}

// Whichever change comes first after a planned session's end, it's missed, with the same observers.
pub spec fn unstarted_are_missed(before: State, after: State, now: Moment) -> Bool {
  every id: Text {
    if before.sessions.row(id) is some(was) and was.status is :planned and was.span.ends_at <= now {
      after.sessions.row(id) is some(session)
        and session.status is :missed
        and session.observers == was.observers
    }
  }
}

// Rule 12: a session's row has its workers' names, but only its observers' ids.
pub spec fn observers_keep_their_names(before: State, after: State) -> Bool {
  every id: Text, observer: Text {
    if after.sessions.row(id) is some(session)
        and not is_to_come(session)
        and session.observers.has(observer)
        and observer_name(before, observer) is some(name) {
      observer_name(after, observer) == name
    }
  }
}

pub spec fn observer_name(state: State, id: Str) -> Text? {
  state.former_observers.row(id) else state.people.row(id)?.name
}

// Rule 5, for the sessions that haven't started.
pub spec fn planned_tables_match_work(state: State) -> Bool {
  opaque
  every id: Text {
    if state.sessions.row(id) is some(session) and session.status is :planned {
      state.election is some(election) and tables_match_work(session, election)
    }
  }
}

// The tables can do the work, and one fewer couldn't.
pub spec fn tables_match_work(session: Session, election: Election) -> Bool {
  opaque
  per_table = table_work(session, election)
  session.envelopes <= session.tables.size * per_table
    and (session.tables.is_empty() or (session.tables.size - 1) * per_table < session.envelopes)
}

pub spec fn table_work(session: Session, election: Election) -> Int {
  seconds = (session.span.ends_at - session.span.starts_at).seconds()
  election.speeds.at(session.step).per_table_hour * seconds / 3_600
}

// Rules 3, 6 and 9, for the sessions that haven't started.
pub spec fn planned_are_staffed(state: State) -> Bool {
  opaque
  every id: Text {
    if state.sessions.row(id) is some(session) and session.status is :planned {
      are_free(state, session.tables, id, session.span)
    }
  }
}

// Rules 3, 5, 6 and 9, for a session as it starts.
pub spec fn starts_are_staffed(before: State, after: State) -> Bool {
  every id: Text {
    if after.sessions.row(id) is some(session)
        and session.status is :running
        and before.sessions.row(id)?.status != :running {
      can_start(after, started_in(before), session.tables, id, session.span)
        and after.election is some(election)
        and tables_match_work(session, election)
    }
  }
}

// Nobody has two seats, or one that they can't fill. A Pair's own claim says that it's mixed.
pub spec fn are_free(state: State, tables: [Pair], id: Str, span: Span) -> Bool {
  are_free_after(state, started_in(state), planned_by(state, span.starts_at), tables, id, span)
}

// The same as a session starts, when no earlier one is still planned.
pub spec fn can_start(
  state: State,
  started: [(Text, Session)],
  tables: [Pair],
  id: Str,
  span: Span,
) -> Bool {
  opaque
  are_free_after(state, started, [], tables, id, span)
}

// The revision that follows a start changes nothing that the start depended on.
proof fn start_is_unaffected(
  one: State,
  other: State,
  started: [(Text, Session)],
  tables: [Pair],
  id: Str,
  span: Span,
) {
  about can_start(one, started, tables, id, span), can_start(other, started, tables, id, span)
  claim if have_same_terms(one, other) {
    can_start(one, started, tables, id, span) == can_start(other, started, tables, id, span)
  }
}

proof fn tray_is_unaffected(
  one: State,
  other: State,
  started: [(Text, Session)],
  id: Str,
  session: Session,
) {
  about takes_its_tray(one, started, id, session), takes_its_tray(other, started, id, session)
  claim if have_same_terms(one, other) {
    takes_its_tray(one, started, id, session) == takes_its_tray(other, started, id, session)
  }
}

spec fn have_same_terms(one: State, other: State) -> Bool {
  identical(one, State { ..other, sessions: one.sessions, answers: one.answers })
    and every id: Text, worker_id: Text {
      has_declined(one, id, worker_id) == has_declined(other, id, worker_id)
    }
}

pub spec fn are_free_after(
  state: State,
  started: [(Text, Session)],
  planned: [(Text, Session)],
  tables: [Pair],
  id: Str,
  span: Span,
) -> Bool {
  every worker: Worker {
    seats(tables, worker)
      <= (if is_free(state, started, planned, worker, id, span) { 1 } else { 0 })
  }
}

pub spec fn is_free(
  state: State,
  started: [(Text, Session)],
  planned: [(Text, Session)],
  worker: Worker,
  id: Str,
  span: Span,
) -> Bool {
  is_willing(state, worker, span)
    and not has_declined(state, id, worker.id)
    and keeps_limit(state.election?.max_hours, started, planned, worker.id, span)
    and keeps_limit(state.limits.row(worker.id), started, planned, worker.id, span)
}

pub spec fn has_declined(state: State, id: Str, worker_id: Str) -> Bool {
  answer_of(state, id, worker_id) == :declined
}

pub spec fn answer_of(state: State, id: Str, worker_id: Str) -> Answer? {
  (try state.answers.row(id)).by_worker.get(worker_id)
}

// Rule 11: nobody else can confirm or decline for a worker, or take back their declining.
pub spec fn answers_are_own(before: State, after: State, user_id: Str) -> Bool {
  every id: Text, worker_id: Text {
    worker_id == user_id
      or after.people.row(worker_id) is none
      or says_no_more(answer_of(before, id, worker_id), answer_of(after, id, worker_id))
  }
}

pub spec fn says_no_more(was: Answer?, answer: Answer?) -> Bool {
  (answer == :declined) == (was == :declined) and (answer != :confirmed or was == :confirmed)
}

// Any 24 hours that have part of the span are within the limit, with these sessions' shifts.
pub spec fn keeps_limit(
  limit: MaxHours?,
  started: [(Text, Session)],
  planned: [(Text, Session)],
  worker_id: Str,
  span: Span,
) -> Bool {
  opaque
  hours = limit else return true
  every from: Int {
    if span.part_in_day(from) > 0 {
      span.part_in_day(from)
          + shifts_in_day(started, worker_id, from)
          + shifts_in_day(planned, worker_id, from)
        <= hours * 3_600_000_000
    }
  }
}

pub spec fn shifts_in_day(sessions: [(Text, Session)], worker_id: Str, from: Int) -> Int {
  sessions.sum(((_, session)) => shift_in_day(session, worker_id, from))
}

pub spec fn shift_in_day(session: Session, worker_id: Str, from: Int) -> Int {
  if sits(session.tables, worker_id) { session.span.part_in_day(from) } else { 0 }
}

pub spec fn started_in(state: State) -> [(Text, Session)] {
  started_among(state.sessions.entries())
}

pub spec fn started_among(sessions: [(Text, Session)]) -> [(Text, Session)] {
  sessions.filter(((_, session)) => session.status is :running | :finished)
}

pub spec fn planned_by(state: State, time: Moment) -> [(Text, Session)] {
  state.sessions.entries().filter(((_, session)) => is_planned_by(session, time))
}

pub spec fn is_planned_by(session: Session, time: Moment) -> Bool {
  session.status is :planned and session.span.ends_at <= time
}

// They're approved, under this name and affiliation, and have offered the whole span.
pub spec fn is_willing(state: State, worker: Worker, span: Span) -> Bool {
  state.people.row(worker.id) is some(person)
    and person.is_approved
    and person.name == worker.name
    and person.role is :worker(affiliation)
    and affiliation == worker.affiliation
    and state.hours.row(worker.id) is some(hours)
    and hours.include(span)
}

pub spec fn only_workers_offer_hours(state: State) -> Bool {
  every id: Text {
    if state.hours.row(id) is not none {
      state.people.row(id) is some(person) and person.is_approved and person.role is :worker(_)
    }
  }
}

// Rule 3: otherwise one affiliation under its old name and its new one would pass for two.
pub spec fn approved_are_listed(state: State) -> Bool {
  every id: Text {
    if state.people.row(id) is some(person)
        and person.is_approved
        and person.role is :worker(party) {
      state.election is some(election) and election.affiliations.has(party)
    }
  }
}

// Rule 7: the room has one session at a time, and one that's running is ahead of all the others.
pub spec fn sessions_take_turns(state: State) -> Bool {
  every id: Text, other_id: Text {
    if id != other_id
        and state.sessions.row(id) is some(one)
        and state.sessions.row(other_id) is some(other)
        and is_to_come(one)
        and is_to_come(other) {
      one.span.ends_at <= other.span.starts_at
        or (other.span.ends_at <= one.span.starts_at and one.status is :planned)
    }
  }
}

// Rule 7: no session has more tables or observers than the room does.
pub spec fn all_fit_the_room(state: State) -> Bool {
  every id: Text {
    if state.sessions.row(id) is some(session) and is_to_come(session) {
      state.election is some(election)
        and session.tables.size <= election.tables
        and session.observers.size <= election.observer_places
    }
  }
}
