// What clients are shown of a session.
import format
import json { Json }
import ../pairing { Worker }
import ../promises
import ../session { Outcome, Replacement, Session, Status }
import ../state { State }
import ../steps { Step }

// What anyone may know. It names nobody.
pub data Notice {
  id: Text,
  step: Step,
  status: Status,
  starts_at: Moment,
  ends_at: Moment,
  announced_at: Moment,
  notice_ends_at: Moment,
  envelopes: Int,
  tables: Int,
  free_places: Int,
}

pub Notice is Json

pub data NoticeList { sessions: List<Notice> }
pub NoticeList is Json

pub data Observer { id: Text, name: Text? }

// What the manager sees. `pairs` has the two workers at each table.
pub data Detail {
  notice: format.Flat<Notice>,
  pairs: List<List<Worker>>,
  replacements: List<Replacement>,
  observers: List<Observer>,
  started_at: Moment?,
  outcome: Outcome?,
}

pub Detail is Json

pub fn notice(state: State, id: Str, session: Session) -> Notice {
  election = state.election_of_sessions()
  unreserved = election.observer_places - session.observers.size
  Notice {
    id,
    step: session.step,
    status: session.status,
    starts_at: session.span.starts_at,
    ends_at: session.span.ends_at,
    announced_at: session.announced_at,
    notice_ends_at: session.notice_ends_at,
    envelopes: session.envelopes,
    tables: session.tables.size,
    free_places: if session.holds_room() { unreserved } else { 0 },
  }
}

// A notice doesn't depend on who works at the session or observes it, or on anyone's record.
pub proof fn notice_names_nobody(
  state: State,
  other_state: State,
  id: Str,
  session: Session,
  other: Session,
) {
  require state.election is not none and state.election == other_state.election
  require session.has_notice_of(other),
    session.status == other.status,
    session.envelopes == other.envelopes
  require session.tables.size == other.tables.size, session.observers.size == other.observers.size
  claim notice(state, id, session) == notice(other_state, id, other)
}

// The notices of the sessions that are wanted, in order of time.
pub fn notices(state: State, is_wanted: fn(Session) -> Bool) -> NoticeList {
  var found = List<Notice>()
  for row in state.sessions.all() {
    session = row.value()
    if is_wanted(session) { found.push(notice(state, row.key(), session)) }
  }

  NoticeList { sessions: found.sorted_by(listed => listed.starts_at) }
}

pub fn detail(state: State, id: Str, session: Session) -> Detail {
  // It names just those whom the promises keep on record.
  claim result.pairs.size == session.tables.size
    and every i, pair in session.tables { result.pairs[i] == [pair.first, pair.second] }

  claim result.replacements == session.replacements
  claim result.observers.size == session.observers.size and every i, holder in session.observers {
    result.observers[i].id == holder
      and result.observers[i].name == promises.observer_name(state, holder)
  }

  Detail {
    notice: format.Flat { value: notice(state, id, session) },
    pairs: session.tables.map(pair => pair.workers()),
    replacements: session.replacements,
    observers: session.observers.map(holder => Observer {
      id: holder,
      name: state.observer_name(holder),
    }),
    started_at: session.started_at,
    outcome: session.outcome,
  }
}

// The sessions whose announced end hasn't passed, whatever has become of them, in order of time.
pub fn ids_before_end(state: State, now: Moment) -> List<Text> {
  notices(state, session => now < session.span.ends_at).sessions.map(listed => listed.id)
}
