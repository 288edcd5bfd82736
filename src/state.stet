// The stored data, and the rules that every change to it has to pass.
import server/saved_state { Tx }
import server/store
import ./answers { Answer, Answers, no_answers }
import ./audit
import ./election { Election }
import ./limits { MaxHours }
import ./person { Person }
import ./promises
import ./revision
import ./schedule
import ./session { Session }
import ./spans { Hours, Span }
import ./trays { Envelopes, Ledger }

pub const manager_role = 1

// One day's post, or any other batch. `received` is none until it has been counted.
pub data Delivery { due_at: Moment, expected: Envelopes, received: Envelopes? = none }

pub data PersonIndexes { approved_affiliation: store.Index<Text> }

pub PersonIndexes is store.Indexes<Text, Person> {
  fn add_keys(edit self, _id: Text, person: Person) {
    if person.is_approved and person.role is :worker(affiliation) {
      @approved_affiliation.add(affiliation)
    }
  }
}

pub data SessionIndexes { lapses: store.Due }

pub SessionIndexes is store.Indexes<Text, Session> {
  fn add_keys(edit self, _id: Text, session: Session) {
    if session.status is :planned { @lapses.add(session.span.ends_at) }
  }
}

pub type State {
  pub election: Election? = none,
  pub ledger: Ledger = Ledger(),
  pub deliveries: store.Table<Text, Delivery> = store.Table(),
  pub people: store.Table<Text, Person, store.InMemory, PersonIndexes> = store.Table(),
  pub hours: store.Table<Text, Hours> = store.Table(),      // by worker
  pub limits: store.Table<Text, MaxHours> = store.Table(),  // by worker
  pub slots: store.Table<Moment, Span> = store.Table(),     // by start
  pub sessions: store.Table<Text, Session, store.InMemory, SessionIndexes> = store.Table(),
  pub answers: store.Table<Text, Answers> = store.Table(),  // by session

  // The name of each observer who was removed with a place at a session that's over, by their id.
  pub former_observers: store.Table<Text, Text> = store.Table(),
}

pub State is store.Tables

pub const database = saved_state.Database<State>.new()

pub fn State.lists(self, affiliation: Str) -> Bool {
  @election is some(election) and election.affiliations.any(listed => listed == affiliation)
}

pub fn State.answers_for(self, session_id: Str) -> Answers {
  claim every worker_id: Text {
    result.by_worker.get(worker_id) == promises.answer_of(self, session_id, worker_id)
  }

  @answers.get(session_id) else no_answers
}

pub fn State.answer(self, session_id: Str, worker_id: Str) -> Answer? {
  try @answers.read(session_id, given => given.of(worker_id))
}

pub fn State.set_answer(edit self, session_id: Str, worker_id: Str, answer: Answer?) {
  claim identical(self, State { ..old self, answers: @answers })
  claim every id: Text, worker: Text {
    promises.answer_of(self, id, worker)
      == if id == session_id and worker == worker_id {
        answer
      } else {
        promises.answer_of(old self, id, worker)
      }
  }

  if @answer(session_id, worker_id) == answer { return }
  var given = @answers_for(session_id)
  given.set(worker_id, answer)
  @answers.put(session_id, given)
}

// It's none for an observer who was removed before these names were kept.
pub fn State.observer_name(self, id: Str) -> Text? {
  claim result == promises.observer_name(self, id)

  @former_observers.get(id) else @people.get(id)?.name
}

// Sessions that are over go on recording who was at them.
pub fn State.remove_person(edit self, id: Str) {
  claim @people.row(id) is none and @people.differs_only_at(old @people, id)
  claim @hours.row(id) is none and @hours.differs_only_at(old @hours, id)
  claim @limits.row(id) is none and @limits.differs_only_at(old @limits, id)
  claim only_loses_answers(old self, self, id)
  claim every key: Text {
    only_loses_observers((old @sessions).row(key), @sessions.row(key))
  }

  claim promises.observers_keep_their_names(old self, self)

  is_on_record = @sessions.all().values().any(it => not it.holds_room() and it.observers.has(id))
  if is_on_record and @observer_name(id) is some(name) { @former_observers.put(id, name) }
  @people.remove(id)
  @hours.remove(id)
  @limits.remove(id)
  for session_id in @answers.all().keys() { @set_answer(session_id, id, none) }

  for (session_id, session) in schedule.upcoming(self) {
    invariant every key: Text {
      only_loses_observers((old @sessions).row(key), @sessions.row(key))
    }

    if session.observers.has(id) { _ = @sessions.update(session_id, held => held.release(id)) }
  }
}

spec fn only_loses_answers(before: State, after: State, leaver: Str) -> Bool {
  every id: Text, worker: Text {
    worker == leaver
      or promises.answer_of(after, id, worker) == promises.answer_of(before, id, worker)
  }
}

spec fn only_loses_observers(earlier: Session?, later: Session?) -> Bool {
  was = earlier else return later is none
  later is some(session)
    and session.has_booking_of(was)
    and session.status == was.status
    and session.envelopes == was.envelopes
    and session.tables == was.tables
    and session.observers.size <= was.observers.size
    and (was.holds_room() or session == was)
}

pub State is saved_state.Stored {
  keeps_members = true

  // Nearly every change can alter the projection, so no route is trusted to remember it.
  fn add_to_change(_before: State, edit after: State, edit tx: Tx) {
    revision.revise(edit after, tx.now)
  }

  fn rules(before: State, after: State, edit tx: Tx) {
    claim audit.guard_schedule called

    by_manager = tx.role >= manager_role
    is_untouched = after.election == before.election and after.ledger == before.ledger
    kept_by_manager = tx.keeps_rule(
      "only the manager changes the election or the counts",
      by_manager or is_untouched,
    )
    proved require kept_by_manager

    // With no election, nothing would be revised or audited.
    stays_set_up = before.election is none or after.election is not none
    kept_stays_set_up = tx.keeps_rule("the election stays set up", stays_set_up)
    proved require kept_stays_set_up

    counted = after.deliveries.total_change(before.deliveries, delivery => delivery.received else 0)
    adds_up = counted == after.ledger.received - before.ledger.received
    kept_adds_up = tx.keeps_rule("the deliveries' counts add up to the envelopes received", adds_up)
    proved require kept_adds_up

    own_hours = after.hours.all_changes(before.hours, (worker, _, _) => {
      worker == tx.user_id or not after.people.has(worker)
    })

    kept_own_hours = tx.keeps_rule("only a worker changes their own hours", own_hours)
    proved require kept_own_hours

    own_limit = after.limits.all_changes(before.limits, (worker, _, _) => {
      worker == tx.user_id or not after.people.has(worker)
    })

    kept_own_limit = tx.keeps_rule("only a worker changes their own limit", own_limit)
    proved require kept_own_limit
    guard_answers(before, after, edit tx)
    guard_affiliations(before, after, edit tx)
    audit.guard_schedule(before, after, edit tx)

    // These never run. The audit is what stops a change to data that didn't keep them before.
    if not tx.skips_proof {
      proved require if promises.hold(before) { promises.hold(after) }
      proved require if promises.hold(before) { promises.starts_are_staffed(before, after) }
      proved require if promises.hold(before) { promises.starts_leave_no_work(before, after) }
      proved require if promises.hold(before) {
        promises.unstarted_are_missed(before, after, tx.now)
      }

      proved require if promises.hold(before) { promises.stand_ins_are_free(before, after) }
      proved require promises.keep_records(before, after, tx.now)
      proved require promises.observers_keep_their_names(before, after)
      proved require promises.replacements_are_managers(before, after, by_manager)
      proved require promises.answers_are_own(before, after, tx.user_id)
    }
  }
}

fn guard_answers(before: State, after: State, edit tx: Tx) {
  are_own = after.answers.all_changes(before.answers, (_, earlier, later) => {
    (was, now) = (earlier else no_answers, later else no_answers)
    [was, now].all(either => either.by_worker.all((worker, _) => {
      worker == tx.user_id
        or not after.people.has(worker)
        or can_follow_from_seats(was.of(worker), now.of(worker))
    }))
  })

  tx.guard_rule("only a worker answers for themselves", are_own)
}

// Another's change can stand a worker down, and seat them again, but can't speak for them.
table can_follow_from_seats(was: Answer?, now: Answer?) -> Bool {
  :confirmed  | :confirmed or :stood_down or none => true
  :stood_down | :stood_down or none               => true
  :declined   | :declined                         => true
  none        | none                              => true
  _           | _                                 => false
}

// A pair is mixed if its affiliations are spelled differently. That means something only while each
// is the one that the manager approved, and is on a list that has no two spellings of one name.
fn guard_affiliations(before: State, after: State, edit tx: Tx) {
  as_declared = after.people.all_changes(before.people, (_, earlier, later) => {
    person = later else return true
    is_new_approval = person.is_approved and earlier?.is_approved != true
    (earlier is none or earlier?.role == person.role)
      and (tx.role >= manager_role or not is_new_approval)
  })

  kept_as_declared =
    tx.keeps_rule("a role never changes, and only the manager approves it", as_declared)
  proved require kept_as_declared

  are_listed = after.people.all_changes(before.people, (_, _, later) => {
    person = later else return true
    not person.is_approved or person.role is not :worker(affiliation) or after.lists(affiliation)
  })

  stay_listed = before.election is not some(was) or was.affiliations.all(affiliation => {
    after.lists(affiliation)
      or after.people.count_by(it => it.approved_affiliation, affiliation) == 0
  })

  kept_listed =
    tx.keeps_rule("an approved worker's affiliation is listed", are_listed and stay_listed)
  proved require kept_listed

  are_told_apart = after.election == before.election
    or after.election is not some(wanted)
    or wanted.tells_affiliations_apart()
  kept_told_apart = tx.keeps_rule("new settings list no look-alike affiliations", are_told_apart)
  proved require kept_told_apart
}
