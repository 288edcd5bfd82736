// The stored tables, and the simplest ways to read and write them.
part state/guards, state/removal

import server/saved_state { Tx }
import server/store
import ./answers { Answer, Answers, no_answers }
import ./audit
import ./election { Election }
import ./limits { MaxHours }
import ./person { Person }
import ./promises
import ./revision
import ./schedule
import ./session { Session }
import ./spans { Hours, Span }
import ./trays { Envelopes, Ledger }

pub const manager_role = 1

// One day's post, or any other batch. `received` is none until it has been counted.
pub data Delivery { due_at: Moment, expected: Envelopes, received: Envelopes? = none }

pub data PersonIndexes { approved_affiliation: store.Index<Text> }

pub PersonIndexes is store.Indexes<Text, Person> {
  fn add_keys(edit self, _id: Text, person: Person) {
    if person.is_approved and person.role is :worker(affiliation) {
      @approved_affiliation.add(affiliation)
    }
  }
}

pub data SessionIndexes { lapses: store.Due }

pub SessionIndexes is store.Indexes<Text, Session> {
  fn add_keys(edit self, _id: Text, session: Session) {
    if session.status is :planned { @lapses.add(session.span.ends_at) }
  }
}

pub type State {
  pub election: Election? = none,
  pub ledger: Ledger = Ledger(),
  pub deliveries: store.Table<Text, Delivery> = store.Table(),
  pub people: store.Table<Text, Person, store.InMemory, PersonIndexes> = store.Table(),
  pub hours: store.Table<Text, Hours> = store.Table(),      // by worker
  pub limits: store.Table<Text, MaxHours> = store.Table(),  // by worker
  pub slots: store.Table<Moment, Span> = store.Table(),     // by start
  pub sessions: store.Table<Text, Session, store.InMemory, SessionIndexes> = store.Table(),
  pub answers: store.Table<Text, Answers> = store.Table(),  // by session

  // The name of each observer who was removed with a place at a session that's over, by their id.
  pub former_observers: store.Table<Text, Text> = store.Table(),
}

pub State is store.Tables

pub const database = saved_state.Database<State>.new()

// A session can't be announced without an election, and the election is never removed.
pub fn State.election_of_sessions(self) -> read Election {
  @election else panic("a session belongs to an election")
}

pub fn State.lists(self, affiliation: Str) -> Bool {
  @election is some(election) and election.affiliations.any(listed => listed == affiliation)
}

pub fn State.answers_for(self, session_id: Str) -> Answers {
  claim every worker_id: Text {
    result.by_worker.get(worker_id) == promises.answer_of(self, session_id, worker_id)
  }

  @answers.get(session_id) else no_answers
}

pub fn State.answer(self, session_id: Str, worker_id: Str) -> Answer? {
  try @answers.read(session_id, given => given.of(worker_id))
}

pub fn State.set_answer(edit self, session_id: Str, worker_id: Str, answer: Answer?) {
  claim identical(self, State { ..old self, answers: @answers })
  claim every id: Text, worker: Text {
    promises.answer_of(self, id, worker)
      == if id == session_id and worker == worker_id {
        answer
      } else {
        promises.answer_of(old self, id, worker)
      }
  }

  if @answer(session_id, worker_id) == answer { return }
  var given = @answers_for(session_id)
  given.set(worker_id, answer)
  @answers.put(session_id, given)
}

// It's none for an observer who was removed before these names were kept.
pub fn State.observer_name(self, id: Str) -> Text? {
  claim result == promises.observer_name(self, id)

  @former_observers.get(id) else @people.get(id)?.name
}
