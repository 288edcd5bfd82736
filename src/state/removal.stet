// Removes a worker or an observer, and all that was stored for them.
part of state

// Sessions that are over go on recording who was at them.
pub fn State.remove_person(edit self, id: Str) {
  claim @people.row(id) is none and @people.differs_only_at(old @people, id)
  claim @hours.row(id) is none and @hours.differs_only_at(old @hours, id)
  claim @limits.row(id) is none and @limits.differs_only_at(old @limits, id)
  claim only_loses_answers(old self, self, id)
  claim every key: Text {
    only_loses_observers((old @sessions).row(key), @sessions.row(key))
  }

  claim promises.observers_keep_their_names(old self, self)

  is_on_record = @sessions.all().values().any(it => not it.holds_room() and it.observers.has(id))
  if is_on_record and @observer_name(id) is some(name) { @former_observers.put(id, name) }
  @people.remove(id)
  @hours.remove(id)
  @limits.remove(id)
  for session_id in @answers.all().keys() { @set_answer(session_id, id, none) }

  for (session_id, session) in schedule.upcoming(self) {
    invariant every key: Text {
      only_loses_observers((old @sessions).row(key), @sessions.row(key))
    }

    if session.observers.has(id) { _ = @sessions.update(session_id, held => held.release(id)) }
  }
}

spec fn only_loses_answers(before: State, after: State, leaver: Str) -> Bool {
  every id: Text, worker: Text {
    worker == leaver
      or promises.answer_of(after, id, worker) == promises.answer_of(before, id, worker)
  }
}

spec fn only_loses_observers(earlier: Session?, later: Session?) -> Bool {
  was = earlier else return later is none
  later is some(session)
    and session.has_booking_of(was)
    and session.status == was.status
    and session.envelopes == was.envelopes
    and session.tables == was.tables
    and session.observers.size <= was.observers.size
    and (was.holds_room() or session == was)
}
