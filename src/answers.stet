// What workers have said about one session.
import ./pairing { Pair, seated_ids, sits }

// A worker is stood down if they lose a confirmed seat other than by declining.
pub type Answer = confirmed | declined | stood_down

pub data Answers { by_worker: Map<Text, Answer> = Map() }

pub const no_answers = Answers {}

pub fn Answers.of(self, worker_id: Str) -> Answer? { @by_worker.get(worker_id) }

pub fn Answers.set(edit self, worker_id: Str, answer: Answer?) {
  match answer {
    some(given) => @by_worker[worker_id] = given
    none => _ = @by_worker.swap_remove(worker_id)
  }
}

// What an answer becomes, now that its worker has a seat or hasn't.
table followed(answer: Answer, is_seated: Bool) -> Answer? {
  :confirmed  | true  => :confirmed
  :confirmed  | false => :stood_down
  :stood_down | true  => none
  :stood_down | false => :stood_down
  :declined   | _     => :declined
}

// Whether no answer has to change, now that the session has these tables.
pub fn Answers.are_current(self, tables: [Pair]) -> Bool {
  claim if result { @follow(self, tables) }

  seated = seated_ids(tables)
  @by_worker.all((worker_id, answer) => followed(answer, seated.has(worker_id)) == answer)
}

pub fn Answers.updated_for(self, tables: [Pair]) -> Answers {
  claim result.follow(self, tables)

  seated = seated_ids(tables)
  var updated = Answers {}
  for worker_id, answer in @by_worker {
    updated.set(worker_id, followed(answer, seated.has(worker_id)))
  }

  updated
}

pub spec fn Answers.follow(self, was: Answers, tables: [Pair]) -> Bool {
  every worker_id: Text {
    follows(was.by_worker.get(worker_id), @by_worker.get(worker_id), sits(tables, worker_id))
  }
}

// Confirming lasts just as long as the seat, and being stood down just until there's one again.
pub spec fn follows(was: Answer?, answer: Answer?, is_seated: Bool) -> Bool {
  if was == :confirmed and not is_seated {
    answer == :stood_down
  } else if was == :stood_down and is_seated {
    answer is none
  } else {
    answer == was
  }
}
