// What workers have said about one session.
import ./pairing { Pair, seated_ids }

// A worker is stood down if they lose a confirmed seat other than by declining.
pub type Answer = confirmed | declined | stood_down

pub data Answers { by_worker: Map<Text, Answer> = Map() }

pub const no_answers = Answers {}

pub fn Answers.of(self, worker_id: Str) -> Answer? { @by_worker.get(worker_id) }

pub fn Answers.set(edit self, worker_id: Str, answer: Answer?) {
  match answer {
    some(given) => @by_worker[worker_id] = given
    none => _ = @by_worker.swap_remove(worker_id)
  }
}

// What an answer becomes, now that its worker has a seat or hasn't.
table followed(answer: Answer, is_seated: Bool) -> Answer? {
  :confirmed  | true  => :confirmed
  :confirmed  | false => :stood_down
  :stood_down | true  => none
  :stood_down | false => :stood_down
  :declined   | _     => :declined
}

// The answers that have to change now that the session has these tables.
pub fn Answers.changes_for(self, tables: [Pair]) -> List<(Text, Answer?)> {
  seated = seated_ids(tables)
  var changes = List<(Text, Answer?)>()
  for worker_id, answer in @by_worker {
    next = followed(answer, seated.has(worker_id))
    if next != answer { changes.push((worker_id, next)) }
  }

  changes
}
