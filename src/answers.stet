// What workers have said about one session.

pub type Answer = declined

pub data Answers { by_worker: Map<Text, Answer> = Map() }

pub const no_answers = Answers {}

pub fn Answers.of(self, worker_id: Str) -> Answer? { @by_worker.get(worker_id) }

pub fn Answers.set(edit self, worker_id: Str, answer: Answer?) {
  match answer {
    some(given) => @by_worker[worker_id] = given
    none => _ = @by_worker.swap_remove(worker_id)
  }
}
