// Words each refusal for the client.
import error { Error }
import ../session { Refusal }
import ../stand_ins { Objection }
import ../trays { max_envelopes, Miscount }

pub fn of_count(miscount: Miscount) -> Error {
  match miscount {
    :too_few_waiting(step, waiting) =>
      error.conflict("only {waiting} envelopes are waiting for {step}", code: "too_few_waiting")
    :does_not_add_up(counted, received) => error.conflict(
      "the trays hold {counted} envelopes, but {received} were received",
      code: "does_not_add_up",
    )
    :too_many_envelopes => over_quota(max_envelopes, "envelopes")
  }
}

pub fn of_session(refusal: Refusal) -> Error {
  error.conflict("{reason(refusal)}", code: "{refusal}")
}

table reason(refusal: Refusal) -> Literal {
  :no_election    => "the election hasn't been set up"
  :short_notice   => "a session would start before the observers' notice period ends"
  :after_counting => "a session would end after counting starts"
  :room_taken     => "another session has the room"
  :no_work        => "the session would have no envelopes to process"
  :no_pair        => "no two workers of different affiliations are free for the whole session"
  :too_early      => "the session can't start before its announced time"
  :not_planned    => "the session has started, ended or been canceled"
  :not_seated     => "you have no seat at the session"
  :not_running    => "the session isn't running"
  :session_over   => "the session has ended or been canceled"
  :no_place       => "a session would have more observers than places"
}

pub fn of_replacement(objection: Objection) -> Error {
  error.conflict("{grounds(objection)}", code: "{objection}")
}

table grounds(objection: Objection) -> Literal {
  :not_running      => "the session isn't running"
  :not_seated       => "the worker has no seat at the session"
  :not_a_worker     => "the stand-in isn't an approved worker"
  :already_seated   => "the stand-in already has a seat at the session"
  :same_affiliation => "the stand-in has the same affiliation as the partner at that table"
  :outside_hours    => "the stand-in hasn't offered the whole of the session's hours"
  :declined         => "the stand-in has declined the session"
  :over_limit       => "the whole shift would take the stand-in over their limit on hours"
}

pub fn over_quota(limit: Int, things: Literal) -> Error {
  error.conflict("there can be at most {limit} {things}", code: "over_quota")
}
