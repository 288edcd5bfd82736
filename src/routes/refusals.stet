// Words each refusal for the client.
import error { Error }
import ../trays { max_envelopes, Miscount }

pub fn of_count(miscount: Miscount) -> Error {
  match miscount {
    :too_few_waiting(step, waiting) =>
      error.conflict("only {waiting} envelopes are waiting for {step}", code: "too_few_waiting")
    :does_not_add_up(counted, received) => error.conflict(
      "the trays hold {counted} envelopes, but {received} were received",
      code: "does_not_add_up",
    )
    :too_many_envelopes => over_quota(max_envelopes, "envelopes")
  }
}

pub fn over_quota(limit: Int, things: Literal) -> Error {
  error.conflict("there can be at most {limit} {things}", code: "over_quota")
}
