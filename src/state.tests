import ./samples { march, office }

// Whether the rules let the worker r1 make an edit.
fn is_allowed(make_edit: fn(edit State)) -> Bool {
  before = office(received: 0)
  var after = copy before, tx = saved_state.fake_tx("r1", march(1, 9))
  make_edit(edit after)
  saved_state.run_rules(before, after, edit tx)
  tx.broken_rule is none
}

test "a delivery's count can't skip the ledger" {
  counted = Delivery { due_at: march(1, 8), expected: 5, received: 5 }
  expect not is_allowed(state => state.deliveries.put("d", counted))
}

test "a worker can change their own hours, but not another's or the election" {
  expect is_allowed(state => state.hours.remove("r1"))
  expect not is_allowed(state => state.hours.remove("b1"))
  expect not is_allowed(state => state.election = none)
}
