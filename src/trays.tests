import ./samples { piles }

test "envelopes move from tray to tray" {
  var ledger = Ledger()
  ledger.receive(100, earlier: 0)
  ledger.process(:checking, 80, 5)
  ledger.process(:opening, 60, 1)
  ledger.process(:flattening, 50, 0)
  expect ledger.trays == piles(15, 19, 10, set_aside: 6, finished: 50)
  expect ledger.process(:flattening, 10, 1) fails :too_few_waiting(:flattening, 10)
}

test "a correction can't take back envelopes that have been checked" {
  var ledger = Ledger()
  ledger.receive(100, earlier: 0)
  ledger.process(:checking, 80, 0)
  expect ledger.receive(79, earlier: 100) fails :too_few_waiting(:checking, 20)
  ledger.receive(80, earlier: 100)
  expect ledger.received == 80 and ledger.trays == piles(0, 80, 0)
  expect ledger.receive(max_envelopes, earlier: 0) fails :too_many_envelopes
}

test "a recount has to account for every envelope" {
  var ledger = Ledger()
  ledger.receive(10, earlier: 0)
  expect ledger.recount(piles(5, 4, 0)) fails :does_not_add_up(9, 10)
  ledger.recount(piles(5, 4, 0, set_aside: 1))
  expect ledger.trays.set_aside == 1
}

test "a count that comes with a recount has to agree with it, and keep to the quota" {
  var ledger = Ledger()
  ledger.receive(100, earlier: 0)
  ledger.process(:checking, 100, 0)
  expect ledger.receive_with_recount(98, 100, piles(0, 100, 0)) fails :does_not_add_up(100, 98)
  ledger.receive_with_recount(98, 100, piles(0, 97, 0, set_aside: 1))
  expect ledger.received == 98 and ledger.trays == piles(0, 97, 0, set_aside: 1)

  expect ledger.receive_with_recount(
    max_envelopes,
    0,
    piles(max_envelopes, 98, 0),
  ) fails :too_many_envelopes
  ledger.receive_with_recount(max_envelopes, 98, piles(0, 0, 0, finished: max_envelopes))
}
