import ./samples { march, on_march }

fn announced(span: Span, now: Moment) -> Session {
  Session.announce(:checking, span, samples.election(), now)
}

test "a session needs its whole notice period, and has to end by the count" {
  expect announced(on_march(2, 9, 12), march(1, 9)).notice_ends_at == march(2, 9)
  expect announced(on_march(2, 9, 12), march(1, 9) + 1us) fails :short_notice
  expect announced(on_march(10, 6, 8), march(1, 9)).status == :planned
  expect announced(on_march(10, 6, 9), march(1, 9)) fails :after_counting
}

test "a session starts once, within its announced hours, and finishes once" {
  var session = announced(on_march(3, 9, 12), march(1, 9))
  outcome = Outcome { passed: 1, set_aside: 0 }
  expect session.finish(outcome) fails :not_running
  expect session.start(march(3, 9) - 1us) fails :too_early
  expect session.start(march(3, 12)) fails :not_planned

  session.start(march(3, 9))
  expect session.start(march(3, 10)) fails :not_planned
  expect session.cancel() fails :not_planned

  // One that overruns still has to be counted.
  session.lapse_if_over(march(4, 0))
  session.finish(outcome)
  expect session.finish(outcome) fails :not_running
}

test "a session that never starts is missed" {
  var session = announced(on_march(3, 9, 12), march(1, 9))
  session.lapse_if_over(march(3, 11))
  expect session.holds_room()
  session.lapse_if_over(march(3, 12))
  expect session.status == :missed and not session.holds_room()
}

test "a stand-in takes one seat, and the replacement is recorded" {
  parties = ["Red", "Blue", "Red", "Blue"]
  seated = List.filled_by(4, at => Worker { id: "{at}", name: "", affiliation: parties[at] })
  var session = announced(on_march(3, 9, 12), march(1, 9))
  session.resize(600, pairing.pair_up(seated, 2))
  session.start(march(3, 9))

  (seat, stand_in) = (each(0..4), Worker { id: "new", name: "gil", affiliation: "Green" })
  session.replace(seat / 2, "{seat}", stand_in, march(3, 10))
  expect session.tables.flat_map(pair => pair.workers())
    == seated[..seat] + [stand_in] + seated[seat + 1..]
  expect session.replacements == [
    Replacement { table_number: seat / 2 + 1, at: march(3, 10), worker: seated[seat], stand_in },
  ]
}
