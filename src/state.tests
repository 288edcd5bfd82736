import ./booking
import ./election { Affiliation, Affiliations }
import ./samples { book_in, march, morning, office, on_march, squeeze_in }

// Returns the rule that an edit breaks, once the schedule has been revised as it is in any change.
fn broken_by(who: Str, role: Int, before: State, make_edit: fn(edit State)) -> Text? {
  var after = copy before, tx = saved_state.fake_tx(who, march(1, 9), role)
  make_edit(edit after)
  saved_state.run_rules(before, after, edit tx)
  tx.broken_rule.map(rule => "{rule.text()}")
}

fn broken_by_worker(make_edit: fn(edit State)) -> Text? {
  broken_by("r1", 0, office(received: 0), make_edit)
}

fn broken_by_manager(make_edit: fn(edit State)) -> Text? {
  broken_by("meg", manager_role, office(received: 400), make_edit)
}

test "a delivery's count and the ledger can't change without each other" {
  rule = "the deliveries' counts add up to the envelopes received"
  counted = Delivery { due_at: march(1, 8), expected: 5, received: 5 }
  expect broken_by_manager(state => state.deliveries.put("d", counted)) == rule
  expect broken_by_manager(state => state.ledger = Ledger()) == rule
}

test "a worker can change their own hours, but not another's, the election or the counts" {
  expect broken_by_worker(state => state.hours.remove("r1")) is none
  expect broken_by_worker(state => state.hours.remove("b1"))
    == "only a worker changes their own hours"

  rule = "only the manager changes the election or the counts"
  expect broken_by_worker(state => state.election = none) == rule
  expect broken_by_worker(state => state.ledger = office(received: 1).ledger) == rule
}

test "only a worker can change their own limit, which goes when they're removed" {
  rule = "only a worker changes their own limit"
  expect broken_by_worker(state => state.limits.put("r1", 3)) is none
  expect broken_by_worker(state => state.limits.put("b1", 3)) == rule

  var limited = office(received: 0)
  limited.limits.put("r1", 3)
  expect broken_by("meg", manager_role, limited, state => state.limits.remove("r1")) == rule
  expect broken_by("meg", manager_role, limited, state => state.remove_person("r1")) is none
}

test "only a worker can answer for themselves, and their answers go when they're removed" {
  rule = "only a worker answers for themselves"
  var before = office(received: 400)
  book_in(edit before, "s", :checking, morning(3))
  expect broken_by("r1", 0, before, state => state.set_answer("s", "r1", :declined)) is none
  expect broken_by("r1", 0, before, state => state.set_answer("s", "b1", :declined)) == rule

  expect broken_by("r1", 0, before, state => state.set_answer("s", "b1", :confirmed)) == rule

  before.set_answer("s", "r1", :declined)
  expect broken_by("meg", manager_role, before, state => state.answers.remove("s")) == rule
  expect broken_by("meg", manager_role, before, state => state.remove_person("r1")) is none
  before.remove_person("r1")
  expect before.answer("s", "r1") is none
}

test "a removed observer's name is kept only if a session that's over has them" {
  (is_over, kept) = each<(Bool, Str?)>((true, "olga"), (false, none))
  var state = office(received: 400)
  state.people.insert("o", Person { name: "olga", role: :observer, is_approved: true })
  var session = booking.book(edit state, "s", :checking, morning(3), march(1, 9))
  session.reserve("o", places: 2)
  if is_over { session.cancel() } else { session.start(march(3, 9)) }
  state.sessions.put("s", session)
  state.remove_person("o")
  expect state.observer_name("o") == kept
  expect state.sessions.get("s")?.observers.has("o") == is_over
}

test "every change is audited" {
  expect broken_by_manager(state => squeeze_in(edit state, "s", :checking, morning(3), march(1, 9)))
    is none
  expect broken_by_manager(
    state => squeeze_in(edit state, "s", :checking, on_march(2, 8, 12), march(1, 8))
  ) == "no session starts before its notice period ends"
  expect broken_by_manager(state => {
    for id in ["s", "t"] {
      squeeze_in(edit state, id, :checking, morning(3), march(1, 9))
    }
  }) == "the room isn't overbooked"
}

expect broken_by_manager(state => state.election = none) == "the election stays set up"

fn State.add_worker(edit self, affiliation: Affiliation, is_approved: Bool) {
  @people.insert("new", Person { name: "new", role: :worker(affiliation), is_approved })
}

test "nobody can change a declared affiliation, and only the manager can approve one" {
  rule = "a role never changes, and only the manager approves it"
  expect broken_by_worker(state => state.add_worker("Red", is_approved: false)) is none
  expect broken_by_worker(state => state.add_worker("Red", is_approved: true)) == rule
  expect broken_by_manager(state => state.add_worker("Red", is_approved: true)) is none
  expect broken_by_manager(state => {
    _ = state.people.update("r1", person => person.role = :worker("Blue"))
  }) == rule
}

test "two spellings of one affiliation can't both have approved workers" {
  rule = "an approved worker's affiliation is listed"
  expect broken_by_manager(state => state.add_worker("red", is_approved: true)) == rule

  (affiliations, broken) =
    each<(Affiliations, Str?)>((["Red", "Blue", "green"], none), (["red", "Blue", "Green"], rule))
  expect broken_by_manager(state => {
    state.election = Election { ..samples.election(), affiliations }
  }) == broken
}

test "look-alike affiliations can't be saved, but those that were don't stop other changes" {
  alike = Election { ..samples.election(), affiliations: ["Red", "Blue", "R e d"] }
  rule = "new settings list no look-alike affiliations"
  expect broken_by_manager(state => state.election = alike) == rule

  saved = State { ..office(received: 0), election: alike }
  expect broken_by("r1", 0, saved, state => state.hours.remove("r1")) is none
  expect broken_by("meg", manager_role, saved, state => {
    state.election = Election { ..alike, tables: 1 }
  }) == rule
}
