import ./samples { march, office, on_march }
import ./state { Delivery }

// Books 09:00 to 12:00 on that day, under the day as its id.
fn book_morning(edit state: State, day: Int, step: Step) {
  _ = book(edit state, "{day}", step, on_march(day, 9, 12), march(1, 9))
}

// The envelopes and the tables of each session to come.
fn sizes(state: State) -> Text {
  upcoming(state).map(((_, session)) => "{session.envelopes}/{session.tables.size}").join(" ")
}

test "a session is booked only where there's a free room, a pair and work" {
  var state = office(received: 400)
  book_morning(edit state, 4, :checking)
  expect book_morning(edit state, 4, :opening) fails :room_taken
  expect book_morning(edit state, 3, :opening) fails :no_work
  expect book_morning(edit state, 5, :checking) fails :no_work

  for id in ["b1", "b2"] { state.remove_person(id) }
  expect book_morning(edit state, 6, :opening) fails :no_pair
}

test "a change upstream resizes every session after it" {
  var state = office(received: 0)
  state.deliveries.put("post", Delivery { due_at: march(2, 8), expected: 700 })
  for at, step in Step.all { book_morning(edit state, 3 + at, step) }
  expect sizes(state) == "600/2 600/1 600/1"

  for (expected, revised) in [(0, "0/0 0/0 0/0"), (301, "301/2 301/1 301/1")] {
    state.deliveries.put("post", Delivery { due_at: march(2, 8), expected })
    revise(edit state, march(2, 12))
    expect sizes(state) == revised
  }

  state.remove_person("b1")
  revise(edit state, march(2, 12))
  expect sizes(state) == "300/1 300/1 300/1"
}

test "later sessions stop counting on one that was missed" {
  var state = office(received: 400)
  book_morning(edit state, 3, :checking)
  book_morning(edit state, 4, :opening)
  revise(edit state, march(3, 12))
  expect state.sessions.get("3")?.status == :missed and sizes(state) == "0/0"
}
