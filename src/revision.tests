import server/saved_state
import ./audit
import ./booking
import ./samples { book_in, march, morning, office, on_march }
import ./session { Outcome }
import ./spans { Hours }
import ./starting
import ./state { Delivery }
import ./steps { Step }

// The envelopes and the tables of each session to come.
fn sizes(state: State) -> Text {
  schedule.upcoming(state)
    .map(((_, session)) => "{session.envelopes}/{session.tables.size}")
    .join(" ")
}

test "a change upstream resizes every session after it" {
  var state = office(received: 0)
  state.deliveries.put("post", Delivery { due_at: march(2, 8), expected: 700 })
  for at, step in Step.all { book_in(edit state, "{at}", step, morning(3 + at)) }
  expect sizes(state) == "600/2 600/1 600/1"

  for (expected, revised) in [(0, "0/0 0/0 0/0"), (301, "301/2 301/1 301/1")] {
    state.deliveries.put("post", Delivery { due_at: march(2, 8), expected })
    revise(edit state, march(2, 12))
    expect sizes(state) == revised
  }

  state.remove_person("b1")
  revise(edit state, march(2, 12))
  expect sizes(state) == "300/1 300/1 300/1"
}

test "later sessions stop counting on one that was missed" {
  var state = office(received: 400)
  book_in(edit state, "3", :checking, morning(3))
  book_in(edit state, "4", :opening, morning(4))
  revise(edit state, march(3, 12))
  expect state.sessions.get("3")?.status == :missed and sizes(state) == "0/0"
}

type Few = Int where 0 <= it <= 4
type Batch = Int where 0 <= it <= 700

type Event =
  | booking(step: Step, days_later: Few)
  | post_expected(days_later: Few, envelopes: Batch)
  | post_counted(Batch)
  | worker_leaves(worker: Few, days_later: Few)
  | limit_set(worker: Few, hours: Few)
  | declines_next(worker: Few)
  | more_set_aside(Step, Batch)
  | session_ends(passed: Batch, set_aside: Few)
  | next_day(starts_session: Bool)

// Applies an event at 09:00 on a day, or fails if a route would refuse it.
fn apply(edit state: State, event: Event, id: Str, day: Int) {
  match event {
    :booking(step, days_later) =>
      _ = booking.book(edit state, id, step, on_march(day + days_later, 9, 12), march(day, 9))
    :post_expected(days_later, expected) =>
      state.deliveries.put("post", Delivery { due_at: march(day + days_later, 8), expected })
    :post_counted(envelopes) => {
      state.deliveries.remove("post")
      state.ledger.receive(envelopes, earlier: 0)
    }
    :worker_leaves(worker, days_later) => if ["r1", "r2", "b1", "b2"].get(worker) is some(leaver) {
      state.hours.put(leaver, Hours([on_march(day, 0, 10 + 24 * days_later)]))
    }
    :limit_set(worker, hours) => if ["r1", "r2", "b1", "b2"].get(worker) is some(limited) {
      state.limits.put(limited, hours + 1)
    }
    :declines_next(worker) => if ["r1", "r2", "b1", "b2"].get(worker) is some(leaver)
        and schedule.upcoming(state).first_where(it => it.1.status is :planned) is some((next, _)) {
      state.set_answer(next, leaver, :declined)
    }
    :more_set_aside(step, share) => if edit state.election is some(election) {
      election.speeds.at(step).set_aside_per_thousand = share
    }
    :session_ends(passed, set_aside) => if schedule.upcoming(state).first()
        is some((first, session)) {
      _ = state.sessions.update(first, ended => ended.finish(Outcome { passed, set_aside }))
      state.ledger.process(session.step, passed, set_aside)
    }
    :next_day(starts_session) => if starts_session
        and schedule.upcoming(state).first() is some((first, session)) {
      state.sessions.put(first, starting.started(state, first, session, march(day, 9)))
    }
  }
}

test "no run of events leaves a schedule that fails the audit" (events: List<Event>) {
  var state = office(received: 900), day = 1
  for at, step in Step.all { book_in(edit state, "{at}", step, morning(2 + at)) }
  for at, event in events {
    if event is :next_day(_) { day += 1 }
    revise(edit state, march(day, 9))
    var after = copy state, tx = saved_state.fake_tx("meg", march(day, 9))
    apply(edit after, event, "event {at}", day) catch _ { continue }
    revise(edit after, tx.now)
    audit.guard_schedule(state, after, edit tx)
    expect tx.broken_rule is none
    state = after
  }
}
