// Starting and finishing sessions.
import json
import tasks
import server/scenarios
import ../requests {
  book_session, count_delivery, expect_delivery, finish_session, log_in, offer_hours, open_mornings,
  receive, refusal, request_session, sizes, start_session,
}
import ../samples { march, morning, on_march, piles }
import ../scenes { set_clock, with_office }

with scenarios

test "a session's count moves the envelopes and resizes the next session" {
  with_office(envelopes: 400, manager => {
    (first, second) =
      (book_session(manager, :checking, morning(3)), book_session(manager, :opening, morning(4)))
    expect refusal(start_session(manager, first)) == "409 too_early"
    expect refusal(finish_session(manager, first, 1, 0)) == "409 not_running"

    set_clock(march(3, 9))
    expect start_session(manager, first).status() == 200
    expect manager.get("/sessions/{first}").json_at("replacements") == "[]"
    set_clock(march(4, 9))
    expect refusal(start_session(manager, second)) == "409 room_taken"
    expect refusal(finish_session(manager, first, 400, 1)) == "409 too_few_waiting"
    expect sizes() == "running 400/2, planned 400/1"

    expect finish_session(manager, first, 250, 10).status() == 200
    expect sizes() == "finished 400/2, planned 250/1"
    expect manager.get("/trays").json_at("trays") == json.encode(piles(140, 250, 0, set_aside: 10))
  })
}

test "a session starts only on envelopes that have really come" {
  with_office(manager => {
    ids = [100, 400].map(expected => expect_delivery(manager, march(3, 8), expected))
    session = book_session(manager, :checking, morning(3))
    expect sizes() == "planned 500/2"

    set_clock(march(3, 9))
    expect refusal(start_session(manager, session)) == "409 no_work"
    count_delivery(manager, ids[0], 90)
    expect start_session(manager, session).status() == 200
    count_delivery(manager, ids[1], 400)
    expect sizes() == "running 90/1"
  })
}

test "a session that starts just as the one before is missed takes over its envelopes" {
  with_office(envelopes: 700, manager => {
    _ = book_session(manager, :checking, morning(3))
    second = book_session(manager, :checking, on_march(3, 12, 15))
    expect sizes() == "planned 600/2, planned 100/1"

    set_clock(march(3, 12))  // The job that notices missed sessions hasn't run yet.
    expect start_session(manager, second).status() == 200
    expect sizes() == "missed 0/0, running 600/2"
  })
}

test "a running session's envelopes can't be counted away" {
  with_office(manager => {
    delivery = receive(manager, 400)
    session = book_session(manager, :checking, morning(3))
    set_clock(march(3, 9))
    expect start_session(manager, session).status() == 200
    expect refusal(manager.put("/trays", json.encode(piles(300, 100, 0)))) == "409 session_running"
    lowered = manager.put("/deliveries/{delivery}/count", `{"received":399}`)
    expect refusal(lowered) == "409 session_running"
  })
}

test "a count that's sent twice at once moves the envelopes once" {
  with_office(envelopes: 400, manager => {
    session = book_session(manager, :checking, morning(3))
    set_clock(march(3, 9))
    expect start_session(manager, session).status() == 200
    statuses = simulate(only: [], () => tasks.map_index(2, _ => {
      finish_session(manager, session, 100, 0).status()
    }))

    expect statuses.sorted() == [200, 409]
    expect manager.get("/trays").json_at("trays") == json.encode(piles(300, 100, 0))
  })
}

test "if the clock is set back, nothing can be booked ahead of the running session" {
  with_office(envelopes: 400, manager => {
    session = book_session(manager, :checking, morning(5))
    open_mornings(manager, [3, 4, 6])
    set_clock(march(5, 9))
    expect start_session(manager, session).status() == 200

    set_clock(march(1, 12))
    expect refusal(request_session(manager, :checking, on_march(3, 9, 12))) == "409 room_taken"
    expect manager.post("/plan", "").text_at("sessions.0.starts_at") == "{march(6, 9)}"
    expect sizes() == "running 400/2, planned 400/1"
  })
}

test "a start that races a withdrawal and a corrected count has workers and envelopes" {
  with_office(manager => {
    delivery = receive(manager, 400)
    session = book_session(manager, :checking, morning(3))
    bob = log_in("bob")
    set_clock(march(3, 9))
    statuses = simulate(only: [], () => tasks.map_index(3, i => match i {
      0 => start_session(manager, session).status()
      1 => offer_hours(bob, []).status()
      else => manager.put("/deliveries/{delivery}/count", `{"received":350}`).status()
    }))

    // The start keeps whatever it found, and the count is refused only if it's then too low.
    has_bob = manager.get("/sessions/{session}").contains(`"name":"bob"`)
    waiting = manager.get("/trays").int_at("trays.waiting.checking")
    expect [
      ([200, 200, 409], "running 400/2", true, 400),
      ([200, 200, 200], "running 350/2", true, 350),
      ([200, 200, 200], "running 300/1", false, 350),
    ].any(((codes, size, is_seated, pile)) => {
      statuses == codes and sizes() == size and has_bob == is_seated and waiting == pile
    })
  })
}
