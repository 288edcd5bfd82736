import tasks
import server/scenarios
import ../requests {
  book_session, count_with_trays, expect_delivery, finish_session, hire, receive, refusal,
  set_election, sizes, start_session,
}
import ../samples { march, morning, on_march, piles }
import ../scenes { set_clock, with_election, with_office }

with scenarios

test "expected deliveries are listed by time, and can be changed or removed" {
  with_election(manager => {
    ids = [4, 3, 2].map(day => expect_delivery(manager, march(day, 8), 100))
    changed = `{"due_at":"2027-03-01T08:00:00-05:00","expected":70}`
    expect manager.put("/deliveries/{ids[1]}", changed).status() == 200
    expect manager.delete("/deliveries/{ids[2]}").status() == 204

    listed = manager.get("/deliveries")
    expect listed.int_at("deliveries.size") == 2
    expect listed.text_at("deliveries.0.due_at") == "{march(1, 13)}"
    expect listed.int_at("deliveries.0.expected") == 70
    expect manager.get("/trays").int_at("received") == 0
  })
}

test "a second count of a delivery replaces the first" {
  with_election(manager => {
    id = expect_delivery(manager, march(1, 8), 100)
    expect manager.put("/deliveries/{id}/count", `{"received":120}`).status() == 200
    expect manager.put("/deliveries/{id}/count", `{"received":102}`).status() == 200
    expect manager.put("/deliveries/{id}/count", `{"received":-1}`).status() == 400
    expect refusal(manager.delete("/deliveries/{id}")) == "409 already_counted"

    ledger = manager.get("/trays")
    expect ledger.int_at("received") == 102 and ledger.int_at("trays.waiting.checking") == 102
  })
}

test "a count and the trays are corrected together, or not at all" {
  with_election(manager => {
    var settings = samples.election()
    settings.speeds.opening.per_table_hour = 300
    set_election(manager, settings)
    _ = (hire(manager, "ann", "Red"), hire(manager, "bob", "Blue"))
    first = receive(manager, 300)
    checking = book_session(manager, :checking, morning(3))
    opening = book_session(manager, :opening, on_march(3, 13, 14))
    set_clock(march(3, 9))
    expect start_session(manager, checking).status() == 200
    expect finish_session(manager, checking, 295, 5).status() == 200
    expect sizes() == "finished 300/1, planned 295/1"

    alone = manager.put("/deliveries/{first}/count", `{"received":298}`)
    expect refusal(alone) == "409 too_few_waiting"
    wrong = count_with_trays(manager, first, 298, piles(0, 294, 0, set_aside: 5))
    expect refusal(wrong) == "409 does_not_add_up"
    expect wrong.text_at("message") == "the trays hold 299 envelopes, but 298 were received"
    expect manager.get("/deliveries").int_at("deliveries.0.received") == 300
    expect manager.get("/trays").json_at("trays") == json.encode(piles(0, 295, 0, set_aside: 5))

    found = piles(0, 293, 0, set_aside: 5)
    corrected = count_with_trays(manager, first, 298, found)
    expect corrected.status() == 200 and corrected.int_at("received") == 298
    expect corrected.body == manager.get("/deliveries").json_at("deliveries.0")
    expect manager.get("/trays").int_at("received") == 298
    expect manager.get("/trays").json_at("trays") == json.encode(found)
    expect sizes() == "finished 300/1, planned 293/1"

    (second, with_second) = (expect_delivery(manager, march(3, 12), 50), piles(50, 292, 0, 6))
    expect count_with_trays(manager, second, 50, with_second).status() == 200
    expect manager.get("/trays").int_at("received") == 348
    expect sizes() == "finished 300/1, planned 292/1"

    set_clock(march(3, 13))
    expect start_session(manager, opening).status() == 200
    expect refusal(count_with_trays(manager, second, 50, with_second)) == "409 session_running"
  })
}

test "a count's trays have to be whole" {
  with_election(manager => {
    path = "/deliveries/{receive(manager, 10)}/count"
    expect manager.put(path, `{"received":0,"trays":{"set_aside":0,"finished":0}}`).status() == 400
    expect manager.put(path, json.object().put("trays", piles(10, 0, 0)).finish()).status() == 400
    expect count_with_trays(manager, "nothing", 0, piles(10, 0, 0)).status() == 404
  })
}

test "a count with trays that races a start either comes first or is refused" {
  with_office(manager => {
    delivery = receive(manager, 400)
    session = book_session(manager, :checking, morning(3))
    set_clock(march(3, 9))
    statuses = simulate(only: [], () => tasks.map_index(2, i => if i == 0 {
      start_session(manager, session).status()
    } else {
      count_with_trays(manager, delivery, 398, piles(298, 100, 0)).status()
    }))

    seen = "{statuses} {sizes()} of {manager.get("/trays").int_at("received")}"
    expect seen is "[200, 200] running 298/1 of 398" | "[200, 409] running 400/2 of 400"
  })
}
