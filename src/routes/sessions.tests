import tasks
import server/scenarios { anonymous, becomes_true, move_clock }
import ../requests {
  book_session, cancel_session, hire, offer_hours, receive, refusal, request_session, sizes,
}
import ../samples { morning, on_march }
import ../scenes { with_election, with_office }

with scenarios

test "a booked session is public, but its workers' names aren't" {
  with_election(manager => {
    for name in ["rita", "rob"] { _ = hire(manager, name, "Red") }
    for name in ["bea", "ben"] { _ = hire(manager, name, "Blue") }
    _ = receive(manager, 400)
    id = book_session(manager, :checking, morning(3))
    _ = book_session(manager, :opening, morning(4))
    expect sizes() == "planned 400/2, planned 400/1"
    expect not anonymous().get("/sessions").contains("rita")

    detail = manager.get("/sessions/{id}")
    expect detail.text_at("pairs.0.0.name") == "rita" and detail.text_at("pairs.0.1.name") == "bea"
  })
}

test "a booking is refused with its reason" {
  with_office(envelopes: 400, manager => {
    _ = book_session(manager, :checking, morning(3))
    expect refusal(request_session(manager, :checking, on_march(2, 9, 12))) == "409 short_notice"
    expect refusal(request_session(manager, :opening, on_march(10, 7, 9))) == "409 after_counting"
    expect refusal(request_session(manager, :opening, on_march(3, 11, 13))) == "409 room_taken"
    expect refusal(request_session(manager, :opening, on_march(3, 6, 9))) == "409 no_work"
    expect sizes() == "planned 400/2"
  })
}

test "a worker who withdraws is replaced, if a mixed pair can be made" {
  with_election(manager => {
    (ann, bo, cy) =
      (hire(manager, "ann", "Red"), hire(manager, "bo", "Blue"), hire(manager, "cy", "Green"))
    _ = hire(manager, "di", "Red")
    _ = receive(manager, 100)
    _ = book_session(manager, :checking, morning(3))
    expect ann.get("/me/shifts").text_at("shifts.0.partner") == "bo"

    expect offer_hours(bo, [on_march(3, 9, 11)]).status() == 200
    expect ann.get("/me/shifts").text_at("shifts.0.partner") == "cy"
    expect bo.get("/me/shifts").int_at("shifts.size") == 0

    expect offer_hours(cy, []).status() == 200
    expect sizes() == "planned 0/0"
  })
}

test "a session that's canceled or missed takes its work from those after it" {
  with_office(envelopes: 400, manager => {
    first = book_session(manager, :checking, morning(3))
    _ = book_session(manager, :opening, morning(5))
    cancel_session(manager, first)
    expect sizes() == "canceled 0/0, planned 0/0"

    _ = book_session(manager, :checking, morning(4))
    expect sizes() == "canceled 0/0, planned 400/2, planned 400/1"
    move_clock(76h)
    expect becomes_true(5s, () => sizes() == "canceled 0/0, missed 0/0, planned 0/0")
  })
}

test "of two bookings of the room at once, one succeeds" {
  with_office(envelopes: 4_000, manager => {
    statuses = simulate(only: [], () => tasks.map_index(2, i => {
      request_session(manager, :checking, on_march(3, 9 + i, 12)).status()
    }))

    expect statuses.sorted() == [201, 409]
  })
}

test "new settings resize a session, but can't put it inside its notice period or after the count" {
  with_office(envelopes: 400, manager => {
    _ = book_session(manager, :checking, morning(3))
    settings = json.encode(samples.election())
    longer_notice = settings.replace(`"notice_hours":24`, `"notice_hours":48`)
    expect refusal(manager.put("/election", longer_notice)) == "409 short_notice"
    expect refusal(manager.put("/election", settings.replace("03-10", "03-03")))
      == "409 after_counting"
    expect manager.put("/election", settings.replace(`"tables":3`, `"tables":1`)).status() == 200
    expect sizes() == "planned 300/1"
  })
}
