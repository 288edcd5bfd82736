import server/scenarios
import ../requests { book_session, count_delivery, expect_delivery, sizes }
import ../samples { march, morning, piles }
import ../scenes { with_office }

with scenarios

test "real counts revise the projection, and show which step needs another session" {
  with_office(manager => {
    delivery = expect_delivery(manager, march(1, 8), 500)
    for at, step in Step.all { _ = book_session(manager, step, morning(3 + at)) }
    expected = manager.get("/projection")
    expect expected.int_at("overdue") == 500 and expected.json_at("sessions_needed") == "[]"
    expect expected.json_at("sessions.1.waiting") == `{"checking":0,"opening":500,"flattening":0}`

    count_delivery(manager, delivery, 1_300)
    counted = manager.get("/projection")
    expect counted.int_at("still_expected") == 0 and counted.int_at("left_waiting.checking") == 700
    expect counted.int_at("sessions_needed.size") == 3

    expect manager.put("/trays", json.encode(piles(100, 1_200, 0))).status() == 200
    expect sizes() == "planned 100/1, planned 1200/2, planned 1200/2"
    expect manager.get("/projection").json_at("sessions_needed")
      == `[{"step":"opening","envelopes":100},{"step":"flattening","envelopes":100}]`
  })
}
