import server/scenarios
import ../samples { march }
import ../scenes { expect_delivery, refusal, with_election }

with scenarios

test "expected deliveries are listed by time, and can be changed or removed" {
  with_election(manager => {
    ids = [4, 3, 2].map(day => expect_delivery(manager, march(day, 8), 100))
    changed = `{"due_at":"2027-03-01T08:00:00-05:00","expected":70}`
    expect manager.put("/deliveries/{ids[1]}", changed).status() == 200
    expect manager.delete("/deliveries/{ids[2]}").status() == 204

    listed = manager.get("/deliveries")
    expect listed.int_at("deliveries.size") == 2
    expect listed.text_at("deliveries.0.due_at") == "{march(1, 13)}"
    expect listed.int_at("deliveries.0.expected") == 70
    expect manager.get("/trays").int_at("received") == 0
  })
}

test "a second count of a delivery replaces the first" {
  with_election(manager => {
    id = expect_delivery(manager, march(1, 8), 100)
    expect manager.put("/deliveries/{id}/count", `{"received":120}`).status() == 200
    expect manager.put("/deliveries/{id}/count", `{"received":102}`).status() == 200
    expect manager.put("/deliveries/{id}/count", `{"received":-1}`).status() == 400
    expect refusal(manager.delete("/deliveries/{id}")) == "409 already_counted"

    ledger = manager.get("/trays")
    expect ledger.int_at("received") == 102 and ledger.int_at("trays.waiting.checking") == 102
  })
}
