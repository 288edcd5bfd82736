import json
import tasks
import server/scenarios { anonymous }
import ../samples
import ../scenes { accredit, book_morning, id_of, log_in, receive, refusal, sign_up, with_staff }

with scenarios

test "an observer holds one place, until they release it or are removed" {
  with_staff(manager => {
    _ = receive(manager, 100)
    session = "/sessions/{book_morning(manager, 3, :checking)}"
    place = "{session}/place"
    (olga, otto) = (accredit(manager, "olga"), accredit(manager, "otto"))
    for _ in 0..2 { expect olga.put(place, "").int_at("free_places") == 1 }
    expect otto.get("/me/places").int_at("sessions.size") == 0
    expect otto.put(place, "").int_at("free_places") == 0
    expect manager.get(session).text_at("observers.1.name") == "otto"

    smaller = json.encode(samples.election()).replace(`"observer_places":2`, `"observer_places":1`)
    expect refusal(manager.put("/election", smaller)) == "409 no_place"

    expect olga.delete(place).status() == 204
    expect manager.delete("/people/{id_of(otto)}").status() == 204
    expect anonymous().get("/sessions").int_at("sessions.0.free_places") == 2
  })
}

test "places are for approved observers, who can see when a session is canceled" {
  with_staff(manager => {
    _ = receive(manager, 100)
    session = "/sessions/{book_morning(manager, 3, :checking)}"
    place = "{session}/place"
    expect refusal(log_in("rita").put(place, "")) == "403 wrong_role"
    expect refusal(sign_up("otto").put(place, "")) == "403 not_approved"

    olga = accredit(manager, "olga")
    expect olga.put(place, "").status() == 200
    expect manager.post("{session}/cancel", "").status() == 200
    expect olga.get("/me/places").text_at("sessions.0.status") == "canceled"
    expect refusal(olga.put(place, "")) == "409 session_over"
  })
}

test "of three observers who ask for two places at once, one is refused" {
  with_staff(manager => {
    _ = receive(manager, 100)
    place = "/sessions/{book_morning(manager, 3, :checking)}/place"
    observers = ["olga", "otto", "owen"].map(name => accredit(manager, name))
    statuses =
      simulate(only: [], () => tasks.map_index(3, i => observers[i].put(place, "").status()))
    expect statuses.sorted() == [200, 200, 409]
  })
}
