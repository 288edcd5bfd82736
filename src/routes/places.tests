import json
import tasks
import server/scenarios { anonymous, kill, start, wait }
import ../requests {
  accredit, book_session, cancel_session, finish_session, id_of, log_in, refusal, sign_up,
  start_session,
}
import ../samples { march, morning, one_table }
import ../scenes { set_clock, with_office }

with scenarios

test "an observer holds one place, until they release it or are removed" {
  with_office(envelopes: 100, manager => {
    session = "/sessions/{book_session(manager, :checking, morning(3))}"
    place = "{session}/place"
    (olga, otto) = (accredit(manager, "olga"), accredit(manager, "otto"))
    for _ in 0..2 { expect olga.put(place, "").int_at("free_places") == 1 }
    expect otto.get("/me/places").int_at("sessions.size") == 0
    expect otto.put(place, "").int_at("free_places") == 0
    expect manager.get(session).text_at("observers.1.name") == "otto"

    smaller = json.encode(samples.election()).replace(`"observer_places":2`, `"observer_places":1`)
    expect refusal(manager.put("/election", smaller)) == "409 no_place"

    expect olga.delete(place).status() == 204
    expect manager.delete("/people/{id_of(otto)}").status() == 204
    expect anonymous().get("/sessions").int_at("sessions.0.free_places") == 2
  })
}

test "places are for approved observers, who can see when a session is canceled" {
  with_office(envelopes: 100, manager => {
    session = "/sessions/{book_session(manager, :checking, morning(3))}"
    place = "{session}/place"
    expect refusal(log_in("ann").put(place, "")) == "403 wrong_role"
    expect refusal(sign_up("otto").put(place, "")) == "403 not_approved"

    olga = accredit(manager, "olga")
    expect olga.put(place, "").status() == 200
    expect manager.post("{session}/cancel", "").status() == 200
    expect olga.get("/me/places").text_at("sessions.0.status") == "canceled"
    expect refusal(olga.put(place, "")) == "409 session_over"
  })
}

test "a removed observer stays on the record of sessions that are over, and leaves the others" {
  with_office(one_table(), workers: 2, envelopes: 1_200, manager => {
    ids = [3, 4, 5, 6].map(day => book_session(manager, :checking, morning(day)))
    olga = accredit(manager, "olga")
    olga_id = id_of(olga)
    for id in ids { expect olga.put("/sessions/{id}/place", "").status() == 200 }
    set_clock(march(3, 9))
    expect start_session(manager, ids[0]).status() == 200
    expect finish_session(manager, ids[0], 300, 0).status() == 200
    cancel_session(manager, ids[1])
    set_clock(march(5, 18))
    wait(3s)
    over = ids[..3].map(id => manager.get("/sessions/{id}"))
    expect over.map(it => it.text_at("status")) == ["finished", "canceled", "missed"]
    expect over.all(it => it.json_at("observers") == `[{"id":"` + olga_id + `","name":"olga"}]`)

    expect manager.delete("/people/{olga_id}").status() == 204
    for _ in 0..2 {
      for at, was in over { expect manager.get("/sessions/{ids[at]}").body == was.body }
      planned = manager.get("/sessions/{ids[3]}")
      expect planned.json_at("observers") == "[]" and planned.int_at("free_places") == 2
      notices = anonymous().get("/sessions")
      expect not notices.contains("olga") and not notices.contains(olga_id)
      kill()
      start([])
    }
  })
}

test "a finished session names those who held a place at its end, under the ids that they had" {
  with_office(one_table(), workers: 2, envelopes: 300, manager => {
    id = book_session(manager, :checking, morning(3))
    (session, place) = ("/sessions/{id}", "/sessions/{id}/place")
    (olga, omar) = (accredit(manager, "olga"), accredit(manager, "omar"))
    for observer in [olga, omar] { expect observer.put(place, "").status() == 200 }
    set_clock(march(3, 9))
    expect start_session(manager, id).status() == 200
    expect omar.delete(place).status() == 204

    earlier_id = id_of(olga)
    only_olga = `[{"id":"` + earlier_id + `","name":"olga"}]`
    expect finish_session(manager, id, 300, 0).json_at("observers") == only_olga
    expect refusal(olga.delete(place)) == "409 session_over"

    expect manager.delete("/people/{earlier_id}").status() == 204
    rejoined = accredit(manager, "olga")
    expect id_of(rejoined) != earlier_id and rejoined.get("/me/places").json_at("sessions") == "[]"
    expect manager.get(session).json_at("observers") == only_olga
  })
}

test "a removal that beats the job to a missed session leaves its observer there" {
  with_office(one_table(), workers: 2, envelopes: 300, manager => {
    session = "/sessions/{book_session(manager, :checking, morning(3))}"
    olga = accredit(manager, "olga")
    person = "/people/{id_of(olga)}"
    expect olga.put("{session}/place", "").status() == 200
    observers = manager.get(session).json_at("observers")
    set_clock(march(3, 12))
    expect manager.delete(person).status() == 204
    expect manager.get(session).json_at("observers") == observers
  })
}

test "of three observers who ask for two places at once, one is refused" {
  with_office(envelopes: 100, manager => {
    place = "/sessions/{book_session(manager, :checking, morning(3))}/place"
    observers = ["olga", "otto", "owen"].map(name => accredit(manager, name))
    statuses =
      simulate(only: [], () => tasks.map_index(3, i => observers[i].put(place, "").status()))
    expect statuses.sorted() == [200, 200, 409]
  })
}
