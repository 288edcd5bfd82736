// Putting a stand-in at a running table.
import json
import server/scenarios { TestClient, anonymous, kill, start }
import ../cases { answer, book, monday, one_table, rota, seating, tuesday, with_office }
import ../election { Election }
import ../samples { march }
import ../scenes {
  accredit, finish_session, hire, id_of, log_in, refusal, request_replacement, set_clock, sizes,
  start_session,
}

with scenarios

// The ticket's office, before Monday's start. The scene is given that session's id.
fn with_monday_booked(scene: fn(TestClient, Text)) {
  with_office(Election { ..one_table(), tables: 2 }, workers: 4, envelopes: 5_000, manager => {
    for (name, party) in [("eve", "Red"), ("fay", "Blue")] { _ = hire(manager, name, party) }
    scene(manager, book(manager, monday(9, 12)))
  })
}

fn start_monday(manager: TestClient, id: Str) {
  set_clock(march(8, 9))
  expect start_session(manager, id).status() == 200
  expect seating(manager, [id]) == "ann+bob cat+dan"
}

fn with_monday_running(scene: fn(TestClient, Text)) {
  with_monday_booked((manager, id) => {
    start_monday(manager, id)
    scene(manager, id)
  })
}

// Returns "200", or else the refusal, which has to have changed nothing.
fn try_replacing(manager: TestClient, id: Str, worker: Str, stand_in: Str) -> Text {
  paths = ["/sessions/{id}", "/sessions", "/rota", "/trays"]
  earlier = paths.map(path => manager.get(path).body)
  reply = request_replacement(manager, id, id_of(log_in(worker)), id_of(log_in(stand_in)))
  if reply.status() == 200 {
    expect reply.body == manager.get("/sessions/{id}").body
    return "200"
  }

  expect paths.map(path => manager.get(path).body) == earlier
  refusal(reply)
}

// The session's replacements, as in "1 ann>eve, 2 dan>fay".
fn record(manager: TestClient, id: Str) -> Text {
  detail = manager.get("/sessions/{id}")
  entries = List.filled_by(detail.int_at("replacements.size"), i => {
    at = "replacements.{i}"
    names = ["worker", "stand_in"].map(role => detail.text_at("{at}.{role}.name"))
    "{detail.int_at("{at}.table_number")} {names.join(">")}"
  })

  entries.join(", ")
}

// Each shift's table, partner and confirmation, as in "1 bob false".
fn shifts(name: Str) -> Text {
  own = log_in(name).get("/me/shifts")
  each_shift = List.filled_by(own.int_at("shifts.size"), i => {
    ["table_number", "partner", "confirmed"]
      .map(field => own.text_at("shifts.{i}.{field}"))
      .join(" ")
  })

  each_shift.join(", ")
}

test "a stand-in takes the seat and the whole shift, and nothing else changes" {
  with_monday_running((manager, id) => {
    set_clock(march(8, 9) + 10m)
    paths = ["/sessions", "/trays", "/projection"]
    (earlier, started) = (paths.map(path => manager.get(path).body), manager.get("/sessions/{id}"))
    expect try_replacing(manager, id, "ann", "eve") == "200"
    expect seating(manager, [id]) == "eve+bob cat+dan" and sizes() == "running 600/2"
    expect record(manager, id) == "1 ann>eve"

    detail = manager.get("/sessions/{id}")
    expect detail.text_at("replacements.0.at").starts_with("2027-03-08T09:10:")
    expect detail.json_at("replacements.0.worker") == started.json_at("pairs.0.0")
    expect detail.json_at("replacements.0.stand_in") == detail.json_at("pairs.0.0")
    expect detail.text_at("pairs.0.0.id") == id_of(log_in("eve"))

    expect ["eve", "bob", "ann"].map(name => shifts(name)) == ["1 bob false", "1 eve false", ""]
    expect rota(manager, "minutes_worked") == ["0", "180", "180", "180", "180", "0"]
    expect paths.map(path => manager.get(path).body) == earlier
    expect anonymous().get("/sessions").body == earlier[0]
  })
}

test "replacements stay on record in order, and end when the session is finished" {
  with_monday_running((manager, id) => {
    for (worker, stand_in) in [("ann", "eve"), ("dan", "fay"), ("eve", "ann")] {
      expect try_replacing(manager, id, worker, stand_in) == "200"
    }

    entries = manager.get("/sessions/{id}").json_at("replacements")
    expect finish_session(manager, id, 600, 0).json_at("replacements") == entries
    kill()
    start([])
    expect seating(manager, [id]) == "ann+bob cat+fay"
    expect record(manager, id) == "1 ann>eve, 2 dan>fay, 1 eve>ann"
    expect manager.get("/sessions/{id}").json_at("replacements") == entries
    expect rota(manager, "minutes_worked") == ["180", "180", "180", "0", "0", "180"]
    expect try_replacing(manager, id, "ann", "eve") == "409 not_running"
  })
}

test "a replaced worker who had confirmed is stood down, until they stand in" {
  with_monday_booked((manager, id) => {
    for name in ["ann", "bob"] { expect answer(log_in(name), id, "confirmed").status() == 200 }
    start_monday(manager, id)
    expect try_replacing(manager, id, "ann", "eve") == "200"
    listed = json.encode([id])
    expect log_in("ann").get("/me/shifts").json_at("stood_down") == listed
    expect rota(manager, "stood_down") == [listed, "[]", "[]", "[]", "[]", "[]"]
    expect shifts("bob") == "1 eve true"

    expect try_replacing(manager, id, "eve", "ann") == "200"
    expect shifts("ann") == "1 bob false"
    expect log_in("ann").get("/me/shifts").json_at("stood_down") == "[]"
    expect rota(manager, "stood_down").all(list => list == "[]")
  })
}

test "a removed worker can be replaced, and stays on record, as does a removed stand-in" {
  with_monday_running((manager, id) => {
    (ann, eve) = (id_of(log_in("ann")), id_of(log_in("eve")))
    expect manager.delete("/people/{ann}").status() == 204
    expect seating(manager, [id]) == "ann+bob cat+dan"
    replaced = request_replacement(manager, id, ann, eve)
    expect replaced.json_at("replacements.0.worker")
      == json.object().put("id", ann).put("name", "ann").put("affiliation", "Red").finish()

    expect request_replacement(manager, id, eve, ann).status() == 404
    expect manager.delete("/people/{eve}").status() == 204
    expect manager.get("/sessions/{id}").body == replaced.body
  })
}

test "a replacement leaves a planned session as it was, and can't be made there" {
  with_monday_booked((manager, id) => {
    next = book(manager, tuesday(9, 12))
    expect seating(manager, [next]) == "eve+fay ann+bob"
    start_monday(manager, id)
    expect try_replacing(manager, id, "ann", "eve") == "200"
    expect seating(manager, [next]) == "eve+fay ann+bob" and record(manager, next) == ""
    expect rota(manager, "minutes_worked") == ["0", "180", "180", "180", "180", "0"]
    expect rota(manager, "minutes_booked") == ["180", "180", "0", "0", "180", "180"]
    expect try_replacing(manager, next, "bob", "dan") == "409 not_running"
    expect try_replacing(manager, next, "cat", "dan") == "409 not_running"
  })
}

test "a replacement needs the manager, a session, a seated worker and a stand-in" {
  with_monday_running((manager, id) => {
    (ann, eve, _) = (id_of(log_in("ann")), id_of(log_in("eve")), accredit(manager, "olga"))
    expect try_replacing(manager, id, "eve", "fay") == "409 not_seated"
    expect try_replacing(manager, id, "eve", "olga") == "409 not_seated"
    expect try_replacing(manager, id, "ann", "olga") == "409 not_a_worker"
    expect request_replacement(manager, "unknown", ann, eve).status() == 404
    for unknown in ["unknown", "", "x".repeat(50_000)] {
      expect request_replacement(manager, id, ann, unknown).status() == 404
      expect request_replacement(manager, id, eve, unknown).status() == 404
      expect refusal(request_replacement(manager, id, unknown, eve)) == "409 not_seated"
    }

    lacking = json.object().put("worker", ann).finish()
    expect manager.post("/sessions/{id}/replace", lacking).status() == 400
    for name in ["ann", "eve"] {
      expect request_replacement(log_in(name), id, ann, eve).status() == 403
    }

    expect seating(manager, [id]) == "ann+bob cat+dan" and record(manager, id) == ""
  })
}
