// Putting a stand-in at a running table.
import json
import tasks
import server/scenarios { TestClient, anonymous, kill, start }
import ../election { Election }
import ../requests {
  accredit, answer, book_session, finish_session, hire, id_of, log_in, offer_hours, refusal,
  request_replacement, rota, seating, set_election, set_limit, sign_up, sizes, start_session,
}
import ../samples { march, monday, one_table, tuesday }
import ../scenes { set_clock, with_office }
import ../spans { Span }

with scenarios

fn two_tables() -> Election { Election { ..one_table(), tables: 2 } }

// Ann, bob, cat and dan are booked at two tables on Monday morning, and eve and fay are spare. The
// scene is given that session's id.
fn with_monday_booked(scene: fn(TestClient, Text)) {
  with_office(two_tables(), workers: 4, envelopes: 5_000, manager => {
    for (name, party) in [("eve", "Red"), ("fay", "Blue")] { _ = hire(manager, name, party) }
    scene(manager, book_session(manager, :checking, monday(9, 12)))
  })
}

fn start_monday(manager: TestClient, id: Str) {
  set_clock(march(8, 9))
  expect start_session(manager, id).status() == 200
  expect seating(manager, [id]) == "ann+bob cat+dan"
}

fn with_monday_running(scene: fn(TestClient, Text)) {
  with_monday_booked((manager, id) => {
    start_monday(manager, id)
    scene(manager, id)
  })
}

// Returns "200", or else the refusal, which has to have changed nothing.
fn try_replacing(manager: TestClient, id: Str, worker: Str, stand_in: Str) -> Text {
  paths = ["/sessions/{id}", "/sessions", "/rota", "/trays"]
  earlier = paths.map(path => manager.get(path).body)
  reply = request_replacement(manager, id, id_of(log_in(worker)), id_of(log_in(stand_in)))
  if reply.status() == 200 {
    expect reply.body == manager.get("/sessions/{id}").body
    return "200"
  }

  expect paths.map(path => manager.get(path).body) == earlier
  refusal(reply)
}

// The session's replacements, as in "1 ann>eve, 2 dan>fay".
fn record(manager: TestClient, id: Str) -> Text {
  detail = manager.get("/sessions/{id}")
  entries = List.filled_by(detail.int_at("replacements.size"), i => {
    at = "replacements.{i}"
    names = ["worker", "stand_in"].map(role => detail.text_at("{at}.{role}.name"))
    "{detail.int_at("{at}.table_number")} {names.join(">")}"
  })

  entries.join(", ")
}

// Each shift's table, partner and confirmation, as in "1 bob false".
fn shifts(name: Str) -> Text {
  own = log_in(name).get("/me/shifts")
  each_shift = List.filled_by(own.int_at("shifts.size"), i => {
    ["table_number", "partner", "confirmed"]
      .map(field => own.text_at("shifts.{i}.{field}"))
      .join(" ")
  })

  each_shift.join(", ")
}

test "a stand-in takes the seat and the whole shift, and nothing else changes" {
  with_monday_running((manager, id) => {
    set_clock(march(8, 9) + 10m)
    paths = ["/sessions", "/trays", "/projection"]
    (earlier, started) = (paths.map(path => manager.get(path).body), manager.get("/sessions/{id}"))
    expect try_replacing(manager, id, "ann", "eve") == "200"
    expect seating(manager, [id]) == "eve+bob cat+dan" and sizes() == "running 600/2"
    expect record(manager, id) == "1 ann>eve"

    detail = manager.get("/sessions/{id}")
    expect detail.text_at("replacements.0.at").starts_with("2027-03-08T09:10:")
    expect detail.json_at("replacements.0.worker") == started.json_at("pairs.0.0")
    expect detail.json_at("replacements.0.stand_in") == detail.json_at("pairs.0.0")
    expect detail.text_at("pairs.0.0.id") == id_of(log_in("eve"))

    expect ["eve", "bob", "ann"].map(name => shifts(name)) == ["1 bob false", "1 eve false", ""]
    expect rota(manager, "minutes_worked") == ["0", "180", "180", "180", "180", "0"]
    expect paths.map(path => manager.get(path).body) == earlier
    expect anonymous().get("/sessions").body == earlier[0]
  })
}

test "replacements stay on record in order, and end when the session is finished" {
  with_monday_running((manager, id) => {
    for (worker, stand_in) in [("ann", "eve"), ("dan", "fay"), ("eve", "ann")] {
      expect try_replacing(manager, id, worker, stand_in) == "200"
    }

    entries = manager.get("/sessions/{id}").json_at("replacements")
    expect finish_session(manager, id, 600, 0).json_at("replacements") == entries
    kill()
    start([])
    expect seating(manager, [id]) == "ann+bob cat+fay"
    expect record(manager, id) == "1 ann>eve, 2 dan>fay, 1 eve>ann"
    expect manager.get("/sessions/{id}").json_at("replacements") == entries
    expect rota(manager, "minutes_worked") == ["180", "180", "180", "0", "0", "180"]
    expect try_replacing(manager, id, "ann", "eve") == "409 not_running"
  })
}

test "a replaced worker who had confirmed is stood down, until they stand in" {
  with_monday_booked((manager, id) => {
    for name in ["ann", "bob"] { expect answer(log_in(name), id, "confirmed").status() == 200 }
    start_monday(manager, id)
    expect try_replacing(manager, id, "ann", "eve") == "200"
    listed = json.encode([id])
    expect log_in("ann").get("/me/shifts").json_at("stood_down") == listed
    expect rota(manager, "stood_down") == [listed, "[]", "[]", "[]", "[]", "[]"]
    expect shifts("bob") == "1 eve true"

    expect try_replacing(manager, id, "eve", "ann") == "200"
    expect shifts("ann") == "1 bob false"
    expect log_in("ann").get("/me/shifts").json_at("stood_down") == "[]"
    expect rota(manager, "stood_down").all(list => list == "[]")
  })
}

test "a removed worker can be replaced, and stays on record, as does a removed stand-in" {
  with_monday_running((manager, id) => {
    (ann, eve) = (id_of(log_in("ann")), id_of(log_in("eve")))
    expect manager.delete("/people/{ann}").status() == 204
    expect seating(manager, [id]) == "ann+bob cat+dan"
    replaced = request_replacement(manager, id, ann, eve)
    expect replaced.json_at("replacements.0.worker")
      == json.object().put("id", ann).put("name", "ann").put("affiliation", "Red").finish()

    expect request_replacement(manager, id, eve, ann).status() == 404
    expect manager.delete("/people/{eve}").status() == 204
    expect manager.get("/sessions/{id}").body == replaced.body
  })
}

test "a replacement leaves a planned session as it was, and can't be made there" {
  with_monday_booked((manager, id) => {
    next = book_session(manager, :checking, tuesday(9, 12))
    expect seating(manager, [next]) == "eve+fay ann+bob"
    start_monday(manager, id)
    expect try_replacing(manager, id, "ann", "eve") == "200"
    expect seating(manager, [next]) == "eve+fay ann+bob" and record(manager, next) == ""
    expect rota(manager, "minutes_worked") == ["0", "180", "180", "180", "180", "0"]
    expect rota(manager, "minutes_booked") == ["180", "180", "0", "0", "180", "180"]
    expect try_replacing(manager, next, "bob", "dan") == "409 not_running"
    expect try_replacing(manager, next, "cat", "dan") == "409 not_running"
  })
}

test "a replacement needs the manager, a session, a seated worker and a stand-in" {
  with_monday_running((manager, id) => {
    (ann, eve, _) = (id_of(log_in("ann")), id_of(log_in("eve")), accredit(manager, "olga"))
    expect try_replacing(manager, id, "eve", "fay") == "409 not_seated"
    expect try_replacing(manager, id, "eve", "olga") == "409 not_seated"
    expect try_replacing(manager, id, "ann", "olga") == "409 not_a_worker"
    expect request_replacement(manager, "unknown", ann, eve).status() == 404
    for unknown in ["unknown", "", "x".repeat(50_000)] {
      expect request_replacement(manager, id, ann, unknown).status() == 404
      expect request_replacement(manager, id, eve, unknown).status() == 404
      expect refusal(request_replacement(manager, id, unknown, eve)) == "409 not_seated"
    }

    lacking = json.object().put("worker", ann).finish()
    expect manager.post("/sessions/{id}/replace", lacking).status() == 400
    for name in ["ann", "eve"] {
      expect request_replacement(log_in(name), id, ann, eve).status() == 403
    }

    expect seating(manager, [id]) == "ann+bob cat+dan" and record(manager, id) == ""
  })
}

test "a stand-in has to be approved, unseated and of another affiliation than the partner" {
  with_monday_running((manager, id) => {
    (_, _) = (sign_up("una", "Red"), hire(manager, "gil", "Green"))
    expect try_replacing(manager, id, "ann", "una") == "409 not_a_worker"
    for seated in ["ann", "bob", "cat"] {
      expect try_replacing(manager, id, "ann", seated) == "409 already_seated"
    }

    expect try_replacing(manager, id, "ann", "fay") == "409 same_affiliation"
    expect try_replacing(manager, id, "bob", "eve") == "409 same_affiliation"
    expect try_replacing(manager, id, "bob", "gil") == "200"
    expect try_replacing(manager, id, "ann", "fay") == "200"
    expect seating(manager, [id]) == "fay+gil cat+dan"
  })
}

test "a removed partner's affiliation can't be given a new spelling, and so paired with itself" {
  with_monday_running((manager, id) => {
    bob = id_of(log_in("bob"))
    for name in ["bob", "dan", "fay"] {
      expect manager.delete("/people/{id_of(log_in(name))}").status() == 204
    }

    set_election(manager, Election { ..two_tables(), affiliations: ["Red", "B LUE"] })
    ben = id_of(hire(manager, "ben", "B LUE"))
    expect try_replacing(manager, id, "ann", "ben") == "409 same_affiliation"
    expect try_replacing(manager, id, "ann", "eve") == "200"
    expect request_replacement(manager, id, bob, ben).status() == 200
    expect seating(manager, [id]) == "eve+ben cat+dan"
  })
}

test "a stand-in has to have offered the whole session, and not have declined it" {
  with_monday_booked((manager, id) => {
    eve = log_in("eve")
    expect answer(eve, id, "declined").status() == 200
    start_monday(manager, id)
    set_clock(march(8, 11))
    expect try_replacing(manager, id, "ann", "eve") == "409 declined"
    expect answer(eve, id, "none").status() == 200

    too_few: List<List<Span>> = [[], [monday(10, 12)], [monday(9, 11)]]
    for hours in too_few {
      expect offer_hours(eve, hours).status() == 200
      expect try_replacing(manager, id, "ann", "eve") == "409 outside_hours"
    }

    expect offer_hours(eve, [monday(9, 12)]).status() == 200
    set_clock(march(8, 13))  // It has overrun.
    expect try_replacing(manager, id, "ann", "eve") == "200"
  })
}

test "the whole shift has to fit both of the stand-in's limits, with what they've worked" {
  with_monday_booked((manager, id) => {
    earlier = book_session(manager, :checking, monday(6, 8))
    set_clock(march(8, 6))
    expect start_session(manager, earlier).status() == 200
    expect seating(manager, [earlier]) == "eve+fay ann+bob"
    expect finish_session(manager, earlier, 400, 0).status() == 200
    start_monday(manager, id)

    expect set_limit(log_in("eve"), "4").status() == 200
    expect try_replacing(manager, id, "ann", "eve") == "409 over_limit"
    expect set_limit(log_in("eve"), "5").status() == 200
    set_election(manager, Election { ..two_tables(), max_hours: 4 })
    expect try_replacing(manager, id, "ann", "eve") == "409 over_limit"
    set_election(manager, Election { ..two_tables(), max_hours: 5 })
    expect try_replacing(manager, id, "ann", "eve") == "200"

    // The shift is no longer ann's, so it isn't counted twice when she takes it back.
    expect try_replacing(manager, id, "eve", "ann") == "200"
  })
}

test "a stand-in loses a later shift that no longer fits, and the replaced worker can have it" {
  with_monday_booked((manager, id) => {
    set_election(manager, Election { ..two_tables(), max_hours: 3 })
    later = book_session(manager, :checking, monday(14, 17))
    expect seating(manager, [later]) == "eve+fay"
    expect answer(log_in("eve"), later, "confirmed").status() == 200
    start_monday(manager, id)
    expect try_replacing(manager, id, "ann", "eve") == "200"
    expect seating(manager, [id, later]) == "eve+bob cat+dan, fay+ann"
    expect rota(manager, "stood_down")[4] == json.encode([later])
  })
}

test "replacements and a finish at once seat a stand-in once, and record just what was done" {
  with_monday_running((manager, id) => {
    (workers, eve) = (["ann", "cat"].map(name => id_of(log_in(name))), id_of(log_in("eve")))
    statuses = simulate(only: [], () => tasks.map_index(3, at => match workers.get(at) {
      some(worker) => request_replacement(manager, id, worker, eve).status()
      none => finish_session(manager, id, 600, 0).status()
    }))

    outcomes: List<(List<Int>, Text, Text)> = [
      ([200, 409, 200], "eve+bob cat+dan", "1 ann>eve"),
      ([409, 200, 200], "ann+bob eve+dan", "2 cat>eve"),
      ([409, 409, 200], "ann+bob cat+dan", ""),
    ]
    expect outcomes.has((statuses.map(it => Int(it)), seating(manager, [id]), record(manager, id)))
  })
}

test "whatever fails, a replacement and its record are saved together, once" {
  set_time_limit(5m)
  with_monday_running((manager, id) => {
    (ann, eve) = (id_of(log_in("ann")), id_of(log_in("eve")))
    retrying = manager.with_header("idempotency-key", "stand-in")
    reply = simulate(() => request_replacement(retrying, id, ann, eve))
    was_saved = record(manager, id) != ""
    expect was_saved or reply.end is not :status(200)
    expect seating(manager, [id]) == if was_saved { "eve+bob cat+dan" } else { "ann+bob cat+dan" }

    expect request_replacement(retrying, id, ann, eve).status() == 200
    expect seating(manager, [id]) == "eve+bob cat+dan" and record(manager, id) == "1 ann>eve"
  })
}
