import json
import tasks
import server/scenarios { TestClient, kill, start }
import ../election { Election }
import ../requests {
  answer, book_session, cancel_session, count_delivery, expect_delivery, hire, log_in, receive,
  refusal, rota, seating, set_limit, start_session,
}
import ../samples { march, monday, one_table }
import ../scenes { set_clock, with_office }

with scenarios

const everyone = ["ann", "bob", "cat", "dan"]

// What each worker's own shifts say about the one session, as in "confirmed seated out stood_down".
fn standings() -> Text {
  each_one = everyone.map(name => {
    own = log_in(name).get("/me/shifts")
    match (own.int_at("shifts.size"), own.int_at("stood_down.size")) {
      (1, 0) => if own.json_at("shifts.0.confirmed") == "true" { "confirmed" } else { "seated" }
      (0, 0) => "out"
      (0, 1) => "stood_down"
      else => own.body
    }
  })

  each_one.join(" ")
}

fn confirm(names: [Str], id: Str) {
  for name in names { expect answer(log_in(name), id, "confirmed").status() == 200 }
}

// All four are seated at two tables. The scene is given the session's id and the delivery's.
fn with_two_tables(scene: fn(TestClient, Text, Text)) {
  with_office(Election { ..one_table(), tables: 2 }, workers: 4, envelopes: 600, manager => {
    id = book_session(manager, :checking, monday(9, 12))
    expect seating(manager, [id]) == "ann+bob cat+dan"
    scene(manager, id, manager.get("/deliveries").text_at("deliveries.0.id"))
  })
}

test "confirmed workers keep their seats longest, and are stood down if they lose them" {
  with_two_tables((manager, id, delivery) => {
    confirm(["cat", "bob"], id)
    expect standings() == "seated confirmed confirmed seated"
    listed = json.encode([id])
    expect rota(manager, "unconfirmed") == [listed, "[]", "[]", listed]
    expect seating(manager, [id]) == "ann+bob cat+dan"

    count_delivery(manager, delivery, 300)
    expect standings() == "out confirmed confirmed out" and seating(manager, [id]) == "bob+cat"
    count_delivery(manager, delivery, 0)
    kill()
    start([])
    expect standings() == "out stood_down stood_down out"
    expect rota(manager, "stood_down") == ["[]", listed, listed, "[]"]
    expect answer(log_in("bob"), id, "none").json_at("stood_down") == "[]"
    expect refusal(answer(log_in("cat"), id, "confirmed")) == "409 not_seated"
    expect standings() == "out out stood_down out"
    count_delivery(manager, delivery, 600)
    expect standings() == "seated seated seated seated"

    confirm(["dan"], id)
    cancel_session(manager, id)
    expect refusal(answer(log_in("dan"), id, "confirmed")) == "409 not_planned"
    set_clock(march(8, 12) - 1m)
    expect standings() == "out out out stood_down" and rota(manager, "stood_down")[3] == listed
    set_clock(march(8, 12))
    expect standings() == "out out out out" and rota(manager, "stood_down")[3] == "[]"
  })
}

test "declining a confirmed seat isn't being stood down" {
  with_office(one_table(), workers: 4, envelopes: 5_000, manager => {
    (id, ann) = (book_session(manager, :checking, monday(9, 12)), log_in("ann"))
    expect answer(ann, id, "confirmed").json_at("shifts.0.confirmed") == "true"
    expect answer(ann, id, "declined").status() == 200
    expect standings() == "out seated seated out"
    expect answer(log_in("cat"), id, "declined").status() == 200
    expect refusal(answer(ann, id, "confirmed")) == "409 not_seated"
    expect answer(ann, id, "none").status() == 200
    expect standings() == "seated seated out out"
  })
}

test "within each group, whole pairs come first" {
  (confirmed, kept) = each<(List<Str>, Str)>(
    ([], "ann+bob"),
    (["ann"], "ann+bob"),
    (["cat"], "bob+cat"),
    (["cat", "dan"], "cat+dan"),
    (["ann", "cat", "dan"], "cat+dan"),
  )
  with_two_tables((manager, id, delivery) => {
    confirm(confirmed, id)
    count_delivery(manager, delivery, 300)
    expect seating(manager, [id]) == kept
  })
}

test "a session that grows splits a pair only if that fills another table" {
  (joining, envelopes, seated) =
    each<(Size, Int, Str)>((4, 900, "ann+bob gil+cat gus+dan"), (2, 600, "ann+gil bob+gus"))
  with_office(Election { ..one_table(), tables: 3 }, workers: 2, envelopes: 300, manager => {
    others = [("gil", "Green"), ("gus", "Green"), ("cat", "Red"), ("dan", "Blue")]
    for (name, party) in others[..joining] { _ = hire(manager, name, party) }
    id = book_session(manager, :checking, monday(9, 12))
    confirm(["ann", "bob"], id)
    _ = receive(manager, 600)
    expect manager.get("/sessions/{id}").int_at("envelopes") == envelopes
    expect seating(manager, [id]) == seated
  })
}

test "a worker's own limit can stand them down, and their partner" {
  with_two_tables((_, id, _) => {
    confirm(everyone, id)
    expect set_limit(log_in("ann"), "2").status() == 200
    expect standings() == "stood_down stood_down confirmed confirmed"
  })
}

test "a session that's cut down as it starts keeps the confirmed, and stands down the rest" {
  with_two_tables((manager, id, delivery) => {
    _ = expect_delivery(manager, march(8, 8), 300)
    count_delivery(manager, delivery, 300)
    confirm(["bob", "cat", "dan"], id)
    set_clock(march(8, 9))
    expect start_session(manager, id).int_at("envelopes") == 300
    expect standings() == "out stood_down confirmed confirmed"
    expect answer(log_in("cat"), id, "none").json_at("shifts.0.confirmed") == "false"
  })
}

test "answers and a count at once leave nobody confirmed without a seat, or dropped untold" {
  with_two_tables((manager, id, delivery) => {
    workers = everyone.map(name => log_in(name))
    statuses = simulate(only: [], () => tasks.map_index(5, at => match workers.get(at) {
      some(worker) => answer(worker, id, "confirmed").status()
      none => manager.put("/deliveries/{delivery}/count", `{"received":0}`).status()
    }))

    expect statuses[4] == 200
    expect standings()
      == statuses[..4].map(status => if status == 200 { "stood_down" } else { "out" }).join(" ")
  })
}
