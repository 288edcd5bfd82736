import tasks
import server/scenarios { TestClient, anonymous, kill, start }
import ../requests {
  accredit, book_session, finish_session, log_in, refusal, request_session, rota, seating,
  set_election, set_limit, sign_up, sizes, start_session,
}
import ../samples { march, monday, one_table, tuesday }
import ../scenes { set_clock, with_office }
import ../spans { Span }

with scenarios

fn still_to_check(manager: TestClient) -> Int {
  manager.get("/projection").int_at("sessions_needed.0.envelopes")
}

test "the lower limit decides who is free, and changes no session that has started" {
  with_office(one_table(max_hours: 6), workers: 2, envelopes: 5_000, manager => {
    first = book_session(manager, :checking, monday(9, 12))
    _ = book_session(manager, :checking, monday(13, 16))
    too_soon = Span { starts_at: march(9, 9) - 1m, ends_at: march(9, 12) - 1m }
    for span in [monday(17, 20), too_soon] {
      expect refusal(request_session(manager, :checking, span)) == "409 no_pair"
    }

    _ = book_session(manager, :checking, tuesday(9, 12))
    all_staffed = "planned 300/1, planned 300/1, planned 300/1"
    expect sizes() == all_staffed and still_to_check(manager) == 4_100

    ann = log_in("ann")
    expect set_limit(ann, "3").body == `{"max_hours":3}`
    expect sizes() == "planned 300/1, planned 0/0, planned 300/1"
    expect still_to_check(manager) == 4_400
    expect set_limit(ann, "8").status() == 200 and sizes() == all_staffed
    expect ann.get("/me/limit").body == `{"max_hours":8}` and rota(manager, "max_hours")[0] == "6"

    set_clock(march(8, 9))
    expect start_session(manager, first).status() == 200
    finished = finish_session(manager, first, 300, 0).body
    set_election(manager, one_table(max_hours: 4))
    for _ in 0..2 {
      expect manager.get("/sessions/{first}").body == finished
      expect sizes() == "finished 300/1, planned 0/0, planned 300/1"
      expect ann.get("/me/limit").body == `{"max_hours":8}`
      expect rota(manager, "minutes_worked")[0] == "180"
      expect rota(manager, "minutes_booked")[0] == "180"
      kill()
      start([])
    }
  })
}

test "a limit is a whole number from 1 to 24, or none" {
  with_office(one_table(max_hours: 6), workers: 1, manager => {
    ann = log_in("ann")
    settings = json.encode(one_table(max_hours: 6))
    for (hours, status) in [("0", 400), ("25", 400), ("2.5", 400), ("1", 200), ("24", 200)] {
      expect set_limit(ann, hours).status() == status
      changed = settings.replace(`"max_hours":6`, "\"max_hours\":{hours}")
      expect manager.put("/election", changed).status() == status
    }

    expect anonymous().get("/election").int_at("max_hours") == 24
    expect ann.put("/me/limit", each(`{"max_hours":null}`, `{}`)).status() == 200
    expect ann.get("/me/limit").body == `{"max_hours":null}`
    expect manager.put("/election", settings.replace(`"max_hours":6`, `"max_hours":null`)).body
      == json.encode(one_table())
  })
}

test "only an approved worker has a limit" {
  with_office(one_table(), workers: 0, manager => {
    expect refusal(set_limit(sign_up("ann", "Red"), "3")) == "403 not_approved"
    for client in [accredit(manager, "olga"), manager] {
      expect refusal(set_limit(client, "3")) == "403 wrong_role"
      expect refusal(client.get("/me/limit")) == "403 wrong_role"
    }
  })
}

test "a seat goes first to those whom it wouldn't cost a later shift" {
  with_office(one_table(max_hours: 3), workers: 4, envelopes: 5_000, manager => {
    ids = [tuesday(13, 16), monday(15, 16), monday(9, 12)].map(
      span => book_session(manager, :checking, span)
    )
    expect seating(manager, ids) == "ann+bob, cat+dan, ann+bob"
  })
}

test "a limit can be lowered while its worker's session runs" {
  with_office(one_table(), workers: 4, envelopes: 5_000, manager => {
    ids = [monday(9, 12), monday(13, 16), monday(17, 18)].map(
      span => book_session(manager, :checking, span)
    )
    set_clock(march(8, 9))
    expect start_session(manager, ids[0]).status() == 200
    expect set_limit(log_in("ann"), "1").status() == 200
    expect seating(manager, ids) == "ann+bob, cat+dan, bob+cat"
  })
}

test "two bookings and a lower limit at once leave nobody over it" {
  with_office(one_table(max_hours: 6), workers: 2, envelopes: 5_000, manager => {
    ann = log_in("ann")
    _ = simulate(only: [], () => tasks.map_index(3, at => match at {
      0 => set_limit(ann, "3").status()
      else => request_session(manager, :checking, monday(4 * at, 4 * at + 3)).status()
    }))

    expect ann.get("/me/shifts").int_at("shifts.size") == 1
  })
}
