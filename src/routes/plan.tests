import tasks
import server/scenarios { Reply, TestClient, anonymous }
import ../election { Election }
import ../limits { MaxHours }
import ../requests {
  answer, book_session, cancel_session, finish_session, hire, log_in, offer_hours, open_mornings,
  open_slots, receive, refusal, request_session, request_slots, rota, seating, set_election, sizes,
  start_session,
}
import ../samples { march, monday, morning, on_march, one_table, piles, tuesday }
import ../scenes { set_clock, with_election, with_office }

with scenarios

test "the plan books what's needed, and adds sessions when a count falls short" {
  with_office(envelopes: 500, manager => {
    open_mornings(manager, [2, 3, 4, 5, 6, 7, 8, 9])
    expect manager.get("/plan").int_at("sessions.size") == 3 and sizes() == ""

    // The morning of the 2nd is inside the notice period.
    first = manager.post("/plan", "")
    expect first.text_at("sessions.0.starts_at") == "{march(3, 9)}"
    expect sizes() == "planned 500/2, planned 500/1, planned 500/1"
    expect manager.post("/plan", "").body == `{"sessions":[],"still_needed":[]}`

    set_clock(march(3, 9))
    expect start_session(manager, first.text_at("sessions.0.id")).status() == 200
    expect finish_session(manager, first.text_at("sessions.0.id"), 380, 20).status() == 200
    expect manager.get("/projection").int_at("sessions_needed.0.envelopes") == 100

    expect manager.post("/plan", "").json_at("still_needed") == "[]"
    expect sizes()
      == "finished 500/2, planned 380/1, planned 380/1, planned 100/1, planned 100/1, planned 100/1"
  })
}

test "the plan says what won't fit before the count" {
  with_office(envelopes: 500, manager => {
    open_mornings(manager, [8, 9, 10])
    expect manager.post("/plan", "").json_at("still_needed")
      == `[{"step":"flattening","envelopes":500}]`
  })
}

test "the last slot finishes envelopes, though checking would set more of them aside" {
  with_office(manager => {
    var settings = samples.election()
    settings.speeds.checking.set_aside_per_thousand = 50
    set_election(manager, settings)
    _ = receive(manager, 625)
    expect manager.put("/trays", json.encode(piles(600, 0, 25))).status() == 200
    open_mornings(manager, [9])

    planned = manager.post("/plan", "")
    expect planned.text_at("sessions.0.step") == "flattening" and sizes() == "planned 25/1"
  })
}

test "nothing is planned without workers" {
  with_election(manager => {
    _ = receive(manager, 500)
    open_mornings(manager, [3, 4, 5])
    expect manager.post("/plan", "").int_at("still_needed.size") == 3 and sizes() == ""
  })
}

test "the plan passes over slots that the limits leave unstaffed" {
  var election = one_table(max_hours: 3)
  election.speeds.opening.per_table_hour = 300
  election.speeds.flattening.per_table_hour = 300
  with_office(election, workers: 2, envelopes: 300, manager => {
    slots = [monday(9, 12), monday(13, 14), monday(15, 16), tuesday(13, 14), tuesday(15, 16)]
    open_slots(manager, slots)
    for plan in [manager.get("/plan"), manager.post("/plan", "")] {
      expect plan.int_at("sessions.size") == 3 and plan.json_at("still_needed") == "[]"
      for at, slot in [slots[0], slots[3], slots[4]] {
        expect plan.text_at("sessions.{at}.starts_at") == "{slot.starts_at}"
        expect plan.text_at("sessions.{at}.step") == Step.all[at].name
        expect plan.int_at("sessions.{at}.envelopes") == 300
      }
    }

    expect sizes() == "planned 300/1, planned 300/1, planned 300/1"
  })
}

// Each of a plan's sessions and its day in March, as in "06 opening 300, 07 flattening 300".
fn listed(plan: Reply) -> Text {
  each_one = List.filled_by(plan.int_at("sessions.size"), at => {
    day = plan.text_at("sessions.{at}.starts_at")[8..10]
    "{day} {plan.text_at("sessions.{at}.step")} {plan.int_at("sessions.{at}.envelopes")}"
  })

  each_one.join(", ")
}

// Ann and bob have confirmed that they'll check all 300 on the 5th. The scene is given its id.
fn with_confirmed_session(max_hours: MaxHours?, scene: fn(TestClient, Text)) {
  with_office(one_table(max_hours), workers: 2, envelopes: 300, manager => {
    id = book_session(manager, :checking, morning(5))
    for name in ["ann", "bob"] { expect answer(log_in(name), id, "confirmed").status() == 200 }
    scene(manager, id)
  })
}

test "the plan leaves a booked session its work if taking it would gain nothing" {
  with_confirmed_session(each<MaxHours?>(none, 8), (manager, id) => {
    open_mornings(manager, [3, 4, 5, 6, 7])
    for plan in [manager.get("/plan"), manager.post("/plan", "")] {
      expect listed(plan) == "06 opening 300, 07 flattening 300"
      expect plan.json_at("still_needed") == "[]"
    }

    expect manager.get("/sessions/{id}").int_at("envelopes") == 300
    expect seating(manager, [id]) == "ann+bob" and rota(manager, "stood_down") == ["[]", "[]"]
    for name in ["ann", "bob"] {
      expect log_in(name).get("/me/shifts").json_at("shifts.0.confirmed") == "true"
    }
  })
}

test "the plan takes a booked session's work if none would be finished otherwise" {
  with_confirmed_session(none, (manager, id) => {
    open_mornings(manager, [3, 4, 5, 6])
    expect listed(manager.post("/plan", "")) == "03 checking 300, 04 opening 300, 06 flattening 300"
    expect manager.get("/sessions/{id}").int_at("envelopes") == 0
  })
}

test "the plan may take some of a booked session's work, if everyone there keeps a seat" {
  with_office(one_table(), workers: 2, envelopes: 400, manager => {
    id = book_session(manager, :checking, morning(5))
    for name in ["ann", "bob"] { expect answer(log_in(name), id, "confirmed").status() == 200 }
    expect sizes() == "planned 300/1"
    open_slots(manager, [morning(3), on_march(6, 9, 13), on_march(7, 9, 13)])

    plan = manager.post("/plan", "")
    expect listed(plan) == "03 checking 300, 06 opening 400, 07 flattening 400"
    expect plan.json_at("still_needed") == "[]"
    expect manager.get("/sessions/{id}").int_at("envelopes") == 100
    expect rota(manager, "stood_down") == ["[]", "[]"]
    for name in ["ann", "bob"] {
      own = log_in(name).get("/me/shifts")
      expect own.text_at("shifts.1.session.id") == id
      expect own.json_at("shifts.1.confirmed") == "true"
    }
  })
}

test "the plan counts on a running session's work, and leaves that session as it is" {
  with_office(one_table(), workers: 2, envelopes: 300, manager => {
    id = book_session(manager, :checking, morning(3))
    set_clock(march(3, 9))
    expect start_session(manager, id).status() == 200
    open_mornings(manager, [5, 6, 7])

    plan = manager.post("/plan", "")
    expect listed(plan) == "05 opening 300, 06 flattening 300"
    expect plan.json_at("still_needed") == "[]"
    expect sizes() == "running 300/1, planned 300/1, planned 300/1"
  })
}

// A plan has booked the first three of five mornings, and ann has emptied them all by declining
// the first. The scene is given their ids.
fn with_emptied_plan(scene: fn(TestClient, List<Text>)) {
  with_office(one_table(), workers: 2, envelopes: 300, manager => {
    open_mornings(manager, [3, 4, 5, 6, 7])
    plan = manager.post("/plan", "")
    expect listed(plan) == "03 checking 300, 04 opening 300, 05 flattening 300"
    ids = List.filled_by(3, at => plan.text_at("sessions.{at}.id"))
    expect answer(log_in("ann"), ids[0], "declined").status() == 200
    expect sizes() == "planned 0/0, planned 0/0, planned 0/0"
    scene(manager, ids)
  })
}

test "empty sessions keep the plan out of their slots until they're canceled" {
  with_emptied_plan((manager, ids) => {
    preview = manager.get("/plan")
    expect listed(preview) == "06 checking 300, 07 opening 300"
    expect preview.json_at("still_needed") == `[{"step":"flattening","envelopes":300}]`

    for id in ids[1..] { cancel_session(manager, id) }
    expect listed(manager.post("/plan", "")) == "04 checking 300, 05 opening 300, 06 flattening 300"
  })
}

test "the plan may book a worker in the hours of a canceled session that they declined" {
  with_emptied_plan((manager, ids) => {
    cancel_session(manager, ids[0])
    plan = manager.post("/plan", "")
    expect listed(plan) == "03 checking 300" and plan.json_at("still_needed") == "[]"

    own = log_in("ann").get("/me/shifts")
    shifts = List.filled_by(own.int_at("shifts.size"), at => own.text_at("shifts.{at}.session.id"))
    expect shifts == [plan.text_at("sessions.0.id"), ids[1], ids[2]]
    expect own.json_at("declined") == json.encode([ids[0]])
  })
}

test "canceled sessions use up the quota, and a plan that would go over it books nothing" {
  set_time_limit(120s)
  with_office(one_table(), workers: 2, envelopes: 300, manager => {
    open_mornings(manager, [3, 4, 5])
    for _ in 0..498 {
      cancel_session(manager, book_session(manager, :checking, morning(3)))
    }

    preview = manager.get("/plan")
    expect preview.int_at("sessions.size") == 3 and preview.json_at("still_needed") == "[]"
    expect refusal(manager.post("/plan", "")) == "409 over_quota"
    expect anonymous().get("/sessions").int_at("sessions.size") == 498

    expect request_session(manager, :checking, morning(3)).status() == 201
    expect request_session(manager, :opening, morning(4)).status() == 201
    expect refusal(request_session(manager, :flattening, morning(5))) == "409 over_quota"
  })
}

test "one plan finishes all that a last day with eight tables can, and a second adds nothing" {
  (days, hours, checked_per_hour, envelopes) = each<(Int, List<(Int, Int)>, Int, Int)>(
    (7, [(9, 12), (13, 17)], 150, 6_200),
    (12, [(9, 12), (13, 17), (18, 20)], 120, 10_000),
  )
  var election = Election { ..samples.election(), tables: 8, counting_starts_at: march(20, 8) }
  election.speeds.checking.per_table_hour = checked_per_hour
  election.speeds.opening.per_table_hour = 300
  election.speeds.flattening.per_table_hour = 200
  with_office(election, workers: 0, envelopes, manager => {
    last_day = 2 + days
    for number in 0..16 {
      worker = hire(manager, "worker-{number}", ["Red", "Blue"][number % 2])
      first_day = if number < 2 { 3 } else { last_day }
      offered = Span { starts_at: march(first_day, 0), ends_at: march(last_day, 24) }
      expect offer_hours(worker, [offered]).status() == 200
    }

    slots = List.filled_by(days, at => hours.map(((from, to)) => on_march(3 + at, from, to)))
    open_slots(manager, slots.join([]))
    (preview, plan) = (manager.get("/plan"), manager.post("/plan", ""))
    expect plan.json_at("still_needed") == "[]" and listed(plan) == listed(preview)
    expect manager.get("/projection").json_at("sessions_needed") == "[]"
    expect manager.get("/plan").body == `{"sessions":[],"still_needed":[]}`
  })
}

test "two plans at once book each session once" {
  with_office(envelopes: 500, manager => {
    open_mornings(manager, [3, 4, 5, 6, 7, 8])
    counts = simulate(only: [], () => tasks.map_index(2, _ => {
      manager.post("/plan", "").int_at("sessions.size")
    }))

    expect counts.sorted() == [0, 3]
  })
}

test "new slots replace the old ones, unless they overlap" {
  with_election(manager => {
    open_mornings(manager, [3, 4])
    open_mornings(manager, [5])
    overlapping = [on_march(3, 11, 13), on_march(4, 9, 10), on_march(3, 9, 12)]
    expect request_slots(manager, overlapping).status() == 400
    expect anonymous().get("/slots").body == json.encode(SlotList { slots: [on_march(5, 9, 12)] })
  })
}
