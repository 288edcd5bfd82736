// Tests of the whole server: who may call what, faults, and generated requests.
import json
import server/access_test { Customer }
import server/request_search
import server/scenarios { anonymous, as_user, checkpoint, kill, start }
import server/two_worlds
import ./requests {
  accredit, answer, book_session, change_password, count_delivery, expect_delivery, finish_session,
  hire, id_of, log_in, offer_hours, open_mornings, receive, request_replacement, set_limit, sizes,
  start_session,
}
import ./samples { march, morning, piles }
import ./scenes { set_clock, with_election, with_office }
import ./spans { Span }

with scenarios

// Adds a worker and an observer, and passes through each state of a session.
fn set_up_people(name: Str) -> Customer {
  manager = log_in("meg")
  (worker, spare) = (hire(manager, name, "Red"), hire(manager, "{name}-spare", "Blue"))
  password = "{name}-observer password"
  changed = change_password(accredit(manager, "{name}-observer"), password, password)
  observer = as_user("{name}-observer").with_login(changed)
  _ = receive(manager, 1_000)
  _ = expect_delivery(manager, march(6, 8), 100)

  day = if Moment.from_ms(checkpoint().at) < march(3, 0) { 3 } else { 6 }
  first = book_session(manager, :checking, morning(day))
  second = book_session(manager, :opening, morning(day + 1))
  expect observer.put("/sessions/{second}/place", "").status() == 200
  for word in ["declined", "none"] { expect answer(worker, second, word).status() == 200 }
  expect set_limit(worker, "8").status() == 200
  set_clock(march(day, 9))
  expect start_session(manager, first).status() == 200
  absent = manager.get("/sessions/{first}").text_at("pairs.0.0.id")
  stand_in = hire(manager, "{name}-stand-in", "Green")
  expect request_replacement(manager, first, absent, id_of(stand_in)).status() == 200
  expect offer_hours(stand_in, []).status() == 200  // so that they can't be the next one's partner
  expect finish_session(manager, first, 200, 2).status() == 200
  expect manager.put("/trays", manager.get("/trays").json_at("trays")).status() == 200
  open_mornings(manager, [8, 9])

  Customer {
    people: [worker, observer],
    staff: [manager],
    staff_only: [
      "PUT /election",
      "PUT /slots",
      "/people/*",
      "/deliveries/*",
      "/trays",
      "/projection",
      "/plan",
      "/rota",
      "GET /sessions/:id",
      "POST /sessions/*",
    ],
    refused: [
      (worker, "/sessions/:id/place"),
      (observer, "/me/hours"),
      (observer, "/me/limit"),
      (observer, "/me/shifts/*"),
    ],
  }
}

// There's one room, so everyone shares its sessions.
test "each route is kept to those who may use it" {
  set_time_limit(5m)
  access_test.run(scene => with_election(_ => scene()), set_up_people, [
    :shared("GET /sessions"),
    :shared_reply("GET /me/shifts"),
    :shared("PUT /me/shifts/:id"),
    :shared("/sessions/:id/place"),
  ])
}

test "no sequence of requests breaks a rule" (seed: request_search.Seed) {
  set_time_limit(5m)
  request_search.run(scene => with_election(_ => scene()), seed, name => {
    customer = set_up_people(name)
    Customer { people: customer.staff + customer.people }
  })
}

test "whatever fails, a count and the revision that follows it are saved together, once" {
  set_time_limit(5m)
  with_office(envelopes: 400, manager => {
    session = book_session(manager, :checking, morning(3))
    _ = book_session(manager, :opening, morning(4))
    set_clock(march(3, 9))
    expect start_session(manager, session).status() == 200

    retrying = manager.with_header("idempotency-key", "count")
    reply = simulate(() => finish_session(retrying, session, 150, 10))
    (uncounted, counted) = ("running 400/2, planned 400/1", "finished 400/2, planned 150/1")
    was_saved = manager.get("/trays").int_at("trays.set_aside") == 10
    expect was_saved or reply.end is not :status(200)
    expect sizes() == if was_saved { counted } else { uncounted }

    expect finish_session(retrying, session, 150, 10).status() == 200
    expect manager.get("/trays").json_at("trays") == json.encode(piles(240, 150, 0, set_aside: 10))
    expect sizes() == counted
  })
}

type DailyPost = Int where 0 <= it <= 900

test "if the post comes as expected, every session finds its envelopes" (post: [DailyPost; 5]) {
  set_time_limit(5m)
  with_office(manager => {
    deliveries = List.filled_by(post.size, i => expect_delivery(manager, march(3 + i, 8), post[i]))
    open_mornings(manager, [3, 4, 5, 6, 7, 8, 9])
    planned = manager.post("/plan", "")
    projected = manager.get("/projection")

    var next = 0
    for day in 3..=9 {
      set_clock(march(day, 9))
      if deliveries.get(day - 3) is some(delivery) {
        count_delivery(manager, delivery, post[day - 3])
      }

      if next == planned.int_at("sessions.size") { continue }
      if planned.text_at("sessions.{next}.starts_at") != "{march(day, 9)}" { continue }

      (id, envelopes) =
        (planned.text_at("sessions.{next}.id"), planned.int_at("sessions.{next}.envelopes"))
      expect start_session(manager, id).int_at("envelopes") == envelopes
      expect finish_session(manager, id, envelopes, 0).status() == 200
      next += 1
    }

    expect next == planned.int_at("sessions.size")
    expect manager.get("/trays").json_at("trays.waiting") == projected.json_at("left_waiting")
  })
}

test "the earliest and latest times that a client can send can be shown again" {
  with_election(manager => {
    for due_at in ["0000-01-01T00:00:00Z", "9999-12-31T23:59:59Z"] {
      body = json.object().put("due_at", due_at).put("expected", 1_000_000_000).finish()
      expect manager.post("/deliveries", body).status() == 201
    }

    beyond = `{"due_at":"9999-12-31T23:59:59-23:00","expected":1}`
    expect manager.post("/deliveries", beyond).text_at("due_at") == "+010000-01-01T22:59:59.000Z"
    expect manager.get("/deliveries").int_at("deliveries.size") == 3
    expect manager.get("/projection").int_at("left_waiting.checking") == 2_000_000_001
  })
}

test "a span of one microsecond is still a span after a restart" {
  with_election(manager => {
    ann = hire(manager, "ann", "Red")
    offered = offer_hours(ann, [Span { starts_at: march(3, 9) + 1us, ends_at: march(3, 9) + 2us }])
    expect offered.status() == 200
    kill()
    start([])
    expect ann.get("/me/hours").body == offered.body
  })
}

test "outsiders can't tell which observer has a place" {
  set_time_limit(5m)
  two_worlds.run(
    scene => with_office(_ => scene()),
    worlds => {
      manager = log_in("meg")
      _ = receive(manager, 100)
      place = "/sessions/{book_session(manager, :checking, morning(3))}/place"
      (olga, otto) = (accredit(manager, "olga"), accredit(manager, "otto"))
      _ = worlds.secretly_either(
        owner: olga,
        outsiders: [accredit(manager, "owen"), log_in("ann"), anonymous()],
        () => olga.put(place, ""),
        () => otto.put(place, ""),
      )
    },
  )
}

// Bob sits with whichever of them stays, so he and the other workers aren't outsiders.
test "outsiders can't tell which worker has withdrawn, or which is seated" {
  set_time_limit(5m)
  two_worlds.run(
    scene => with_office(_ => scene()),
    worlds => {
      (manager, ann, cat) = (log_in("meg"), log_in("ann"), log_in("cat"))
      _ = receive(manager, 100)
      _ = book_session(manager, :checking, morning(3))
      _ = worlds.secretly_either(
        owner: ann,
        outsiders: [accredit(manager, "olga"), anonymous()],
        () => offer_hours(ann, []),
        () => offer_hours(cat, []),
      )
    },
  )
}

// Ann and bob have the only table, so none of these secrets changes a seat.
test "nobody but the manager can tell another worker's limit or answers" {
  set_time_limit(5m)
  secret = each(0..3)
  two_worlds.run(
    scene => with_office(_ => scene()),
    worlds => {
      (manager, ann, cat) = (log_in("meg"), log_in("ann"), log_in("cat"))
      _ = receive(manager, 100)
      id = book_session(manager, :checking, morning(3))
      outsiders = [log_in("bob"), accredit(manager, "olga"), anonymous()]
      _ = match secret {
        0 => worlds.secretly(owner: ann, outsiders, () => answer(ann, id, "confirmed"))
        1 => worlds.secretly(owner: cat, outsiders, () => answer(cat, id, "declined"))
        else => worlds.secretly(owner: ann, outsiders, () => set_limit(ann, "7"))
      }
    },
  )
}
