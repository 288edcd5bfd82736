// Sends generated histories through the routes. After each action, the server has to have answered
// as the model does, and show exactly the model's trays, sizes, seats, rota and places.
import json
import server/scenarios { Reply, TestClient, anonymous, kill, start, wait }
import ./election { Election, Speed }
import ./limits { MaxHours }
import ./model { Booking, Helper, Office, Post, Refused, time }
import ./requests {
  accredit, answer, count_with_trays, finish_session, hire, id_of, offer_hours, open_slots, refusal,
  request_replacement, request_session, set_limit, start_session,
}
import ./samples { on_march, piles }
import ./scenes { set_clock, with_election }
import ./steps { Step }
import ./trays { Trays }

with scenarios

// With so few values, actions often meet at one hour, one session or one delivery.
type Pick = Int where 0 <= it <= 5
type Hours = Int where 0 <= it <= 9
type Few = Int where 1 <= it <= 3
type Batch = Int where 0 <= it <= 700
type Share = Int where 0 <= it <= 1_000

type Action =
  | book(Step, hours_away: Hours, length: Few)
  | plan
  | cancel(session: Pick)
  | start(session: Pick)
  | start_next_on_time
  | replace(session: Pick, worker: Pick, stand_in: Pick)
  | find_stand_in(seat: Pick, first_asked: Pick)
  | finish(passed: Batch, set_aside: Pick)
  | finish_as_planned(set_aside: Pick)
  | expect_post(hours_away: Hours, Batch)
  | change_post(post: Pick, hours_away: Hours, Batch)
  | remove_post(post: Pick)
  | count_post(post: Pick, Batch)
  | count_post_and_trays(post: Pick, Batch, first_tray: Pick)
  | recount(from: Pick, to: Pick, Batch)
  | offer_all_but(worker: Pick, hours_away: Hours, length: Hours)
  | dismiss(worker: Pick)
  | set_own_limit(worker: Pick, Hours)
  | set_max_hours(Hours)
  | answer(worker: Pick, session: Pick, word: Few)
  | confirm_seats(session: Pick, seats: [Pick; 2])
  | reserve(observer: Pick, session: Pick)
  | release(observer: Pick, session: Pick)
  | remove_and_readmit(observer: Pick)
  | set_speed(Step, per_table_hour: Batch, set_aside: Share)
  | set_room(tables: Few, places: Few, notice: Few)
  | pass_time(hours: Few)
  | crash

const last_hour = 36
const observer_names = ["olga", "otto", "owen"]

fn every_hour() -> List<Int> { List.filled_by(96, hour => Int(hour)) }

type History {
  manager: TestClient,
  clients: Map<Text, TestClient> = Map(),
  ids: Map<Text, Text> = Map(),  // each worker's, even after they're dismissed
  office: Office,
  seating: Map<Text, List<Text>> = Map(),  // each session's workers, as last seen
}

// Makes the change in the model, which has to accept or refuse it as the server did.
fn History.follow(edit self, reply: Reply, change: fn(edit Office) fails Refused) {
  var office = copy @office
  change(edit office) catch code {
    expect refusal(reply) == "409 {code}"
    return
  }

  expect 200 <= reply.status() <= 204
  office.revise()
  @office = office
}

fn History.go_to(edit self, hour: Int) {
  if hour <= @office.now { return }
  @jump_to(hour)
  wait_for_job()
}

fn History.jump_to(edit self, hour: Int) {
  set_clock(time(hour) + 1m)
  @office.now = hour
  @office.revise()
}

// Gives the job that notices missed sessions time to run.
fn wait_for_job() { wait(3s) }

// Counts from the first session to come, and goes round to those that are over.
fn History.session_at(self, pick: Pick) -> Int {
  first = @office.bookings.find_where(it => it.is_to_come()) else 0
  (first + pick) % @office.bookings.size
}

fn History.book(edit self, step: Step, from: Int, to: Int) {
  reply = request_session(@manager, step, on_march(1, from, to))
  id = if reply.status() == 201 { reply.text_at("id") } else { "" }
  @follow(reply, office => office.book(Booking { id, step, from, to, booked_at: office.now }))
}

// The planner chooses the sessions. Each has to be one that could be booked, with the work it says.
fn History.plan(edit self) {
  reply = @manager.post("/plan", "")
  added = List.filled_by(reply.int_at("sessions.size"), i => {
    from = every_hour()
        .first_where(hour => "{time(hour)}" == reply.text_at("sessions.{i}.starts_at"))
      else panic("it's in a slot")
    step = Step.from_name(reply.text_at("sessions.{i}.step")) else panic("it has a step")
    Booking {
      id: reply.text_at("sessions.{i}.id"),
      step,
      from,
      to: from + 2,
      booked_at: @office.now,
    }
  })

  @follow(reply, office => for booking in added { _ = office.announce(booking) })
  for i, booking in added {
    size = @office.bookings.first_where(it => it.id == booking.id)?.envelopes
    expect size == reply.int_at("sessions.{i}.envelopes") and size != 0
  }
}

fn History.start(edit self, at: Int) {
  @follow(start_session(@manager, @office.bookings[at].id), office => office.start(at))
}

// Returns whether it was made.
fn History.replace(edit self, at: Int, name: Str, stand_in: Helper) -> Bool {
  id = copy @office.bookings[at].id
  reply = request_replacement(@manager, id, @ids[name], @ids[stand_in.name])
  @follow(reply, office => office.replace(at, name, stand_in))
  if reply.status() != 200 { return false }

  expect @seated_at(id) == @office.bookings[at].seated
  @seating[id] = @office.bookings[at].seated
  true
}

fn History.finish(edit self, passed: Int, set_aside: Int) {
  at = @session_at(0)
  reply = finish_session(@manager, @office.bookings[at].id, passed, set_aside)
  @follow(reply, office => office.finish(at, passed, set_aside))
}

fn expectation(due: Int, expected: Int) -> Text {
  json.object().put("due_at", "{time(due)}").put("expected", expected).finish()
}

fn History.expect_post(edit self, due: Int, expected: Int) {
  reply = @manager.post("/deliveries", expectation(due, expected))
  @follow(reply, office => office.posts.push(Post { id: reply.text_at("id"), due, expected }))
}

fn History.count_post(edit self, at: Int, received: Int) {
  body = json.object().put("received", received).finish()
  reply = @manager.put("/deliveries/{@office.posts[at].id}/count", body)
  @follow(reply, office => office.count_post(at, received))
}

// The difference goes to one tray, or comes out of it and then those after it. There's no sixth
// tray, so starting there leaves them as they were, and they seldom add up.
fn History.count_post_and_trays(edit self, at: Int, received: Int, first_tray: Pick) {
  var trays = copy @office.trays, difference = received - (@office.posts[at].received else 0)
  if first_tray < 5 {
    for i in 0..5 {
      edit tray = trays[(first_tray + i) % 5]
      moved = max(difference, -tray)
      tray += moved
      difference -= moved
    }
  }

  reply = count_with_trays(@manager, @office.posts[at].id, received, as_trays(trays))
  @follow(reply, office => office.count_post_and_trays(at, received, trays))
}

fn as_trays(trays: [Int; 5]) -> Trays {
  piles(trays[0], trays[1], trays[2], set_aside: trays[4], finished: trays[3])
}

fn trays_json(trays: [Int; 5]) -> Text { json.encode(as_trays(trays)) }

fn History.set_place(edit self, observer: Pick, session: Pick, is_wanted: Bool) {
  (name, at) = (observer_names[observer % 3], @session_at(session / 2))
  (client, path) = (@clients[name], "/sessions/{@office.bookings[at].id}/place")
  reply = if is_wanted { client.put(path, "") } else { client.delete(path) }
  @follow(reply, office => office.set_place(at, name, is_wanted))
}

fn History.change_settings(edit self, change: fn(edit Election)) {
  var settings = copy @office.settings
  change(edit settings)
  @follow(@manager.put("/election", json.encode(settings)), it => it.change_settings(settings))
}

fn History.answer(edit self, name: Str, at: Int, word: Str) {
  reply = answer(@clients[name], @office.bookings[at].id, word)
  @follow(reply, office => office.answer(at, name, word))
}

fn History.act(edit self, action: Action) {
  (now, posts, helpers) = (@office.now, copy @office.posts, copy @office.helpers)
  match action {
    :book(step, hours_away, length) => @book(step, now + hours_away, now + hours_away + length)
    :plan => @plan()
    :cancel(session) => {
      at = @session_at(session)
      reply = @manager.post("/sessions/{@office.bookings[at].id}/cancel", "")
      @follow(reply, office => office.cancel(at))
    }
    :start(session) => @start(@session_at(session))
    :start_next_on_time => if @office.bookings.find_where(it => it.status is :planned) is some(at) {
      @go_to(@office.bookings[at].from)
      @start(at)
    }
    :replace(session, worker, stand_in) => if helpers.get(stand_in) is some(helper) {
      _ = @replace(@session_at(session / 4), (helpers + @office.dismissed)[worker].name, helper)
    }
    :find_stand_in(seat, first_asked) => if @office.running() is some(booking) {
      name = copy booking.seated[seat % booking.seated.size]
      for i in 0..helpers.size {
        if @replace(@session_at(0), name, helpers[(first_asked + i) % helpers.size]) { break }
      }
    }
    :finish(passed, set_aside) => @finish(passed, set_aside)
    :finish_as_planned(set_aside) =>
      @finish(max(@office.bookings[@session_at(0)].envelopes - set_aside, 0), set_aside)
    :expect_post(hours_away, expected) => @expect_post(now + hours_away, expected)
    :change_post(post, hours_away, expected) => {
      (at, due) = (post % posts.size, now + hours_away)
      reply = @manager.put("/deliveries/{posts[at].id}", expectation(due, expected))
      @follow(reply, office => office.posts[at] = Post { ..posts[at], due, expected })
    }
    :remove_post(post) => {
      at = post % posts.size
      @follow(@manager.delete("/deliveries/{posts[at].id}"), office => office.remove_post(at))
    }
    :count_post(post, received) => @count_post(post % posts.size, received)
    :count_post_and_trays(post, received, first_tray) =>
      @count_post_and_trays(post % posts.size, received, first_tray)
    :recount(from, to, envelopes) => {
      // There's no sixth tray, so envelopes that come from it or go to it don't add up.
      var trays = copy @office.trays
      moved = min(envelopes, trays.get(from) else envelopes)
      if from < 5 { trays[from] -= moved }
      if to < 5 { trays[to] += moved }
      @follow(@manager.put("/trays", trays_json(trays)), office => office.recount(trays))
    }
    :offer_all_but(worker, hours_away, length) => if helpers.get(worker) is some(helper) {
      busy_from = now + hours_away
      free = every_hour().filter(hour => not (busy_from <= hour < busy_from + length))
      reply = offer_hours(@clients[helper.name], free.map(hour => on_march(1, hour, hour + 1)))
      @follow(reply, office => office.helpers[worker].free_hours = free)
    }
    :dismiss(worker) => if helpers.get(worker) is some(helper) {
      reply = @manager.delete("/people/{id_of(@clients[helper.name])}")
      @follow(reply, office => office.dismissed.push(office.helpers.remove(worker)))
    }
    :set_own_limit(worker, hours) => if helpers.get(worker) is some(helper) {
      reply = set_limit(@clients[helper.name], if hours == 0 { "null" } else { "{hours}" })
      @follow(
        reply,
        office => office.helpers[worker].max_hours = if hours == 0 { none } else { hours },
      )
    }
    :set_max_hours(hours) => @change_settings(settings => settings.max_hours = MaxHours.of(hours))
    :answer(worker, session, word) => if helpers.get(worker) is some(helper) {
      @answer(helper.name, @session_at(session / 2), ["confirmed", "declined", "none"][word - 1])
    }
    :confirm_seats(session, seats) => for seat in seats {
      at = @session_at(session / 2)
      seated = @office.bookings[at].seated.filter(name => helpers.any(it => it.name == name))
      if not seated.is_empty() { @answer(seated[seat % seated.size], at, "confirmed") }
    }
    :reserve(observer, session) => @set_place(observer, session, is_wanted: true)
    :release(observer, session) => @set_place(observer, session, is_wanted: false)
    :remove_and_readmit(observer) => {
      name = observer_names[observer % 3]
      reply = @manager.delete("/people/{id_of(@clients[name])}")
      @follow(reply, office => office.remove_observer(name))
      @clients[name] = accredit(@manager, name)
    }
    :set_speed(step, rate, share) => @change_settings(settings => {
      settings.speeds.at(step) = Speed { per_table_hour: rate + 1, set_aside_per_thousand: share }
    })
    :set_room(tables, observer_places, notice_hours) => @change_settings(settings => {
      settings = Election { ..settings, tables, observer_places, notice_hours }
    })
    :pass_time(hours) => @go_to(now + hours)
    :crash => {
      kill()
      start([])
    }
  }
}

fn History.compare(edit self) {
  ledger = @manager.get("/trays")
  expect ledger.json_at("trays") == trays_json(@office.trays)
  expect ledger.int_at("received") == @office.received()

  listed = anonymous().get("/sessions")
  expect listed.int_at("sessions.size") == @office.bookings.size
  for i, booking in copy @office.bookings {
    shown = ["id", "status", "envelopes", "tables", "free_places"].map(field => {
      listed.text_at("sessions.{i}.{field}")
    })

    places = if booking.is_to_come() {
      @office.settings.observer_places - booking.observers.size
    } else {
      0
    }

    expect shown.join(" ")
      == "{booking.id} {booking.status} {booking.envelopes} {booking.tables} {places}"
    if booking.is_to_come() and booking.tables > 0 { @check_seating(i) }
    if booking.status is :running | :finished { @check_record(@office.bookings[i]) }
    if not booking.observers.is_empty() { @check_observers(booking) }
  }

  @check_rota()
}

fn History.seated_at(self, id: Str) -> List<Text> {
  detail = @manager.get("/sessions/{id}")
  List.filled_by(2 * detail.int_at("tables"), i => detail.text_at("pairs.{i / 2}.{i % 2}.name"))
}

// The server chooses who sits with whom, so this tests the rules that its choice has to keep.
fn History.check_seating(edit self, at: Int) {
  booking = copy @office.bookings[at]
  names = @seated_at(booking.id)
  expect names.sorted() == booking.seated.sorted()
  @office.bookings[at].seated = names
  earlier = @seating.put(booking.id, names)

  // It's run by those who were last told to come. Only confirming lets one get ahead of another.
  if booking.status is :running and earlier is some(booked) {
    expect booked.first_items(names.size) == names
      or (not booking.confirmed.is_empty() and names.all(name => booked.has(name)))
    return
  }

  seated = names.filter_map(name => @office.helpers.first_where(helper => helper.name == name))
  expect Set.of(names).size == names.size and seated.size == names.size
  expect seated.all(helper => @office.is_free(helper, booking))
  expect seated.chunks(2).all(pair => pair[0].party != pair[1].party)
}

fn History.check_record(self, booking: Booking) {
  detail = @manager.get("/sessions/{booking.id}")
  shown = List.filled_by(detail.int_at("replacements.size"), i => {
    [table_number, at, worker, stand_in] = [
      "table_number", "at", "worker.name", "stand_in.name",
    ].map(field => detail.text_at("replacements.{i}.{field}")) else panic("there are four")
    hour =
      every_hour().first_where(it => "{time(it)}"[..13] == at[..13]) else panic("it's in March")
    "table {table_number} at {hour}: {worker} by {stand_in}"
  })

  expect shown == booking.replacements and @seated_at(booking.id) == booking.seated
}

fn History.check_observers(self, booking: Booking) {
  detail = @manager.get("/sessions/{booking.id}")
  names = List.filled_by(detail.int_at("observers.size"), i => detail.text_at("observers.{i}.name"))
  expect names.sorted() == booking.observers.sorted()
}

fn History.check_rota(self) {
  shown = @manager.get("/rota")
  listed = @office.bookings.filter(it => it.to > @office.now)
  expect shown.int_at("workers.size") == @office.helpers.size
  for i, helper in @office.helpers {
    (name, shifts) = (helper.name, @office.shifts_of(helper))
    (booked, worked) =
      (shifts.filter(it => it.status is :planned), shifts.filter(it => it.status is not :planned))
    for (field, expected) in [
      ("name", json.encode(name)),
      ("max_hours", json.encode(@office.limit_of(helper))),
      ("minutes_worked", "{worked.sum(it => 60 * (it.to - it.from))}"),
      ("minutes_booked", "{booked.sum(it => 60 * (it.to - it.from))}"),
      ("unconfirmed", ids_json(booked.filter(it => not it.confirmed.has(name)))),
      ("declined", ids_json(listed.filter(it => it.declined.has(name)))),
      ("stood_down", ids_json(listed.filter(it => it.stood_down.has(name)))),
    ] {
      expect "{name} {field} {shown.json_at("workers.{i}.{field}")}" == "{name} {field} {expected}"
    }
  }
}

fn ids_json(bookings: [Booking]) -> Text { json.encode(bookings.map(it => it.id)) }

// The server may revise just once for a missed session and a request, where the model revises for
// each. That can keep a worker in a seat that they'd have lost for a moment. So this takes the
// seats from the server, and the model then has to find nothing to change in them.
// `earlier` has the sessions as they were before either, and so says who may still be confirmed.
fn History.adopt_seats(edit self, earlier: [Booking]) {
  shown = @manager.get("/rota")
  for at, booking in copy @office.bookings {
    if not booking.is_to_come() { continue }
    seated = @seated_at(booking.id)
    edit adopted = @office.bookings[at]
    adopted.seated = seated
    if earlier.first_where(it => it.id == booking.id) is some(was) {
      adopted.confirmed.add_all(was.confirmed)
    }

    adopted.stood_down = Set()
    for i, helper in @office.helpers {
      is_listed = ["unconfirmed", "stood_down"].map(list => {
        shown.json_at("workers.{i}.{list}").contains(booking.id)
      })

      if is_listed[1] { adopted.stood_down.add(helper.name) }
      if is_listed.has(true) or not seated.has(helper.name) {
        _ = adopted.confirmed.swap_remove(helper.name)
      }
    }
  }

  @office.revise()
}

// Begins with a delivery that has come, one that's due, and a session for each step.
fn new_history(manager: TestClient) -> History {
  var history = History { manager, office: Office { now: 9, settings: samples.election() } }
  history.change_settings(settings => {
    settings = Election { ..settings, notice_hours: 1, counting_starts_at: time(last_hour) }
  })

  for (name, party) in [
    ("rita", "Red"),
    ("rob", "Red"),
    ("bea", "Blue"),
    ("rex", "Red"),
    ("gil", "Green"),
    ("ben", "Blue"),
  ] {
    history.clients[name] = hire(manager, name, party)
    history.ids[name] = id_of(history.clients[name])
    history.office.helpers.push(Helper { name, party, free_hours: every_hour() })
  }

  for name in observer_names { history.clients[name] = accredit(manager, name) }
  slots = List.filled_by(8, i => on_march(1, 12 + 3 * i, 14 + 3 * i))
  open_slots(manager, slots)

  history.expect_post(8, 400)
  history.count_post(0, 350)
  history.expect_post(11, 150)
  for at, step in Step.all { history.book(step, 11 + 3 * at, 13 + 3 * at) }
  history.compare()
  history
}

fn History.play(edit self, actions: [Action]) {
  for action in actions {
    @act(action)
    @compare()
  }
}

test "the server agrees with a plain office, whatever happens" (actions: [Action; 60]) {
  set_time_limit(5m)
  with_election(manager => {
    var history = new_history(manager)
    history.play(actions)
  })
}

fn beat_the_job(earlier: [Action], requests: [Action]) {
  with_election(manager => {
    var history = new_history(manager)
    history.play(earlier)
    for request in requests {
      bookings = copy history.office.bookings
      next = bookings.first_where(it => it.status is :planned) else return
      history.jump_to(next.to)

      // The planned sessions are seated afresh, and this test doesn't stop to see how.
      running = history.office.running()?.id
      history.seating.retain((id, _) => id == running)
      history.act(request)
      wait_for_job()
      history.adopt_seats(bookings)
      history.compare()
    }
  })
}

test "a request that beats the job to a missed session is answered as if it hadn't" (
  earlier: [Action; 6],
  requests: [Action; 4],
) {
  set_time_limit(5m)
  beat_the_job(earlier, requests)
}

test "a recount that beats the job may keep a confirmed seat that the missed session would cost" {
  beat_the_job([:confirm_seats(2, [0, 0])], [:recount(0, 1, 1)])
}

test "an election with a cancellation, a recount and a corrected count is worked to its end" {
  with_election(manager => {
    var history = new_history(manager)
    history.play([:count_post(1, 200), :count_post(0, 340), :reserve(0, 0), :cancel(1), :plan])
    history.play([
      :start_next_on_time,
      :dismiss(0),
      :finish(500, 5),
      :recount(4, 1, 2),
      :crash,
      :plan,
    ])
    for _ in 0..8 { history.play([:start_next_on_time, :finish_as_planned(0)]) }
    expect manager.get("/trays").json_at("trays") == trays_json([0, 0, 0, 537, 3])
  })
}

test "stand-ins are found for a confirmed worker, a dismissed one and another stand-in" {
  with_election(manager => {
    var history = new_history(manager)
    history.play([:confirm_seats(0, [0, 1]), :start_next_on_time, :find_stand_in(0, 1)])
    history.play([:dismiss(2), :find_stand_in(1, 0), :pass_time(1), :find_stand_in(0, 0), :crash])
    history.play([:finish_as_planned(0)])
    expect history.office.bookings[0].replacements
      == ["table 1 at 11: rita by rex", "table 1 at 11: bea by ben", "table 1 at 12: rex by rita"]
  })
}
