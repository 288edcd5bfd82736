// These tests break each rule on purpose. The routes never do, so nothing else would notice if a
// rule were weakened. state.tests checks that every change is audited.
import ./pairing { Worker }
import ./person { Person }
import ./samples { book_in, march, morning, office, on_march, squeeze_in }
import ./session { Outcome }
import ./spans { Hours, Span }
import ./state { Delivery }
import ./steps { Step }
import ./limits

const notice_rule = "no session starts before its notice period ends"
const supply_rule = "no session outruns the envelopes that reach it"
const tables_rule = "tables match the work"
const seating_rule = "workers sit once, in hours that they offered"
const declined_rule = "nobody sits at a session that they declined"
const limit_rule = "no session takes a worker over their limit"
const start_rule = "a session that has started keeps its size and its workers"
const record_rule = "a replacement is recorded as it's made, and for good"
const room_rule = "the room isn't overbooked"

// Returns the rule that an edit breaks if no revision follows it.
fn broken_in(before: State, now: Moment, make_edit: fn(edit State)) -> Text? {
  broken_as(manager_role, before, now, make_edit)
}

fn broken_as(role: Int, before: State, now: Moment, make_edit: fn(edit State)) -> Text? {
  var after = copy before, tx = saved_state.fake_tx("meg", now, role)
  make_edit(edit after)
  guard_schedule(before, after, edit tx)
  tx.broken_rule.map(rule => "{rule.text()}")
}

// An office that plans to check its 400 envelopes on the morning of the 3rd, in the session "s".
fn planned_office() -> State {
  var state = office(received: 400)
  book_in(edit state, "s", :checking, morning(3))
  state
}

fn broken_by(make_edit: fn(edit State)) -> Text? {
  broken_in(planned_office(), march(2, 9), make_edit)
}

fn State.change(edit self, id: Str, make_edit: fn(edit Session) fails session.Refusal) {
  _ = @sessions.update(id, make_edit) catch _ { panic("the session allows it") }
}

fn State.add_envelope(edit self, id: Str) {
  @change(id, session => session.resize(session.envelopes + 1, session.tables))
}

fn State.reseat(edit self, envelopes: Size, tables: [Size]) {
  @change("s", session => session.resize(envelopes, tables.map(at => session.tables[at])))
}

expect broken_by(state => state.reseat(400, [1, 0])) is none

expect broken_by(state => squeeze_in(edit state, "new", :opening, on_march(3, 12, 13), march(2, 9)))
  is none

test "a session can't be planned beyond its envelopes" {
  expect broken_by(state => state.reseat(401, [0, 1])) == supply_rule
  expect broken_by(state => {
    squeeze_in(edit state, "new", :opening, on_march(4, 9, 12), march(2, 9))
    state.change("new", session => session.resize(401, []))
  }) == supply_rule
}

test "a session can count on a delivery only if it's due by the start, and hasn't been counted" {
  var before = office(received: 0)
  post = Delivery { due_at: march(3, 8), expected: 400 }
  before.deliveries.put("post", post)
  book_in(edit before, "s", :checking, morning(3))

  (changed, rule) = each<(Delivery, Str?)>(
    (Delivery { ..post, due_at: march(3, 9) }, none),
    (Delivery { ..post, due_at: march(3, 9) + 1us }, supply_rule),
    (Delivery { ..post, expected: 399 }, supply_rule),
    (Delivery { ..post, received: 0 }, supply_rule),
  )
  expect broken_in(before, march(2, 9), state => state.deliveries.put("post", changed)) == rule
}

test "two sessions can't count on the same envelopes" {
  var before = office(received: 700)
  book_in(edit before, "first", :checking, morning(3))
  book_in(edit before, "second", :checking, morning(4))
  expect broken_in(before, march(2, 9), state => state.add_envelope("second")) == supply_rule
}

test "a session can't count on envelopes that will be set aside, or on part of one" {
  var before = office(received: 401), election = samples.election()
  election.speeds.checking.set_aside_per_thousand = 100
  election.speeds.opening.set_aside_per_thousand = 250
  before.election = election
  for at, step in Step.all { book_in(edit before, step.name, step, morning(3 + at)) }
  expect before.sessions.get("opening")?.envelopes == 360
  expect before.sessions.get("flattening")?.envelopes == 270

  expect broken_in(before, march(2, 9), _ => {}) is none
  id = each("checking", "opening", "flattening")
  expect broken_in(before, march(2, 9), state => state.add_envelope(id)) == supply_rule
}

test "a session can't count on one that comes after it, or that's canceled" {
  var before = planned_office()
  squeeze_in(edit before, "new", :opening, on_march(3, 8, 9), march(1, 9))
  book_in(edit before, "next", :opening, morning(4))
  expect broken_in(before, march(2, 9), state => state.add_envelope("new")) == supply_rule
  expect broken_in(before, march(2, 9), state => state.change("s", session => session.cancel()))
    == supply_rule
}

test "a session can't have too many tables or too few" {
  expect broken_by(state => state.reseat(300, [0, 1])) == tables_rule
  expect broken_by(state => state.reseat(301, [0])) == tables_rule
  expect broken_by(state => state.reseat(0, [0])) == tables_rule
  expect broken_by(state => state.reseat(1, [])) == tables_rule
}

test "a worker can't sit twice, outside their hours, unapproved or under another affiliation" {
  expect broken_by(state => state.reseat(400, [0, 0])) == seating_rule
  expect broken_by(state => state.hours.put("r1", Hours([on_march(3, 9, 12)]))) is none
  expect broken_by(state => state.hours.put("r1", Hours([on_march(3, 9, 11)]))) == seating_rule
  expect broken_by(state => state.hours.put("r1", Hours([on_march(3, 10, 12)]))) == seating_rule
  expect broken_by(state => state.hours.remove("r1")) == seating_rule
  expect broken_by(state => state.remove_person("b2")) == seating_rule
  expect broken_by(state => {
    _ = state.people.update("r1", person => person.is_approved = false)
  }) == seating_rule

  expect broken_by(state => {
    _ = state.people.update("r1", person => person.role = :worker("Blue"))
  }) == seating_rule
}

test "a notice or a start can't be given a false time" {
  expect broken_by(state => squeeze_in(edit state, "new", :opening, on_march(3, 8, 9), march(1, 9)))
    == notice_rule
  expect broken_by(state => state.change("s", session => session.start(march(3, 9)))) == notice_rule
}

test "the room can't be overbooked with sessions or tables" {
  expect broken_by(
    state => squeeze_in(edit state, "new", :opening, on_march(3, 11, 13), march(2, 9))
  ) == room_rule
  expect broken_by(state => state.election = Election { ..samples.election(), tables: 2 }) is none
  expect broken_by(state => state.election = Election { ..samples.election(), tables: 1 })
    == room_rule
}

test "a session can't have more observers than the room has places" {
  (observers, rule) = each<(Int, Str?)>((2, none), (3, room_rule))
  expect broken_by(state => state.change("s", session => {
    for number in 0..observers { session.reserve("o{number}", places: 9) }
  })) == rule
}

test "a session can't start while another is running" {
  var before = office(received: 700)
  book_in(edit before, "first", :checking, morning(3))
  book_in(edit before, "second", :checking, morning(4))
  before.change("first", session => session.start(march(3, 9)))
  expect broken_in(before, march(4, 9), state => {
    state.change("second", session => session.start(march(4, 9)))
  }) == room_rule
}

// Returns the rule that's broken if "s" starts on time, in a change that also makes this edit.
fn broken_at_start(make_edit: fn(edit State)) -> Text? {
  broken_in(planned_office(), march(3, 9), state => {
    state.change("s", session => session.start(march(3, 9)))
    make_edit(edit state)
  })
}

test "the seating that a session starts with is audited" {
  expect broken_at_start(_ => {}) is none
  expect broken_at_start(state => state.reseat(300, [1])) is none
  expect broken_at_start(state => state.reseat(300, [0, 1])) == tables_rule
  expect broken_at_start(state => state.reseat(301, [0])) == tables_rule
  expect broken_at_start(state => state.reseat(0, [])) == tables_rule
  expect broken_at_start(state => state.reseat(400, [0, 0])) == seating_rule
  expect broken_at_start(state => state.hours.put("r1", Hours([on_march(3, 8, 11)])))
    == seating_rule
}

test "a session can't be planned or started with someone who has declined it" {
  (worker, rule) = each<(Str, Str?)>(("r1", declined_rule), ("b2", declined_rule), ("r3", none))
  expect broken_by(state => state.set_answer("s", worker, :declined)) == rule
  expect broken_at_start(state => state.set_answer("s", worker, :declined)) == rule
}

test "a session can't be planned or started over either limit" {
  (hours, rule) = each<(limits.MaxHours, Str?)>((3, none), (2, limit_rule))
  expect broken_by(state => state.limits.put("b2", hours)) == rule
  expect broken_at_start(state => state.limits.put("r1", hours)) == rule
  expect broken_by(state => {
    state.limits.put("b2", 24)
    state.election = Election { ..samples.election(), max_hours: hours }
  }) == rule
}

test "a shift that has started counts toward a limit, but can't break one by itself" {
  var before = office(received: 1_200)
  book_in(edit before, "s", :checking, morning(3))
  before.change("s", session => session.start(march(3, 9)))
  expect broken_in(before, march(3, 10), state => state.limits.put("r1", 1)) is none

  (hour, rule) = each<(Int, Str?)>((9, none), (8, limit_rule))
  book_in(edit before, "next", :checking, on_march(4, hour, hour + 3))
  expect broken_in(before, march(3, 10), state => state.limits.put("r1", 3)) == rule
}

test "a running session can't count on a delivery that's only expected" {
  expect broken_at_start(state => {
    state.deliveries.put("post", Delivery { due_at: march(3, 8), expected: 1 })
    state.add_envelope("s")
  }) == supply_rule
}

test "a running session keeps its size and its workers, whatever else changes" {
  var before = planned_office()
  before.change("s", session => session.start(march(3, 9)))
  now = march(3, 10)
  expect broken_in(before, now, state => state.remove_person("r1")) is none
  expect broken_in(before, now, state => state.change("s", session => session.reserve("o", 2)))
    is none

  expect broken_in(before, now, state => state.reseat(399, [0, 1])) == start_rule
  expect broken_in(before, now, state => state.reseat(400, [1, 0])) == start_rule
}

test "a notice can't be altered, withdrawn or brought back" {
  (step, span, announced_at) = each(
    (Step.opening, on_march(3, 9, 12), march(1, 9)),
    (Step.checking, on_march(3, 8, 12), march(1, 8)),
    (Step.checking, on_march(3, 9, 13), march(1, 9)),
    (Step.checking, on_march(3, 9, 12), march(1, 8)),
  )
  altered = Session.announce(step, span, samples.election(), announced_at)
  expect broken_by(state => state.sessions.put("s", altered)) == notice_rule
  expect broken_by(state => state.sessions.remove("s")) == notice_rule

  var canceled = planned_office()
  canceled.change("s", session => session.cancel())
  expect broken_in(canceled, march(3, 8), state => {
    if planned_office().sessions.get("s") is some(planned) { state.sessions.put("s", planned) }
  }) == notice_rule
}

// "s" is running with r1 at its first table and r2 at its second, and r3 is free.
fn running_office() -> State {
  var state = planned_office()
  state.change("s", session => session.start(march(3, 9)))
  state.people.insert("r3", Person { name: "r3", role: :worker("Red"), is_approved: true })
  state.hours.insert("r3", Hours([on_march(3, 9, 12)]))
  state
}

fn State.replace_red(edit self, worker: Str, stand_in: Str, at: Moment = march(3, 10)) {
  red = Worker { id: stand_in, name: stand_in, affiliation: "Red" }
  @change("s", session => session.replace(0, worker, red, at))
}

// Returns the rule that's broken if r3 replaces r1, in a change that also makes this edit.
fn broken_at_replacement(make_edit: fn(edit State)) -> Text? {
  broken_in(running_office(), march(3, 10), state => {
    state.replace_red("r1", "r3")
    make_edit(edit state)
  })
}

test "a replacement is the manager's, and changes one seat and no tray" {
  expect broken_at_replacement(_ => {}) is none
  expect broken_at_replacement(state => state.reseat(399, [0, 1])) == start_rule
  expect broken_at_replacement(state => state.reseat(400, [1, 0])) == start_rule
  expect broken_at_replacement(state => state.reseat(400, [0])) == start_rule

  rule = "only the manager replaces a worker, and that changes no tray"
  expect broken_at_replacement(state => state.ledger = office(received: 401).ledger) == rule
  expect broken_as(0, running_office(), march(3, 10), state => state.replace_red("r1", "r3"))
    == rule
}

test "a replacement can't be given a false time, rewritten or forgotten" {
  var before = running_office()
  now = march(3, 11)
  expect broken_in(before, now, state => state.replace_red("r1", "r3")) == record_rule

  // Each of these has the same workers as at the start.
  var rewritten = copy before
  for (worker, stand_in) in [("r1", "r3"), ("r3", "r1")] {
    before.replace_red(worker, stand_in)
    rewritten.replace_red(worker, stand_in, at: now)
  }

  other = each(rewritten, running_office()).sessions.get("s") else panic("it's running")
  expect broken_in(before, now, state => state.sessions.put("s", other)) == record_rule
}

test "a finished session can't be given a replacement" {
  var finished = running_office(), replaced = running_office()
  replaced.replace_red("r1", "r3")
  outcome = Outcome { passed: 0, set_aside: 0 }
  finished.change("s", session => session.finish(outcome))
  replaced.change("s", session => session.finish(outcome))
  late = replaced.sessions.get("s") else panic("it's finished")
  expect broken_in(finished, march(3, 10), state => state.sessions.put("s", late)) == record_rule
}

test "a stand-in has to be approved, unseated, free and within their limit" {
  rule = "a stand-in is free for the session"
  expect broken_in(running_office(), march(3, 10), state => state.replace_red("r1", "r2")) == rule
  expect broken_at_replacement(state => state.remove_person("r3")) == rule
  expect broken_at_replacement(state => state.hours.put("r3", Hours([on_march(3, 10, 12)]))) == rule
  expect broken_at_replacement(state => state.set_answer("s", "r3", :declined)) == rule
  expect broken_at_replacement(state => state.limits.put("r3", 2)) == limit_rule
  expect broken_at_replacement(state => state.limits.put("r3", 3)) is none

  // Those who stay aren't checked again.
  expect broken_at_replacement(state => state.limits.put("b1", 2)) is none
  expect broken_at_replacement(state => state.remove_person("b1")) is none
}
