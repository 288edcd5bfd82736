// These tests break each rule on purpose. The routes never do, so nothing else would notice if a
// rule were weakened.
import ./samples { march, office, on_march }
import ./schedule
import ./spans { Hours, Span }

// Returns the rule that an edit breaks, in an office that plans to check 400 envelopes on the 3rd.
fn broken_by(make_edit: fn(edit State)) -> Text? {
  var before = office(received: 400)
  _ = schedule.book(edit before, "s", :checking, on_march(3, 9, 12), march(1, 9))
  var after = copy before, tx = saved_state.fake_tx("r1", march(2, 9))
  make_edit(edit after)
  guard_schedule(before, after, edit tx)
  tx.broken_rule.map(rule => "{rule.text()}")
}

fn State.reseat(edit self, envelopes: Size, tables: [Size]) {
  _ = @sessions.update(
    "s",
    session => session.resize(envelopes, tables.map(at => session.tables[at])),
  )
}

fn State.add_session(edit self, span: Span, announced_at: Moment) {
  session = Session.announce(:opening, span, samples.election(), announced_at) catch _ {
    panic("it's in time")
  }

  @sessions.insert("new", session)
}

expect broken_by(state => state.reseat(400, [1, 0])) is none
expect broken_by(state => state.add_session(on_march(3, 12, 13), march(2, 9))) is none

test "a session can't be planned beyond its envelopes" {
  rule = "no session outruns the envelopes that reach it"
  expect broken_by(state => state.reseat(401, [0, 1])) == rule
  expect broken_by(state => {
    state.add_session(on_march(4, 9, 12), march(2, 9))
    _ = state.sessions.update("new", session => session.resize(401, []))
  }) == rule
}

test "a session can't have too many tables or too few" {
  expect broken_by(state => state.reseat(300, [0, 1])) == "tables match the work"
  expect broken_by(state => state.reseat(301, [0])) == "tables match the work"
}

test "a worker can't sit twice, outside their hours or under another affiliation" {
  rule = "workers sit once, in hours that they offered"
  expect broken_by(state => state.reseat(400, [0, 0])) == rule
  expect broken_by(state => state.hours.put("r1", Hours([on_march(3, 9, 11)]))) == rule
  expect broken_by(state => {
    _ = state.people.update("r1", person => person.role = :worker("Blue"))
  }) == rule
}

test "a notice or a start can't be given a false time" {
  rule = "no session starts before its notice period ends"
  expect broken_by(state => state.add_session(on_march(3, 8, 9), march(1, 9))) == rule
  expect broken_by(state => {
    _ = state.sessions.update("s", session => session.start(march(3, 9))) catch _ {
      panic("it's in time")
    }
  }) == rule
}

test "the room can't be overbooked" {
  rule = "the room isn't overbooked"
  expect broken_by(state => state.add_session(on_march(3, 11, 13), march(2, 9))) == rule
  expect broken_by(state => state.election = Election { ..samples.election(), tables: 1 }) == rule
}
