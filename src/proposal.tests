import ./limits { MaxHours }
import ./samples { march, office, on_march }
import ./state { Delivery }

const now = march(1, 9)

// The sample office, with a limit, and with slots that are given in hours from March 3.
fn limited_office(received: Batch, max_hours: MaxHours?, slots: [(Int, Int)]) -> State {
  var state = office(received)
  state.election = Election { ..samples.election(), max_hours }
  for (from, to) in slots { state.slots.put(march(3, from), on_march(3, from, to)) }
  state
}

fn plan_for(state: State) -> Proposal {
  propose(state, state.election else panic("the office has an election"), now)
}

fn listed(plan: Proposal) -> Text {
  each_one = plan.additions.map(addition => {
    "{(addition.span.starts_at - march(3, 0)) / 1h} {addition.step} {addition.envelopes}"
  })

  each_one.join(", ")
}

fn book(edit state: State, step: Step, from: Int, to: Int) {
  _ = schedule.book(edit state, "booked {from}", step, on_march(3, from, to), now)
}

test "a slot with no work uses up nobody's hours" {
  var state = limited_office(0, 3, [(9, 12), (13, 16)])
  state.deliveries.put("post", Delivery { due_at: march(3, 13), expected: 600 })
  expect listed(plan_for(state)) == "13 checking 600"
}

test "it keeps looking for slots that can be staffed, however many can't" {
  state = limited_office(600, 1, List.filled_by(160, hour => (Int(hour), hour + 1)))
  expect listed(plan_for(state))
    == "0 checking 200, 24 checking 200, 48 checking 200, 72 opening 400, 96 opening 200, "
      + "97 flattening 300, 120 flattening 300"
}

test "it shares the hours that there are among the steps" {
  // Each day has 6 table-hours, so the five days can finish 1,200 and no more.
  slots = List.filled_by(15, at => (24 * (at / 3) + 3 * (at % 3), 24 * (at / 3) + 3 * (at % 3) + 3))
  additions = plan_for(limited_office(5_000, 3, slots)).additions
  expect additions.sum(added => if added.step is :flattening { added.envelopes } else { 0 })
    >= 1_200
}

test "it takes a booked session's workers only if that gets more done" {
  var state = limited_office(600, 3, [(9, 12), (40, 43), (64, 67)])
  book(edit state, :checking, 13, 16)
  expect listed(plan_for(state)) == "40 opening 600, 64 flattening 600"

  state = limited_office(600, 3, [(9, 12), (40, 43), (64, 67)])
  book(edit state, :checking, 13, 14)
  expect listed(plan_for(state)) == "9 checking 600, 40 opening 600, 64 flattening 600"
}

type Batch = Int where 0 <= it <= 5_000
type Gap = Int where 0 <= it <= 8
type Length = Int where 1 <= it <= 4
type Few = Int where 1 <= it <= 8

// Each is a gap and a length, and is a slot unless it has a step to be booked for.
type Times = List<(Gap, Length, Step?)> where it.size <= 12

test "booking a plan gives just what it said" (
  times: Times,
  post: (Batch, Batch, Gap),
  max_hours: Few?,
  own_limits: [Few?; 4],
) {
  var state = limited_office(post.0, max_hours, []), hour = 0
  state.deliveries.put("post", Delivery { due_at: march(3, 5 * post.2), expected: post.1 })
  for at, id in ["r1", "r2", "b1", "b2"] {
    if own_limits[at] is some(hours) { state.limits.put(id, hours) }
  }

  for (gap, length, step) in times {
    hour += gap + length
    state.slots.put(march(3, hour - length), on_march(3, hour - length, hour))
    var booked = copy state
    book(edit booked, step else continue, hour - length, hour) catch _ { continue }
    state = booked
  }

  plan = plan_for(state)
  for at, added in plan.additions {
    schedule.announce(edit state, "{at}", added.step, added.span, now)
  }

  schedule.revise(edit state, now)
  for at, added in plan.additions {
    expect added.envelopes > 0 and state.sessions.get("{at}")?.envelopes == added.envelopes
  }

  sessions = schedule.upcoming(state)
  done = total(sessions.map(((_, it)) => Load { step: it.step, envelopes: it.envelopes }))
  expect plan.still_needed == schedule.forecast_of(state, samples.election()).shortfalls(done)
}
