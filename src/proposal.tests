import random
import ./booking
import ./limits { MaxHours }
import ./person { Person }
import ./revision
import ./samples { book_in, march, morning, office, on_march }
import ./schedule
import ./spans { Hours, Span }
import ./state { Delivery }
import ./steps { per_step, Step }

const now = march(1, 9)

// The sample office, with a limit, and with slots that are given in hours from March 3.
fn limited_office(received: Batch, max_hours: MaxHours?, slots: [(Int, Int)]) -> State {
  var state = office(received)
  state.election = Election { ..samples.election(), max_hours }
  for (from, to) in slots { state.slots.put(march(3, from), on_march(3, from, to)) }
  state
}

fn plan_for(state: State) -> Proposal {
  propose(state, state.election else panic("the office has an election"), now)
}

fn listed(plan: Proposal) -> Text {
  each_one = plan.additions.map(addition => {
    "{(addition.span.starts_at - march(3, 0)) / 1h} {addition.step} {addition.envelopes}"
  })

  each_one.join(", ")
}

test "a slot with no work uses up nobody's hours" {
  var state = limited_office(0, 3, [(9, 12), (13, 16)])
  state.deliveries.put("post", Delivery { due_at: march(3, 13), expected: 600 })
  expect listed(plan_for(state)) == "13 checking 600"
}

test "it keeps looking for slots that can be staffed, however many can't" {
  state = limited_office(600, 1, List.filled_by(160, hour => (Int(hour), hour + 1)))
  expect listed(plan_for(state))
    == "0 checking 200, 24 checking 200, 48 checking 200, 72 opening 400, 96 opening 200, "
      + "97 flattening 300, 120 flattening 300"
}

test "it shares the hours that there are among the steps" {
  // Each day has 6 table-hours, so the five days can finish 1,200 and no more.
  slots = List.filled_by(15, at => (24 * (at / 3) + 3 * (at % 3), 24 * (at / 3) + 3 * (at % 3) + 3))
  additions = plan_for(limited_office(5_000, 3, slots)).additions
  expect additions.sum(added => if added.step is :flattening { added.envelopes } else { 0 })
    >= 1_200
}

test "it takes a booked session's workers only if that gets more done" {
  var state = limited_office(600, 3, [(9, 12), (40, 43), (64, 67)])
  book_in(edit state, "s", :checking, on_march(3, 13, 16))
  expect listed(plan_for(state)) == "40 opening 600, 64 flattening 600"

  state = limited_office(600, 3, [(9, 12), (40, 43), (64, 67)])
  book_in(edit state, "s", :checking, on_march(3, 13, 14))
  expect listed(plan_for(state)) == "9 checking 600, 40 opening 600, 64 flattening 600"
}

type Batch = Int where 0 <= it <= 5_000
type Gap = Int where 0 <= it <= 8
type Length = Int where 1 <= it <= 4
type Few = Int where 1 <= it <= 8

// Each is a gap and a length, and is a slot unless it has a step to be booked for.
type Times = List<(Gap, Length, Step?)> where it.size <= 12

fn fill_diary(edit state: State, times: Times) {
  var hour = 0
  for (gap, length, step) in times {
    hour += gap + length
    slot = on_march(3, hour - length, hour)
    state.slots.put(slot.starts_at, slot)
    var booked = copy state
    book_in(edit booked, "booked {hour - length}", step else continue, slot) catch _ { continue }
    state = booked
  }
}

fn book_plan(edit state: State, plan: Proposal) {
  for at, added in plan.additions {
    booking.announce(edit state, "{at}", added.step, added.span, now)
  }

  revision.revise(edit state, now)
}

fn work_planned(state: State) -> Progress {
  sessions = schedule.upcoming(state)
  per_step(step => sessions.sum(((_, it)) => if it.step == step { Int(it.envelopes) } else { 0 }))
}

test "booking a plan gives just what it said" (
  times: Times,
  post: (Batch, Batch, Gap),
  max_hours: Few?,
  own_limits: [Few?; 4],
) {
  var state = limited_office(post.0, max_hours, [])
  state.deliveries.put("post", Delivery { due_at: march(3, 5 * post.2), expected: post.1 })
  for at, id in ["r1", "r2", "b1", "b2"] {
    if own_limits[at] is some(hours) { state.limits.put(id, hours) }
  }

  fill_diary(edit state, times)
  plan = plan_for(state)
  book_plan(edit state, plan)
  for at, added in plan.additions {
    expect added.envelopes > 0 and state.sessions.get("{at}")?.envelopes == added.envelopes
  }

  expect plan.still_needed
    == schedule.forecast_of(state, samples.election()).shortfalls(work_planned(state))
}

// Highest is best. Nothing is set aside, so more finished is also fewer waiting.
fn merit(state: State) -> (Int, Int) {
  done = work_planned(state)
  (done.flattening, done.checking + done.opening)
}

fn keeps_every_seat(before: State, after: State) -> Bool {
  schedule.upcoming(before).all(((id, was)) => {
    session = after.sessions.get(id) else return false
    was.tables.all(
      pair => session.has_seat_for(pair.first.id) and session.has_seat_for(pair.second.id)
    )
  })
}

// Tries every way of booking these slots by hand. It's none if they all cost someone a seat.
fn best_with_every_seat(before: State, state: State, slots: [Span]) -> (Int, Int)? {
  slot = slots.first() else return if keeps_every_seat(before, state) { merit(state) } else { none }
  var best = best_with_every_seat(before, state, slots[1..])
  for step in Step.all {
    var booked = copy state
    book_in(edit booked, "{slot.starts_at}", step, slot) catch _ { continue }
    best = [best, best_with_every_seat(before, booked, slots[1..])].filter_map(it => it).max()
  }

  best
}

type Sacks = Int where 0 <= it <= 6
type SlotNumber = Int where 0 <= it <= 6

// A limit of 24 hours never binds, but has the plan go by who sits where.
fn check_cost(
  lengths: [Length; 7],
  bookings: [(SlotNumber, Step); 3],
  sacks: [Sacks; 3],
  has_limit: Bool,
) {
  var state = limited_office(130 * sacks.sum(), if has_limit { 24 } else { none }, [])
  state.ledger.process(:checking, 130 * (sacks[1] + sacks[2]), 0)
  state.ledger.process(:opening, 130 * sacks[2], 0)
  fill_diary(edit state, List.filled_by(7, at => {
    (Gap(1), lengths[at], bookings.first_where(it => it.0 == 6 - at).map(it => it.1))
  }))

  var planned = copy state
  book_plan(edit planned, plan_for(state))
  if not keeps_every_seat(state, planned) {
    best = best_with_every_seat(state, state, state.slots.all().values())
    expect best is some(by_hand) and merit(planned) > by_hand
  }
}

test "a plan costs a booked session a worker only if it beats every plan that doesn't" (
  lengths: [Length; 7],
  bookings: [(SlotNumber, Step); 3],
  sacks: [Sacks; 3],
  has_limit: Bool,
) {
  set_time_limit(120s)
  check_cost(lengths, bookings, sacks, has_limit)
}

test "a plan doesn't cost a session a worker where it could take its pile and make that up again" {
  check_cost([1, 1, 3, 2, 2, 1, 1], [(0, :flattening); 3], [5, 4, 5], has_limit: false)
}

// Up to twelve days, whose slots are too many for the planner to try every plan. Extra workers come
// for the last day or two, and a few sessions have been booked by hand.
fn long_election(edit rng: random.Rng) -> State {
  (days, hours) = (5 + rng.below(8), [(9, 12), (13, 17), (18, 20)])
  var election = Election { ..samples.election(), tables: 8, counting_starts_at: march(20, 8) }
  for step in Step.all {
    election.speeds.at(step).per_table_hour = 100 + 50 * rng.below(5)
    election.speeds.at(step).set_aside_per_thousand = 20 * rng.below(2)
  }

  var state = State { election }
  state.ledger.receive(100 * days * (5 + rng.below(8)), earlier: 0)
  state.deliveries.put("post", Delivery { due_at: march(7, 8), expected: 500 * rng.below(3) })
  (last_day, extra_days) = (2 + days, rng.below(2))
  for number in 0..16 {
    (id, party) = ("worker {number}", ["Red", "Blue"][number % 2])
    first_day = if number < 2 { 3 } else { last_day - extra_days }
    state.people.insert(id, Person { name: id, role: :worker(party), is_approved: true })
    state.hours.insert(id, Hours([Span { starts_at: march(first_day, 0), ends_at: march(20, 0) }]))
  }

  for day in 3..=last_day {
    for (from, to) in hours { state.slots.put(march(day, from), on_march(day, from, to)) }
  }

  for _ in 0..rng.below(4) {
    var booked = copy state
    day = 3 + rng.below(days)
    book_in(edit booked, "booked {day}", Step.all[rng.below(3)], morning(day)) catch _ { continue }
    state = booked
  }

  state
}

test "with no limits, booking a plan leaves a second one nothing to add" (seed: u32) {
  set_time_limit(120s)
  var rng = random.new(seed)
  for _ in 0..3 {
    var state = long_election(edit rng)
    first = plan_for(state)
    book_plan(edit state, first)
    expect plan_for(state) == Proposal { additions: [], still_needed: first.still_needed }
    for at, added in first.additions {
      expect added.envelopes > 0 and state.sessions.get("{at}")?.envelopes == added.envelopes
    }
  }
}
