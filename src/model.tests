// A slow, plain election office, written from SPEC.md, README.md and NOTES.md. It calls none of the
// server's code. Times are whole hours from the start of March, and the clock is just past `now`.
import ./election { Election }
import ./samples { march }
import ./session { Status }
import ./steps { Step }

pub fn time(hour: Int) -> Moment { march(1, hour) }

// The codes that the server has to refuse with.
pub type Refused =
  | short_notice
  | after_counting
  | room_taken
  | no_pair
  | no_work
  | no_place
  | not_planned
  | not_seated
  | not_running
  | too_early
  | session_over
  | session_running
  | too_few_waiting
  | does_not_add_up
  | already_counted
  | already_seated
  | same_affiliation
  | outside_hours
  | declined
  | over_limit

pub data Booking {
  id: Text,
  step: Step,
  from: Int,
  to: Int,
  booked_at: Int,
  status: Status = :planned,
  envelopes: Int = 0,
  tables: Int = 0,
  observers: List<Text> = [],
  seated: List<Text> = [],  // The model says who sits, and learns who's with whom from the server.
  confirmed: Set<Text> = Set(),
  declined: Set<Text> = Set(),
  stood_down: Set<Text> = Set(),
  replacements: List<Text> = [],  // as in "table 1 at 9: rita by rex"
}

pub data Post { id: Text, due: Int, expected: Int, received: Int? = none }
pub data Helper { name: Text, party: Text, free_hours: List<Int>, max_hours: Int? = none }

// The trays are those of the three steps, then the finished envelopes and then those set aside.
pub data Office {
  now: Int,
  settings: Election,
  trays: [Int; 5] = [0; 5],
  posts: List<Post> = [],
  helpers: List<Helper> = [],
  dismissed: List<Helper> = [],
  bookings: List<Booking> = [],  // in order of time
}

pub fn Booking.is_to_come(self) -> Bool { @status is :planned | :running }

fn Booking.has_started(self) -> Bool { @status is :running | :finished }

pub fn Office.limit_of(self, helper: Helper) -> Int? {
  [helper.max_hours, @settings.max_hours.map(it => Int(it))].filter_map(it => it).min()
}

pub fn Office.shifts_of(self, helper: Helper) -> List<Booking> {
  @bookings.filter(it => it.seated.has(helper.name))
}

fn Office.fits_limit(self, helper: Helper, booking: Booking, with_later: Bool) -> Bool {
  limit = @limit_of(helper) else return true
  shifts = [booking] + @shifts_of(helper).filter(it => {
    it.id != booking.id and (with_later or it.has_started() or it.from < booking.from)
  })

  every day in booking.from - 24..=booking.to {
    shifts.sum(it => max(min(it.to, day + 24) - max(it.from, day), 0)) <= limit
  }
}

fn Helper.has_offered(self, booking: Booking) -> Bool {
  every hour in booking.from..booking.to { @free_hours.has(hour) }
}

pub fn Office.is_free(self, helper: Helper, booking: Booking) -> Bool {
  helper.has_offered(booking)
    and not booking.declined.has(helper.name)
    and @fits_limit(helper, booking, with_later: false)
}

pub fn Office.received(self) -> Int { @posts.sum(post => post.received else 0) }

pub fn Office.running(self) -> Booking? { @bookings.first_where(it => it.status is :running) }

fn Office.table_work(self, booking: Booking) -> Int {
  @settings.speeds.at(booking.step).per_table_hour * (booking.to - booking.from)
}

// Pairs off the two largest parties, for as long as there are two and a table is free.
fn Office.tables_possible(self, booking: Booking) -> Int {
  var left = @settings.affiliations.map(party => {
    @helpers.count(helper => helper.party == party and @is_free(helper, booking))
  })

  for tables in 0..@settings.tables {
    left.sort_by(free => -Int(free))
    if left[1] == 0 { return tables }
    left[0] -= 1
    left[1] -= 1
  }

  @settings.tables
}

// The envelopes that are planned for a step, in sessions that are over by that hour.
fn Office.done_by(self, step: Step, hour: Int) -> Int {
  @bookings.sum(it => if it.is_to_come() and it.step == step and it.to <= hour {
    it.envelopes
  } else {
    0
  })
}

fn Office.waiting_for(self, booking: Booking) -> Int {
  (step, hour) = (booking.step, booking.from)
  added = if step is :checking {
    @posts.sum(post => if post.received is none and post.due <= hour { post.expected } else { 0 })
  } else {
    previous = Step.all[Int(step) - 1]
    @done_by(previous, hour) * (1_000 - @settings.speeds.at(previous).set_aside_per_thousand)
      / 1_000
  }

  @trays[Int(step)] + added - @done_by(step, hour)
}

fn Office.set_size(edit self, at: Int, envelopes: Int) {
  var tables = 0
  while tables * @table_work(@bookings[at]) < envelopes { tables += 1 }
  (@bookings[at].envelopes, @bookings[at].tables) = (envelopes, tables)
  @seat(at, @choose(@bookings[at]))
}

// A free helper's place in the order of seats, lowest first.
fn Office.priority(self, helper: Helper, booking: Booking) -> (Int, Int, Int) {
  seat = booking.seated.find(helper.name) else {
    group = if @fits_limit(helper, booking, with_later: true) { 3 } else { 4 }
    return (group, @shifts_of(helper).sum(it => it.to - it.from), 0)
  }

  partner = booking.seated[if seat % 2 == 0 { seat + 1 } else { seat - 1 }]
  is_whole = @helpers.any(it => it.name == partner and @is_free(it, booking))
  if not booking.confirmed.has(helper.name) {
    return (2, if is_whole { 0 } else { 1 }, seat)
  }

  (1, if not is_whole { 2 } else if booking.confirmed.has(partner) { 0 } else { 1 }, seat)
}

fn Office.choose(self, booking: Booking) -> List<Text> {
  var chosen = List<Helper>()
  for helper in @helpers
      .filter(it => @is_free(it, booking))
      .sorted_by(it => @priority(it, booking)) {
    has_half = chosen.count(it => it.party == helper.party) == booking.tables
    if chosen.size < 2 * booking.tables and not has_half { chosen.push(helper) }
  }

  chosen.map(helper => helper.name)
}

fn Office.seat(edit self, at: Int, names: List<Text>) {
  edit booking = @bookings[at]
  for name in booking.confirmed.keys() {
    if not names.has(name) { booking.stood_down.add(name) }
  }

  booking.confirmed.retain(name => names.has(name))
  booking.stood_down.retain(name => not names.has(name))
  if Set.of(names) != Set.of(booking.seated) { booking.seated = names }
}

pub fn Office.revise(edit self) {
  for at in 0..@bookings.size {
    booking = copy @bookings[at]
    if booking.status is not :planned { continue }
    if booking.to <= @now {
      @bookings[at].status = :missed
      @set_size(at, 0)
    } else {
      capacity = @tables_possible(booking) * @table_work(booking)
      @set_size(at, min(@waiting_for(booking), capacity))
    }
  }
}

fn Office.check_times(self, booking: Booking) {
  if booking.from <= booking.booked_at + @settings.notice_hours { fail Refused.short_notice }
  if time(booking.to) > @settings.counting_starts_at { fail Refused.after_counting }
}

// Returns its position.
pub fn Office.announce(edit self, booking: Booking) -> Int {
  @check_times(booking)
  if @bookings.any(it => it.is_to_come() and it.from < booking.to and booking.from < it.to) {
    fail Refused.room_taken
  }

  at = @bookings.count(it => it.from <= booking.from)
  @bookings.insert(at, booking)
  at
}

pub fn Office.book(edit self, booking: Booking) {
  at = @announce(booking)
  @revise()
  if @tables_possible(@bookings[at]) == 0 { fail Refused.no_pair }
  if @bookings[at].envelopes == 0 { fail Refused.no_work }
}

pub fn Office.cancel(edit self, at: Int) {
  if @bookings[at].status is not :planned { fail Refused.not_planned }
  @bookings[at].status = :canceled
  @set_size(at, 0)
}

pub fn Office.start(edit self, at: Int) {
  booking = copy @bookings[at]
  if booking.status is not :planned { fail Refused.not_planned }
  if @now < booking.from { fail Refused.too_early }
  if @running() is not none { fail Refused.room_taken }
  if @tables_possible(booking) == 0 { fail Refused.no_pair }

  @set_size(at, min(booking.envelopes, @trays[Int(booking.step)]))
  if @bookings[at].envelopes == 0 { fail Refused.no_work }
  @bookings[at].status = :running
}

pub fn Office.replace(edit self, at: Int, name: Str, stand_in: Helper) {
  booking = copy @bookings[at]
  if booking.status is not :running { fail Refused.not_running }
  seat = booking.seated.find_where(it => it == name) else fail Refused.not_seated
  if booking.seated.has(stand_in.name) { fail Refused.already_seated }

  partner = booking.seated[if seat % 2 == 0 { seat + 1 } else { seat - 1 }]
  if (@helpers + @dismissed).any(it => it.name == partner and it.party == stand_in.party) {
    fail Refused.same_affiliation
  }

  if not stand_in.has_offered(booking) { fail Refused.outside_hours }
  if booking.declined.has(stand_in.name) { fail Refused.declined }
  if not @fits_limit(stand_in, booking, with_later: false) { fail Refused.over_limit }

  @seat(at, booking.seated.map(it => if it == name { stand_in.name } else { it }))
  @bookings[at].replacements.push("table {seat / 2 + 1} at {@now}: {name} by {stand_in.name}")
}

pub fn Office.finish(edit self, at: Int, passed: Int, set_aside: Int) {
  if @bookings[at].status is not :running { fail Refused.not_running }
  tray = Int(@bookings[at].step)
  if passed + set_aside > @trays[tray] { fail Refused.too_few_waiting }
  @trays[tray] -= passed + set_aside
  @trays[tray + 1] += passed
  @trays[4] += set_aside
  @bookings[at].status = :finished
}

pub fn Office.count_post(edit self, at: Int, received: Int) {
  @trays[0] += received - (@posts[at].received else 0)
  @posts[at].received = received
  if @trays[0] < 0 { fail Refused.too_few_waiting }
  if @running() is some(booking) and booking.envelopes > @trays[Int(booking.step)] {
    fail Refused.session_running
  }
}

pub fn Office.count_post_and_trays(edit self, at: Int, received: Int, trays: [Int; 5]) {
  @posts[at].received = received
  @recount(trays)
}

pub fn Office.remove_post(edit self, at: Int) {
  if @posts.remove(at).received is not none { fail Refused.already_counted }
}

pub fn Office.recount(edit self, trays: [Int; 5]) {
  if @running() is not none { fail Refused.session_running }
  if trays.sum() != @received() { fail Refused.does_not_add_up }
  @trays = trays
}

pub fn Office.set_place(edit self, at: Int, observer: Str, is_wanted: Bool) {
  if not @bookings[at].is_to_come() { fail Refused.session_over }
  @bookings[at].observers.retain(holder => holder != observer)
  if is_wanted { @bookings[at].observers.push(observer) }
  if @bookings[at].observers.size > @settings.observer_places { fail Refused.no_place }
}

pub fn Office.remove_observer(edit self, observer: Str) {
  for edit booking in @bookings {
    if booking.is_to_come() { booking.observers.retain(holder => holder != observer) }
  }
}

pub fn Office.answer(edit self, at: Int, name: Str, word: Str) {
  edit booking = @bookings[at]
  if word != "none" and booking.status is not :planned { fail Refused.not_planned }
  if word == "confirmed" and not booking.seated.has(name) { fail Refused.not_seated }
  _ = booking.confirmed.swap_remove(name)
  _ = booking.declined.swap_remove(name)
  _ = booking.stood_down.swap_remove(name)
  if word == "confirmed" { booking.confirmed.add(name) }
  if word == "declined" { booking.declined.add(name) }
}

pub fn Office.change_settings(edit self, settings: Election) {
  @settings = settings
  for booking in @bookings.filter(it => it.is_to_come()) {
    if booking.observers.size > settings.observer_places { fail Refused.no_place }
    if booking.status is :planned { @check_times(booking) }
    if booking.status is :running and booking.tables > settings.tables {
      fail Refused.session_running
    }
  }
}
