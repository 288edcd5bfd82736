// One session, from its announcement to its count.
import server/store
import ./election { Election }
import ./pairing { Pair, Worker }
import ./spans { Span }
import ./steps { Step }
import ./trays { Envelopes }

// A session is missed if it's still only planned when its time is over.
pub type Status = planned | running | finished | canceled | missed

// What was counted when a session finished.
pub data Outcome { passed: Envelopes, set_aside: Envelopes }

// The stand-in took the worker's seat at that time. Tables are numbered from 1.
pub data Replacement { table_number: Int, at: Moment, worker: Worker, stand_in: Worker }

pub type Session {
  pub readonly step: Step,
  pub readonly span: Span,
  pub readonly announced_at: Moment,
  pub readonly notice_ends_at: Moment,
  pub readonly status: Status = :planned,
  pub readonly envelopes: Size = 0,  // how many it's planned to process
  pub readonly tables: List<Pair> = [],
  pub readonly observers: List<Text> = [],
  pub readonly started_at: Moment? = none,
  pub readonly outcome: Outcome? = none,
  pub readonly replacements: List<Replacement> = [],  // oldest first
}
  // No session starts before the observers' notice period ends, on paper or in fact.
  claim @notice_ends_at <= @span.starts_at
  claim if @started_at is some(time) { @span.starts_at <= time }
  claim if @status is :running | :finished { @started_at is not none }

pub Session is store.Row
pub Session is Equal

pub type Refusal =
  | no_election
  | short_notice
  | after_counting
  | room_taken
  | no_work
  | no_pair
  | too_early
  | not_planned
  | not_seated
  | not_running
  | session_over
  | no_place

pub fn Session.announce(step: Step, span: Span, election: Election, now: Moment) -> Session {
  claim succeeds
    == (now + 1h * election.notice_hours <= span.starts_at
      and span.ends_at <= election.counting_starts_at)
  claim if succeeds {
    result.span == span
      and result.announced_at == now
      and result.notice_ends_at == now + 1h * election.notice_hours
  }

  if timing_refusal(span, election, now) is some(refusal) { fail refusal }
  Session { step, span, announced_at: now, notice_ends_at: now + election.notice() }
}

// Why a session that's announced at that time can't have this span, if there's a reason.
pub fn timing_refusal(span: Span, election: Election, announced_at: Moment) -> Refusal? {
  if span.starts_at < announced_at + election.notice() { return :short_notice }
  if span.ends_at > election.counting_starts_at { return :after_counting }
  none
}

pub spec fn Session.has_notice_of(self, other: Session) -> Bool {
  @step == other.step
    and @span == other.span
    and @announced_at == other.announced_at
    and @notice_ends_at == other.notice_ends_at
}

// Whether they were announced alike, started at the same time if at all, and have the same record.
pub spec fn Session.has_booking_of(self, other: Session) -> Bool {
  @has_notice_of(other) and @started_at == other.started_at and @replacements == other.replacements
}

// The index of that worker's table, and their partner.
pub fn Session.seat_of(self, worker_id: Str) -> (Size, Worker)? {
  claim match result {
    some((at, partner)) => at < @tables.size and @tables[at].partner_of(worker_id) == partner
    none => not pairing.sits(@tables, worker_id)
  }

  for at, pair in @tables {
    if pair.partner_of(worker_id) is some(partner) { return (at, partner) }
  }

  none
}

pub fn Session.has_seat_for(self, worker_id: Str) -> Bool {
  claim result == pairing.sits(@tables, worker_id)

  @seat_of(worker_id) is not none
}

pub fn Session.holds_room(self) -> Bool { @status is :planned | :running }

// Whether a new session can't have that span. A running session has the room until it's finished,
// so none can go ahead of it, which one could otherwise do if the clock were set back.
pub fn Session.is_in_the_way(self, span: Span) -> Bool {
  match @status {
    :planned => @span.overlaps(span)
    :running => span.starts_at < @span.ends_at
    :finished | :canceled | :missed => false
  }
}

pub fn Session.resize(edit self, envelopes: Size, take tables: List<Pair>) {
  require @holds_room()

  @envelopes = envelopes
  @tables = tables
}

pub fn Session.start(edit self, now: Moment) {
  claim succeeds == (old @status == :planned and @span.starts_at <= now < @span.ends_at)
  claim if succeeds { @started_at == now and @notice_ends_at <= now }

  if @status is not :planned or now >= @span.ends_at { fail Refusal.not_planned }
  if now < @span.starts_at { fail Refusal.too_early }
  @started_at = now
  @status = :running
}

// The worker has to be at that table, and the stand-in has to make a mixed pair with their partner.
pub fn Session.replace(
  edit self,
  table_index: Size,
  worker_id: Str,
  stand_in: Worker,
  now: Moment,
) {
  require @status is :running

  worker = @tables[table_index].replace(worker_id, stand_in)
  @replacements.push(Replacement { table_number: table_index + 1, at: now, worker, stand_in })
}

pub fn Session.finish(edit self, outcome: Outcome) {
  if @status is not :running { fail Refusal.not_running }
  @outcome = outcome
  @status = :finished
}

pub fn Session.cancel(edit self) {
  if @status is not :planned { fail Refusal.not_planned }
  @resize(0, [])
  @status = :canceled
}

pub fn Session.lapse_if_over(edit self, now: Moment) {
  if @status is :planned and now >= @span.ends_at {
    @resize(0, [])
    @status = :missed
  }
}

// Asking again changes nothing, so an observer never holds two places.
pub fn Session.reserve(edit self, observer: Str, places: Size) {
  claim succeeds
    == (@holds_room() and ((old @observers).has(observer) or (old @observers).size < places))
  claim if succeeds { @observers.has(observer) }
  claim (old @observers).is_prefix_of(@observers)
  claim @observers.size <= max(places, (old @observers).size)

  if not @holds_room() { fail Refusal.session_over }
  if @observers.has(observer) { return }
  if @observers.size >= places { fail Refusal.no_place }
  @observers.push(observer)
}

pub fn Session.release(edit self, observer: Str) { @observers.retain(holder => holder != observer) }
