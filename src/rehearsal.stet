// Works out what booking a plan would really give.
//
// The planner takes each period's capacity as fixed, but under a limit on hours it depends on who
// sat earlier. So a rehearsal sizes and staffs the plan's sessions, and reports what it found.
import ./allotment { Allotment, Allotter }
import ./answers { Answers }
import ./crew { table_capacity }
import ./election { Election }
import ./pairing { seated_ids }
import ./planner { Period }
import ./projection { Forecast, Load, no_progress, Progress }
import ./room { Room }
import ./schedule
import ./session { Session, timing_refusal }
import ./spans { Span }
import ./state { State }
import ./steps { per_step, Step }

// What a plan starts from. Its entries are in order of time.
pub type Diary { pub readonly forecast: Forecast, room: Room, entries: List<Entry> }

// A session to come, or else a slot that could still be booked.
data Entry { span: Span, booked: Booked? = none }

data Booked { session: Session, answers: Answers }

pub data Addition { step: Step, span: Span, envelopes: Int }

pub data Rehearsal {
  wanted: Progress,              // what its targets add up to
  done: Progress = no_progress,  // what it gets done, along with the booked sessions
  additions: List<Addition> = [],
  periods: List<Period> = [],  // one for each entry, with the capacity that it turned out to have
  deprived: Int = 0,           // the booked sessions that it costs a worker
  passed_over: Int = 0,        // the slots that it leaves empty to spare their workers' hours
}

pub fn Diary.new(state: State, election: Election, now: Moment) -> Diary {
  sessions = schedule.upcoming(state)
  var entries = sessions.map(((id, session)) => {
    Entry { span: session.span, booked: Booked { session, answers: state.answers_for(id) } }
  })

  for span in state.slots.all().values() {
    if timing_refusal(span, election, now) is not none { continue }
    if sessions.any(((_, session)) => session.is_in_the_way(span)) { continue }
    entries.push(Entry { span })
  }

  entries.sort_by(entry => entry.span.starts_at)
  Diary {
    forecast: schedule.forecast_of(state, election),
    room: schedule.room_of(state, election),
    entries,
  }
}

// The plan that adds nothing.
pub fn Diary.as_booked(self) -> Rehearsal {
  @rehearse(List.filled<Load?>(@entries.size, none), spares_hours: true)
}

// `targets` has what each entry is meant to do, or none for a slot that isn't meant to be used.
pub fn Diary.rehearse(self, targets: [Load?], spares_hours: Bool) -> Rehearsal {
  has_limits = @room.offers.any(offer => offer.limit is not none)
  var allotter = Allotter { forecast: @forecast, room: @room, chooses_workers: has_limits }
  var plan = Rehearsal { wanted: total(targets) }
  for at, Entry { span, booked } in @entries {
    if booked is some(Booked { session, answers }) {
      plan.keep_session(edit allotter, session, answers)
    } else if @step_for(span, targets[..at + 1], allotter.done) is some(step) {
      plan.fill_slot(edit allotter, span, step, spares_hours)
    } else {
      plan.periods.push(Period { span, capacity: allotter.room.crew(span).capacities() })
    }
  }

  plan.done = allotter.done
  plan
}

fn Rehearsal.keep_session(edit self, edit allotter: Allotter, session: Session, answers: Answers) {
  given = allotter.allot(session.step, session.span, session, answers)
  period = Period {
    span: session.span,
    capacity: given.capacity,
    booked: session.step,
    deprived_below: deprived_below(session, allotter.room.election),
  }

  if given.load.envelopes < period.deprived_below or unseats_anyone(session, given) {
    @deprived += 1
  }

  @periods.push(period)
  allotter.record(given)
}

// With fewer envelopes than this, a session would lose its last table.
fn deprived_below(session: Session, election: Election) -> Size {
  if session.status is :running or session.tables.is_empty() { return 0 }
  (session.tables.size - 1) * table_capacity(election, session.step, session.span) + 1
}

fn unseats_anyone(session: Session, given: Allotment) -> Bool {
  given.tables is some(tables) and not seated_ids(tables).has_all(seated_ids(session.tables))
}

fn Rehearsal.fill_slot(
  edit self,
  edit allotter: Allotter,
  span: Span,
  step: Step,
  spares_hours: Bool,
) {
  given = allotter.allot(step, span)
  if spares_hours
      and given.tables is some(tables)
      and allotter.room.would_lose_shifts(span, tables) {
    @periods.push(Period { span, capacity: per_step<Size>(_ => 0) })
    @passed_over += 1
    return
  }

  envelopes = given.load.envelopes
  if envelopes > 0 { @additions.push(Addition { step, span, envelopes }) }
  @periods.push(Period { span, capacity: given.capacity })
  allotter.record(given)
}

// The slot is the last of `targets`. If it has no work of its own, it takes on work that earlier
// ones left undone.
fn Diary.step_for(self, slot: Span, targets: [Load?], done: Progress) -> Step? {
  piles = @forecast.piles(@forecast.arriving_by(slot.starts_at), done)
  if targets[targets.size - 1] is some(own) and own.envelopes > 0 and piles.at(own.step) > 0 {
    return own.step
  }

  due = total(targets)
  Step.all.first_where(step => done.at(step) < due.at(step) and piles.at(step) > 0)
}

pub fn total(targets: [Load?]) -> Progress {
  var sum = no_progress
  for target in targets {
    if target is some(load) { sum.at(load.step) += load.envelopes }
  }

  sum
}

// The periods that a second plan would start from, if this one were booked.
pub fn Rehearsal.periods_once_booked(self) -> List<Period> {
  @periods.map(period => match @additions.first_where(added => added.span == period.span) {
    some(added) => Period { ..period, booked: added.step, is_tentative: true }
    none => period
  })
}
