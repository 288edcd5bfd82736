// The sessions that should be added in the room's free slots.
//
// The planner takes each period's capacity as fixed, but under a limit on hours it depends on who
// sat earlier. So each plan is rehearsed, by staffing it just as booking it would. If it falls
// behind, the planner tries again with the capacities that the rehearsal found.
import ./answers { Answers, no_answers }
import ./crew { Crew, table_capacity }
import ./election { Election }
import ./pairing { Pair, seated_ids }
import ./planner { Period }
import ./projection { Forecast, Load, no_progress, Progress, Shortfall, Turn }
import ./room { Room }
import ./schedule
import ./session { Session, timing_refusal }
import ./spans { Span }
import ./state { State }
import ./steps { per_step, Step }

// How many plans one search rehearses. With no limits, the first never falls behind.
const max_rehearsals = 3

pub data Addition { step: Step, span: Span, envelopes: Int }

// `still_needed` is the work that's left even with the additions.
pub data Proposal { additions: List<Addition>, still_needed: List<Shortfall> }

// A session to come, or else a slot that could still be booked.
data Opening { span: Span, booked: Session? = none, answers: Answers = no_answers }

data Diary { forecast: Forecast, room: Room, openings: List<Opening> }

// What booking some slots would give. `periods` has the capacity that each opening then had.
data Rehearsal {
  additions: List<Addition> = [],
  done: Progress = no_progress,
  periods: List<Period> = [],
  has_spared_shifts: Bool = false,
  costs_a_worker: Bool = false,
  has_kept_up: Bool = false,  // with what the planner expected of it
}

// What a search tries to leave to the sessions that are booked: their workers' hours, and enough
// work for all their tables.
table Spared     | has_hours: Bool | has_work: Bool {
  neither        | false           | false
  hours          | true            | false
  hours_and_work | true            | true
}

pub fn propose(state: State, election: Election, now: Moment) -> Proposal {
  diary = Diary {
    forecast: schedule.forecast_of(state, election),
    room: schedule.room_of(state, election),
    openings: openings_of(state, election, now),
  }

  nothing = List.filled(diary.openings.size, Load { step: :checking, envelopes: 0 })
  as_booked = diary.rehearse(nothing, :hours)
  var plans = [as_booked] + diary.search(as_booked.periods, :hours)
  if plans.any(plan => plan.has_spared_shifts) {
    plans.append(diary.search(as_booked.periods, :neither))
  }

  var best = diary.completed(diary.best_of(plans), :hours)
  if best.costs_a_worker {
    draft = diary.best_of(diary.search(as_booked.periods, :hours_and_work))
    sparing = diary.completed(draft, :hours_and_work)

    // A second plan would be free to take work, so this has to end by looking as that one would.
    best = diary.best_of([best, diary.completed(sparing, :hours)])
  }

  Proposal { additions: best.additions, still_needed: diary.forecast.shortfalls(best.done) }
}

// They're in order of time.
fn openings_of(state: State, election: Election, now: Moment) -> List<Opening> {
  sessions = schedule.upcoming(state)
  var openings = sessions.map(((id, session)) => {
    Opening { span: session.span, booked: session, answers: state.answers_for(id) }
  })

  for span in state.slots.all().values() {
    if timing_refusal(span, election, now) is not none { continue }
    if sessions.any(((_, session)) => session.is_in_the_way(span)) { continue }
    openings.push(Opening { span })
  }

  openings.sort_by(opening => opening.span.starts_at)
  openings
}

fn Diary.rank(self, done: Progress) -> (Int, Int, Int) {
  planner.rank(@forecast, @forecast.still_expected(), done)
}

// A plan may cost a booked session a worker only if it's better than all those that don't.
fn Diary.best_of(self, plans: [Rehearsal]) -> Rehearsal {
  plans.min_by(plan => (@rank(plan.done), plan.costs_a_worker))
    else panic("adding nothing is a plan")
}

fn Diary.search(self, periods: [Period], spared: Spared) -> List<Rehearsal> {
  var plans = List<Rehearsal>()
  for _ in 0..max_rehearsals {
    targets = @targets(if plans.last() is some(last) { last.periods } else { periods }, spared)
    plans.push(@rehearse(targets, spared))
    if plans.last()?.has_kept_up == true { break }
  }

  plans
}

// Among many slots, the planner can miss what it would find with fewer to choose from. So this asks
// again as if the plan were booked, until that gains nothing or the limits hold a plan back.
fn Diary.completed(self, take plan: Rehearsal, spared: Spared) -> Rehearsal {
  while plan.has_kept_up {
    targets = @targets(plan.periods_once_booked(), spared)
    if @rank(total(targets)) >= @rank(plan.done) { break }
    next = @rehearse(targets, spared)
    if @rank(next.done) >= @rank(plan.done) { break }
    plan = next
  }

  plan
}

fn Rehearsal.periods_once_booked(self) -> List<Period> {
  @periods.map(period => match @additions.first_where(added => added.span == period.span) {
    some(added) => Period { ..period, booked: added.step, is_tentative: true }
    none => period
  })
}

// What the planner would have each period do. That's nothing for a slot that it doesn't need.
fn Diary.targets(self, found: [Period], spared: Spared) -> List<Load> {
  periods = List.filled_by(found.size, at => Period {
    ..found[at],
    reserved: if spared.has_work { @work_to_keep_tables(@openings[at]) } else { 0 },
  })

  var turns = List<Turn>()
  for at, choice in planner.choose_steps(@forecast, periods) {
    step = choice else :checking
    capacity = if choice is none { 0 } else { periods[at].capacity.at(step) }
    turns.push(Turn { step, starts_at: periods[at].span.starts_at, capacity })
  }

  @forecast.loads(turns)
}

// With fewer envelopes than this, a session would lose its last table.
fn Diary.work_to_keep_tables(self, opening: Opening) -> Size {
  session = opening.booked else return 0
  if session.status is :running or session.tables.is_empty() { return 0 }
  (session.tables.size - 1) * table_capacity(@room.election, session.step, session.span) + 1
}

fn total(loads: [Load]) -> Progress {
  per_step(step => loads.sum(load => if load.step == step { Int(load.envelopes) } else { 0 }))
}

// This has to size and staff each session just as `schedule.revise` would.
fn Diary.rehearse(self, targets: [Load], spared: Spared) -> Rehearsal {
  var room = copy @room, plan = Rehearsal {}
  has_limits = room.offers.any(offer => offer.limit is not none)
  for at, Opening { span, booked, answers } in @openings {
    crew = room.crew(span, answers)
    plan.periods.push(period_of(crew, span, booked))
    step = booked?.step else @step_for(span, targets[..at + 1], plan.done) else continue
    turn = Turn { step, starts_at: span.starts_at, capacity: plan.periods[at].capacity.at(step) }
    envelopes = @forecast.load(turn, plan.done).envelopes
    if envelopes < @work_to_keep_tables(@openings[at]) { plan.costs_a_worker = true }

    // Without limits, it doesn't matter to later sessions who sits here.
    if has_limits and booked?.status != :running {
      tables = crew.book_tables(step, envelopes, booked?.tables else [])
      if spared.has_hours and booked is none and crew.would_lose_shifts(tables) {
        plan.periods[at].capacity = per_step<Size>(_ => 0)
        plan.has_spared_shifts = true
        continue
      }

      if loses_anyone(booked?.tables else [], tables) { plan.costs_a_worker = true }
      room.add_shifts(span, tables)
    }

    plan.done.at(step) += envelopes
    if booked is none and envelopes > 0 { plan.additions.push(Addition { step, span, envelopes }) }
  }

  plan.has_kept_up = @rank(plan.done) <= @rank(total(targets))
  plan
}

fn loses_anyone(was: [Pair], tables: [Pair]) -> Bool {
  not seated_ids(tables).has_all(seated_ids(was))
}

fn period_of(crew: Crew, span: Span, booked: Session?) -> Period {
  session = booked else return Period { span, capacity: crew.capacities() }
  capacity = schedule.turn_of(crew, session).capacity
  Period { span, capacity: per_step<Size>(_ => capacity), booked: session.step }
}

// The slot is the last of `targets`. If it has no work of its own, it takes on work that earlier
// ones left undone.
fn Diary.step_for(self, slot: Span, targets: [Load], done: Progress) -> Step? {
  (own, due) = (try targets.last(), total(targets))
  piles = @forecast.piles(@forecast.arriving_by(slot.starts_at), done)
  if own.envelopes > 0 and piles.at(own.step) > 0 { return own.step }
  Step.all.first_where(step => done.at(step) < due.at(step) and piles.at(step) > 0)
}
