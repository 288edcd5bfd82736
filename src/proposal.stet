// Chooses the sessions to add in the room's free slots.
//
// src/planner.stet drafts each plan, and src/rehearsal.stet finds what booking it would give. These
// are the plans that are tried:
//
// 1. Adding nothing, so that no plan is worse than what's booked.
// 2. Plans that spare the hours of booked sessions' workers. With no limits, that rules out none.
// 3. Plans that spare nothing, if one of those had to pass over a slot. They may get more done.
// 4. Plans that spare both hours and work, if the best so far deprives a booked session, which is
//    to cost it a worker. One of them may do as well without that (rule 13 in NOTES.md).
//
// The best of the first three kinds is completed (rule 14), and so is the best of the fourth.
import ./election { Election }
import ./planner { Period }
import ./projection { Load, Progress, Shortfall, Turn }
import ./rehearsal { Addition, Diary, Rehearsal, total }
import ./state { State }

// How many drafts one search makes. With no limits, the first never falls behind.
const max_drafts = 3

// `still_needed` is the work that's left even with the additions.
pub data Proposal { additions: List<Addition>, still_needed: List<Shortfall> }

// What a search tries to leave to the booked sessions. The rehearsal spares their workers' hours,
// and the planner spares enough work for all their tables.
table Sparing    | hours: Bool | work: Bool {
  nothing        | false       | false
  only_hours     | true        | false
  hours_and_work | true        | true
}

pub fn propose(state: State, election: Election, now: Moment) -> Proposal {
  diary = Diary(state, election, now)
  as_booked = diary.as_booked()
  var best = most_productive(diary, as_booked)
  if best.deprived > 0 {
    best = best_of(diary, [best, most_sparing(diary, as_booked)])
  }

  Proposal { additions: best.additions, still_needed: diary.forecast.shortfalls(best.done) }
}

// The best of the first three kinds.
fn most_productive(diary: Diary, as_booked: Rehearsal) -> Rehearsal {
  var plans = [as_booked] + search(diary, as_booked, :only_hours)
  if plans.any(plan => plan.passed_over > 0) { plans.append(search(diary, as_booked, :nothing)) }
  completed(diary, best_of(diary, plans), :only_hours)
}

// The best of the fourth kind.
fn most_sparing(diary: Diary, as_booked: Rehearsal) -> Rehearsal {
  plans = search(diary, as_booked, :hours_and_work)
  plan = completed(diary, best_of(diary, plans), :hours_and_work)

  // A second plan would be free to take work, so this has to end by looking as that one would.
  completed(diary, plan, :only_hours)
}

// A plan that deprives a booked session is chosen only if it's better than all those that don't.
fn best_of(diary: Diary, plans: [Rehearsal]) -> Rehearsal {
  plans.min_by(plan => (rank(diary, plan.done), plan.deprived > 0))
    else panic("a search makes a plan")
}

// Lowest is best.
fn rank(diary: Diary, done: Progress) -> (Int, Int, Int) {
  planner.rank(diary.forecast, diary.forecast.still_expected(), done)
}

// Whether the rehearsal got as much done as the planner expected. Only limits can prevent that.
fn keeps_up(diary: Diary, plan: Rehearsal) -> Bool {
  rank(diary, plan.done) <= rank(diary, plan.wanted)
}

// Drafts a plan. If it falls behind, drafts another with the capacities that its rehearsal found.
fn search(diary: Diary, as_booked: Rehearsal, sparing: Sparing) -> List<Rehearsal> {
  var plans = List<Rehearsal>()
  for _ in 0..max_drafts {
    periods = plans.last()?.periods else as_booked.periods
    plans.push(diary.rehearse(draft(diary, periods, sparing), sparing.hours))
    if keeps_up(diary, plans[plans.size - 1]) { break }
  }

  plans
}

// Among many slots, the planner can miss what it would find with fewer to choose from. So this asks
// again as if the plan were booked, until that gains nothing or the limits hold a plan back.
fn completed(diary: Diary, take plan: Rehearsal, sparing: Sparing) -> Rehearsal {
  while keeps_up(diary, plan) {
    targets = draft(diary, plan.periods_once_booked(), sparing)
    if rank(diary, total(targets)) >= rank(diary, plan.done) { break }
    next = diary.rehearse(targets, sparing.hours)
    if rank(diary, next.done) >= rank(diary, plan.done) { break }
    plan = next
  }

  plan
}

// What the planner would have each period do, or none for a slot that it doesn't need.
fn draft(diary: Diary, found: [Period], sparing: Sparing) -> List<Load?> {
  periods =
    found.map(period => if sparing.work { period } else { Period { ..period, deprived_below: 0 } })
  var used = List<Size>(), turns = List<Turn>()
  for at, choice in planner.choose_steps(diary.forecast, periods) {
    step = choice else continue
    used.push(at)
    turns.push(Turn {
      step,
      starts_at: periods[at].span.starts_at,
      capacity: periods[at].capacity.at(step),
    })
  }

  var targets = List.filled<Load?>(periods.size, none)
  for i, load in diary.forecast.loads(turns) { targets[used[i]] = load }
  targets
}
