// Chooses a step for each free slot, so as to have many envelopes ready on counting day.
//
// It only proposes. What it chooses is sized, staffed and audited like any other booking.
import ./projection { Forecast, no_progress, Progress }
import ./spans { Span }
import ./steps { PerStep, Step }

// How many partial plans the search keeps. It finds the best plan unless it has to drop some.
const beam_width = 64

// Far fewer plans can be ruled out while a step is at risk, so a short search then keeps more: this
// many, shared among its periods.
const plans_kept_at_risk = 8_192

// A free slot, or a session that's already `booked` for a step. A plan *deprives* a booked session
// if it costs it a worker, as it does by leaving it a pile below `deprived_below`. The planner
// deprives as few as it can, even if that gets less done.
pub data Period {
  span: Span,
  capacity: PerStep<Size>,
  booked: Step? = none,
  deprived_below: Size = 0,
  is_tentative: Bool = false,  // It's booked only in a draft, and is dropped if it isn't needed.
}

// `arrived` has, for each period, the envelopes that will have been delivered by its start.
type Search { forecast: read Forecast, periods: [Period], arrived: List<Int>, expected: Int }

// What a plan gets done, and how many sessions it deprives.
data Score { done: Progress = no_progress, deprived: Int = 0 }

data Candidate { steps: List<Step?> = [], score: Score = Score {} }

// Returns each period's step, or none for a slot that isn't needed. They have to be in time order.
pub fn choose_steps(forecast: Forecast, periods: [Period]) -> List<Step?> {
  arrived = periods.map(period => forecast.arriving_by(period.span.starts_at))
  search = Search { forecast, periods, arrived, expected: forecast.still_expected() }
  search.without_spare_sessions(search.choose_in_order())
}

fn Search.choose_in_order(self) -> List<Step?> {
  var beam: List<Candidate> = [Candidate {}]
  for at, period in @periods {
    later = @periods[at + 1..]
    at_risk = steps_at_risk(later)
    var next = List<Candidate>()
    for Candidate { steps, score } in beam {
      for choice in period.choices() {
        extended = Candidate { steps: steps + [choice], score: @advance(score, at, choice) }
        add_if_useful(edit next, extended, at_risk)
      }
    }

    table_hours = later.sum(it => @table_hours(it))
    next.sort_by((Candidate { score, .. }) => {
      in_the_end = if at_risk.is_empty() { score } else { @with_only_booked(score, at + 1) }
      (score.deprived, in_the_end.deprived, @prospects(score.done, table_hours))
    })

    share = if at_risk.is_empty() { 0 } else { plans_kept_at_risk / @periods.size }
    next.truncate(max(beam_width, share))
    beam = next
  }

  best = beam.min_by(candidate => @rank(candidate.score)) else panic("a plan is always kept")
  best.steps
}

fn Period.choices(self) -> List<Step?> {
  if @booked is none { [:checking, :opening, :flattening, none] } else { [@booked] }
}

// Getting ahead at these could deprive one of the sessions, at its own step or by way of the next.
fn steps_at_risk(periods: [Period]) -> List<Step> {
  Step.all.filter(step => periods.any(period => {
    period.deprived_below > 0 and period.booked is some(booked) and Int(step) <= Int(booked)
  }))
}

// A plan that's no further on than another at any step can never overtake it, unless that one is
// ahead at a step that's at risk.
fn add_if_useful(edit candidates: List<Candidate>, take new: Candidate, at_risk: [Step]) {
  if candidates.any(kept => keeps_up(kept.score, new.score, at_risk)) { return }
  candidates.retain(kept => not keeps_up(new.score, kept.score, at_risk))
  candidates.push(new)
}

fn keeps_up(one: Score, other: Score, at_risk: [Step]) -> Bool {
  one.done.checking >= other.done.checking
    and one.done.opening >= other.done.opening
    and one.done.flattening >= other.done.flattening
    and one.deprived <= other.deprived
    and at_risk.all(step => one.done.at(step) == other.done.at(step))
}

// Drops the latest sessions first, which leaves the last slots free for surprises.
fn Search.without_spare_sessions(self, take steps: List<Step?>) -> List<Step?> {
  goal = @rank(@score(steps))
  for at, period in reverse @periods {
    if period.booked is not none and not period.is_tentative { continue }
    step = steps[at].take()
    if @rank(@score(steps)) > goal { steps[at] = step }
  }

  steps
}

fn Search.score(self, steps: [Step?]) -> Score {
  var score = Score {}
  for at, choice in steps { score = @advance(score, at, choice) }
  score
}

// How a plan would end if it added nothing from that period on.
fn Search.with_only_booked(self, take score: Score, from: Size) -> Score {
  for at in from..@periods.size { score = @advance(score, at, @periods[at].booked) }
  score
}

fn Search.advance(self, take score: Score, at: Size, choice: Step?) -> Score {
  step = choice else return score
  pile = @forecast.waiting(step, @arrived[at], score.done)
  if pile < @periods[at].deprived_below { score.deprived += 1 }
  score.done.at(step) += min(pile, @periods[at].capacity.at(step))
  score
}

// Ranks whole plans, lowest first: by the most envelopes flattened, then by the fewest left
// waiting, and then by the steps that those still need. Setting envelopes aside also leaves fewer
// waiting, but gets none ready to count.
pub fn rank(forecast: Forecast, expected: Int, done: Progress) -> (Int, Int, Int) {
  PerStep { checking, opening, flattening } = forecast.piles(expected, done)
  (-done.flattening, checking + opening + flattening, 3 * checking + 2 * opening + flattening)
}

fn Search.rank(self, score: Score) -> (Int, (Int, Int, Int)) {
  (score.deprived, rank(@forecast, @expected, score.done))
}

// Ranks partial plans, as if the table-hours to come could be divided freely among the steps: by
// the envelopes that only lack of time would keep from the count, and then by the most hours to
// spare.
fn Search.prospects(self, done: Progress, table_hours: F64) -> (F64, F64) {
  var spare_hours = table_hours, hours_to_clear_one = 0.0, share_finished = 1.0, lost = 0.0
  for step in reverse Step.all {
    passing = 1.0 - F64(@forecast.speeds.at(step).set_aside_per_thousand) / 1_000.0
    hours_to_clear_one = 1.0 / @hourly_rate(step) + passing * hours_to_clear_one
    share_finished *= passing
    hours_needed = F64(@forecast.waiting(step, @expected, done)) * hours_to_clear_one
    lost += max(hours_needed - spare_hours, 0.0) / hours_to_clear_one * share_finished
    spare_hours = max(spare_hours - hours_needed, 0.0)
  }

  (lost, -spare_hours)
}

fn Search.table_hours(self, period: Period) -> F64 {
  step = period.booked else :checking  // A free slot has the same hours for any step.
  F64(period.capacity.at(step)) / @hourly_rate(step)
}

fn Search.hourly_rate(self, step: Step) -> F64 { F64(@forecast.speeds.at(step).per_table_hour) }
