// Chooses a step for each free slot, so as to have many envelopes ready on counting day.
//
// It only proposes. What it chooses is sized, staffed and audited like any other booking.
import ./projection { Forecast, no_progress, Progress }
import ./spans { Span }
import ./steps { PerStep, Step }

// How many partial plans the search keeps. It finds the best plan unless it has to drop some.
const beam_width = 64

// A free slot, or a session that's already `booked` for a step.
pub data Period { span: Span, capacity: PerStep<Size>, booked: Step? = none }

// `arrived` has, for each period, the envelopes that will have been delivered by its start.
type Search { forecast: read Forecast, periods: [Period], arrived: List<Int>, expected: Int }

data Candidate { steps: List<Step?>, done: Progress }

// Returns each period's step, or none for a slot that isn't needed. They have to be in time order.
pub fn choose_steps(forecast: Forecast, periods: [Period]) -> List<Step?> {
  arrived = periods.map(period => forecast.arriving_by(period.span.starts_at))
  search = Search { forecast, periods, arrived, expected: forecast.still_expected() }
  search.without_spare_sessions(search.fill_every_period())
}

fn Search.fill_every_period(self) -> List<Step?> {
  var beam: List<Candidate> = [Candidate { steps: [], done: no_progress }]
  for at, period in @periods {
    var next = List<Candidate>()
    for Candidate { steps, done } in beam {
      for step in Step.all {
        if period.booked is some(booked) and booked != step { continue }
        extended = Candidate { steps: steps + [some(step)], done: @advance(done, at, step) }
        add_if_useful(edit next, extended)
      }
    }

    table_hours = @periods[at + 1..].sum(later => @table_hours(later))
    next.sort_by(candidate => @prospects(candidate.done, table_hours))
    next.truncate(beam_width)
    beam = next
  }

  best = beam.min_by(candidate => @rank(candidate.done)) else panic("a plan is always kept")
  best.steps
}

// A plan that's no further on than another at any step can never overtake it.
fn add_if_useful(edit candidates: List<Candidate>, take new: Candidate) {
  if candidates.any(kept => keeps_up(kept.done, new.done)) { return }
  candidates.retain(kept => not keeps_up(new.done, kept.done))
  candidates.push(new)
}

fn keeps_up(one: Progress, other: Progress) -> Bool {
  one.checking >= other.checking
    and one.opening >= other.opening
    and one.flattening >= other.flattening
}

// Drops the latest sessions first, which leaves the last slots free for surprises.
fn Search.without_spare_sessions(self, take steps: List<Step?>) -> List<Step?> {
  goal = @rank(@progress(steps))
  for at, period in reverse @periods {
    if period.booked is not none { continue }
    step = steps[at].take()
    if @rank(@progress(steps)) > goal { steps[at] = step }
  }

  steps
}

fn Search.progress(self, steps: [Step?]) -> Progress {
  var done = no_progress
  for at, choice in steps {
    if choice is some(step) { done = @advance(done, at, step) }
  }

  done
}

fn Search.advance(self, take done: Progress, at: Size, step: Step) -> Progress {
  load = min(@forecast.waiting(step, @arrived[at], done), @periods[at].capacity.at(step))
  done.at(step) += load
  done
}

// Ranks whole plans, lowest first: by the most envelopes flattened, then by the fewest left
// waiting, and then by the steps that those still need. Setting envelopes aside also leaves fewer
// waiting, but gets none ready to count.
pub fn rank(forecast: Forecast, expected: Int, done: Progress) -> (Int, Int, Int) {
  PerStep { checking, opening, flattening } = forecast.piles(expected, done)
  (-done.flattening, checking + opening + flattening, 3 * checking + 2 * opening + flattening)
}

fn Search.rank(self, done: Progress) -> (Int, Int, Int) { rank(@forecast, @expected, done) }

// Ranks partial plans, as if the table-hours to come could be divided freely among the steps: by
// the envelopes that only lack of time would keep from the count, and then by the most hours to
// spare.
fn Search.prospects(self, done: Progress, table_hours: F64) -> (F64, F64) {
  var spare_hours = table_hours, hours_to_clear_one = 0.0, share_finished = 1.0, lost = 0.0
  for step in reverse Step.all {
    passing = 1.0 - F64(@forecast.speeds.at(step).set_aside_per_thousand) / 1_000.0
    hours_to_clear_one = 1.0 / @hourly_rate(step) + passing * hours_to_clear_one
    share_finished *= passing
    hours_needed = F64(@forecast.waiting(step, @expected, done)) * hours_to_clear_one
    lost += max(hours_needed - spare_hours, 0.0) / hours_to_clear_one * share_finished
    spare_hours = max(spare_hours - hours_needed, 0.0)
  }

  (lost, -spare_hours)
}

fn Search.table_hours(self, period: Period) -> F64 {
  step = period.booked else :checking  // A free slot has the same hours for any step.
  F64(period.capacity.at(step)) / @hourly_rate(step)
}

fn Search.hourly_rate(self, step: Step) -> F64 { F64(@forecast.speeds.at(step).per_table_hour) }
