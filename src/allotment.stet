// Sizes and staffs sessions one after another, since each one's pile and workers depend on those
// before it. Revising the schedule and rehearsing a plan both do it by this code, which is why a
// plan gives just what it said.
import ./answers { Answers, no_answers }
import ./crew { Crew, table_capacity }
import ./pairing { Pair, seats, Worker }
import ./projection { Forecast, Load, no_progress, Progress, Turn }
import ./room { Room }
import ./session { Session }
import ./spans { Span }
import ./steps { PerStep, per_step, Step }

// Goes through sessions in order of time. Call `allot` for each, and then `record` to keep it.
pub data Allotter {
  forecast: read Forecast,
  room: Room,
  done: Progress = no_progress,
  // Choosing who sits is the slow part, and only limits make it matter.
  chooses_workers: Bool = true,
}

// What one session gets.
pub data Allotment {
  span: Span,
  capacity: PerStep<Size>,
  load: Load,
  tables: List<Pair>?,  // It's none if no workers were chosen, as for a session that's running.
}

// `booked` is none for a session that's only being considered.
pub fn Allotter.allot(
  self,
  step: Step,
  span: Span,
  booked: read Session? = none,
  answers: Answers = no_answers,
) -> Allotment {
  spec free = @room.crew(span, answers)
  spec per_table = table_capacity(@room.election, step, span)
  claim result.span == span and result.load.step == step
  claim result.load == @forecast.load(result.turn(), @done)
  claim (result.tables is not none)
    == (@chooses_workers and booked?.status is none | some(:planned))
  claim is_capacity_of(free, booked, step, result.capacity.at(step))

  // Those who sit are free. Their tables can do the work, and one fewer couldn't.
  claim if result.tables is some(tables) {
    tables.size <= @room.election.tables
      and result.load.envelopes <= tables.size * per_table
      and (tables.is_empty() or (tables.size - 1) * per_table < result.load.envelopes)
      and every worker: Worker { seats(tables, worker) <= free.offers_by(worker) }
  }

  crew = @room.crew(span, answers)
  capacity = capacity_of(crew, booked)
  load =
    @forecast.load(Turn { step, starts_at: span.starts_at, capacity: capacity.at(step) }, @done)
  tables = if @chooses_workers and booked?.status is none | some(:planned) {
    some(crew.book_tables(step, load.envelopes, booked?.tables else []))
  } else {
    none
  }

  Allotment { span, capacity, load, tables }
}

// A planned session can grow as far as its crew allows, but a running one can't.
fn capacity_of(crew: Crew, booked: read Session?) -> PerStep<Size> {
  claim every step: Step { is_capacity_of(crew, booked, step, result.at(step)) }

  if booked is some(session) and session.status is :running {
    per_step<Size>(_ => session.envelopes)
  } else {
    crew.capacities()
  }
}

// Leaves later sessions the envelopes and the hours that remain after this one.
pub fn Allotter.record(edit self, given: Allotment) {
  claim @forecast == old @forecast and @chooses_workers == old @chooses_workers
  claim every step: Step {
    @done.at(step)
      == (old @done).at(step) + (if step == given.load.step { given.load.envelopes } else { 0 })
  }

  claim match given.tables {
    some(tables) => @room.adds_to(old @room, given.span, tables)
    none => identical(@room, old @room)
  }

  @done.at(given.load.step) += given.load.envelopes
  if given.tables is some(tables) { @room.add_shifts(given.span, tables) }
}

// The rest defines the terms that the claims above use.

pub spec fn Allotment.turn(self) -> Turn {
  Turn { step: @load.step, starts_at: @span.starts_at, capacity: @capacity.at(@load.step) }
}

// Unless it's running, that's what some tables that can be staffed would do, and no others do more.
pub spec fn is_capacity_of(crew: Crew, booked: read Session?, step: Step, capacity: Int) -> Bool {
  if booked is some(session) and session.status is :running { return capacity == session.envelopes }
  per_table = table_capacity(crew.election, step, crew.span)
  is_reached = any tables in 0..=crew.election.tables {
    crew.can_staff(tables) and capacity == tables * per_table
  }

  is_reached and every tables in 0..=crew.election.tables {
    if crew.can_staff(tables) { tables * per_table <= capacity }
  }
}
