// Projects the pile at each step, from today's trays, the deliveries to come and the work to be
// done.
import ./election { Speed }
import ./steps { PerStep, per_step, Step }
import ./trays { Envelopes, Trays }

// A delivery that hasn't been counted yet.
pub data Arrival { due_at: Moment, envelopes: Envelopes }

pub data Forecast { trays: Trays, arrivals: List<Arrival>, speeds: PerStep<Speed> }

// How many envelopes each step will have processed, counting from now.
pub type Progress = PerStep<Int>

pub const no_progress = Progress { checking: 0, opening: 0, flattening: 0 }

// A session's turn in the room, and the most that its tables could process.
pub data Turn { step: Step, starts_at: Moment, capacity: Size }

// What a session is planned to process.
pub data Load { step: Step, envelopes: Size }

pub fn Forecast.arriving_by(self, time: Moment) -> Int {
  claim result == due_by(@arrivals, time)

  @arrivals.sum(arrival => if arrival.due_at <= time { arrival.envelopes } else { 0 })
}

pub fn Forecast.still_expected(self) -> Int { @arrivals.sum(arrival => arrival.envelopes) }

// Rounds down, so that the next step never counts on part of an envelope.
fn passed_on(speed: Speed, envelopes: Int) -> Int {
  claim result == survivors(speed, envelopes)

  envelopes * (1_000 - speed.set_aside_per_thousand) / 1_000
}

// The pile at a step, once `arrived` more envelopes have come and the work in `done` is done.
pub fn Forecast.waiting(self, step: Step, arrived: Int, done: Progress) -> Int {
  added = match step {
    :checking => arrived
    :opening => passed_on(@speeds.checking, done.checking)
    :flattening => passed_on(@speeds.opening, done.opening)
  }

  @trays.waiting.at(step) + added - done.at(step)
}

pub fn Forecast.piles(self, arrived: Int, done: Progress) -> PerStep<Int> {
  per_step(step => @waiting(step, arrived, done))
}

// Work that no session is planned to do.
pub data Shortfall { step: Step, envelopes: Int }

// What each step has left to do after `done`, including envelopes that are held up before it.
pub fn Forecast.shortfalls(self, done: Progress) -> List<Shortfall> {
  var shortfalls = List<Shortfall>(), cleared = done
  for step in Step.all {
    envelopes = @waiting(step, @still_expected(), cleared)
    cleared.at(step) += envelopes
    if envelopes > 0 { shortfalls.push(Shortfall { step, envelopes }) }
  }

  shortfalls
}

// A session takes all that's left for it after the work in `done`, up to its capacity.
pub fn Forecast.load(self, turn: Turn, done: Progress) -> Load {
  waiting = @waiting(turn.step, @arriving_by(turn.starts_at), done)
  Load { step: turn.step, envelopes: min(waiting, turn.capacity) }
}

// Sizes each session by the work that deliveries and earlier sessions will have produced.
pub fn Forecast.loads(self, turns: [Turn]) -> List<Load> {
  require every i in 1..turns.size { turns[i - 1].starts_at <= turns[i].starts_at }
  claim result.size == turns.size

  // A session takes all that's left for it, up to its capacity.
  claim every i, turn in turns { is_sized(self, turn, result[..i], result[i]) }

  // With the sessions before it, it never takes more than will have reached its step.
  claim every i, turn in turns {
    processed(result[..i], turn.step) + result[i].envelopes
      <= reached(self, turn.step, turn.starts_at, result[..i])
  }

  var loads = List<Load>(), done = no_progress
  for turn in turns {
    invariant done.checking == processed(loads, :checking)
      and done.opening == processed(loads, :opening)
      and done.flattening == processed(loads, :flattening)

    load = @load(turn, done)
    done.at(turn.step) += load.envelopes
    loads.push(load)
  }

  loads
}

pub spec fn is_sized(forecast: Forecast, turn: Turn, earlier: [Load], load: Load) -> Bool {
  left = reached(forecast, turn.step, turn.starts_at, earlier) - processed(earlier, turn.step)
  load.step == turn.step and load.envelopes == min(left, turn.capacity)
}

// The envelopes that are at a step now, or will have come to it by `time`, after these loads.
spec fn reached(forecast: Forecast, step: Step, time: Moment, earlier: [Load]) -> Int {
  Forecast { trays, arrivals, speeds } = forecast
  match step {
    :checking => trays.waiting.checking + due_by(arrivals, time)
    :opening => trays.waiting.opening + survivors(speeds.checking, processed(earlier, :checking))
    :flattening =>
      trays.waiting.flattening + survivors(speeds.opening, processed(earlier, :opening))
  }
}

pub spec fn processed(loads: [Load], step: Step) -> Int {
  loads.sum(load => if load.step == step { load.envelopes } else { 0 })
}

pub spec fn due_by(arrivals: [Arrival], time: Moment) -> Int {
  arrivals.sum(arrival => if arrival.due_at <= time { arrival.envelopes } else { 0 })
}

spec fn survivors(speed: Speed, envelopes: Int) -> Int {
  envelopes * (1_000 - speed.set_aside_per_thousand) / 1_000
}
