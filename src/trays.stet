// Where the envelopes really are. Only this module can change the count.
import json { Json }
import server/store
import ./steps { PerStep, Step }

pub const max_envelopes = 1_000_000_000

pub type Envelopes = Int where 0 <= it <= max_envelopes

// The pile that's waiting at each step, and the two places where an envelope can end up.
pub data Trays { waiting: PerStep<Envelopes>, set_aside: Envelopes, finished: Envelopes }
pub Trays is Json

pub fn Trays.total(self) -> Int {
  @waiting.checking + @waiting.opening + @waiting.flattening + @set_aside + @finished
}

// The tray for the envelopes that pass a step.
pub fn Trays.after(self, step: Step) -> edit Envelopes {
  match step {
    :checking => @waiting.opening
    :opening => @waiting.flattening
    :flattening => @finished
  }
}

pub type Ledger { pub readonly received: Envelopes, pub readonly trays: Trays }
  // Received envelopes always equal those waiting, set aside and finished.
  claim @received
    == @trays.waiting.checking
      + @trays.waiting.opening
      + @trays.waiting.flattening
      + @trays.set_aside
      + @trays.finished

pub Ledger is store.Row
pub Ledger is Equal

pub type Miscount =
  | too_few_waiting(step: Step, waiting: Envelopes)
  | does_not_add_up(counted: Int, received: Envelopes)
  | too_many_envelopes

pub fn Ledger.new() -> Ledger {
  waiting = PerStep<Envelopes> { checking: 0, opening: 0, flattening: 0 }
  Ledger { received: 0, trays: Trays { waiting, set_aside: 0, finished: 0 } }
}

// Records a delivery's count, in place of an earlier count of it, which is 0 the first time.
pub fn Ledger.receive(edit self, counted: Envelopes, earlier: Envelopes) {
  spec change = counted - earlier
  claim succeeds
    == (old @trays.waiting.checking + change >= 0 and old @received + change <= max_envelopes)
  claim if succeeds {
    @received == old @received + change
      and @trays.waiting.checking == old @trays.waiting.checking + change
  }

  claim if fails { self == old self }

  received = Envelopes.of(@received + counted - earlier)
  if @trays.waiting.checking + counted < earlier {
    fail Miscount.too_few_waiting(:checking, @trays.waiting.checking)
  }

  @received = received else fail Miscount.too_many_envelopes
  @trays.waiting.checking += counted - earlier
}

// Records what a session did with the envelopes that it took from a step's pile.
pub fn Ledger.process(edit self, step: Step, passed: Envelopes, set_aside: Envelopes) {
  claim succeeds == (passed + set_aside <= (old @trays).waiting.at(step))
  claim if succeeds {
    @trays.waiting.at(step) == (old @trays).waiting.at(step) - passed - set_aside
      and @trays.after(step) == (old @trays).after(step) + passed
      and @trays.set_aside == old @trays.set_aside + set_aside
  }

  // This names the trays itself, so that a slip in `after` can't send envelopes past a step.
  claim if succeeds {
    match step {
      :checking => @trays.waiting.opening == old @trays.waiting.opening + passed
      :opening => @trays.waiting.flattening == old @trays.waiting.flattening + passed
      :flattening => @trays.finished == old @trays.finished + passed
    }
  }

  claim @received == old @received
  claim if fails { self == old self }

  waiting = @trays.waiting.at(step)
  if passed + set_aside > waiting { fail Miscount.too_few_waiting(step, waiting) }
  @trays.waiting.at(step) -= passed + set_aside
  @trays.after(step) += passed
  @trays.set_aside += set_aside
}

// Takes a count of every tray as the truth, if it accounts for every envelope.
pub fn Ledger.recount(edit self, counted: Trays) {
  claim succeeds == (counted.total() == old @received)
  claim @trays == if succeeds { counted } else { old @trays }
  claim @received == old @received

  if counted.total() != @received { fail Miscount.does_not_add_up(counted.total(), @received) }
  @trays = counted
}

// Records a delivery's count as `receive` does, together with a recount that has to agree with it.
// So it can take back envelopes that are no longer waiting to be checked.
pub fn Ledger.receive_with_recount(
  edit self,
  counted: Envelopes,
  earlier: Envelopes,
  trays: Trays,
) {
  spec total = old @received + counted - earlier
  claim succeeds == (trays.total() == total and total <= max_envelopes)
  claim if succeeds { @received == total and @trays == trays } else { self == old self }

  received = Envelopes.of(@received + counted - earlier) else fail Miscount.too_many_envelopes
  if trays.total() != received { fail Miscount.does_not_add_up(trays.total(), received) }
  (@received, @trays) = (received, trays)
}
