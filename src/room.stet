// How much the room can get through at a given time, and who would sit at its tables.
import ./election { Election }
import ./pairing { Pair, Worker, pair_up }
import ./spans { Hours, Span }
import ./steps { PerStep, per_step, Step }

pub data Offer { worker: Worker, hours: Hours }

// Workers are picked in the order of `offers`.
pub data Room { election: Election, offers: List<Offer> }

// The whole envelopes that one table gets through.
pub fn table_capacity(election: Election, step: Step, span: Span) -> Size {
  election.speeds.at(step).per_table_hour * span.length().seconds() / 3_600
}

// How many tables could have a mixed pair for the whole span.
pub fn Room.most_tables(self, span: Span) -> Size {
  claim result <= @election.tables

  var free_by_affiliation = Map<Text, Int>()
  for Offer { worker, hours } in @offers {
    if hours.cover(span) { free_by_affiliation.increment(worker.affiliation) }
  }

  // Each table takes two workers, and one of them is from outside the largest group.
  groups = free_by_affiliation.values()
  largest = groups.max() else return 0
  min(@election.tables, min(groups.sum() / 2, groups.sum() - largest))
}

pub fn Room.capacities(self, span: Span) -> PerStep<Size> {
  tables = @most_tables(span)
  per_step<Size>(step => tables * table_capacity(@election, step, span))
}

// Books the fewest tables that can process the envelopes, and prefers those who are `seated`.
pub fn Room.book_tables(
  self,
  step: Step,
  span: Span,
  envelopes: Size,
  seated: [Pair],
) -> List<Pair> {
  // There's work left for the last table when the others have all that they can do.
  claim result.is_empty() or (result.size - 1) * table_capacity(@election, step, span) < envelopes

  if envelopes == 0 { return [] }
  pair_up(@candidates(span, seated), envelopes.ceil_div(table_capacity(@election, step, span)))
}

// The workers who are free for the whole span. Whole pairs that are seated come first, and then
// those who have lost their partner, so that a revision moves few people.
fn Room.candidates(self, span: Span, seated: [Pair]) -> List<Worker> {
  var seated_ids = Set<Text>()
  for pair in seated { seated_ids.extend([pair.first.id, pair.second.id]) }

  var staying = Set<Text>(), newcomers = List<Worker>()
  for Offer { worker, hours } in @offers {
    if not hours.cover(span) { continue }
    if seated_ids.has(worker.id) { staying.add(worker.id) } else { newcomers.push(worker) }
  }

  var together = List<Worker>(), alone = List<Worker>()
  for pair in seated {
    left = [pair.first, pair.second].filter(worker => staying.has(worker.id))
    if left.size == 2 { together.append(left) } else { alone.append(left) }
  }

  together.append(alone)
  together.append(newcomers)
  together
}
