// How much the room can get through at a given time, and who would sit at its tables.
import ./election { Election }
import ./pairing { can_fill, outsiders, Pair, Worker, pair_up, seats }
import ./spans { Hours, Span }
import ./steps { PerStep, per_step, Step }

pub data Offer { worker: Worker, hours: Hours }

// Workers are picked in the order of `offers`.
pub data Room { election: Election, offers: List<Offer> }

// The whole envelopes that one table gets through.
pub fn table_capacity(election: Election, step: Step, span: Span) -> Size {
  election.speeds.at(step).per_table_hour * span.length().seconds() / 3_600
}

// How many tables could have a mixed pair for the whole span.
pub fn Room.most_tables(self, span: Span) -> Size {
  claim result <= @election.tables and can_fill(@free_workers(span), result)
  claim every tables in 0..=@election.tables {
    if can_fill(@free_workers(span), tables) { tables <= result }
  }

  var free_by_affiliation = Map<Text, Int>()
  for at, Offer { worker, hours } in @offers {
    invariant free_by_affiliation.values().sum() == free_among(@offers[..at], span).size
    invariant every party: Text {
      (free_by_affiliation.get(party) else 0) + outsiders(free_among(@offers[..at], span), party)
        == free_among(@offers[..at], span).size
    }

    if hours.cover(span) { free_by_affiliation.increment(worker.affiliation) }
  }

  // Each table takes two workers, and one of them is from outside the largest group.
  groups = free_by_affiliation.values()
  largest = groups.max() else return 0
  prove every party: Text {
    groups.sum() - largest <= outsiders(@free_workers(span), party)
  }

  prove any party, size in free_by_affiliation {
    size == largest and groups.sum() - largest == outsiders(@free_workers(span), party)
  }

  min(@election.tables, min(groups.sum() / 2, groups.sum() - largest))
}

pub fn Room.capacities(self, span: Span) -> PerStep<Size> {
  tables = @most_tables(span)
  per_step<Size>(step => tables * table_capacity(@election, step, span))
}

// Books the fewest tables that can process the envelopes, and prefers those who are `seated`.
pub fn Room.book_tables(
  self,
  step: Step,
  span: Span,
  envelopes: Size,
  seated: [Pair],
) -> List<Pair> {
  spec per_table = table_capacity(@election, step, span)

  // There's work left for the last table when the others have all that they can do.
  claim result.is_empty() or (result.size - 1) * per_table < envelopes

  // If some number of tables could be staffed and do the work, these can, and are no more.
  claim every tables: Size {
    if @can_staff(tables, span) and envelopes <= tables * per_table {
      envelopes <= result.size * per_table and result.size <= tables
    }
  }

  // Whoever was seated before, it seats only those who are free, and once each.
  claim if @lists_each_once() {
    every worker: Worker { seats(result, worker) <= @offers_by(worker, span) }
  }

  if envelopes == 0 { return [] }
  workers = @candidates(span, seated)
  wanted = envelopes.ceil_div(table_capacity(@election, step, span))
  prove every tables: Size {
    if @can_staff(tables, span) and envelopes <= tables * per_table {
      can_fill(workers, wanted) and wanted <= tables
    }
  }

  pair_up(workers, wanted)
}

// The workers who are free for the whole span. Whole pairs that are seated come first, and then
// those who have lost their partner, so that a revision moves few people.
fn Room.candidates(self, span: Span, seated: [Pair]) -> List<Worker> {
  claim if @lists_each_once() {
    is_permutation(result, @free_workers(span)) and every worker: Worker {
      result.count(listed => listed == worker) == @offers_by(worker, span)
    }
  }

  var seated_ids = Set<Text>()
  for at, pair in seated {
    invariant every id in seated_ids {
      any i in 0..at { seated[i].first.id == id or seated[i].second.id == id }
    }

    seated_ids.extend([pair.first.id, pair.second.id])
  }

  var staying = Map<Text, Worker>(), newcomers = List<Worker>()
  for at, Offer { worker, hours } in @offers {
    invariant if @lists_each_once() {
      every one: Worker {
        newcomers.count(listed => listed == one) + (if staying.get(one.id) == one { 1 } else { 0 })
          == @offers[..at].count(offer => offer.worker == one and offer.hours.include(span))
      }
    }

    invariant every id, one in staying {
      one.id == id and seated_ids.has(id) and any i in 0..at { @offers[i].worker.id == id }
    }

    if not hours.cover(span) { continue }
    if seated_ids.has(worker.id) { staying[worker.id] = worker } else { newcomers.push(worker) }
  }

  var together = List<Worker>(), alone = List<Worker>()
  for at, pair in seated {
    invariant if @lists_each_once() {
      every one: Worker {
        together.count(listed => listed == one)
            + alone.count(listed => listed == one)
            + newcomers.count(listed => listed == one)
            + (if staying.get(one.id) == one { 1 } else { 0 })
          == @offers_by(one, span)
      }
    }

    invariant every id, _ in staying {
      any i in at..seated.size { seated[i].first.id == id or seated[i].second.id == id }
    }

    invariant every id, one in staying { one.id == id }

    match (staying.swap_remove(pair.first.id), staying.swap_remove(pair.second.id)) {
      (some(first), some(second)) => together.append([first, second])
      (some(left), none) | (none, some(left)) => alone.push(left)
      (none, none) => {}
    }
  }

  together.append(alone)
  together.append(newcomers)
  prove every one: Worker { staying.get(one.id) is none }
  prove every one: Worker {
    @free_workers(span).count(listed => listed == one) == @offers_by(one, span)
  }

  prove if @lists_each_once() {
    every one: Worker { together.count_of(one) == @free_workers(span).count_of(one) }
  }

  together
}

// How many of the offers are this worker's, and have the whole span.
pub spec fn Room.offers_by(self, worker: Worker, span: Span) -> Int {
  @offers.count(offer => offer.worker == worker and offer.hours.include(span))
}

pub spec fn Room.free_workers(self, span: Span) -> [Worker] { free_among(@offers, span) }

spec fn free_among(offers: [Offer], span: Span) -> [Worker] {
  offers.filter(offer => offer.hours.include(span)).map(offer => offer.worker)
}

pub spec fn Room.lists_each_once(self) -> Bool { @offers.all_distinct(offer => offer.worker.id) }

pub spec fn Room.can_staff(self, tables: Int, span: Span) -> Bool {
  @lists_each_once() and can_fill(@free_workers(span), tables)
}
