// The workers who are free for one session: how much they can get through, and which of them sit.
import ./answers { Answers, no_answers }
import ./election { Election }
import ./offer { Offer }
import ./pairing { can_fill, outsiders, Pair, Worker, pair_up, seated_ids, seats }
import ./spans { Span }
import ./steps { PerStep, per_step, Step }

// `free` is in order of joining.
pub data Crew { election: read Election, span: Span, answers: read Answers, free: List<read Offer> }

// The whole envelopes that one table gets through.
pub fn table_capacity(election: Election, step: Step, span: Span) -> Size {
  election.speeds.at(step).per_table_hour * span.length().seconds() / 3_600
}

// How many of the room's tables could have a mixed pair.
pub fn Crew.most_tables(self) -> Size {
  claim result <= @election.tables and @can_staff(result)
  claim every tables in 0..=@election.tables {
    if @can_staff(tables) { tables <= result }
  }

  min(@election.tables, most_pairs(@free))
}

fn most_pairs(offers: [read Offer]) -> Size {
  claim can_fill(workers_of(offers), result)
  claim every tables: Size {
    if can_fill(workers_of(offers), tables) { tables <= result }
  }

  var by_affiliation = Map<Text, Int>()
  for at, offer in offers {
    invariant by_affiliation.values().sum() == at
    invariant every party: Text {
      (by_affiliation.get(party) else 0) + outsiders(workers_of(offers[..at]), party) == at
    }

    by_affiliation.increment(offer.worker.affiliation)
  }

  // Each table takes two workers, and one of them is from outside the largest group.
  groups = by_affiliation.values()
  largest = groups.max() else return 0
  prove every party: Text {
    groups.sum() - largest <= outsiders(workers_of(offers), party)
  }

  prove any party, size in by_affiliation {
    size == largest and groups.sum() - largest == outsiders(workers_of(offers), party)
  }

  min(groups.sum() / 2, groups.sum() - largest)
}

pub fn Crew.capacities(self) -> PerStep<Size> {
  tables = @most_tables()
  per_step<Size>(step => tables * table_capacity(@election, step, @span))
}

// Books the fewest tables that can process the envelopes, and prefers those who are `seated`.
pub fn Crew.book_tables(self, step: Step, envelopes: Size, seated: [Pair]) -> List<Pair> {
  spec per_table = table_capacity(@election, step, @span)

  // There's work left for the last table when the others have all that they can do.
  claim result.is_empty() or (result.size - 1) * per_table < envelopes

  // If some number of tables could be staffed and do the work, these can, and are no more.
  claim every tables: Size {
    if @can_staff(tables) and envelopes <= tables * per_table {
      envelopes <= result.size * per_table and result.size <= tables
    }
  }

  // Whoever was seated before, it seats only those who are free, and once each.
  claim every worker: Worker { seats(result, worker) <= @offers_by(worker) }

  if envelopes == 0 { return [] }
  wanted = envelopes.ceil_div(table_capacity(@election, step, @span))
  chosen = pair_up(@candidates(seated, wanted), wanted)
  if chosen == seated { chosen } else { keep_partners(chosen, seated) }
}

// Seats the same workers so that few of them move. Confirming decides who sits, but not with whom.
fn keep_partners(chosen: [Pair], seated: [Pair]) -> List<Pair> {
  claim result.size == chosen.size
  claim every worker: Worker { seats(result, worker) <= seats(chosen, worker) }

  var workers = List<Worker>()
  for at, pair in chosen {
    invariant every worker: Worker {
      workers.count(listed => listed == worker) == seats(chosen[..at], worker)
    }

    workers.push(pair.first)
    workers.push(pair.second)
  }

  // The others pair off first, so that a whole pair is split only for those who are left over.
  present = seated_ids(chosen)
  whole = seated.filter(pair => present.has(pair.first.id) and present.has(pair.second.id))
  sort_by_seat(edit workers, seated, present)
  sort_by_seat(edit workers, whole + pair_up(workers[2 * whole.size..], chosen.size), present)
  proof pairing.any_seating_can_fill(chosen, workers)
  pair_up(workers, chosen.size)
}

// Whole pairs come first, and those who have no seat at these tables come last.
fn sort_by_seat(edit workers: List<Worker>, tables: [Pair], present: Set<Str>) {
  ranks = seat_ranks(tables, present, no_answers)
  workers.sort_by(worker => (ranks.get(worker.id) else Rank { standing: :has_room }).key())
}

// The order in which seats are given. Nobody who's seated is moved just to even out the hours.
type Standing =
  | both_confirmed
  | confirmed_in_whole_pair
  | confirmed_alone
  | in_whole_pair
  | alone
  | has_room
  | would_lose_a_shift

// A pair is whole if both are still there.
table seat_standing(has_confirmed: Bool, is_whole: Bool, partner_has_confirmed: Bool) -> Standing {
  true  | true  | true  => :both_confirmed
  true  | true  | false => :confirmed_in_whole_pair
  true  | false | _     => :confirmed_alone
  false | true  | _     => :in_whole_pair
  false | false | _     => :alone
}

data Rank { standing: Standing, seat: Int = 0, workload: Duration = 0s }

// Lowest first. Ties are in order of joining.
fn Rank.key(self) -> (Int, Int, Duration) { (Int(@standing), @seat, @workload) }

// Enough of the free workers to fill the tables, or else all of them, in the order that they sit.
fn Crew.candidates(self, seated: [Pair], wanted: Size) -> List<Worker> {
  claim if @can_staff(wanted) { can_fill(result, wanted) }
  claim every worker: Worker {
    result.count(listed => listed == worker) <= @offers_by(worker)
  }

  // Most revisions need nobody new, and so needn't add up anyone's hours.
  ids = seated_ids(seated)
  staying = @free.filter(offer => ids.has(offer.worker.id))
  var pool = if most_pairs(staying) >= wanted { staying } else { @free }

  ranks = seat_ranks(seated, Set.of(pool.map(offer => offer.worker.id[..])), @answers)
  pool.sort_by(offer => (ranks.get(offer.worker.id) else @newcomer_rank(offer)).key())
  pool.map(offer => offer.worker)
}

fn seat_ranks(seated: [Pair], present: Set<Str>, answers: Answers) -> Map<Str, Rank> {
  var ranks = Map<Str, Rank>()
  for at, Pair { first, second } in seated {
    is_whole = present.has(first.id) and present.has(second.id)
    (one, other) = (answers.of(first.id) == :confirmed, answers.of(second.id) == :confirmed)
    ranks[first.id] = Rank { standing: seat_standing(one, is_whole, other), seat: 2 * at }
    ranks[second.id] = Rank { standing: seat_standing(other, is_whole, one), seat: 2 * at + 1 }
  }

  ranks
}

fn Crew.newcomer_rank(self, offer: Offer) -> Rank {
  standing: Standing = if offer.has_room_for(@span) { :has_room } else { :would_lose_a_shift }
  Rank { standing, workload: offer.workload(@span) }
}

pub spec fn Crew.offers_by(self, worker: Worker) -> Int {
  @workers().count(listed => listed == worker)
}

pub spec fn Crew.can_staff(self, tables: Int) -> Bool { can_fill(@workers(), tables) }

pub spec fn Crew.workers(self) -> [Worker] { workers_of(@free) }

spec fn workers_of(offers: [read Offer]) -> [Worker] { offers.map(offer => offer.worker) }
