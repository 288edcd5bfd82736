// Seats workers in pairs whose affiliations differ.
import server/store

pub data Worker { id: Text, name: Text, affiliation: Text }

// The two workers at one table.
pub type Pair { pub readonly first: Worker, pub readonly second: Worker }
  claim @first.affiliation != @second.affiliation

pub Pair is store.Row
pub Pair is Equal

pub fn Pair.workers(self) -> List<Worker> { [@first, @second] }

pub fn Pair.partner_of(self, worker_id: Str) -> Worker? {
  if @first.id == worker_id { @second } else if @second.id == worker_id { @first } else { none }
}

// Gives that worker's seat to the stand-in, and returns who had it.
pub fn Pair.replace(edit self, worker_id: Str, take stand_in: Worker) -> Worker {
  require @partner_of(worker_id) is some(partner) and partner.affiliation != stand_in.affiliation

  if @first.id == worker_id {
    replace(edit @first, stand_in)
  } else {
    replace(edit @second, stand_in)
  }
}

pub fn seated_ids(pairs: [Pair]) -> Set<Str> {
  claim every id: Text { result.has(id) == sits(pairs, id) }

  var ids = Set<Str>()
  for pair in pairs {
    ids.add(pair.first.id)
    ids.add(pair.second.id)
  }

  ids
}

pub spec fn sits(pairs: [Pair], worker_id: Str) -> Bool {
  any pair in pairs { pair.first.id == worker_id or pair.second.id == worker_id }
}

spec fn seats_of(pair: Pair, worker: Worker) -> Int {
  (if pair.first == worker { 1 } else { 0 }) + (if pair.second == worker { 1 } else { 0 })
}

pub spec fn seats(pairs: [Pair], worker: Worker) -> Int {
  pairs.sum(pair => seats_of(pair, worker))
}

// Each table takes two workers, and no affiliation can supply both.
pub spec fn can_fill(workers: [Worker], tables: Int) -> Bool {
  2 * tables <= workers.size and every party: Text { tables <= outsiders(workers, party) }
}

pub spec fn outsiders(workers: [Worker], party: Text) -> Int {
  workers.count(worker => worker.affiliation != party)
}

spec fn seated_outsiders(pairs: [Pair], party: Text) -> Int {
  pairs.sum(pair => {
    (if pair.first.affiliation != party { 1 } else { 0 })
      + (if pair.second.affiliation != party { 1 } else { 0 })
  })
}

// No way of seating these workers has more tables than `can_fill` allows.
pub proof fn any_seating_can_fill(pairs: [Pair], workers: [Worker]) {
  require every worker: Worker {
    seats(pairs, worker) <= workers.count(listed => listed == worker)
  }

  claim can_fill(workers, pairs.size)
  decreases pairs.size

  // Take away the last pair, and its two workers.
  last = pairs.last() else return
  earlier = pairs[..pairs.size - 1]
  first = workers.find_where(listed => listed == last.first) else return
  rest = workers.without(first)
  second = rest.find_where(listed => listed == last.second) else return
  any_seating_can_fill(earlier, rest.without(second))

  // That pair is mixed, so whatever the party, at least one of the two is from outside it.
  prove every party: Text {
    outsiders(workers, party) >= outsiders(rest.without(second), party) + 1
  }
}

// Makes `wanted` pairs, or else as many as the workers allow. It goes no further down the list than
// it has to, and splits a pair as soon as that fills another table, whoever is further down.
pub fn pair_up(workers: [Worker], wanted: Size) -> List<Pair> {
  claim result.size <= wanted
  claim every tables in 0..=wanted {
    if can_fill(workers, tables) { tables <= result.size }
  }

  // Only these workers are seated, and one who is listed once gets at most one seat.
  claim every worker: Worker {
    seats(result, worker) <= workers.count(listed => listed == worker)
  }

  // Those who are left over share an affiliation, or two of them would have been paired.
  var pairs = List<Pair>(), left_over = List<Worker>()
  for at, next in workers {
    invariant every worker: Worker {
      seats(pairs, worker)
          + left_over.count(listed => listed == worker)
          + workers[at..].count(listed => listed == worker)
        == workers.count(listed => listed == worker)
    }

    invariant 2 * pairs.size + left_over.size == at
    invariant every party: Text {
      seated_outsiders(pairs, party) + outsiders(left_over, party)
        == outsiders(workers[..at], party)
    }

    invariant every worker in left_over { worker.affiliation == left_over[0].affiliation }
    invariant if left_over.size >= 2 {
      every pair in pairs { includes(pair, left_over[0].affiliation) }
    }

    if pairs.size == wanted { return pairs }

    // If two are left over, they've already found that no pair can be split for them.
    is_hopeless = left_over.size >= 2 and left_over[0].affiliation == next.affiliation
    if not is_hopeless
        and left_over.first() is some(longest_waiting)
        and add_table(edit pairs, longest_waiting, next) {
      _ = left_over.remove(0)
    } else {
      left_over.push(next)
    }
  }

  prove if left_over.size >= 2 { outsiders(workers, left_over[0].affiliation) <= pairs.size } by {
    prove seated_outsiders(pairs, left_over[0].affiliation) <= pairs.size
  }

  pairs
}

spec fn includes(pair: Pair, party: Text) -> Bool {
  pair.first.affiliation == party or pair.second.affiliation == party
}

// Seats two more workers. If they share an affiliation, each takes a partner from a pair that
// doesn't have it. Returns false if there's no such pair.
fn add_table(edit pairs: List<Pair>, one: Worker, other: Worker) -> Bool {
  claim if result { pairs.size == (old pairs).size + 1 } else { pairs == old pairs }
  claim if result {
    every worker: Worker {
      seats(pairs, worker)
        == seats(old pairs, worker)
          + (if one == worker { 1 } else { 0 })
          + (if other == worker { 1 } else { 0 })
    }
  }

  claim if result {
    every party: Text {
      seated_outsiders(pairs, party)
        == seated_outsiders(old pairs, party) + outsiders([one, other], party)
    }
  }

  claim result
    == (one.affiliation != other.affiliation
      or any pair in old pairs { not includes(pair, one.affiliation) })
  claim if one.affiliation != other.affiliation {
    every pair in pairs { (old pairs).has(pair) or includes(pair, one.affiliation) }
  }

  if one.affiliation != other.affiliation {
    pairs.push(Pair { first: one, second: other })
    return true
  }

  at = pairs.find_last_where(pair => {
    pair.first.affiliation != one.affiliation and pair.second.affiliation != one.affiliation
  }) else return false

  Pair { first, second } = copy pairs[at]
  pairs[at] = Pair { first, second: one }
  pairs.push(Pair { first: second, second: other })
  true
}
