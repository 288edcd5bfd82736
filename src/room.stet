// The room's workers, their shifts, and which of them are free at a given time.
import ./answers { Answers, no_answers }
import ./crew { Crew }
import ./election { Election }
import ./offer { Offer }
import ./pairing { Pair, Worker, seated_ids, sits }
import ./spans { Span }

// `offers` is in order of joining. Sessions have to be staffed in order of time, with `add_shifts`
// after each, since who sits at one depends on who sat at those before it.
pub data Room { election: Election, offers: List<Offer> }

// Those who are free for a session that has these answers. A slot has none.
pub fn Room.crew(self, span: Span, answers: Answers = no_answers) -> Crew {
  claim result.election == @election and result.span == span
  claim every worker: Worker {
    result.offers_by(worker) == @offers_by(worker, span, answers)
  }

  var free = List<read Offer>()
  for at, offer in @offers {
    invariant every worker: Worker {
      free.map(listed => listed.worker).count(listed => listed == worker)
        == @offers[..at].count(listed => is_free_offer(listed, worker, span, answers))
    }

    if answers.of(offer.worker.id) != :declined and offer.can_work(span) { free.push(offer) }
  }

  Crew { election: @election, span, answers, free }
}

// Whether sitting at these tables would cost someone a later shift.
pub fn Room.would_lose_shifts(self, span: Span, tables: [Pair]) -> Bool {
  seated = seated_ids(tables)
  @offers.any(offer => seated.has(offer.worker.id) and not offer.has_room_for(span))
}

// Records who sits at a session that has started, or has just been staffed.
pub fn Room.add_shifts(edit self, span: Span, tables: [Pair]) {
  claim @adds_to(old self, span, tables)

  seated = seated_ids(tables)
  for edit offer in @offers {
    if seated.has(offer.worker.id) { offer.shifts.push(span) }
  }
}

// Records who sits at a planned session, before it's staffed afresh.
pub fn Room.add_bookings(edit self, span: Span, tables: [Pair]) {
  claim @adds_to(old self, span, [])

  seated = seated_ids(tables)
  for edit offer in @offers {
    if seated.has(offer.worker.id) { offer.bookings.push(span) }
  }
}

// Apart from bookings, it's `was` with one more shift for each worker at these tables.
pub spec fn Room.adds_to(self, was: Room, span: Span, tables: [Pair]) -> Bool {
  @election == was.election and @offers.size == was.offers.size and every i, offer in was.offers {
    @offers[i].worker == offer.worker
      and @offers[i].hours == offer.hours
      and @offers[i].limit == offer.limit
      and @offers[i].shifts
        == (if sits(tables, offer.worker.id) { offer.shifts + [span] } else { offer.shifts })
  }
}

// How many of the offers are this worker's, and leave them free.
pub spec fn Room.offers_by(self, worker: Worker, span: Span, answers: Answers) -> Int {
  @offers.count(offer => is_free_offer(offer, worker, span, answers))
}

pub spec fn is_free_offer(offer: Offer, worker: Worker, span: Span, answers: Answers) -> Bool {
  offer.worker == worker and answers.by_worker.get(worker.id) != :declined and offer.allows(span)
}
