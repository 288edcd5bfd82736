// The room's workers, their shifts, and which of them are free at a given time.
import ./answers { Answers, no_answers }
import ./crew { Crew }
import ./election { Election }
import ./offer { Offer }
import ./pairing { Pair, Worker, seated_ids }
import ./spans { Span }

// `offers` is in order of joining. Sessions have to be staffed in order of time, with `add_shifts`
// after each, since who sits at one depends on who sat at those before it.
pub data Room { election: Election, offers: List<Offer> }

// Those who are free for a session that has these answers. A slot has none.
pub fn Room.crew(self, span: Span, answers: Answers = no_answers) -> Crew {
  claim result.election == @election and result.span == span
  claim every worker: Worker { result.offers_by(worker) == @offers_by(worker, span) }

  var free = List<read Offer>()
  for offer in @offers {
    if answers.of(offer.worker.id) != :declined and offer.can_work(span) { free.push(offer) }
  }

  Crew { election: @election, span, answers, free }
}

// Records who sits at a session that has started, or has just been staffed.
pub fn Room.add_shifts(edit self, span: Span, tables: [Pair]) {
  seated = seated_ids(tables)
  for edit offer in @offers {
    if seated.has(offer.worker.id) { offer.shifts.push(span) }
  }
}

// Records who sits at a planned session, before it's staffed afresh.
pub fn Room.add_bookings(edit self, span: Span, tables: [Pair]) {
  seated = seated_ids(tables)
  for edit offer in @offers {
    if seated.has(offer.worker.id) { offer.bookings.push(span) }
  }
}

// How many of the offers are this worker's, and have the whole span.
pub spec fn Room.offers_by(self, worker: Worker, span: Span) -> Int {
  @offers.count(offer => offer.worker == worker and offer.hours.include(span))
}
