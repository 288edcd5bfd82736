// What one worker offers, and what they've been given so far.
import ./limits { MaxHours }
import ./pairing { Worker }
import ./spans { Hours, Span }

pub data Offer {
  worker: Worker,
  hours: Hours,
  limit: MaxHours? = none,    // the lower of theirs and the election's
  shifts: List<Span> = [],    // in sessions that have started, or have been staffed afresh
  bookings: List<Span> = [],  // in the planned sessions, as they were before that began
}

pub fn Offer.can_work(self, span: Span) -> Bool {
  claim result == @allows(span)

  @hours.cover(span) and (@limit is not some(hours) or limits.fits(span, @shifts, hours))
}

// Whether they could sit at this span and still keep their later shifts.
pub fn Offer.has_room_for(self, span: Span) -> Bool {
  hours = @limit else return true
  limits.fits(span, @shifts + @bookings.filter(shift => is_later(shift, span)), hours)
}

// The length of all their shifts, worked or booked, apart from any at this span.
pub fn Offer.workload(self, span: Span) -> Duration {
  later = @bookings.sum(shift => if is_later(shift, span) { shift.length() } else { 0s })
  @shifts.sum(shift => shift.length()) + later
}

fn is_later(shift: Span, span: Span) -> Bool { span.ends_at <= shift.starts_at }

pub spec fn Offer.allows(self, span: Span) -> Bool {
  @hours.include(span)
    and (@limit is not some(hours) or limits.is_within_limit(span, @shifts, hours))
}
