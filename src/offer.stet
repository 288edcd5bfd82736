// What one worker offers, and what they've been given so far.
import ./pairing { Worker }
import ./spans { Hours, Span }

pub data Offer {
  worker: Worker,
  hours: Hours,
  shifts: List<Span> = [],    // in sessions that have started, or have been staffed afresh
  bookings: List<Span> = [],  // in the planned sessions, as they were before that began
}

// The length of all their shifts, worked or booked, apart from any at this span.
pub fn Offer.workload(self, span: Span) -> Duration {
  later = @bookings.sum(shift => if is_later(shift, span) { shift.length() } else { 0s })
  @shifts.sum(shift => shift.length()) + later
}

fn is_later(shift: Span, span: Span) -> Bool { span.ends_at <= shift.starts_at }
