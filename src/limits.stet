// The most that a worker may work in any 24 consecutive hours.
import ./spans { Span }

pub type MaxHours = Int where 1 <= it <= 24

// None is no limit.
pub fn lower(one: MaxHours?, other: MaxHours?) -> MaxHours? {
  match (one, other) {
    (some(first), some(second)) => min(first, second)
    else => one else other
  }
}

// Times here are in microseconds, and "the day from" a time is the 24 hours that begin then.
const hour = 3_600_000_000
const day = 24 * hour

// Whether every 24 hours that have part of the span would be within the limit, with these shifts.
pub fn fits(span: Span, shifts: [Span], limit: MaxHours) -> Bool {
  (start, end) = (span.starts_at.micros(), span.ends_at.micros())
  var near = shifts.filter(shift => {
    start - day < shift.ends_at.micros() and shift.starts_at.micros() < end + day
  })

  near.push(span)
  not has_long_day(near, start - day + 1, end - 1, limit * hour)
}

// Whether the day from some time in `first..=last` has more work than `most`.
fn has_long_day(shifts: [Span], first: Int, last: Int, most: Int) -> Bool {
  // Once a day reaches the end of all the work, later ones only have less.
  all_done = shifts.map(shift => shift.ends_at.micros()).max() else return false
  latest = max(first, min(last, all_done - day))
  if work_in_day(shifts, latest) > most or work_in_day(shifts, first) > most { return true }

  // Between those, the work can only peak where a day begins or ends with a shift.
  shifts.any(shift => [shift.starts_at.micros(), shift.ends_at.micros() - day].any(from => {
    first < from < latest and work_in_day(shifts, from) > most
  }))
}

fn work_in_day(shifts: [Span], from: Int) -> Int {
  shifts.sum(shift => {
    max(min(shift.ends_at.micros(), from + day) - max(shift.starts_at.micros(), from), 0)
  })
}
