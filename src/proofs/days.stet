// Shows that a few of all the possible 24 hours are enough to find the busiest.
import ../spans { Span, total_in_day }

const day = 86_400_000_000

// Whether the day from this time begins as a shift does, or ends as one does.
pub spec fn is_edge(shifts: [Span], from: Int) -> Bool {
  any shift in shifts {
    from == shift.starts_at.micros() or from + day == shift.ends_at.micros()
  }
}

pub proof fn peaks_at_an_edge(shifts: [Span], first: Int, last: Int, most: Int) {
  require are_within(shifts, first, last, most)
  claim every from in first..=last { total_in_day(shifts, from) <= most }

  prove every from in first..=last { total_in_day(shifts, from) <= most } by {
    no_rise_past(shifts, first, last, most, from)
  }
}

spec fn are_within(shifts: [Span], first: Int, last: Int, most: Int) -> Bool {
  every from in first..=last {
    if from == first or from == last or is_edge(shifts, from) { total_in_day(shifts, from) <= most }
  }
}

// The first day that's over `most` would have more than the one before it.
proof fn no_rise_past(shifts: [Span], first: Int, last: Int, most: Int, from: Int) {
  require are_within(shifts, first, last, most), first <= from <= last
  claim total_in_day(shifts, from) <= most
  decreases from - first

  if from == first { return }
  no_rise_past(shifts, first, last, most, from - 1)
  if total_in_day(shifts, from - 1) <= total_in_day(shifts, from) {
    rises_to_an_edge(shifts, first, last, most, from)
  }
}

// Work that's rising goes on rising at least as far as the next edge.
proof fn rises_to_an_edge(shifts: [Span], first: Int, last: Int, most: Int, from: Int) {
  require are_within(shifts, first, last, most), first <= from <= last
  require total_in_day(shifts, from - 1) <= total_in_day(shifts, from)
  claim total_in_day(shifts, from) <= most
  decreases last - from

  if from == last or is_edge(shifts, from) { return }
  bends_only_up(shifts, from)
  rises_to_an_edge(shifts, first, last, most, from + 1)
}

proof fn bends_only_up(shifts: [Span], from: Int) {
  require not is_edge(shifts, from)
  claim 2 * total_in_day(shifts, from)
    <= total_in_day(shifts, from - 1) + total_in_day(shifts, from + 1)
  decreases shifts.size

  if not shifts.is_empty() { bends_only_up(shifts[..shifts.size - 1], from) }
}
