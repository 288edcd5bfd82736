// The most that a worker may work in any 24 consecutive hours.
import ./spans { Span, total_in_day }

pub type MaxHours = Int where 1 <= it <= 24

// None is no limit.
pub fn lower(one: MaxHours?, other: MaxHours?) -> MaxHours? {
  match (one, other) {
    (some(first), some(second)) => min(first, second)
    else => one else other
  }
}

// Times here are in microseconds, and "the day from" a time is the 24 hours that begin then.
const hour = 3_600_000_000
const day = 24 * hour

// Whether every 24 hours that have part of the span would be within the limit, with these shifts.
pub fn fits(span: Span, shifts: [Span], limit: MaxHours) -> Bool {
  claim result == is_within_limit(span, shifts, limit)

  (start, end) = (span.starts_at.micros(), span.ends_at.micros())

  // Most are settled by all the work within a day of the span.
  left = limit * hour - (end - start)
  if left >= 0 and work_between(shifts, start - day, end + day) <= left { return true }

  var near = shifts.filter(shift => {
    start - day < shift.ends_at.micros() and shift.starts_at.micros() < end + day
  })

  prove every from in start - day + 1..end {
    total_in_day(near, from) == total_in_day(shifts, from)
  }

  near.push(span)
  not has_long_day(near, start - day + 1, end - 1, limit * hour)
}

pub spec fn is_within_limit(span: Span, shifts: [Span], limit: Int) -> Bool {
  opaque
  every from: Int {
    if span.part_in_day(from) > 0 {
      span.part_in_day(from) + total_in_day(shifts, from) <= limit * 3_600_000_000
    }
  }
}

// Whether the day from some time in `first..=last` has more work than `most`.
fn has_long_day(shifts: [Span], first: Int, last: Int, most: Int) -> Bool {
  require first <= last and most >= 0
  claim result == any from in first..=last { total_in_day(shifts, from) > most }

  // Once a day reaches the end of all the work, later ones only have less.
  all_done = shifts.map(shift => shift.ends_at.micros()).max() else return false
  latest = max(first, min(last, all_done - day))
  prove every from in latest..=last { total_in_day(shifts, from) <= total_in_day(shifts, latest) }

  var work = work_in_day(shifts, first)
  if work > most or work_in_day(shifts, latest) > most { return true }

  // A worker can have hundreds of shifts in a day, so each day's work is found from the one before.
  trend = trend_of(shifts, first, latest)
  var slope = trend.slope, reached = first
  for at, bend in trend.bends {
    invariant first <= reached <= latest and (at == 0 or reached == trend.bends[at - 1].at)
    invariant work == total_in_day(shifts, reached)
    invariant every from in first..=reached { total_in_day(shifts, from) <= most }
    invariant every from in reached..=latest {
      total_in_day(shifts, from) == work + slope * (from - reached) + lift(trend.bends[at..], from)
    }

    prove every from in reached..=bend.at { lift(trend.bends[at..], from) == 0 }
    work += slope * (bend.at - reached)
    if work > most { return true }
    slope += if bend.is_upward { 1 } else { -1 }
    reached = bend.at
  }

  false
}

// As the day moves later, its work changes at a steady rate until either end of it meets either end
// of a shift. That raises the rate by one, or lowers it by one.
data Bend { at: Int, is_upward: Bool }

// The rate at some first day, and the bends after that.
data Trend { slope: Int = 0, bends: List<Bend> = [] }

fn trend_of(shifts: [Span], first: Int, last: Int) -> Trend {
  claim every bend in result.bends { first < bend.at < last }
  claim every j in 0..result.bends.size {
    every i in 0..j { result.bends[i].at <= result.bends[j].at }
  }

  claim every from in first..=last {
    total_in_day(shifts, from) == total_in_day(shifts, first) + result.gain(first, from)
  }

  var trend = Trend {}
  for shift in shifts {
    invariant every bend in trend.bends { first < bend.at < last }

    (start, end) = (shift.starts_at.micros(), shift.ends_at.micros())
    trend.add(Bend { at: start - day, is_upward: true }, first, last)
    trend.add(Bend { at: end - day, is_upward: false }, first, last)
    trend.add(Bend { at: start, is_upward: false }, first, last)
    trend.add(Bend { at: end, is_upward: true }, first, last)
  }

  trend.bends.sort_by_int(bend => bend.at)
  trend
}

fn Trend.add(edit self, bend: Bend, first: Int, last: Int) {
  claim @bends == old @bends or (first < bend.at < last and @bends == old @bends + [bend])
  claim every from in first..=last {
    @gain(first, from) == (old self).gain(first, from) + bend.lift(from) - bend.lift(first)
  }

  if bend.at <= first {
    @slope += if bend.is_upward { 1 } else { -1 }
  } else if bend.at < last {
    @bends.push(bend)
  }
}

spec fn Trend.gain(self, first: Int, from: Int) -> Int {
  @slope * (from - first) + lift(@bends, from)
}

spec fn lift(bends: [Bend], from: Int) -> Int { bends.sum(bend => bend.lift(from)) }

// What it has added to the work of the day from that time.
spec fn Bend.lift(self, from: Int) -> Int {
  if @is_upward { max(from - @at, 0) } else { -max(from - @at, 0) }
}

fn work_in_day(shifts: [Span], from: Int) -> Int {
  claim result == total_in_day(shifts, from)

  work_between(shifts, from, from + day)
}

fn work_between(shifts: [Span], from: Int, until: Int) -> Int {
  shifts.sum(shift => {
    max(min(shift.ends_at.micros(), until) - max(shift.starts_at.micros(), from), 0)
  })
}
