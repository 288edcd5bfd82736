// Stretches of time.
import json { Json }
import server/store

// A span leaves out its end, so one can start just as another ends.
pub data Span { starts_at: Moment, ends_at: Moment }
  where starts_at < ends_at, "has to end after it starts"

pub Span is Json

pub fn Span.length(self) -> Duration { @ends_at - @starts_at }

pub fn Span.overlaps(self, other: Span) -> Bool {
  claim result == (max(@starts_at, other.starts_at) < min(@ends_at, other.ends_at))

  @starts_at < other.ends_at and other.starts_at < @ends_at
}

// How much of it is in the 24 hours that begin at `from`. Both are in microseconds.
pub spec fn Span.part_in_day(self, from: Int) -> Int {
  max(min(@ends_at.micros(), from + 86_400_000_000) - max(@starts_at.micros(), from), 0)
}

pub spec fn total_in_day(spans: [Span], from: Int) -> Int {
  spans.sum(span => span.part_in_day(from))
}

spec fn is_within(spans: [Span], time: Moment) -> Bool {
  any span in spans { span.starts_at <= time < span.ends_at }
}

// The hours that a worker offers.
pub type Hours { pub readonly spans: List<Span> }
  // The spans are in order, with a gap between each and the next.
  claim every i in 1..@spans.size { @spans[i - 1].ends_at < @spans[i].starts_at }

pub Hours is store.Row
pub Hours is Equal

// Joins offers that touch or overlap, since a session may run across them.
pub fn Hours.new(offers: [Span]) -> Hours {
  claim every time: Moment { is_within(result.spans, time) == is_within(offers, time) }

  var spans = List<Span>()
  in_order = offers.sorted_by(span => span.starts_at)
  for at, offer in in_order {
    invariant every time: Moment { is_within(spans, time) == is_within(in_order[..at], time) }

    if spans.last() is some(last) and offer.starts_at <= last.ends_at {
      spans[spans.size - 1] = Span { ..last, ends_at: max(last.ends_at, offer.ends_at) }
    } else {
      spans.push(offer)
    }
  }

  Hours { spans }
}

pub spec fn Hours.include(self, wanted: Span) -> Bool {
  any span in @spans {
    span.starts_at <= wanted.starts_at and wanted.ends_at <= span.ends_at
  }
}

pub fn Hours.cover(self, wanted: Span) -> Bool {
  claim result == @include(wanted)

  started = @spans.partition_point(span => span.starts_at <= wanted.starts_at)
  started > 0 and wanted.ends_at <= @spans[started - 1].ends_at
}
